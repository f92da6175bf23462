import test_tabs { css, open_tab }
import ../clerk { click_each, go_to, matters }

with test_tabs

const in_sample: List<Text> = [
  "Objection by Defense: Hearsay · pp. 9–12",
  "Offered, with no ruling on the offer · pp. 9–12",
  "Condition still open: The home's manager must authenticate it · pp. 1–4",
  "Identified, but never offered · p. 1",
]

test "a side is warned before it rests, and resting settles nothing" {
  tab = open_tab("/")
  tab.click("Plaintiff rests…")
  tab.press("enter")
  expect tab.texts(css(".verdict")) == ["The Plaintiff has 4 loose ends. Resting settles nothing."]
  expect tab.texts(css("dialog .matter")) == in_sample
  expect tab.is_visible("Listed but never used: P-7, P-8, P-9, P-10, P-11.")
  tab.click("Plaintiff rests anyway")
  go_to(tab, "Loose ends")
  expect matters(tab) == in_sample
  expect tab.texts(css("[role=tab] .count")) == ["4", "27 pages"]
  expect tab.is_visible("Plaintiff has rested") and tab.texts(css(".witness")) == ["Nobody"]
  tab.click("Reopen for Plaintiff")
  expect tab.is_visible("Plaintiff rests…")
}

test "a side's own objection is among its loose ends, and can be settled from the warning" {
  tab = open_tab("/")
  tab.click("Defense rests…")
  expect tab.texts(css("dialog .matter")) == in_sample[..2]
  click_each(tab, ["Excluded: P-4, pp. 9–12", "Sustained: P-4, pp. 9–12"])
  expect tab.texts(css(".verdict")) == ["The Defense has no loose ends."]
  expect tab.is_visible("Loose ends on the other side's exhibits: 2.")
  tab.click("Defense rests")
  expect tab.is_visible("Defense has rested")
}

test "a loose end leads to its exhibit" {
  tab = open_tab("/")
  go_to(tab, "Loose ends")
  tab.click("Unsigned letter to the bank")
  expect tab.texts(css("#exhibit .sticker")) == ["P-6"]
  expect tab.texts(css(".exhibit-row .count")) == ["2", "1", "1"]
}

test "both sides are warned of a joint exhibit's loose ends" {
  tab = open_tab("/")
  click_each(tab, ["Open J-1", "Change entry 1", "Void as a mistake…", "Void it", "Identified"])
  tab.click(each("Plaintiff rests…", "Defense rests…"))
  expect tab.texts(css("dialog .sticker")).last() == "J-1"
  expect tab.texts(css("dialog .matter")).last() == "Identified, but never offered · pp. 1–3"
}

test "once the plaintiff rests, a joint exhibit, a new one and a witness start as the defense's" {
  tab = open_tab("/")
  click_each(tab, ["Open J-1", "Plaintiff rests…"])
  expect tab.texts(css(".segmented [aria-pressed=true]")) == ["Plaintiff"]
  tab.click("Plaintiff rests anyway")
  expect tab.texts(css(".segmented [aria-pressed=true]")) == ["Defense"]
  tab.click("Open P-7")
  expect tab.texts(css(".segmented [aria-pressed=true]")) == ["Plaintiff"]

  click_each(tab, ["Add", "One exhibit…"])
  expect (tab.value("Party"), tab.value("Number"), tab.value("Page count")) == ("defense", "4", "1")
  click_each(tab, ["Cancel", "Call a witness"])
  tab.type("Name", "Julian Voss")
  tab.press("enter")
  go_to(tab, "By witness")
  expect tab.texts(css(".paper h3"))[2] == "Julian Voss called by Defense"
  expect tab.has_text(css(".paper section:nth-of-type(3)"), "No exhibit came up.")
}
