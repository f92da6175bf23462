import test_tabs { css, open_tab, role }
import ./clerk { click_each, history, matters, standings }

with test_tabs

test "an exhibit is identified, offered and admitted in part, and that outlasts a reload" {
  tab = open_tab("/")
  tab.click("Open P-8")
  expect tab.is_disabled("Admitted")
  click_each(tab, ["Identified", "Offered", "Page 1", "Page 3"])
  expect tab.texts(css("#reach-admit")) == ["pp. 1, 3"]
  click_each(tab, ["Admitted", "Clear", "Excluded"])
  tab.reload()
  expect tab.texts(css(".stamp")) == ["Admitted", "Excluded", "Admitted"]
  expect history(tab) == [
    "Excluded · p. 2",
    "Admitted · pp. 1, 3",
    "Offered by Plaintiff · pp. 1–3",
    "Identified · pp. 1–3",
  ]
}

test "a second tap can't admit the pages that were left out" {
  tab = open_tab("/")
  tab.type("Only these pages", "9-10")
  tab.click("Admitted")
  expect tab.is_disabled("Admitted")
  expect tab.texts(css(".for-jury")) == ["12 pages · The jury gets pp. 1–6, 9–10"]
}

test "nothing can be entered while the pages are mistyped, and a choice stays with its exhibit" {
  tab = open_tab("/")
  tab.type("Only these pages", "9-13")
  expect tab.is_visible("Use pages from 1 to 12, with commas between them.")
  expect tab.count(css(".tap[disabled]")) == 9
  tab.click("Open P-10")
  expect tab.value("Only these pages") == ""
}

test "admitting pages that were kept out has to be confirmed" {
  tab = open_tab("/")
  click_each(tab, ["All pages", "Admitted"])
  expect tab.is_visible("The judge ruled against pp. 7–8 of P-4")
  tab.click("Cancel")
  expect standings(tab) == ["Offered pp. 9–12", "Admitted pp. 1–6", "Excluded pp. 7–8"]
  click_each(tab, ["Admitted", "Admit pp. 7–12"])
  expect standings(tab) == ["Admitted pp. 1–12"]
}

test "admitting a struck page has to be confirmed, with or without a condition" {
  tab = open_tab("/")
  click_each(tab, ["Open P-3", "Page 9", each("Admitted", "On condition")])
  expect tab.is_visible("The judge ruled against p. 9 of P-3")
  tab.click("Cancel")
  expect tab.count(css("dialog")) == 0
  expect standings(tab) == ["Admitted pp. 1–8", "Struck p. 9"]
}

test "a new offer doesn't hide an exclusion or a strike" {
  (mark, doubtful, for_jury) = each(
    ("P-4", "pp. 7–8", "12 pages · The jury gets pp. 1–6"),
    ("P-3", "p. 9", "9 pages · The jury gets pp. 1–8"),
  )
  tab = open_tab("/")
  click_each(tab, ["Open {mark}", "All pages", "Offered", each("Admitted", "On condition")])
  expect tab.is_visible("The judge ruled against {doubtful} of {mark}")
  tab.click("Cancel")
  expect tab.texts(css(".for-jury")) == [for_jury]
}

test "an objection that's sustained in part is asked about too" {
  tab = open_tab("/")
  click_each(tab, ["Open P-7", "Offered", "Objection", "Record objection"])
  tab.click("Sustained in part: P-7, pp. 1–8")
  tab.click(each("Admitted", "On condition", "Admitted: P-7, pp. 1–8"))
  expect tab.is_visible("The judge ruled against pp. 1–8 of P-7")
  tab.click("Cancel")
  expect matters(tab) == ["Offered, with no ruling on the offer · pp. 1–8"]
}

test "a condition doesn't quietly settle an objection that was sustained after admission" {
  tab = open_tab("/")
  click_each(tab, ["Open P-1", "Page 2", "Objection", "Record objection", "Sustained: P-1, p. 2"])
  click_each(tab, ["All pages", "On condition"])
  expect tab.is_visible("The judge ruled against p. 2 of P-1")
}

test "a yes leads on to the condition" {
  tab = open_tab("/")
  click_each(tab, ["Open P-3", "Page 9", "On condition", "Admit p. 9"])
  tab.type("The condition", "Ruth is recalled")
  tab.click("Record ruling")
  expect standings(tab) == ["Conditional p. 9", "Admitted pp. 1–8"]
}

test "an offer is the exhibit's own side's, unless the clerk says otherwise" {
  tab = open_tab("/")
  click_each(tab, ["Open D-2", "Offered", "Withdrawn"])
  click_each(tab, ["Plaintiff is offering", "Page 2", "Offered", "Reserved"])
  expect history(tab) == [
    "Ruling reserved · p. 2",
    "Offered by Plaintiff · p. 2",
    "Withdrawn · pp. 1–7",
    "Offered by Defense · pp. 1–7",
  ]
}

test "Undo voids the latest entry, which stays in the history" {
  tab = open_tab("/")
  click_each(tab, ["Admitted", "Struck"])
  expect tab.is_visible("P-4, pp. 1–6, 9–12. Struck")
  tab.click("Undo")
  expect standings(tab) == ["Admitted pp. 1–6, 9–12", "Excluded pp. 7–8"]
  expect tab.texts(css(".void .said")) == ["Struck · pp. 1–6, 9–12"]
}

test "two tabs keep one record" {
  (first, second) = (open_tab("/"), open_tab("/"))
  first.click("Page 9")
  second.click("Page 10")
  first.click("Admitted")
  second.click("Excluded")
  expect standings(first) == ["Offered pp. 11–12", "Admitted pp. 1–6, 9", "Excluded pp. 7–8, 10"]
  expect second.is_visible("Undo") and not first.is_visible("Undo")
}

test "a half-made admission is refused if another tab rules against one of its pages" {
  (first, second) = (open_tab("/"), open_tab("/"))
  finish = each("Admit pp. 7–12", "Record ruling")
  if finish == "Record ruling" {
    first.click("On condition")
    first.type("The condition", "A custodian")
  } else {
    click_each(first, ["All pages", "Admitted"])
  }

  click_each(second, ["Page 9", "Excluded"])
  first.click(finish)
  expect standings(first) == ["Offered pp. 10–12", "Admitted pp. 1–6", "Excluded pp. 7–9"]
  expect first.is_visible(
    "Nothing was admitted: another tab has just recorded a ruling against it."
  )
}

test "a half-made admission goes through if another tab rules against other pages" {
  (first, second) = (open_tab("/"), open_tab("/"))
  click_each(first, ["Page 7", "Admitted"])
  click_each(second, ["Page 9", "Excluded"])
  first.click("Admit p. 7")
  expect standings(first) == ["Offered pp. 10–12", "Admitted pp. 1–7", "Excluded pp. 8–9"]
}

test "Shift chooses a run of pages, and another tap drops one" {
  tab = open_tab("/")
  tab.click("Page 6")
  tab.key_down("shift")
  tab.click("Page 2")
  tab.key_up("shift")
  tab.click("Page 4")
  expect tab.value("Only these pages") == "2–3, 5–6"
}
