import test_tabs { css, open_tab }
import ../clerk { click_each, history, matters, standings }

with test_tabs

test "overruling an objection admits nothing, even with a double click" {
  tab = open_tab("/")
  expect matters(tab) == [
    "Objection by Defense: Hearsay · pp. 9–12",
    "Offered, with no ruling on the offer · pp. 9–12",
  ]
  tab.double_click("Overruled: P-4, pp. 9–12")
  expect matters(tab) == ["Offered, with no ruling on the offer · pp. 9–12"]
  tab.click("Admitted: P-4, pp. 9–12")
  expect standings(tab) == ["Admitted pp. 1–6, 9–12", "Excluded pp. 7–8"]
  expect tab.is_visible("Nothing is left open on this exhibit.")
}

test "sustaining an objection strikes nothing" {
  tab = open_tab("/")
  click_each(tab, ["Open D-1", "Page 2", "Objection", "Hearsay", "Privilege", "Hearsay"])
  tab.type("Other grounds", " Late ")
  click_each(tab, ["Record objection", "Sustained: D-1, p. 2"])
  expect history(tab)[1] == "Objection by Plaintiff: Privilege, Late · p. 2"
  expect matters(tab) == ["Objection sustained, but still in evidence · p. 2"]
  tab.click("Struck: D-1, p. 2")
  expect standings(tab) == ["Admitted p. 1", "Struck p. 2"]
}

test "a condition holds its pages until the judge clears it" {
  tab = open_tab("/")
  click_each(tab, ["Open P-9", "Offered", "On condition"])
  expect tab.is_disabled("Record ruling")
  tab.type("The condition", "Sources produced")
  tab.press("enter")
  expect matters(tab) == ["Condition still open: Sources produced · pp. 1–2"]
  tab.click("Not satisfied: P-9, pp. 1–2")
  expect matters(tab) == ["Condition failed, but nothing was struck: Sources produced · pp. 1–2"]
  expect standings(tab) == ["Conditional pp. 1–2"]
  tab.click("{each("Satisfied", "Lifted")}: P-9, pp. 1–2")
  expect standings(tab) == ["Admitted pp. 1–2"]
}

test "a form that's left half filled records nothing, and starts afresh" {
  tab = open_tab("/")
  before = history(tab)
  tab.click("On condition")
  tab.type("The condition", "Sour")
  tab.press("escape")
  expect history(tab) == before
  tab.click("On condition")
  expect tab.value("The condition") == ""
}

test "a card's ruling keeps to the pages that are chosen" {
  tab = open_tab("/")
  click_each(tab, ["Page 8", "Page 9", "Admitted: P-4, p. 9"])
  expect standings(tab) == ["Offered pp. 10–12", "Admitted pp. 1–6, 9", "Excluded pp. 7–8"]
}

test "a card's exclusion, withdrawal or strike keeps to the pages that are chosen" {
  (mark, page, label, said) = each(
    ("P-4", 9, "Excluded", "Excluded"),
    ("P-4", 9, "Offer withdrawn", "Withdrawn"),
    ("P-5", 2, "Struck", "Struck"),
  )
  tab = open_tab("/")
  click_each(tab, ["Open {mark}", "Page {page}", "{label}: {mark}, p. {page}"])
  expect history(tab)[0] == "{said} · p. {page}"
}

test "a card rules on no pages while they're mistyped" {
  tab = open_tab("/")
  tab.type("Only these pages", "9-13")
  expect tab.texts(css(".answers button"))
    == ["Overruled", "Sustained", "Sustained in part", "Withdrawn"]
}

test "admitting the rest of an offer doesn't slip in pages under a sustained objection" {
  tab = open_tab("/")
  click_each(tab, ["Open P-8", "Offered", "Page 3", "Objection", "Record objection"])
  click_each(tab, ["Sustained: P-8, p. 3", "Clear", each("Admitted", "Admitted: P-8, pp. 1–3")])
  expect tab.is_visible("The judge ruled against p. 3 of P-8")
  tab.click("Cancel")
  expect standings(tab) == ["Offered pp. 1–3"]
}

test "each button on a card records what it says" {
  (label, said) = each(
    ("Sustained in part", "Objection sustained in part: Hearsay"),
    ("Withdrawn", "Objection withdrawn: Hearsay"),
    ("Excluded", "Excluded"),
    ("Offer withdrawn", "Withdrawn"),
  )
  tab = open_tab("/")
  tab.click("{label}: P-4, pp. 9–12")
  expect history(tab)[0] == "{said} · pp. 9–12"
}

test "a button for a condition, or for pages that were never offered, records what it says" {
  (mark, pages, label, said) = each(
    ("P-5", "pp. 1–4", "Satisfied", "Condition satisfied: The home's manager must authenticate it"),
    ("P-5", "pp. 1–4", "Lifted", "Condition lifted: The home's manager must authenticate it"),
    ("P-6", "p. 1", "Withdrawn", "Withdrawn"),
  )
  tab = open_tab("/")
  click_each(tab, ["Open {mark}", "{label}: {mark}, {pages}"])
  expect history(tab)[0] == "{said} · {pages}"
}

test "an objection comes from the side that didn't make the offer, and the pages may stay in" {
  tab = open_tab("/")
  click_each(tab, ["Open P-9", "Defense is offering", "Offered", "Admitted", "Open P-9"])
  click_each(tab, ["Objection", "Record objection"])
  expect matters(tab) == ["Objection by Plaintiff · pp. 1–2"]
  click_each(tab, ["Sustained: P-9, pp. 1–2", "Stays admitted: P-9, pp. 1–2"])
  expect matters(tab) == [] and standings(tab) == ["Admitted pp. 1–2"]
}

test "a condition that's satisfied or lifted for the chosen page still holds the others" {
  tab = open_tab("/")
  click_each(tab, ["Open P-5", "Page 2"])
  tab.click(css(".answers button", showing: each("Satisfied", "Lifted")))
  expect standings(tab) == ["Conditional pp. 1, 3–4", "Admitted p. 2"]
}

test "a condition's card tells the pages that failed it from those that are still open" {
  tab = open_tab("/")
  click_each(tab, ["Open P-5", "Page 2", "Not satisfied: P-5, p. 2", "Clear"])
  terms = "The home's manager must authenticate it"
  expect matters(tab)
    == ["Condition failed for p. 2, and still open for the rest: {terms} · pp. 1–4"]
  click_each(tab, ["Page 1", "Page 3", "Page 4", "Satisfied: P-5, pp. 1, 3–4"])
  expect matters(tab) == ["Condition failed, but nothing was struck: {terms} · p. 2"]
}

test "no button on any card moves a page that isn't chosen" {
  set_time_limit(120s)
  hearings: List<(List<Text>, Int)> = [
    (["Open P-4"], 10),
    (["Open P-5", "Objection", "Record objection", "Sustained: P-5, pp. 1–4"], 2),
    (["Open P-7", "Identified"], 2),
    (["Open P-8", "Offered", "Reserved"], 2),
  ]
  (labels, page) = each(hearings)
  tab = open_tab("/")
  click_each(tab, labels + ["Page {page}"])

  var expected = tab.texts(css(".stamp"))
  card = ".loose-ends li:nth-child({each(1..=matters(tab).size)}) button"
  tab.click(css(card, text: each(tab.texts(css(card)))))
  stamps = tab.texts(css(".stamp"))
  expected[page - 1] = stamps[page - 1]
  expect stamps == expected
}
