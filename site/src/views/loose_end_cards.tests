import test_tabs { css, open_tab }
import ../clerk {
  choose_group, click_each, confirm, go_to, history, matters, members, read_back, sheet_totals,
  standings,
}

with test_tabs

test "overruling an objection admits nothing, even with a double click" {
  tab = open_tab("/")
  expect matters(tab) == [
    "Objection by Defense: Hearsay · pp. 9–12",
    "Offered, with no ruling on the offer · pp. 9–12",
  ]
  tab.double_click("Overruled: P-4, pp. 9–12")
  expect matters(tab) == ["Offered, with no ruling on the offer · pp. 9–12"]
  tab.click("Admitted: P-4, pp. 9–12")
  expect standings(tab) == ["Admitted pp. 1–6, 9–12", "Excluded pp. 7–8"]
  expect tab.is_visible("Nothing is left open on this exhibit.")
}

test "sustaining an objection strikes nothing" {
  tab = open_tab("/")
  click_each(tab, ["Open D-1", "Page 2", "Objection", "Hearsay", "Privilege", "Hearsay"])
  tab.type("Other grounds", " Late ")
  click_each(tab, ["Record objection", "Sustained: D-1, p. 2"])
  expect history(tab)[1] == "Objection by Plaintiff: Privilege, Late · p. 2"
  expect matters(tab) == ["Objection sustained, but still in evidence · p. 2"]
  tab.click("Struck: D-1, p. 2")
  expect standings(tab) == ["Admitted p. 1", "Struck p. 2"]
}

test "a condition holds its pages until the judge clears it" {
  tab = open_tab("/")
  click_each(tab, ["Open P-9", "Offered", "On condition"])
  expect tab.is_disabled("Record ruling")
  tab.type("The condition", "Sources produced")
  tab.press("enter")
  expect matters(tab) == ["Condition still open: Sources produced · pp. 1–2"]
  tab.click("Not satisfied: P-9, pp. 1–2")
  expect matters(tab) == ["Condition failed, but nothing was struck: Sources produced · pp. 1–2"]
  expect standings(tab) == ["Conditional pp. 1–2"]
  tab.click("{each("Satisfied", "Lifted")}: P-9, pp. 1–2")
  expect standings(tab) == ["Admitted pp. 1–2"]
}

test "a form that's left half filled records nothing, and starts afresh" {
  tab = open_tab("/")
  before = history(tab)
  tab.click("On condition")
  tab.type("The condition", "Sour")
  tab.press("escape")
  expect history(tab) == before
  tab.click("On condition")
  expect tab.value("The condition") == ""
}

test "a card's ruling keeps to the pages that are chosen" {
  tab = open_tab("/")
  click_each(tab, ["Page 8", "Page 9", "Admitted: P-4, p. 9"])
  expect standings(tab) == ["Offered pp. 10–12", "Admitted pp. 1–6, 9", "Excluded pp. 7–8"]
}

test "a card's exclusion, withdrawal or strike keeps to the pages that are chosen" {
  (mark, page, label, said) = each(
    ("P-4", 9, "Excluded", "Excluded"),
    ("P-4", 9, "Offer withdrawn", "Withdrawn"),
    ("P-5", 2, "Struck", "Struck"),
  )
  tab = open_tab("/")
  click_each(tab, ["Open {mark}", "Page {page}", "{label}: {mark}, p. {page}"])
  expect history(tab)[0] == "{said} · p. {page}"
}

test "a card rules on no pages while they're mistyped" {
  tab = open_tab("/")
  tab.type("Only these pages", "9-13")
  expect tab.texts(css(".answers button"))
    == ["Overruled", "Sustained", "Sustained in part", "Withdrawn"]
}

test "admitting the rest of an offer doesn't slip in pages under a sustained objection" {
  tab = open_tab("/")
  click_each(tab, ["Open P-8", "Offered", "Page 3", "Objection", "Record objection"])
  click_each(tab, ["Sustained: P-8, p. 3", "Clear", each("Admitted", "Admitted: P-8, pp. 1–3")])
  expect tab.is_visible("The judge ruled against p. 3 of P-8")
  tab.click("Cancel")
  expect standings(tab) == ["Offered pp. 1–3"]
}

test "each button on a card records what it says" {
  (label, said) = each(
    ("Sustained in part", "Objection sustained in part: Hearsay"),
    ("Withdrawn", "Objection withdrawn: Hearsay"),
    ("Excluded", "Excluded"),
    ("Offer withdrawn", "Withdrawn"),
  )
  tab = open_tab("/")
  tab.click("{label}: P-4, pp. 9–12")
  expect history(tab)[0] == "{said} · pp. 9–12"
}

test "a button for a condition, or for pages that were never offered, records what it says" {
  (mark, pages, label, said) = each(
    ("P-5", "pp. 1–4", "Satisfied", "Condition satisfied: The home's manager must authenticate it"),
    ("P-5", "pp. 1–4", "Lifted", "Condition lifted: The home's manager must authenticate it"),
    ("P-6", "p. 1", "Withdrawn", "Withdrawn"),
  )
  tab = open_tab("/")
  click_each(tab, ["Open {mark}", "{label}: {mark}, {pages}"])
  expect history(tab)[0] == "{said} · {pages}"
}

test "an objection comes from the side that didn't make the offer, and the pages may stay in" {
  tab = open_tab("/")
  click_each(tab, ["Open P-9", "Defense is offering", "Offered", "Admitted", "Open P-9"])
  click_each(tab, ["Objection", "Record objection"])
  expect matters(tab) == ["Objection by Plaintiff · pp. 1–2"]
  click_each(tab, ["Sustained: P-9, pp. 1–2", "Stays admitted: P-9, pp. 1–2"])
  expect matters(tab) == [] and standings(tab) == ["Admitted pp. 1–2"]
}

test "a condition that's satisfied or lifted for the chosen page still holds the others" {
  tab = open_tab("/")
  click_each(tab, ["Open P-5", "Page 2"])
  tab.click(css(".answers button", showing: each("Satisfied", "Lifted")))
  expect standings(tab) == ["Conditional pp. 1, 3–4", "Admitted p. 2"]
}

test "a condition's card tells the pages that failed it from those that are still open" {
  tab = open_tab("/")
  click_each(tab, ["Open P-5", "Page 2", "Not satisfied: P-5, p. 2", "Clear"])
  terms = "The home's manager must authenticate it"
  expect matters(tab)
    == ["Condition failed for p. 2, and still open for the rest: {terms} · pp. 1–4"]
  click_each(tab, ["Page 1", "Page 3", "Page 4", "Satisfied: P-5, pp. 1, 3–4"])
  expect matters(tab) == ["Condition failed, but nothing was struck: {terms} · p. 2"]
}

test "no button on any card moves a page that isn't chosen" {
  set_time_limit(120s)
  hearings: List<(List<Text>, Int)> = [
    (["Open P-4"], 10),
    (["Open P-5", "Objection", "Record objection", "Sustained: P-5, pp. 1–4"], 2),
    (["Open P-7", "Identified"], 2),
    (["Open P-8", "Offered", "Reserved"], 2),
  ]
  (labels, page) = each(hearings)
  tab = open_tab("/")
  click_each(tab, labels + ["Page {page}"])

  var expected = tab.texts(css(".stamp"))
  card = ".loose-ends li:nth-child({each(1..=matters(tab).size)}) button"
  tab.click(css(card, text: each(tab.texts(css(card)))))
  stamps = tab.texts(css(".stamp"))
  expected[page - 1] = stamps[page - 1]
  expect stamps == expected
}

test "a group is offered, objected to and admitted, with one card for its objection" {
  set_time_limit(120s)
  tab = open_tab("/")
  choose_group(tab, "P-7 to P-11 except P-9")
  tab.click("Offered")
  expect read_back(tab, "covered")
    == ["P-7 pp. 1–8", "P-8 pp. 1–3", "P-10 pp. 1–14", "P-11 pp. 1–10"]
  tab.click("Cancel")
  expect tab.stored(:unsent, "trial") is none
  click_each(tab, ["Offered", "Record 4 lines"])
  expect tab.is_visible("Entries 32 to 35. Offered by Plaintiff")
  click_each(tab, ["Objection", "Hearsay", "Read it back", "Record 4 lines"])
  expect tab.is_visible("Entries 36 to 39. Objection by Defense: Hearsay")
  expect matters(tab) == ["Objection by Defense: Hearsay · P-7, P-8, P-10, P-11"]
  click_each(tab, ["Overruled: P-7, P-8, P-10, P-11", "Record 4 lines"])
  expect tab.is_visible("Entries 40 to 43. Objection overruled: Hearsay")
    and tab.is_visible("27 pages")
  click_each(tab, ["Admitted", "Record 4 lines"])
  expect sheet_totals(tab) == ("62 pages in 10 exhibits", "after 47 entries.")

  go_to(tab, "Minutes")
  expect tab.count(css("tbody tr:nth-child(-n+16) span", text: "Dr. Imani Okafor")) == 16
  go_to(tab, "Courtroom")
  tab.click("Open P-9")
  expect standings(tab) == ["Not shown pp. 1–2"]
  tab.click("Open P-4")
  expect matters(tab)[0] == "Objection by Defense: Hearsay · pp. 9–12"
}

test "a group's card for a condition answers those on the same terms, and only in the group" {
  set_time_limit(120s)
  tab = open_tab("/")
  click_each(tab, ["Choose P-7", "Choose P-8", "Identified", "Record 2 lines"])
  expect tab.is_visible("Entries 32 to 33. Identified")
  click_each(tab, ["Choose all identified with this witness", "Offered"])
  expect members(tab) == "P-2 P-3 P-4 P-6 P-7 P-8"
  expect read_back(tab, "covered") == ["P-6 p. 1", "P-7 pp. 1–8", "P-8 pp. 1–3"]
  click_each(tab, ["Record 3 lines", "On condition"])
  tab.type("The condition", "Subject to connection")
  tab.click("Read it back")
  expect read_back(tab, "covered") == ["P-4 pp. 9–12", "P-6 p. 1", "P-7 pp. 1–8", "P-8 pp. 1–3"]
  confirm(tab, 4)
  expect tab.is_visible("Entries 37 to 40. Admitted on condition: Subject to connection")

  choose_group(tab, "P-5 to P-8 except P-7")
  (manager, connection) = (
    "Condition still open: The home's manager must authenticate it",
    "Condition still open: Subject to connection",
  )
  expect matters(tab) == ["{manager} · P-5", "{connection} · P-6, P-8"]
  tab.click("Satisfied: P-6, P-8")
  expect read_back(tab, "left-out") == ["P-5 No such condition is open"]
  confirm(tab, 2)
  expect sheet_totals(tab) == ("31 pages in 8 exhibits", "after 42 entries.")
  go_to(tab, "Loose ends")
  expect matters(tab).filter(matter => matter.starts_with("Condition"))
    == ["{connection} · pp. 9–12", "{manager} · pp. 1–4", "{connection} · pp. 1–8"]
}

test "a group's card says if its condition failed, and can't find that twice" {
  tab = open_tab("/")
  terms = "The home's manager must authenticate it"
  click_each(tab, ["Choose P-5", "Not satisfied: P-5", "Record 1 line"])
  expect matters(tab) == ["Condition failed, but nothing was struck: {terms} · P-5"]
  expect tab.is_disabled("Not satisfied: P-5")
  click_each(tab, ["Choose P-7", "All pages", "On condition"])
  tab.type("The condition", terms)
  click_each(tab, ["Read it back", "Record 2 lines"])
  expect matters(tab)
    == ["Condition failed for some pages, and still open for the rest: {terms} · P-5, P-7"]
}
