import test_tabs { css, open_tab }
import ../clerk { click_each, go_to, standings }

with test_tabs

test "the minutes run latest first, and keep an entry that's voided" {
  tab = open_tab("/")
  tab.click("Steps down")
  go_to(tab, "Minutes")
  tab.click("Void entry 29")
  expect tab.has_text(css("dialog"), "P-4, pp. 1–6. Admitted")
  tab.click("Void it")
  expect tab.texts(css("tbody .wrap"))[..4] == [
    "Dr. Imani Okafor stepped down",
    "Objection by Defense: Hearsay",
    "Excluded",
    "Void: Admitted",
  ]
  expect tab.is_visible("21 pages")
  tab.click("Download all")
  lines = tab.downloads()[0].text().lines().map(line => Text(line))
  expect lines.size == 33 and lines[29].ends_with(",P-4,pp. 1–6,Void: Admitted,Dr. Imani Okafor")
}

test "a copy that's in force can't be voided from under its order" {
  tab = open_tab("/")
  click_each(tab, ["Change entry 26", "Void as a mistake…", "Void it"])
  expect tab.is_visible("A later entry answers this one. Void that first.")
  expect tab.count(css(".void")) == 0
}

test "an entry gets a note, and moves to the right witness" {
  tab = open_tab("/")
  click_each(tab, ["Change entry 31", "Add a note, or correct the witness…"])
  tab.type("Note", "Transcript 214:6")
  tab.type("Witness", "Ruth Marlowe")
  tab.click("Save")
  go_to(tab, "Minutes")
  expect tab.texts(css("tbody tr:first-child span"))[4..6]
    == ["Objection by Defense: Hearsay (Transcript 214:6)", "Ruth Marlowe"]
}

test "the judge may go back on a finding" {
  tab = open_tab("/")
  click_each(tab, [
    "Open P-5",
    "Satisfied: P-5, pp. 1–4",
    "Change entry 32",
    "The judge now finds it not satisfied",
  ])
  expect standings(tab) == ["Conditional pp. 1–4"]
}

test "the judge may go back on a finding for just the chosen page" {
  tab = open_tab("/")
  click_each(tab, ["Open P-5", "Satisfied: P-5, pp. 1–4", "Page 3", "Change entry 32"])
  tab.click("The judge now finds it not satisfied for p. 3")
  expect standings(tab) == ["Conditional p. 3", "Admitted pp. 1–2, 4"]
}

test "an entry isn't voided without a yes" {
  tab = open_tab("/")
  click_each(tab, ["Open P-3", "Change entry 23", "Void as a mistake…", "Cancel"])
  expect standings(tab) == ["Admitted pp. 1–8", "Struck p. 9"]
}
