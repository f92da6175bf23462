import test_tabs { BrowserTab, css, open_tab }
import ../clerk {
  choose_group, click_each, downloaded_minutes, edit_exhibit, go_to, history,
  is_anything_out_of_sight, last_download, latest_minutes, minutes_csv, open_backup, paste_list,
  question, read_back, rows, sheet_totals, standings, void_entry,
}

with test_tabs

test "the minutes run latest first, and keep an entry that's voided" {
  tab = open_tab("/")
  tab.click("Steps down")
  go_to(tab, "Minutes")
  tab.click("Void entry 29")
  expect tab.has_text(css("dialog"), "P-4, pp. 1–6. Admitted")
  tab.click("Void it")
  expect tab.texts(css("tbody td:nth-child(5)"))[..5] == [
    "Entry 29 voided",
    "Dr. Imani Okafor stepped down",
    "Objection by Defense: Hearsay",
    "Excluded",
    "Void: Admitted",
  ]
  expect tab.is_visible("21 pages")
  tab.click("Download all")
  lines = last_download(tab).lines().map(line => Text(line))
  expect lines.size == 34 and lines[29].ends_with(",P-4,pp. 1–6,Void: Admitted,Dr. Imani Okafor,")
}

test "a copy that's in force can't be voided from under its order" {
  tab = open_tab("/")
  click_each(tab, ["Change entry 26", "Void as a mistake…", "Void it"])
  expect tab.is_visible("A later entry answers this one. Void that first.")
  expect tab.count(css(".void")) == 0
}

test "an entry gets a note, and moves to the right witness" {
  tab = open_tab("/")
  click_each(tab, ["Change entry 31", "Add a note, or correct the witness…"])
  tab.type("Note", "Transcript 214:6")
  tab.type("Witness", "Ruth Marlowe")
  tab.click("Save")
  go_to(tab, "Minutes")
  expect tab.texts(css("tbody tr:first-child span"))[4..6]
    == ["Objection by Defense: Hearsay (Transcript 214:6)", "Ruth Marlowe"]
}

test "the judge may go back on a finding" {
  tab = open_tab("/")
  click_each(tab, [
    "Open P-5",
    "Satisfied: P-5, pp. 1–4",
    "Change entry 32",
    "The judge now finds it not satisfied",
  ])
  expect standings(tab) == ["Conditional pp. 1–4"]
}

test "the judge may go back on a finding for just the chosen page" {
  tab = open_tab("/")
  click_each(tab, ["Open P-5", "Satisfied: P-5, pp. 1–4", "Page 3", "Change entry 32"])
  tab.click("The judge now finds it not satisfied for p. 3")
  expect standings(tab) == ["Conditional p. 3", "Admitted pp. 1–2, 4"]
}

test "an entry isn't voided without a yes" {
  tab = open_tab("/")
  click_each(tab, ["Open P-3", "Change entry 23", "Void as a mistake…", "Cancel"])
  expect standings(tab) == ["Admitted pp. 1–8", "Struck p. 9"]
}

test "a void has a line of its own, and a refused one has none" {
  tab = open_tab("/")
  void_entry(tab, 23)
  expect latest_minutes(tab, 1) == ["32 | Entry 23 voided"]
  expect tab.is_visible("Void entry 31") and not tab.is_visible("Void entry 32")
  expect tab.texts(css(".witness")) == ["Dr. Imani Okafor"]
  void_entry(tab, 9)
  expect tab.is_visible("A later entry answers this one. Void that first.")
  expect downloaded_minutes(tab)[32..] == ["32 | Entry 23 voided"]
  expect sheet_totals(tab) == ("28 pages in 6 exhibits", "after 32 entries.")
}

test "Undo has a line of its own" {
  tab = open_tab("/")
  click_each(tab, ["Open P-7", "Offered", "Admitted", "Undo"])
  expect standings(tab) == ["Offered pp. 1–8"]
  expect latest_minutes(tab, 2) == ["34 | Entry 33 voided", "33 | P-7 | pp. 1–8 | Void: Admitted"]
  expect sheet_totals(tab) == ("27 pages in 6 exhibits", "after 34 entries.")
}

test "Undo adds no line for an entry that the clerk has voided meanwhile" {
  tab = open_tab("/")
  click_each(tab, ["Admitted", "Change entry 32", "Void as a mistake…", "Void it", "Undo"])
  expect latest_minutes(tab, 1) == ["33 | Entry 32 voided"]
}

test "earlier lines keep the mark that they were made under" {
  tab = open_tab("/")
  edit_exhibit(tab, "P-2", [("Number", "20"), ("Description", "Codicil")])
  as_made: List<Text> = [
    "19 | P-2 | pp. 1–2 | Identified",
    "20 | P-2 | pp. 1–2 | Offered by Plaintiff",
    "21 | P-2 | pp. 1–2 | Admitted",
  ]
  expect downloaded_minutes(tab)[19..22] == as_made
  expect latest_minutes(tab, 14)[11..].reversed() == as_made
}

test "an edit has one line, which outlasts a reload and goes into a backup" {
  set_time_limit(120s)
  tab = open_tab("/")
  edit_exhibit(tab, "P-2", [("Number", "20"), ("Description", "Codicil")])
  edit_exhibit(tab, "P-20", [])
  edit_exhibit(tab, "P-7", [("Description", "Emails")])
  click_each(tab, ["Case", "Download a backup"])
  other = open_tab("/", browser: "chambers")
  open_backup(other, last_download(tab))
  tab.reload()

  line = "32 | P-20 | Corrected mark from P-2 to P-20; description from “Disputed codicil, March 2025” to “Codicil”"
  for reader in [tab, other] {
    expect latest_minutes(reader, 1) == [line] and not reader.is_visible("Void entry 32")
    lines = downloaded_minutes(reader)
    expect lines[32..] == [line] and lines[21] == "21 | P-2 | pp. 1–2 | Admitted"
    expect sheet_totals(reader) == ("27 pages in 6 exhibits", "after 32 entries.")
    expect rows(reader, 4)[3] == "P-20 | Codicil | pp. 1–2 | 2"
  }

  expect downloaded_minutes(other) == downloaded_minutes(tab)
}

test "an exhibit's history keeps the marks of its copies, and the index has the present mark" {
  tab = open_tab("/")
  edit_exhibit(tab, "P-3", [("Number", "30")])
  expect history(tab)[2..4]
    == ["Replaced by P-3-R1 · pp. 1–9", "Redacted copy P-3-R1 tendered · pp. 4, 7"]
  go_to(tab, "By witness")
  expect tab.is_visible("pp. 1–8 of P-30-R1") and not tab.is_visible("P-3")
}

test "a Save that changes nothing adds no line, even if a pasted description has stray spaces" {
  tab = open_tab("/")
  click_each(tab, ["Add", "Paste a list…"])
  tab.type("Exhibit list", `D-4, " Receipt ", 1`)
  click_each(tab, ["Add 1 exhibit", "Identified"])
  edit_exhibit(tab, "D-4", [])
  expect latest_minutes(tab, 1) == ["32 | D-4 | p. 1 | Identified"]
}

test "if two tabs edit one exhibit, each line starts from what the record then had" {
  (first, second) = (open_tab("/"), open_tab("/"))
  click_each(first, ["Open P-2", "More for this exhibit", "Edit…"])
  first.type("Page count", "3")
  edit_exhibit(second, "P-2", [("Number", "20")])
  first.click("Save")
  expect latest_minutes(second, 2) == [
    "33 | P-2 | Corrected mark from P-20 to P-2; page count from 2 to 3",
    "32 | P-20 | Corrected mark from P-2 to P-20",
  ]
}

// The last column of the latest lines, which is the same on the screen and in the CSV.
fn entered_together(tab: BrowserTab, count: Size) -> List<Text> {
  go_to(tab, "Minutes")
  shown = tab.texts(css("tbody tr span")).chunks(7).map(cells => cells[6])[..count].reversed()
  written = minutes_csv(tab).map(cells => cells[6])
  expect written[0] == "Entered together" and written[written.size - count..] == shown
  shown
}

test "a group's lines are undone together, or voided alone or together, even from a backup" {
  set_time_limit(120s)
  tab = open_tab("/")
  choose_group(tab, "P-7 to P-9")
  click_each(tab, ["All pages", "Admitted", "Record 3 lines"])
  expect sheet_totals(tab) == ("40 pages in 9 exhibits", "after 34 entries.")
  tab.click("Undo")
  expect latest_minutes(tab, 3)
    == ["37 | Entry 34 voided", "36 | Entry 33 voided", "35 | Entry 32 voided"]
  expect sheet_totals(tab) == ("27 pages in 6 exhibits", "after 37 entries.")

  go_to(tab, "Courtroom")
  click_each(tab, ["Admitted", "Record 3 lines"])
  void_entry(tab, 39)
  expect sheet_totals(tab) == ("37 pages in 8 exhibits", "after 41 entries.")
  click_each(tab, ["Case", "Download a backup"])
  other = open_tab("/", browser: "chambers")
  open_backup(other, last_download(tab))
  tab.reload()

  (undone, again) = (List.filled(3, Text("32 to 34")), List.filled(3, Text("38 to 40")))
  for reader in [tab, other] {
    expect entered_together(reader, 11) == [""] + undone + ["", "", ""] + again + [""]
    reader.click("Void all that were entered with entry 40")
    expect question(reader).detail
      .ends_with("instead. 38. P-7, pp. 1–8. Admitted 40. P-9, pp. 1–2. Admitted")
    reader.click("Void 2 lines")
    expect latest_minutes(reader, 2) == ["43 | Entry 40 voided", "42 | Entry 38 voided"]
    expect sheet_totals(reader) == ("27 pages in 6 exhibits", "after 43 entries.")
  }
}

test "a group's lines aren't voided together while a later entry answers one" {
  tab = open_tab("/")
  choose_group(tab, "P-7 to P-9")
  click_each(tab, ["Offered", "Record 3 lines", "Objection", "Read it back", "Record 3 lines"])
  click_each(tab, ["Open P-8", "Sustained: P-8, pp. 1–3"])
  expect tab.has_text(css(".history"), "One of entries 35 to 37")
  click_each(tab, ["Change entry 36", "Void all that were entered with it…", "Void 3 lines"])
  expect tab.is_visible("Nothing was voided: a later entry answers one of these. Void that first.")
  expect latest_minutes(tab, 4) == [
    "38 | P-8 | pp. 1–3 | Objection sustained",
    "37 | P-9 | pp. 1–2 | Objection by Defense",
    "36 | P-8 | pp. 1–3 | Objection by Defense",
    "35 | P-7 | pp. 1–8 | Objection by Defense",
  ]

  choose_group(tab, "P-7 to P-9")
  tab.click("Admitted")
  expect read_back(tab, "covered") == ["P-7 pp. 1–8", "P-9 pp. 1–2"]
  expect read_back(tab, "barred") == ["P-8 pp. 1–3"]
  tab.click("Record 2 lines")
  expect sheet_totals(tab) == ("37 pages in 8 exhibits", "after 40 entries.")
}

test "a group isn't voided without a yes, and the question goes if another tab changes the record" {
  (first, second) = (open_tab("/"), open_tab("/"))
  click_each(first, ["Choose P-7", "Choose P-8", "Offered", "Record 2 lines"])
  go_to(first, "Minutes")
  first.click("Void all that were entered with entry 32")
  expect first.is_visible("Void all that stand of entries 32 to 33?")
  if each(true, false) { first.click("Cancel") } else { second.click("Steps down") }
  expect first.count(css("dialog")) == 0 and first.count(css(".void")) == 0
}

test "a long list of pages pushes no column off a laptop's screen" {
  set_time_limit(120s)
  runs = List.filled_by(20, at => "{101 + 10 * at}–{103 + 10 * at}").join(", ")
  tab = open_tab("/")
  tab.resize(1366, 768)
  paste_list(tab, ["P-12, Ledger, 400"])
  tab.paste("Only these pages", runs)
  tab.click("Offered")
  expect latest_minutes(tab, 1) == ["32 | P-12 | pp. {runs} | Offered by Plaintiff"]
  expect not is_anything_out_of_sight(tab)
}
