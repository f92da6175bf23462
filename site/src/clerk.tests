// What the page tests share.
import csv
import json
import test_tabs { BrowserTab, css, role, wait }
import ./rules/trial { Trial }

pub fn standings(tab: BrowserTab) -> List<Text> { tab.texts(css("#exhibit .standing")) }

pub fn history(tab: BrowserTab) -> List<Text> { tab.texts(css(".history li:not(.void) .said")) }

pub fn matters(tab: BrowserTab) -> List<Text> { tab.texts(css(".matter")) }

// The marks of the chosen group.
pub fn members(tab: BrowserTab) -> Text { tab.texts(css(".members .sticker")).join(" ") }

pub fn choose_group(tab: BrowserTab, marks: Str) {
  go_to(tab, "Courtroom")
  tab.type("Choose a group", marks)
}

// One of the read-back's lists: "covered", "left-out" or "barred".
pub fn read_back(tab: BrowserTab, list: Str) -> List<Text> {
  tab.texts(css("dialog .{list} :is(.sticker, b)")).chunks(2).map(parts => parts.join(" "))
}

pub fn confirm(tab: BrowserTab, lines: Int) {
  tab.click("Record {lines.with_noun("line", "lines")}")
}

pub fn paste_list(tab: BrowserTab, lines: [Text]) {
  click_each(tab, ["Add", "Paste a list…"])
  tab.paste("Exhibit list", lines.join("\n"))
  tab.click("Add {lines.size.with_noun("exhibit", "exhibits")}")
}

pub fn click_each(tab: BrowserTab, labels: [Str]) {
  for label in labels { tab.click(label) }
}

pub fn go_to(tab: BrowserTab, screen: Str) { tab.click(css("[role=tab]", showing: screen)) }

// The rows of a document's tables, which have `width` columns.
pub fn rows(tab: BrowserTab, width: Int) -> List<Text> {
  tab.texts(css(".paper tbody tr[aria-rowindex] > *")).chunks(width).map(cells => cells.join(" | "))
}

// What the jury's sheet says of itself: its total, and its count of entries.
pub fn sheet_totals(tab: BrowserTab) -> (Text, Text) {
  go_to(tab, "Jury list")
  as_of = tab.texts(css(".as-of"))[0].replace("As the record stands ", "")
  (tab.texts(css(".total"))[0], as_of)
}

// Each limit on the sheet, after the mark of its row.
pub fn limits_shown(tab: BrowserTab) -> List<Text> {
  go_to(tab, "Jury list")
  var shown = List<Text>()
  for index, mark in tab.texts(css(".paper tbody tr[aria-rowindex] > :first-child")) {
    for limit in tab.texts(css(".paper tr[aria-rowindex='{index + 2}'] .limit")) {
      shown.push("{mark} {limit}")
    }
  }

  shown
}

pub fn last_download(tab: BrowserTab) -> Text {
  (tab.downloads().last() else panic("nothing was downloaded")).text()
}

// Downloads the jury list in spite of its loose ends, and returns the file's lines.
pub fn jury_csv(tab: BrowserTab) -> List<Text> {
  go_to(tab, "Jury list")
  click_each(tab, ["Download CSV", "Download anyway"])
  last_download(tab).lines().map(line => Text(line))
}

// Downloads the minutes, and returns each row's cells. The headings are row 0.
pub fn minutes_csv(tab: BrowserTab) -> List<List<Text>> {
  go_to(tab, "Minutes")
  tab.click("Download all")
  csv.rows(last_download(tab), ',')
}

// The latest lines on the screen, without their times or witnesses.
pub fn latest_minutes(tab: BrowserTab, count: Size) -> List<Text> {
  go_to(tab, "Minutes")
  tab.texts(css("tbody tr span")).chunks(7).map(cells => without_time(cells))[..count]
}

// The lines of the CSV in the same form, each at its own number.
pub fn downloaded_minutes(tab: BrowserTab) -> List<Text> {
  minutes_csv(tab).map(cells => without_time(cells))
}

fn without_time(cells: [Text]) -> Text {
  (cells[..1] + cells[2..5]).filter(cell => not cell.is_empty()).join(" | ")
}

pub data Question { title: Text, detail: Text }

pub fn is_asking(tab: BrowserTab) -> Bool { tab.count(css("dialog")) > 0 }

// The question that's waiting for a yes or a no.
pub fn question(tab: BrowserTab) -> Question {
  [title, detail] = tab.texts(css("dialog :is(h2, p)")) else panic("no question is open")
  Question { title, detail }
}

// An objection to pages in evidence is sustained, and the judge then lets them stay.
pub fn keep_after_objection(tab: BrowserTab, mark: Str, pages: Str) {
  click_each(tab, ["Open {mark}", "Objection", "Record objection", "Sustained: {mark}, {pages}"])
  wait(1s)
  tab.click("Stays admitted: {mark}, {pages}")
}

pub fn void_entry(tab: BrowserTab, number: Int) {
  go_to(tab, "Minutes")
  click_each(tab, ["Void entry {number}", "Void it"])
}

// Each change is a field's label and what to type in it.
pub fn edit_exhibit(tab: BrowserTab, mark: Str, changes: [(Str, Str)]) {
  go_to(tab, "Courtroom")
  click_each(tab, ["Open {mark}", "More for this exhibit", "Edit…"])
  for (label, text) in changes { tab.type(label, text) }
  tab.click("Save")
}

pub fn open_limit(tab: BrowserTab, mark: Str, number: Int) {
  go_to(tab, "Courtroom")
  click_each(tab, ["Open {mark}", "Change entry {number}"])
  tab.click(
    if tab.is_visible("Limit its purpose…") {
      "Limit its purpose…"
    } else {
      "Reword or remove the limit…"
    }
  )
}

pub const limit_field = "The limit, in the judge's words"

pub fn set_limit(tab: BrowserTab, mark: Str, number: Int, words: Str) {
  open_limit(tab, mark, number)
  tab.type(limit_field, words)
  tab.click("Save")
}

pub fn add_note(tab: BrowserTab, mark: Str, number: Int, note: Str) {
  go_to(tab, "Courtroom")
  click_each(tab, ["Open {mark}", "Change entry {number}", "Add a note, or correct the witness…"])
  tab.type("Note", note)
  tab.click("Save")
}

pub fn call_witness(tab: BrowserTab, name: Str, side: Str) {
  click_each(tab, ["Call a witness", role(:radio, side)])
  tab.type("Name", name)
  tab.press("enter")
}

pub fn start_case(tab: BrowserTab) {
  click_each(tab, ["Start your own case", "It's a criminal trial"])
  tab.type("Case name", "State v. Bell")
  tab.click("Start")
}

pub fn open_backup(tab: BrowserTab, text: Str) {
  tab.add_file("backup.json", "application/json", text.bytes)
  click_each(tab, ["Case", "Open a backup…"])
  tab.drop_files(css(".drop-zone"), ["backup.json"])
}

// Whether a table has to be scrolled sideways, or one of its cells is cut off.
pub fn is_anything_out_of_sight(tab: BrowserTab) -> Bool {
  tab.overflows_horizontally(css("html, .screen, .data-table, th, td"))
}

// Makes this the browser's saved record, as another tab might.
pub fn store_trial(tab: BrowserTab, trial: Trial, is_heard: Bool = true) {
  saved = "\{\"trial\":{json.encode(trial)},\"is_sample\":false}"
  tab.store(:unsent, "trial", saved, is_heard: is_heard)
}
