import test_tabs { BrowserTab, css, open_tab, wait }
import ./clerk { choose_group, click_each, confirm, go_to, sheet_totals }

with test_tabs

const unchanged = "The jury list wouldn't change."

fn changed(sentences: [Text]) -> Text { "The jury list would change: {sentences.join(" ")}" }

// Whether the question says just this of the jury list, before it quotes what would be voided.
fn warns(tab: BrowserTab, expected: Str) -> Bool {
  rest = tab.texts(css("dialog p"))[0].strip_prefix("{expected} ").map(text => Text(text))
  rest is some(quotation) and (quotation.starts_with("“") or quotation.starts_with("These lines"))
}

fn ask_about(tab: BrowserTab, mark: Str, number: Int) {
  go_to(tab, "Courtroom")
  click_each(tab, ["Open {mark}", "Change entry {number}", "Void as a mistake…"])
}

fn keep_after_objection(tab: BrowserTab, mark: Str, pages: Str) {
  click_each(tab, ["Open {mark}", "Objection", "Record objection", "Sustained: {mark}, {pages}"])
  wait(1s)
  tab.click("Stays admitted: {mark}, {pages}")
}

test "the question before a void says how the jury list would change" {
  set_time_limit(120s)
  (mark, number, warning, total) = each(
    ("P-3", 23, changed(["p. 9 of P-3-R1 would be added."]), "28 pages in 6 exhibits"),
    (
      "P-3",
      10,
      changed(["P-3 would take P-3-R1's place, uncovering pp. 4, 7."]),
      "27 pages in 6 exhibits",
    ),
    ("P-3", 8, changed(["pp. 1–8 of P-3-R1 would be taken off."]), "19 pages in 5 exhibits"),
    ("P-2", 19, Text(unchanged), "27 pages in 6 exhibits"),
  )
  tab = open_tab("/")
  ask_about(tab, mark, number)
  expect warns(tab, warning)
  tab.click("Cancel")
  expect sheet_totals(tab) == ("27 pages in 6 exhibits", "after 31 entries.")
  ask_about(tab, mark, number)
  tab.click("Void it")
  expect sheet_totals(tab) == (total, "after 32 entries.")
}

test "the question names a limit that would go, and pages that a condition would no longer hold" {
  set_time_limit(120s)
  tab = open_tab("/")
  clerk.set_limit(tab, "D-1", 16, "Only to show notice")
  keep_after_objection(tab, "D-1", "pp. 1–2")
  ask_about(tab, "D-1", 16)
  expect warns(tab, changed([
    "Entry 16's limit, “Only to show notice”, would go, while pp. 1–2 of D-1 would stay.",
  ]))
  tab.click("Cancel")

  keep_after_objection(tab, "P-5", "pp. 1–4")
  ask_about(tab, "P-5", 13)
  expect warns(tab, changed(["pp. 1–4 of P-5 would be added."]))
  tab.click("Void it")
  expect sheet_totals(tab).0 == "31 pages in 7 exhibits"
}

test "the question for one of a group's lines is about it alone, and that for all is about each" {
  set_time_limit(120s)
  tab = open_tab("/")
  choose_group(tab, "P-7 to P-9")
  click_each(tab, ["All pages", "Admitted"])
  confirm(tab, 3)
  tab.click("Struck")
  confirm(tab, 3)
  go_to(tab, "Minutes")
  added: List<Text> = [
    "pp. 1–8 of P-7 would be added.",
    "pp. 1–3 of P-8 would be added.",
    "pp. 1–2 of P-9 would be added.",
  ]
  tab.click("Void entry 35")
  expect warns(tab, changed(added[..1]))
  click_each(tab, ["Cancel", "Void all that were entered with entry 35"])
  expect warns(tab, changed(added))
  tab.click("Void 3 lines")
  expect sheet_totals(tab) == ("40 pages in 9 exhibits", "after 40 entries.")
}
