import test_tabs { css, open_tab }
import ../clerk {
  click_each, go_to, last_download, open_backup, sheet_totals, standings, start_case, void_entry,
}
import ../old_backups/files { before_checksums }

with test_tabs

test "every screen of a new case says that it's empty" {
  tab = open_tab("/")
  start_case(tab)
  tab.reload()
  expect tab.is_visible("No exhibits yet") and tab.is_visible("Prosecution rests…")
  expect not tab.is_visible("Start your own case")
  for (screen, words) in [
    ("Loose ends", "Nothing is left open."),
    ("By witness", "No witness has been called yet."),
    ("Jury list", "No page may go to the jury yet."),
    ("Minutes", "Nothing has been recorded yet."),
  ] {
    go_to(tab, screen)
    expect tab.is_visible(words)
  }
}

test "a real case isn't replaced without a yes" {
  tab = open_tab("/")
  click_each(tab, ["Case", "Edit the caption…"])
  tab.type("Case name", "Ames v. Bell")
  click_each(tab, ["Save", "Case", "Open the sample trial", "Keep it"])
  expect tab.texts(css("h1")) == ["Ames v. Bell"]
  click_each(tab, ["Case", "Open the sample trial", "Replace it"])
  expect tab.texts(css("h1")) == ["Marlowe v. Voss"]
}

test "a yes to replacing one case doesn't erase another that a second tab has opened since" {
  (first, second) = (open_tab("/"), open_tab("/"))
  start_case(first)
  click_each(first, ["Case", "Open the sample trial"])
  click_each(second, ["Case", "Start a new case…"])
  second.type("Case name", "Cole v. Dunn")
  click_each(second, ["Start", "Replace it"])
  expect first.is_visible("Replace the record of State v. Bell?")
  first.click("Replace it")
  expect second.texts(css("h1")) == ["Cole v. Dunn"]
  expect first.is_visible("Nothing was replaced: another tab has just changed the record.")
}

test "whatever is saved after the clerk last looked outlasts an order to replace the case" {
  set_time_limit(120s)
  tab = open_tab("/")
  click_each(tab, ["Case", "Open the sample trial"])
  practice = tab.stored(:unsent, "trial") else panic("it was just saved")
  real = practice.replace(`"is_sample":true`, `"is_sample":false`)
  (before, after) = each(
    (`"Marlowe v. Voss"`, `"Cole v. Dunn"`),
    (`"note":""`, `"note":"Transcript 214:6"`),
    (`"is_void":false`, `"is_void":true`),
    (`"page_count":14`, `"page_count":15`),
  )
  newer = real.replace(before, after)

  // A real case is asked about first. The sample isn't, so only an unheard change can overtake it.
  (is_asked, is_heard) = each((true, true), (true, false), (false, false))
  if is_asked { tab.store(:unsent, "trial", real) }
  click_each(tab, ["Case", "Start a new case…"])
  tab.type("Case name", "State v. Bell")
  if is_asked { tab.click("Start") }
  tab.store(:unsent, "trial", newer, is_heard: is_heard)
  tab.click(if is_asked { "Replace it" } else { "Start" })
  expect tab.stored(:unsent, "trial") == newer
}

test "a backup carries the record to another device, and a damaged one changes nothing" {
  tab = open_tab("/")
  click_each(tab, ["Reserved", "Case", "Download a backup"])
  backup = tab.downloads()[0].body
  other = open_tab("/", browser: "chambers")
  other.add_file("cut.json", "application/json", backup[..500])
  other.add_file("whole.json", "application/json", backup)
  click_each(other, ["Case", "Open a backup…"])
  other.drop_files(css(".drop-zone"), ["cut.json"])
  expect other.has_text(css("dialog"), "Nothing has changed.")
  other.drop_files(css(".drop-zone"), ["whole.json"])
  expect standings(other) == ["Reserved pp. 9–12", "Admitted pp. 1–6", "Excluded pp. 7–8"]
  expect other.count(css("dialog")) == 0

  // It's a real case now, which isn't replaced without a yes.
  click_each(other, ["Case", "Open the sample trial"])
  expect other.is_visible("Replace the record of Marlowe v. Voss?")
}

test "a backup with a wrong page or a misspelt field is refused, and the case stays as it was" {
  set_time_limit(120s)
  tab = open_tab("/")
  (sound, damaged) = each(
    (
      `"struck","pages":{"runs":[{"first":9,"last":9}]}`,
      `"struck","pages":{"runs":[{"first":8,"last":8}]}`,
    ),
    (`"is_void":true`, `"is_vold":true`),
  )
  void_entry(tab, 29)
  click_each(tab, ["Case", "Download a backup"])
  saved = tab.stored(:unsent, "trial")
  open_backup(tab, last_download(tab).replace(sound, damaged))
  expect tab.is_visible("That isn't a backup from this page, or it's damaged. Nothing has changed.")
  tab.click("Close")
  expect tab.stored(:unsent, "trial") == saved
  expect sheet_totals(tab) == ("21 pages in 5 exhibits", "after 32 entries.")
}

test "a yes to an older backup isn't a yes to replacing a real case" {
  tab = open_tab("/")
  start_case(tab)
  open_backup(tab, before_checksums.utf8_lossy())
  click_each(tab, ["Open it anyway", "Keep it"])
  expect tab.texts(css("h1")) == ["State v. Bell"]
}

test "a yes to an older backup doesn't erase what another tab has saved meanwhile" {
  (first, second) = (open_tab("/"), open_tab("/"))
  open_backup(first, before_checksums.utf8_lossy())
  second.click("Admitted")
  first.click("Open it anyway")
  expect first.is_visible("Nothing was replaced: another tab has just changed the record.")
  expect sheet_totals(second) == ("31 pages in 6 exhibits", "after 32 entries.")
}

// Each is a piece of the sample's text, and something that the page couldn't have put in its place.
const forgeries: List<(Text, Text)> = [
  (`"last_number":31`, `"last_number":22`),
  (`"substituted":1`, `"substituted":7`),
  (`"substituted":1`, `"substituted":0`),
  (`"act":"struck"`, `"act":"withdrawn"`),
  (`"page_count":9`, `"page_count":8`),
]

test "a backup that the page couldn't have written is refused" {
  set_time_limit(120s)
  overlapping: List<(Text, Text)> = [(`{"first":7,"last":7}`, `{"first":4,"last":7}`)]
  (sound, forged) = (forgeries + overlapping)[each(0..=forgeries.size)]
  tab = open_tab("/")
  click_each(tab, ["Case", "Download a backup"])

  // The older backup has no checksum, so only the record's rules can refuse it.
  older = before_checksums.utf8_lossy().replace(`"is_void":true`, `"is_void":false`)
  for text in [last_download(tab), older] {
    open_backup(tab, text.replace(sound, forged))
    expect tab.has_text(css("dialog"), "Nothing has changed.")
    expect tab.stored(:unsent, "trial") is none
    tab.click("Close")
  }
}

test "a saved record that the page couldn't have written is set aside" {
  (sound, forged) = forgeries[each(0..forgeries.size)]
  tab = open_tab("/")
  click_each(tab, ["Case", "Open the sample trial"])
  saved = tab.stored(:unsent, "trial") else panic("it was just saved")
  tab.reload()
  expect not tab.is_visible("Download what was saved")
  tab.store(:unsent, "trial", saved.replace(sound, forged))
  tab.reload()
  expect tab.is_visible("Download what was saved")
}

test "what's half done is dropped when another tab opens another case" {
  (first, second) = (open_tab("/"), open_tab("/"))
  begun: List<List<Text>> = [
    ["Objection"],
    ["All pages", "Admitted"],
    ["Change entry 31", "Void as a mistake…"],
    ["More for this exhibit", "The judge restored the original"],
  ]
  click_each(first, begun[each(0..begun.size)])
  expect first.count(css("dialog")) == 1
  start_case(second)
  expect first.count(css("dialog")) == 0 and first.is_visible("No exhibits yet")
}

test "the clerk is told when the record isn't being saved" {
  tab = open_tab("/")
  tab.set_storage_full(true)
  click_each(tab, ["Admitted", "Download a backup now"])
  expect tab.downloads()[0].name == "exhibit-record-32.json"
}

test "a saved record that can't be read can still be taken away" {
  tab = open_tab("/")
  tab.store(:unsent, "trial", "torn")
  tab.reload()
  tab.click("Download what was saved")
  expect last_download(tab) == "torn"
}

test "a stray key doesn't put a record that can't be read out of reach" {
  tab = open_tab("/")
  tab.store(:unsent, "trial", "torn")
  tab.reload()
  tab.press("i")
  click_each(tab, ["Case", "Download the record that couldn't be read"])
  expect last_download(tab) == "torn"
}

test "a record that can't be read doesn't hide that the next one isn't being saved" {
  tab = open_tab("/")
  tab.store(:unsent, "trial", "torn")
  tab.reload()
  tab.set_storage_full(true)
  click_each(tab, ["Case", "Start a new case…"])
  tab.type("Case name", "State v. Bell")
  tab.click("Start")
  expect tab.is_visible("Download a backup now") and tab.is_visible("Download what was saved")
  expect not tab.screen().contains("this is the sample")
}

test "whatever comes next, an unreadable record can be downloaded and a failed save is reported" {
  set_time_limit(120s)
  changes: List<List<Text>> = [[], ["Admitted"], ["Steps down"], ["Case", "Open the sample trial"]]
  (labels, is_full) = (each(changes), each(false, true))
  tab = open_tab("/")
  tab.store(:unsent, "trial", "torn")
  tab.reload()
  tab.set_storage_full(is_full)
  click_each(tab, labels)
  expect tab.is_visible("Download a backup now") == (is_full and not labels.is_empty())
  for _ in 0..2 {
    click_each(tab, ["Case", "Download the record that couldn't be read"])
    expect last_download(tab) == "torn"
    tab.reload()
  }
}
