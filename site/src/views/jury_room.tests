import csv
import test_tabs { BrowserTab, css, open_tab }
import ../clerk {
  Question, add_note, choose_group, click_each, confirm, edit_exhibit, go_to,
  is_anything_out_of_sight, is_asking, jury_csv, keep_after_objection, last_download,
  latest_minutes, limits_shown, open_backup, question, rows, set_limit, sheet_totals, start_case,
  void_entry,
}

with test_tabs, Printer = FakePrinter {}

data FakePrinter { printouts: Int = 0 }

FakePrinter is Printer {
  fn print(edit self) { @printouts += 1 }
}

test "the sample's jury list, and what's kept from it" {
  tab = open_tab("/")
  go_to(tab, "Jury list")
  expect rows(tab, 4) == [
    "P-1 | Will of Edith Marlowe, 2019 | pp. 1–6 | 6",
    "P-2 | Disputed codicil, March 2025 | pp. 1–2 | 2",
    "P-3-R1 | Letters from Edith to her sister Ruth | pp. 1–8 | 8",
    "P-4-R1 | Text messages, Edith and Julian Voss | pp. 1–6 | 6",
    "D-1 | Letter from Edith to her doctor | pp. 1–2 | 2",
    "J-1 | Agreed timeline | pp. 1–3 | 3",
  ]
  expect tab.is_visible("27 pages in 6 exhibits") and tab.is_visible("27 pages")
  expect tab.is_visible("4 loose ends could still change this list.")
  expect tab.texts(css(".withheld .sticker")).join(" ")
    == "P-3-R1 P-4-R1 P-5 P-6 P-7 P-8 P-9 P-10 P-11 D-2 D-3"
  expect tab.texts(css(".withheld .standing"))[..4]
    == ["Struck p. 9", "Offered pp. 9–12", "Excluded pp. 7–8", "Conditional pp. 1–4"]
  expect tab.texts(css(".withheld small"))
    == ["All of the copy marked P-3", "All of the copy marked P-4"]
}

test "the download follows a strike, a finding and a substitution" {
  tab = open_tab("/")
  click_each(tab, ["Page 2", "Struck", "Open P-2", "Struck", "Open P-5", "Satisfied: P-5, pp. 1–4"])
  click_each(tab, [
    "Open D-1",
    "Page 1",
    "Redacted copy",
    "Mark as D-1-R1",
    "Substituted: D-1, p. 1",
  ])
  expect jury_csv(tab)[1..] == [
    `P-1,"Will of Edith Marlowe, 2019",pp. 1–6,6,`,
    `P-3-R1,Letters from Edith to her sister Ruth,pp. 1–8,8,`,
    `P-4-R1,"Text messages, Edith and Julian Voss","pp. 1, 3–6",5,`,
    `P-5,Care home visitors' book,pp. 1–4,4,`,
    `D-1-R1,Letter from Edith to her doctor,pp. 1–2,2,`,
    `J-1,Agreed timeline,pp. 1–3,3,`,
  ]
  expect tab.is_visible("All of the copy marked D-1")
}

test "the printed sheet says nothing of what was kept out" {
  tab = open_tab("/")
  tab.click("Excluded")
  go_to(tab, "Jury list")
  secrets = ["Excluded", "Struck", "P-5", "loose"]
  expect secrets.all(secret => tab.screen().contains(secret))
  tab.set_printing(true)
  expect secrets.filter(secret => tab.screen().contains(secret)) == []
  expect tab.is_visible("27 pages in 6 exhibits")
}

test "a sheet that a void has changed gives another count of entries" {
  tab = open_tab("/")
  expect sheet_totals(tab) == ("27 pages in 6 exhibits", "after 31 entries.")
  void_entry(tab, 23)
  expect sheet_totals(tab) == ("28 pages in 6 exhibits", "after 32 entries.")
}

test "a sheet that an edit has changed gives another count of entries" {
  tab = open_tab("/")
  edit_exhibit(tab, "P-2", [("Number", "20"), ("Description", "Codicil")])
  expect sheet_totals(tab) == ("27 pages in 6 exhibits", "after 32 entries.")
  expect rows(tab, 4)[3] == "P-20 | Codicil | pp. 1–2 | 2"
}

test "Print and Download CSV ask first, and name each loose end but an exhibit that was only shown" {
  set_time_limit(120s)
  (button, yes) = each(("Print", "Print anyway"), ("Download CSV", "Download anyway"))
  tab = open_tab("/")
  click_each(tab, ["Open P-1", "Page 2", "Redacted copy", "Mark as P-1-R1"])
  saved = tab.stored(:unsent, "trial")
  go_to(tab, "Jury list")
  for answer in ["Cancel", yes] {
    expect tab.downloads().is_empty() and Printer.printouts == 0
    tab.click(button)
    expect question(tab) == Question {
      title: "Go ahead with 4 loose ends?",
      detail: [
        "P-1, p. 2. Redacted copy P-1-R1 awaits an order",
        "P-4, pp. 9–12. Objection by Defense: Hearsay",
        "P-4, pp. 9–12. Offered, with no ruling on the offer",
        "P-5, pp. 1–4. Condition still open: The home's manager must authenticate it",
      ].join(" "),
    }

    tab.click(answer)
    expect not is_asking(tab) and tab.stored(:unsent, "trial") == saved
  }

  expect sheet_totals(tab) == ("27 pages in 6 exhibits", "after 32 entries.")
  expect Printer.printouts == if button == "Print" { 1 } else { 0 }
  expect tab.downloads().map(file => file.text().lines().size)
    == if button == "Print" { [] } else { [7] }
}

test "the question isn't printed, even if the browser prints while it's open" {
  tab = open_tab("/")
  go_to(tab, "Jury list")
  tab.click("Print")
  secrets = ["Hearsay", "P-5", "loose"]
  expect secrets.all(secret => tab.has_text(css("dialog"), secret))
  tab.set_printing(true)
  expect secrets.filter(secret => tab.screen().contains(secret)) == []
  expect tab.is_visible("27 pages in 6 exhibits")
}

test "nothing is asked once the only loose end is an exhibit that was never offered" {
  tab = open_tab("/")
  click_each(tab, ["Overruled: P-4, pp. 9–12", "Admitted", "Open P-5", "Satisfied: P-5, pp. 1–4"])
  expect sheet_totals(tab) == ("35 pages in 7 exhibits", "after 34 entries.")
  expect tab.is_visible("1 loose end could still change this list.")
  for button in ["Print", "Download CSV"] {
    tab.click(button)
    expect not is_asking(tab)
  }

  expect tab.downloads().size == 1 and Printer.printouts == 1
}

test "the index by witness is printed and downloaded unasked" {
  tab = open_tab("/")
  go_to(tab, "By witness")
  for button in ["Print", "Download CSV"] {
    tab.click(button)
    expect not is_asking(tab)
  }

  expect tab.downloads().size == 1 and Printer.printouts == 1
}

test "a yes doesn't cover a loose end that another tab has added meanwhile" {
  (first, second) = (open_tab("/"), open_tab("/"))
  go_to(first, "Jury list")
  first.click("Download CSV")
  click_each(second, ["Open P-7", "Offered"])
  first.click("Download anyway")
  expect first.downloads().is_empty() and first.has_text(css("dialog"), "P-7, pp. 1–8. Offered")
  first.click("Download anyway")
  expect first.downloads().size == 1
}

test "the question is dropped when another tab opens another case" {
  (first, second) = (open_tab("/"), open_tab("/"))
  go_to(first, "Jury list")
  first.click(each("Print", "Download CSV"))
  expect question(first).title == "Go ahead with 3 loose ends?"
  start_case(second)
  expect not is_asking(first)
}

test "a limit is under its exhibit's description, on the screen and on paper, and in the CSV" {
  tab = open_tab("/")
  set_limit(tab, "P-1", 5, "Only to show Edith's earlier intent")
  expect jury_csv(tab) == [
    `Exhibit,Description,Pages,Count,Limit`,
    `P-1,"Will of Edith Marlowe, 2019",pp. 1–6,6,pp. 1–6: Only to show Edith's earlier intent`,
    `P-2,"Disputed codicil, March 2025",pp. 1–2,2,`,
    `P-3-R1,Letters from Edith to her sister Ruth,pp. 1–8,8,`,
    `P-4-R1,"Text messages, Edith and Julian Voss",pp. 1–6,6,`,
    `D-1,Letter from Edith to her doctor,pp. 1–2,2,`,
    `J-1,Agreed timeline,pp. 1–3,3,`,
  ]
  expect sheet_totals(tab) == ("27 pages in 6 exhibits", "after 32 entries.")
  expect tab.is_visible("4 loose ends could still change this list.")
  expect limits_shown(tab) == ["P-1 pp. 1–6: Only to show Edith's earlier intent"]
  tab.set_printing(true)
  expect rows(tab, 4)[0]
    == "P-1 | Will of Edith Marlowe, 2019 pp. 1–6: Only to show Edith's earlier intent | pp. 1–6 | 6"
  expect tab.is_visible("pp. 1–6: Only to show Edith's earlier intent")
}

test "a limit that could pass for a formula is marked in the CSV, and its line has no exhibit" {
  set_time_limit(120s)
  tab = open_tab("/")
  set_limit(tab, "P-1", 5, "Texts,@voss")
  expect limits_shown(tab) == ["P-1 pp. 1–6: Texts,@voss"]
  expect csv.rows(jury_csv(tab)[1], ',')[0][4] == "pp. 1–6: Texts,'@voss"
  expect latest_minutes(tab, 1) == ["32 | Entry 5 limited: Texts,@voss"]
}

test "each of an exhibit's limits has a line, with its own admission's pages" {
  set_time_limit(120s)
  tab = open_tab("/")
  set_limit(tab, "P-4", 29, "Not for its truth")
  click_each(tab, ["Overruled: P-4, pp. 9–12", "Admitted"])
  expect limits_shown(tab) == ["P-4-R1 pp. 1–6: Not for its truth"]
  expect rows(tab, 4)[3].ends_with("| pp. 1–6, 9–12 | 10")
  set_limit(tab, "P-4", 34, "Only against Julian Voss")
  expect limits_shown(tab)
    == ["P-4-R1 pp. 1–6: Not for its truth", "P-4-R1 pp. 9–12: Only against Julian Voss"]
  expect csv.rows(jury_csv(tab)[4], ',')[0][3..]
    == ["10", "pp. 1–6: Not for its truth; pp. 9–12: Only against Julian Voss"]
  expect sheet_totals(tab).0 == "31 pages in 6 exhibits"
}

test "the sheet has a limit as it was last saved, and never a note" {
  set_time_limit(120s)
  tab = open_tab("/")
  add_note(tab, "P-2", 21, "Transcript 214:6")
  for (typed, shown) in [
    ("  Only to show notice  ", "pp. 1–2: Only to show notice"),
    ("Only to compare handwriting", "pp. 1–2: Only to compare handwriting"),
    ("", ""),
  ] {
    set_limit(tab, "P-2", 21, typed)
    expect tab.screen().contains("Transcript")
    expect limits_shown(tab) == if shown.is_empty() { [] } else { ["P-2 {shown}"] }
    expect jury_csv(tab)[2] == `P-2,"Disputed codicil, March 2025",pp. 1–2,2,` + shown
    expect not tab.screen().contains("Transcript")
  }
}

test "one of a group's lines is limited alone, and stays so through a reload and in a backup" {
  set_time_limit(120s)
  tab = open_tab("/")
  choose_group(tab, "P-7 to P-9")
  click_each(tab, ["All pages", "Admitted"])
  confirm(tab, 3)
  set_limit(tab, "P-8", 33, "Only to show her state of mind")
  expected: (List<Text>, Text) =
    (["P-8 pp. 1–3: Only to show her state of mind"], "40 pages in 9 exhibits")
  expect (limits_shown(tab), sheet_totals(tab).0) == expected
  tab.reload()
  expect (limits_shown(tab), sheet_totals(tab).0) == expected
  click_each(tab, ["Case", "Download a backup"])
  other = open_tab("/", browser: "chambers")
  open_backup(other, last_download(tab))
  expect (limits_shown(other), sheet_totals(other).0) == expected
}

test "a limit is shown once after its exhibit stays admitted" {
  set_time_limit(120s)
  tab = open_tab("/")
  set_limit(tab, "D-1", 16, "Only to show notice")
  keep_after_objection(tab, "D-1", "pp. 1–2")
  expect limits_shown(tab) == ["D-1 pp. 1–2: Only to show notice"]
  expect sheet_totals(tab) == ("27 pages in 6 exhibits", "after 35 entries.")
}

test "all of the longest limit can be read on a phone and on paper" {
  set_time_limit(120s)
  words = each("W".repeat(200), "Only to show notice. ".repeat(10).first_bytes(200))
  tab = open_tab("/")
  tab.resize(360, 640)
  set_limit(tab, "J-1", 1, words)
  expect not tab.overflows_horizontally(css("html"))
  for (width, is_printing) in [(360, false), (720, true)] {
    expect limits_shown(tab) == ["J-1 pp. 1–3: {words}"]
    expect not tab.overflows_horizontally(css("html"))
    tab.resize(width, 640)
    tab.set_printing(is_printing)
    (limit, cell) = (tab.bounding_box(css(".limit")), tab.bounding_box(css("td:has(.limit)")))
    expect limit.width > F64(width) / 2.0 and limit.x + limit.width <= cell.x + cell.width
    expect limit.y >= cell.y and limit.y + limit.height <= cell.y + cell.height
    table = tab.bounding_box(css(".paper table"))
    expect table.x >= 0.0 and table.x + table.width <= F64(width)
    expect not tab.overflows_horizontally(css(".limit"))
  }
}

test "one long word in a description is all on the screen, and so is every column" {
  set_time_limit(120s)
  file_name = "Email_from_Voss_to_accountant_20250309_RE_FW_codicil_draft_v2_FINAL_BATES_VOSS000123_VOSS000140_native_reviewed_by_counsel_and_produced_again.pdf"
  title = file_name.first_bytes(each(file_name.size, 100, 130))
  tab = open_tab("/")
  tab.resize(1366, 768)
  edit_exhibit(tab, "P-1", [("Description", title)])
  for screen in ["Minutes", "By witness", "Jury list"] {
    go_to(tab, screen)
    expect tab.has_text(css("main"), title) and not is_anything_out_of_sight(tab)
  }

  expect rows(tab, 4)[0] == "P-1 | {title} | pp. 1–6 | 6"
}
