import test_tabs { BrowserTab, css, open_tab }
import ../clerk {
  choose_group, click_each, confirm, go_to, history, matters, members, paste_list, read_back,
  sheet_totals, start_case,
}

with test_tabs

test "a stipulation leaves out what's in evidence and what was ruled against, and says so" {
  tab = open_tab("/")
  choose_group(tab, "P-1 through P-7")
  expect tab.texts(css("#reach-admit")) == ["P-4 pp. 9–12"]
  click_each(tab, ["All pages", "Admitted"])
  expect read_back(tab, "covered") == ["P-4 pp. 9–12", "P-6 p. 1", "P-7 pp. 1–8"]
  expect read_back(tab, "left-out") == [
    "P-1 Already in evidence",
    "P-2 Already in evidence",
    "P-3 All that this would admit was ruled against",
    "P-5 Already in evidence",
  ]
  expect read_back(tab, "barred") == ["P-3 p. 9", "P-4 pp. 7–8"]
  confirm(tab, 3)
  expect members(tab) == "P-1 P-2 P-3 P-4 P-5 P-6 P-7" and tab.is_disabled("Admitted")
  expect sheet_totals(tab) == ("40 pages in 8 exhibits", "after 34 entries.")
  go_to(tab, "Loose ends")
  expect matters(tab) == [
    "Objection by Defense: Hearsay · pp. 9–12",
    "Condition still open: The home's manager must authenticate it · pp. 1–4",
  ]
}

test "each key reads its entry back, and neither Enter nor Escape records it" {
  set_time_limit(120s)
  tab = open_tab("/")
  choose_group(tab, "P-4, P-7")
  tab.press("enter")
  for (key, said) in [
    ("i", "Identified"),
    ("o", "Offered by Plaintiff"),
    ("j", "Objection by Defense"),
    ("w", "Withdrawn"),
    ("a", "Admitted"),
    ("c", "Admitted on condition: A custodian"),
    ("r", "Ruling reserved"),
    ("e", "Excluded"),
    ("s", "Struck"),
  ] {
    tab.press(key)
    if key == "j" { tab.click("Read it back") }
    if key == "c" { tab.type("The condition", "A custodian") }
    for _ in 0..2 { tab.press("enter") }
    expect tab.texts(css("dialog .said")) == [said]
    tab.press("escape")
  }

  expect tab.stored(:unsent, "trial") is none and members(tab) == "P-4 P-7"
}

test "the keys work straight after a tick, or a tap on All pages" {
  tab = open_tab("/")
  tab.click("Choose P-7")
  tab.press("o")
  confirm(tab, 1)
  click_each(tab, ["Choose P-8", "All pages"])
  tab.press("a")
  expect read_back(tab, "covered") == ["P-7 pp. 1–8", "P-8 pp. 1–3"]
}

test "a side, or All pages, doesn't pass between a group and an exhibit" {
  tab = open_tab("/")
  click_each(tab, ["Plaintiff is offering", "Choose D-2", "Choose D-3", "Offered"])
  expect tab.texts(css("dialog .said")) == ["Offered by Defense"]
  click_each(tab, ["Cancel", "Plaintiff is offering", "All pages", "Offered"])
  confirm(tab, 2)
  expect tab.is_visible("Entries 32 to 33. Offered by Plaintiff")
  click_each(tab, ["Clear the group", "Choose D-1"])
  expect not tab.is_checked("All pages")
  expect tab.attribute("Defense is offering", "aria-pressed") == "true"
  tab.click("All pages")
  tab.press("escape")
  expect not tab.is_checked("All pages") and members(tab) == "D-1"
}

test "a group's objection is by the opponent of whoever offered the last of its exhibits" {
  tab = open_tab("/")
  click_each(tab, ["Open P-7", "Offered", "Open D-2", "Offered"])
  for (typed, said, second_line) in [
    ("D-2, P-7", "Objection by Plaintiff", "D-2 pp. 1–7"),
    ("P-7, D-3", "Objection by Defense", "D-3 pp. 1–11"),
  ] {
    choose_group(tab, typed)
    click_each(tab, ["Objection", "Read it back"])
    expect tab.texts(css("dialog .said")) == [said]
    expect read_back(tab, "covered") == ["P-7 pp. 1–8", second_line]
    tab.click("Cancel")
  }
}

test "All pages admits a withdrawn exhibit with its group" {
  tab = open_tab("/")
  click_each(tab, ["Open P-8", "Offered", "Withdrawn"])
  choose_group(tab, "P-7 to P-9")
  click_each(tab, ["All pages", "Admitted"])
  expect read_back(tab, "covered") == ["P-7 pp. 1–8", "P-8 pp. 1–3", "P-9 pp. 1–2"]
  expect read_back(tab, "left-out") == [] and read_back(tab, "barred") == []
  confirm(tab, 3)
  expect sheet_totals(tab) == ("40 pages in 9 exhibits", "after 36 entries.")
}

test "Undo voids the whole entry, whether it has one line or several" {
  (typed, lines, total) = each(("P-7", 1, "35 pages"), ("P-7 to P-9", 3, "40 pages"))
  tab = open_tab("/")
  choose_group(tab, typed)
  click_each(tab, ["All pages", "Admitted"])
  confirm(tab, lines)
  expect tab.is_visible(total)
  tab.click("Undo")
  expect sheet_totals(tab) == ("27 pages in 6 exhibits", "after {31 + 2 * lines} entries.")
}

test "confirming records nothing if another tab has changed the pages meanwhile" {
  (first, second) = (open_tab("/"), open_tab("/"))
  choose_group(first, "P-7 to P-9")
  click_each(first, ["Offered", "Record 3 lines", "Admitted"])
  click_each(second, ["Open P-8", "Page 1", "Excluded"])
  expect read_back(first, "covered") == ["P-7 pp. 1–8", "P-8 pp. 1–3", "P-9 pp. 1–2"]
  confirm(first, 3)
  expect first.is_visible(
    "Nothing was recorded: another tab, or Undo, has just changed what it would cover."
  )
  expect sheet_totals(second) == ("27 pages in 6 exhibits", "after 35 entries.")
  first.click("Admitted")
  expect read_back(first, "covered") == ["P-7 pp. 1–8", "P-8 pp. 2–3", "P-9 pp. 1–2"]
  confirm(first, 3)
  expect sheet_totals(first) == ("39 pages in 9 exhibits", "after 38 entries.")
}

test "a read-back is held to what's saved, even if this tab hasn't heard of the change" {
  (tab, other) = (open_tab("/"), open_tab("/", browser: "chambers"))
  click_each(other, ["Open P-8", "Page 1", "Excluded"])
  newer = other.stored(:unsent, "trial") else panic("it was just saved")
  choose_group(tab, "P-7 to P-9")
  click_each(tab, ["All pages", "Admitted"])
  tab.store(:unsent, "trial", newer, is_heard: false)
  confirm(tab, 3)
  expect tab.stored(:unsent, "trial") == newer
}

test "two tabs that read back one ruling record it once" {
  tabs = [open_tab("/"), open_tab("/")]
  for tab in tabs {
    choose_group(tab, "P-7 to P-9")
    click_each(tab, ["All pages", "Admitted"])
  }

  for tab in tabs { confirm(tab, 3) }
  expect sheet_totals(tabs[1]) == ("40 pages in 9 exhibits", "after 34 entries.")
}

test "a form that another tab has left nothing to cover says so" {
  (first, second) = (open_tab("/"), open_tab("/"))
  click_each(first, ["Choose P-4", "On condition"])
  first.type("The condition", "A custodian")
  second.click("Excluded")
  first.click("Read it back")
  expect first.count(css("dialog")) == 0 and first.has_text(css(".toasts"), "Nothing was recorded")
  expect history(second)[0] == "Excluded · pp. 9–12"
}

test "a read-back is dropped when another tab opens another case" {
  (first, second) = (open_tab("/"), open_tab("/"))
  click_each(first, ["Choose P-7", "Offered"])
  expect first.count(css("dialog")) == 1
  start_case(second)
  expect first.count(css("dialog")) == 0
}

test "300 exhibits are read back whole, admitted and undone, on a laptop or a phone" {
  set_time_limit(300s)
  (width, height) = each((1366, 768), (360, 640))
  tab = open_tab("/")
  tab.resize(width, height)
  start_case(tab)
  paste_list(tab, List.filled_by(300, index => "P-{index + 1}, Letter {index + 1}, 2"))
  choose_group(tab, "P1-300")
  click_each(tab, ["All pages", "Admitted"])
  expect read_back(tab, "covered") == List.filled_by(300, index => "P-{index + 1} pp. 1–2")

  expect is_within(tab, ".covered li:first-child", ".read-back")
  tab.scroll_by(css(".read-back"), 0.0, 100000.0)
  expect is_within(tab, ".covered li:last-child", ".read-back")
  for part in [".read-back", "dialog footer"] { expect is_within(tab, part, "dialog") }
  frame = tab.bounding_box(css("dialog"))
  expect frame.y >= 0.0 and frame.y + frame.height <= F64(height)
  expect not tab.overflows_horizontally(css(".read-back"))
    and not tab.overflows_horizontally(css("html"))

  confirm(tab, 300)
  expect sheet_totals(tab) == ("600 pages in 300 exhibits", "after 300 entries.")
  tab.click("Undo")
  expect sheet_totals(tab) == ("0 pages in 0 exhibits", "after 600 entries.")
}

// Whether one element is wholly between the top and the bottom of another, to the nearest pixel.
fn is_within(tab: BrowserTab, inner: Str, outer: Str) -> Bool {
  (part, whole) = (tab.bounding_box(css(inner)), tab.bounding_box(css(outer)))
  part.y > whole.y - 1.0 and part.y + part.height < whole.y + whole.height + 1.0
}
