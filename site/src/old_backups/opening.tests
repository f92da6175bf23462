import json
import test_tabs { css, open_tab }
import ../clerk {
  choose_group, click_each, edit_exhibit, go_to, jury_csv, limits_shown, members, open_backup, rows,
  sheet_totals, start_case,
}
import ../rules/backup { Opened }
import ../rules/helpers { corrected_trial, read_out }
import ./files {
  before_checksums, before_groups, before_limits, before_p01_was_p1, before_soundness_rules,
}

with test_tabs

test "a backup from the first release still opens" {
  opened = backup.open(before_soundness_rules.utf8_lossy()) else panic("it was refused")
  expect read_out(opened.record) == ["P-1-R2 pp. 1–2, 4"]
}

test "a backup from before checksums opens only after a yes, with its own count of entries" {
  tab = open_tab("/")
  open_backup(tab, before_checksums.utf8_lossy())
  expect tab.is_visible("Open a backup that can't be checked?")
  click_each(tab, ["Cancel", "Close"])
  expect tab.stored(:unsent, "trial") is none
  expect sheet_totals(tab) == ("27 pages in 6 exhibits", "after 31 entries.")
  open_backup(tab, before_checksums.utf8_lossy())
  tab.click("Open it anyway")
  expect sheet_totals(tab) == ("28 pages in 6 exhibits", "after 31 entries.")
}

test "a saved record from before checksums opens unasked, with its own count of entries" {
  tab = open_tab("/")
  tab.store(:unsent, "trial", `{"is_sample":false,"trial":` + before_checksums.utf8_lossy() + `}`)
  tab.reload()
  expect sheet_totals(tab) == ("28 pages in 6 exhibits", "after 31 entries.")
}

test "a backup from before groups opens, however it's spaced" {
  text = before_groups.utf8_lossy()
  expect backup.open(each(text, json.pretty(text).replace("\n", "\r\n")))
    == Opened { record: corrected_trial(), is_checked: true }
}

test "a backup from before groups replaces a real case, with no question about its checksum" {
  tab = open_tab("/")
  start_case(tab)
  open_backup(tab, before_groups.utf8_lossy())
  expect tab.texts(css("dialog.confirm h2")) == ["Replace the record of State v. Bell?"]
  tab.click("Replace it")
  expect tab.texts(css("h1")) == ["Ames v. Bell"]
}

test "a backup from before limits opens unasked, and its note isn't a limit" {
  tab = open_tab("/")
  open_backup(tab, before_limits.utf8_lossy())
  expect tab.count(css("dialog")) == 0
  tab.click("Open P-2")
  expect tab.texts(css(".history :is(.note, .limit)")) == ["For notice only"]
  expect limits_shown(tab) == [] and jury_csv(tab)[1..].all(line => line.ends_with(","))
  expect sheet_totals(tab) == ("27 pages in 6 exhibits", "after 31 entries.")
}

test "a backup with two spellings of a mark keeps both exhibits apart" {
  set_time_limit(120s)
  tab = open_tab("/")
  open_backup(tab, before_p01_was_p1.utf8_lossy())
  expect sheet_totals(tab) == ("29 pages in 7 exhibits", "after 32 entries.")
  edit_exhibit(tab, "P-1", [("Description", "Will")])
  edit_exhibit(tab, "P-01", [("Description", "Envelope")])
  tab.reload()
  go_to(tab, "Jury list")
  expect rows(tab, 4)[..2] == ["P-1 | Will | pp. 1–6 | 6", "P-01 | Envelope | pp. 1–2 | 2"]
  for (typed, chosen) in [
    ("P-1", "P-1"), ("P-01", "P-01"), ("P-001", ""), ("P-1 to P-3", "P-1 P-01 P-2 P-3"),
  ] {
    choose_group(tab, typed)
    expect members(tab) == chosen
  }

  for mark in ["P-01", "P-1"] {
    tab.type("Find an exhibit", mark)
    tab.press("enter")
    expect tab.texts(css("#exhibit .sticker")) == [mark]
  }
}
