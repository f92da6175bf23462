import test_tabs { BrowserTab, css, open_tab }
import ../clerk {
  add_note, click_each, go_to, limit_field, open_limit, set_limit, sheet_totals, void_entry,
}

with test_tabs

fn latest_entry(tab: BrowserTab) -> List<Text> { tab.texts(css(".history li:first-child p")) }

test "a limit is given, reworded and removed, apart from its admission's note" {
  set_time_limit(120s)
  tab = open_tab("/")
  add_note(tab, "P-2", 21, "Transcript 214:6")
  set_limit(tab, "P-2", 21, "  Only to show notice  ")
  expect latest_entry(tab)
    == ["Admitted · pp. 1–2", "Limit: Only to show notice", "Transcript 214:6"]
  expect tab.count(css(".history .limit")) == 1

  click_each(tab, ["Change entry 21", "Reword or remove the limit…"])
  expect tab.value(limit_field) == "Only to show notice"
  tab.type(limit_field, "Only to compare handwriting")
  tab.press("enter")
  expect latest_entry(tab)[1..] == ["Limit: Only to compare handwriting", "Transcript 214:6"]

  set_limit(tab, "P-2", 21, " ")
  expect latest_entry(tab) == ["Admitted · pp. 1–2", "Transcript 214:6"]
  go_to(tab, "Minutes")
  expect tab.texts(css("tbody td:nth-child(5)"))[..3] == [
    "Limit on entry 21 removed",
    "Entry 21 limited: Only to compare handwriting",
    "Entry 21 limited: Only to show notice",
  ]
}

test "only an admission's menu offers a limit, with or without a condition" {
  tab = open_tab("/")
  for (mark, number, is_offered) in [
    ("P-2", 19, false), ("P-2", 20, false), ("P-2", 21, true), ("P-5", 13, true),
  ] {
    click_each(tab, ["Open {mark}", "Change entry {number}"])
    expect tab.is_visible("Void as a mistake…")
    expect tab.is_visible("Limit its purpose…") == is_offered
    tab.press("escape")
  }
}

test "a limit of 201 characters is refused, and one of 200 is taken" {
  tab = open_tab("/")
  open_limit(tab, "J-1", 1)
  tab.type(limit_field, "é".repeat(201))
  tab.press("enter")
  expect tab.texts(css("dialog [role=alert]"))
    == ["That's too long: a limit is one line of up to 200 characters."]
  expect tab.is_disabled("Save") and tab.stored(:unsent, "trial") is none
  expect latest_entry(tab) == ["Admitted · pp. 1–3"]

  tab.type(limit_field, " {"é".repeat(200)} ")
  tab.click("Save")
  expect latest_entry(tab) == ["Admitted · pp. 1–3", "Limit: {"é".repeat(200)}"]
}

test "of two tabs' limits on one admission the later stands, and both are minuted" {
  (first, second) = (open_tab("/"), open_tab("/"))
  open_limit(first, "P-2", 21)
  first.type(limit_field, "Only to show notice")
  set_limit(second, "P-2", 21, "Only to show motive")
  add_note(second, "P-2", 21, "Transcript 214:6")
  first.click("Save")
  expect latest_entry(second)[1..] == ["Limit: Only to show notice", "Transcript 214:6"]
  expect sheet_totals(second) == ("27 pages in 6 exhibits", "after 33 entries.")
}

test "a limit isn't saved if another tab has voided its admission" {
  (first, second) = (open_tab("/"), open_tab("/"))
  open_limit(first, "P-2", 21)
  first.type(limit_field, "Only to show notice")
  void_entry(second, 21)
  first.click("Save")
  expect first.is_visible(
    "The limit wasn't saved: that entry isn't an admission, or has been voided."
  )
  expect sheet_totals(first) == ("25 pages in 5 exhibits", "after 32 entries.")
}
