import test_tabs { css, open_tab }
import ../clerk {
  call_witness, choose_group, click_each, go_to, members, paste_list, sheet_totals, start_case,
}

with test_tabs

test "a range takes whole numbers, and the page names what it passes over" {
  tab = open_tab("/")
  paste_list(tab, ["P-7A, Attachment, 1", "P-13, Receipt, 1"])
  choose_group(tab, "p7-13")
  expect members(tab) == "P-7 P-8 P-9 P-10 P-11 P-13"
  expect tab.texts(css(".remarks p"))
    == ["P-7A isn't chosen, since a range takes only whole numbers.", "There's no P-12."]
  choose_group(tab, "P-7 to P-13, P-7A, P-8")
  expect members(tab) == "P-7 P-7A P-8 P-9 P-10 P-11 P-13"
    and tab.is_visible("A group of 7 exhibits")
}

test "nothing can be entered until a slip is mended" {
  tab = open_tab("/")
  paste_list(tab, ["P-7A, Attachment, 1", "P-13, Receipt, 1"])
  for (typed, sentence) in [
    ("P-11 to P-7", "P-11 to P-7 doesn't run upward."),
    ("P-7 to D-2", "P-7 to D-2 isn't within one party's exhibits."),
    ("P-7 to P-12", "P-12 isn't on the list."),
    ("P-7A to P-9", "P-7A to P-9 has to begin and end at whole numbers."),
    ("P-7, P-99", "P-99 isn't on the list."),
    ("P-7 to P-9 except P-10", "P-10 wasn't chosen, and so can't be taken out."),
  ] {
    choose_group(tab, typed)
    for key in ["enter", "i", "j"] { tab.press(key) }
    expect tab.is_visible(sentence) and tab.count(css(".tap[disabled]")) == 9
    expect tab.count(css("dialog")) == 0
  }

  choose_group(tab, "P-7 to P-9")
  expect not tab.is_disabled("Identified")
  expect sheet_totals(tab) == ("27 pages in 6 exhibits", "after 31 entries.")
}

test "ticks and what's typed are one choice" {
  tab = open_tab("/")
  choose_group(tab, "P7-11")
  expect tab.is_checked("Choose P-8") and not tab.is_checked("Choose D-2")
  click_each(tab, ["Choose P-8", "Choose D-2"])
  expect tab.value("Choose a group") == "P-7, P-9 to P-11, D-2"
  expect members(tab) == "P-7 P-9 P-10 P-11 D-2"
}

test "a group stays chosen until it's cleared, an exhibit is opened or the case is replaced" {
  (tab, other) = (open_tab("/"), open_tab("/"))
  tab.click("Open P-11")
  choose_group(tab, "P7-8")
  click_each(other, ["Open P-11", "More for this exhibit", "Remove from the list"])
  tab.press("escape")
  for screen in ["Minutes", "Courtroom"] { go_to(tab, screen) }
  expect members(tab) == "P-7 P-8"
  match each(0..3) {
    0 => tab.click("Clear the group")
    1 => tab.click("Open P-8")
    else => start_case(other)
  }

  expect not tab.is_visible("Clear the group") and tab.count(css(".tick :checked")) == 0
}

test "one tap chooses what was identified with the witness, unless that was void" {
  tab = open_tab("/")
  button = "Choose all identified with this witness"
  click_each(tab, ["Open P-7", "Identified", "Undo", "Open P-8", "Offered", "Choose D-3", button])
  expect members(tab) == "P-2 P-3 P-4 P-6"
  tab.click("Steps down")
  expect tab.is_disabled(button)
  call_witness(tab, "Ruth Marlowe", "Defense")
  tab.click(button)
  expect members(tab) == "P-1 P-3 P-5 D-1"
}
