import test_tabs { css, open_tab }
import ../clerk {
  choose_group, click_each, edit_exhibit, latest_minutes, members, paste_list, rows, sheet_totals,
  standings,
}

with test_tabs

test "a new exhibit gets its party's next number, and can be removed until it's used" {
  tab = open_tab("/")
  click_each(tab, ["Add", "One exhibit…"])
  expect tab.value("Number") == "12" and tab.is_disabled("Save")
  tab.type("Party", "Defense")
  tab.type("Description", "Receipt")
  tab.type("Page count", "3")
  tab.click("Save")
  expect tab.texts(css("#exhibit .sticker")) == ["D-4"] and standings(tab) == ["Not shown pp. 1–3"]
  click_each(tab, ["Page 1", "More for this exhibit", "Remove from the list"])
  expect not tab.is_visible("Open D-4") and tab.value("Only these pages") == ""
  tab.click("More for this exhibit")
  expect tab.is_disabled("Remove from the list")
}

test "an edit can't take another's number, or drop pages that were ruled on" {
  tab = open_tab("/")
  click_each(tab, ["Open P-1", "More for this exhibit", "Edit…"])
  tab.type("Number", "2")
  expect tab.is_visible("P-2 is already listed.") and tab.is_disabled("Save")
  tab.type("Number", "1a")
  tab.type("Page count", "5")
  expect tab.is_visible("The record already refers to a later page than that.")
  tab.type("Page count", "7")
  tab.click("Save")
  expect tab.texts(css("#exhibit .sticker")) == ["P-1A"]
  expect standings(tab) == ["Not shown p. 7", "Admitted pp. 1–6"]
}

test "a new exhibit has one page, and raising its count admits no more and makes no loose end" {
  set_time_limit(120s)
  tab = open_tab("/")
  click_each(tab, ["Add", "One exhibit…"])
  tab.type("Description", "Bank statement")
  click_each(tab, ["Save", "Offered", "Admitted"])
  edit_exhibit(tab, "P-12", [("Page count", "12")])
  expect sheet_totals(tab) == ("28 pages in 7 exhibits", "after 34 entries.")
  expect rows(tab, 4)[4] == "P-12 | Bank statement | p. 1 | 1"
  expect tab.has_text(css(".withheld-row", showing: "P-12"), "Not shown pp. 2–12")
  expect tab.is_visible("4 loose ends could still change this list.")
  expect latest_minutes(tab, 1) == ["34 | P-12 | Corrected page count from 1 to 12"]
}

test "a pasted list is added whole or not at all" {
  tab = open_tab("/")
  click_each(tab, ["Add", "Paste a list…"])
  tab.type("Exhibit list", "D-4, Receipt, 1\nD-3, Memo, 2")
  expect tab.is_visible("Line 2: D-3 is already listed.") and tab.is_disabled("Add 1 exhibit")
  tab.type("Exhibit list", "D-10, Receipt, 1\nD-4, Memo, 2")
  tab.click("Add 2 exhibits")
  expect tab.texts(css(".exhibit-row .sticker"))[13..] == ["D-3", "D-4", "D-10", "J-1"]
}

test "a mark that differs from a listed one only by leading zeros is taken" {
  tab = open_tab("/")
  click_each(tab, ["Add", "Paste a list…"])
  tab.type("Exhibit list", "P-01, Extra, 2")
  expect tab.is_visible("Line 1: P-01 is already listed, as P-1.")
  expect tab.is_disabled("Add 0 exhibits")
  click_each(tab, ["Cancel", "Open P-6", "More for this exhibit", "Edit…"])
  tab.type("Number", "001")
  expect tab.is_visible("P-001 is already listed, as P-1.") and tab.is_disabled("Save")
  tab.type("Number", "006")
  tab.click("Save")
  expect tab.texts(css("#exhibit .sticker")) == ["P-006"]
}

test "a mark is shown as it was entered, and either spelling chooses it or finds it" {
  tab = open_tab("/")
  paste_list(tab, ["P-012, Extra, 2", "D-07, Extra, 2", "P-120, Another, 2"])
  for (typed, chosen) in [("P-12", "P-012"), ("P-012", "P-012"), ("D-7, P-07", "P-7 D-07")] {
    choose_group(tab, typed)
    expect members(tab) == chosen
  }

  tab.type("Find an exhibit", each("P-12", "12", "p0012"))
  tab.press("enter")
  expect tab.texts(css("#exhibit .sticker")) == ["P-012"]
}

test "a copy's mark chooses nothing, and the clerk is told what to type" {
  tab = open_tab("/")
  choose_group(tab, "P-4-R1")
  expect members(tab) == ""
  expect tab.is_visible("P-4-R1 is a copy's mark. To choose the exhibit, type P-4.")
}
