import test_tabs { css, open_tab }
import ../clerk { click_each, standings }

with test_tabs

test "a new exhibit gets its party's next number, and can be removed until it's used" {
  tab = open_tab("/")
  click_each(tab, ["Add", "One exhibit…"])
  expect tab.value("Number") == "12" and tab.is_disabled("Save")
  tab.type("Party", "Defense")
  tab.type("Description", "Receipt")
  tab.type("Page count", "3")
  tab.click("Save")
  expect tab.texts(css("#exhibit .sticker")) == ["D-4"] and standings(tab) == ["Not shown pp. 1–3"]
  click_each(tab, ["Page 1", "More for this exhibit", "Remove from the list"])
  expect not tab.is_visible("Open D-4") and tab.value("Only these pages") == ""
  tab.click("More for this exhibit")
  expect tab.is_disabled("Remove from the list")
}

test "an edit can't take another's number, or drop pages that were ruled on" {
  tab = open_tab("/")
  click_each(tab, ["Open P-1", "More for this exhibit", "Edit…"])
  tab.type("Number", "2")
  expect tab.is_visible("P-2 is already listed.") and tab.is_disabled("Save")
  tab.type("Number", "1a")
  tab.type("Page count", "5")
  expect tab.is_visible("The record already refers to a later page than that.")
  tab.type("Page count", "7")
  tab.click("Save")
  expect tab.texts(css("#exhibit .sticker")) == ["P-1A"]
  expect standings(tab) == ["Not shown p. 7", "Admitted pp. 1–6"]
}

test "a pasted list is added whole or not at all" {
  tab = open_tab("/")
  click_each(tab, ["Add", "Paste a list…"])
  tab.type("Exhibit list", "D-4, Receipt, 1\nD-3, Memo, 2")
  expect tab.is_visible("Line 2: D-3 is already listed.") and tab.is_disabled("Add 1 exhibit")
  tab.type("Exhibit list", "D-10, Receipt, 1\nD-4, Memo, 2")
  tab.click("Add 2 exhibits")
  expect tab.texts(css(".exhibit-row .sticker"))[13..] == ["D-3", "D-4", "D-10", "J-1"]
}
