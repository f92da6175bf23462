import test_tabs { css, open_tab }
import ./clerk { click_each, history, standings }

with test_tabs

test "an exhibit can be taken from found to admitted without the pointer" {
  tab = open_tab("/")
  for key in ["/", "p", "8", "enter", "i", "o", "p", "2", "enter", "e", "escape", "a"] {
    tab.press(key)
  }

  expect standings(tab) == ["Admitted pp. 1, 3", "Excluded p. 2"]
  tab.press("]")
  expect tab.texts(css("#exhibit .sticker")) == ["P-9"]
}

test "a key makes no entry from a field, a dialog, a menu or another screen" {
  tab = open_tab("/")
  before = history(tab)
  for key in ["g", "2", "a", "g", "1", "?", "a", "escape"] { tab.press(key) }
  tab.click("Case")
  for key in ["s", "a", "escape", "/", "a", "s"] { tab.press(key) }
  expect history(tab) == before
}

test "the palette opens an exhibit from any screen" {
  tab = open_tab("/")
  for key in ["g", "2", "ctrl+k"] { tab.press(key) }
  tab.type(css("dialog input"), "diary")
  tab.press("enter")
  expect tab.texts(css("#exhibit .sticker")) == ["D-2"]
}

test "the keys still work after a click has turned off the button that had the focus" {
  tab = open_tab("/")
  click_each(tab, ["Open P-8", "Offered"])
  tab.press("a")
  expect standings(tab) == ["Admitted pp. 1–3"]
}
