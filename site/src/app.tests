import test_tabs { css, open_tab }
import ./clerk { go_to }

with test_tabs

test "a first visit opens the sample at the exhibit that was last spoken of" {
  tab = open_tab("/")
  expect tab.texts(css("h1")) == ["Marlowe v. Voss"]
  expect tab.texts(css("#exhibit header .sticker")) == ["P-4-R1"]
  expect tab.texts(css(".for-jury")) == ["12 pages · The jury gets pp. 1–6"]
  expect tab.texts(css("#exhibit .standing"))
    == ["Offered pp. 9–12", "Admitted pp. 1–6", "Excluded pp. 7–8"]
  expect tab.texts(css(".exhibit-row[aria-current] small"))
    == ["4 offered · 6 admitted · 2 excluded"]
}

test "an exhibit is found by its words or its mark" {
  tab = open_tab("/")
  tab.type("Find an exhibit", "letter")
  expect tab.texts(css(".exhibit-row .sticker")) == ["P-3", "P-6", "D-1"]
  tab.type("Find an exhibit", "zebra")
  expect tab.is_visible("No exhibit matches that.")
  tab.type("Find an exhibit", "p1")
  tab.press("enter")
  expect tab.texts(css("#exhibit h2")) == ["Will of Edith Marlowe, 2019"]
}

test "Enter opens the exhibit with that number before one that only mentions it" {
  tab = open_tab("/")
  tab.type("Find an exhibit", "2")
  tab.press("enter")
  expect tab.texts(css("#exhibit .sticker")) == ["P-2"]
}

test "every screen fits a phone" {
  set_time_limit(120s)
  tab = open_tab("/")
  tab.resize(390, 800)
  for screen in ["Loose ends", "By witness", "Jury list", "Minutes", "Courtroom"] {
    go_to(tab, screen)
    expect not tab.overflows_horizontally(css("html"))
  }
}

test "no run of clicks and keys breaks the page" {
  set_time_limit(180s)
  open_tab("/").run_random_steps(80)
}

test "an exhibit's bar is shared out as its pages are" {
  bars = open_tab("/").bounding_boxes(css(".exhibit-row[aria-current] .meter span"))
  whole = bars.sum(bar => bar.width)
  expect bars.map(bar => (12.0 * bar.width / whole).round()) == [4.0, 6.0, 2.0]
}
