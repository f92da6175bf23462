import random
import test_tabs { css, open_tab }
import ./clerk {
  click_each, go_to, is_anything_out_of_sight, is_asking, last_download, rows, sheet_totals,
  store_trial,
}
import ./rules/entry { Act }
import ./rules/exhibit { Listing, Party }
import ./rules/helpers { drafts_for, mark, noon }
import ./rules/limits
import ./rules/trial { Caption }

with test_tabs

test "a first visit opens the sample at the exhibit that was last spoken of" {
  tab = open_tab("/")
  expect tab.texts(css("h1")) == ["Marlowe v. Voss"]
  expect tab.texts(css("#exhibit header .sticker")) == ["P-4-R1"]
  expect tab.texts(css(".for-jury")) == ["12 pages · The jury gets pp. 1–6"]
  expect tab.texts(css("#exhibit .standing"))
    == ["Offered pp. 9–12", "Admitted pp. 1–6", "Excluded pp. 7–8"]
  expect tab.texts(css(".exhibit-row[aria-current] small"))
    == ["4 offered · 6 admitted · 2 excluded"]
}

// This is README.md's example.
test "a new case is taken from counsel's list to the jury's" {
  set_time_limit(120s)
  tab = open_tab("/")
  tab.click("Start your own case")
  tab.type("Case name", "Ames v. Bell")
  click_each(tab, ["Start", "Paste a list"])
  tab.paste("Exhibit list", "P-1, Lease, 4\nP-2, Text messages, 6")
  click_each(tab, ["Add 2 exhibits", "Call a witness"])
  tab.type("Name", "Ann Ames")
  click_each(tab, ["Takes the stand", "Open P-1", "Identified", "Offered", "Admitted"])
  click_each(tab, ["Open P-2", "Identified", "Offered"])
  tab.type("Only these pages", "1-4")
  click_each(tab, ["Admitted", "Plaintiff rests…"])
  expect tab.texts(css("dialog :is(.verdict, .sticker, .matter)")) == [
    "The Plaintiff has 1 loose end. Resting settles nothing.",
    "P-2",
    "Offered, with no ruling on the offer · pp. 5–6",
  ]
  click_each(tab, ["Excluded: P-2, pp. 5–6", "Plaintiff rests"])

  expect sheet_totals(tab) == ("8 pages in 2 exhibits", "after 9 entries.")
  expect rows(tab, 4) == ["P-1 | Lease | pp. 1–4 | 4", "P-2 | Text messages | pp. 1–4 | 4"]
  expect tab.texts(css(".withheld :is(.sticker, .standing)")) == ["P-2", "Excluded pp. 5–6"]
  tab.click("Download CSV")
  expect not is_asking(tab)
  expect last_download(tab).lines() == [
    "Exhibit,Description,Pages,Count,Limit",
    "P-1,Lease,pp. 1–4,4,",
    "P-2,Text messages,pp. 1–4,4,",
  ]
}

test "an exhibit is found by its words or its mark" {
  tab = open_tab("/")
  tab.type("Find an exhibit", "letter")
  expect tab.texts(css(".exhibit-row .sticker")) == ["P-3", "P-6", "D-1"]
  tab.type("Find an exhibit", "zebra")
  expect tab.is_visible("No exhibit matches that.")
  tab.type("Find an exhibit", "p1")
  tab.press("enter")
  expect tab.texts(css("#exhibit h2")) == ["Will of Edith Marlowe, 2019"]
}

test "Enter opens the exhibit with that number before one that only mentions it" {
  tab = open_tab("/")
  tab.type("Find an exhibit", "2")
  tab.press("enter")
  expect tab.texts(css("#exhibit .sticker")) == ["P-2"]
}

test "every screen fits a phone" {
  set_time_limit(120s)
  tab = open_tab("/")
  tab.resize(390, 800)
  for screen in ["Loose ends", "By witness", "Jury list", "Minutes", "Courtroom"] {
    go_to(tab, screen)
    expect not tab.overflows_horizontally(css("html"))
  }
}

// Up to 200 characters, in one word or in many.
fn any_text(edit rng: random.Rng) -> Text {
  ["W", "scan_0042", "Re: the will, "][rng.below(3)].repeat(200).first_bytes(rng.below(200) + 1)
}

// Whatever a clerk can type is drawn at any length.
fn wordy_trial(edit rng: random.Rng) -> Trial {
  var wordy = Trial(Caption { title: any_text(edit rng), court: any_text(edit rng) })
  for party in [Party.plaintiff, :defense] {
    wordy.proceed(:called(any_text(edit rng), :plaintiff), noon())
    listing = Listing {
      mark: mark(party, "W".repeat(rng.below(8) + 1)),
      title: any_text(edit rng),
      page_count: 400,
    }

    id = wordy.add(listing)
    last = [4, 40, 400][rng.below(3)]
    pages = Pages.matching(400, page => page <= last and page % 5 != 0)
    acts: List<Act> = [
      :identified, :offered(:plaintiff), :objected(:defense, any_text(edit rng)), :tendered(1),
      :substituted(1), :admitted(none),
    ]
    for act in acts {
      wordy.record(id, act, pages, noon(), note: any_text(edit rng))
    }

    wordy.set_limit(wordy.last_number, limits.parse(any_text(edit rng)), noon())
  }

  wordy.record_group(drafts_for(wordy, [1, 2], :identified, "1"), noon())
  wordy
}

test "on a laptop, every cell of every table is in sight, however long its text" {
  set_time_limit(120s)
  var rng = random.new(each(0..4))
  tab = open_tab("/")
  store_trial(tab, wordy_trial(edit rng))
  for screen in ["Jury list", "By witness", "Minutes"] {
    go_to(tab, screen)
    expect tab.count(css("tr[aria-rowindex] td")) >= 8
    for width in [1024, 1280, 1366, 1920] {
      tab.resize(width, 768)
      expect not is_anything_out_of_sight(tab)
    }
  }
}

test "no run of clicks and keys breaks the page" {
  set_time_limit(180s)
  open_tab("/").run_random_steps(80)
}

test "an exhibit's bar is shared out as its pages are" {
  bars = open_tab("/").bounding_boxes(css(".exhibit-row[aria-current] .meter span"))
  whole = bars.sum(bar => bar.width)
  expect bars.map(bar => (12.0 * bar.width / whole).round()) == [4.0, 6.0, 2.0]
}

test "each CSV file is marked as UTF-8, once, and a backup isn't" {
  set_time_limit(120s)
  tab = open_tab("/")
  downloads: List<(Str, List<Str>, Str)> = [
    ("Jury list", ["Download CSV", "Download anyway"], "Exhibit,"),
    ("By witness", ["Download CSV"], "Witness,"),
    ("Minutes", ["Download all"], "No.,"),
  ]
  for index, (screen, buttons, heading) in downloads {
    go_to(tab, screen)
    click_each(tab, buttons)
    bytes = tab.downloads()[index].body
    expect bytes[..3] == [0xEF, 0xBB, 0xBF] and bytes[3..].starts_with(heading)
  }

  click_each(tab, ["Case", "Download a backup"])
  expect tab.downloads()[3].body.starts_with("\{")
}
