import test_tabs { css, open_tab }
import ../clerk { click_each, matters, rows, sheet_totals, standings }

with test_tabs

const pages_field = "Pages with passages blacked out"

test "a copy takes the original's place only on the judge's order, and keeps its rulings" {
  tab = open_tab("/")
  click_each(tab, ["Open P-1", "Page 3", "Redacted copy"])
  tab.type("What's blacked out", "Addresses")
  tab.click("Mark as P-1-R1")
  expect matters(tab) == ["Redacted copy P-1-R1 awaits an order · p. 3"]
  expect tab.texts(css("#exhibit .sticker")) == ["P-1"] and tab.count(css(".redacted")) == 0
  tab.click("Substituted: P-1, p. 3")
  expect tab.texts(css("#exhibit .sticker")) == ["P-1-R1"]
    and tab.texts(css(".redacted b")) == ["3"]
  expect tab.texts(css(".replacement"))
    == ["P-1-R1 replaces the original, with passages blacked out on p. 3: Addresses"]
  expect standings(tab) == ["Admitted pp. 1–6"]
}

test "a second copy warns of what it uncovers, and a refusal leaves the first in force" {
  tab = open_tab("/")
  tab.click("Redacted copy")
  expect tab.value(pages_field) == "2, 5"
  tab.type(pages_field, "13")
  expect tab.is_disabled("Mark as P-4-R2")
  tab.type(pages_field, "5-6")
  expect tab.is_visible("This copy uncovers p. 2, which P-4-R1 blacks out.")
  click_each(tab, ["Mark as P-4-R2", "Refused: P-4, pp. 5–6"])
  expect tab.texts(css("#exhibit .sticker")) == ["P-4-R1"]
}

test "the judge may restore the original" {
  tab = open_tab("/")
  click_each(tab, ["More for this exhibit", "The judge restored the original", "Restore it"])
  expect tab.texts(css("#exhibit .sticker")) == ["P-4"] and tab.count(css(".redacted")) == 0
}

test "restoring an original asks first, and names the pages that it would uncover" {
  (answer, line, count) = each(
    ("Cancel", "P-3-R1 | Letters from Edith to her sister Ruth | pp. 1–8 | 8", "after 31 entries."),
    (
      "Restore it",
      "P-3 | Letters from Edith to her sister Ruth | pp. 1–8 | 8",
      "after 32 entries.",
    ),
  )
  tab = open_tab("/")
  click_each(tab, ["Open P-3", "More for this exhibit", "The judge restored the original"])
  expect tab.is_visible("That uncovers pp. 4, 7, which P-3-R1 blacks out.")
  tab.click(answer)
  expect sheet_totals(tab) == ("27 pages in 6 exhibits", count)
  expect rows(tab, 4).filter(row => row.starts_with("P-3")) == [line]
}

test "a yes doesn't uncover a page that another tab has had blacked out meanwhile" {
  (first, second) = (open_tab("/"), open_tab("/"))
  click_each(first, ["More for this exhibit", "The judge restored the original"])
  click_each(second, ["Page 3", "Redacted copy", "Mark as P-4-R2", "Substituted: P-4, pp. 2–3, 5"])
  first.click("Restore it")
  expect first.is_visible("Nothing was restored: another tab has just changed the copy in force.")
  expect first.texts(css("#exhibit .sticker")) == ["P-4-R2"]
}

test "a copy that was tendered before another came into force says what it would uncover" {
  tab = open_tab("/")
  click_each(tab, ["Open P-1", "Page 2", "Redacted copy", "Mark as P-1-R1", "Clear"])
  click_each(tab, ["Page 5", "Redacted copy", "Mark as P-1-R2", "Substituted: P-1, p. 2"])
  expect tab.is_visible("This copy uncovers p. 2, which P-1-R1 blacks out.")
}

test "in whatever order copies are substituted, each says first just what it would uncover" {
  set_time_limit(120s)
  tab = open_tab("/")
  copies: List<(Text, Text)> = [("2", "p. 2"), ("2, 5", "pp. 2, 5"), ("5", "p. 5")]
  tab.click("Open P-1")
  for at, (typed, _) in copies {
    tab.click("Redacted copy")
    tab.type(pages_field, typed)
    tab.click("Mark as P-1-R{at + 1}")
  }

  (first, second) = each((0, 1), (0, 2), (1, 0), (1, 2), (2, 0), (2, 1))
  tab.click("Substituted: P-1, {copies[first].1}")
  covered = tab.texts(css(".redacted b"))
  card = ".loose-ends li:nth-child({if second > first { second } else { second + 1 }})"
  warnings = tab.texts(css("{card} .warning"))
  tab.click("Substituted: P-1, {copies[second].1}")
  still_covered = tab.texts(css(".redacted b"))
  expect warnings == covered
    .filter(page => not still_covered.has(page))
    .map(page => "This copy uncovers p. {page}, which P-1-R{first + 1} blacks out.")
}
