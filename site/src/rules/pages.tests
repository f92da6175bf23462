fn cited(text: Str) -> Text? { Pages.parse(text, 12)?.cite() }

expect cited("4") == "p. 4"
expect cited(" 7, 1 - 3,2, ") == "pp. 1–3, 7"
expect cited("1-2, 3–12") == "pp. 1–12"
expect cited("") == "no pages"

test "a slip in a range is refused, and not guessed at" {
  expect cited(each("0", "13", "1-13", "3-1", "1-", "-2", "1-2-3", "1 2", "two")) is none
}

test "any set of pages is counted, and reads back as it's written" (chosen: List<u8>) {
  pages = Pages.matching(256, page => chosen.any(index => Int(index) + 1 == page))
  expect pages.count() == Set.of(chosen).size
  expect Pages.parse(pages.numbers(), 256) == pages
  expect pages.are_runs_apart()
}

test "what's in both sets, in either, or in just one is cited in tidy runs" {
  unordered = Pages { runs: [Run { first: 5, last: 8 }, Run { first: 2, last: 6 }] }
  other = Pages { runs: [Run { first: 1, last: 3 }, Run { first: 9, last: 12 }] }
  expect unordered.intersection(other).numbers() == "2–3"
  expect unordered.union(other).numbers() == "1–12"
  expect unordered.without(other).numbers() == "4–8"
  expect other.without(unordered).numbers() == "1, 9–12"
  expect other.without(other) == Pages.empty() and Pages.empty().union(other) == other
}

// Every claim about pages is put in terms of `has`, so no proof would see a slip in it.
test "a set has the pages of its runs, and no others" {
  pages = Pages { runs: [Run { first: 2, last: 4 }, Run { first: 6, last: 6 }] }
  expect [0, 1, 2, 3, 4, 5, 6, 7].filter(page => pages.has(page)) == [2, 3, 4, 6]
  expect pages.fits(6) and not pages.fits(5)
}

test "runs that overlap, touch or are out of order are noticed" {
  starts: List<PageCount> = [1, 3, 4, 5]
  expect starts.filter(
    first => Pages {
      runs: [Run { first: 2, last: 3 }, Run { first, last: first }],
    }.are_runs_apart()
  ) == [5]
}

test "1-1,200 isn't read as two pages" { expect Pages.parse("1-1,200", 1500) is none }

test "a run is read as it was meant or else refused, however its thousands are written" (
  from: PageCount,
  to: PageCount,
) {
  (first, last) = (min(from, to), max(from, to))
  meant = Pages { runs: [Run { first, last }] }
  expect Pages.parse("{first}-{last}", 9999) == meant
  expect (Pages.parse("{first.with_commas()}-{last.with_commas()}", 9999) else meant) == meant
  expect (Pages.parse(last.with_commas(), 9999)?.cite() else "p. {last}") == "p. {last}"
}

test "a comma needs a space only where it could be inside a page's number" {
  expect Pages.parse("1,200", 1199)?.cite() == "pp. 1, 200"
  expect Pages.parse("1,200", 1200) is none
  expect Pages.parse("1, 200,300,1000", 1200)?.cite() == "pp. 1, 200, 300, 1000"
}
