// Sets of page numbers. They're kept as runs, which is how a court speaks of them: "1–3, 7".
import json { Json }

pub type PageCount = Int where 1 <= it <= 9999, "must be from 1 to 9,999"

data Run { first: PageCount, last: PageCount } where first <= last

pub type Pages { runs: List<Run> }
pub Pages is Json

pub fn Pages.empty() -> Pages { Pages { runs: [] } }

pub fn Pages.all(count: PageCount) -> Pages { Pages { runs: [Run { first: 1, last: count }] } }

// Returns those of the pages from 1 to `count` that pass a test.
pub fn Pages.matching(count: PageCount, passes: pure fn(Int) -> Bool) -> Pages {
  claim every page: Int { result.has(page) == (1 <= page <= count and passes(page)) }

  var found = Pages.empty()
  for next in 1..=count {
    if passes(next) { found.append(next) }
  }

  found
}

// The pages that are in both.
pub fn Pages.intersection(self, other: Pages) -> Pages {
  claim every page: Int { result.has(page) == (@has(page) and other.has(page)) }

  Pages.matching(@bound(), page => @has(page) and other.has(page))
}

// The pages that are in either.
pub fn Pages.union(self, other: Pages) -> Pages {
  claim every page: Int { result.has(page) == (@has(page) or other.has(page)) }

  Pages.matching(max(@bound(), other.bound()), page => @has(page) or other.has(page))
}

// The pages that are in this, but not in the other.
pub fn Pages.without(self, other: Pages) -> Pages {
  claim every page: Int { result.has(page) == (@has(page) and not other.has(page)) }

  Pages.matching(@bound(), page => @has(page) and not other.has(page))
}

// Runs that were read from a file may be in any order, so the last run won't tell.
fn Pages.bound(self) -> PageCount {
  claim every page: Int {
    if @has(page) { 1 <= page <= result }
  }

  var bound: PageCount = 1
  for run in @runs { bound = max(bound, run.last) }
  bound
}

fn Pages.append(edit self, page: PageCount) {
  claim every other: Int { @has(other) == (other == page or old @has(other)) }

  if @runs.last() is some(run) and run.last + 1 == page {
    @runs[@runs.size - 1].last = page
  } else {
    @runs.push(Run { first: page, last: page })
  }
}

pub fn Pages.has(self, page: Int) -> Bool { @runs.any(run => run.first <= page <= run.last) }

pub fn Pages.is_empty(self) -> Bool { @runs.is_empty() }

pub proof fn has_a_page(pages: Pages) {
  require not pages.is_empty()

  claim any page: Int { pages.has(page) }

  prove pages.has(pages.runs[0].first)
}

pub fn Pages.count(self) -> Int { @runs.sum(run => run.last - run.first + 1) }

pub fn Pages.fits(self, count: Int) -> Bool { @runs.all(run => run.last <= count) }

// This is true of every set that's made here, but one from a file might cite a page twice.
pub fn Pages.are_runs_apart(self) -> Bool {
  for at in 1..@runs.size {
    if @runs[at].first <= @runs[at - 1].last + 1 { return false }
  }

  true
}

// As in "1–3, 7".
pub fn Pages.numbers(self) -> Text {
  @runs
    .map(run => if run.first == run.last { "{run.first}" } else { "{run.first}–{run.last}" })
    .join(", ")
}

// As in "p. 2" or "pp. 1–3, 7".
pub fn Pages.cite(self) -> Text {
  match @count() {
    0 => "no pages"
    1 => "p. {@numbers()}"
    else => "pp. {@numbers()}"
  }
}

// Reads what a clerk types, such as "1-3, 7". It's none unless every page is within `count`, and
// for "1,200" if that could be one page or two.
pub fn Pages.parse(text: Str, count: PageCount) -> Pages? {
  var typed = Pages.empty()
  plain = text.replace("–", "-")
  parts = plain.split(',').list()
  for at, part in parts {
    if at > 0 and number_across(parts[at - 1], part) is some(page) and page <= count { return none }
    if not part.is_blank() { typed.runs.push(try parse_run(part)) }
  }

  if not typed.fits(count) { return none }
  Pages.matching(count, page => typed.has(page))
}

const digits = ascii_set("0123456789")

// The number that a comma between these two texts may be part of, as in 1,200.
pub fn number_across(before: Str, after: Str) -> Int? {
  lead = before.bytes.reversed().skip(0, digits)
  if not 1 <= lead <= 3 or after.bytes.skip(0, digits) != 3 { return none }
  concat([before.bytes[before.size - lead..], after.bytes[..3]]).utf8()?.to_int()
}

fn parse_run(text: Str) -> Run? {
  (from, to) = text.cut('-')
  first = try parse_count(from)
  last = try parse_count(to else from)
  if first > last { return none }
  Run { first, last }
}

pub fn parse_count(text: Str) -> PageCount? { PageCount.of(try text.trim().parse_digits(10)) }
