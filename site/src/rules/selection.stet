// Reads and writes a group of exhibits as counsel speak of one: "P-7 to P-11, D-2 except P-9".
// `listed` is always the whole list, in its order.
import ./exhibit { Exhibit, Mark, find_marked }
import ./listings { parse_mark, parse_number }

// The remarks name what a range passed over. While there's a problem, nothing is chosen.
pub data Selection { ids: Set<Int> = Set(), remarks: List<Text> = [], problem: Text? = none }

data Slip { sentence: Text }

// What some marks and ranges name, and the exhibits and numbers that those ranges pass over.
data Named { ids: Set<Int> = Set(), passed: Set<Int> = Set(), gaps: List<Text> = [] }

pub fn select(typed: Str, listed: [Exhibit]) -> Selection {
  read_selection(typed, listed) catch slip { Selection { problem: slip.sentence } }
}

fn read_selection(typed: Str, listed: [Exhibit]) -> Selection {
  spaced = typed.upper_ascii().replace("–", "-").replace(",", " , ")
  words: List<Text> = spaced.words().list().map(word => Text(word))
  at = words.find("EXCEPT") else words.size
  (wanted, unwanted) = (read_items(words[..at], listed), read_items(words[at..], listed))
  if at < words.size and unwanted.ids.is_empty() {
    fail Slip { sentence: "Say which exhibits to take out, after “except”." }
  }

  strays = marks_where(listed, id => unwanted.ids.has(id) and not wanted.ids.has(id))
  if not strays.is_empty() {
    fail Slip {
      sentence: "{subject(strays, "wasn't", "weren't")} chosen, and so can't be taken out.",
    }
  }

  var ids = Set<Int>()
  for id in wanted.ids {
    if not unwanted.ids.has(id) { ids.add(id) }
  }

  Selection { ids, remarks: remarks_on(wanted, unwanted, listed) }
}

fn remarks_on(wanted: Named, unwanted: Named, listed: [Exhibit]) -> List<Text> {
  var remarks = List<Text>()
  why = "since a range takes only whole numbers."
  left_out = marks_where(
    listed,
    id => (wanted.passed.has(id) or unwanted.passed.has(id)) and not wanted.ids.has(id),
  )
  if not left_out.is_empty() {
    remarks.push("{subject(left_out, "isn't", "aren't")} chosen, {why}")
  }

  left_in = marks_where(
    listed,
    id => unwanted.passed.has(id) and wanted.ids.has(id) and not unwanted.ids.has(id),
  )
  if not left_in.is_empty() {
    remarks.push("{subject(left_in, "is", "are")} still chosen, {why}")
  }

  gaps = wanted.gaps + unwanted.gaps.filter(gap => not wanted.gaps.has(gap))
  if not gaps.is_empty() { remarks.push("There's no {gaps.join(", and no ")}.") }
  remarks
}

fn marks_where(listed: [Exhibit], passes: fn(Int) -> Bool) -> List<Text> {
  listed.filter_map(each => if passes(each.id) { each.mark.text() } else { none })
}

fn subject(marks: [Text], singular: Str, plural: Str) -> Text {
  "{marks.join(", ")} {if marks.size == 1 { singular } else { plural }}"
}

// All that follows "except" is taken out, so a second one is as good as a comma.
fn read_items(words: [Text], listed: [Exhibit]) -> Named {
  var named = Named {}, start = 0
  for end in 0..=words.size {
    if end < words.size and words[end] != "," and words[end] != "EXCEPT" { continue }
    if start < end { named.add_item(words[start..end], listed) }
    start = end + 1
  }

  named
}

fn Named.add_item(edit self, words: [Text], listed: [Exhibit]) {
  item = words.join(" ")
  if range_in(words) is some((from, to)) { return @add_range(from, to, listed) }
  if copy_in(item) is some((named, suffix)) {
    own = listed[position_of(named, listed)].mark.text()
    fail Slip { sentence: "{own}-{suffix} is a copy's mark. To choose the exhibit, type {own}." }
  }

  mark = parse_mark(item) else fail Slip {
    sentence: "“{item}” isn't a mark such as P-7, or a range such as P-7 to P-11. Put commas between them.",
  }

  @ids.add(listed[position_of(mark, listed)].id)
}

// The first mark that has a suffix such as R1 after it, alone or at either end of a range.
fn copy_in(item: Str) -> (Mark, Text)? {
  parts: List<Text> = item.replace("-", " ").words().list().map(part => Text(part))
  for at in 1..parts.size {
    if parts[at].strip_prefix("R")?.parse_digits(10) is none { continue }

    // The mark may have a hyphen of its own.
    for start in max(at - 2, 0)..at {
      if parse_mark(parts[start..at].join("-")) is some(mark) { return (mark, parts[at]) }
    }
  }

  none
}

fn range_in(words: [Text]) -> (Mark, Mark)? {
  if words.find_where(word => word == "TO" or word == "THROUGH") is some(at) {
    return ends_of(words[..at].join(" "), words[at + 1..].join(" "))
  }

  item = words.join(" ")
  parts: List<Text> = item.split('-').list().map(part => Text(part))

  // Each end may have a hyphen of its own.
  for at in 1..min(parts.size, 3) {
    if ends_of(parts[..at].join("-"), parts[at..].join("-")) is some(ends) { return ends }
  }

  none
}

// The second end may be a bare number, as in "P7-11".
fn ends_of(first: Str, last: Str) -> (Mark, Mark)? {
  from = try parse_mark(first)
  if parse_mark(last) is some(to) { return (from, to) }
  number = try parse_number(last)
  if number[0].is_digit() { (from, Mark { party: from.party, number }) } else { none }
}

fn Named.add_range(edit self, from: Mark, to: Mark, listed: [Exhibit]) {
  range = "{from.text()} to {to.text()}"
  if from.party != to.party {
    fail Slip { sentence: "{range} isn't within one party's exhibits." }
  }

  if from.whole_number() is none or to.whole_number() is none {
    fail Slip { sentence: "{range} has to begin and end at whole numbers." }
  }

  (first, last) = (position_of(from, listed), position_of(to, listed))
  if first >= last { fail Slip { sentence: "{range} doesn't run upward." } }

  var previous = copy from
  for each in listed[first..last + 1] {
    if each.mark.whole_number() is none {
      @passed.add(each.id)
      continue
    }

    if gap_between(previous, each.mark) is some(gap) and not @gaps.has(gap) { @gaps.push(gap) }
    @ids.add(each.id)
    previous = each.mark
  }
}

fn position_of(mark: Mark, listed: [Exhibit]) -> Size {
  find_marked(mark, listed) else fail Slip { sentence: "{mark.text()} isn't on the list." }
}

// The numbers between two whole-numbered marks, with as many leading zeros as the lower has.
fn gap_between(lower: Mark, upper: Mark) -> Text? {
  (first, last) = (try lower.whole_number() + 1, try upper.whole_number() - 1)
  if first > last { return none }
  ends = [first, last].map(number => "{lower.party.letter}-{number.zero_pad(lower.number.size)}")
  if first == last { ends[0] } else { ends.join(" to ") }
}

// The text that chooses just these exhibits. A range in it passes over nothing.
pub fn write(ids: Set<Int>, listed: [Exhibit]) -> Text {
  var runs = List<List<Text>>()
  for at, each in listed {
    if not ids.has(each.id) { continue }
    if at == 0 or not ids.has(listed[at - 1].id) or not is_next(listed[at - 1].mark, each.mark) {
      runs.push([])
    }

    runs[runs.size - 1].push(each.mark.text())
  }

  runs
    .map(run => if run.size > 2 { "{run[0]} to {run[run.size - 1]}" } else { run.join(", ") })
    .join(", ")
}

fn is_next(before: Mark, after: Mark) -> Bool {
  before.party == after.party
    and before.whole_number() is some(number)
    and after.whole_number() == number + 1
}
