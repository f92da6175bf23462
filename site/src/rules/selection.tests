import ./helpers { exhibit_with }

fn listed(marks: Str) -> List<Exhibit> {
  var exhibits = List<Exhibit>()
  for text in marks.words() {
    mark = parse_mark(text) else panic("that isn't a mark")
    exhibits.push(Exhibit { ..exhibit_with([]), id: exhibits.size, mark })
  }

  exhibits.sorted_by(each => each.mark.sort_key())
}

// The marks that are chosen, and then all that the page says.
fn reading(typed: Str, marks: Str = "P7 P7A P8 P9 P10 P11 P13 D1 D2 D-TO") -> Text {
  exhibits = listed(marks)
  found = select(typed, exhibits)
  (marks_where(exhibits, id => found.ids.has(id)) + found.remarks + [found.problem else ""]).join(
    " "
  ).trim()
}

test "a range may be written in any of the usual ways" {
  typed =
    each("P-8 to P-11", "p8 THROUGH p11", "P8-11", "P-8-11", "P-8–P-11", "P 8 - P 11", "P8 to 11,")
  expect reading(typed) == "P-8 P-9 P-10 P-11"
}

test "all that follows except is taken out" {
  expect reading("D-2, P-8 to P-11 except P-9") == "P-8 P-10 P-11 D-2"
  expect reading(each("P8-11, D2, except P9-10, D2", "P8-11 except P9 except P10,P9")) == "P-8 P-11"
  expect reading(each("", " , ", "P-8 except P-8")) == ""
}

test "a range names what it passes over" {
  why = "since a range takes only whole numbers."
  expect reading("p7-13") == "P-7 P-8 P-9 P-10 P-11 P-13 P-7A isn't chosen, {why} There's no P-12."
  expect reading("P-7 to P-13, P-7A, P-8") == "P-7 P-7A P-8 P-9 P-10 P-11 P-13 There's no P-12."
  expect reading("P7-9, P7A except P7-8") == "P-7A P-9 P-7A is still chosen, {why}"
  expect reading("P1-2", marks: "P1 P1.1 P1B P2 P2A") == "P-1 P-2 P-1.1, P-1B aren't chosen, {why}"
  expect reading("P001-99999999", marks: "P001 P003 P99999999")
    == "P-001 P-003 P-99999999 There's no P-002, and no P-004 to P-99999998."
}

test "a slip chooses nothing, and gets a sentence" {
  (typed, sentence) = each(
    ("P-11 to P-7", "P-11 to P-7 doesn't run upward."),
    ("P7-7", "P-7 to P-7 doesn't run upward."),
    ("P-7 to D-2", "P-7 to D-2 isn't within one party's exhibits."),
    ("P-7 to P-12", "P-12 isn't on the list."),
    ("P-7A to P-9", "P-7A to P-9 has to begin and end at whole numbers."),
    ("P-7, P-99", "P-99 isn't on the list."),
    ("P-7 to P-9 except P-10", "P-10 wasn't chosen, and so can't be taken out."),
    ("P-7 to P-9 except P-7A", "P-7A wasn't chosen, and so can't be taken out."),
    ("P7-9 except P9-11", "P-10, P-11 weren't chosen, and so can't be taken out."),
    ("P-7 except", "Say which exhibits to take out, after “except”."),
  )
  expect reading(typed) == sentence
}

test "what's neither a mark nor a range isn't guessed at" {
  typed =
    each("8", "P-7 P-8", "P-7 TO", "P7-", "P7-9-11", "P-7 TO P-9 TO P-11", "P-7-R", "P-7 AND P-8")
  expect reading("D-2, {typed}").starts_with("“{typed}” isn't a mark")
}

test "no text is too odd to read" (text: Text) {
  found = select("P7-9 {text}", listed("P7 P8 P9"))
  expect found.problem is none or found.ids.is_empty()
}

test "whatever is ticked reads back as it's written" (ticks: u16) {
  exhibits = listed("P1 P2 P02 P3 P4 P5 P5A P6 P8 P9 P10 D11 D12 D-TO D-EXCEPT J1")
  ids = Set.of(exhibits.map(each => each.id).filter(id => (ticks >> id) & 1 == 1))
  expect select(write(ids, exhibits), exhibits) == Selection { ids }
}

expect write(Set.of([0, 1, 2, 4, 5]), listed("P1 P2 P3 P4 P5 P6")) == "P-1 to P-3, P-5, P-6"

test "leading zeros, listed or typed, never change what's chosen" (widths: [u8; 8]) {
  spelled = List.filled_by(8, at => "P-{[0, 7, 8, 10][at % 4].zero_pad(widths[at] % 9)}")
  (marks, typed) = (spelled[..4], spelled[4..])
  chosen = reading("{typed[0]}, {typed[1]} to {typed[3]} except {typed[2]}", marks: marks.join(" "))
  expect chosen.starts_with("{marks[0]} {marks[1]} {marks[3]} There's no")
}

test "wherever a copy's mark is typed, the sentence gives its exhibit's" (version: u8) {
  (own, listed_as) =
    each(("P-8", "P-8"), ("p8", "P-8"), ("P-008", "P-8"), ("P-7A", "P-7A"), ("D-TO", "D-TO"))
  (before, after) = each(
    ("", ""),
    ("D-2, ", ", P-9"),
    ("", " to P-11"),
    ("P-7 through ", ""),
    ("P-7–", ""),
    ("", "-P-11"),
    ("P7-11 except ", ""),
  )
  suffix = "-R{Int(version) + 1}"
  expect reading("{before}{own}{suffix}{after}")
    == "{listed_as}{suffix} is a copy's mark. To choose the exhibit, type {listed_as}."
}
