import ./helpers { exhibit_with }
import ./pages { PageCount }

expect parse_mark(each("P-12a", " p12A", "P 12A", "P - 12A"))?.text() == "P-12A"
expect parse_mark(each("", "P", "P-", "X-1", "Date", "P-4-R1", "P-123456789")) is none
expect next_number([exhibit_with([])], :plaintiff) == 2
expect next_number([exhibit_with([])], :defense) == 1

test "a list is read from a spreadsheet, from CSV or as typed" {
  pasted =
    parse_list("P-2\tLetter, May 3\t4\t\r\n\nD-A,\"Memo, signed\",1\nj1, Map, north lot, 2", [])
  expect pasted.problems == []
  expect pasted.listings.map(it => "{it.mark.text()}|{it.title}|{it.page_count}")
    == ["P-2|Letter, May 3|4", "D-A|Memo, signed|1", "J-1|Map, north lot|2"]
}

test "every line is either read or reported" {
  pasted = parse_list(
    "P-1, Again, 2\nP-2, New, 1\np2, Twice, 1\nP-3, No pages\nP-4\tMemo\t3\t2025",
    [exhibit_with([])],
  )
  expect pasted.listings.size == 1
  expect pasted.problems.map(problem => Text(problem.first_bytes(6)))
    == ["Line 1", "Line 3", "Line 4", "Line 5"]
}

test "no text is too odd to read" (text: Text) {
  pasted = parse_list("P-1,{text},3", [])
  expect pasted.listings.size + pasted.problems.size >= 1
}

test "a year, or the end of a number such as 1,200, isn't taken for a page count" {
  line = each("P-1, Ledger, 1,200", "P-1, Letter of June 3, 2025", "P-1, Check for $12,500")
  pasted = parse_list(line, [])
  expect pasted.listings == [] and pasted.problems.size == 1
}

fn read_back(line: Str) -> List<(Text, Int)> {
  parse_list(line, []).listings.map(it => (it.title, Int(it.page_count)))
}

test "a line is read as it was meant or else reported, and quotes or tabs always settle it" (
  count: PageCount,
  day: u8,
) {
  title =
    each("Ledger", "Invoice {day}", "Letter of June {day}, 2025", "Check for $1,{day.zero_pad(3)}")
  gap = each(",", ", ")
  meant: List<(Text, Int)> = [(title, count)]
  for written in ["{count}", count.with_commas()] {
    found = read_back("P-1{gap}{title}{gap}{written}")
    expect found == meant or found == []
  }

  expect read_back("P-1{gap}{title}") == []
  expect read_back("P-1{gap}\"{title}\"{gap}{count}") == meant
  expect read_back("P-1\t{title}\t{count}") == meant
  if count < 1000 { expect read_back("P-1, {title}, {count}") == meant }
}

test "a second line is refused just if it has the first's party and number, whatever the zeros" (
  numbers: (u8, u8),
  widths: (u8, u8),
) {
  (first, second) = (numbers.0 % 12 * 10, numbers.1 % 12 * 10)
  (party, suffix) = (each("P", "D"), each("", "A", ".1"))
  (one, other) = (first.zero_pad(widths.0 % 7), second.zero_pad(widths.1 % 7))
  pasted = parse_list("P-{one}{suffix}, Letter, 1\n{party}-{other}{suffix}, Again, 1", [])
  is_same = party == "P" and if suffix.is_empty() { first == second } else { one == other }
  expect pasted.listings.size == if is_same { 1 } else { 2 }
  expect pasted.listings[0].mark.text() == "P-{one}{suffix}"
}
