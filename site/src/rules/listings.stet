// Reads exhibits as counsel list them.
import csv
import unicode
import ./exhibit { Exhibit, Listing, Mark, Number, Party }
import ./pages { number_across, parse_count }

pub fn parse_number(text: Str) -> Number? { Number.of(text.trim().upper_ascii()) }

// Reads "P-12", "p12" or "D A". A lettered mark needs its gap, so that "Date" isn't read as D-ATE.
pub fn parse_mark(text: Str) -> Mark? {
  upper = text.trim().upper_ascii()
  party = try Party.all.first_where(each => upper.starts_with(each.letter))
  rest = try upper.strip_prefix(party.letter)
  if rest.bytes.first() is not some('0'..='9' | '-' | ' ') { return none }
  Mark { party, number: try parse_number(rest.trim().strip_prefix("-") else rest) }
}

pub fn next_number(exhibits: [Exhibit], party: Party) -> Int {
  own = exhibits.filter_map(each => if each.mark.party == party {
    each.mark.whole_number()
  } else {
    none
  })

  (own.max() else 0) + 1
}

pub fn already_listed(wanted: Mark, listed: Mark) -> Text {
  "{wanted.text()} is already listed{if listed == wanted { "" } else { ", as {listed.text()}" }}."
}

pub data Pasted { listings: List<Listing> = [], problems: List<Text> = [] }

// Each line has a mark, a description and a number of pages, with tabs or commas between them.
pub fn parse_list(text: Str, existing: [Exhibit]) -> Pasted {
  var pasted = Pasted {}, taken = Map.of(existing, each => (each.mark.unpadded(), each.mark))
  for index, line in text.lines() {
    if line.is_blank() { continue }
    match parse_line(line) {
      none => pasted.problems.push(
        "Line {index + 1} needs a mark such as P-12, a description and 1 to 9,999 pages."
      )
      some(listing) if is_count_in_doubt(line, listing) => pasted.problems.push(
        "Line {index + 1}: if {listing.page_count} is really its number of pages, put its description in quotes. If not, end the line with that number, written without a comma."
      )
      some(listing) if taken.get(listing.mark.unpadded()) is some(listed) =>
        pasted.problems.push("Line {index + 1}: {already_listed(listing.mark, listed)}")
      some(listing) => {
        taken[listing.mark.unpadded()] = listing.mark
        pasted.listings.push(listing)
      }
    }
  }

  pasted
}

// A description may have commas of its own, so it's all that lies between the first cell and the
// last.
fn parse_line(line: Str) -> Listing? {
  separator: u8 = if line.has('\t') { '\t' } else { ',' }
  (mark, rest) = line.trim().cut(separator)
  (middle, count) = (try rest).cut_last(separator)
  title = unquoted(unicode.trim(middle))
  if title.is_blank() or title.has('\t') { return none }
  Listing { mark: try parse_mark(mark), title, page_count: try parse_count(try count) }
}

// Without quotes or tabs, what follows the last comma may be a year, or the end of "1,200".
fn is_count_in_doubt(line: Str, listing: Listing) -> Bool {
  (before, some(count)) = line.cut_last(',') else return false
  is_quoted = not unicode.trim(before).ends_with(listing.title)
  if is_quoted or line.has('\t') { return false }
  1800 <= listing.page_count <= 2099 or number_across(before, count) is not none
}

fn unquoted(cell: Str) -> Text {
  rows = csv.rows(cell, ',') catch _ { return cell }
  if rows is [[only]] { only } else { cell }
}
