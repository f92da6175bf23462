// One exhibit, and which entries make sense for it now.
import json { Json }
import ./entry { Act, Entry, Finding, Side, original }
import ./law
import ./pages { PageCount, Pages }
import ./standing { Standing, current_version, latest_finding, standing_of }

pub table Party | letter: Str {
  plaintiff     | "P"
  defense       | "D"
  joint         | "J"
}

pub fn Party.of_side(side: Side) -> Party {
  if side == :plaintiff { :plaintiff } else { :defense }
}

// A number has no hyphen, so no exhibit's mark can be taken for that of a redacted copy.
pub type Number = Text
  where 1 <= it.size <= 8 and it.bytes.all(byte => byte is '0'..='9' | 'A'..='Z' | '.')

// What's written on an exhibit's sticker, such as P-12.
pub data Mark { party: Party, number: Number }

pub fn Mark.text(self) -> Text { "{@party.letter}-{@number}" }

pub fn Mark.of_version(self, version: Int) -> Text {
  if version == original { @text() } else { "{@text()}-R{version}" }
}

// This is 7 for P-7 or P-07, and none for P-7A or P-7.1.
pub fn Mark.whole_number(self) -> Int? { @number.parse_digits(10) }

// In court P-01 is P-1, though each is shown as it was entered. `==` compares just the spellings.
pub fn Mark.is_same_as(self, other: Mark) -> Bool { @unpadded() == other.unpadded() }

// Only a whole number loses its leading zeros.
pub fn Mark.unpadded(self) -> (Party, Text) {
  if @number[0] == '0' and @whole_number() is some(whole) { return (@party, "{whole}") }
  (@party, @number)
}

// Puts P-2 before P-2A and P-10, and lettered exhibits after numbered ones.
pub fn Mark.sort_key(self) -> (Int, List<(Int, Int, Text)>) {
  (Int(@party), @number.split('.').list().map(part_key))
}

const digits = ascii_set("0123456789")

fn part_key(part: Str) -> (Int, Int, Text) {
  leading = part.first_bytes(part.bytes.skip(0, digits)).to_int() else Int.max_value()
  (leading, part.size, part)
}

// A line of counsel's exhibit list.
pub data Listing { mark: Mark, title: Text, page_count: PageCount }

// A line that's about to be entered for the exhibit with this id and mark.
pub data Draft { id: Int, mark: Mark, act: Act, pages: Pages }

pub data Exhibit {
  key id: Int,
  mark: Mark,
  title: Text,
  page_count: PageCount,
  history: List<Entry> = [],
}

pub Exhibit is Json

// The listed mark that keeps this one from the exhibit with that id, or from a new one. An exhibit
// can always keep its own, since an older record may have both P-1 and P-01.
pub fn clash_with(mark: Mark, exhibits: [Exhibit], id: Int? = none) -> Mark? {
  if exhibits.any(each => each.id == id and each.mark == mark) { return none }
  exhibits.first_where(each => each.id != id and each.mark.is_same_as(mark))?.mark
}

// Where the exhibit that a mark names is. If two have that mark, only the spelling can tell.
pub fn find_marked(mark: Mark, exhibits: [Exhibit]) -> Size? {
  if exhibits.find_where(each => each.mark == mark) is some(position) { return position }
  if exhibits.count(each => each.mark.is_same_as(mark)) > 1 { return none }
  exhibits.find_where(each => each.mark.is_same_as(mark))
}

pub fn Exhibit.standing(self, page: Int) -> Standing { standing_of(@history, page) }

pub fn Exhibit.pages_that_are(self, wanted: Standing) -> Pages {
  claim every page: Int {
    result.has(page) == (1 <= page <= @page_count and @standing(page) == wanted)
  }

  Pages.matching(@page_count, page => @standing(page) == wanted)
}

pub fn Exhibit.pages_for_jury(self) -> Pages {
  claim every page: Int {
    result.has(page) == (1 <= page <= @page_count and law.may_go_to_jury(@history, page))
  }

  @pages_that_are(:admitted)
}

pub fn Exhibit.version(self) -> Int { current_version(@history) }

pub fn Exhibit.current_mark(self) -> Text { @mark.of_version(@version()) }

pub fn Exhibit.next_version(self) -> Int {
  claim result > original
  claim every entry in @history {
    if not entry.is_void and entry.act is :tendered(version) { version < result }
  }

  claim result == 1 or any entry in @history {
    not entry.is_void and entry.act is :tendered(version) and version == result - 1
  }

  var newest = original
  for entry in @history {
    if not entry.is_void and entry.act is :tendered(version) { newest = max(newest, version) }
  }

  newest + 1
}

// The entry by which a redacted copy was handed up. Its pages are the ones that are blacked out.
pub fn Exhibit.tender_of(self, version: Int) -> Entry? {
  @history.last_where(entry => not entry.is_void and entry.act == :tendered(version))
}

pub fn Exhibit.blacked_out(self) -> Pages { @tender_of(@version())?.pages else Pages.empty() }

pub fn Exhibit.can_end_at(self, page: Int) -> Bool {
  @history.all(entry => entry.is_void or entry.pages.fits(page))
}

pub fn Exhibit.last_offered_by(self) -> Side? {
  for entry in reverse @history {
    if not entry.is_void and entry.act is :offered(by) { return by }
  }

  none
}

// Whether a later entry answers the objection, condition or tender at this position.
pub fn Exhibit.is_answered(self, position: Int) -> Bool {
  claim result == law.is_answered(@history, position)

  raised = @history.get(position) else return false
  @history.any(
    entry => not entry.is_void and match entry.act {
      :answered(about, _) | :found(about, _) => about == position
      :substituted(version) | :copy_refused(version) => raised.act == :tendered(version)
      else => false
    }
  )
}

fn Exhibit.act_at(self, position: Int) -> Act? {
  entry = try @history.get(position)
  if entry.is_void { none } else { entry.act }
}

// The judge may admit a page that nobody offered, as on a stipulation.
pub table applies_to(act: Act, standing: Standing) -> Bool {
  :offered(_) | _ => not standing.awaits_ruling() and not standing.is_in_evidence()
  :withdrawn  | _ => standing.awaits_ruling() or standing == :identified
  :reserved   | _ => standing == :offered
  :excluded   | _ => not standing.is_in_evidence() and standing != :excluded
  :struck     | _ => standing.is_in_evidence()
  _           | _ => true
}

pub fn Exhibit.accepts(self, act: Act, pages: Pages) -> Bool {
  claim if act is :admitted(_) { result == (not pages.is_empty() and pages.fits(@page_count)) }

  if pages.is_empty() or not pages.fits(@page_count) { return false }

  match act {
    :answered(objection, _) => @act_at(objection) is some(:objected(_, _))
      and not @is_answered(objection)
      and pages == @history[objection].pages
    :found(condition, finding) =>
      @act_at(condition) is some(:admitted(some(_))) and @is_new_finding(condition, finding, pages)
    :tendered(version) => version == @next_version()
    :substituted(version) =>
      version != @version() and (version == original or @is_copy_pending(version))
    :copy_refused(version) => @is_copy_pending(version)
    else => Pages
      .matching(@page_count, page => pages.has(page) and not applies_to(act, @standing(page)))
      .is_empty()
  }
}

// The pages are all under that condition, and the finding isn't already the last on each of them.
fn Exhibit.is_new_finding(self, condition: Int, finding: Finding, pages: Pages) -> Bool {
  unbound = pages.without(@history[condition].pages)
  changed = Pages.matching(
    @page_count,
    page => pages.has(page) and latest_finding(@history, condition, page) != finding,
  )
  unbound.is_empty() and not changed.is_empty()
}

fn Exhibit.is_copy_pending(self, version: Int) -> Bool {
  tender = @history.find_where(entry => not entry.is_void and entry.act == :tendered(version))
  tender is some(position) and not @is_answered(position)
}
