// What a clerk can write down about an exhibit.
import json { Json }
import ./pages { Pages }

// In a criminal trial the plaintiff is called the prosecution.
pub type Side = plaintiff | defense
pub Side is Json

pub fn Side.opponent(self) -> Side {
  if self == :plaintiff { :defense } else { :plaintiff }
}

// What became of an objection.
pub type Answer = sustained | sustained_in_part | overruled | withdrawn

// What the judge said of a condition.
pub type Finding = satisfied | unsatisfied | lifted

// An exhibit's redacted copies are numbered from 1.
pub const original = 0

// An objection or a condition is known by the position, in its exhibit's history, of the entry that
// raised it.
pub type Act =
  | identified
  | offered(by: Side)
  | withdrawn
  | objected(by: Side, grounds: Text)
  | answered(objection: Int, answer: Answer)
  | admitted(condition: Text?)
  | found(condition: Int, finding: Finding)
  | excluded
  | reserved
  | struck
  | tendered(version: Int)
  | substituted(version: Int)
  | copy_refused(version: Int)

// The numbers of the first and last of some lines that were entered together.
pub data Group { first: Int, last: Int }

pub fn Group.text(self) -> Text { "{@first} to {@last}" }

// An entry that was made by mistake is marked void. It stays in the minutes, and counts for
// nothing.
pub data Entry {
  number: Int,
  at: Moment,
  witness: Text?,
  act: Act,
  pages: Pages,
  note: Text = "",
  is_void: Bool = false,
  // This isn't written while it's none, so an earlier backup keeps its checksum.
  group: Group? = none,
}

pub Entry is Json

pub fn Entry.covers(self, page: Int) -> Bool { not @is_void and @pages.has(page) }

pub fn Act.is_about_a_copy(self) -> Bool {
  self is :tendered(_) | :substituted(_) | :copy_refused(_)
}
