// What the clerk has put right. Each correction is a line of the minutes, and can't be voided.
import json { Json }
import ./exhibit { Exhibit, Listing, Mark }
import ./law
import ./limits { Limit }

pub type Change =
  | voided(line: Int)
  | amended(id: Int, was: Listing, now: Listing)
  | limited(line: Int, limit: Limit?)

pub data Correction { number: Int, at: Moment, change: Change }
pub Correction is Json

// The mark that the exhibit had when the line with this number was written.
pub fn mark_at(corrections: [Correction], exhibit: Exhibit, number: Int) -> Mark {
  for each in corrections {
    if each.number > number and each.change is :amended(id, was, _) and id == exhibit.id {
      return was.mark
    }
  }

  exhibit.mark
}

// The limit on the admission with this number. It's kept only here, so it can't change unminuted.
pub fn limit_of(corrections: [Correction], number: Int) -> Limit? {
  claim every words: Limit {
    (result == words) == law.is_last_saved(corrections, number, words)
  }

  for each in reverse corrections {
    if each.change is :limited(line, limit) and line == number { return limit }
  }

  none
}
