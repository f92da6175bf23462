// Words for comparing the record before and after a change. Nothing here runs. First come those for
// what all changes keep, then those for corrections, and last those for a group entry.
import ./corrections { Correction }
import ./entry { Entry }
import ./exhibit { Draft, Exhibit }
import ./law
import ./trial { Trial }

// Each entry is still there, though it may have been voided or have a new witness or note.
pub spec fn carries_on(before: Exhibit, after: Exhibit) -> Bool {
  after.id == before.id
    and after.history.size >= before.history.size
    and every at in 0..before.history.size {
      (was, now) = (before.history[at], after.history[at])
      now == Entry {
        ..was,
        witness: now.witness,
        note: now.note,
        is_void: was.is_void or now.is_void,
      }
    }
}

// Each exhibit has the mark that it had, or else one that no other has in any spelling.
pub spec fn takes_no_mark(before: [Exhibit], after: [Exhibit]) -> Bool {
  every now in after {
    (any was in before { was.id == now.id and was.mark == now.mark })
      or every other in after { other.id == now.id or not other.mark.is_same_as(now.mark) }
  }
}

// None of the corrections that were added gives, rewords or removes a limit.
pub spec fn keeps_limits(before: [Correction], after: [Correction]) -> Bool {
  every at in before.size..after.size { after[at].change is not :limited(_, _) }
}

// The same exhibits are listed, with as many entries each, and there are as many proceedings.
pub spec fn has_same_outline(before: Trial, after: Trial) -> Bool {
  after.caption == before.caption
    and after.proceedings.size == before.proceedings.size
    and after.exhibits.size == before.exhibits.size
    and every index in 0..before.exhibits.size {
      (was, now) = (before.exhibits[index], after.exhibits[index])
      now == Exhibit { ..was, history: now.history } and now.history.size == was.history.size
    }
}

// What correcting a witness's name makes of an entry.
pub spec fn respelled(was: Entry, wrong: Str, right: Str) -> Entry {
  if was.witness == wrong { Entry { ..was, witness: right } } else { was }
}

// The first `count` drafts are the next lines of the minutes, and nothing else has changed.
pub spec fn has_entered(
  before: Trial,
  after: Trial,
  drafts: [Draft],
  count: Int,
  at: Moment,
) -> Bool {
  after.caption == before.caption
    and after.proceedings == before.proceedings
    and after.corrections == before.corrections
    and after.last_number == before.last_number + count
    and after.exhibits.size == before.exhibits.size
    and every index in 0..before.exhibits.size {
      (was, now) = (before.exhibits[index], after.exhibits[index])
      now == Exhibit { ..was, history: now.history }
        and now.history.size >= was.history.size
        and (every position in 0..was.history.size {
          now.history[position] == was.history[position]
        })
        and (every position in was.history.size..now.history.size {
          is_drafted(now.history[position], was, before, drafts, at)
        })
        and every turn in 0..count {
          if drafts.get(turn)?.id == was.id {
            any made in now.history { made.number == before.last_number + 1 + turn }
          }
        }
    }
}

// The entry is the draft whose turn its number gives, and names its group if there are several.
spec fn is_drafted(
  made: Entry,
  exhibit: Exhibit,
  before: Trial,
  drafts: [Draft],
  at: Moment,
) -> Bool {
  turn = made.number - before.last_number - 1
  0 <= turn < drafts.size
    and drafts[turn].id == exhibit.id
    and drafts[turn].mark == exhibit.mark
    and made == Entry {
      number: made.number,
      at,
      witness: before.witness(),
      act: drafts[turn].act,
      pages: drafts[turn].pages,
      group: made.group,
    }
    and match made.group {
      some(group) => drafts.size > 1
        and group.first == before.last_number + 1
        and group.last == before.last_number + drafts.size
      none => drafts.size == 1
    }
}

// No new entry admits a page that stood ruled against, or has to do with a redacted copy.
pub spec fn springs_no_surprise(before: [Exhibit], after: [Exhibit]) -> Bool {
  after.size == before.size and every index in 0..before.size {
    (was, now) = (before[index].history, after[index].history)
    every position in was.size..now.size {
      now[position].act is not :tendered(_) | :substituted(_) | :copy_refused(_)
        and every page in 1..=before[index].page_count {
          not (law.admits(now[position], page) and law.is_ruled_against(was, page))
        }
    }
  }
}
