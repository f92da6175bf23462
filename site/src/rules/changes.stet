// Words for comparing the record before and after a change. Nothing here runs.
import ./entry { Entry }
import ./exhibit { Exhibit, Listing }
import ./law
import ./trial { Trial }

// Each entry is still there, though it may have been voided or have a new witness or note.
pub spec fn carries_on(before: Exhibit, after: Exhibit) -> Bool {
  after.id == before.id
    and after.history.size >= before.history.size
    and every at in 0..before.history.size {
      (was, now) = (before.history[at], after.history[at])
      now == Entry {
        ..was,
        witness: now.witness,
        note: now.note,
        is_void: was.is_void or now.is_void,
      }
    }
}

// The same exhibits are listed, with as many entries each, and there are as many proceedings.
pub spec fn has_same_outline(before: Trial, after: Trial) -> Bool {
  after.caption == before.caption
    and after.proceedings.size == before.proceedings.size
    and after.exhibits.size == before.exhibits.size
    and every index in 0..before.exhibits.size {
      (was, now) = (before.exhibits[index], after.exhibits[index])
      now == Exhibit { ..was, history: now.history } and now.history.size == was.history.size
    }
}

// Either the count of entries has risen, or all that a jury list is drawn from is as it was.
pub spec fn is_counted(count: Int, before: [Exhibit], new_count: Int, after: [Exhibit]) -> Bool {
  new_count > count
    or (new_count == count and are_all_among(before, after) and are_all_among(after, before))
}

// Each of these that's in the minutes is one of those, with the same details and rulings.
spec fn are_all_among(these: [Exhibit], those: [Exhibit]) -> Bool {
  every this in these {
    this.history.is_empty() or any that in those {
      that == Exhibit { ..this, history: that.history }
        and have_same_rulings(this.history, that.history)
    }
  }
}

// An entry or a proceeding has this number, and isn't void.
pub spec fn stands(trial: Trial, number: Int) -> Bool {
  (any each in trial.proceedings { each.number == number and not each.is_void })
    or any each in trial.exhibits {
      any made in each.history { made.number == number and not made.is_void }
    }
}

pub spec fn is_listed_as(exhibit: Exhibit, listing: Listing) -> Bool {
  listing == Listing { mark: exhibit.mark, title: exhibit.title, page_count: exhibit.page_count }
}

pub spec fn respelled(was: Entry, wrong: Str, right: Str) -> Entry {
  if was.witness == wrong { Entry { ..was, witness: right } } else { was }
}

// The jury is owed the same pages of each exhibit, in the same version.
pub spec fn sends_the_same(before: [Exhibit], after: [Exhibit]) -> Bool {
  after.size == before.size and every index in 0..before.size {
    sends_same_pages(before[index].history, after[index].history)
  }
}

pub spec fn sends_same_pages(was: [Entry], now: [Entry]) -> Bool {
  opaque

  (every page: Int {
    law.may_go_to_jury(now, page) == law.may_go_to_jury(was, page)
  })
    and every version: Int {
      law.is_last_ordered(now, version) == law.is_last_ordered(was, version)
    }
}

pub spec fn have_same_rulings(was: [Entry], now: [Entry]) -> Bool {
  now.size == was.size and every at in 0..was.size {
    now[at].act == was[at].act
      and now[at].pages == was[at].pages
      and now[at].is_void == was[at].is_void
  }
}

pub proof fn only_rulings_count(was: [Entry], now: [Entry]) {
  about sends_same_pages(was, now)

  require have_same_rulings(was, now)

  claim sends_same_pages(was, now)
}
