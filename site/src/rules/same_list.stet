// When two records have the same jury list, and the proofs that one count of entries has one list.
// Nothing here runs.
import ./entry { Entry }
import ./exhibit { Exhibit }
import ./jury { JuryLimit, JuryLine, is_limit_for, is_line_for, jury_list }
import ./law
import ./trial { Trial }

// The jury is owed the same pages of each exhibit, in the same version.
pub spec fn sends_the_same(before: [Exhibit], after: [Exhibit]) -> Bool {
  after.size == before.size and every index in 0..before.size {
    sends_same_pages(before[index].history, after[index].history)
  }
}

spec fn sends_same_pages(was: [Entry], now: [Entry]) -> Bool {
  opaque

  (every page: Int {
    law.may_go_to_jury(now, page) == law.may_go_to_jury(was, page)
  })
    and every version: Int {
      law.is_last_ordered(now, version) == law.is_last_ordered(was, version)
    }
}

spec fn have_same_rulings(was: [Entry], now: [Entry]) -> Bool {
  now.size == was.size and every at in 0..was.size {
    now[at].number == was[at].number
      and now[at].act == was[at].act
      and now[at].pages == was[at].pages
      and now[at].is_void == was[at].is_void
  }
}

pub proof fn only_rulings_count(was: [Entry], now: [Entry]) {
  about sends_same_pages(was, now)

  require have_same_rulings(was, now)

  claim sends_same_pages(was, now)
}

// Either the count of entries has risen, or all that a jury list is drawn from is as it was.
pub spec fn is_counted(count: Int, before: [Exhibit], new_count: Int, after: [Exhibit]) -> Bool {
  new_count > count
    or (new_count == count and are_all_among(before, after) and are_all_among(after, before))
}

// Each of these that's in the minutes is one of those, with the same details and rulings.
spec fn are_all_among(these: [Exhibit], those: [Exhibit]) -> Bool {
  every this in these {
    this.history.is_empty() or any that in those {
      that == Exhibit { ..this, history: that.history }
        and have_same_rulings(this.history, that.history)
    }
  }
}

// Trial claims this of each change to it.
spec fn leads_to(before: Trial, after: Trial) -> Bool {
  is_counted(before.last_number, before.exhibits, after.last_number, after.exhibits)
    and (after.last_number > before.last_number or after.corrections == before.corrections)
}

// Counsel can tell which sheet they signed. Either of the two trials may be the earlier.
pub proof fn one_count_has_one_list(one: Trial, other: Trial, line: JuryLine, page: Int) {
  require leads_to(one, other) or leads_to(other, one), one.last_number == other.last_number
  require jury_list(one).has(line), line.pages.has(page)

  claim any twin in jury_list(other) { reads_the_same(line, twin) }

  prove any was in one.exhibits {
    is_line_for(line, was) and any now in other.exhibits {
      now == Exhibit { ..was, history: now.history } and sends_same_pages(was.history, now.history)
    }
  }

  prove any now in other.exhibits { is_line_for(line, now) }
  prove any twin in jury_list(other) { twin.mark == line.mark }
}

spec fn reads_the_same(line: JuryLine, twin: JuryLine) -> Bool {
  twin.mark == line.mark
    and twin.version == line.version
    and twin.title == line.title
    and every page: Int { twin.pages.has(page) == line.pages.has(page) }
}

// The two sheets have the same limits too. A note leaves the count as it was, so it changes none.
pub proof fn one_count_has_the_same_limits(
  one: Trial,
  other: Trial,
  line: JuryLine,
  limit: JuryLimit,
  page: Int,
) {
  require leads_to(one, other) or leads_to(other, one), one.last_number == other.last_number
  require jury_list(one).has(line), line.limits.has(limit), limit.pages.has(page)

  claim any twin in jury_list(other) {
    twin.mark == line.mark and any same in twin.limits {
      same.admission == limit.admission and same.words == limit.words and same.pages.has(page)
    }
  }

  one_count_has_one_list(one, other, line, page)
  prove any was in one.exhibits {
    was.mark == line.mark
      and any entry in was.history { is_limit_for(limit, entry, line.pages, one.corrections) }
  }

  prove any now in other.exhibits {
    now.mark == line.mark
      and any entry in now.history { entry.number == limit.admission and law.admits(entry, page) }
  }

  prove law.is_last_saved(other.corrections, limit.admission, limit.words)
  prove any twin in jury_list(other) {
    twin.mark == line.mark
      and twin.pages.has(page)
      and any same in twin.limits { same.admission == limit.admission }
  }
}

// That holds across any number of changes.
pub proof fn changes_add_up(first: Trial, next: Trial, last: Trial) {
  require leads_to(first, next), leads_to(next, last)

  claim leads_to(first, last)
}
