// The brief's rules, and the other words for what's in one record. Nothing here runs. The claims
// hold the code to these, so they must stay apart from it.
import ./corrections { Correction }
import ./entry { Entry, Group }
import ./exhibit { Draft, Exhibit, Listing }
import ./limits { Limit }
import ./trial { Trial }

pub spec fn admits(entry: Entry, page: Int) -> Bool {
  not entry.is_void and entry.act is :admitted(_) and entry.pages.has(page)
}

pub spec fn strikes_or_excludes(entry: Entry, page: Int) -> Bool {
  not entry.is_void and entry.act is :struck | :excluded and entry.pages.has(page)
}

pub spec fn is_admitted_and_not_struck(history: [Entry], page: Int) -> Bool {
  any at in 0..history.size {
    admits(history[at], page)
      and every later in at + 1..history.size { not strikes_or_excludes(history[later], page) }
  }
}

// The record doesn't say which part of an objection was sustained, so it may be any of its pages.
pub spec fn sustains(entry: Entry, page: Int) -> Bool {
  not entry.is_void
    and entry.act is :answered(_, :sustained | :sustained_in_part)
    and entry.pages.has(page)
}

// The judge excluded it, struck it or sustained an objection to it, and hasn't admitted it since.
pub spec fn is_ruled_against(history: [Entry], page: Int) -> Bool {
  any at in 0..history.size {
    (strikes_or_excludes(history[at], page) or sustains(history[at], page))
      and every later in at + 1..history.size { not admits(history[later], page) }
  }
}

// An objection was sustained after the page last came in, but the judge didn't say "struck".
pub spec fn is_sustained_but_admitted(history: [Entry], page: Int) -> Bool {
  is_admitted_and_not_struck(history, page) and any at in 0..history.size {
    sustains(history[at], page)
      and every later in at + 1..history.size { not admits(history[later], page) }
  }
}

// Showing a page doesn't move it, and nor does an objection or its answer.
pub spec fn moves(entry: Entry, page: Int) -> Bool {
  not entry.is_void
    and entry.act is :offered(_) | :withdrawn | :reserved | :admitted(_) | :excluded | :struck
    and entry.pages.has(page)
}

spec fn is_last_move(history: [Entry], at: Int, page: Int) -> Bool {
  0 <= at < history.size
    and moves(history[at], page)
    and every later in at + 1..history.size { not moves(history[later], page) }
}

pub spec fn is_on_offer(history: [Entry], page: Int) -> Bool {
  not is_admitted_and_not_struck(history, page) and any at in 0..history.size {
    history[at].act is :offered(_) and is_last_move(history, at, page)
  }
}

pub spec fn is_reserved(history: [Entry], page: Int) -> Bool {
  not is_admitted_and_not_struck(history, page) and any at in 0..history.size {
    history[at].act is :reserved and is_last_move(history, at, page)
  }
}

pub spec fn is_only_identified(history: [Entry], page: Int) -> Bool {
  (every entry in history { not moves(entry, page) }) and any entry in history {
    not entry.is_void and entry.act is :identified and entry.pages.has(page)
  }
}

spec fn finds(entry: Entry, condition: Int) -> Bool {
  not entry.is_void and entry.act is :found(about, _) and about == condition
}

spec fn clears(entry: Entry, condition: Int, page: Int) -> Bool {
  finds(entry, condition) and entry.act is :found(_, :satisfied | :lifted) and entry.pages.has(page)
}

spec fn denies(entry: Entry, condition: Int, page: Int) -> Bool {
  finds(entry, condition) and entry.act is :found(_, :unsatisfied) and entry.pages.has(page)
}

// The judge found the condition satisfied for this page, or lifted it, and hasn't since found
// otherwise.
pub spec fn is_satisfied(history: [Entry], condition: Int, page: Int) -> Bool {
  any at in 0..history.size {
    clears(history[at], condition, page)
      and every later in at + 1..history.size { not denies(history[later], condition, page) }
  }
}

pub spec fn are_conditions_satisfied(history: [Entry], page: Int) -> Bool {
  every at in 0..history.size {
    if admits(history[at], page) and history[at].act is :admitted(some(_)) {
      is_satisfied(history, at, page)
    }
  }
}

pub spec fn may_go_to_jury(history: [Entry], page: Int) -> Bool {
  is_admitted_and_not_struck(history, page) and are_conditions_satisfied(history, page)
}

spec fn replaces(entry: Entry) -> Bool { not entry.is_void and entry.act is :substituted(_) }

// This is the original and nothing has replaced it, or else it was substituted and nothing has
// since.
pub spec fn is_last_ordered(history: [Entry], version: Int) -> Bool {
  (version == 0 and every entry in history { not replaces(entry) }) or any at in 0..history.size {
    replaces(history[at])
      and history[at].act is :substituted(ordered)
      and ordered == version
      and every later in at + 1..history.size { not replaces(history[later]) }
  }
}

pub spec fn answers(entry: Entry, objection: Int) -> Bool {
  not entry.is_void and entry.act is :answered(about, _) and about == objection
}

pub spec fn rules_on_copy(entry: Entry, version: Int) -> Bool {
  not entry.is_void and entry.act is :substituted(about) | :copy_refused(about) and about == version
}

// An entry that stands answers the objection, condition or tender at this position.
pub spec fn is_answered(history: [Entry], position: Int) -> Bool {
  0 <= position < history.size and any entry in history {
    answers(entry, position)
      or finds(entry, position)
      or (history[position].act is :tendered(version) and rules_on_copy(entry, version))
  }
}

spec fn saves_limit(correction: Correction, number: Int) -> Bool {
  correction.change is :limited(line, _) and line == number
}

// The clerk saved these very words for the entry with this number, and has saved none since.
pub spec fn is_last_saved(corrections: [Correction], number: Int, words: Limit) -> Bool {
  any at in 0..corrections.size {
    corrections[at].change == :limited(number, words)
      and every later in at + 1..corrections.size { not saves_limit(corrections[later], number) }
  }
}

// An entry or a proceeding has this number, and isn't void.
pub spec fn is_unvoided(trial: Trial, number: Int) -> Bool {
  (any each in trial.proceedings { each.number == number and not each.is_void })
    or any each in trial.exhibits {
      any made in each.history { made.number == number and not made.is_void }
    }
}

// A line of this group isn't void, and has this number.
pub spec fn is_unvoided_in(exhibits: [Exhibit], group: Group, number: Int) -> Bool {
  any each in exhibits {
    any made in each.history {
      made.number == number and made.group == group and not made.is_void
    }
  }
}

pub spec fn times_voided(corrections: [Correction], line: Int) -> Int {
  corrections.count(each => each.change == :voided(line))
}

pub spec fn is_listed_as(exhibit: Exhibit, listing: Listing) -> Bool {
  listing == Listing { mark: exhibit.mark, title: exhibit.title, page_count: exhibit.page_count }
}

// The draft admits some of this exhibit's pages, and the judge has ruled against none of them.
pub spec fn is_plain_admission(draft: Draft, exhibit: Exhibit) -> Bool {
  draft.id == exhibit.id
    and draft.mark == exhibit.mark
    and draft.act is :admitted(_)
    and not draft.pages.is_empty()
    and draft.pages.fits(exhibit.page_count)
    and every page: Int {
      not (draft.pages.has(page) and is_ruled_against(exhibit.history, page))
    }
}
