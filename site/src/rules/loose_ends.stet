// What has been raised about an exhibit and not settled. Only an entry settles one, never time.
import ./entry { Entry, Side }
import ./exhibit { Exhibit, Party }
import ./law
import ./pages { Pages }
import ./standing { is_cleared }
import ./trial { Trial }

// An objection or a condition has the position of the entry that raised it.
pub type Matter =
  | objection(position: Int, by: Side, grounds: Text)
  | condition(position: Int, terms: Text)
  | pending_copy(version: Int)
  | sustained_but_admitted
  | no_ruling
  | reserved
  | never_offered

pub data LooseEnd { matter: Matter, pages: Pages }

spec fn is_open(history: [Entry], matter: Matter, page: Int) -> Bool {
  match matter {
    :objection(at, _, _) | :condition(at, _) => is_left_open_by(history, at, matter, page)
    :pending_copy(_) => any at in 0..history.size { is_left_open_by(history, at, matter, page) }
    :sustained_but_admitted => law.is_sustained_but_admitted(history, page)
    :no_ruling => law.is_on_offer(history, page)
    :reserved => law.is_reserved(history, page)
    :never_offered => law.is_only_identified(history, page)
  }
}

// The entry at this position raised the matter about the page, and nothing has settled it.
spec fn is_left_open_by(history: [Entry], at: Int, matter: Matter, page: Int) -> Bool {
  0 <= at < history.size
    and not history[at].is_void
    and history[at].pages.has(page)
    and match history[at].act {
      :objected(by, grounds) => matter is :objection(position, side, said)
        and position == at
        and side == by
        and said == grounds
        and not law.is_answered(history, at)
      :tendered(version) => matter == :pending_copy(version) and not law.is_answered(history, at)
      :admitted(some(terms)) => matter is :condition(position, said)
        and position == at
        and said == terms
        and not law.is_satisfied(history, at, page)
        and law.is_admitted_and_not_struck(history, page)
      else => false
    }
}

spec fn mentions(ends: [LooseEnd], matter: Matter, page: Int) -> Bool {
  any end in ends { end.matter == matter and end.pages.has(page) }
}

pub fn loose_ends_of(exhibit: Exhibit) -> List<LooseEnd> {
  // Each open matter is mentioned with just its own pages, and nothing else is.
  claim every matter: Matter {
    every page in 1..=exhibit.page_count {
      mentions(result, matter, page) == is_open(exhibit.history, matter, page)
    }
  }

  claim every end in result { not end.pages.is_empty() }

  // No page is left waiting for an offer, a ruling or a finding without a warning.
  claim every page in 1..=exhibit.page_count {
    if exhibit.standing(page) is :identified | :offered | :reserved | :conditional {
      any end in result { end.pages.has(page) }
    }
  }

  var ends = raised_matters(exhibit)
  prove every page in 1..=exhibit.page_count {
    every at in 0..exhibit.history.size {
      if exhibit.history[at].act is :admitted(some(terms))
          and is_left_open_by(exhibit.history, at, :condition(at, terms), page) {
        mentions(ends, :condition(at, terms), page)
      }
    }
  }

  prove every page in 1..=exhibit.page_count {
    if exhibit.standing(page) == :conditional {
      any end in ends { end.pages.has(page) }
    }
  }

  ends.push(LooseEnd { matter: :sustained_but_admitted, pages: doubted_pages(exhibit) })
  ends.push(LooseEnd { matter: :no_ruling, pages: exhibit.pages_that_are(:offered) })
  ends.push(LooseEnd { matter: :reserved, pages: exhibit.pages_that_are(:reserved) })
  ends.push(LooseEnd { matter: :never_offered, pages: exhibit.pages_that_are(:identified) })
  ends.filter(end => not end.pages.is_empty())
}

// The loose ends to ask about before the jury list is printed or downloaded.
pub fn pressing_ends_of(exhibit: Exhibit) -> List<LooseEnd> {
  claim every matter: Matter {
    every page in 1..=exhibit.page_count {
      mentions(result, matter, page)
        == (matter != :never_offered and is_open(exhibit.history, matter, page))
    }
  }

  loose_ends_of(exhibit).filter(end => end.matter != :never_offered)
}

fn raised_matters(exhibit: Exhibit) -> List<LooseEnd> {
  claim every matter: Matter {
    every page in 1..=exhibit.page_count {
      mentions(result, matter, page)
        == any at in 0..exhibit.history.size { is_left_open_by(exhibit.history, at, matter, page) }
    }
  }

  var ends = List<LooseEnd>()
  for position in 0..exhibit.history.size {
    invariant every matter: Matter {
      every page in 1..=exhibit.page_count {
        mentions(ends, matter, page)
          == any at in 0..position { is_left_open_by(exhibit.history, at, matter, page) }
      }
    }

    if raised_at(exhibit, position) is some(end) { ends.push(end) }
  }

  ends
}

fn raised_at(exhibit: Exhibit, position: Size) -> LooseEnd? {
  claim every matter: Matter {
    every page in 1..=exhibit.page_count {
      is_left_open_by(exhibit.history, position, matter, page)
        == (result is some(end) and end.matter == matter and end.pages.has(page))
    }
  }

  entry = exhibit.history[position]
  if entry.is_void { return none }

  match entry.act {
    :objected(by, grounds) if not exhibit.is_answered(position) => LooseEnd {
      matter: :objection(position, by, grounds),
      pages: entry.pages,
    }
    :tendered(version) if not exhibit.is_answered(position) => LooseEnd {
      matter: :pending_copy(version),
      pages: entry.pages,
    }
    :admitted(some(terms)) => {
      held = Pages.matching(
        exhibit.page_count,
        page => entry.pages.has(page)
          and not is_cleared(exhibit.history, position, page)
          and exhibit.standing(page) == :conditional,
      )
      LooseEnd { matter: :condition(position, terms), pages: held }
    }
    else => none
  }
}

// An objection was sustained after these pages came in, but the judge didn't say "struck".
fn doubted_pages(exhibit: Exhibit) -> Pages {
  claim every page in 1..=exhibit.page_count {
    result.has(page) == law.is_sustained_but_admitted(exhibit.history, page)
  }

  Pages.matching(
    exhibit.page_count,
    page => is_sustained_since_admission(exhibit.history, page)
      and exhibit.standing(page).is_in_evidence(),
  )
}

fn is_sustained_since_admission(history: [Entry], page: Int) -> Bool {
  latest: read Entry? = history.last_where(
    entry => entry.act is :admitted(_) | :answered(_, :sustained | :sustained_in_part)
      and entry.covers(page)
  )
  latest?.act is some(:answered(_, _))
}

// Whether the exhibit is a side's own, or a joint one, or one that it has offered or objected to.
pub fn concerns(exhibit: Exhibit, side: Side) -> Bool {
  // A side isn't warned only if the exhibit is its opponent's, and it has taken no part.
  spec opponent = if side == :plaintiff { Party.defense } else { Party.plaintiff }
  claim (not result)
    == (exhibit.mark.party == opponent and every entry in exhibit.history {
      if not entry.is_void and entry.act is :offered(by) | :objected(by, _) { by != side }
    })

  (exhibit.mark.party, side) is (:joint, _) | (:plaintiff, :plaintiff) | (:defense, :defense)
    or exhibit.history.any(
      entry => not entry.is_void and entry.act is :offered(by) | :objected(by, _) and by == side
    )
}

// These are the harms: an objection or a redacted copy is forgotten, and a side rests unwarned.
pub proof fn nothing_raised_is_forgotten(trial: Trial, index: Size, at: Size, page: Int) {
  require index < trial.exhibits.size, at < trial.exhibits[index].history.size
  require trial.exhibits[index].history[at].covers(page)

  spec exhibit = trial.exhibits[index]
  claim if exhibit.history[at].act is :objected(by, grounds) {
    (any entry in exhibit.history { law.answers(entry, at) })
      or (concerns(exhibit, by)
        and mentions(loose_ends_of(exhibit), :objection(at, by, grounds), page))
  }

  claim if exhibit.history[at].act is :tendered(version) {
    (any entry in exhibit.history { law.rules_on_copy(entry, version) })
      or mentions(loose_ends_of(exhibit), :pending_copy(version), page)
  }
}
