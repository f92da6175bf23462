// What has been raised about an exhibit and not settled. Only an entry settles one, never time.
import ./entry { Entry, Side }
import ./exhibit { Exhibit }
import ./law
import ./pages { Pages }
import ./standing { is_cleared }

// An objection or a condition has the position of the entry that raised it.
pub type Matter =
  | objection(position: Int, by: Side, grounds: Text)
  | condition(position: Int, terms: Text)
  | pending_copy(version: Int)
  | sustained_but_admitted
  | no_ruling
  | reserved
  | never_offered

pub data LooseEnd { matter: Matter, pages: Pages }

pub fn loose_ends_of(exhibit: Exhibit) -> List<LooseEnd> {
  // No page is left waiting for an offer, a ruling or a finding without a warning.
  claim every page in 1..=exhibit.page_count {
    if exhibit.standing(page) is :identified | :offered | :reserved | :conditional {
      any end in result { end.pages.has(page) }
    }
  }

  var ends = raised_matters(exhibit)
  ends.push(LooseEnd { matter: :sustained_but_admitted, pages: doubted_pages(exhibit) })
  ends.push(LooseEnd { matter: :no_ruling, pages: exhibit.pages_that_are(:offered) })
  ends.push(LooseEnd { matter: :reserved, pages: exhibit.pages_that_are(:reserved) })
  ends.push(LooseEnd { matter: :never_offered, pages: exhibit.pages_that_are(:identified) })
  ends.filter(end => not end.pages.is_empty())
}

fn raised_matters(exhibit: Exhibit) -> List<LooseEnd> {
  claim every page in 1..=exhibit.page_count {
    if exhibit.standing(page) == :conditional {
      any end in result { end.pages.has(page) }
    }
  }

  var ends = List<LooseEnd>()
  for position in 0..exhibit.history.size {
    invariant every page in 1..=exhibit.page_count {
      every seen in 0..position {
        if holds_back(exhibit, seen, page) {
          any end in ends { end.pages.has(page) }
        }
      }
    }

    if raised_at(exhibit, position) is some(end) { ends.push(end) }
  }

  ends
}

spec fn holds_back(exhibit: Exhibit, position: Int, page: Int) -> Bool {
  0 <= position < exhibit.history.size
    and law.admits(exhibit.history[position], page)
    and exhibit.history[position].act is :admitted(some(_))
    and not law.is_satisfied(exhibit.history, position)
    and exhibit.standing(page) == :conditional
}

fn raised_at(exhibit: Exhibit, position: Size) -> LooseEnd? {
  claim every page in 1..=exhibit.page_count {
    if holds_back(exhibit, position, page) { result is some(end) and end.pages.has(page) }
  }

  entry = exhibit.history[position]
  if entry.is_void { return none }

  match entry.act {
    :objected(by, grounds) if not exhibit.is_answered(position) => LooseEnd {
      matter: :objection(position, by, grounds),
      pages: entry.pages,
    }
    :tendered(version) if not exhibit.is_answered(position) => LooseEnd {
      matter: :pending_copy(version),
      pages: entry.pages,
    }
    :admitted(some(terms)) if not is_cleared(exhibit.history, position) => {
      held = Pages.matching(
        exhibit.page_count,
        page => entry.pages.has(page) and exhibit.standing(page) == :conditional,
      )
      LooseEnd { matter: :condition(position, terms), pages: held }
    }
    else => none
  }
}

// An objection was sustained after these pages came in, but the judge didn't say "struck".
fn doubted_pages(exhibit: Exhibit) -> Pages {
  Pages.matching(
    exhibit.page_count,
    page => is_sustained_since_admission(exhibit.history, page)
      and exhibit.standing(page).is_in_evidence(),
  )
}

fn is_sustained_since_admission(history: [Entry], page: Int) -> Bool {
  latest: read Entry? = history.last_where(
    entry => entry.act is :admitted(_) | :answered(_, :sustained | :sustained_in_part)
      and entry.covers(page)
  )
  latest?.act is some(:answered(_, _))
}

// Whether the exhibit is a side's own, or a joint one, or one that it has offered or objected to.
pub fn concerns(exhibit: Exhibit, side: Side) -> Bool {
  (exhibit.mark.party, side) is (:joint, _) | (:plaintiff, :plaintiff) | (:defense, :defense)
    or exhibit.history.any(
      entry => not entry.is_void and entry.act is :offered(by) | :objected(by, _) and by == side
    )
}
