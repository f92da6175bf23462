// The clerk's buttons: what each one records, and which pages it would be about.
import ./entry { Act, Side }
import ./exhibit { Exhibit, applies_to }
import ./law
import ./pages { Pages }
import ./standing { Standing }

pub table Tap | label: Str     | shortcut: Str | is_ruling: Bool {
  identify    | "Identified"   | "i"           | false
  offer       | "Offered"      | "o"           | false
  object      | "Objection"    | "j"           | false
  withdraw    | "Withdrawn"    | "w"           | false
  admit       | "Admitted"     | "a"           | true
  condition   | "On condition" | "c"           | true
  reserve     | "Reserved"     | "r"           | true
  exclude     | "Excluded"     | "e"           | true
  strike      | "Struck"       | "s"           | true
}

// An objection or a condition can't be recorded until its form has been filled in.
pub type Outcome = records(Act) | needs_grounds | needs_terms

pub fn Tap.outcome(self, offering_side: Side) -> Outcome {
  match self {
    :identify => :records(:identified)
    :offer => :records(:offered(offering_side))
    :object => :needs_grounds
    :withdraw => :records(:withdrawn)
    :admit => :records(:admitted(none))
    :condition => :needs_terms
    :reserve => :records(:reserved)
    :exclude => :records(:excluded)
    :strike => :records(:struck)
  }
}

// A button that reaches no pages is turned off, which is what makes a second tap harmless.
pub fn reach(tap: Tap, exhibit: Exhibit, chosen: Pages, witness: Text?) -> Pages {
  claim every page: Int {
    if result.has(page) and not chosen.is_empty() { chosen.has(page) }
  }

  // A page that the clerk didn't choose is admitted only if it's on offer.
  claim every page: Int {
    if tap is :admit | :condition and result.has(page) {
      chosen.has(page) or exhibit.standing(page) == :offered
    }
  }

  meant = if chosen.is_empty() { usual_pages(tap, exhibit) } else { chosen }
  if tap == :identify and was_just_shown(exhibit, meant, witness) { return Pages.empty() }
  Pages.matching(exhibit.page_count, page => meant.has(page) and suits(tap, exhibit.standing(page)))
}

// What a tap is about when no pages are chosen.
fn usual_pages(tap: Tap, exhibit: Exhibit) -> Pages {
  whole = Pages.all(exhibit.page_count)
  on_offer = exhibit.pages_that_are(:offered)
  match tap {
    :identify | :strike => whole
    :offer if exhibit.pages_that_are(:unused) == whole => whole
    :offer => exhibit.pages_that_are(:identified)
    :object if on_offer.is_empty() => whole
    else => on_offer
  }
}

fn suits(tap: Tap, standing: Standing) -> Bool {
  if tap == :admit { return not standing.is_in_evidence() }

  // The answer is the same whichever side is offering.
  :records(act) = tap.outcome(:plaintiff) else return true
  applies_to(act, standing)
}

fn was_just_shown(exhibit: Exhibit, pages: Pages, witness: Text?) -> Bool {
  latest = exhibit.history.last_where(entry => not entry.is_void) else return false
  latest.act == :identified and latest.pages == pages and latest.witness == witness
}

// Those of `pages` that it would be a surprise to hear the judge admit.
pub fn ruled_against(exhibit: Exhibit, pages: Pages) -> Pages {
  claim every page: Int {
    result.has(page)
      == (1 <= page <= exhibit.page_count
        and pages.has(page)
        and law.is_ruled_against(exhibit.history, page))
  }

  // No page that was kept out and is still out gets by, whatever counsel has done with it since.
  claim every page in 1..=exhibit.page_count {
    every entry in exhibit.history {
      if pages.has(page) and law.strikes_or_excludes(entry, page) {
        result.has(page) or law.is_admitted_and_not_struck(exhibit.history, page)
      }
    }
  }

  Pages.matching(exhibit.page_count, page => pages.has(page) and is_ruled_against(exhibit, page))
}

// Whether any of `pages` has been ruled against since the clerk was asked about them.
pub fn is_overtaken(pages: Pages, seen: Exhibit, newest: Exhibit) -> Bool {
  claim every page in 1..=newest.page_count {
    if pages.has(page) and law.is_ruled_against(newest.history, page) {
      result or law.is_ruled_against(seen.history, page)
    }
  }

  unasked =
    Pages.matching(newest.page_count, page => pages.has(page) and not is_ruled_against(seen, page))
  not ruled_against(newest, unasked).is_empty()
}

// A page's standing won't tell, since a new offer takes the place of "excluded" or "struck".
fn is_ruled_against(exhibit: Exhibit, page: Int) -> Bool {
  claim result == law.is_ruled_against(exhibit.history, page)
  claim every entry in exhibit.history {
    if law.strikes_or_excludes(entry, page) {
      result or law.is_admitted_and_not_struck(exhibit.history, page)
    }
  }

  for entry in reverse exhibit.history {
    if not entry.covers(page) { continue }
    match entry.act {
      :admitted(_) => return false
      :excluded | :struck | :answered(_, :sustained | :sustained_in_part) => return true
      else => {}
    }
  }

  false
}
