// What a void would do to the jury list. That's found by making it on a copy of the record.
import ./corrections { Correction }
import ./entry { Group }
import ./exhibit { Exhibit, Mark }
import ./jury { JuryLimit, limits_on }
import ./pages { Pages }
import ./trial { Refusal, Trial }

// What Undo or Void is about: one line, or all that still stand of those that were entered
// together.
pub type Lines = one(Int) | all(Group)

// How one exhibit's place on the jury list differs. Each lost limit has just its pages that stay.
pub data Difference {
  mark: Mark,
  old_version: Int,
  new_version: Int,
  added: Pages,
  taken_off: Pages,
  is_replaced: Bool,
  uncovered: Pages,
  lost_limits: List<JuryLimit>,
}

fn Difference.is_empty(self) -> Bool {
  @added.is_empty() and @taken_off.is_empty() and not @is_replaced and @lost_limits.is_empty()
}

pub fn void(edit trial: Trial, lines: Lines, now: Moment) {
  match lines {
    :one(number) => trial.void(number, now)
    :all(group) => trial.void_group(group, now)
  }
}

// This is none if the void would be refused.
pub fn foresee(trial: Trial, lines: Lines, now: Moment) -> List<Difference>? {
  var next = copy trial
  void(edit next, lines, now) catch _ { return none }
  differences(trial, next)
}

// Voids the lines, unless that would now do anything but what the clerk was told.
pub fn confirm(edit trial: Trial, lines: Lines, told: [Difference], now: Moment) {
  var next = copy trial
  void(edit next, lines, now)
  if differences(trial, next) != told { fail Refusal.effect_changed }
  trial = next
}

// A void moves no exhibit, and rewords no limit.
fn differences(before: Trial, after: Trial) -> List<Difference> {
  var found = List<Difference>()
  for index, was in before.exhibits {
    now = after.exhibits[index]
    if now == was { continue }
    difference = difference_in(was, now, before.corrections)
    if not difference.is_empty() { found.push(difference) }
  }

  found.sorted_by(each => each.mark.sort_key())
}

fn difference_in(was: Exhibit, now: Exhibit, corrections: [Correction]) -> Difference {
  count = was.page_count
  (had, has) = (was.pages_that_are(:admitted), now.pages_that_are(:admitted))
  (hid, hides) = (was.blacked_out(), now.blacked_out())
  staying = Pages.matching(count, page => had.has(page) and has.has(page))
  kept = limits_on(staying, now, corrections)
  Difference {
    mark: was.mark,
    old_version: was.version(),
    new_version: now.version(),
    added: Pages.matching(count, page => has.has(page) and not had.has(page)),
    taken_off: Pages.matching(count, page => had.has(page) and not has.has(page)),
    is_replaced: now.version() != was.version() and not staying.is_empty(),
    uncovered: Pages.matching(
      count,
      page => staying.has(page) and hid.has(page) and not hides.has(page),
    ),
    lost_limits: limits_on(staying, was, corrections)
      .filter(limit => not kept.any(each => each.admission == limit.admission)),
  }
}
