// What a void would do to the jury list. That's found by making it on a copy of the record.
import ./changes
import ./corrections { Correction }
import ./entry { Group }
import ./exhibit { Exhibit, Mark }
import ./jury { JuryLimit, JuryLine, jury_list, limits_on }
import ./law
import ./limits { Limit }
import ./pages { Pages, has_a_page }
import ./soundness { is_in_order }
import ./trial { Refusal, Trial }

// What Undo or Void is about: one line, or all that were entered together and aren't void yet.
pub type Lines = one(Int) | all(Group)

// How one exhibit's place on the jury list differs. Each lost limit has just its pages that stay.
pub data Difference {
  mark: Mark,
  old_version: Int,
  new_version: Int,
  added: Pages,
  taken_off: Pages,
  is_replaced: Bool,
  uncovered: Pages,
  lost_limits: List<JuryLimit>,
}

fn Difference.is_empty(self) -> Bool {
  @added.is_empty() and @taken_off.is_empty() and not @is_replaced and @lost_limits.is_empty()
}

pub type Forecast = refused | allowed(List<Difference>)

// Of a void that would be refused, the clerk is told that the jury list wouldn't change. So if what
// stood in its way is voided before the yes, it's made only if it does leave the list as it is.
fn Forecast.told(self) -> List<Difference> {
  match self {
    :refused => []
    :allowed(told) => told
  }
}

spec fn is_sent(exhibit: Exhibit, page: Int) -> Bool {
  1 <= page <= exhibit.page_count and law.may_go_to_jury(exhibit.history, page)
}

spec fn stays(was: Exhibit, now: Exhibit, page: Int) -> Bool {
  is_sent(was, page) and is_sent(now, page)
}

spec fn is_replaced(was: Exhibit, now: Exhibit) -> Bool {
  now.version() != was.version() and any page: Int { stays(was, now, page) }
}

// The page stays with the jury, but the admission that brought it in under these words is gone.
spec fn loses_limit(
  was: Exhibit,
  now: Exhibit,
  corrections: [Correction],
  admission: Int,
  words: Limit,
  page: Int,
) -> Bool {
  stays(was, now, page)
    and law.is_last_saved(corrections, admission, words)
    and (any entry in was.history { entry.number == admission and law.admits(entry, page) })
    and every entry in now.history { entry.number != admission or entry.is_void }
}

spec fn describes(told: Difference, was: Exhibit, now: Exhibit, corrections: [Correction]) -> Bool {
  told.mark == was.mark
    and law.is_last_ordered(was.history, told.old_version)
    and law.is_last_ordered(now.history, told.new_version)
    and told.is_replaced == is_replaced(was, now)
    and (every page: Int {
      told.added.has(page) == (is_sent(now, page) and not is_sent(was, page))
        and told.taken_off.has(page) == (is_sent(was, page) and not is_sent(now, page))
        and told.uncovered.has(page)
          == (stays(was, now, page)
            and was.blacked_out().has(page)
            and not now.blacked_out().has(page))
    })
    and names_lost_limits(told.lost_limits, was, now, corrections)
}

spec fn names_lost_limits(
  lost: [JuryLimit],
  was: Exhibit,
  now: Exhibit,
  corrections: [Correction],
) -> Bool {
  (every limit in lost {
    not limit.pages.is_empty() and every page: Int {
      limit.pages.has(page)
        == loses_limit(was, now, corrections, limit.admission, limit.words, page)
    }
  })
    and every entry in was.history {
      every words: Limit {
        every page: Int {
          if loses_limit(was, now, corrections, entry.number, words, page) {
            any limit in lost { limit.admission == entry.number }
          }
        }
      }
    }
}

// The jury gets the same pages of this exhibit, in the same version and with no limit less.
spec fn is_unchanged(was: Exhibit, now: Exhibit, corrections: [Correction]) -> Bool {
  (every page: Int { is_sent(now, page) == is_sent(was, page) })
    and not is_replaced(was, now)
    and names_lost_limits([], was, now, corrections)
}

spec fn tells_exactly(told: [Difference], before: Trial, after: Trial) -> Bool {
  tells_up_to(before.exhibits.size, told, before, after)
}

// Each difference is a real one, and none of the first `count` exhibits changes without one.
spec fn tells_up_to(count: Int, told: [Difference], before: Trial, after: Trial) -> Bool {
  count <= before.exhibits.size
    and after.exhibits.size == before.exhibits.size
    and (every each in told {
      not each.is_empty() and any index in 0..before.exhibits.size {
        describes(each, before.exhibits[index], after.exhibits[index], before.corrections)
      }
    })
    and every index in 0..count {
      is_unchanged(before.exhibits[index], after.exhibits[index], before.corrections)
        or any each in told { each.mark == before.exhibits[index].mark }
    }
}

// These have the same entries, of which some may have become void.
spec fn only_voids(was: Exhibit, now: Exhibit) -> Bool {
  now.page_count == was.page_count
    and now.history.size == was.history.size
    and changes.carries_on(was, now)
}

pub fn void(edit trial: Trial, lines: Lines, now: Moment) {
  match lines {
    :one(number) => trial.void(number, now)
    :all(group) => trial.void_group(group, now)
  }
}

pub fn foresee(trial: Trial, lines: Lines, now: Moment) -> Forecast {
  var next = copy trial
  void(edit next, lines, now) catch _ { return :refused }
  :allowed(differences(trial, next))
}

// Voids the lines, unless that would now do anything but what the clerk was told.
pub fn confirm(edit trial: Trial, lines: Lines, forecast: Forecast, now: Moment) {
  claim if fails {
    identical(trial, old trial)
  } else {
    tells_exactly(forecast.told(), old trial, trial)
  }

  claim changes.has_same_outline(old trial, trial)

  var next = copy trial
  void(edit next, lines, now)
  if differences(trial, next) != forecast.told() { fail Refusal.effect_changed }
  trial = next
}

// This is the harm: that the jury gets a page, or a copy, of which the clerk wasn't warned.
pub proof fn nothing_reaches_the_jury_unsaid(
  before: Trial,
  after: Trial,
  told: [Difference],
  line: JuryLine,
  page: Int,
) {
  require changes.has_same_outline(before, after), tells_exactly(told, before, after)
  require jury_list(after).has(line), line.pages.has(page)

  claim (any earlier in jury_list(before) {
    earlier.mark == line.mark and earlier.version == line.version and earlier.pages.has(page)
  })
    or any each in told {
      each.mark == line.mark
        and each.new_version == line.version
        and (each.added.has(page) or each.is_replaced)
    }
}

// A void moves no exhibit, and rewords no limit.
fn differences(before: Trial, after: Trial) -> List<Difference> {
  proved require after.exhibits.size == before.exhibits.size
  proved require every index in 0..before.exhibits.size {
    only_voids(before.exhibits[index], after.exhibits[index])
  }

  claim tells_exactly(result, before, after)

  var found = List<Difference>()
  for index, was in before.exhibits {
    invariant tells_up_to(index, found, before, after)

    now = after.exhibits[index]
    if now == was { continue }
    difference = difference_in(was, now, before.corrections)
    if not difference.is_empty() { found.push(difference) }
  }

  found.sorted_by(each => each.mark.sort_key())
}

fn difference_in(was: Exhibit, now: Exhibit, corrections: [Correction]) -> Difference {
  proved require only_voids(was, now) and is_in_order(was.history)

  claim describes(result, was, now, corrections)
  claim if result.is_empty() { is_unchanged(was, now, corrections) }

  (had, has) = (was.pages_for_jury(), now.pages_for_jury())
  staying = had.intersection(has)
  prove staying.is_empty() == every page: Int { not staying.has(page) } by {
    if not staying.is_empty() { has_a_page(staying) }
  }

  Difference {
    mark: was.mark,
    old_version: was.version(),
    new_version: now.version(),
    added: has.without(had),
    taken_off: had.without(has),
    is_replaced: now.version() != was.version() and not staying.is_empty(),
    uncovered: was.blacked_out().without(now.blacked_out()).intersection(staying),
    lost_limits: limits_lost(staying, was, now, corrections),
  }
}

fn limits_lost(
  staying: Pages,
  was: Exhibit,
  now: Exhibit,
  corrections: [Correction],
) -> List<JuryLimit> {
  proved require only_voids(was, now) and is_in_order(was.history)
  proved require every page: Int { staying.has(page) == stays(was, now, page) }

  claim names_lost_limits(result, was, now, corrections)

  limits_on(staying, was, corrections)
    .filter(limit => now.history.all(entry => entry.number != limit.admission or entry.is_void))
}
