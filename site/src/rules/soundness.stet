// What's true of every record that the page writes. These run only as a record is read.
import ./corrections { Correction }
import ./entry { Entry, original }
import ./exhibit { Exhibit }
import ./law { admits, answers, rules_on_copy }
import ./proceedings { Proceeding }

pub spec fn are_numbers_within(exhibits: [Exhibit], steps: [Proceeding], last_number: Int) -> Bool {
  (every step in steps { 1 <= step.number <= last_number }) and every exhibit in exhibits {
    every entry in exhibit.history { 1 <= entry.number <= last_number }
  }
}

// Rulings take effect in the order of their list, so the minutes have to show that same order.
pub spec fn are_numbers_rising(exhibits: [Exhibit], steps: [Proceeding]) -> Bool {
  (every later in 0..steps.size {
    every earlier in 0..later { steps[earlier].number < steps[later].number }
  }) and every exhibit in exhibits { is_in_order(exhibit.history) }
}

pub spec fn is_in_order(history: [Entry]) -> Bool {
  every later in 0..history.size {
    every earlier in 0..later { history[earlier].number < history[later].number }
  }
}

// Comparing two exhibits at a time keeps their entries in the processor's cache.
pub spec fn is_no_number_shared(exhibits: [Exhibit], steps: [Proceeding]) -> Bool {
  every later in 0..exhibits.size {
    history = exhibits[later].history
    (every step in steps { history.all(entry => entry.number != step.number) })
      and every earlier in 0..later {
        every other in exhibits[earlier].history {
          history.all(entry => entry.number != other.number)
        }
      }
  }
}

// The three rules above hold of corrections too.
pub spec fn are_corrections_numbered(
  corrections: [Correction],
  exhibits: [Exhibit],
  steps: [Proceeding],
  last_number: Int,
) -> Bool {
  (every each in corrections { 1 <= each.number <= last_number })
    and (every later in 0..corrections.size {
      every earlier in 0..later { corrections[earlier].number < corrections[later].number }
    })
    and (every step in steps { corrections.all(each => each.number != step.number) })
    and every exhibit in exhibits {
      every entry in exhibit.history { corrections.all(each => each.number != entry.number) }
    }
}

// A limit is on an admission, though that may have been voided since.
pub spec fn are_limits_on_admissions(corrections: [Correction], exhibits: [Exhibit]) -> Bool {
  every each in corrections {
    if each.change is :limited(line, _) {
      any exhibit in exhibits {
        any entry in exhibit.history { entry.number == line and entry.act is :admitted(_) }
      }
    }
  }
}

// A line is one of those that it was entered with, so no later group can be taken for its own.
pub spec fn are_groups_sound(history: [Entry]) -> Bool {
  every entry in history {
    if entry.group is some(group) { group.first <= entry.number <= group.last }
  }
}

// A void entry may name pages that the exhibit has since lost.
pub spec fn are_pages_within(exhibit: Exhibit) -> Bool {
  every entry in exhibit.history {
    not entry.pages.is_empty() and (entry.is_void or entry.pages.fits(exhibit.page_count))
  }
}

// A page is struck only after it's admitted, and until then isn't offered, withdrawn, reserved or
// excluded again. The admission or the strike may have been voided since.
pub spec fn does_only_a_strike_remove(exhibit: Exhibit) -> Bool {
  history = exhibit.history
  every at in 0..history.size {
    history[at].is_void or match history[at].act {
      :struck => every page in 1..=exhibit.page_count {
        if history[at].pages.has(page) {
          any earlier in 0..at {
            history[earlier].act is :admitted(_) and history[earlier].pages.has(page)
          }
        }
      }
      :offered(_) | :withdrawn | :reserved | :excluded => every page in 1..=exhibit.page_count {
        if history[at].pages.has(page) { was_out_of_evidence(history, at, page) }
      }
      else => true
    }
  }
}

spec fn was_out_of_evidence(history: [Entry], at: Int, page: Int) -> Bool {
  at <= history.size and every admission in 0..at {
    if admits(history[admission], page) {
      any later in admission..at {
        history[later].act is :struck | :excluded and history[later].pages.has(page)
      }
    }
  }
}

// An answer follows its objection, which has just one, and a finding follows its condition.
pub spec fn are_answers_sound(history: [Entry]) -> Bool {
  every at in 0..history.size {
    match history[at].act {
      :answered(objection, _) => 0 <= objection < at
        and history[objection].act is :objected(_, _)
        and history[objection].pages == history[at].pages
        and can_rest_on(history[at], history[objection])
        and (history[at].is_void
          or every earlier in 0..at { not answers(history[earlier], objection) })
      :found(condition, _) => 0 <= condition < at
        and history[condition].act is :admitted(some(_))
        and can_rest_on(history[at], history[condition])
      else => true
    }
  }
}

// Copies are numbered in turn, and each is tendered before the one order that's made on it.
pub spec fn are_copies_sound(history: [Entry]) -> Bool {
  every at in 0..history.size {
    match history[at].act {
      :tendered(version) => version > original
        and (version == 1 or any earlier in 0..at {
          history[earlier].act is :tendered(prior) and prior == version - 1
        })
        and (history[at].is_void or every earlier in 0..at {
          if not history[earlier].is_void and history[earlier].act is :tendered(prior) {
            prior < version
          }
        })
      :substituted(version) if version == original => any earlier in 0..at {
        history[earlier].act is :substituted(prior) and prior != original
      }
      :substituted(version) | :copy_refused(version) => (any earlier in 0..at {
        history[earlier].act == :tendered(version) and can_rest_on(history[at], history[earlier])
      })
        and (history[at].is_void
          or every earlier in 0..at { not rules_on_copy(history[earlier], version) })
      else => true
    }
  }
}

// An answer has to be voided before what it answers.
spec fn can_rest_on(answer: Entry, raised: Entry) -> Bool { answer.is_void or not raised.is_void }
