import ./helpers { history_of }

fn after(acts: [Act]) -> Standing { standing_of(history_of(acts.map(act => (act, "1"))), 1) }

test "a ruling reaches only the pages that it names" {
  history = history_of([
    (:identified, "1-5"), (:offered(:plaintiff), "1-4"), (:admitted(none), "1-2"), (:excluded, "3"),
    (:struck, "2"),
  ])
  expect [1, 2, 3, 4, 5, 6].map(page => standing_of(history, page))
    == [:admitted, :struck, :excluded, :offered, :identified, :unused]
}

test "an offer may be reserved, or withdrawn" {
  expect after([:offered(:plaintiff), :reserved]) == :reserved
  expect after([:offered(:plaintiff), :withdrawn]) == :withdrawn
}

test "no answer to an objection is a ruling on the offer" {
  answer = each(Act.answered(1, :overruled), :answered(1, :sustained), :answered(1, :withdrawn))
  expect after([:offered(:plaintiff), :objected(:defense, "Hearsay"), answer]) == :offered
}

test "showing a page again doesn't disturb a ruling" {
  expect after([:admitted(none), :identified]) == :admitted
  expect after([:excluded, :identified]) == :excluded
}

test "every condition has to be cleared, and the last finding counts" {
  both: List<Act> = [:admitted("a custodian"), :admitted("a translation"), :found(0, :satisfied)]
  expect after(both) == :conditional
  expect after(both + [:found(1, :lifted)]) == :admitted
  expect after(both + [:found(1, :lifted), :found(0, :unsatisfied)]) == :conditional
}

test "a struck page can come back, but not without its condition" {
  expect after([:admitted(none), :struck, :admitted(none)]) == :admitted
  expect after([:admitted("a custodian"), :struck, :admitted(none)]) == :conditional
  expect after([:admitted("a custodian"), :struck, :found(0, :satisfied)]) == :struck
}

test "a void entry counts for nothing" {
  var history = history_of([(:admitted(none), "1"), (:struck, "1"), (:substituted(1), "1")])
  history[1].is_void = true
  history[2].is_void = true
  expect standing_of(history, 1) == :admitted and current_version(history) == original
}

test "only an order changes the version" {
  history = history_of([(:tendered(1), "1"), (:substituted(1), "1"), (:tendered(2), "1")])
  expect current_version(history[..1]) == original
  expect current_version(history) == 1
}
