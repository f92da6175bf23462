import ./entry { Act }
import ./exhibit { Party }
import ./helpers { exhibit_with, mark }

fn left_by(steps: [(Act, Str)], void: [Int] = []) -> List<(Matter, Text)> {
  loose_ends_of(exhibit_with(steps, void: void)).map(end => (end.matter, end.pages.numbers()))
}

expect left_by([]) == []

test "a ruling on some pages leaves the others loose" {
  expect left_by([
    (:identified, "1-6"), (:offered(:plaintiff), "1-5"), (:admitted(none), "1"), (:excluded, "2"),
    (:reserved, "3"),
  ]) == [(:no_ruling, "4–5"), (:reserved, "3"), (:never_offered, "6")]
}

test "an admission doesn't answer an objection" {
  steps: List<(Act, Str)> = [(:objected(:defense, "Hearsay"), "2"), (:admitted(none), "1-6")]
  expect left_by(steps) == [(:objection(0, :defense, "Hearsay"), "2")]
  expect left_by(steps + [(:answered(0, :overruled), "2")]) == []
}

test "an objection that's sustained after admission is loose until the judge says more" {
  steps: List<(Act, Str)> = [
    (:admitted(none), "1-6"),
    (:objected(:defense, ""), "2"),
    (each(Act.answered(1, :sustained), :answered(1, :sustained_in_part)), "2"),
  ]
  expect left_by(steps) == [(:sustained_but_admitted, "2")]
  expect left_by(steps + [(each(Act.struck, :admitted(none)), "2")]) == []
}

test "a condition is loose for as long as it holds a page" {
  steps: List<(Act, Str)> = [(:admitted("a custodian"), "1-3"), (:struck, "1")]
  expect left_by(steps + [(:found(0, :unsatisfied), "2-3")])
    == [(:condition(0, "a custodian"), "2–3")]
  expect left_by(steps + [(each(Act.struck, :found(0, :satisfied), :found(0, :lifted)), "2-3")])
    == []
}

test "a redacted copy is loose until it's substituted or refused" {
  expect left_by([(:tendered(1), "4")]) == [(:pending_copy(1), "4")]
  expect left_by([(:tendered(1), "4"), (each(Act.substituted(1), :copy_refused(1)), "4")]) == []
}

test "the other side's exhibit concerns a side once it has offered it or objected" {
  expect concerns(exhibit_with([]), :plaintiff) and not concerns(exhibit_with([]), :defense)
  expect concerns(
    exhibit_with([(each(Act.offered(:defense), :objected(:defense, "")), "1")]),
    :defense,
  )
}

test "a joint exhibit concerns both sides, and a side's own concerns just that side" {
  sides_for = Party.all.map(party => {
    exhibit = Exhibit { ..exhibit_with([(:identified, "1")]), mark: mark(party, "1") }
    Side.all.filter(side => concerns(exhibit, side))
  })

  expect sides_for == [[:plaintiff], [:defense], [:plaintiff, :defense]]
}

test "a void offer or objection doesn't make an exhibit a side's concern" {
  steps: List<(Act, Str)> = [(each(Act.offered(:defense), :objected(:defense, "")), "1")]
  expect not concerns(exhibit_with(steps, void: [0]), :defense)
}

test "a void entry neither casts doubt on an admitted page nor lifts it" {
  steps: List<(Act, Str)> = [
    (:admitted(none), "1-6"), (:objected(:defense, ""), "2"), (:answered(1, :sustained), "2"),
    (:admitted(none), "2"),
  ]
  expect left_by(steps) == []
  expect left_by(steps, void: [3]) == [(:sustained_but_admitted, "2")]
  expect left_by(steps, void: [2, 3]) == [(:objection(1, :defense, ""), "2")]
  expect left_by(steps, void: [1, 2, 3]) == []
}

test "each matter on a page is a loose end of its own, until its own answer" {
  steps: List<(Act, Str)> = [
    (:offered(:plaintiff), "2"), (:objected(:defense, "Hearsay"), "2"),
    (:objected(:defense, "Late"), "2"), (:tendered(1), "2"), (:tendered(2), "2"),
    (:answered(2, :overruled), "2"), (:copy_refused(1), "2"),
  ]
  expect left_by(steps)
    == [(:objection(1, :defense, "Hearsay"), "2"), (:pending_copy(2), "2"), (:no_ruling, "2")]
  expect left_by(steps, void: [1, 4, 5, 6])
    == [(:objection(2, :defense, "Late"), "2"), (:pending_copy(1), "2"), (:no_ruling, "2")]
}
