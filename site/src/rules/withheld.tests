import ./entry { Act }
import ./helpers { exhibit_with }

test "every copy but the one in force is kept out, unless its tender was a mistake" {
  steps: List<(Act, Str)> = [
    (:admitted(none), "1-6"), (:tendered(1), "1"), (:tendered(2), "1"), (:tendered(3), "1"),
    (:copy_refused(1), "1-6"), (:substituted(2), "1-6"),
  ]
  expect other_versions(exhibit_with(steps)) == [0, 1, 3]
  expect has_anything_withheld(exhibit_with(steps[..2]))
  expect not has_anything_withheld(exhibit_with(steps[..2], void: [1]))
  expect has_anything_withheld(exhibit_with([(:admitted(none), "1-5")]))
}
