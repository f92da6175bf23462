import ./entry { Act }
import ./helpers { exhibit_with, pp }

fn reaches(steps: [(Act, Str)], chosen: Str) -> List<Text> {
  Tap.all.filter_map(tap => {
    pages = reach(tap, exhibit_with(steps), pp(chosen), none)
    if pages.is_empty() { none } else { "{tap.name} {pages.numbers()}" }
  })
}

expect reaches([], "") == ["identify 1–6", "offer 1–6", "object 1–6"]
expect reaches([(:identified, "1-6")], "") == ["offer 1–6", "object 1–6"]
expect reaches([(:identified, "2")], "") == ["identify 1–6", "offer 2", "object 1–6"]

test "with nothing chosen, a ruling is about the pages on offer" {
  expect reaches([(:offered(:defense), "1-4"), (:admitted(none), "1"), (:reserved, "4")], "") == [
    "identify 1–6", "object 2–3", "withdraw 2–3", "admit 2–3", "condition 2–3", "reserve 2–3",
    "exclude 2–3", "strike 1",
  ]
}

test "a tap is about those of the chosen pages that it suits" {
  expect reaches([(:offered(:defense), "1-2"), (:admitted(none), "1")], "1-3") == [
    "identify 1–3", "offer 3", "object 1–3", "withdraw 2", "admit 2–3", "condition 1–3",
    "reserve 2", "exclude 2–3", "strike 1",
  ]
}

fn doubted(steps: [(Act, Str)], void: [Int] = []) -> Text {
  ruled_against(exhibit_with(steps, void: void), pp("1-3")).numbers()
}

test "a ruling against a page stands until the page is admitted, or the ruling is voided" {
  ruling = each(Act.excluded, :struck, :answered(0, :sustained), :answered(0, :sustained_in_part))
  steps: List<(Act, Str)> = [
    (:objected(:defense, ""), "2-4"), (ruling, "2-4"), (:identified, "1-6"),
    (:offered(:plaintiff), "1-6"), (:reserved, "1-6"), (:withdrawn, "1-6"), (:admitted(none), "3"),
  ]
  for heard in 2..=6 { expect doubted(steps[..heard]) == "2–3" }
  expect doubted(steps) == "2"
  expect doubted(steps, void: [6]) == "2–3"
  expect doubted(steps, void: [1]) == ""
}

test "an objection that wasn't sustained is no ruling against a page" {
  outcome = each(Act.identified, :answered(0, :overruled), :answered(0, :withdrawn))
  expect doubted([(:objected(:defense, ""), "2"), (outcome, "2")]) == ""
}

test "the same pages can be shown to the next witness" {
  var shown = exhibit_with([(:identified, "1-6")])
  shown.history[0].witness = "Ada"
  expect reach(:identify, shown, pp(""), "Ada") == pp("")
  expect reach(:identify, shown, pp(""), "Bo") == pp("1-6")
}
