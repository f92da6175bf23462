import random
import ./exhibit { Listing }
import ./helpers { listing, noon, pp, small_trial, try_any_change }

test "whatever the clerk does, each line still says what it said" (seed: u32) {
  var trial = small_trial(), rng = random.new(seed)
  for _ in 0..80 {
    before = minutes_of(trial).map(line => (line.number, line.at, line.summary()))
    try_any_change(edit trial, edit rng)
    after = minutes_of(trial).map(line => (line.number, line.at, line.summary()))
    expect after[..before.size] == before
  }
}

test "an edit's line gives just what changed, and each entry has the mark of its time" {
  var trial = small_trial()
  trial.amend(1, listing(:plaintiff, "2"), noon())
  trial.record(1, :tendered(1), pp("2"), noon())
  trial.amend(1, listing(:joint, "3", page_count: 7), noon())
  trial.record(1, :substituted(1), pp("1-7"), noon())
  trial.amend(1, listing(:joint, "3", page_count: 8), noon())
  trial.amend(2, listing(:plaintiff, "2"), noon())
  trial.record(2, :identified, pp("1"), noon())
  trial.amend(1, Listing { ..listing(:joint, "4", page_count: 8), title: "Letter 3" }, noon())
  expect minutes_of(trial).map(line => (line.mark, line.said)) == [
    ("P-2", "Redacted copy P-2-R1 tendered"),
    (
      "J-3",
      "Corrected mark from P-2 to J-3; description from “Letter 2” to “Letter 3”; page count from 6 to 7",
    ),
    ("J-3", "Replaced by J-3-R1"),
    ("J-3", "Corrected page count from 7 to 8"),
    ("P-2", "Identified"),
    ("J-4", "Corrected mark from J-3 to J-4"),
  ]
}

test "an edit is minuted even if the exhibit's only entry is void, and moves no witness or side" {
  var trial = small_trial()
  trial.proceed(:rested(:plaintiff), noon())
  trial.proceed(:called("Ada", :defense), noon())
  trial.record(1, :identified, pp("1"), noon())
  trial.void(3, noon())
  trial.amend(1, listing(:plaintiff, "2"), noon() + 1m)
  expect minutes_of(trial)[4..].map(line => (line.number, line.at, line.can_be_voided))
    == [(5, noon() + 1m, false)]
  expect trial.witness() == "Ada" and trial.has_rested(:plaintiff)
}
