import ./helpers { listing, noon, pp, small_trial }
import ./minutes { minutes_of }

test "two exhibits can't share a mark, even in a file that was edited by hand" {
  var trial = small_trial()
  expect trial.add(listing(:plaintiff, "1")) fails Refusal.mark_taken
  expect trial.amend(2, listing(:plaintiff, "1"), noon()) fails Refusal.mark_taken
  saved = json.encode(trial)
  expect json.try_decode<Trial>(saved) == trial
  expect json.try_decode<Trial>(saved.replace("defense", "plaintiff")) is none
}

test "pages that are added to an admitted exhibit aren't admitted" {
  var trial = small_trial()
  trial.record(1, :admitted(none), pp("1-6"), noon())
  expect trial.amend(1, listing(:plaintiff, "1", page_count: 5), noon()) fails Refusal.pages_in_use
  trial.amend(1, listing(:plaintiff, "1", page_count: 8), noon())
  expect trial.exhibits[0].pages_that_are(:unused) == pp("7-8")
}

test "an exhibit can be removed only until it's in the minutes" {
  var trial = small_trial()
  trial.record(1, :identified, pp("1"), noon())
  expect trial.remove(1) fails Refusal.exhibit_in_use
  trial.remove(2)
  expect trial.record(2, :identified, pp("1"), noon()) fails Refusal.no_such_exhibit
}

test "an entry names whoever is on the stand" {
  var trial = small_trial()
  trial.proceed(:called("Ada", :plaintiff), noon())
  trial.record(1, :identified, pp("1"), noon())
  trial.proceed(each(Step.stepped_down("Ada"), :rested(:plaintiff)), noon())
  trial.record(1, :offered(:plaintiff), pp("1"), noon())
  expect trial.exhibits[0].history.map(made => (made.number, made.witness else "nobody"))
    == [(2, "Ada"), (4, "nobody")]
}

test "a side rests once, until it reopens" {
  var trial = small_trial()
  trial.proceed(:rested(:plaintiff), noon())
  expect trial.has_rested(:plaintiff) and not trial.has_rested(:defense)
  expect trial.proceed(:rested(:plaintiff), noon()) fails Refusal.out_of_order
  trial.proceed(:reopened(:plaintiff), noon())
  expect not trial.has_rested(:plaintiff)
  trial.void(2, noon())
  expect trial.has_rested(:plaintiff)
}

test "an answer has to be voided before what it answers" {
  var trial = small_trial()
  trial.record(1, :tendered(1), pp("2"), noon())
  trial.record(1, :substituted(1), pp("2"), noon())
  expect trial.void(1, noon()) fails Refusal.entry_answered
  trial.void(2, noon())
  trial.void(1, noon())
  expect trial.exhibits[0].history.map(made => made.is_void) == [true, true]
  expect trial.void(5, noon()) fails Refusal.no_such_entry
}

test "a line is voided once, and the line that says so can't be voided" {
  var trial = small_trial()
  trial.proceed(:called("Ada", :plaintiff), noon())
  trial.record(1, :admitted(none), pp("1"), noon())
  number = each(1, 2)
  for minute in 1..=2 { trial.void(number, noon() + 1m * minute) }
  expect trial.void(3, noon()) fails Refusal.no_such_entry
  expect minutes_of(trial)[2..].map(line => (line.number, line.at, line.said, line.can_be_voided))
    == [(3, noon() + 1m, "Entry {number} voided", false)]
}

test "each correction touches only what it names" {
  var trial = small_trial()
  for number in ["1", "2"] { _ = trial.add(listing(:joint, number)) }
  trial.proceed(:called("Ada", :plaintiff), noon())
  for id in [1, 3] { trial.record(id, :admitted(none), pp("1-6"), noon()) }
  trial.proceed(:stepped_down("Ada"), noon())
  trial.proceed(:called("Bo", :defense), noon())
  for id in [3, 1] { trial.record(id, :struck, pp("2"), noon()) }

  trial.remove(2)
  trial.void(6, noon())
  trial.annotate(3, none, "Stipulated")
  trial.respell_witness("Ada", "Adda")
  expect trial.exhibits.map(it => it.mark.text()) == ["P-1", "J-1", "J-2"]
  expect minutes_of(trial).map(line => (line.summary(), line.witness, line.is_void)) == [
    ("Adda called by Plaintiff", "", false),
    ("P-1, pp. 1–6. Admitted", "Adda", false),
    ("J-1, pp. 1–6. Admitted (Stipulated)", "", false),
    ("Adda stepped down", "", false),
    ("Bo called by Defense", "", false),
    ("J-1, p. 2. Struck", "Bo", true),
    ("P-1, p. 2. Struck", "Bo", false),
    ("Entry 6 voided", "", false),
  ]
}
