import ./helpers { drafts_for, listing, noon, pp, small_trial }
import ./minutes { minutes_of }

test "two exhibits can't share a mark, even in a file that was edited by hand" {
  var trial = small_trial()
  expect trial.add(listing(:plaintiff, "1")) fails Refusal.mark_taken
  expect trial.amend(2, listing(:plaintiff, "1"), noon()) fails Refusal.mark_taken
  saved = json.encode(trial)
  expect json.try_decode<Trial>(saved) == trial
  expect json.try_decode<Trial>(saved.replace("defense", "plaintiff")) is none
}

test "a mark is taken in any spelling, though an older record may keep two of them" {
  var trial = small_trial()
  expect trial.add(listing(:plaintiff, "01")) fails Refusal.mark_taken
  expect trial.amend(2, listing(:plaintiff, "001"), noon()) fails Refusal.mark_taken
  trial.amend(1, listing(:plaintiff, "01"), noon())

  var older = json.decode<Trial>(json.encode(trial).replace("defense", "plaintiff"))
  older.amend(1, listing(:plaintiff, "01", page_count: 7), noon())
  expect older.amend(1, listing(:plaintiff, "001"), noon()) fails Refusal.mark_taken
  older.amend(1, listing(:plaintiff, "2"), noon())
  expect older.amend(1, listing(:plaintiff, "01"), noon()) fails Refusal.mark_taken
}

test "pages that are added to an admitted exhibit aren't admitted" {
  var trial = small_trial()
  trial.record(1, :admitted(none), pp("1-6"), noon())
  expect trial.amend(1, listing(:plaintiff, "1", page_count: 5), noon()) fails Refusal.pages_in_use
  trial.amend(1, listing(:plaintiff, "1", page_count: 8), noon())
  expect trial.exhibits[0].pages_that_are(:unused) == pp("7-8")
}

test "an exhibit can be removed only until it's in the minutes" {
  var trial = small_trial()
  trial.record(1, :identified, pp("1"), noon())
  expect trial.remove(1) fails Refusal.exhibit_in_use
  trial.remove(2)
  expect trial.record(2, :identified, pp("1"), noon()) fails Refusal.no_such_exhibit
}

test "an entry names whoever is on the stand" {
  var trial = small_trial()
  trial.proceed(:called("Ada", :plaintiff), noon())
  trial.record(1, :identified, pp("1"), noon())
  trial.proceed(each(Step.stepped_down("Ada"), :rested(:plaintiff)), noon())
  trial.record(1, :offered(:plaintiff), pp("1"), noon())
  expect trial.exhibits[0].history.map(made => (made.number, made.witness else "nobody"))
    == [(2, "Ada"), (4, "nobody")]
}

test "a side rests once, until it reopens" {
  var trial = small_trial()
  trial.proceed(:rested(:plaintiff), noon())
  expect trial.has_rested(:plaintiff) and not trial.has_rested(:defense)
  expect trial.proceed(:rested(:plaintiff), noon()) fails Refusal.out_of_order
  trial.proceed(:reopened(:plaintiff), noon())
  expect not trial.has_rested(:plaintiff)
  trial.void(2, noon())
  expect trial.has_rested(:plaintiff)
}

test "an answer has to be voided before what it answers" {
  var trial = small_trial()
  trial.record(1, :tendered(1), pp("2"), noon())
  trial.record(1, :substituted(1), pp("2"), noon())
  expect trial.void(1, noon()) fails Refusal.entry_answered
  trial.void(2, noon())
  trial.void(1, noon())
  expect trial.exhibits[0].history.map(made => made.is_void) == [true, true]
  expect trial.void(5, noon()) fails Refusal.no_such_entry
}

test "a line is voided once, and the line that says so can't be voided" {
  var trial = small_trial()
  trial.proceed(:called("Ada", :plaintiff), noon())
  trial.record(1, :admitted(none), pp("1"), noon())
  number = each(1, 2)
  for minute in 1..=2 { trial.void(number, noon() + 1m * minute) }
  expect trial.void(3, noon()) fails Refusal.no_such_entry
  expect minutes_of(trial)[2..].map(line => (line.number, line.at, line.said, line.can_be_voided))
    == [(3, noon() + 1m, "Entry {number} voided", false)]
}

test "each correction touches only what it names" {
  var trial = small_trial()
  for number in ["1", "2"] { _ = trial.add(listing(:joint, number)) }
  trial.proceed(:called("Ada", :plaintiff), noon())
  for id in [1, 3] { trial.record(id, :admitted(none), pp("1-6"), noon()) }
  trial.proceed(:stepped_down("Ada"), noon())
  trial.proceed(:called("Bo", :defense), noon())
  for id in [3, 1] { trial.record(id, :struck, pp("2"), noon()) }

  trial.remove(2)
  trial.void(6, noon())
  trial.annotate(3, none, "Stipulated")
  trial.respell_witness("Ada", "Adda")
  expect trial.exhibits.map(it => it.mark.text()) == ["P-1", "J-1", "J-2"]
  expect minutes_of(trial).map(line => (line.summary(), line.witness, line.is_void)) == [
    ("Adda called by Plaintiff", "", false),
    ("P-1, pp. 1–6. Admitted", "Adda", false),
    ("J-1, pp. 1–6. Admitted (Stipulated)", "", false),
    ("Adda stepped down", "", false),
    ("Bo called by Defense", "", false),
    ("J-1, p. 2. Struck", "Bo", true),
    ("P-1, p. 2. Struck", "Bo", false),
    ("Entry 6 voided", "", false),
  ]
}

test "a group's lines are numbered in turn, with one time and witness" {
  var trial = small_trial()
  trial.proceed(:called("Ada", :plaintiff), noon())
  trial.record_group(drafts_for(trial, [1, 2], :offered(:defense), "2-3"), noon() + 1m)
  trial.record_group(drafts_for(trial, [2], :admitted(none), "2"), noon() + 2m)
  expect minutes_of(trial)[1..].map(line => (line.number, line.at, line.summary(), line.witness))
    == [
      (2, noon() + 1m, "P-1, pp. 2–3. Offered by Defense", "Ada"),
      (3, noon() + 1m, "D-1, pp. 2–3. Offered by Defense", "Ada"),
      (4, noon() + 2m, "D-1, p. 2. Admitted", "Ada"),
    ]
  together = Group { first: 2, last: 3 }
  expect trial.exhibits.flat_map(it => it.history).map(made => made.group)
    == [together, together, none]
}

test "if a group's last line is refused, its first isn't entered" {
  var trial = small_trial()
  trial.record(1, :admitted(none), pp("1-6"), noon())
  trial.record(2, :excluded, pp("3"), noon())
  before = copy trial
  expect trial.record_group(
    drafts_for(trial, [1, 2], :struck, "2-3"),
    noon(),
  ) fails Refusal.out_of_order
  act = each(Act.admitted(none), :admitted("A custodian"), :tendered(1))
  expect trial.record_group(drafts_for(trial, [1, 2], act, "2-3"), noon()) fails Refusal.only_alone
  expect trial == before
}

test "voiding a group takes just its lines that stand, and none while one is answered" {
  var trial = small_trial()
  _ = trial.add(listing(:joint, "1"))
  for _ in 0..2 {
    trial.record_group(drafts_for(trial, [3, 1, 2], :objected(:defense, ""), "1"), noon())
  }

  trial.record(2, :answered(0, :sustained), pp("1"), noon())
  before = copy trial
  objections = Group { first: 1, last: 3 }
  expect trial.void_group(objections, noon()) fails Refusal.group_answered
  expect trial == before

  for number in [7, 2] { trial.void(number, noon()) }
  for _ in 0..2 { trial.void_group(objections, noon()) }
  expect minutes_of(trial).filter(line => line.is_void).map(line => line.number) == [1, 2, 3, 7]
  expect minutes_of(trial)[9..].map(line => line.said) == ["Entry 1 voided", "Entry 3 voided"]
}

test "giving, rewording and removing a limit are minuted, and saving the same one isn't" {
  var trial = small_trial()
  trial.record(1, :admitted(each(none, some("A custodian"))), pp("1-6"), noon())
  saves: List<Limit?> = [none, "For notice", "For notice", "For motive", none, none]
  for limit in saves {
    trial.set_limit(1, limit, noon())
    expect limit_of(trial.corrections, 1) == limit
  }

  expect minutes_of(trial)[1..].map(line => (line.number, line.said, line.can_be_voided)) == [
    (2, "Entry 1 limited: For notice", false),
    (3, "Entry 1 limited: For motive", false),
    (4, "Limit on entry 1 removed", false),
  ]
}

test "only an admission that stands takes a limit" {
  var trial = small_trial()
  trial.record(1, :offered(:plaintiff), pp("1"), noon())
  trial.record(1, :admitted(none), pp("1"), noon())
  trial.void(2, noon())
  trial.proceed(:rested(:plaintiff), noon())
  before = copy trial
  expect trial.set_limit(each(1, 2), "For notice", noon()) fails Refusal.not_an_admission
  expect trial.set_limit(each(3, 4, 5), "For notice", noon()) fails Refusal.no_such_entry
  expect trial == before
}

test "a file that puts a limit on anything but an admission isn't read" {
  var trial = small_trial()
  trial.record(1, :offered(:plaintiff), pp("1"), noon())
  trial.record(1, :admitted(none), pp("1"), noon())
  trial.set_limit(2, "For notice", noon())
  saved = json.encode(trial)
  expect json.try_decode<Trial>(saved) == trial
  expect json.try_decode<Trial>(
    saved.replace(`"limited":[2,`, `"limited":[` + each("1,", "3,", "4,"))
  ) is none
}
