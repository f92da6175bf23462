import ./helpers { listing, noon, pp, small_trial }

fn read_out(trial: Trial) -> List<Text> {
  jury_list(trial).map(line => "{line.mark.of_version(line.version)} {line.pages.cite()}")
}

test "an offer that nobody opposed is still out when both sides have rested" {
  var trial = small_trial()
  trial.record(1, :offered(:plaintiff), pp("1-6"), noon())
  trial.proceed(:rested(:plaintiff), noon())
  trial.proceed(:rested(:defense), noon())
  expect read_out(trial) == []
}

test "the list follows each ruling" {
  var trial = small_trial()
  trial.record(1, :admitted(none), pp("1-3"), noon())
  trial.record(1, :admitted("a custodian"), pp("5"), noon())
  trial.record(1, :struck, pp("2"), noon())
  expect read_out(trial) == ["P-1 pp. 1, 3"]
  trial.record(1, :found(1, :satisfied), pp("5"), noon())
  trial.record(1, :tendered(1), pp("2-3"), noon())
  expect read_out(trial) == ["P-1 pp. 1, 3, 5"]
  trial.record(1, :substituted(1), pp("2-3"), noon())
  expect read_out(trial) == ["P-1-R1 pp. 1, 3, 5"]
}

test "the list is in filing order" {
  var trial = small_trial()
  for number in ["10", "2"] { _ = trial.add(listing(:plaintiff, number)) }
  for id in 1..=4 { trial.record(id, :admitted(none), pp("1"), noon()) }
  expect read_out(trial) == ["P-1 p. 1", "P-2 p. 1", "P-10 p. 1", "D-1 p. 1"]
}
