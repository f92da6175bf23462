import random
import ./helpers { small_trial, try_any_change }
import ./jury { jury_list }

test "whatever the clerk does, one count of entries has one jury list" (seed: u32) {
  var trial = small_trial(), rng = random.new(seed)
  for _ in 0..80 {
    before = copy trial
    try_any_change(edit trial, edit rng)
    expect trial.last_number > before.last_number or jury_list(trial) == jury_list(before)
  }
}

test "whatever the clerk does, each line still says what it said" (seed: u32) {
  var trial = small_trial(), rng = random.new(seed)
  for _ in 0..80 {
    before = minutes_of(trial).map(line => (line.number, line.at, line.summary()))
    try_any_change(edit trial, edit rng)
    after = minutes_of(trial).map(line => (line.number, line.at, line.summary()))
    expect after[..before.size] == before
  }
}
