import random
import ./helpers { small_trial, try_any_change }

test "whatever the clerk does, one count of entries has one jury list" (seed: u32) {
  var trial = small_trial(), rng = random.new(seed)
  for _ in 0..80 {
    before = copy trial
    try_any_change(edit trial, edit rng)
    expect trial.last_number > before.last_number or jury_list(trial) == jury_list(before)
  }
}
