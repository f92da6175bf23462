import random
import ./helpers { corrected_trial, noon, pp, small_trial, try_any_change }

fn any_trial(edit rng: random.Rng) -> Trial {
  var trial = small_trial()
  for _ in 0..40 { try_any_change(edit trial, edit rng) }
  trial
}

// A character is mistyped, added or lost, or a stretch is lost or repeated.
fn damaged(text: Str, edit rng: random.Rng) -> Text {
  strays = `0123456789aeiz"{},: `
  from = rng.below(text.size)
  to = min(from + rng.below(200) + 1, text.size)
  (bytes, stray) = (text.bytes, strays.bytes[rng.below(strays.size)..][..1])
  changed = match rng.below(5) {
    0 => concat([bytes[..from], stray, bytes[from + 1..]])
    1 => concat([bytes[..from], stray, bytes[from..]])
    2 => concat([bytes[..from], bytes[from + 1..]])
    3 => concat([bytes[..from], bytes[to..]])
    else => concat([bytes[..to], bytes[from..]])
  }

  changed.utf8_lossy()
}

test "an untouched backup opens, and a damaged one never opens as another record" (seed: u32) {
  var rng = random.new(seed)
  trial = any_trial(edit rng)
  text = write(trial)
  whole = Opened { record: trial, is_checked: true }
  expect open(text) == whole
  for _ in 0..50 {
    opened = open(damaged(text, edit rng))
    expect opened is none or opened == whole
  }
}

test "any one wrong bit is refused, even in the checksum or a field's name" {
  var trial = corrected_trial()
  trial.record(2, :admitted(none), pp("1"), noon())
  trial.set_limit(5, "Only for notice", noon())
  trial.set_limit(5, none, noon())
  bytes = write(trial).into_bytes()
  for at in 0..bytes.size {
    var changed = copy bytes
    changed[at] ^= 1
    expect open(changed.utf8_lossy()) is none
  }
}
