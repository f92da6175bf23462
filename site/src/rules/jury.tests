import json
import random
import ./backup
import ./entry { Act }
import ./helpers { any_act, any_pages, limits_to_try, listing, noon, pp, read_out, small_trial }

test "an offer that nobody opposed is still out when both sides have rested" {
  var trial = small_trial()
  trial.record(1, :offered(:plaintiff), pp("1-6"), noon())
  trial.proceed(:rested(:plaintiff), noon())
  trial.proceed(:rested(:defense), noon())
  expect read_out(trial) == []
}

test "the list follows each ruling" {
  var trial = small_trial()
  trial.record(1, :admitted(none), pp("1-3"), noon())
  trial.record(1, :admitted("a custodian"), pp("5"), noon())
  trial.record(1, :struck, pp("2"), noon())
  expect read_out(trial) == ["P-1 pp. 1, 3"]
  trial.record(1, :found(1, :satisfied), pp("5"), noon())
  trial.record(1, :tendered(1), pp("2-3"), noon())
  expect read_out(trial) == ["P-1 pp. 1, 3, 5"]
  trial.record(1, :substituted(1), pp("2-3"), noon())
  expect read_out(trial) == ["P-1-R1 pp. 1, 3, 5"]
}

test "a finding doesn't release a page that it doesn't name" {
  var trial = small_trial()
  trial.record(1, :admitted("a custodian"), pp("1-4"), noon())
  trial.record(1, :struck, pp("1"), noon())
  trial.record(1, :found(0, :satisfied), pp("2-4"), noon())
  trial.record(1, :admitted(none), pp("1"), noon())
  expect read_out(trial) == ["P-1 pp. 2–4"]
}

test "the list is in filing order" {
  var trial = small_trial()
  for number in ["10", "2"] { _ = trial.add(listing(:plaintiff, number)) }
  for id in 1..=4 { trial.record(id, :admitted(none), pp("1"), noon()) }
  expect read_out(trial) == ["P-1 p. 1", "P-2 p. 1", "P-10 p. 1", "D-1 p. 1"]
}

fn limits_read_out(trial: Trial) -> List<Text> {
  jury_list(trial).flat_map(line => line.limits.map(limit => "{line.mark.text()} {limit.text()}"))
}

test "a limit names only pages that the jury gets, and outlasts a strike or a substitution" {
  var trial = small_trial()
  trial.record(1, :admitted("a custodian"), pp("1-4"), noon())
  trial.record(1, :admitted(none), pp("6"), noon())
  trial.set_limit(1, "For notice", noon())
  expect limits_read_out(trial) == []
  steps: List<(Act, Str, List<Text>)> = [
    (:found(0, :satisfied), "1-3", ["P-1 pp. 1–3: For notice"]),
    (:struck, "2", ["P-1 pp. 1, 3: For notice"]),
    (:struck, "1, 3", []),
    (:admitted(none), "2, 5", ["P-1 p. 2: For notice"]),
    (:tendered(1), "2", ["P-1 p. 2: For notice"]),
    (:substituted(1), "1-6", ["P-1 p. 2: For notice"]),
  ]
  for (act, pages, shown) in steps {
    trial.record(1, act, pp(pages), noon())
    expect limits_read_out(trial) == shown
  }
}

test "limits are in the order of their admissions, and a void one's doesn't count" {
  var trial = small_trial()
  for pages in ["5-6", "1-6"] { trial.record(1, :admitted(none), pp(pages), noon()) }
  trial.set_limit(2, "For motive", noon())
  trial.set_limit(1, "For notice", noon())
  expect limits_read_out(trial) == ["P-1 pp. 5–6: For notice", "P-1 pp. 1–6: For motive"]
  trial.void(1, noon())
  expect limits_read_out(trial) == ["P-1 pp. 1–6: For motive"]
}

// The model is a clerk with a box for the jury room, who moves pages in and out as the judge
// speaks. Each hold is a condition and a page that it keeps back. Each admission has a slip, on
// which a limit is written or rubbed out.
data JuryBox {
  admitted: Set<Int> = Set(),
  holds: Set<(Int, Int)> = Set(),
  version: Int = 0,
  slips: List<Slip> = [],
}

data Slip { number: Int, pages: Pages, words: Text = "" }

fn JuryBox.hear(edit self, act: Act, pages: Pages, position: Int) {
  for page in 1..=6 {
    if not pages.has(page) { continue }
    match act {
      :admitted(condition) => {
        @admitted.add(page)
        if condition is not none { @holds.add((position, page)) }
      }
      :struck => _ = @admitted.swap_remove(page)
      :found(condition, :unsatisfied) => @holds.add((condition, page))
      :found(condition, _) => _ = @holds.swap_remove((condition, page))
      :substituted(version) => @version = version
      else => {}
    }
  }
}

fn JuryBox.has(self, page: Int) -> Bool {
  @admitted.has(page) and not @holds.any(((_, held)) => held == page)
}

fn JuryBox.limits_read_out(self) -> List<Text> {
  @slips.filter_map(slip => {
    pages = Pages.matching(6, page => slip.pages.has(page) and @has(page))
    if pages.is_empty() or slip.words.is_empty() {
      none
    } else {
      "P-1 {pages.cite()}: {slip.words}"
    }
  })
}

fn JuryBox.read_out(self) -> List<Text> {
  pages = Pages.matching(6, page => @has(page))
  suffix = if @version == 0 { "" } else { "-R{@version}" }
  if pages.is_empty() { [] } else { ["P-1{suffix} {pages.cite()}"] }
}

test "the list agrees with a box, through any hearing and any of the clerk's corrections" (
  seed: u32,
) {
  var trial = small_trial(), box = JuryBox {}, heard = List<Pages>(), rng = random.new(seed)
  trial.proceed(:called("Ada", :plaintiff), noon())
  for _ in 0..60 {
    act = any_act(edit rng, heard.size)
    pages = any_pages(edit rng, act, heard)
    trial.record(1, act, pages, noon()) catch :out_of_order { continue }
    made = trial.last_number
    if rng.below(8) == 0 {
      if act is :admitted(_) { trial.set_limit(made, "A mistake", noon()) }
      trial.void(made, noon())
    } else {
      box.hear(act, pages, heard.size)
      if act is :admitted(_) { box.slips.push(Slip { number: made, pages }) }
    }

    heard.push(pages)
    if not box.slips.is_empty() {
      edit slip = box.slips[rng.below(box.slips.size)]
      limit = limits_to_try[rng.below(limits_to_try.size)]
      trial.set_limit(slip.number, limit, noon())
      slip.words = limit else ""
    }

    trial.annotate(made, "Adda", "A note")
    trial.respell_witness("Adda", "Ada")
    expect read_out(trial) == box.read_out()
    expect limits_read_out(trial) == box.limits_read_out()
  }

  expect json.try_decode<Trial>(json.encode(trial)) == trial
}

test "with entries voided in any order, Undo restores the list and the backup opens" (seed: u32) {
  var trial = small_trial(), rng = random.new(seed)
  for _ in 0..100 {
    index = rng.below(2)
    heard = trial.exhibits[index].history.map(entry => entry.pages)
    act = any_act(edit rng, heard.size)
    before = jury_list(trial)
    trial.record(index + 1, act, any_pages(edit rng, act, heard), noon()) catch :out_of_order {
      continue
    }

    match rng.below(6) {
      0 => {
        trial.void(trial.last_number, noon())
        expect jury_list(trial) == before
      }
      1 | 2 => {
        entries = trial.exhibits.flat_map(it => it.history)
        trial.void(entries[rng.below(entries.size)].number, noon()) catch :entry_answered {
          continue
        }
      }
      else => {}
    }
  }

  expect backup.open(backup.write(trial))?.record == trial
}
