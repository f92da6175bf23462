import random
import ../sample
import ./backup
import ./entry { Group }
import ./helpers { listing, noon, pp, small_trial }
import ./jury { JuryLine, jury_list }
import ./witness_index { lines_for }

// Presses a button, and fills in its form if it has one.
fn pressed(tap: Tap, is_whole: Bool, side: Side, words: Str) -> Motion {
  act: Act = match tap.outcome(side) {
    :records(recorded) => recorded
    :needs_grounds => :objected(side, words)
    :needs_terms => :admitted(words)
  }

  :tap(tap, act, is_whole)
}

fn tapped(trial: Trial, typed: Str, tap: Tap, is_whole: Bool = false) -> ReadBack {
  prepare(trial, typed, pressed(tap, is_whole, :plaintiff, "Words"))
}

fn covered(seen: ReadBack) -> Text {
  seen.drafts.map(draft => "{draft.mark.text()} {draft.pages.cite()}").join("; ")
}

fn reasons(seen: ReadBack) -> List<Text> {
  seen.left_out.map(((mark, why)) => "{mark.text()} {why}")
}

test "each button covers what it would with no page chosen, or with all of them" {
  trial = sample.trial_until(noon())
  (tap, usual, whole) = each(
    (
      Tap.identify,
      "P-3 pp. 1–9; P-4 pp. 1–12; P-7 pp. 1–8",
      "P-3 pp. 1–9; P-4 pp. 1–12; P-7 pp. 1–8",
    ),
    (:offer, "P-6 p. 1; P-7 pp. 1–8", "P-3 p. 9; P-4 pp. 7–8; P-6 p. 1; P-7 pp. 1–8"),
    (
      :object,
      "P-3 pp. 1–9; P-4 pp. 9–12; P-6 p. 1; P-7 pp. 1–8",
      "P-3 pp. 1–9; P-4 pp. 1–12; P-6 p. 1; P-7 pp. 1–8",
    ),
    (:withdraw, "P-4 pp. 9–12", "P-4 pp. 9–12; P-6 p. 1"),
    (:admit, "P-4 pp. 9–12", "P-4 pp. 9–12; P-6 p. 1; P-7 pp. 1–8"),
    (:condition, "P-4 pp. 9–12", "P-3 pp. 1–8; P-4 pp. 1–6, 9–12; P-6 p. 1; P-7 pp. 1–8"),
    (:reserve, "P-4 pp. 9–12", "P-4 pp. 9–12"),
    (:exclude, "P-4 pp. 9–12", "P-3 p. 9; P-4 pp. 9–12; P-6 p. 1; P-7 pp. 1–8"),
    (:strike, "P-3 pp. 1–8; P-4 pp. 1–6", "P-3 pp. 1–8; P-4 pp. 1–6"),
  )
  expect covered(tapped(trial, "P7, P6, P4, P3", tap)) == usual
  expect covered(tapped(trial, "P7, P6, P4, P3", tap, is_whole: true)) == whole
}

test "each button records what it says" {
  trial = sample.trial_until(noon())
  expect Tap.all.map(tap => tapped(trial, "P4, P7", tap).said) == [
    "Identified", "Offered by Plaintiff", "Objection by Plaintiff: Words", "Withdrawn", "Admitted",
    "Admitted on condition: Words", "Ruling reserved", "Excluded", "Struck",
  ]
}

test "an exhibit that's left out has a reason" {
  var trial = sample.trial_until(noon())
  confirm(edit trial, tapped(trial, "P4", :reserve), noon())
  confirm(edit trial, tapped(trial, "P7", :exclude, is_whole: true), noon())
  expect reasons(tapped(trial, "P3-7", :admit)) == [
    "P-3 No page is on offer", "P-4 Its ruling is reserved", "P-5 Already in evidence",
    "P-6 No page is on offer", "P-7 Already excluded",
  ]
  expect reasons(tapped(trial, "P3-4", :offer))
    == ["P-3 No identified page is waiting to be offered", "P-4 Already offered"]
  expect reasons(tapped(trial, "P5-6", :identify)) == ["P-6 Just identified"]
  expect reasons(tapped(trial, "P5-6", :strike)) == ["P-6 Not in evidence"]
}

test "a new offer doesn't let a group admit what was ruled against" {
  var trial = sample.trial_until(noon())
  confirm(edit trial, tapped(trial, "P3-4", :offer, is_whole: true), noon())
  seen = tapped(trial, "P3-4", each(Tap.admit, :condition))
  expect covered(seen) == "P-4 pp. 9–12"
  expect reasons(seen) == ["P-3 All that this would admit was ruled against"]
  expect seen.barred.map(((mark, pages)) => (mark.text(), pages.numbers()))
    == [("P-3", "9"), ("P-4", "7–8")]
}

test "a read-back is refused if it would now cover other marks or pages" {
  var trial = sample.trial_until(noon())
  _ = trial.add(listing(:plaintiff, "13"))
  seen = tapped(trial, "P7-13, P4", :admit, is_whole: true)
  match each(0..=5) {
    0 => trial.record(8, :excluded, pp("1"), noon())
    1 => trial.void(30, noon())
    2 => _ = trial.add(listing(:plaintiff, "12"))
    3 => trial.remove(7)
    4 => trial.amend(11, listing(:plaintiff, "12", page_count: 10), noon())
    else => trial.amend(9, listing(:plaintiff, "9", page_count: 3), noon())
  }

  before = copy trial
  expect confirm(edit trial, seen, noon()) fails Refusal.cover_changed
  expect trial == before
}

test "a read-back outlasts changes that leave its marks and pages as they were" {
  var trial = sample.trial_until(noon())
  seen = tapped(trial, "P1, P7-8", :admit, is_whole: true)
  trial.record(7, :identified, pp("1"), noon())
  trial.record(9, :excluded, pp("1"), noon())
  trial.amend(8, listing(:plaintiff, "8", page_count: 3), noon())
  confirm(edit trial, seen, noon())
  expect trial.last_number == 35
}

// Exhibit n of the sample is P-n, and P-7 to P-11 have no entries.
fn sample_with(entries: [(Int, Act, Str)]) -> Trial {
  var trial = sample.trial_until(noon())
  for (id, act, pages) in entries { trial.record(id, act, pp(pages), noon()) }
  trial
}

fn cards(trial: Trial) -> List<Matter> { cards_of(trial.exhibits[6..11]).map(card => card.matter) }

test "objections share a card if they have one side and the same grounds, in any order" {
  var trial = sample_with([
    (7, :objected(:defense, "Hearsay, Relevance"), "1"),
    (7, :objected(:defense, "Hearsay"), "1"),
    (7, :objected(:defense, "Hearsay, Relevance"), "2-3"),
    (8, :objected(:plaintiff, "Hearsay, Relevance"), "1"),
    (9, :offered(:plaintiff), "2"),
    (9, :objected(:defense, "Relevance, Hearsay"), "2"),
  ])
  expect cards(trial).size == 3
  seen = prepare(trial, "P7-9", :card(cards(trial)[0], :answered(0, :sustained)))
  expect covered(seen) == "P-7 p. 1; P-7 pp. 2–3; P-9 p. 2"
  expect reasons(seen) == ["P-8 No such objection is open"]
  confirm(edit trial, seen, noon())
  expect cards(trial)
    == [:objection(1, :defense, "Hearsay"), :objection(0, :plaintiff, "Hearsay, Relevance")]
}

fn held_twice() -> Trial {
  sample_with([
    (7, :admitted("A custodian"), "1-3"), (7, :admitted("A custodian"), "3-4"),
    (7, :admitted(none), "5"), (8, :admitted("A custodian"), "2"),
    (8, :found(0, :unsatisfied), "2"),
  ])
}

test "each condition gets its own finding, but a page that two of them hold is struck once" {
  var trial = held_twice()
  (act, lines, left_out) = each(
    (Act.found(0, :lifted), "P-7 pp. 1–3; P-7 pp. 3–4; P-8 p. 2", ""),
    (:found(0, :unsatisfied), "P-7 pp. 1–3; P-7 pp. 3–4", "P-8 Already found not satisfied"),
    (:struck, "P-7 pp. 1–4; P-8 p. 2", ""),
  )
  seen = prepare(trial, "P7-8", :card(cards(trial)[0], act))
  expect covered(seen) == lines and reasons(seen).join("") == left_out
  confirm(edit trial, seen, noon())
  expect cards(trial).is_empty() == left_out.is_empty()
}

test "a card's read-back is refused once its conditions change, even on the same pages" {
  var trial = held_twice()
  seen = prepare(trial, "P7-8", :card(cards(trial)[0], each(Act.struck, :found(0, :satisfied))))
  trial.record(7, :admitted("A custodian"), pp("2"), noon())
  expect confirm(edit trial, seen, noon()) fails Refusal.cover_changed
}

// All that the jury list, the loose ends and the index say.
fn documents(trial: Trial) -> (List<JuryLine>, List<List<LooseEnd>>, List<List<Pages>>) {
  index: List<List<Pages>> =
    lines_for(trial.exhibits, "Ada").map(line => [line.identified, line.offered, line.admitted])
  (jury_list(trial), trial.exhibits.map(loose_ends_of), index)
}

fn any_motion(edit rng: random.Rng, trial: Trial) -> Motion {
  open = cards_of(trial.exhibits)
  if open.is_empty() or rng.below(3) > 0 {
    return pressed(
      Tap.all[rng.below(9)],
      rng.below(2) == 0,
      Side.all[rng.below(2)],
      "{rng.below(2)}",
    )
  }

  matter = open[rng.below(open.size)].matter
  acts: List<Act> = if matter is :objection(_, _, _) {
    [:answered(0, :overruled), :answered(0, :sustained), :answered(0, :sustained_in_part)]
  } else {
    [:found(0, :satisfied), :found(0, :unsatisfied), :struck]
  }

  :card(matter, acts[rng.below(3)])
}

test "in any hearing, groups leave the record as single entries and voids would" (seed: u32) {
  var rng = random.new(seed), trial = small_trial()
  _ = trial.add(listing(:plaintiff, "2"))
  trial.proceed(:called("Ada", :plaintiff), noon())
  var singly = copy trial
  for _ in 0..40 {
    // A ruling on one page makes the exhibits differ.
    (id, page) = (rng.below(3) + 1, pp("{rng.below(6) + 1}"))
    act = [Act.excluded, :admitted(none), :admitted("0"), :objected(:defense, "0")][rng.below(4)]
    if trial.exhibits[id - 1].accepts(act, page) {
      trial.record(id, act, page, noon())
      singly.record(id, act, page, noon())
    }

    (typed, ids) = [("D1, P1-2", [1, 3, 2]), ("P1, P2, P1", [1, 3, 3])][rng.below(2)]
    seen = prepare(trial, typed, any_motion(edit rng, trial))
    for each in trial.exhibits {
      mentions = Int(seen.drafts.any(draft => draft.id == each.id))
        + seen.left_out.count(((mark, _)) => mark == each.mark)
      expect mentions == Int(ids.has(each.id))
    }

    expect seen.drafts == seen.drafts.sorted_by(draft => draft.mark.sort_key())
    first = trial.last_number + 1
    confirm(edit trial, seen, noon())
    for draft in seen.drafts { singly.record(draft.id, draft.act, draft.pages, noon()) }
    if seen.drafts.size > 1 and rng.below(4) == 0 {
      last = trial.last_number
      trial.void_group(Group { first, last }, noon())
      for number in first..=last { singly.void(number, noon()) }
    }

    expect documents(trial) == documents(singly) and trial.corrections == singly.corrections
  }

  expect backup.open(backup.write(trial))?.record == trial
}
