import random
import time
import ./entry { Act, Entry }
import ./exhibit { Draft, Exhibit, Listing, Mark, Number, Party }
import ./jury { jury_list }
import ./limits { Limit }
import ./pages { PageCount, Pages }
import ./proceedings { Step }
import ./trial { Caption, Refusal, Trial }

pub fn noon() -> Moment {
  time.parse("2027-01-08T12:00:00Z") else panic("that's a time")
}

pub fn pp(text: Str) -> Pages { Pages.parse(text, 99) else panic("those aren't pages") }

pub fn history_of(steps: [(Act, Str)]) -> List<Entry> {
  steps.map(((act, pages)) => Entry { number: 0, at: noon(), witness: none, act, pages: pp(pages) })
}

pub fn mark(party: Party, number: Str) -> Mark {
  Mark { party, number: Number.of(number) else panic("that isn't a number") }
}

// P-1, which has six pages. `void` has the positions of the entries that were made by mistake.
pub fn exhibit_with(steps: [(Act, Str)], void: [Int] = []) -> Exhibit {
  var history = history_of(steps)
  for position in void { history[position].is_void = true }
  Exhibit { id: 1, mark: mark(:plaintiff, "1"), title: "Letter", page_count: 6, history }
}

pub fn listing(party: Party, number: Str, page_count: PageCount = 6) -> Listing {
  Listing { mark: mark(party, number), title: "Letter {number}", page_count }
}

// P-1 has the id 1, and D-1 has the id 2. Each has six pages.
pub fn small_trial() -> Trial {
  var trial = Trial(Caption { title: "Ames v. Bell" })
  _ = trial.add(listing(:plaintiff, "1"))
  _ = trial.add(listing(:defense, "1"))
  trial
}

// This has each kind of line that there was when checksums came in.
pub fn corrected_trial() -> Trial {
  var trial = small_trial()
  trial.proceed(:called("Zoë", :plaintiff), noon())
  trial.record(1, :admitted("A custodian"), pp("1-2, 4"), noon())
  trial.void(2, noon())
  trial.amend(1, Listing { ..listing(:joint, "2"), title: "“Café” \"note\"" }, noon())
  trial
}

// Each line of the jury list, with just its copy's mark and its pages.
pub fn read_out(trial: Trial) -> List<Text> {
  jury_list(trial).map(line => "{line.mark.of_version(line.version)} {line.pages.cite()}")
}

// The same entry for each of the exhibits with these ids.
pub fn drafts_for(trial: Trial, ids: [Int], act: Act, pages: Str) -> List<Draft> {
  ids.filter_map(id => Draft { id, mark: try trial.exhibit(id)?.mark, act, pages: pp(pages) })
}

// Tries one of the things that a clerk can do to a case. With so few choices, they often collide.
pub fn try_any_change(edit trial: Trial, edit rng: random.Rng) {
  (id, number) = (rng.below(3) + 1, rng.below(trial.last_number + 1) + 1)
  listed = Listing {
    mark: mark(:plaintiff, "{rng.below(4) + 1}"),
    title: ["Letter 1", "Ruth's \"café\" note"][rng.below(2)],
    page_count: 5 + rng.below(2),
  }

  acts: List<Act> = [:admitted(none), :struck, :tendered(1), :substituted(1), :copy_refused(1)]
  at = noon() + 1m * trial.last_number
  {
    match rng.below(18) {
      0 => _ = trial.add(listed)
      1 => trial.remove(id)
      2 => trial.proceed(steps_to_try[rng.below(steps_to_try.size)], at)
      3 => trial.annotate(number, trial.witness(), "")
      4 | 5 => trial.amend(id, listed, at)
      6 | 7 => trial.void(number, at)
      8 | 9 => trial.record_group(drafts_for(trial, [1, 2, 3], acts[rng.below(2)], "2-3"), at)
      10 => if trial.exhibit(id)?.history.last()?.group is some(group) {
        trial.void_group(group, at)
      }
      11..=13 => trial.set_limit(number, limits_to_try[rng.below(limits_to_try.size)], at)
      else => trial.record(id, acts[rng.below(acts.size)], pp("{rng.below(6) + 1}"), at)
    }
  } catch Refusal(_) {}
}

const steps_to_try: List<Step> = [
  :called("Ada", :plaintiff), :stepped_down("Ada"), :rested(:defense),
]

pub const limits_to_try: List<Limit?> = [
  none,
  "Only for notice",
  "Only for \"café\"; not its truth",
]

pub fn any_act(edit rng: random.Rng, history_size: Size) -> Act {
  (position, version) = (rng.below(history_size + 1), rng.below(4))
  acts: List<Act> = [
    :identified, :offered(:plaintiff), :withdrawn, :objected(:defense, ""), :excluded, :reserved,
    :answered(position, :overruled), :answered(position, :sustained), :struck,
    :admitted(none), :admitted("terms"), :found(position, :satisfied), :found(position, :lifted),
    :found(position, :unsatisfied), :tendered(version), :substituted(version),
    :copy_refused(version),
  ]
  acts[rng.below(acts.size)]
}

pub fn any_pages(edit rng: random.Rng, act: Act, heard: [Pages]) -> Pages {
  if act is :answered(objection, _) and objection < heard.size { return heard[objection] }
  if act is :found(condition, _) and condition < heard.size and rng.below(4) > 0 {
    skipped = rng.below(6) + 1
    return Pages.matching(6, page => heard[condition].has(page) and page != skipped)
  }

  pp("{rng.below(6) + 1}, {rng.below(6) + 1}")
}
