// What one entry would record for a group of exhibits, which the clerk reads before confirming it.
import ./changes
import ./entry { Act, Side }
import ./exhibit { Draft, Exhibit, Mark }
import ./law
import ./loose_ends { LooseEnd, Matter, loose_ends_of }
import ./pages { Pages }
import ./selection { select }
import ./taps { Tap, reach, ruled_against }
import ./trial { Refusal, Trial }
import ./wording

pub type Motion =
  // The act is what this button or its form records, on the pages that the button covers.
  | tap(tap: Tap, act: Act, is_whole: Bool)
  // The act answers this matter, and is repeated for each that's like it.
  | card(matter: Matter, act: Act)

// `settled` has the objections or conditions that a card answers, each with its exhibit's id.
// `barred` has the pages that an admission leaves out, since they stand ruled against.
pub data ReadBack {
  typed: Text,
  motion: Motion,
  said: Text = "",
  drafts: List<Draft> = [],
  settled: List<(Int, LooseEnd)> = [],
  left_out: List<(Mark, Text)> = [],
  barred: List<(Mark, Pages)> = [],
}

pub data Cover { pages: Pages, barred: Pages }

// With `is_whole`, it's as if every page were chosen.
pub fn cover_of(tap: Tap, exhibit: Exhibit, is_whole: Bool, witness: Text?) -> Cover {
  // The pages that the button would reach in this exhibit alone are each covered or else barred.
  spec alone = reach(
    tap,
    exhibit,
    if is_whole { Pages.all(exhibit.page_count) } else { Pages.empty() },
    witness,
  )
  claim every page in 1..=exhibit.page_count {
    is_barred = tap is :admit | :condition and law.is_ruled_against(exhibit.history, page)
    result.pages.has(page) == (alone.has(page) and not is_barred)
      and result.barred.has(page) == (alone.has(page) and is_barred)
  }

  chosen = if is_whole { Pages.all(exhibit.page_count) } else { Pages.empty() }
  reached = reach(tap, exhibit, chosen, witness)
  if tap is not :admit | :condition { return Cover { pages: reached, barred: Pages.empty() } }
  barred = ruled_against(exhibit, reached)
  Cover { pages: reached.without(barred), barred }
}

pub fn prepare(trial: Trial, typed: Str, motion: Motion) -> ReadBack {
  listed = trial.in_order()
  ids = select(typed, listed).ids
  var found = ReadBack { typed, motion }
  for exhibit in listed {
    if not ids.has(exhibit.id) { continue }
    match motion {
      :tap(tap, act, is_whole) =>
        found.add_tap(exhibit, tap, act, cover_of(tap, exhibit, is_whole, trial.witness()))
      :card(matter, act) => found.add_answers(exhibit, matter, act)
    }
  }

  if found.drafts.first() is some(first) and trial.exhibit(first.id) is some(exhibit) {
    found.said = wording.of_act(first.act, exhibit, exhibit.mark, trial.caption)
  }

  found
}

// Records what was read back, unless the same request would now cover anything else.
pub fn confirm(edit trial: Trial, seen: ReadBack, at: Moment) {
  claim if fails { identical(trial, old trial) }
  claim if succeeds {
    changes.has_entered(old trial, trial, seen.drafts, seen.drafts.size, at)
  }

  claim changes.springs_no_surprise((old trial).exhibits, trial.exhibits)

  newest = prepare(trial, seen.typed, seen.motion)
  if newest.drafts != seen.drafts or newest.settled != seen.settled { fail Refusal.cover_changed }
  trial.record_group(seen.drafts, at)
}

fn ReadBack.add_tap(edit self, exhibit: Exhibit, tap: Tap, act: Act, cover: Cover) {
  if not cover.barred.is_empty() { @barred.push((exhibit.mark, cover.barred)) }
  if not cover.pages.is_empty() {
    @drafts.push(Draft { id: exhibit.id, mark: exhibit.mark, act, pages: cover.pages })
  } else if not cover.barred.is_empty() {
    @left_out.push((exhibit.mark, "All that this would admit was ruled against"))
  } else {
    @left_out.push((exhibit.mark, why_not_reached(tap, exhibit)))
  }
}

fn ReadBack.add_answers(edit self, exhibit: Exhibit, matter: Matter, act: Act) {
  topic = topic_of(matter) else return
  alike = loose_ends_of(exhibit).filter(end => topic_of(end.matter) == topic)
  ends = alike.filter(end => takes(exhibit, end, act))
  if ends.is_empty() {
    why = if alike.is_empty() {
      "No such {matter.name} is open"
    } else {
      "Already found not satisfied"
    }

    return @left_out.push((exhibit.mark, why))
  }

  for end in ends { @settled.push((exhibit.id, end)) }

  // Two conditions may hold one page, and it can be struck only once.
  if act == :struck {
    pages = Pages.matching(exhibit.page_count, page => ends.any(end => end.pages.has(page)))
    return @drafts.push(Draft { id: exhibit.id, mark: exhibit.mark, act, pages })
  }

  for end in ends {
    @drafts.push(Draft {
      id: exhibit.id,
      mark: exhibit.mark,
      act: turned_to(end.matter, act),
      pages: end.pages,
    })
  }
}

// The same answer or finding, about this matter.
fn turned_to(matter: Matter, act: Act) -> Act {
  match (matter, act) {
    (:objection(position, _, _), :answered(_, answer)) => :answered(position, answer)
    (:condition(position, _), :found(_, finding)) => :found(position, finding)
    else => act
  }
}

// Open objections or conditions that are alike. `matter` is the first of them.
pub data Card { matter: Matter, members: List<(Exhibit, LooseEnd)> }

pub fn Card.can_take(self, act: Act) -> Bool {
  @members.any(((exhibit, end)) => takes(exhibit, end, act))
}

pub fn cards_of(group: [Exhibit]) -> List<Card> {
  var cards = Map<Topic, Card>()
  for exhibit in group {
    for end in loose_ends_of(exhibit) {
      topic = topic_of(end.matter) else continue
      cards.get_or_insert(topic, Card { matter: end.matter, members: [] }).members
        .push((exhibit, end))
    }
  }

  cards.values()
}

fn takes(exhibit: Exhibit, end: LooseEnd, act: Act) -> Bool {
  exhibit.accepts(turned_to(end.matter, act), end.pages)
}

// What matters that are alike have in common.
type Topic = objection(by: Side, grounds: List<Text>) | condition(terms: Text)

// Grounds are written in the order that they were ticked, which means nothing.
fn topic_of(matter: Matter) -> Topic? {
  match matter {
    :objection(_, by, grounds) =>
      :objection(by, grounds.split_text(", ").list().map(ground => Text(ground)).sorted())
    :condition(_, terms) => :condition(terms)
    else => none
  }
}

fn why_not_reached(tap: Tap, exhibit: Exhibit) -> Text {
  standings = List.filled_by(exhibit.page_count, index => exhibit.standing(index + 1))
  match tap {
    :identify => "Just identified"
    :strike => "Not in evidence"
    _ if standings.all(each => each.is_in_evidence()) => "Already in evidence"
    _ if standings.all(each => each == :excluded) => "Already excluded"
    :offer if standings.any(each => each.awaits_ruling()) => "Already offered"
    :offer => "No identified page is waiting to be offered"
    _ if standings.has(:reserved) => "Its ruling is reserved"
    else => "No page is on offer"
  }
}
