// What one entry would record for a group of exhibits, which the clerk reads before confirming it.
import ./entry { Act, Side }
import ./exhibit { Draft, Exhibit, Mark }
import ./pages { Pages }
import ./selection { select }
import ./taps { Tap, reach, ruled_against }
import ./trial { Refusal, Trial }
import ./wording

// `words` are an objection's grounds, or a condition's terms.
pub type Motion = tap(tap: Tap, is_whole: Bool, by: Side, words: Text)

// `barred` has the pages that an admission leaves out, since they stand ruled against.
pub data ReadBack {
  typed: Text,
  motion: Motion,
  said: Text = "",
  drafts: List<Draft> = [],
  left_out: List<(Mark, Text)> = [],
  barred: List<(Mark, Pages)> = [],
}

pub data Cover { pages: Pages, barred: Pages }

// With `is_whole`, it's as if every page were chosen.
pub fn cover_of(tap: Tap, exhibit: Exhibit, is_whole: Bool, witness: Text?) -> Cover {
  chosen = if is_whole { Pages.all(exhibit.page_count) } else { Pages.empty() }
  reached = reach(tap, exhibit, chosen, witness)
  if tap is not :admit | :condition { return Cover { pages: reached, barred: Pages.empty() } }
  barred = ruled_against(exhibit, reached)
  pages = Pages.matching(exhibit.page_count, page => reached.has(page) and not barred.has(page))
  Cover { pages, barred }
}

pub fn read_back(trial: Trial, typed: Str, motion: Motion) -> ReadBack {
  listed = trial.in_order()
  ids = select(typed, listed).ids
  var found = ReadBack { typed, motion }
  for exhibit in listed {
    if not ids.has(exhibit.id) { continue }
    match motion {
      :tap(tap, is_whole, by, words) => found.add_tap(
        exhibit,
        tap,
        act_of(tap, by, words),
        cover_of(tap, exhibit, is_whole, trial.witness()),
      )
    }
  }

  if found.drafts.first() is some(first) and trial.exhibit(first.id) is some(exhibit) {
    found.said = wording.of_act(first.act, exhibit, exhibit.mark, trial.caption)
  }

  found
}

// Records what was read back, unless the same request would now cover anything else.
pub fn confirm(edit trial: Trial, seen: ReadBack, at: Moment) {
  newest = read_back(trial, seen.typed, seen.motion)
  if newest.drafts != seen.drafts { fail Refusal.cover_changed }
  trial.record_group(seen.drafts, at)
}

fn ReadBack.add_tap(edit self, exhibit: Exhibit, tap: Tap, act: Act, cover: Cover) {
  if not cover.barred.is_empty() { @barred.push((exhibit.mark, cover.barred)) }
  if not cover.pages.is_empty() {
    @drafts.push(Draft { id: exhibit.id, mark: exhibit.mark, act, pages: cover.pages })
  } else if not cover.barred.is_empty() {
    @left_out.push((exhibit.mark, "All that this would admit was ruled against"))
  } else {
    @left_out.push((exhibit.mark, why_not_reached(tap, exhibit)))
  }
}

table act_of(tap: Tap, by: Side, words: Str) -> Act {
  :identify  | _ | _ => :identified
  :offer     | _ | _ => :offered(by)
  :object    | _ | _ => :objected(by, words)
  :withdraw  | _ | _ => :withdrawn
  :admit     | _ | _ => :admitted(none)
  :condition | _ | _ => :admitted(words)
  :reserve   | _ | _ => :reserved
  :exclude   | _ | _ => :excluded
  :strike    | _ | _ => :struck
}

fn why_not_reached(tap: Tap, exhibit: Exhibit) -> Text {
  standings = List.filled_by(exhibit.page_count, index => exhibit.standing(index + 1))
  match tap {
    :identify => "Just identified"
    :strike => "Not in evidence"
    _ if standings.all(each => each.is_in_evidence()) => "Already in evidence"
    _ if standings.all(each => each == :excluded) => "Already excluded"
    :offer if standings.any(each => each.awaits_ruling()) => "Already offered"
    :offer => "No identified page is waiting to be offered"
    _ if standings.has(:reserved) => "Its ruling is reserved"
    else => "No page is on offer"
  }
}
