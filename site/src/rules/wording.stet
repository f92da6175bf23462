// The record in words.
import ./corrections { Change }
import ./entry { Act, Answer, Finding, original }
import ./exhibit { Exhibit, Listing, Mark }
import ./loose_ends { LooseEnd }
import ./pages { Pages }
import ./proceedings { Step }
import ./standing { latest_finding }
import ./trial { Caption }

// `mark` is the one that the exhibit had at the time.
pub fn of_act(act: Act, exhibit: Exhibit, mark: Mark, caption: Caption) -> Text {
  match act {
    :identified => "Identified"
    :offered(by) => "Offered by {caption.name_of(by)}"
    :withdrawn => "Withdrawn"
    :objected(by, grounds) => with_detail("Objection by {caption.name_of(by)}", grounds)
    :answered(objection, answer) => with_detail(of_answer(answer), subject_at(exhibit, objection))
    :admitted(none) => "Admitted"
    :admitted(some(terms)) => with_detail("Admitted on condition", terms)
    :found(condition, finding) => with_detail(of_finding(finding), subject_at(exhibit, condition))
    :excluded => "Excluded"
    :reserved => "Ruling reserved"
    :struck => "Struck"
    :tendered(version) => "Redacted copy {mark.of_version(version)} tendered"
    :substituted(version) if version == original => "Original restored"
    :substituted(version) => "Replaced by {mark.of_version(version)}"
    :copy_refused(version) => "Redacted copy {mark.of_version(version)} refused"
  }
}

pub fn of_step(step: Step, caption: Caption) -> Text {
  match step {
    :called(witness, by) => "{witness} called by {caption.name_of(by)}"
    :stepped_down(witness) => "{witness} stepped down"
    :rested(side) => "{caption.name_of(side)} rested"
    :reopened(side) => "{caption.name_of(side)} reopened its case"
  }
}

pub fn of_change(change: Change) -> Text {
  match change {
    :voided(line) => "Entry {line} voided"
    :amended(_, was, now) => "Corrected {differences(was, now).join("; ")}"
    :limited(line, some(words)) => "Entry {line} limited: {words}"
    :limited(line, none) => "Limit on entry {line} removed"
  }
}

fn differences(was: Listing, now: Listing) -> List<Text> {
  details: List<(Text, Text, Text)> = [
    ("mark", was.mark.text(), now.mark.text()),
    ("description", "“{was.title}”", "“{now.title}”"),
    ("page count", "{was.page_count}", "{now.page_count}"),
  ]
  details.filter_map(((name, from, to)) => if from == to {
    none
  } else {
    "{name} from {from} to {to}"
  })
}

pub fn of_loose_end(end: LooseEnd, exhibit: Exhibit, caption: Caption) -> Text {
  match end.matter {
    :objection(_, by, grounds) => of_act(:objected(by, grounds), exhibit, exhibit.mark, caption)
    :condition(position, terms) => "{state_of_condition(position, end.pages, exhibit)}: {terms}"
    :pending_copy(version) => "Redacted copy {exhibit.mark.of_version(version)} awaits an order"
    :sustained_but_admitted => "Objection sustained, but still in evidence"
    :no_ruling => "Offered, with no ruling on the offer"
    :reserved => "Ruling reserved"
    :never_offered => "Identified, but never offered"
  }
}

// One heading for loose ends that are alike, each of which comes with its exhibit.
pub fn of_alike(ends: [(Exhibit, LooseEnd)], caption: Caption) -> Text {
  headings = ends.map(((exhibit, end)) => of_loose_end(end, exhibit, caption))
  if Set.of(headings).size > 1 and ends[0].1.matter is :condition(_, terms) {
    return "Condition failed for some pages, and still open for the rest: {terms}"
  }

  headings.first() else ""
}

fn state_of_condition(position: Int, held: Pages, exhibit: Exhibit) -> Text {
  failed = Pages.matching(
    exhibit.page_count,
    page => held.has(page) and latest_finding(exhibit.history, position, page) == :unsatisfied,
  )
  if failed.is_empty() { return "Condition still open" }
  if failed == held { return "Condition failed, but nothing was struck" }
  "Condition failed for {failed.cite()}, and still open for the rest"
}

fn of_answer(answer: Answer) -> Text { "Objection {answer.name.replace("_", " ")}" }

table of_finding(finding: Finding) -> Str {
  :satisfied   => "Condition satisfied"
  :unsatisfied => "Condition not satisfied"
  :lifted      => "Condition lifted"
}

// The grounds of the objection, or the terms of the condition, at this position.
fn subject_at(exhibit: Exhibit, position: Int) -> Text {
  raised = exhibit.history.get(position) else return ""
  if raised.act is :objected(_, subject) | :admitted(some(subject)) { subject } else { "" }
}

fn with_detail(heading: Str, detail: Str) -> Text {
  if detail.is_empty() { heading } else { "{heading}: {detail}" }
}
