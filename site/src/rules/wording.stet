// The record in words.
import ./corrections { Change }
import ./entry { Act, Answer, Finding, original }
import ./exhibit { Exhibit, Listing, Mark }
import ./proceedings { Step }
import ./trial { Caption }

// `mark` is the one that the exhibit had at the time.
pub fn of_act(act: Act, exhibit: Exhibit, mark: Mark, caption: Caption) -> Text {
  match act {
    :identified => "Identified"
    :offered(by) => "Offered by {caption.name_of(by)}"
    :withdrawn => "Withdrawn"
    :objected(by, grounds) => with_detail("Objection by {caption.name_of(by)}", grounds)
    :answered(objection, answer) => with_detail(of_answer(answer), subject_at(exhibit, objection))
    :admitted(none) => "Admitted"
    :admitted(some(terms)) => with_detail("Admitted on condition", terms)
    :found(condition, finding) => with_detail(of_finding(finding), subject_at(exhibit, condition))
    :excluded => "Excluded"
    :reserved => "Ruling reserved"
    :struck => "Struck"
    :tendered(version) => "Redacted copy {mark.of_version(version)} tendered"
    :substituted(version) if version == original => "Original restored"
    :substituted(version) => "Replaced by {mark.of_version(version)}"
    :copy_refused(version) => "Redacted copy {mark.of_version(version)} refused"
  }
}

pub fn of_step(step: Step, caption: Caption) -> Text {
  match step {
    :called(witness, by) => "{witness} called by {caption.name_of(by)}"
    :stepped_down(witness) => "{witness} stepped down"
    :rested(side) => "{caption.name_of(side)} rested"
    :reopened(side) => "{caption.name_of(side)} reopened its case"
  }
}

pub fn of_change(change: Change) -> Text {
  match change {
    :voided(line) => "Entry {line} voided"
    :amended(_, was, now) => "Corrected {differences(was, now).join("; ")}"
    :limited(line, some(words)) => "Entry {line} limited: {words}"
    :limited(line, none) => "Limit on entry {line} removed"
  }
}

fn differences(was: Listing, now: Listing) -> List<Text> {
  details: List<(Text, Text, Text)> = [
    ("mark", was.mark.text(), now.mark.text()),
    ("description", "“{was.title}”", "“{now.title}”"),
    ("page count", "{was.page_count}", "{now.page_count}"),
  ]
  details.filter_map(((name, from, to)) => if from == to {
    none
  } else {
    "{name} from {from} to {to}"
  })
}

fn of_answer(answer: Answer) -> Text { "Objection {answer.name.replace("_", " ")}" }

table of_finding(finding: Finding) -> Str {
  :satisfied   => "Condition satisfied"
  :unsatisfied => "Condition not satisfied"
  :lifted      => "Condition lifted"
}

// The grounds of the objection, or the terms of the condition, at this position.
fn subject_at(exhibit: Exhibit, position: Int) -> Text {
  raised = exhibit.history.get(position) else return ""
  if raised.act is :objected(_, subject) | :admitted(some(subject)) { subject } else { "" }
}

fn with_detail(heading: Str, detail: Str) -> Text {
  if detail.is_empty() { heading } else { "{heading}: {detail}" }
}
