// Where a page stands. That's never stored: it's worked out from the exhibit's history each time.
import ./entry { Act, Entry, Finding, original }
import ./law { are_conditions_satisfied, is_admitted_and_not_struck, is_last_ordered, is_satisfied }

// A page in evidence is `conditional` while a condition holds it, and otherwise `admitted`.
pub table Standing | label: Str {
  unused           | "Not shown"
  identified       | "Identified"
  offered          | "Offered"
  reserved         | "Reserved"
  conditional      | "Conditional"
  admitted         | "Admitted"
  withdrawn        | "Withdrawn"
  excluded         | "Excluded"
  struck           | "Struck"
}

pub fn Standing.awaits_ruling(self) -> Bool { self is :offered | :reserved }

pub fn Standing.is_in_evidence(self) -> Bool { self is :admitted | :conditional }

// Where a page stands, leaving conditions aside.
type Stage = unused | identified | offered | reserved | in_evidence | withdrawn | excluded | struck

// An objection moves nothing, and nor does its answer. "Overruled" isn't "admitted".
table next_stage(stage: Stage, act: Act) -> Stage {
  _            | :admitted(_) => :in_evidence
  _            | :struck      => :struck
  _            | :excluded    => :excluded
  :in_evidence | _            => :in_evidence
  _            | :offered(_)  => :offered
  _            | :reserved    => :reserved
  _            | :withdrawn   => :withdrawn
  :unused      | :identified  => :identified
  _            | _            => stage
}

pub fn standing_of(history: [Entry], page: Int) -> Standing {
  claim (result == :identified) == law.is_only_identified(history, page)
  claim (result == :offered) == law.is_on_offer(history, page)
  claim (result == :reserved) == law.is_reserved(history, page)
  claim (result is :admitted | :conditional) == is_admitted_and_not_struck(history, page)
  claim if result is :admitted | :conditional {
    (result == :admitted) == are_conditions_satisfied(history, page)
  }

  match stage_of(history, page) {
    :unused => :unused
    :identified => :identified
    :offered => :offered
    :reserved => :reserved
    :in_evidence => if is_held(history, page) { :conditional } else { :admitted }
    :withdrawn => :withdrawn
    :excluded => :excluded
    :struck => :struck
  }
}

fn stage_of(history: [Entry], page: Int) -> Stage {
  claim (result == :identified) == law.is_only_identified(history, page)
  claim (result == :offered) == law.is_on_offer(history, page)
  claim (result == :reserved) == law.is_reserved(history, page)
  claim (result == :in_evidence) == is_admitted_and_not_struck(history, page)

  var stage = Stage.unused
  for at, entry in history {
    invariant (stage is :unused | :identified)
      == every seen in 0..at { not law.moves(history[seen], page) }

    if entry.covers(page) { stage = next_stage(stage, entry.act) }
  }

  stage
}

// A condition holds its pages until the judge speaks to it, even if they're admitted again.
fn is_held(history: [Entry], page: Int) -> Bool {
  claim result == not are_conditions_satisfied(history, page)

  for position, entry in history {
    if entry.covers(page)
        and entry.act is :admitted(some(_))
        and not is_cleared(history, position, page) {
      return true
    }
  }

  false
}

pub fn is_cleared(history: [Entry], condition: Int, page: Int) -> Bool {
  claim result == is_satisfied(history, condition, page)

  latest_finding(history, condition, page) is some(:satisfied | :lifted)
}

pub fn latest_finding(history: [Entry], condition: Int, page: Int) -> Finding? {
  for entry in reverse history {
    if entry.act is :found(about, finding) and about == condition and entry.covers(page) {
      return finding
    }
  }

  none
}

// The version that the judge last ordered. Tendering a copy doesn't put it in the original's place.
pub fn current_version(history: [Entry]) -> Int {
  claim is_last_ordered(history, result)

  for entry in reverse history {
    if not entry.is_void and entry.act is :substituted(version) { return version }
  }

  original
}
