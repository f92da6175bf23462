// What happens in court apart from the exhibits: who's on the stand, and who has rested.
import json { Json }
import ./entry { Side }

pub type Step =
  | called(witness: Text, by: Side)
  | stepped_down(witness: Text)
  | rested(Side)
  | reopened(Side)

pub data Proceeding { number: Int, at: Moment, step: Step, is_void: Bool = false }
pub Proceeding is Json

pub fn witness_on_stand(proceedings: [Proceeding]) -> Text? {
  latest = try proceedings.last_where(each => not each.is_void and each.step is not :reopened(_))
  if latest.step is :called(witness, _) { witness } else { none }
}

pub fn has_rested(proceedings: [Proceeding], side: Side) -> Bool {
  latest = proceedings.last_where(
    each => not each.is_void and (each.step == :rested(side) or each.step == :reopened(side))
  )
  latest?.step == :rested(side)
}

pub fn can_follow(proceedings: [Proceeding], step: Step) -> Bool {
  match step {
    :called(witness, _) => not witness.is_blank() and witness_on_stand(proceedings) != witness
    :stepped_down(witness) => witness_on_stand(proceedings) == witness
    :rested(side) => not has_rested(proceedings, side)
    :reopened(side) => has_rested(proceedings, side)
  }
}
