// What the clerk has in front of them. None of this is part of the record, and none of it is saved.
import ./court

var opened_id: Int? = none

// Until the clerk picks an exhibit, it's the one that was last spoken of.
pub live exhibit = court.exhibits.max_by(
  each => (each.id == @opened_id, each.history.last()?.number else 0, -each.id)
)

pub fn open(id: Int) { @opened_id = id }
