// What the clerk has put right. Each correction is a line of the minutes, and can't be voided.
import json { Json }

pub type Change = voided(line: Int)

pub data Correction { number: Int, at: Moment, change: Change }
pub Correction is Json
