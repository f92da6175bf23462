import time
import ./entry { Act, Entry }
import ./pages { Pages }

pub fn noon() -> Moment {
  time.parse("2027-01-08T12:00:00Z") else panic("that's a time")
}

pub fn pp(text: Str) -> Pages { Pages.parse(text, 99) else panic("those aren't pages") }

pub fn history_of(steps: [(Act, Str)]) -> List<Entry> {
  steps.map(((act, pages)) => Entry { number: 0, at: noon(), witness: none, act, pages: pp(pages) })
}
