import time
import ./entry { Act, Entry }
import ./exhibit { Exhibit, Mark, Number, Party }
import ./pages { Pages }

pub fn noon() -> Moment {
  time.parse("2027-01-08T12:00:00Z") else panic("that's a time")
}

pub fn pp(text: Str) -> Pages { Pages.parse(text, 99) else panic("those aren't pages") }

pub fn history_of(steps: [(Act, Str)]) -> List<Entry> {
  steps.map(((act, pages)) => Entry { number: 0, at: noon(), witness: none, act, pages: pp(pages) })
}

pub fn mark(party: Party, number: Str) -> Mark {
  Mark { party, number: Number.of(number) else panic("that isn't a number") }
}

// P-1, which has six pages.
pub fn exhibit_with(steps: [(Act, Str)]) -> Exhibit {
  Exhibit {
    id: 1,
    mark: mark(:plaintiff, "1"),
    title: "Letter",
    page_count: 6,
    history: history_of(steps),
  }
}
