import json
import ./entry { Act, Entry }
import ./helpers { exhibit_with, mark, noon }
import ./trial { Trial }

// Whether a file that has these parts is opened as a trial.
fn opens(exhibits: List<Exhibit>, steps: List<Proceeding>, last_number: Int) -> Bool {
  text = `{"caption":{"title":"Ames v. Bell"},"last_id":2,"exhibits":`
    + json.encode(exhibits)
    + `,"proceedings":`
    + json.encode(steps)
    + `,"last_number":`
    + "{last_number}"
    + `}`
  json.try_decode<Trial>(text) is not none
}

fn shown_in(id: Int, numbers: [Int]) -> Exhibit {
  once = exhibit_with([(:identified, "1")])
  history = numbers.map(number => Entry { ..once.history[0], number })
  Exhibit { ..once, id, mark: mark(:plaintiff, "{id}"), history }
}

fn opens_numbered(first: [Int], second: [Int], calls: [Int], last_number: Int) -> Bool {
  steps =
    calls.map(number => Proceeding { number, at: noon(), step: :called("No. {number}", :defense) })
  opens([shown_in(1, first), shown_in(2, second)], steps, last_number)
}

test opens_numbered {
  [], [], [], 0             => true
  [1, 4], [2, 5], [3, 6], 6 => true

  // The count is wrong, or a line has been taken out.
  [1, 4], [2, 5], [3, 6], 5 => false
  [1, 4], [2, 5], [3, 6], 7 => false
  [1], [2, 5], [3, 6], 6    => false
  [], [], [], -1            => false

  // A number is outside the run.
  [0, 4], [2, 5], [3, 6], 6 => false
  [1, 7], [2, 5], [3, 6], 6 => false
  [1, 4], [2, 5], [0, 6], 6 => false
  [1, 4], [2, 5], [3, 7], 6 => false

  // A number is used twice.
  [1, 1], [2, 5], [3, 6], 6 => false
  [1, 5], [2, 5], [3, 6], 6 => false
  [1, 6], [2, 5], [3, 6], 6 => false
  [1, 4], [2, 5], [3, 3], 6 => false

  // Two lines have changed places.
  [4, 1], [2, 5], [3, 6], 6 => false
  [1, 4], [2, 5], [6, 3], 6 => false
}
