import json
import ./corrections { Correction }
import ./entry { Act, Entry, Group }
import ./helpers { exhibit_with, mark, noon }
import ./trial { Trial }

// Whether a file that has these parts is opened as a trial.
fn opens(
  exhibits: List<Exhibit>,
  steps: List<Proceeding>,
  last_number: Int,
  corrections: List<Correction> = [],
) -> Bool {
  text = `{"caption":{"title":"Ames v. Bell"},"last_id":2,"exhibits":`
    + json.encode(exhibits)
    + `,"proceedings":`
    + json.encode(steps)
    + `,"corrections":`
    + json.encode(corrections)
    + `,"last_number":`
    + "{last_number}"
    + `}`
  json.try_decode<Trial>(text) is not none
}

fn shown_in(id: Int, numbers: [Int]) -> Exhibit {
  once = exhibit_with([(:identified, "1")])
  history = numbers.map(number => Entry { ..once.history[0], number })
  Exhibit { ..once, id, mark: mark(:plaintiff, "{id}"), history }
}

fn opens_numbered(first: [Int], second: [Int], calls: [Int], last_number: Int) -> Bool {
  steps =
    calls.map(number => Proceeding { number, at: noon(), step: :called("No. {number}", :defense) })
  opens([shown_in(1, first), shown_in(2, second)], steps, last_number)
}

test opens_numbered {
  [], [], [], 0             => true
  [1, 4], [2, 5], [3, 6], 6 => true

  // The count is wrong, or a line has been taken out.
  [1, 4], [2, 5], [3, 6], 5 => false
  [1, 4], [2, 5], [3, 6], 7 => false
  [1], [2, 5], [3, 6], 6    => false
  [], [], [], -1            => false

  // A number is outside the run.
  [0, 4], [2, 5], [3, 6], 6 => false
  [1, 7], [2, 5], [3, 6], 6 => false
  [1, 4], [2, 5], [0, 6], 6 => false
  [1, 4], [2, 5], [3, 7], 6 => false

  // A number is used twice.
  [1, 1], [2, 5], [3, 6], 6 => false
  [1, 5], [2, 5], [3, 6], 6 => false
  [1, 6], [2, 5], [3, 6], 6 => false
  [1, 4], [2, 5], [3, 3], 6 => false

  // Two lines have changed places.
  [4, 1], [2, 5], [3, 6], 6 => false
  [1, 4], [2, 5], [6, 3], 6 => false
}

// Line 1 is an entry, and line 2 is a call.
fn opens_corrected(numbers: [Int], last_number: Int) -> Bool {
  call = Proceeding { number: 2, at: noon(), step: :called("Ada", :defense) }
  corrections = numbers.map(number => Correction { number, at: noon(), change: :voided(1) })
  opens([shown_in(1, [1])], [call], last_number, corrections: corrections)
}

test opens_corrected {
  [3, 4], 4 => true
  [3], 4    => false
  [3, 4], 2 => false
  [0, 4], 4 => false
  [3, 5], 4 => false
  [1, 4], 4 => false
  [2, 4], 4 => false
  [3, 3], 4 => false
  [4, 3], 4 => false
}

fn opens_in_group(first: Int, last: Int) -> Bool {
  var exhibit = shown_in(1, [1, 2, 3])
  exhibit.history[1].group = Group { first, last }
  opens([exhibit], [], 3)
}

test opens_in_group {
  1, 2 => true
  2, 3 => true
  0, 1 => false
  3, 4 => false
}

fn opens_with(steps: [(Act, Str)], void: [Int] = []) -> Bool {
  var exhibit = exhibit_with(steps, void: void)
  for position in 0..steps.size { exhibit.history[position].number = position + 1 }
  opens([exhibit], [], steps.size)
}

fn opens_on_one_page(acts: [Act], void: [Int]) -> Bool {
  opens_with(acts.map(act => (act, "1")), void: void)
}

test "an entry names some of its exhibit's pages, or else once did and is void" {
  expect opens_with([(:identified, "6")]) and opens_with([(:identified, "7")], void: [0])
  expect not opens_with([(:identified, each("", "7"))])
}

test "a page in evidence can only have been struck" {
  (admission, act) =
    (Act.admitted(none), each(Act.offered(:defense), :withdrawn, :reserved, :excluded))
  expect not opens_with([(admission, "1-3"), (:struck, "3"), (act, "2-4")])
  expect opens_with([(admission, "1-3"), (:struck, "3"), (act, "3-4")])
  expect not opens_with([(admission, "1-3"), (:struck, "3-4")])

  // The clerk may have voided the admission or the strike afterward.
  expect opens_on_one_page([admission, :struck, act], [each(0, 1)])
}

test "an answer needs an earlier objection to its pages, which nothing else has answered" {
  (objection, answer) = (Act.objected(:defense, ""), Act.answered(0, :sustained))
  expect opens_on_one_page([objection, answer, answer], [1])
  expect opens_on_one_page([objection, answer], [0, 1])
  expect not opens_on_one_page([objection, answer, answer], [])
  expect not opens_on_one_page([objection, answer], [0])
  expect not opens_on_one_page(
    [:identified, :answered(each(-1, 0, 1, 2, 3), :sustained), objection],
    [],
  )
  expect not opens_with([(objection, "1"), (answer, "2")])
}

test "a finding needs an earlier condition" {
  (condition, finding) = (Act.admitted("a custodian"), Act.found(0, :satisfied))
  expect opens_on_one_page([condition, finding, :found(0, :unsatisfied)], [])
  expect not opens_on_one_page([condition, finding], [0])
  expect not opens_on_one_page(
    [:admitted(none), :found(each(-1, 0, 1, 2, 3), :lifted), condition],
    [],
  )
}

test opens_on_one_page {
  [:tendered(1), :tendered(2), :substituted(2), :copy_refused(1), :substituted(0)], [] => true
  [:tendered(1), :substituted(1), :substituted(0)], [0, 1] => true
  [:tendered(1), :copy_refused(1), :substituted(1)], [1]   => true
  [:tendered(1), :tendered(1), :tendered(2)], [0, 1]       => true

  // An order has no copy, or is the second on its copy.
  [:tendered(1), :substituted(7)], []                      => false
  [:tendered(1), :copy_refused(7)], []                     => false
  [:tendered(1), :substituted(0)], []                      => false
  [:tendered(1), :substituted(1)], [0]                     => false
  [:substituted(1), :tendered(1)], []                      => false
  [:tendered(1), :copy_refused(1), :substituted(1)], []    => false

  // A copy is out of turn.
  [:tendered(0)], []                                       => false
  [:tendered(7), :substituted(7)], []                      => false
  [:tendered(1), :tendered(1)], []                         => false
}
