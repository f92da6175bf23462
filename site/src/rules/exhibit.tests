import ./helpers { exhibit_with, mark, pp }

test "marks sort as a clerk would file them" {
  numbers = ["AA", "10", "2.10", "B", "2A", "2.9", "2"]
  expect numbers.sorted_by(number => mark(:defense, number).sort_key())
    == ["2", "2.9", "2.10", "2A", "10", "B", "AA"]
  expect mark(:plaintiff, "9").sort_key() < mark(:defense, "1").sort_key()
}

test "only a mark that's all digits has a whole number" {
  expect mark(:joint, each("7", "007")).whole_number() == 7
  expect mark(:joint, each("7A", "7.1", "7.", "A", "1E3", "0X1F")).whole_number() is none
}

test "only pages in evidence can be struck, and they can't be offered, withdrawn or excluded" {
  exhibit = exhibit_with([(:admitted(none), "1-2")])
  expect exhibit.accepts(:struck, pp("2"))
  expect not exhibit.accepts(:struck, pp("2-3"))
  expect not exhibit.accepts(each(Act.offered(:defense), :withdrawn, :excluded, :reserved), pp("2"))
}

test "an entry names at least one page, and none that the exhibit lacks" {
  expect exhibit_with([]).accepts(:admitted(none), pp("6"))
  expect not exhibit_with([]).accepts(:admitted(none), pp(each("", "6-7")))
}

test "an objection is answered once" {
  objection = (Act.objected(:defense, "Hearsay"), "1")
  expect exhibit_with([objection]).accepts(:answered(0, :overruled), pp("1"))
  expect not exhibit_with([objection, (:answered(0, :sustained), "1")])
    .accepts(:answered(0, :overruled), pp("1"))
  expect not exhibit_with([(:identified, "1")])
    .accepts(:answered(each(-1, 0, 1), :overruled), pp("1"))
}

test "an answer is about just the pages that were objected to" {
  objected = exhibit_with([(:objected(:defense, "Hearsay"), "2-3")])
  expect ["2", "2-3", "1-3"].filter(pages => objected.accepts(:answered(0, :sustained), pp(pages)))
    == ["2-3"]
}

test "a finding needs a condition, and the judge may change it" {
  exhibit = exhibit_with([
    (:admitted(none), "1"), (:admitted("a custodian"), "2"), (:found(1, :satisfied), "2"),
  ])
  expect exhibit.accepts(:found(1, :unsatisfied), pp("2"))
  expect not exhibit.accepts(:found(each(0, 1), :satisfied), pp("2"))
}

test "a finding keeps to its condition's pages, and changes at least one" {
  exhibit = exhibit_with([(:admitted("a custodian"), "2-3"), (:found(0, :satisfied), "2")])
  expect ["2", "3", "2-3", "3-4"].filter(pages => exhibit.accepts(:found(0, :satisfied), pp(pages)))
    == ["3", "2-3"]
}

test "a copy is tendered before it's substituted, and a replaced one doesn't come back" {
  expect not exhibit_with([]).accepts(:substituted(each(0, 1)), pp("1"))
  exhibit = exhibit_with([
    (:tendered(1), "2"), (:substituted(1), "2"), (:tendered(2), "2-3"), (:substituted(2), "2-3"),
    (:tendered(3), "4"),
  ])
  expect exhibit.current_mark() == "P-1-R2" and exhibit.blacked_out() == pp("2-3")
  expect [0, 1, 2, 3, 4].filter(version => exhibit.accepts(:substituted(version), pp("1")))
    == [0, 3]
  expect exhibit.next_version() == 4
}

test "a void offer isn't the last one" {
  offers: List<(Act, Str)> = [(:offered(:plaintiff), "1"), (:offered(:defense), "2")]
  expect exhibit_with(offers).last_offered_by() == :defense
  expect exhibit_with(offers, void: [1]).last_offered_by() == :plaintiff
}
