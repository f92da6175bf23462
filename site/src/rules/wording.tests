import ./helpers { exhibit_with }

test "an answer says what it answers, and a criminal trial has a prosecution" {
  exhibit = exhibit_with([
    (:objected(:plaintiff, "Hearsay"), "1"), (:admitted("A custodian"), "1"),
    (:answered(0, :overruled), "1"), (:found(1, :unsatisfied), "1"), (:copy_refused(2), "1"),
    (:substituted(0), "1"),
  ])
  caption = Caption { title: "State v. Bell", is_criminal: true }
  expect exhibit.history.map(entry => of_act(entry.act, exhibit, exhibit.mark, caption)) == [
    "Objection by Prosecution: Hearsay",
    "Admitted on condition: A custodian",
    "Objection overruled: Hearsay",
    "Condition not satisfied: A custodian",
    "Redacted copy P-1-R2 refused",
    "Original restored",
  ]
}
