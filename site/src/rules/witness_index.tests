import ./helpers { noon, pp, small_trial }

test "a call that's voided counts for nothing, but the entries made under it keep their heading" {
  var trial = small_trial()
  trial.proceed(:called("Ada", :plaintiff), noon())
  trial.proceed(:called("Bo", :defense), noon())
  trial.record(1, :identified, pp("1"), noon())
  trial.void(2, noon())
  expect trial.witness() == "Ada"
  expect witnesses(trial) == ["Ada", "Bo"] and called_by(trial, "Bo") == []
  trial.void(3, noon())
  expect witnesses(trial) == ["Ada"]
}
