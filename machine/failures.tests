fn told(reason: Reason) -> Text { "{Stopped { reason, activity: "working" }}" }

test told {
  :value_overflow        => "the run stopped while working: a value overflowed 64 bits"
  :division_by_zero      => "the run stopped while working: a value was divided by zero"
  :too_many_passes(1000) => "the run stopped while working: it may never end, and max_passes is 1,000"
}

test "a mistake names its variable" {
  expect "{Mistake.negative_weight("red")}" == `an option for "red" has a negative weight`
  expect "{Mistake.no_weight("red")}" == `no option for "red" has any weight`
  expect "{Mistake.foreign_variable("red")}" == `"red" is a variable of another program`
  expect "{Mistake.unset_variable("red")}" == `"red" is read outside the block that made it`
}

test "running a block is explained" {
  expect "{Mistake.run_inside_block}"
    == "only a whole program can be run, and this is a block of one"
}

test "an observation in a try is explained by its label" {
  expect "{Mistake.observation_in_try("it swims")}"
    == `"it swims" is observed in a cull's try, but a rejected try is no evidence`
}
