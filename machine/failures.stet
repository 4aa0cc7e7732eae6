// The ways that building or running a program can fail.

// Something that's wrong with the program itself. Each Text is a variable's name, or an
// observation's label.
pub type Mistake =
  | negative_weight(Text)
  | no_weight(Text)
  | foreign_variable(Text)
  | unset_variable(Text)
  | run_inside_block
  | observation_in_try(Text)

Mistake is Shown {
  fn text(self) -> Text {
    match self {
      :negative_weight(name) => "an option for \"{name}\" has a negative weight"
      :no_weight(name) => "no option for \"{name}\" has any weight"
      :foreign_variable(name) => "\"{name}\" is a variable of another program"
      :unset_variable(name) => "\"{name}\" is read outside the block that made it"
      :run_inside_block => "only a whole program can be run, and this is a block of one"
      :observation_in_try(label) =>
        "\"{label}\" is observed in a cull's try, but a rejected try is no evidence"
    }
  }
}

// A run that ended without odds, and what it was doing then, such as `choosing "scales"`.
pub data Stopped { reason: Reason, activity: Text }

pub type Reason =
  | impossible
  | value_overflow
  | division_by_zero
  // This has the limit, in bits.
  | chance_overflow(Int)
  // This has the number of states that were needed, and then the limit.
  | too_many_states(Int, Int)
  // This has the limit.
  | too_many_passes(Int)

Stopped is Shown {
  fn text(self) -> Text { "the run stopped while {@activity}: {explanation(@reason)}" }
}

fn explanation(reason: Reason) -> Text {
  match reason {
    :impossible => "the observations can't all be true"
    :value_overflow => "a value overflowed 64 bits"
    :division_by_zero => "a value was divided by zero"
    :chance_overflow(limit) =>
      "the chances' denominator overflowed max_bits, which is {limit.with_commas()}"
    :too_many_states(needed, limit) =>
      "it needs {needed.with_commas()} states at once, and max_states is {limit.with_commas()}"
    :too_many_passes(limit) => "it may never end, and max_passes is {limit.with_commas()}"
  }
}
