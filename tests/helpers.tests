import odds { Odds, Places, Program, Variable }

// Lists each outcome's values and its chance, as in "[0, 1]=3/4 [1, 1]=1/4".
pub fn shown(found: Odds) -> Text {
  found.outcomes.map(outcome => "{outcome.values}={outcome.chance}").join(" ")
}

// The same with percentages, as in "[0, 1]=75.0% [1, 1]=25.0%".
pub fn shown_rounded(found: Odds, places: Places) -> Text {
  found.percentages(places).map(outcome => "{outcome.values}={outcome.percentage}").join(" ")
}

// Each of these runs its block once in every state, apart from the loop that makes no pass.
pub type BlockKind = when | first_side | second_side | repeat | loop_with_no_pass | cull

pub fn add_block<E>(edit plan: Program, kind: BlockKind, body: fn(edit Program) fails E) {
  match kind {
    :when => plan.when(1, body)
    :first_side => plan.when_else(1, body, (edit _) => {})
    :second_side => plan.when_else(0, (edit _) => {}, body)
    :repeat => plan.repeat(1, body)
    :loop_with_no_pass => plan.repeat_while(0, body)
    :cull => {
      _ = plan.cull("found", (edit spawn) => {
        body(edit spawn)
        1
      })
    }
  }
}

pub data Sums { plan: Program, x: Variable, y: Variable, z: Variable, a: Variable }

// The try divides by a sum that it's rejected for if that's 0. `more` adds steps at its end.
pub fn cull_sums(more: fn(edit Program)) -> Sums {
  var plan = Program(), made = List<Variable>()
  x = plan.choose_evenly("x", [0, 1])
  (y, z) = (plan.define("y", 0), plan.define("z", 0))
  _ = plan.cull("found", (edit spawn) => {
    (a, b) = (spawn.choose_evenly("a", [0, 1]), spawn.choose_evenly("b", [0, 1]))
    made.push(a)
    spawn.set(y, a)
    spawn.set(z, odds.number(1).divided_by(a.plus(b)))
    more(edit spawn)
    a.plus(b).at_least(1)
  })

  Sums { plan, x, y, z, a: made[0] }
}
