import odds { Odds, Places, Program }

// Lists each outcome's values and its chance, as in "[0, 1]=3/4 [1, 1]=1/4".
pub fn shown(found: Odds) -> Text {
  found.outcomes.map(outcome => "{outcome.values}={outcome.chance}").join(" ")
}

// The same with percentages, as in "[0, 1]=75.0% [1, 1]=25.0%".
pub fn shown_rounded(found: Odds, places: Places) -> Text {
  found.percentages(places).map(outcome => "{outcome.values}={outcome.percentage}").join(" ")
}

// Each of these runs its block once in every state, apart from the loop that makes no pass.
pub type BlockKind = when | first_side | second_side | repeat | loop_with_no_pass | cull

pub fn add_block<E>(edit plan: Program, kind: BlockKind, body: fn(edit Program) fails E) {
  match kind {
    :when => plan.when(1, body)
    :first_side => plan.when_else(1, body, (edit _) => {})
    :second_side => plan.when_else(0, (edit _) => {}, body)
    :repeat => plan.repeat(1, body)
    :loop_with_no_pass => plan.repeat_while(0, body)
    :cull => {
      _ = plan.cull("found", (edit spawn) => {
        body(edit spawn)
        1
      })
    }
  }
}
