// The steps that more than one subject adds to its plans.

import odds { Program }
import /support/koi { Guess, is_red }

pub type Place = in_the_plan | in_a_branch | in_a_cull

pub fn add_at(edit plan: Program, place: Place, body: fn(edit Program) fails odds.Mistake) {
  match place {
    :in_the_plan => body(edit plan)
    :in_a_branch => plan.when(plan.choose_evenly("coin", [0, 1]), (edit then) => body(edit then))
    :in_a_cull => {
      _ = plan.cull("kept", (edit spawn) => {
        body(edit spawn)
        1
      })
    }
  }
}

pub fn observe_red(edit plan: Program, white: Int, red: Int) {
  plan.observe("it's red", is_red(edit plan, Guess { white, red }))
}
