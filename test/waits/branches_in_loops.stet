// A loop with a branch for each kind of parent takes about as long as a loop inside each branch.

import odds { Fraction, Program, Variable }
import random
import /support/koi { Guess, count_red }
import /support/scripts { Wrong }
import ./steps { observe_red }
import ./timing { Question, about_as_fast }

pub fn check() {
  any_branches_in_a_loop()
  a_branch_for_each_kind_of_parents()
  a_branch_for_each_mother()
}

// There's one for each kind of parents.
const guesses: List<Guess> = [
  Guess { white: 3, red: 1 },
  Guess { white: 2, red: 1 },
  Guess { white: 1, red: 1 },
  Guess { white: 1, red: 2 },
  Guess { white: 1, red: 3 },
]

// Adds a branch for each value of `kind` below `kinds`, one after another.
fn by_kind(
  edit plan: Program,
  kind: Variable,
  kinds: Size,
  body: fn(edit Program, Size) fails odds.Mistake,
) {
  for value in 0..kinds {
    plan.when(kind.equals(value), (edit theirs) => body(edit theirs, value))
  }
}

type Nesting = loop_in_branches | branches_in_loop

fn five_kinds_of_parents(size: Size, nesting: Nesting) -> Question {
  var plan = Program()
  copies = plan.choose("parents' copies", [(0, 1), (1, 4), (2, 6), (3, 4), (4, 1)])
  reds = plan.define("reds", 0)
  match nesting {
    :loop_in_branches => by_kind(edit plan, copies, 5, (edit theirs, kind) => {
      theirs.repeat(size, (edit fry) => count_red(edit fry, reds, guesses[kind]))
    })
    :branches_in_loop => plan.repeat(size, (edit fry) => {
      by_kind(
        edit fry,
        copies,
        5,
        (edit theirs, kind) => count_red(edit theirs, reds, guesses[kind]),
      )
    })
  }

  Question { plan, reported: [reds] }
}

fn is_about(chance: Fraction, decimal: Str) -> Bool { chance.to_float()?.to_fixed(11) == decimal }

fn a_branch_for_each_kind_of_parents() {
  found = about_as_fast(
    "five branches for each fry",
    five_kinds_of_parents(2000, :branches_in_loop),
    five_kinds_of_parents(2000, :loop_in_branches),
  )

  (of_two, _) = five_kinds_of_parents(2, :branches_in_loop).timed()
  if found.outcomes.size != 2001
      or not is_about(found.chance_of([1000]), "0.00668962918")
      or found.peak_states != 12_004
      or of_two.outcomes.map(each => "{each.chance}").join(" ") != "313/1152 263/576 313/1152" {
    fail Wrong { what: "the chances of five branches for each fry" }
  }
}

fn a_branch_for_each_mother() {
  var in_a_row = Program()
  (mother, reds) = (in_a_row.choose_evenly("mother", [0, 1]), in_a_row.define("reds", 0))
  var two_sided = copy in_a_row
  in_a_row.repeat(2000, (edit fry) => {
    by_kind(edit fry, mother, 2, (edit hers, kind) => count_red(edit hers, reds, Guess {
      white: 1,
      red: 3 - kind,
    }))
  })

  two_sided.repeat(
    2000,
    (edit fry) => fry.when_else(
      mother.equals(0),
      (edit hers) => count_red(edit hers, reds, Guess { white: 1, red: 3 }),
      (edit hers) => count_red(edit hers, reds, Guess { white: 1, red: 2 }),
    ),
  )

  found = about_as_fast(
    "two branches for each fry",
    Question { plan: in_a_row, reported: [reds] },
    Question { plan: two_sided, reported: [reds] },
  )

  if not is_about(found.chance_of([1500]), "0.01029878572") or found.peak_states != 6001 {
    fail Wrong { what: "the chances of two branches for each fry" }
  }
}

// What a fry's steps have beside the choice that depends on its parents.
type Extra = nothing | observation | second_choice

fn add_extra(edit plan: Program, extra: Extra, reds: Variable) {
  match extra {
    :nothing => {}
    :observation => observe_red(edit plan, 1, 1)
    :second_choice => count_red(edit plan, reds, Guess { white: 1, red: 1 })
  }
}

fn made_up_spawn(weights: [Guess], extra: Extra, nesting: Nesting) -> Question {
  var plan = Program()
  kind = plan.choose_evenly("kind", List.filled_by(weights.size, n => n))
  reds = plan.define("reds", 0)
  match nesting {
    :loop_in_branches => by_kind(edit plan, kind, weights.size, (edit theirs, value) => {
      theirs.repeat(600, (edit fry) => {
        count_red(edit fry, reds, weights[value])
        add_extra(edit fry, extra, reds)
      })
    })
    :branches_in_loop => plan.repeat(600, (edit fry) => {
      by_kind(edit fry, kind, weights.size, (edit theirs, value) => {
        count_red(edit theirs, reds, weights[value])
      })

      add_extra(edit fry, extra, reds)
    })
  }

  Question { plan, reported: [reds] }
}

fn any_branches_in_a_loop() {
  var rng = random.new(1)
  for kinds in 2..=4 {
    for extra in Extra.all {
      weights = List.filled_by(kinds, _ => Guess { white: 1 + rng.below(6), red: 1 + rng.below(6) })
      _ = about_as_fast(
        "branches for {weights} with {extra}",
        made_up_spawn(weights, extra, :branches_in_loop),
        made_up_spawn(weights, extra, :loop_in_branches),
      )
    }
  }
}
