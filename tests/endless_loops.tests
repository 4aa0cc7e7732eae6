// What an overflow's explanation says about the loops around it.

import odds { Limits, Program, Stopped, Variable }

fn bought(edit plan: Program) -> Variable { plan.choose("gene", [(0, 1), (1, 2), (2, 1)]) }

fn look(edit plan: Program, white: Variable) {
  plan.set(white, plan.choose("is white", [(0, 3), (1, 1)]))
}

// The explanation of a run whose chances have to overflow.
fn explanation(plan: Program, reported: Variable, limits: Limits = Limits {}) -> Text {
  _ = plan.run([reported], limits) catch Stopped(stopped) {
    expect stopped.reason == :chance_overflow(limits.max_bits)
    return "{stopped}"
  }

  panic("the run gave odds")
}

type Place = in_the_loop | in_a_branch | in_a_cull

test "a loop with no end is named when its chances overflow" {
  var plan = Program()
  (gene, white) = (bought(edit plan), plan.define("white", 0))
  plan.repeat_while(white.equals(0), (edit fry) => match each(Place.all) {
    :in_the_loop => look(edit fry, white)
    :in_a_branch => fry.when(1, (edit then) => look(edit then, white))
    :in_a_cull => {
      _ = fry.cull("it lives", (edit spawn) => {
        look(edit spawn, white)
        1
      })
    }
  })

  expect explanation(plan, gene)
    == `the run stopped while choosing "is white" (the loop that tests "white" may never end, `
      + "so give it a count or use a cull): "
      + "the chances' denominator overflowed max_bits, which is 8,192"
}

test "neither a loop that has ended nor one with a fixed count is said to have no end" {
  var plan = Program()
  (white, seen) = (plan.define("white", 0), plan.define("seen", 0))
  plan.repeat_while(white.equals(0).and_also(seen.less_than(3)), (edit fry) => {
    look(edit fry, white)
    fry.set(seen, seen.plus(1))
  })

  // test/large_runs.stet has this at the default limit.
  reds = plan.define("reds", 0)
  plan.repeat(420, (edit fry) => fry.set(reds, reds.plus(fry.choose("red", [(0, 1), (1, 3)]))))
  expect explanation(plan, reds, Limits { max_bits: 819 })
    == `the run stopped while choosing "red": `
      + "the chances' denominator overflowed max_bits, which is 819"
}
