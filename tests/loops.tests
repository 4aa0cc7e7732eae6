import odds { Limits, Program, Stopped, Variable }
import /support/koi { Guess, look_for_white }
import ./helpers { shown }

test "a repeat counts the red fry in a spawn" {
  var spawn = Program()
  reds = spawn.define("reds", 0)
  spawn.repeat(3, (edit fry) => fry.set(reds, reds.plus(fry.choose("is red", [(0, 3), (1, 1)]))))
  spawn.repeat(0, (edit fry) => fry.observe("this never runs", 0))
  expect shown(spawn.run([reds], Limits { max_passes: 0 }))
    == "[0]=27/64 [1]=27/64 [2]=9/64 [3]=1/64"
}

test "each state leaves a loop in its own time" {
  var plan = Program()
  (_, seen) = look_for_white(edit plan, 4)
  expect shown(plan.run([seen], Limits { max_passes: 4 })) == "[1]=1/4 [2]=3/16 [3]=9/64 [4]=27/64"
  expect plan.run([seen], Limits { max_passes: 3 }) fails Stopped {
    reason: :too_many_passes(3),
    activity: `repeating the loop that tests "white", "seen"`,
  }
}

test "a loop that may go on forever gets an explanation, however small what's left is" {
  var plan = Program()
  (_, seen) = look_for_white(edit plan, Int.max_value())
  expect plan.run([seen], Limits { max_bits: 512 }) fails Stopped {
    reason: :chance_overflow(512),
    ..,
  }

  var stuck = Program()
  stuck.repeat_while(1, (edit _) => {})
  expect stuck.run([]) fails Stopped { reason: :too_many_passes(100_000), .. }
}

test "states that have left a loop merge while they wait" {
  var plan = Program()
  _ = look_for_white(edit plan, 300)
  expect plan.run([]).peak_states <= 5
}

test "a variable that only a later pass reads stays alive, through nested loops" {
  var program = Program()
  total = program.define("total", 0)
  last = program.define("last", 0)
  earlier = program.define("earlier", 0)
  program.repeat(2, (edit outer) => {
    outer.set(total, total.plus(earlier))
    outer.repeat(2, (edit inner) => {
      inner.set(earlier, last)
      inner.set(last, inner.choose("draw", [(1, 1), (10, 2)]))
    })
  })

  expect shown(program.run([total])) == "[1]=1/3 [10]=2/3"
}

// In each pass, the states of one tank leave, with sizes that overlap those of the tank before.
// `spread` is how many sizes there are in each, and `shift` is how many of them are new.
fn drain_tanks(tanks: Size, spread: Size, shift: Int) -> (Program, Variable) {
  var plan = Program()
  left = plan.choose_evenly("left", List.filled_by(tanks, n => n + 1))
  (size, passes) = (plan.define("size", 0), plan.define("passes", 0))
  plan.repeat_while(left, (edit pass) => {
    pass.set(left, left.minus(1))
    pass.set(passes, passes.plus(1))
    pass.when(left.is_false(), (edit last) => {
      extra = last.choose_evenly("extra", List.filled_by(spread, n => n))
      last.set(size, passes.times(shift).plus(extra))
    })
  })

  (plan, size)
}

test "identical states that have left a loop in different passes count once" {
  (tanks, spread, shift) = (each(2..20), each(3, 40), each(0..4))
  (plan, size) = drain_tanks(tanks, spread, shift)

  // The most are in the second pass or the last: a choice's, the tanks to come and those that left.
  needed = 2 * spread + (tanks - 2) * max(shift, 1)
  expect plan.run([size]).peak_states == needed
}

// Merging all that have left, on every pass, would take more steps than stet allows a test.
test "a few states that stay in a loop don't pay for all that have left" {
  var plan = Program()
  fish = plan.choose_evenly("fish", List.filled_by(100_000, n => n))
  _ = look_for_white(edit plan, 8000, only_if: fish.equals(0), guess: Guess { white: 1, red: 1 })
  found = plan.run([plan.define("is odd", fish.modulo(2))])
  expect shown(found) == "[0]=1/2 [1]=1/2" and found.peak_states == 100_002
}
