// Times the machine on loads that come close to its default limits.

import odds { Program, Variable }
import /support/koi { Guess, carriers, cross_siblings, inherit, reds_in_spawn, survivor }

// Crosses siblings for ten generations, and asks how many genes the last mother has fixed.
fn line_breeding(
  edit plan: Program,
  genes: Size,
  breed: fn(edit Program, Variable, Variable) -> Variable fails odds.Mistake,
) -> List<Variable> {
  (pairs, fixed) = (carriers(edit plan, genes), plan.define("fixed genes", 0))
  cross_siblings(edit plan, pairs, fixed, breed)
  [fixed]
}

// Counts the red fry in a spawn, which takes long fractions.
fn large_spawn(edit plan: Program, size: Size) -> List<Variable> {
  [reds_in_spawn(edit plan, size, Guess { white: 7, red: 3 })]
}

fn many_outcomes(edit plan: Program, digits: Size) -> List<Variable> {
  List.filled_by(digits, _ => plan.choose("digit", List.filled_by(10, n => (n, n + 1))))
}

// States leave this loop a few at a time, from all through the set.
fn uneven_loop(edit plan: Program, starts: Size) -> List<Variable> {
  value = plan.choose_evenly("value", List.filled_by(starts, n => n + 1))
  steps = plan.define("steps", 0)
  plan.repeat_while(value.more_than(1), (edit pass) => {
    pass.when_else(
      value.modulo(2),
      (edit odd) => odd.set(value, value.times(3).plus(1)),
      (edit even) => even.set(value, value.divided_by(2)),
    )

    pass.set(steps, steps.plus(1))
  })

  [steps]
}

fn time<E>(title: Str, build: fn(edit Program) -> List<Variable> fails E) {
  start = Clock.monotonic()
  var plan = Program()
  reported = build(edit plan)
  found = plan.run(reported)
  took = (Clock.monotonic() - start).ms()
  Console.print("{title}: {took} ms, {found.peak_states} states, {found.outcomes.size} outcomes")
}

fn time_percentages() {
  var plan = Program()
  reported = many_outcomes(edit plan, 6)
  found = plan.run(reported)
  start = Clock.monotonic()
  rounded = found.percentages(12)
  Console.print("{rounded.size} percentages: {(Clock.monotonic() - start).ms()} ms")
}

fn main() {
  time("3 genes, 10 generations", (edit plan) => line_breeding(edit plan, 3, inherit))
  time("5 genes, 10 generations", (edit plan) => line_breeding(edit plan, 5, inherit))
  time("7 lethal genes, 10 generations", (edit plan) => line_breeding(edit plan, 7, survivor))
  time("a spawn of 2,000", (edit plan) => large_spawn(edit plan, 2000))
  time("a million outcomes", (edit plan) => many_outcomes(edit plan, 6))
  time("an uneven loop", (edit plan) => uneven_loop(edit plan, 1_000_000))
  time_percentages()
}
