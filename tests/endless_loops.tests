// What an overflow's explanation says about the loops around it.

import odds { Limits, Program, Stopped, Variable }
import /support/koi { Guess, bought, look_at_fry, look_for_white, reds_in_spawn }
import ./helpers { shown }

// The explanation of a run whose chances have to overflow.
fn explanation(plan: Program, reported: Variable, limits: Limits = Limits {}) -> Text {
  _ = plan.run([reported], limits) catch Stopped(stopped) {
    expect stopped.reason == :chance_overflow(limits.max_bits)
    return "{stopped}"
  }

  panic("the run gave odds")
}

type Place = in_the_loop | in_a_branch | in_a_cull

test "a loop with no end is named when its chances overflow" {
  var plan = Program()
  (gene, white) = (bought(edit plan), plan.define("white", 0))
  plan.repeat_while(white.equals(0), (edit fry) => match each(Place.all) {
    :in_the_loop => look_at_fry(edit fry, white)
    :in_a_branch => fry.when(1, (edit then) => look_at_fry(edit then, white))
    :in_a_cull => {
      _ = fry.cull("it lives", (edit spawn) => {
        look_at_fry(edit spawn, white)
        1
      })
    }
  })

  expect explanation(plan, gene)
    == `the run stopped while choosing "is white" (the loop that tests "white" may never end, `
      + "so give it a count or use a cull): "
      + "the chances' denominator overflowed max_bits, which is 8,192"
}

test "neither a loop that has ended nor one with a fixed count is said to have no end" {
  var plan = Program()
  _ = look_for_white(edit plan, 3)

  // test/large_runs.stet has this at the default limit.
  reds = reds_in_spawn(edit plan, 420, Guess { white: 1, red: 3 })
  expect explanation(plan, reds, Limits { max_bits: 819 })
    == `the run stopped while choosing "red": `
      + "the chances' denominator overflowed max_bits, which is 819"
}

test "a loop with a count is named when its chances overflow, but not for too many states" {
  var plan = Program()
  (white, _) = look_for_white(edit plan, 4)
  found = plan.run([white], Limits { max_bits: 9 })
  expect shown(found) == "[0]=81/256 [1]=175/256" and found.peak_states == 3
  expect explanation(plan, white, Limits { max_bits: 8 })
    == `the run stopped while choosing "is white" (the loop that tests "white", "seen" may never `
      + "end, so give it a count or use a cull): "
      + "the chances' denominator overflowed max_bits, which is 8"

  told = shown(plan.run([white], Limits { max_states: 2 })) catch Stopped(stopped) { "{stopped}" }
  expect told
    == `the run stopped while choosing "is white": it needs 3 states at once, and max_states is 2`
}

type Layer = when | otherwise | repeat | repeat_while | cull

// A block, and whether a loop that ends comes just before it, and another just after it.
data Nesting { layer: Layer, has_before: Bool, has_after: Bool }
type Nestings = List<Nesting> where it.size <= 5

// Where the chances come to need more than 8 bits.
type Spot = choice | branches_meet | leavers_meet

// Either side's chances fit alone.
fn choose_by_side(edit plan: Program, side: Variable) {
  plan.when_else(
    side,
    (edit then) => then.set(side, then.choose("a", [(2, 1), (3, 100)])),
    (edit other) => other.set(side, other.choose("b", [(4, 1), (5, 102)])),
  )
}

fn add_spot(edit plan: Program, spot: Spot, side: Variable) {
  match spot {
    :choice => plan.set(side, plan.choose("rare", [(2, 1), (3, 1000)]))
    :branches_meet => choose_by_side(edit plan, side)
    // One side chooses in each pass, and leaves. The other waits for it, with one state.
    :leavers_meet => {
      turn = plan.define("turn", 0)
      plan.repeat_while(side.less_than(2), (edit pass) => {
        pass.when(side.equals(turn), (edit then) => choose_by_side(edit then, side))
        pass.set(turn, turn.plus(1))
      })
    }
  }
}

// `never_holds` is 0. This loop needs no step before it, so its test can be where branches meet.
fn add_ended_loop(edit plan: Program, never_holds: Variable) {
  plan.repeat_while(never_holds, (edit _) => {})
}

// The loop that has n blocks inside it tests "loop n".
fn nest(edit plan: Program, nestings: [Nesting], spot: Spot, side: Variable, zero: Variable) {
  [nesting, ..] = nestings else return add_spot(edit plan, spot, side)
  inner = nestings[1..]
  is_due = plan.define("loop {inner.size}", 1)
  if nesting.has_before { add_ended_loop(edit plan, zero) }
  match nesting.layer {
    :when => plan.when(1, (edit block) => nest(edit block, inner, spot, side, zero))
    :otherwise => plan.when_else(
      0,
      (edit block) => add_ended_loop(edit block, zero),
      (edit block) => nest(edit block, inner, spot, side, zero),
    )
    :repeat => plan.repeat(1, (edit block) => nest(edit block, inner, spot, side, zero))
    :repeat_while => plan.repeat_while(is_due, (edit block) => {
      block.set(is_due, 0)
      nest(edit block, inner, spot, side, zero)
    })
    :cull => {
      _ = plan.cull("found", (edit block) => {
        nest(edit block, inner, spot, side, zero)
        1
      })
    }
  }

  if nesting.has_after { add_ended_loop(edit plan, zero) }
}

test "an overflow names the innermost loop on a condition that's under way, and no other" (
  nestings: Nestings,
) {
  var plan = Program()
  (side, zero) = (plan.choose_evenly("side", [0, 1]), plan.define("zero", 0))
  nest(edit plan, nestings, each(Spot.all), side, zero)
  told = explanation(plan, side, Limits { max_bits: 8 })
  if nestings.reversed().find_where(nesting => nesting.layer == :repeat_while) is some(inside) {
    expect told.contains("the loop that tests \"loop {inside}\" may never end")
    expect told.count("loop that tests") == 1
  } else {
    expect not told.contains("never end")
  }
}
