// A cull makes its try until one is kept, which says nothing about the fish that it started from.

import odds { Formula, Limits, Mistake, Program, Stopped, Variable }
import /support/koi { bought, fry_of }
import ./helpers { Sums, cull_sums, shown, shown_rounded }

// Returns the cull's result, and the gene of the fry that it kept, which is -1 if there's none.
fn cull_fry(
  edit plan: Program,
  mother: Formula,
  father: Formula,
  wanted: fn(Variable) -> Formula,
) -> (Variable, Variable) {
  k = plan.define("k", -1)
  is_found = plan.cull("found", (edit spawn) => {
    spawn.set(k, fry_of(edit spawn, mother, father))
    wanted(k)
  })

  (is_found, k)
}

// The odds, with the evidence unless that's 1.
fn told(plan: Program, reported: [Variable], limits: Limits = Limits {}) -> Text {
  found = plan.run(reported, limits)
  if "{found.evidence}" == "1" { shown(found) } else { "{shown(found)} given {found.evidence}" }
}

test "culling for a white fry leaves the odds of its parents alone" {
  var pond = Program()
  (mother, father) = (bought(edit pond), bought(edit pond))
  for parent in [mother, father] { pond.observe("a carrier", parent.at_least(1)) }
  (is_found, k) = cull_fry(edit pond, mother, father, k => k.equals(2))
  expect told(pond, [mother, is_found, k]) == "[1, 1, 2]=2/3 [2, 1, 2]=1/3 given 9/16"
}

test "a state in which no try could be kept stays, until the result is observed" {
  var pond = Program()
  (mother, father) = (bought(edit pond), bought(edit pond))
  (is_found, k) = cull_fry(edit pond, mother, father, k => k.equals(2))
  expect told(pond, [is_found, k]) == "[0, -1]=7/16 [1, 2]=9/16"
  expect told(pond, [mother]) == "[0]=1/4 [1]=1/2 [2]=1/4"
  pond.observe("I got one", is_found.equals(1))
  expect told(pond, [mother]) == "[1]=2/3 [2]=1/3 given 9/16"
}

test "it's impossible to have got a fry that no try could give" {
  var pond = Program()
  (mother, father) = (pond.define("mother", 0), bought(edit pond))
  (is_found, _) = cull_fry(edit pond, mother, father, k => k.equals(2))
  pond.observe("I got one", is_found.equals(1))
  expect pond.run([mother]) fails Stopped { reason: :impossible, activity: `observing "I got one"` }
}

fn breed_survivors(edit plan: Program, mother: Variable, father: Variable) {
  (_, sister) = cull_fry(edit plan, mother, father, k => k.less_than(2))
  (_, brother) = cull_fry(edit plan, mother, father, k => k.less_than(2))
  plan.set(mother, sister)
  plan.set(father, brother)
}

fn lethal_line(generations: Size, is_looped: Bool) -> odds.Odds {
  var line = Program()
  (mother, father) = (line.define("mother", 1), line.define("father", 1))
  if is_looped {
    line.repeat(generations, (edit young) => breed_survivors(edit young, mother, father))
  } else {
    for _ in 0..generations { breed_survivors(edit line, mother, father) }
  }

  line.run([mother])
}

test "culling in each generation doesn't make the states grow" {
  is_looped = each(true, false)
  expect shown(lethal_line(1, is_looped)) == "[0]=1/3 [1]=2/3"
  expect shown(lethal_line(3, is_looped)) == "[0]=142/243 [1]=101/243"
  hundredth = lethal_line(100, is_looped)
  expect hundredth.peak_states == lethal_line(10, is_looped).peak_states
  expect hundredth.outcomes.size == 2 and "{hundredth.evidence}" == "1"
}

test "the odds after many generations of culling can be read as percentages" {
  expect shown_rounded(lethal_line(3, true), 1) == "[0]=58.4% [1]=41.6%"
  expect shown_rounded(lethal_line(100, true), 12) == "[0]=99.999999962865% [1]=0.000000037135%"
}

fn replace_the_mother(wanted: fn(Variable) -> Formula) -> Text {
  var pond = Program()
  (mother, t) = (bought(edit pond), pond.define("t", 0))
  _ = pond.cull("found", (edit spawn) => {
    spawn.set(mother, fry_of(edit spawn, mother, odds.number(1)))
    spawn.set(t, t.plus(1))
    wanted(mother)
  })

  told(pond, [mother, t])
}

test "each try starts from the values before the cull, and a rejected one leaves no trace" {
  expect replace_the_mother(mother => mother.at_least(1)) == "[1, 1]=17/24 [2, 1]=7/24"
  expect replace_the_mother(mother => mother.equals(2)) == "[0, 0]=1/4 [2, 1]=3/4"
}

test "a cull can go in another's try" {
  var pond = Program()
  mother = pond.define("mother", -1)
  _ = pond.cull("a good mother", (edit dealer) => {
    dealer.set(mother, bought(edit dealer))
    (_, k) = cull_fry(edit dealer, mother, odds.number(1), k => k.at_least(1))
    k.equals(2)
  })

  expect told(pond, [mother]) == "[1]=4/7 [2]=3/7"
}

test "a cull can go in a branch" {
  var pond = Program()
  (mother, k) = (bought(edit pond), pond.define("k", -1))
  pond.when(mother.at_least(1), (edit then) => {
    _ = then.cull("found", (edit spawn) => {
      spawn.set(k, fry_of(edit spawn, mother, odds.number(1)))
      k.at_least(1)
    })
  })

  expect told(pond, [k]) == "[-1]=1/4 [1]=11/24 [2]=7/24"
}

test "a rare fry takes no passes, but its chance has to fit" {
  var plan = Program()
  n = plan.define("n", 0)
  _ = plan.cull("found", (edit spawn) => {
    spawn.repeat(200, (edit pass) => pass.set(n, n.plus(pass.choose_evenly("toss", [0, 1]))))
    n.at_least(199)
  })

  expect told(plan, [n]) == "[199]=200/201 [200]=1/201"
  expect told(plan, [n], Limits { max_passes: 0 }) == "[199]=200/201 [200]=1/201"
  expect plan.run([n], Limits { max_bits: 64 }) fails Stopped { reason: :chance_overflow(64), .. }
}

test "only the steps of a try that have a bearing are run, and they count even if it's rejected" {
  Sums { plan, x, y, z, .. } = cull_sums((edit _) => {})
  expect told(plan, [x]) == "[0]=1/2 [1]=1/2" and plan.run([x]).peak_states == 2
  expect told(plan, [y]) == "[0]=1/3 [1]=2/3"
  expect plan.run([z]) fails Stopped { reason: :division_by_zero, activity: `setting "z"` }
}

type Place = in_the_try | in_a_branch | in_a_loop | in_a_cull | after_a_cull

fn observe_swimming(edit block: Program) { block.observe("it swims", 1) }

test "an observation at any depth in a try is refused, whether or not the cull has a bearing" {
  sums = cull_sums((edit spawn) => match each(Place.all) {
    :in_the_try => observe_swimming(edit spawn)
    :in_a_branch => spawn.when(each(0, 1), observe_swimming)
    :in_a_loop => spawn.repeat(each(0, 2), (edit pass) => pass.when(1, observe_swimming))
    :in_a_cull => {
      _ = spawn.cull("inner", (edit inner) => {
        observe_swimming(edit inner)
        1
      })
    }
    :after_a_cull => {
      _ = spawn.cull("inner", (edit _) => 1)
      observe_swimming(edit spawn)
    }
  })

  for reported in [sums.x, sums.y] {
    expect sums.plan.run([reported]) fails Mistake.observation_in_try("it swims")
  }
}

test "the first observation in a try is the one that's named, though it's never reached" {
  var plan = Program()
  is_found = plan.cull("found", (edit spawn) => {
    spawn.when(0, observe_swimming)
    spawn.observe("it eats", 1)
    1
  })

  expect plan.run([is_found]) fails Mistake.observation_in_try("it swims")
}

fn is_white(edit spawn: Program, mother: Variable, fry: Variable) -> Formula {
  spawn.set(fry, fry_of(edit spawn, mother, odds.number(1)))
  fry.equals(2)
}

test "as the README says, observing a white fry changes the mother's odds, and culling doesn't" {
  var culled = Program()
  (mother, fry) = (culled.choose("mother", [(1, 2), (2, 1)]), culled.define("fry", -1))
  var observed = copy culled
  is_found = culled.cull("a white fry", (edit spawn) => is_white(edit spawn, mother, fry))
  expect told(culled, [mother, is_found, fry]) == "[1, 1, 2]=2/3 [2, 1, 2]=1/3"
  observed.observe("it's white", is_white(edit observed, mother, fry))
  expect told(observed, [mother]) == "[1]=1/2 [2]=1/2 given 1/3"
}
