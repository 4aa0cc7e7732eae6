// The pieces of plans that the tests, the scripts and the benchmark share. The package itself knows
// no genetics, and doesn't use these.
//
// A fish's gene is a variable that has its number of copies of an allele, from 0 to 2.

import odds { Formula, Mistake, Program, Variable }

// A gene of a fish from the dealer, where half of the alleles are of this kind.
pub fn bought(edit plan: Program) -> Variable { plan.choose("bought", [(0, 1), (1, 2), (2, 1)]) }

// A fry's gene, as the sum of what its egg and its sperm carry.
pub fn fry_of(edit plan: Program, mother: Formula, father: Formula) -> Formula {
  egg = plan.choose_evenly("egg", [mother.at_least(1), mother.equals(2)])
  sperm = plan.choose_evenly("sperm", [father.at_least(1), father.equals(2)])
  egg.plus(sperm)
}

// The same, in a variable of its own.
pub fn inherit(edit plan: Program, mother: Variable, father: Variable) -> Variable {
  plan.define("copies", fry_of(edit plan, mother, father))
}

// The gene of a fry that lives, where two copies are lethal.
pub fn survivor(edit plan: Program, mother: Variable, father: Variable) -> Variable {
  fry = plan.define("fry", -1)
  _ = plan.cull("it lives", (edit spawn) => {
    spawn.set(fry, inherit(edit spawn, mother, father))
    fry.less_than(2)
  })

  fry
}

// Each pair has the mother's and the father's copies of one gene.
pub fn carriers(edit plan: Program, genes: Size) -> List<(Variable, Variable)> {
  List.filled_by(genes, _ => (plan.define("mother", 1), plan.define("father", 1)))
}

// Crosses siblings for ten generations, and adds to `fixed` how many genes the last mother has
// fixed.
pub fn cross_siblings(
  edit plan: Program,
  pairs: [(Variable, Variable)],
  fixed: Variable,
  breed: fn(edit Program, Variable, Variable) -> Variable fails Mistake,
) {
  plan.repeat(10, (edit generation) => {
    for (mother, father) in pairs {
      sister = breed(edit generation, mother, father)
      generation.set(father, breed(edit generation, mother, father))
      generation.set(mother, sister)
    }
  })

  for (mother, _) in pairs { plan.set(fixed, fixed.plus(mother.differs_from(1))) }
}

// A guess about a spawn: the weight of a white fry, and that of a red one.
pub data Guess { white: Int, red: Int }

const one_white_in_four = Guess { white: 1, red: 3 }

pub fn is_red(edit plan: Program, guess: Guess) -> Variable {
  plan.choose("red", [(0, guess.white), (1, guess.red)])
}

// Adds one fry to `reds`, if it's red.
pub fn count_red(edit plan: Program, reds: Variable, guess: Guess) {
  plan.set(reds, reds.plus(is_red(edit plan, guess)))
}

// The number of red fry in a spawn of this size.
pub fn reds_in_spawn(edit plan: Program, size: Size, guess: Guess) -> Variable {
  reds = plan.define("reds", 0)
  plan.repeat(size, (edit fry) => count_red(edit fry, reds, guess))
  reds
}

// Sets `white` to whether one more fry is white.
pub fn look_at_fry(edit plan: Program, white: Variable, guess: Guess = one_white_in_four) {
  plan.set(white, plan.choose("is white", [(0, guess.red), (1, guess.white)]))
}

// Looks at fry until one is white, or `most` have been seen. The states in which `only_if` doesn't
// hold skip the loop. Returns the variables "white" and "seen".
pub fn look_for_white(
  edit plan: Program,
  most: Int,
  only_if: Formula = odds.number(1),
  guess: Guess = one_white_in_four,
) -> (Variable, Variable) {
  (white, seen) = (plan.define("white", 0), plan.define("seen", 0))
  is_looking = only_if.and_also(white.is_false()).and_also(seen.less_than(most))
  plan.repeat_while(is_looking, (edit fry) => {
    look_at_fry(edit fry, white, guess)
    fry.set(seen, seen.plus(1))
  })

  (white, seen)
}
