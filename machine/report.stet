// Turns the states that reach the end of a program into its odds.

import big { Nat }
import ./fraction { Fraction, add_up_to_one, shares }
import ./states { Slot, States }

// One value for each variable that was asked about, in the same order.
pub data Outcome { values: List<Int>, chance: Fraction }

pub type Odds {
  // Every outcome that can happen, once each, in ascending order of their values.
  pub readonly outcomes: List<Outcome>,
  // The chance that the program gave to the observations, all together. Of two guesses about the
  // same fish, the one with more evidence explains them better.
  pub readonly evidence: Fraction,
  // The most states that the machine held at once.
  pub readonly peak_states: Int,
}
  claim add_up_to_one(@outcomes.map(outcome => outcome.chance))

// Returns the chance of exactly these values, which is 0 if they can't happen.
pub fn Odds.chance_of(self, values: [Int]) -> Fraction {
  require values.size == @outcomes[0].values.size

  at = @outcomes.partition_point(outcome => outcome.values[..] < values)
  if @outcomes.get(at) is some(found) and found.values == values { return found.chance }
  Fraction(Nat.zero(), Nat.from_u64(1))
}

// The states must have no variables left but the reported ones.
pub fn report(take states: States, reported: [Slot], peak_states: Int) -> Odds {
  var tally = count_up(states, reported)
  chances = shares(tally.weights) else panic("every state has some chance")
  spec all_chances = chances
  var outcomes = List<Outcome>()
  for at, chance in take chances {
    outcomes.push(Outcome { values: tally.values[at].take(), chance })
  }

  prove outcomes.map(outcome => outcome.chance) == all_chances
  Odds { outcomes, evidence: tally.evidence, peak_states }
}

// The outcomes in order, with a weight for each.
data Tally { values: List<List<Int>>, weights: List<Nat>, evidence: Fraction }

// This takes the states, so that their memory is free before the fractions need it.
fn count_up(take states: States, reported: [Slot]) -> Tally {
  states.merge()
  columns = reported.map(slot => states.values(slot))
  var rows = List.filled_by(states.count(), row => (columns.map(column => column[row]), row))
  rows.sort()

  var values = List<List<Int>>(), weights = List<Nat>()
  for (row_values, row) in take rows {
    values.push(row_values)
    weights.push(states.weights.numerator(row))
  }

  Tally { values, weights, evidence: Fraction(states.weights.total(), states.weights.denominator) }
}
