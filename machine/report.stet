// Turns the states that reach the end of a program into its odds.

import big { Nat }
import ./formula { Symbol }
import ./fraction { Fraction, shares }
import ./states { States }

// One value for each variable that was asked about, in the same order.
pub data Outcome { values: List<Int>, chance: Fraction }

pub type Odds {
  // Every outcome that can happen, once each, in ascending order of their values.
  pub readonly outcomes: List<Outcome>,
  // The chance that the program gave to the observations, all together. Of two guesses about the
  // same fish, the one with more evidence explains them better.
  pub readonly evidence: Fraction,
  // The most states that the machine held at once.
  pub readonly peak_states: Int,
}

// Returns the chance of exactly these values, which is 0 if they can't happen.
pub fn Odds.chance_of(self, values: [Int]) -> Fraction {
  require values.size == @outcomes[0].values.size

  at = @outcomes.partition_point(outcome => outcome.values[..] < values)
  if @outcomes.get(at) is some(found) and found.values == values { return found.chance }
  Fraction(Nat.zero(), Nat.from_u64(1))
}

// The states must have no variables left but the reported ones.
pub fn report(take states: States, reported: [Symbol], peak_states: Int) -> Odds {
  states.merge()
  columns = reported.map(symbol => states.values(symbol.slot))
  var rows = List.filled_by(states.count(), row => (columns.map(column => column[row]), row))
  rows.sort()

  weights = rows.map(((_, row)) => states.weights.numerator(row))
  chances = shares(weights) else panic("every state has some chance")
  var outcomes = List<Outcome>()
  for at, (values, _) in take rows { outcomes.push(Outcome { values, chance: chances[at] }) }
  evidence = Fraction(states.weights.total(), states.weights.denominator)
  Odds { outcomes, evidence, peak_states }
}
