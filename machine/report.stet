// Turns the states that reach the end of a program into its odds.

must only panic explicitly

import big { Nat }
import ./fraction {
  Fraction, add_up_to_one, divide_exactly, numerators_add_up, order_of_numerators, shares,
}
import ./limbs { scaled }
import ./percentage { Percentage, Places }
import ./rounding { apportion }
import ./states { Slot, States, chance_of_a_state, chance_of_anything, event_of, values_tell_apart }

// One value for each variable that was asked about, in the same order.
pub data Outcome { values: List<Int>, chance: Fraction }

pub data RoundedOutcome { values: List<Int>, percentage: Percentage }

pub type Odds {
  // Every outcome that can happen, once each, in ascending order of their values.
  pub readonly outcomes: List<Outcome>,
  // The chance that the program gave to the observations, all together. Of two guesses about the
  // same fish, the one with more evidence explains them better.
  pub readonly evidence: Fraction,
  // The most states that the machine held at once, counting identical ones that were waiting at the
  // same place as one. It's the lowest `max_states` that would do.
  pub readonly peak_states: Int,
}
  claim add_up_to_one(@outcomes.map(outcome => outcome.chance))
  claim @outcomes.size > 0 and are_ascending(@outcomes.map(outcome => outcome.values))

spec fn are_ascending(rows: [List<Int>]) -> Bool {
  every later in 0..rows.size {
    every earlier in 0..later { rows[earlier] < rows[later] }
  }
}

// Returns the chance of exactly these values, which is 0 if they can't happen.
pub fn Odds.chance_of(self, values: [Int]) -> Fraction {
  require values.size == @outcomes[0].values.size

  at = @outcomes.partition_point(outcome => outcome.values[..] < values)
  if @outcomes.get(at) is some(found) and found.values == values { return found.chance }
  Fraction(Nat.zero(), Nat.from_u64(1))
}

// Returns every outcome in order, with its chance rounded up or down so that they add up to exactly
// 100%. So a chance may go to the farther figure, and equal ones may show one unit apart.
pub fn Odds.percentages(self, places: Places) -> List<RoundedOutcome> {
  spec whole = 100 * pow10(places)
  claim result.size == @outcomes.size and result.sum(each => each.percentage.units) == whole
  claim every at, each in result {
    each.values == @outcomes[at].values
      and each.percentage.places == places
      and @outcomes[at].chance.is_within_one_of(each.percentage.units, whole)
  }

  claim every a in 0..result.size {
    every b in 0..result.size {
      if @outcomes[a].chance.exceeds(@outcomes[b].chance) {
        result[a].percentage.units >= result[b].percentage.units
      }
    }
  }

  weights = @weights()
  spec (tops, total) = (weights, weights.sum(weight => weight.value()))
  units = apportion(weights, 100 * 10.pow(places))
  prove every a in 0..units.size {
    every b in 0..units.size {
      if @outcomes[a].chance.exceeds(@outcomes[b].chance) { units[a] >= units[b] }
    }
  } by {
    order_of_numerators(
      @outcomes[a].chance,
      tops[a].value(),
      @outcomes[b].chance,
      tops[b].value(),
      total,
    )
  }

  List.filled_by(@outcomes.size, at => RoundedOutcome {
    values: @outcomes[at].values,
    percentage: Percentage { units: units[at], places },
  })
}

// Returns the chances' numerators over their lowest common denominator.
fn Odds.weights(self) -> List<Nat> {
  spec total = result.sum(weight => weight.value())
  claim result.size == @outcomes.size and total > 0
  claim every at, weight in result { @outcomes[at].chance.is_ratio(weight.value(), total) }

  var common = Nat.from_u64(1)
  for outcome in @outcomes {
    invariant common.value() > 0

    // What doesn't cancel is the factor that `common` lacks.
    common = common.mul(Fraction(common, outcome.chance.denominator).denominator)
  }

  weights = @outcomes.map(outcome => {
    outcome.chance.numerator.mul(divide_exactly(common, outcome.chance.denominator))
  })

  proof numerators_add_up(@outcomes.map(outcome => outcome.chance), weights, common.value())
  weights
}

internal fn report(take states: States, reported: [Slot], peak_states: Int) -> Odds {
  spec finished = old states
  spec whole = finished.weights.mass()
  proved require every slot: Slot { states.has(slot) == reported.has(slot) }
  claim result.evidence.is_ratio(whole.top, whole.bottom) and result.peak_states == peak_states

  // Each outcome gets the share of the states that have its values, and that isn't zero.
  claim every outcome in result.outcomes {
    spec part = finished.chance_of(event_of(reported, outcome.values)).top
    outcome.values.size == reported.size and part > 0 and outcome.chance.is_ratio(part, whole.top)
  }

  var tally = count_up(states, reported)
  chances = shares(tally.weights) else never
  spec (all_values, all_chances) = (tally.values, chances)
  var outcomes = List<Outcome>()
  for at, chance in take chances {
    invariant outcomes.size == at and tally.values.size == all_values.size
    invariant every k, outcome in outcomes {
      outcome.values == all_values[k] and outcome.chance == all_chances[k]
    }

    outcomes.push(Outcome { values: tally.values[at].take(), chance })
  }

  Odds { outcomes, evidence: tally.evidence, peak_states }
}

// The outcomes in order, with a weight for each. Those leave out a `factor` that they all have.
data Tally {
  values: List<List<Int>>,
  weights: List<Nat>,
  factor: ProofOnly<Nat>,
  evidence: Fraction,
}

// This takes the states, so that their memory is free before the fractions need it.
fn count_up(take states: States, reported: [Slot]) -> Tally {
  spec finished = old states
  spec whole = finished.weights.mass()
  proved require every slot: Slot { states.has(slot) == reported.has(slot) }
  claim result.evidence.is_ratio(whole.top, whole.bottom)
  claim result.weights.sum(weight => weight.value()) * result.factor.value() == whole.top
    and whole.top > 0
  claim result.values.size == result.weights.size and are_ascending(result.values)
  claim every at, values in result.values {
    values.size == reported.size
      and 0
        < result.weights[at].value() * result.factor.value()
        == finished.chance_of(event_of(reported, values)).top
  }

  states.merge()
  proof chance_of_anything(states)

  numerators = states.weights.numerators()
  rows = sorted_rows(states, reported)
  spec (all_rows, ratios) = (rows, numerators.ratios())
  proof sum_of_ratios(rows, ratios, numerators.factor.value())
  var values = List<List<Int>>(), weights = List<Nat>()
  for at, (row_values, row) in take rows {
    invariant values == all_rows[..at].map(each => each.0) and weights.size == at
    invariant every k, weight in weights { weight.value() == ratios[all_rows[k].1] }
    invariant weights.sum(weight => weight.value())
      == all_rows[..at].sum(each => ratios.get(each.1) else 0)

    values.push(row_values)
    weights.push(numerators.ratio(row))
  }

  prove every at, row_values in values {
    weights[at].value() * numerators.factor.value()
      == states.chance_of(event_of(reported, row_values)).top
  } by {
    chance_of_a_state(states, reported, all_rows[at].1)
  }

  evidence = Fraction(numerators.total.mul(numerators.factor), states.weights.denominator)
  Tally { values, weights, factor: proof_only(numerators.factor), evidence }
}

// Returns each state's values, in ascending order, with its row.
fn sorted_rows(states: States, reported: [Slot]) -> List<(List<Int>, Int)> {
  spec tops = states.weights.tops()
  proved require states.all_differ(), every slot: Slot { states.has(slot) == reported.has(slot) }
  claim every each in result {
    0 <= each.1 < states.size() and each.0 == states.values_in(reported, each.1)
  }

  claim are_ascending(result.map(each => each.0))
  claim result.sum(each => tops.get(each.1) else 0) == tops.sum()

  columns = reported.map(slot => states.values(slot))
  prove every at, column in columns {
    column.size == states.size()
      and every row, value in column { value == states.value(reported[at], row) }
  }

  var rows = List<(List<Int>, Int)>()
  rows.reserve(states.count())
  for row in 0..states.count() {
    invariant rows.size == row and rows.sum(each => tops.get(each.1) else 0) == tops[..row].sum()
    invariant every k, each in rows { each.1 == k and each.0 == states.values_in(reported, k) }

    values = columns.map(column => column[row])
    prove values == states.values_in(reported, row)
    rows.push((values, row))
  }

  prove every b in 0..rows.size {
    every a in 0..b { rows[a].0 != rows[b].0 }
  } by {
    values_tell_apart(states, reported, a, b)
  }

  rows.sort()
  prove every b in 0..rows.size {
    every a in 0..b { rows[a].0 < rows[b].0 }
  } by {
    prove rows[a].0 != rows[b].0
    prove not (rows[b] < rows[a])
    order_of_rows(rows[a], rows[b])
  }

  rows
}

proof fn order_of_rows(a: (List<Int>, Int), b: (List<Int>, Int)) {
  require a.0 != b.0, not (b < a)
  claim a.0 < b.0
}

proof fn sum_of_ratios(rows: [(List<Int>, Int)], ratios: [Int], factor: Int) {
  decreases rows.size
  claim rows.sum(each => scaled(ratios, factor).get(each.1) else 0)
    == rows.sum(each => ratios.get(each.1) else 0) * factor

  if rows.size > 0 { sum_of_ratios(rows[..rows.size - 1], ratios, factor) }
}
