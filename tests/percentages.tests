// Percentages are rounded from the exact chances, and still add up to 100%.

import big { Nat }
import odds { Fraction, Odds, Percentage, Places, Program }
import sim
import tasks
import ./helpers { shown, shown_rounded }

// The odds of one choice among 0, 1, 2 and so on.
fn weighted(weights: [Int]) -> Odds {
  var plan = Program()
  choice = plan.choose("choice", List.filled_by(weights.size, at => (at, weights[at])))
  plan.run([choice])
}

fn hanas_mirror_fry() -> Odds {
  var plan = Program()
  from_mother = plan.choose_evenly("from mother", [0, 1])
  from_father = plan.choose_evenly("from father", [0, 1])
  plan.observe("Hana is fully scaled", from_mother.plus(from_father).less_than(2))
  mirrors = plan.define("mirror fry", 0)
  plan.repeat(3, (edit fry) => {
    fry.set(mirrors, mirrors.plus(fry.choose_evenly("egg", [from_mother, from_father])))
  })

  plan.run([mirrors])
}

test "the README's first example has percentages, and keeps its fractions" {
  found = hanas_mirror_fry()
  expect shown_rounded(found, 0) == "[0]=42% [1]=25% [2]=25% [3]=8%"
  expect shown_rounded(found, 2) == "[0]=41.67% [1]=25.00% [2]=25.00% [3]=8.33%"
  expect found.percentages(2).map(outcome => outcome.percentage.units) == [4167, 2500, 2500, 833]
  expect shown(found) == "[0]=5/12 [1]=1/4 [2]=1/4 [3]=1/12" and "{found.evidence}" == "3/4"
  expect found == hanas_mirror_fry()
}

test "the README's cull has percentages" {
  var plan = Program()
  mother = plan.choose("mother", [(1, 2), (2, 1)])
  fry = plan.define("fry", -1)
  is_found = plan.cull("a white fry", (edit spawn) => {
    egg = spawn.choose_evenly("egg", [odds.number(1), mother.equals(2)])
    spawn.set(fry, egg.plus(spawn.choose_evenly("sperm", [0, 1])))
    fry.equals(2)
  })

  expect shown_rounded(plan.run([mother, is_found, fry]), 1) == "[1, 1, 2]=66.7% [2, 1, 2]=33.3%"
}

test "a certain outcome has 100%" {
  var plan = Program()
  seven = plan.define("seven", 7)
  expect shown_rounded(plan.run([seven]), 0) == "[7]=100%"
  expect shown_rounded(plan.run([seven]), 3) == "[7]=100.000%"
  expect shown_rounded(plan.run([]), 12) == "[]=100.000000000000%"
}

test "an outcome that shows as 0% is still listed" {
  found = weighted([1, 999_999_999_999])
  expect shown_rounded(found, 0) == "[0]=0% [1]=100%"
  expect shown_rounded(found, 10) == "[0]=0.0000000001% [1]=99.9999999999%"
}

test "the percentages add up to 100% where the nearer figures wouldn't" {
  expect shown_rounded(weighted([1, 1, 1]), 0) == "[0]=34% [1]=33% [2]=33%"
  expect shown_rounded(weighted([9, 3, 3, 1]), 0) == "[0]=56% [1]=19% [2]=19% [3]=6%"
  expect shown_rounded(weighted([9, 3, 3, 1]), 1) == "[0]=56.3% [1]=18.8% [2]=18.7% [3]=6.2%"
  expect shown_rounded(weighted([3, 1, 1, 1]), 1) == "[0]=50.0% [1]=16.7% [2]=16.7% [3]=16.6%"
}

test "the likelier of two chances goes up, though they're too close for a float" {
  weight = 1 << 60
  expect shown_rounded(weighted([weight, weight + 1, weight]), 12)
    == "[0]=33.333333333333% [1]=33.333333333334% [2]=33.333333333333%"
}

test "a percentage prints with just its places" {
  expect "{Percentage { units: 83, places: 1 }}" == "8.3%"
  expect "{Percentage { units: 50, places: 2 }}" == "0.50%"
  expect "{Percentage { units: 0, places: 3 }}" == "0.000%"
}

test "-1 places or 13 are refused" {
  sim.allow_panics(1)
  found = weighted([1])
  places = each(-1, 13)
  expect tasks.isolated(() => found.percentages(places)) fails tasks.StopReport {
    reason: :panic,
    ..,
  }
}

fn is_within_a_unit(chance: Fraction, units: Int, whole: Int) -> Bool {
  bottom = Nat.from_u64(u64(whole))
  (units == 0 or chance.compare(Fraction(Nat.from_u64(u64(units - 1)), bottom)) > 0)
    and chance.compare(Fraction(Nat.from_u64(u64(units + 1)), bottom)) < 0
}

type Rolls = Int where 1 <= it <= 10

// The total of several rolls of a loaded die. Its chances have many different denominators.
fn rolled(weights: [Int], rolls: Size) -> Odds {
  var plan = Program()
  total = plan.define("total", 0)
  faces = List.filled_by(weights.size, at => (at, weights[at]))
  plan.repeat(rolls, (edit roll) => roll.set(total, total.plus(roll.choose("face", faces))))
  plan.run([total])
}

test "percentages are close, in the chances' order, and add up to 100%" (
  others: [u8; 3],
  rolls: Rolls,
  places: Places,
) {
  found = rolled([1] + others.map(weight => Int(weight)), rolls)
  (rounded, whole) = (found.percentages(places), 10.pow(places + 2))
  units = rounded.map(outcome => outcome.percentage.units)
  expect rounded.map(outcome => outcome.values) == found.outcomes.map(outcome => outcome.values)
  expect units.sum() == whole and found.percentages(places) == rounded
  for at, outcome in found.outcomes {
    expect is_within_a_unit(outcome.chance, units[at], whole)
    for other_at, other in found.outcomes {
      expect outcome.chance.compare(other.chance) <= 0 or units[at] >= units[other_at]
    }
  }
}
