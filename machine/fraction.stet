// Exact fractions, in which a run's results are given.

import big { Nat }

// A fraction in lowest terms, so that `==` compares values.
pub type Fraction { pub readonly numerator: Nat, pub readonly denominator: Nat }
  claim @denominator.value() > 0

pub Fraction is Equal

Fraction is Shown {
  fn text(self) -> Text {
    if @denominator.to_u64() == 1 { "{@numerator}" } else { "{@numerator}/{@denominator}" }
  }
}

pub fn Fraction.new(numerator: Nat, denominator: Nat) -> Fraction {
  require not denominator.is_zero()
  claim result.is_ratio(numerator.value(), denominator.value())

  common = numerator.gcd(denominator)
  Fraction {
    numerator: divide_exactly(numerator, common),
    denominator: divide_exactly(denominator, common),
  }
}

// Returns -1, 0 or 1 if this is less than, equal to or greater than `other`, respectively.
pub fn Fraction.compare(self, other: Fraction) -> Int {
  // Written over any common denominator, the greater fraction has the greater numerator.
  claim every common: Denominator {
    spec (own, others) = (@numerator_over(common.value), other.numerator_over(common.value))
    if common.value > 0 and @is_ratio(own, common.value) and other.is_ratio(others, common.value) {
      result == if own < others { -1 } else if own == others { 0 } else { 1 }
    }
  } by {
    same_order(self, other, common.value)
  }

  @numerator.mul(other.denominator).compare(other.numerator.mul(@denominator))
}

// Returns the nearest float, for display, or none if the fraction is too large for one.
pub fn Fraction.to_float(self) -> F64? {
  @numerator.to_integer().divide_to_float(@denominator.to_integer())
}

// Returns each weight's share of their total, or none if that total is zero.
pub fn shares(weights: [Nat]) -> List<Fraction>? {
  spec whole = weights.sum(weight => weight.value())

  claim (result is none) == (whole == 0)
  claim if result is some(parts) {
    parts.size == weights.size
      and every i in 0..parts.size { parts[i].is_ratio(weights[i].value(), whole) }
  }

  claim if result is some(parts) { add_up_to_one(parts) }

  var total = Nat.zero()
  for at, weight in weights {
    invariant total.value() == weights[..at].sum(each => each.value())

    total = total.add(weight)
  }

  if total.is_zero() { return none }

  var parts = List<Fraction>()
  for at, weight in weights {
    invariant parts.sum(part => part.numerator_over(whole))
      == weights[..at].sum(each => each.value())

    share = Fraction(weight, total)
    proof numerator_is_unique(share, weight.value(), whole)
    parts.push(share)
  }

  // The weights' total serves as the common denominator.
  prove make_a_whole(parts, Denominator { value: whole })
  parts
}

pub fn divide_exactly(number: Nat, divisor: Nat) -> Nat {
  claim divisor.value() > 0 and result.value() * divisor.value() == number.value()

  if divisor.to_u64() == 1 { return number }
  division = number.div_rem(divisor) else panic("the divisor is never zero")
  if not division.remainder.is_zero() { panic("the divisor is always a factor") }
  division.quotient
}

pub spec fn Fraction.is_ratio(self, top: Int, bottom: Int) -> Bool {
  @numerator.value() * bottom == top * @denominator.value()
}

pub spec fn Fraction.exceeds(self, other: Fraction) -> Bool {
  @numerator.value() * other.denominator.value() > other.numerator.value() * @denominator.value()
}

// Whether this is less than 1/bottom from top/bottom.
pub spec fn Fraction.is_within_one_of(self, top: Int, bottom: Int) -> Bool {
  (top - 1) * @denominator.value() < @numerator.value() * bottom < (top + 1) * @denominator.value()
}

pub spec fn add_up_to_one(parts: [Fraction]) -> Bool {
  any common: Denominator { make_a_whole(parts, common) }
}

// Unlike a plain Int, this can have any size.
spec data Denominator { value: Int }

// Every part can be written over the common denominator, and the numerators then add up to it.
spec fn make_a_whole(parts: [Fraction], common: Denominator) -> Bool {
  common.value > 0
    and (every part in parts {
      part.is_ratio(part.numerator_over(common.value), common.value)
    })
    and parts.sum(part => part.numerator_over(common.value)) == common.value
}

spec fn Fraction.numerator_over(self, common: Int) -> Int {
  @numerator.value() * common / @denominator.value()
}

proof fn numerator_is_unique(part: Fraction, top: Int, bottom: Int) {
  require part.is_ratio(top, bottom)
  claim part.numerator_over(bottom) == top
}

proof fn same_order(a: Fraction, b: Fraction, common: Int) {
  spec (a_top, b_top) = (a.numerator_over(common), b.numerator_over(common))
  spec (a_bottom, b_bottom) = (a.denominator.value(), b.denominator.value())
  spec gap = a.numerator.value() * b_bottom - b.numerator.value() * a_bottom
  claim if common > 0 and a.is_ratio(a_top, common) and b.is_ratio(b_top, common) {
    (gap < 0) == (a_top < b_top) and (gap > 0) == (a_top > b_top)
  }
}

internal proof fn order_of_numerators(
  a: Fraction,
  a_top: Int,
  b: Fraction,
  b_top: Int,
  common: Int,
) {
  require common > 0, a.is_ratio(a_top, common), b.is_ratio(b_top, common)
  claim a.exceeds(b) == (a_top > b_top)
}

// Parts that make a whole over one common denominator do so over any other.
internal proof fn numerators_add_up(parts: [Fraction], tops: [Nat], common: Int) {
  require add_up_to_one(parts), tops.size == parts.size
  require every at, top in tops { parts[at].is_ratio(top.value(), common) }
  claim tops.sum(top => top.value()) == common

  prove every other: Denominator {
    if make_a_whole(parts, other) { tops.sum(top => top.value()) == common }
  } by {
    sums_in_proportion(parts, tops, common, other.value)
  }
}

proof fn sums_in_proportion(parts: [Fraction], tops: [Nat], common: Int, other: Int) {
  require tops.size == parts.size
  require every at, top in tops { parts[at].is_ratio(top.value(), common) }
  require every part in parts { part.is_ratio(part.numerator_over(other), other) }
  claim tops.sum(top => top.value()) * other
    == parts.sum(part => part.numerator_over(other)) * common

  if parts.size > 0 {
    last = parts.size - 1
    sums_in_proportion(parts[..last], tops[..last], common, other)
    prove tops[last].value() * other == parts[last].numerator_over(other) * common
  }
}
