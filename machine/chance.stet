// Chances as proofs see them. None of this is built into a program.

// A fraction of any length, which needn't be in lowest terms.
pub spec data Chance { top: Int, bottom: Int } where top >= 0 and bottom > 0

pub spec fn nothing() -> Chance { Chance { top: 0, bottom: 1 } }

pub spec fn certainty() -> Chance { Chance { top: 1, bottom: 1 } }

pub spec fn Chance.is_same_as(self, other: Chance) -> Bool {
  @top * other.bottom == other.top * @bottom
}

pub spec fn Chance.is_at_most(self, other: Chance) -> Bool {
  @top * other.bottom <= other.top * @bottom
}

pub spec fn Chance.is_at_most_one(self) -> Bool { @is_at_most(certainty()) }

pub spec fn Chance.plus(self, other: Chance) -> Chance {
  Chance { top: @top * other.bottom + other.top * @bottom, bottom: @bottom * other.bottom }
}

internal proof fn adding_in_any_order(a: Chance, b: Chance, c: Chance) {
  claim a.plus(b).plus(c) == a.plus(b.plus(c)) and a.plus(b).plus(c) == a.plus(c).plus(b)
}

internal proof fn adding_the_same(a: Chance, b: Chance, same_as_b: Chance) {
  require b.is_same_as(same_as_b)
  claim a.plus(b).is_same_as(a.plus(same_as_b)) and b.plus(a).is_same_as(same_as_b.plus(a))
}

internal proof fn parts_are_smaller(a: Chance, b: Chance) {
  claim a.is_at_most(a.plus(b)) and b.is_at_most(a.plus(b))
}

internal proof fn order_chains(a: Chance, b: Chance, c: Chance) {
  require a.is_at_most(b), b.is_at_most(c)
  claim a.is_at_most(c)
}

internal proof fn sameness_chains(a: Chance, b: Chance, c: Chance) {
  require a.is_same_as(b), b.is_same_as(c)
  claim a.is_same_as(c)
}

internal proof fn cancelling(a: Chance, b: Chance, factor: Int) {
  require factor > 0, a.top * (b.bottom * factor) == b.top * factor * a.bottom
  claim a.is_same_as(b)
}

// What one chance loses, another gains.
internal proof fn handing_over(a: Chance, b: Chance, less: Chance, more: Chance, moved: Chance) {
  require a.is_same_as(less.plus(moved)), more.is_same_as(b.plus(moved))
  claim less.plus(more).is_same_as(a.plus(b))
}

internal proof fn part_fits(whole: Chance, rest: Chance, piece: Chance, other: Chance) {
  require whole.is_same_as(rest.plus(piece)), whole.plus(other).is_at_most_one()
  claim other.plus(piece).is_at_most_one()

  handing_over(whole, other, rest, other.plus(piece), piece)
  parts_are_smaller(rest, other.plus(piece))
}
