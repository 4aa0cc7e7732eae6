// Chances as proofs see them. None of this is built into a program.

// A fraction of any length, which needn't be in lowest terms.
pub spec data Chance { top: Int, bottom: Int } where top >= 0 and bottom > 0

pub spec fn Chance.is_same_as(self, other: Chance) -> Bool {
  @top * other.bottom == other.top * @bottom
}

pub spec fn Chance.is_at_most_one(self) -> Bool { @top <= @bottom }

pub spec fn Chance.plus(self, other: Chance) -> Chance {
  Chance { top: @top * other.bottom + other.top * @bottom, bottom: @bottom * other.bottom }
}
