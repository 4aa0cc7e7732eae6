fn of(numerator: u64, denominator: u64) -> Fraction {
  Fraction(Nat.from_u64(numerator), Nat.from_u64(denominator))
}

fn shown_shares(weights: [u64]) -> Text? {
  parts = try shares(weights.map(weight => Nat.from_u64(weight)))
  parts.map(part => "{part}").join(" ")
}

test "a fraction is in lowest terms" {
  expect of(18, 32) == of(9, 16)
  expect "{of(18, 32)} {of(7, 7)} {of(0, 7)}" == "9/16 1 0"
}

test "a fraction whose terms are too long for a float still has a nearest one" {
  huge = Nat.from_u64(3).pow(2000)
  expect Fraction(huge.add(Nat.from_u64(1)), huge.shl(2)).to_float() == 0.25
}

test shown_shares {
  [9, 3, 3, 1] => "9/16 3/16 3/16 1/16"
  [2, 4]       => "1/3 2/3"
  [0, 5]       => "0 1"
  [0xffff_ffff_ffff_ffff, 0xffff_ffff_ffff_ffff] => "1/2 1/2"
  [0, 0]       => none
  []           => none
}
