import /odds { Program }

fn of(numerator: u64, denominator: u64) -> Fraction {
  Fraction(Nat.from_u64(numerator), Nat.from_u64(denominator))
}

fn shown_shares(weights: [u64]) -> Text? {
  parts = try shares(weights.map(weight => Nat.from_u64(weight)))
  parts.map(part => "{part}").join(" ")
}

test "a fraction is in lowest terms" {
  expect of(18, 32) == of(9, 16)
  expect "{of(18, 32)} {of(7, 7)} {of(0, 7)}" == "9/16 1 0"
}

test "a fraction whose terms are too long for a float still has a nearest one" {
  huge = Nat.from_u64(3).pow(2000)
  expect Fraction(huge.add(Nat.from_u64(1)), huge.shl(2)).to_float() == 0.25
}

test shown_shares {
  [9, 3, 3, 1] => "9/16 3/16 3/16 1/16"
  [2, 4]       => "1/3 2/3"
  [0, 5]       => "0 1"
  [0xffff_ffff_ffff_ffff, 0xffff_ffff_ffff_ffff] => "1/2 1/2"
  [0, 0]       => none
  []           => none
}

test "fractions sort by their values" {
  var chances: List<Fraction> = [of(1, 2), of(1, 1), of(1, 3), of(0, 1), of(2, 4)]
  chances.sort_with((a, b) => a.compare(b) < 0)
  expect "{chances}" == "[0, 1/3, 1/2, 1/2, 1]"
}

test "fractions that are too close for a float are told apart" {
  size = Nat.from_u64(2).pow(each(60, 64, 8000))
  (one_more, two_more) = (size.add(Nat.from_u64(1)), size.add(Nat.from_u64(2)))
  (lower, higher) = (Fraction(size, one_more), Fraction(one_more, two_more))
  expect lower.to_float() == higher.to_float()
  expect lower.compare(higher) == -1 and higher.compare(lower) == 1
}

fn evidence_of_2000_firsts(values: [Int]) -> Fraction {
  var guess = Program()
  guess.repeat(2000, (edit fry) => fry.observe("first", fry.choose_evenly("fry", values).equals(0)))
  guess.run([]).evidence
}

test "two guesses aren't tied, though their evidence shows as 0" {
  (of_two, of_three) = (evidence_of_2000_firsts([0, 1]), evidence_of_2000_firsts([0, 1, 2]))
  expect of_two.to_float() == 0.0 and of_three.to_float() == 0.0
  expect of_two.compare(of_three) == 1 and of_three.compare(of_two) == -1
  expect of_two.compare(of_two) == 0
}
