import ./fraction { Fraction }

fn Weights.numerator(self, row: Size) -> Nat {
  numerators = @numerators()
  numerators.ratio(row).mul(numerators.factor)
}

fn Weights.chances(self) -> List<Fraction> {
  List.filled_by(@count(), row => Fraction(@numerator(row), @denominator))
}

fn Weights.shown(self) -> Text { @chances().map(chance => "{chance}").join(" ") }

fn Weights.is_in_lowest_terms(self) -> Bool {
  var common = @denominator
  for row in 0..@count() { common = common.gcd(@numerator(row)) }
  common.to_u64() == 1
}

fn times(a: Fraction, b: Fraction) -> Fraction {
  Fraction(a.numerator.mul(b.numerator), a.denominator.mul(b.denominator))
}

fn plus(a: Fraction, b: Fraction) -> Fraction {
  top = a.numerator.mul(b.denominator).add(b.numerator.mul(a.denominator))
  Fraction(top, a.denominator.mul(b.denominator))
}

test "forking divides each row, and adding up joins rows" {
  var weights = Weights.certain()
  weights.fork([3, 1])
  weights.fork([3, 1])
  expect weights.shown() == "9/16 3/16 3/16 1/16"
  weights.add_up([0, 1, 1, 2], 3)
  expect weights.shown() == "9/16 3/8 1/16"
  expect weights.select([2, 0]).shown() == "1/16 9/16"
}

test "choices that have been merged away don't lengthen the denominator" {
  var weights = Weights.certain()
  for _ in 0..1000 {
    weights.fork([1, 6])
    weights.add_up([0, 0], 1)
    expect weights.denominator.limbs.size == 1
  }

  expect weights.shown() == "1"
}

type Share = u64 where it > 0

// Each step forks the two halves of the rows in its own way, joins them, and adds them up to four.
data Step { left: [Share; 2], right: [Share; 2], shortens: Bool }
type Steps = List<Step> where it.size <= 8

fn forked(chances: [Fraction], shares: [Share; 2]) -> List<Fraction> {
  total = Nat.from_u64(shares[0]).add(Nat.from_u64(shares[1]))
  shares.flat_map(share => chances.map(each => times(each, Fraction(Nat.from_u64(share), total))))
}

test "weights of any width agree with plain fractions" (steps: Steps) {
  var weights = Weights.certain()
  weights.fork([1, 2, 3, 4])
  var model = weights.chances()
  for step in steps {
    var right = weights.select([2, 3])
    weights = weights.select([0, 1])
    weights.fork([step.left[0], step.left[1]])
    right.fork([step.right[0], step.right[1]])
    weights.append(right)
    joined = forked(model[..2], step.left) + forked(model[2..], step.right)
    expect weights.chances() == joined

    weights.add_up([0, 1, 2, 3, 3, 2, 1, 0], 4)
    if step.shortens {
      weights.shorten_fully()
      expect weights.is_in_lowest_terms()
    }

    model = List.filled_by(4, row => plus(joined[row], joined[7 - row]))
    expect weights.chances() == model
  }
}

// Returns some rows of a choice, scaled so that each group has the chance that all of its rows had.
fn share_out(shares: [u64], groups: [Row], rows: [Row], max_bits: Size) -> Weights? {
  var totals = Weights.certain()
  totals.fork(shares)
  kept = totals.select(rows)
  totals.add_up(groups, Set.of(groups).size)
  kept.scaled_to(totals, rows.map(row => groups[row]), max_bits)
}

test "scaled rows keep their proportions, and make up their group's chance" (shares: [Share; 6]) {
  var whole = Weights.certain()
  whole.fork(shares)
  before = whole.chances()
  after = (share_out(shares, [0, 1, 0, 1, 0, 1], [0, 1, 2, 3], 8192) else panic("short")).chances()
  for row in [0, 1] {
    expect plus(after[row], after[row + 2])
      == plus(plus(before[row], before[row + 2]), before[row + 4])
    expect times(after[row], before[row + 2]) == times(after[row + 2], before[row])
  }
}

test "scaling gives up only for factors that can't cancel" {
  expect share_out([101, 1, 103, 1], [0, 0, 1, 1], [0, 2], 1)?.shown() == "51/103 52/103"
  expect share_out([1, 6, 1], [0, 0, 0], [0, 1], 3)?.shown() == "1/7 6/7"
  expect share_out([1, 6, 1], [0, 0, 0], [0, 1], 2) is none
}

test "a factor that every row has can cancel too" {
  var totals = Weights.certain()
  totals.fork([7, 1])
  totals = totals.select([0])
  totals.shorten_fully()
  totals.fork([1, 6, 1])
  kept = totals.select([0, 1])
  totals.add_up([0, 0, 0], 1)
  expect kept.scaled_to(totals, [0, 0], 1)?.shown() == "1/8 3/4"
}

// Each step forks a part of the rows, which then go to the end. Its sums may take in other rows.
data PartStep { start: u8, size: u8, shares: [Share; 2], mixes: Bool, shortens: Bool }
type PartSteps = List<PartStep> where it.size <= 5

test "weights in several batches agree with plain fractions" (steps: PartSteps) {
  var weights = Weights.certain()
  weights.fork(List.filled_by(12, row => u64(row + 1)))
  var model = weights.chances()
  for step in steps {
    (start, size) = (Int(step.start) % 6, 1 + Int(step.size) % 6)
    rows = List.filled_by(12, row => Row(row))
    var moved = weights.select(rows[start..start + size])
    weights = weights.select(rows[..start] + rows[start + size..])
    moved.fork(step.shares)
    weights.append_apart(moved)
    joined =
      model[..start] + model[start + size..] + forked(model[start..start + size], step.shares)
    expect weights.select([11, 0]).chances() == [joined[11], joined[0]]

    targets = List.filled_by(size, at => Row(if step.mixes { at } else { 11 - at }))
    weights.add_up(rows + targets, 12)
    expect (weights.batches.size == 1) == step.mixes
    if step.shortens {
      weights.shorten_fully()
      expect weights.is_in_lowest_terms()
    }

    model = copy joined[..12]
    for at, target in targets { model[target] = plus(model[target], joined[12 + at]) }
    expect weights.chances() == model
  }
}

// `append` would join batches as small as a test's.
fn Weights.append_apart(edit self, take other: Weights) {
  multiplier = copy other.denominator
  other.expand(@denominator)
  @expand(multiplier)
  @batches.append(take other.batches)
  @cancel_shared_factor()
}

test "a factor of long ratios that won't cancel is only taken out of a set that's alone" {
  var weights = Weights.certain()
  weights.fork([1, 1])
  for _ in 0..200 {
    weights.fork([7 * 3, 7 * 5, 8])
    weights = weights.select([0, 3])
  }

  (is_alone, before) = (each(false, true), weights.numerators().factor)
  weights.shorten_if_due(is_alone)
  expect weights.numerators().factor == if is_alone { Nat.from_u64(7).pow(200) } else { before }
}
