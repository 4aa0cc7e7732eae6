// The chances of a set of states, one for each row.
//
// They share a denominator, so adding two needs no division. No chance is more than one, so every
// numerator, and every sum of them, fits in as many 64-bit limbs as the denominator has. That lets
// them lie side by side in one list, with the lowest limb of each first.

must only panic explicitly

part proofs/weights

import big { Nat, limbs_value }
import ./chance { Chance }
import ./fraction { Fraction, divide_exactly }
import ./limbs as table { add_product, capacity, group_sum, is_table, numbers, push_scaled, scaled }

pub type Row = u32

pub type Weights {
  limbs: List<u64>,
  pub readonly denominator: Nat,
  // The length in bits that the denominator may reach before it's worth reducing again.
  reduce_past: Int = 64,
}
  claim is_table(@limbs, @denominator.limbs.size)
  // There's a row, every row has some chance, and together they have no more than one.
  claim are_chances(numbers(@limbs, @denominator.limbs.size), @denominator.value())

spec fn are_chances(tops: [Int], bottom: Int) -> Bool {
  tops.size > 0 and (every top in tops { top > 0 }) and 0 < tops.sum() <= bottom
}

// Each row's numerator.
pub spec fn Weights.tops(self) -> [Int] { numbers(@limbs, @denominator.limbs.size) }

pub spec fn Weights.bottom(self) -> Int { @denominator.value() }

// The chance of all the rows together.
pub spec fn Weights.mass(self) -> Chance { Chance { top: @tops().sum(), bottom: @bottom() } }

// Whether the rows' chances are these numerators over this denominator.
pub spec fn Weights.has_chances(self, tops: [Int], bottom: Int) -> Bool {
  scaled(@tops(), bottom) == scaled(tops, @bottom())
}

// One row, whose chance is one.
pub fn Weights.certain() -> Weights {
  claim result.tops() == [1] and result.bottom() == 1

  Weights { limbs: [1], denominator: Nat.from_u64(1) }
}

fn Weights.width(self) -> Size { @denominator.limbs.size }

pub fn Weights.count(self) -> Size {
  claim result == @tops().size

  @limbs.size / @width()
}

internal fn Weights.numerator(self, row: Size) -> Nat {
  proved require row < @tops().size
  claim result.value() == @tops()[row]

  Nat.from_limbs(@limbs.chunk(row, @width()))
}

// Returns the sum of the numerators.
pub fn Weights.total(self) -> Nat {
  claim result.value() == @tops().sum()

  var sum = List.filled(@width(), u64(0))
  proof {
    big.value_of_zeros(sum)
    fits_its_limbs(@denominator)
  }

  for row in 0..@count() {
    invariant limbs_value(sum) == @tops()[..row].sum()

    proof table.row_is_number(@limbs, @width(), row)
    add_product(edit sum, @limbs.chunk(row, @width()), 1)
  }

  Nat.from_limbs(sum)
}

// Each numerator times the first share, then each times the second, and so on.
pub spec fn split(tops: [Int], shares: [u64]) -> [Int] {
  claim result.size == tops.size * shares.size and result.sum() == tops.sum() * shares.sum()

  last = shares.last() else return []
  split(tops, shares[..shares.size - 1]) + scaled(tops, last)
}

// Divides every row in proportion to `shares`. All the rows for the first share come first.
internal fn Weights.fork(edit self, shares: [u64]) {
  proved require shares.size > 0, every share in shares { share > 0 }
  claim @has_chances(split((old self).tops(), shares), (old self).bottom() * shares.sum())
  claim @mass().is_same_as((old self).mass())

  var total = Nat.zero()
  for at, share in shares {
    invariant total.value() == shares[..at].sum()

    total = total.add(Nat.from_u64(share))
  }

  if @denominator.mul(total).bit_length() > @reduce_past { @reduce() }
  spec before = self

  denominator = @denominator.mul(total)
  width = denominator.limbs.size
  proof product_has_room(@denominator, total, denominator)
  var limbs = List<u64>()
  limbs.reserve(table.table_size(table.table_size(@count(), shares.size), width))
  for at, share in shares {
    invariant is_table(limbs, width) and numbers(limbs, width) == split(@tops(), shares[..at])

    proof products_fit(@tops(), @denominator.value(), share, denominator)
    push_scaled(edit limbs, width, @limbs, @width(), [share])
  }

  proof splitting_keeps_chances(@tops(), @bottom(), shares)
  self = Weights { ..self, limbs, denominator }
  proof splitting_in_proportion(
    before.tops(),
    before.bottom(),
    (old self).tops(),
    (old self).bottom(),
    shares,
  )
}

// Whether the rows' chances are those of `first`, and then those of `second`.
pub spec fn Weights.is_join_of(self, first: Weights, second: Weights) -> Bool {
  @has_chances(
    scaled(first.tops(), second.bottom()) + scaled(second.tops(), first.bottom()),
    first.bottom() * second.bottom(),
  )
}

// Adds the rows of `other` at the end.
internal fn Weights.append(edit self, other: Weights) {
  spec own = old self
  proved require @mass().plus(other.mass()).is_at_most_one()
  claim @is_join_of(own, other)

  common = @denominator.gcd(other.denominator)
  own_factor = divide_exactly(other.denominator, common)
  other_factor = divide_exactly(@denominator, common)
  denominator = @denominator.mul(own_factor)
  width = denominator.limbs.size
  proof {
    product_has_room(@denominator, own_factor, denominator)
    product_has_room(other.denominator, other_factor, denominator)
    products_fit(own.tops(), own.bottom(), own_factor.value(), denominator)
    products_fit(other.tops(), other.bottom(), other_factor.value(), denominator)
    joining_keeps_chances(own, other, common.value(), own_factor.value(), other_factor.value())
    denominator.equals_by_value(@denominator)
  }

  own_width = @width()
  var limbs = @limbs.take()
  if own_factor.to_u64() != 1 {
    unscaled = limbs.take()
    push_scaled(edit limbs, width, unscaled, own_width, own_factor.limbs)
  }

  prove is_table(limbs, width) and numbers(limbs, width) == scaled(own.tops(), own_factor.value())
  push_scaled(edit limbs, width, other.limbs, other.width(), other_factor.limbs)
  self = Weights { limbs, denominator, reduce_past: @reduce_past }
}

// Whether these are some of `count` rows, with none twice.
pub spec fn are_rows(rows: [Row], count: Int) -> Bool {
  (every row in rows { row < count }) and every j in 0..rows.size {
    every i in 0..j { rows[i] != rows[j] }
  }
}

// Returns just these rows.
internal fn Weights.select(self, rows: [Row]) -> Weights {
  proved require rows.size > 0, are_rows(rows, @tops().size)
  claim result.tops() == rows.map(row => @tops()[row]) and result.bottom() == @bottom()

  limbs = table.select(@limbs, @width(), rows)
  proof some_rows_weigh_less(@tops(), rows)
  Weights { ..self, limbs }
}

// Removes a row, and moves the last one into its place.
internal fn Weights.swap_remove(edit self, row: Size) {
  proved require row < @tops().size, @tops().size > 1
  claim @tops() == (old self).tops().swap_removed(row) and @bottom() == (old self).bottom()

  table.swap_remove(edit @limbs, @denominator.limbs.size, row)
}

// Replaces the rows by `count` sums, with each row added to the one that `groups` names for it.
internal fn Weights.add_up(edit self, groups: [Row], count: Size) {
  proved require groups.size == @tops().size, fills_groups(groups, count)
  claim @bottom() == (old self).bottom() and @tops().size == count
  claim every group, top in @tops() { top == group_sum((old self).tops(), groups, group) }

  proof fits_its_limbs(@denominator)
  prove every group in 0..count { group_sum(@tops(), groups, group) > 0 }

  @limbs = table.add_up(@limbs, @width(), groups, count)
}

// Whether each group of rows has the chance of its row in `totals`, shared in proportion to those
// that the rows have in `before`.
pub spec fn Weights.is_scaling_of(self, before: Weights, totals: Weights, groups: [Row]) -> Bool {
  @tops().size == groups.size
    and before.tops().size == groups.size
    and (every group, total in totals.tops() {
      group_sum(@tops(), groups, group) * totals.bottom() == total * @bottom()
    })
    and every row, group in groups {
      @tops()[row] * group_sum(before.tops(), groups, group)
        == before.tops()[row] * group_sum(@tops(), groups, group)
    }
}

// Whether each row is in one of `count` groups, and each of those has a row.
pub spec fn fills_groups(groups: [Row], count: Int) -> Bool {
  (every group in groups { group < count }) and every group in 0..count {
    any row in 0..groups.size { groups[row] == group }
  }
}

// Returns the rows scaled so that those in each group add up to that group's row of `totals`. It's
// none if that would take a denominator of more than `max_bits`, even in lowest terms.
internal fn Weights.scaled_to(self, totals: Weights, groups: [Row], max_bits: Size) -> Weights? {
  proved require groups.size == @tops().size, fills_groups(groups, totals.tops().size)
  claim if result is some(weights) { weights.is_scaling_of(self, totals, groups) }

  var sums = copy self
  sums.add_up(groups, totals.count())
  gains = List.filled_by(totals.count(), at => Fraction(totals.numerator(at), sums.numerator(at)))
  scale = try @scale_for(gains, groups, max_bits)
  denominator = totals.denominator.mul(scale)
  width = denominator.limbs.size
  proof fits_its_limbs(denominator)
  var limbs = List<u64>()
  for row, group in groups {
    invariant is_table(limbs, width) and numbers(limbs, width).size == row
    invariant every k in 0..row {
      numbers(limbs, width)[k] * sums.tops()[groups[k]]
        == @tops()[k] * (totals.tops()[groups[k]] * scale.value())
    }

    gain = gains[group]
    numerator = divide_exactly(@numerator(row).mul(gain.numerator).mul(scale), gain.denominator)
    proof {
      row_is_in_its_group(@tops(), groups, row)
      prove totals.tops()[group] <= totals.bottom()
      gaining(
        numerator.value(),
        @tops()[row],
        gain,
        totals.tops()[group],
        sums.tops()[group],
        scale.value(),
      )
    }

    prove numerator.value() <= denominator.value()
    padded = numerator.low_limbs(width)
    proof big.limb_place_value(width)
    prove limbs_value(padded) == numerator.value()
    proof table.one_more_row(limbs, padded)
    limbs.extend(padded)
  }

  proof scaling_groups(numbers(limbs, width), @tops(), groups, sums.tops(), totals, scale.value())
  Weights { limbs, denominator, reduce_past: @reduce_past }
}

// Returns the least number that makes each numerator times its group's gain a whole number. Every
// group can add a factor, so this gives up as soon as it's too long.
fn Weights.scale_for(self, gains: [Fraction], groups: [Row], max_bits: Size) -> Nat? {
  proved require groups.size == @tops().size, every group in groups { group < gains.size }
  claim if result is some(scale) { scale.value() > 0 }

  var scale = Nat.from_u64(1)
  for row, group in groups {
    divisor = gains[group].denominator
    scale = scale.mul(divide_exactly(divisor, divisor.gcd(@numerator(row).mul(scale))))
    if scale.bit_length() > max_bits { return none }
  }

  scale
}

// Cancels every factor that the denominator shares with all the numerators.
pub fn Weights.reduce(edit self) {
  claim @has_chances((old self).tops(), (old self).bottom())

  if @width() == 1 { @reduce_narrow() } else { @reduce_wide() }
  @reduce_past = max(64, 2 * @denominator.bit_length())
}

fn Weights.reduce_narrow(edit self) {
  proved require @denominator.limbs.size == 1
  claim @has_chances((old self).tops(), (old self).bottom())

  proof table.narrow_numbers(@limbs)
  whole = @denominator.limbs[0]
  var common = whole
  for row, numerator in @limbs {
    // It divides the denominator, and every numerator so far.
    invariant common > 0 and whole % common == 0
    invariant every k in 0..row { @limbs[k] % common == 0 }

    if numerator % common != 0 {
      smaller = common_factor(common, numerator)

      // So does any factor of it.
      proof factor_of_factor(whole, common, smaller)
      prove every k in 0..row { @limbs[k] % smaller == 0 }

      common = smaller
    }

    if common == 1 { return }
  }

  denominator = Nat.from_u64(whole / common)
  for edit numerator in @limbs { numerator /= common }
  proof {
    fits_its_limbs(denominator)
    table.narrow_numbers(@limbs)
  }

  proof cancelling(old self, numbers(@limbs, 1), denominator.value(), common)
  @denominator = denominator
}

// std's `gcd` doesn't claim that its result divides both numbers.
fn common_factor(first: u64, second: u64) -> u64 {
  proved require first > 0
  claim result > 0 and first % result == 0 and second % result == 0

  var a = first, b = second
  while b != 0 { (a, b) = (b, a % b) }

  proof euclid_divides(first, second)
  a
}

fn Weights.reduce_wide(edit self) {
  claim @has_chances((old self).tops(), (old self).bottom())

  var common = @denominator
  for row in 0..@count() {
    common = common.gcd(@numerator(row))
    if common.to_u64() == 1 { return }
  }

  denominator = divide_exactly(@denominator, common)
  width = denominator.limbs.size
  proof fits_its_limbs(denominator)
  var limbs = List<u64>()
  for row in 0..@count() {
    invariant is_table(limbs, width) and numbers(limbs, width).size == row
    invariant every k in 0..row { numbers(limbs, width)[k] * common.value() == @tops()[k] }

    numerator = divide_exactly(@numerator(row), common)
    prove @tops()[row] <= @bottom()
    prove numerator.value() <= denominator.value()
    padded = numerator.low_limbs(width)
    proof big.limb_place_value(width)
    prove limbs_value(padded) == numerator.value()
    proof table.one_more_row(limbs, padded)
    limbs.extend(padded)
  }

  prove scaled(numbers(limbs, width), common.value()) == @tops()
  proof cancelling(self, numbers(limbs, width), denominator.value(), common.value())
  self = Weights { limbs, denominator }
}
