// The chances of a set of states, one for each row.
//
// They share a denominator, so adding two needs no division. No chance is more than one, so every
// numerator, and every sum of them, fits in as many 64-bit limbs as the denominator has. That lets
// them lie side by side in one list, with the lowest limb of each first.

import big { Nat }
import u128
import ./fraction { divide_exactly }

pub type Row = u32

pub type Weights {
  limbs: List<u64>,
  pub readonly denominator: Nat,
  // The length in bits that the denominator may reach before it's worth reducing again.
  reduce_past: Int = 64,
}

// One row, whose chance is one.
pub fn Weights.certain() -> Weights { Weights { limbs: [1], denominator: Nat.from_u64(1) } }

fn Weights.width(self) -> Int { @denominator.limbs.size }

pub fn Weights.count(self) -> Int { @limbs.size / @width() }

pub fn Weights.numerator(self, row: Int) -> Nat { Nat.from_limbs(@limbs.chunk(row, @width())) }

// Returns the sum of the numerators.
pub fn Weights.total(self) -> Nat {
  var sum = List.filled(@width(), u64(0))
  for numerator in @limbs.chunks(@width()) { add_product(edit sum, numerator, 1) }
  Nat.from_limbs(sum)
}

// Divides every row in proportion to `shares`. All the rows for the first share come first.
pub fn Weights.fork(edit self, shares: [u64]) {
  var total = Nat.zero()
  for share in shares { total = total.add(Nat.from_u64(share)) }
  if @denominator.mul(total).bit_length() > @reduce_past { @reduce() }

  var forked = Weights { ..self, limbs: [], denominator: @denominator.mul(total) }
  forked.limbs.reserve(@count() * shares.size * forked.width())
  for share in shares { forked.push_scaled(self, [share]) }
  self = forked
}

// Adds the rows of `other` at the end. The two sets' chances mustn't add up to more than one.
pub fn Weights.append(edit self, other: Weights) {
  common = @denominator.gcd(other.denominator)
  own_factor = divide_exactly(other.denominator, common)
  other_factor = divide_exactly(@denominator, common)
  if own_factor.to_u64() != 1 {
    var scaled = Weights { ..self, limbs: [], denominator: @denominator.mul(own_factor) }
    scaled.push_scaled(self, own_factor.limbs)
    self = scaled
  }

  @push_scaled(other, other_factor.limbs)
}

// Returns just these rows.
pub fn Weights.select(self, rows: [Row]) -> Weights {
  width = @width()
  if width == 1 {
    return Weights { ..self, limbs: rows.map(row => @limbs[row]) }
  }

  var limbs = List<u64>()
  limbs.reserve(rows.size * width)
  for row in rows { limbs.extend(@limbs.chunk(row, width)) }
  Weights { ..self, limbs }
}

// Replaces the rows by `count` sums, with each row added to the one that `groups` names for it.
pub fn Weights.add_up(edit self, groups: [Row], count: Size) {
  require groups.size == @count()

  width = @width()
  var sums = List.filled(count * width, u64(0))
  if width == 1 {
    for row, group in groups { sums[group] += @limbs[row] }
  } else {
    for row, group in groups {
      add_product(edit sums.chunk(group, width), @limbs.chunk(row, width), 1)
    }
  }

  @limbs = sums
}

// Cancels every factor that the denominator shares with all the numerators.
pub fn Weights.reduce(edit self) {
  if @width() == 1 { @reduce_narrow() } else { @reduce_wide() }
  @reduce_past = max(64, 2 * @denominator.bit_length())
}

fn Weights.reduce_narrow(edit self) {
  var common = @denominator.limbs[0]
  for numerator in @limbs {
    if numerator % common != 0 { common = common.gcd(numerator) }
    if common == 1 { return }
  }

  for edit numerator in @limbs { numerator /= common }
  @denominator = Nat.from_u64(@denominator.limbs[0] / common)
}

fn Weights.reduce_wide(edit self) {
  var common = @denominator
  for row in 0..@count() {
    common = common.gcd(@numerator(row))
    if common.to_u64() == 1 { return }
  }

  var reduced = Weights { limbs: [], denominator: divide_exactly(@denominator, common) }
  for row in 0..@count() {
    reduced.limbs.extend(divide_exactly(@numerator(row), common).low_limbs(reduced.width()))
  }

  self = reduced
}

// Adds a row for each of `source`'s, with its numerator multiplied by the limbs in `factor`.
fn Weights.push_scaled(edit self, source: Weights, factor: [u64]) {
  width = @width()
  source_width = source.width()
  start = @limbs.size
  @limbs.grow_by(source.count() * width, 0)
  edit added = @limbs[start..]
  if width == 1 {
    for row, numerator in source.limbs { added[row] = numerator * factor[0] }
    return
  }

  for row in 0..source.count() {
    edit product = added.chunk(row, width)
    for place, limb in factor {
      add_product(edit product[place..], source.limbs.chunk(row, source_width), limb)
    }
  }
}

// Adds `number` times `factor` to `sum`.
fn add_product(edit sum: [u64], number: [u64], factor: u64) {
  require number.size <= sum.size

  var carry: u64 = 0
  for at, limb in number {
    product = u128.mul_wide(limb, factor)
    low = product.low +% carry
    total = sum[at] +% low
    carry = product.high + u64(low < carry) + u64(total < low)
    sum[at] = total
  }

  for edit limb in sum[number.size..] {
    limb = limb +% carry
    carry = u64(limb < carry)
  }

  if carry != 0 { panic("a chance is never more than one") }
}
