// The chances of a set of states, one for each row.
//
// They share a denominator, so adding two needs no division.

must only panic explicitly

part proofs/weights

import big { Nat }
import ./batch { Batch, Row, are_rows, fills_groups, split }
import ./chance { Chance }
import ./fraction { divide_exactly }
import ./limbs { group_sum, scaled }

pub type Weights {
  pub readonly numerators: Batch,
  pub readonly denominator: Nat,
  // The length in bits that the denominator may reach before it's worth cancelling again.
  cancel_past: Int = 64,
}
  // There's a row, every row has some chance, and together they have no more than one.
  claim are_chances(@numerators.tops(), @denominator.value())

spec fn are_chances(tops: [Int], bottom: Int) -> Bool {
  tops.size > 0 and (every top in tops { top > 0 }) and 0 < tops.sum() <= bottom
}

// Each row's numerator.
pub spec fn Weights.tops(self) -> [Int] { @numerators.tops() }

pub spec fn Weights.bottom(self) -> Int { @denominator.value() }

// The chance of all the rows together.
pub spec fn Weights.mass(self) -> Chance { Chance { top: @tops().sum(), bottom: @bottom() } }

// Whether the rows' chances are these numerators over this denominator.
pub spec fn Weights.has_chances(self, tops: [Int], bottom: Int) -> Bool {
  scaled(@tops(), bottom) == scaled(tops, @bottom())
}

// One row, whose chance is one.
pub fn Weights.certain() -> Weights {
  claim result.tops() == [1] and result.bottom() == 1

  Weights { numerators: Batch.one(), denominator: Nat.from_u64(1) }
}

pub fn Weights.count(self) -> Size {
  claim result == @tops().size

  @numerators.count()
}

// Divides every row in proportion to `shares`. All the rows for the first share come first.
internal fn Weights.fork(edit self, shares: [u64]) {
  proved require shares.size > 0, every share in shares { share > 0 }
  claim @has_chances(split((old self).tops(), shares), (old self).bottom() * shares.sum())
  claim @mass().is_same_as((old self).mass())

  var total = Nat.zero()
  for at, share in shares {
    invariant total.value() == shares[..at].sum()

    total = total.add(Nat.from_u64(share))
  }

  @numerators.fork(shares, total)
  @denominator = @denominator.mul(total)
  if @denominator.bit_length() > @cancel_past { @cancel() }
}

// Whether the rows' chances are those of `first`, and then those of `second`.
pub spec fn Weights.is_join_of(self, first: Weights, second: Weights) -> Bool {
  @has_chances(
    scaled(first.tops(), second.bottom()) + scaled(second.tops(), first.bottom()),
    first.bottom() * second.bottom(),
  )
}

// Adds the rows of `other` at the end.
internal fn Weights.append(edit self, other: Weights) {
  spec own = old self
  proved require @mass().plus(other.mass()).is_at_most_one()
  claim @is_join_of(own, other)

  common = @denominator.gcd(other.denominator)
  own_factor = divide_exactly(other.denominator, common)
  other_factor = divide_exactly(@denominator, common)
  var first = copy @numerators, second = copy other.numerators
  first.scale(own_factor)
  second.scale(other_factor)
  @numerators = batch.join([first, second])
  @denominator = @denominator.mul(own_factor)

  // If just one side of a branch went on cancelling, it would do so on every pass of a loop.
  if @cancel_past != other.cancel_past { @cancel() }
}

// Returns just these rows.
internal fn Weights.select(self, rows: [Row]) -> Weights {
  proved require rows.size > 0, are_rows(rows, @tops().size)
  claim result.tops() == rows.map(row => @tops()[row]) and result.bottom() == @bottom()

  proof batch.some_rows_weigh_less(@tops(), rows)
  Weights { ..self, numerators: @numerators.select(rows) }
}

// Removes a row, and moves the last one into its place.
internal fn Weights.swap_remove(edit self, row: Size) {
  proved require row < @tops().size, @tops().size > 1
  claim @tops() == (old self).tops().swap_removed(row) and @bottom() == (old self).bottom()

  @numerators.swap_remove(row)
}

// Replaces the rows by `count` sums, with each row added to the one that `groups` names for it.
internal fn Weights.add_up(edit self, groups: [Row], count: Size) {
  proved require groups.size == @tops().size, fills_groups(groups, count)
  claim @bottom() == (old self).bottom() and @tops().size == count
  claim every group, top in @tops() { top == group_sum((old self).tops(), groups, group) }

  @numerators.add_up(groups, count)
}

// Whether each group of rows has the chance of its row in `totals`, shared in proportion to those
// that the rows have in `before`.
pub spec fn Weights.is_scaling_of(self, before: Weights, totals: Weights, groups: [Row]) -> Bool {
  @tops().size == groups.size
    and before.tops().size == groups.size
    and (every group, total in totals.tops() {
      group_sum(@tops(), groups, group) * totals.bottom() == total * @bottom()
    })
    and every row, group in groups {
      @tops()[row] * group_sum(before.tops(), groups, group)
        == before.tops()[row] * group_sum(@tops(), groups, group)
    }
}

// Returns the rows scaled so that those in each group add up to that group's row of `totals`. It's
// none if that would take a denominator of more than `max_bits`, even in lowest terms.
internal fn Weights.scaled_to(self, totals: Weights, groups: [Row], max_bits: Size) -> Weights? {
  proved require groups.size == @tops().size, fills_groups(groups, totals.tops().size)
  claim if result is some(weights) { weights.is_scaling_of(self, totals, groups) }

  (numerators, scale) = try @numerators.scaled_to(totals.numerators, groups, max_bits)
  Weights { numerators, denominator: totals.denominator.mul(scale), cancel_past: @cancel_past }
}

// Cancels every factor that the denominator shares with all the numerators.
pub fn Weights.reduce(edit self) {
  claim @has_chances((old self).tops(), (old self).bottom())

  @numerators.factor_out(1)
  @cancel()
}

// Cancels what it can without looking at any row.
fn Weights.cancel(edit self) {
  claim @has_chances((old self).tops(), (old self).bottom())

  common = @denominator.gcd(@numerators.factor)
  @numerators.cancel(common)
  @denominator = divide_exactly(@denominator, common)
  @cancel_past = max(64, 2 * @denominator.bit_length())
}
