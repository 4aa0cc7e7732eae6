// The chances of a set of states, one for each row.
//
// They share a denominator, so adding two needs no division. Where sets meet, each one's numerators
// stay in a batch of their own where they can. So the states that skip a
// branch cost no arithmetic for each row, and their ratios don't grow with that branch's choices.

must only panic explicitly

part proofs/weights

import big { Nat }
import ./batch { Batch, Row, are_rows, count_of, fills_groups, join, shared_factor, split, tops_of }
import ./chance { Chance }
import ./fraction { divide_exactly }
import ./limbs { group_sum, scaled }

// Batches with fewer limbs than this, on average, take longer to keep apart than to join.
const limbs_per_batch = 256

pub type Weights {
  batches: List<Batch>,
  pub readonly denominator: Nat,
  // The length in bits that the denominator may reach before it's worth cancelling again.
  cancel_past: Int = 64,
}
  // There's a row, every row has some chance, and together they have no more than one.
  claim are_chances(tops_of(@batches), @denominator.value())

spec fn are_chances(tops: [Int], bottom: Int) -> Bool {
  tops.size > 0 and (every top in tops { top > 0 }) and 0 < tops.sum() <= bottom
}

// Each row's numerator.
pub spec fn Weights.tops(self) -> [Int] { tops_of(@batches) }

pub spec fn Weights.bottom(self) -> Int { @denominator.value() }

// The chance of all the rows together.
pub spec fn Weights.mass(self) -> Chance { Chance { top: @tops().sum(), bottom: @bottom() } }

// Whether the rows' chances are these numerators over this denominator.
pub spec fn Weights.has_chances(self, tops: [Int], bottom: Int) -> Bool {
  scaled(@tops(), bottom) == scaled(tops, @bottom())
}

// One row, whose chance is one.
pub fn Weights.certain() -> Weights {
  claim result.tops() == [1] and result.bottom() == 1

  Weights { batches: [Batch.one()], denominator: Nat.from_u64(1) }
}

pub fn Weights.count(self) -> Size {
  claim result == @tops().size

  count_of(@batches)
}

fn Weights.limb_count(self) -> i128 { @batches.sum(each => i128(each.limb_count())) }

// Returns the sizes of the runs of rows that a choice should split one at a time. That keeps the
// batches apart, which pays for copying the states once their ratios are long.
pub fn Weights.runs(self) -> List<Size> {
  claim result.sum() == @tops().size and every size in result { size > 0 }

  if @limb_count() < i128(@count()) * i128(@batches.size) { return [@count()] }
  @batches.map(each => each.count())
}

// Returns all the rows' numerators in one batch.
pub fn Weights.numerators(self) -> Batch {
  claim result.tops() == @tops()

  if @batches is [only] { only } else { join(@batches) }
}

fn Weights.join_batches(edit self) {
  claim @batches.size == 1
    and @batches[0].tops() == (old self).tops()
    and @tops() == (old self).tops()

  if @batches.size > 1 { @batches = [join(@batches)] }
}

// Divides every row in proportion to `shares`. All the rows for the first share come first.
internal fn Weights.fork(edit self, shares: [u64]) {
  proved require shares.size > 0, every share in shares { share > 0 }
  claim @has_chances(split((old self).tops(), shares), (old self).bottom() * shares.sum())
  claim @mass().is_same_as((old self).mass())

  var total = Nat.zero()
  for at, share in shares {
    invariant total.value() == shares[..at].sum()

    total = total.add(Nat.from_u64(share))
  }

  @join_batches()
  @batches[0].fork(shares, total)
  @denominator = @denominator.mul(total)
  if @denominator.bit_length() > @cancel_past { @cancel() }
}

// Whether the rows' chances are those of `first`, and then those of `second`.
pub spec fn Weights.is_join_of(self, first: Weights, second: Weights) -> Bool {
  @has_chances(
    scaled(first.tops(), second.bottom()) + scaled(second.tops(), first.bottom()),
    first.bottom() * second.bottom(),
  )
}

// Adds the rows of `other` at the end.
internal fn Weights.append(edit self, take other: Weights) {
  spec own = old self
  proved require @mass().plus(other.mass()).is_at_most_one()
  claim @is_join_of(own, other)

  if @denominator != other.denominator {
    common = @denominator.gcd(other.denominator)
    own_multiplier = divide_exactly(other.denominator, common)
    other.expand(divide_exactly(@denominator, common))
    @expand(own_multiplier)
  }

  @batches.append(take other.batches)
  if @limb_count() < limbs_per_batch * @batches.size { @join_batches() }

  // If just one side has cancelled, that has been undone, so it's due for them both.
  if @cancel_past != other.cancel_past { @cancel_past = 64 }
}

// Multiplies the denominator and every numerator.
fn Weights.expand(edit self, multiplier: Nat) {
  proved require multiplier.value() > 0
  claim @tops() == scaled((old self).tops(), multiplier.value())
  claim @bottom() == (old self).bottom() * multiplier.value()

  if multiplier.to_u64() == 1 { return }
  for edit each in @batches { each.scale(multiplier) }
  @denominator = @denominator.mul(multiplier)
}

// Returns just these rows.
internal fn Weights.select(self, rows: [Row]) -> Weights {
  proved require rows.size > 0, are_rows(rows, @tops().size)
  claim result.tops() == rows.map(row => @tops()[row]) and result.bottom() == @bottom()

  proof batch.some_rows_weigh_less(@tops(), rows)
  if @batches is [only] { return Weights { ..self, batches: [only.select(rows)] } }
  if not rows.is_sorted() {
    return Weights { ..self, batches: [join(@batches).select(rows)] }
  }

  var batches = List<Batch>(), start = 0, done = 0
  for each in @batches {
    end = start + each.count()
    own = rows[done..rows.partition_point(row => row < end)]
    if own.size == each.count() {
      batches.push(each)
    } else if not own.is_empty() {
      batches.push(each.select(own.map(row => Row(row - start))))
    }

    start = end
    done += own.size
  }

  Weights { ..self, batches }
}

// Removes a row, and moves the last one into its place.
internal fn Weights.swap_remove(edit self, row: Size) {
  proved require row < @tops().size, @tops().size > 1
  claim @tops() == (old self).tops().swap_removed(row) and @bottom() == (old self).bottom()

  @join_batches()
  @batches[0].swap_remove(row)
}

// Replaces the rows by `count` sums, with each row added to the one that `groups` names for it.
internal fn Weights.add_up(edit self, groups: [Row], count: Size) {
  proved require groups.size == @tops().size, fills_groups(groups, count)
  claim @bottom() == (old self).bottom() and @tops().size == count
  claim every group, top in @tops() { top == group_sum((old self).tops(), groups, group) }

  if @batches.size > 1 and are_apart(@batches, groups) {
    @batches = add_up_apart(@batches, groups)
  } else {
    @join_batches()
    @batches[0].add_up(groups, count)
  }
}

// Whether each batch's groups all come after those of the one before.
fn are_apart(batches: [Batch], groups: [Row]) -> Bool {
  var start = 0, first = 0
  for each in batches {
    own = groups[start..start + each.count()]
    if own.any(group => group < first) { return false }
    start += own.size
    first = Int(own.max() else never) + 1
  }

  true
}

fn add_up_apart(batches: [Batch], groups: [Row]) -> List<Batch> {
  var sums = List<Batch>(), start = 0, first = 0
  for each in batches {
    own = groups[start..start + each.count()].map(group => Row(group - first))
    var sum = copy each
    if not own.size.all_below(row => own[row] == row) {
      sum.add_up(own, Int(own.max() else never) + 1)
    }

    start += own.size
    first += sum.count()
    sums.push(sum)
  }

  sums
}

// Whether each group of rows has the chance of its row in `totals`, shared in proportion to those
// that the rows have in `before`.
pub spec fn Weights.is_scaling_of(self, before: Weights, totals: Weights, groups: [Row]) -> Bool {
  @tops().size == groups.size
    and before.tops().size == groups.size
    and (every group, total in totals.tops() {
      group_sum(@tops(), groups, group) * totals.bottom() == total * @bottom()
    })
    and every row, group in groups {
      @tops()[row] * group_sum(before.tops(), groups, group)
        == before.tops()[row] * group_sum(@tops(), groups, group)
    }
}

// Returns the rows scaled so that those in each group add up to that group's row of `totals`. It's
// none if that would take a denominator of more than `max_bits`, even in lowest terms.
internal fn Weights.scaled_to(self, totals: Weights, groups: [Row], max_bits: Size) -> Weights? {
  proved require groups.size == @tops().size, fills_groups(groups, totals.tops().size)
  claim if result is some(weights) { weights.is_scaling_of(self, totals, groups) }

  (numerators, scale) = try @numerators().scaled_to(totals.numerators(), groups, max_bits)
  Weights {
    batches: [numerators],
    denominator: totals.denominator.mul(scale),
    cancel_past: @cancel_past,
  }
}

// Cancels every factor that the denominator shares with all the numerators.
pub fn Weights.reduce(edit self) {
  claim @has_chances((old self).tops(), (old self).bottom())

  for edit each in @batches { each.factor_out() }
  @cancel()
}

// Takes out the factors that are due. Unless the set `is_alone`, it may have to put them back for
// each set that it meets, so those that would be slow to put back are only taken if they cancel.
pub fn Weights.settle(edit self, is_alone: Bool) {
  claim @has_chances((old self).tops(), (old self).bottom())

  multiple = if is_alone { Nat.zero() } else { copy @denominator }
  for edit each in @batches { each.factor_if_due(multiple) }
  if @denominator.bit_length() > @cancel_past { @cancel() }
}

// Cancels what it can without looking at any row.
fn Weights.cancel(edit self) {
  claim @has_chances((old self).tops(), (old self).bottom())

  common = @denominator.gcd(shared_factor(@batches))
  for edit each in @batches { each.cancel(common) }
  @denominator = divide_exactly(@denominator, common)
  @cancel_past = max(64, 2 * @denominator.bit_length())
}
