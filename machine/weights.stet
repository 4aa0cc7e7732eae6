// The chances of a set of states, one for each row.
//
// They share a denominator, so adding two needs no division. Where sets meet, each one's numerators
// stay in a batch of their own where they can. So the states that skip a
// branch cost no arithmetic for each row, and their ratios don't grow with that branch's choices.

must only panic explicitly

part proofs/weights

import big { Nat }
import ./batch { Batch, Row, are_rows, count_of, fills_groups, join, shared_factor, split, tops_of }
import ./chance { Chance }
import ./fraction { divide_exactly }
import ./limbs { checked_size, group_sum, scaled }
import ./shortening { Allowance, Wanted }

// Batches with fewer limbs than this, on average, take longer to keep apart than to join.
const limbs_per_batch = 256

pub type Weights {
  batches: List<Batch>,
  pub readonly denominator: Nat,
  // How long the denominator may get before it's worth cancelling again.
  allowance: Allowance = Allowance.least(),
}
  // There's a row, every row has some chance, and together they have no more than one.
  claim are_chances(tops_of(@batches), @denominator.value())

spec fn are_chances(tops: [Int], bottom: Int) -> Bool {
  tops.size > 0 and (every top in tops { top > 0 }) and 0 < tops.sum() <= bottom
}

// Each row's numerator.
pub spec fn Weights.tops(self) -> [Int] { tops_of(@batches) }

pub spec fn Weights.bottom(self) -> Int { @denominator.value() }

pub spec fn Weights.chance_of_row(self, row: Int) -> Chance {
  require 0 <= row < @tops().size

  Chance { top: @tops()[row], bottom: @bottom() }
}

// The chance of all the rows together.
pub spec fn Weights.mass(self) -> Chance { Chance { top: @tops().sum(), bottom: @bottom() } }

// Whether the rows' chances are these numerators over this denominator.
pub spec fn Weights.has_chances(self, tops: [Int], bottom: Int) -> Bool {
  scaled(@tops(), bottom) == scaled(tops, @bottom())
}

// One row, whose chance is one.
pub fn Weights.certain() -> Weights {
  claim result.tops() == [1] and result.bottom() == 1

  Weights { batches: [Batch.one()], denominator: Nat.from_u64(1) }
}

pub fn Weights.count(self) -> Size {
  claim result == @tops().size

  count_of(@batches)
}

fn Weights.limb_count(self) -> i128 { @batches.sum(each => i128(each.limb_count())) }

// Returns the sizes of the parts that a choice should split one at a time, in order. That keeps the
// batches apart, which pays for copying the states once their ratios are long.
pub fn Weights.part_sizes(self) -> List<Size> {
  claim result.sum() == @tops().size and every size in result { size > 0 }

  if @limb_count() < i128(@count()) * i128(@batches.size) { return [@count()] }
  @batches.map(each => each.count())
}

// Returns all the rows' numerators in one batch.
pub fn Weights.numerators(self) -> Batch {
  claim result.tops() == @tops()

  if @batches is [only] { only } else { join(@batches) }
}

fn Weights.join_batches(edit self) {
  claim @denominator == old @denominator
    and @batches.size == 1
    and @batches[0].tops() == (old self).tops()
    and @tops() == (old self).tops()

  if @batches.size > 1 { @batches = [join(@batches)] }
}

// Divides every row in proportion to `shares`. All the rows for the first share come first.
internal fn Weights.fork(edit self, shares: [u64]) {
  proved require shares.size > 0, every share in shares { share > 0 }
  claim @has_chances(split((old self).tops(), shares), (old self).bottom() * shares.sum())
  claim @mass().is_same_as((old self).mass())

  var total = Nat.zero()
  for at, share in shares {
    invariant total.value() == shares[..at].sum()

    total = total.add(Nat.from_u64(share))
  }

  @join_batches()
  @batches[0].fork(shares, total)
  prove tops_of(@batches) == @batches[0].tops()
  @denominator = @denominator.mul(total)
  spec forked = self
  if @allowance.is_outgrown_by(@denominator) { @cancel_shared_factor() }
  proof chance.sameness_chains(@mass(), forked.mass(), (old self).mass())
}

// Whether the rows' chances are those of `first`, and then those of `second`.
pub spec fn Weights.is_join_of(self, first: Weights, second: Weights) -> Bool {
  @has_chances(
    scaled(first.tops(), second.bottom()) + scaled(second.tops(), first.bottom()),
    first.bottom() * second.bottom(),
  )
}

// Adds the rows of `other` at the end.
internal fn Weights.append(edit self, take other: Weights) {
  spec own = old self
  spec added = old other
  proved require @mass().plus(other.mass()).is_at_most_one()
  claim @is_join_of(own, added)

  if @denominator != other.denominator {
    common = @denominator.gcd(other.denominator)
    own_multiplier = divide_exactly(other.denominator, common)
    other.expand(divide_exactly(@denominator, common))
    @expand(own_multiplier)
  }

  proof {
    joining_keeps_chances(self, other, own, added)
    joining_batches(@batches, other.batches)
  }

  @batches.append(take other.batches)
  if @limb_count() < limbs_per_batch * @batches.size { @join_batches() }
  @allowance = @allowance.after_meeting(other.allowance)
}

// Multiplies the denominator and every numerator.
fn Weights.expand(edit self, multiplier: Nat) {
  proved require multiplier.value() > 0
  claim @has_chances((old self).tops(), (old self).bottom())
  claim @bottom() == (old self).bottom() * multiplier.value()

  if multiplier.to_u64() == 1 { return }
  for edit each in @batches { each.scale(multiplier) }
  proof {
    batch.scaling_batches(@batches, old @batches, multiplier.value())
    batch.scaling_twice((old self).tops(), multiplier.value(), (old self).bottom())
  }

  @denominator = @denominator.mul(multiplier)
}

// Returns just these rows.
internal fn Weights.select(self, rows: [Row]) -> Weights {
  proved require rows.size > 0, are_rows(rows, @tops().size)
  claim result.tops() == rows.map(row => @tops()[row]) and result.bottom() == @bottom()

  proof batch.some_rows_weigh_less(@tops(), rows)
  Weights { ..self, batches: select_rows(@batches, rows) }
}

fn select_rows(batches: [Batch], rows: [Row]) -> List<Batch> {
  spec tops = tops_of(batches)
  proved require rows.size > 0, are_rows(rows, tops.size)
  claim tops_of(result) == rows.map(row => tops[row])

  if batches is [only] { return [only.select(rows)] }
  if not rows.is_sorted() { return [join(batches).select(rows)] }

  var selected = List<Batch>(), start = 0, done = 0
  for at, each in batches {
    invariant start == tops_of(batches[..at]).size and is_first_from(rows, done, start)
    invariant tops_of(selected) == rows[..done].map(row => tops[row])

    proof batch.batch_in_place(batches, at)
    end = checked_size(i128(start) + each.count())
    next = rows.partition_point(row => row < end)
    prove done <= next and is_first_from(rows, next, end)
    if next > done {
      own = rows[done..next].map(row => Row(row - start))
      prove are_rows(own, each.tops().size)
      prove own.map(row => each.tops()[row]) == rows[done..next].map(row => tops[row])
      spec before = selected
      selected.push(each.select(own))
      prove selected[..selected.size - 1] == before
    }

    (start, done) = (end, next)
  }

  selected
}

// Removes a row, and moves the last one into its place.
internal fn Weights.swap_remove(edit self, row: Size) {
  proved require row < @tops().size, @tops().size > 1
  claim @tops() == (old self).tops().swap_removed(row) and @bottom() == (old self).bottom()

  @join_batches()
  @batches[0].swap_remove(row)

  // The rows that are left have less chance together. This takes a long search without the steps.
  proof {
    prove tops_of(@batches) == (old self).tops().swap_removed(row)
    sum_swapped_out((old self).tops(), row, top => top)
  }
}

// Replaces the rows by `count` sums, with each row added to the one that `groups` names for it.
internal fn Weights.add_up(edit self, groups: [Row], count: Size) {
  proved require groups.size == @tops().size, fills_groups(groups, count)
  claim @bottom() == (old self).bottom() and @tops().size == count
  claim every group, top in @tops() { top == group_sum((old self).tops(), groups, group) }

  if @batches.size > 1 and are_apart(@batches, groups) {
    @batches = add_up_apart(@batches, groups, proof_only(count))
  } else {
    @join_batches()
    @batches[0].add_up(groups, count)
  }
}

// Whether each batch's groups all come after those of the one before.
fn are_apart(batches: [Batch], groups: [Row]) -> Bool {
  proved require groups.size == tops_of(batches).size
  claim if result { rise_between(batches, groups, batches.size) }

  var start = 0, first = 0
  for at, each in batches {
    invariant start == tops_of(batches[..at]).size and start <= groups.size
    invariant every row in 0..start { groups[row] < first }
    invariant rise_between(batches, groups[..start], at)

    own = groups[start..start + each.count()]
    if own.any(group => group < first) { return false }
    start += own.size
    first = Int(own.max() else never) + 1
  }

  true
}

fn add_up_apart(batches: [Batch], groups: [Row], count: ProofOnly<Size>) -> List<Batch> {
  spec tops = tops_of(batches)
  proved require groups.size == tops.size, fills_groups(groups, count)
  proved require rise_between(batches, groups, batches.size)
  claim tops_of(result).size == count and tops_of(result).sum() == tops.sum()
  claim every group, top in tops_of(result) { top == group_sum(tops, groups, group) }

  var sums = List<Batch>(), start = 0, first = 0
  for at, each in batches {
    invariant start == tops_of(batches[..at]).size and is_first_from(groups, start, first)
    invariant first == tops_of(sums).size and first <= count
    invariant tops_of(sums).sum() == tops_of(batches[..at]).sum()
    invariant every group, top in tops_of(sums) { top == group_sum(tops, groups, group) }

    proof batch.batch_in_place(batches, at)
    end = start + each.count()
    next = Int(groups[start..end].max() else never) + 1
    own = groups[start..end].map(group => Row(group - first))
    prove rises_at(groups, end)
    proof groups_of_a_batch(tops, groups, own, start, first, next, count)

    var sum = copy each
    sum.add_up(own, next - first)
    proof joining_batches(sums, [sum])
    prove tops_of([sum]) == sum.tops()
    sums.push(sum)
    (start, first) = (end, next)
  }

  sums
}

// Whether each group of rows has the chance of its row in `totals`, shared in proportion to those
// that the rows have in `before`.
pub spec fn Weights.is_scaling_of(self, before: Weights, totals: Weights, groups: [Row]) -> Bool {
  @tops().size == groups.size
    and before.tops().size == groups.size
    and (every group, total in totals.tops() {
      group_sum(@tops(), groups, group) * totals.bottom() == total * @bottom()
    })
    and every row, group in groups {
      @tops()[row] * group_sum(before.tops(), groups, group)
        == before.tops()[row] * group_sum(@tops(), groups, group)
    }
}

// Returns the rows scaled so that those in each group add up to that group's row of `totals`. It's
// none if that would take a denominator of more than `max_bits`, even in lowest terms.
internal fn Weights.scaled_to(self, totals: Weights, groups: [Row], max_bits: Size) -> Weights? {
  proved require groups.size == @tops().size, fills_groups(groups, totals.tops().size)
  claim if result is some(weights) { weights.is_scaling_of(self, totals, groups) }

  (numerators, scale) = try @numerators().scaled_to(totals.numerators(), groups, max_bits)
  Weights {
    batches: [numerators],
    denominator: totals.denominator.mul(scale),
    allowance: @allowance,
  }
}

// Cancels every factor that the denominator shares with all the numerators.
pub fn Weights.shorten_fully(edit self) {
  claim @has_chances((old self).tops(), (old self).bottom())

  for edit each in @batches { each.factor_out_fully() }
  proof batch.same_batches(@batches, old @batches)
  @cancel_shared_factor()
}

// Does just the shortening that's worth its time by now.
pub fn Weights.shorten_if_due(edit self, is_alone: Bool) {
  claim @has_chances((old self).tops(), (old self).bottom())

  wanted = Wanted.for_set(is_alone, @denominator)
  for edit each in @batches { each.factor_out_if_due(wanted) }
  proof batch.same_batches(@batches, old @batches)
  if @allowance.is_outgrown_by(@denominator) { @cancel_shared_factor() }
}

// Cancels what the denominator shares with the batches' factors, without looking at any row.
fn Weights.cancel_shared_factor(edit self) {
  claim @has_chances((old self).tops(), (old self).bottom())

  common = @denominator.gcd(shared_factor(@batches))
  for edit each in @batches { each.divide(common) }
  @denominator = divide_exactly(@denominator, common)
  proof {
    batch.scaling_batches(old @batches, @batches, common.value())
    cancelling(old self, tops_of(@batches), @denominator.value(), common.value())
  }

  @allowance = Allowance.after_trying(@denominator)
}
