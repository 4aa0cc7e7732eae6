// The numerators of some rows' chances, as a factor that they share and a ratio for each row.
//
// Only the ratios cost anything for each row, so what's the same in all the rows, such as the
// chance of an observation that tells nothing about them, is moved to the factor. Every ratio, and
// every sum of them, fits in as many 64-bit limbs as their total has. That lets them lie side by
// side in one list, with the lowest limb of each first. shortening.stet says when the factor is
// looked for.

must only panic explicitly

part proofs/batch

import big { Nat, limbs_value }
import ./fraction { Fraction, divide_exactly }
import ./limbs as table { capacity, group_sum, is_table, numbers, push_scaled, scaled }
import ./shortening { Schedule, Wanted }

pub type Row = u32

pub type Batch {
  pub readonly factor: Nat,
  // The sum of the ratios.
  pub readonly total: Nat,
  // A copy of the batch shares these.
  limbs: Frozen<List<u64>>,
  schedule: Schedule = Schedule(),
}
  claim is_table(@limbs, @total.limbs.size) and @factor.value() > 0
  claim are_parts(numbers(@limbs, @total.limbs.size), @total.value())

// There's a row, every row has something, and together they have the whole.
pub spec fn are_parts(parts: [Int], whole: Int) -> Bool {
  parts.size > 0 and (every each in parts { each > 0 }) and 0 < parts.sum() == whole
}

pub spec fn Batch.ratios(self) -> [Int] { numbers(@limbs, @total.limbs.size) }

// Each row's numerator.
pub spec fn Batch.tops(self) -> [Int] {
  claim are_parts(result, @total.value() * @factor.value()) and result.size == @ratios().size

  scaled(@ratios(), @factor.value())
}

// One row, whose numerator is one.
pub fn Batch.one() -> Batch {
  claim result.tops() == [1]

  Batch { factor: Nat.from_u64(1), total: Nat.from_u64(1), limbs: Frozen.of([1]) }
}

fn Batch.width(self) -> Size { @total.limbs.size }

pub fn Batch.limb_count(self) -> Size { @limbs.size }

pub fn Batch.count(self) -> Size {
  claim result == @tops().size and result == @ratios().size

  @limbs.size / @width()
}

internal fn Batch.ratio(self, row: Size) -> Nat {
  proved require row < @ratios().size
  claim result.value() == @ratios()[row]

  Nat.from_limbs(@limbs.chunk(row, @width()))
}

// Multiplies every numerator.
internal fn Batch.scale(edit self, multiplier: Nat) {
  proved require multiplier.value() > 0
  claim @tops() == scaled((old self).tops(), multiplier.value())

  @factor = @factor.mul(multiplier)
}

// Divides every numerator by a divisor of the factor.
pub fn Batch.divide(edit self, divisor: Nat) {
  claim scaled(@tops(), divisor.value()) == (old self).tops()

  @factor = divide_exactly(@factor, divisor)
}

// Each numerator times the first share, then each times the second, and so on.
pub spec fn split(tops: [Int], shares: [u64]) -> [Int] {
  claim result.size == tops.size * shares.size and result.sum() == tops.sum() * shares.sum()

  last = shares.last() else return []
  split(tops, shares[..shares.size - 1]) + scaled(tops, last)
}

// Makes a copy of every row for each share, multiplied by that share.
internal fn Batch.fork(edit self, shares: [u64], sum: Nat) {
  proved require shares.size > 0, sum.value() == shares.sum(), every share in shares { share > 0 }
  claim @tops() == split((old self).tops(), shares)

  // Rows of one limb are much the fastest, so this is the last chance to keep them that way.
  if @width() == 1 and @total.mul(sum).limbs.size > 1 {
    @factor_out_narrow()
    @schedule.wait_for_growth(@total)
  }

  total = @total.mul(sum)
  width = total.limbs.size
  proof product_has_room(@total, sum, total)
  var limbs = List<u64>()
  limbs.reserve(table.table_size(table.table_size(@count(), shares.size), width))
  for at, share in shares {
    invariant is_table(limbs, width) and numbers(limbs, width) == split(@ratios(), shares[..at])

    proof products_fit(@ratios(), @total.value(), share, total)
    push_scaled(edit limbs, width, @limbs, @width(), [share])
  }

  proof {
    splitting_keeps_parts(@ratios(), @total.value(), shares)
    splitting_scaled(@ratios(), @factor.value(), shares)
  }

  self = Batch { ..self, total, limbs: Frozen.of(limbs) }
}

// The numerators of the first batch, then those of the second, and so on.
pub spec fn tops_of(batches: [Batch]) -> [Int] {
  claim result.size >= batches.size and every top in result { top > 0 }
  claim result.size == batches.sum(batch => batch.tops().size)

  last = batches.last() else return []
  tops_of(batches[..batches.size - 1]) + last.tops()
}

pub fn count_of(batches: [Batch]) -> Size {
  claim result == tops_of(batches).size

  table.checked_size(batches.sum(batch => i128(batch.count())))
}

// Returns one batch with the rows of them all.
internal fn join(batches: [Batch]) -> Batch {
  proved require batches.size > 0
  claim result.tops() == tops_of(batches)

  factor = shared_factor(batches)
  multipliers = batches.map(batch => divide_exactly(batch.factor, factor))
  var total = Nat.zero()
  for at, batch in batches {
    invariant total.value() * factor.value() == tops_of(batches[..at]).sum()
    invariant every k in 0..at {
      batches[k].total.value() * multipliers[k].value() <= total.value()
    }

    proof batch_in_place(batches, at)
    total = total.add(batch.total.mul(multipliers[at]))
  }

  prove factor.value() > 0 and multipliers[0].value() > 0
  proof fits_its_limbs(total)
  width = total.limbs.size
  var limbs = List<u64>(), schedule = batches[0].schedule
  limbs.reserve(table.table_size(count_of(batches), width))
  for at, batch in batches {
    invariant scaled(numbers(limbs, width), factor.value()) == tops_of(batches[..at])

    multiplier = multipliers[at]
    proof {
      product_has_room(batch.total, multiplier, total)
      products_fit(batch.ratios(), batch.total.value(), multiplier.value(), total)
      batch_in_place(batches, at)
      scaling_twice(batch.ratios(), multiplier.value(), factor.value())
      scaling_joined(
        numbers(limbs, width),
        scaled(batch.ratios(), multiplier.value()),
        factor.value(),
      )
    }

    push_scaled(edit limbs, width, batch.limbs, batch.width(), multiplier.limbs)
    schedule = schedule.joined_with(batch.schedule)
  }

  proof unscaled_parts(numbers(limbs, width), total.value(), factor.value())
  Batch { factor, total, limbs: Frozen.of(limbs), schedule }
}

// Whether these are some of `count` rows, with none twice.
pub spec fn are_rows(rows: [Row], count: Int) -> Bool {
  (every row in rows { row < count }) and every j in 0..rows.size {
    every i in 0..j { rows[i] != rows[j] }
  }
}

// Returns just these rows.
internal fn Batch.select(self, rows: [Row]) -> Batch {
  proved require rows.size > 0, are_rows(rows, @tops().size)
  claim result.tops() == rows.map(row => @tops()[row])

  if rows.size == @count() and rows.size.all_below(at => rows[at] == at) { return self }

  var limbs = table.select(@limbs, @width(), rows)
  prove numbers(limbs, @width()) == rows.map(row => @ratios()[row])
  proof {
    some_rows_weigh_less(@ratios(), rows)
    fits_its_limbs(@total)
  }

  total = Nat.from_limbs(table.sum(limbs, @width()))
  proof smaller_total(numbers(limbs, @width()), total, @total)
  table.narrow(edit limbs, @width(), total.limbs.size)
  Batch { ..self, total, limbs: Frozen.of(limbs) }
}

// Removes a row, and moves the last one into its place.
internal fn Batch.swap_remove(edit self, row: Size) {
  proved require row < @tops().size, @tops().size > 1
  claim @tops() == (old self).tops().swap_removed(row)

  width = @width()
  total = @total.checked_sub(@ratio(row)) else never
  spec rest = @ratios().swap_removed(row)
  proof smaller_total(rest, total, @total)
  @limbs.edit_value((edit limbs) => {
    table.swap_remove(edit limbs, width, row)
    table.narrow(edit limbs, width, total.limbs.size)
  })

  @total = total
}

// Whether each row is in one of `count` groups, and each of those has a row.
pub spec fn fills_groups(groups: [Row], count: Int) -> Bool {
  (every group in groups { group < count }) and every group in 0..count {
    any row in 0..groups.size { groups[row] == group }
  }
}

// Replaces the rows by `count` sums, with each row added to the one that `groups` names for it.
internal fn Batch.add_up(edit self, groups: [Row], count: Size) {
  proved require groups.size == @tops().size, fills_groups(groups, count)
  claim @factor == old @factor
    and @tops().size == count
    and @tops().sum() == (old self).tops().sum()
  claim every group, top in @tops() { top == group_sum((old self).tops(), groups, group) }

  if count == groups.size and count.all_below(row => groups[row] == row) {
    prove every row, top in @tops() { top == group_sum(@tops(), groups, row) } by {
      group_of_one(@tops(), groups, row)
    }

    return
  }

  proof fits_its_limbs(@total)
  prove every group in 0..count { group_sum(@ratios(), groups, group) > 0 }
  prove every group in 0..count {
    group_sum(@tops(), groups, group) == group_sum(@ratios(), groups, group) * @factor.value()
  } by {
    scaled_group(@ratios(), groups, group, @factor.value())
  }

  @limbs = Frozen.of(table.add_up(@limbs, @width(), groups, count))
}

// Whether each of `totals` is shared among a group of rows, in the proportions that they had
// `before`.
pub spec fn is_sharing(shares: [Int], totals: [Int], before: [Int], groups: [Row]) -> Bool {
  shares.size == groups.size
    and before.size == groups.size
    and shares.sum() == totals.sum()
    and (every group, total in totals { group_sum(shares, groups, group) == total })
    and every row, group in groups {
      shares[row] * group_sum(before, groups, group)
        == before[row] * group_sum(shares, groups, group)
    }
}

// Shares out each row of `totals` among a group of these rows, in proportion. To be whole numbers,
// the shares are multiplied by a scale, which is returned with them. It's none if that would have
// more than `max_bits` even after cancelling.
internal fn Batch.scaled_to(self, totals: Batch, groups: [Row], max_bits: Size) -> (Batch, Nat)? {
  proved require groups.size == @tops().size, fills_groups(groups, totals.tops().size)
  claim if result is some((shares, scale)) {
    scale.value() > 0
      and is_sharing(shares.tops(), scaled(totals.tops(), scale.value()), @tops(), groups)
  }

  var sums = copy self
  sums.add_up(groups, totals.count())
  prove every group, sum in sums.ratios() { sum == group_sum(@ratios(), groups, group) } by {
    scaled_group(@ratios(), groups, group, @factor.value())
    prove sums.tops()[group] == sum * @factor.value()
  }

  gains = List.filled_by(totals.count(), at => Fraction(totals.ratio(at), sums.ratio(at)))
  scale = try @scale_for(gains, groups, totals.factor, max_bits)
  total = totals.total.mul(scale)
  width = total.limbs.size
  proof fits_its_limbs(total)
  var limbs = List<u64>()
  for row, group in groups {
    invariant is_table(limbs, width) and numbers(limbs, width).size == row
    invariant every k in 0..row {
      numbers(limbs, width)[k] * sums.ratios()[groups[k]]
        == @ratios()[k] * (totals.ratios()[groups[k]] * scale.value())
    }

    gain = gains[group]
    ratio = divide_exactly(@ratio(row).mul(gain.numerator).mul(scale), gain.denominator)
    proof {
      row_is_in_its_group(@ratios(), groups, row)
      prove totals.ratios()[group] <= totals.total.value()
      gaining(
        ratio.value(),
        @ratios()[row],
        gain,
        totals.ratios()[group],
        sums.ratios()[group],
        scale.value(),
      )
    }

    prove ratio.value() <= total.value()
    push_row(edit limbs, width, ratio)
  }

  proof {
    scaling_groups(numbers(limbs, width), @ratios(), groups, sums.ratios(), totals, scale.value())
    sharing_scaled(
      numbers(limbs, width),
      scaled(totals.ratios(), scale.value()),
      totals.factor.value(),
      @ratios(),
      @factor.value(),
      groups,
    )
    scaling_twice(totals.ratios(), scale.value(), totals.factor.value())
    scaling_twice(totals.ratios(), totals.factor.value(), scale.value())
  }

  (Batch { ..totals, total, limbs: Frozen.of(limbs) }, scale)
}

// Returns the least number that makes each ratio times its group's gain a whole number. Every group
// can add to it, so this gives up as soon as it's too long, even if all of `factor` cancels.
fn Batch.scale_for(self, gains: [Fraction], groups: [Row], factor: Nat, max_bits: Size) -> Nat? {
  proved require groups.size == @ratios().size, every group in groups { group < gains.size }
  claim if result is some(scale) { scale.value() > 0 }

  var scale = Nat.from_u64(1)
  for row, group in groups {
    divisor = gains[group].denominator
    scale = scale.mul(divide_exactly(divisor, divisor.gcd(@ratio(row).mul(scale))))
    if scale.bit_length() > max_bits and scale.shr(max_bits).compare(factor) >= 0 { return none }
  }

  scale
}

fn push_row(edit limbs: List<u64>, width: Size, number: Nat) {
  proved require is_table(limbs, width), width <= Size.max_items(), number.value() < capacity(width)
  claim is_table(limbs, width)
    and numbers(limbs, width) == numbers(old limbs, width) + [number.value()]

  padded = number.low_limbs(width)
  proof big.limb_place_value(width)
  prove limbs_value(padded) == number.value()
  limbs.extend(padded)
}

// Moves a divisor of the ratios to the factor, if it's time to look for one.
pub fn Batch.factor_out_if_due(edit self, wanted: Wanted) {
  claim @tops() == (old self).tops()

  search = @schedule.advance(@total, @count()) else return
  width = @width()
  @factor_out_wide(search.too_few_bits(@total), wanted)
  match search {
    :after_growth => @schedule.wait_for_growth(@total)
    :after_rest => @schedule.rest(width, if @width() < width { @limbs.size } else { 0 })
  }
}

// Moves the ratios' greatest common divisor to the factor.
pub fn Batch.factor_out_fully(edit self) {
  claim @tops() == (old self).tops()

  if @width() == 1 { @factor_out_narrow() } else { @factor_out_wide(1, :any_divisor) }
}

fn Batch.factor_out_narrow(edit self) {
  proved require @total.limbs.size == 1
  claim @tops() == (old self).tops()

  proof table.narrow_numbers(@limbs)
  var common = @total.limbs[0]
  for row, ratio in @limbs {
    // It divides every ratio so far.
    invariant common > 0 and every k in 0..row { @limbs[k] % common == 0 }

    if ratio % common != 0 {
      smaller = common_factor(common, ratio)

      // So does any factor of it.
      prove every k in 0..row { @limbs[k] % smaller == 0 }

      common = smaller
    }

    if common == 1 { return }
  }

  limbs = @limbs.map(ratio => ratio / common)
  proof table.narrow_numbers(limbs)
  divisor = Nat.from_u64(common)
  total = divide_exactly(@total, divisor)
  proof {
    fits_its_limbs(@total)
    fits_its_limbs(total)
  }

  @move_to_factor(divisor, total, limbs)
}

// std's `gcd` doesn't claim that its result divides both numbers.
fn common_factor(first: u64, second: u64) -> u64 {
  proved require first > 0
  claim result > 0 and first % result == 0 and second % result == 0

  var a = first, b = second
  while b != 0 { (a, b) = (b, a % b) }

  proof euclid_divides(first, second)
  a
}

// This leaves the ratios alone if the divisor has no more than `too_few_bits`.
fn Batch.factor_out_wide(edit self, too_few_bits: Int, wanted: Wanted) {
  claim @tops() == (old self).tops()

  // If there's none, the total and the rows at each end nearly always show that.
  var common = wanted.part_of(@total.gcd(@ratio(@count() - 1)), @width())
  for row in 0..@count() {
    common = common.gcd(@ratio(row))
    if common.bit_length() <= too_few_bits { return }
  }

  total = divide_exactly(@total, common)
  width = total.limbs.size
  proof fits_its_limbs(total)
  var limbs = List<u64>()
  for row in 0..@count() {
    invariant is_table(limbs, width) and numbers(limbs, width).size == row
    invariant every k in 0..row { numbers(limbs, width)[k] * common.value() == @ratios()[k] }

    ratio = divide_exactly(@ratio(row), common)
    prove @ratios()[row] <= @total.value()
    push_row(edit limbs, width, ratio)
  }

  @move_to_factor(common, total, limbs)
}

// `total` and `limbs` are this batch's, divided by `common`.
fn Batch.move_to_factor(edit self, common: Nat, take total: Nat, take limbs: List<u64>) {
  spec ratios = numbers(old limbs, (old total).limbs.size)
  proved require is_table(limbs, total.limbs.size), total.value() * common.value() == @total.value()
  proved require scaled(ratios, common.value()) == @ratios()
  claim @tops() == (old self).tops()

  proof {
    scaling_twice(ratios, common.value(), @factor.value())
    unscaled_parts(ratios, total.value(), common.value())
  }

  @schedule.note_found(total)
  self = Batch { factor: common.mul(@factor), total, limbs: Frozen.of(limbs), schedule: @schedule }
}

// Returns the greatest common divisor of the batches' factors.
pub fn shared_factor(batches: [Batch]) -> Nat {
  var common = Nat.zero()
  for batch in batches {
    if batch.factor != common { common = common.gcd(batch.factor) }
  }

  common
}
