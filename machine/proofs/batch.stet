part of batch

// A number needs all of its limbs, and no more.
proof fn fits_its_limbs(number: Nat) {
  require number.value() > 0
  claim number.limbs.size > 0
  claim capacity(number.limbs.size - 1) <= number.value() < capacity(number.limbs.size)
  claim (number.limbs.size == 1) == (number.value() < 1 << 64)

  big.value_upper_bound(number.limbs)
  big.prefix_value_step(number.limbs, number.limbs.size - 1)
}

proof fn capacity_grows(narrow: Int, wide: Int) {
  require 0 <= narrow <= wide
  claim capacity(narrow) <= capacity(wide)

  big.place_value_of_sum(2 * narrow, 2 * (wide - narrow))
}

proof fn product_has_room(a: Nat, b: Nat, product: Nat) {
  require a.value() > 0, b.value() > 0, product.value() >= a.value() * b.value()
  claim b.limbs.size > 0 and a.limbs.size + b.limbs.size - 1 <= product.limbs.size

  fits_its_limbs(a)
  fits_its_limbs(b)
  fits_its_limbs(product)
  big.place_value_of_sum(2 * (a.limbs.size - 1), 2 * (b.limbs.size - 1))
  prove capacity(a.limbs.size + b.limbs.size - 2) <= product.value()
  if product.limbs.size <= a.limbs.size + b.limbs.size - 2 {
    capacity_grows(product.limbs.size, a.limbs.size + b.limbs.size - 2)
  }
}

proof fn products_fit(tops: [Int], bottom: Int, factor: Int, denominator: Nat) {
  require are_parts(tops, bottom), factor > 0, bottom * factor <= denominator.value()
  claim every top in tops { top * factor < capacity(denominator.limbs.size) } by {
    fits_its_limbs(denominator)
  }
}

proof fn splitting_keeps_parts(tops: [Int], bottom: Int, shares: [u64]) {
  require are_parts(tops, bottom), shares.size > 0, every share in shares { share > 0 }
  claim are_parts(split(tops, shares), bottom * shares.sum())

  if shares.size > 1 {
    splitting_keeps_parts(tops, bottom, shares[..shares.size - 1])
  }
}

internal proof fn row_of_a_split(tops: [Int], shares: [u64], row: Int) {
  require tops.size > 0, 0 <= row < tops.size * shares.size
  decreases shares.size
  claim row / tops.size < shares.size
    and split(tops, shares)[row] == tops[row % tops.size] * shares[row / tops.size]

  last = shares.size - 1
  if row < tops.size * last { row_of_a_split(tops, shares[..last], row) }
}

internal proof fn scaling_twice(items: [Int], first: Int, second: Int) {
  claim scaled(scaled(items, first), second) == scaled(items, first * second)
}

internal proof fn scaling_joined(a: [Int], b: [Int], factor: Int) {
  claim scaled(a + b, factor) == scaled(a, factor) + scaled(b, factor)
}

proof fn splitting_scaled(tops: [Int], factor: Int, shares: [u64]) {
  claim split(scaled(tops, factor), shares) == scaled(split(tops, shares), factor)

  if shares.last() is some(last) {
    splitting_scaled(tops, factor, shares[..shares.size - 1])
    scaling_twice(tops, factor, last)
    scaling_twice(tops, last, factor)
  }
}

internal proof fn some_rows_weigh_less(tops: [Int], rows: [Row]) {
  require are_rows(rows, tops.size), every top in tops { top >= 0 }
  decreases rows.size
  claim rows.map(row => tops[row]).sum() <= tops.sum()

  if rows.last() is some(last) {
    earlier = rows[..rows.size - 1]
    rest = tops.with_item_at(last, 0)
    some_rows_weigh_less(rest, earlier)
  }
}

spec fn euclid(a: Int, b: Int) -> Int {
  require a >= 0, b >= 0
  decreases b

  if b == 0 { a } else { euclid(b, a % b) }
}

proof fn euclid_divides(a: Int, b: Int) {
  require a > 0, b >= 0
  decreases b
  claim euclid(a, b) > 0 and a % euclid(a, b) == 0 and b % euclid(a, b) == 0

  if b > 0 { euclid_divides(b, a % b) }
}

proof fn row_is_in_its_group(tops: [Int], groups: [Row], row: Int) {
  require groups.size == tops.size, 0 <= row < tops.size, every top in tops { top > 0 }
  claim tops[row] <= group_sum(tops, groups, groups[row])
}

proof fn gaining(gained: Int, top: Int, gain: Fraction, total: Int, sum: Int, scale: Int) {
  require gain.is_ratio(total, sum), 0 < top <= sum, total > 0, scale > 0
  require gained * gain.denominator.value() == top * gain.numerator.value() * scale
  claim gained * sum == top * (total * scale) and gained <= total * scale
}

proof fn scaling_a_group(
  after: [Int],
  before: [Int],
  groups: [Row],
  group: Int,
  sum: Int,
  total: Int,
) {
  require after.size == groups.size, before.size == groups.size
  require every row in 0..groups.size {
    groups[row] != group or after[row] * sum == before[row] * total
  }

  decreases groups.size
  claim group_sum(after, groups, group) * sum == group_sum(before, groups, group) * total

  if groups.size > 0 {
    last = groups.size - 1
    scaling_a_group(after[..last], before[..last], groups[..last], group, sum, total)
  }
}

proof fn groups_have_every_row(tops: [Int], groups: [Row], sums: [Int]) {
  require groups.size == tops.size, every group in groups { group < sums.size }
  require every group, sum in sums { sum == group_sum(tops, groups, group) }
  decreases tops.size
  claim sums.sum() == tops.sum()

  if tops.size > 0 {
    last = tops.size - 1
    fewer = sums.with_item_at(groups[last], sums[groups[last]] - tops[last])
    prove every other, sum in fewer { sum == group_sum(tops[..last], groups[..last], other) }
    groups_have_every_row(tops[..last], groups[..last], fewer)
  }
}

proof fn scaling_groups(
  after: [Int],
  before: [Int],
  groups: [Row],
  sums: [Int],
  totals: Batch,
  scale: Int,
) {
  spec wanted = scaled(totals.ratios(), scale)

  require after.size == groups.size, before.size == groups.size, groups.size > 0, scale > 0
  require sums.size == wanted.size, every group in groups { group < sums.size }
  require every top in before { top > 0 }
  require every group, sum in sums { 0 < sum == group_sum(before, groups, group) }
  require every row, group in groups {
    after[row] * sums[group] == before[row] * (totals.ratios()[group] * scale)
  }

  claim is_sharing(after, wanted, before, groups)
  claim are_parts(after, totals.total.value() * scale)

  prove every group, total in wanted { group_sum(after, groups, group) == total } by {
    scaling_a_group(after, before, groups, group, sums[group], total)
  }

  groups_have_every_row(after, groups, wanted)
}

proof fn scaled_group(items: [Int], groups: [Row], group: Int, factor: Int) {
  require items.size == groups.size
  claim group_sum(scaled(items, factor), groups, group) == group_sum(items, groups, group) * factor

  scaling_a_group(scaled(items, factor), items, groups, group, 1, factor)
}

proof fn sharing_scaled(
  shares: [Int],
  totals: [Int],
  factor: Int,
  before: [Int],
  other_factor: Int,
  groups: [Row],
) {
  require is_sharing(shares, totals, before, groups)

  spec (after, earlier) = (scaled(shares, factor), scaled(before, other_factor))
  claim is_sharing(after, scaled(totals, factor), earlier, groups)

  prove every row, group in groups {
    after[row] * group_sum(earlier, groups, group) == earlier[row] * group_sum(after, groups, group)
  } by {
    scaled_group(shares, groups, group, factor)
    scaled_group(before, groups, group, other_factor)
    prove shares[row] * group_sum(before, groups, group)
      == before[row] * group_sum(shares, groups, group)
  }
}

proof fn group_of_one(items: [Int], groups: [Row], row: Int) {
  require items.size == groups.size, row >= 0, every at, group in groups { group == at }
  decreases items.size
  claim group_sum(items, groups, row) == (items.get(row) else 0)

  if items.size > 0 {
    group_of_one(items[..items.size - 1], groups[..items.size - 1], row)
  }
}

internal proof fn unscaled_parts(parts: [Int], whole: Int, factor: Int) {
  require factor > 0, are_parts(scaled(parts, factor), whole * factor)
  claim are_parts(parts, whole)
}

proof fn smaller_total(parts: [Int], total: Nat, larger: Nat) {
  require are_parts(parts, total.value()), total.value() <= larger.value()
  claim 0 < total.limbs.size <= larger.limbs.size
  claim every each in parts { each < capacity(total.limbs.size) }

  fits_its_limbs(total)
  fits_its_limbs(larger)
  if larger.limbs.size < total.limbs.size {
    capacity_grows(larger.limbs.size, total.limbs.size - 1)
  }
}

// A batch's rows come just after those of the earlier ones.
internal proof fn batch_in_place(batches: [Batch], at: Int) {
  require 0 <= at < batches.size
  decreases batches.size

  spec (earlier, own) = (tops_of(batches[..at]), batches[at].tops())
  claim tops_of(batches[..at + 1]) == earlier + own
  claim earlier.size + own.size <= tops_of(batches).size
    and tops_of(batches)[earlier.size..earlier.size + own.size] == own

  if at + 1 < batches.size { batch_in_place(batches[..batches.size - 1], at) }
}

internal proof fn scaling_batches(larger: [Batch], smaller: [Batch], factor: Int) {
  require larger.size == smaller.size
  require every at, batch in larger { batch.tops() == scaled(smaller[at].tops(), factor) }
  decreases larger.size
  claim tops_of(larger) == scaled(tops_of(smaller), factor)

  if larger.size > 0 {
    last = larger.size - 1
    scaling_batches(larger[..last], smaller[..last], factor)
    scaling_joined(tops_of(smaller[..last]), smaller[last].tops(), factor)
  }
}

internal proof fn same_batches(a: [Batch], b: [Batch]) {
  require a.size == b.size, every at, batch in a { batch.tops() == b[at].tops() }
  claim tops_of(a) == tops_of(b)
}
