part of batch

// A number needs all of its limbs, and no more.
proof fn fits_its_limbs(number: Nat) {
  require number.value() > 0
  claim number.limbs.size > 0
  claim capacity(number.limbs.size - 1) <= number.value() < capacity(number.limbs.size)
  claim (number.limbs.size == 1) == (number.value() < 1 << 64)

  big.value_upper_bound(number.limbs)
  big.prefix_value_step(number.limbs, number.limbs.size - 1)
}

proof fn capacity_grows(narrow: Int, wide: Int) {
  require 0 <= narrow <= wide
  claim capacity(narrow) <= capacity(wide)

  big.place_value_of_sum(2 * narrow, 2 * (wide - narrow))
}

proof fn product_has_room(a: Nat, b: Nat, product: Nat) {
  require a.value() > 0, b.value() > 0, product.value() == a.value() * b.value()
  claim b.limbs.size > 0 and a.limbs.size + b.limbs.size - 1 <= product.limbs.size

  fits_its_limbs(a)
  fits_its_limbs(b)
  fits_its_limbs(product)
  big.place_value_of_sum(2 * (a.limbs.size - 1), 2 * (b.limbs.size - 1))
  prove capacity(a.limbs.size + b.limbs.size - 2) <= product.value()
  if product.limbs.size <= a.limbs.size + b.limbs.size - 2 {
    capacity_grows(product.limbs.size, a.limbs.size + b.limbs.size - 2)
  }
}

proof fn products_fit(tops: [Int], bottom: Int, factor: Int, denominator: Nat) {
  require are_parts(tops, bottom), factor > 0, bottom * factor <= denominator.value()
  claim every top in tops { top * factor < capacity(denominator.limbs.size) } by {
    fits_its_limbs(denominator)
  }
}

proof fn splitting_keeps_parts(tops: [Int], bottom: Int, shares: [u64]) {
  require are_parts(tops, bottom), shares.size > 0, every share in shares { share > 0 }
  claim are_parts(split(tops, shares), bottom * shares.sum())

  if shares.size > 1 {
    splitting_keeps_parts(tops, bottom, shares[..shares.size - 1])
  }
}

internal proof fn scaling_keeps_positive(items: [Int], factor: Int) {
  require factor > 0, every item in items { item > 0 }
  claim every item in scaled(items, factor) { item > 0 }
}

internal proof fn scaling_twice(items: [Int], first: Int, second: Int) {
  claim scaled(scaled(items, first), second) == scaled(items, first * second)
}

internal proof fn scaling_joined(a: [Int], b: [Int], factor: Int) {
  claim scaled(a + b, factor) == scaled(a, factor) + scaled(b, factor)
}

proof fn splitting_scaled(tops: [Int], factor: Int, shares: [u64]) {
  claim split(scaled(tops, factor), shares) == scaled(split(tops, shares), factor)

  if shares.last() is some(last) {
    splitting_scaled(tops, factor, shares[..shares.size - 1])
    scaling_twice(tops, factor, last)
    scaling_twice(tops, last, factor)
  }
}

internal proof fn some_rows_weigh_less(tops: [Int], rows: [Row]) {
  require are_rows(rows, tops.size), every top in tops { top >= 0 }
  decreases rows.size
  claim rows.map(row => tops[row]).sum() <= tops.sum()

  if rows.last() is some(last) {
    earlier = rows[..rows.size - 1]
    rest = tops.with_item_at(last, 0)
    some_rows_weigh_less(rest, earlier)
  }
}

proof fn factor_of_factor(number: Int, factor: Int, smaller: Int) {
  require number >= 0, factor > 0, smaller > 0, number % factor == 0, factor % smaller == 0
  claim number % smaller == 0
}

spec fn euclid(a: Int, b: Int) -> Int {
  require a >= 0, b >= 0
  decreases b

  if b == 0 { a } else { euclid(b, a % b) }
}

proof fn euclid_divides(a: Int, b: Int) {
  require a > 0, b >= 0
  decreases b
  claim euclid(a, b) > 0 and a % euclid(a, b) == 0 and b % euclid(a, b) == 0

  if b > 0 { euclid_divides(b, a % b) }
}

proof fn row_is_in_its_group(tops: [Int], groups: [Row], row: Int) {
  require groups.size == tops.size, 0 <= row < tops.size, every top in tops { top > 0 }
  claim tops[row] <= group_sum(tops, groups, groups[row])
}

proof fn gaining(gained: Int, top: Int, gain: Fraction, total: Int, sum: Int, scale: Int) {
  require gain.is_ratio(total, sum), 0 < top <= sum, total > 0, scale > 0
  require gained * gain.denominator.value() == top * gain.numerator.value() * scale
  claim gained * sum == top * (total * scale) and gained <= total * scale
}

proof fn scaling_a_group(
  after: [Int],
  before: [Int],
  groups: [Row],
  group: Int,
  sum: Int,
  total: Int,
) {
  require after.size == groups.size, before.size == groups.size
  require every row in 0..groups.size {
    groups[row] != group or after[row] * sum == before[row] * total
  }

  decreases groups.size
  claim group_sum(after, groups, group) * sum == group_sum(before, groups, group) * total

  if groups.size > 0 {
    last = groups.size - 1
    scaling_a_group(after[..last], before[..last], groups[..last], group, sum, total)
  }
}

proof fn groups_have_every_row(tops: [Int], groups: [Row], sums: [Int]) {
  require groups.size == tops.size, every group in groups { group < sums.size }
  require every group, sum in sums { sum == group_sum(tops, groups, group) }
  decreases tops.size
  claim sums.sum() == tops.sum()

  if tops.size > 0 {
    last = tops.size - 1
    fewer = sums.with_item_at(groups[last], sums[groups[last]] - tops[last])
    prove every other, sum in fewer { sum == group_sum(tops[..last], groups[..last], other) }
    groups_have_every_row(tops[..last], groups[..last], fewer)
  }
}

proof fn scaling_groups(
  after: [Int],
  before: [Int],
  groups: [Row],
  sums: [Int],
  totals: Batch,
  scale: Int,
) {
  spec wanted = scaled(totals.ratios(), scale)

  require after.size == groups.size, before.size == groups.size, groups.size > 0, scale > 0
  require sums.size == wanted.size, every group in groups { group < sums.size }
  require every top in before { top > 0 }
  require every group, sum in sums { 0 < sum == group_sum(before, groups, group) }
  require every row, group in groups {
    after[row] * sums[group] == before[row] * (totals.ratios()[group] * scale)
  }

  claim every group, total in totals.ratios() { group_sum(after, groups, group) == total * scale }
  claim are_parts(after, totals.total.value() * scale)

  prove every group, total in wanted { group_sum(after, groups, group) == total } by {
    scaling_a_group(after, before, groups, group, sums[group], total)
  }

  groups_have_every_row(after, groups, wanted)
}
