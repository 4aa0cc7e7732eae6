part of limbs

// Adding to one limb leaves `low` there, and a carry for the next one.
proof fn carrying(limbs: [u64], at: Int, added: Int, low: u64, carry: Int) {
  require 0 <= at < limbs.size, limbs[at] + added == low + (1 << 64) * carry
  claim limbs_value(limbs.with_item_at(at, low)) + capacity(at + 1) * carry
    == limbs_value(limbs) + capacity(at) * added
}

internal proof fn row_is_number(limbs: [u64], width: Int, row: Int) {
  require width > 0, 0 <= row < limbs.size / width
  claim 0 <= row * width and row * width + width <= limbs.size
  claim numbers(limbs, width)[row] == limbs_value(limbs_at(limbs, width, row))
}

internal proof fn narrow_numbers(limbs: [u64]) {
  claim every row, limb in limbs { numbers(limbs, 1)[row] == limb }

  claim capacity(1) == 1 << 64
}

proof fn narrow_sum(limbs: [u64]) {
  claim numbers(limbs, 1).sum() == limbs.sum() and capacity(1) == 1 << 64

  narrow_numbers(limbs)
}

proof fn high_limbs_are_zero(limbs: [u64], kept: Int) {
  require 0 <= kept <= limbs.size, limbs_value(limbs) < capacity(kept)
  claim limbs_value(limbs[..kept]) == limbs_value(limbs)
}

proof fn tables_join(a: [u64], b: [u64], width: Int) {
  require is_table(a, width), is_table(b, width)
  claim is_table(a + b, width)
  claim numbers(a + b, width) == numbers(a, width) + numbers(b, width)

  count = a.size / width
  prove (a + b).size == (count + b.size / width) * width

  prove every row in count..(a + b).size / width {
    numbers(a + b, width)[row] == numbers(b, width)[row - count]
  } by {
    row_is_number(b, width, row - count)
  }
}

internal proof fn one_more_row(limbs: [u64], row: [u64]) {
  require is_table(limbs, row.size)
  claim is_table(limbs + row, row.size)
  claim numbers(limbs + row, row.size) == numbers(limbs, row.size) + [limbs_value(row)]
}

proof fn zero_rows(limbs: [u64], width: Int, count: Int) {
  require width > 0, limbs.size == count * width, every limb in limbs { limb == 0 }
  claim is_table(limbs, width) and limbs.size / width == count
  claim every row in 0..count { numbers(limbs, width)[row] == 0 } by {
    big.value_of_zeros(limbs_at(limbs, width, row))
  }
}

proof fn one_row_changed(before: [u64], after: [u64], width: Int, row: Int) {
  require width > 0, after.size == before.size, 0 <= row < before.size / width
  require every at in 0..before.size {
    row * width <= at < row * width + width or after[at] == before[at]
  }

  claim numbers(after, width)
    == numbers(before, width).with_item_at(row, limbs_value(limbs_at(after, width, row)))
}

// `sums` has the rows that `groups` covers.
spec fn is_partly_added(sums: [Int], items: [Int], groups: [u32], count: Int) -> Bool {
  sums.size == count
    and groups.size <= items.size
    and sums.sum() == items[..groups.size].sum()
    and every group in 0..count { sums[group] == group_sum(items, groups, group) }
}

proof fn adding_a_row(sums: [Int], items: [Int], groups: [u32], row: Int, count: Int) {
  require 0 <= row < groups.size, groups.size == items.size, groups[row] < count
  require is_partly_added(sums, items, groups[..row], count)
  require every item in items { item >= 0 }, every sum in sums { sum >= 0 }

  spec sum = sums[groups[row]] + items[row]
  claim sum <= items.sum()
  claim is_partly_added(sums.with_item_at(groups[row], sum), items, groups[..row + 1], count)
}

// There's room to add `number` times one more limb of `factor`, at that limb's place.
proof fn room_above(product: [u64], number: Int, factor: [u64], place: Int) {
  require 0 <= place < factor.size, place <= product.size, number >= 0
  require limbs_value(product) == number * limbs_value(factor[..place])
  require number * limbs_value(factor) < capacity(product.size)
  claim limbs_value(product[place..]) + number * factor[place] < capacity(product.size - place)

  big.value_of_concat(product[..place], product[place..])
  big.prefix_value_step(factor, place)
  big.value_of_concat(factor[..place + 1], factor[place + 1..])
  big.place_value_of_sum(2 * place, 2 * (product.size - place))
  prove limbs_value(factor[..place + 1]) <= limbs_value(factor)
  prove capacity(place) * (limbs_value(product[place..]) + number * factor[place])
    < capacity(place) * capacity(product.size - place)
}

proof fn added_above(before: [u64], after: [u64], number: Int, factor: [u64], place: Int) {
  require 0 <= place < factor.size, place <= before.size, after.size == before.size
  require after[..place] == before[..place]
  require limbs_value(after[place..]) == limbs_value(before[place..]) + number * factor[place]
  require limbs_value(before) == number * limbs_value(factor[..place])
  claim limbs_value(after) == number * limbs_value(factor[..place + 1])

  big.value_of_concat(before[..place], before[place..])
  big.value_of_concat(after[..place], after[place..])
  big.prefix_value_step(factor, place)
}
