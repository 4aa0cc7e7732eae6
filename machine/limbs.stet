// Arithmetic on long numbers that lie side by side in one list. Each has `width` limbs of 64 bits,
// with the lowest first.

must only panic explicitly

part proofs/limbs

import big { limbs_value, place_value }
import u128

// The least number that doesn't fit in this many limbs.
pub spec fn capacity(width: Int) -> Int { place_value(2 * width) }

// The numbers that these limbs stand for.
pub spec fn numbers(limbs: [u64], width: Int) -> [Int] {
  opaque

  require width > 0
  claim result.size == limbs.size / width
  claim every number in result { number >= 0 }

  range_list(0, limbs.size / width).map(row => limbs_value(limbs_at(limbs, width, row)))
}

pub spec fn limbs_at(limbs: [u64], width: Int, row: Int) -> [u64] {
  require width > 0, 0 <= row < limbs.size / width

  limbs[row * width..row * width + width]
}

// Whether the limbs make a whole number of rows.
pub spec fn is_table(limbs: [u64], width: Int) -> Bool {
  width > 0 and limbs.size == limbs.size / width * width
}

// Returns just these rows.
internal fn select(limbs: [u64], width: Size, rows: [u32]) -> List<u64> {
  proved require is_table(limbs, width), every row in rows { row < limbs.size / width }
  claim is_table(result, width) and result.size / width == rows.size
  claim every at, row in rows { numbers(result, width)[at] == numbers(limbs, width)[row] }

  if width == 1 { return rows.map(row => limbs[row]) }

  var selected = List<u64>()
  selected.reserve(table_size(rows.size, width))
  for row in rows {
    proof {
      row_is_number(limbs, width, row)
      one_more_row(selected, limbs_at(limbs, width, row))
    }

    selected.extend(limbs.chunk(row, width))
  }

  selected
}

// Removes a row, and moves the last one into its place.
internal fn swap_remove(edit limbs: List<u64>, width: Size, row: Size) {
  proved require is_table(limbs, width), row < limbs.size / width
  claim is_table(limbs, width)
  claim numbers(limbs, width) == numbers(old limbs, width).swap_removed(row)

  last = limbs.size - width
  limbs.copy_items(last, row * width, width)
  limbs.truncate(last)
}

// Drops the highest limbs of each row, which are zero.
internal fn narrow(edit limbs: List<u64>, width: Size, new_width: Size) {
  spec items = numbers(old limbs, width)
  proved require is_table(limbs, width), 0 < new_width <= width
  proved require every item in numbers(limbs, width) { item < capacity(new_width) }
  claim is_table(limbs, new_width) and numbers(limbs, new_width) == items

  if new_width == width { return }
  wide = limbs.take()
  for row in 0..wide.size / width {
    proof {
      row_is_number(wide, width, row)
      high_limbs_are_zero(limbs_at(wide, width, row), new_width)
      one_more_row(limbs, limbs_at(wide, width, row)[..new_width])
    }

    limbs.extend(wide.chunk(row, width)[..new_width])
  }
}

// Returns the sum of all the rows.
internal fn sum(limbs: [u64], width: Size) -> List<u64> {
  spec items = numbers(limbs, width)
  proved require is_table(limbs, width), items.sum() < capacity(width)
  claim limbs_value(result) == items.sum()

  if width == 1 {
    proof narrow_sum(limbs)
    return [limbs.sum()]
  }

  var total = List.filled(width, u64(0))
  for row in 0..limbs.size / width {
    invariant total.size == width and limbs_value(total) == items[..row].sum()

    proof row_is_number(limbs, width, row)
    add_product(edit total, limbs.chunk(row, width), 1)
  }

  total
}

// The sum of the items that `groups` puts in this group.
pub spec fn group_sum(items: [Int], groups: [u32], group: Int) -> Int {
  require groups.size <= items.size

  range_list(0, groups.size).sum(row => if groups[row] == group { items[row] } else { 0 })
}

// Returns `count` sums, with each row added to the one that `groups` names for it.
internal fn add_up(limbs: [u64], width: Size, groups: [u32], count: Size) -> List<u64> {
  spec items = numbers(limbs, width)
  proved require is_table(limbs, width), groups.size == limbs.size / width
  proved require every group in groups { group < count }
  proved require items.sum() < capacity(width)
  claim is_table(result, width) and result.size / width == count
  claim every group in 0..count {
    numbers(result, width)[group] == group_sum(items, groups, group)
  }

  claim numbers(result, width).sum() == items.sum()

  var sums = List.filled(table_size(count, width), u64(0))
  proof zero_rows(sums, width, count)
  if width == 1 {
    for row, group in groups {
      invariant is_partly_added(numbers(sums, width), items, groups[..row], count)

      spec before = sums
      proof {
        narrow_numbers(limbs)
        narrow_numbers(sums)
      }

      proof adding_a_row(numbers(sums, width), items, groups, row, count)
      sums[group] += limbs[row]
      proof narrow_numbers(sums)
      prove numbers(sums, 1) == numbers(before, 1).with_item_at(group, before[group] + items[row])
    }
  } else {
    for row, group in groups {
      invariant is_table(sums, width)
      invariant is_partly_added(numbers(sums, width), items, groups[..row], count)

      spec before = sums
      proof {
        row_is_number(limbs, width, row)
        row_is_number(sums, width, group)
      }

      proof adding_a_row(numbers(sums, width), items, groups, row, count)
      add_product(edit sums.chunk(group, width), limbs.chunk(row, width), 1)
      proof one_row_changed(before, sums, width, group)
    }
  }

  sums
}

// Adds a row to `limbs` for each of `source`'s, with its number multiplied by `factor`.
internal fn push_scaled(
  edit limbs: List<u64>,
  width: Size,
  source: [u64],
  source_width: Size,
  factor: [u64],
) {
  spec items = numbers(source, source_width)
  proved require is_table(limbs, width), is_table(source, source_width)
  proved require factor.size > 0, source_width + factor.size - 1 <= width
  proved require every item in items { item * limbs_value(factor) < capacity(width) }
  claim is_table(limbs, width)
  claim numbers(limbs, width) == numbers(old limbs, width) + scaled(items, limbs_value(factor))

  if factor is [1] and width == source_width {
    proof tables_join(limbs, source, width)
    return limbs.extend(source)
  }

  count = source.size / source_width
  start = limbs.size
  limbs.grow_by(table_size(count, width), 0)
  fill_scaled(edit limbs[start..], width, source, source_width, factor)
  proof tables_join(old limbs, limbs[start..], width)
}

pub spec fn scaled(items: [Int], factor: Int) -> [Int] {
  claim result.size == items.size and result.sum() == items.sum() * factor
  claim every at, item in items { result[at] == item * factor }

  items.map(item => item * factor)
}

fn fill_scaled(
  edit products: [u64],
  width: Size,
  source: [u64],
  source_width: Size,
  factor: [u64],
) {
  spec items = numbers(source, source_width)
  proved require is_table(source, source_width), products.size == items.size * width
  proved require every limb in products { limb == 0 }
  proved require factor.size > 0, source_width + factor.size - 1 <= width
  proved require every item in items { item * limbs_value(factor) < capacity(width) }
  claim is_table(products, width)
  claim numbers(products, width) == scaled(items, limbs_value(factor))

  proof zero_rows(products, width, items.size)
  if width == 1 {
    proof narrow_numbers(source)
    for row, number in source { products[row] = number * factor[0] }

    proof narrow_numbers(products)
    return
  }

  for row in 0..source.size / source_width {
    invariant every k in 0..row {
      numbers(products, width)[k] == items[k] * limbs_value(factor)
    }

    invariant every k in row..items.size { numbers(products, width)[k] == 0 }

    spec before = products
    proof {
      row_is_number(source, source_width, row)
      row_is_number(products, width, row)
    }

    number = source.chunk(row, source_width)
    if factor.size <= source_width {
      multiply(edit products.chunk(row, width), number, factor)
    } else {
      multiply(edit products.chunk(row, width), factor, number)
    }

    proof one_row_changed(before, products, width, row)
  }
}

// This makes a pass over `product` for each limb of `factor`, so that should be the shorter one.
inline fn multiply(edit product: [u64], number: [u64], factor: [u64]) {
  proved require limbs_value(product) == 0, number.size + factor.size - 1 <= product.size
  proved require limbs_value(number) * limbs_value(factor) < capacity(product.size)
  claim limbs_value(product) == limbs_value(number) * limbs_value(factor)

  for place, limb in factor {
    // This is long multiplication, a limb of the factor at a time.
    invariant limbs_value(product) == limbs_value(number) * limbs_value(factor[..place])

    spec before = product
    proof room_above(product, limbs_value(number), factor, place)
    add_product(edit product[place..], number, limb)
    proof added_above(before, product, limbs_value(number), factor, place)
  }
}

pub fn table_size(rows: Size, width: Size) -> Size {
  claim result == rows * width

  checked_size(i128(rows) * i128(width))
}

pub fn checked_size(size: i128) -> Size {
  claim result == size

  Size.of(size) else panic("no machine has room for 2^56 items")
}

// Adds `number` times `factor` to `sum`.
fn add_product(edit sum: [u64], number: [u64], factor: u64) {
  require number.size <= sum.size
  spec exact = limbs_value(old sum) + limbs_value(number) * factor
  proved require exact < capacity(sum.size)
  claim limbs_value(sum) == exact

  var carry: u64 = 0
  for at, limb in number {
    invariant limbs_value(sum) + capacity(at) * carry
      == limbs_value(old sum) + limbs_value(number[..at]) * factor

    spec before = sum
    spec carried = carry
    product = u128.mul_wide(limb, factor)
    low = product.low +% carry
    total = sum[at] +% low
    carry = product.high + u64(low < carry) + u64(total < low)
    sum[at] = total
    proof carrying(before, at, limb * factor + carried, total, carry)
    proof big.prefix_value_step(number, at)
  }

  for at in number.size..sum.size {
    invariant limbs_value(sum) + capacity(at) * carry == exact

    spec before = sum
    spec carried = carry
    sum[at] +%= carry
    carry = u64(sum[at] < carry)
    proof carrying(before, at, carried, sum[at], carry)
  }

  if carry != 0 { never }
}
