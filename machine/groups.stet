// Finds the rows of a table that are identical.

must only panic explicitly

import ./batch { Row }

// With no more than this, a row's number and its place in the hash table both fit in 32 bits.
pub const max_rows = 1 << 31

const empty: Row = 0xffff_ffff
const golden_ratio: u64 = 0x9e37_79b9_7f4a_7c15

// How many rows ahead to fetch from the hash table, which is usually too large for the cache.
const lookahead = 16

// Groups are numbered in the order that they first appear.
pub data Groups { group_of_row: List<Row>, first_rows: List<Row> }

pub spec fn are_alike(columns: [[u64]], a: Int, b: Int) -> Bool {
  every column in columns { column.get(a) == column.get(b) }
}

// Each of the rows so far is like the first row of its group, and no two groups are alike.
pub spec fn is_grouping(
  columns: [[u64]],
  count: Int,
  group_of_row: [Row],
  first_rows: [Row],
) -> Bool {
  count <= group_of_row.size
    and (every row in 0..count {
      group_of_row[row] < first_rows.size and are_alike(columns, first_rows[group_of_row[row]], row)
    })
    and (every group, first in first_rows { first < count and group_of_row[first] == group })
    and every later in 0..first_rows.size {
      every earlier in 0..later {
        first_rows[earlier] < first_rows[later]
          and not are_alike(columns, first_rows[earlier], first_rows[later])
      }
    }
}

internal fn find_groups(columns: [[u64]], count: Size) -> Groups {
  require 0 < count <= max_rows
  proved require every column in columns { column.size == count }
  claim result.group_of_row.size == count and result.first_rows.size <= count
  claim is_grouping(columns, count, result.group_of_row, result.first_rows)
  claim terminates

  bits = (2 * count - 1).bit_width()
  var table = List.filled(1 << bits, empty), first_rows = List<Row>()
  prove count <= table.size

  // A row's entry is where its search starts, until it's replaced by the row's group.
  var entries = starting_places(columns, count, bits)
  spec starts = entries
  spec var places: List<Int> = []
  for row in 0..count {
    invariant first_rows.size <= row and is_grouping(columns, row, entries, first_rows)
    invariant every later in row..count { entries[later] == starts[later] }
    invariant every first in table { first == empty or first < row }
    invariant table.count(first => first == empty) + first_rows.size == table.size
    invariant places.size == first_rows.size
    invariant every group, first in first_rows {
      is_found(table, first, starts[first], places[group])
    }

    if row + lookahead < count { table.prefetch(entries[row + lookahead]) }
    place = search(columns, table, row, entries[row])
    first = table[place]
    if first == empty {
      // A row like this one has the same start, so the search would have met it first.
      prove every group, other in first_rows { not are_alike(columns, other, row) } by {
        prove is_found(table, other, starts[other], places[group])
        prove starts[other] == starts[row]
        prove not is_on_the_way(places[group], starts[row], place)
      }

      table[place] = Row(row)
      entries[row] = Row(first_rows.size)
      first_rows.push(Row(row))
      spec places = places + [place]
    } else {
      entries[row] = entries[first]
    }
  }

  Groups { group_of_row: entries, first_rows }
}

// Returns the first place from `start` that's empty, or has a row like this one.
inline fn search(columns: [[u64]], table: [Row], row: Size, start: Size) -> Size {
  proved require start < table.size, table.has(empty)
  proved require any bits in 0..=32 { table.size == 1 << bits }
  proved require every column in columns {
    row < column.size and every first in table { first == empty or first < column.size }
  }

  claim result < table.size and (table[result] == empty or are_alike(columns, table[result], row))
  claim every passed, first in table {
    if is_on_the_way(passed, start, result) {
      first != empty and not are_alike(columns, first, row)
    }
  }

  spec gap = table.find(empty) else 0
  var place = start
  loop {
    // Every place so far has some other row.
    invariant every passed, first in table {
      if is_on_the_way(passed, start, place) {
        first != empty and not are_alike(columns, first, row)
      }
    }

    decreases if place <= gap { gap - place } else { gap + table.size - place }

    first = table[place]
    if first == empty or columns.all(column => column[first] == column[row]) { return place }
    prove (place + 1) & (table.size - 1) == if place + 1 == table.size { 0 } else { place + 1 }
    place = (place + 1) & (table.size - 1)
  }
}

// Whether a search passes this place between `start` and `end`, going round the table if it has to.
spec fn is_on_the_way(place: Int, start: Int, end: Int) -> Bool {
  if start <= end { start <= place < end } else { start <= place or place < end }
}

// The row is at `end`, and a search from `start` meets no empty place before that.
spec fn is_found(table: [Row], row: Int, start: Int, end: Int) -> Bool {
  0 <= end < table.size
    and table[end] == row
    and every place, first in table { first != empty or not is_on_the_way(place, start, end) }
}

// Returns a hash of each row that's `bits` long.
simd fn starting_places(columns: [[u64]], count: Size, bits: Int) -> List<u32> {
  require 1 <= bits <= 32
  proved require every column in columns { column.size == count }
  claim result.size == count and every place in result { place < 1 << bits }
  claim every a in 0..count {
    every b in 0..count {
      if are_alike(columns, a, b) { result[a] == result[b] }
    }
  }

  // Short rows are their own hashes. Those never collide, and rows that are alike stay close.
  if columns is [only] and only.all(word => (word >> bits) == 0) {
    return only.map(word => u32(word))
  }

  places = List.filled_by(count, row => u32(hash_row(columns, row) >> (64 - bits)))
  prove every row in 0..count { places[row] == hash_of(columns, row) >> (64 - bits) }
  prove every a in 0..count {
    every b in 0..count {
      if are_alike(columns, a, b) { hash_of(columns, a) == hash_of(columns, b) }
    }
  } by {
    alike_rows_hash_alike(columns, a, b)
  }

  places
}

inline fn hash_row(columns: [[u64]], row: Size) -> u64 {
  proved require every column in columns { row < column.size }
  claim result == hash_of(columns, row)

  var hash: u64 = 0
  for column in columns { hash = mix(hash ^ column[row]) }

  hash
}

spec fn hash_of(columns: [[u64]], row: Int) -> u64 {
  last = columns.last() else return 0
  mix(hash_of(columns[..columns.size - 1], row) ^ (last.get(row) else 0))
}

proof fn alike_rows_hash_alike(columns: [[u64]], a: Int, b: Int) {
  claim if are_alike(columns, a, b) { hash_of(columns, a) == hash_of(columns, b) }
}

// Rows often differ in just a few bits, anywhere in a word, and one multiplication would leave
// those in clusters.
fn mix(word: u64) -> u64 {
  product = word *% golden_ratio
  (product ^ (product >> 32)) *% golden_ratio
}
