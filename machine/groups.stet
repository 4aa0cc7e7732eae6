// Finds the rows of a table that are identical.

import ./weights { Row }

// With no more than this, a row's number and its place in the hash table both fit in 32 bits.
pub const max_rows = 1 << 31

const empty: Row = 0xffff_ffff
const golden_ratio: u64 = 0x9e37_79b9_7f4a_7c15

// How many rows ahead to fetch from the hash table, which is usually too large for the cache.
const lookahead = 16

// Groups are numbered in the order that they first appear.
pub data Groups { group_of_row: List<Row>, first_rows: List<Row> }

pub fn find_groups(columns: [[u64]], count: Size) -> Groups {
  require 0 < count <= max_rows, columns.all(column => column.size == count)

  bits = (2 * count - 1).bit_width()
  var table = List.filled(1 << bits, empty), first_rows = List<Row>()

  // A row's entry is where its search starts, until it's replaced by the row's group.
  var entries = starting_places(columns, count, bits)
  for row in 0..count {
    if row + lookahead < count { table.prefetch(entries[row + lookahead]) }
    var place = Int(entries[row])
    loop {
      first = table[place]
      if first == empty {
        table[place] = Row(row)
        entries[row] = Row(first_rows.size)
        first_rows.push(Row(row))
        break
      }

      if columns.all(column => column[first] == column[row]) {
        entries[row] = entries[first]
        break
      }

      place = (place + 1) & (table.size - 1)
    }
  }

  Groups { group_of_row: entries, first_rows }
}

// Returns a hash of each row that's `bits` long.
simd fn starting_places(columns: [[u64]], count: Size, bits: Int) -> List<u32> {
  require 1 <= bits <= 32

  // Short rows are their own hashes. Those never collide, and rows that are alike stay close.
  if columns is [only] and only.all(word => (word >> bits) == 0) {
    return only.map(word => u32(word))
  }

  List.filled_by(count, row => {
    var hash: u64 = 0
    for column in columns { hash = mix(hash ^ column[row]) }
    u32(hash >> (64 - bits))
  })
}

// Rows often differ in just a few bits, anywhere in a word, and one multiplication would leave
// those in clusters.
fn mix(word: u64) -> u64 {
  product = word *% golden_ratio
  (product ^ (product >> 32)) *% golden_ratio
}
