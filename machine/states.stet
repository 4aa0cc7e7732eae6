// A set of weighted states that are all at the same place in the program.
//
// A state is a row of 64-bit words. Each variable takes only the bits that its values in this set
// need, so an allele takes one, and a loop counter that's the same in every state takes none. Bits
// that no variable has are always zero, so two states are identical exactly when their words are.

import ./groups { find_groups }
import ./weights { Row, Weights }

// A variable's number.
pub type Slot = Size

// Where a variable is kept. Its value is `base` plus the bits under `mask << shift` in that word.
type Field { base: Int, mask: u64 = 0, word: Size = 0, shift: Shift = 0 }
type Shift = Int where 0 <= it < 64

// One word of every state, and the bits of it that variables have.
type Column { used: u64, words: List<u64> }

pub type States {
  fields: Map<Slot, Field>,
  columns: List<Column>,
  pub readonly weights: Weights,
  // While this is false, the rows are known to differ, and merging has nothing to do.
  may_repeat: Bool = false,
}

// The one state that a program starts in, which has no variables.
pub fn States.start() -> States {
  States { fields: Map(), columns: [], weights: Weights.certain() }
}

pub fn States.count(self) -> Int { @weights.count() }

// Fills `values` with a variable's value in each row, beginning with the row `first`.
pub simd fn States.load(self, slot: Slot, first: Size, edit values: [Int]) {
  field = @fields[slot]
  if field.mask == 0 { return values.fill(field.base) }
  words = @columns[field.word].words[first..first + values.size]
  for at, word in words {
    values[at] = field.base +% Int.wrap((word >> field.shift) & field.mask)
  }
}

pub fn States.values(self, slot: Slot) -> List<Int> {
  var values = List.filled(@count(), 0)
  @load(slot, 0, edit values)
  values
}

// Gives a variable a value in each row.
pub simd fn States.store(edit self, slot: Slot, values: [Int]) {
  require values.size == @count(), values.size > 0

  @clear(slot)
  var low = values[0], high = values[0]
  for value in values {
    low = min(low, value)
    high = max(high, value)
  }

  // The distance between two Ints may not fit in an Int, but it always fits in a u64.
  field = @allocate(low, u64.wrap(high -% low).bit_width())
  @fields[slot] = field
  if field.mask == 0 { return }
  edit words = @columns[field.word].words[..values.size]
  for at, value in values { words[at] |= u64.wrap(value -% low) <<% field.shift }
}

// Forgets a variable, if the states have it.
pub simd fn States.clear(edit self, slot: Slot) {
  field = @fields.swap_remove(slot) else return
  if field.mask == 0 { return }
  edit column = @columns[field.word]
  others = ~(field.mask << field.shift)
  column.used &= others
  @may_repeat = true
  for edit word in column.words { word &= others }
  while @columns.last()?.used == 0 { @columns.pop() }
}

// Takes the first gap of this many bits, in a new word if there's none.
fn States.allocate(edit self, base: Int, bits: Int) -> Field {
  require 0 <= bits <= 64

  if bits == 0 { return Field { base } }
  mask = u64.max_value() >> (64 - bits)
  for word in 0..@columns.size {
    for shift in 0..=64 - bits {
      if (@columns[word].used & (mask << shift)) == 0 {
        @columns[word].used |= mask << shift
        return Field { base, mask, word, shift }
      }
    }
  }

  @columns.push(Column { used: mask, words: List.filled(@count(), u64(0)) })
  Field { base, mask, word: @columns.size - 1 }
}

// Splits every state in proportion to `shares`, and sets a variable in each of the new ones.
// `values` has its value in all the rows for the first share, then in those for the second, and so
// on.
pub fn States.fork(edit self, shares: [u64], slot: Slot, values: [Int]) {
  require values.size == @count() * shares.size

  @clear(slot)
  count = @count()
  if not (values.size - count).all_below(at => values[at] < values[at + count]) {
    @may_repeat = true
  }

  for edit column in @columns { column.words = column.words.repeat(shares.size) }
  @weights.fork(shares)
  @store(slot, values)
}

// Returns just these rows.
pub fn States.select(self, rows: [Row]) -> States {
  States {
    fields: @fields,
    columns: @columns.map(column => column.select(rows)),
    weights: @weights.select(rows),
    may_repeat: @may_repeat,
  }
}

fn Column.select(self, rows: [Row]) -> Column {
  Column { used: @used, words: rows.map(row => @words[row]) }
}

// Adds the rows of `other`, which has the same variables.
pub fn States.append(edit self, take other: States) {
  require @fields.size == other.fields.size

  // A variable that the two sets keep differently is taken out, and stored again at the end.
  var moved = List<(Slot, List<Int>)>()
  for slot, field in copy @fields {
    if field != other.fields[slot] {
      moved.push((slot, @values(slot) + other.values(slot)))
      @clear(slot)
      other.clear(slot)
    }
  }

  for word, column in other.columns { @columns[word].words.extend(column.words) }
  @weights.append(other.weights)
  @may_repeat = true
  for (slot, values) in moved { @store(slot, values) }
}

// Replaces the states that are identical by one, which has the sum of their chances.
pub fn States.merge(edit self) {
  if not @may_repeat { return }
  @may_repeat = false
  groups = find_groups(@columns.map(column => column.words[..]), @count())
  if groups.first_rows.size == @count() { return }
  for edit column in @columns { column = column.select(groups.first_rows) }
  @weights.add_up(groups.group_of_row, groups.first_rows.size)
}

// Makes the chances' denominator as short as it can be.
pub fn States.reduce(edit self) {
  @merge()
  @weights.reduce()
}
