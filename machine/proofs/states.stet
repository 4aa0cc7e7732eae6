part of states

spec fn value_in(fields: Map<Slot, Field>, columns: [Column], slot: Int, row: Int) -> Int {
  field = fields.get(slot) else return 0
  if field.mask == 0 { field.base } else { field.unpack(word_in(columns, field.word, row)) }
}

spec fn word_in(columns: [Column], word: Int, row: Int) -> u64 {
  if 0 <= word < columns.size and 0 <= row < columns[word].words.size {
    columns[word].words[row]
  } else {
    0
  }
}

spec fn rows_agree(fields: Map<Slot, Field>, columns: [Column], a: Int, b: Int) -> Bool {
  every slot: Slot {
    value_in(fields, columns, slot, a) == value_in(fields, columns, slot, b)
  }
}

spec fn rows_differ(fields: Map<Slot, Field>, columns: [Column], count: Int) -> Bool {
  every b in 0..count {
    every a in 0..b { not rows_agree(fields, columns, a, b) }
  }
}

spec fn is_within(part: u64, whole: u64) -> Bool { (part & ~whole) == 0 }

spec fn Field.is_in_word(self, word: Int) -> Bool { @mask != 0 and @word == word }

// These bits include those of every variable in that word.
spec fn covers(bits: u64, fields: Map<Slot, Field>, word: Int) -> Bool {
  every _, field in fields { not field.is_in_word(word) or is_within(field.bits(), bits) }
}

// No two variables share a bit, `used` has their bits and no others, and the last word has some.
spec fn is_layout(fields: Map<Slot, Field>, used: [u64]) -> Bool {
  opaque

  are_apart(fields)
    and (every _, field in fields { field.mask == 0 or field.word < used.size })
    and (every word, bits in used { covers(bits, fields, word) and is_least(bits, fields, word) })
    and (used.size == 0 or used[used.size - 1] != 0)
}

spec fn are_apart(fields: Map<Slot, Field>) -> Bool {
  every slot, field in fields {
    every other_slot, other in fields { slot == other_slot or field.is_apart_from(other) }
  }
}

spec fn Field.is_apart_from(self, other: Field) -> Bool {
  @mask == 0 or other.mask == 0 or @word != other.word or (@bits() & other.bits()) == 0
}

spec fn usage(columns: [Column]) -> [u64] {
  claim result.size == columns.size
    and every word, column in columns { result[word] == column.used }

  columns.map(column => column.used)
}

proof fn field_has_its_bits(fields: Map<Slot, Field>, used: [u64], slot: Slot) {
  require is_layout(fields, used), fields.has(slot)

  spec field = fields[slot]
  claim field.mask == 0 or (field.word < used.size and is_within(field.bits(), used[field.word]))
  claim every other_slot, other in fields { slot == other_slot or other.is_apart_from(field) }
}

// `fields` is `fewer` with one more variable.
spec fn has_one_more(fields: Map<Slot, Field>, fewer: Map<Slot, Field>, slot: Slot) -> Bool {
  fields.has(slot)
    and not fewer.has(slot)
    and every other: Slot { other == slot or fields.get(other) == fewer.get(other) }
}

// The bits that a variable has in this word.
spec fn Field.bits_in(self, word: Int) -> u64 {
  if @is_in_word(word) { @bits() } else { 0 }
}

spec fn bits_at(used: [u64], word: Int) -> u64 { used.get(word) else 0 }

spec fn is_least(used: u64, fields: Map<Slot, Field>, word: Int) -> Bool {
  opaque

  every bits: u64 { not covers(bits, fields, word) or is_within(used, bits) }
}

proof fn least_is_within(used: u64, fields: Map<Slot, Field>, word: Int, bits: u64) {
  require is_least(used, fields, word), covers(bits, fields, word)
  claim is_within(used, bits)
}

spec fn Column.is_tidy(self, count: Int) -> Bool {
  @words.size == count and every word in @words { is_within(word, @used) }
}

spec fn Field.can_hold(self, value: Int) -> Bool { is_within(u64.wrap(value -% @base), @mask) }

spec fn Column.is_filled_in(self, before: Column, field: Field, values: [Int]) -> Bool {
  @used == (before.used | field.bits())
    and @words.size == before.words.size
    and @words.size == values.size
    and every row, word in @words { word == (before.words[row] | field.pack(values[row])) }
}

spec fn Column.is_emptied(self, before: Column, field: Field) -> Bool {
  @used == (before.used & ~field.bits())
    and @words.size == before.words.size
    and every row, word in @words { word == (before.words[row] & ~field.bits()) }
}

spec fn Column.is_repeat_of(self, before: Column, times: Int) -> Bool {
  @used == before.used
    and before.words.size > 0
    and @words.size == before.words.size * times
    and every row, word in @words { word == before.words[row % before.words.size] }
}

spec fn Column.is_join_of(self, first: Column, second: Column) -> Bool {
  @used == first.used and @words == first.words + second.words
}

spec fn is_selection(selected: [Column], columns: [Column], rows: [Row]) -> Bool {
  selected.size == columns.size and every word, column in selected {
    column.used == columns[word].used
      and column.words.size == rows.size
      and every at, row in rows { column.words[at] == word_in(columns, word, row) }
  }
}

// Whether a States could have these fields and columns.
spec fn is_packing(fields: Map<Slot, Field>, columns: [Column], count: Int) -> Bool {
  is_layout(fields, usage(columns)) and every column in columns { column.is_tidy(count) }
}

spec fn are_joined_values(values: [Int], first: States, second: States, slot: Slot) -> Bool {
  values.size == first.size() + second.size()
    and every row, value in values { value == joined_value(first, second, slot, row) }
}

spec fn joined_value(first: States, second: States, slot: Slot, row: Int) -> Int {
  if row < first.size() { first.value(slot, row) } else { second.value(slot, row - first.size()) }
}

spec fn States.joins_values(self, first: States, second: States, slot: Slot) -> Bool {
  every row in 0..first.size() + second.size() {
    @value(slot, row) == joined_value(first, second, slot, row)
  }
}

// Bits

proof fn within_union(a: u64, a_whole: u64, b: u64, b_whole: u64) {
  claim if is_within(a, a_whole) { is_within(a, a_whole | b_whole) }
  claim if is_within(b, b_whole) { is_within(b, a_whole | b_whole) }
  claim if is_within(a, a_whole) and is_within(b, b_whole) { is_within(a | b, a_whole | b_whole) }
}

proof fn within_after_removal(part: u64, whole: u64, removed: u64) {
  require is_within(part, whole)
  claim is_within(part & ~removed, whole & ~removed)
}

proof fn apart_within(a: u64, a_whole: u64, b: u64, b_whole: u64) {
  require is_within(a, a_whole), is_within(b, b_whole), (a_whole & b_whole) == 0
  claim (a & b) == 0 and (b & a) == 0
}

proof fn packing_reads_back(field: Field, word: u64, value: Int) {
  require Int.min_value() <= value <= Int.max_value()
  require field.can_hold(value), (word & field.bits()) == 0
  claim is_within(field.pack(value), field.bits())
  claim field.unpack(word | field.pack(value)) == value

  offset = u64.wrap(value -% field.base)
  shifting_back(offset, field.mask, field.shift, word)
}

proof fn shifting_back(offset: u64, mask: u64, shift: Shift, word: u64) {
  require is_within(offset, mask),
    ((mask <<% shift) >> shift) == mask,
    (word & (mask <<% shift)) == 0
  claim is_within(offset <<% shift, mask <<% shift)
  claim (((word | (offset <<% shift)) >> shift) & mask) == offset
}

proof fn only_its_bits_matter(field: Field, a: u64, b: u64) {
  claim (field.unpack(a) == field.unpack(b)) == ((a & field.bits()) == (b & field.bits()))
}

proof fn other_bits_dont_matter(field: Field, word: u64, others: u64) {
  require (field.bits() & others) == 0
  claim field.unpack(word | others) == field.unpack(word)
  claim field.unpack(word & ~others) == field.unpack(word)

  only_its_bits_matter(field, word | others, word)
  only_its_bits_matter(field, word & ~others, word)
}

proof fn distance_fits(field: Field, high: Int, value: Int) {
  require field.base <= value <= high, u64.wrap(high -% field.base) <= field.mask
  require (field.mask & (field.mask +% 1)) == 0
  claim field.can_hold(value)
}

// Adding and removing variables

proof fn layout_of_a_word(fields: Map<Slot, Field>, used: [u64], word: Int) {
  require is_layout(fields, used), word >= 0
  claim covers(bits_at(used, word), fields, word) and is_least(bits_at(used, word), fields, word)
}

proof fn word_with_more(
  fields: Map<Slot, Field>,
  fewer: Map<Slot, Field>,
  slot: Slot,
  word: Int,
  used: u64,
) {
  require has_one_more(fields, fewer, slot), covers(used, fewer, word), is_least(used, fewer, word)

  spec more = used | fields[slot].bits_in(word)
  claim covers(more, fields, word) and is_least(more, fields, word)

  prove every other, field in fields {
    if field.is_in_word(word) { is_within(field.bits(), more) }
  } by {
    if other == slot {
      prove more == (used | field.bits())
    } else {
      prove fewer.get(other) == field and is_within(field.bits(), used)
    }
  }

  prove every bits: u64 {
    if covers(bits, fields, word) { is_within(more, bits) }
  } by {
    prove every other, field in fewer { fields.get(other) == field }
    least_is_within(used, fewer, word, bits)
    prove is_within(fields[slot].bits_in(word), bits)
  }
}

proof fn word_with_fewer(
  fields: Map<Slot, Field>,
  fewer: Map<Slot, Field>,
  slot: Slot,
  word: Int,
  used: u64,
) {
  require has_one_more(fields, fewer, slot),
    covers(used, fields, word),
    is_least(used, fields, word)
  require every _, field in fewer { field.is_apart_from(fields[slot]) }

  spec removed = fields[slot].bits_in(word)
  claim covers(used & ~removed, fewer, word) and is_least(used & ~removed, fewer, word)

  prove every other, field in fewer {
    if field.is_in_word(word) { is_within(field.bits(), used & ~removed) }
  } by {
    prove fields.get(other) == field and is_within(field.bits(), used)
    prove (field.bits() & removed) == 0
  }

  prove every bits: u64 {
    if covers(bits, fewer, word) { is_within(used & ~removed, bits) }
  } by {
    prove every other, field in fields {
      if field.is_in_word(word) { is_within(field.bits(), bits | removed) }
    } by {
      prove fields.get(other) == field
      if other == slot {
        prove removed == field.bits()
      } else {
        prove fewer.get(other) == field and is_within(field.bits(), bits)
      }
    }

    least_is_within(used, fields, word, bits | removed)
  }
}

proof fn layout_with_more(
  fields: Map<Slot, Field>,
  used: [u64],
  fewer: Map<Slot, Field>,
  less: [u64],
  slot: Slot,
) {
  spec field = fields[slot]

  require has_one_more(fields, fewer, slot), is_layout(fewer, less)
  require field.mask == 0 or field.word <= less.size
  require used.size == if field.is_in_word(less.size) { less.size + 1 } else { less.size }
  require every word, bits in used { bits == (bits_at(less, word) | field.bits_in(word)) }
  require (bits_at(less, field.word) & field.bits()) == 0

  claim is_layout(fields, used)

  prove every other, kept in fewer {
    kept.is_apart_from(field)
      and field.is_apart_from(kept)
      and (kept.mask == 0 or kept.word < less.size)
  } by {
    field_has_its_bits(fewer, less, other)
    if kept.is_in_word(field.word) {
      apart_within(kept.bits(), less[kept.word], field.bits(), field.bits())
    }
  }

  prove are_apart(fewer) and (less.size == 0 or less[less.size - 1] != 0)

  prove every other, kept in fields {
    if other == slot { kept == field } else { fewer.get(other) == kept }
  }

  prove every word, bits in used {
    covers(bits, fields, word) and is_least(bits, fields, word)
  } by {
    word_with_more(fields, fewer, slot, word, bits_at(less, word))
  }

  prove field.mask == 0 or field.bits() != 0
  prove used.size == 0 or used[used.size - 1] != 0
}

proof fn layout_with_fewer(
  fields: Map<Slot, Field>,
  used: [u64],
  fewer: Map<Slot, Field>,
  less: [u64],
  slot: Slot,
) {
  spec field = fields[slot]

  require has_one_more(fields, fewer, slot), is_layout(fields, used), less.size <= used.size
  require every word, bits in used { bits_at(less, word) == (bits & ~field.bits_in(word)) }
  require less.size == 0 or less[less.size - 1] != 0

  claim is_layout(fewer, less)

  prove every other, kept in fewer { other != slot and fields.get(other) == kept }
  prove every word in 0..used.size {
    covers(bits_at(less, word), fewer, word) and is_least(bits_at(less, word), fewer, word)
  } by {
    word_with_fewer(fields, fewer, slot, word, used[word])
  }

  prove every other, kept in fewer { kept.mask == 0 or kept.word < less.size } by {
    field_has_its_bits(fields, used, other)
    prove kept.bits() != 0 and covers(bits_at(less, kept.word), fewer, kept.word)
  }
}

// Every variable but this one has the values that it had.
spec fn keeps_others(
  fields: Map<Slot, Field>,
  columns: [Column],
  before: States,
  slot: Slot,
) -> Bool {
  every other: Slot {
    other == slot or every row in 0..before.size() {
      value_in(fields, columns, other, row) == before.value(other, row)
    }
  }
}

// Rows still differ if the only variable that changed was the same in all of them.
proof fn still_differ(fields: Map<Slot, Field>, columns: [Column], before: States, slot: Slot) {
  require keeps_others(fields, columns, before, slot)
  require every row in 0..before.size() { before.value(slot, row) == before.value(slot, 0) }
  claim not before.all_differ() or rows_differ(fields, columns, before.size())

  prove every b in 0..before.size() {
    every a in 0..b {
      if rows_agree(fields, columns, a, b) { rows_agree(before.fields, before.columns, a, b) }
    }
  } by {
    prove every other: Slot { before.value(other, a) == before.value(other, b) }
  }
}

proof fn adding_a_field(
  before: States,
  slot: Slot,
  fields: Map<Slot, Field>,
  columns: [Column],
  values: [Int],
) {
  spec field = fields[slot]
  spec less = usage(before.columns)

  require has_one_more(fields, before.fields, slot), values.size == before.size()
  require every value in values { field.can_hold(value) }
  require (bits_at(less, field.word) & field.bits()) == 0
  require if field.mask == 0 {
    columns == before.columns
  } else {
    field.word <= before.columns.size
      and columns.size == max(before.columns.size, field.word + 1)
      and (every word, column in before.columns { word == field.word or columns[word] == column })
      and columns[field.word].words.size == values.size
      and columns[field.word].used == (bits_at(less, field.word) | field.bits())
      and every row, value in values {
        word_in(columns, field.word, row)
          == (word_in(before.columns, field.word, row) | field.pack(value))
      }
  }

  claim is_packing(fields, columns, values.size) and keeps_others(fields, columns, before, slot)
  claim every row, value in values { value_in(fields, columns, slot, row) == value }
  claim not before.all_differ() or rows_differ(fields, columns, values.size)

  layout_with_more(fields, usage(columns), before.fields, less, slot)
  if field.mask != 0 {
    prove every row, value in values {
      value_in(fields, columns, slot, row) == value
        and is_within(field.pack(value), field.bits())
        and is_within(columns[field.word].words[row], columns[field.word].used)
    } by {
      prove is_within(word_in(before.columns, field.word, row), bits_at(less, field.word))
      word = word_in(before.columns, field.word, row)
      packing_reads_back(field, word, value)
      within_union(word, bits_at(less, field.word), field.pack(value), field.bits())
    }

    prove every other, kept in before.fields {
      every row in 0..values.size {
        kept.mask == 0
          or kept.unpack(word_in(columns, kept.word, row))
            == kept.unpack(word_in(before.columns, kept.word, row))
      }
    } by {
      if kept.word == field.word {
        apart_within(kept.bits(), less[kept.word], field.pack(values[row]), field.bits())
        other_bits_dont_matter(
          kept,
          word_in(before.columns, kept.word, row),
          field.pack(values[row]),
        )
      }
    }
  }

  still_differ(fields, columns, before, slot)
}

proof fn removing_a_field(
  before: States,
  slot: Slot,
  fields: Map<Slot, Field>,
  cleared: [Column],
  columns: [Column],
) {
  spec field = before.fields[slot]

  require has_one_more(before.fields, fields, slot), field.mask != 0
  require cleared.size == before.columns.size
  require every word, column in before.columns {
    if word == field.word {
      cleared[word].is_emptied(column, field)
    } else {
      cleared[word] == column
    }
  }

  require columns.is_prefix_of(cleared),
    every word in columns.size..cleared.size { cleared[word].used == 0 }
  require columns.size == 0 or columns[columns.size - 1].used != 0

  claim is_packing(fields, columns, before.size()) and keeps_others(fields, columns, before, slot)

  field_has_its_bits(before.fields, usage(before.columns), slot)
  prove every word, column in cleared { bits_at(usage(columns), word) == column.used }
  layout_with_fewer(before.fields, usage(before.columns), fields, usage(columns), slot)
  prove every row, word in cleared[field.word].words {
    is_within(word, cleared[field.word].used)
  } by {
    column = before.columns[field.word]
    within_after_removal(column.words[row], column.used, field.bits())
  }

  prove every other, kept in fields {
    every row in 0..before.size() {
      kept.mask == 0
        or kept.unpack(word_in(columns, kept.word, row))
          == kept.unpack(word_in(before.columns, kept.word, row))
    }
  } by {
    field_has_its_bits(fields, usage(columns), other)
    if kept.word == field.word {
      prove kept.is_apart_from(field)
      other_bits_dont_matter(kept, word_in(before.columns, kept.word, row), field.bits())
    }
  }
}

proof fn removing_a_constant(before: States, slot: Slot, fields: Map<Slot, Field>) {
  spec used = usage(before.columns)

  require has_one_more(before.fields, fields, slot), before.fields[slot].mask == 0

  claim is_layout(fields, used) and keeps_others(fields, before.columns, before, slot)
  claim not before.all_differ() or rows_differ(fields, before.columns, before.size())

  layout_with_fewer(before.fields, used, fields, used, slot)
  still_differ(fields, before.columns, before, slot)
}

// Forking

proof fn repeating(words: [u64], times: Int) {
  require words.size > 0, times >= 0
  claim words.repeat(times).size == words.size * times
  claim every row, word in words.repeat(times) { word == words[row % words.size] }
}

proof fn repeating_columns(before: States, columns: [Column], times: Int) {
  require columns.size == before.columns.size
  require every word, column in columns { column.is_repeat_of(before.columns[word], times) }
  claim is_packing(before.fields, columns, before.size() * times)
  claim every slot: Slot {
    every row in 0..before.size() * times {
      value_in(before.fields, columns, slot, row) == before.value(slot, row % before.size())
    }
  }

  prove usage(columns) == usage(before.columns)
}

proof fn rising_options(values: [Int], count: Int, a: Int, b: Int) {
  require count > 0, 0 <= a < b < values.size, a % count == b % count
  require every at in 0..values.size - count { values[at] < values[at + count] }
  decreases b
  claim values[a] < values[b]

  if a < b - count { rising_options(values, count, a, b - count) }
}

// If each option is greater than the last in every state, no two of the new states are the same.
proof fn options_tell_apart(before: States, after: States, slot: Slot, values: [Int]) {
  spec count = before.size()

  require before.all_differ(), not before.has(slot), after.size() == values.size
  require every at in 0..values.size - count { values[at] < values[at + count] }
  require every row, value in values { after.value(slot, row) == value }
  require every other: Slot {
    other == slot
      or every row in 0..values.size { after.value(other, row) == before.value(other, row % count) }
  }

  claim after.all_differ()

  prove every b in 0..values.size {
    every a in 0..b { not rows_agree(after.fields, after.columns, a, b) }
  } by {
    prove rows_agree(before.fields, before.columns, a % count, b % count)
    prove rows_agree(before.fields, before.columns, b % count, a % count)
    rising_options(values, count, a, b)
  }
}

// Selecting

proof fn selecting(before: States, columns: [Column], rows: [Row]) {
  require are_rows(rows, before.size()), is_selection(columns, before.columns, rows)
  claim is_packing(before.fields, columns, rows.size)
  claim every slot: Slot {
    every at, row in rows {
      value_in(before.fields, columns, slot, at) == before.value(slot, row)
    }
  }

  claim not (before.all_differ() or before.tells_apart(rows))
    or rows_differ(before.fields, columns, rows.size)

  prove usage(columns) == usage(before.columns)

  prove every b in 0..rows.size {
    every a in 0..b {
      if rows_agree(before.fields, columns, a, b) {
        rows_agree(before.fields, before.columns, rows[a], rows[b])
          and rows_agree(before.fields, before.columns, rows[b], rows[a])
      }
    }
  }
}

spec fn States.tells_apart(self, rows: [Row]) -> Bool {
  every b in 0..rows.size {
    every a in 0..b { not rows_agree(@fields, @columns, rows[a], rows[b]) }
  }
}

// Joining

proof fn layout_follows_fields(a: States, b: States) {
  require every slot: Slot { a.fields.get(slot) == b.fields.get(slot) }
  claim usage(a.columns) == usage(b.columns)

  uses_no_more(a.fields, usage(a.columns), b.fields, usage(b.columns))
  uses_no_more(b.fields, usage(b.columns), a.fields, usage(a.columns))
}

proof fn uses_no_more(a: Map<Slot, Field>, a_used: [u64], b: Map<Slot, Field>, b_used: [u64]) {
  require is_layout(a, a_used),
    is_layout(b, b_used),
    every slot: Slot { a.get(slot) == b.get(slot) }
  claim a_used.size <= b_used.size and every word, bits in a_used { is_within(bits, b_used[word]) }

  prove every word, bits in a_used { is_within(bits, bits_at(b_used, word)) } by {
    layout_of_a_word(a, a_used, word)
    least_is_within(bits, a, word, bits_at(b_used, word))
  }
}

proof fn joining_columns(first: States, second: States, columns: [Column]) {
  require every slot: Slot { first.fields.get(slot) == second.fields.get(slot) }
  require columns.size == first.columns.size, columns.size == second.columns.size
  require every word, column in columns {
    column.is_join_of(first.columns[word], second.columns[word])
  }

  claim is_packing(first.fields, columns, first.size() + second.size())
  claim every slot: Slot {
    every row in 0..first.size() + second.size() {
      value_in(first.fields, columns, slot, row) == joined_value(first, second, slot, row)
    }
  }

  layout_follows_fields(first, second)
  prove usage(columns) == usage(first.columns)
  prove every word, column in columns { column.is_tidy(first.size() + second.size()) } by {
    prove first.columns[word].used == second.columns[word].used
    prove first.columns[word].is_tidy(first.size()) and second.columns[word].is_tidy(second.size())
  }
}

// Chances

spec fn marked_sum(tops: [Int], marks: [Bool]) -> Int {
  claim if every top in tops { top >= 0 } { result >= 0 }

  range_list(0, tops.size).sum(row => if marks.get(row) == true { tops[row] } else { 0 })
}

proof fn marked_step(tops: [Int], marks: [Bool]) {
  require tops.size == marks.size, tops.size > 0

  spec last = tops.size - 1
  claim marked_sum(tops, marks)
    == marked_sum(tops[..last], marks[..last]) + if marks[last] { tops[last] } else { 0 }
}

proof fn marked_scaled(tops: [Int], marks: [Bool], factor: Int) {
  require tops.size == marks.size
  decreases tops.size
  claim marked_sum(scaled(tops, factor), marks) == marked_sum(tops, marks) * factor

  if tops.size > 0 {
    last = tops.size - 1
    marked_scaled(tops[..last], marks[..last], factor)
    marked_step(tops, marks)
  }
}

proof fn marked_joined(a: [Int], a_marks: [Bool], b: [Int], b_marks: [Bool]) {
  require a.size == a_marks.size, b.size == b_marks.size
  decreases b.size
  claim marked_sum(a + b, a_marks + b_marks) == marked_sum(a, a_marks) + marked_sum(b, b_marks)

  if b.size > 0 {
    marked_joined(a, a_marks, b[..b.size - 1], b_marks[..b.size - 1])
    marked_step(a + b, a_marks + b_marks)
  }
}

proof fn marked_in_proportion(weights: Weights, tops: [Int], bottom: Int, marks: [Bool]) {
  require weights.has_chances(tops, bottom), tops.size == marks.size
  claim marked_sum(weights.tops(), marks) * bottom == marked_sum(tops, marks) * weights.bottom()

  marked_scaled(weights.tops(), marks, bottom)
  marked_scaled(tops, marks, weights.bottom())
}

// All the states together have the weights' whole chance.
internal proof fn chance_of_anything(states: States) {
  claim states.chance_of(anything()) == states.weights.mass()
}

proof fn joining_adds_chances(joined: States, first: States, second: States, event: Event) {
  require joined.weights.is_join_of(first.weights, second.weights)
  require every slot: Slot { joined.joins_values(first, second, slot) }
  claim joined.chance_of(event).is_same_as(first.chance_of(event).plus(second.chance_of(event)))

  a = scaled(first.weights.tops(), second.weights.bottom())
  b = scaled(second.weights.tops(), first.weights.bottom())
  prove every row in 0..joined.size() {
    joined.is_in(event, row)
      == if row < first.size() {
        first.is_in(event, row)
      } else {
        second.is_in(event, row - first.size())
      }
  }

  prove joined.marks(event) == first.marks(event) + second.marks(event)
  marked_in_proportion(
    joined.weights,
    a + b,
    first.weights.bottom() * second.weights.bottom(),
    joined.marks(event),
  )
  marked_joined(a, first.marks(event), b, second.marks(event))
  marked_scaled(first.weights.tops(), first.marks(event), second.weights.bottom())
  marked_scaled(second.weights.tops(), second.marks(event), first.weights.bottom())
}

// Forking in parts

spec fn States.chance_of_rows(self, start: Int, end: Int) -> Chance {
  require 0 <= start <= end <= @size()

  Chance { top: @weights.tops()[start..end].sum(), bottom: @weights.bottom() }
}

// These are the states that a choice makes of the rows from `start` to `end`.
spec fn States.is_fork_of_part(self, fork: Fork, start: Int, end: Int, order: Order) -> Bool {
  0 <= start <= end <= fork.before.size()
    and @size() == (end - start) * fork.shares.size
    and @weights.mass().is_same_as(fork.before.chance_of_rows(start, end))
    and (every other: Slot {
      @has(other) == (fork.before.has(other) or other == fork.slot)
    })
    and @is_forked_in(order, fork)
    and every source in order.sources { start <= source.row < end }
}

// All of a part's rows take the first option, then all take the second, and so on.
spec fn source_in_part(start: Int, end: Int, row: Int) -> Source {
  require start < end

  Source { row: start + row % (end - start), option: row / (end - start) }
}

spec fn order_of_part(start: Int, end: Int, options: Int) -> Order {
  require start < end, options >= 0
  claim result.sources.size == (end - start) * options
  claim every row, source in result.sources { source == source_in_part(start, end, row) }

  Order {
    sources: range_list(0, (end - start) * options).map(row => source_in_part(start, end, row)),
  }
}

spec fn Fork.has_values_of_part(self, start: Int, end: Int, own: [Int]) -> Bool {
  start < end and every row, value in own {
    source = source_in_part(start, end, row)
    @values.get(source.option * @before.size() + source.row) == value
  }
}

proof fn one_more_option(
  fork: Fork,
  start: Int,
  end: Int,
  option: Int,
  earlier: [Int],
  own: [Int],
) {
  spec offset = option * fork.before.size()

  require 0 <= start < end, option >= 0, offset + end <= fork.values.size
  require earlier.size == (end - start) * option, fork.has_values_of_part(start, end, earlier)
  require own == earlier + fork.values[offset + start..offset + end]

  claim fork.has_values_of_part(start, end, own)
}

// `forked` is what `fork_whole` made of `selected`, which has the part's rows.
proof fn forking_a_part(
  forked: States,
  fork: Fork,
  start: Int,
  end: Int,
  selected: States,
  own: [Int],
) {
  spec (whole, shares, count) = (fork.before, fork.shares, end - start)

  require 0 <= start < end <= whole.size(), selected.has_variables_of(whole)
  require selected.weights.tops() == whole.weights.tops()[start..end]
  require selected.weights.bottom() == whole.weights.bottom()
  require every slot: Slot {
    every row in 0..count { selected.value(slot, row) == whole.value(slot, start + row) }
  }

  require own.size == count * shares.size, fork.has_values_of_part(start, end, own)
  require forked.size() == own.size, forked.weights.mass().is_same_as(selected.weights.mass())
  require forked.weights.has_chances(
    split(selected.weights.tops(), shares),
    selected.weights.bottom() * shares.sum(),
  )

  require forked.has(fork.slot), every row, value in own { forked.value(fork.slot, row) == value }
  require every other: Slot {
    other == fork.slot
      or (forked.has(other) == selected.has(other) and every row in 0..own.size {
        forked.value(other, row) == selected.value(other, row % count)
      })
  }

  claim forked.is_fork_of_part(fork, start, end, order_of_part(start, end, shares.size))

  prove every row in 0..own.size {
    forked.comes_from(row, source_in_part(start, end, row), fork)
  } by {
    batch.row_of_a_split(selected.weights.tops(), shares, row)
  }
}

proof fn chance_of_two_parts(whole: States, middle: Int, end: Int, first: Chance, second: Chance) {
  require 0 <= middle <= end <= whole.size()

  spec (a, b) = (whole.chance_of_rows(0, middle), whole.chance_of_rows(middle, end))
  spec both = whole.chance_of_rows(0, end)

  require first.is_same_as(a), second.is_same_as(b)

  claim first.plus(second).is_same_as(both) and first.plus(second).is_at_most_one()

  prove first.plus(second).is_same_as(both)
}

proof fn joining_keeps_a_source(
  joined: States,
  first: States,
  second: States,
  row: Int,
  source: Source,
  fork: Fork,
) {
  require joined.weights.is_join_of(first.weights, second.weights)
  require every slot: Slot { joined.joins_values(first, second, slot) }
  require first.comes_from(row, source, fork) or second.comes_from(row - first.size(), source, fork)
  claim joined.comes_from(row, source, fork)

  (side, at) = if row < first.size() { (first, row) } else { (second, row - first.size()) }
  weights.row_of_a_join(joined.weights, first.weights, second.weights, row)
  chance.sameness_chains(
    joined.weights.chance_of_row(row),
    side.weights.chance_of_row(at),
    fork.chance_of(source),
  )
}

proof fn joining_parts(
  joined: States,
  fork: Fork,
  middle: Int,
  end: Int,
  first: States,
  first_order: Order,
  second: States,
  second_order: Order,
) {
  require first.is_fork_of_part(fork, 0, middle, first_order)
  require second.is_fork_of_part(fork, middle, end, second_order)
  require joined.has_variables_of(first), joined.weights.is_join_of(first.weights, second.weights)
  require every slot: Slot { joined.joins_values(first, second, slot) }

  spec order = Order { sources: first_order.sources + second_order.sources }
  claim joined.is_fork_of_part(fork, 0, end, order)

  prove every row, source in order.sources { joined.comes_from(row, source, fork) } by {
    joining_keeps_a_source(joined, first, second, row, source, fork)
  }

  joining_adds_chances(joined, first, second, anything())
  chance_of_anything(joined)
  chance_of_two_parts(fork.before, middle, end, first.weights.mass(), second.weights.mass())
  chance.sameness_chains(
    joined.weights.mass(),
    first.weights.mass().plus(second.weights.mass()),
    fork.before.chance_of_rows(0, end),
  )
}

// Taking rows

spec fn States.has_row_of(self, other: States, row: Int, source: Int) -> Bool {
  0 <= row < @size()
    and 0 <= source < other.size()
    and @weights.tops()[row] == other.weights.tops()[source]
    and every slot: Slot { @value(slot, row) == other.value(slot, source) }
}

// These are the states of `before`, with the last in place of this row.
spec fn States.is_without_row(self, before: States, row: Int) -> Bool {
  @has_variables_of(before)
    and @weights.bottom() == before.weights.bottom()
    and @size() == before.size() - 1
    and every k in 0..@size() {
      @has_row_of(before, k, if k == row { @size() } else { k })
    }
}

// What one row adds to the numerator of an event's chance.
spec fn States.share_of(self, event: Event, row: Int) -> Int {
  if @is_in(event, row) { @weights.tops().get(row) else 0 } else { 0 }
}

spec fn States.is_rest_of(self, whole: States, taken: [Row]) -> Bool {
  @has_variables_of(whole)
    and @weights.bottom() == whole.weights.bottom()
    and @size() + taken.size == whole.size()
    and every event: Event {
      @chance_of(event).top + taken.sum(row => whole.share_of(event, row))
        == whole.chance_of(event).top
    }
}

proof fn removing_a_row(before: States, columns: [Column], row: Int) {
  require 0 <= row < before.size(), columns.size == before.columns.size
  require every word, column in columns {
    column.used == before.columns[word].used
      and column.words == before.columns[word].words.swap_removed(row)
  }

  spec last = before.size() - 1
  claim is_packing(before.fields, columns, last)
  claim not before.all_differ() or rows_differ(before.fields, columns, last)
  claim every slot: Slot {
    every k in 0..last {
      value_in(before.fields, columns, slot, k)
        == before.value(slot, if k == row { last } else { k })
    }
  }

  selecting(before, columns, range_list(0, last).map(k => Row(if k == row { last } else { k })))
}

proof fn chance_by_rows(states: States, event: Event) {
  claim states.chance_of(event).top
    == range_list(0, states.size()).sum(row => states.share_of(event, row))
}

proof fn chance_without_row(after: States, before: States, row: Int, event: Event) {
  require after.is_without_row(before, row), 0 <= row < before.size()
  claim after.chance_of(event).top + before.share_of(event, row) == before.chance_of(event).top

  chance_by_rows(after, event)
  chance_by_rows(before, event)
  shares = range_list(0, before.size()).map(k => before.share_of(event, k))
  prove every k in 0..after.size() {
    after.share_of(event, k) == before.share_of(event, if k == row { after.size() } else { k })
  }

  prove after.chance_of(event).top == shares.swap_removed(row).sum()
  sum_swapped_out(shares, row, share => share)
}

proof fn one_more_taken(after: States, before: States, whole: States, taken: [Row]) {
  require taken.size > 0, before.is_rest_of(whole, taken[1..])
  require before.has_row_of(whole, taken[0], taken[0]), after.is_without_row(before, taken[0])
  claim after.is_rest_of(whole, taken)

  prove every event: Event {
    after.chance_of(event).top + taken.sum(row => whole.share_of(event, row))
      == whole.chance_of(event).top
  } by {
    chance_without_row(after, before, taken[0], event)
    prove before.share_of(event, taken[0]) == whole.share_of(event, taken[0])
  }
}

proof fn chance_of_a_selection(selected: States, whole: States, rows: [Row], event: Event) {
  require selected.size() == rows.size,
    every at, row in rows { selected.has_row_of(whole, at, row) }
  claim selected.chance_of(event).top == rows.sum(row => whole.share_of(event, row))

  chance_by_rows(selected, event)
}

// Merging

// Two states have the same words exactly when they have the same values.
proof fn same_words_same_values(states: States, words: [[u64]], a: Int, b: Int) {
  require words == states.columns.map(column => column.words),
    0 <= a < states.size(),
    0 <= b < states.size()
  claim groups.are_alike(words, a, b) == rows_agree(states.fields, states.columns, a, b)

  if rows_agree(states.fields, states.columns, a, b) {
    prove every word, column in states.columns { column.words[a] == column.words[b] } by {
      same = ~(column.words[a] ^ column.words[b])
      prove every slot, field in states.fields {
        if field.is_in_word(word) { is_within(field.bits(), same) }
      } by {
        prove states.value(slot, a) == states.value(slot, b)
        only_its_bits_matter(field, column.words[a], column.words[b])
      }

      least_is_within(column.used, states.fields, word, same)
    }
  }
}

spec fn States.is_like_its_groups(self, found: Groups) -> Bool {
  found.group_of_row.size == @size() and every row, group in found.group_of_row {
    group < found.first_rows.size and rows_agree(@fields, @columns, found.first_rows[group], row)
  }
}

proof fn grouping(states: States, words: [[u64]], found: Groups) {
  require words == states.columns.map(column => column.words),
    found.group_of_row.size == states.size()
  require is_grouping(words, states.size(), found.group_of_row, found.first_rows)
  claim are_rows(found.first_rows, states.size()) and found.first_rows.size > 0
  claim states.is_like_its_groups(found) and states.tells_apart(found.first_rows)
  claim found.first_rows.size != states.size() or states.all_differ()

  rows = found.first_rows
  prove found.group_of_row[0] < rows.size

  prove every b in 0..rows.size {
    every a in 0..b {
      not rows_agree(states.fields, states.columns, rows[a], rows[b])
    }
  } by {
    same_words_same_values(states, words, rows[a], rows[b])
  }

  if rows.size == states.size() {
    prove every at, row in rows { row == at } by { rising_rows(rows, 0, at) }
  }
}

proof fn rising_rows(rows: [Row], a: Int, b: Int) {
  require 0 <= a <= b < rows.size, every at in 1..rows.size { rows[at - 1] < rows[at] }
  claim rows[b] - rows[a] >= b - a
}

proof fn marked_groups(
  tops: [Int],
  marks: [Bool],
  group_of_row: [Row],
  sums: [Int],
  group_marks: [Bool],
) {
  require marks.size == tops.size, group_of_row.size == tops.size, group_marks.size == sums.size
  require every row, group in group_of_row {
    group < sums.size and group_marks[group] == marks[row]
  }

  require every group, sum in sums { sum == group_sum(tops, group_of_row, group) }
  decreases tops.size
  claim marked_sum(sums, group_marks) == marked_sum(tops, marks)

  if tops.size > 0 {
    last = tops.size - 1
    group = group_of_row[last]
    fewer = sums.with_item_at(group, sums[group] - tops[last])
    prove every other, sum in fewer { sum == group_sum(tops[..last], group_of_row[..last], other) }
    marked_groups(tops[..last], marks[..last], group_of_row[..last], fewer, group_marks)
    marked_step(tops, marks)
    sum_differs_at(
      range_list(0, sums.size),
      group,
      row => if group_marks.get(row) == true { sums.get(row) else 0 } else { 0 },
      row => if group_marks.get(row) == true { fewer.get(row) else 0 } else { 0 },
    )
  }
}

proof fn merging_keeps_chances(merged: States, before: States, found: Groups, event: Event) {
  require before.is_like_its_groups(found), merged.size() == found.first_rows.size
  require merged.weights.bottom() == before.weights.bottom()
  require every group, top in merged.weights.tops() {
    top == group_sum(before.weights.tops(), found.group_of_row, group)
  }

  require every slot: Slot {
    every group, row in found.first_rows { merged.value(slot, group) == before.value(slot, row) }
  }

  claim merged.chance_of(event) == before.chance_of(event)

  marked_groups(
    before.weights.tops(),
    before.marks(event),
    found.group_of_row,
    merged.weights.tops(),
    merged.marks(event),
  )
}

// Once states are merged, the values of all their variables pick out just one.
internal proof fn values_tell_apart(states: States, slots: [Slot], a: Int, b: Int) {
  require states.all_differ(), every slot: Slot { not states.has(slot) or slots.has(slot) }
  require 0 <= a < states.size(), 0 <= b < states.size(), a != b
  claim states.values_in(slots, a) != states.values_in(slots, b)

  if states.values_in(slots, a) == states.values_in(slots, b) {
    prove every at, slot in slots { states.value(slot, a) == states.value(slot, b) }

    prove rows_agree(states.fields, states.columns, a, b)
      and rows_agree(states.fields, states.columns, b, a)
  }
}

internal proof fn chance_of_a_state(states: States, slots: [Slot], row: Int) {
  spec event = event_of(slots, states.values_in(slots, row))

  require states.all_differ(), every slot: Slot { not states.has(slot) or slots.has(slot) }
  require 0 <= row < states.size()

  claim states.chance_of(event).top == states.weights.tops()[row]

  prove every other in 0..states.size() {
    if other != row { not states.is_in(event, other) }
  } by {
    values_tell_apart(states, slots, row, other)
  }

  one_mark(states.weights.tops(), states.marks(event), row)
}

proof fn one_mark(tops: [Int], marks: [Bool], row: Int) {
  require tops.size == marks.size, 0 <= row, every at, mark in marks { mark == (at == row) }
  decreases tops.size
  claim marked_sum(tops, marks) == (tops.get(row) else 0)

  if tops.size > 0 { one_mark(tops[..tops.size - 1], marks[..tops.size - 1], row) }
}

// Culling

spec fn keeps_any(group_of: [Row], is_kept: [Int], group: Int) -> Bool {
  require is_kept.size == group_of.size

  any row in 0..group_of.size { group_of[row] == group and is_kept[row] != 0 }
}

proof fn culling_keeps_chances(
  culled: States,
  before: States,
  origin: Slot,
  found: Groups,
  rows: [Row],
  totals: Weights,
  event: Event,
) {
  require before.is_settled_by(origin, event), found.group_of_row.size == before.size()
  require every first in found.first_rows { first < before.size() }
  require every row, group in found.group_of_row {
    group < found.first_rows.size
      and before.value(origin, found.first_rows[group]) == before.value(origin, row)
  }

  require culled.size() == rows.size, every row in rows { row < before.size() }
  require every slot: Slot {
    every at, row in rows { culled.value(slot, at) == before.value(slot, row) }
  }

  spec their_groups = rows.map(row => found.group_of_row[row])

  require totals.tops().size == found.first_rows.size, totals.bottom() == before.weights.bottom()
  require every group, total in totals.tops() {
    total == group_sum(before.weights.tops(), found.group_of_row, group)
      and group_sum(culled.weights.tops(), their_groups, group) * totals.bottom()
        == total * culled.weights.bottom()
  }

  claim culled.chance_of(event).is_same_as(before.chance_of(event))

  marks = found.first_rows.map(first => before.is_in(event, first))
  sums =
    range_list(0, marks.size).map(group => group_sum(culled.weights.tops(), their_groups, group))
  marked_groups(
    before.weights.tops(),
    before.marks(event),
    found.group_of_row,
    totals.tops(),
    marks,
  )
  marked_groups(culled.weights.tops(), culled.marks(event), their_groups, sums, marks)
  prove scaled(sums, totals.bottom()) == scaled(totals.tops(), culled.weights.bottom())
  marked_scaled(sums, marks, totals.bottom())
  marked_scaled(totals.tops(), marks, culled.weights.bottom())
}
