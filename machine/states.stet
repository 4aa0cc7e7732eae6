// A set of weighted states that are all at the same place in the program.
//
// A state is a row of 64-bit words. Each variable takes only the bits that its values in this set
// need, so an allele takes one, and a loop counter that's the same in every state takes none. Bits
// that no variable has are always zero, so two states are identical exactly when their words are.

must only panic explicitly

part proofs/states

import splitmix
import ./batch { Row, are_rows, fills_groups, split }
import ./chance { Chance }
import ./failures { Reason }
import ./groups { Groups, find_groups, is_grouping, max_rows }
import ./limbs { group_sum, scaled }
import ./weights { Weights }

// A variable's number.
pub type Slot = Size

// Where a variable is kept. Its value is `base` plus the bits under `mask << shift` in that word.
type Field { base: Int, mask: u64 = 0, word: Size = 0, shift: Shift = 0 }
  claim ((@mask <<% @shift) >> @shift) == @mask

type Shift = Int where 0 <= it < 64

fn Field.bits(self) -> u64 { @mask <<% @shift }

inline fn Field.unpack(self, word: u64) -> Int { @base +% Int.wrap((word >> @shift) & @mask) }

inline fn Field.pack(self, value: Int) -> u64 { u64.wrap(value -% @base) <<% @shift }

// One word of every state, and the bits of it that variables have.
type Column { used: u64, words: List<u64> }

pub type States {
  fields: Map<Slot, Field>,
  columns: List<Column>,
  pub readonly weights: Weights,
  // While this is false, the rows are known to differ, and merging has nothing to do.
  may_repeat: Bool = false,
}
  claim @weights.tops().size <= max_rows
  claim is_layout(@fields, usage(@columns))
  claim every column in @columns { column.is_tidy(@weights.tops().size) }
  claim @may_repeat or rows_differ(@fields, @columns, @weights.tops().size)

pub spec fn States.size(self) -> Int { @weights.tops().size }

pub spec fn States.has(self, slot: Int) -> Bool { @fields.has(slot) }

// A variable's value in one state. It's 0 if there's no such variable.
pub spec fn States.value(self, slot: Int, row: Int) -> Int {
  value_in(@fields, @columns, slot, row)
}

pub spec fn States.has_variables_of(self, other: States) -> Bool {
  every slot: Slot { @has(slot) == other.has(slot) }
}

pub spec fn States.has_just(self, slots: Set<Slot>) -> Bool {
  every slot: Slot { @has(slot) == slots.has(slot) }
}

// Whether every two states differ in some variable.
pub spec fn States.all_differ(self) -> Bool { rows_differ(@fields, @columns, @size()) }

// Whether the states are those of `other`, with the same chances, apart from this variable.
pub spec fn States.is_same_apart_from(self, other: States, changed: Slot) -> Bool {
  @weights == other.weights and every slot: Slot {
    slot == changed
      or (@has(slot) == other.has(slot)
        and every row in 0..@size() { @value(slot, row) == other.value(slot, row) })
  }
}

// Something to ask the chance of: that each of these variables has the value beside it. With no
// variables, it's true of every state.
pub spec data Event { facts: List<(Slot, Int)> }

pub spec fn anything() -> Event { Event { facts: [] } }

// The event that these variables have these values.
pub spec fn event_of(slots: [Slot], values: [Int]) -> Event {
  claim result.facts.size == min(slots.size, values.size)
  claim every at, fact in result.facts { fact.0 == slots[at] and fact.1 == values[at] }

  Event { facts: range_list(0, min(slots.size, values.size)).map(at => (slots[at], values[at])) }
}

pub spec fn States.values_in(self, slots: [Slot], row: Int) -> [Int] {
  claim result.size == slots.size and every at, slot in slots { result[at] == @value(slot, row) }

  slots.map(slot => @value(slot, row))
}

pub spec fn States.is_in(self, event: Event, row: Int) -> Bool {
  every fact in event.facts { @value(fact.0, row) == fact.1 }
}

// The sum of the chances of the states in which the event is true.
pub spec fn States.chance_of(self, event: Event) -> Chance {
  Chance { top: marked_sum(@weights.tops(), @marks(event)), bottom: @weights.bottom() }
}

spec fn States.marks(self, event: Event) -> [Bool] {
  opaque

  claim result.size == @size() and every row, mark in result { mark == @is_in(event, row) }

  range_list(0, @size()).map(row => @is_in(event, row))
}

// The one state that a program starts in, which has no variables.
pub fn States.start() -> States {
  claim result.weights.tops() == [1] and result.weights.bottom() == 1
  claim every slot: Slot { not result.has(slot) }

  States { fields: Map(), columns: [], weights: Weights.certain() }
}

pub fn States.count(self) -> Size {
  claim result == @size() and 0 < result <= max_rows

  @weights.count()
}

// Fills `values` with a variable's value in each row, beginning with the row `first`.
internal simd fn States.load(self, slot: Slot, first: Size, edit values: [Int]) {
  proved require @has(slot), first + values.size <= @size()
  claim every at, value in values { value == @value(slot, first + at) }

  field = @fields[slot]
  if field.mask == 0 { return values.fill(field.base) }
  words = @columns[field.word].words[first..first + values.size]
  for at, word in words { values[at] = field.unpack(word) }
}

internal fn States.values(self, slot: Slot) -> List<Int> {
  proved require @has(slot)
  claim result.size == @size() and every row, value in result { value == @value(slot, row) }

  var values = List.filled(@count(), 0)
  @load(slot, 0, edit values)
  values
}

// Returns a hash of each state's values, which doesn't depend on how they're packed.
internal fn States.fingerprints(self) -> List<u64> {
  var hashes = List.filled(@count(), u64(0))
  for slot in @fields.keys().sorted() {
    for row, value in @values(slot) {
      hashes[row] = splitmix.mix((hashes[row] +% splitmix.increment) ^ u64.wrap(value))
    }
  }

  hashes
}

// Gives a variable a value in each row.
internal fn States.store(edit self, slot: Slot, values: [Int]) {
  proved require values.size == @size()
  claim @has(slot) and every row, value in values { @value(slot, row) == value }
  claim @is_same_apart_from(old self, slot)

  @clear(slot)
  spec before = self
  (low, high) = range_of(values)

  // The distance between two Ints may not fit in an Int, but it always fits in a u64.
  field = find_gap(@columns, low, mask_for(u64.wrap(high -% low)))
  prove every value in values { field.can_hold(value) } by { distance_fits(field, high, value) }
  if field.mask != 0 {
    if field.word == @columns.size {
      @columns.push(Column { used: 0, words: List.filled(values.size, u64(0)) })
    }

    @columns[field.word].add(field, values)
  }

  @fields[slot] = field
  proof adding_a_field(before, slot, @fields, @columns, values)
}

simd fn range_of(values: [Int]) -> (Int, Int) {
  proved require values.size > 0
  claim every value in values { result.0 <= value <= result.1 }

  var low = values[0], high = values[0]
  for value in values {
    low = min(low, value)
    high = max(high, value)
  }

  (low, high)
}

// Returns as few low bits as hold every number up to this one.
fn mask_for(most: u64) -> u64 {
  claim most <= result and (result & (result +% 1)) == 0

  if most == 0 { 0 } else { u64.max_value() >> (64 - most.bit_width()) }
}

// Finds the first gap for the mask's bits, in a new word if there's none.
fn find_gap(columns: [Column], base: Int, mask: u64) -> Field {
  claim result.base == base and result.mask == mask and result.word <= columns.size
  claim mask == 0 or result.word == columns.size or (columns[result.word].used & result.bits()) == 0

  if mask == 0 { return Field { base } }
  for word, column in columns {
    for shift in 0..=64 - mask.bit_width() {
      if (column.used & (mask <<% shift)) == 0 { return Field { base, mask, word, shift } }
    }
  }

  Field { base, mask, word: columns.size }
}

simd fn Column.add(edit self, field: Field, values: [Int]) {
  require values.size == @words.size
  claim @is_filled_in(old self, field, values)

  @used |= field.bits()
  for row, value in values { @words[row] |= field.pack(value) }
}

// Forgets a variable, if the states have it.
pub fn States.clear(edit self, slot: Slot) {
  claim not @has(slot) and @is_same_apart_from(old self, slot)
  claim every other: Slot {
    other == slot or @fields.get(other) == (old self).fields.get(other)
  }

  field = @fields.swap_remove(slot) else return
  if field.mask != 0 {
    proof field_has_its_bits((old self).fields, usage(@columns), slot)
    @columns[field.word].remove(field)
    @may_repeat = true
    spec cleared = @columns
    while @columns.last()?.used == 0 {
      invariant @columns.is_prefix_of(cleared)
      invariant every word in @columns.size..cleared.size { cleared[word].used == 0 }

      @columns.pop()
    }

    proof removing_a_field(old self, slot, @fields, cleared, @columns)
  } else {
    proof removing_a_constant(old self, slot, @fields)
  }
}

simd fn Column.remove(edit self, field: Field) {
  claim @is_emptied(old self, field)

  others = ~field.bits()
  @used &= others
  for edit word in @words { word &= others }
}

// A choice that the states `before` make, in the terms that `fork` is given.
pub spec data Fork { before: States, shares: List<u64>, slot: Slot, values: List<Int> }
  where shares.sum() > 0

// Where a new state comes from: a row of the set before the choice, and the option that it took.
pub spec data Source { row: Int, option: Int }

// The source of each row after a choice.
pub spec data Order { sources: List<Source> }

// The option's exact share of the state's chance.
pub spec fn Fork.chance_of(self, source: Source) -> Chance {
  require 0 <= source.row < @before.size(), 0 <= source.option < @shares.size

  whole = @before.weights.chance_of_row(source.row)
  Chance { top: whole.top * @shares[source.option], bottom: whole.bottom * @shares.sum() }
}

// Whether a row is what its source becomes. It has that exact chance, the option's value for the
// chosen variable, and the state's own values for all the others.
pub spec fn States.comes_from(self, row: Int, source: Source, fork: Fork) -> Bool {
  before = fork.before
  0 <= row < @size()
    and 0 <= source.row < before.size()
    and 0 <= source.option < fork.shares.size
    and @weights.chance_of_row(row).is_same_as(fork.chance_of(source))
    and fork.values.get(source.option * before.size() + source.row) == @value(fork.slot, row)
    and every other: Slot {
      other == fork.slot or @value(other, row) == before.value(other, source.row)
    }
}

// Whether every row comes from its source in this order, and no two have the same one.
pub spec fn States.is_forked_in(self, order: Order, fork: Fork) -> Bool {
  order.sources.size == @size()
    and (every row, source in order.sources { @comes_from(row, source, fork) })
    and every b in 0..@size() {
      every a in 0..b { order.sources[a] != order.sources[b] }
    }
}

// Splits every state in proportion to `shares`, and sets a variable in each of the new ones.
// `values` has its value in all the rows for the first share, then in those for the second, and so
// on.
internal fn States.fork(edit self, shares: [u64], slot: Slot, values: [Int]) {
  spec was = old self
  spec fork = Fork { before: was, shares, slot, values }
  proved require shares.size > 0, every share in shares { share > 0 }
  proved require values.size == @size() * shares.size, values.size <= max_rows
  claim @weights.mass().is_same_as(was.weights.mass())
  claim every other: Slot { @has(other) == (was.has(other) or other == slot) }

  // Each state and option give just one new state, with its own values and its exact share.
  claim @size() == values.size and any order: Order { @is_forked_in(order, fork) }

  sizes = @weights.part_sizes()
  if sizes.size == 1 {
    @fork_whole(shares, slot, values)
    proof forking_a_part(self, fork, 0, was.size(), was, values)
    return
  }

  var forked = @forked_part(0, sizes[0], shares, slot, values), done = sizes[0]
  spec var order = order_of_part(0, done, shares.size)
  for at in 1..sizes.size {
    invariant done == sizes[..at].sum() and forked.is_fork_of_part(fork, 0, done, order)

    end = done + sizes[at]
    next = @forked_part(done, end, shares, slot, values)
    spec (first, second) = (forked, next)
    spec second_order = order_of_part(done, end, shares.size)
    proof chance_of_two_parts(self, done, end, first.weights.mass(), second.weights.mass())
    forked.append(next)
    proof joining_parts(forked, fork, done, end, first, order, second, second_order)
    spec order = Order { sources: order.sources + second_order.sources }
    done = end
  }

  self = forked
}

// Returns what `fork` makes of the rows from `start` to `end`.
fn States.forked_part(
  self,
  start: Size,
  end: Size,
  shares: [u64],
  slot: Slot,
  values: [Int],
) -> States {
  spec fork = Fork { before: self, shares, slot, values }
  proved require start < end <= @size(), shares.size > 0, every share in shares { share > 0 }
  proved require values.size == @size() * shares.size, values.size <= max_rows
  claim result.is_fork_of_part(fork, start, end, order_of_part(start, end, shares.size))

  var own_values = List<Int>()
  for option in 0..shares.size {
    // It has each of the part's rows' values for the options so far.
    invariant own_values.size == (end - start) * option
      and fork.has_values_of_part(start, end, own_values)

    spec earlier = own_values
    own_values.extend(values.chunk(option, @count())[start..end])
    proof one_more_option(fork, start, end, option, earlier, own_values)
  }

  var forked = @select(List.filled_by(end - start, at => Row(start + at)))
  prove forked.weights.tops() == @weights.tops()[start..end]
  spec selected = forked
  forked.fork_whole(shares, slot, own_values)
  proof forking_a_part(forked, fork, start, end, selected, own_values)
  forked
}

// Forks all the rows at once. The new ones are in the same order as `values`.
fn States.fork_whole(edit self, shares: [u64], slot: Slot, values: [Int]) {
  spec was = old self
  proved require shares.size > 0, every share in shares { share > 0 }
  proved require values.size == @size() * shares.size, values.size <= max_rows
  claim @size() == values.size
  claim @weights.has_chances(split(was.weights.tops(), shares), was.weights.bottom() * shares.sum())
  claim @weights.mass().is_same_as(was.weights.mass())
  claim @has(slot) and every row, value in values { @value(slot, row) == value }
  claim every other: Slot {
    other == slot
      or (@has(other) == was.has(other)
        and every row in 0..@size() { @value(other, row) == was.value(other, row % was.size()) })
  }

  @clear(slot)
  spec before = self
  count = @count()
  will_differ =
    not @may_repeat and (values.size - count).all_below(at => values[at] < values[at + count])

  @repeat(shares)
  @store(slot, values)
  prove if will_differ { @all_differ() } by { options_tell_apart(before, self, slot, values) }
  @may_repeat = not will_differ
}

// Makes a copy of every state for each share.
fn States.repeat(edit self, shares: [u64]) {
  spec was = old self
  proved require shares.size > 0, every share in shares { share > 0 }
  proved require @size() * shares.size <= max_rows
  claim @size() == was.size() * shares.size and @has_variables_of(was)
  claim @weights.has_chances(split(was.weights.tops(), shares), was.weights.bottom() * shares.sum())
  claim @weights.mass().is_same_as(was.weights.mass())
  claim every slot: Slot {
    every row in 0..@size() { @value(slot, row) == was.value(slot, row % was.size()) }
  }

  for at in 0..@columns.size {
    // The columns so far have been repeated, and the rest are as they were.
    invariant every word in 0..at { @columns[word].is_repeat_of(was.columns[word], shares.size) }
    invariant every word in at..@columns.size { @columns[word] == was.columns[word] }

    proof repeating(@columns[at].words, shares.size)
    @columns[at].words = @columns[at].words.repeat(shares.size)
  }

  @weights.fork(shares)
  @may_repeat = true

  // Each copy of a row has that row's values.
  proof repeating_columns(was, @columns, shares.size)
}

// Returns just these rows.
internal fn States.select(self, rows: [Row]) -> States {
  proved require rows.size > 0, are_rows(rows, @size())
  claim result.has_variables_of(self)
  claim result.weights.tops() == rows.map(row => @weights.tops()[row])
  claim result.weights.bottom() == @weights.bottom()
  claim every slot: Slot {
    every at, row in rows { result.value(slot, at) == @value(slot, row) }
  }

  columns = select_rows(@columns, rows)
  proof {
    selecting(self, columns, rows)
    pigeonhole_in_range(rows, row => row, 0, @size())
  }

  States { fields: @fields, columns, weights: @weights.select(rows), may_repeat: @may_repeat }
}

// Removes these rows and returns them, in no time for the others. From the highest down, each is
// replaced by the last.
internal fn States.take_rows(edit self, rows: [Row]) -> States {
  spec was = old self
  proved require 0 < rows.size < @size(), are_rows(rows, @size()), rows.is_sorted()
  claim @has_variables_of(was) and result.has_variables_of(was)
  claim @size() + result.size() == was.size()
  claim every event: Event {
    was.chance_of(event).is_same_as(@chance_of(event).plus(result.chance_of(event)))
  }

  taken = @select(rows)
  for at, row in reverse rows {
    invariant @is_rest_of(was, rows[at..]) and every k in 0..at { rows[k] < @size() }
    invariant every k in 0..at { @has_row_of(was, rows[k], rows[k]) }

    spec before = self
    @swap_remove(row)
    proof one_more_taken(self, before, was, rows[at..])
  }

  prove every event: Event {
    was.chance_of(event).is_same_as(@chance_of(event).plus(taken.chance_of(event)))
  } by {
    chance_of_a_selection(taken, was, rows, event)
  }

  taken
}

fn States.swap_remove(edit self, row: Size) {
  spec was = old self
  proved require row < @size(), @size() > 1
  claim @is_without_row(was, row)

  for edit column in @columns { column.words.swap_remove(row) }
  @weights.swap_remove(row)
  proof removing_a_row(was, @columns, row)
}

fn select_rows(columns: [Column], rows: [Row]) -> List<Column> {
  proved require every column in columns {
    every row in rows { row < column.words.size }
  }

  claim is_selection(result, columns, rows)

  columns.map(column => Column { used: column.used, words: rows.map(row => column.words[row]) })
}

// Whether the event is true in all the states that have the same value of a variable, or in none.
pub spec fn States.is_settled_by(self, slot: Slot, event: Event) -> Bool {
  every a in 0..@size() {
    every b in 0..@size() {
      @value(slot, a) != @value(slot, b) or @is_in(event, a) == @is_in(event, b)
    }
  }
}

// Drops the states in which `is_kept` is 0, and shares their chance among the others that have the
// same `origin`. If there are no such others, they stay.
internal fn States.cull(edit self, origin: Slot, is_kept: Slot, max_bits: Size) fails Reason {
  spec was = old self
  proved require @has(origin), @has(is_kept)
  claim @has_variables_of(was) and @size() <= was.size()
  claim if fails { fails :chance_overflow(_) }

  // Culling never alters the chance of anything that was settled before the try began.
  claim every event: Event {
    if was.is_settled_by(origin, event) { @chance_of(event).is_same_as(was.chance_of(event)) }
  }

  origins = @values(origin).map(value => u64.wrap(value))
  groups = find_groups([origins[..]], @count())
  rows = survivors(groups, @values(is_kept))
  if rows.size == @count() { return }

  var totals = copy @weights
  totals.add_up(groups.group_of_row, groups.first_rows.size)
  their_groups = rows.map(row => groups.group_of_row[row])

  // Every origin has a survivor to take its chance.
  prove fills_groups(their_groups, groups.first_rows.size)
  left = @weights.select(rows)
  weights = left.scaled_to(totals, their_groups, max_bits) else fail :chance_overflow(max_bits)
  @columns = select_rows(@columns, rows)
  @weights = weights
  proof selecting(was, @columns, rows)

  // The states in a group have one origin, so they agree on whatever that settles.
  prove every row, group in groups.group_of_row {
    was.value(origin, groups.first_rows[group]) == was.value(origin, row)
  } by {
    prove origins[groups.first_rows[group]] == origins[row]
  }

  prove every event: Event {
    if was.is_settled_by(origin, event) { @chance_of(event).is_same_as(was.chance_of(event)) }
  } by {
    culling_keeps_chances(self, was, origin, groups, rows, totals, event)
  }
}

// Returns the rows that are kept, and those whose group has none that is.
fn survivors(groups: Groups, is_kept: [Int]) -> List<Row> {
  spec group_of = groups.group_of_row
  spec count = groups.first_rows.size
  proved require is_kept.size == group_of.size,
    group_of.size <= max_rows,
    fills_groups(group_of, count)
  claim are_rows(result, is_kept.size) and result.size <= is_kept.size
  claim every row in 0..is_kept.size {
    result.has(Row(row)) == (is_kept[row] != 0 or not keeps_any(group_of, is_kept, group_of[row]))
  }

  claim every group in 0..count {
    any row in result { group_of[row] == group }
  }

  var has_kept = List.filled(groups.first_rows.size, false)
  for row, group in groups.group_of_row {
    invariant has_kept.size == count and every each in 0..count {
      has_kept[each] == any k in 0..row { group_of[k] == each and is_kept[k] != 0 }
    }

    if is_kept[row] != 0 { has_kept[group] = true }
  }

  var rows = List<Row>()
  for row, group in groups.group_of_row {
    if is_kept[row] != 0 or not has_kept[group] { rows.push(Row(row)) }
  }

  rows
}

// Adds the rows of `other`, which has the same variables.
internal fn States.append(edit self, take other: States) {
  spec was = old self
  proved require @has_variables_of(other), @size() + other.size() <= max_rows
  proved require @weights.mass().plus(other.weights.mass()).is_at_most_one()
  claim @has_variables_of(was) and @size() == was.size() + other.size()
  claim @weights.is_join_of(was.weights, other.weights)
  claim every slot: Slot { @joins_values(was, other, slot) }

  // Where two branches meet, the chance of anything is the sum of its chances in each.
  claim every event: Event {
    @chance_of(event).is_same_as(was.chance_of(event).plus(other.chance_of(event)))
  }

  spec added = other

  // A variable that the two sets keep differently is taken out, and stored again at the end.
  moved = @fields.keys().filter(slot => @fields.get(slot) != other.fields.get(slot))
  var columns = List<List<Int>>()
  for at, slot in moved {
    invariant columns.size == at
    invariant every k in 0..at { are_joined_values(columns[k], was, added, moved[k]) }

    columns.push(@values(slot) + other.values(slot))
  }

  @clear_all(moved)
  other.clear_all(moved)
  @append_packed(other)
  for at, slot in moved {
    invariant @weights.is_join_of(was.weights, added.weights)
    invariant every each: Slot { @has(each) == (was.has(each) and not moved[at..].has(each)) }
    invariant every each: Slot { not @has(each) or @joins_values(was, added, each) }

    @store(slot, columns[at])
  }

  prove every event: Event {
    @chance_of(event).is_same_as(was.chance_of(event).plus(added.chance_of(event)))
  } by {
    joining_adds_chances(self, was, added, event)
  }
}

// Forgets these variables.
pub fn States.clear_all(edit self, slots: [Slot]) {
  spec was = old self
  claim @weights == was.weights
  claim every slot: Slot { @has(slot) == (was.has(slot) and not slots.has(slot)) }
  claim every slot: Slot {
    if @has(slot) {
      @fields.get(slot) == was.fields.get(slot)
        and every row in 0..@size() { @value(slot, row) == was.value(slot, row) }
    }
  }

  for cleared in slots { @clear(cleared) }
}

// Adds the rows of `other`, which keeps every variable in the same bits.
fn States.append_packed(edit self, take other: States) {
  spec was = old self
  proved require every slot: Slot { @fields.get(slot) == other.fields.get(slot) }
  proved require @size() + other.size() <= max_rows
  proved require @weights.mass().plus(other.weights.mass()).is_at_most_one()
  claim @has_variables_of(was) and @weights.is_join_of(was.weights, other.weights)
  claim every slot: Slot { @joins_values(was, other, slot) }

  proof layout_follows_fields(self, other)
  for at, column in other.columns { @columns[at].words.extend(column.words) }

  spec added = other
  @weights.append(take other.weights)
  @may_repeat = true
  proof joining_columns(was, added, @columns)
}

// Guesses whether a merge would leave under half of the states, by whether a few of them each have
// several copies. That takes far less time than a merge that finds nothing.
pub fn States.seem_to_repeat(self) -> Bool {
  @may_repeat
    and 6.all_below(sample => @has_copies(Size(splitmix.mix(u64(sample + 1)) % u64(@count()))))
}

fn States.has_copies(self, row: Size) -> Bool {
  proved require row < @size()

  first = @columns.first() else return true
  var found = 0
  for other, word in first.words {
    if word == first.words[row]
        and @columns.all(column => column.words[other] == column.words[row]) {
      found += 1
      if found == 3 { return true }
    }
  }

  false
}

// Replaces the states that are identical by one, which has the sum of their chances.
pub fn States.merge(edit self) {
  spec was = old self

  // Merging never alters the chance of anything, and it leaves no two states the same.
  claim every event: Event { @chance_of(event) == was.chance_of(event) }
  claim @all_differ()
  claim @has_variables_of(was) and @size() <= was.size()

  if not @may_repeat { return }
  words = @columns.map(column => column.words[..])
  groups = find_groups(words, @count())
  proof grouping(was, words, groups)
  if groups.first_rows.size < @count() {
    @columns = select_rows(@columns, groups.first_rows)
    @weights.add_up(groups.group_of_row, groups.first_rows.size)
    proof selecting(was, @columns, groups.first_rows)
    @may_repeat = false
    prove every event: Event { @chance_of(event) == was.chance_of(event) } by {
      merging_keeps_chances(self, was, groups, event)
    }
  } else {
    @may_repeat = false
    prove every event: Event { @marks(event) == was.marks(event) }
  }
}

// Makes the chances' denominator as short as it can be.
pub fn States.shorten_fully(edit self) {
  spec was = old self
  claim every event: Event { @chance_of(event).is_same_as(was.chance_of(event)) }
  claim @has_variables_of(was) and @size() <= was.size()

  @merge()
  spec merged = self
  @weights.shorten_fully()
  prove every event: Event { @chance_of(event).is_same_as(merged.chance_of(event)) } by {
    prove @marks(event) == merged.marks(event)
    marked_in_proportion(@weights, merged.weights.tops(), merged.weights.bottom(), @marks(event))
  }
}

// Shortens the chances if that's due. The set `is_alone` if no other states are waiting.
pub fn States.shorten_if_due(edit self, is_alone: Bool) {
  spec was = old self
  claim every event: Event { @chance_of(event).is_same_as(was.chance_of(event)) }
  claim @weights.mass().is_same_as(was.weights.mass())
  claim @has_variables_of(was) and @size() == was.size()

  @weights.shorten_if_due(is_alone)
  prove every event: Event { @chance_of(event).is_same_as(was.chance_of(event)) } by {
    prove @marks(event) == was.marks(event)
    marked_in_proportion(@weights, was.weights.tops(), was.weights.bottom(), @marks(event))
  }
}
