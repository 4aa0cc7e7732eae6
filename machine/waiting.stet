// The sets of states that have yet to run, and the instruction that each is waiting at.
//
// The earliest instruction always runs next. So both sides of a branch finish before anything after
// it starts, and their states go on as one set, in which they can merge. In the same way, the
// states that have left a loop wait for the rest.
//
// A loop can't afford to join all of those on each pass, so two jobs find identical states by their
// fingerprints instead. Each keeps them in the shape that it needs:
//
// - Counting, for the most states held, only asks how many differ. So `counted` has one set for a
//   whole address, which stays true however its entries are joined or merged. No state is moved.
// - Merging, to make room at the limit, has to find the very row that holds a copy. So each entry
//   has an `index`, which is lost whenever a join adds rows to it.
//
// Counting could be done by merging, but then runs that are nowhere near their limit would also pay
// to index entries again, and to move chances between them.

must only panic explicitly

part proofs/waiting

import ./batch { Row, are_rows }
import ./bytecode { Address }
import ./chance { Chance, nothing }
import ./groups { max_rows }
import ./states { Event, Slot, States, anything, chance_of_anything }

type Entry {
  at: Address,
  states: States,
  // Whether all of these states' fingerprints are in `counted`.
  is_counted: Bool = false,
  // Each row's fingerprint, at that row's position. It's none until `merge_newcomers` has seen
  // them.
  index: Set<u64>? = none,
}

pub type Waiting {
  entries: List<Entry>,
  pub readonly state_count: Size,
  // For each address, the fingerprints of the states that `count_different` has seen there.
  counted: Map<Address, Set<u64>> = Map(),
  // The variables that the states at each address have.
  pub readonly live: ProofOnly<List<Set<Slot>>>,
}
  claim is_descending(@entries)
  claim every entry in @entries {
    entry.at < @live.size and entry.states.has_just(@live[entry.at])
  }
  claim @state_count == count_in(@entries) and @state_count <= max_rows
  claim chance_in(@entries, everything()).is_at_most_one()

// Asks for the chance of an event among the states at one address, or if that's none, at all of
// them.
pub spec data Query { at: Address?, event: Event }

pub spec fn everything() -> Query { Query { at: none, event: anything() } }

// What the states at one address add to the answer.
pub spec fn Query.share_of(self, at: Address, states: States) -> Chance {
  opaque

  if @at is none or @at == at { states.chance_of(@event) } else { nothing() }
}

pub spec fn Waiting.chance_of(self, query: Query) -> Chance { chance_in(@entries, query) }

// The chance of all the waiting states together.
pub spec fn Waiting.mass(self) -> Chance { @chance_of(everything()) }

pub spec fn Waiting.has_chances_of(self, other: Waiting) -> Bool {
  every query: Query { @chance_of(query).is_same_as(other.chance_of(query)) }
}

// Whether the chance of everything, at every address, is what it is in `other` and `states`
// together.
pub spec fn Waiting.is_sum_of(self, other: Waiting, at: Address, states: States) -> Bool {
  every query: Query {
    @chance_of(query).is_same_as(other.chance_of(query).plus(query.share_of(at, states)))
  }
}

pub fn Waiting.new(live: ProofOnly<List<Set<Slot>>>) -> Waiting {
  claim result.state_count == 0 and result.mass() == nothing() and identical(result.live, live)

  Waiting { entries: [], state_count: 0, live }
}

pub fn Waiting.next_address(self) -> Address? {
  claim (result is none) == (@state_count == 0)
  claim if result is some(at) { at < @live.size } else { @mass() == nothing() }

  @entries.last()?.at
}

internal fn Waiting.add(edit self, at: Address, take states: States) {
  spec was = old self
  proved require at < @live.size, states.has_just(@live[at])
  proved require @state_count + states.size() <= max_rows
  proved require @mass().plus(states.weights.mass()).is_at_most_one()
  claim @is_sum_of(was, at, states)
  claim @mass().is_same_as(was.mass().plus(states.weights.mass()))
  claim 0 < @state_count <= was.state_count + states.size() and identical(@live, was.live)

  // A loop sends out a set on every pass. Those are merged as they pile up, but only with sets of a
  // like size, since joining two sets takes time for every state in both.
  var end = @entries.partition_point(entry => entry.at >= at)
  while @can_join(end) and @entries[end - 1].at == at and @are_alike(end) {
    // Joining and merging change no chance.
    invariant 0 <= end <= @entries.size and @is_rearranged(was)

    // The new set still belongs at `end`.
    invariant (end == 0 or @entries[end - 1].at >= at)
      and (end == @entries.size or @entries[end].at < at)
    decreases end

    spec apart = self
    @join_and_merge(end)
    proof rearranging_chains(self, apart, was)
    end -= 1
  }

  spec (before, entry) = (self, Entry { at, states })
  proof inserting(before, was, end, entry)

  @state_count += states.count()
  @entries.insert(end, Entry { at, states })
}

// Removes all the states at the next address.
internal fn Waiting.take_next(edit self) -> States {
  spec was = old self
  spec at = was.next_address() else 0
  proved require @state_count > 0
  claim was.is_sum_of(self, at, result) and result.has_just(@live[at])
  claim was.mass().is_same_as(@mass().plus(result.weights.mass()))
  claim @state_count + result.size() <= was.state_count and identical(@live, was.live)
  claim @next_address() is not some(next) or next > at

  while @can_join(@entries.size) {
    invariant @is_rearranged(was) and @entries.size > 0 and @entries[@entries.size - 1].at == at
    decreases @entries.size

    spec apart = self
    @join(@entries.size)
    proof rearranging_chains(self, apart, was)
  }

  proof removing_the_last(self, was)

  entry = @entries.pop() else never
  @state_count -= entry.states.count()
  @counted.swap_remove(entry.at)
  entry.states
}

// Merges all the identical states that are waiting at the same address.
pub fn Waiting.merge_all(edit self) {
  spec was = old self
  claim @has_chances_of(was) and @mass().is_same_as(was.mass())
  claim @state_count <= was.state_count and identical(@live, was.live)
  claim (@state_count > 0) == (was.state_count > 0)

  for at in reverse 1..@entries.size {
    if @can_join(at + 1) { @join(at + 1) }
  }

  for at in 0..@entries.size {
    spec unmerged = self
    @merge(at)
    proof rearranging_chains(self, unmerged, was)
  }
}

// Merges the same states as `merge_all`, unless fingerprints collide. But it takes no time for a
// large entry that it has seen before, so it suits each pass of a loop.
pub fn Waiting.merge_newcomers(edit self) {
  spec was = old self
  claim @has_chances_of(was) and @mass().is_same_as(was.mass())
  claim @state_count <= was.state_count and identical(@live, was.live)

  // This leaves each entry larger than all the later ones at its address together.
  for position in reverse 0..@entries.size {
    spec before = self
    @merge_with_next_if_alike(position)
    proof rearranging_chains(self, before, was)
  }

  for position in 0..@entries.size {
    spec before = self
    if @entries[position].index is none { @collect_copies(position) }
    proof rearranging_chains(self, before, was)
  }
}

fn Waiting.merge_with_next_if_alike(edit self, position: Size) {
  spec was = old self
  proved require position < @entries.size
  claim @is_rearranged(was) and position < @entries.size

  @merge(position)
  if @can_join(position + 2) and @are_alike(position + 2) { @join_and_merge(position + 2) }
}

// Merges into an entry the copies of its states that earlier ones have. The other way round, a
// larger entry would have to change its denominator.
fn Waiting.collect_copies(edit self, position: Size) {
  spec was = old self
  proved require position < @entries.size
  claim @is_rearranged(was) and @entries.size == was.entries.size

  index = Set.of(@entries[position].states.fingerprints())
  for earlier in reverse 0..position {
    // States only move between entries at one address, which changes no chance.
    invariant @is_rearranged(was) and @entries.size == was.entries.size

    if @entries[earlier].at != @entries[position].at { break }
    @move(index, earlier, position)
  }

  spec unmerged = self
  @merge(position)
  spec merged = self
  @entries[position].index = index
  proof {
    replacing(merged, @entries, position)
    rearranging_chains(merged, unmerged, was)
  }
}

// Moves to another entry the states that one entry's index has under these fingerprints.
fn Waiting.move(edit self, fingerprints: Set<u64>, from: Size, to: Size) {
  spec was = old self
  proved require from < to < @entries.size, @entries[from].at == @entries[to].at
  claim @is_rearranged(was) and @entries.size == was.entries.size

  edit source = @entries[from]
  edit index = source.index else return
  rows = rows_with(fingerprints, index, source.states.count())
  if rows.is_empty() { return }

  for row in reverse rows { index.swap_remove(index.key_at(row)) }
  copies = source.states.take_rows(rows)
  proof moved_states_fit(was, from, to, @entries[from].states, copies)
  spec moved = copies
  @entries[to].states.append(copies)
  proof moving(was, @entries, from, to, moved)
}

// Returns the rows that have these fingerprints, in order, from the index of `count` states.
fn rows_with(fingerprints: Set<u64>, index: Set<u64>, count: Size) -> List<Row> {
  proved require count <= max_rows
  claim result.size < count and result.is_sorted()
  claim are_rows(result, min(count, index.size))

  found = Set.of(fingerprints.filter_map(fingerprint => index.position(fingerprint)))
  if found.size >= count or index.size > count {
    panic("an entry has the rows in its index, and is larger than those that take from it")
  }

  found.keys().sorted().map(row => Row(row))
}

// Returns how many states `merge_all` would leave. It doesn't join any entries, since doing that on
// each pass of a loop would take time for all the states that had left on earlier ones.
pub fn Waiting.count_different(edit self) -> Size {
  spec was = old self
  claim @has_chances_of(was) and @mass().is_same_as(was.mass())
  claim result <= @state_count <= was.state_count and identical(@live, was.live)

  var total = 0
  for position in 0..@entries.size {
    (is_first, is_last) = (not @can_join(position + 1), not @can_join(position + 2))
    if is_first and is_last {
      @merge(position)
      total += @entries[position].states.count()
    } else {
      so_far = @count_entry(position)
      if is_last { total += so_far }
    }

    if total > @state_count { panic("each fingerprint is that of a waiting state") }
  }

  total
}

// Adds an entry's fingerprints to those for its address, and returns how many those now are.
fn Waiting.count_entry(edit self, position: Size) -> Size {
  spec was = old self
  proved require position < @entries.size
  claim @is_rearranged(was) and @entries.size == was.entries.size

  edit entry = @entries[position]
  edit known = @counted.get_or_insert(entry.at, Set())
  if not entry.is_counted { known.extend(entry.states.fingerprints()) }
  entry.is_counted = true
  proof replacing(was, @entries, position)
  known.size
}

fn Waiting.merge(edit self, position: Size) {
  spec was = old self
  proved require position < @entries.size
  claim @is_rearranged(was) and @entries.size == was.entries.size
  claim every k, entry in @entries { entry.at == was.entries[k].at }

  edit states = @entries[position].states
  before = states.count()
  states.merge()
  merged_away = before - states.count()
  proof replacing(was, @entries, position)
  @state_count -= merged_away
}

// Whether the two entries before `end` are at the same address.
fn Waiting.can_join(self, end: Int) -> Bool {
  2 <= end <= @entries.size and @entries[end - 2].at == @entries[end - 1].at
}

fn Waiting.are_alike(self, end: Int) -> Bool {
  proved require @can_join(end)

  @entries[end - 2].states.count() <= 2 * @entries[end - 1].states.count()
}

// Makes one entry of the two before `end`, in which no two states are the same.
fn Waiting.join_and_merge(edit self, end: Int) {
  spec was = old self
  proved require @can_join(end)
  claim @is_rearranged(was) and @entries.size == was.entries.size - 1
  claim every k, entry in @entries {
    entry.at == was.entries[if k < end - 1 { k } else { k + 1 }].at
  }

  @join(end)
  spec joined = self
  @merge(end - 2)
  proof rearranging_chains(self, joined, was)
}

fn Waiting.join(edit self, end: Int) {
  spec was = old self
  proved require @can_join(end)
  claim @is_rearranged(was) and @entries.size == was.entries.size - 1
  claim every k, entry in @entries {
    entry.at == was.entries[if k < end - 1 { k } else { k + 1 }].at
  }

  proof entries_fit(was, end - 2, end - 1)
  later = @entries.remove(end - 1)
  if not later.is_counted { @entries[end - 2].is_counted = false }
  @entries[end - 2].index = none
  @entries[end - 2].states.append(later.states)
  proof joining(was, @entries, end)
}
