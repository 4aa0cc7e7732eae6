// Runs bytecode on a whole set of weighted states at once.

must only panic explicitly

part proofs/machine

import ./activity { activity_at }
import ./batch { Row, are_rows }
import ./bearing { trim }
import ./bytecode { Address, Block, Choice, Instruction }
import ./chance { Chance, certainty, nothing }
import ./evaluate { can_evaluate, evaluate }
import ./failures { Mistake, Reason, Stopped }
import ./formula { Formula, Symbol }
import ./groups { max_rows }
import ./limbs { table_size }
import ./liveness { Deaths, find_lifetimes }
import ./refusals { check_tries, check_variables }
import ./report { Odds, report }
import ./states { Event, Slot, States, anything, chance_of_anything }
import ./waiting { Waiting }

// What a run may use. Each state's chance takes as much memory as the denominator does, so the
// defaults together allow for a gigabyte of chances. The states' variables are extra.
pub data Limits {
  // The most states to hold at once.
  max_states: StateLimit = 1_000_000,
  // The longest that the denominator shared by a set of states may be.
  max_bits: Size = 8192,
  // The most passes that all the `repeat_while` loops may make. States that go round together count
  // as one pass.
  max_passes: Size = 100_000,
}

pub type StateLimit = Int where 1 <= it <= max_rows

// A merge takes as long as several instructions. With this many between them, those that find
// nothing to do add little to a run.
const instructions_per_merge = 64

// Sampling the states for copies takes about as long as one or two of a formula's ops.
const ops_per_sample = 32

// Merging all the waiting states adds little to a choice, unless there are more than this many of
// them for each state that it makes.
const crowd_ratio = 4

type Machine {
  limits: Limits,
  waiting: Waiting,
  // This is scratch space, for a value in each state.
  values: List<Int> = [],
  peak_states: Int = 1,
  passes: Size = 0,
  // Since the waiting states were last merged, how many times a state has run an instruction.
  unmerged_work: Size = 0,
  // How many ops of formulas have run since the states were last sampled.
  unsampled_ops: Size = 0,
  // The chance of all the states that have contradicted an observation.
  ruled_out: ProofOnly<Chance> = proof_only(nothing()),
}
  claim @waiting.state_count <= @limits.max_states and @peak_states <= @limits.max_states
  claim @passes <= @limits.max_passes

// The chance that's still in the machine, and all that observations have taken from it.
spec fn Machine.accounted_for(self) -> Chance { @waiting.mass().plus(@ruled_out) }

// `symbols` has each of the program's variables, in order of their slots.
//
// This has no `proved require`, and the functions that have one are `internal` and not `pub`.
// Otherwise every program that used the package would have to prove all of the machine again.
pub fn run(program: Block, reported: [Symbol], symbols: [Symbol], limits: Limits) -> Odds
    fails Mistake | Stopped {
  spec observes = program.observes()

  // Only an observation loses any chance. Without one, the weights at the end add up to exactly
  // one, before they're divided by anything.
  claim if succeeds and not observes { result.evidence.is_ratio(1, 1) }
  claim if fails Stopped(stopped) { observes or stopped.reason is not :impossible }
  claim if succeeds { result.peak_states <= limits.max_states }

  check_variables(program.instructions, reported, symbols)
  check_tries(program.instructions)
  slots = reported.map(symbol => symbol.slot)
  code = trim(program, reported).instructions
  lifetimes = find_lifetimes(code, slots)
  var machine = Machine { limits, waiting: Waiting(lifetimes.live) }
  machine.waiting.add(0, States.start())
  while machine.waiting.next_address() is some(at) and at < code.size {
    invariant machine.limits == limits and identical(machine.waiting.live, lifetimes.live)
    invariant machine.waiting.state_count > 0
    invariant machine.accounted_for().is_same_as(certainty())
    invariant observes or machine.waiting.mass().is_same_as(certainty())

    spec before = machine
    work = machine.execute(code[at], at, lifetimes.deaths[at]) catch reason {
      fail Stopped { reason, activity: activity_at(code, at, reason) }
    }

    proof chance.sameness_chains(machine.accounted_for(), before.accounted_for(), certainty())
    proof if not observes {
      chance.sameness_chains(machine.waiting.mass(), before.waiting.mass(), certainty())
    }

    spec unmerged = machine
    machine.merge_if_due(work)
    proof {
      chance.adding_the_same(machine.ruled_out, machine.waiting.mass(), unmerged.waiting.mass())
      chance.sameness_chains(machine.accounted_for(), unmerged.accounted_for(), certainty())
      if not observes {
        chance.sameness_chains(machine.waiting.mass(), unmerged.waiting.mass(), certainty())
      }
    }
  }

  spec at_the_end = machine.waiting.mass()
  finished = machine.take_next() catch reason {
    fail Stopped { reason, activity: "adding up the outcomes" }
  }

  prove machine.waiting.next_address() is none
  prove finished.weights.mass().is_same_as(at_the_end)
  proof if not observes {
    chance.sameness_chains(finished.weights.mass(), at_the_end, certainty())
  }

  proof regrouping(finished.weights.mass(), machine.ruled_out, at_the_end, machine.ruled_out)
  proof chance.sameness_chains(
    finished.weights.mass().plus(machine.ruled_out),
    at_the_end.plus(machine.ruled_out),
    certainty(),
  )

  machine.finish(finished, slots)
}

fn Machine.finish(self, take finished: States, reported: [Slot]) -> Odds {
  spec whole = (old finished).weights.mass()
  proved require every slot: Slot { finished.has(slot) == reported.has(slot) }

  // What has reached the end, and what has been ruled out, add up to exactly one.
  proved require finished.weights.mass().plus(@ruled_out).is_same_as(certainty())
  claim result.evidence.is_ratio(whole.top, whole.bottom) and result.peak_states == @peak_states

  report(finished, reported, @peak_states)
}

// Runs the instruction on all the states that are waiting at it, and sends them on. Returns how
// many there were.
fn Machine.execute(edit self, instruction: Instruction, at: Address, deaths: Deaths) -> Size
    fails Reason {
  spec was = old self
  proved require @waiting.next_address() == at, deaths.suit(instruction, at, @waiting.live)
  proved require @waiting.live.size <= Size.max_items() + 1
  claim @has_setup_of(was) and if succeeds { @waiting.state_count > 0 }

  // No chance is lost or doubled, and only an observation rules any out.
  claim if succeeds { @accounted_for().is_same_as(was.accounted_for()) }
  claim if succeeds and instruction is not :observe(_, _) {
    @waiting.mass().is_same_as(was.waiting.mass())
  }

  claim if fails :impossible { instruction is :observe(_, _) }

  var states = @take_next()
  @merge_if_worthwhile(edit states, instruction.formula_size())
  count = states.count()
  spec (others, taken) = (@waiting.mass(), states.weights.mass())
  proof chance.order_chains(others.plus(taken), was.waiting.mass(), certainty())
  @values.clear()
  match instruction {
    :set(target, value) | :save(target, value) => {
      evaluate(value, states, edit @values)
      states.store(target.slot, @values)
      @send(states, at + 1, deaths.going_on)
    }
    :choose(target, choice) => {
      @choose(edit states, target, choice)
      proof regrouping(@waiting.mass(), states.weights.mass(), others, taken)
      spec chosen = @waiting.mass().plus(states.weights.mass())
      @send(states, at + 1, deaths.going_on)
      proof chance.sameness_chains(@waiting.mass(), chosen, others.plus(taken))
    }
    :observe(_, condition) => {
      evaluate(condition, states, edit @values)
      @observe(states, at + 1, deaths.going_on)
      proof chance.adding_the_same(was.ruled_out, others.plus(taken), was.waiting.mass())
      proof chance.sameness_chains(
        @accounted_for(),
        others.plus(taken).plus(was.ruled_out),
        was.accounted_for(),
      )

      return count
    }
    :jump(distance) => @send(states, at + distance, deaths.jumping)
    :jump_unless(condition, distance) => {
      evaluate(condition, states, edit @values)
      @branch(states, at + 1, at + distance, deaths)
    }
    :count_pass(_) => {
      if @passes >= @limits.max_passes { fail :too_many_passes(@limits.max_passes) }
      @passes += 1
      @send(states, at + 1, deaths.going_on)
    }
    :start_try(origin) => {
      start_try(edit states, origin.slot)
      @send(states, at + 1, deaths.going_on)
    }
    :try_again(origin, outcome) => {
      try_again(edit states, origin.slot, outcome.slot, @limits.max_bits)
      proof regrouping(@waiting.mass(), states.weights.mass(), others, taken)
      spec culled = @waiting.mass().plus(states.weights.mass())
      @send(states, at + 1, deaths.going_on)
      proof chance.sameness_chains(@waiting.mass(), culled, others.plus(taken))
    }
  }

  proof chance.sameness_chains(@waiting.mass(), others.plus(taken), was.waiting.mass())
  proof chance.adding_the_same(@ruled_out, @waiting.mass(), was.waiting.mass())
  count
}

// A choice merges its states, but there may be no choice for a long time after they become
// identical. `work` is how many states have just run an instruction.
fn Machine.merge_if_due(edit self, work: Size) {
  spec was = old self
  claim @continues(was) and @waiting.mass().is_same_as(was.waiting.mass())
  claim (@waiting.state_count > 0) == (was.waiting.state_count > 0)

  total = @unmerged_work + work
  if total < instructions_per_merge * @waiting.state_count {
    @unmerged_work = total
  } else {
    @waiting.merge_all()
    @unmerged_work = 0
  }
}

// Saves running long formulas on each copy of a state until the next merge is due. `ops` is how
// many are about to run.
fn Machine.merge_if_worthwhile(edit self, edit states: States, ops: Size) {
  spec before = old states
  claim identical(self, Machine { ..old self, unsampled_ops: @unsampled_ops })
  claim states.weights.mass() == before.weights.mass()
  claim states.has_variables_of(before) and states.size() <= before.size()

  total = @unsampled_ops + ops
  if total < ops_per_sample {
    @unsampled_ops = total
  } else {
    if states.seem_to_repeat() { states.merge() }
    @unsampled_ops = 0
  }

  proof chance_of_anything(states)
}

// Only a choice adds states, so this is when merging has the most to gain.
fn Machine.choose(edit self, edit states: States, target: Symbol, choice: Choice) fails Reason {
  spec was = old self
  spec before = old states
  proved require @values.is_empty(), every option in choice.options { can_evaluate(option, states) }
  claim @continues(was) and not fails :impossible
  claim if succeeds {
    @waiting.mass().is_same_as(was.waiting.mass())
      and states.weights.mass().is_same_as(before.weights.mass())
      and @waiting.state_count + states.size() <= @limits.max_states
      and every slot: Slot {
        states.has(slot) == (before.has(slot) or slot == target.slot)
      }
  }

  states.merge()
  proof chance_of_anything(states)
  states.shorten_if_due(is_alone: @waiting.state_count == 0)

  @make_room(table_size(states.count(), choice.options.size))
  for at, option in choice.options {
    invariant @values.size == states.size() * at

    evaluate(option, states, edit @values)
  }

  states.fork(choice.shares, target.slot, @values)
}

// Checks that there's room for this many states beside the waiting ones, before they're made.
fn Machine.make_room(edit self, count: Size) fails Reason {
  spec was = old self
  claim @continues(was) and @values == was.values and @waiting.mass().is_same_as(was.waiting.mass())
  claim if succeeds {
    @waiting.state_count + count <= @limits.max_states and count <= @peak_states
  } else {
    fails :too_many_states(_, _)
  }

  if count + @waiting.state_count > @limits.max_states { @merge_for_room(count) }
  needed = count + @waiting.state_count
  if needed > @limits.max_states { fail :too_many_states(needed, @limits.max_states) }

  // Identical waiting states count once, so the peak doesn't depend on when they're merged. Merging
  // them is the faster way to count, unless they're a crowd.
  if needed > @peak_states {
    spec unmerged = @waiting.mass()
    if not @has_crowd_beside(count) { @waiting.merge_all() }
    spec merged = @waiting.mass()
    @peak_states = max(@peak_states, count + @waiting.count_different())
    proof { chance.sameness_chains(@waiting.mass(), merged, unmerged) }
  }
}

// Merges waiting states until there's room for this many more, or no two are identical.
fn Machine.merge_for_room(edit self, count: Size) {
  spec was = old self
  claim @continues(was) and @values == was.values and @waiting.mass().is_same_as(was.waiting.mass())

  // A loop can need room on every pass, so a crowd isn't merged whole if less will do.
  if @has_crowd_beside(count) { @waiting.merge_newcomers() }
  spec halfway = @waiting.mass()
  if count + @waiting.state_count > @limits.max_states { @waiting.merge_all() }
  proof chance.sameness_chains(@waiting.mass(), halfway, was.waiting.mass())
}

// Whether the waiting states far outnumber this many new ones.
fn Machine.has_crowd_beside(self, count: Size) -> Bool {
  @waiting.state_count > crowd_ratio * count
}

// Sends on the states in which the condition holds. `values` has its value in each.
fn Machine.observe(edit self, take states: States, next: Address, dead: [Slot]) fails Reason {
  spec was = old self
  proved require @values.size == states.size(), @has_room_for(states), @can_send(states, next, dead)
  claim @has_setup_of(was) and if succeeds { @waiting.state_count > 0 }

  // Just the chance of the states that agree is kept, and it's impossible if no state is left.
  claim if succeeds {
    @waiting.mass().is_same_as(was.waiting.mass().plus(chance_where(states, was.values, true)))
      and @ruled_out == was.ruled_out.plus(chance_where(states, was.values, false))
      and @accounted_for()
        .is_same_as(was.waiting.mass().plus(states.weights.mass()).plus(was.ruled_out))
  }

  claim (fails :impossible)
    == (was.waiting.state_count == 0 and every value in was.values { value == 0 })

  spec (yes, no) = (chance_where(states, @values, true), chance_where(states, @values, false))
  rows = rows_where(@values, true)
  proof splitting(@waiting.mass(), states, @values)
  if rows.size == states.count() {
    @send(states, next, dead)
  } else if not rows.is_empty() {
    @send(states.select(rows), next, dead)
  } else if @waiting.state_count == 0 {
    fail :impossible
  }

  @ruled_out = proof_only(@ruled_out.plus(no))
}

// Sends the states in which the condition holds to `next`, and the others `to` another address.
// `values` has its value in each.
fn Machine.branch(edit self, take states: States, next: Address, to: Address, deaths: Deaths)
    fails Reason {
  spec was = old self
  spec whole = (old states).weights.mass()
  proved require @values.size == states.size(), @has_room_for(states)
  proved require @can_send(states, next, deaths.going_on), @can_send(states, to, deaths.jumping)
  claim @continues(was) and not fails :impossible
  claim if succeeds { @has_received(was, whole) }

  holding = @values.count(value => value != 0)
  if holding == states.count() { return @send(states, next, deaths.going_on) }
  if holding == 0 { return @send(states, to, deaths.jumping) }

  // Otherwise one side would take out factors of its own, on every pass of a loop.
  states.shorten_if_due(is_alone: @waiting.state_count == 0)
  proof regrouping(@waiting.mass(), states.weights.mass(), @waiting.mass(), whole)
  spec (yes, no) = (chance_where(states, @values, true), chance_where(states, @values, false))
  proof splitting(@waiting.mass(), states, @values)
  @send(states.select(rows_where(@values, false)), to, deaths.jumping)
  proof second_part(@waiting.mass(), was.waiting.mass(), no, yes, states.weights.mass())
  spec halfway = @waiting.mass()
  @send(states.select(rows_where(@values, true)), next, deaths.going_on)
  proof chance.sameness_chains(
    @waiting.mass(),
    halfway.plus(yes),
    was.waiting.mass().plus(states.weights.mass()),
  )
}

fn Machine.send(edit self, take states: States, to: Address, dead: [Slot]) fails Reason {
  spec was = old self
  spec sent = (old states).weights.mass()
  proved require @has_room_for(states), @can_send(states, to, dead)
  claim @continues(was) and @values == was.values and @peak_states == was.peak_states
  claim if succeeds {
    @has_received(was, sent) and @waiting.state_count <= was.waiting.state_count + states.size()
  } else {
    fails :chance_overflow(_)
  }

  states.clear_all(dead)
  check_length(edit states, @limits.max_bits)
  proof regrouping(@waiting.mass(), states.weights.mass(), @waiting.mass(), sent)
  @waiting.add(to, states)
}

// Sets that meet need a common denominator, which can be longer than any of their own.
fn Machine.take_next(edit self) -> States fails Reason {
  spec was = old self
  spec at = was.waiting.next_address() else 0
  proved require @waiting.state_count > 0
  claim @continues(was)
  claim if succeeds {
    result.has_just(@waiting.live[at])
      and was.waiting.mass().is_same_as(@waiting.mass().plus(result.weights.mass()))
      and @waiting.state_count + result.size() <= @limits.max_states
      and (@waiting.next_address() is not some(next) or next > at)
  } else {
    fails :chance_overflow(_)
  }

  var states = @waiting.take_next()
  spec taken = states.weights.mass()
  check_length(edit states, @limits.max_bits)
  proof chance.adding_the_same(@waiting.mass(), taken, states.weights.mass())
  states
}

// Identical states are merged first, since their tries can't merge once they have different
// origins.
fn start_try(edit states: States, origin: Slot) {
  spec was = old states
  claim states.weights.mass() == was.weights.mass() and states.size() <= was.size()
  claim every slot: Slot { states.has(slot) == (was.has(slot) or slot == origin) }
  claim every row in 0..states.size() { states.value(origin, row) == row }

  states.merge()
  proof chance_of_anything(states)
  states.store(origin, List.filled_by(states.count(), row => row))
}

// All of a cull's tries are here by now, since the earliest instruction always runs next.
fn try_again(edit states: States, origin: Slot, is_kept: Slot, max_bits: Size) fails Reason {
  spec was = old states
  proved require states.has(origin), states.has(is_kept)
  claim if succeeds { states.weights.mass().is_same_as(was.weights.mass()) }
  claim states.has_variables_of(was) and states.size() <= was.size()
  claim if fails { fails :chance_overflow(_) }

  // Tries that differed only in what's now dead may need a far shorter denominator together.
  states.merge()
  proof chance_of_anything(states)
  states.cull(origin, is_kept, max_bits)
}

fn check_length(edit states: States, max_bits: Size) fails Reason {
  spec was = old states
  claim every event: Event { states.chance_of(event).is_same_as(was.chance_of(event)) }
  claim states.weights.mass().is_same_as(was.weights.mass())
  claim states.has_variables_of(was) and states.size() <= was.size()
  claim if fails { fails :chance_overflow(_) }

  if states.weights.denominator.bit_length() > max_bits { states.shorten_fully() }
  proof chance_of_anything(was)

  if states.weights.denominator.bit_length() > max_bits { fail :chance_overflow(max_bits) }
}

// Returns the rows in which a condition holds, or those in which it doesn't.
fn rows_where(conditions: [Int], holds: Bool) -> List<Row> {
  proved require conditions.size <= max_rows
  claim result == matching_rows(conditions, holds)

  // Conditions on random choices are hard to predict, so this loop has no branch on them.
  var rows = List.filled(conditions.size, Row(0)), found = 0
  for row, condition in conditions {
    // What's written past `found` is overwritten or cut off.
    invariant 0 <= found <= row and rows[..found] == matching_rows(conditions[..row], holds)

    rows[found] = Row(row)
    found += Int((condition != 0) == holds)
  }

  rows.truncate(found)
  rows
}
