// Runs bytecode on a whole set of weighted states at once.

import ./bytecode { Address, Choice, Instruction, jumps_stay_inside }
import ./evaluate { evaluate }
import ./failures { Mistake, Reason, Stopped }
import ./formula { Formula, Symbol }
import ./groups { max_rows }
import ./liveness { Deaths, find_lifetimes }
import ./report { Odds, report }
import ./states { Slot, States }
import ./waiting { Waiting }
import ./weights { Row }

// What a run may use. Each state takes a little more memory than its chance's denominator does, so
// the defaults together allow for a gigabyte of chances.
pub data Limits {
  // The most states to hold at once.
  max_states: StateLimit = 1_000_000,
  // The longest that the denominator shared by a set of states may be.
  max_bits: Size = 8192,
  // The most passes that all the `repeat_while` loops may make. States that go round together count
  // as one pass.
  max_passes: Size = 100_000,
}

pub type StateLimit = Int where 1 <= it <= max_rows

type Machine {
  limits: Limits,
  waiting: Waiting,
  // This is scratch space, for a value in each state.
  values: List<Int> = [],
  peak_states: Int = 1,
  passes: Size = 0,
}

pub fn run(code: [Instruction], reported: [Slot], names: [Text], limits: Limits) -> Odds
    fails Mistake | Stopped {
  proved require jumps_stay_inside(code), every slot in reported { slot < names.size }
  proved require every instruction in code { instruction.reads_below(names.size) }

  lifetimes = find_lifetimes(code, reported, names)
  var machine = Machine { limits, waiting: Waiting(lifetimes.live) }
  machine.waiting.add(0, States.start())
  while machine.waiting.next_address() is some(at) and at < code.size {
    machine.execute(code[at], at, lifetimes.deaths[at]) catch reason {
      fail Stopped { reason, activity: code[at].activity() }
    }
  }

  finished = machine.take_next() catch reason {
    fail Stopped { reason, activity: "adding up the outcomes" }
  }

  report(finished, reported, machine.peak_states)
}

// Runs the instruction on all the states that are waiting at it, and sends them on.
fn Machine.execute(edit self, instruction: Instruction, at: Address, deaths: Deaths) fails Reason {
  var states = @take_next()
  @values.clear()
  match instruction {
    :set(target, value) => {
      evaluate(value, states, edit @values)
      states.store(target.slot, @values)
      @send(states, at + 1, deaths.going_on)
    }
    :choose(target, choice) => {
      @choose(edit states, target, choice)
      @send(states, at + 1, deaths.going_on)
    }
    :observe(_, condition) => {
      evaluate(condition, states, edit @values)
      rows = rows_where(@values, true)
      if rows.size == states.count() {
        @send(states, at + 1, deaths.going_on)
      } else if not rows.is_empty() {
        @send(states.select(rows), at + 1, deaths.going_on)
      } else if @waiting.state_count == 0 {
        fail :impossible
      }
    }
    :jump(distance) => @send(states, at + distance, deaths.jumping)
    :jump_unless(condition, distance) => @branch(states, condition, at, at + distance, deaths)
    :count_pass(_) => {
      if @passes == @limits.max_passes { fail :too_many_passes(@limits.max_passes) }
      @passes += 1
      @send(states, at + 1, deaths.going_on)
    }
  }
}

// Only a choice adds states, so merging is put off until then, when it has the most to gain.
fn Machine.choose(edit self, edit states: States, target: Symbol, choice: Choice) {
  states.merge()
  @make_room(states.count() * choice.options.size)
  for option in choice.options { evaluate(option, states, edit @values) }
  states.fork(choice.shares, target.slot, @values)
}

// Checks that there's room for this many states beside the waiting ones, before they're made.
fn Machine.make_room(edit self, count: Int) fails Reason {
  if count + @waiting.state_count > @limits.max_states { @waiting.merge_all() }
  needed = count + @waiting.state_count
  if needed > @limits.max_states { fail :too_many_states(needed, @limits.max_states) }
  @peak_states = max(@peak_states, needed)
}

fn Machine.branch(
  edit self,
  take states: States,
  condition: Formula,
  at: Address,
  to: Address,
  deaths: Deaths,
) {
  evaluate(condition, states, edit @values)
  holding = @values.count(value => value != 0)
  if holding == states.count() { return @send(states, at + 1, deaths.going_on) }
  if holding == 0 { return @send(states, to, deaths.jumping) }
  @send(states.select(rows_where(@values, false)), to, deaths.jumping)
  @send(states.select(rows_where(@values, true)), at + 1, deaths.going_on)
}

fn Machine.send(edit self, take states: States, to: Address, dead: [Slot]) {
  for slot in dead { states.clear(slot) }
  check_length(edit states, @limits.max_bits)
  @waiting.add(to, states)
}

// Sets that meet need a common denominator, which can be longer than any of their own.
fn Machine.take_next(edit self) -> States fails Reason {
  var states = @waiting.take_next()
  check_length(edit states, @limits.max_bits)
  states
}

fn check_length(edit states: States, max_bits: Size) fails Reason {
  if states.weights.denominator.bit_length() > max_bits { states.reduce() }
  if states.weights.denominator.bit_length() > max_bits { fail :chance_overflow(max_bits) }
}

// Returns the rows in which a condition holds, or those in which it doesn't.
fn rows_where(conditions: [Int], holds: Bool) -> List<Row> {
  // Conditions on random choices are hard to predict, so this loop has no branch on them.
  var rows = List.filled(conditions.size, Row(0)), found = 0
  for row, condition in conditions {
    rows[found] = Row(row)
    found += Int((condition != 0) == holds)
  }

  rows.truncate(found)
  rows
}
