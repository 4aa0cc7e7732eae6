// Runs bytecode on a whole set of weighted states at once.

import ./bytecode { Choice, Instruction }
import ./evaluate { evaluate }
import ./failures { Reason, Stopped }
import ./formula { Symbol }
import ./liveness { Deaths, find_deaths }
import ./report { Odds, report }
import ./states { States }
import ./weights { Row }

// `values` is scratch space, for a value in each state.
type Machine { states: States, values: List<Int> = [], peak_states: Int = 1 }

pub fn run(code: [Instruction], reported: [Symbol]) -> Odds fails Stopped {
  deaths = find_deaths(code, reported)
  var machine = Machine { states: States.start() }
  for at, instruction in code {
    machine.execute(instruction, deaths[at]) catch reason {
      fail Stopped { reason, activity: instruction.activity() }
    }
  }

  report(machine.states, reported, machine.peak_states)
}

fn Machine.execute(edit self, instruction: Instruction, deaths: Deaths) fails Reason {
  @values.clear()
  match instruction {
    :set(target, value) => {
      evaluate(value, @states, edit @values)
      @states.store(target.slot, @values)
    }
    :choose(target, choice) => @choose(target, choice)
    :observe(_, condition) => {
      evaluate(condition, @states, edit @values)
      rows = rows_where(@values, true)
      if rows.is_empty() { fail :impossible }
      if rows.size < @states.count() { @states = @states.select(rows) }
    }
  }

  for slot in deaths.going_on { @states.clear(slot) }
}

// Only a choice adds states, so merging is put off until then, when it has the most to gain.
fn Machine.choose(edit self, target: Symbol, choice: Choice) {
  @states.merge()
  for option in choice.options { evaluate(option, @states, edit @values) }
  @states.fork(choice.shares, target.slot, @values)
  @peak_states = max(@peak_states, @states.count())
}

// Returns the rows in which a condition holds, or those in which it doesn't.
fn rows_where(conditions: [Int], holds: Bool) -> List<Row> {
  // Conditions on random choices are hard to predict, so this loop has no branch on them.
  var rows = List.filled(conditions.size, Row(0)), found = 0
  for row, condition in conditions {
    rows[found] = Row(row)
    found += Int((condition != 0) == holds)
  }

  rows.truncate(found)
  rows
}
