// Runs bytecode on a whole set of weighted states at once.

import ./bytecode { Choice, Instruction }
import ./evaluate { evaluate }
import ./failures { Reason, Stopped }
import ./formula { Symbol }
import ./liveness { Deaths, find_deaths }
import ./report { Odds, report }
import ./states { States }

// `values` is scratch space, for a value in each state.
type Machine { states: States, values: List<Int> = [], peak_states: Int = 1 }

pub fn run(code: [Instruction], reported: [Symbol]) -> Odds fails Stopped {
  deaths = find_deaths(code, reported)
  var machine = Machine { states: States.start() }
  for at, instruction in code {
    machine.execute(instruction, deaths[at]) catch reason {
      fail Stopped { reason, activity: instruction.activity() }
    }
  }

  report(machine.states, reported, machine.peak_states)
}

fn Machine.execute(edit self, instruction: Instruction, deaths: Deaths) fails Reason {
  @values.clear()
  match instruction {
    :set(target, value) => {
      evaluate(value, @states, edit @values)
      @states.store(target.slot, @values)
    }
    :choose(target, choice) => @choose(target, choice)
  }

  for slot in deaths.going_on { @states.clear(slot) }
}

// Only a choice adds states, so merging is put off until then, when it has the most to gain.
fn Machine.choose(edit self, target: Symbol, choice: Choice) {
  @states.merge()
  for option in choice.options { evaluate(option, @states, edit @values) }
  @states.fork(choice.shares, target.slot, @values)
  @peak_states = max(@peak_states, @states.count())
}
