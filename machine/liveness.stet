// Finds where each variable dies, which is where nothing later can read its value.

import ./bytecode { Instruction }
import ./formula { Symbol }
import ./states { Slot }

// The variables to clear in the states that go on from an instruction.
pub data Deaths { going_on: List<Slot> }

// Returns an entry for each instruction.
pub fn find_deaths(code: [Instruction], reported: [Symbol]) -> List<Deaths> {
  var live = Set.of(reported), deaths = List<Deaths>()
  for instruction in reverse code { deaths.push(step_back(instruction, edit live)) }
  deaths.reverse()
  deaths
}

// Changes `live` from the variables that are live after the instruction to those live before it.
fn step_back(instruction: Instruction, edit live: Set<Symbol>) -> Deaths {
  var touched = instruction.reads()
  reads = touched
  if instruction.target() is some(target) { touched.add(target) }
  going_on = slots_outside(touched, live)
  if instruction.target() is some(target) { live.swap_remove(target) }
  live.add_all(reads)
  Deaths { going_on }
}

fn slots_outside(symbols: Set<Symbol>, live: Set<Symbol>) -> List<Slot> {
  symbols.filter_map(symbol => if live.has(symbol) { none } else { symbol.slot })
}
