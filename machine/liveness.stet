// Finds where each variable dies, which is where nothing later can read its value.

import ./bytecode { Address, Instruction }
import ./failures { Mistake }
import ./formula { Symbol }
import ./states { Slot }

// The variables to clear in the states that go on from an instruction, and in those that jump.
// Clearing these leaves every state at an address with the same variables, however it got there.
pub data Deaths { going_on: List<Slot> = [], jumping: List<Slot> = [] }

// Returns an entry for each instruction. It fails if a variable could be read before it's set.
pub fn find_deaths(code: [Instruction], reported: [Symbol]) -> List<Deaths> fails Mistake {
  // The live variables are only kept for the addresses that are jumped to.
  var live_at = Map<Address, Set<Symbol>>()
  for at, instruction in code {
    if instruction.destination(at) is some(to) { live_at[to] = Set() }
  }

  // A jump back is reached before what's live at its destination is known, so this goes through the
  // code until a sweep learns nothing. The sets only grow, so it ends.
  var deaths = List.filled(code.size, Deaths {})
  loop {
    var live = Set.of(reported), has_learned = false
    for at in reverse 0..=code.size {
      if at < code.size { deaths[at] = step_back(code[at], at, live_at, edit live) }
      if edit live_at.get(at) is some(known) and not known.has_all(live) {
        known.add_all(live)
        has_learned = true
      }
    }

    if not live.is_empty() { fail :unset_variable(live.key_at(0).name) }
    if not has_learned { return deaths }
  }
}

// Changes `live` from the variables that are live at the next address to those live at this one.
fn step_back(
  instruction: Instruction,
  at: Address,
  live_at: Map<Address, Set<Symbol>>,
  edit live: Set<Symbol>,
) -> Deaths {
  reads = instruction.reads()
  match instruction {
    :set(target, _) | :choose(target, _) => {
      going_on = slots_outside(Set.of([target]).union(reads), live)
      live.swap_remove(target)
      live.add_all(reads)
      Deaths { going_on }
    }
    :observe(_, _) | :count_pass(_) => {
      going_on = slots_outside(reads, live)
      live.add_all(reads)
      Deaths { going_on }
    }
    :jump(distance) => {
      live = live_at[at + distance]
      Deaths {}
    }
    :jump_unless(_, distance) => {
      there = live_at[at + distance]
      next = replace(edit live, reads.union(there))
      live.add_all(next)
      Deaths { going_on: slots_outside(live, next), jumping: slots_outside(live, there) }
    }
  }
}

fn slots_outside(symbols: Set<Symbol>, live: Set<Symbol>) -> List<Slot> {
  symbols.filter_map(symbol => if live.has(symbol) { none } else { symbol.slot })
}
