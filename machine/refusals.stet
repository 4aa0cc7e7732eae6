// Refuses a faulty program before any of it runs.
//
// Two faults are found here: another program's variable, and an observation in a try. The third is
// a variable that's read where it may have no value. bearing.stet finds that one, since it already
// traces where each value comes from.

must only panic explicitly

import ./bytecode { Instruction }
import ./failures { Mistake }
import ./formula { Symbol }

// Fails if any of the variables is another program's.
pub fn check_variables(code: [Instruction], reported: [Symbol], symbols: [Symbol]) fails Mistake {
  for symbol in reported { check_own(symbol, symbols) }
  for instruction in code {
    for symbol in instruction.reads() { check_own(symbol, symbols) }
    if instruction.target() is some(target) { check_own(target, symbols) }
  }
}

fn check_own(symbol: Symbol, symbols: [Symbol]) fails Mistake {
  if symbols.get(symbol.slot) != symbol { fail :foreign_variable(symbol.name) }
}

// Fails if there's an observation in a cull's try, at any depth.
pub fn check_tries(code: [Instruction]) fails Mistake {
  var depth = 0
  for instruction in code {
    if instruction is :start_try(_) { depth += 1 }
    if instruction is :try_again(_, _) { depth -= 1 }
    if instruction is :observe(label, _) and depth > 0 { fail :observation_in_try(label) }
  }
}
