// Words what a run was doing, to complete "the run stopped while…". failures.stet words the reason.

must only panic explicitly

import ./bytecode { Address, Instruction }
import ./failures { Reason }
import ./formula { Formula }

// Says what the run was doing when it stopped. A loop with no end lengthens its chances on each
// pass, so it usually overflows long before it reaches `max_passes`.
internal fn activity_at(code: [Instruction], at: Address, reason: Reason) -> Text {
  proved require at < code.size

  doing = describe(code[at])
  if reason is :chance_overflow(_) and loop_around(code, at) is some(tested) {
    "{doing} (the loop that tests {tested} may never end, so give it a count or use a cull)"
  } else {
    doing
  }
}

fn describe(instruction: Instruction) -> Text {
  match instruction {
    :set(target, _) | :save(target, _) => "setting \"{target.name}\""
    :choose(target, _) => "choosing \"{target.name}\""
    :observe(label, _) => "observing \"{label}\""
    :jump(_) => "leaving a block"
    :jump_unless(condition, _) => "testing {subject(condition)}"
    :count_pass(tested) => "repeating the loop that tests {tested}"
    :start_try(origin) | :try_again(origin, _) => "culling for \"{origin.name}\""
  }
}

// Returns what's tested by the innermost loop that might never end, if the address is in the body
// of one. A loop's own test doesn't count, since states can stop there only before their first
// pass.
fn loop_around(code: [Instruction], at: Address) -> read Text? {
  require at < code.size

  for start in reverse 0..at {
    if code[start..] is [:jump_unless(_, distance), :count_pass(tested), ..]
        and at - start < distance {
      return tested
    }
  }

  none
}

// A condition has no name, so it's known by the variables in it.
pub fn subject(condition: Formula) -> Text {
  names = Set.of(condition.symbols()).map(symbol => "\"{symbol.name}\"")
  if names.is_empty() { "a constant" } else { names.join(", ") }
}
