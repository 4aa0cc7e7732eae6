// Tells programs apart by the calls that built them.
//
// A program is a plain value, so it has no identity, and two copies that go their own ways will
// often give the same name and slot to different variables. So each variable also keeps a hash of
// all the calls up to the one that made it.

must only panic explicitly

import splitmix
import ./bytecode { Choice }
import ./formula { Formula }

pub type History { hash: u64 }

pub fn History.new() -> History { History { hash: 0 } }

// A call that takes a block is followed by the calls in that block, and then by `end`.
pub type Call =
  | define
  | set
  | choose
  | observe
  | when
  | when_else
  | otherwise
  | repeat
  | repeat_while
  | cull
  | end

// Each list's size goes before its items, so that one call can't look like part of another.
pub fn History.note(edit self, call: Call, values: [Formula], label: Str = "") {
  @add(Int(call))
  @add(values.size)
  for value in values { @add_formula(value) }
  @add(label.size)
  for byte in label.bytes { @add(byte) }
}

pub fn History.note_choice(edit self, name: Str, choice: Choice) {
  @note(:choose, choice.options, name)
  for share in choice.shares { @add(Int.wrap(share)) }
}

fn History.add_formula(edit self, formula: Formula) {
  @add(formula.code.size)
  for op in formula.code {
    (kind, detail) = match op {
      :constant(value) => (0, value)
      :load(symbol) => (1, Int(symbol.slot))
      :apply(operator) => (2, Int(operator))
      :when_true => (3, 0)
      :when_false => (4, 0)
      :select => (5, 0)
    }

    @add(kind)
    @add(detail)
  }
}

fn History.add(edit self, number: Int) {
  @hash = splitmix.mix((@hash +% splitmix.increment) ^ u64.wrap(number))
}
