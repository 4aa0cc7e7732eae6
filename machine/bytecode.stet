// The instructions that a program is made of.

import ./formula { Formula, Symbol }

// Each option is a value, and has the share at the same position. No share is zero.
pub data Choice { options: List<Formula>, shares: List<u64> }
  where options.size == shares.size and options.size > 0

pub type Instruction = set(Symbol, Formula) | choose(Symbol, Choice) | observe(Text, Formula)

// Returns the variable that the instruction sets, if it sets one.
pub fn Instruction.target(self) -> read Symbol? {
  match self {
    :set(target, _) | :choose(target, _) => target
    :observe(_, _) => none
  }
}

pub fn Instruction.reads(self) -> Set<Symbol> {
  match self {
    :set(_, value) | :observe(_, value) => Set.of(value.symbols())
    :choose(_, choice) => Set.of(choice.options.flat_map(option => option.symbols()))
  }
}

// Says what the instruction does, to complete "The run stopped while…".
pub fn Instruction.activity(self) -> Text {
  match self {
    :set(target, _) => "setting \"{target.name}\""
    :choose(target, _) => "choosing \"{target.name}\""
    :observe(label, _) => "observing \"{label}\""
  }
}
