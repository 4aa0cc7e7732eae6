// The instructions that a program is made of.

import ./formula { Formula, Symbol }

// Each option is a value, and has the share at the same position. No share is zero.
pub data Choice { options: List<Formula>, shares: List<u64> }
  where options.size == shares.size and options.size > 0

// An instruction's position in the code. The code's size stands for the end of the program.
pub type Address = Size

// A jump has the distance from its own address, so a block of code works wherever it's put.
pub type Instruction =
  | set(Symbol, Formula)
  | choose(Symbol, Choice)
  | observe(Text, Formula)
  | jump(Int)
  | jump_unless(Formula, Int)
  // Counts a pass of a loop that might never end. It has the `subject` of the loop's condition.
  | count_pass(Text)

// Returns where the instruction at this address can jump to, if it can jump.
pub fn Instruction.destination(self, at: Address) -> Address? {
  match self {
    :jump(distance) | :jump_unless(_, distance) => at + distance
    :set(_, _) | :choose(_, _) | :observe(_, _) | :count_pass(_) => none
  }
}

// Returns the variable that the instruction sets, if it sets one.
pub fn Instruction.target(self) -> read Symbol? {
  match self {
    :set(target, _) | :choose(target, _) => target
    :observe(_, _) | :jump(_) | :jump_unless(_, _) | :count_pass(_) => none
  }
}

pub fn Instruction.reads(self) -> Set<Symbol> {
  match self {
    :set(_, value) | :observe(_, value) | :jump_unless(value, _) => Set.of(value.symbols())
    :choose(_, choice) => Set.of(choice.options.flat_map(option => option.symbols()))
    :jump(_) | :count_pass(_) => Set()
  }
}

// Says what the instruction does, to complete "The run stopped while…".
pub fn Instruction.activity(self) -> Text {
  match self {
    :set(target, _) => "setting \"{target.name}\""
    :choose(target, _) => "choosing \"{target.name}\""
    :observe(label, _) => "observing \"{label}\""
    :jump(_) => "leaving a block"
    :jump_unless(condition, _) => "testing {subject(condition)}"
    :count_pass(tested) => "repeating the loop that tests {tested}"
  }
}

// A condition has no name, so it's known by the variables in it.
pub fn subject(condition: Formula) -> Text {
  names = Set.of(condition.symbols()).map(symbol => "\"{symbol.name}\"")
  if names.is_empty() { "a constant" } else { names.join(", ") }
}
