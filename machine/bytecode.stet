// The instructions that a program is made of.

must only panic explicitly

import ./formula { Formula, Symbol }
import ./states { Slot }

// Each option is a value, and has the share at the same position.
pub data Choice { options: List<Formula>, shares: List<u64> }
  where options.size == shares.size and options.size > 0 and shares.all(share => share > 0)

// An instruction's position in the code. The code's size stands for the end of the program.
pub type Address = Size

// A jump has the distance from its own address, so a block of code works wherever it's put.
pub type Instruction =
  | set(Symbol, Formula)
  | choose(Symbol, Choice)
  | observe(Text, Formula)
  | jump(Int)
  | jump_unless(Formula, Int)
  // Counts a pass of a loop that might never end. It has the `subject` of the loop's condition.
  | count_pass(Text)

// Returns how far the instruction jumps, if it can jump.
pub fn Instruction.distance(self) -> Int? {
  match self {
    :jump(distance) | :jump_unless(_, distance) => distance
    :set(_, _) | :choose(_, _) | :observe(_, _) | :count_pass(_) => none
  }
}

// Whether every jump lands on an instruction of this code, or at its end.
pub spec fn jumps_stay_inside(code: [Instruction]) -> Bool {
  every at, instruction in code {
    instruction.distance() is not some(distance) or 0 <= at + distance <= code.size
  }
}

// Returns the variable that the instruction sets, if it sets one.
pub fn Instruction.target(self) -> read Symbol? {
  match self {
    :set(target, _) | :choose(target, _) => target
    :observe(_, _) | :jump(_) | :jump_unless(_, _) | :count_pass(_) => none
  }
}

pub spec fn Instruction.sets_slot(self, slot: Slot) -> Bool {
  @target() is some(target) and target.slot == slot
}

pub spec fn Instruction.reads_slot(self, slot: Slot) -> Bool {
  match self {
    :set(_, value) | :observe(_, value) | :jump_unless(value, _) => value.reads(slot)
    :choose(_, choice) => any option in choice.options { option.reads(slot) }
    :jump(_) | :count_pass(_) => false
  }
}

pub spec fn Instruction.reads_below(self, count: Int) -> Bool {
  every slot: Slot { not @reads_slot(slot) or slot < count }
}

pub fn Instruction.reads(self) -> List<Symbol> {
  claim every slot: Slot {
    @reads_slot(slot) == any symbol in result { symbol.slot == slot }
  }

  match self {
    :set(_, value) | :observe(_, value) | :jump_unless(value, _) => value.symbols()
    :choose(_, choice) => choice.symbols()
    :jump(_) | :count_pass(_) => []
  }
}

fn Choice.symbols(self) -> List<Symbol> {
  claim every slot: Slot {
    (any option in @options { option.reads(slot) }) == any symbol in result { symbol.slot == slot }
  }

  var symbols = List<Symbol>()
  for at, option in @options {
    invariant every slot: Slot {
      (any each in @options[..at] { each.reads(slot) })
        == any symbol in symbols { symbol.slot == slot }
    }

    symbols.append(option.symbols())
  }

  symbols
}

pub fn Instruction.slots_read(self) -> Set<Slot> {
  claim every slot: Slot { result.has(slot) == @reads_slot(slot) }

  Set.of(@reads().map(symbol => symbol.slot))
}

// Says what the instruction does, to complete "The run stopped while…".
pub fn Instruction.activity(self) -> Text {
  match self {
    :set(target, _) => "setting \"{target.name}\""
    :choose(target, _) => "choosing \"{target.name}\""
    :observe(label, _) => "observing \"{label}\""
    :jump(_) => "leaving a block"
    :jump_unless(condition, _) => "testing {subject(condition)}"
    :count_pass(tested) => "repeating the loop that tests {tested}"
  }
}

// A condition has no name, so it's known by the variables in it.
pub fn subject(condition: Formula) -> Text {
  names = Set.of(condition.symbols()).map(symbol => "\"{symbol.name}\"")
  if names.is_empty() { "a constant" } else { names.join(", ") }
}
