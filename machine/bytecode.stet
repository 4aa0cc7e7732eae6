// The instructions that a program is made of.

must only panic explicitly

import ./failures { Mistake }
import ./formula { Formula, Symbol }
import ./states { Slot }

// Each option is a value, and has the share at the same position.
pub type Choice { internal readonly options: List<Formula>, internal readonly shares: List<u64> }
  claim @options.size == @shares.size and @options.size > 0 and every share in @shares { share > 0 }

// Leaves out the options that have no weight. The name is the variable's, for a mistake to give.
pub fn Choice.new(name: Str, take weighted: List<(Formula, Int)>) -> Choice fails Mistake {
  if weighted.any(option => option.1 < 0) { fail :negative_weight(name) }
  weighted.retain(option => option.1 > 0)
  if weighted.is_empty() { fail :no_weight(name) }
  shares = lowest_shares(weighted.map(option => option.1))
  Choice { options: weighted.map(option => option.0), shares }
}

// Cancels the factor that all the weights have in common.
fn lowest_shares(weights: [Int]) -> List<u64> {
  proved require every weight in weights { weight > 0 }
  claim result.size == weights.size and every share in result { share > 0 }
  claim every i in 0..weights.size {
    every j in 0..weights.size { result[i] * weights[j] == result[j] * weights[i] }
  }

  var common = 0
  for at, weight in weights {
    invariant common >= 0 and every k in 0..at { common > 0 and weights[k] % common == 0 }

    common = common.gcd(weight)
  }

  weights.map(weight => u64(weight / common))
}

// An instruction's position in the code. The code's size stands for the end of the program.
pub type Address = Size

// A jump has the distance from its own address, so a block of code works wherever it's put.
pub type Instruction =
  | set(Symbol, Formula)
  | choose(Symbol, Choice)
  | observe(Text, Formula)
  | jump(Int)
  | jump_unless(Formula, Int)
  // Counts a pass of a loop that might never end. It has the `activity.subject` of its condition.
  | count_pass(Text)
  // Gives each different state its own number, as the origin of the tries that it's about to make.
  | start_try(Symbol)
  // Sets a copy of a variable that a try will change, for a rejected try to put back.
  | save(Symbol, Formula)
  // This has the origin and the cull's result. Where an origin has tries with a result of 1, they
  // share the chance of those with 0, which is what trying again and again would come to.
  | try_again(Symbol, Symbol)

// Returns how far the instruction jumps, if it can jump.
pub fn Instruction.distance(self) -> Int? {
  match self {
    :jump(distance) | :jump_unless(_, distance) => distance
    :set(_, _) | :choose(_, _) | :observe(_, _) | :count_pass(_) => none
    :start_try(_) | :save(_, _) | :try_again(_, _) => none
  }
}

// Whether every jump lands on an instruction of this code, or at its end.
pub spec fn jumps_stay_inside(code: [Instruction]) -> Bool {
  every at, instruction in code {
    instruction.distance() is not some(distance) or 0 <= at + distance <= code.size
  }
}

// A whole program's code, or that of one branch or loop in it.
pub type Block { internal readonly instructions: List<Instruction> }
  claim jumps_stay_inside(@instructions)

pub fn Block.new() -> Block { Block { instructions: [] } }

pub spec fn Block.observes(self) -> Bool {
  any instruction in @instructions { instruction is :observe(_, _) }
}

// The observations, and the counts of passes that stop a loop with no end.
pub spec fn checks_in(code: [Instruction]) -> [Instruction] {
  code.filter(instruction => instruction is :observe(_, _) | :count_pass(_))
}

// Returns the variables that the code sets, once each.
pub fn Block.targets(self) -> Set<Symbol> {
  Set.of(@instructions.filter_map(instruction => copy instruction.target()))
}

// Adds an instruction that doesn't jump.
pub fn Block.push(edit self, take instruction: Instruction) {
  require instruction is not :jump(_) | :jump_unless(_, _)

  @instructions.push(instruction)
}

pub fn Block.append(edit self, take other: Block) { @instructions.append(take other.instructions) }

pub fn Block.push_when(edit self, take condition: Formula, take body: Block) {
  @instructions.push(:jump_unless(condition, body.instructions.size + 1))
  @instructions.append(take body.instructions)
}

pub fn Block.push_when_else(
  edit self,
  take condition: Formula,
  take body: Block,
  take otherwise: Block,
) {
  @instructions.push(:jump_unless(condition, body.instructions.size + 2))
  @instructions.append(take body.instructions)
  @instructions.push(:jump(otherwise.instructions.size + 1))
  @instructions.append(take otherwise.instructions)
}

pub fn Block.push_loop(edit self, take condition: Formula, take body: Block) {
  size = body.instructions.size
  @instructions.push(:jump_unless(condition, size + 2))
  @instructions.append(take body.instructions)
  @instructions.push(:jump(-size - 1))
}

// Returns just the instructions that are kept. A jump to one that isn't goes to the next that is.
pub fn Block.only(self, is_kept: [Bool]) -> Block {
  require is_kept.size == @instructions.size
  claim if every at, instruction in @instructions {
    is_kept[at] or instruction is not :observe(_, _) | :count_pass(_)
  } {
    checks_in(result.instructions) == checks_in(@instructions)
  }

  var addresses: List<Address> = [0]
  for at, kept in is_kept {
    invariant every k in 0..at { addresses[k + 1] == addresses[k] + Int(is_kept[k]) }
    invariant every address in addresses { address <= addresses[at] }

    addresses.push(addresses[at] + Int(kept))
  }

  var instructions = List<Instruction>()
  for at, instruction in @instructions {
    invariant instructions.size == addresses[at]
    invariant every k, kept in instructions {
      kept.distance() is not some(distance) or 0 <= k + distance <= addresses[is_kept.size]
    }

    invariant if every k in 0..at {
      is_kept[k] or @instructions[k] is not :observe(_, _) | :count_pass(_)
    } {
      checks_in(instructions) == checks_in(@instructions[..at])
    }

    if not is_kept[at] { continue }
    instructions.push(match instruction {
      :jump(distance) => :jump(addresses[at + distance] - addresses[at])
      :jump_unless(condition, distance) =>
        :jump_unless(condition, addresses[at + distance] - addresses[at])
      :set(_, _) | :choose(_, _) | :observe(_, _) | :count_pass(_) => instruction
      :start_try(_) | :save(_, _) | :try_again(_, _) => instruction
    })
  }

  Block { instructions }
}

// Returns the variable that the instruction sets, if it sets one.
pub fn Instruction.target(self) -> read Symbol? {
  match self {
    :set(target, _) | :choose(target, _) | :start_try(target) | :save(target, _) => target
    :observe(_, _) | :jump(_) | :jump_unless(_, _) | :count_pass(_) | :try_again(_, _) => none
  }
}

pub spec fn Instruction.sets_slot(self, slot: Slot) -> Bool {
  @target() is some(target) and target.slot == slot
}

pub spec fn Instruction.reads_slot(self, slot: Slot) -> Bool {
  match self {
    :set(_, value) | :save(_, value) | :observe(_, value) | :jump_unless(value, _) =>
      value.reads(slot)
    :choose(_, choice) => any option in choice.options { option.reads(slot) }
    :try_again(origin, outcome) => origin.slot == slot or outcome.slot == slot
    :jump(_) | :count_pass(_) | :start_try(_) => false
  }
}

pub fn Instruction.reads(self) -> List<Symbol> {
  claim every slot: Slot {
    @reads_slot(slot) == any symbol in result { symbol.slot == slot }
  }

  match self {
    :set(_, value) | :save(_, value) | :observe(_, value) | :jump_unless(value, _) =>
      value.symbols()
    :choose(_, choice) => choice.symbols()
    :try_again(origin, outcome) => [origin, outcome]
    :jump(_) | :count_pass(_) | :start_try(_) => []
  }
}

fn Choice.symbols(self) -> List<Symbol> {
  claim every slot: Slot {
    (any option in @options { option.reads(slot) }) == any symbol in result { symbol.slot == slot }
  }

  var symbols = List<Symbol>()
  for option in @options { symbols.append(option.symbols()) }

  symbols
}

pub fn Instruction.slots_read(self) -> Set<Slot> {
  claim every slot: Slot { result.has(slot) == @reads_slot(slot) }

  Set.of(@reads().map(symbol => symbol.slot))
}

// Returns the number of ops in the formula that it works out, or 0 if it hasn't just one.
pub fn Instruction.formula_size(self) -> Size {
  match self {
    :set(_, value) | :save(_, value) | :observe(_, value) | :jump_unless(value, _) =>
      value.code.size
    :choose(_, _) | :jump(_) | :count_pass(_) | :start_try(_) | :try_again(_, _) => 0
  }
}
