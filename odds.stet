// The exact chance of every outcome of a program with random choices.
//
//     var cross = odds.Program()
//     egg = cross.choose_evenly("egg", [0, 1])
//     sperm = cross.choose_evenly("sperm", [0, 1])
//     copies = cross.define("copies", egg.plus(sperm))
//     for outcome in cross.run([copies]).outcomes { … }  // 1/4, 1/2 and 1/4

pub module

must only panic explicitly

import ./machine/bytecode { Choice, Instruction, jumps_stay_inside, subject }
import ./machine/failures
import ./machine/formula { Symbol, symbol_of }
import ./machine/fraction
import ./machine/machine
import ./machine/report
import ./machine/weights { factor_of_factor }

pub trait Operand = formula.Operand
pub type Formula = formula.Formula
pub type Variable = formula.Variable
pub type Limits = machine.Limits
pub type StateLimit = machine.StateLimit
pub type Odds = report.Odds
pub type Outcome = report.Outcome
pub type Fraction = fraction.Fraction
pub type Mistake = failures.Mistake
pub type Stopped = failures.Stopped
pub type Reason = failures.Reason

// Returns a constant as a Formula, to start a formula with or to put in a list of them.
pub fn number(value: Int) -> Formula { Operand.formula(value) }

// Each call adds a step at the end, and nothing is worked out until `run`. A variable's name is
// only for explanations, so several may have the same one.
pub type Program { names: List<Text>, code: List<Instruction> }
  claim jumps_stay_inside(@code)

pub fn Program.new() -> Program { Program { names: [], code: [] } }

// Makes a variable that starts with this value.
pub fn Program.define(edit self, name: Str, value: any Operand) -> Variable {
  variable = @declare(name)
  @set(variable, value)
  variable
}

pub fn Program.set(edit self, variable: Variable, value: any Operand) {
  @code.push(:set(symbol_of(variable), value.formula()))
}

// Makes a variable that takes one of several values. Each option is a value and its weight, and its
// chance is that weight's share of the total.
pub fn Program.choose(edit self, name: Str, options: [(any Operand, Int)]) -> Variable
    fails Mistake {
  if options.any(((_, weight)) => weight < 0) { fail :negative_weight(name) }
  var values = List<Formula>(), weights = List<Int>()
  for (value, weight) in options {
    invariant values.size == weights.size and every kept in weights { kept > 0 }

    if weight == 0 { continue }
    values.push(value.formula())
    weights.push(weight)
  }

  if values.is_empty() { fail :no_weight(name) }
  variable = @declare(name)
  choice = Choice { options: values, shares: lowest_shares(weights) }
  @code.push(:choose(symbol_of(variable), choice))
  variable
}

// Cancels the factor that all the weights have in common.
fn lowest_shares(weights: [Int]) -> List<u64> {
  proved require every weight in weights { weight > 0 }
  claim result.size == weights.size and every share in result { share > 0 }
  claim every i in 0..weights.size {
    every j in 0..weights.size { result[i] * weights[j] == result[j] * weights[i] }
  }

  var common = 0
  for at, weight in weights {
    invariant common >= 0 and every k in 0..at { common > 0 and weights[k] % common == 0 }

    smaller = common.gcd(weight)
    prove every k in 0..at { weights[k] % smaller == 0 } by {
      factor_of_factor(weights[k], common, smaller)
    }

    common = smaller
  }

  shares = weights.map(weight => u64(weight / common))
  prove every k, weight in weights { shares[k] * common == weight }
  shares
}

// Makes a variable that takes one of these values, each as likely as the others.
pub fn Program.choose_evenly(edit self, name: Str, values: [any Operand]) -> Variable
    fails Mistake {
  @choose(name, values.map(value => (value.formula(), 1)))
}

// Drops the states in which the condition doesn't hold, so that the odds are those given that it
// does. If none are left, the run's explanation has the label.
pub fn Program.observe(edit self, label: Str, condition: any Operand) {
  @code.push(:observe(label, condition.formula()))
}

// Adds steps for just the states in which the condition holds. `body` is called once, now, to add
// them to the block that it's given. A variable that it makes can only be read in that block.
pub fn Program.when<E>(edit self, condition: any Operand, body: fn(edit Program) fails E) fails E {
  steps = @block(body)
  @code.push(:jump_unless(condition.formula(), steps.size + 1))
  @code.append(steps)
}

// The same as `when`, with other steps for the states in which the condition doesn't hold.
pub fn Program.when_else<E>(
  edit self,
  condition: any Operand,
  body: fn(edit Program) fails E,
  otherwise: fn(edit Program) fails E,
) fails E {
  steps = @block(body)
  other_steps = @block(otherwise)
  @code.push(:jump_unless(condition.formula(), steps.size + 2))
  @code.append(steps)
  @code.push(:jump(other_steps.size + 1))
  @code.append(other_steps)
}

// Adds steps that run this many times. Each pass makes its choices afresh.
pub fn Program.repeat<E>(edit self, times: Size, body: fn(edit Program) fails E) fails E {
  var steps = @block(body)
  left = @define("passes left", times)
  steps.push(:set(symbol_of(left), left.minus(1)))
  @add_loop(left, steps)
}

// Adds steps that each state runs for as long as the condition holds in it. There are only odds if
// every state leaves the loop in the end, so a condition on chance alone also needs a count.
pub fn Program.repeat_while<E>(edit self, condition: any Operand, body: fn(edit Program) fails E)
    fails E {
  var steps = @block(body)
  steps.insert(0, :count_pass(subject(condition.formula())))
  @add_loop(condition.formula(), steps)
}

// Follows every branch, and returns the chance of each set of values that the `reported` variables
// can end with. The program is left as it was, so it can be extended or run again.
pub fn Program.run(self, reported: [Variable], limits: Limits = Limits {}) -> Odds
    fails Mistake | Stopped {
  spec observes = any instruction in @code { instruction is :observe(_, _) }

  // With no observations, the weights add up to exactly one before they're divided by anything.
  claim if succeeds and not observes { result.evidence.is_ratio(1, 1) }
  claim if fails Stopped(stopped) { observes or stopped.reason is not :impossible }
  claim if succeeds { result.peak_states <= limits.max_states }

  for variable in reported { @check_own(symbol_of(variable)) }
  for at, instruction in @code {
    invariant every earlier in @code[..at] { earlier.reads_below(@names.size) }

    for symbol in instruction.reads() { @check_own(symbol) }
    if instruction.target() is some(target) { @check_own(target) }
  }

  machine.run(@code, reported.map(variable => symbol_of(variable).slot), @names, limits)
}

fn Program.check_own(self, symbol: Symbol) fails Mistake {
  claim if succeeds { symbol.slot < @names.size }

  if @names.get(symbol.slot) != symbol.name { fail :foreign_variable(symbol.name) }
}

// Returns the code that `body` writes. That's kept apart, so that a failure can't leave half a
// block.
fn Program.block<E>(edit self, body: fn(edit Program) fails E) -> List<Instruction> fails E {
  claim if succeeds { jumps_stay_inside(result) }

  var inner = Program { names: @names.take(), code: [] }
  body(edit inner) catch e {
    @names = inner.names
    fail e
  }

  @names = inner.names
  inner.code
}

fn Program.add_loop(edit self, take condition: Formula, take steps: List<Instruction>) {
  proved require jumps_stay_inside(steps)

  size = steps.size
  @code.push(:jump_unless(condition, size + 2))
  @code.append(steps)
  @code.push(:jump(-size - 1))
}

fn Program.declare(edit self, name: Str) -> Variable {
  @names.push(name)
  formula.variable(Symbol { slot: @names.size - 1, name })
}
