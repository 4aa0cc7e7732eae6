// The exact chance of every outcome of a program with random choices.
//
//     var cross = odds.Program()
//     egg = cross.choose_evenly("egg", [0, 1])
//     sperm = cross.choose_evenly("sperm", [0, 1])
//     copies = cross.define("copies", egg.plus(sperm))
//     for outcome in cross.run([copies]).outcomes { … }  // 1/4, 1/2 and 1/4

pub module

must only panic explicitly

import ./machine/activity { subject }
import ./machine/bytecode { Block, Choice }
import ./machine/failures
import ./machine/formula { Symbol, symbol_of }
import ./machine/fraction
import ./machine/history { Call, History }
import ./machine/machine
import ./machine/percentage
import ./machine/report

pub trait Operand = formula.Operand
pub type Formula = formula.Formula
pub type Variable = formula.Variable
pub type Limits = machine.Limits
pub type StateLimit = machine.StateLimit
pub type Odds = report.Odds
pub type Outcome = report.Outcome
pub type Fraction = fraction.Fraction
pub type RoundedOutcome = report.RoundedOutcome
pub type Percentage = percentage.Percentage
pub type Places = percentage.Places
pub type Mistake = failures.Mistake
pub type Stopped = failures.Stopped
pub type Reason = failures.Reason

// Returns a constant as a Formula, to start a formula with or to put in a list of them.
pub fn number(value: Int) -> Formula { Operand.formula(value) }

// Each call adds a step at the end, and nothing is worked out until `run`. A variable's name is
// only for explanations, so several may have the same one.
pub type Program {
  symbols: List<Symbol>,
  code: Block,
  history: History,
  // A branch, a loop's body or a try has only its own steps, so its odds would leave out the
  // others.
  is_block: Bool = false,
}

pub fn Program.new() -> Program { Program { symbols: [], code: Block(), history: History() } }

// Makes a variable that starts with this value.
pub fn Program.define(edit self, name: Str, value: any Operand) -> Variable {
  @history.note(:define, [value.formula()], name)
  variable = @declare(name)
  @set(variable, value)
  variable
}

pub fn Program.set(edit self, variable: Variable, value: any Operand) {
  @history.note(:set, [variable, value.formula()])
  @code.push(:set(symbol_of(variable), value.formula()))
}

// Makes a variable that takes one of several values. Each option is a value and its weight, and its
// chance is that weight's share of the total.
pub fn Program.choose(edit self, name: Str, options: [(any Operand, Int)]) -> Variable
    fails Mistake {
  choice = Choice(name, options.map(((value, weight)) => (value.formula(), weight)))
  @history.note_choice(name, choice)
  variable = @declare(name)
  @code.push(:choose(symbol_of(variable), choice))
  variable
}

// Makes a variable that takes one of these values, each as likely as the others.
pub fn Program.choose_evenly(edit self, name: Str, values: [any Operand]) -> Variable
    fails Mistake {
  @choose(name, values.map(value => (value.formula(), 1)))
}

// Drops the states in which the condition doesn't hold, so that the odds are those given that it
// does. If none are left, the run's explanation has the label.
pub fn Program.observe(edit self, label: Str, condition: any Operand) {
  @history.note(:observe, [condition.formula()], label)
  @code.push(:observe(label, condition.formula()))
}

// Adds steps for just the states in which the condition holds. `body` is called once, now, to add
// them to the block that it's given. A variable that it makes can only be read in that block, until
// it's set again.
pub fn Program.when<E>(edit self, condition: any Operand, body: fn(edit Program) fails E) fails E {
  steps = @block(:when, condition.formula(), body)
  @code.push_when(condition.formula(), steps)
}

// The same as `when`, with other steps for the states in which the condition doesn't hold.
pub fn Program.when_else<E>(
  edit self,
  condition: any Operand,
  body: fn(edit Program) fails E,
  otherwise: fn(edit Program) fails E,
) fails E {
  steps = @block(:when_else, condition.formula(), body)
  other_steps = @block(:otherwise, condition.formula(), otherwise)
  @code.push_when_else(condition.formula(), steps, other_steps)
}

// Adds steps that run this many times. Each pass makes its choices afresh.
pub fn Program.repeat<E>(edit self, times: Size, body: fn(edit Program) fails E) fails E {
  var steps = @block(:repeat, number(times), body)
  left = @define("passes left", times)
  steps.push(:set(symbol_of(left), left.minus(1)))
  @code.push_loop(left, steps)
}

// Adds steps that each state runs for as long as the condition holds in it. There are only odds if
// every state leaves the loop in the end, so a condition on chance alone also needs a count.
pub fn Program.repeat_while<E>(edit self, condition: any Operand, body: fn(edit Program) fails E)
    fails E {
  var steps = Block()
  steps.push(:count_pass(subject(condition.formula())))
  steps.append(@block(:repeat_while, condition.formula(), body))
  @code.push_loop(condition.formula(), steps)
}

// Adds a try that each state makes afresh until it's kept, and returns a variable that's then 1. If
// no try could be kept in a state, that's 0, and nothing else changes. `body` adds the steps of one
// try, which can't include an observation, and returns the condition for keeping it.
pub fn Program.cull<Condition: Operand, E>(
  edit self,
  name: Str,
  body: fn(edit Program) -> Condition fails E,
) -> Variable fails E {
  earlier_count = @symbols.size
  var condition = number(0)
  steps = @block(:cull, number(0), (edit inner) => { condition = body(edit inner).formula() })
  @history.note(:cull, [condition])
  is_kept = @define(name, 0)
  origin = symbol_of(@declare(name))

  // The try runs just once, and a rejected one puts back the values that it started from.
  var code = Block(), keep = Block(), reject = Block()
  code.push(:start_try(origin))
  for target in steps.targets() {
    if target.slot >= earlier_count { continue }
    saved = @declare(target.name)
    code.push(:save(symbol_of(saved), formula.variable(target)))
    reject.push(:set(target, saved))
  }

  keep.push(:set(symbol_of(is_kept), number(1)))
  code.append(steps)
  code.push_when_else(condition, keep, reject)
  code.push(:try_again(origin, symbol_of(is_kept)))

  // Every state takes this branch. It's there so that the try's variables, and what has a bearing,
  // are judged as if a try could be kept or none could.
  @code.push_when(number(1), code)
  is_kept
}

// Follows every branch, and returns the chance of each set of values that the `reported` variables
// can end with. The program is left as it was, so it can be extended or run again.
pub fn Program.run(self, reported: [Variable], limits: Limits = Limits {}) -> Odds
    fails Mistake | Stopped {
  // With no observations, the weights add up to exactly one before they're divided by anything.
  claim if succeeds and not @code.observes() { result.evidence.is_ratio(1, 1) }
  claim if fails Stopped(stopped) { @code.observes() or stopped.reason is not :impossible }
  claim if succeeds { result.peak_states <= limits.max_states }

  if @is_block { fail Mistake.run_inside_block }
  machine.run(@code, reported.map(variable => symbol_of(variable)), @symbols, limits)
}

// Returns the code that `body` writes. That's kept apart, so that a failure can't leave half a
// block.
fn Program.block<E>(
  edit self,
  call: Call,
  argument: Formula,
  body: fn(edit Program) fails E,
) -> Block fails E {
  var inner = Program { symbols: @symbols.take(), code: Block(), history: @history, is_block: true }
  inner.history.note(call, [argument])
  body(edit inner) catch e {
    @symbols = inner.symbols
    fail e
  }

  @symbols = inner.symbols
  @history = inner.history
  @history.note(:end, [])
  inner.code
}

fn Program.declare(edit self, name: Str) -> Variable {
  symbol = Symbol { slot: @symbols.size, name, history: @history }
  @symbols.push(symbol)
  formula.variable(symbol)
}
