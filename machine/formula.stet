// Formulas over a program's variables, which are built by calls and kept as code for a stack.
//
// Every value is an Int. A comparison gives 1 or 0, and a condition holds if it isn't 0.

must only panic explicitly

part proofs/formula

import ./history { History }
import ./states { Slot }

// A variable, as the code refers to it. `history` is its program's, when it was made.
pub data Symbol { slot: Slot, name: Text, history: History }

pub type Operator = add | subtract | multiply | divide | modulo | equal | unequal | less | at_most

// A conditional is written as: condition, `when_true`, value, `when_false`, value, `select`.
pub type Op = constant(Int) | load(Symbol) | apply(Operator) | when_true | when_false | select

pub type Formula { internal readonly code: List<Op> }
  claim pushes_one_value(@code)

// A formula that's just one variable, so it can also be set.
pub type Variable = Formula where it.symbol() is not none

// What a call accepts as a value: an Int, a Variable or any other Formula.
pub trait Operand { formula(self) -> Formula }

pub Int is Operand {
  fn formula(self) -> Formula { Formula.of(:constant(self)) }
}

pub Formula is Operand {
  fn formula(self) -> Formula { self }
}

pub fn variable(take symbol: Symbol) -> Variable { Formula.of(:load(symbol)) }

fn Formula.of(take op: Op) -> Formula {
  proved require op is :constant(_) | :load(_)
  claim result.code == [op]

  Formula { code: [op] }
}

fn Formula.symbol(self) -> read Symbol? {
  if @code is [:load(symbol)] { symbol } else { none }
}

pub fn symbol_of(variable: Variable) -> Symbol { variable.symbol() else never }

internal spec fn Formula.reads(self, slot: Slot) -> Bool {
  any op in @code { op is :load(symbol) and symbol.slot == slot }
}

internal fn Formula.symbols(self) -> List<Symbol> {
  claim every slot: Slot {
    @reads(slot) == any symbol in result { symbol.slot == slot }
  }

  @code.filter_map(op => if op is :load(symbol) { copy symbol } else { none })
}

pub fn Formula.plus(self, other: any Operand) -> Formula { @apply(:add, other) }

pub fn Formula.minus(self, other: any Operand) -> Formula { @apply(:subtract, other) }

pub fn Formula.times(self, other: any Operand) -> Formula { @apply(:multiply, other) }

// Rounds down, so -1 divided by 2 is -1.
pub fn Formula.divided_by(self, other: any Operand) -> Formula { @apply(:divide, other) }

// What `divided_by` leaves over, which has the divisor's sign.
pub fn Formula.modulo(self, other: any Operand) -> Formula { @apply(:modulo, other) }

pub fn Formula.equals(self, other: any Operand) -> Formula { @apply(:equal, other) }

pub fn Formula.differs_from(self, other: any Operand) -> Formula { @apply(:unequal, other) }

pub fn Formula.less_than(self, other: any Operand) -> Formula { @apply(:less, other) }

pub fn Formula.at_most(self, other: any Operand) -> Formula { @apply(:at_most, other) }

pub fn Formula.more_than(self, other: any Operand) -> Formula { @at_most(other).is_false() }

pub fn Formula.at_least(self, other: any Operand) -> Formula { @less_than(other).is_false() }

pub fn Formula.is_false(self) -> Formula { @equals(0) }

pub fn Formula.and_also(self, other: any Operand) -> Formula {
  @then_else(other.formula().differs_from(0), 0)
}

pub fn Formula.or_else(self, other: any Operand) -> Formula {
  @then_else(1, other.formula().differs_from(0))
}

// Gives `yes` where this holds, and `no` elsewhere. The side that isn't taken can't end the run by
// overflowing or dividing by zero, and the same goes for `and_also` and `or_else`.
pub fn Formula.then_else(self, yes: any Operand, no: any Operand) -> Formula {
  (first, second) = (yes.formula(), no.formula())
  proof conditional_pushes_one(@code, first.code, second.code)
  var code = copy @code
  code.push(:when_true)
  code.append(first.code)
  code.push(:when_false)
  code.append(second.code)
  code.push(:select)
  Formula { code }
}

fn Formula.apply(self, operator: Operator, other: any Operand) -> Formula {
  right = other.formula()
  proof operator_pushes_one(@code, right.code, operator)
  var code = copy @code
  code.append(right.code)
  code.push(:apply(operator))
  Formula { code }
}
