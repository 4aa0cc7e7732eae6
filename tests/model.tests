// A plain version of the machine, which writes out every path through a tree of steps. It has no
// bytecode, and never clears a variable, merges two paths or reduces a fraction.

import big { Nat }

pub const variable_count = 4

pub type Sign =
  | plus
  | minus
  | times
  | divided_by
  | modulo
  | equals
  | differs_from
  | less_than
  | at_most
  | more_than
  | at_least
  | and_also
  | or_else

pub type Term = number(Int) | variable(Size) | pair(Sign, Term, Term) | then_else(Term, Term, Term)

// Every variable starts as 0. A `repeat_while` also ends after its number of passes. A `cull` has
// the variable that's set to its result, its try and its condition.
pub type Step =
  | set(Size, Term)
  | choose(Size, List<(Term, Int)>)
  | observe(Term)
  | when_else(Term, List<Step>, List<Step>)
  | repeat(Size, List<Step>)
  | repeat_while(Term, Size, List<Step>)
  | cull(Size, List<Step>, Term)

pub data Ratio { top: Nat, bottom: Nat }
pub data Trail { values: List<Int>, chance: Ratio }
pub type Fault = overflow | division_by_zero

pub fn ratio(top: u64, bottom: u64) -> Ratio {
  Ratio { top: Nat.from_u64(top), bottom: Nat.from_u64(bottom) }
}

pub fn Ratio.times(self, other: Ratio) -> Ratio {
  Ratio { top: @top.mul(other.top), bottom: @bottom.mul(other.bottom) }
}

pub fn Ratio.plus(self, other: Ratio) -> Ratio {
  if @bottom == other.bottom { return Ratio { top: @top.add(other.top), bottom: @bottom } }
  Ratio {
    top: @top.mul(other.bottom).add(other.top.mul(@bottom)),
    bottom: @bottom.mul(other.bottom),
  }
}

pub fn Ratio.equals(self, other: Ratio) -> Bool { @top.mul(other.bottom) == other.top.mul(@bottom) }

// Returns every path that agrees with the observations.
pub fn all_trails(steps: [Step]) -> List<Trail> fails Fault {
  follow_all(steps, Trail { values: List.filled(variable_count, 0), chance: ratio(1, 1) })
}

fn follow_all(steps: [Step], trail: Trail) -> List<Trail> fails Fault {
  var trails: List<Trail> = [trail]
  for step in steps { trails = trails.flat_map(each => follow(step, each)) }
  trails
}

fn follow(step: Step, trail: Trail) -> List<Trail> fails Fault {
  match step {
    :set(target, term) => [changed(trail, target, term, ratio(1, 1))]
    :choose(target, options) => {
      total = options.sum(option => u64(option.1))
      options
        .filter(option => option.1 > 0)
        .map(((term, weight)) => changed(trail, target, term, ratio(u64(weight), total)))
    }
    :observe(term) => if value(term, trail.values) != 0 { [trail] } else { [] }
    :when_else(term, yes, no) =>
      follow_all(if value(term, trail.values) != 0 { yes } else { no }, trail)
    :repeat(passes, body) => follow_all(body.repeat(passes), trail)
    :repeat_while(term, passes, body) => {
      if passes == 0 or value(term, trail.values) == 0 { return [trail] }
      follow_all(body + [Step.repeat_while(term, passes - 1, body)], trail)
    }
    :cull(target, body, term) => {
      tries = follow_all(body, Trail { values: trail.values, chance: ratio(1, 1) })
      kept = tries.filter(each => value(term, each.values) != 0)
      if kept.is_empty() { return [changed(trail, target, :number(0), ratio(1, 1))] }
      var total = ratio(0, 1)
      for each in kept { total = total.plus(each.chance) }
      gain = trail.chance.times(Ratio { top: total.bottom, bottom: total.top })
      kept.map(each => changed(each, target, :number(1), gain))
    }
  }
}

fn changed(trail: Trail, target: Size, term: Term, chance: Ratio) -> Trail fails Fault {
  var values = trail.values
  values[target] = value(term, trail.values)
  Trail { values, chance: trail.chance.times(chance) }
}

pub fn value(term: Term, values: [Int]) -> Int fails Fault {
  match term {
    :number(n) => n
    :variable(index) => values[index]
    :then_else(condition, yes, no) =>
      value(if value(condition, values) != 0 { yes } else { no }, values)
    :pair(sign, left, right) => {
      a = value(left, values)
      if sign == :and_also and a == 0 { return 0 }
      if sign == :or_else and a != 0 { return 1 }
      Int.of(exactly(sign, a, value(right, values))) else fail :overflow
    }
  }
}

fn exactly(sign: Sign, a: i128, b: i128) -> i128 fails Fault {
  if b == 0 and sign is :divided_by | :modulo { fail :division_by_zero }
  match sign {
    :plus => a + b
    :minus => a - b
    :times => a * b
    :divided_by => a.floor_div(b)
    :modulo => a - b * a.floor_div(b)
    :equals => Int(a == b)
    :differs_from => Int(a != b)
    :less_than => Int(a < b)
    :at_most => Int(a <= b)
    :more_than => Int(a > b)
    :at_least => Int(a >= b)
    :and_also | :or_else => Int(b != 0)
  }
}
