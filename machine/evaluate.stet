// Works out a formula in every state of a set.
//
// Each op runs on many states at once, one in each lane, so it's decoded once for them all
// and its loop is a tight one. Values on the stack never become part of a state.

must only panic explicitly

import ./failures { Reason }
import ./formula { Formula, Op, Operator, formulas_run_cleanly, runs_cleanly, shape_at }
import ./states { Slot, States }

// This many keeps a stack of ordinary depth in the fastest cache.
const max_lanes = 256

// Both sides of a conditional run in every lane. This is a side that's running now, with the place
// on the stack where its condition's lanes start.
data Side { condition_at: Int, is_taken_if: Bool }

// Adds the formula's value in each state to `values`.
internal fn evaluate(formula: Formula, states: States, edit values: List<Int>) fails Reason {
  proved require can_evaluate(formula, states)
  claim if succeeds { values.size == old values.size + states.size() }

  // Only a fault in some state's arithmetic can stop it.
  claim if fails reason { reason is :value_overflow | :division_by_zero }

  proof formulas_run_cleanly(formula)
  count = states.count()
  depth = greatest_depth(formula.code)
  var stack = List.filled(depth * min(count, max_lanes), 0)
  values.reserve(count)
  for first in 0..count by max_lanes {
    invariant values.size == old values.size + min(first, count)

    lanes = min(count - first, max_lanes)

    evaluate_lanes(formula.code, states, first, lanes, edit stack)
    values.extend(stack[..lanes])
  }
}

// Whether the states have every variable that the formula reads.
pub spec fn can_evaluate(formula: Formula, states: States) -> Bool {
  every slot: Slot { not formula.reads(slot) or states.has(slot) }
}

fn greatest_depth(code: [Op]) -> Size {
  proved require runs_cleanly(code)
  claim result <= code.size and every at in 0..=code.size { shape_at(code, at).depth <= result }

  var depth = 0, greatest = 0
  for at, op in code {
    invariant depth == shape_at(code, at).depth and 0 <= depth <= greatest <= at

    depth += match op {
      :constant(_) | :load(_) => 1
      :when_true | :when_false => 0
      :apply(_) => -1
      :select => -2
    }

    greatest = max(greatest, depth)
  }

  greatest
}

simd fn evaluate_lanes(code: [Op], states: States, first: Size, lanes: Size, edit stack: [Int]) {
  proved require runs_cleanly(code), lanes > 0, first + lanes <= states.size()
  proved require every op in code { op is not :load(symbol) or states.has(symbol.slot) }
  proved require every at in 0..=code.size { shape_at(code, at).depth * lanes <= stack.size }
  claim if fails reason { reason is :value_overflow | :division_by_zero }

  var top = 0, sides = List<Side>()
  for at, op in code {
    spec shape = shape_at(code, at)

    invariant shape.depth >= 0
      and top == shape.depth * lanes
      and sides.size == shape.conditions.size
    invariant every k, side in sides { side.condition_at == (shape.conditions[k] - 1) * lanes }

    prove shape.after(op) == shape_at(code, at + 1)
    match op {
      :constant(value) => {
        stack[top..top + lanes].fill(value)
        top += lanes
      }
      :load(symbol) => {
        states.load(symbol.slot, first, edit stack[top..top + lanes])
        top += lanes
      }
      :apply(operator) => {
        prove every k, side in sides { 0 <= side.condition_at <= top - 3 * lanes } by {
          prove 1 <= shape.conditions[k] <= shape.depth - 2
        }

        top -= lanes
        stack[..top + lanes].edit_split(top - lanes, (edit below, edit pair) => {
          apply(operator, edit pair[..lanes], pair[lanes..], lane => is_taken(sides, below, lane))
        })
      }
      :when_true => sides.push(Side { condition_at: top - lanes, is_taken_if: true })
      :when_false => sides[sides.size - 1].is_taken_if = false
      :select => {
        sides.pop()
        top -= 2 * lanes
        edit three = stack[top - lanes..top + 2 * lanes]
        select(edit three[..lanes], three[lanes..2 * lanes], three[2 * lanes..])
      }
    }
  }
}

fn is_taken(sides: [Side], stack: [Int], lane: Int) -> Bool {
  proved require every side in sides { 0 <= side.condition_at + lane < stack.size }

  sides.all(side => (stack[side.condition_at + lane] != 0) == side.is_taken_if)
}

inline fn select(edit conditions: [Int], yes: [Int], no: [Int]) {
  require yes.size == conditions.size, no.size == conditions.size

  for lane in 0..conditions.size {
    conditions[lane] = if conditions[lane] != 0 { yes[lane] } else { no[lane] }
  }
}

// Leaves the results in `left`. A lane that has no result only stops the run if it `matters`.
inline fn apply(operator: Operator, edit left: [Int], right: [Int], matters: fn(Int) -> Bool) {
  match operator {
    :add => each_lane(edit left, right, matters, (a, b) => a.checked_add(b))
    :subtract => each_lane(edit left, right, matters, (a, b) => a.checked_sub(b))
    :multiply => each_lane(edit left, right, matters, (a, b) => a.checked_mul(b))
    :divide => each_lane(edit left, right, matters, divide)
    :modulo => each_lane(edit left, right, matters, modulo)
    :equal => each_lane(edit left, right, matters, (a, b) => Int(a == b))
    :unequal => each_lane(edit left, right, matters, (a, b) => Int(a != b))
    :less => each_lane(edit left, right, matters, (a, b) => Int(a < b))
    :at_most => each_lane(edit left, right, matters, (a, b) => Int(a <= b))
  }
}

inline fn each_lane(
  edit left: [Int],
  right: [Int],
  matters: fn(Int) -> Bool,
  operation: fn(Int, Int) -> Int?,
) {
  require left.size == right.size

  for lane in 0..left.size {
    if operation(left[lane], right[lane]) is some(value) {
      left[lane] = value
    } else if matters(lane) {
      // Nothing overflows when its right side is zero.
      fail if right[lane] == 0 { Reason.division_by_zero } else { Reason.value_overflow }
    }
  }
}

fn divide(a: Int, b: Int) -> Int? {
  if b == 0 or (a == Int.min_value() and b == -1) { none } else { a.floor_div(b) }
}

fn modulo(a: Int, b: Int) -> Int? {
  if b == 0 { none } else { a.floor_mod(b) }
}
