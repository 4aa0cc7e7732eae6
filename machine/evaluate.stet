// Works out a formula in every state of a set.
//
// Each op runs on a batch of states at once, one in each lane, so it's decoded once for the batch
// and its loop is a tight one. Values on the stack never become part of a state.

import ./failures { Reason }
import ./formula { Formula, Op, Operator }
import ./states { States }

// This many keeps a stack of ordinary depth in the fastest cache.
const batch_size = 256

// Both sides of a conditional run in every lane. This is a side that's running now, with the place
// on the stack where its condition's lanes start.
data Side { condition_at: Int, is_taken_if: Bool }

// Adds the formula's value in each state to `values`.
pub fn evaluate(formula: Formula, states: States, edit values: List<Int>) fails Reason {
  count = states.count()
  var stack = List.filled(greatest_depth(formula.code) * min(count, batch_size), 0)
  values.reserve(count)
  for first in 0..count by batch_size {
    lanes = min(count - first, batch_size)
    run_batch(formula.code, states, first, lanes, edit stack)
    values.extend(stack[..lanes])
  }
}

fn greatest_depth(code: [Op]) -> Int {
  var depth = 0, greatest = 0
  for op in code {
    depth += match op {
      :constant(_) | :load(_) => 1
      :when_true | :when_false => 0
      :apply(_) => -1
      :select => -2
    }

    greatest = max(greatest, depth)
  }

  greatest
}

simd fn run_batch(code: [Op], states: States, first: Size, lanes: Size, edit stack: [Int]) {
  var top = 0, sides = List<Side>()
  for op in code {
    match op {
      :constant(value) => {
        stack[top..top + lanes].fill(value)
        top += lanes
      }
      :load(symbol) => {
        states.load(symbol.slot, first, edit stack[top..top + lanes])
        top += lanes
      }
      :apply(operator) => {
        top -= lanes
        stack[..top + lanes].edit_split(top - lanes, (edit below, edit pair) => {
          apply(operator, edit pair[..lanes], pair[lanes..], lane => is_taken(sides, below, lane))
        })
      }
      :when_true => sides.push(Side { condition_at: top - lanes, is_taken_if: true })
      :when_false => sides[sides.size - 1].is_taken_if = false
      :select => {
        sides.pop()
        top -= 2 * lanes
        edit three = stack[top - lanes..top + 2 * lanes]
        select(edit three[..lanes], three[lanes..2 * lanes], three[2 * lanes..])
      }
    }
  }
}

fn is_taken(sides: [Side], stack: [Int], lane: Int) -> Bool {
  sides.all(side => (stack[side.condition_at + lane] != 0) == side.is_taken_if)
}

inline fn select(edit conditions: [Int], yes: [Int], no: [Int]) {
  require yes.size == conditions.size, no.size == conditions.size

  for lane in 0..conditions.size {
    conditions[lane] = if conditions[lane] != 0 { yes[lane] } else { no[lane] }
  }
}

// Leaves the results in `left`. A lane that has no result only stops the run if it `matters`.
inline fn apply(operator: Operator, edit left: [Int], right: [Int], matters: fn(Int) -> Bool) {
  match operator {
    :add => each_lane(edit left, right, matters, (a, b) => a.checked_add(b))
    :subtract => each_lane(edit left, right, matters, (a, b) => a.checked_sub(b))
    :multiply => each_lane(edit left, right, matters, (a, b) => a.checked_mul(b))
    :divide => each_lane(edit left, right, matters, divide)
    :modulo => each_lane(edit left, right, matters, modulo)
    :equal => each_lane(edit left, right, matters, (a, b) => Int(a == b))
    :unequal => each_lane(edit left, right, matters, (a, b) => Int(a != b))
    :less => each_lane(edit left, right, matters, (a, b) => Int(a < b))
    :at_most => each_lane(edit left, right, matters, (a, b) => Int(a <= b))
  }
}

inline fn each_lane(
  edit left: [Int],
  right: [Int],
  matters: fn(Int) -> Bool,
  operation: fn(Int, Int) -> Int?,
) {
  require left.size == right.size

  for lane in 0..left.size {
    if operation(left[lane], right[lane]) is some(value) {
      left[lane] = value
    } else if matters(lane) {
      // Nothing overflows when its right side is zero.
      fail if right[lane] == 0 { Reason.division_by_zero } else { Reason.value_overflow }
    }
  }
}

fn divide(a: Int, b: Int) -> Int? {
  if b == 0 or (a == Int.min_value() and b == -1) { none } else { a.floor_div(b) }
}

fn modulo(a: Int, b: Int) -> Int? {
  if b == 0 { none } else { a.floor_mod(b) }
}
