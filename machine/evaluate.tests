import ./formula { Symbol, variable }
import ./history { History }

fn x() -> Formula { variable(Symbol { slot: 0, name: "x", history: History() }) }

// Returns the formula's value for each of these values of x.
fn over(xs: [Int], formula: Formula) -> List<Int> {
  var states = States.start(), values = List<Int>()
  states.fork(List.filled(xs.size, u64(1)), 0, xs)
  evaluate(formula, states, edit values)
  values
}

test "arithmetic is exact, and division rounds down" {
  expect over([-3, 0, 4], x().times(x()).minus(x().plus(1))) == [11, -1, 11]
  expect over([-3, 0, 3], x().divided_by(2)) == [-2, 0, 1]
  expect over([-3, 0, 3], x().modulo(2)) == [1, 0, 1]
  expect over([-3, 0, 3], x().modulo(-2)) == [-1, 0, -1]
  expect over([Int.min_value()], x().modulo(-1)) == [0]
}

test "comparisons and logic give 1 or 0" {
  xs = [-5, 0, 5]
  expect over(xs, x().equals(0)) == [0, 1, 0] and over(xs, x().differs_from(0)) == [1, 0, 1]
  expect over(xs, x().less_than(0)) == [1, 0, 0] and over(xs, x().at_most(0)) == [1, 1, 0]
  expect over(xs, x().more_than(0)) == [0, 0, 1] and over(xs, x().at_least(0)) == [0, 1, 1]
  expect over(xs, x().is_false()) == [0, 1, 0]
  expect over(xs, x().and_also(x().plus(5))) == [0, 0, 1]
  expect over(xs, x().plus(5).or_else(x().plus(5))) == [0, 1, 1]
  expect over(xs, x().or_else(7)) == [1, 1, 1]
}

test "a value that doesn't fit, or doesn't exist, is a fault" {
  expect over([0, Int.max_value()], x().plus(1)) fails :value_overflow
  expect over([0, Int.min_value()], x().minus(1)) fails :value_overflow
  expect over([1 << 32], x().times(x())) fails :value_overflow
  expect over([Int.min_value()], x().divided_by(-1)) fails :value_overflow
  expect over([1, 0], x().divided_by(x())) fails :division_by_zero
  expect over([1, 0], x().modulo(x())) fails :division_by_zero
}

test "only the side of a conditional that's taken can be a fault" {
  ratio = x().plus(12).divided_by(x())
  expect over([0, 4], x().then_else(ratio, -1)) == [-1, 4]
  expect over([0, 4], x().is_false().or_else(ratio)) == [1, 1]
  expect over([0, 4], x().then_else(x().then_else(1, ratio), x().then_else(ratio, 2))) == [2, 1]
  expect over([0, 4], x().then_else(-1, ratio)) fails :division_by_zero
  expect over([0, 4], x().then_else(1, 2).plus(ratio)) fails :division_by_zero
}

test "every state gets its own value, whether or not the states fill the lanes" {
  xs = List.filled_by(each(255, 256, 257, 1000), i => i)
  expect over(xs, x().modulo(3).then_else(x().divided_by(x().modulo(3)), -1))
    == xs.map(n => if n % 3 == 0 { -1 } else { n / (n % 3) })
}
