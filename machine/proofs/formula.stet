part of formula

// How many values are on the stack, and how many there were as each open conditional began.
internal spec data Shape { depth: Int = 0, conditions: List<Int> = [] }

// Whether the conditions are all on the stack, under this many other values.
internal spec fn Shape.has_on_top(self, count: Int) -> Bool {
  count <= @depth and every depth in @conditions { 1 <= depth <= @depth - count }
}

// The shape after an op, or none if the op would need something that isn't there.
internal spec fn Shape.after(self, op: Op) -> Shape? {
  match op {
    :constant(_) | :load(_) => Shape { ..self, depth: @depth + 1 }
    :apply(_) => if @has_on_top(2) { Shape { ..self, depth: @depth - 1 } } else { none }
    :when_true => if @depth > 0 {
      Shape { ..self, conditions: @conditions + [@depth] }
    } else {
      none
    }
    :when_false => if @conditions.size > 0 { self } else { none }
    :select => if @depth >= 3 and @conditions.size > 0 {
      Shape { depth: @depth - 2, conditions: @conditions[..@conditions.size - 1] }
    } else {
      none
    }
  }
}

internal spec fn Shape.after_all(self, code: [Op]) -> Shape? {
  last = code.last() else return self
  before = @after_all(code[..code.size - 1]) else return none
  before.after(last)
}

internal spec fn pushes_one_value(code: [Op]) -> Bool {
  opaque

  every start: Shape {
    not start.has_on_top(0) or start.after_all(code) == Shape { ..start, depth: start.depth + 1 }
  }
}

proof fn shapes_join(start: Shape, first: [Op], middle: Shape, second: [Op]) {
  require start.after_all(first) == middle
  decreases second.size
  claim start.after_all(first + second) == middle.after_all(second)

  if second.size > 0 { shapes_join(start, first, middle, second[..second.size - 1]) }
}

proof fn operator_pushes_one(left: [Op], right: [Op], operator: Operator) {
  require pushes_one_value(left), pushes_one_value(right)

  spec code = left + right + [Op.apply(operator)]
  claim pushes_one_value(code)

  prove every start: Shape {
    if start.has_on_top(0) {
      start.after_all(code) == Shape { ..start, depth: start.depth + 1 }
    }
  } by {
    one = Shape { ..start, depth: start.depth + 1 }
    shapes_join(start, left, one, right)
  }
}

proof fn conditional_pushes_one(condition: [Op], yes: [Op], no: [Op]) {
  require pushes_one_value(condition), pushes_one_value(yes), pushes_one_value(no)

  spec opening = condition + [Op.when_true]
  spec half = opening + yes + [Op.when_false]
  spec code = half + no + [Op.select]
  claim pushes_one_value(code)

  prove every start: Shape {
    if start.has_on_top(0) {
      start.after_all(code) == Shape { ..start, depth: start.depth + 1 }
    }
  } by {
    one = Shape { depth: start.depth + 1, conditions: start.conditions + [start.depth + 1] }
    two = Shape { ..one, depth: start.depth + 2 }
    shapes_join(start, opening, one, yes)
    shapes_join(start, half, two, no)
  }
}

// The shape before the op at this position, from an empty stack.
internal spec fn shape_at(code: [Op], at: Int) -> Shape {
  require 0 <= at <= code.size

  Shape {}.after_all(code[..at]) else Shape {}
}

// Every op finds what it needs, and one value is left at the end.
internal spec fn runs_cleanly(code: [Op]) -> Bool {
  shape_at(code, 0) == Shape {}
    and shape_at(code, code.size).depth == 1
    and every at, op in code { shape_at(code, at).after(op) == shape_at(code, at + 1) }
}

internal proof fn formulas_run_cleanly(formula: Formula) {
  claim runs_cleanly(formula.code)

  code = formula.code
  prove every at, op in code { shape_at(code, at).after(op) == shape_at(code, at + 1) } by {
    starts_run(code, at + 1)
  }
}

proof fn starts_run(code: [Op], count: Int) {
  require 0 <= count <= code.size, Shape {}.after_all(code) is not none
  decreases code.size
  claim Shape {}.after_all(code[..count]) is not none

  if count < code.size { starts_run(code[..code.size - 1], count) }
}
