// A variable can't be read outside the block that made it until it's set again, and the refusal
// names one that was.

import odds { Mistake, Program, Variable }
import random
import ./helpers { BlockKind, add_block, cull_sums, shown }

fn made_in_a_branch(edit plan: Program, condition: Variable, name: Str, value: Int) -> Variable {
  var made = List<Variable>()
  plan.when(condition, (edit then) => made.push(then.define(name, value)))
  made[0]
}

test "a variable can't be read outside the block that made it" {
  var program = Program(), escaped = List<Variable>()
  program.when(1, (edit then) => escaped.push(then.define("inner", 5)))
  expect program.run(escaped) fails Mistake.unset_variable("inner")
}

test "a variable from one pass can't be read after the loop" {
  var program = Program(), escaped = List<Variable>()
  program.repeat(2, (edit pass) => escaped.push(pass.define("inner", 5)))
  expect program.run(escaped) fails Mistake.unset_variable("inner")
}

test "a try's own variable can't be read after the cull" {
  var sums = cull_sums((edit _) => {})
  _ = sums.plan.define("later", sums.a)
  expect sums.plan.run([sums.x]) fails Mistake.unset_variable("a")
}

test "a cull's condition can't read a variable of a block in its try" {
  var plan = Program(), escaped = List<Variable>()
  _ = plan.cull("found", (edit spawn) => {
    spawn.when(1, (edit then) => escaped.push(then.define("inner", 5)))
    escaped[0]
  })

  expect plan.run([]) fails Mistake.unset_variable("inner")
}

test "a read outside the block is refused, even in a step with no bearing" {
  var plan = Program()
  x = plan.choose_evenly("x", [0, 1])
  _ = plan.define("y", made_in_a_branch(edit plan, x, "inner", 1))
  expect plan.run([x]) fails Mistake.unset_variable("inner")
}

test "no step may read a variable outside its block, though nothing needs that step" {
  var plan = Program(), escaped = List<Variable>()
  is_read_in_outer = each(true, false)
  add_block(edit plan, each(BlockKind.all), (edit outer) => {
    add_block(
      edit outer,
      each(BlockKind.all),
      (edit inner) => escaped.push(inner.define("inner", 5)),
    )
    if is_read_in_outer { _ = outer.choose_evenly("unread", escaped) }
  })

  if not is_read_in_outer {
    plan.when(escaped[0], (edit _) => {})
  }

  expect plan.run([]) fails Mistake.unset_variable("inner")
}

test "a variable can be read outside its block once both sides of a branch have set it" {
  var two_sided = Program(), escaped = List<Variable>()
  is_one = two_sided.choose("coin", [(0, 1), (1, 2)]).equals(1)
  two_sided.when(is_one, (edit then) => escaped.push(then.define("size", 1)))
  size = escaped[0]
  var one_sided = copy two_sided
  two_sided.when_else(is_one, (edit then) => then.set(size, 5), (edit other) => other.set(size, 6))
  expect shown(two_sided.run([size])) == "[5]=2/3 [6]=1/3"

  one_sided.when(is_one, (edit then) => then.set(size, 5))
  expect one_sided.run([size]) fails Mistake.unset_variable("size")
}

test "a block can set a variable that an earlier one made, and that has no value until then" {
  var plan = Program(), escaped = List<Variable>()
  size = plan.define("size", 1)
  add_block(edit plan, each(BlockKind.all), (edit first) => escaped.push(first.define("inner", 5)))
  kind = each(BlockKind.all.filter(other => other != :loop_with_no_pass))
  add_block(edit plan, kind, (edit second) => {
    second.set(escaped[0], 7)
    second.set(size, escaped[0])
  })

  expect shown(plan.run([size])) == "[7]=1"
  expect plan.run(escaped) fails Mistake.unset_variable("inner")
}

test "a variable that a try only sets isn't blamed for another that's read" {
  var plan = Program()
  coin = plan.choose_evenly("coin", [0, 1])
  first = made_in_a_branch(edit plan, coin, "first", 1)
  second = made_in_a_branch(edit plan, coin, "second", 2)
  _ = plan.cull("kept", (edit spawn) => {
    spawn.set(first, 5)
    1
  })

  (name, misused) = each(("second", second), ("first", first))
  last = plan.define("last", misused)
  expect plan.run([last]) fails Mistake.unset_variable(name)
}

// Each of these variables was made in a branch, so it has no value until it's set again.
const names: List<Text> = ["a", "b", "c", "d"]

// A step has the variable that it reads, if it reads one. A `set` has its target before that.
type Step =
  | set(Size, Size?)
  | observe(Size?)
  | when_else(Size?, List<Step>, List<Step>)
  | repeat(List<Step>)
  | repeat_while(Size?, List<Step>)
  | cull(List<Step>, Size?)

fn made_up(edit rng: random.Rng, depth: Int, is_in_try: Bool) -> List<Step> {
  List.filled_by(rng.below(4), _ => {
    source: Size? = if rng.below(4) == 0 { rng.below(names.size) } else { none }
    match rng.below(if depth == 0 { 4 } else { 9 }) {
      0 if not is_in_try => Step.observe(source)
      0..=3 => Step.set(rng.below(names.size), source)
      4 => Step.when_else(
        source,
        made_up(edit rng, depth - 1, is_in_try),
        made_up(edit rng, depth - 1, is_in_try),
      )
      5 => Step.repeat(made_up(edit rng, depth - 1, is_in_try))
      6 => Step.repeat_while(source, made_up(edit rng, depth - 1, is_in_try))
      else => Step.cull(made_up(edit rng, depth - 1, true), source)
    }
  })
}

// Every value is 1, so each observation holds, and no `repeat_while` makes a pass.
fn value_of(source: Size?, variables: [Variable]) -> odds.Formula {
  if source is some(index) { variables[index] } else { odds.number(1) }
}

fn add_steps(edit plan: Program, steps: [Step], variables: [Variable]) {
  for step in steps {
    match step {
      :set(target, source) => plan.set(variables[target], value_of(source, variables))
      :observe(source) => plan.observe("seen", value_of(source, variables))
      :when_else(source, yes, no) => plan.when_else(
        value_of(source, variables),
        (edit block) => add_steps(edit block, yes, variables),
        (edit block) => add_steps(edit block, no, variables),
      )
      :repeat(body) => plan.repeat(2, (edit block) => add_steps(edit block, body, variables))
      :repeat_while(source, body) => plan.repeat_while(
        value_of(source, variables).is_false(),
        (edit block) => add_steps(edit block, body, variables),
      )
      :cull(body, source) => {
        _ = plan.cull("found", (edit block) => {
          add_steps(edit block, body, variables)
          value_of(source, variables)
        })
      }
    }
  }
}

// Returns the variables that are sure to have a value after the steps. It adds to `misused` the
// names of those that a step reads when they may have none.
fn follow(steps: [Step], before: Set<Size>, edit misused: Set<Text>) -> Set<Size> {
  var known = copy before
  for step in steps {
    match step {
      :set(target, source) => {
        note_read(source, known, edit misused)
        known.add(target)
      }
      :observe(source) => note_read(source, known, edit misused)
      :when_else(source, yes, no) => {
        note_read(source, known, edit misused)
        known = follow(yes, known, edit misused).intersection(follow(no, known, edit misused))
      }
      :repeat(body) => _ = follow(body, known, edit misused)
      :repeat_while(source, body) => {
        note_read(source, known, edit misused)
        _ = follow(body, known, edit misused)
      }
      :cull(body, source) => note_read(source, follow(body, known, edit misused), edit misused)
    }
  }

  known
}

fn note_read(source: Size?, known: Set<Size>, edit misused: Set<Text>) {
  if source is some(index) and not known.has(index) { misused.add(names[index]) }
}

// Returns whether the made-up program was refused.
fn compare(seed: u64) -> Bool {
  var rng = random.new(seed), plan = Program(), misused = Set<Text>()
  steps = made_up(edit rng, 3, false) + made_up(edit rng, 2, false)
  reported = List.filled_by(rng.below(2), _ => Size(rng.below(names.size)))
  known = follow(steps, Set(), edit misused)
  for index in reported { note_read(index, known, edit misused) }

  coin = plan.choose_evenly("coin", [0, 1])
  variables = names.map(name => made_in_a_branch(edit plan, coin, name, 1))
  add_steps(edit plan, steps, variables)
  _ = plan.run(reported.map(index => variables[index])) catch Mistake(mistake) {
    expect mistake is :unset_variable(name) and misused.has(name)
    return true
  }

  expect misused.is_empty()
  false
}

test "a run is refused just if a variable is read where it may have no value, and names one" (
  seed: u64,
) {
  _ = compare(seed)
}

test "many of the made-up programs are refused, and many aren't" {
  expect 100
    < List.filled_by(1000, seed => compare(u64(seed))).count(is_refused => is_refused)
    < 900
}
