import odds { Mistake, Program, Stopped, Variable }
import ./helpers { BlockKind, add_block, shown, shown_rounded }

test "the two sides of a branch can make different choices" {
  var fry = Program()
  is_metallic = fry.choose("is metallic", [(0, 2), (1, 1)])
  grade = fry.define("grade", 0)
  fry.when_else(
    is_metallic,
    (edit bright) => { bright.set(grade, bright.choose("grade", [(1, 3), (2, 4)])) },
    (edit dull) => { dull.set(grade, dull.choose("grade", [(0, 4), (1, 1)])) },
  )

  expect shown(fry.run([grade])) == "[0]=8/15 [1]=29/105 [2]=4/21"
}

test "an observation in a branch weighs it against the other, and may rule it out" {
  var pond = Program()
  father = pond.choose_evenly("father", [0, 1, 2])
  pond.when(father.equals(0), (edit then) => then.observe("he was sold", 0))
  pond.when(father.equals(1), (edit then) => {
    then.observe("the fry is red", then.choose_evenly("is red", [0, 1]))
  })

  found = pond.run([father])
  expect shown(found) == "[1]=1/3 [2]=2/3" and "{found.evidence}" == "1/2"

  pond.when_else(
    father.equals(1),
    (edit then) => then.observe("one", 0),
    (edit other) => { other.observe("two", 0) },
  )

  expect pond.run([father]) fails Stopped { reason: :impossible, activity: `observing "two"` }
}

test "states meet again after each branch, and merge" {
  var program = Program()
  reds = program.define("reds", 0)
  for _ in 0..50 {
    program.when(program.choose_evenly("is red", [0, 1]), (edit then) => {
      then.set(reds, reds.plus(1))
    })
  }

  found = program.run([reds])
  expect "{found.chance_of([25])}" == "15801325804719/140737488355328" and found.peak_states == 100
}

test "a spawn with a branch for each kind of mother tells which she is" {
  var plan = Program()
  (mother, reds) = (plan.choose("mother", [(0, 1), (1, 2), (2, 1)]), plan.define("reds", 0))
  plan.repeat(400, (edit fry) => {
    for kind, (white, red) in [(6, 5), (1, 1), (6, 7)] {
      fry.when(mother.equals(kind), (edit hers) => {
        hers.set(reds, hers.choose("reds", [(reds, white), (reds.plus(1), red)]))
      })
    }
  })

  plan.observe("200 are red", reds.equals(200))
  found = plan.run([mother])
  expect shown_rounded(found, 6) == "[0]=7.621599% [1]=80.149529% [2]=12.228872%"
  expect found.peak_states == 1602
}

test "a variable can't be read outside the block that made it" {
  var program = Program(), escaped = List<Variable>()
  program.when(1, (edit then) => escaped.push(then.define("inner", 5)))
  expect program.run(escaped) fails Mistake.unset_variable("inner")
}

test "a variable can be read outside its block once both sides of a branch have set it" {
  var two_sided = Program(), escaped = List<Variable>()
  is_one = two_sided.choose("coin", [(0, 1), (1, 2)]).equals(1)
  two_sided.when(is_one, (edit then) => escaped.push(then.define("size", 1)))
  size = escaped[0]
  var one_sided = copy two_sided
  two_sided.when_else(is_one, (edit then) => then.set(size, 5), (edit other) => other.set(size, 6))
  expect shown(two_sided.run([size])) == "[5]=2/3 [6]=1/3"

  one_sided.when(is_one, (edit then) => then.set(size, 5))
  expect one_sided.run([size]) fails Mistake.unset_variable("size")
}

test "a block that fails adds nothing to the program" {
  var program = Program()
  size = program.define("size", 1)
  expect program.when_else(
    1,
    (edit then) => then.set(size, 2),
    (edit other) => { _ = other.choose("bad", [(0, 0)]) },
  ) fails Mistake.no_weight("bad")

  expect shown(program.run([size])) == "[1]=1"
}

test "a block gives no odds for a plan whose observations can't be true" {
  var plan = Program()
  color = plan.choose_evenly("color", [0, 1])
  plan.observe("it's black", color.equals(2))
  plan.repeat(3, (edit fry) => {
    is_red = fry.choose_evenly("is red", [0, 1])
    expect fry.run([is_red]) fails Mistake.run_inside_block
  })
}

test "only a whole plan has odds, and no block or copy of one does" {
  var plan = Program(), parts = List<Program>()
  add_block(edit plan, each(BlockKind.all), (edit outer) => {
    parts.push(outer)
    add_block(edit outer, each(BlockKind.all), (edit inner) => parts.push(inner))
    parts.push(outer)
  })

  for part in parts { expect part.run([]) fails Mistake.run_inside_block }
  expect parts.size == 3 and shown(plan.run([])) == "[]=1"
}

test "no step may read a variable outside its block, though nothing needs that step" {
  var plan = Program(), escaped = List<Variable>()
  is_read_in_outer = each(true, false)
  add_block(edit plan, each(BlockKind.all), (edit outer) => {
    add_block(
      edit outer,
      each(BlockKind.all),
      (edit inner) => escaped.push(inner.define("inner", 5)),
    )
    if is_read_in_outer { _ = outer.choose_evenly("unread", escaped) }
  })

  if not is_read_in_outer {
    plan.when(escaped[0], (edit _) => {})
  }

  expect plan.run([]) fails Mistake.unset_variable("inner")
}

test "a try that fails adds none of its cull" {
  var plan = Program()
  size = plan.define("size", 1)
  expect plan.cull("found", (edit spawn) => {
    spawn.set(size, 2)
    spawn.observe("it swims", 1)
    spawn.choose("bad", [(0, 0)])
  }) fails Mistake.no_weight("bad")

  expect shown(plan.run([size])) == "[1]=1"
}

test "a cull's condition can't read a variable of a block in its try, or of another plan" {
  var plan = Program(), other = Program(), escaped = List<Variable>()
  var mixed = copy plan
  _ = plan.cull("found", (edit spawn) => {
    spawn.when(1, (edit then) => escaped.push(then.define("inner", 5)))
    escaped[0]
  })

  expect plan.run([]) fails Mistake.unset_variable("inner")
  theirs = other.define("theirs", 1)
  _ = mixed.cull("found", (edit _) => theirs)
  expect mixed.run([]) fails Mistake.foreign_variable("theirs")
}

test "the results of two culls that differ only in their conditions aren't mistaken" {
  var easy = Program(), hard = Program()
  _ = easy.cull("found", (edit _) => 1)
  expect easy.run([hard.cull("found", (edit _) => 0)]) fails Mistake.foreign_variable("found")
}

test "a block can set a variable that an earlier one made, and that has no value until then" {
  var plan = Program(), escaped = List<Variable>()
  size = plan.define("size", 1)
  add_block(edit plan, each(BlockKind.all), (edit first) => escaped.push(first.define("inner", 5)))
  kind = each(BlockKind.all.filter(other => other != :loop_with_no_pass))
  add_block(edit plan, kind, (edit second) => {
    second.set(escaped[0], 7)
    second.set(size, escaped[0])
  })

  expect shown(plan.run([size])) == "[7]=1"
  expect plan.run(escaped) fails Mistake.unset_variable("inner")
}
