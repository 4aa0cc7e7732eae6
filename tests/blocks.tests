// What every kind of block has in common: one that fails adds nothing, and none can be run alone.

import odds { Mistake, Program }
import ./helpers { BlockKind, add_block, shown }

test "a block that fails adds nothing to the program" {
  var program = Program()
  size = program.define("size", 1)
  expect program.when_else(
    1,
    (edit then) => then.set(size, 2),
    (edit other) => { _ = other.choose("bad", [(0, 0)]) },
  ) fails Mistake.no_weight("bad")

  expect shown(program.run([size])) == "[1]=1"
}

test "a try that fails adds none of its cull" {
  var plan = Program()
  size = plan.define("size", 1)
  expect plan.cull("found", (edit spawn) => {
    spawn.set(size, 2)
    spawn.observe("it swims", 1)
    spawn.choose("bad", [(0, 0)])
  }) fails Mistake.no_weight("bad")

  expect shown(plan.run([size])) == "[1]=1"
}

test "a block gives no odds for a plan whose observations can't be true" {
  var plan = Program()
  color = plan.choose_evenly("color", [0, 1])
  plan.observe("it's black", color.equals(2))
  plan.repeat(3, (edit fry) => {
    is_red = fry.choose_evenly("is red", [0, 1])
    expect fry.run([is_red]) fails Mistake.run_inside_block
  })
}

test "only a whole plan has odds, and no block or copy of one does" {
  var plan = Program(), parts = List<Program>()
  add_block(edit plan, each(BlockKind.all), (edit outer) => {
    parts.push(outer)
    add_block(edit outer, each(BlockKind.all), (edit inner) => parts.push(inner))
    parts.push(outer)
  })

  for part in parts { expect part.run([]) fails Mistake.run_inside_block }
  expect parts.size == 3 and shown(plan.run([])) == "[]=1"
}
