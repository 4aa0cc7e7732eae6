// Which variable a refusal names, when one is read outside the block that made it.

import odds { Mistake, Program, Variable }

fn made_in_a_branch(edit plan: Program, condition: Variable, name: Str, value: Int) -> Variable {
  var made = List<Variable>()
  plan.when(condition, (edit then) => made.push(then.define(name, value)))
  made[0]
}

test "a variable that a try only sets isn't blamed for another that's read" {
  var plan = Program()
  coin = plan.choose_evenly("coin", [0, 1])
  first = made_in_a_branch(edit plan, coin, "first", 1)
  second = made_in_a_branch(edit plan, coin, "second", 2)
  _ = plan.cull("kept", (edit spawn) => {
    spawn.set(first, 5)
    1
  })

  (name, misused) = each(("second", second), ("first", first))
  last = plan.define("last", misused)
  expect plan.run([last]) fails Mistake.unset_variable(name)
}
