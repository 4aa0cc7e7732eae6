// Only the steps that have a bearing on what's reported or observed are run.

import odds { Limits, Program, Stopped, Variable }
import /support/koi { bought, inherit }
import ./helpers { shown }

fn whole_fry(edit plan: Program, mother: [Variable], father: [Variable]) -> List<Variable> {
  List.filled_by(mother.size, gene => inherit(edit plan, mother[gene], father[gene]))
}

// Both fry get all of their genes before either parent is replaced, so no gene is finished early.
fn replace_parents(edit plan: Program, mother: [Variable], father: [Variable]) {
  sister = whole_fry(edit plan, mother, father)
  brother = whole_fry(edit plan, mother, father)
  for at, gene in mother { plan.set(gene, sister[at]) }
  for at, gene in father { plan.set(gene, brother[at]) }
}

test "asking about one gene takes 30 states, however many the plan has" {
  genes = each(1, 5, 20)
  var pond = Program()
  mother = List.filled_by(genes, _ => bought(edit pond))
  father = List.filled_by(genes, _ => bought(edit pond))
  if each(true, false) {
    pond.repeat(4, (edit generation) => replace_parents(edit generation, mother, father))
  } else {
    for _ in 0..4 { replace_parents(edit pond, mother, father) }
  }

  for gene in [mother[0], mother[genes - 1]] {
    found = pond.run([gene])
    expect shown(found) == "[0]=3/8 [1]=1/4 [2]=3/8"
    expect "{found.evidence}" == "1" and found.peak_states == 30
  }
}

test "an observation counts, even of a fish that isn't reported" {
  var pond = Program()
  (a, b) = (bought(edit pond), bought(edit pond))
  var together = copy pond, apart = copy pond
  together.observe("sum", a.plus(b).at_least(3))
  expect shown(together.run([a])) == "[1]=2/5 [2]=3/5" and "{together.run([a]).evidence}" == "5/16"

  apart.observe("two", b.equals(2))
  expect shown(apart.run([a])) == "[0]=1/4 [1]=1/2 [2]=1/4" and "{apart.run([a]).evidence}" == "1/4"

  pond.observe("three", b.equals(3))
  expect pond.run([a]) fails Stopped { reason: :impossible, .. }
}

test "a condition has a bearing, even if that takes several passes to show" {
  var plan = Program()
  g = bought(edit plan)
  (a, b, c) = (plan.define("a", 0), plan.define("b", 0), plan.define("c", 0))
  plan.repeat(3, (edit pass) => {
    pass.set(a, b)
    pass.set(b, c)
    pass.when(g.equals(2), (edit then) => then.set(c, 1))
  })

  expect shown(plan.run([a])) == "[0]=3/4 [1]=1/4"
}

test "each run is judged by what it reports" {
  var plan = Program()
  x = plan.choose_evenly("x", [0, 1])
  y = plan.define("y", odds.number(1).divided_by(x))
  for _ in 0..2 {
    expect plan.run([y]) fails Stopped { reason: :division_by_zero, .. }
    expect shown(plan.run([x])) == "[0]=1/2 [1]=1/2"
  }
}

test "a repeat with no bearing counts toward no limit" {
  var plan = Program()
  x = plan.choose_evenly("x", [0, 1])
  ones = plan.define("ones", 0)
  plan.repeat(each(100, Size.max_items()), (edit pass) => {
    pass.set(ones, ones.plus(pass.choose_evenly("more", [0, 1])))
  })

  found = plan.run([x], Limits { max_bits: 64 })
  expect shown(found) == "[0]=1/2 [1]=1/2" and found.peak_states == 2
  expect plan.run([ones], Limits { max_bits: 64 }) fails Stopped {
    reason: :chance_overflow(64),
    ..,
  }
}

test "a loop that may never end always has a bearing" {
  var plan = Program()
  (x, y) = (plan.choose_evenly("x", [0, 1]), plan.choose_evenly("y", [0, 1]))
  if each(true, false) {
    plan.repeat_while(y, (edit _) => {})
  } else {
    plan.when(y, (edit then) => then.repeat(1, (edit pass) => pass.repeat_while(1, (edit _) => {})))
  }

  expect plan.run([x]) fails Stopped { reason: :too_many_passes(_), .. }
}

test "a value that's replaced on every way has no bearing, but a loop may not run" {
  var plan = Program()
  x = plan.choose_evenly("x", [0, 1])
  y = plan.define("y", odds.number(1).divided_by(x))
  var looped = copy plan
  looped.repeat(1, (edit pass) => pass.set(y, 5))
  expect looped.run([y]) fails Stopped { reason: :division_by_zero, .. }

  plan.when_else(x, (edit then) => then.set(y, 5), (edit other) => other.set(y, 6))
  expect shown(plan.run([y])) == "[5]=1/2 [6]=1/2"
}

// A sweep of the loop for each variable would take more steps than stet allows a test.
test "a value can be handed through many variables, one in each pass" {
  var plan = Program()
  line = List.filled_by(30_000, at => plan.define("fish", at))
  plan.repeat(2, (edit pass) => {
    for at in 1..line.size { pass.set(line[at - 1], line[at]) }
  })

  expect shown(plan.run([line[0]])) == "[2]=1"
}

test "states that wait on a branch count once, without a choice before it to merge them" {
  var plan = Program()
  tank = plan.choose_evenly("tank", List.filled_by(10, n => n))
  kind = plan.define("kind", tank.modulo(2))
  _ = plan.choose_evenly("unread", [0, 1])
  plan.when(
    kind,
    (edit then) => then.set(kind, then.choose_evenly("size", List.filled_by(20, n => n))),
  )
  expect plan.run([kind]).peak_states == 21
}

test "a cull's condition has a bearing just when the cull does" {
  var plan = Program()
  x = plan.choose_evenly("x", [0, 1])
  faulty = odds.number(1).divided_by(x)
  var looping = copy plan
  is_found = plan.cull("found", (edit _) => faulty)
  expect shown(plan.run([x])) == "[0]=1/2 [1]=1/2"
  expect plan.run([is_found]) fails Stopped { reason: :division_by_zero, activity: `testing "x"` }

  _ = looping.cull("found", (edit spawn) => {
    spawn.repeat_while(0, (edit _) => {})
    faulty
  })

  expect looping.run([x]) fails Stopped { reason: :division_by_zero, .. }
}

test "a value that a try replaces has a bearing, as if no try could be kept" {
  var plan = Program()
  y = plan.define("y", odds.number(1).divided_by(0))
  _ = plan.cull("found", (edit spawn) => {
    spawn.set(y, 5)
    1
  })

  expect plan.run([y]) fails Stopped { reason: :division_by_zero, activity: `setting "y"` }
}
