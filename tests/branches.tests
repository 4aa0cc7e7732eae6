import odds { Program, Stopped }
import ./helpers { shown, shown_rounded }

test "the two sides of a branch can make different choices" {
  var fry = Program()
  is_metallic = fry.choose("is metallic", [(0, 2), (1, 1)])
  grade = fry.define("grade", 0)
  fry.when_else(
    is_metallic,
    (edit bright) => { bright.set(grade, bright.choose("grade", [(1, 3), (2, 4)])) },
    (edit dull) => { dull.set(grade, dull.choose("grade", [(0, 4), (1, 1)])) },
  )

  expect shown(fry.run([grade])) == "[0]=8/15 [1]=29/105 [2]=4/21"
}

test "an observation in a branch weighs it against the other, and may rule it out" {
  var pond = Program()
  father = pond.choose_evenly("father", [0, 1, 2])
  pond.when(father.equals(0), (edit then) => then.observe("he was sold", 0))
  pond.when(father.equals(1), (edit then) => {
    then.observe("the fry is red", then.choose_evenly("is red", [0, 1]))
  })

  found = pond.run([father])
  expect shown(found) == "[1]=1/3 [2]=2/3" and "{found.evidence}" == "1/2"

  pond.when_else(
    father.equals(1),
    (edit then) => then.observe("one", 0),
    (edit other) => { other.observe("two", 0) },
  )

  expect pond.run([father]) fails Stopped { reason: :impossible, activity: `observing "two"` }
}

test "states meet again after each branch, and merge" {
  var program = Program()
  reds = program.define("reds", 0)
  for _ in 0..50 {
    program.when(program.choose_evenly("is red", [0, 1]), (edit then) => {
      then.set(reds, reds.plus(1))
    })
  }

  found = program.run([reds])
  expect "{found.chance_of([25])}" == "15801325804719/140737488355328" and found.peak_states == 100
}

test "a spawn with a branch for each kind of mother tells which she is" {
  var plan = Program()
  (mother, reds) = (plan.choose("mother", [(0, 1), (1, 2), (2, 1)]), plan.define("reds", 0))
  plan.repeat(400, (edit fry) => {
    for kind, (white, red) in [(6, 5), (1, 1), (6, 7)] {
      fry.when(mother.equals(kind), (edit hers) => {
        hers.set(reds, hers.choose("reds", [(reds, white), (reds.plus(1), red)]))
      })
    }
  })

  plan.observe("200 are red", reds.equals(200))
  found = plan.run([mother])
  expect shown_rounded(found, 6) == "[0]=7.621599% [1]=80.149529% [2]=12.228872%"
  expect found.peak_states == 1602
}
