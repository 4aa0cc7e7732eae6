import odds { Mistake, Program, Stopped }
import ./helpers { shown }

test "two carriers of two genes give Mendel's 9:3:3:1" {
  var cross = Program()
  shows = ["color", "scales"].map(gene => {
    egg = cross.choose_evenly("egg", [0, 1])
    sperm = cross.choose_evenly("sperm", [0, 1])
    cross.define(gene, egg.or_else(sperm))
  })

  expect shown(cross.run(shows)) == "[0, 0]=1/16 [0, 1]=3/16 [1, 0]=3/16 [1, 1]=9/16"
  expect shown(cross.run([shows[1]])) == "[0]=1/4 [1]=3/4"
  expect shown(cross.run([shows[1], shows[1]])) == "[0, 0]=1/4 [1, 1]=3/4"
  expect shown(cross.run([])) == "[]=1"
}

test "an option can be a formula, and options that agree are one outcome" {
  var program = Program()
  mother = program.choose("mother", [(5, 10), (-5, 20)])
  young = program.choose("young", [(mother.plus(0), 99), (odds.number(5), 1)])
  found = program.run([young])
  expect shown(found) == "[-5]=33/50 [5]=17/50"
  expect [-6, -5, 0, 5, 6].map(value => "{found.chance_of([value])}").join(" ")
    == "0 33/50 0 17/50 0"
}

test "a formula can be built up from a variable" {
  var program = Program()
  die = program.choose_evenly("die", [1, 2])
  var total = die
  for _ in 0..2 { total = total.plus(die) }
  program.set(die, total)
  expect shown(program.run([die])) == "[3]=1/2 [6]=1/2"
}

test "an option with no weight is never worked out" {
  var program = Program()
  value = program.choose("value", [(odds.number(1).divided_by(0), 0), (odds.number(2), 7)])
  expect shown(program.run([value])) == "[2]=1"
}

test "weights may add up to more than 64 bits" {
  var program = Program()
  most = Int.max_value()
  value = program.choose("value", [(0, most), (0, most), (0, most), (1, 1)])
  expect "{program.run([value]).chance_of([1])}" == "1/27670116110564327422"
}

test "a choice needs some weight, and none may be negative" {
  var program = Program()
  expect program.choose("a", [(0, 2), (1, -1)]) fails Mistake.negative_weight("a")
  expect program.choose("b", [(0, 0)]) fails Mistake.no_weight("b")
  expect program.choose_evenly("c", List<Int>()) fails Mistake.no_weight("c")
  expect shown(program.run([])) == "[]=1"
}

test "overflow in one branch ends the run, even if an observation would drop that state" {
  var program = Program()
  size = program.choose("size", [(1, 1_000_000), (Int.max_value(), 1)])
  grown = program.define("grown", size.plus(1))
  program.observe("it's small", size.equals(1))
  expect program.run([grown]) fails Stopped { reason: :value_overflow, activity: `setting "grown"` }
  expect shown(program.run([size])) == "[1]=1"
}
