import big { Nat }
import odds { Fraction, Mistake, Program }
import ./helpers { shown }

test "selfing halves the mixed fish in each of 500 generations, with no growth in states" {
  var line = Program()
  var first = line.define("first", 0), second = line.define("second", 1)
  for _ in 0..500 {
    parent = [first, second]
    first = line.choose_evenly("first", parent)
    second = line.choose_evenly("second", parent)
  }

  found = line.run([line.define("is mixed", first.differs_from(second))])
  expect found.chance_of([1]) == Fraction(Nat.from_u64(1), Nat.from_u64(2).pow(500))

  // A parent and the first allele that it passes on can be 6 ways, and the second doubles those.
  expect found.peak_states == 12
}

test "a choice that nothing reads is merged away" {
  var program = Program()
  kept = program.choose("kept", [(0, 1), (1, 2)])
  for _ in 0..100 { _ = program.choose_evenly("unread", [0, 1, 2]) }
  found = program.run([kept])
  expect shown(found) == "[0]=1/3 [1]=2/3" and found.peak_states == 6
}

test "a variable is dead from its last read until it's set again" {
  var program = Program()
  reused = program.define("reused", 0)
  for _ in 0..10 {
    program.set(reused, program.choose_evenly("die", [1, 2, 3, 4, 5, 6]))
    _ = program.define("copy", reused)
  }

  found = program.run([reused])
  expect found.outcomes.size == 6 and found.peak_states == 6
}

test "another program's variable isn't mistaken for one of this one's" {
  var pond = Program(), other = Program()
  color = pond.define("color", 1)
  scales = other.define("scales", 2)
  expect pond.run([scales]) fails Mistake.foreign_variable("scales")
  pond.set(scales, 3)
  expect pond.run([color]) fails Mistake.foreign_variable("scales")
  expect Program().run([color]) fails Mistake.foreign_variable("color")
  expect other.run([other.define("sum", scales.plus(color))]) fails Mistake.foreign_variable(
    "color"
  )
}

test "a fry from one copy of a plan isn't mistaken for the other copy's fry" {
  var with_taro = Program()
  egg = with_taro.choose_evenly("egg", [0, 1])
  var with_jiro = copy with_taro
  _ = with_taro.define("fry", egg.plus(0))
  jiros_fry = with_jiro.define("fry", egg.plus(1))
  expect shown(with_jiro.run([jiros_fry])) == "[1]=1/2 [2]=1/2"
  expect with_taro.run([jiros_fry]) fails Mistake.foreign_variable("fry")
}

test "states that have become identical go through a loop with no choice as one" {
  var pond = Program()
  var total = odds.number(0)
  for _ in 0..10 {
    total = total.plus(pond.choose("gene", [(0, 1), (1, 2), (2, 1)]))
  }

  growth = pond.define("growth", total)
  size = pond.define("size", 0)

  // 59,049 states have become 21. Apart, they'd take far longer than a test may.
  pond.repeat(50_000, (edit hour) => hour.set(size, size.plus(growth)))
  expect "{pond.run([size]).chance_of([1_000_000])}" == "1/1048576"
}
