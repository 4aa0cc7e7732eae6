import odds { Program, Stopped }
import ./helpers { shown }

test "a fish that doesn't show a recessive trait is a carrier two times in three" {
  var cross = Program()
  egg = cross.choose_evenly("egg", [0, 1])
  copies = cross.define("copies", egg.plus(cross.choose_evenly("sperm", [0, 1])))
  expect "{cross.run([copies]).evidence}" == "1"

  cross.observe("she has scales", copies.less_than(2))
  found = cross.run([copies])
  expect shown(found) == "[0]=1/3 [1]=2/3" and "{found.evidence}" == "3/4"
}

test "each normal fry makes it less likely that its mother is a carrier" {
  var spawn = Program()
  is_carrier = spawn.choose("is carrier", [(0, 1), (1, 2)])
  for _ in 0..100 {
    egg = spawn.choose_evenly("egg", [odds.number(0), is_carrier])
    spawn.observe("the fry is normal", egg.equals(0))
  }

  // This is 1 / (2^99 + 1).
  expect "{spawn.run([is_carrier]).chance_of([1])}" == "1/633825300114114700748351602689"
}

test "observations that contradict each other are reported, by the one that leaves nothing" {
  var pond = Program()
  color = pond.choose_evenly("color", [0, 1, 2])
  pond.observe("it isn't white", color.differs_from(0))
  pond.observe("it isn't red", color.differs_from(1))
  expect shown(pond.run([color])) == "[2]=1"

  pond.observe("it isn't black", color.differs_from(2))
  pond.observe("it's a fish", 1)
  stopped = Stopped { reason: :impossible, activity: `observing "it isn't black"` }
  expect pond.run([color]) fails Stopped {
    reason: :impossible,
    activity: `observing "it isn't black"`,
  }

  expect "{stopped}"
    == `the run stopped while observing "it isn't black": the observations can't all be true`
}

test "a state that has been dropped can't end the run later" {
  var program = Program()
  fry = program.choose_evenly("fry", [0, 4])
  program.observe("some hatched", fry)
  expect shown(program.run([program.define("each", odds.number(12).divided_by(fry))])) == "[3]=1"
}
