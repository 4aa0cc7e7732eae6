import odds { Limits, Program, Stopped }
import ./helpers { shown }

test "a run may hold exactly as many states as its limit, and no more" {
  var program = Program()
  dice = ["a", "b", "c"].map(name => program.choose_evenly(name, [1, 2, 3, 4, 5, 6]))
  expect program.run(dice, Limits { max_states: 216 }).outcomes.size == 216
  expect program.run(dice, Limits { max_states: 215 }) fails Stopped {
    reason: :too_many_states(216, 215),
    activity: `choosing "c"`,
  }
}

test "states that are waiting on the other side of a branch count too" {
  var program = Program()
  die = program.choose_evenly("die", [1, 2, 3, 4, 5, 6])
  program.when(die.equals(6), (edit then) => then.set(die, then.choose_evenly("bonus", [7, 8])))
  expect program.run([die], Limits { max_states: 7 }).peak_states == 7
  expect program.run([die], Limits { max_states: 6 }) fails Stopped {
    reason: :too_many_states(7, 6),
    activity: `choosing "bonus"`,
  }
}

test "waiting states that are identical are merged before the run gives up" {
  var program = Program()
  die = program.choose_evenly("die", [0, 1, 2, 3])
  coin = program.define("coin", 0)
  program.when(die, (edit then) => {
    then.when_else(
      die.less_than(3),
      (edit _) => {},
      (edit last) => { last.set(coin, last.choose_evenly("toss", [1, 2, 3])) },
    )
  })

  // The states for 1 and 2 wait at the same place, and no longer have the die.
  expect shown(program.run([coin], Limits { max_states: 5 }))
    == "[0]=3/4 [1]=1/12 [2]=1/12 [3]=1/12"
}

fn all_heads(tosses: Int) -> (Program, odds.Variable) {
  var program = Program()
  all = program.define("all", 1)
  for _ in 0..tosses {
    program.set(all, all.and_also(program.choose_evenly("toss", [0, 1])))
  }

  (program, all)
}

test "a denominator may be exactly as long as its limit, and no longer" {
  bits = each(2, 63, 64, 65, 200)
  (program, all) = all_heads(bits - 1)
  found = program.run([all], Limits { max_bits: bits })
  expect found.chance_of([1]).denominator.bit_length() == bits

  (longer, all_of_longer) = all_heads(bits)
  expect longer.run([all_of_longer], Limits { max_bits: bits }) fails Stopped {
    reason: :chance_overflow(bits),
    activity: `choosing "toss"`,
  }
}

test "factors that cancel don't count toward overflow" {
  var program = Program()
  for _ in 0..50 {
    program.observe("either", program.choose("seen", [(1, 1), (1, 1000)]))
  }

  expect shown(program.run([], Limits { max_bits: 1 })) == "[]=1"
}

test "chances that fit apart can overflow when their branches meet" {
  var program = Program()
  side = program.choose_evenly("side", [0, 1])
  program.when_else(
    side,
    (edit then) => { then.set(side, then.choose("a", [(2, 1), (3, 100)])) },
    (edit other) => { other.set(side, other.choose("b", [(4, 1), (5, 102)])) },
  )

  expect program.run([side], Limits { max_bits: 8 }) fails Stopped {
    reason: :chance_overflow(8),
    activity: "adding up the outcomes",
  }
}

test "an explanation names the limit to raise" {
  expect "{Stopped { reason: :too_many_states(2_000, 1_000), activity: "choosing" }}"
    == "the run stopped while choosing: it needs 2,000 states at once, and max_states is 1,000"

  expect "{Stopped { reason: :chance_overflow(64), activity: "choosing" }}"
    == "the run stopped while choosing: the chances' denominator overflowed max_bits, which is 64"
}

test "the states in a try count, with those that wait outside it" {
  var program = Program()
  die = program.choose_evenly("die", [1, 2, 3, 4, 5, 6])
  program.when(die.at_least(5), (edit then) => {
    _ = then.cull("found", (edit spawn) => {
      spawn.set(die, spawn.choose_evenly("again", List.filled_by(10, n => n)))
      die.equals(0)
    })
  })

  expect program.run([die]).peak_states == 24
  expect shown(program.run([die], Limits { max_states: 24 }))
    == "[0]=1/3 [1]=1/6 [2]=1/6 [3]=1/6 [4]=1/6"
  expect program.run([die], Limits { max_states: 23 }) fails Stopped {
    reason: :too_many_states(24, 23),
    activity: `choosing "again"`,
  }
}

test "a loop in a try counts its passes once, for all the states and all their tries" {
  var program = Program()
  die = program.choose_evenly("die", [1, 2, 3, 4, 5, 6])
  is_found = program.cull("found", (edit spawn) => {
    left = spawn.define("left", 3)
    spawn.repeat_while(left, (edit pass) => pass.set(left, left.minus(1)))
    spawn.choose("is rare", [(1, 1), (0, 999_999_999_999)]).and_also(die.equals(6))
  })

  expect shown(program.run([is_found], Limits { max_passes: 3 })) == "[0]=5/6 [1]=1/6"
  expect program.run([is_found], Limits { max_passes: 2 }) fails Stopped {
    reason: :too_many_passes(2),
    ..,
  }
}

// Each tank keeps a different number of fry, so their shares have all those denominators.
test "chances that fit in a try can overflow when they're shared out, but only if they differ" {
  var program = Program()
  tank = program.choose_evenly("tank", List.filled_by(64, n => n))
  size = program.define("size", 0)
  is_found = program.cull("found", (edit spawn) => {
    spawn.set(size, spawn.choose_evenly("size", List.filled_by(64, n => n)))
    size.at_most(tank)
  })

  limits = Limits { max_bits: 16 }
  expect shown(program.run([is_found], limits)) == "[1]=1"
  expect program.run([size], limits) fails Stopped {
    reason: :chance_overflow(16),
    activity: `culling for "found"`,
  }
}

test "a program with no steps runs within the least of limits" {
  found = Program().run([], Limits { max_states: 1, max_bits: 1, max_passes: 0 })
  expect shown(found) == "[]=1" and "{found.evidence}" == "1" and found.peak_states == 1
}

test "all of a run's loops share its limit on passes" {
  var plan = Program()
  first = plan.choose_evenly("first", [1, 3])
  plan.repeat_while(first.differs_from(0), (edit pass) => pass.set(first, first.minus(1)))
  second = plan.define("second", 2)
  plan.repeat_while(second.differs_from(0), (edit pass) => pass.set(second, second.minus(1)))
  expect shown(plan.run([second], Limits { max_passes: 5 })) == "[0]=1"
  expect plan.run([second], Limits { max_passes: 4 }) fails Stopped {
    reason: :too_many_passes(4),
    activity: `repeating the loop that tests "second"`,
  }
}
