import big { Nat }
import odds { Fraction, Program, Variable }
import /support/koi { bought }
import ./helpers { shown }

test "selfing halves the mixed fish in each of 500 generations, with no growth in states" {
  var line = Program()
  var first = line.define("first", 0), second = line.define("second", 1)
  for _ in 0..500 {
    parent = [first, second]
    first = line.choose_evenly("first", parent)
    second = line.choose_evenly("second", parent)
  }

  found = line.run([line.define("is mixed", first.differs_from(second))])
  expect found.chance_of([1]) == Fraction(Nat.from_u64(1), Nat.from_u64(2).pow(500))

  // A parent and the first allele that it passes on can be 6 ways, and the second doubles those.
  expect found.peak_states == 12
}

test "a choice is merged away after its last read" {
  var program = Program()
  kept = program.choose("kept", [(0, 1), (1, 2)])
  for _ in 0..100 {
    program.observe("any", program.choose_evenly("seen", [1, 2, 3]))
  }

  found = program.run([kept])
  expect shown(found) == "[0]=1/3 [1]=2/3" and found.peak_states == 6
}

test "a variable is dead from its last read until it's set again" {
  var program = Program()
  reused = program.define("reused", 0)
  for _ in 0..10 {
    program.set(reused, program.choose_evenly("die", [1, 2, 3, 4, 5, 6]))
    program.observe("it isn't 0", reused)
  }

  found = program.run([reused])
  expect found.outcomes.size == 6 and found.peak_states == 6
}

test "states that have become identical go through a loop with no choice as one" {
  var pond = Program()
  var total = odds.number(0)
  for _ in 0..10 { total = total.plus(bought(edit pond)) }

  growth = pond.define("growth", total)
  size = pond.define("size", 0)

  // 59,049 states have become 21. Apart, they'd take far longer than a test may.
  pond.repeat(50_000, (edit hour) => hour.set(size, size.plus(growth)))
  expect "{pond.run([size]).chance_of([1_000_000])}" == "1/1048576"
}

type Collapse = last_read | overwritten | both_branches
type Chore = set | observe | branch
type Layout = written_out | repeat | repeat_while | inside_branch

// Makes 100,000 states, and leaves just a variable that's 0 or 1 to tell them apart.
fn collapse(edit plan: Program, how: Collapse) -> Variable {
  tens = plan.choose_evenly("tens", List.filled_by(100, n => n))
  fish = plan.define(
    "fish",
    tens.times(1000).plus(plan.choose_evenly("units", List.filled_by(1000, n => n))),
  )
  match how {
    :last_read => return plan.define("kind", fish.modulo(2))
    :overwritten => plan.set(fish, fish.modulo(2))
    :both_branches => plan.when_else(
      fish.modulo(2),
      (edit odd) => odd.set(fish, 1),
      (edit even) => even.set(fish, 0),
    )
  }

  fish
}

fn add_chore(edit plan: Program, chore: Chore, kind: Variable) {
  match chore {
    :set => plan.set(kind, kind.times(kind))
    :observe => plan.observe("it's 0 or 1", kind.less_than(2))
    :branch => plan.when(kind, (edit then) => then.set(kind, 1))
  }
}

// Carrying all 100,000 states through the chores would take more steps than stet allows a test.
test "however states become identical, a long stretch with no choice doesn't pay for each" {
  (chore, chores) = (each(Chore.all), 60_000)
  var plan = Program()
  kind = collapse(edit plan, each(Collapse.all))
  match each(Layout.all) {
    :written_out => for _ in 0..chores { add_chore(edit plan, chore, kind) }
    :repeat => plan.repeat(chores, (edit pass) => add_chore(edit pass, chore, kind))
    :repeat_while => {
      left = plan.define("left", chores)
      plan.repeat_while(left, (edit pass) => {
        add_chore(edit pass, chore, kind)
        pass.set(left, left.minus(1))
      })
    }
    :inside_branch => plan.when(
      kind,
      (edit then) => then.repeat(chores, (edit pass) => add_chore(edit pass, chore, kind)),
    )
  }

  expect shown(plan.run([kind])) == "[0]=1/2 [1]=1/2"
}

// Running the long formula on all 100,000 states until the next merge that's due anyway would take
// more steps than stet allows a test.
test "a choice that isn't run isn't missed as a place to merge" {
  var plan = Program()
  kind = collapse(edit plan, each(Collapse.all))
  _ = plan.choose_evenly("unread", [0, 1])
  var product = kind.times(kind)
  for _ in 0..13 { product = product.times(product) }
  plan.repeat(100, (edit pass) => pass.set(kind, product))
  expect shown(plan.run([kind])) == "[0]=1/2 [1]=1/2"
}
