// Times runs against others that do the same work, so that the machine's speed doesn't matter.

import odds { Fraction, Limits, Odds, Program, Stopped, Variable }
import random
import /support/koi {
  Guess, bought, carriers, count_red, cross_siblings, inherit, is_red, look_for_white, survivor,
}
import /support/scripts { Wrong, nat }

data Question { plan: Program, reported: List<Variable>, limits: Limits = Limits {} }

fn Question.timed(self) -> (Odds, Duration) {
  start = Clock.monotonic()
  found = @plan.run(@reported, @limits)
  (found, Clock.monotonic() - start)
}

// Returns the odds of `question`, if they're those of `yardstick` and took at most three times as
// long. A busy machine can slow any one run, so there are three tries.
fn about_as_fast(title: Str, question: Question, yardstick: Question) -> Odds {
  var times = List<Text>()
  for _ in 0..3 {
    (expected, usual) = yardstick.timed()
    (found, took) = question.timed()
    if found.outcomes != expected.outcomes or found.evidence != expected.evidence {
      fail Wrong { what: "the odds of {title}" }
    }

    if took <= usual * 3 + 50ms { return found }
    times.push("{took.ms()} ms against {usual.ms()} ms")
  }

  fail Wrong { what: "the time of {title}: {times.join(", ")}" }
}

// Returns the odds with a limit of `needed` states, which has to be the lowest that will do.
fn at_its_limit(title: Str, roomy: Question, needed: odds.StateLimit) -> Odds {
  found = about_as_fast(title, Question { ..roomy, limits: Limits { max_states: needed } }, roomy)
  _ = roomy.plan.run(roomy.reported, Limits { max_states: needed - 1 }) catch Stopped(stopped) {
    if stopped.reason == :too_many_states(needed, needed - 1) and found.peak_states == needed {
      return found
    }

    fail Wrong { what: "the {found.peak_states} states of {title}, when {stopped}" }
  }

  fail Wrong { what: "the odds of {title}, with too few states" }
}

fn the_fry_of_a_pure_fish() {
  var plan = Program()
  genes: List<Variable> = List.filled_by(13, _ => bought(edit plan))
  is_pure = plan.define("is pure", 1)
  for gene in genes { plan.set(is_pure, is_pure.and_also(gene.equals(2))) }
  (white, _) = look_for_white(edit plan, 1000, only_if: is_pure)

  roomy = Question { plan, reported: genes + [white], limits: Limits { max_states: 2_000_000 } }
  found = at_its_limit("a pure fish's fry", roomy, 1_594_325)
  if found.outcomes.size != 1_594_324
      or found.chance_of(List.filled(14, 0)) != Fraction(nat(1), nat(67_108_864)) {
    fail Wrong { what: "the chances of a pure fish's fry" }
  }
}

// What the states that leave a loop are identical to, among those that left it earlier.
type Likeness = each_other | the_same_few | others_each_time

type Place = in_the_plan | in_a_branch | in_a_cull

fn add_at(edit plan: Program, place: Place, body: fn(edit Program) fails odds.Mistake) {
  match place {
    :in_the_plan => body(edit plan)
    :in_a_branch => plan.when(plan.choose_evenly("coin", [0, 1]), (edit then) => body(edit then))
    :in_a_cull => {
      _ = plan.cull("kept", (edit spawn) => {
        body(edit spawn)
        1
      })
    }
  }
}

// Of 200,000 states, all but a few skip a loop, and wait while those leave it over 400 passes.
fn stragglers(count: Size, likeness: Likeness, place: Place) -> Question {
  var plan = Program()
  total = plan.define("total", 0)
  add_at(edit plan, place, (edit block) => {
    pond = block.choose_evenly("pond", List.filled_by(500, n => n))
    tank = block.choose_evenly("tank", List.filled_by(400, n => n))
    seen = block.define("seen", 0)
    is_late = pond.equals(0).and_also(tank.less_than(count)).and_also(seen.less_than(400))
    block.repeat_while(is_late, (edit pass) => {
      pass.set(seen, seen.plus(1))
      home = match likeness {
        :each_other => odds.number(500)
        :the_same_few => odds.number(1)
        :others_each_time => seen
      }

      pass.set(pond, pass.choose_evenly("move", [pond, home]))
    })

    block.set(total, pond.plus(tank))
  })

  Question { plan, reported: [total] }
}

fn any_loop_at_its_limit() {
  for count in [1, 300] {
    for likeness in Likeness.all {
      for place in Place.all {
        roomy = stragglers(count, likeness, place)
        needed = roomy.plan.run(roomy.reported).peak_states
        _ = at_its_limit("{count} stragglers like {likeness}, {place}", roomy, needed)
      }
    }
  }
}

fn observe_red(edit plan: Program, white: Int, red: Int) {
  plan.observe("it's red", is_red(edit plan, Guess { white, red }))
}

type Order = observed_first | observed_last

fn a_spawn_and_five_genes(order: Order) -> Question {
  var plan = Program()
  if order == :observed_first { plan.repeat(3000, (edit fry) => observe_red(edit fry, 1, 3)) }
  (pairs, fixed) = (carriers(edit plan, 5), plan.define("fixed genes", 0))
  cross_siblings(edit plan, pairs, fixed, inherit)
  if order == :observed_last { plan.repeat(3000, (edit fry) => observe_red(edit fry, 1, 3)) }
  Question { plan, reported: [fixed] }
}

fn crosses_after_a_spawn() {
  (first, last) = (a_spawn_and_five_genes(:observed_first), a_spawn_and_five_genes(:observed_last))
  found = about_as_fast("crosses after a spawn", first, last)
  if "{found.chance_of([5])}" != "714591842834375/1125899906842624"
      or "{found.chance_of([0])}" != "5584059449/1125899906842624"
      or found.evidence != Fraction(nat(3).pow(3000), nat(4).pow(3000))
      or found.peak_states != 196_830 {
    fail Wrong { what: "the chances of crosses after a spawn" }
  }
}

// Where the mother isn't known, the fry tell about her, but she matters no more after them.
type Spawn = known_mother | branch_for_each_fry | loop_for_each_mother

fn observe_spawn(edit plan: Program, spawn: Spawn) {
  mother = plan.choose_evenly("their mother", [0, 1])
  match spawn {
    :known_mother => plan.repeat(150, (edit fry) => observe_red(edit fry, 1, 1_000_000_006))
    :branch_for_each_fry => plan.repeat(
      1200,
      (edit fry) => fry.when_else(
        mother,
        (edit hers) => observe_red(edit hers, 1, 7),
        (edit hers) => observe_red(edit hers, 3, 5),
      ),
    )
    :loop_for_each_mother => plan.when_else(
      mother,
      (edit hers) => hers.repeat(1200, (edit fry) => observe_red(edit fry, 1, 7)),
      (edit hers) => hers.repeat(1200, (edit fry) => observe_red(edit fry, 3, 5)),
    )
  }
}

type Work = crosses | crosses_in_a_branch | culled_crosses

// `chosen` is how many of the first mother's genes are chosen before any observation.
fn a_spawn_and_work(spawn: Spawn, chosen: Size, work: Work, order: Order) -> Question {
  var plan = Program()
  (pairs, fixed) = (carriers(edit plan, 5), plan.define("fixed genes", 0))
  for (mother, _) in pairs[..chosen] { plan.set(mother, plan.choose("gene", [(0, 1), (1, 2)])) }
  if order == :observed_first { observe_spawn(edit plan, spawn) }

  match work {
    :crosses => cross_siblings(edit plan, pairs[..4], fixed, inherit)
    :crosses_in_a_branch => add_at(
      edit plan,
      :in_a_branch,
      (edit then) => cross_siblings(edit then, pairs[..4], fixed, inherit),
    )
    :culled_crosses => cross_siblings(edit plan, pairs, fixed, survivor)
  }

  if order == :observed_last { observe_spawn(edit plan, spawn) }
  Question { plan, reported: [fixed] }
}

fn any_work_after_a_spawn() {
  for spawn in Spawn.all {
    for chosen in [0, 3] {
      for work in Work.all {
        first = a_spawn_and_work(spawn, chosen, work, :observed_first)
        last = a_spawn_and_work(spawn, chosen, work, :observed_last)
        _ = about_as_fast("{work} after {chosen} genes and a spawn with a {spawn}", first, last)
      }
    }
  }
}

// There's one for each kind of parents.
const guesses: List<Guess> = [
  Guess { white: 3, red: 1 },
  Guess { white: 2, red: 1 },
  Guess { white: 1, red: 1 },
  Guess { white: 1, red: 2 },
  Guess { white: 1, red: 3 },
]

// Adds a branch for each value of `kind` below `kinds`, one after another.
fn by_kind(
  edit plan: Program,
  kind: Variable,
  kinds: Size,
  body: fn(edit Program, Size) fails odds.Mistake,
) {
  for value in 0..kinds {
    plan.when(kind.equals(value), (edit theirs) => body(edit theirs, value))
  }
}

type Nesting = loop_in_branches | branches_in_loop

fn five_kinds_of_parents(size: Size, nesting: Nesting) -> Question {
  var plan = Program()
  copies = plan.choose("parents' copies", [(0, 1), (1, 4), (2, 6), (3, 4), (4, 1)])
  reds = plan.define("reds", 0)
  match nesting {
    :loop_in_branches => by_kind(edit plan, copies, 5, (edit theirs, kind) => {
      theirs.repeat(size, (edit fry) => count_red(edit fry, reds, guesses[kind]))
    })
    :branches_in_loop => plan.repeat(size, (edit fry) => {
      by_kind(
        edit fry,
        copies,
        5,
        (edit theirs, kind) => count_red(edit theirs, reds, guesses[kind]),
      )
    })
  }

  Question { plan, reported: [reds] }
}

fn is_about(chance: Fraction, decimal: Str) -> Bool { chance.to_float()?.to_fixed(11) == decimal }

fn a_branch_for_each_kind_of_parents() {
  found = about_as_fast(
    "five branches for each fry",
    five_kinds_of_parents(2000, :branches_in_loop),
    five_kinds_of_parents(2000, :loop_in_branches),
  )

  (of_two, _) = five_kinds_of_parents(2, :branches_in_loop).timed()
  if found.outcomes.size != 2001
      or not is_about(found.chance_of([1000]), "0.00668962918")
      or found.peak_states != 12_004
      or of_two.outcomes.map(each => "{each.chance}").join(" ") != "313/1152 263/576 313/1152" {
    fail Wrong { what: "the chances of five branches for each fry" }
  }
}

fn a_branch_for_each_mother() {
  var in_a_row = Program()
  (mother, reds) = (in_a_row.choose_evenly("mother", [0, 1]), in_a_row.define("reds", 0))
  var two_sided = copy in_a_row
  in_a_row.repeat(2000, (edit fry) => {
    by_kind(edit fry, mother, 2, (edit hers, kind) => count_red(edit hers, reds, Guess {
      white: 1,
      red: 3 - kind,
    }))
  })

  two_sided.repeat(
    2000,
    (edit fry) => fry.when_else(
      mother.equals(0),
      (edit hers) => count_red(edit hers, reds, Guess { white: 1, red: 3 }),
      (edit hers) => count_red(edit hers, reds, Guess { white: 1, red: 2 }),
    ),
  )

  found = about_as_fast(
    "two branches for each fry",
    Question { plan: in_a_row, reported: [reds] },
    Question { plan: two_sided, reported: [reds] },
  )

  if not is_about(found.chance_of([1500]), "0.01029878572") or found.peak_states != 6001 {
    fail Wrong { what: "the chances of two branches for each fry" }
  }
}

// What a fry's steps have beside the choice that depends on its parents.
type Extra = nothing | observation | second_choice

fn add_extra(edit plan: Program, extra: Extra, reds: Variable) {
  match extra {
    :nothing => {}
    :observation => observe_red(edit plan, 1, 1)
    :second_choice => count_red(edit plan, reds, Guess { white: 1, red: 1 })
  }
}

fn made_up_spawn(weights: [Guess], extra: Extra, nesting: Nesting) -> Question {
  var plan = Program()
  kind = plan.choose_evenly("kind", List.filled_by(weights.size, n => n))
  reds = plan.define("reds", 0)
  match nesting {
    :loop_in_branches => by_kind(edit plan, kind, weights.size, (edit theirs, value) => {
      theirs.repeat(600, (edit fry) => {
        count_red(edit fry, reds, weights[value])
        add_extra(edit fry, extra, reds)
      })
    })
    :branches_in_loop => plan.repeat(600, (edit fry) => {
      by_kind(edit fry, kind, weights.size, (edit theirs, value) => {
        count_red(edit theirs, reds, weights[value])
      })

      add_extra(edit fry, extra, reds)
    })
  }

  Question { plan, reported: [reds] }
}

fn any_branches_in_a_loop() {
  var rng = random.new(1)
  for kinds in 2..=4 {
    for extra in Extra.all {
      weights = List.filled_by(kinds, _ => Guess { white: 1 + rng.below(6), red: 1 + rng.below(6) })
      _ = about_as_fast(
        "branches for {weights} with {extra}",
        made_up_spawn(weights, extra, :branches_in_loop),
        made_up_spawn(weights, extra, :loop_in_branches),
      )
    }
  }
}

fn main() {
  any_branches_in_a_loop()
  a_branch_for_each_kind_of_parents()
  a_branch_for_each_mother()
  any_work_after_a_spawn()
  crosses_after_a_spawn()
  any_loop_at_its_limit()
  the_fry_of_a_pure_fish()
}
