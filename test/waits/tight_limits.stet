// A limit on states that's just enough takes about as long as a roomy one.

import odds { Fraction, Limits, Odds, Program, Stopped, Variable }
import /support/koi { bought, look_for_white }
import /support/scripts { Wrong, nat }
import ./steps { Place, add_at }
import ./timing { Question, about_as_fast }

pub fn check() {
  any_loop_at_its_limit()
  the_fry_of_a_pure_fish()
}

// Returns the odds with a limit of `needed` states, which has to be the lowest that will do.
fn at_its_limit(title: Str, roomy: Question, needed: odds.StateLimit) -> Odds {
  found = about_as_fast(title, Question { ..roomy, limits: Limits { max_states: needed } }, roomy)
  _ = roomy.plan.run(roomy.reported, Limits { max_states: needed - 1 }) catch Stopped(stopped) {
    if stopped.reason == :too_many_states(needed, needed - 1) and found.peak_states == needed {
      return found
    }

    fail Wrong { what: "the {found.peak_states} states of {title}, when {stopped}" }
  }

  fail Wrong { what: "the odds of {title}, with too few states" }
}

fn the_fry_of_a_pure_fish() {
  var plan = Program()
  genes: List<Variable> = List.filled_by(13, _ => bought(edit plan))
  is_pure = plan.define("is pure", 1)
  for gene in genes { plan.set(is_pure, is_pure.and_also(gene.equals(2))) }
  (white, _) = look_for_white(edit plan, 1000, only_if: is_pure)

  roomy = Question { plan, reported: genes + [white], limits: Limits { max_states: 2_000_000 } }
  found = at_its_limit("a pure fish's fry", roomy, 1_594_325)
  if found.outcomes.size != 1_594_324
      or found.chance_of(List.filled(14, 0)) != Fraction(nat(1), nat(67_108_864)) {
    fail Wrong { what: "the chances of a pure fish's fry" }
  }
}

// What the states that leave a loop are identical to, among those that left it earlier.
type Likeness = each_other | the_same_few | others_each_time

// Of 200,000 states, all but a few skip a loop, and wait while those leave it over 400 passes.
fn stragglers(count: Size, likeness: Likeness, place: Place) -> Question {
  var plan = Program()
  total = plan.define("total", 0)
  add_at(edit plan, place, (edit block) => {
    pond = block.choose_evenly("pond", List.filled_by(500, n => n))
    tank = block.choose_evenly("tank", List.filled_by(400, n => n))
    seen = block.define("seen", 0)
    is_late = pond.equals(0).and_also(tank.less_than(count)).and_also(seen.less_than(400))
    block.repeat_while(is_late, (edit pass) => {
      pass.set(seen, seen.plus(1))
      home = match likeness {
        :each_other => odds.number(500)
        :the_same_few => odds.number(1)
        :others_each_time => seen
      }

      pass.set(pond, pass.choose_evenly("move", [pond, home]))
    })

    block.set(total, pond.plus(tank))
  })

  Question { plan, reported: [total] }
}

fn any_loop_at_its_limit() {
  for count in [1, 300] {
    for likeness in Likeness.all {
      for place in Place.all {
        roomy = stragglers(count, likeness, place)
        needed = roomy.plan.run(roomy.reported).peak_states
        _ = at_its_limit("{count} stragglers like {likeness}, {place}", roomy, needed)
      }
    }
  }
}
