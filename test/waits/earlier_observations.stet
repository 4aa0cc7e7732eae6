// Observations of fish that no longer matter don't slow the steps after them.

import odds { Fraction, Program }
import /support/koi { carriers, cross_siblings, inherit, survivor }
import /support/scripts { Wrong, nat }
import ./steps { add_at, observe_red }
import ./timing { Question, about_as_fast }

pub fn check() {
  any_work_after_a_spawn()
  crosses_after_a_spawn()
}

type Order = observed_first | observed_last

fn a_spawn_and_five_genes(order: Order) -> Question {
  var plan = Program()
  if order == :observed_first { plan.repeat(3000, (edit fry) => observe_red(edit fry, 1, 3)) }
  (pairs, fixed) = (carriers(edit plan, 5), plan.define("fixed genes", 0))
  cross_siblings(edit plan, pairs, fixed, inherit)
  if order == :observed_last { plan.repeat(3000, (edit fry) => observe_red(edit fry, 1, 3)) }
  Question { plan, reported: [fixed] }
}

fn crosses_after_a_spawn() {
  (first, last) = (a_spawn_and_five_genes(:observed_first), a_spawn_and_five_genes(:observed_last))
  found = about_as_fast("crosses after a spawn", first, last)
  if "{found.chance_of([5])}" != "714591842834375/1125899906842624"
      or "{found.chance_of([0])}" != "5584059449/1125899906842624"
      or found.evidence != Fraction(nat(3).pow(3000), nat(4).pow(3000))
      or found.peak_states != 196_830 {
    fail Wrong { what: "the chances of crosses after a spawn" }
  }
}

// Where the mother isn't known, the fry tell about her, but she matters no more after them.
type Spawn = known_mother | branch_for_each_fry | loop_for_each_mother

fn observe_spawn(edit plan: Program, spawn: Spawn) {
  mother = plan.choose_evenly("their mother", [0, 1])
  match spawn {
    :known_mother => plan.repeat(150, (edit fry) => observe_red(edit fry, 1, 1_000_000_006))
    :branch_for_each_fry => plan.repeat(
      1200,
      (edit fry) => fry.when_else(
        mother,
        (edit hers) => observe_red(edit hers, 1, 7),
        (edit hers) => observe_red(edit hers, 3, 5),
      ),
    )
    :loop_for_each_mother => plan.when_else(
      mother,
      (edit hers) => hers.repeat(1200, (edit fry) => observe_red(edit fry, 1, 7)),
      (edit hers) => hers.repeat(1200, (edit fry) => observe_red(edit fry, 3, 5)),
    )
  }
}

type Work = crosses | crosses_in_a_branch | culled_crosses

// `chosen` is how many of the first mother's genes are chosen before any observation.
fn a_spawn_and_work(spawn: Spawn, chosen: Size, work: Work, order: Order) -> Question {
  var plan = Program()
  (pairs, fixed) = (carriers(edit plan, 5), plan.define("fixed genes", 0))
  for (mother, _) in pairs[..chosen] { plan.set(mother, plan.choose("gene", [(0, 1), (1, 2)])) }
  if order == :observed_first { observe_spawn(edit plan, spawn) }

  match work {
    :crosses => cross_siblings(edit plan, pairs[..4], fixed, inherit)
    :crosses_in_a_branch => add_at(
      edit plan,
      :in_a_branch,
      (edit then) => cross_siblings(edit then, pairs[..4], fixed, inherit),
    )
    :culled_crosses => cross_siblings(edit plan, pairs, fixed, survivor)
  }

  if order == :observed_last { observe_spawn(edit plan, spawn) }
  Question { plan, reported: [fixed] }
}

fn any_work_after_a_spawn() {
  for spawn in Spawn.all {
    for chosen in [0, 3] {
      for work in Work.all {
        first = a_spawn_and_work(spawn, chosen, work, :observed_first)
        last = a_spawn_and_work(spawn, chosen, work, :observed_last)
        _ = about_as_fast("{work} after {chosen} genes and a spawn with a {spawn}", first, last)
      }
    }
  }
}
