// Takes the steps that have no bearing out of a tree of steps, by the plainest reading of the rule
// in README.md. It goes backward, with the variables whose values are wanted.

import ./census { Wanted, reads }
import ./model { Step }

pub fn pruned(steps: [Step], asked: [Int]) -> List<Step> {
  var wanted = Set.of(asked)
  prune(steps, edit wanted)
}

// Changes `wanted` from what's wanted after the steps to what's wanted before them.
fn prune(steps: [Step], edit wanted: Wanted) -> List<Step> {
  steps.reversed().filter_map(step => prune_step(step, edit wanted)).reversed()
}

fn prune_step(step: Step, edit wanted: Wanted) -> Step? {
  match step {
    :set(target, term) => {
      if not wanted.swap_remove(target) { return none }
      wanted.add_all(reads(term))
      step
    }
    :choose(target, options) => {
      if not wanted.swap_remove(target) { return none }
      for (term, weight) in options {
        if weight > 0 { wanted.add_all(reads(term)) }
      }

      step
    }
    :observe(term) => {
      wanted.add_all(reads(term))
      step
    }
    :when_else(term, yes, no) => {
      var by_no = copy wanted
      (kept_yes, kept_no) = (prune(yes, edit wanted), prune(no, edit by_no))
      if kept_yes.is_empty() and kept_no.is_empty() { return none }
      wanted.add_all(by_no.union(reads(term)))
      Step.when_else(term, kept_yes, kept_no)
    }
    :repeat(passes, body) => {
      kept = prune_loop(body, edit wanted)
      if kept.is_empty() { none } else { Step.repeat(passes, kept) }
    }
    :repeat_while(term, passes, body) => {
      wanted.add_all(reads(term))
      Step.repeat_while(term, passes, prune_loop(body, edit wanted))
    }
    :cull(target, body, term) => {
      is_result_wanted = wanted.swap_remove(target)
      if not is_result_wanted and pruned(body, wanted.keys()).is_empty() { return none }
      var by_try = wanted.union(reads(term))
      kept = prune(body, edit by_try)
      wanted.add_all(by_try)
      Step.cull(target, kept, term)
    }
  }
}

// Supposes one more pass at a time, until that wants nothing new.
fn prune_loop(body: [Step], edit wanted: Wanted) -> List<Step> {
  loop {
    var by_pass = copy wanted
    kept = prune(body, edit by_pass)
    if wanted.has_all(by_pass) { return kept }
    wanted.add_all(by_pass)
  }
}
