// Times a run against another that does the same work, so that the machine's speed doesn't matter.

import odds { Limits, Odds, Program, Variable }
import /support/scripts { Wrong }

pub data Question { plan: Program, reported: List<Variable>, limits: Limits = Limits {} }

pub fn Question.timed(self) -> (Odds, Duration) {
  start = Clock.monotonic()
  found = @plan.run(@reported, @limits)
  (found, Clock.monotonic() - start)
}

// Returns the odds of `question`, if they're those of `yardstick` and took at most three times as
// long. A busy machine can slow any one run, so there are three tries.
pub fn about_as_fast(title: Str, question: Question, yardstick: Question) -> Odds {
  var times = List<Text>()
  for _ in 0..3 {
    (expected, usual) = yardstick.timed()
    (found, took) = question.timed()
    if found.outcomes != expected.outcomes or found.evidence != expected.evidence {
      fail Wrong { what: "the odds of {title}" }
    }

    if took <= usual * 3 + 50ms { return found }
    times.push("{took.ms()} ms against {usual.ms()} ms")
  }

  fail Wrong { what: "the time of {title}: {times.join(", ")}" }
}
