// Checks that a run isn't much slower than another that gives the same odds. The subjects share one
// script because scripts run side by side, and would then disturb each other's times.

import ./waits/branches_in_loops
import ./waits/earlier_observations
import ./waits/tight_limits

fn main() {
  branches_in_loops.check()
  earlier_observations.check()
  tight_limits.check()
}
