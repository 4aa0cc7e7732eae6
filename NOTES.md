# Notes

## Open questions about the spec
None.

## Rules that must always hold
1. The chances that I'm given add up to exactly one.
2. Each chance is the one that I'd get by writing out every branch by hand. Clearing variables and
   merging states never alter it.
3. Nothing that contradicts what I've observed is counted, and nothing else is dropped.
4. If my observations can't all be true, I'm told so, and I get no odds.
5. I never get an estimate. Overflow or too many states ends the run with an explanation.
6. Fish that no longer matter cost nothing, so more generations don't multiply the states. A fish
   matters only while it has a bearing on what I report or observe, as README.md defines that. Adding
   sound steps that have none changes nothing that a run gives me: not the outcomes, the chances, the
   evidence or the most states held.
7. Two fractions compare as their exact values do, however small or close they are.

## Other rules
- In a step that has a bearing, overflow or division by zero in any state ends the run, even if a
  later observation would drop that state. The side of `then_else`, `and_also` or `or_else` that
  isn't taken doesn't count, and nor does an option whose weight is 0.
- Division rounds down, and `modulo` has the divisor's sign.
- Weights are whole numbers that are fixed when the program is built. `choose` refuses a negative
  one, or a list with no weight at all. For odds that depend on a variable, choose inside a branch.
- Impossible observations are reported by the one that dropped the last state. An earlier one may be
  the one that's wrong.
- `max_states` and `peak_states` count a choice's states before they merge, together with those that
  are waiting on another branch or after a loop. Identical states that wait at the same place count
  once. For `peak_states` they may be compared by a 64-bit hash, which never affects the odds.
- `max_bits` applies to chances before they're scaled up for the observations. So very unlikely
  observations can overflow, though the answer would be a short fraction.
- `max_passes` is shared by all of a run's `repeat_while` loops. `repeat` doesn't count toward it.
- A run is refused if a variable could be read outside the block that made it. So is one that uses
  another program's variable, unless both had been given the very same calls when it was made. Those
  are compared by a 64-bit hash.
- `run` is refused on the block that a branch or a loop gives its closure, and on a copy of that.
- If the closure that builds a block fails, none of that branch or loop is added.
