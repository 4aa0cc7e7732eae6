# Notes

## Open questions about the spec
None.

## Rules that must always hold
1. The chances that I'm given add up to exactly one. As percentages, they add up to exactly 100%.
2. Each chance is the one that I'd get by writing out every branch by hand, and in a cull by trying
   for as long as it takes. Clearing variables and merging states never alter it. Overflow or too
   many states ends the run with an explanation, and never with an estimate.
3. Nothing that contradicts what I've observed is counted, and nothing else is dropped. If my
   observations can't all be true, I'm told so, and I get no odds.
4. A cull never changes the evidence, or the odds of earlier variables that its try doesn't set, alone
   or together. A rejected try leaves no trace, and a state in which no try can be kept stays as it
   was, with a result of 0. A program with an observation in a try is refused.
5. Fish that no longer matter cost nothing, so more generations don't multiply the states, even
   with a cull in each. A fish matters only while it has a bearing on what I report or observe, as
   README.md defines that. Adding sound steps that have none changes nothing that a run gives me: not
   the outcomes, the chances, the evidence or the most states held.
6. Two fractions compare as their exact values do, however small or close they are.
7. Each percentage is less than one unit of its last place from the exact chance, however long the
   fraction is. A likelier outcome never shows a smaller one, and the same odds give the same ones.
8. An explanation never blames a variable that I didn't misuse, or a loop that wasn't under way.
9. The most states held is the lowest `max_states` that would do. A limit that's enough never changes
   an answer, and takes about as long as a roomy one.

## Other rules
- In a step that has a bearing, overflow or division by zero in any state ends the run, even if a
  later observation would drop that state. The side of `then_else`, `and_also` or `or_else` that
  isn't taken doesn't count, and nor does an option whose weight is 0.
- Division rounds down, and `modulo` has the divisor's sign.
- Impossible observations are reported by the one that dropped the last state. An earlier one may be
  the one that's wrong.
- `max_states` and `peak_states` count a choice's states before they merge, even in a try that will
  be rejected, together with those that are waiting on another branch or after a loop. Identical
  states that wait at the same place count once. For `peak_states` they may be compared by a 64-bit
  hash, which never affects the odds.
- `max_bits` applies to chances before they're scaled up for the observations. In a cull, it applies
  to a state's chance times that of its try so far, and then to the kept tries' shares, before those
  of different states merge. So very unlikely observations or a cull can overflow, though the answer
  would be a short fraction.
- `max_passes` is shared by all of a run's `repeat_while` loops, including those in a try. `repeat`
  doesn't count toward it.
- An overflow of `max_bits` says that a `repeat_while` may never end even if its condition has a
  count. That's part of the `activity`. A loop isn't under way until its first pass has begun, or
  once its last state has left, so an overflow where states meet just before or after it doesn't
  name it.
- Weights are whole numbers that are fixed when the program is built. `choose` refuses a negative
  one, or a list with no weight at all. For odds that depend on a variable, choose inside a branch,
  which can be inside a loop or around it.
- If a program has several observations in tries, its refusal gives the first one's label.
- A variable may be read outside the block that made it once it has been set again. Setting it in a
  loop, in a try or on just one side of a branch doesn't count after that block. Any other such read
  is refused, with the first variable that one of my steps or conditions reads, or that I report,
  where it may have no value.
- To tell whether two programs had been given the very same calls, a run compares a 64-bit hash.
- `run` is refused on the block that a branch, a loop or a cull gives its closure, and on a copy of that.
- If the closure that builds a block fails, none of that branch, loop or cull is added.
- Where rounding down would cut the very same amount from several chances, and only some can go up,
  those of the earlier outcomes do.
