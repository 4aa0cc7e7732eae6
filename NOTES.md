# Notes

## Open questions about the spec
- **What can overflow?** The spec gives no sizes. A fixed 64 or 128 bits wouldn't hold the chance of
  one spawn of 200 fry, so chances grow as needed, up to a limit that the caller can change. That
  limit and a value that leaves the range of an Int are both reported as overflow.
- **Should a loop that may go on forever have an answer?** "Cross again until a white one hatches"
  has exact odds, but carrying states forward never reaches them. Such a run ends with an
  explanation, and the README shows how to ask the question another way.

## Rules that must always hold
1. The chances that I'm given add up to exactly one.
2. Each chance is the one that I'd get by writing out every branch by hand. Clearing variables and
   merging states never alter it.
3. Nothing that contradicts what I've observed is counted, and nothing else is dropped.
4. If my observations can't all be true, I'm told so, and I get no odds.
5. I never get an estimate. Overflow or too many states ends the run with an explanation.
6. Fish that no longer matter cost nothing, so more generations don't multiply the states.
