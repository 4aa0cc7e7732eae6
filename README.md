# odds

A Stet package that gives the exact chance of every outcome of a program with random choices. You
build the program by calls, from weighted choices, loops, culls and observations. A bytecode machine
then runs the steps that bear on your question. It follows every branch, clears the variables that
nothing will read again, and merges the states that have become identical. You get fractions or an
explanation, and never an estimate.

It was made for planning crosses of koi, but it knows no genetics: the guesses are all yours.

## Start here
Add this folder to your project with `stet add DIR pond/odds`. Say that mirror scales are recessive,
and both of Hana's parents are carriers. Hana is fully scaled. What will she give with a mirror male?

```stet
import pond/odds

fn main() {
  var plan = odds.Program()
  from_mother = plan.choose_evenly("from mother", [0, 1])  // 1 is the mirror allele.
  from_father = plan.choose_evenly("from father", [0, 1])
  plan.observe("Hana is fully scaled", from_mother.plus(from_father).less_than(2))

  mirrors = plan.define("mirror fry", 0)
  plan.repeat(3, (edit fry) => {
    egg = fry.choose_evenly("egg", [from_mother, from_father])
    fry.set(mirrors, mirrors.plus(egg))
  })

  for outcome in plan.run([mirrors]).outcomes {
    Console.print("{outcome.values[0]} of 3 fry are mirrors: {outcome.chance}")
  }
}
```
```text
0 of 3 fry are mirrors: 5/12
1 of 3 fry are mirrors: 1/4
2 of 3 fry are mirrors: 1/4
3 of 3 fry are mirrors: 1/12
```
[demo/main.stet](demo/main.stet) follows two genes through six generations, and culls a breeder.
Build it with `stet build demo/main.stet -o tmp/demo`.

## Building a program
| Call | What it adds |
|-|-|
| `define(name, value)` | A new variable, which it returns |
| `set(variable, value)` | A new value for a variable |
| `choose(name, [(value, weight), …])` | A new variable that takes each value in proportion to its weight |
| `choose_evenly(name, [value, …])` | The same, with equal weights |
| `observe(label, condition)` | A fact. The states that contradict it are dropped |
| `when(condition, body)`, `when_else(condition, body, otherwise)` | Steps for some of the states |
| `repeat(times, body)`, `repeat_while(condition, body)` | A loop |
| `cull(name, body)` | A try that's made until it's kept. It returns the result, a new variable |

A value or a condition is an Int, a variable or a formula, and a condition holds if it isn't 0. Make
a formula by calling these on a variable, on another formula or on `odds.number(n)`:
- `plus`, `minus`, `times`, `divided_by` and `modulo`
- `equals`, `differs_from`, `less_than`, `at_most`, `more_than` and `at_least`, which give 1 or 0
- `is_false`, `and_also`, `or_else` and `then_else(yes, no)`

A list's items must have one type, so write `odds.number(0)` for a constant beside a formula. A
program is a plain value: copy it to try several plans on the same fish. Use a variable only with
the program that made it, or a later copy of that. Any other refuses it, unless both had been given
the very same calls when it was made, and then it means that program's own variable.

## Running it
`run(variables)` returns the `outcomes` that can happen, in order of their values, and
`chance_of(values)` looks one up. `evidence` is the chance that your guesses gave to your
observations, so you can compare two guesses, and `peak_states` is the most states held at once,
which is the lowest `max_states` that would do. Any limit that's enough takes about as long.

A chance is a `Fraction`. Its `to_float()` is for display, and gives 0 for anything below about
10^-324, as the evidence of a thousand or two observations can be. `a.compare(b)` is exact, and
gives -1, 0 or 1 if `a` is less than, equal to or greater than `b`:

```stet
if one_guess.evidence.compare(another.evidence) > 0 { Console.print("The first guess fits better") }
chances.sort_with((a, b) => a.compare(b) < 0)  // The smallest comes first.
```

A faulty program fails with `Mistake`. Otherwise a run that has no odds fails with `Stopped`, which
prints as in `the run stopped while observing "Hana is red": the observations can't all be true`.

| Its `reason` | When | Default limit |
|-|-|-|
| `impossible` | No state agrees with all the observations | |
| `value_overflow`, `division_by_zero` | A formula has no 64-bit value in some state | |
| `chance_overflow` | The states' common denominator is too long | `max_bits: 8192` |
| `too_many_states` | A choice would make too many states | `max_states: 1_000_000` |
| `too_many_passes` | The `repeat_while` loops haven't ended | `max_passes: 100_000` |

To change a limit, write `plan.run([mirrors], odds.Limits { max_states: 5_000_000 })`.

**Give every loop an end.** One that could go on forever runs until it reaches a limit, so with many
states its explanation can take minutes. If the chances overflow while a `repeat_while` is under way,
the explanation names the variables that the innermost one tests, and says that it may never end.
Give that loop a count before you raise `max_bits`. To look at fry until one is white, cull.

## Percentages
`percentages(places)` gives every outcome in the usual order, with its `values` and its `percentage`,
to any number of decimal places from 0 to 12. For Hana's fry above:

```stet
for outcome in plan.run([mirrors]).percentages(1) {
  Console.print("{outcome.values[0]} of 3 fry are mirrors: {outcome.percentage}")
}
```
```text
0 of 3 fry are mirrors: 41.7%
1 of 3 fry are mirrors: 25.0%
2 of 3 fry are mirrors: 25.0%
3 of 3 fry are mirrors: 8.3%
```

A percentage's `units` is a whole number of its last place, so `8.3%` has 83. A chance that fits in
the places is given just as it is, and any other goes to one of the two figures beside it. An outcome
that shows as 0% is still listed.

**They add up to exactly 100%.** Each chance goes to the nearer figure if those add up. If they don't,
the fewest that will do go to the farther one, starting with those closest to halfway. So equal chances
can show one unit apart, as three thirds do in `34%`, `33%` and `33%`, but a likelier outcome never
shows less. To tell whether two chances are the same, compare their fractions.

## Culling
A cull makes a try afresh until one is kept. Its closure adds the steps of one try, and returns the
condition for keeping it, which can read the try's own variables. Say that a fish with two copies of
an allele is white, the father has one, and the mother has one or two:

```stet
var plan = odds.Program()
mother = plan.choose("mother", [(1, 2), (2, 1)])  // She's just a carrier with chance 2/3.
fry = plan.define("fry", -1)
is_found = plan.cull("a white fry", (edit spawn) => {
  egg = spawn.choose_evenly("egg", [odds.number(1), mother.equals(2)])
  sperm = spawn.choose_evenly("sperm", [0, 1])
  spawn.set(fry, egg.plus(sperm))
  fry.equals(2)
})

found = plan.run([mother, is_found, fry])  // [1, 1, 2] has 2/3, and [2, 1, 2] has 1/3.
```

- Each state keeps its whole chance. That's shared among the tries that could be kept, in proportion
  to their chances. Later steps see what the kept try set, and the result is 1.
- Where no try could ever be kept, the result is 0, and every variable stays as it was.
- Each try starts from the values before the cull, and a rejected one leaves no trace.
- There's no cap on the tries, and a fry that's one in a trillion takes no longer than a common one.
  Trying again counts as no pass, but `max_states` and `max_bits` hold in a try. Overflow or division
  by zero ends the run, even in a try that would be rejected.
- A try is a block like a branch's, and can hold any step but an observation. `run` refuses one at
  any depth, with its label.

**Cull when you pick the fish, and observe when it's dealt to you.** If you look until you find a
white fry, or only some fry live, then cull. That says nothing about the parents, so the mother above
is still a carrier with chance 2/3. If you net one fry and it happens to be white, then observe. That
favors parents who give more white fry, and her chance falls to 1/2. To say that you looked and did
find one, cull and then observe the result, which rules out only the parents who could never give one.

## One plan, many questions
Keep all of your genes in one plan. Each run takes only the steps that have a *bearing* on it:
- Every `observe`, wherever it is.
- Every `repeat_while` and its condition. The steps inside it are judged like any others.
- A `define`, `set` or choice whose value could be reported, or read by a step that has a bearing,
  before it's replaced.
- A branch, with its condition, or a `repeat`, if it holds a step that has a bearing.
- A cull, with its condition, if its result could be reported or read by a step that has a bearing,
  or if it holds such a step. The steps inside it are judged like any others.

That's judged from the variables that each step reads and sets, whatever their values, as if any
branch could go either way, any loop could run any number of times, or none, and any cull could keep
a try, or none. An option whose weight is 0 reads nothing.

The other steps aren't run. They add nothing to `peak_states`, count toward no limit, and can't
overflow or divide by zero. A `Mistake` in one of them is still refused.

## Speed
Each generation adds to the work, but each variable that's alive multiplies it. So finish with one
gene or one fish before you start on the next, where you can. A variable is alive while its value
could still be reported, or read by a step that has a bearing. In a try, the states that it started
from stay apart until the cull ends, so they multiply the try's own.

Write your steps in the order that things happened. Observations that tell nothing about the
variables that are still alive don't slow the steps after them. A loop with a branch for each kind of
parent takes about as long as a loop inside each branch.

A formula holds a copy of each formula that it's made from. One that's built from itself over and
over, as in `size = size.plus(size.divided_by(10))`, soon fills the memory. Use `define` or `set` for
each step instead.

These times are from [bench/main.stet](bench/main.stet), on one core:

| Load | Most states | Time |
|-|-:|-:|
| Crossing siblings for 10 generations, with 3 genes | 2,430 | 4 ms |
| The same with 5 genes | 196,830 | 0.7 s |
| The same with 7 lethal genes, culling each fry | 90,112 | 1.6 s |
| The number of red fry in a spawn of 2,000 | 4,000 | 1.2 s |
| A million outcomes | 1,000,000 | 0.6 s |
| Their percentages, to 12 places | | 0.3 s |

A run at both default limits, with a million outcomes of 8,000 bits each, takes about two minutes
and 3 GB, and its percentages take about 3 s more. No limit counts the variables, which take memory
too: a million outcomes with 100 large values each take 2.4 GB. Thousands of variables, each tested in
its own branch, can take gigabytes even with a few states.

## What's proved, and what's tested
**Proved,** for every program:
- **The chances add up to exactly one.** Each is the share of the final states that have that
  outcome's values. None is zero, and the outcomes are listed once each, in order.
- **No chance is lost or doubled on the way.** After every instruction, the chance that's left and
  the chance that observations have ruled out add up to exactly one. What's left at the end is the
  `evidence`, so with no observations that's exactly 1.
- **Merging never alters a chance.** For any variables and any values, their chance in a set of
  states is the same after it's merged or its denominator is reduced. Where branches meet, it's the
  sum of their chances in each. A merge leaves no two states the same.
- **A choice splits each state's chance in exact proportion,** however long the numbers are.
- **A cull moves chance only among the tries of one state.** When it drops some, anything that's
  true in all of a state's tries or in none keeps its chance. The arithmetic that scales up the
  tries that are left keeps them in exact proportion.
- **Packing and clearing lose nothing that's needed.** Setting or clearing a variable leaves the
  other variables and the chances alone, a value reads back as it was set, and no instruction finds
  that a variable it reads has been cleared.
- **An observation leaves the right total chance,** which is that of the states in which its
  condition isn't 0. The run is `impossible` exactly when an observation leaves no state anywhere.
- **No observation is left out of a run,** whatever you report, and nor is a `repeat_while`'s check
  against `max_passes`.
- **Two fractions compare as their exact values do.**
- **The percentages add up to exactly 100%,** and each is less than one unit of its last place from
  its outcome's chance. Every outcome is listed in order, and a likelier one never has less.
- **No instruction leaves more than `max_states` states,** and `peak_states` is within that too.
- **No index, sum or conversion in the package's own code can panic.** That leaves out `big` and
  std, running out of memory, and the checks below.

**Where the proofs stop.** They all rely on Stet's own libraries, std and `big`, and take a few facts
about those on trust, such as that a sort compares only the items that it's given. They cover the
machine's operations on its states, such as splitting and merging. They don't say that your calls
become the right instructions, or that each instruction uses the right operations. So these are
**only tested:**
- That each chance is the one you'd get by writing out every branch. That takes in a formula's
  value, its overflow and division by zero, which option gets which weight, which states go on after
  an observation, and which way a branch or a loop goes. Made-up programs are compared with a plain
  version that merges nothing (tests/model.tests), and a few large runs with a formula
  (test/large_runs.stet).
- That a cull keeps just the right tries and gives each its own share, that a rejected one leaves no
  trace, and that a try changes only what it sets. The made-up programs have culls, and adding one
  has to leave the evidence and the other variables' odds alone.
- That the steps which are run are just those with a bearing, which takes in what an observation
  reads and the branches that it's in. Made-up programs are compared with a plain reading of that
  rule (tests/pruning.tests), and have to give the very same answer with more steps that have none.
- That variables which no longer matter cost nothing, and that `peak_states` is right. Each made-up
  program has to run with exactly the number of states that a plain count gives
  (tests/census.tests), and stop with one fewer.
- That fractions are in lowest terms, that `chance_of` finds its outcome, that `max_bits` and
  `max_passes` stop a run when they should, and that a tight limit never changes an answer.
- That a percentage prints as it should, and which chances go to the farther figure. The rounding is
  compared with handing out one unit at a time (machine/rounding.tests).
- That a faulty program is refused, such as one with an observation in a try, and a sound one isn't.
  A run that always failed would meet every claim.
- That an explanation names a variable that was misused, or a loop that was under way
  (tests/refusals.tests and tests/endless_loops.tests).
- That a run ends, and that a tight limit, an earlier observation or a branch in a loop doesn't make
  it much slower. Such runs are timed against others that give the same odds (test/waits.stet).

**Checked on every run.** Fractions are reduced by `big`'s greatest common divisor, which isn't
proved. So each division that relies on it is checked, and panics if the divisor is 0 or leaves a
remainder. The machine also panics on a table of more than 2^56 items, or if it finds a slip in its
own record of branches, variables or waiting states.

**These mistakes of yours panic too:**
- A formula in place of a variable, for `run` or as what `set` sets. `define` it first.
- A negative count for `repeat`, or a number out of range for `Limits` or `percentages`.
- The wrong number of values for `chance_of`, or a denominator of 0 for `Fraction`.

`stet add` proves the guards again, which takes about a minute the first time. It reports those 7
calls of `panic`, and 1 unproved guard. That's std's check on the size of a repeated list, which
can't fail here, since the list is proved to have at most 2^31 items.
slow/as_a_dependency.sh tries the package as a user would, and isn't part of the gate.
