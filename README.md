# odds

This Stet package works out the exact odds of a planned cross of koi. You write down your guesses
about how traits pass from parent to young, and what you've seen of your fish. It follows every way
that things could go, and gives you the chance of each outcome as an exact fraction. You can also ask
for percentages, which are rounded from those fractions. If it can't find the exact odds, it tells
you why, and doesn't offer an estimate in their place.

The package knows no genetics, so the odds are only as good as your guesses.

## Working out a cross
Add this folder to your project with `stet add DIR pond/odds`, where DIR is the folder's path.

Say that mirror scales are recessive, and both of Hana's parents are carriers. Hana is fully scaled.
If you cross her with a mirror male, how many of three fry will be mirrors? Put this in your
project's src/main.stet, and run it with `stet run src/main.stet`.

```stet
import pond/odds

fn main() {
  var plan = odds.Program()
  from_mother = plan.choose_evenly("from mother", [0, 1])  // 1 is the mirror allele.
  from_father = plan.choose_evenly("from father", [0, 1])
  plan.observe("Hana is fully scaled", from_mother.plus(from_father).less_than(2))

  mirrors = plan.define("mirror fry", 0)
  plan.repeat(3, (edit fry) => {
    egg = fry.choose_evenly("egg", [from_mother, from_father])
    fry.set(mirrors, mirrors.plus(egg))
  })

  for outcome in plan.run([mirrors]).outcomes {
    Console.print("{outcome.values[0]} of 3 fry are mirrors: {outcome.chance}")
  }
}
```
```text
0 of 3 fry are mirrors: 5/12
1 of 3 fry are mirrors: 1/4
2 of 3 fry are mirrors: 1/4
3 of 3 fry are mirrors: 1/12
```

A plan is a `Program`, and each call adds one step to it. This one goes as follows:
1. **Choose what you don't know.** Each parent gave Hana one of two alleles, with even chances. Each
   `choose_evenly` returns a variable that stands for the allele that she got.
2. **Observe what you do know.** Hana is fully scaled, which rules out her having two mirror alleles.
3. **Make the cross.** Each egg has one of Hana's two alleles. The male always gives a mirror allele,
   so a fry is a mirror just when its egg has one too.
4. **Run the plan.** Give `run` the variables that you want reported. Each outcome has a value for
   each of them, and its chance. Nothing is worked out until then.

For a larger example, [demo/main.stet](demo/main.stet) follows two genes through six generations, and
culls a breeder. Build it with `stet build demo/main.stet -o tmp/demo`.

## Building a plan
| Call | What it adds |
|-|-|
| `define(name, value)` | A new variable, which it returns |
| `set(variable, value)` | A new value for a variable |
| `choose(name, [(value, weight), …])` | A new variable that takes each value in proportion to its weight |
| `choose_evenly(name, [value, …])` | The same, with equal weights |
| `observe(label, condition)` | A fact. The states that contradict it are dropped |
| `when(condition, body)`, `when_else(condition, body, otherwise)` | Steps for some of the states |
| `repeat(times, body)`, `repeat_while(condition, body)` | A loop |
| `cull(name, body)` | A try that's made until it's kept. It returns the result, a new variable |

A value or a condition is an Int, a variable or a formula, and a condition holds if it isn't 0. Make
a formula by calling these on a variable, on another formula or on `odds.number(n)`:
- `plus`, `minus`, `times`, `divided_by` and `modulo`
- `equals`, `differs_from`, `less_than`, `at_most`, `more_than` and `at_least`, which give 1 or 0
- `is_false`, `and_also`, `or_else` and `then_else(yes, no)`

A list's items must have one type, so write `odds.number(0)` for a constant beside a formula.

## Running a plan
A run keeps track of *states*. A state is one way that your variables could be, with its chance. The
run forgets each variable once nothing will read it again, and merges the states that have become
identical, which is what keeps many generations manageable.

`run(variables)` returns the `outcomes` that can happen, in order of their values, and
`chance_of(values)` looks one up. `evidence` is the chance that your guesses gave to your
observations, so you can use it to compare two guesses. `peak_states` is the most states that the run
held at once.

A chance is a `Fraction`. Its `to_float()` is for display, and gives 0 for anything below about
10^-324, as the evidence of a thousand or two observations can be. `a.compare(b)` is exact, and
gives -1, 0 or 1 if `a` is less than, equal to or greater than `b`:

```stet
if one_guess.evidence.compare(another.evidence) > 0 { Console.print("The first guess fits better") }
chances.sort_with((a, b) => a.compare(b) < 0)  // The smallest comes first.
```

## When there are no odds
A faulty plan fails with `Mistake`. Otherwise a run that has no odds fails with `Stopped`, which
prints as in `the run stopped while observing "Hana is red": the observations can't all be true`.

| Its `reason` | When | Default limit |
|-|-|-|
| `impossible` | No state agrees with all the observations | |
| `value_overflow`, `division_by_zero` | A formula has no 64-bit value in some state | |
| `chance_overflow` | The states' common denominator is too long | `max_bits: 8192` |
| `too_many_states` | A choice would make too many states | `max_states: 1_000_000` |
| `too_many_passes` | The `repeat_while` loops haven't ended | `max_passes: 100_000` |

To change a limit, write `plan.run([mirrors], odds.Limits { max_states: 5_000_000 })`. A run's
`peak_states` is the lowest `max_states` that would do, and any limit that's enough takes about as long.

**Give every loop an end.** One that could go on forever runs until it reaches a limit, so with many
states its explanation can take minutes. If the chances overflow while a `repeat_while` is under way,
the explanation names the variables that the innermost one tests, and says that it may never end.
Give that loop a count before you raise `max_bits`. To look at fry until one is white, cull.

**A few mistakes panic instead of failing:**
- You give a formula in place of a variable, to `run` or as what `set` sets. `define` it first.
- You give `repeat` a negative count, or give `Limits` or `percentages` a number that's out of range.
- You give `chance_of` the wrong number of values, or give `Fraction` a denominator of 0.

## Percentages
`percentages(places)` gives every outcome in the usual order, with its `values` and its `percentage`,
to any number of decimal places from 0 to 12. For Hana's fry, put this in place of the last loop:

```stet
for outcome in plan.run([mirrors]).percentages(1) {
  Console.print("{outcome.values[0]} of 3 fry are mirrors: {outcome.percentage}")
}
```
```text
0 of 3 fry are mirrors: 41.7%
1 of 3 fry are mirrors: 25.0%
2 of 3 fry are mirrors: 25.0%
3 of 3 fry are mirrors: 8.3%
```

A percentage's `units` is a whole number of its last place, so `8.3%` has 83. A chance that fits in
the places is given just as it is, and any other goes to one of the two figures beside it. An outcome
that shows as 0% is still listed.

**They add up to exactly 100%.** Each chance goes to the nearer figure if those add up. If they don't,
the fewest that will do go to the farther one, starting with those closest to halfway. So equal chances
can show one unit apart, as three thirds do in `34%`, `33%` and `33%`, but a likelier outcome never
shows less. To tell whether two chances are the same, compare their fractions.

## Culling
A cull makes a try afresh until one is kept. Its closure adds the steps of one try, and returns the
condition for keeping it, which can read the try's own variables. Say that a fish with two copies of
an allele is white, the father has one, and the mother has one or two:

```stet
import pond/odds

fn main() {
  var plan = odds.Program()
  mother = plan.choose("mother", [(1, 2), (2, 1)])  // She's just a carrier with chance 2/3.
  fry = plan.define("fry", -1)
  is_found = plan.cull("a white fry", (edit spawn) => {
    egg = spawn.choose_evenly("egg", [odds.number(1), mother.equals(2)])
    sperm = spawn.choose_evenly("sperm", [0, 1])
    spawn.set(fry, egg.plus(sperm))
    fry.equals(2)
  })

  for outcome in plan.run([mother, is_found, fry]).outcomes {
    Console.print("{outcome.values} has {outcome.chance}")
  }
}
```
```text
[1, 1, 2] has 2/3
[2, 1, 2] has 1/3
```

- Each state keeps its whole chance. That's shared among the tries that could be kept, in proportion
  to their chances. Later steps see what the kept try set, and the result is 1.
- Where no try could ever be kept, the result is 0, and every variable stays as it was.
- Each try starts from the values before the cull, and a rejected one leaves no trace.
- There's no cap on the tries, and a fry that's one in a trillion takes no longer than a common one.
  Trying again counts as no pass, but `max_states` and `max_bits` hold in a try. Overflow or division
  by zero ends the run, even in a try that would be rejected.
- A try is a block like a branch's, and can hold any step but an observation. `run` refuses one at
  any depth, with its label.

**Cull when you pick the fish, and observe when it's dealt to you.** If you look until you find a
white fry, or only some fry live, then cull. That says nothing about the parents, so the mother above
is still a carrier with chance 2/3. If you net one fry and it happens to be white, then observe. That
favors parents who give more white fry, and her chance falls to 1/2. To say that you looked and did
find one, cull and then observe the result, which rules out only the parents who could never give one.

## One plan, many questions
Keep all of your genes in one plan. Each run takes only the steps that have a *bearing* on it:
- Every `observe`, wherever it is.
- Every `repeat_while` and its condition. The steps inside it are judged like any others.
- A `define`, `set` or choice whose value could be reported, or read by a step that has a bearing,
  before it's replaced.
- A branch, with its condition, or a `repeat`, if it holds a step that has a bearing.
- A cull, with its condition, if its result could be reported or read by a step that has a bearing,
  or if it holds such a step. The steps inside it are judged like any others.

That's judged from the variables that each step reads and sets, whatever their values, as if any
branch could go either way, any loop could run any number of times, or none, and any cull could keep
a try, or none. An option whose weight is 0 reads nothing.

The other steps aren't run. They add nothing to `peak_states`, count toward no limit, and can't
overflow or divide by zero. A `Mistake` in one of them is still refused.

## Copies of a plan
A plan is a plain value, so you can copy it to try several crosses on the same fish. Use a variable
only with the plan that made it, or a later copy of that. Any other plan refuses it, unless both had
been given the very same calls when it was made, and then it means that plan's own variable.

## Speed and memory
Each generation adds to the work, but each variable that's alive multiplies it. So finish with one
gene or one fish before you start on the next, where you can. A variable is alive while its value
could still be reported, or read by a step that has a bearing. In a try, the states that it started
from stay apart until the cull ends, so they multiply the try's own.

Write your steps in the order that things happened. Observations that tell nothing about the
variables that are still alive don't slow the steps after them. A loop with a branch for each kind of
parent takes about as long as a loop inside each branch.

A formula holds a copy of each formula that it's made from. One that's built from itself over and
over, as in `size = size.plus(size.divided_by(10))`, soon fills the memory. Use `define` or `set` for
each step instead.

These times are from [bench/main.stet](bench/main.stet), on one core:

| Load | Most states | Time |
|-|-:|-:|
| Crossing siblings for 10 generations, with 3 genes | 2,430 | 4 ms |
| The same with 5 genes | 196,830 | 0.7 s |
| The same with 7 lethal genes, culling each fry | 90,112 | 1.6 s |
| The number of red fry in a spawn of 2,000 | 4,000 | 1.2 s |
| A million outcomes | 1,000,000 | 0.6 s |
| Their percentages, to 12 places | | 0.3 s |

A run at both default limits, with a million outcomes of 8,000 bits each, takes about two minutes
and 3 GB, and its percentages take about 3 s more. No limit counts the variables, which take memory
too: a million outcomes with 100 large values each take 2.4 GB. Thousands of variables, each tested in
its own branch, can take gigabytes even with a few states.

## What you can rely on
### What's proved
The compiler has proved these for every plan:
- **The chances add up to exactly one.** Each outcome is listed once, in order, and has the share of
  the final states that have its values. That's never zero.
- **No chance is lost or counted twice.** After every step, the chance that's left and the chance that
  your observations have ruled out add up to exactly one. What's left at the end is the `evidence`,
  so with no observations that's exactly 1.
- **A choice gives each option its exact share.** Every state becomes one new state for each option.
  That one has the option's value and its share of the state's chance, and keeps all its other values.
- **Merging never alters a chance,** and nor does shortening a fraction. A merge leaves no two states
  the same. Where branches meet, the chance of anything is the sum of its chances in each.
- **None of your observations is skipped,** whatever you report. Each leaves just the total chance of
  the states that agree with it, and a run is `impossible` exactly when one leaves no state at all.
- **A cull moves chance only among the tries of one state.** When it drops some, anything that's true
  in all of a state's tries or in none keeps its chance. The arithmetic that scales up the other tries
  keeps them in exact proportion.
- **No value that's needed gets lost.** A variable reads back as it was set, and no step finds that
  one it reads has been forgotten. Setting or forgetting one leaves the others and the chances alone.
- **The percentages add up to exactly 100%.** Each is less than one unit of its last place from the
  exact chance. Every outcome is listed in order, and a likelier one never has less.
- **Two fractions compare as their exact values do.**
- **No step leaves more than `max_states` states,** and `peak_states` is within that too. No
  `repeat_while` loses its check against `max_passes`, whatever you report.
- **No index, sum or conversion in the package's own code can panic.** That leaves out Stet's
  libraries, running out of memory, and the checks below.

### What's only tested
The proofs cover each thing that a run does to its states, such as splitting and merging them. They
don't say that your calls lead to the right ones, and a run that always failed would meet them all. So
the rest is only tested, mostly on made-up plans:
- **Each chance is the one that you'd get by writing out every branch.** That takes in a formula's
  value, its overflow and division by zero, which option gets which weight, which states go on after
  an observation, and which way a branch or a loop goes.
- **A cull keeps just the right tries,** and gives each its own share. A rejected try leaves no trace,
  and a try changes only what it sets.
- **Just the steps that have a bearing are run.** That takes in the steps that an observation reads
  from, and the branches that it's in.
- **Variables that no longer matter cost nothing,** and `peak_states` is right.
- **`max_bits` and `max_passes` stop a run when they should,** and a tight limit never changes an answer.
- **The answers come in the right form.** Fractions are in lowest terms, `chance_of` finds its outcome,
  a percentage prints as it should, and the right chances go to the farther figure.
- **A faulty plan is refused, and a sound one isn't.** An explanation names only a variable that was
  misused, or a loop that was under way.
- **A run ends,** and a tight limit, an earlier observation or a branch in a loop doesn't make it much
  slower.

### What's taken on trust, or checked on every run
The proofs rely on Stet's own libraries, std and `big`. They take a few facts about those on trust,
such as that a sort compares only the items that it's given.

Fractions are reduced by `big`'s greatest common divisor, which isn't proved. So each division that
relies on it is checked, and panics if the divisor is 0 or leaves a remainder. A run also panics on a
table of more than 2^56 items, or if it finds a slip in its own record of branches, variables or
waiting states.

`stet add` proves again that no index, sum or conversion can panic, which takes about a minute the
first time. It reports those 7 calls of `panic`, and 1 unproved guard. That's std's check on the size
of a repeated list, which can't fail here, since the list is proved to have at most 2^31 items.

[NOTES.md](NOTES.md) has the finer rules, and [AGENTS.md](AGENTS.md) says where the code and the
tests are.
