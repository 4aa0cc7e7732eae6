# odds

A Stet package that gives the exact chance of every outcome of a program with random choices. You
build the program by calls, from weighted choices, loops and observations. A bytecode machine then
follows every branch, clears the variables that nothing will read again, and merges the states that
have become identical. You get fractions or an explanation, and never an estimate.

It was made for planning crosses of koi, but it knows no genetics: the guesses are all yours.

## Start here
Add this folder to your project with `stet add DIR pond/odds`. Say that mirror scales are recessive,
and both of Hana's parents are carriers. Hana is fully scaled. What will she give with a mirror male?

```stet
import pond/odds

fn main() {
  var plan = odds.Program()
  from_mother = plan.choose_evenly("from mother", [0, 1])  // 1 is the mirror allele.
  from_father = plan.choose_evenly("from father", [0, 1])
  plan.observe("Hana is fully scaled", from_mother.plus(from_father).less_than(2))

  mirrors = plan.define("mirror fry", 0)
  plan.repeat(3, (edit fry) => {
    egg = fry.choose_evenly("egg", [from_mother, from_father])
    fry.set(mirrors, mirrors.plus(egg))
  })

  for outcome in plan.run([mirrors]).outcomes {
    Console.print("{outcome.values[0]} of 3 fry are mirrors: {outcome.chance}")
  }
}
```
```text
0 of 3 fry are mirrors: 5/12
1 of 3 fry are mirrors: 1/4
2 of 3 fry are mirrors: 1/4
3 of 3 fry are mirrors: 1/12
```
[demo/main.stet](demo/main.stet) follows two genes through six generations. Build it with
`stet build demo/main.stet -o tmp/demo`.

## Building a program
| Call | What it adds |
|-|-|
| `define(name, value)` | A new variable, which it returns |
| `set(variable, value)` | A new value for a variable |
| `choose(name, [(value, weight), …])` | A new variable that takes each value in proportion to its weight |
| `choose_evenly(name, [value, …])` | The same, with equal weights |
| `observe(label, condition)` | A fact. The states that contradict it are dropped |
| `when(condition, body)`, `when_else(condition, body, otherwise)` | Steps for some of the states |
| `repeat(times, body)`, `repeat_while(condition, body)` | A loop |

A value or a condition is an Int, a variable or a formula, and a condition holds if it isn't 0. Make
a formula by calling these on a variable, on another formula or on `odds.number(n)`:
- `plus`, `minus`, `times`, `divided_by` and `modulo`
- `equals`, `differs_from`, `less_than`, `at_most`, `more_than` and `at_least`, which give 1 or 0
- `is_false`, `and_also`, `or_else` and `then_else(yes, no)`

A list's items must have one type, so write `odds.number(0)` for a constant beside a formula. A
program is a plain value: copy it to try several plans on the same fish. Use a variable only with
the program that made it, or a later copy of that.

## Running it
`run(variables)` returns the `outcomes` that can happen, in order of their values, and
`chance_of(values)` looks one up. `evidence` is the chance that your guesses gave to your
observations, so you can compare two guesses, and `peak_states` is the most states held at once.

A faulty program fails with `Mistake`. Otherwise a run that has no odds fails with `Stopped`, which
prints as in `the run stopped while observing "Hana is red": the observations can't all be true`.

| Its `reason` | When | Default limit |
|-|-|-|
| `impossible` | No state agrees with all the observations | |
| `value_overflow`, `division_by_zero` | A formula has no 64-bit value in some state | |
| `chance_overflow` | The states' common denominator is too long | `max_bits: 8192` |
| `too_many_states` | A choice would make too many states | `max_states: 1_000_000` |
| `too_many_passes` | The `repeat_while` loops haven't ended | `max_passes: 100_000` |

To change a limit, write `plan.run([mirrors], odds.Limits { max_states: 5_000_000 })`.

**Give every loop an end.** "Look at fry until one is white" may go on forever, so it gets an
explanation. Count the tries, loop while `is_white.is_false().and_also(tries.less_than(20))`, and
report `is_white`. To observe that one fry is white is a different question, since that also makes
parents who give white fry more likely.

## Speed
Each generation adds to the work, but each variable that's alive multiplies it. So finish with one
gene or one fish before you start on the next, where you can. These times are from
[bench/main.stet](bench/main.stet), on one core:

| Load | Most states | Time |
|-|-:|-:|
| Crossing siblings for 10 generations, with 3 genes | 2,430 | 4 ms |
| The same with 5 genes | 196,830 | 0.7 s |
| The number of red fry in a spawn of 2,000 | 4,000 | 1.2 s |
| A million outcomes | 1,000,000 | 0.6 s |

A run at both default limits, with a million outcomes of 8,000 bits each, takes about two minutes
and 3 GB.

## What's proved, and what's tested
**Proved:** whenever a run returns odds, their chances add up to exactly one. The last step, which
turns the final weights into fractions, gives each exactly its share of their total.

**Checked on every run:** arithmetic on values doesn't overflow, the limits are kept, and putting a
fraction in lowest terms leaves no remainder.

**Only tested:** that the final weights are right, and belong to the right outcomes. That covers
formulas, branches, loops, observations, clearing and merging. Made-up programs are compared with a
plain version that writes out every path and merges nothing (tests/model.tests). It's also only
tested that fractions are in lowest terms, that impossible observations are reported, and that a
tight limit can stop a run but never change its answer.
