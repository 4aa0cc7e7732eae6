# Reviews

## 2027-01-07, of c0786b4
I found no wrong answer, and one bug, which is a slow run.

### Bug: a run takes minutes when `max_states` is just what it needs
A keeper tracks 13 genes. If the fish is pure for all of them, she looks at up to 1,000 of its fry.

```stet
var plan = odds.Program()
genes: List<Variable> = List.filled_by(13, _ => plan.choose("gene", [(0, 1), (1, 2), (2, 1)]))
is_pure = plan.define("is pure", 1)
for gene in genes { plan.set(is_pure, is_pure.and_also(gene.equals(2))) }
white = plan.define("white", 0)
seen = plan.define("seen", 0)
plan.repeat_while(is_pure.and_also(white.is_false()).and_also(seen.less_than(1000)), (edit fry) => {
  fry.set(white, fry.choose("white", [(0, 3), (1, 1)]))
  fry.set(seen, seen.plus(1))
})

found = plan.run(genes + [white], odds.Limits { max_states: 1_594_325 })
```

- **The right answer** is its odds in about 2 s. With `max_states` at 1,594,335 or 2,000,000, the
  same plan takes 2.3 s, and its `peak_states` is 1,594,325, which README.md says "would do".
- **What it did:** it gave the same odds after 119 s. With 12 genes, it takes 37 s at its peak of
  531,443, and 0.9 s at the default limit.
- **A user is led to that very limit** by raising it to what each explanation says that it needs:
  1,594,323, then 1,594,324, and then 1,594,325.

### For the owner to decide
These look deliberate, but could hurt a user.
1. **Equal chances can show different percentages** (the open question in NOTES.md). Mendel's 9:3:3:1
   prints as `56.3%`, `18.8%`, `18.7%` and `6.2%`. Of 256 even outcomes with no places, the first 100
   have `1%` and the rest `0%`. Of a million, the first 100 still have `1%`, which is 10,000 times
   their chance. The ticket allows that, but prefers the nearer figure, and doesn't ask for a total.
2. **A loop with no end can take minutes to be explained.** With a reported choice of 59,049 values
   (ten genes), a `repeat_while` until a 1-in-4 fry is white ran for 204 s. It then blamed `max_bits`
   and didn't mention the loop, so a user may raise that limit and wait longer.
3. **Observing a whole spawn can overflow, though the odds are short.** Observing 4,200 fry that each
   have chance 3/4 stops at `max_bits`, where the odds are 1/2 and 1/2. With 4,000 it works.
4. **A formula that's built from itself has no limit.** The README's `size.plus(size.divided_by(10))`,
   24 times over, took 6.8 GB for two states. Each step doubles that, and there's no explanation.

Also, NOTES.md says that a variable can't be read outside the block that made it. It can if it's set
again first, as a test intends. The answer is right, so only that line is off.

### What I tried
- About 42,000 made-up programs against a separate model in Python's fractions, with nested culls,
  loops and branches, weights up to 2^63 - 1, and variables that leave their blocks. They agreed on
  the outcomes, the evidence, the floats, the percentages at 0 to 12 places, and which programs are
  impossible or refused. Each one that has odds ran at its `peak_states`, and stopped with one fewer.
- The edges of 64-bit division, `to_float()` around 10^-324, a variable reported twice, an empty
  program, another plan's variable as a cull's condition, `max_bits: 0` and 13 places.
- Percentages of a million outcomes. Ties took 0.1 s, and random weights 0.5 s. The slowest took 4 to
  5 s, for short fractions with 625 different primes below the line.
- A cull for each of 2,000 fry (5 s), 2,000 fry in one try, 20,000 culls in a row, 1,000 generations
  of a lethal gene, and 50 of culling on three genes at once.
- The demo, the benchmark and slow/as_a_dependency.sh.
