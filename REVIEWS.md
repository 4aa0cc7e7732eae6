# Reviews

## 2027-01-07, of c0786b4
I found no wrong answer, and one bug, which is a slow run.

### Bug: a run takes minutes when `max_states` is just what it needs
A keeper tracks 13 genes. If the fish is pure for all of them, she looks at up to 1,000 of its fry.

```stet
var plan = odds.Program()
genes: List<Variable> = List.filled_by(13, _ => plan.choose("gene", [(0, 1), (1, 2), (2, 1)]))
is_pure = plan.define("is pure", 1)
for gene in genes { plan.set(is_pure, is_pure.and_also(gene.equals(2))) }
white = plan.define("white", 0)
seen = plan.define("seen", 0)
plan.repeat_while(is_pure.and_also(white.is_false()).and_also(seen.less_than(1000)), (edit fry) => {
  fry.set(white, fry.choose("white", [(0, 3), (1, 1)]))
  fry.set(seen, seen.plus(1))
})

found = plan.run(genes + [white], odds.Limits { max_states: 1_594_325 })
```

- **The right answer** is its odds in about 2 s. With `max_states` at 1,594,335 or 2,000,000, the
  same plan takes 2.3 s, and its `peak_states` is 1,594,325, which README.md says "would do".
- **What it did:** it gave the same odds after 119 s. With 12 genes, it takes 37 s at its peak of
  531,443, and 0.9 s at the default limit.
- **A user is led to that very limit** by raising it to what each explanation says that it needs:
  1,594,323, then 1,594,324, and then 1,594,325.

### For the owner to decide
These look deliberate, but could hurt a user.
1. **Equal chances can show different percentages** (the open question in NOTES.md). Mendel's 9:3:3:1
   prints as `56.3%`, `18.8%`, `18.7%` and `6.2%`. Of 256 even outcomes with no places, the first 100
   have `1%` and the rest `0%`. Of a million, the first 100 still have `1%`, which is 10,000 times
   their chance. The ticket allows that, but prefers the nearer figure, and doesn't ask for a total.
2. **A loop with no end can take minutes to be explained.** With a reported choice of 59,049 values
   (ten genes), a `repeat_while` until a 1-in-4 fry is white ran for 204 s. It then blamed `max_bits`
   and didn't mention the loop, so a user may raise that limit and wait longer.
3. **Observing a whole spawn can overflow, though the odds are short.** Observing 4,200 fry that each
   have chance 3/4 stops at `max_bits`, where the odds are 1/2 and 1/2. With 4,000 it works.
4. **A formula that's built from itself has no limit.** The README's `size.plus(size.divided_by(10))`,
   24 times over, took 6.8 GB for two states. Each step doubles that, and there's no explanation.

Also, NOTES.md says that a variable can't be read outside the block that made it. It can if it's set
again first, as a test intends. The answer is right, so only that line is off.

### What I tried
- About 42,000 made-up programs against a separate model in Python's fractions, with nested culls,
  loops and branches, weights up to 2^63 - 1, and variables that leave their blocks. They agreed on
  the outcomes, the evidence, the floats, the percentages at 0 to 12 places, and which programs are
  impossible or refused. Each one that has odds ran at its `peak_states`, and stopped with one fewer.
- The edges of 64-bit division, `to_float()` around 10^-324, a variable reported twice, an empty
  program, another plan's variable as a cull's condition, `max_bits: 0` and 13 places.
- Percentages of a million outcomes. Ties took 0.1 s, and random weights 0.5 s. The slowest took 4 to
  5 s, for short fractions with 625 different primes below the line.
- A cull for each of 2,000 fry (5 s), 2,000 fry in one try, 20,000 culls in a row, 1,000 generations
  of a lethal gene, and 50 of culling on three genes at once.
- The demo, the benchmark and slow/as_a_dependency.sh.

## 2027-01-07, of d6fcea3
I looked where the review above didn't. I found no wrong answer, and one more slow run. The code
hasn't changed, so the bug above is still open too.

### Bug: a spawn takes 40 times as long when each fry has a `when` for each kind of parent
A keeper doesn't know how many copies of a red allele the parents have, and counts the red fry in a
spawn of 2,000. She chooses inside a branch, as NOTES.md says to, and keeps the default limits.

```stet
var plan = odds.Program()
copies = plan.choose("parents' copies", [(0, 1), (1, 4), (2, 6), (3, 4), (4, 1)])
reds = plan.define("reds", 0)
guesses = [(0, 3, 1), (1, 2, 1), (2, 1, 1), (3, 1, 2), (4, 1, 3)]
plan.repeat(2000, (edit fry) => {
  for (count, white, red) in guesses {
    fry.when(copies.equals(count), (edit theirs) => {
      theirs.set(reds, reds.plus(theirs.choose("red", [(0, white), (1, red)])))
    })
  }
})

found = plan.run([reds])
```

- **The right answer** is its odds in a few seconds. With a `repeat` inside each `when`, the same
  choices give the same fractions in 2.3 s, and hold 10,004 states to this plan's 12,004. README.md
  gives 1.2 s for a spawn of 2,000 from known parents, and doesn't warn about branches in a loop.
- **What it did:** it gave the right odds after 91 s. With 1,000 fry, it takes 6.4 s against 0.3 s.
- **Other guesses do it too.** Two kinds of mother, whose fry are red with chance 3/4 or 2/3, take
  31 s with two `when`s in the loop, and 2.7 s with one `when_else`. Mendel's 0, 1/4 and 1/2 take 83 s
  for 4,000 fry, against 7 s with the loops inside.

### For the owner to decide
These gave their odds, at a cost that README.md doesn't lead a user to expect.
1. **Earlier observations slow the crosses that follow, even of unrelated fish.** The benchmark's five
   genes take 0.4 s. After observing 3,000 other fry, each with chance 3/4, they take 11 s.
2. **Raising `max_bits` to observe a whole spawn is slow, even with four states.** Weighing two
   guesses, 3/4 and 7/10, takes 8 s for 10,000 red fry, and 64 s for 20,000.
3. **Many known fish with a branch for each take much memory, and no limit stops that.** Defining
   10,000 constants, and then testing each in a `when`, took 2.3 GB for four states. 2,000 took 87 MB.

### What I tried
- Three linked genes with crossovers, selfed for 1, 3 and 8 generations with a cull and an observation
  in each, up to 992 states and values near the ends of 64 bits. The outcomes and the evidence agreed
  with Python, and `chance_of` found each outcome. Each `max_bits` from 0 to 399 stopped the run or
  gave the same answer, and raising it never stopped a run that had worked.
- Spawns of 2,000 and 4,000 from unknown parents, against the binomial formula.
- 20,000 pairs of fractions of up to 25,000 bits against Python, for lowest terms, printing, `==`,
  `compare` and `to_float()`. They had Fibonacci neighbors, edges of limbs, and ties between floats.
- A `when_else` whose second closure fails, a block that's put back to an earlier copy of itself,
  `repeat` 0 times and (with no bearing) 2^56 times, and a label with quotes, braces and Japanese.
- For time alone: `when_else` 2,000 deep, culls 300 deep, and a sum of 20,000 variables.
