// Makes up programs, and compares the machine's answers with those of the plain version.

import odds { Formula, Limits, Odds, Program, Stopped, Variable }
import random
import ./census { states_needed }
import ./helpers { shown }
import ./model { Ratio, Sign, Step, Term, Trail, all_trails, ratio, variable_count }
import ./pruning { pruned }

// `trails` is how many times more the paths may multiply, which keeps the plain version quick.
type Maker { rng: random.Rng, trails: Int, is_in_try: Bool = false }

fn Maker.pick(edit self, numbers: [Int]) -> Int { numbers[@rng.below(numbers.size)] }

fn Maker.term(edit self, depth: Int) -> Term {
  match @rng.below(if depth == 0 { 12 } else { 24 }) {
    0 => :number(@pick([-1, 7, 1 << 40, -(1 << 31), Int.max_value(), Int.min_value()]))
    1..=3 => :number(@rng.below(4))
    4..=11 => :variable(@rng.below(variable_count))
    12..=13 => :then_else(@term(depth - 1), @term(depth - 1), @term(depth - 1))
    else => :pair(Sign.all[@rng.below(Sign.all.size)], @term(depth - 1), @term(depth - 1))
  }
}

// `runs` is how many times one path can go through this block.
fn Maker.block(edit self, size: Int, depth: Int, runs: Int) -> List<Step> {
  List.filled_by(size, _ => @step(depth, runs))
}

fn Maker.step(edit self, depth: Int, runs: Int) -> Step {
  target = @rng.below(variable_count)
  passes = @rng.below(4)
  match @rng.below(if depth == 0 { 8 } else { 14 }) {
    0..=1 => :set(target, @term(2))
    2..=6 => @choice(target, runs)
    7 if @is_in_try => @choice(target, runs)
    7 => :observe(:pair(:or_else, @term(1), @term(0)))
    8..=9 => :when_else(@term(1), @block(2, depth - 1, runs), @block(passes, depth - 1, runs))
    10 => :repeat(passes, @block(2, depth - 1, runs * passes))
    11 => :repeat_while(@term(1), passes, @block(3, depth - 1, runs * passes))
    else => @cull(target, depth, runs)
  }
}

// Half of the conditions read the try's last choice, so that they often go both ways in one state.
fn Maker.cull(edit self, target: Size, depth: Int, runs: Int) -> Step {
  was_in_try = replace(edit @is_in_try, true)
  chosen = @rng.below(variable_count)
  body = @block(@rng.below(3), depth - 1, runs) + [@choice(chosen, runs)]
  @is_in_try = was_in_try
  if @rng.below(2) == 0 { return :cull(target, body.reversed(), @term(1)) }
  :cull(target, body, :pair(:differs_from, :variable(chosen), @term(0)))
}

fn Maker.choice(edit self, target: Size, runs: Int) -> Step {
  count = 2 + @rng.below(2)
  if count.pow(runs) > @trails { return :set(target, @term(1)) }
  @trails /= count.pow(runs)
  var options =
    List.filled_by(count - 1, _ => (@term(1), @pick([0, 1, 1, 2, 3, 97, (1 << 61) - 1])))
  options.push((:number(@rng.below(4)), 1 + @rng.below(4)))
  :choose(target, options)
}

// Each variable starts with a choice, so that most conditions go both ways.
fn made_up(seed: u64) -> List<Step> {
  var maker = Maker { rng: random.new(seed), trails: 100 }
  openings = List.filled_by(variable_count, target => {
    Step.choose(target, [(:number(0), 1), (:number(1 + target), 2)])
  })

  openings + maker.block(5, 2, 1)
}

// A program has this many more variables, which only `padded` uses.
const spare_count = 2

// Adds steps that set only the spare variables, at any place in any block.
fn Maker.padded(edit self, steps: [Step]) -> List<Step> {
  var all = @padding(2)
  for step in steps {
    all.push(match step {
      :set(_, _) | :choose(_, _) | :observe(_) => step
      :when_else(term, yes, no) => :when_else(term, @padded(yes), @padded(no))
      :repeat(passes, body) => :repeat(passes, @padded(body))
      :repeat_while(term, passes, body) => :repeat_while(term, passes, @padded(body))
      :cull(target, body, term) => :cull(target, @padded(body), term)
    })

    all.append(@padding(2))
  }

  all
}

fn Maker.padding(edit self, depth: Int) -> List<Step> {
  List.filled_by(@rng.below(3), _ => {
    spare = variable_count + @rng.below(spare_count)
    read = Term.variable(variable_count + @rng.below(spare_count))
    term = Term.pair(Sign.all[@rng.below(Sign.all.size)], read, @term(1))
    match @rng.below(if depth == 0 { 2 } else { 5 }) {
      0 => Step.set(spare, term)
      1 => Step.choose(spare, [(term, 1), (@term(0), 96)])
      2 => Step.when_else(term, @padding(depth - 1), @padding(depth - 1))
      3 => Step.repeat(@rng.below(4), @padding(depth - 1))
      else => Step.cull(spare, @padding(depth - 1), term)
    }
  })
}

fn add_steps(edit program: Program, steps: [Step], variables: [Variable]) fails odds.Mistake {
  for step in steps {
    match step {
      :set(target, term) => program.set(variables[target], formula(term, variables))
      :choose(target, options) => {
        weighted = options.map(((term, weight)) => (formula(term, variables), weight))
        program.set(variables[target], program.choose("choice", weighted))
      }
      :observe(term) => program.observe("seen", formula(term, variables))
      :when_else(term, yes, no) if no.is_empty() => program.when(
        formula(term, variables),
        (edit block) => add_steps(edit block, yes, variables),
      )
      :when_else(term, yes, no) => program.when_else(
        formula(term, variables),
        (edit block) => add_steps(edit block, yes, variables),
        (edit block) => add_steps(edit block, no, variables),
      )
      :repeat(passes, body) =>
        program.repeat(passes, (edit block) => add_steps(edit block, body, variables))
      :repeat_while(term, passes, body) => {
        done = program.define("done", 0)
        condition = done.less_than(passes).and_also(formula(term, variables))
        program.repeat_while(condition, (edit block) => {
          add_steps(edit block, body, variables)
          block.set(done, done.plus(1))
        })
      }
      :cull(target, body, term) => {
        is_found = program.cull("found", (edit block) => {
          add_steps(edit block, body, variables)
          formula(term, variables)
        })

        program.set(variables[target], is_found)
      }
    }
  }
}

fn formula(term: Term, variables: [Variable]) -> Formula {
  match term {
    :number(n) => odds.number(n)
    :variable(index) => variables[index]
    :then_else(condition, yes, no) =>
      formula(condition, variables).then_else(formula(yes, variables), formula(no, variables))
    :pair(sign, a, b) => combined(sign, formula(a, variables), formula(b, variables))
  }
}

fn combined(sign: Sign, a: Formula, b: Formula) -> Formula {
  match sign {
    :plus => a.plus(b)
    :minus => a.minus(b)
    :times => a.times(b)
    :divided_by => a.divided_by(b)
    :modulo => a.modulo(b)
    :equals => a.equals(b)
    :differs_from => a.differs_from(b)
    :less_than => a.less_than(b)
    :at_most => a.at_most(b)
    :more_than => a.more_than(b)
    :at_least => a.at_least(b)
    :and_also => a.and_also(b)
    :or_else => a.or_else(b)
  }
}

fn run(steps: [Step], asked: [Int], limits: Limits = Limits {}) -> Odds {
  var program = Program()
  variables = List.filled_by(variable_count + spare_count, index => program.define("v{index}", 0))
  add_steps(edit program, steps, variables)
  program.run(asked.map(index => variables[index]), limits)
}

fn as_ratio(fraction: odds.Fraction) -> Ratio {
  Ratio { top: fraction.numerator, bottom: fraction.denominator }
}

fn expect_odds_of(trails: [Trail], asked: [Int], found: Odds) {
  var chances = Map<List<Int>, Ratio>(), total = ratio(0, 1)
  for trail in trails {
    edit chance = chances.get_or_insert(asked.map(index => trail.values[index]), ratio(0, 1))
    chance = chance.plus(trail.chance)
  }

  expect found.outcomes.map(outcome => outcome.values) == chances.keys().sorted()
  for outcome in found.outcomes {
    expect as_ratio(outcome.chance).times(as_ratio(found.evidence)).equals(chances[outcome.values])
    expect is_in_lowest_terms(outcome.chance) and found.chance_of(outcome.values) == outcome.chance
    beside = outcome.values.map(value => value ^ 1)
    expect found.chance_of(beside).numerator.is_zero() == not chances.has(beside)
    total = total.plus(as_ratio(outcome.chance))
  }

  expect total.equals(ratio(1, 1)) and is_in_lowest_terms(found.evidence)
}

fn is_in_lowest_terms(fraction: odds.Fraction) -> Bool {
  fraction.numerator.gcd(fraction.denominator).to_u64() == 1
}

const questions: List<List<Int>> = [[0, 1, 2, 3], [2, 0], [1], [3]]

type Ending = odds | impossible | fault

fn compare(seed: u64) -> Ending {
  steps = made_up(seed)
  asked = questions[seed % 4]

  // Pruning only comes into the answer if some path has a fault, since that may have no bearing.
  trails = (all_trails(steps) catch _ { all_trails(pruned(steps, asked)) }) catch _ {
    // If several paths go wrong, the two versions may meet different ones first.
    expect run(steps, asked) fails Stopped { reason: :value_overflow | :division_by_zero, .. }
    return :fault
  }

  if trails.is_empty() {
    expect run(steps, asked) fails Stopped { reason: :impossible, .. }
    return :impossible
  }

  expect_odds_of(trails, asked, run(steps, asked))
  :odds
}

test "the machine agrees with writing out every path" (seed: u64) { _ = compare(seed) }

test "the made-up programs end in every way, and most of them have odds" {
  set_time_limit(120s)
  endings = List.filled_by(200, seed => compare(u64(seed)))
  expect endings.count(ending => ending == :odds) > 100
  expect endings.has(:impossible) and endings.has(:fault)
}

test "tight limits can stop a run, but never change its answer" (seed: u64, states: u8, bits: u8) {
  steps = made_up(seed)
  roomy = run(steps, [0, 1]) catch Stopped(_) { return }
  limits = Limits { max_states: 1 + Int(states), max_bits: bits }
  tight = run(steps, [0, 1], limits) catch Stopped(stopped) {
    expect stopped.reason is :too_many_states(_, _) | :chance_overflow(_)
    return
  }

  expect tight.outcomes == roomy.outcomes and tight.evidence == roomy.evidence
  expect tight.peak_states <= limits.max_states
}

// All that a run tells its caller.
fn told(steps: [Step], asked: [Int], limits: Limits) -> Text {
  found = run(steps, asked, limits) catch Stopped(stopped) { return "{stopped}" }
  "{shown(found)}, with evidence {found.evidence} and {found.peak_states} states"
}

test "steps that have no bearing change nothing that a run gives" (
  seed: u64,
  states: u8,
  bits: u8,
) {
  steps = made_up(seed)
  asked = questions[seed % 4]
  var maker = Maker { rng: random.new(~seed), trails: 0 }
  padded = maker.padded(steps)
  for limits in [Limits {}, Limits { max_states: 1 + Int(states), max_bits: bits }] {
    expect told(padded, asked, limits) == told(steps, asked, limits)
  }
}

// Returns how many states the program needs, or none if it has no odds.
fn compare_states(seed: u64) -> Int? {
  steps = made_up(seed)
  asked = questions[seed % 4]
  needed = states_needed(pruned(steps, asked), asked) catch _ { return none }
  found = run(steps, asked, Limits { max_states: needed }) catch Stopped(stopped) {
    expect stopped.reason == :impossible
    return none
  }

  expect found.peak_states == needed and run(steps, asked).peak_states == needed
  if needed == 1 { return needed }  // No limit is lower.
  expect run(steps, asked, Limits { max_states: needed - 1 }) fails Stopped {
    reason: :too_many_states(needed, needed - 1),
    ..,
  }

  needed
}

test "a run needs one state for each way that the variables that matter can be" (seed: u64) {
  _ = compare_states(seed)
}

test "the made-up programs need many different numbers of states" {
  set_time_limit(120s)
  counts = List.filled_by(200, seed => compare_states(u64(seed))).filter_map(count => count)
  expect counts.size > 100 and Set.of(counts).size > 15
}

fn sets(steps: [Step], index: Int) -> Bool {
  steps.any(step => match step {
    :set(target, _) | :choose(target, _) => target == index
    :observe(_) => false
    :when_else(_, yes, no) => sets(yes, index) or sets(no, index)
    :repeat(_, body) | :repeat_while(_, _, body) => sets(body, index)
    :cull(target, body, _) => target == index or sets(body, index)
  })
}

// This asks the machine alone, so it doesn't share the plain version's idea of a cull.
test "a cull changes neither the evidence nor the odds of what it doesn't set" (seed: u64) {
  steps = made_up(seed)
  var maker = Maker { rng: random.new(~seed), trails: 100 }
  cull = maker.cull(variable_count, 2, 1)
  others = List.filled_by(variable_count, index => index).filter(index => not sets([cull], index))
  before = run(steps, others) catch Stopped(_) { return }

  // Observing that the result is 0 or 1 gives the cull a bearing.
  is_either = Step.observe(:pair(:at_most, :variable(variable_count), :number(1)))
  after = run(steps + [cull, is_either], others) catch Stopped(stopped) {
    expect stopped.reason is :value_overflow | :division_by_zero
    return
  }

  expect after.outcomes == before.outcomes and after.evidence == before.evidence
}
