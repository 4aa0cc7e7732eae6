// Checks runs that are far larger than the made-up programs, against answers from a formula.

import odds { Fraction, Limits, Odds, Places, Program, Stopped, Variable }
import /support/koi { Guess, bought, fry_of, look_for_white, reds_in_spawn }
import /support/scripts { Wrong, nat }

// The default limit holds exactly these states. Each digit's weight is one more than the digit.
fn a_million_outcomes() {
  var plan = Program()
  digits = List.filled_by(6, _ => plan.choose("digit", List.filled_by(10, n => (n, n + 1))))
  found = plan.run(digits)
  if found.outcomes.size != 1_000_000 { fail Wrong { what: "the number of outcomes" } }
  for outcome in found.outcomes {
    var weight = 1
    for digit in outcome.values { weight *= digit + 1 }
    if outcome.chance != Fraction(nat(weight), nat(55).pow(6)) {
      fail Wrong { what: "the chance of {outcome.values}" }
    }
  }

  for places in [0, 4, 12] { check_percentages(found, places, 55.pow(6)) }
}

// Each outcome's chance is the product of one more than each of its digits, out of `total`.
fn check_percentages(found: Odds, places: Places, total: Int) {
  whole = 10.pow(places + 2)
  var rows = List<(Int, Int)>()
  for outcome in found.percentages(places) {
    var weight = 1
    for digit in outcome.values { weight *= digit + 1 }
    units = outcome.percentage.units
    if (i128(units) * total - i128(weight) * whole).abs() >= total {
      fail Wrong { what: "the percentage of {outcome.values}" }
    }

    rows.push((weight, units))
  }

  rows.sort()
  units = rows.map(row => row.1)
  if units.size != found.outcomes.size or units.sum() != whole or not units.is_sorted() {
    fail Wrong { what: "the percentages with {places} places" }
  }
}

// With no places, they all tie for the hundred units that there are.
fn a_million_even_percentages() {
  var plan = Program()
  digits = List.filled_by(6, _ => plan.choose_evenly("digit", List.filled_by(10, n => n)))
  found = plan.run(digits)
  for places in [0, 4] {
    rounded = found.percentages(places)
    if rounded.size != 1_000_000 { fail Wrong { what: "the number of percentages" } }
    for at, outcome in rounded {
      expected = if places == 4 { "0.0001%" } else if at < 100 { "1%" } else { "0%" }
      if outcome.values != found.outcomes[at].values or "{outcome.percentage}" != expected {
        fail Wrong { what: "the even percentage of {outcome.values}" }
      }
    }
  }
}

// The two chances have over 6,000 bits above the line.
fn percentages_of_long_fractions() {
  var plan = Program()
  reds = reds_in_spawn(edit plan, 2000, Guess { white: 7, red: 3 })
  found = plan.run([plan.define("enough", reds.at_least(600))])
  rounded = found.percentages(4) + found.percentages(12)
  shown = rounded.map(outcome => "{outcome.values}={outcome.percentage}").join(" ")
  if shown != "[0]=49.1565% [1]=50.8435% [0]=49.156527964851% [1]=50.843472035149%" {
    fail Wrong { what: "the percentages {shown}" }
  }
}

// The chances are binomial, and their denominators have thousands of bits.
fn a_large_spawn(size: Size) {
  var plan = Program()
  reds = reds_in_spawn(edit plan, size, Guess { white: 7, red: 3 })
  found = plan.run([reds])

  // `ways` over `orders` is the binomial coefficient.
  var ways = nat(1), orders = nat(1)
  for count in 0..=size {
    top = ways.mul(nat(3).pow(count)).mul(nat(7).pow(size - count))
    if found.chance_of([count]) != Fraction(top, orders.mul(nat(10).pow(size))) {
      fail Wrong { what: "the chance of {count} red fry" }
    }

    ways = ways.mul(nat(size - count))
    orders = orders.mul(nat(count + 1))
  }
}

// Selfing halves the chance that a gene is mixed, and the genes are independent. However many
// generations there are, they need no more states than one does.
fn many_generations(genes: Size, generations: Size) -> Int {
  var plan = Program()
  fish: List<Variable> = List.filled_by(genes, _ => bought(edit plan))
  plan.repeat(generations, (edit young) => {
    for copies in fish { young.set(copies, fry_of(edit young, copies, copies)) }
  })

  found = plan.run(fish)
  all_mixed = Fraction(nat(1), nat(2).pow(genes * (generations + 1)))
  if found.chance_of(List.filled(genes, 1)) != all_mixed {
    fail Wrong { what: "the chance of {genes} mixed genes" }
  }

  found.peak_states
}

// The tries fill the default limit. A tank keeps fry up to a size of its own, or none at all, and
// its chance is shared evenly among those sizes.
fn a_million_tries() {
  var plan = Program()
  pond = plan.choose_evenly("pond", List.filled_by(500, n => n))
  tank = plan.choose_evenly("tank", List.filled_by(500, n => n))
  size = plan.define("size", -1)
  is_found = plan.cull("found", (edit spawn) => {
    spawn.set(size, spawn.choose_evenly("size", [0, 1, 2, 3]))
    size.less_than(tank.modulo(5))
  })

  found = plan.run([pond, tank, size, is_found])
  if found.peak_states != 1_000_000 or found.outcomes.size != 50_000 * (1 + 1 + 2 + 3 + 4) {
    fail Wrong { what: "the number of tries" }
  }

  for outcome in found.outcomes {
    sizes = outcome.values[1] % 5
    is_possible = if sizes == 0 {
      outcome.values[2..] == [-1, 0]
    } else {
      0 <= outcome.values[2] < sizes and outcome.values[3] == 1
    }

    if not is_possible or outcome.chance != Fraction(nat(1), nat(250_000 * max(sizes, 1))) {
      fail Wrong { what: "the chance of {outcome.values} after a cull" }
    }
  }
}

// The loop on a condition has ended by the time that the spawn's chances overflow.
fn an_overflow_after_a_loop() {
  var plan = Program()
  _ = look_for_white(edit plan, 3)
  reds = reds_in_spawn(edit plan, 4200, Guess { white: 1, red: 3 })
  _ = plan.run([reds]) catch Stopped(stopped) {
    if stopped.reason == :chance_overflow(8192) and stopped.activity == `choosing "red"` { return }
    fail Wrong { what: "the explanation that {stopped}" }
  }

  fail Wrong { what: "the odds of a spawn that should overflow" }
}

fn main() {
  a_million_outcomes()
  a_million_even_percentages()
  percentages_of_long_fractions()
  a_million_tries()
  a_large_spawn(1000)
  an_overflow_after_a_loop()
  if many_generations(9, 20) != many_generations(9, 1) {
    fail Wrong { what: "the number of states after 20 generations" }
  }
}
