// A koi keeper's plan for Hana and Taro, under her own guesses about two genes.

import odds { Formula, Program, Variable }

// How many copies a fish has of each allele, from 0 to 2.
data Fish { mirror: Variable, red: Variable }

// Her first guess is that mirror scales are recessive.
fn has_mirror_scales(fish: Fish) -> Formula { fish.mirror.equals(2) }

// Her second is that two copies of red always show, and one copy shows in one fish out of four.
fn shows_red(edit plan: Program, fish: Fish) -> Variable {
  plan.choose("shows red", [(fish.red.equals(2), 3), (fish.red.at_least(1), 1)])
}

// A fish from the dealer, where a third of the alleles are mirror and half are red.
fn bought_fish(edit plan: Program) -> Fish {
  Fish {
    mirror: plan.choose("mirror", [(0, 4), (1, 4), (2, 1)]),
    red: plan.choose("red", [(0, 1), (1, 2), (2, 1)]),
  }
}

fn inherit(edit plan: Program, gene: Str, mother: Variable, father: Variable) -> Variable {
  egg = plan.choose_evenly("egg", [mother.at_least(1), mother.equals(2)])
  sperm = plan.choose_evenly("sperm", [father.at_least(1), father.equals(2)])
  plan.define(gene, egg.plus(sperm))
}

fn cross(edit plan: Program, mother: Fish, father: Fish) -> Fish {
  Fish {
    mirror: inherit(edit plan, "mirror", mother.mirror, father.mirror),
    red: inherit(edit plan, "red", mother.red, father.red),
  }
}

fn Fish.become(self, edit plan: Program, other: Fish) {
  plan.set(@mirror, other.mirror)
  plan.set(@red, other.red)
}

// Looks through a spawn until there's a red fry. Hana is red, so she can always give one.
fn red_breeder(edit plan: Program, hana: Fish, father: Fish) -> Fish {
  breeder = Fish { mirror: plan.define("mirror", 0), red: plan.define("red", 0) }
  _ = plan.cull("a red breeder", (edit spawn) => {
    breeder.become(edit spawn, cross(edit spawn, hana, father))
    shows_red(edit spawn, breeder)
  })

  breeder
}

// Prints the odds for one fry. It adds to a copy of the plan, so the caller's is unchanged.
fn print_fry(title: Str, take plan: Program, mother: Fish, father: Fish) {
  fry = cross(edit plan, mother, father)
  found = plan.run([shows_red(edit plan, fry), plan.define("is mirror", has_mirror_scales(fry))])
  Console.print("{title} (at most {found.peak_states} states)")
  for outcome in found.percentages(1) {
    color = ["white", "red"][outcome.values[0]]
    scales = ["scaled", "mirror"][outcome.values[1]]
    percent = "{outcome.percentage}".pad_start(6)
    chance = found.chance_of(outcome.values)
    Console.print("  {"{color} {scales}".pad_end(12)} {percent}  {chance}")
  }
}

fn main() {
  var plan = Program()
  hana = bought_fish(edit plan)
  plan.observe("Hana is red", shows_red(edit plan, hana))
  plan.observe("Hana has mirror scales", has_mirror_scales(hana))
  taro = bought_fish(edit plan)
  plan.observe("Taro is white", shows_red(edit plan, taro).is_false())
  plan.observe("Taro is fully scaled", has_mirror_scales(taro).is_false())
  print_fry("A fry of Hana and Taro", plan, hana, taro)

  mirrors = plan.define("mirror fry", 0)
  plan.repeat(5, (edit spawn) => {
    spawn.set(mirrors, mirrors.plus(has_mirror_scales(cross(edit spawn, hana, taro))))
  })

  plan.observe("none of last year's five had mirror scales", mirrors.equals(0))
  print_fry("The same, given that last year's five were all scaled", plan, hana, taro)

  daughter = red_breeder(edit plan, hana, taro)
  print_fry("A fry of Taro and a daughter, culling until she's red", plan, daughter, taro)

  mother = cross(edit plan, hana, taro)
  father = cross(edit plan, hana, taro)
  plan.repeat(4, (edit generation) => {
    sister = cross(edit generation, mother, father)
    brother = cross(edit generation, mother, father)
    mother.become(edit generation, sister)
    father.become(edit generation, brother)
  })

  print_fry("A fry of the sixth generation, crossing siblings each time", plan, mother, father)

  plan.observe("Hana has no red allele", hana.red.equals(0))
  print_fry("With a hunch about Hana", plan, hana, taro) catch e {
    Console.print("With a hunch about Hana, {e}")
  }
}
