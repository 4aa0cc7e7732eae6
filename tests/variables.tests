// Which programs a variable can be used with. unset_variables.tests has where it can be read.

import odds { Formula, Mistake, Program, Variable }
import ./helpers { shown }

test "another program's variable isn't mistaken for one of this one's" {
  var pond = Program(), other = Program()
  color = pond.define("color", 1)
  scales = other.define("scales", 2)
  expect pond.run([scales]) fails Mistake.foreign_variable("scales")
  pond.set(scales, 3)
  expect pond.run([color]) fails Mistake.foreign_variable("scales")
  expect Program().run([color]) fails Mistake.foreign_variable("color")
  expect other.run([other.define("sum", scales.plus(color))]) fails Mistake.foreign_variable(
    "color"
  )
}

test "a fry from one copy of a plan isn't mistaken for the other copy's fry" {
  var with_taro = Program()
  egg = with_taro.choose_evenly("egg", [0, 1])
  var with_jiro = copy with_taro
  _ = with_taro.define("fry", egg.plus(0))
  jiros_fry = with_jiro.define("fry", egg.plus(1))
  expect shown(with_jiro.run([jiros_fry])) == "[1]=1/2 [2]=1/2"
  expect with_taro.run([jiros_fry]) fails Mistake.foreign_variable("fry")
}

test "the results of two culls that differ only in their conditions aren't mistaken" {
  var easy = Program(), hard = Program()
  _ = easy.cull("found", (edit _) => 1)
  expect easy.run([hard.cull("found", (edit _) => 0)]) fails Mistake.foreign_variable("found")
}

test "a cull's condition can't read a variable of another plan" {
  var plan = Program(), other = Program()
  theirs = other.define("theirs", 1)
  _ = plan.cull("found", (edit _) => theirs)
  expect plan.run([]) fails Mistake.foreign_variable("theirs")
}

test "another program's variable is refused, even in a step with no bearing" {
  var plan = Program(), other = Program()
  x = plan.choose_evenly("x", [0, 1])
  _ = plan.define("y", other.define("theirs", 1))
  expect plan.run([x]) fails Mistake.foreign_variable("theirs")
}

type Parents = [Variable; 2]

// The parents have the same name, so only their places tell them apart.
fn start() -> (Program, Parents) {
  var plan = Program()
  parents = [plan.choose_evenly("parent", [0, 1]), plan.choose_evenly("parent", [1, 2])]
  (plan, parents)
}

// Each of these differs from some other in just one detail.
fn formulas(parents: Parents) -> List<Formula> {
  [mother, father] = parents
  [
    odds.number(0),
    odds.number(1),
    mother,
    father,
    mother.plus(father),
    mother.minus(father),
    father.minus(mother),
    mother.then_else(1, 2),
    mother.then_else(2, 1),
  ]
}

// How a variable is made, or what comes before it.
type FryKind =
  | defined
  | chosen_evenly
  | chosen_unevenly
  | chosen_in_reverse
  | after_setting_mother
  | after_setting_father
  | after_observation
  | after_observation_with_other_label
  | after_branch
  | after_branch_with_other_value
  | after_first_side
  | after_second_side
  | after_loop
  | after_empty_branch
  | in_branch
  | in_loop
  | in_one_pass
  | in_two_passes

// Adds steps that make one variable called "fry", and returns it. No two kinds are the same.
fn add_fry(edit plan: Program, parents: Parents, kind: FryKind, value: Formula) -> Variable {
  [mother, father] = parents
  var made = List<Variable>()
  match kind {
    :defined => return plan.define("fry", value)
    :chosen_evenly => return plan.choose("fry", [(value, 1), (odds.number(7), 1)])
    :chosen_unevenly => return plan.choose("fry", [(value, 1), (odds.number(7), 2)])
    :chosen_in_reverse => return plan.choose("fry", [(odds.number(7), 1), (value, 2)])
    :after_setting_mother => plan.set(mother, value)
    :after_setting_father => plan.set(father, value)
    :after_observation => plan.observe("seen", value)
    :after_observation_with_other_label => plan.observe("heard", value)
    :after_branch => plan.when(value, (edit block) => block.set(mother, 0))
    :after_branch_with_other_value => plan.when(value, (edit block) => block.set(mother, 1))
    :after_first_side => plan.when_else(value, (edit block) => block.set(mother, 0), (edit _) => {})
    :after_second_side =>
      plan.when_else(value, (edit _) => {}, (edit block) => block.set(mother, 0))
    :after_loop => plan.repeat_while(value, (edit block) => block.set(mother, 0))
    :after_empty_branch => {
      plan.when(value, (edit _) => {})
      plan.set(mother, 0)
    }
    :in_branch => plan.when(value, (edit block) => made.push(block.define("fry", mother)))
    :in_loop => plan.repeat_while(value, (edit block) => made.push(block.define("fry", mother)))
    :in_one_pass => plan.repeat(1, (edit block) => made.push(block.define("fry", value)))
    :in_two_passes => plan.repeat(2, (edit block) => made.push(block.define("fry", value)))
  }

  made.pop() else plan.define("fry", mother)
}

// Setting a variable is allowed even outside its block, so only a foreign one is a mistake here.
fn is_refused(take plan: Program, variable: Variable) -> Bool {
  plan.set(variable, 0)
  _ = plan.run([], odds.Limits { max_passes: 0 }) catch e {
    return e is Mistake(:foreign_variable(_))
  }

  false
}

test "copies of a plan share the variables from before they differed, and no others" {
  (shared, parents) = start()
  var copies = List<(Program, Variable)>()
  for kind in FryKind.all {
    for value in formulas(parents) {
      var plan = copy shared
      fry = add_fry(edit plan, parents, kind, value)
      copies.push((plan, fry))
    }
  }

  for at, (plan, _) in copies {
    for parent in parents { expect not is_refused(plan, parent) }
    for maker, (_, fry) in copies { expect is_refused(plan, fry) == (maker != at) }
  }
}
