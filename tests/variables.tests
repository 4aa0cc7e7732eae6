// Which programs a variable can be used with.

import odds { Formula, Mistake, Program, Variable }

type Parents = [Variable; 2]

// The parents have the same name, so only their places tell them apart.
fn start() -> (Program, Parents) {
  var plan = Program()
  parents = [plan.choose_evenly("parent", [0, 1]), plan.choose_evenly("parent", [1, 2])]
  (plan, parents)
}

// Each of these differs from some other in just one detail.
fn formulas(parents: Parents) -> List<Formula> {
  [mother, father] = parents
  [
    odds.number(0),
    odds.number(1),
    mother,
    father,
    mother.plus(father),
    mother.minus(father),
    father.minus(mother),
    mother.then_else(1, 2),
    mother.then_else(2, 1),
  ]
}

const kinds_of_step = 18

// Adds steps that make one variable called "fry", and returns it. No two kinds are the same.
fn add_fry(edit plan: Program, parents: Parents, kind: Int, value: Formula) -> Variable {
  [mother, father] = parents
  var made = List<Variable>()
  match kind {
    0 => return plan.define("fry", value)
    1 => return plan.choose("fry", [(value, 1), (odds.number(7), 1)])
    2 => return plan.choose("fry", [(value, 1), (odds.number(7), 2)])
    3 => return plan.choose("fry", [(odds.number(7), 1), (value, 2)])
    4 => plan.set(mother, value)
    5 => plan.set(father, value)
    6 => plan.observe("seen", value)
    7 => plan.when(value, (edit block) => block.set(mother, 0))
    8 => plan.when(value, (edit block) => block.set(mother, 1))
    9 => plan.when_else(value, (edit block) => block.set(mother, 0), (edit _) => {})
    10 => plan.when_else(value, (edit _) => {}, (edit block) => block.set(mother, 0))
    11 => plan.repeat_while(value, (edit block) => block.set(mother, 0))
    12 => {
      plan.when(value, (edit _) => {})
      plan.set(mother, 0)
    }
    13 => plan.when(value, (edit block) => made.push(block.define("fry", mother)))
    14 => plan.repeat_while(value, (edit block) => made.push(block.define("fry", mother)))
    15 => plan.repeat(1, (edit block) => made.push(block.define("fry", value)))
    16 => plan.repeat(2, (edit block) => made.push(block.define("fry", value)))
    else => plan.observe("heard", value)
  }

  made.pop() else plan.define("fry", mother)
}

// Setting a variable is allowed even outside its block, so only a foreign one is a mistake here.
fn is_refused(take plan: Program, variable: Variable) -> Bool {
  plan.set(variable, 0)
  _ = plan.run([], odds.Limits { max_passes: 0 }) catch e {
    return e is Mistake(:foreign_variable(_))
  }

  false
}

test "copies of a plan share the variables from before they differed, and no others" {
  (shared, parents) = start()
  var copies = List<(Program, Variable)>()
  for kind in 0..kinds_of_step {
    for value in formulas(parents) {
      var plan = copy shared
      fry = add_fry(edit plan, parents, kind, value)
      copies.push((plan, fry))
    }
  }

  for at, (plan, _) in copies {
    for parent in parents { expect not is_refused(plan, parent) }
    for maker, (_, fry) in copies { expect is_refused(plan, fry) == (maker != at) }
  }
}
