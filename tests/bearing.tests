// Only the steps that have a bearing on what's reported or observed are run.

import odds { Program, Variable }
import ./helpers { shown }

fn bought(edit plan: Program) -> Variable { plan.choose("bought", [(0, 1), (1, 2), (2, 1)]) }

fn fry_of(edit plan: Program, mother: [Variable], father: [Variable]) -> List<Variable> {
  List.filled_by(mother.size, gene => {
    egg = plan.choose_evenly("egg", [mother[gene].at_least(1), mother[gene].equals(2)])
    sperm = plan.choose_evenly("sperm", [father[gene].at_least(1), father[gene].equals(2)])
    plan.define("fry", egg.plus(sperm))
  })
}

fn cross_siblings(edit plan: Program, mother: [Variable], father: [Variable]) {
  sister = fry_of(edit plan, mother, father)
  brother = fry_of(edit plan, mother, father)
  for at, gene in mother { plan.set(gene, sister[at]) }
  for at, gene in father { plan.set(gene, brother[at]) }
}

test "asking about one gene takes 30 states, however many the plan has" {
  genes = each(1, 5, 20)
  var pond = Program()
  mother = List.filled_by(genes, _ => bought(edit pond))
  father = List.filled_by(genes, _ => bought(edit pond))
  if each(true, false) {
    pond.repeat(4, (edit generation) => cross_siblings(edit generation, mother, father))
  } else {
    for _ in 0..4 { cross_siblings(edit pond, mother, father) }
  }

  for gene in [mother[0], mother[genes - 1]] {
    found = pond.run([gene])
    expect shown(found) == "[0]=3/8 [1]=1/4 [2]=3/8"
    expect "{found.evidence}" == "1" and found.peak_states == 30
  }
}
