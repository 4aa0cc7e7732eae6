// Leaves out the instructions that have no bearing on what a run reports or observes, and refuses a
// program that could read a variable where it has no value. refusals.stet has the other refusals.
//
// One pass through the code notes what each instruction needs: those that may have set the values
// that it reads, and the branch, loop or cull that it's in. A read that may have no source is
// refused, and the needs are then followed back. Going round each loop until nothing changed would
// be simpler, but would take a sweep for each variable that a value is handed through.

must only panic explicitly

import ./bytecode { Address, Block, Instruction, checks_in, jumps_stay_inside }
import ./failures { Mistake }
import ./formula { Symbol }
import ./states { Slot }

type Node =
  | instruction(Address)
  // A variable's value where two ways meet, by the `control` of the block that may have set it.
  | meeting(Address, Slot)

// A side of a branch, a loop's body or a cull. `control` is the jump that comes just before it.
type Scope { control: Address, end: Address, changes: Map<Slot, Change> = Map() }

// The sources of a variable that a block sets: before the block, and by the other way to its end.
type Change { before: Node?, other_way: Node? }

type Graph {
  needs: Map<Node, List<Node>> = Map(),
  // Where each variable's value comes from, at this point. One that may be unset has no source.
  sources: Map<Slot, Node> = Map(),
  // The blocks that this point is in, with the innermost last.
  scopes: List<Scope> = [],
}

// It fails if a variable could be read or reported before it's set, even by a step that has no
// bearing.
pub fn trim(program: Block, reported: [Symbol]) -> Block fails Mistake {
  // No observation is left out, added or changed, and nor is what stops a loop with no end.
  claim if succeeds {
    checks_in(result.instructions) == checks_in(program.instructions)
  }

  code = program.instructions
  graph = trace(code)
  var wanted = Set<Node>()
  for symbol in reported { wanted.add(graph.source_of(symbol)) }
  for at, instruction in code {
    invariant every k in 0..at {
      code[k] is not :observe(_, _) | :count_pass(_) or wanted.has(:instruction(k))
    }

    if instruction is :observe(_, _) | :count_pass(_) { wanted.add(:instruction(at)) }
  }

  graph.follow_needs(edit wanted)
  program.only(List.filled_by(code.size, at => wanted.has(:instruction(at))))
}

fn trace(code: [Instruction]) -> Graph fails Mistake {
  proved require jumps_stay_inside(code)

  var graph = Graph {}
  for at, instruction in code {
    node = Node.instruction(at)
    if graph.scopes.last() is some(scope) {
      control = Node.instruction(scope.control)
      graph.add_need(node, control)

      // If anything in a cull has a bearing, then so has which tries it keeps.
      if instruction is :try_again(_, _) { graph.add_need(control, node) }
    }

    if instruction is :jump_unless(_, distance) { graph.open_scope(code, at, at + distance) }
    if instruction is :jump(distance) and distance > 0 { graph.change_sides(at, at + distance) }
    for symbol in instruction.reads() {
      // A variable that may be unset before a cull can't be read after it, so its copy isn't
      // needed.
      if instruction is :save(_, _) and not graph.sources.has(symbol.slot) { continue }
      graph.add_need(node, graph.source_of(symbol))
    }

    if instruction.target() is some(target) { graph.set_source(target.slot, node) }
    while graph.scopes.last()?.end == at + 1 { graph.close_scope() }
  }

  graph
}

fn Graph.source_of(self, symbol: Symbol) -> Node fails Mistake {
  @sources.get(symbol.slot) else fail :unset_variable(symbol.name)
}

fn Graph.add_need(edit self, node: Node, needed: Node) {
  @needs.get_or_insert(node, []).push(needed)
}

fn Graph.set_source(edit self, slot: Slot, source: Node) {
  before = @sources.put(slot, source)
  if edit @scopes.last() is some(scope) {
    _ = scope.changes.get_or_insert(slot, Change { before, other_way: before })
  }
}

fn Graph.open_scope(edit self, code: [Instruction], at: Address, end: Address) {
  proved require end <= code.size

  // A loop needs its jump back, and each pass may read what the last one set.
  if end > at and code[end - 1] is :jump(distance) and distance == at - (end - 1) {
    @add_need(:instruction(at), :instruction(end - 1))
    for instruction in code[at..end] {
      slot = instruction.target()?.slot else continue
      source = @sources.get(slot) else continue
      @add_need(:meeting(at, slot), source)
      @set_source(slot, :meeting(at, slot))
    }
  }

  @scopes.push(Scope { control: at, end })
}

// Goes on to a branch's second side, which starts from the same values as the first.
fn Graph.change_sides(edit self, at: Address, end: Address) {
  edit scope = @scopes.last() else panic("a jump forward is inside its branch")
  for slot, edit change in scope.changes {
    change.other_way = restore(edit @sources, slot, change.before)
  }

  scope.control = at
  scope.end = end
}

fn Graph.close_scope(edit self) {
  proved require not @scopes.is_empty()

  scope = @scopes.pop() else never
  for slot, change in scope.changes {
    this_way = restore(edit @sources, slot, change.before)
    if this_way is some(one) and change.other_way is some(other) {
      meeting = Node.meeting(scope.control, slot)
      @add_need(meeting, one)
      @add_need(meeting, other)
      @set_source(slot, meeting)
    }
  }
}

// Gives a variable an earlier source, and returns the one that it had.
fn restore(edit sources: Map<Slot, Node>, slot: Slot, source: Node?) -> Node? {
  if source is some(node) { sources.put(slot, node) } else { sources.swap_remove(slot) }
}

// Adds all that the nodes need, however indirectly.
fn Graph.follow_needs(self, edit nodes: Set<Node>) {
  claim every node in old nodes { nodes.has(node) }

  var followed = 0
  while followed < nodes.size {
    if @needs.get(nodes.key_at(followed)) is some(needed) { nodes.extend(needed) }
    followed += 1
  }
}
