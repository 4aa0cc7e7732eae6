// Finds where each variable dies, which is where nothing later can read its value.

must only panic explicitly

part proofs/liveness

import ./bytecode { Address, Instruction, jumps_stay_inside }
import ./states { Slot }

// The variables to clear in the states that go on from an instruction, and in those that jump.
pub data Deaths { going_on: List<Slot> = [], jumping: List<Slot> = [] }

// `deaths` has an entry for each instruction. `live` has the variables that the states at each
// address are left with, and one more entry for the end.
pub data Lifetimes { deaths: List<Deaths>, live: ProofOnly<List<Set<Slot>>> }

// Clearing these leaves every state at an address with the same variables, however it got there,
// and they include all that the instruction reads.
pub spec fn Deaths.suit(self, instruction: Instruction, at: Int, live: [Set<Slot>]) -> Bool {
  0 <= at < live.size - 1
    and (every slot: Slot { not instruction.reads_slot(slot) or live[at].has(slot) })
    and (instruction is :jump(_) or every slot: Slot {
      live[at + 1].has(slot)
        == ((live[at].has(slot) or instruction.sets_slot(slot)) and not @going_on.has(slot))
    })
    and if instruction.distance() is some(distance) {
      0 <= at + distance < live.size and every slot: Slot {
        live[at + distance].has(slot) == (live[at].has(slot) and not @jumping.has(slot))
      }
    } else {
      true
    }
}

// The code has to be trimmed, which makes sure that no variable is read before it's set.
internal fn find_lifetimes(code: [Instruction], reported: [Slot]) -> Lifetimes {
  proved require jumps_stay_inside(code)
  claim result.deaths.size == code.size and result.live.size == code.size + 1
  claim every at, instruction in code { result.deaths[at].suit(instruction, at, result.live) }
  claim every slot: Slot {
    not result.live[0].has(slot) and result.live[code.size].has(slot) == reported.has(slot)
  }

  // The live variables are only kept for the addresses that are jumped to.
  var live_at = jump_targets(code)
  nothing = Set<Slot>()
  spec var all: List<Set<Slot>> = range_list(0, code.size + 1).map(_ => nothing)

  // A jump back is reached before what's live at its destination is known, so this goes through the
  // code until a sweep learns nothing. The sets only grow, so it ends.
  var deaths = List.filled(code.size, Deaths {})
  loop {
    // What has been found so far is right, though it may not be complete.
    invariant is_partly_known(code, reported, all, live_at)

    var live = Set.of(reported)
    proof learning(code, reported, all, code.size, live)
    spec known = live_at
    var has_learned = learn(edit live_at, code.size, live)
    proof noting(code, all, known, live_at, code.size, live)
    spec all = all.with_item_at(code.size, live)
    for at in reverse 0..code.size {
      invariant identical(live, all[at])
        and every slot: Slot { all[code.size].has(slot) == reported.has(slot) }
      invariant has_learned
        or every later in at..code.size { deaths[later].suit(code[later], later, all) }

      spec (before, noted) = (all, live_at)
      deaths[at] = step_back(code[at], at, live_at, edit live, proof_only(all))
      proof learning(code, reported, all, at, live)
      if learn(edit live_at, at, live) { has_learned = true }
      proof noting(code, all, noted, live_at, at, live)
      spec all = all.with_item_at(at, live)
      prove if not has_learned { deaths[at].suit(code[at], at, all) }
      prove every later in at + 1..code.size {
        if not has_learned { deaths[later].suit(code[later], later, all) }
      } by {
        still_suits(deaths[later], code[later], later, before, at, live)
      }
    }

    if not live.is_empty() { panic("trimmed code sets each variable before it's read") }
    if not has_learned { return Lifetimes { deaths, live: proof_only(all) } }
  }
}

fn jump_targets(code: [Instruction]) -> Map<Address, Set<Slot>> {
  proved require jumps_stay_inside(code)
  claim has_every_target(code, result)
  claim every at, known in result { at <= code.size and known.is_empty() }

  var targets = Map<Address, Set<Slot>>()
  for at, instruction in code {
    if instruction.distance() is some(distance) { targets[at + distance] = Set() }
  }

  targets
}

// Notes what's live at an address, if it's jumped to. Returns whether any of that is new.
fn learn(edit live_at: Map<Address, Set<Slot>>, at: Address, live: Set<Slot>) -> Bool {
  claim every other: Address {
    live_at.has(other) == (old live_at).has(other)
      and (other == at or identical(live_at.get(other), (old live_at).get(other)))
  }

  claim if (old live_at).get(at) is some(known) {
    every slot: Slot {
      live_at[at].has(slot) == (known.has(slot) or live.has(slot))
        and (result or known.has(slot) or not live.has(slot))
    }
  }

  edit known = live_at.get(at) else return false
  if known.has_all(live) { return false }
  known.add_all(live)
  true
}

// Changes `live` from the variables that are live at the next address to those live at this one.
fn step_back(
  instruction: Instruction,
  at: Address,
  live_at: Map<Address, Set<Slot>>,
  edit live: Set<Slot>,
  all: ProofOnly<List<Set<Slot>>>,
) -> Deaths {
  proved require at + 1 < all.size, identical(live, all[at + 1]), agrees_with(live_at, all)
  proved require if instruction.distance() is some(distance) { live_at.has(at + distance) }
  claim every slot: Slot { live.has(slot) == is_needed(instruction, at, all, slot) }
  claim instruction is :jump(_) or every slot: Slot {
    all[at + 1].has(slot)
      == ((live.has(slot) or instruction.sets_slot(slot)) and not result.going_on.has(slot))
  }

  claim if instruction.distance() is some(distance) {
    every slot: Slot {
      all[at + distance].has(slot) == (live.has(slot) and not result.jumping.has(slot))
    }
  }

  reads = instruction.slots_read()
  match instruction {
    :set(target, _) | :choose(target, _) | :start_try(target) | :save(target, _) => {
      going_on = slots_outside(Set.of([target.slot]).union(reads), live)
      live.swap_remove(target.slot)
      live.add_all(reads)
      Deaths { going_on }
    }
    :observe(_, _) | :count_pass(_) | :try_again(_, _) => {
      going_on = slots_outside(reads, live)
      live.add_all(reads)
      Deaths { going_on }
    }
    :jump(distance) => {
      live = live_at[at + distance]
      Deaths {}
    }
    :jump_unless(_, distance) => {
      there = live_at[at + distance]
      next = replace(edit live, reads.union(there))
      live.add_all(next)
      Deaths { going_on: slots_outside(live, next), jumping: slots_outside(live, there) }
    }
  }
}

fn slots_outside(slots: Set<Slot>, live: Set<Slot>) -> List<Slot> {
  claim every slot: Slot { result.has(slot) == (slots.has(slot) and not live.has(slot)) }

  slots.difference(live).into_list()
}
