part of liveness

spec fn has_every_target(code: [Instruction], live_at: Map<Address, Set<Slot>>) -> Bool {
  every at, instruction in code {
    instruction.distance() is not some(distance) or live_at.has(at + distance)
  }
}

spec fn agrees_with(live_at: Map<Address, Set<Slot>>, all: [Set<Slot>]) -> Bool {
  every at: Address {
    live_at.get(at) is not some(known)
      or (at < all.size and every slot: Slot { known.has(slot) == all[at].has(slot) })
  }
}

spec fn is_live(all: [Set<Slot>], at: Int, slot: Slot) -> Bool {
  0 <= at < all.size and all[at].has(slot)
}

// Whether the instruction reads the variable, or passes it on to somewhere that it's live.
spec fn is_needed(instruction: Instruction, at: Int, all: [Set<Slot>], slot: Slot) -> Bool {
  instruction.reads_slot(slot)
    or (instruction is not :jump(_)
      and is_live(all, at + 1, slot)
      and not instruction.sets_slot(slot))
    or (instruction.distance() is some(distance) and is_live(all, at + distance, slot))
}

spec fn is_wanted(
  code: [Instruction],
  reported: [Slot],
  all: [Set<Slot>],
  at: Int,
  slot: Slot,
) -> Bool {
  if 0 <= at < code.size { is_needed(code[at], at, all, slot) } else { reported.has(slot) }
}

// Nothing has been taken for live without a reason.
spec fn is_justified(code: [Instruction], reported: [Slot], all: [Set<Slot>]) -> Bool {
  all.size == code.size + 1 and every at in 0..all.size {
    every slot: Slot {
      not all[at].has(slot) or is_wanted(code, reported, all, at, slot)
    }
  }
}

spec fn is_partly_known(
  code: [Instruction],
  reported: [Slot],
  all: [Set<Slot>],
  live_at: Map<Address, Set<Slot>>,
) -> Bool {
  is_justified(code, reported, all)
    and has_every_target(code, live_at)
    and agrees_with(live_at, all)
}

// Working out an address again can only add to its set.
proof fn learning(
  code: [Instruction],
  reported: [Slot],
  all: [Set<Slot>],
  at: Int,
  live: Set<Slot>,
) {
  require is_justified(code, reported, all), 0 <= at <= code.size
  require every slot: Slot { live.has(slot) == is_wanted(code, reported, all, at, slot) }
  claim every slot: Slot { not all[at].has(slot) or live.has(slot) }
  claim is_justified(code, reported, all.with_item_at(at, live))
}

proof fn noting(
  code: [Instruction],
  all: [Set<Slot>],
  before: Map<Address, Set<Slot>>,
  after: Map<Address, Set<Slot>>,
  at: Address,
  live: Set<Slot>,
) {
  require at < all.size, has_every_target(code, before), agrees_with(before, all)
  require every slot: Slot { not all[at].has(slot) or live.has(slot) }
  require every other: Address {
    after.has(other) == before.has(other)
      and (other == at or identical(after.get(other), before.get(other)))
  }

  require if before.get(at) is some(known) {
    every slot: Slot { after[at].has(slot) == (known.has(slot) or live.has(slot)) }
  }

  claim has_every_target(code, after) and agrees_with(after, all.with_item_at(at, live))
}

proof fn still_suits(
  deaths: Deaths,
  instruction: Instruction,
  later: Int,
  all: [Set<Slot>],
  at: Int,
  live: Set<Slot>,
) {
  require deaths.suit(instruction, later, all), 0 <= at < later
  require (instruction.distance() is not some(distance) or later + distance != at)
    or every slot: Slot { live.has(slot) == all[at].has(slot) }
  claim deaths.suit(instruction, later, all.with_item_at(at, live))
}
