part of machine

// It's the same run as before, of the same code under the same limits.
spec fn Machine.has_setup_of(self, before: Machine) -> Bool {
  @limits == before.limits and identical(@waiting.live, before.waiting.live)
}

spec fn Machine.continues(self, before: Machine) -> Bool {
  @has_setup_of(before) and @ruled_out == before.ruled_out
}

spec fn Machine.has_room_for(self, set: States) -> Bool {
  @waiting.state_count + set.size() <= @limits.max_states
    and @waiting.mass().plus(set.weights.mass()).is_at_most_one()
}

// Once the dead variables are cleared, the states have just those that are live at the address.
spec fn Machine.can_send(self, set: States, to: Address, dead: [Slot]) -> Bool {
  to < @waiting.live.size and every slot: Slot {
    @waiting.live[to].has(slot) == (set.has(slot) and not dead.has(slot))
  }
}

spec fn Machine.has_received(self, before: Machine, sent: Chance) -> Bool {
  @waiting.state_count > 0 and @waiting.mass().is_same_as(before.waiting.mass().plus(sent))
}

// The sum of the chances of the states in which a condition holds, or of those in which it doesn't.
spec fn chance_where(set: States, conditions: [Int], holds: Bool) -> Chance {
  Chance { top: sum_where(set.weights.tops(), conditions, holds), bottom: set.weights.bottom() }
}

spec fn sum_where(tops: [Int], conditions: [Int], holds: Bool) -> Int {
  claim if every top in tops { top >= 0 } { result >= 0 }

  last = conditions.last() else return 0
  row = conditions.size - 1
  sum_where(tops, conditions[..row], holds)
    + if (last != 0) == holds { tops.get(row) else 0 } else { 0 }
}

spec fn matching_rows(conditions: [Int], holds: Bool) -> [Row] {
  require conditions.size <= max_rows
  claim are_rows(result, conditions.size)
  claim result.size == conditions.count(condition => (condition != 0) == holds)

  last = conditions.last() else return []
  row = conditions.size - 1
  earlier = matching_rows(conditions[..row], holds)
  if (last != 0) == holds { earlier + [Row(row)] } else { earlier }
}

proof fn matching_weights(tops: [Int], conditions: [Int], holds: Bool) {
  require conditions.size <= tops.size, conditions.size <= max_rows
  decreases conditions.size

  spec rows = matching_rows(conditions, holds)
  claim rows.map(row => tops[row]).sum() == sum_where(tops, conditions, holds)
  claim sum_where(tops, conditions, true) + sum_where(tops, conditions, false)
    == tops[..conditions.size].sum()
  claim matching_rows(conditions, true).size + matching_rows(conditions, false).size
    == conditions.size

  if conditions.size > 0 {
    matching_weights(tops, conditions[..conditions.size - 1], holds)
  }
}

// A condition puts each state on one side or the other.
proof fn splitting(others: Chance, set: States, conditions: [Int]) {
  spec (tops, whole) = (set.weights.tops(), set.weights.mass())
  spec (yes, no) = (chance_where(set, conditions, true), chance_where(set, conditions, false))
  spec (yes_rows, no_rows) = (matching_rows(conditions, true), matching_rows(conditions, false))

  require conditions.size == set.size(), others.plus(whole).is_at_most_one()

  claim yes_rows.map(row => tops[row]).sum() == yes.top
    and no_rows.map(row => tops[row]).sum() == no.top
  claim yes.top + no.top == whole.top and yes_rows.size + no_rows.size == set.size()
  claim others.plus(yes).is_at_most_one() and others.plus(no).is_at_most_one()

  matching_weights(tops, conditions, true)
  matching_weights(tops, conditions, false)
}

proof fn second_part(
  halfway: Chance,
  others: Chance,
  first: Chance,
  second: Chance,
  whole: Chance,
) {
  require halfway.is_same_as(others.plus(first)), others.plus(whole).is_at_most_one()
  require first.bottom == whole.bottom,
    second.bottom == whole.bottom,
    first.top + second.top == whole.top
  claim halfway.plus(second).is_same_as(others.plus(whole))
    and halfway.plus(second).is_at_most_one()
}

// Two chances that are each written another way have the same sum.
proof fn regrouping(a: Chance, b: Chance, same_as_a: Chance, same_as_b: Chance) {
  require a.is_same_as(same_as_a),
    b.is_same_as(same_as_b),
    same_as_a.plus(same_as_b).is_at_most_one()
  claim a.plus(b).is_same_as(same_as_a.plus(same_as_b)) and a.plus(b).is_at_most_one()
}
