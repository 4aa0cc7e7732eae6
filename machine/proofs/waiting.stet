part of waiting

spec fn is_descending(entries: [Entry]) -> Bool {
  every later in 0..entries.size {
    every earlier in 0..later { entries[earlier].at >= entries[later].at }
  }
}

spec fn count_in(entries: [Entry]) -> Int { entries.sum(entry => entry.states.size()) }

spec fn chance_in(entries: [Entry], query: Query) -> Chance {
  opaque

  last = entries.last() else return nothing()
  chance_in(entries[..entries.size - 1], query).plus(query.share_of(last.at, last.states))
}

spec fn with_entry(entries: [Entry], at: Int, entry: Entry) -> [Entry] {
  require 0 <= at <= entries.size

  entries[..at] + [entry] + entries[at..]
}

spec fn have_same_chances(a: [Entry], b: [Entry]) -> Bool {
  every query: Query { chance_in(a, query).is_same_as(chance_in(b, query)) }
}

// The same chances, in no more states.
spec fn Waiting.is_rearranged(self, before: Waiting) -> Bool {
  have_same_chances(@entries, before.entries)
    and @state_count <= before.state_count
    and identical(@live, before.live)
}

proof fn rearranging_chains(a: Waiting, b: Waiting, c: Waiting) {
  require a.is_rearranged(b), b.is_rearranged(c)
  claim a.is_rearranged(c)

  prove every query: Query { a.chance_of(query).is_same_as(c.chance_of(query)) }
}

proof fn share_of_everything(at: Address, set: States) {
  claim everything().share_of(at, set) == set.weights.mass()
}

// It doesn't matter which entry is added last.
proof fn setting_aside(entries: [Entry], at: Int, query: Query) {
  require 0 <= at < entries.size
  decreases entries.size

  spec share = query.share_of(entries[at].at, entries[at].states)
  claim chance_in(entries, query) == chance_in(entries.without(at), query).plus(share)

  last = entries.size - 1
  if at < last {
    setting_aside(entries[..last], at, query)
    chance.adding_in_any_order(
      chance_in(entries[..last].without(at), query),
      share,
      query.share_of(entries[last].at, entries[last].states),
    )
  }
}

proof fn inserting(before: Waiting, was: Waiting, at: Int, entry: Entry) {
  require 0 <= at <= before.entries.size, before.is_rearranged(was)
  require was.mass().plus(entry.states.weights.mass()).is_at_most_one()

  spec entries = with_entry(before.entries, at, entry)
  claim every query: Query {
    chance_in(entries, query)
      .is_same_as(was.chance_of(query).plus(query.share_of(entry.at, entry.states)))
  }

  claim chance_in(entries, everything()).is_same_as(was.mass().plus(entry.states.weights.mass()))
  claim chance_in(entries, everything()).is_at_most_one()

  prove entries.without(at) == before.entries and entries[at] == entry
  prove every query: Query {
    chance_in(entries, query)
      .is_same_as(was.chance_of(query).plus(query.share_of(entry.at, entry.states)))
  } by {
    setting_aside(entries, at, query)
    chance.adding_the_same(
      query.share_of(entry.at, entry.states),
      before.chance_of(query),
      was.chance_of(query),
    )
  }

  share_of_everything(entry.at, entry.states)
  chance.order_chains(
    chance_in(entries, everything()),
    was.mass().plus(entry.states.weights.mass()),
    chance.certainty(),
  )
}

proof fn removing_the_last(before: Waiting, was: Waiting) {
  require before.entries.size > 0, before.is_rearranged(was)

  spec rest = before.entries[..before.entries.size - 1]
  spec last = before.entries[before.entries.size - 1]
  claim every query: Query {
    was.chance_of(query)
      .is_same_as(chance_in(rest, query).plus(query.share_of(last.at, last.states)))
  }

  claim was.mass().is_same_as(chance_in(rest, everything()).plus(last.states.weights.mass()))
  claim chance_in(rest, everything()).is_at_most_one()

  prove every query: Query {
    before.chance_of(query) == chance_in(rest, query).plus(query.share_of(last.at, last.states))
  }

  share_of_everything(last.at, last.states)
}

proof fn replacing(before: Waiting, entries: [Entry], at: Int) {
  require 0 <= at < before.entries.size, entries.size == before.entries.size
  require identical(entries.without(at), before.entries.without(at)),
    entries[at].at == before.entries[at].at
  require every event: Event {
    entries[at].states.chance_of(event) == before.entries[at].states.chance_of(event)
  }

  claim have_same_chances(entries, before.entries)
    and chance_in(entries, everything()).is_at_most_one()
  claim count_in(entries) - entries[at].states.size()
    == before.state_count - before.entries[at].states.size()
  claim count_in(entries) >= 0

  prove every query: Query { chance_in(entries, query) == before.chance_of(query) } by {
    setting_aside(entries, at, query)
    setting_aside(before.entries, at, query)
  }

  sum_without(entries, at, entry => entry.states.size())
  sum_without(before.entries, at, entry => entry.states.size())
}

// Any two entries, added to all the others.
proof fn setting_two_aside(entries: [Entry], a: Int, b: Int, query: Query) {
  require 0 <= a < b < entries.size

  spec (first, second) = (entries[a], entries[b])
  spec others = entries.without(b).without(a)
  spec both = query.share_of(first.at, first.states).plus(query.share_of(second.at, second.states))
  claim chance_in(entries, query) == chance_in(others, query).plus(both)
  claim count_in(entries) == count_in(others) + first.states.size() + second.states.size()

  setting_aside(entries, b, query)
  setting_aside(entries.without(b), a, query)
}

proof fn entries_fit(waiting: Waiting, a: Int, b: Int) {
  require 0 <= a < b < waiting.entries.size

  spec (first, second) = (waiting.entries[a], waiting.entries[b])
  spec both = first.states.weights.mass().plus(second.states.weights.mass())
  claim both.is_at_most_one() and first.states.size() + second.states.size() <= max_rows

  others = waiting.entries.without(b).without(a)
  setting_two_aside(waiting.entries, a, b, everything())
  share_of_everything(second.at, second.states)
  chance.parts_are_smaller(chance_in(others, everything()), both)
  chance.order_chains(both, waiting.mass(), chance.certainty())
}

proof fn joining(before: Waiting, entries: [Entry], end: Int) {
  require 2 <= end <= before.entries.size, entries.size == before.entries.size - 1

  spec (first, second, joined) =
    (before.entries[end - 2], before.entries[end - 1], entries[end - 2])

  require identical(entries.without(end - 2), before.entries.without(end - 1).without(end - 2))
  require joined.at == first.at, second.at == first.at
  require joined.states.size() == first.states.size() + second.states.size()
  require every event: Event {
    joined.states.chance_of(event)
      .is_same_as(first.states.chance_of(event).plus(second.states.chance_of(event)))
  }

  claim have_same_chances(entries, before.entries)
    and chance_in(entries, everything()).is_at_most_one()
  claim count_in(entries) == before.state_count

  prove every query: Query {
    chance_in(entries, query).is_same_as(before.chance_of(query))
  } by {
    both = query.share_of(first.at, first.states).plus(query.share_of(second.at, second.states))

    setting_two_aside(before.entries, end - 2, end - 1, query)
    setting_aside(entries, end - 2, query)
    chance.adding_the_same(
      chance_in(entries.without(end - 2), query),
      query.share_of(joined.at, joined.states),
      both,
    )
  }

  setting_two_aside(before.entries, end - 2, end - 1, everything())
  sum_without(entries, end - 2, entry => entry.states.size())
}

spec fn is_made_of(whole: States, a: States, b: States) -> Bool {
  whole.size() == a.size() + b.size() and every event: Event {
    whole.chance_of(event).is_same_as(a.chance_of(event).plus(b.chance_of(event)))
  }
}

proof fn moved_states_fit(waiting: Waiting, from: Int, to: Int, rest: States, moved: States) {
  require 0 <= from < to < waiting.entries.size

  spec (source, target) = (waiting.entries[from].states, waiting.entries[to].states)

  require is_made_of(source, rest, moved)

  claim target.weights.mass().plus(moved.weights.mass()).is_at_most_one()
  claim target.size() + moved.size() <= max_rows

  entries_fit(waiting, from, to)
  chance_of_anything(source)
  chance.part_fits(
    source.weights.mass(),
    rest.chance_of(anything()),
    moved.weights.mass(),
    target.weights.mass(),
  )
}

proof fn moving(before: Waiting, entries: [Entry], from: Int, to: Int, moved: States) {
  require 0 <= from < to < entries.size, entries.size == before.entries.size

  spec (source, target) = (before.entries[from], before.entries[to])
  spec (rest, joined) = (entries[from], entries[to])

  require identical(entries.without(to).without(from), before.entries.without(to).without(from))
  require target.at == source.at, rest.at == source.at, joined.at == source.at
  require is_made_of(source.states, rest.states, moved),
    is_made_of(joined.states, target.states, moved)

  claim have_same_chances(entries, before.entries)
    and chance_in(entries, everything()).is_at_most_one()
  claim count_in(entries) == before.state_count

  prove every query: Query {
    chance_in(entries, query).is_same_as(before.chance_of(query))
  } by {
    (a, b) = (query.share_of(source.at, source.states), query.share_of(source.at, target.states))
    (less, more) =
      (query.share_of(source.at, rest.states), query.share_of(source.at, joined.states))
    setting_two_aside(before.entries, from, to, query)
    setting_two_aside(entries, from, to, query)
    chance.handing_over(a, b, less, more, query.share_of(source.at, moved))
    chance.adding_the_same(
      chance_in(entries.without(to).without(from), query),
      less.plus(more),
      a.plus(b),
    )
  }

  setting_two_aside(before.entries, from, to, everything())
  setting_two_aside(entries, from, to, everything())
  chance.order_chains(chance_in(entries, everything()), before.mass(), chance.certainty())
}
