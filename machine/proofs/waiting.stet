part of waiting

spec fn is_descending(entries: [Entry]) -> Bool {
  every later in 0..entries.size {
    every earlier in 0..later { entries[earlier].at >= entries[later].at }
  }
}

spec fn count_in(entries: [Entry]) -> Int { entries.sum(entry => entry.states.size()) }

spec fn chance_in(entries: [Entry], query: Query) -> Chance {
  opaque

  last = entries.last() else return nothing()
  chance_in(entries[..entries.size - 1], query).plus(query.share_of(last.at, last.states))
}

spec fn with_entry(entries: [Entry], at: Int, entry: Entry) -> [Entry] {
  require 0 <= at <= entries.size

  entries[..at] + [entry] + entries[at..]
}

spec fn have_same_chances(a: [Entry], b: [Entry]) -> Bool {
  every query: Query { chance_in(a, query).is_same_as(chance_in(b, query)) }
}

// The same chances, in no more states.
spec fn Waiting.is_rearranged(self, before: Waiting) -> Bool {
  have_same_chances(@entries, before.entries)
    and @state_count <= before.state_count
    and identical(@live, before.live)
}

proof fn rearranging_chains(a: Waiting, b: Waiting, c: Waiting) {
  require a.is_rearranged(b), b.is_rearranged(c)
  claim a.is_rearranged(c)

  prove every query: Query { a.chance_of(query).is_same_as(c.chance_of(query)) }
}

proof fn counts_are_positive(entries: [Entry]) { claim count_in(entries) >= entries.size }

proof fn share_of_everything(at: Address, set: States) {
  claim everything().share_of(at, set) == set.weights.mass()
}

// It doesn't matter which entry is added last.
proof fn setting_aside(entries: [Entry], at: Int, query: Query) {
  require 0 <= at < entries.size
  decreases entries.size

  spec share = query.share_of(entries[at].at, entries[at].states)
  claim chance_in(entries, query) == chance_in(entries.without(at), query).plus(share)

  last = entries.size - 1
  if at < last {
    setting_aside(entries[..last], at, query)
    chance.adding_in_any_order(
      chance_in(entries[..last].without(at), query),
      share,
      query.share_of(entries[last].at, entries[last].states),
    )
  }
}

proof fn inserting(before: Waiting, was: Waiting, at: Int, entry: Entry) {
  require 0 <= at <= before.entries.size, before.is_rearranged(was)
  require was.mass().plus(entry.states.weights.mass()).is_at_most_one()

  spec entries = with_entry(before.entries, at, entry)
  claim every query: Query {
    chance_in(entries, query)
      .is_same_as(was.chance_of(query).plus(query.share_of(entry.at, entry.states)))
  }

  claim chance_in(entries, everything()).is_same_as(was.mass().plus(entry.states.weights.mass()))
  claim chance_in(entries, everything()).is_at_most_one()

  prove entries.without(at) == before.entries and entries[at] == entry
  prove every query: Query {
    chance_in(entries, query)
      .is_same_as(was.chance_of(query).plus(query.share_of(entry.at, entry.states)))
  } by {
    setting_aside(entries, at, query)
    chance.adding_the_same(
      query.share_of(entry.at, entry.states),
      before.chance_of(query),
      was.chance_of(query),
    )
  }

  share_of_everything(entry.at, entry.states)
  chance.order_chains(
    chance_in(entries, everything()),
    was.mass().plus(entry.states.weights.mass()),
    chance.certainty(),
  )
}

proof fn removing_the_last(before: Waiting, was: Waiting) {
  require before.entries.size > 0, before.is_rearranged(was)

  spec rest = before.entries[..before.entries.size - 1]
  spec last = before.entries[before.entries.size - 1]
  claim every query: Query {
    was.chance_of(query)
      .is_same_as(chance_in(rest, query).plus(query.share_of(last.at, last.states)))
  }

  claim was.mass().is_same_as(chance_in(rest, everything()).plus(last.states.weights.mass()))
  claim chance_in(rest, everything()).is_at_most_one()

  prove every query: Query {
    before.chance_of(query) == chance_in(rest, query).plus(query.share_of(last.at, last.states))
  }

  share_of_everything(last.at, last.states)
}

proof fn replacing(before: Waiting, entries: [Entry], at: Int) {
  require 0 <= at < before.entries.size, entries.size == before.entries.size
  require identical(entries.without(at), before.entries.without(at)),
    entries[at].at == before.entries[at].at
  require every event: Event {
    entries[at].states.chance_of(event) == before.entries[at].states.chance_of(event)
  }

  claim have_same_chances(entries, before.entries)
    and chance_in(entries, everything()).is_at_most_one()
  claim count_in(entries) - entries[at].states.size()
    == before.state_count - before.entries[at].states.size()
  claim count_in(entries) >= 0

  prove every query: Query { chance_in(entries, query) == before.chance_of(query) } by {
    setting_aside(entries, at, query)
    setting_aside(before.entries, at, query)
  }

  sum_without(entries, at, entry => entry.states.size())
  sum_without(before.entries, at, entry => entry.states.size())
}

// The two entries before `end`, added to all the others.
proof fn setting_two_aside(entries: [Entry], end: Int, query: Query) {
  require 2 <= end <= entries.size

  spec (first, second) = (entries[end - 2], entries[end - 1])
  spec others = entries.without(end - 1).without(end - 2)
  spec both = query.share_of(first.at, first.states).plus(query.share_of(second.at, second.states))
  claim chance_in(entries, query) == chance_in(others, query).plus(both)
  claim count_in(entries) == count_in(others) + first.states.size() + second.states.size()

  setting_aside(entries, end - 1, query)
  setting_aside(entries.without(end - 1), end - 2, query)
}

proof fn neighbors_fit(waiting: Waiting, end: Int) {
  require 2 <= end <= waiting.entries.size

  spec (first, second) = (waiting.entries[end - 2], waiting.entries[end - 1])
  spec both = first.states.weights.mass().plus(second.states.weights.mass())
  claim both.is_at_most_one() and first.states.size() + second.states.size() <= max_rows

  others = waiting.entries.without(end - 1).without(end - 2)
  setting_two_aside(waiting.entries, end, everything())
  share_of_everything(second.at, second.states)
  chance.parts_are_smaller(chance_in(others, everything()), both)
  chance.order_chains(both, waiting.mass(), chance.certainty())
}

proof fn joining(before: Waiting, entries: [Entry], end: Int) {
  require 2 <= end <= before.entries.size, entries.size == before.entries.size - 1

  spec (first, second, joined) =
    (before.entries[end - 2], before.entries[end - 1], entries[end - 2])

  require identical(entries.without(end - 2), before.entries.without(end - 1).without(end - 2))
  require joined.at == first.at, second.at == first.at
  require joined.states.size() == first.states.size() + second.states.size()
  require every event: Event {
    joined.states.chance_of(event)
      .is_same_as(first.states.chance_of(event).plus(second.states.chance_of(event)))
  }

  claim have_same_chances(entries, before.entries)
    and chance_in(entries, everything()).is_at_most_one()
  claim count_in(entries) == before.state_count

  prove every query: Query {
    chance_in(entries, query).is_same_as(before.chance_of(query))
  } by {
    both = query.share_of(first.at, first.states).plus(query.share_of(second.at, second.states))

    setting_two_aside(before.entries, end, query)
    setting_aside(entries, end - 2, query)
    chance.adding_the_same(
      chance_in(entries.without(end - 2), query),
      query.share_of(joined.at, joined.states),
      both,
    )
  }

  setting_two_aside(before.entries, end, everything())
  sum_without(entries, end - 2, entry => entry.states.size())
}
