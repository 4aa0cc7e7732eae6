part of weights

proof fn cancelling(weights: Weights, tops: [Int], bottom: Int, common: Int) {
  require common > 0, scaled(tops, common) == weights.tops(), bottom * common == weights.bottom()
  claim are_chances(tops, bottom)
  claim scaled(tops, weights.bottom()) == scaled(weights.tops(), bottom)
}

proof fn joining_batches(first: [Batch], second: [Batch]) {
  decreases second.size
  claim tops_of(first + second) == tops_of(first) + tops_of(second)

  if second.size > 0 { joining_batches(first, second[..second.size - 1]) }
}

// `first` and `second` have the chances of `a` and `b`, over one denominator.
proof fn joining_keeps_chances(first: Weights, second: Weights, a: Weights, b: Weights) {
  require a.mass().plus(b.mass()).is_at_most_one(), first.bottom() == second.bottom()
  require first.has_chances(a.tops(), a.bottom()), second.has_chances(b.tops(), b.bottom())

  spec (tops, bottom) = (first.tops() + second.tops(), first.bottom())
  claim are_chances(tops, bottom)
  claim scaled(tops, a.bottom() * b.bottom())
    == scaled(scaled(a.tops(), b.bottom()) + scaled(b.tops(), a.bottom()), bottom)

  batch.scaling_joined(first.tops(), second.tops(), a.bottom() * b.bottom())
  batch.scaling_twice(first.tops(), a.bottom(), b.bottom())
  batch.scaling_twice(a.tops(), bottom, b.bottom())
  batch.scaling_twice(a.tops(), b.bottom(), bottom)
  batch.scaling_twice(second.tops(), b.bottom(), a.bottom())
  batch.scaling_twice(b.tops(), bottom, a.bottom())
  batch.scaling_twice(b.tops(), a.bottom(), bottom)
  batch.scaling_joined(scaled(a.tops(), b.bottom()), scaled(b.tops(), a.bottom()), bottom)
  prove scaled(tops, a.bottom() * b.bottom())
    == scaled(scaled(a.tops(), b.bottom()) + scaled(b.tops(), a.bottom()), bottom)
  chance.order_chains(
    Chance { top: tops.sum(), bottom },
    a.mass().plus(b.mass()),
    chance.certainty(),
  )
}

internal proof fn row_of_a_join(joined: Weights, first: Weights, second: Weights, row: Int) {
  spec count = first.tops().size

  require joined.is_join_of(first, second), 0 <= row < count + second.tops().size

  claim joined.tops().size == count + second.tops().size
  claim if row < count {
    joined.chance_of_row(row).is_same_as(first.chance_of_row(row))
  }

  claim if row >= count {
    joined.chance_of_row(row).is_same_as(second.chance_of_row(row - count))
  }

  (a, b) = (first.bottom(), second.bottom())
  tops = scaled(first.tops(), b) + scaled(second.tops(), a)
  prove scaled(joined.tops(), a * b)[row] == scaled(tops, joined.bottom())[row]
  if row < count {
    prove tops[row] == first.tops()[row] * b
    chance.cancelling(joined.chance_of_row(row), first.chance_of_row(row), b)
  } else {
    chance.cancelling(joined.chance_of_row(row), second.chance_of_row(row - count), a)
  }
}

// The numbers before position `at` are below `least`, and the others aren't.
spec fn is_first_from(numbers: [Row], at: Int, least: Int) -> Bool {
  0 <= at <= numbers.size and every k, number in numbers { (number < least) == (k < at) }
}

// Every group before this row is lower than every one from it on.
spec fn rises_at(groups: [Row], row: Int) -> Bool {
  0 <= row <= groups.size and every later in row..groups.size {
    every earlier in 0..row { groups[earlier] < groups[later] }
  }
}

// The groups rise at the end of each of the first `count` batches.
spec fn rise_between(batches: [Batch], groups: [Row], count: Int) -> Bool {
  count <= batches.size
    and every at in 0..count { rises_at(groups, tops_of(batches[..at + 1]).size) }
}

// The rows from `start` have the groups from `first` to `next` to themselves, and `own` numbers
// those from 0.
proof fn groups_of_a_batch(
  tops: [Int],
  groups: [Row],
  own: [Row],
  start: Int,
  first: Int,
  next: Int,
  count: Int,
) {
  spec end = start + own.size

  require tops.size == groups.size, fills_groups(groups, count), 0 <= first <= next <= count
  require is_first_from(groups, start, first), is_first_from(groups, end, next)
  require every row, group in own { group == groups[start + row] - first }

  claim fills_groups(own, next - first)
  claim every group in first..next {
    group_sum(tops[start..end], own, group - first) == group_sum(tops, groups, group)
  } by {
    sum_of_a_batch(tops, groups, own, start, first, group)
  }

  prove every group in 0..next - first {
    any row in 0..own.size { own[row] == group }
  } by {
    prove any row in 0..groups.size { groups[row] == group + first }
    found = groups.find_where(each => each == group + first) else 0
    prove start <= found < end and own[found - start] == group
  }
}

proof fn sum_of_a_batch(
  tops: [Int],
  groups: [Row],
  own: [Row],
  start: Int,
  first: Int,
  group: Int,
) {
  spec end = start + own.size

  require tops.size == groups.size, 0 <= start, end <= groups.size
  require every row, each in own { each == groups[start + row] - first }
  require every row, each in groups { each != group or start <= row < end }
  decreases groups.size

  claim group_sum(tops[start..end], own, group - first) == group_sum(tops, groups, group)

  last = groups.size - 1
  if end < groups.size {
    sum_of_a_batch(tops[..last], groups[..last], own, start, first, group)
  } else if own.size > 0 {
    sum_of_a_batch(tops[..last], groups[..last], own[..own.size - 1], start, first, group)
  }
}
