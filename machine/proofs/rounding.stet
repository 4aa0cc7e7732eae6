part of rounding

// Each remainder is less than a unit, so if they come to `left` units, at least that many aren't 0.
proof fn enough_remainders(remainders: [Nat], order: [Int], left: Int, total: Int) {
  require is_permutation(order, range_list(0, remainders.size)), total > 0
  require every remainder in remainders { remainder.value() < total }
  require remainders.sum(each => each.value()) == left * total
  require every b in 0..order.size {
    every a in 0..b { remainders[order[a]].value() >= remainders[order[b]].value() }
  }

  claim 0 <= left <= order.size
  claim every k in 0..left { remainders[order[k]].value() > 0 }

  values = remainders.map(each => each.value())
  sorted = order.map(at => values.get(at) else 0)
  prove sorted.sum() == left * total
  prove 0 <= left <= order.size
  prove every k in 0..left { sorted[k] > 0 } by { largest_are_positive(sorted, k, left, total) }
}

proof fn largest_are_positive(sorted: [Int], at: Int, left: Int, total: Int) {
  require 0 <= at < left <= sorted.size, sorted.sum() == left * total
  require every value in sorted { 0 <= value < total }
  require every later in at..sorted.size { sorted[later] <= sorted[at] }
  claim sorted[at] > 0
}

// A share that's rounded down fits in the units that the earlier ones left.
proof fn share_fits(weights: [Nat], at: Int, whole: Int, left: Int) {
  spec total = weights.sum(weight => weight.value())

  require 0 <= at < weights.size, whole >= 0, total > 0
  require (whole - left) * total <= weights[..at].sum(weight => weight.value()) * whole

  claim 0 <= weights[at].value() * whole / total <= left
}
