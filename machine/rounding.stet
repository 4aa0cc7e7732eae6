// Rounds shares to whole numbers that still add up, by the largest remainder method.

must only panic explicitly

import big { Nat }

// Splits `whole` units in proportion to the weights. Each share is rounded down, and the units that
// are left go to the shares that lost the most, or to the earliest of those that lost the same.
internal fn apportion(take weights: List<Nat>, whole: Size) -> List<Int> {
  proved require weights.sum(weight => weight.value()) > 0

  var total = Nat.zero()
  for weight in weights { total = total.add(weight) }

  scale = Nat.from_u64(u64(whole))
  var units = List<Int>(), remainders = List<Nat>(), left = whole
  for weight in take weights {
    division = weight.mul(scale).div_rem(total) else never
    rounded_down = Int(division.quotient.to_u64() else never)
    units.push(rounded_down)
    remainders.push(division.remainder)
    left -= rounded_down
  }

  var order = List.filled_by(units.size, at => at)
  order.sort_with((a, b) => remainders[a].compare(remainders[b]) > 0)
  for at in order[..left] { units[at] += 1 }
  units
}
