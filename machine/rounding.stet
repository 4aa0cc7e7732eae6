// Rounds shares to whole numbers that still add up, by the largest remainder method.

must only panic explicitly

part proofs/rounding

import big { Nat }

// Splits `whole` units in proportion to the weights. Each share is rounded down, and the units that
// are left go to the shares that lost the most, or to the earliest of those that lost the same.
internal fn apportion(take weights: List<Nat>, whole: Size) -> List<Int> {
  spec given = old weights
  spec total = given.sum(weight => weight.value())
  proved require weights.sum(weight => weight.value()) > 0
  claim result.size == given.size and result.sum() == whole
  claim every at, share in result {
    0 <= share <= whole and -total < share * total - given[at].value() * whole < total
  }

  claim every a in 0..result.size {
    every b in 0..result.size {
      if given[a].value() > given[b].value() { result[a] >= result[b] }
    }
  }

  // Moving a unit from one share to another would never bring the two closer to their exact sizes.
  claim every a in 0..result.size {
    every b in 0..result.size {
      (result[a] * total - given[a].value() * whole)
          - (result[b] * total - given[b].value() * whole)
        <= total
    }
  }

  Floors { units, remainders, left } = take round_down(weights, whole)
  var order = List.filled_by(units.size, at => at)
  order.sort_with((a, b) => remainders[a].compare(remainders[b]) > 0)
  proof enough_remainders(remainders, order, left, total)
  var shares = units
  for done, at in order[..left] {
    invariant shares.size == units.size and shares.sum() == units.sum() + done
    invariant every k, place in order { shares[place] == units[place] + Int(k < done) }

    shares[at] = units[at] + 1
  }

  shares
}

// Each share rounded down, what it lost, and how many units that leaves over.
data Floors { units: List<Int>, remainders: List<Nat>, left: Int }

fn round_down(take weights: List<Nat>, whole: Size) -> Floors {
  spec given = old weights
  spec sum = given.sum(weight => weight.value())
  proved require weights.sum(weight => weight.value()) > 0
  claim result.units.size == given.size and result.remainders.size == given.size
  claim result.units.sum() + result.left == whole
  claim result.remainders.sum(each => each.value()) == result.left * sum
  claim every at, units in result.units {
    0 <= units <= whole
      and result.remainders[at].value() < sum
      and units * sum + result.remainders[at].value() == given[at].value() * whole
  }

  var total = Nat.zero()
  for at, weight in weights {
    invariant total.value() == weights[..at].sum(each => each.value())

    total = total.add(weight)
  }

  scale = Nat.from_u64(u64(whole))
  var units = List<Int>(), remainders = List<Nat>(), left = whole
  for at, weight in take weights {
    invariant units.size == at
      and remainders.size == at
      and units.sum() + left == whole
      and 0 <= left <= whole
    invariant remainders.sum(each => each.value()) + (whole - left) * sum
      == given[..at].sum(each => each.value()) * whole
    invariant every k, share in units {
      0 <= share <= whole
        and remainders[k].value() < sum
        and share * sum + remainders[k].value() == given[k].value() * whole
    }

    proof share_fits(given, at, whole, left)
    division = weight.mul(scale).div_rem(total) else never
    rounded_down = Int(division.quotient.to_u64() else never)
    units.push(rounded_down)
    remainders.push(division.remainder)
    left -= rounded_down
  }

  Floors { units, remainders, left }
}
