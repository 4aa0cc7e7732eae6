fn split(weights: [u64], whole: Size) -> List<Int> {
  apportion(weights.map(weight => Nat.from_u64(weight)), whole)
}

test "a share that's a whole number is left as it is" {
  expect split([7], 100) == [100]
  expect split([1, 0, 3], 100) == [25, 0, 75]
  expect split([2, 1, 1], 2) == [1, 1, 0]
}

test "each share goes to the nearer number, if those add up" {
  expect split([5, 3, 3, 1], 100) == [42, 25, 25, 8]
  expect split([1, 2], 100) == [33, 67]
}

test "otherwise the shares that are closest to halfway go to the farther one" {
  expect split([333, 334, 333], 100) == [33, 34, 33]
  expect split([337, 326, 337], 100) == [34, 32, 34]
}

test "of shares that would lose the same, the earliest go up" {
  expect split([1, 1, 1], 100) == [34, 33, 33]
  expect split([1, 7], 100) == [13, 87] and split([7, 1], 100) == [88, 12]
  expect split(List.filled(300, u64(1)), 100) == List.filled(100, 1) + List.filled(200, 0)
}

test "the last bit of a long weight can decide which goes up" {
  weight = Nat.from_u64(3).pow(each(40, 5000))
  expect apportion([weight, weight.add(Nat.from_u64(1)), weight], 100) == [33, 34, 33]
}

// Hands out the units one at a time, each to the first of the shares that are owed the most.
fn plain_split(weights: [u64], whole: Size) -> List<Int> {
  total = weights.sum(weight => i128(weight))
  var owed = weights.map(weight => i128(weight) * whole), units = List.filled(weights.size, 0)
  for _ in 0..whole {
    at = owed.find(owed.max() else panic("there are weights")) else panic("it's one of them")
    owed[at] -= total
    units[at] += 1
  }

  units
}

test "the shares are those from handing out one unit at a time" (others: List<u64>, whole: u8) {
  // Small weights often tie.
  for weights in [others + [1], others.map(weight => weight % 4) + [1]] {
    expect split(weights, whole) == plain_split(weights, whole)
  }
}
