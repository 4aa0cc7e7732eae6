test "what multiplies every row alike takes no room in any of them" {
  var batch = Batch.one()
  batch.fork([1, 2, 1], Nat.from_u64(4))
  for _ in 0..1000 {
    batch.fork([3, 1], Nat.from_u64(4))
    batch = batch.select([0, 1, 2])
    expect batch.limbs.size == 3
  }

  expect batch.ratio(0).mul(batch.factor) == Nat.from_u64(3).pow(1000)
}
