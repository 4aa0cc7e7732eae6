test "a carry runs through limbs that are all ones" {
  ones = u64.max_value()
  var sum: List<u64> = [ones, ones, ones, 0]
  add_product(edit sum, [ones, ones], ones)
  expect sum == [0, ones, ones - 1, 1]
}
