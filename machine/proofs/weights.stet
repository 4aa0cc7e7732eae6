part of weights

proof fn joining_keeps_chances(a: Weights, b: Weights, common: Int, a_factor: Int, b_factor: Int) {
  require a.mass().plus(b.mass()).is_at_most_one(), common > 0, a_factor > 0, b_factor > 0
  require a_factor * common == b.bottom(), b_factor * common == a.bottom()

  spec tops = scaled(a.tops(), a_factor) + scaled(b.tops(), b_factor)
  spec bottom = a.bottom() * a_factor
  claim are_chances(tops, bottom)
  claim scaled(tops, a.bottom() * b.bottom())
    == scaled(scaled(a.tops(), b.bottom()) + scaled(b.tops(), a.bottom()), bottom)

  // Times `common`, these are the chances over the product of the two denominators.
  batch.scaling_joined(scaled(a.tops(), a_factor), scaled(b.tops(), b_factor), common)
  batch.scaling_twice(a.tops(), a_factor, common)
  batch.scaling_twice(b.tops(), b_factor, common)
  prove scaled(tops, common) == scaled(a.tops(), b.bottom()) + scaled(b.tops(), a.bottom())
  prove common * bottom == a.bottom() * b.bottom()
  batch.scaling_twice(tops, common, bottom)
  prove tops.sum() * common == a.tops().sum() * b.bottom() + b.tops().sum() * a.bottom()
  prove tops.sum() * common <= common * bottom
  prove tops.sum() <= bottom
  batch.scaling_keeps_positive(a.tops(), a_factor)
}
