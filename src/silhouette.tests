fn mean(all: [Distance]) -> Amount {
  var total = Amount.zero()
  for distance in all { total.add(Amount.of(distance)) }
  total.divided_by(all.size)
}

expect scale == F64.ldexp(1.0, 128)

test "an item scores by how much nearer its own group is, at any scale" {
  for exponent in -1074..=1021 {
    unit = F64.ldexp(1.0, exponent)
    (near, far) = (mean([unit, 2.0 * unit]), mean([5.0 * unit, 7.0 * unit]))
    expect near.is_below(far) and not far.is_below(near) and not near.is_below(near)
    expect of_item(near, far) == 0.75 and of_item(far, near) == -0.75 and of_item(far, far) == 0.0
  }
}

test "the smallest and largest distances can meet" {
  (zero, tiny) = (Amount.zero(), mean([5e-324, 0.0, 0.0]))
  huge = mean(List<Distance>.filled(1000, F64.max_value()))
  expect zero.is_below(tiny) and tiny.is_below(huge)
  expect of_item(zero, zero) == 0.0 and of_item(zero, tiny) == 1.0
  expect of_item(tiny, huge) == 1.0 and of_item(huge, tiny) == -1.0 and of_item(huge, huge) == 0.0
}
