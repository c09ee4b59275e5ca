test "a sum isn't less than the same distances in another order" {
  // Added up as F64s, these give 0.6 and 0.6000000000000001.
  expect not adds_up_to_less([0.3, 0.2, 0.1], [0.1, 0.2, 0.3])
  expect not adds_up_to_less([0.1, 0.2, 0.3], [0.3, 0.2, 0.1])
}

test "the smallest saving counts, even beside distances whose sum overflows" {
  (tiny, huge) = (F64.ldexp(1.0, -1074), F64.max_value())
  expect adds_up_to_less([huge, 0.0, huge], [huge, huge, tiny])
  expect not adds_up_to_less([huge, huge, tiny], [huge, 0.0, huge])
  expect adds_up_to_less([1.0, 1.0, 1.0], [huge, huge, huge])
}

test "sums compare as whole numbers do, at any scale" (these: List<u8>, those: List<u8>) {
  unit = F64.ldexp(1.0, each(-1074, -30, 0, 1015))
  expect adds_up_to_less(these.map(n => F64(n) * unit), those.map(n => F64(n) * unit))
    == (these.sum(n => Int(n)) < those.sum(n => Int(n)))
}
