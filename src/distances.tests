test "each pair is measured once, with the earlier item first" {
  var asked = List<Text>()
  _ = measure(["a", "b", "c"], (a, b) => {
    asked.push(a + b)
    1.0
  })

  expect asked == ["ab", "ac", "bc"]
}

test "a distance is the same in both directions, even after it's changed" {
  var distances = measure([1.0, 4.0, 9.0], (a, b) => b - a)
  expect distances.size() == 3
  expect distances.between(0, 2) == 8.0 and distances.between(2, 0) == 8.0
  distances.set(1, 2, 7.0)
  expect distances.between(2, 1) == 7.0 and distances.between(1, 0) == 3.0
}

test "a negative, infinite or NaN distance is refused, and its pair is named" {
  bad = each(-0.5, F64.infinity(), -F64.infinity(), F64.nan())
  expect measure([0, 1, 2], (a, b) => if a == 1 and b == 2 { bad } else { 1.0 }) fails BadDistance {
    first: 1,
    second: 2,
    ..,
  }
}

test "minus zero counts as zero" {
  expect measure([0, 1], (_, _) => -0.0).between(0, 1).bits() == 0
}

data Unmeasurable {}

test "the distance function's own failure is passed on" {
  expect measure([0, 1], (a, _) => if a == 0 {
    fail Unmeasurable {}
  } else {
    1.0
  }) fails Unmeasurable {}
}
