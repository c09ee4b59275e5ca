import ./distances { measure }

fn merges_on_line(points: [F64], linkage: Linkage) -> List<(Size, Size, F64)> {
  found = merges(measure(points, (a, b) => (a - b).abs()), linkage)
  found.map(merge => (merge.kept, merge.absorbed, merge.height))
}

test "merges come lowest first, though the chain finds the higher pair first" {
  points = [0.0, 3.0, 10.0, 11.0]
  expect merges_on_line(points, :complete) == [(2, 3, 1.0), (0, 1, 3.0), (0, 2, 11.0)]
  expect merges_on_line(points, :average) == [(2, 3, 1.0), (0, 1, 3.0), (0, 2, 9.0)]
}

test "fewer than two items need no merges" {
  expect merges_on_line([], :ward).is_empty() and merges_on_line([4.0], :ward).is_empty()
}

test "identical items merge at zero, in order" {
  expect merges_on_line([2.0; 4], each(Linkage.all)) == [(0, 1, 0.0), (0, 2, 0.0), (0, 3, 0.0)]
}

test "only a Ward distance can outgrow an F64" {
  points = [0.0, 0.0, F64.max_value(), F64.max_value()]
  expect merges_on_line(points, each(Linkage.complete, :average))[2] == (0, 2, F64.max_value())
  expect merges_on_line(points, :ward) fails Overflow {}
}
