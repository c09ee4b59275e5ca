fn side(distance: F64, size: Size) -> Side { Side { distance, size } }

test "complete linkage takes the farther side" {
  expect distance_to_union(:complete, side(3.0, 5), side(7.0, 1), 1.0, 2) == 7.0
  expect distance_to_union(:complete, side(7.0, 5), side(3.0, 1), 1.0, 2) == 7.0
}

test "average linkage weighs each side by its size" {
  expect distance_to_union(:average, side(3.0, 3), side(7.0, 1), 1.0, 2) == 4.0
  expect distance_to_union(:average, side(7.0, 3), side(3.0, 1), 1.0, 2) == 6.0
}

test "Ward linkage measures between centers, at any scale" {
  // On a line, 0 and 2 have their center 4 away from 5. The sizes give a factor of sqrt(4 / 3).
  unit = each(1.0, 1e-300, 1e300)
  found = distance_to_union(:ward, side(5.0 * unit, 1), side(3.0 * unit, 1), 2.0 * unit, 1)
  expect (found / unit).is_near(4.0 * F64.sqrt(4.0 / 3.0), 1e-12)
}

test "groups that are all equally far apart stay exactly that far apart" (a: u8, b: u8, c: u8) {
  distance = each(0.0, 0.1, 7.0, F64.max_value())
  left = side(distance, Int(a) + 1)
  right = side(distance, Int(b) + 1)
  expect distance_to_union(each(Linkage.all), left, right, distance, Int(c) + 1) == distance
}
