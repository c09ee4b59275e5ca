import mergetrees { BadDistance, Join, Linkage, Overflow, Tree }
import ./samples {
  Count, Fractions, Point, arbitrary_table, cosine, euclidean, fractional_table, from_table,
  grid_points, interleaved_pairs, on_line, positions,
}

test "a tree records each join's branches, height and size" {
  tree = on_line(interleaved_pairs)
  expect tree.joins == [
    Join { left: :leaf(0), right: :leaf(2), height: 1.0, size: 2 },
    Join { left: :leaf(1), right: :leaf(3), height: 3.0, size: 2 },
    Join { left: :join(0), right: :join(1), height: 11.0, size: 4 },
    Join { left: :join(2), right: :leaf(4), height: 30.0, size: 5 },
  ]

  expect tree.root() == :join(3)
  expect tree.leaves() == [0, 2, 1, 3, 4] and tree.leaves_under(:join(1)) == [1, 3]
  expect tree.height(:join(2)) == 11.0 and tree.height(:leaf(4)) == 0.0
}

test "no items give an empty tree, and one item gives a leaf" {
  empty = on_line([])
  expect empty.root() is none and empty.joins.is_empty() and empty.leaves().is_empty()
  single = on_line([5.0])
  expect single.root() == :leaf(0) and single.joins.is_empty() and single.leaves() == [0]
}

test "a tree only has its own nodes" {
  tree = on_line([0.0, 1.0, 5.0])
  expect tree.has(:leaf(2)) and tree.has(:join(1))
  expect not tree.has(:leaf(3)) and not tree.has(:join(2))
  expect tree.leaf_count(:leaf(2)) == 1 and tree.leaf_count(:join(1)) == 3
}

test "distances that can't be used are refused" {
  expect on_line([1.0, 2.0, F64.nan()]) fails BadDistance { first: 0, second: 2, .. }
  expect on_line([0.0, 0.0, 1.7e308, 1.7e308], :ward) fails Overflow {}
}

test "a cosine distance just below 0 is refused, unless the caller rounds it up" {
  rows: List<List<F64>> = [[1.0, 1.0, 1.0], [1.0, 1.0, 1.0]]
  expect 1.0 - cosine(rows[0], rows[1]) == -F64.epsilon()
  expect mergetrees.build(rows, :complete, (a, b) => 1.0 - cosine(a, b)) fails BadDistance {
    first: 0,
    second: 1,
    ..,
  }

  tree = mergetrees.build(rows, :complete, (a, b) => max(1.0 - cosine(a, b), 0.0))
  expect tree.height(:join(0)) == 0.0
}

test "a distance of any size is accepted, and only Ward linkage can overflow" {
  for exponent in -1074..=1024 {
    far = min(F64.ldexp(1.0, exponent), F64.max_value())
    expect on_line([0.0, far], :ward).height(:join(0)) == far
    for linkage in [Linkage.complete, :average] {
      tree = on_line([0.0, far / 3.0, far, far, far], linkage)
      expect far / 2.0 <= tree.height(:join(3)) <= far
    }
  }
}

test "scaling the distances only scales the heights" (seed: Int, count: Count, linkage: Linkage) {
  points = grid_points(seed, count, 10)
  factor = F64.ldexp(1.0, each(-900, 900))
  plain = mergetrees.build(points, linkage, euclidean)
  scaled = mergetrees.build(points, linkage, (a, b) => euclidean(a, b) * factor)
  expect scaled.joins == plain.joins.map(join => Join { ..join, height: join.height * factor })
}

test "where distances tie, the order of the rows can decide the groups" {
  // The 1 goes with whichever end is listed first.
  items = if each(false, true) { [0.0, 1.0, 2.0] } else { [2.0, 1.0, 0.0] }
  expect on_line(items, each(Linkage.all)).cut_into(2).labels == [0, 0, 1]
}

test "rows in the same order give the same tree" (seed: Int, count: Count, linkage: Linkage) {
  points = grid_points(seed, count, 3)
  tree = mergetrees.build(points, linkage, euclidean)
  expect mergetrees.build(points, linkage, euclidean).joins == tree.joins
}

test "points are joined as each linkage defines" (seed: Int, count: Count, linkage: Linkage) {
  points = grid_points(seed, count, each(3, 1000))
  tree = mergetrees.build(points, linkage, euclidean)
  table = points.map(a => points.map(b => euclidean(a, b)))
  expect_closest_are_joined(tree, (a, b) => match linkage {
    :complete | :average => linkage_from_table(table, linkage, a, b)
    :ward =>
      F64.sqrt(2.0 * max(scatter(points, a + b) - scatter(points, a) - scatter(points, b), 0.0))
  })
}

test "distances needn't come from any geometry" (seed: Int, count: Count, linkage: Linkage) {
  expect_follows_definition(arbitrary_table(seed, count, each(3, 1000)), linkage)
}

test "distances needn't be whole numbers" (seed: Int, count: Count, linkage: Linkage) {
  table = fractional_table(seed, count, each(Fractions.all))
  expect_follows_definition(table, linkage)
}

test "large groups are joined as each linkage defines" {
  table = each(arbitrary_table(1, 120, 3), fractional_table(2, 120, :small))
  expect_follows_definition(table, each(Linkage.all))
}

test "a group that grows an item at a time is weighed by its whole size" {
  table = positions(100).map(a => positions(100).map(b => {
    if a == b { 0.0 } else { 1.5.powi(max(a, b) - 100) * (1.0 + F64(min(a, b)) / 1000.0) }
  }))

  linkage = each(Linkage.all)
  expect from_table(table, linkage).joins.all(join => join.right is :leaf(_))
  expect_follows_definition(table, linkage)
}

fn expect_follows_definition(table: [List<F64>], linkage: Linkage) {
  expect_closest_are_joined(
    from_table(table, linkage),
    (a, b) => linkage_from_table(table, linkage, a, b),
  )
}

// Replays the joins on plain lists of items, and compares each with every other that was possible.
// Where distances tie, any of the closest pairs will do.
fn expect_closest_are_joined(tree: Tree, distance: fn([Size], [Size]) -> F64) {
  var groups = positions(tree.size).map(item => List<Size>.filled(1, item))
  for at, join in tree.joins {
    tolerance = join.height * 1e-11
    left = tree.leaves_under(join.left)
    right = tree.leaves_under(join.right)
    expect groups.has(left) and groups.has(right) and left != right
    expect left.min() == (left + right).min()
    expect join.size == left.size + right.size
    expect join.height.is_near(distance(left, right), tolerance)
    expect join.height >= tree.height(join.left) and join.height >= tree.height(join.right)
    expect at == 0 or join.height >= tree.joins[at - 1].height

    // Heights rise, so it's enough to measure two groups when the first of them is joined.
    groups.retain(group => group != left and group != right)
    for other in groups {
      expect distance(left, other) >= join.height - tolerance
      expect distance(right, other) >= join.height - tolerance
    }

    groups.push(left + right)
  }

  expect groups.size == min(tree.size, 1)
  expect tree.leaves() == groups.flatten() and tree.leaves().sorted() == positions(tree.size)
}

// The distance between two groups, worked out from their items each time.
fn linkage_from_table(table: [List<F64>], linkage: Linkage, a: [Size], b: [Size]) -> F64 {
  across = a.flat_map(i => b.map(j => table[i][j]))
  match linkage {
    :complete => across.max() else panic("a group has an item")
    :average => across.sum() / F64(across.size)
    :ward => {
      added = pair_scatter(table, a + b) - pair_scatter(table, a) - pair_scatter(table, b)
      F64.sqrt(2.0 * max(added, 0.0))
    }
  }
}

// The sum of squared distances to the group's center.
fn scatter(points: [Point], group: [Size]) -> F64 {
  center = Point {
    x: group.sum(i => points[i].x) / F64(group.size),
    y: group.sum(i => points[i].y) / F64(group.size),
  }

  group.sum(i => euclidean(points[i], center).powi(2))
}

// The same sum from the distances alone, which is how it's defined where there's no center.
fn pair_scatter(table: [List<F64>], group: [Size]) -> F64 {
  group.sum(i => group.sum(j => table[i][j].powi(2))) / F64(2 * group.size)
}
