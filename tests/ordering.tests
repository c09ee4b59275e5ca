import math
import mergetrees { BadDistance, Linkage, Node, Overflow, Tree }
import random
import ./samples {
  Count, Fractions, apart, arbitrary_table, expect_same_groups, flipped_at_random, fractional_table,
  from_table, interleaved_pairs, island_table, on_line, positions,
}

type Few = Int where 0 <= it <= 9

test "points on a line come out in order" {
  var points = List.filled_by(each(0, 1, 2, 3, 100), at => F64(at).pow(1.5)), rng = random.new(7)
  rng.shuffle(edit points)
  var tree = on_line(points, each(Linkage.all))
  tree.order_leaves(points, apart)
  ordered = tree.leaves().map(item => points[item])
  expect ordered.is_sorted() or ordered.reversed().is_sorted()
}

test "no choice of flips is cheaper than the order that's found" (
  seed: Int,
  size: Few,
  linkage: Linkage,
) {
  // The tree is ordered by the distances that built it, or by unrelated ones.
  table = arbitrary_table(seed, size, each(3, 1000))
  original = from_table(each(table, arbitrary_table(seed ^ 1, size, 50)), linkage)
  tree = ordered(original, table)
  expect_same_groups(tree, original)
  root = original.root() else return
  expect cost(table, tree.leaves()) == all_orders(original, root).map(o => cost(table, o)).min()
}

test "a tree of several batches is as cheap as a plain search finds" {
  table = arbitrary_table(each(1, 2), 90, 1000)
  original = from_table(table, each(Linkage.complete, :ward))
  cheapest = cheapest_orders(original, :join(88), table).values().min()
  expect cost(table, ordered(original, table).leaves()) == cheapest
}

test "with fractions, no flips beat the order that's found by more than rounding" (
  seed: Int,
  size: Few,
  linkage: Linkage,
) {
  table = fractional_table(seed, size, each(Fractions.all))
  built = from_table(each(table, arbitrary_table(seed ^ 1, size, 50)), linkage)
  original = flipped_at_random(built, seed)
  tree = ordered(original, table)
  expect_same_groups(tree, original)
  root = original.root() else return
  expect_as_cheap(tree, table, all_orders(original, root).map(order => cost(table, order)))
}

test "with fractions, a tree of several batches is as cheap as a plain search finds" {
  table = fractional_table(3, 70, each(Fractions.all))
  original = flipped_at_random(from_table(table, :ward), 3)
  costs = cheapest_orders(original, :join(68), table).values()
  expect_as_cheap(ordered(original, table), table, costs)
}

test "a distance that no order can avoid hides no saving" (seed: Int, size: Few, linkage: Linkage) {
  table = each(island_table(seed, size, 1e20), fractional_table(seed, size, each(Fractions.all)))
  built = from_table(each(table, arbitrary_table(seed ^ 1, size, 50)), linkage)
  original = flipped_at_random(built, seed)
  root = original.root() else return
  found = steps(table, ordered(original, table).leaves())

  // Every order steps once from each join's left branch to its right one, or back.
  unavoidable = original.joins.map(join => {
    rights = original.leaves_under(join.right)
    across = original.leaves_under(join.left).flat_map(a => rights.map(b => table[a][b]))
    across.min() else panic("a branch has a leaf")
  })

  for order in all_orders(original, root) {
    other = steps(table, order)
    rounding = exact_difference(other, unavoidable) * F64(size) * F64.epsilon()
    expect exact_difference(found, other) <= rounding
  }
}

test "islands are ordered just as well however far apart they are" (seed: Int, linkage: Linkage) {
  size = each(5, 16, 60)
  table = island_table(seed, size, 1e6)
  far_table = island_table(seed, size, each(1e18, 1e300, F64.max_value()))
  original = from_table(table, linkage)
  expect cost(table, ordered(original, far_table).leaves())
    == cost(table, ordered(original, table).leaves())
}

test "scaling the distances doesn't change the order" (seed: Int, size: Count, linkage: Linkage) {
  table = arbitrary_table(seed, size, 1000)
  factor = F64.ldexp(1.0, each(-1074, -900, -20, 900))
  scaled = table.map(row => row.map(distance => distance * factor))
  original = from_table(table, linkage)
  expect ordered(original, scaled).joins == ordered(original, table).joins
}

test "ordering never flips the root" (seed: Int, size: Count, linkage: Linkage) {
  table = fractional_table(seed, size, :tenths)
  original = flipped_at_random(from_table(table, linkage), seed)
  expect ordered(original, table).joins.last() == original.joins.last()
}

test "an order that can't be improved is left alone" (seed: Int, size: Few, linkage: Linkage) {
  table = arbitrary_table(seed, size, 3)
  once = ordered(from_table(table, linkage), table)
  expect ordered(once, table).joins == once.joins
}

test "two orders that both add up to 1.1 don't take turns" {
  to_later: List<List<F64>> = [
    [0.1, 0.6, 0.4, 0.1, 0.2, 0.7],
    [0.3, 0.6, 0.1, 0.6, 0.5],
    [0.1, 0.7, 0.4, 0.4],
    [0.4, 0.7, 0.5],
    [0.3, 0.7],
    [0.2],
  ]

  var tree = mergetrees.build(positions(7), :average, (a, b) => to_later[a][b - a - 1])
  for _ in 0..3 {
    tree.order_leaves(positions(7), (a, b) => to_later[a][b - a - 1])
    expect tree.leaves() == [3, 2, 1, 0, 4, 5, 6]
  }
}

// Rounding only matters in about one of these trees in a hundred, so the next two tests try many.
test "ordering again changes nothing" {
  for seed in 0..1000 {
    table = fractional_table(seed, 4 + seed % 13, :tenths)
    once = ordered(flipped_at_random(from_table(table, :average), seed), table)
    expect ordered(once, table).joins == once.joins
  }
}

test "leaves only move if that makes their exact sum smaller" {
  for seed in 0..150 {
    table = fractional_table(seed, 7, :tenths)
    var tree = from_table(table, :average)

    // This is a Gray code, so the tree goes through each of its orders.
    for step in 0..64 {
      if step > 0 { tree.flip(u8(step).trailing_zeros()) }
      after = ordered(tree, table)
      saved = exact_difference(steps(table, tree.leaves()), steps(table, after.leaves()))
      expect after.joins == tree.joins or saved > 0.0
    }
  }
}

test "a saving is taken even if it's too small to show in the rounded total" {
  // Only the pair in the middle is out of order, and the last item dwarfs what that costs.
  points = [0.0, 3.0, 2.0, 8.0, 1e30]
  var tree = on_line(points)
  expect tree.leaves() == [0, 1, 2, 3, 4]
  tree.order_leaves(points, apart)
  expect tree.leaves() == [0, 2, 1, 3, 4]
}

test "one item that's far away doesn't keep the others out of order" {
  // From 1e20, the other three are all at the same F64 distance.
  points = [4.0, 0.0, 24.0, 1e20]
  var tree = on_line(points)
  tree.order_leaves(points, apart)
  expect tree.leaves().map(item => points[item]) == [0.0, 4.0, 24.0, 1e20]
}

test "ordering refuses a bad distance, and leaves the tree as it was" {
  points = interleaved_pairs
  var tree = on_line(points)
  expect tree.order_leaves(points, (a, b) => a - b) fails BadDistance { first: 0, second: 2, .. }
  expect tree.joins == on_line(points).joins
}

test "ordering overflows if every order's excess does, and leaves the tree as it was" {
  // Each join adds one item, which is only near the first. That can't have four neighbors.
  points = [0.0, 1.0, 3.0, 7.0, 15.0]
  var tree = on_line(points)
  expect tree.order_leaves(points, (a, _) => if a == 0.0 { 1.0 } else { 1e308 }) fails Overflow {}
  expect tree.joins == on_line(points).joins
}

test "distances that every order pays alike can't overflow" {
  points = interleaved_pairs
  var tree = on_line(points)
  tree.order_leaves(points, (a, b) => 1e308 + apart(a, b))
  expect tree.joins == on_line(points).joins
}

test "an overflow in an order that isn't chosen does no harm" {
  points = interleaved_pairs
  var tree = on_line(points)
  tree.order_leaves(points, (a, b) => if [3.0, 1.0, 7.0, 19.0].has(apart(a, b)) {
    1.0
  } else {
    1e308
  })

  expect tree.leaves() == [1, 3, 0, 2, 4]
}

fn ordered(take tree: Tree, table: [List<F64>]) -> Tree {
  tree.order_leaves(positions(table.size), (a, b) => table[a][b])
  tree
}

// Allows for each addition to round, both in the search and here.
fn expect_as_cheap(tree: Tree, table: [List<F64>], costs: [F64]) {
  cheapest = costs.min() else panic("a tree with a root has an order")
  rounding = cheapest * F64(2 * tree.size) * F64.epsilon()
  expect cost(table, tree.leaves()).is_near(cheapest, rounding)
}

fn cost(table: [List<F64>], order: [Size]) -> F64 {
  var total = 0.0
  for at in 1..order.size { total += table[order[at - 1]][order[at]] }
  total
}

// The distance from each leaf to the next.
fn steps(table: [List<F64>], order: [Size]) -> List<F64> {
  List.filled_by(order.size - 1, at => table[order[at]][order[at + 1]])
}

// One sum less another, which is only rounded at the end.
fn exact_difference(these: [F64], those: [F64]) -> F64 {
  math.exact_sum(these + those.map(distance => -distance))
}

fn all_orders(tree: Tree, node: Node) -> List<List<Size>> {
  :join(at) = node else return [tree.leaves_under(node)]
  rights = all_orders(tree, tree.joins[at].right)
  all_orders(tree, tree.joins[at].left).flat_map(a => rights.flat_map(b => [a + b, b + a]))
}

// For each first and last item that the branch can have, the cost of its cheapest order.
fn cheapest_orders(tree: Tree, node: Node, table: [List<F64>]) -> Map<(Size, Size), F64> {
  var best = Map<(Size, Size), F64>()
  match node {
    :leaf(item) => best[(item, item)] = 0.0
    :join(at) => {
      rights = cheapest_orders(tree, tree.joins[at].right, table)
      for (first, exit), left_cost in cheapest_orders(tree, tree.joins[at].left, table) {
        for (entry, last), right_cost in rights {
          total = left_cost + table[exit][entry] + right_cost
          if total < (best.get((first, last)) else F64.infinity()) {
            best[(first, last)] = total
            best[(last, first)] = total
          }
        }
      }
    }
  }

  best
}
