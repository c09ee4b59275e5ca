// The largest gap, and the cut there.

import mergetrees { Gap, Linkage, Tree }
import random
import ./samples {
  Count, Fractions, Point, any_tree, cosine, euclidean, fractional_table, from_table, on_line,
  positions,
}

// Builds a tree with these rising heights, by putting each item that far from all the earlier ones.
fn joined_at(heights: [F64]) -> Tree {
  mergetrees.build([0.0] + heights, :complete, (_, later) => later)
}

test "the largest gap finds groups that stand apart" {
  tree = on_line([0.0, 1.0, 50.0, 52.0, 2.0, 100.0], :average)
  expect tree.largest_gap() == Gap { below: 2.0, above: 49.0, group_count: 3 }
  expect tree.cut_at_largest_gap().members() == [[0, 1, 4], [2, 3], [5]]
}

test "of equal gaps, the one with fewer groups wins" {
  tree = joined_at([1.0, 2.0, 3.0])
  expect tree.largest_gap() == Gap { below: 2.0, above: 3.0, group_count: 2 }
}

test "with no gap, all the items are one group" {
  size = each(0..5)
  tree = mergetrees.build(positions(size), each(Linkage.all), (_, _) => 0.7)
  expect tree.largest_gap() is none and tree.cut_at_largest_gap().count == min(size, 1)
}

test "the widest gap that starts above 0 is cut, or else the only gap" (
  seed: Int,
  size: Count,
  linkage: Linkage,
) {
  tree = any_tree(seed, size, linkage)
  var heights = tree.joins.map(join => join.height).sorted()
  heights.dedup()
  expect (tree.largest_gap() is none) == (heights.size < 2)
  gap = tree.largest_gap() else return
  expect heights.find(gap.above) == heights.find(gap.below).map(at => at + 1)
  expect gap.below > 0.0 or heights.size == 2
  heights.retain(height => height > 0.0)
  for at in 1..heights.size {
    width = heights[at] - heights[at - 1]
    expect width <= gap.above - gap.below
    expect heights[at] <= gap.above or width < gap.above - gap.below
  }

  expect tree.cut_at_largest_gap().labels == tree.cut_at_height(gap.below).labels
  expect tree.cut_at_largest_gap().count == gap.group_count
}

// Its corners are two pairs, one on each short side.
const rectangle: List<Point> = [
  Point { x: 0.0, y: 0.0 },
  Point { x: 0.0, y: 10.0 },
  Point { x: 15.0, y: 0.0 },
  Point { x: 15.0, y: 10.0 },
]

fn gap_of(tree: Tree) -> Gap { tree.largest_gap() else panic("the tree has no gap") }

test "the largest gap finds two pairs when one point repeats" {
  (linkage, below, above) = each(
    (Linkage.complete, "10.000000", "18.027756"),
    (Linkage.average, "10.000000", "16.513878"),
    (Linkage.ward, "11.547005", "23.380904"),
  )

  tree = mergetrees.build(rectangle + [rectangle[0]], linkage, euclidean)
  expect tree.cut_at_largest_gap().labels == [0, 0, 1, 1, 0]
  gap = gap_of(tree)
  expect gap.below.to_fixed(6) == below and gap.above.to_fixed(6) == above and gap.group_count == 2
}

test "the largest gap finds two pairs when every point repeats, however the leaves are ordered" {
  points = rectangle + rectangle
  var tree = mergetrees.build(points, each(Linkage.all), euclidean)
  if each(false, true) { tree.order_leaves(points, euclidean) }
  expect tree.cut_at_largest_gap().labels == [0, 0, 1, 1, 0, 0, 1, 1]
}

test "a narrower gap beats the step up from 0, and a cut at 0 has just the copies together" {
  tree = on_line([0.0, 0.0, 10.0, 10.0, 21.0, 21.0], :average)
  expect tree.largest_gap() == Gap { below: 10.0, above: 16.0, group_count: 2 }
  expect tree.cut_at_largest_gap().labels == [0, 0, 0, 0, 1, 1]
  expect tree.cut_at_height(0.0).labels == [0, 0, 1, 1, 2, 2]
}

test "even the narrowest gap that there is beats the step up from 0" {
  below = each(5e-324, 1.0, 1e300)
  above = below.nextafter(F64.infinity())
  tree = joined_at([0.0, below, above])
  expect tree.largest_gap() == Gap { below, above, group_count: 2 }
}

test "the step up from a join at 0 is the largest gap if there's no other" {
  tree = on_line([3.0, 3.0, 3.0, 8.0, 8.0, 8.0])
  expect tree.largest_gap() == Gap { below: 0.0, above: 5.0, group_count: 2 }
  expect tree.cut_at_largest_gap().labels == [0, 0, 0, 1, 1, 1]
}

test "copies of one item have no gap, and nor do two items" {
  tree = if each(false, true) { on_line([5.0, 5.0, 5.0]) } else { on_line([3.0, 8.0]) }
  expect tree.largest_gap() is none and tree.cut_at_largest_gap().count == 1
}

test "a point that only nearly repeats is a tight group, but suggestions find the two pairs" {
  points = rectangle + [Point { x: 0.0, y: 1.0 }]
  tree = mergetrees.build(points, :complete, euclidean)
  expect tree.largest_gap() == Gap { below: 1.0, above: 10.0, group_count: 4 }
  expect tree.cut_at_largest_gap().labels == [0, 1, 2, 3, 0]
  best = tree.suggest_cuts(points, 1, 4, euclidean)[0]
  expect best.count == 2 and best.cut().labels == [0, 0, 1, 1, 0]
}

test "four clouds with 50 coordinates are still found when a row repeats" {
  var rng = random.new(1)
  centers = List.filled_by(4, _ => List.filled_by(50, _ => rng.normal()))
  points = List.filled_by(200, at => centers[at % 4].map(x => x + rng.normal()))
  tree = mergetrees.build(points + [points[0]], each(Linkage.all), (a, b) => {
    positions(50).sum(at => (a[at] - b[at]).powi(2)).sqrt()
  })

  expect tree.cut_at_largest_gap().labels == positions(201).map(at => Size(at % 4))
}

// It takes three distinct items to have a gap that starts above 0.
type DistinctCount = Int where 3 <= it <= 16

test "wherever rows repeat, the largest gap joins more than the copies" (
  seed: Int,
  size: DistinctCount,
  linkage: Linkage,
  repeats: List<u8>,
) {
  // No two of these distances tie, so the order of the rows doesn't matter.
  table = fractional_table(seed, size, each(Fractions.small, :nearly_equal, :mixed))
  var rows = positions(size) + repeats.map(pick => Size(Int(pick) % size))
  var rng = random.new(seed)
  rng.shuffle(edit rows)
  tree = mergetrees.build(rows, linkage, (a, b) => table[a][b])
  expect tree.cut_at_height(0.0).count == size and tree.cut_at_largest_gap().count < size

  // Copies weigh on the other linkages' heights, but not on this one's.
  if linkage == :complete {
    original = from_table(table, linkage)
    expect tree.largest_gap() == original.largest_gap()
    labels = original.cut_at_largest_gap().labels
    expect tree.cut_at_largest_gap()
      .members()
      .all(group => group.all(at => labels[rows[at]] == labels[rows[group[0]]]))
  }
}

test "a cosine distance just above 0 ruins the largest gap, unless equal rows are given 0" {
  rows: List<List<F64>> = [[1.0, 1.0, 0.0], [1.0, 1.0, 0.0], [1.0, -1.0, 0.0], [-1.0, 0.0, 1.0]]
  rounded = mergetrees.build(rows, :complete, (a, b) => max(1.0 - cosine(a, b), 0.0))
  expect rounded.cut_at_largest_gap().labels == [0, 0, 1, 2]
  exact = mergetrees.build(rows, :complete, (a, b) => {
    if a == b { 0.0 } else { max(1.0 - cosine(a, b), 0.0) }
  })

  expect exact.cut_at_largest_gap().labels == [0, 0, 0, 1]
}
