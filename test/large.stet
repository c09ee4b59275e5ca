// Builds, cuts, scores and orders trees that are too large for the tests, both bushy and deep.

import mergetrees { Linkage, Node, Tree }
import random

data Point { x: F64, y: F64 }

fn euclidean(a: Point, b: Point) -> F64 { ((a.x - b.x).powi(2) + (a.y - b.y).powi(2)).sqrt() }

fn confirm(holds: Bool, what: Str) {
  if not holds { panic("expected {what}") }
}

fn path_length(tree: Tree, points: [Point]) -> F64 {
  leaves = tree.leaves()
  var total = 0.0
  for at in 1..leaves.size {
    total += euclidean(points[leaves[at - 1]], points[leaves[at]])
  }

  total
}

// Points in four squares that are far apart. Each item's square is its position modulo 4.
fn four_squares(count: Size) -> List<Point> {
  var rng = random.new(1)
  List.filled_by(count, at => Point {
    x: F64(at % 2) * 100.0 + rng.float(),
    y: F64(at / 2 % 2) * 100.0 + rng.float(),
  })
}

fn center(group: [Point]) -> Point {
  Point {
    x: group.sum(point => point.x) / F64(group.size),
    y: group.sum(point => point.y) / F64(group.size),
  }
}

// The distance between two groups, worked out from their points.
fn linkage_from_points(linkage: Linkage, a: [Point], b: [Point]) -> F64 {
  pair_count = F64(a.size * b.size)
  match linkage {
    :complete => a.flat_map(p => b.map(q => euclidean(p, q))).max() else panic("a group is empty")
    :average => a.sum(p => b.sum(q => euclidean(p, q))) / pair_count
    :ward => euclidean(center(a), center(b)) * (2.0 * pair_count / F64(a.size + b.size)).sqrt()
  }
}

// Heights rise, so it's enough to measure two groups when the first of them is joined.
fn confirm_closest_are_joined(tree: Tree, points: [Point], linkage: Linkage) {
  var groups = Map<Node, List<Point>>()
  for item, point in points { groups[:leaf(item)] = [point] }
  for at, join in tree.joins {
    tolerance = join.height * 1e-9
    left = groups.swap_remove(join.left) else panic("a branch isn't a group")
    right = groups.swap_remove(join.right) else panic("a branch isn't a group")
    height = linkage_from_points(linkage, left, right)
    confirm(join.height.is_near(height, tolerance), "each join to be at its groups' distance")
    for _, other in groups {
      nearer =
        min(linkage_from_points(linkage, left, other), linkage_from_points(linkage, right, other))
      confirm(nearer >= join.height - tolerance, "each join to be of the closest groups")
    }

    groups[:join(at)] = left + right
  }
}

fn confirm_no_flip_helps(take tree: Tree, points: [Point]) {
  length = path_length(tree, points)
  for at in 0..tree.joins.size {
    tree.flip(at)
    confirm(path_length(tree, points) >= length * (1.0 - 1e-12), "no flip to shorten the path")
    tree.flip(at)
  }
}

fn finds_the_squares(count: Size, linkage: Linkage) {
  points = four_squares(count)
  var tree = mergetrees.build(points, linkage, euclidean)
  confirm_closest_are_joined(tree, points, linkage)
  squares = List<Size>.filled_by(count, at => at % 4)
  confirm(tree.cut_at_largest_gap().labels == squares, "the largest gap to find the squares")

  before = path_length(tree, points)
  tree.order_leaves(points, euclidean)
  confirm(path_length(tree, points) < before, "ordering to shorten the path")
  confirm(tree.cut_into(4).labels == squares, "ordering to keep the squares")
  confirm_no_flip_helps(tree, points)
}

// Each item joins all of the later ones, so the chain and the tree are both as long as can be.
fn handles_a_deep_tree(count: Size) {
  items = List<Size>.filled_by(count, at => at)
  var tree = mergetrees.build(items, :complete, (earlier, _) => F64(count - earlier))
  confirm(tree.joins.all(join => join.left is :leaf(_)), "each join to add one item")
  confirm(tree.cut_into(2).labels.count(label => label == 0) == 1, "the first item to join last")

  tree.order_leaves(items, (a, b) => F64(b - a))
  confirm(tree.leaves() == items, "the items in order")
}

// Each wild point is far from the squares and from the others, so it's the last to join anything.
fn suggests_the_squares(count: Size) {
  wild = List.filled_by(6, at => Point { x: -1000.0 * F64(1 << at), y: 0.0 })
  points = four_squares(count - wild.size) + wild
  tree = mergetrees.build(points, :average, euclidean)
  var calls = 0
  suggestions = tree.suggest_cuts(points, 10, 20, (a, b) => {
    calls += 1
    euclidean(a, b)
  })

  confirm(calls == count * (count - 1) / 2, "each pair to be measured once")
  confirm(suggestions.size == 19, "every count to be suggested")
  best = suggestions[0].cut()
  confirm(best.count == 4 and best.strays().size == wild.size, "the best cut to leave 6 strays")
  confirm(best.members().all(group => group.all(at => at % 4 == group[0])), "it to be the squares")
  for suggestion in suggestions {
    score = suggestion.cut().score(points, euclidean).overall
    confirm(suggestion.score.is_near(score, 1e-12), "each suggestion to have its cut's score")
  }
}

// These distances make a tree that grows one item at a time.
fn suggests_every_count(count: Size) {
  items = List<Size>.filled_by(count, at => at)
  tree = mergetrees.build(items, :average, (a, b) => F64(a + b))
  suggestions = tree.suggest_cuts(items, 1, Int.max_value(), (a, b) => F64(a + b))
  confirm(suggestions.size == count - 1, "every count to be suggested")
  for at in 0..suggestions.size by 100 {
    score = suggestions[at].cut().score(items, (a, b) => F64(a + b)).overall
    confirm(suggestions[at].score.is_near(score, 1e-12), "each suggestion to have its cut's score")
  }
}

fn main() {
  for linkage in Linkage.all { finds_the_squares(3000, linkage) }
  handles_a_deep_tree(3000)
  suggests_the_squares(10_000)
  suggests_every_count(3000)
}
