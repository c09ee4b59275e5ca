// The inputs, helpers and slow models that several test files share. Those files import this one,
// and never each other.

import mergetrees {
  BadDistance, BadLeastSize, GroupsWithStrays, Linkage, Scores, TooFewGroups, Tree,
}
import random

pub fn apart(a: F64, b: F64) -> F64 { (a - b).abs() }

pub fn negative_from_2_to_10(a: F64, b: F64) -> F64 {
  if a == 2.0 and b == 10.0 { -1.0 } else { apart(a, b) }
}

// A failure of the caller's own distance function.
pub data Unmeasurable {}

pub fn on_line(points: [F64], linkage: Linkage = :complete) -> Tree {
  mergetrees.build(points, linkage, apart)
}

// With a least size of 2, the cut into 2 has the 50 as a stray.
pub const two_pairs: List<F64> = [0.0, 2.0, 10.0, 14.0, 50.0]

// By complete linkage, these join at 1, 3, 11 and 30.
pub const interleaved_pairs: List<F64> = [10.0, 0.0, 11.0, 3.0, 30.0]

pub const pairs_and_outlier: List<F64> = [100.0, 0.0, 2.0, 10.0, 13.0, 30.0, 34.0]

// A cut's members, with each item's value in place of its position.
pub fn values(members: [List<Size>], items: [F64]) -> List<List<F64>> {
  members.map(group => group.map(item => items[item]))
}

pub data Point { x: F64, y: F64 }

pub fn euclidean(a: Point, b: Point) -> F64 { (a.x - b.x).hypot(a.y - b.y) }

pub fn cosine(a: [F64], b: [F64]) -> F64 { dot(a, b) / (dot(a, a).sqrt() * dot(b, b).sqrt()) }

fn dot(a: [F64], b: [F64]) -> F64 { positions(a.size).sum(at => a[at] * b[at]) }

// Points on a grid. A narrow grid gives many ties and repeats.
pub fn grid_points(seed: Int, count: Size, width: Size) -> List<Point> {
  var rng = random.new(seed)
  List.filled_by(count, _ => Point { x: F64(rng.below(width)), y: F64(rng.below(width)) })
}

// A symmetric table of whole numbers below `limit`, which needn't obey the triangle inequality.
pub fn arbitrary_table(seed: Int, count: Size, limit: Size) -> List<List<F64>> {
  var rng = random.new(seed)
  symmetric_table(count, () => F64(rng.below(limit)))
}

// Kinds of distance that aren't whole numbers, so that their sums round.
// - tenths: many sums tie, or would but for rounding.
// - small: all are below 0.01, as with one minus a high correlation.
// - nearly_equal: they only differ from the ninth digit on.
// - mixed: they're spread from about 1e-18 to 1e18.
pub type Fractions = tenths | small | nearly_equal | mixed

pub fn fractional_table(seed: Int, count: Size, kind: Fractions) -> List<List<F64>> {
  var rng = random.new(seed)
  symmetric_table(count, () => match kind {
    :tenths => F64(1 + rng.below(7)) / 10.0
    :small => rng.float() / 100.0
    :nearly_equal => 1.0 + rng.float() * 1e-8
    :mixed => F64.ldexp(rng.float(), rng.below(121) - 60)
  })
}

// Each item is on one of three islands. Two on the same island are a whole number below 100 apart,
// and any others are `far` apart.
pub fn island_table(seed: Int, count: Size, far: F64) -> List<List<F64>> {
  var rng = random.new(seed ^ 1)
  islands = List.filled_by(count, _ => rng.below(3))
  near = arbitrary_table(seed, count, 100)
  positions(count).map(a => positions(count).map(b => {
    if islands[a] == islands[b] { near[a][b] } else { far }
  }))
}

fn symmetric_table(count: Size, next_distance: fn() -> F64) -> List<List<F64>> {
  var table = List.filled(count, List.filled(count, 0.0))
  for a in 0..count {
    for b in 0..a {
      distance = next_distance()
      table[a][b] = distance
      table[b][a] = distance
    }
  }

  table
}

pub fn positions(count: Size) -> List<Size> { List<Size>.filled_by(count, at => at) }

pub fn all_pairs(size: Size) -> List<(Size, Size)> {
  positions(size).flat_map(a => positions(size).filter(b => a < b).map(b => (a, b)))
}

pub fn from_table(table: [List<F64>], linkage: Linkage) -> Tree {
  mergetrees.build(positions(table.size), linkage, (a, b) => table[a][b])
}

pub type Count = Int where 0 <= it <= 16
pub type LeastSize = Int where 1 <= it <= 5

// A tree of up to 16 items. Half of the seeds give one with many joins at equal heights.
pub fn any_tree(seed: Int, count: Count, linkage: Linkage) -> Tree {
  from_table(arbitrary_table(seed, count, if seed % 2 == 0 { 4 } else { 1000 }), linkage)
}

// Flips each join up to three times, in any order. Every order of the leaves is as likely.
pub fn flipped_at_random(take tree: Tree, seed: Int) -> Tree {
  var rng = random.new(seed)
  once = positions(tree.joins.size).filter(_ => rng.below(2) == 1)
  twice = positions(tree.joins.size).filter(_ => rng.below(2) == 1)
  var flips = once + twice + twice
  rng.shuffle(edit flips)
  for at in flips { tree.flip(at) }

  tree
}

// Distances that are all 1 but for one pair's, which is `bad`, or fails if that's none.
pub data FaultyPair { first: Size, second: Size, bad: F64? }

pub fn FaultyPair.distance(self, a: Size, b: Size) -> F64 fails Unmeasurable {
  if (a, b) != (@first, @second) { return 1.0 }
  @bad else fail Unmeasurable {}
}

// Puts each pair of this many items at fault in turn. Expects the call to name the pair if its
// distance is bad, and to pass on the distance function's own failure.
pub fn expect_fails_at_any_pair(
  size: Size,
  call: fn(FaultyPair) fails Unmeasurable | BadDistance | BadLeastSize | TooFewGroups,
) {
  bad = each(-1.0, F64.infinity(), F64.nan())
  for (first, second) in all_pairs(size) {
    expect call(FaultyPair { first, second, bad }) fails BadDistance { first, second, .. }
    expect call(FaultyPair { first, second, bad: none }) fails Unmeasurable {}
  }
}

// Expects a tree that's been flipped to have the original's heights, branches and cuts.
pub fn expect_same_groups(tree: Tree, original: Tree) {
  expect tree.leaves().sorted() == original.leaves().sorted()
  expect tree.cut_at_largest_gap().labels == original.cut_at_largest_gap().labels
  for at, join in original.joins {
    expect tree.joins[at].height == join.height and tree.joins[at].size == join.size
    expect tree.leaves_under(:join(at)).sorted() == original.leaves_under(:join(at)).sorted()
    expect tree.cut_into(at + 1).labels == original.cut_into(at + 1).labels
    expect tree.cut_at_height(join.height).labels == original.cut_at_height(join.height).labels
    for least_size in 2..=3 {
      cut = original.cut_at_height_with_strays(join.height, least_size)
      expect tree.cut_at_height_with_strays(join.height, least_size).labels == cut.labels
      if cut.count > 0 {
        expect tree.cut_into_with_strays(cut.count, least_size).labels
          == original.cut_into_with_strays(cut.count, least_size).labels
      }
    }
  }
}

// Makes the first joins one at a time, on plain lists of items.
pub fn plain_groups(tree: Tree, made: Size) -> List<List<Size>> {
  var groups = positions(tree.size).map(item => List<Size>.filled(1, item))
  for at in 0..made {
    joined = tree.leaves_under(:join(at)).sorted()
    groups.retain(group => not joined.has(group[0]))
    groups.push(joined)
  }

  groups.sorted()
}

// Works out each item's score from its row of the table.
pub fn scores_by_definition(cut: GroupsWithStrays, table: [List<F64>]) -> Scores {
  groups = cut.members()
  var of_items = List<F64>(), nearest_groups = List<Size>()
  for item, label in cut.labels {
    others = positions(cut.count).filter(group => label != group)
    nearest = others.min_by(group => (mean_to(table[item], groups[group]), group))
      else panic("there's no other group")
    nearest_groups.push(nearest)

    rest = label.map(group => groups[group].filter(other => other != item)) else []
    (a, b) = (mean_to(table[item], rest), mean_to(table[item], groups[nearest]))
    of_items.push(
      if rest.is_empty() or (a == 0.0 and b == 0.0) { 0.0 } else { (b - a) / max(a, b) }
    )
  }

  Scores { overall: of_items.sum() / F64(of_items.size), of_items, nearest_groups }
}

fn mean_to(row: [F64], members: [Size]) -> F64 {
  members.sum(other => row[other]) / F64(members.size)
}
