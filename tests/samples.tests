// Inputs that several test files share.

import mergetrees { GroupsWithStrays, Linkage, Tree }
import random

pub fn apart(a: F64, b: F64) -> F64 { (a - b).abs() }

pub fn on_line(points: [F64], linkage: Linkage = :complete) -> Tree {
  mergetrees.build(points, linkage, apart)
}

pub const pairs_and_outlier: List<F64> = [100.0, 0.0, 2.0, 10.0, 13.0, 30.0, 34.0]

// A cut's groups, with each item's value in place of its position.
pub fn values(cut: GroupsWithStrays, items: [F64]) -> List<List<F64>> {
  cut.members().map(group => group.map(item => items[item]))
}

pub data Point { x: F64, y: F64 }

pub fn euclidean(a: Point, b: Point) -> F64 { (a.x - b.x).hypot(a.y - b.y) }

// Points on a grid. A narrow grid gives many ties and repeats.
pub fn grid_points(seed: Int, count: Size, width: Size) -> List<Point> {
  var rng = random.new(seed)
  List.filled_by(count, _ => Point { x: F64(rng.below(width)), y: F64(rng.below(width)) })
}

// A symmetric table of whole numbers below `limit`, which needn't obey the triangle inequality.
pub fn arbitrary_table(seed: Int, count: Size, limit: Size) -> List<List<F64>> {
  var rng = random.new(seed)
  symmetric_table(count, () => F64(rng.below(limit)))
}

// Kinds of distance that aren't whole numbers, so that their sums round.
// - tenths: many sums tie, or would but for rounding.
// - small: all are below 0.01, as with one minus a high correlation.
// - nearly_equal: they only differ from the ninth digit on.
// - mixed: they're spread from about 1e-18 to 1e18.
pub type Fractions = tenths | small | nearly_equal | mixed

pub fn fractional_table(seed: Int, count: Size, kind: Fractions) -> List<List<F64>> {
  var rng = random.new(seed)
  symmetric_table(count, () => match kind {
    :tenths => F64(1 + rng.below(7)) / 10.0
    :small => rng.float() / 100.0
    :nearly_equal => 1.0 + rng.float() * 1e-8
    :mixed => F64.ldexp(rng.float(), rng.below(121) - 60)
  })
}

// Each item is on one of three islands. Two on the same island are a whole number below 100 apart,
// and any others are `far` apart.
pub fn island_table(seed: Int, count: Size, far: F64) -> List<List<F64>> {
  var rng = random.new(seed ^ 1)
  islands = List.filled_by(count, _ => rng.below(3))
  near = arbitrary_table(seed, count, 100)
  positions(count).map(a => positions(count).map(b => {
    if islands[a] == islands[b] { near[a][b] } else { far }
  }))
}

fn symmetric_table(count: Size, next_distance: fn() -> F64) -> List<List<F64>> {
  var table = List.filled(count, List.filled(count, 0.0))
  for a in 0..count {
    for b in 0..a {
      distance = next_distance()
      table[a][b] = distance
      table[b][a] = distance
    }
  }

  table
}

pub fn positions(count: Size) -> List<Size> { List<Size>.filled_by(count, at => at) }

pub fn from_table(table: [List<F64>], linkage: Linkage) -> Tree {
  mergetrees.build(positions(table.size), linkage, (a, b) => table[a][b])
}

pub type Count = Int where 0 <= it <= 16
pub type LeastSize = Int where 1 <= it <= 5

// A tree of up to 16 items. Half of the seeds give one with many joins at equal heights.
pub fn any_tree(seed: Int, count: Count, linkage: Linkage) -> Tree {
  from_table(arbitrary_table(seed, count, if seed % 2 == 0 { 4 } else { 1000 }), linkage)
}
