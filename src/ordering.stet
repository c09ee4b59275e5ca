// Finds the flips that give the smallest sum of distances between neighboring leaves, by the method
// of Bar-Joseph, Gifford and Jaakkola.
//
// Two leaves have just one join with one of them on each side. Working upward, we find for each
// pair the cheapest order of that join's leaves that runs from one to the other. Then we work down
// from the root's best pair, to see which flips gave it.
//
// Leaves are named here by their places in the present order, so that each branch is a range.
//
// Costs are rounded, and two things keep that from moving leaves for no gain. Each cost is added up
// the same way however the tree is flipped, so a second search agrees with the first. And the order
// that's found is only taken if its exact sum is smaller than the present one's.

import math { ExactSum }
import ../mergetrees { Node, Tree }
import ./chain { Overflow }
import ./distances { Distances }

// This many rows of costs are worked out together, so that each row that they read is only fetched
// from memory once. It doesn't change the result.
const batch_size = 16

data Range { start: Size, end: Size }

fn Range.size(self) -> Size { @end - @start }

// The leaves of a node. Its right branch starts at `middle`, which for a leaf is the same as `end`.
data Branch { start: Size, middle: Size, end: Size }

fn Branch.all(self) -> Range { Range { start: @start, end: @end } }

// If an order of the branch has this leaf at one end, returns the leaves that can be at the other.
fn Branch.opposite(self, leaf: Size) -> Range {
  if leaf < @middle < @end {
    Range { start: @middle, end: @end }
  } else {
    Range { start: @start, end: @middle }
  }
}

// The branch's leaves, in ranges that each have the same opposites.
fn Branch.halves(self) -> List<Range> {
  first = Range { start: @start, end: @middle }
  if @middle == @end { [first] } else { [first, Range { start: @middle, end: @end }] }
}

// A join's two branches.
data Fork { left: Branch, right: Branch }

fn Fork.swapped(self) -> Fork { Fork { left: @right, right: @left } }

type Search {
  // The item at each place.
  leaves: List<Size>,
  distances: Distances,

  // For two places, the cost of the cheapest order that runs from one to the other.
  costs: List<List<F64>>,
}

// Returns, for each of the tree's joins, whether to flip it.
pub fn best_flips(tree: Tree, take distances: Distances) -> List<Bool> fails Overflow {
  var flips = List.filled(tree.joins.size, false)
  if tree.joins.is_empty() { return flips }

  forks = forks_of(tree)
  costs = List.filled_by(tree.size, _ => List.filled(tree.size, 0.0))
  var search = Search { leaves: tree.leaves(), distances, costs }
  for fork in forks {
    search.find_costs(if search.adds_from_left(fork) { fork } else { fork.swapped() })
  }

  // The leaves that each join's order has to start and end with. A join's are set before it's
  // reached, since the join above it comes later in the list.
  var ends = List<(Size, Size)>.filled(forks.size, (0, 0))
  ends[forks.size - 1] = search.best_ends(forks[forks.size - 1])

  // Any two neighbors meet at the seam of one join, so an order's sum is that of its seams.
  var saved = ExactSum.new()
  for at, fork in reverse forks {
    (first, last) = ends[at]
    is_flipped = first > last
    (outer_left, outer_right) = (min(first, last), max(first, last))
    (inner_left, inner_right) = search.best_seam(fork, outer_left, outer_right)
    flips[at] = is_flipped
    saved.add(search.distance(fork.left.end - 1, fork.right.start))
    saved.add(-search.distance(inner_left, inner_right))
    if tree.joins[at].left is :join(below) {
      ends[below] = if is_flipped { (inner_left, outer_left) } else { (outer_left, inner_left) }
    }

    if tree.joins[at].right is :join(below) {
      ends[below] = if is_flipped { (outer_right, inner_right) } else { (inner_right, outer_right) }
    }
  }

  if saved.value() > 0.0 { flips } else { List.filled(flips.size, false) }
}

// Returns where each join's leaves are in the present order.
fn forks_of(tree: Tree) -> List<Fork> {
  var starts = List<Size>.filled(tree.joins.size, 0), forks = List<Fork>()
  for at, join in reverse tree.joins {
    left = branch_at(tree, join.left, starts[at])
    right = branch_at(tree, join.right, left.end)
    if join.left is :join(below) { starts[below] = left.start }
    if join.right is :join(below) { starts[below] = right.start }
    forks.push(Fork { left, right })
  }

  forks.reversed()
}

fn branch_at(tree: Tree, node: Node, start: Size) -> Branch {
  end = start + tree.leaf_count(node)
  match node {
    :leaf(_) => Branch { start, middle: end, end }
    :join(at) => Branch { start, middle: start + tree.leaf_count(tree.joins[at].left), end }
  }
}

fn Search.distance(self, a: Size, b: Size) -> F64 { @distances.between(@leaves[a], @leaves[b]) }

// A join's costs are added up starting from the branch that has its earliest item.
fn Search.adds_from_left(self, fork: Fork) -> Bool {
  @earliest_item(fork.left) < @earliest_item(fork.right)
}

fn Search.earliest_item(self, branch: Branch) -> Size {
  @leaves[branch.start..branch.end].min() else panic("a branch has a leaf")
}

// Fills in the cost for each leaf of the left branch with each leaf of the right one. Such an order
// crosses the left branch, steps over the seam and crosses the right branch.
fn Search.find_costs(edit self, fork: Fork) {
  Fork { left, right } = fork
  seams = List.filled_by(left.all().size(), a => {
    List.filled_by(right.all().size(), b => @distance(left.start + a, right.start + b))
  })

  for half in left.halves() {
    for start in half.start..half.end by batch_size {
      batch = Range { start, end: min(start + batch_size, half.end) }
      for row, totals in @across_right(right, @over_seam(fork, batch, seams)) {
        for column, total in totals {
          @costs[start + row][right.start + column] = total
          @costs[right.start + column][start + row] = total
        }
      }
    }
  }
}

// For each leaf in the batch, returns the cost of crossing the left branch from it, and then
// stepping to each leaf of the right branch.
fn Search.over_seam(self, fork: Fork, batch: Range, seams: [List<F64>]) -> List<List<F64>> {
  var best = List.filled(batch.size(), List.filled(fork.right.all().size(), F64.infinity()))
  exits = fork.left.opposite(batch.start)
  for exit in exits.start..exits.end {
    for row in 0..batch.size() {
      keep_cheaper(edit best[row], @costs[batch.start + row][exit], seams[exit - fork.left.start])
    }
  }

  best
}

// Given rows of costs to enter the right branch at each leaf, returns the costs to end at each.
fn Search.across_right(self, right: Branch, to_enter: [List<F64>]) -> List<List<F64>> {
  var best = List.filled(to_enter.size, List.filled(right.all().size(), F64.infinity()))
  for entry in right.start..right.end {
    exits = right.opposite(entry)
    for row, so_far in to_enter {
      keep_cheaper(
        edit best[row][exits.start - right.start..exits.end - right.start],
        so_far[entry - right.start],
        @costs[entry][exits.start..exits.end],
      )
    }
  }

  best
}

// Nearly all of the time is spent here.
simd fn keep_cheaper(edit best: [F64], so_far: F64, onward: [F64]) {
  require best.size == onward.size

  for at in 0..best.size {
    cost = so_far + onward[at]
    best[at] = if cost < best[at] { cost } else { best[at] }
  }
}

// Returns the first and last leaves of the root's cheapest order. A tie goes to the outermost pair,
// so that an order that can't be improved is left alone.
fn Search.best_ends(self, root: Fork) -> (Size, Size) fails Overflow {
  var best: (Size, Size)? = none, cheapest = F64.infinity()
  for first in root.left.start..root.left.end {
    for last in reverse root.right.start..root.right.end {
      if @costs[first][last] < cheapest {
        cheapest = @costs[first][last]
        best = (first, last)
      }
    }
  }

  best else fail Overflow {}
}

// Returns the two leaves that meet at the seam, in the cheapest order that has these ends. A tie
// goes to the innermost pair, for the same reason.
fn Search.best_seam(self, fork: Fork, outer_left: Size, outer_right: Size) -> (Size, Size) {
  exits = fork.left.opposite(outer_left)
  entries = fork.right.opposite(outer_right)
  from_left = @adds_from_left(fork)
  for exit in reverse exits.start..exits.end {
    for entry in entries.start..entries.end {
      // These are the sums that find_costs made, in the same order, so one of them is exactly
      // equal.
      (left, right) = (@costs[outer_left][exit], @costs[outer_right][entry])
      seam = @distance(exit, entry)
      cost = if from_left { left + seam + right } else { right + seam + left }
      if cost == @costs[outer_left][outer_right] { return (exit, entry) }
    }
  }

  panic("each cost comes from some seam")
}
