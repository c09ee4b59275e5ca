// Finds the flips that give the smallest sum of distances between neighboring leaves, by the method
// of Bar-Joseph, Gifford and Jaakkola.
//
// Two leaves have just one join with one of them on each side. Working upward, we find for each
// pair the cheapest order of that join's leaves that runs from one to the other. Then we work down
// from the root's best pair, to see which flips gave it.
//
// Leaves are named here by their places in the present order, so that each branch is a range.
//
// Every order steps once between each join's branches, so it pays at least the smallest distance
// between them. A cost only counts what's paid beyond that, which we call the excess. That ranks
// orders as their sums do, and keeps a huge distance that they all pay from swamping the rest.
//
// Costs are rounded, and two things keep that from moving leaves for no gain. Each cost is added up
// the same way however the tree is flipped, so a second search agrees with the first. And the order
// that's found is only taken if its exact sum is smaller than the present one's.

part proofs/cheapest, proofs/costs, proofs/layout, proofs/tracing

import math { ExactSum }
import ../mergetrees { Node, Tree }
import ./distances { Distance, Distances, Overflow }

// This many rows of costs are worked out together, so that each row that they read is only fetched
// from memory once. It doesn't change the result.
const batch_size = 16

data Range { start: Size, end: Size }

fn Range.size(self) -> Size { @end - @start }

// The leaves of a node. Its right branch starts at `middle`, which for a leaf is the same as `end`.
data Branch { start: Size, middle: Size, end: Size }

fn Branch.all(self) -> Range { Range { start: @start, end: @end } }

// If an order of the branch has this leaf at one end, returns the leaves that can be at the other.
fn Branch.opposite(self, leaf: Size) -> Range {
  if leaf < @middle < @end {
    Range { start: @middle, end: @end }
  } else {
    Range { start: @start, end: @middle }
  }
}

// The branch's leaves, in ranges that each have the same opposites.
fn Branch.halves(self) -> List<Range> {
  first = Range { start: @start, end: @middle }
  if @middle == @end { [first] } else { [first, Range { start: @middle, end: @end }] }
}

// A join's two branches, and the smallest distance from a leaf of one to a leaf of the other.
data Fork { left: Branch, right: Branch, least: F64 }

fn Fork.swapped(self) -> Fork { Fork { ..self, left: @right, right: @left } }

type Search {
  // The item at each place.
  leaves: List<Size>,
  distances: Distances,

  // For two places, the cost of the cheapest order that runs from one to the other.
  costs: List<List<F64>>,
}

// For each join, whether to flip it, and the distance across its seam after all the flips.
data Order { flips: List<Bool>, seams: List<F64> }

// Returns, for each of the tree's joins, whether to flip it.
pub fn best_flips(tree: Tree, take distances: Distances) -> List<Bool> fails Overflow {
  claim fails == always_overflows(tree, old distances)
  claim if succeeds {
    result.size == tree.joins.size and are_best(tree, old distances, result)
  }

  if tree.joins.is_empty() { return [] }

  forks = forks_of(tree, distances)
  search = search_forks(tree, forks, distances)
  shortest = search.shortest_order(tree, forks)

  // Any two neighbors meet at the seam of one join, so an order's sum is that of its seams.
  present = forks.map(fork => search.distance(fork.left.end - 1, fork.right.start))

  prove identical(present, seams_of(tree, search.distances, []))
  if adds_up_to_less(shortest.seams, present) {
    shortest.flips
  } else {
    List.filled(forks.size, false)
  }
}

// Compares two sums with no rounding.
pub fn adds_up_to_less(these: [F64], those: [F64]) -> Bool {
  var saved = ExactSum.new()
  saved.add_all(those)
  for distance in these { saved.add(-distance) }
  saved.value() > 0.0
}

// Works down from the root's cheapest ends, to see which flips gave them.
fn Search.shortest_order(self, tree: Tree, forks: [Fork]) -> Order fails Overflow {
  spec root = forks.size - 1

  proved require forks.size > 0 and @has_solved(tree, forks, forks.size)
  proved require every flips: List<Bool> {
    @has_cost_within(forks[root], excess(tree, @distances, flips, :join(root)))
  }

  claim if succeeds { is_shortest(tree, @distances, result.flips) }
  claim if succeeds {
    identical(result.seams, seams_of(tree, @distances, result.flips))
  }

  claim if fails { always_overflows(tree, @distances) }

  // The leaves that each join's order has to start and end with. A join's are set before it's
  // reached, since the join above it comes later in the list.
  var ends = List<(Size, Size)>.filled(forks.size, (0, 0))
  ends[forks.size - 1] = @best_ends(forks[forks.size - 1])
  spec outermost = ends[root]

  var flips = List.filled(forks.size, false), seams = List<(Size, Size)>.filled(forks.size, (0, 0))
  for at, fork in reverse forks {
    invariant ends.size == flips.size == seams.size == forks.size and ends[root] == outermost
    invariant every i in at..forks.size { @is_traced(tree, forks, ends, i, flips[i], seams[i]) }

    proof ends_are_set(tree, forks, self, ends, flips, seams, at)
    (first, last) = ends[at]
    is_flipped = first > last
    (outer_left, outer_right) = (min(first, last), max(first, last))
    proof earliest_items_agree(tree, forks, @leaves, at)
    (inner_left, inner_right) = @best_seam(fork, @adds_from_left(fork), outer_left, outer_right)
    flips[at] = is_flipped
    seams[at] = (inner_left, inner_right)
    if tree.joins[at].left is :join(below) {
      ends[below] = if is_flipped { (inner_left, outer_left) } else { (outer_left, inner_left) }
    }

    if tree.joins[at].right is :join(below) {
      ends[below] = if is_flipped { (outer_right, inner_right) } else { (inner_right, outer_right) }
    }
  }

  prove every at in 0..forks.size {
    identical(@spec_distance(seams[at].0, seams[at].1), seam(tree, @distances, flips, at))
  } by {
    order_has_its_cost(tree, forks, self, ends, flips, seams, at)
  }

  proof order_has_its_cost(tree, forks, self, ends, flips, seams, root)
  Order { flips, seams: seams.map(((left, right)) => @distance(left, right)) }
}

// Works out every join's costs, from the lowest up.
fn search_forks(tree: Tree, forks: [Fork], take distances: Distances) -> Search {
  proved require are_forks(tree, forks) and forks.size > 0
  proved require have_their_least(tree, distances, forks)

  claim identical(result.distances, old distances) and result.has_solved(tree, forks, forks.size)
  claim every flips: List<Bool> {
    result.has_cost_within(
      forks[forks.size - 1],
      excess(tree, old distances, flips, :join(forks.size - 1)),
    )
  } by {
    root_has_cost_within(tree, forks, result, flips)
  }

  leaves = tree.leaves()
  costs = List.filled_by(leaves.size, _ => List.filled(leaves.size, 0.0))
  var search = Search { leaves, distances, costs }
  proof forks_are_laid_out(tree, forks, search.leaves)
  for at, fork in forks {
    invariant identical(search.distances, old distances) and search.has_solved(tree, forks, at)

    spec before = search
    proof earliest_items_agree(tree, forks, search.leaves, at)
    search.find_costs(if search.adds_from_left(fork) { fork } else { fork.swapped() })
    proof lower_forks_stay_solved(tree, forks, at, before, search)
  }

  search
}

// Returns where each join's leaves are in the present order, and how close its branches come.
fn forks_of(tree: Tree, distances: Distances) -> List<Fork> {
  claim are_forks(tree, result) and have_their_least(tree, distances, result)

  var starts = List<Size>.filled(tree.joins.size, 0), forks = List<Fork>()
  for at, join in reverse tree.joins {
    invariant starts.size == tree.joins.size and forks.size == starts.size - at
    invariant starts.is_empty() or starts[starts.size - 1] == 0
    invariant every i in at..starts.size { is_fork_at(tree, i, starts, forks[starts.size - 1 - i]) }
    invariant every i in at..starts.size {
      identical(forks[starts.size - 1 - i].least, least_seam(tree, distances, i))
    }

    left = branch_at(tree, join.left, starts[at])
    right = branch_at(tree, join.right, left.end)
    if join.left is :join(below) { starts[below] = left.start }
    if join.right is :join(below) { starts[below] = right.start }
    least = distances.least_between(tree.leaves_under(join.left), tree.leaves_under(join.right))
    forks.push(Fork { left, right, least })
  }

  forks.reversed()
}

fn branch_at(tree: Tree, node: Node, start: Size) -> Branch {
  claim result.start == start and has_shape(tree, node, result)

  end = start + tree.leaf_count(node)
  match node {
    :leaf(_) => Branch { start, middle: end, end }
    :join(at) => Branch { start, middle: start + tree.leaf_count(tree.joins[at].left), end }
  }
}

fn Search.distance(self, a: Size, b: Size) -> F64 {
  claim identical(result, @spec_distance(a, b))

  @distances.between(@leaves[a], @leaves[b])
}

// What it costs to step between these leaves, one in each of the fork's branches.
fn Search.seam_cost(self, fork: Fork, a: Size, b: Size) -> Distance {
  claim identical(result, beyond(@spec_distance(a, b), fork.least))

  @distance(a, b) - fork.least
}

// A join's costs are added up starting from the branch that has its earliest item.
fn Search.adds_from_left(self, fork: Fork) -> Bool {
  @earliest_item(fork.left) < @earliest_item(fork.right)
}

fn Search.earliest_item(self, branch: Branch) -> Size {
  claim is_earliest(result, @leaves, branch)

  @leaves[branch.start..branch.end].min() else panic("a branch has a leaf")
}

// Fills in the cost for each leaf of the left branch with each leaf of the right one. Such an order
// crosses the left branch, steps over the seam and crosses the right branch.
fn Search.find_costs(edit self, fork: Fork) {
  proved require is_table(@costs, @leaves.size, @leaves.size) and fork.is_valid()

  claim @is_update_of(old self, fork) and @is_solved(fork, fork.left.end)

  Fork { left, right, .. } = fork
  seams = List.filled_by(left.all().size(), a => {
    List<F64>.filled_by(right.all().size(), b => @seam_cost(fork, left.start + a, right.start + b))
  })

  for at, half in left.halves() {
    // Every left leaf before this half has its costs.
    invariant @is_solved(
      fork,
      if at == 0 { left.start } else if at == 1 { left.middle } else { left.end },
    )

    for start in half.start..half.end by batch_size {
      // Every left leaf before this batch has its costs.
      invariant @is_update_of(old self, fork) and @is_solved(fork, min(start, half.end))

      @find_batch(fork, Range { start, end: min(start + batch_size, half.end) }, seams)
    }
  }
}

// Fills in the costs for a batch of leaves that are all in one half of the left branch.
fn Search.find_batch(edit self, fork: Fork, batch: Range, seams: [List<F64>]) {
  proved require is_table(@costs, @leaves.size, @leaves.size) and fork.is_valid()
  proved require fork.left.start <= batch.start < batch.end <= fork.left.end
  proved require batch.end <= fork.left.middle or batch.start >= fork.left.middle
  proved require @are_seams(fork, seams) and @is_solved(fork, batch.start)

  claim @is_update_of(old self, fork) and @is_solved(fork, batch.end)

  to_enter = @over_seam(fork, batch, seams)
  found = @across_right(fork.right, to_enter)
  prove every first in batch.start..batch.end {
    every last in fork.right.start..fork.right.end {
      @is_cheapest(fork, first, last, cell(found, first - batch.start, last - fork.right.start))
    }
  } by {
    both_steps_are_cheapest(
      self,
      fork,
      seams,
      first,
      last,
      to_enter[first - batch.start],
      found[first - batch.start],
    )
  }

  @store(batch.start, fork.right.start, found)
}

// Copies a block of costs into the table, on both sides of its diagonal.
fn Search.store(edit self, top: Size, left: Size, block: [List<F64>]) {
  proved require is_table(@costs, @leaves.size, @leaves.size)
  proved require block.size > 0 and is_table(block, block.size, block[0].size)
  proved require top + block.size <= left or left + block[0].size <= top

  claim @has_stored(old self, top, left, block, block.size, 0)

  for row, costs in block {
    for column, cost in costs {
      invariant @has_stored(old self, top, left, block, row, column)

      @costs[top + row][left + column] = cost
      @costs[left + column][top + row] = cost
    }
  }
}

// For each leaf in the batch, returns the cost of crossing the left branch from it, and then
// stepping to each leaf of the right branch.
fn Search.over_seam(self, fork: Fork, batch: Range, seams: [List<F64>]) -> List<List<F64>> {
  spec height = batch.end - batch.start
  spec width = fork.right.end - fork.right.start

  proved require is_table(@costs, @leaves.size, @leaves.size) and fork.is_valid()
  proved require fork.left.start <= batch.start < batch.end <= fork.left.end
  proved require is_table(seams, fork.left.end - fork.left.start, width)

  claim is_table(result, height, width)
  claim every row in 0..height {
    every exit in fork.left.start..fork.left.end {
      if fork.left.are_ends(batch.start, exit) {
        is_no_dearer(
          result[row],
          cell(@costs, batch.start + row, exit),
          seams[exit - fork.left.start],
        )
      }
    }
  }

  var best = List.filled(batch.size(), List.filled(fork.right.all().size(), F64.infinity()))
  exits = fork.left.opposite(batch.start)
  for exit in exits.start..exits.end {
    invariant is_table(best, height, width)
    invariant every row in 0..height {
      every done in exits.start..exit {
        is_no_dearer(
          best[row],
          cell(@costs, batch.start + row, done),
          seams[done - fork.left.start],
        )
      }
    }

    for row in 0..batch.size() {
      invariant is_table(best, height, width)
      invariant every each in 0..height {
        every done in exits.start..exit + Int(each < row) {
          is_no_dearer(
            best[each],
            cell(@costs, batch.start + each, done),
            seams[done - fork.left.start],
          )
        }
      }

      keep_cheaper(edit best[row], @costs[batch.start + row][exit], seams[exit - fork.left.start])
    }
  }

  best
}

// Given rows of costs to enter the right branch at each leaf, returns the costs to end at each.
fn Search.across_right(self, right: Branch, to_enter: [List<F64>]) -> List<List<F64>> {
  spec width = right.end - right.start

  proved require is_table(@costs, @leaves.size, @leaves.size) and right.is_valid()
  proved require is_table(to_enter, to_enter.size, width)

  claim is_table(result, to_enter.size, width)
  claim every row, so_far in to_enter { @has_crossed(right, so_far, result[row], right.end) }

  var best = List.filled(to_enter.size, List.filled(right.all().size(), F64.infinity()))
  for entry in right.start..right.end {
    invariant is_table(best, to_enter.size, width)
    invariant every row, so_far in to_enter { @has_crossed(right, so_far, best[row], entry) }

    exits = right.opposite(entry)
    for row, so_far in to_enter {
      invariant is_table(best, to_enter.size, width)
      invariant every each, entering in to_enter {
        @has_crossed(right, entering, best[each], entry + Int(each < row))
      }

      keep_cheaper(
        edit best[row][exits.start - right.start..exits.end - right.start],
        so_far[entry - right.start],
        @costs[entry][exits.start..exits.end],
      )
    }
  }

  best
}

// Nearly all of the time is spent here.
simd fn keep_cheaper(edit best: [F64], so_far: F64, onward: [F64]) {
  require best.size == onward.size

  claim best.size == old best.size
  claim every at in 0..best.size {
    identical(best[at], cheaper(so_far + onward[at], (old best)[at]))
  }

  for at in 0..best.size {
    cost = so_far + onward[at]
    best[at] = if cost < best[at] { cost } else { best[at] }
  }
}

// Returns the first and last leaves of the root's cheapest order. A tie goes to the outermost pair,
// so that an order that can't be improved is left alone.
fn Search.best_ends(self, root: Fork) -> (Size, Size) fails Overflow {
  claim if succeeds { root.left.has(result.0) and root.right.has(result.1) }
  claim if succeeds { cell(@costs, result.0, result.1) < F64.infinity() }
  claim if succeeds {
    @has_none_below(root, root.left.end, cell(@costs, result.0, result.1))
  }

  claim if fails { @has_none_below(root, root.left.end, F64.infinity()) }

  var best: (Size, Size)? = none, cheapest = F64.infinity()
  for first in root.left.start..root.left.end {
    for last in reverse root.right.start..root.right.end {
      invariant @is_cost_of(root, best, cheapest) and @has_none_below(root, first, cheapest)
      invariant every seen in last..root.right.end { not (cell(@costs, first, seen) < cheapest) }

      if @costs[first][last] < cheapest {
        cheapest = @costs[first][last]
        best = (first, last)
      }
    }
  }

  best else fail Overflow {}
}

// Returns the two leaves that meet at the seam, in the cheapest order that has these ends. A tie
// goes to the innermost pair, for the same reason.
fn Search.best_seam(
  self,
  fork: Fork,
  from_left: Bool,
  outer_left: Size,
  outer_right: Size,
) -> (Size, Size) {
  proved require fork.is_valid() and fork.left.has(outer_left) and fork.right.has(outer_right)

  claim fork.left.are_ends(outer_left, result.0) and fork.right.are_ends(result.1, outer_right)
  claim cell(@costs, outer_left, outer_right)
    == @through(fork, from_left, outer_left, result.0, result.1, outer_right)

  exits = fork.left.opposite(outer_left)
  entries = fork.right.opposite(outer_right)
  for exit in reverse exits.start..exits.end {
    for entry in entries.start..entries.end {
      // These are the sums that find_costs made, in the same order, so one of them is exactly
      // equal.
      (left, right) = (@costs[outer_left][exit], @costs[outer_right][entry])
      seam = @seam_cost(fork, exit, entry)
      cost = if from_left { left + seam + right } else { right + seam + left }
      if cost == @costs[outer_left][outer_right] { return (exit, entry) }
    }
  }

  panic("each cost comes from some seam")
}

// The claims are written in these terms.

// These are the flips of a shortest order if its exact sum is less than the present order's, and
// are otherwise none at all.
pub spec fn are_best(tree: Tree, distances: Distances, flips: [Bool]) -> Bool {
  any shortest: List<Bool> {
    is_shortest(tree, distances, shortest)
      and if adds_up_to_less(seams_of(tree, distances, shortest), seams_of(tree, distances, [])) {
        flips == shortest
      } else {
        not flips.has(true)
      }
  }
}

// No other flips give the whole tree a smaller excess, and this one fits in an F64.
pub spec fn is_shortest(tree: Tree, distances: Distances, flips: [Bool]) -> Bool {
  root = tree.root() else return flips.is_empty()
  sum = excess(tree, distances, flips, root)
  flips.size == tree.joins.size
    and sum.is_finite()
    and every others: List<Bool> { sum <= excess(tree, distances, others, root) }
}

pub spec fn always_overflows(tree: Tree, distances: Distances) -> Bool {
  root = tree.root() else return false
  every flips: List<Bool> { not excess(tree, distances, flips, root).is_finite() }
}

pub spec fn seams_of(tree: Tree, distances: Distances, flips: [Bool]) -> [F64] {
  range_list(0, tree.joins.size).map(at => seam(tree, distances, flips, at))
}

// The distance between the two leaves that meet at this join's seam, after these flips.
pub spec fn seam(tree: Tree, distances: Distances, flips: [Bool], at: Int) -> F64 {
  claim result >= 0.0

  join = tree.joins.get(at) else return 0.0
  (left, right) = (tree.order(join.left, flips), tree.order(join.right, flips))
  if flips.get(at) == true {
    distances.at(right[right.size - 1], left[0])
  } else {
    distances.at(left[left.size - 1], right[0])
  }
}

// The shortest seam that this join could have. Flips don't change it.
pub spec fn least_seam(tree: Tree, distances: Distances, at: Int) -> F64 {
  join = tree.joins.get(at) else return 0.0
  distances.least_between(tree.leaves_under(join.left), tree.leaves_under(join.right))
}

// The sum of the distances between a branch's neighboring leaves, after these flips, less each
// join's shortest seam. Any two neighbors meet at one seam. The branch with the earliest item is
// added first, which only affects how the sum rounds.
pub spec fn excess(tree: Tree, distances: Distances, flips: [Bool], node: Node) -> F64 {
  decreases mergetrees.joins_needed(node)

  claim result >= 0.0

  :join(at) = node else return 0.0
  join = tree.joins.get(at) else return 0.0
  left = excess(tree, distances, flips, join.left)
  right = excess(tree, distances, flips, join.right)
  between = beyond(seam(tree, distances, flips, at), least_seam(tree, distances, at))
  if starts_on_left(tree, at) { left + between + right } else { right + between + left }
}

// How far a distance is above the least, with a value for any two numbers.
spec fn beyond(distance: F64, least: F64) -> F64 {
  claim result >= 0.0

  if distance - least >= 0.0 { distance - least } else { 0.0 }
}

spec fn starts_on_left(tree: Tree, at: Int) -> Bool {
  join = tree.joins.get(at) else return false
  mergetrees.first_item(tree, join.left) < mergetrees.first_item(tree, join.right)
}
