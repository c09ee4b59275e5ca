// Why the flips that are traced back from a cost give an order with that excess. None of this is
// compiled.

part of ordering

spec fn Search.has_none_below(self, root: Fork, end: Int, limit: F64) -> Bool {
  every first in root.left.start..end {
    every last in root.right.start..root.right.end { not (cell(@costs, first, last) < limit) }
  }
}

spec fn Search.is_cost_of(self, root: Fork, ends: (Size, Size)?, cost: F64) -> Bool {
  some((first, last)) = ends else return cost == F64.infinity()
  root.left.has(first)
    and root.right.has(last)
    and cost < F64.infinity()
    and identical(cost, cell(@costs, first, last))
}

// The join's ends and its seam add up to its cost, and give the joins beneath it their ends.
spec fn Search.is_traced(
  self,
  tree: Tree,
  forks: [Fork],
  ends: [(Size, Size)],
  at: Int,
  is_flipped: Bool,
  inner: (Size, Size),
) -> Bool {
  join = tree.joins.get(at) else return false
  fork = forks.get(at) else return false
  (first, last) = ends.get(at) else return false
  outer = (min(first, last), max(first, last))
  is_flipped == (first > last)
    and fork.left.are_ends(outer.0, inner.0)
    and fork.right.are_ends(inner.1, outer.1)
    and cell(@costs, outer.0, outer.1)
      == @through(fork, starts_on_left(tree, at), outer.0, inner.0, inner.1, outer.1)
    and has_ends(ends, join.left, if is_flipped { (inner.0, outer.0) } else { (outer.0, inner.0) })
    and has_ends(ends, join.right, if is_flipped { (outer.1, inner.1) } else { (inner.1, outer.1) })
}

spec fn has_ends(ends: [(Size, Size)], node: Node, wanted: (Size, Size)) -> Bool {
  if node is :join(at) { at < ends.size and ends[at] == wanted }
}

proof fn ends_are_set(
  tree: Tree,
  forks: [Fork],
  search: Search,
  ends: [(Size, Size)],
  flips: [Bool],
  seams: [(Size, Size)],
  at: Size,
) {
  require are_forks(tree, forks),
    at < forks.size,
    ends.size == flips.size == seams.size == forks.size
  require forks[forks.size - 1].separates(ends[forks.size - 1].0, ends[forks.size - 1].1)
  require every i in at + 1..forks.size {
    search.is_traced(tree, forks, ends, i, flips[i], seams[i])
  }

  claim forks[at].separates(ends[at].0, ends[at].1)

  if at < forks.size - 1 {
    above = mergetrees.join_above(tree, at)
    prove search.is_traced(tree, forks, ends, above, flips[above], seams[above])
  }
}

proof fn order_has_its_cost(
  tree: Tree,
  forks: [Fork],
  search: Search,
  ends: [(Size, Size)],
  flips: [Bool],
  seams: [(Size, Size)],
  at: Size,
) {
  require search.has_solved(tree, forks, forks.size),
    at < forks.size,
    ends.size == flips.size == seams.size == forks.size
  require every i in 0..forks.size { search.is_traced(tree, forks, ends, i, flips[i], seams[i]) }
  decreases at

  spec first = ends[at].0
  spec last = ends[at].1

  claim runs_between(tree.order(:join(at), flips), search.leaves, first, last)
  claim identical(
    search.spec_distance(seams[at].0, seams[at].1),
    seam(tree, search.distances, flips, at),
  )
  claim excess(tree, search.distances, flips, :join(at)) == cell(search.costs, first, last)

  (join, fork) = (tree.joins[at], forks[at])
  prove search.is_traced(tree, forks, ends, at, flips[at], seams[at])
    and has_leaves(tree, at, fork, search.leaves)
  if join.left is :join(below) {
    order_has_its_cost(tree, forks, search, ends, flips, seams, below)
  }

  if join.right is :join(below) {
    order_has_its_cost(tree, forks, search, ends, flips, seams, below)
  }

  (outer_left, outer_right) = (min(first, last), max(first, last))
  (inner_left, inner_right) = seams[at]
  costs_are_symmetric(tree, forks, search, join.left, fork.left, outer_left, inner_left)
  costs_are_symmetric(tree, forks, search, join.right, fork.right, inner_right, outer_right)
  costs_are_symmetric(tree, forks, search, :join(at), fork.whole(), outer_left, outer_right)

  (left, right) = (tree.order(join.left, flips), tree.order(join.right, flips))

  // Each branch runs between one of the join's ends and the seam that was traced.
  prove if flips[at] {
    runs_between(left, search.leaves, inner_left, outer_left)
      and runs_between(right, search.leaves, outer_right, inner_right)
  } else {
    runs_between(left, search.leaves, outer_left, inner_left)
      and runs_between(right, search.leaves, inner_right, outer_right)
  }

  between = beyond(search.spec_distance(inner_left, inner_right), fork.least)
  (left_cost, right_cost) =
    (cell(search.costs, outer_left, inner_left), cell(search.costs, outer_right, inner_right))
  left_excess = excess(tree, search.distances, flips, join.left)
  right_excess = excess(tree, search.distances, flips, join.right)
  prove left_cost == left_excess and right_cost == right_excess
  equal_parts_add_alike(left_cost, left_excess, between, right_cost, right_excess)
  equal_parts_add_alike(right_cost, right_excess, between, left_cost, left_excess)
}

// `==` on floats isn't sameness, since it holds of 0 and -0.
proof fn equal_parts_add_alike(a: F64, other_a: F64, between: F64, b: F64, other_b: F64) {
  require 0.0 <= a == other_a, 0.0 <= between, 0.0 <= b == other_b

  claim a + between + b == other_a + between + other_b
}
