// Why no order is shorter than the cost that the table has for its ends. None of this is compiled.

part of ordering

// A join's fork, with the branch that its costs are added from on the left.
spec fn as_added(tree: Tree, at: Int, fork: Fork) -> Fork {
  if starts_on_left(tree, at) { fork } else { Fork { ..fork, left: fork.right, right: fork.left } }
}

spec fn Search.has_solved(self, tree: Tree, forks: [Fork], count: Int) -> Bool {
  is_layout(tree, forks, @leaves)
    and have_their_least(tree, @distances, forks)
    and is_table(@costs, @leaves.size, @leaves.size)
    and (every place: Size { identical(cell(@costs, place, place), 0.0) })
    and every at in 0..min(count, forks.size) {
      fork = as_added(tree, at, forks[at])
      @is_solved(fork, fork.left.end)
    }
}

spec fn is_earliest(item: Size, leaves: [Size], branch: Branch) -> Bool {
  branch.start <= branch.end <= leaves.size
    and leaves[branch.start..branch.end].has(item)
    and every other in leaves[branch.start..branch.end] { item <= other }
}

proof fn first_item_is_earliest(tree: Tree, node: Node) {
  require tree.has(node)
  decreases mergetrees.joins_needed(node)

  claim tree.order(node, []).has(mergetrees.first_item(tree, node))
  claim every item in tree.order(node, []) { mergetrees.first_item(tree, node) <= item }

  if node is :join(at) {
    first_item_is_earliest(tree, tree.joins[at].left)
    first_item_is_earliest(tree, tree.joins[at].right)
  }
}

proof fn earliest_items_agree(tree: Tree, forks: [Fork], leaves: [Size], at: Size) {
  require is_layout(tree, forks, leaves), at < forks.size

  claim is_earliest(mergetrees.first_item(tree, tree.joins[at].left), leaves, forks[at].left)
  claim is_earliest(mergetrees.first_item(tree, tree.joins[at].right), leaves, forks[at].right)

  first_item_is_earliest(tree, tree.joins[at].left)
  first_item_is_earliest(tree, tree.joins[at].right)
}

proof fn lower_forks_stay_solved(
  tree: Tree,
  forks: [Fork],
  at: Size,
  before: Search,
  after: Search,
) {
  require at < forks.size, before.has_solved(tree, forks, at)
  require after.is_update_of(before, as_added(tree, at, forks[at]))
  require after.is_solved(as_added(tree, at, forks[at]), as_added(tree, at, forks[at]).left.end)

  claim after.has_solved(tree, forks, at + 1)

  prove every lower in 0..at {
    after.is_solved(
      as_added(tree, lower, forks[lower]),
      as_added(tree, lower, forks[lower]).left.end,
    )
  } by {
    stays_solved(before, after, as_added(tree, lower, forks[lower]), forks[lower].whole())
  }
}

proof fn stays_solved(before: Search, after: Search, fork: Fork, whole: Branch) {
  require before.is_solved(fork, fork.left.end), after.only_costs_differ(before)
  require whole.start <= min(fork.left.start, fork.right.start),
    max(fork.left.end, fork.right.end) <= whole.end
  require every a in whole.start..whole.end {
    every b in whole.start..whole.end {
      identical(cell(after.costs, a, b), cell(before.costs, a, b))
    }
  }

  claim after.is_solved(fork, fork.left.end)
}

// The places of a branch's first and last leaves, after these flips.
spec fn ends_of(tree: Tree, forks: [Fork], flips: [Bool], node: Node, start: Int) -> (Int, Int) {
  decreases mergetrees.joins_needed(node)

  :join(at) = node else return (start, start)
  join = tree.joins.get(at) else return (0, 0)
  fork = forks.get(at) else return (0, 0)
  left = ends_of(tree, forks, flips, join.left, fork.left.start)
  right = ends_of(tree, forks, flips, join.right, fork.right.start)
  if flips.get(at) == true { (right.0, left.1) } else { (left.0, right.1) }
}

// These are the places of the order's first and last leaves.
spec fn runs_between(items: [Size], leaves: [Size], first: Int, last: Int) -> Bool {
  items.size > 0 and leaves.get(first) == items[0] and leaves.get(last) == items[items.size - 1]
}

// What a join's cost would be with these leaves at its ends and its seam.
spec fn Search.through(
  self,
  fork: Fork,
  from_left: Bool,
  outer_left: Int,
  inner_left: Int,
  inner_right: Int,
  outer_right: Int,
) -> F64 {
  left = cell(@costs, outer_left, inner_left)
  right = cell(@costs, outer_right, inner_right)
  between = beyond(@spec_distance(inner_left, inner_right), fork.least)
  if from_left { left + between + right } else { right + between + left }
}

proof fn costs_are_symmetric(
  tree: Tree,
  forks: [Fork],
  search: Search,
  node: Node,
  branch: Branch,
  a: Int,
  b: Int,
) {
  require search.has_solved(tree, forks, forks.size),
    is_branch(node, branch, forks),
    branch.are_ends(a, b)

  claim identical(cell(search.costs, a, b), cell(search.costs, b, a))
}

proof fn no_seam_is_cheaper(
  tree: Tree,
  forks: [Fork],
  search: Search,
  at: Size,
  outer_left: Int,
  inner_left: Int,
  inner_right: Int,
  outer_right: Int,
) {
  require search.has_solved(tree, forks, forks.size), at < forks.size
  require forks[at].left.are_ends(outer_left, inner_left),
    forks[at].right.are_ends(inner_right, outer_right)

  claim cell(search.costs, outer_left, outer_right) <= search.through(
    forks[at],
    starts_on_left(tree, at),
    outer_left,
    inner_left,
    inner_right,
    outer_right,
  )

  (join, fork) = (tree.joins[at], forks[at])
  added = as_added(tree, at, fork)
  prove search.is_solved(added, added.left.end)
  costs_are_symmetric(tree, forks, search, join.left, fork.left, outer_left, inner_left)
  costs_are_symmetric(tree, forks, search, join.right, fork.right, inner_right, outer_right)
  if starts_on_left(tree, at) {
    prove cell(search.costs, outer_left, outer_right)
      <= search.by_way_of(added, outer_left, inner_left, inner_right, outer_right)
  } else {
    prove identical(
      search.spec_distance(inner_left, inner_right),
      search.spec_distance(inner_right, inner_left),
    )
    prove cell(search.costs, outer_right, outer_left)
      <= search.by_way_of(added, outer_right, inner_right, inner_left, outer_left)
  }
}

proof fn three_keep_order(a: F64, more_a: F64, between: F64, b: F64, more_b: F64) {
  require 0.0 <= a <= more_a, 0.0 <= between, 0.0 <= b <= more_b

  claim a + between + b <= more_a + between + more_b

  // The prover follows a change to one side of a sum at a time.
  sums_keep_order(a, more_a, between)
  sums_keep_order(a + between, more_a + between, b)
  sums_keep_order(b, more_b, more_a + between)  // The last term grows too.
}

proof fn no_order_is_shorter(
  tree: Tree,
  forks: [Fork],
  search: Search,
  flips: [Bool],
  node: Node,
  branch: Branch,
) {
  require search.has_solved(tree, forks, forks.size), is_branch(node, branch, forks)
  require if node is :leaf(item) { search.leaves.get(branch.start) == item }
  decreases mergetrees.joins_needed(node)

  spec first = ends_of(tree, forks, flips, node, branch.start).0
  spec last = ends_of(tree, forks, flips, node, branch.start).1

  claim branch.are_ends(first, last)
    and runs_between(tree.order(node, flips), search.leaves, first, last)
  claim cell(search.costs, first, last) <= excess(tree, search.distances, flips, node)

  if node is :join(at) {
    (join, fork) = (tree.joins[at], forks[at])
    no_order_is_shorter(tree, forks, search, flips, join.left, fork.left)
    no_order_is_shorter(tree, forks, search, flips, join.right, fork.right)
    left = ends_of(tree, forks, flips, join.left, fork.left.start)
    right = ends_of(tree, forks, flips, join.right, fork.right.start)
    (outer_left, inner_left) = if flips.get(at) == true { (left.1, left.0) } else { left }
    (inner_right, outer_right) = if flips.get(at) == true { (right.1, right.0) } else { right }
    costs_are_symmetric(tree, forks, search, join.left, fork.left, left.0, left.1)
    costs_are_symmetric(tree, forks, search, join.right, fork.right, right.0, right.1)
    costs_are_symmetric(tree, forks, search, node, branch, outer_left, outer_right)
    no_seam_is_cheaper(tree, forks, search, at, outer_left, inner_left, inner_right, outer_right)
    prove identical(
      search.spec_distance(inner_left, inner_right),
      seam(tree, search.distances, flips, at),
    )
    between = beyond(search.spec_distance(inner_left, inner_right), fork.least)
    (left_cost, right_cost) =
      (cell(search.costs, outer_left, inner_left), cell(search.costs, outer_right, inner_right))
    left_excess = excess(tree, search.distances, flips, join.left)
    right_excess = excess(tree, search.distances, flips, join.right)
    three_keep_order(left_cost, left_excess, between, right_cost, right_excess)
    three_keep_order(right_cost, right_excess, between, left_cost, left_excess)
  }
}

spec fn Search.has_cost_within(self, fork: Fork, limit: F64) -> Bool {
  any first in fork.left.start..fork.left.end {
    any last in fork.right.start..fork.right.end { cell(@costs, first, last) <= limit }
  }
}

proof fn root_has_cost_within(tree: Tree, forks: [Fork], search: Search, flips: [Bool]) {
  require search.has_solved(tree, forks, forks.size), forks.size > 0

  spec root = forks[forks.size - 1]
  spec limit = excess(tree, search.distances, flips, :join(forks.size - 1))

  claim search.has_cost_within(root, limit)

  (first, last) = ends_of(tree, forks, flips, :join(forks.size - 1), root.left.start)
  no_order_is_shorter(tree, forks, search, flips, :join(forks.size - 1), root.whole())
  costs_are_symmetric(tree, forks, search, :join(forks.size - 1), root.whole(), first, last)
}
