// Why each branch is a range of places. None of this is compiled.

part of ordering

spec fn Fork.whole(self) -> Branch {
  Branch { start: @left.start, middle: @left.end, end: @right.end }
}

spec fn has_shape(tree: Tree, node: Node, branch: Branch) -> Bool {
  tree.has(node)
    and branch.is_valid()
    and branch.end - branch.start == tree.leaf_count(node)
    and match node {
      :leaf(_) => branch.middle == branch.end
      :join(at) => tree.has(tree.joins[at].left)
        and branch.middle - branch.start == tree.leaf_count(tree.joins[at].left)
    }
}

spec fn is_fork_at(tree: Tree, at: Int, starts: [Size], fork: Fork) -> Bool {
  join = tree.joins.get(at) else return false
  starts.get(at) == fork.left.start
    and fork.left.end == fork.right.start
    and has_shape(tree, join.left, fork.left)
    and has_shape(tree, join.right, fork.right)
    and (if join.left is :join(below) { starts.get(below) == fork.left.start })
    and (if join.right is :join(below) { starts.get(below) == fork.right.start })
}

spec fn is_branch(node: Node, branch: Branch, forks: [Fork]) -> Bool {
  match node {
    :leaf(_) => branch.start + 1 == branch.middle == branch.end
    :join(at) => at < forks.size and branch == forks[at].whole()
  }
}

// Each fork's branches are side by side, and are the forks of the joins beneath it.
spec fn are_forks(tree: Tree, forks: [Fork]) -> Bool {
  forks.size == tree.joins.size
    and (forks.is_empty() or forks[forks.size - 1].left.start == 0)
    and every at, fork in forks {
      join = tree.joins[at]
      fork.left.end == fork.right.start
        and has_shape(tree, join.left, fork.left)
        and has_shape(tree, join.right, fork.right)
        and is_branch(join.left, fork.left, forks)
        and is_branch(join.right, fork.right, forks)
    }
}

spec fn have_their_least(tree: Tree, distances: Distances, forks: [Fork]) -> Bool {
  every at, fork in forks { identical(fork.least, least_seam(tree, distances, at)) }
}

spec fn holds(leaves: [Size], branch: Branch, items: [Size]) -> Bool {
  branch.start <= branch.end <= leaves.size and leaves[branch.start..branch.end] == items
}

spec fn has_leaves(tree: Tree, at: Int, fork: Fork, leaves: [Size]) -> Bool {
  join = tree.joins.get(at) else return false
  holds(leaves, fork.left, tree.order(join.left, []))
    and holds(leaves, fork.right, tree.order(join.right, []))
}

// The lower fork is all on one side of the higher one's seam.
spec fn is_clear_of(lower: Fork, higher: Fork) -> Bool {
  lower.right.end <= higher.left.end or higher.right.start <= lower.left.start
}

spec fn is_layout(tree: Tree, forks: [Fork], leaves: [Size]) -> Bool {
  are_forks(tree, forks) and every at, fork in forks {
    has_leaves(tree, at, fork, leaves) and every lower in 0..at { is_clear_of(forks[lower], fork) }
  }
}

proof fn forks_are_laid_out(tree: Tree, forks: [Fork], leaves: [Size]) {
  require are_forks(tree, forks), forks.size > 0, leaves == tree.order(:join(forks.size - 1), [])

  claim is_layout(tree, forks, leaves)

  prove every at in 0..forks.size { has_leaves(tree, at, forks[at], leaves) } by {
    fork_has_leaves(tree, forks, leaves, at)
  }

  prove every at in 0..forks.size {
    every lower in 0..at { is_clear_of(forks[lower], forks[at]) }
  } by {
    seam_is_outside(tree, leaves, lower, forks[lower], at, forks[at])
  }
}

proof fn fork_has_leaves(tree: Tree, forks: [Fork], leaves: [Size], at: Size) {
  require are_forks(tree, forks), at < forks.size, leaves == tree.order(:join(forks.size - 1), [])
  decreases forks.size - at

  claim has_leaves(tree, at, forks[at], leaves)

  mergetrees.order_has_its_leaves(tree, tree.joins[at].left)
  mergetrees.order_has_its_leaves(tree, tree.joins[at].right)
  if at < forks.size - 1 {
    above = mergetrees.join_above(tree, at)
    fork_has_leaves(tree, forks, leaves, above)
  }
}

proof fn seam_is_outside(
  tree: Tree,
  leaves: [Size],
  lower: Size,
  inner: Fork,
  at: Size,
  outer: Fork,
) {
  require lower < at, has_leaves(tree, lower, inner, leaves), has_leaves(tree, at, outer, leaves)
  require inner.left.end == inner.right.start, outer.left.end == outer.right.start

  claim is_clear_of(inner, outer)

  seam = outer.right.start
  if not is_clear_of(inner, outer) {
    mergetrees.meet_at_one_join(tree, lower, at, leaves[seam - 1], leaves[seam])
  }
}
