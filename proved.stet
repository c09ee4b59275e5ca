// Rules that compare several calls. This file is only here for its proofs, and the package's users
// can't import it.

import ./mergetrees { Groups, Node, Tree }

// A finer cut only splits the groups of a coarser one. Each way to cut claims `is_cut` of its
// result, so this covers any two of them.
pub proof fn finer_cut_only_splits(tree: Tree, fine: Groups, coarse: Groups) {
  require tree.is_cut(fine), tree.is_cut(coarse), fine.count >= coarse.count

  claim only_splits(fine, coarse)

  prove every a in 0..tree.size {
    every b in 0..tree.size {
      if fine.labels[a] == fine.labels[b] { coarse.labels[a] == coarse.labels[b] }
    }
  } by {
    stay_together(tree, a, b, tree.size - fine.count, tree.size - coarse.count)
  }
}

pub proof fn lower_cut_only_splits(tree: Tree, low: F64, high: F64) {
  require low <= high

  claim only_splits(tree.cut_at_height(low), tree.cut_at_height(high))

  finer_cut_only_splits(tree, tree.cut_at_height(low), tree.cut_at_height(high))
}

// Flipping branches never changes which items belong together, in a branch or in any cut. `flip`
// and `order_leaves` both claim `is_flip_of`.
pub proof fn flips_keep_branches(tree: Tree, flipped: Tree, at: Size, item: Size) {
  require flipped.is_flip_of(tree), at < tree.joins.size, item < tree.size

  claim flipped.leaves_under(:join(at)).count_of(item)
    == tree.leaves_under(:join(at)).count_of(item)
}

pub proof fn flips_keep_cut_by_count(tree: Tree, flipped: Tree, count: Int) {
  require flipped.is_flip_of(tree), 1 <= count <= tree.size

  claim are_same_groups(tree.cut_into(count), flipped.cut_into(count))

  flips_keep_cuts(tree, flipped, tree.cut_into(count), flipped.cut_into(count))
}

pub proof fn flips_keep_cut_by_height(tree: Tree, flipped: Tree, height: F64) {
  require flipped.is_flip_of(tree), not height.is_nan()

  claim are_same_groups(tree.cut_at_height(height), flipped.cut_at_height(height))

  flips_keep_cuts(tree, flipped, tree.cut_at_height(height), flipped.cut_at_height(height))
}

pub proof fn flips_keep_cut_by_gap(tree: Tree, flipped: Tree) {
  require flipped.is_flip_of(tree)

  claim are_same_groups(tree.cut_at_largest_gap(), flipped.cut_at_largest_gap())

  prove every at in 1..tree.joins.size { identical(tree.gap_below(at), flipped.gap_below(at)) }

  flips_keep_cuts(tree, flipped, tree.cut_at_largest_gap(), flipped.cut_at_largest_gap())
}

spec fn are_same_groups(a: Groups, b: Groups) -> Bool { only_splits(a, b) and only_splits(b, a) }

// Any two items that share a group in `fine` also share one in `coarse`.
spec fn only_splits(fine: Groups, coarse: Groups) -> Bool {
  fine.labels.size == coarse.labels.size and every a in 0..fine.labels.size {
    every b in 0..fine.labels.size {
      if fine.labels[a] == fine.labels[b] { coarse.labels[a] == coarse.labels[b] }
    }
  }
}

proof fn stay_together(tree: Tree, a: Size, b: Size, made: Int, more: Int) {
  require 0 <= made <= more <= tree.joins.size

  claim if tree.top(:leaf(a), made) == tree.top(:leaf(b), made) {
    tree.top(:leaf(a), more) == tree.top(:leaf(b), more)
  }

  if more > made { stay_together(tree, a, b, made, more - 1) }
}

proof fn flips_keep_cuts(tree: Tree, flipped: Tree, before: Groups, after: Groups) {
  require flipped.is_flip_of(tree)
  require tree.is_cut(before), flipped.is_cut(after), before.count == after.count

  claim are_same_groups(before, after)

  made = tree.size - before.count
  prove every item in 0..tree.size {
    flipped.top(:leaf(item), made) == tree.top(:leaf(item), made)
  }
}
