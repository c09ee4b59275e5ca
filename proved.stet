// Rules that compare several calls. This file is only here for its proofs, and the package's users
// can't import it.

import ./mergetrees { Groups, Tree }

// A finer cut only splits the groups of a coarser one. Each way to cut claims `is_cut` of its
// result, so this covers any two of them.
pub proof fn finer_cut_only_splits(tree: Tree, fine: Groups, coarse: Groups) {
  require tree.is_cut(fine), tree.is_cut(coarse), fine.count >= coarse.count

  claim only_splits(fine, coarse)

  prove every a in 0..tree.size {
    every b in 0..tree.size {
      if fine.labels[a] == fine.labels[b] { coarse.labels[a] == coarse.labels[b] }
    }
  } by {
    stay_together(tree, a, b, tree.size - fine.count, tree.size - coarse.count)
  }
}

pub proof fn lower_cut_only_splits(tree: Tree, low: F64, high: F64) {
  require low <= high

  claim only_splits(tree.cut_at_height(low), tree.cut_at_height(high))

  finer_cut_only_splits(tree, tree.cut_at_height(low), tree.cut_at_height(high))
}

// Any two items that share a group in `fine` also share one in `coarse`.
spec fn only_splits(fine: Groups, coarse: Groups) -> Bool {
  fine.labels.size == coarse.labels.size and every a in 0..fine.labels.size {
    every b in 0..fine.labels.size {
      if fine.labels[a] == fine.labels[b] { coarse.labels[a] == coarse.labels[b] }
    }
  }
}

proof fn stay_together(tree: Tree, a: Size, b: Size, made: Int, more: Int) {
  require 0 <= made <= more <= tree.joins.size

  claim if tree.top(:leaf(a), made) == tree.top(:leaf(b), made) {
    tree.top(:leaf(a), more) == tree.top(:leaf(b), more)
  }

  if more > made { stay_together(tree, a, b, made, more - 1) }
}
