// Rules that compare several calls, or that follow from a call's claims. This file is only here for
// its proofs, and the package's users can't import it.

import ./mergetrees { Groups, GroupsWithStrays, Join, Linkage, Node, Scores, Suggestion, Tree }
import ./src/distances { Distances }
import ./src/model

pub data Unmeasured {}

// Generic code is only proved for the distance functions that it's passed. So these pass one
// that can give any number for any pair, or fail.
pub fn build_by_any(items: [Int], linkage: Linkage, table: Map<(Int, Int), F64>) -> Tree {
  mergetrees.build(items, linkage, (a, b) => table.get((a, b)) else fail Unmeasured {})
}

pub fn order_by_any(edit tree: Tree, items: [Int], table: Map<(Int, Int), F64>) {
  require items.size == tree.size

  tree.order_leaves(items, (a, b) => table.get((a, b)) else fail Unmeasured {})
}

pub fn score_by_any(groups: Groups, items: [Int], table: Map<(Int, Int), F64>) -> Scores {
  require items.size == groups.labels.size

  groups.score(items, (a, b) => table.get((a, b)) else fail Unmeasured {})
}

pub fn suggest_by_any(
  tree: Tree,
  items: [Int],
  least_size: Int,
  greatest_count: Int,
  table: Map<(Int, Int), F64>,
) -> List<Suggestion> {
  require items.size == tree.size

  tree.suggest_cuts(
    items,
    least_size,
    greatest_count,
    (a, b) => table.get((a, b)) else fail Unmeasured {},
  )
}

pub fn place_by_any(
  tree: Tree,
  count: Int,
  least_size: Int,
  items: [Int],
  table: Map<(Int, Int), F64>,
) -> Groups {
  require items.size == tree.size

  tree.cut_into_placing_strays(
    count,
    least_size,
    items,
    (a, b) => table.get((a, b)) else fail Unmeasured {},
  )
}

// A finer cut only splits the groups of a coarser one. Each plain way to cut claims `is_cut` of its
// result, so this covers any two of them.
pub proof fn finer_cut_only_splits(tree: Tree, fine: Groups, coarse: Groups) {
  require tree.is_cut(fine), tree.is_cut(coarse), fine.count >= coarse.count

  claim only_splits(fine, coarse)

  prove every a in 0..tree.size {
    every b in 0..tree.size {
      if fine.labels[a] == fine.labels[b] { coarse.labels[a] == coarse.labels[b] }
    }
  } by {
    mergetrees.stay_together(tree, a, b, tree.size - fine.count, tree.size - coarse.count)
  }
}

pub proof fn lower_cut_only_splits(tree: Tree, low: F64, high: F64) {
  require low <= high

  claim only_splits(tree.cut_at_height(low), tree.cut_at_height(high))

  finer_cut_only_splits(tree, tree.cut_at_height(low), tree.cut_at_height(high))
}

// The cut at the largest gap is the cut at that gap's lower height, or one group if there's no gap.
pub proof fn gap_cut_is_at_its_lower_height(tree: Tree) {
  spec cut = tree.cut_at_largest_gap()

  claim match tree.largest_gap() {
    none => cut.count == min(tree.size, 1)
    some(gap) =>
      cut.count == gap.group_count and are_same_groups(cut, tree.cut_at_height(gap.below))
  }

  if tree.largest_gap() is some(gap) {
    prove cut.count == gap.group_count
    prove tree.cut_at_height(gap.below).count == gap.group_count
  }
}

// Repeated rows never leave each distinct item in a group of its own, so long as the distinct items
// join at two or more heights.
pub proof fn gap_cut_joins_more_than_copies(tree: Tree, low: Size, high: Size) {
  require low < high < tree.joins.size, 0.0 < tree.joins[low].height < tree.joins[high].height

  claim tree.cut_at_largest_gap().count < tree.cut_at_height(0.0).count

  heights_differ_at_a_gap(tree, low, high)
}

// With one least size, each group of a finer cut lies inside one group of a coarser cut. Both ways
// to cut with strays claim `is_cut_after` of their result, so this covers any two such cuts.
pub proof fn finer_groups_lie_inside(
  tree: Tree,
  fine: GroupsWithStrays,
  coarse: GroupsWithStrays,
  made: Int,
  more: Int,
) {
  require tree.is_cut_after(made, fine), tree.is_cut_after(more, coarse)
  require made <= more, fine.least_size == coarse.least_size

  claim lies_inside(fine, coarse)

  prove every a in 0..tree.size { fine.labels[a] is none or coarse.labels[a] is not none } by {
    mergetrees.groups_only_grow(tree, a, made, more)
  }

  prove every a in 0..tree.size {
    every b in 0..tree.size {
      if fine.labels[a] is not none and fine.labels[a] == fine.labels[b] {
        coarse.labels[a] == coarse.labels[b]
      }
    }
  } by {
    mergetrees.stay_together(tree, a, b, made, more)
  }
}

pub proof fn lower_groups_lie_inside(tree: Tree, low: F64, high: F64, least_size: Int) {
  require low <= high, least_size >= 1

  spec fine = tree.cut_at_height_with_strays(low, least_size)
  spec coarse = tree.cut_at_height_with_strays(high, least_size)

  claim lies_inside(fine, coarse)

  finer_groups_lie_inside(
    tree,
    fine,
    coarse,
    tree.size - tree.cut_at_height(low).count,
    tree.size - tree.cut_at_height(high).count,
  )
}

pub proof fn more_groups_lie_inside(tree: Tree, many: Int, few: Int, least_size: Int) {
  require 1 <= few <= many, least_size >= 1, tree.has_cut(many, least_size)

  claim tree.cut_into_with_strays(few, least_size) returns coarse
    and lies_inside(tree.cut_into_with_strays(many, least_size), coarse)

  made = last_cut(tree, many, least_size)
  mergetrees.fewer_come_later(tree, made, few, least_size)
  finer_groups_lie_inside(
    tree,
    tree.cut_into_with_strays(many, least_size),
    tree.cut_into_with_strays(few, least_size),
    made,
    last_cut(tree, few, least_size),
  )
}

// With one least size and the same distances, cuts still nest once their strays are placed.
pub proof fn placed_cuts_nest(
  tree: Tree,
  many: Int,
  few: Int,
  least_size: Int,
  items: [Int],
  distance: fn(Int, Int) -> F64,
) {
  require items.size == tree.size, 1 <= few <= many
  require tree.cut_into_placing_strays(many, least_size, items, distance) returns _
  require tree.cut_into_placing_strays(few, least_size, items, distance) returns _

  spec fine = tree.cut_into_placing_strays(many, least_size, items, distance)
  spec coarse = tree.cut_into_placing_strays(few, least_size, items, distance)

  claim only_splits(fine, coarse)

  more_groups_lie_inside(tree, many, few, least_size)
}

// A least size of 1 sets nothing aside, and gives the groups of a plain cut.
pub proof fn size_one_keeps_cut_by_height(tree: Tree, height: F64) {
  require not height.is_nan()

  claim has_just(tree.cut_at_height_with_strays(height, 1), tree.cut_at_height(height))
}

pub proof fn size_one_keeps_cut_by_count(tree: Tree, count: Int) {
  require 1 <= count <= tree.size

  claim has_just(tree.cut_into_with_strays(count, 1), tree.cut_into(count))

  prove every made in 0..tree.size { tree.group_count(made, 1) == tree.size - made } by {
    mergetrees.size_one_counts_all(tree, made)
  }

  prove tree.group_count(tree.size - count, 1) == count
}

// Flipping branches never changes which items belong together, in a branch or in any cut. `flip`
// and `order_leaves` both claim `is_flip_of`.
pub proof fn flips_keep_branches(tree: Tree, flipped: Tree, at: Size, item: Size) {
  require flipped.is_flip_of(tree), at < tree.joins.size, item < tree.size

  claim flipped.leaves_under(:join(at)).count_of(item)
    == tree.leaves_under(:join(at)).count_of(item)
}

pub proof fn flips_keep_cut_by_count(tree: Tree, flipped: Tree, count: Int) {
  require flipped.is_flip_of(tree), 1 <= count <= tree.size

  claim are_same_groups(tree.cut_into(count), flipped.cut_into(count))

  flips_keep_cuts(tree, flipped, tree.cut_into(count), flipped.cut_into(count))
}

pub proof fn flips_keep_cut_by_height(tree: Tree, flipped: Tree, height: F64) {
  require flipped.is_flip_of(tree), not height.is_nan()

  claim are_same_groups(tree.cut_at_height(height), flipped.cut_at_height(height))

  flips_keep_cuts(tree, flipped, tree.cut_at_height(height), flipped.cut_at_height(height))
}

pub proof fn flips_keep_cut_by_gap(tree: Tree, flipped: Tree) {
  require flipped.is_flip_of(tree)

  claim are_same_groups(tree.cut_at_largest_gap(), flipped.cut_at_largest_gap())

  prove every at in 1..tree.joins.size { identical(tree.gap_below(at), flipped.gap_below(at)) }

  flips_keep_cuts(tree, flipped, tree.cut_at_largest_gap(), flipped.cut_at_largest_gap())
}

pub proof fn flips_keep_strays_by_height(tree: Tree, flipped: Tree, height: F64, least_size: Int) {
  require flipped.is_flip_of(tree), not height.is_nan(), least_size >= 1

  spec before = tree.cut_at_height_with_strays(height, least_size)
  spec after = flipped.cut_at_height_with_strays(height, least_size)

  claim lies_inside(before, after) and lies_inside(after, before)

  made = tree.size - tree.cut_at_height(height).count
  mergetrees.flips_keep_sizes(tree, flipped, made, least_size)
  prove tree.is_cut_after(made, before) and flipped.is_cut_after(made, after)
}

pub proof fn flips_keep_strays_by_count(tree: Tree, flipped: Tree, count: Int, least_size: Int) {
  require flipped.is_flip_of(tree), count >= 1, least_size >= 1, tree.has_cut(count, least_size)

  claim tree.cut_into_with_strays(count, least_size) returns before
    and flipped.cut_into_with_strays(count, least_size) returns after
    and lies_inside(before, after)
    and lies_inside(after, before)

  prove every made in 0..tree.joins.size + 1 {
    flipped.group_count(made, least_size) == tree.group_count(made, least_size)
  } by {
    mergetrees.flips_keep_sizes(tree, flipped, made, least_size)
  }

  last = last_cut(tree, count, least_size)
  mergetrees.flips_keep_sizes(tree, flipped, last, least_size)
}

// The order that the claims work out for some flips is the one that `leaves` gives after them.
pub proof fn flips_give_their_order(tree: Tree, flipped: Tree, flips: List<Bool>) {
  require flipped.has_flips(tree, flips)

  claim if tree.root() is some(root) { flipped.leaves() == tree.order(root, flips) }

  if tree.root() is some(root) { branch_has_order(tree, flipped, flips, root) }
}

// By complete linkage, a join's height is exactly the distance between its branches' two farthest
// items. `build` claims `follows` of its result.
pub proof fn complete_height_is_farthest(tree: Tree, measured: Distances, at: Size) {
  require tree.follows(measured, :complete), at < tree.joins.size

  claim is_at_farthest_pair(tree, measured, tree.joins[at])

  join = tree.joins[at]
  prove every steps: List<Size> {
    if tree.joins_closest(at, measured, :complete, steps) {
      is_at_farthest_pair(tree, measured, join)
    }
  } by {
    mergetrees.group_has_its_leaves(tree, join.left, steps)
    mergetrees.group_has_its_leaves(tree, join.right, steps)
    model.complete_is_farthest(
      measured,
      tree.group(join.left, steps),
      tree.group(join.right, steps),
    )
  }
}

// So a cut at some height never puts two items together that are farther apart than that.
pub proof fn complete_cut_keeps_far_items_apart(
  tree: Tree,
  measured: Distances,
  height: F64,
  a: Size,
  b: Size,
) {
  require tree.follows(measured, :complete), a < b < tree.size, measured.at(a, b) > height

  claim tree.cut_at_height(height).labels[a] != tree.cut_at_height(height).labels[b]

  stay_apart(tree, measured, a, b, tree.size - tree.cut_at_height(height).count)
}

// By average linkage, a join's height is the mean distance between its branches' items, to within
// rounding. `limit` is any number that none of those distances exceeds.
pub proof fn average_height_is_mean(tree: Tree, measured: Distances, at: Size, limit: F64) {
  require tree.follows(measured, :average), at < tree.joins.size
  require tree.joins[at].size <= 1_000_000_000, 1e-11 <= limit <= 1e11
  require none_farther(tree, measured, tree.joins[at], limit)

  claim any steps: List<Size> { is_at_mean(tree, measured, tree.joins[at], steps, limit) }

  join = tree.joins[at]
  prove every steps: List<Size> {
    if tree.joins_closest(at, measured, :average, steps) {
      is_at_mean(tree, measured, join, steps, limit)
    }
  } by {
    mergetrees.group_has_its_leaves(tree, join.left, steps)
    mergetrees.group_has_its_leaves(tree, join.right, steps)
    model.average_is_mean(
      measured,
      tree.group(join.left, steps),
      tree.group(join.right, steps),
      limit,
    )
  }
}

// `steps` only sets the order in which the distances are added up.
spec fn is_at_mean(tree: Tree, measured: Distances, join: Join, steps: [Size], limit: F64) -> Bool {
  (left, right) = (tree.group(join.left, steps), tree.group(join.right, steps))
  sum = model.total(measured, left, right)
  model.is_near_mean(join.height, sum, left.size(), right.size(), limit)
}

spec fn none_farther(tree: Tree, measured: Distances, join: Join, limit: F64) -> Bool {
  every a in 0..tree.size {
    every b in 0..tree.size {
      if tree.is_under(a, join.left) and tree.is_under(b, join.right) { measured.at(a, b) <= limit }
    }
  }
}

spec fn is_at_farthest_pair(tree: Tree, measured: Distances, join: Join) -> Bool {
  none_farther(tree, measured, join, join.height) and any a in 0..tree.size {
    any b in 0..tree.size {
      tree.is_under(a, join.left)
        and tree.is_under(b, join.right)
        and measured.at(a, b) == join.height
    }
  }
}

spec fn are_same_groups(a: Groups, b: Groups) -> Bool { only_splits(a, b) and only_splits(b, a) }

// Any two items that share a group in `fine` also share one in `coarse`.
spec fn only_splits(fine: Groups, coarse: Groups) -> Bool {
  fine.labels.size == coarse.labels.size and every a in 0..fine.labels.size {
    every b in 0..fine.labels.size {
      if fine.labels[a] == fine.labels[b] { coarse.labels[a] == coarse.labels[b] }
    }
  }
}

// Any two items that share a group in `fine` also share one in `coarse`, so neither is a stray.
spec fn lies_inside(fine: GroupsWithStrays, coarse: GroupsWithStrays) -> Bool {
  fine.labels.size == coarse.labels.size and every a in 0..fine.labels.size {
    every b in 0..fine.labels.size {
      if fine.labels[a] is not none and fine.labels[a] == fine.labels[b] {
        coarse.labels[a] is not none and coarse.labels[a] == coarse.labels[b]
      }
    }
  }
}

// The cut has these groups, and no strays.
spec fn has_just(cut: GroupsWithStrays, groups: Groups) -> Bool {
  cut.labels.size == groups.labels.size and every a in 0..cut.labels.size {
    cut.labels[a] is not none and every b in 0..cut.labels.size {
      (cut.labels[a] == cut.labels[b]) == (groups.labels[a] == groups.labels[b])
    }
  }
}

spec fn last_cut(tree: Tree, count: Int, least_size: Int) -> Int {
  claim if tree.has_cut(count, least_size) { tree.is_last_cut(result, count, least_size) }

  range_list(0, tree.joins.size + 1)
      .find_last_where(made => tree.group_count(made, least_size) == count)
    else 0
}

proof fn branch_has_order(tree: Tree, flipped: Tree, flips: [Bool], node: Node) {
  require flipped.has_flips(tree, flips), tree.has(node)
  decreases mergetrees.joins_needed(node)

  claim flipped.order(node, []) == tree.order(node, flips)

  if node is :join(at) {
    branch_has_order(tree, flipped, flips, tree.joins[at].left)
    branch_has_order(tree, flipped, flips, tree.joins[at].right)
  }
}

proof fn stay_apart(tree: Tree, measured: Distances, a: Size, b: Size, made: Int) {
  require tree.follows(measured, :complete), a < b < tree.size, 0 <= made <= tree.joins.size
  require every at in 0..made { tree.joins[at].height < measured.at(a, b) }

  claim tree.top(:leaf(a), made) != tree.top(:leaf(b), made)

  if made > 0 {
    join = tree.joins[made - 1]
    stay_apart(tree, measured, a, b, made - 1)
    complete_height_is_farthest(tree, measured, made - 1)
    mergetrees.top_lasts(tree, a, join.left, made - 1)
    mergetrees.top_lasts(tree, a, join.right, made - 1)
    mergetrees.top_lasts(tree, b, join.left, made - 1)
    mergetrees.top_lasts(tree, b, join.right, made - 1)
    prove measured.at(b, a) > join.height
  }
}

proof fn heights_differ_at_a_gap(tree: Tree, low: Size, high: Size) {
  require low < high < tree.joins.size, tree.joins[low].height < tree.joins[high].height

  claim any at in low + 1..high + 1 { tree.gap_below(at) > 0.0 }

  if tree.joins[high - 1].height == tree.joins[high].height {
    heights_differ_at_a_gap(tree, low, high - 1)
  } else {
    prove tree.gap_below(high) > 0.0
  }
}

proof fn flips_keep_cuts(tree: Tree, flipped: Tree, before: Groups, after: Groups) {
  require flipped.is_flip_of(tree)
  require tree.is_cut(before), flipped.is_cut(after), before.count == after.count

  claim are_same_groups(before, after)

  made = tree.size - before.count
  prove every item in 0..tree.size {
    flipped.top(:leaf(item), made) == tree.top(:leaf(item), made)
  }
}
