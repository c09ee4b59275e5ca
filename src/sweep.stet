// Scores many cuts of a tree at once, and measures each pair only once.
//
// Every group of every cut is a branch, and an item's total distance to a branch is the sum of its
// totals to the two below. So the sweep goes through the branches, each after those beneath it. At
// a leaf, it measures from that item to the ones that are still waiting, which gives it all that it
// needs to score the item in every cut. Of the branches that it has passed, a waiting item only
// keeps its totals to those that haven't been joined yet, and the nearest in each cut.

import ../mergetrees { Node, Tree }
import ./distances { BadDistance, measure_pair }
import ./silhouette { Amount, MeanScore, is_score }
import ./staircase { Span, Staircase }

// `cuts` are those that have made this branch, and haven't yet joined it to another.
data Branch { node: Node, size: Size, cuts: Span }

type Sweep {
  least_size: Int,

  // For each branch that's been passed and not yet joined, each waiting item's total distance to
  // it.
  unjoined: List<List<Amount>>,

  // For each waiting item, the nearest of the groups that have been passed.
  nearest: List<Staircase>,

  // For each cut, the score of the items that have been passed.
  overall: List<MeanScore>,
}

// Returns the score of each cut. `join_counts` has the number of joins that each makes, in
// ascending order. Every cut has to have two or more groups of the least size.
pub fn score_cuts<T: Any, E>(
  tree: Tree,
  join_counts: [Size],
  least_size: Int,
  items: [T],
  distance: fn(T, T) -> F64 fails E,
) -> List<F64> fails E | BadDistance {
  claim if succeeds {
    result.size == join_counts.size and every score in result { is_score(score) }
  }

  branches = in_sweep_order(tree, join_counts)
  var sweep = Sweep {
    least_size,
    unjoined: [],
    nearest: List.filled(tree.size, Staircase.new(0)),
    overall: List.filled(join_counts.size, MeanScore.new()),
  }

  var leaves = List<Size>()
  for branch in branches {
    if branch.node is :leaf(item) {
      leaves.push(item)
      sweep.nearest[item] = Staircase.new(branch.cuts.end)  // Until then, it's alone and scores 0.
    }
  }

  var waiting = leaves[..]
  for at, branch in branches {
    if branch.node is :leaf(item) {
      waiting = waiting[1..]
      var row = List.filled(tree.size, Amount.zero())
      for other in waiting {
        row[other] = Amount.of(measure_pair(items, item, other, distance))
      }

      sweep.pass_leaf(item, row, branches[at + 1..])
    } else {
      sweep.pass_join(waiting)
    }

    if branch.is_ever_a_group(least_size) { sweep.offer_as_nearest(branch, waiting) }
  }

  sweep.overall.map(mean => mean.value())
}

// Scores an item in every cut. `row` has its distances to the items in the `rest` of the sweep.
fn Sweep.pass_leaf(edit self, item: Size, take row: List<Amount>, rest: [Branch]) {
  var others = replace(edit @nearest[item], Staircase.new(0))
  own = look_ahead(rest, @least_size, row, @unjoined.map(totals => totals[item]), edit others)
  for cut, score in score_item(own, others, @overall.size) { @overall[cut].add(score) }
  @unjoined.push(row)
}

fn Sweep.pass_join(edit self, waiting: [Size]) {
  second = @unjoined.pop() else panic("a join comes after its branches")
  edit first = @unjoined[@unjoined.size - 1]
  for item in waiting { first[item].add(second[item]) }
}

// `branch` is the one that has just been passed.
fn Sweep.offer_as_nearest(edit self, branch: Branch, waiting: [Size]) {
  totals = @unjoined[@unjoined.size - 1]
  for item in waiting {
    @nearest[item].lower(branch.cuts, totals[item].divided_by(branch.size))
  }
}

// Returns an item's score in each cut. In those that `own` doesn't cover, it's alone or a stray.
fn score_item(own: [(Span, Amount)], others: Staircase, cut_count: Size) -> List<F64> {
  claim every score in result { is_score(score) }

  var scores = List.filled(cut_count, 0.0)
  for (cuts, mean) in own {
    for cut in cuts.start..cuts.end { scores[cut] = silhouette.of_item(mean, others.mean_in(cut)) }
  }

  scores
}

// Runs the rest of the sweep for one item. `row` has its distances to the waiting items, and
// `totals` its totals to the unjoined branches. This lowers `others` by each group that doesn't
// have the item, and returns its mean distance to the other members of each one that does.
fn look_ahead(
  rest: [Branch],
  least_size: Int,
  row: [Amount],
  take totals: List<Amount>,
  edit others: Staircase,
) -> List<(Span, Amount)> {
  var own = List<(Span, Amount)>(), own_place = totals.size
  totals.push(Amount.zero())
  for branch in rest {
    if branch.node is :leaf(other) {
      totals.push(row[other])
    } else {
      second = totals.pop() else panic("a join comes after its branches")
      totals[totals.size - 1].add(second)
    }

    last = totals.size - 1
    own_place = min(own_place, last)
    if not branch.is_ever_a_group(least_size) { continue }
    if last == own_place {
      own.push((branch.cuts, totals[last].divided_by(branch.size - 1)))
    } else {
      others.lower(branch.cuts, totals[last].divided_by(branch.size))
    }
  }

  own
}

fn Branch.is_ever_a_group(self, least_size: Int) -> Bool {
  @size >= least_size and not @cuts.is_empty()
}

// Lists each branch after those beneath it. A join's larger branch comes first, so that only about
// log n are ever unjoined. Left and right play no part, so flips don't change how any sum rounds.
fn in_sweep_order(tree: Tree, join_counts: [Size]) -> List<Branch> {
  root = tree.root() else return []
  var branches = List<Branch>(), pending: List<(Node, Size)> = [(root, join_counts.size)]
  while pending.pop() is some((node, end)) {
    var start: Size = 0
    if node is :join(at) {
      start = join_counts.partition_point(made => made <= at)
      (left, right) = (tree.joins[at].left, tree.joins[at].right)
      (larger, smaller) = if rank(tree, left) > rank(tree, right) {
        (left, right)
      } else {
        (right, left)
      }

      pending.push((larger, start))
      pending.push((smaller, start))
    }

    branches.push(Branch { node, size: tree.leaf_count(node), cuts: Span { start, end } })
  }

  branches.reversed()
}

// Branches of one size are both leaves or both joins, so no two have the same rank.
fn rank(tree: Tree, node: Node) -> (Size, Size) {
  match node {
    :leaf(position) | :join(position) => (tree.leaf_count(node), position)
  }
}
