// Builds a hierarchy of any items, cuts it into flat groups, and orders its leaves. A cut can set
// the items of small groups aside as strays, and can be scored.
//
// This file builds, walks, flips and orders a tree. Its parts do the rest.
// - cuts.stet cuts by height, count or largest gap.
// - strays.stet sets strays aside, and placing.stet gives each one a group.
// - scores.stet scores a cut, and suggests the cuts that score best.
//
// A tree doesn't keep the items. It refers to each by its position in the list that it was built
// from.

pub module

part cuts, strays, placing, scores, proofs/closest, proofs/hosts, proofs/lemmas, proofs/sizes

import ./src/chain { Merge, is_absorbed }
import ./src/distances { Distances }
import ./src/linkage as linkages
import ./src/model { Group }
import ./src/ordering
import ./src/scoring
import ./src/silhouette { Amount, is_score }
import ./src/sweep

pub type Linkage = linkages.Linkage
pub type BadDistance = distances.BadDistance
pub type Overflow = distances.Overflow

// A leaf holds a position in the items, and a join holds a position in the tree's `joins`.
pub type Node = leaf(Size) | join(Size)

// Two branches, the distance at which they were joined, and the number of leaves that they have.
pub data Join { left: Node, right: Node, height: F64, size: Size }

pub type Tree {
  // The number of items.
  pub readonly size: Size,

  // The joins from the lowest to the highest. Each comes after the joins beneath it.
  pub readonly joins: List<Join>,
}
  claim @joins.size == max(@size - 1, 0)
  claim branches_come_first(@size, @joins) and share_no_branch(@joins)
  claim heights_rise(@joins) and sizes_add_up(@joins)

  // Only the root isn't a branch of some join.
  claim every node: Node {
    if is_node(node, @size, @joins.size - 1) and @size > 1 { is_joined(node, @joins, @joins.size) }
  }

  // No join is lower than the joins beneath it.
  claim every join in @joins {
    every at in 0..@joins.size {
      if has_branch(join, :join(at)) { @joins[at].height <= join.height }
    }
  }

// Starts with each item in a group of its own, and joins the closest two until there's only one.
//
// `distance` is called once for each pair, with the earlier item first, and has to return a finite
// number that isn't negative. For n items, this takes O(n²) time and 4n² bytes.
pub fn build<T: Any, E>(items: [T], linkage: Linkage, distance: fn(T, T) -> F64 fails E) -> Tree
    fails E | BadDistance | Overflow {
  claim if succeeds { result.size == items.size }
  claim if succeeds { distances.are_usable(items, distance) }
  claim if distances.are_usable(items, distance) {
    succeeds or (fails Overflow and linkage != :complete)
  }

  // Each join is of the two closest groups, and its height is the distance between them.
  claim if succeeds {
    any measured: Distances {
      measured.are_between(items, distance) and result.follows(measured, linkage)
    }
  }

  table = distances.measure(items, distance)
  spec measured = table
  merges = chain.merges(table, linkage)
  tree = assemble(items.size, merges)
  proof joins_are_closest(tree, merges, measured, linkage)
  tree
}

fn assemble(size: Size, merges: [Merge]) -> Tree {
  proved require merges.size == max(size - 1, 0)
  proved require chain.can_be_made(merges, size) and chain.are_rising(merges)

  claim result.size == size and are_made_from(result.joins, merges)

  var joins = List<Join>()

  // For each item that names a group, the node at the top of that group.
  var tops = List<Node>.filled_by(size, item => :leaf(item))
  for at, merge in merges {
    invariant joins.size == at and tops.size == size
    invariant branches_come_first(size, joins) and share_no_branch(joins) and sizes_add_up(joins)
    invariant are_tops(tops, merges, joins)
    invariant every name, top in tops { top == node_of(merges, at, name) }

    // Each join has the groups and the height of the merge at its position.
    invariant are_made_from(joins, merges)

    left = tops[merge.kept]
    right = tops[merge.absorbed]
    leaf_count = size_of(joins, left) + size_of(joins, right)
    joins.push(Join { left, right, height: merge.height, size: leaf_count })
    tops[merge.kept] = :join(at)
  }

  proof chain.only_first_is_left(merges, size)
  prove if size > 1 {
    not is_joined(:join(size - 2), joins, joins.size) and tops[0] == :join(size - 2)
  }

  Tree { size, joins }
}

fn size_of(joins: [Join], node: Node) -> Size {
  match node {
    :leaf(_) => 1
    :join(at) => joins[at].size
  }
}

// Returns the node that has every item beneath it, or none if there are no items.
pub fn Tree.root(self) -> Node? {
  if @size == 0 { none } else if @size == 1 { :leaf(0) } else { :join(@size - 2) }
}

// Whether this node is in the tree. Passing one that isn't to any other method is a bug, and
// panics.
pub fn Tree.has(self, node: Node) -> Bool {
  match node {
    :leaf(item) => item < @size
    :join(at) => at < @joins.size
  }
}

// Returns a join's height, or 0 for a leaf.
pub fn Tree.height(self, node: Node) -> F64 {
  require @has(node)

  match node {
    :leaf(_) => 0.0
    :join(at) => @joins[at].height
  }
}

// Returns the number of items in a branch.
pub fn Tree.leaf_count(self, branch: Node) -> Size {
  require @has(branch)

  size_of(@joins, branch)
}

// Returns every item's position, from the leftmost leaf to the rightmost.
pub fn Tree.leaves(self) -> List<Size> {
  // Every item is exactly one leaf.
  claim every item in 0..@size { result.count_of(item) == 1 }
  claim every item in result { item < @size }
  claim if @root() is some(top) { result == @order(top, []) }

  root = @root() else return []
  prove every item in 0..@size { @is_under(item, root) } by { all_are_under_root(self, item) }
  @leaves_under(root)
}

// Returns the positions of the items in one branch, from left to right.
pub fn Tree.leaves_under(self, branch: Node) -> List<Size> {
  require @has(branch)

  claim every item in 0..@size { result.count_of(item) == Int(@is_under(item, branch)) }
  claim every item in result { item < @size }
  claim result == @order(branch, [])

  // A tree can be as deep as it has items, which is too deep to recurse.
  var leaves = List<Size>(), pending: List<Node> = [branch]
  while pending.pop() is some(node) {
    invariant every item in leaves { item < @size }
    invariant every each in pending { is_node(each, @size, @joins.size) }
    invariant every item in 0..@size {
      leaves.count_of(item) + pending.count(each => @is_under(item, each))
        == Int(@is_under(item, branch))
    }

    invariant leaves + pending_order(self, pending) == @order(branch, [])
    decreases pending.sum(each => 2 * stated_size(@joins, each) - 1)

    match node {
      :leaf(item) => leaves.push(item)
      :join(at) => {
        prove every item in 0..@size {
          Int(@is_under(item, node))
            == Int(@is_under(item, @joins[at].left)) + Int(@is_under(item, @joins[at].right))
        } by {
          is_under_one_branch(self, item, at)
        }

        pending.push(@joins[at].right)
        pending.push(@joins[at].left)
      }
    }
  }

  leaves
}

// Swaps the two branches of the join at this position in `joins`. Each keeps its own order.
pub fn Tree.flip(edit self, at: Size) {
  require at < @joins.size

  claim @is_flip_of(old self)
  claim @joins[at].left == old @joins[at].right and @joins[at].right == old @joins[at].left
  claim every other, join in @joins { other == at or identical(join, (old @joins)[other]) }

  join = @joins[at]
  @joins[at] = Join { ..join, left: join.right, right: join.left }
}

// Flips branches so that the distances between neighboring leaves add up to as little as they can,
// to within rounding. Leaves only move if that makes the sum smaller, and ordering again by the
// same distances changes nothing.
//
// `items` are those that the tree was built from, in the same order. `distance` is called as it is
// by `build`, and needn't be the same function. For n items, this takes up to O(n³) time and about
// 14n² bytes. If it fails, the tree is as it was.
pub fn Tree.order_leaves<T: Any, E>(edit self, items: [T], distance: fn(T, T) -> F64 fails E)
    fails E | BadDistance | Overflow {
  require items.size == @size

  claim @is_flip_of(old self)
  claim if fails { identical(self, old self) }
  claim if succeeds { distances.are_usable(items, distance) }

  // It takes the best flips by the caller's distances, and only fails if every order's excess
  // overflows. That's its sum, less the smallest distance between each join's branches.
  claim if distances.are_usable(items, distance) {
    any measured: Distances {
      measured.are_between(items, distance)
        and if ordering.always_overflows(old self, measured) {
          fails Overflow
        } else {
          succeeds and any flips: List<Bool> {
            ordering.are_best(old self, measured, flips) and @has_flips(old self, flips)
          }
        }
    }
  }

  flips = ordering.best_flips(self, distances.measure(items, distance))
  for at, should_flip in flips {
    invariant @has_flips(old self, flips[..at])

    if should_flip { @flip(at) }
  }
}

// The claims are written in these terms.

// The highest node that's at or above this one, once the first `made` joins have been made.
pub spec fn Tree.top(self, node: Node, made: Int) -> Node {
  if not (0 < made <= @joins.size) { return node }
  before = @top(node, made - 1)
  if has_branch(@joins[made - 1], before) { :join(made - 1) } else { before }
}

pub spec fn Tree.is_under(self, item: Size, node: Node) -> Bool {
  @top(:leaf(item), joins_needed(node)) == node
}

// A branch's items from left to right, if each join that `flips` marks were flipped.
pub spec fn Tree.order(self, node: Node, flips: [Bool]) -> [Size] {
  decreases joins_needed(node)

  claim result.size >= 1

  match node {
    :leaf(item) => [item]
    :join(at) => {
      join = @joins.get(at) else return [0]
      (left, right) = (@order(join.left, flips), @order(join.right, flips))
      if flips.get(at) == true { right + left } else { left + right }
    }
  }
}

// Whether this is a tree that the linkage makes of these distances. `steps` gives the order in
// which its joins were worked out, which only affects how their distances round.
internal spec fn Tree.follows(self, measured: Distances, linkage: Linkage) -> Bool {
  any steps: List<Size> {
    every at in 0..@joins.size { @joins_closest(at, measured, linkage, steps) }
  }
}

// This join's height is the distance between its branches, and of the groups that the joins before
// it leave, no two are closer.
internal spec fn Tree.joins_closest(
  self,
  at: Int,
  measured: Distances,
  linkage: Linkage,
  steps: [Size],
) -> Bool {
  join = @joins.get(at) else return false
  join.height == model.apart(measured, linkage, @group(join.left, steps), @group(join.right, steps))
    and every a in 0..@size {
      every b in 0..@size {
        (first, second) = (@top(:leaf(a), at), @top(:leaf(b), at))
        first == second
          or join.height
            <= model.apart(measured, linkage, @group(first, steps), @group(second, steps))
      }
    }
}

// A branch, as the model sees it.
internal spec fn Tree.group(self, node: Node, steps: [Size]) -> Group {
  decreases joins_needed(node)

  match node {
    :leaf(item) => :item(item)
    :join(at) => {
      join = @joins.get(at) else return :item(0)
      :union(@group(join.left, steps), @group(join.right, steps), join.height, steps.get(at) else 0)
    }
  }
}

// Whether two trees differ only in which branches are on the left.
pub spec fn Tree.is_flip_of(self, other: Tree) -> Bool {
  @size == other.size and @joins.size == other.joins.size and every at, join in @joins {
    original = other.joins[at]
    identical(join, original)
      or identical(join, Join { ..original, left: original.right, right: original.left })
  }
}

// Whether this is the other tree with just the joins that `flips` marks flipped.
pub spec fn Tree.has_flips(self, other: Tree, flips: [Bool]) -> Bool {
  @size == other.size and @joins.size == other.joins.size and every at, join in @joins {
    original = other.joins[at]
    identical(
      join,
      if flips.get(at) == true {
        Join { ..original, left: original.right, right: original.left }
      } else {
        original
      },
    )
  }
}

// The earliest item in a branch.
internal spec fn first_item(tree: Tree, node: Node) -> Size {
  decreases joins_needed(node)

  match node {
    :leaf(item) => item
    :join(at) => if at < tree.joins.size {
      min(first_item(tree, tree.joins[at].left), first_item(tree, tree.joins[at].right))
    } else {
      0
    }
  }
}

// The number of joins that have to be made before the node exists.
internal spec fn joins_needed(node: Node) -> Int {
  match node {
    :leaf(_) => 0
    :join(at) => at + 1
  }
}

spec fn has_branch(join: Join, node: Node) -> Bool { join.left == node or join.right == node }

spec fn is_node(node: Node, leaf_count: Int, made: Int) -> Bool {
  match node {
    :leaf(item) => item < leaf_count
    :join(at) => at < made
  }
}

spec fn is_joined(node: Node, joins: [Join], made: Int) -> Bool {
  any at in 0..min(made, joins.size) { has_branch(joins[at], node) }
}

// Each join has two different branches, which exist by the time that it's made.
spec fn branches_come_first(leaf_count: Int, joins: [Join]) -> Bool {
  every at, join in joins {
    join.left != join.right
      and is_node(join.left, leaf_count, at)
      and is_node(join.right, leaf_count, at)
  }
}

spec fn share_no_branch(joins: [Join]) -> Bool {
  every j in 0..joins.size {
    every i in 0..j {
      not has_branch(joins[i], joins[j].left) and not has_branch(joins[i], joins[j].right)
    }
  }
}

spec fn heights_rise(joins: [Join]) -> Bool {
  every j, join in joins {
    join.height >= 0.0
      and join.height.is_finite()
      and every i in 0..j { joins[i].height <= join.height }
  }
}

spec fn sizes_add_up(joins: [Join]) -> Bool {
  every join in joins {
    join.size >= 2 and join.size == stated_size(joins, join.left) + stated_size(joins, join.right)
  }
}

spec fn stated_size(joins: [Join], node: Node) -> Int {
  if node is :join(at) and at < joins.size { joins[at].size } else { 1 }
}
