// Builds a hierarchy of any items, cuts it into flat groups, and orders its leaves.
//
// A tree doesn't keep the items. It refers to each by its position in the list that it was built
// from.

pub module

part cuts

import ./src/chain { Merge }
import ./src/distances
import ./src/linkage as linkages
import ./src/ordering

pub type Linkage = linkages.Linkage
pub type BadDistance = distances.BadDistance
pub type Overflow = chain.Overflow

// A leaf holds a position in the items, and a join holds a position in the tree's `joins`.
pub type Node = leaf(Size) | join(Size)

// Two branches, the distance at which they were joined, and the number of leaves that they have.
pub data Join { left: Node, right: Node, height: F64, size: Size }

pub type Tree {
  // The number of items.
  pub readonly size: Size,

  // The joins from the lowest to the highest. Each comes after the joins beneath it.
  pub readonly joins: List<Join>,
}

// Starts with each item in a group of its own, and joins the closest two until there's only one.
//
// `distance` is called once for each pair, with the earlier item first, and has to return a finite
// number that isn't negative. For n items, this takes O(n²) time and 4n² bytes.
pub fn build<T: Any, E>(items: [T], linkage: Linkage, distance: fn(T, T) -> F64 fails E) -> Tree
    fails E | BadDistance | Overflow {
  assemble(items.size, chain.merges(distances.measure(items, distance), linkage))
}

fn assemble(size: Size, merges: [Merge]) -> Tree {
  var joins = List<Join>()

  // For each item that names a group, the node at the top of that group.
  var tops = List<Node>.filled_by(size, item => :leaf(item))
  for at, merge in merges {
    left = tops[merge.kept]
    right = tops[merge.absorbed]
    leaf_count = size_of(joins, left) + size_of(joins, right)
    joins.push(Join { left, right, height: merge.height, size: leaf_count })
    tops[merge.kept] = :join(at)
  }

  Tree { size, joins }
}

fn size_of(joins: [Join], node: Node) -> Size {
  match node {
    :leaf(_) => 1
    :join(at) => joins[at].size
  }
}

// Returns the node that has every item beneath it, or none if there are no items.
pub fn Tree.root(self) -> Node? {
  if @size == 0 { none } else if @size == 1 { :leaf(0) } else { :join(@size - 2) }
}

// Returns a join's height, or 0 for a leaf.
pub fn Tree.height(self, node: Node) -> F64 {
  match node {
    :leaf(_) => 0.0
    :join(at) => @joins[at].height
  }
}

// Returns the number of items in a branch.
pub fn Tree.leaf_count(self, branch: Node) -> Size { size_of(@joins, branch) }

// Returns every item's position, from the leftmost leaf to the rightmost.
pub fn Tree.leaves(self) -> List<Size> {
  root = @root() else return []
  @leaves_under(root)
}

// Returns the positions of the items in one branch, from left to right.
pub fn Tree.leaves_under(self, branch: Node) -> List<Size> {
  // A tree can be as deep as it has items, which is too deep to recurse.
  var leaves = List<Size>(), pending: List<Node> = [branch]
  while pending.pop() is some(node) {
    match node {
      :leaf(item) => leaves.push(item)
      :join(at) => {
        pending.push(@joins[at].right)
        pending.push(@joins[at].left)
      }
    }
  }

  leaves
}

// Swaps the two branches of the join at this position in `joins`. Each keeps its own order.
pub fn Tree.flip(edit self, at: Size) {
  require at < @joins.size

  join = @joins[at]
  @joins[at] = Join { ..join, left: join.right, right: join.left }
}

// Flips branches so that the distances between neighboring leaves add up to as little as they can.
//
// `items` are those that the tree was built from, in the same order. `distance` is called as it is
// by `build`, and needn't be the same function. For n items, this takes up to O(n³) time and about
// 14n² bytes. If it fails, the tree is as it was.
pub fn Tree.order_leaves<T: Any, E>(edit self, items: [T], distance: fn(T, T) -> F64 fails E)
    fails E | BadDistance | Overflow {
  require items.size == @size

  flips = ordering.best_flips(self, distances.measure(items, distance))
  for at, should_flip in flips {
    if should_flip { @flip(at) }
  }
}
