// Lemmas about a tree's shape. None of this is compiled.

part of mergetrees

// The nodes that no join has yet are the tops of the groups that are left, one for each.
spec fn are_tops(tops: [Node], merges: [Merge], joins: [Join]) -> Bool {
  (every group, top in tops {
    is_absorbed(group, merges, joins.size)
      or (is_node(top, tops.size, joins.size) and not is_joined(top, joins, joins.size))
  })
    and (every j in 0..tops.size {
      every i in 0..j { tops[i] != tops[j] }
    })
    and (every top in tops { is_node(top, tops.size, joins.size) })
    and every node: Node {
      if is_node(node, tops.size, joins.size) and not is_joined(node, joins, joins.size) {
        any group in 0..tops.size {
          tops[group] == node and not is_absorbed(group, merges, joins.size)
        }
      }
    }
}

// An item's top exists, and no join has taken it yet.
proof fn top_is_standing(tree: Tree, item: Size, made: Int) {
  require item < tree.size, 0 <= made <= tree.joins.size

  claim is_node(tree.top(:leaf(item), made), tree.size, made)
  claim not is_joined(tree.top(:leaf(item), made), tree.joins, made)

  if made > 0 { top_is_standing(tree, item, made - 1) }
}

proof fn all_are_under_root(tree: Tree, item: Size) {
  require item < tree.size

  claim tree.is_under(item, if tree.size == 1 { :leaf(0) } else { :join(tree.size - 2) })

  top_is_standing(tree, item, tree.joins.size)
}

// A node is the top of the same items from when it's made until it's joined.
internal proof fn top_lasts(tree: Tree, item: Size, node: Node, made: Int) {
  require joins_needed(node) <= made <= tree.joins.size, not is_joined(node, tree.joins, made)

  claim (tree.top(:leaf(item), made) == node) == tree.is_under(item, node)

  if made > joins_needed(node) { top_lasts(tree, item, node, made - 1) }
}

proof fn is_under_one_branch(tree: Tree, item: Size, at: Size) {
  require item < tree.size, at < tree.joins.size

  claim Int(tree.is_under(item, :join(at)))
    == Int(tree.is_under(item, tree.joins[at].left))
      + Int(tree.is_under(item, tree.joins[at].right))

  top_is_standing(tree, item, at)
  top_lasts(tree, item, tree.joins[at].left, at)
  top_lasts(tree, item, tree.joins[at].right, at)
}

internal proof fn stay_together(tree: Tree, a: Size, b: Size, made: Int, more: Int) {
  require 0 <= made <= more <= tree.joins.size

  claim if tree.top(:leaf(a), made) == tree.top(:leaf(b), made) {
    tree.top(:leaf(a), more) == tree.top(:leaf(b), more)
  }

  if more > made { stay_together(tree, a, b, made, more - 1) }
}

internal spec fn join_above(tree: Tree, at: Size) -> Size {
  require at < tree.joins.size - 1

  claim at < result < tree.joins.size and has_branch(tree.joins[result], :join(at))

  prove is_joined(:join(at), tree.joins, tree.joins.size)

  tree.joins.find_where(join => has_branch(join, :join(at))) else 0
}

internal proof fn order_has_its_leaves(tree: Tree, node: Node) {
  require tree.has(node)
  decreases joins_needed(node)

  claim tree.order(node, []).size == tree.leaf_count(node)
  claim every item in tree.order(node, []) { item < tree.size and tree.is_under(item, node) }

  if node is :join(at) {
    order_has_its_leaves(tree, tree.joins[at].left)
    order_has_its_leaves(tree, tree.joins[at].right)
    prove every item in tree.order(node, []) { item < tree.size and tree.is_under(item, node) } by {
      is_under_one_branch(tree, item, at)
    }
  }
}

// If a join has one item on each side, no lower join has both.
internal proof fn meet_at_one_join(tree: Tree, lower: Size, at: Size, a: Size, b: Size) {
  require lower < at < tree.joins.size
  require tree.order(tree.joins[at].left, []).has(a), tree.order(tree.joins[at].right, []).has(b)

  claim not (tree.order(:join(lower), []).has(a) and tree.order(:join(lower), []).has(b))

  join = tree.joins[at]
  order_has_its_leaves(tree, join.left)
  order_has_its_leaves(tree, join.right)
  order_has_its_leaves(tree, :join(lower))
  stay_together(tree, a, b, lower + 1, at)
  top_lasts(tree, a, join.left, at)
  top_lasts(tree, b, join.right, at)
}

// The items under a stack of nodes, starting from its top.
spec fn pending_order(tree: Tree, pending: [Node]) -> [Size] {
  top = pending.last() else return []
  tree.order(top, []) + pending_order(tree, pending[..pending.size - 1])
}

// What slot_of returns.
spec fn spec_slot_of(leaf_count: Int, node: Node) -> Int {
  match node {
    :leaf(item) => item
    :join(at) => leaf_count + at
  }
}

proof fn unjoined_is_own_top(tree: Tree, node: Node, made: Int) {
  claim if not is_joined(node, tree.joins, made) { tree.top(node, made) == node }

  if made > 0 { unjoined_is_own_top(tree, node, made - 1) }
}

proof fn branches_share_top(tree: Tree, at: Size, made: Int) {
  require at < made <= tree.joins.size

  claim tree.top(tree.joins[at].left, made) == tree.top(:join(at), made)
  claim tree.top(tree.joins[at].right, made) == tree.top(:join(at), made)

  if made > at + 1 {
    branches_share_top(tree, at, made - 1)
  } else {
    unjoined_is_own_top(tree, tree.joins[at].left, at)
    unjoined_is_own_top(tree, tree.joins[at].right, at)
  }
}

// To count a cut's groups, we count the items that come first in theirs. Each join leaves exactly
// one fewer of those.

spec fn is_new(keys: [Size], at: Int) -> Bool {
  0 <= at < keys.size and every i in 0..at { keys[i] != keys[at] }
}

spec fn distinct_count(keys: [Size]) -> Int { range_list(0, keys.size).count(i => is_new(keys, i)) }

spec fn comes_first(tree: Tree, item: Int, made: Int) -> Bool {
  0 <= item < tree.size and first_item(tree, tree.top(:leaf(item), made)) == item
}

proof fn first_item_is_under(tree: Tree, node: Node) {
  require is_node(node, tree.size, tree.joins.size)
  decreases joins_needed(node)

  claim first_item(tree, node) < tree.size and tree.is_under(first_item(tree, node), node)

  if node is :join(at) {
    first_item_is_under(tree, tree.joins[at].left)
    first_item_is_under(tree, tree.joins[at].right)
    is_under_one_branch(tree, first_item(tree, node), at)
  }
}

proof fn first_item_has_top(tree: Tree, node: Node, made: Int) {
  require 0 <= made <= tree.joins.size, is_node(node, tree.size, made)
  require not is_joined(node, tree.joins, made)

  claim first_item(tree, node) < tree.size and tree.top(:leaf(first_item(tree, node)), made) == node

  first_item_is_under(tree, node)
}

proof fn none_is_before_first(tree: Tree, item: Size, made: Int) {
  require 0 <= made <= tree.joins.size

  claim first_item(tree, tree.top(:leaf(item), made)) <= item

  if made > 0 { none_is_before_first(tree, item, made - 1) }
}

proof fn count_firsts(tree: Tree, made: Int) {
  require 0 <= made <= tree.joins.size

  claim range_list(0, tree.size).count(i => comes_first(tree, i, made)) == tree.size - made

  items = range_list(0, tree.size)
  if made > 0 {
    count_firsts(tree, made - 1)
    join = tree.joins[made - 1]
    first_item_has_top(tree, join.left, made - 1)
    first_item_has_top(tree, join.right, made - 1)
    later = max(first_item(tree, join.left), first_item(tree, join.right))
    prove comes_first(tree, later, made - 1) and not comes_first(tree, later, made)
    prove every i in 0..tree.size {
      i == later or comes_first(tree, i, made - 1) == comes_first(tree, i, made)
    }

    count_differs_at(
      items,
      later,
      i => comes_first(tree, i, made - 1),
      i => comes_first(tree, i, made),
    )
  }
}

proof fn count_tops(tree: Tree, made: Int, keys: [Size]) {
  require 0 <= made <= tree.joins.size, keys.size == tree.size
  require every a in 0..tree.size {
    every b in 0..tree.size {
      (keys[a] == keys[b]) == (tree.top(:leaf(a), made) == tree.top(:leaf(b), made))
    }
  }

  claim distinct_count(keys) == tree.size - made

  prove every i in 0..tree.size { first_item(tree, tree.top(:leaf(i), made)) <= i } by {
    none_is_before_first(tree, i, made)
  }

  prove every i in 0..tree.size { is_new(keys, i) == comes_first(tree, i, made) } by {
    top_is_standing(tree, i, made)
    first_item_has_top(tree, tree.top(:leaf(i), made), made)
    prove keys[first_item(tree, tree.top(:leaf(i), made))] == keys[i]
  }

  count_firsts(tree, made)
}
