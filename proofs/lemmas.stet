// Lemmas about a tree's shape. None of this is compiled.

part of mergetrees

spec fn is_absorbed(group: Int, merges: [Merge], made: Int) -> Bool {
  any at in 0..min(made, merges.size) { merges[at].absorbed == group }
}

// The nodes that no join has yet are the tops of the groups that are left, one for each.
spec fn are_tops(tops: [Node], merges: [Merge], joins: [Join]) -> Bool {
  (every group, top in tops {
    is_absorbed(group, merges, joins.size)
      or (is_node(top, tops.size, joins.size) and not is_joined(top, joins, joins.size))
  })
    and (every j in 0..tops.size {
      every i in 0..j { tops[i] != tops[j] }
    })
    and (every top in tops { is_node(top, tops.size, joins.size) })
    and every node: Node {
      if is_node(node, tops.size, joins.size) and not is_joined(node, joins, joins.size) {
        any group in 0..tops.size {
          tops[group] == node and not is_absorbed(group, merges, joins.size)
        }
      }
    }
}

proof fn only_first_is_left(merges: [Merge], size: Int) {
  require size >= 0, merges.size == max(size - 1, 0), chain.can_be_made(merges, size)

  claim every group in 1..size { is_absorbed(group, merges, merges.size) }

  if size > 0 {
    pigeonhole_in_range(merges, merge => merge.absorbed, 1, size)
  }
}

// An item's top exists, and no join has taken it yet.
proof fn top_is_standing(tree: Tree, item: Size, made: Int) {
  require item < tree.size, 0 <= made <= tree.joins.size

  claim is_node(tree.top(:leaf(item), made), tree.size, made)
  claim not is_joined(tree.top(:leaf(item), made), tree.joins, made)

  if made > 0 { top_is_standing(tree, item, made - 1) }
}

proof fn all_are_under_root(tree: Tree, item: Size) {
  require item < tree.size

  claim tree.is_under(item, if tree.size == 1 { :leaf(0) } else { :join(tree.size - 2) })

  top_is_standing(tree, item, tree.joins.size)
}

// A node is the top of the same items from when it's made until it's joined.
proof fn top_lasts(tree: Tree, item: Size, node: Node, made: Int) {
  require joins_needed(node) <= made <= tree.joins.size, not is_joined(node, tree.joins, made)

  claim (tree.top(:leaf(item), made) == node) == tree.is_under(item, node)

  if made > joins_needed(node) { top_lasts(tree, item, node, made - 1) }
}

proof fn is_under_one_branch(tree: Tree, item: Size, at: Size) {
  require item < tree.size, at < tree.joins.size

  claim Int(tree.is_under(item, :join(at)))
    == Int(tree.is_under(item, tree.joins[at].left))
      + Int(tree.is_under(item, tree.joins[at].right))

  top_is_standing(tree, item, at)
  top_lasts(tree, item, tree.joins[at].left, at)
  top_lasts(tree, item, tree.joins[at].right, at)
}
