// Why a tree has the same groups as the merges that it's made from. None of this is compiled.

part of mergetrees

// The node at the top of the group that has this name, once the first `made` merges have been made.
spec fn node_of(merges: [Merge], made: Int, name: Size) -> Node {
  if not (0 < made <= min(merges.size, 1 << 56)) { return :leaf(name) }
  if merges[made - 1].kept == name { :join(made - 1) } else { node_of(merges, made - 1, name) }
}

// The name of the group that has this item by then.
spec fn name_of(merges: [Merge], made: Int, item: Size) -> Size {
  if not (0 < made <= merges.size) { return item }
  before = name_of(merges, made - 1, item)
  if merges[made - 1].absorbed == before { merges[made - 1].kept } else { before }
}

spec fn are_made_from(joins: [Join], merges: [Merge]) -> Bool {
  joins.size <= merges.size and every at, join in joins {
    join.left == node_of(merges, at, merges[at].kept)
      and join.right == node_of(merges, at, merges[at].absorbed)
      and identical(join.height, merges[at].height)
  }
}

proof fn nodes_differ(merges: [Merge], made: Int, a: Size, b: Size) {
  require 0 <= made <= merges.size <= 1 << 56

  claim joins_needed(node_of(merges, made, a)) <= made
    and joins_needed(node_of(merges, made, b)) <= made
  claim a == b or node_of(merges, made, a) != node_of(merges, made, b)

  if made > 0 { nodes_differ(merges, made - 1, a, b) }
}

proof fn top_is_named(tree: Tree, merges: [Merge], made: Int, item: Size) {
  require are_made_from(tree.joins, merges), chain.can_be_made(merges, tree.size)
  require 0 <= made <= tree.joins.size, merges.size == tree.joins.size, item < tree.size

  spec name = name_of(merges, made, item)

  claim name < tree.size and not is_absorbed(name, merges, made)
  claim tree.top(:leaf(item), made) == node_of(merges, made, name)

  if made > 0 {
    top_is_named(tree, merges, made - 1, item)
    before = name_of(merges, made - 1, item)
    nodes_differ(merges, made - 1, before, merges[made - 1].kept)
    nodes_differ(merges, made - 1, before, merges[made - 1].absorbed)
  }
}

proof fn node_has_group(tree: Tree, merges: [Merge], steps: [Size], made: Int, name: Size) {
  require are_made_from(tree.joins, merges), steps == merges.map(merge => merge.step)
  require 0 <= made <= tree.joins.size, merges.size == tree.joins.size

  claim identical(
    tree.group(node_of(merges, made, name), steps),
    chain.group_of(merges, made, name),
  )

  if made > 0 {
    node_has_group(tree, merges, steps, made - 1, name)
    node_has_group(tree, merges, steps, made - 1, merges[made - 1].absorbed)
  }
}

proof fn joins_are_closest(tree: Tree, merges: [Merge], measured: Distances, linkage: Linkage) {
  require are_made_from(tree.joins, merges), chain.can_be_made(merges, tree.size)
  require merges.size == tree.joins.size, measured.size() == tree.size
  require chain.are_closest(measured, linkage, merges)

  claim tree.follows(measured, linkage)

  steps = merges.map(merge => merge.step)
  prove every at in 0..tree.joins.size { tree.joins_closest(at, measured, linkage, steps) } by {
    prove chain.is_closest(measured, linkage, merges, at, merges[at])
    node_has_group(tree, merges, steps, at, merges[at].kept)
    node_has_group(tree, merges, steps, at, merges[at].absorbed)
    prove every item in 0..tree.size {
      name = name_of(merges, at, item)
      name < tree.size
        and not is_absorbed(name, merges, at)
        and tree.top(:leaf(item), at) == node_of(merges, at, name)
        and identical(
          tree.group(tree.top(:leaf(item), at), steps),
          chain.group_of(merges, at, name),
        )
    } by {
      top_is_named(tree, merges, at, item)
      node_has_group(tree, merges, steps, at, name_of(merges, at, item))
    }
  }
}

// The model's group has the branch's items, and no others.
internal proof fn group_has_its_leaves(tree: Tree, node: Node, steps: [Size]) {
  require tree.has(node)
  decreases joins_needed(node)

  spec items = tree.group(node, steps).items()

  claim every item in items { 0 <= item < tree.size and tree.is_under(item, node) }
  claim every item in 0..tree.size { items.has(item) == tree.is_under(item, node) }
  claim tree.group(node, steps).size() == tree.leaf_count(node)

  if node is :join(at) {
    group_has_its_leaves(tree, tree.joins[at].left, steps)
    group_has_its_leaves(tree, tree.joins[at].right, steps)
    prove every item in 0..tree.size {
      tree.is_under(item, node)
        == (tree.is_under(item, tree.joins[at].left) or tree.is_under(item, tree.joins[at].right))
    } by {
      is_under_one_branch(tree, item, at)
    }
  }
}
