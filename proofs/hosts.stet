// Lemmas about placing strays. None of this is compiled.

part of mergetrees

// If an item is a stray until this join, it's with all of the join's items whenever it isn't one.
proof fn adoption_lasts(tree: Tree, stray: Size, at: Size, least_size: Int) {
  require stray < tree.size, at < tree.joins.size
  require has_branch(tree.joins[at], tree.top(:leaf(stray), at))
  require every made in 0..at + 1 {
    stated_size(tree.joins, tree.top(:leaf(stray), made)) < least_size
  }

  spec join = tree.joins[at]

  claim every item in 0..tree.size {
    if tree.is_under(item, join.left) or tree.is_under(item, join.right) {
      tree.is_with_unless_stray(stray, item, least_size)
    }
  } by {
    is_under_one_branch(tree, item, at)
    prove every made in 0..tree.joins.size + 1 {
      if tree.is_under(item, :join(at)) and tree.group_size(stray, made) >= least_size {
        tree.top(:leaf(stray), made) == tree.top(:leaf(item), made)
      }
    } by {
      group_sizes_are_stated(tree, made)
      if made > at { stay_together(tree, stray, item, at + 1, made) }
    }
  }
}

proof fn placing_keeps_groups(cut: GroupsWithStrays, keys: [Size], groups: Groups) {
  require keys.size == cut.labels.size, groups.labels.size == keys.size
  require every item, key in keys {
    key < cut.count and (cut.labels[item] is none or cut.labels[item] == key)
  }

  require every a in 0..keys.size {
    every b in 0..keys.size {
      (groups.labels[a] == groups.labels[b]) == (keys[a] == keys[b])
    }
  }

  claim groups.are_grown_from(cut)

  // Each old group has a new number of its own, and each new group an old one.
  pigeonhole_in_range(
    range_list(0, cut.count),
    group => groups.labels.get(member_of(cut.labels, group)) else 0,
    0,
    groups.count,
  )
  pigeonhole_in_range(
    range_list(0, groups.count),
    group => keys.get(first_with(groups.labels, group)) else 0,
    0,
    cut.count,
  )

  prove every group in 0..groups.count {
    groups.labels.count(label => label == group) >= cut.least_size
  } by {
    group_only_gains(cut.labels, keys[first_with(groups.labels, group)], groups.labels, group)
  }
}

spec fn member_of(labels: [Size?], group: Int) -> Int {
  labels.find_where(label => label == group) else -1
}

spec fn first_with(labels: [Size], group: Int) -> Int {
  labels.find_where(label => label == group) else -1
}

proof fn group_only_gains(before: [Size?], former: Int, after: [Size], group: Int) {
  require before.size == after.size
  require every item, label in before { label != former or after[item] == group }

  claim before.count(label => label == former) <= after.count(label => label == group)

  if before.size > 0 {
    group_only_gains(before[..before.size - 1], former, after[..after.size - 1], group)
  }
}
