// Lemmas about the sizes of a cut's groups, and how many are large enough. None of this is
// compiled.

part of mergetrees

spec fn has_top(tree: Tree, item: Int, node: Node, made: Int) -> Bool {
  0 <= item < tree.size and tree.top(:leaf(item), made) == node
}

spec fn items_with_top(tree: Tree, node: Node, made: Int) -> Int {
  range_list(0, tree.size).count(item => has_top(tree, item, node, made))
}

// Each group that's large enough is counted by its first item.
spec fn leads_group(tree: Tree, item: Int, made: Int, least_size: Int) -> Bool {
  comes_first(tree, item, made) and tree.group_size(item, made) >= least_size
}

proof fn counts_add(items: [Int], whole: fn(Int) -> Bool, a: fn(Int) -> Bool, b: fn(Int) -> Bool) {
  require every item in items { Int(whole(item)) == Int(a(item)) + Int(b(item)) }

  claim items.count(whole) == items.count(a) + items.count(b)

  if items.size > 0 { counts_add(items[..items.size - 1], whole, a, b) }
}

// The size that a join records is the number of items in its group.
proof fn size_is_true(tree: Tree, node: Node, made: Int) {
  require 0 <= made <= tree.joins.size, is_node(node, tree.size, made)
  require not is_joined(node, tree.joins, made)
  decreases made

  claim items_with_top(tree, node, made) == stated_size(tree.joins, node)

  items = range_list(0, tree.size)
  if made == 0 {
    if node is :leaf(own) {
      count_differs_at(items, own, item => has_top(tree, item, node, 0), _ => false)
    }
  } else if node == :join(made - 1) {
    join = tree.joins[made - 1]
    size_is_true(tree, join.left, made - 1)
    size_is_true(tree, join.right, made - 1)
    prove every item in 0..tree.size { not has_top(tree, item, node, made - 1) } by {
      top_is_standing(tree, item, made - 1)
    }

    counts_add(
      items,
      item => has_top(tree, item, node, made),
      item => has_top(tree, item, join.left, made - 1),
      item => has_top(tree, item, join.right, made - 1),
    )
  } else {
    size_is_true(tree, node, made - 1)
    count_same(
      items,
      item => has_top(tree, item, node, made),
      item => has_top(tree, item, node, made - 1),
    )
  }
}

proof fn group_sizes_are_stated(tree: Tree, made: Int) {
  require 0 <= made <= tree.joins.size

  claim every item in 0..tree.size {
    tree.group_size(item, made) == stated_size(tree.joins, tree.top(:leaf(item), made))
  } by {
    top_is_standing(tree, item, made)
    size_is_true(tree, tree.top(:leaf(item), made), made)
  }
}

internal proof fn groups_only_grow(tree: Tree, item: Size, made: Int, more: Int) {
  require item < tree.size, 0 <= made <= more <= tree.joins.size

  claim 1 <= tree.group_size(item, made) <= tree.group_size(item, more)

  group_sizes_are_stated(tree, more)
  if more > made {
    group_sizes_are_stated(tree, more - 1)
    groups_only_grow(tree, item, made, more - 1)
  }
}

internal proof fn flips_keep_sizes(tree: Tree, flipped: Tree, made: Int, least_size: Int) {
  require flipped.is_flip_of(tree), 0 <= made <= tree.joins.size

  claim every item in 0..tree.size {
    flipped.top(:leaf(item), made) == tree.top(:leaf(item), made)
      and flipped.group_size(item, made) == tree.group_size(item, made)
  }

  claim flipped.group_count(made, least_size) == tree.group_count(made, least_size)

  group_sizes_are_stated(tree, made)
  group_sizes_are_stated(flipped, made)
  if made == 0 {
    count_before_joins(tree, least_size)
    count_before_joins(flipped, least_size)
  } else {
    flips_keep_sizes(tree, flipped, made - 1, least_size)
    count_after_join(tree, made - 1, least_size)
    count_after_join(flipped, made - 1, least_size)
  }
}

proof fn count_before_joins(tree: Tree, least_size: Int) {
  claim tree.group_count(0, least_size) == if least_size <= 1 { tree.size } else { 0 }

  prove every item in 0..tree.size { leads_group(tree, item, 0, least_size) == (least_size <= 1) }
}

proof fn count_after_join(tree: Tree, at: Size, least_size: Int) {
  require at < tree.joins.size

  spec join = tree.joins[at]

  claim tree.group_count(at + 1, least_size)
    == tree.group_count(at, least_size)
      + Int(join.size >= least_size)
      - Int(stated_size(tree.joins, join.left) >= least_size)
      - Int(stated_size(tree.joins, join.right) >= least_size)

  group_sizes_are_stated(tree, at)
  group_sizes_are_stated(tree, at + 1)
  first_item_has_top(tree, join.left, at)
  first_item_has_top(tree, join.right, at)
  (left, right) = (first_item(tree, join.left), first_item(tree, join.right))
  prove left != right
  prove leads_group(tree, left, at, least_size)
    == (stated_size(tree.joins, join.left) >= least_size)
  prove leads_group(tree, right, at, least_size)
    == (stated_size(tree.joins, join.right) >= least_size)

  count_differs_at_two(
    tree.size,
    left,
    right,
    item => leads_group(tree, item, at, least_size),
    item => leads_group(tree, item, at + 1, least_size),
  )
}

internal proof fn size_one_counts_all(tree: Tree, made: Int) {
  require 0 <= made <= tree.joins.size

  claim tree.group_count(made, 1) == tree.size - made

  if made == 0 {
    count_before_joins(tree, 1)
  } else {
    size_one_counts_all(tree, made - 1)
    count_after_join(tree, made - 1, 1)
  }
}

proof fn count_differs_at_two(
  size: Size,
  a: Size,
  b: Size,
  f: fn(Int) -> Bool,
  g: fn(Int) -> Bool,
) {
  require a < size, b < size, a != b
  require every item in 0..size { item == a or item == b or f(item) == g(item) }

  claim range_list(0, size).count(f) - Int(f(a)) - Int(f(b))
    == range_list(0, size).count(g) - Int(g(a)) - Int(g(b))

  count_differs_at(range_list(0, size), a, f, item => if item == a { g(item) } else { f(item) })
  count_differs_at(range_list(0, size), b, item => if item == a { g(item) } else { f(item) }, g)
}

// A join takes away at most one group, and the last leaves at most one. So every smaller count
// comes later.
internal proof fn fewer_come_later(tree: Tree, made: Int, count: Int, least_size: Int) {
  require 0 <= made <= tree.joins.size, 1 <= count <= tree.group_count(made, least_size)
  decreases tree.joins.size - made

  claim any more in made..tree.joins.size + 1 { tree.group_count(more, least_size) == count }

  if made == tree.joins.size {
    count_firsts(tree, made)
  } else if tree.group_count(made, least_size) > count {
    count_after_join(tree, made, least_size)
    fewer_come_later(tree, made + 1, count, least_size)
  }
}

proof fn no_count_is_skipped(tree: Tree, counts: [Size], least_size: Int, count: Int) {
  require counts.size == tree.joins.size + 1, count >= min(1, tree.size)
  require every made, each in counts { each == tree.group_count(made, least_size) }

  claim counts.any(each => each == count) or every each in counts { each < count }

  if counts.find_where(each => each > count) is some(made) {
    if tree.size > 0 { fewer_come_later(tree, made, count, least_size) }
  }
}

// The numbers that aren't none go up from 0, one at a time, to just below `count`.
spec fn are_numbered(numbers: [Size?], count: Int) -> Bool {
  (every number in numbers {
    if number is some(known) { known < count }
  })
    and (every known in 0..count {
      any at in 0..numbers.size { numbers[at] == known }
    })
    and every j in 0..numbers.size {
      every i in 0..j {
        if numbers[i] is some(earlier) and numbers[j] is some(later) { earlier < later }
      }
    }
}

// Whether these are those groups, less any below the least size.
spec fn GroupsWithStrays.is_from(self, groups: Groups) -> Bool {
  @labels.size == groups.labels.size
    and (every item, own in groups.labels {
      (@labels[item] is none) == (groups.labels.count(label => label == own) < @least_size)
    })
    and every a in 0..@labels.size {
      every b in 0..@labels.size {
        @labels[a] is none or (@labels[a] == @labels[b]) == (groups.labels[a] == groups.labels[b])
      }
    }
}

proof fn lower_groups_start_earlier(groups: Groups, item: Size, group: Size) {
  require item < groups.labels.size, group < groups.labels[item]
  decreases item

  claim any before in 0..item { groups.labels[before] == group }

  previous = groups.labels[..item].find_where(label => label == groups.labels[item] - 1) else 0
  if group < groups.labels[previous] { lower_groups_start_earlier(groups, previous, group) }
}

proof fn renumbering_keeps_groups(
  groups: Groups,
  numbers: [Size?],
  count: Size,
  least_size: Int,
  labels: [Size?],
) {
  require numbers.size == groups.count, are_numbered(numbers, count)
  require every at, number in numbers {
    (number is none) == (groups.labels.count(label => label == at) < least_size)
  }

  require labels.size == groups.labels.size
  require every item, label in labels { label == numbers[groups.labels[item]] }

  claim every group in 0..count { labels.count(label => label == group) >= least_size }

  claim every item, label in labels {
    if label is some(group) {
      group == 0 or any before in 0..item { labels[before] == group - 1 }
    }
  } by {
    if label is some(own) and own > 0 {
      former = numbers.find_where(number => number == own - 1) else 0
      lower_groups_start_earlier(groups, item, former)
    }
  }
}

spec fn starts_group(labels: [Size?], item: Int) -> Bool {
  0 <= item < labels.size
    and labels[item] is not none
    and every before in 0..item { labels[before] != labels[item] }
}

// The items before `end` are in just the first groups, one for each of those items that starts one.
proof fn count_starts(cut: GroupsWithStrays, end: Size) {
  require end <= cut.labels.size

  spec started = range_list(0, end).count(item => starts_group(cut.labels, item))

  claim every item in 0..end {
    if cut.labels[item] is some(group) { group < started }
  }

  claim every group in 0..started {
    any item in 0..end { cut.labels[item] == group }
  }

  if end > 0 { count_starts(cut, end - 1) }
}

proof fn count_is_of_starts(cut: GroupsWithStrays) {
  spec started = range_list(0, cut.labels.size).count(item => starts_group(cut.labels, item))

  claim cut.count == started

  count_starts(cut, cut.labels.size)
}

proof fn keeps_large_groups(tree: Tree, groups: Groups, cut: GroupsWithStrays) {
  require tree.is_cut(groups), cut.is_from(groups)

  spec made = tree.size - groups.count

  claim tree.is_cut_after(made, cut)

  prove every item in 0..tree.size {
    (cut.labels[item] is none) == (tree.group_size(item, made) < cut.least_size)
  }

  prove every item in 0..tree.size { first_item(tree, tree.top(:leaf(item), made)) <= item } by {
    none_is_before_first(tree, item, made)
  }

  prove every item in 0..tree.size {
    starts_group(cut.labels, item) == leads_group(tree, item, made, cut.least_size)
  } by {
    top_is_standing(tree, item, made)
    first_item_has_top(tree, tree.top(:leaf(item), made), made)
    prove groups.labels[first_item(tree, tree.top(:leaf(item), made))] == groups.labels[item]
  }

  count_is_of_starts(cut)
}
