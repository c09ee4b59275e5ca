import mergetrees { BadLeastSize, GroupsWithStrays, Linkage, TooManyGroups, Tree }
import ./samples {
  Count, LeastSize, any_tree, on_line, pairs_and_outlier, plain_groups, positions, values,
}

test "a cut by height sets the items of small groups aside" {
  cut = on_line(pairs_and_outlier).cut_at_height_with_strays(3.0, 2)
  expect cut.count == 2 and values(cut.members(), pairs_and_outlier) == [[0.0, 2.0], [10.0, 13.0]]
  expect cut.labels == [none, 0, 0, 1, 1, none, none] and cut.strays() == [0, 5, 6]
}

test "every item may be a stray" {
  (height, least_size) = each((1.0, 2), (F64.infinity(), 8), (100.0, Int.max_value()))
  cut = on_line(pairs_and_outlier).cut_at_height_with_strays(height, least_size)
  expect cut.count == 0 and cut.members().is_empty() and cut.strays() == positions(7)
}

test "a least size below 1 is refused, and so is a height of NaN" {
  tree = on_line(pairs_and_outlier)
  least_size = each(0, -1, Int.min_value())
  expect tree.cut_at_height_with_strays(3.0, least_size) fails BadLeastSize { least_size }
  expect tree.cut_at_height_with_strays(F64.nan(), 2) fails :height_is_nan
}

test "a height keeps the groups there that are large enough" (
  seed: Int,
  size: Count,
  linkage: Linkage,
  least_size: LeastSize,
) {
  tree = any_tree(seed, size, linkage)
  for height in tree.joins.map(join => join.height) + [-1.0] {
    made = tree.joins.count(join => join.height <= height)
    cut = tree.cut_at_height_with_strays(height, least_size)
    expect_has_groups(cut, large_groups(tree, made, least_size), size)
    expect tree.cut_at_height_with_strays(height, 1).members()
      == tree.cut_at_height(height).members()
  }
}

test "a cut by count only counts groups of the least size" {
  items = pairs_and_outlier
  tree = on_line(items)
  three = tree.cut_into_with_strays(3, 2)
  expect values(three.members(), items) == [[0.0, 2.0], [10.0, 13.0], [30.0, 34.0]]
    and three.strays() == [0]
  two = tree.cut_into_with_strays(2, 2)
  expect values(two.members(), items) == [[0.0, 2.0, 10.0, 13.0], [30.0, 34.0]]
    and two.strays() == [0]
  one = tree.cut_into_with_strays(1, 2)
  expect values(one.members(), items) == [items] and one.strays().is_empty()
}

test "of the cuts with one count of groups, the one with the most joins is taken" {
  items = [0.0, 1.0, 3.0, 7.0, 20.0, 22.0, 60.0, 63.0]
  cut = on_line(items).cut_into_with_strays(3, 2)
  expect values(cut.members(), items) == [[0.0, 1.0, 3.0, 7.0], [20.0, 22.0], [60.0, 63.0]]
  expect cut.strays().is_empty()
  lower = on_line(items).cut_at_height_with_strays(3.0, 2)
  expect lower.count == 3 and lower.strays() == [3]
}

test "a count that no cut has is refused, with the most that the size allows" {
  tree = on_line(pairs_and_outlier)
  count = each(4, 8, Int.max_value())
  expect tree.cut_into_with_strays(count, 2) fails TooManyGroups { count, most: 3 }
  expect tree.cut_into_with_strays(1, 8) fails TooManyGroups { count: 1, most: 0 }
  expect tree.cut_into_with_strays(8, 1) fails TooManyGroups { count: 8, most: 7 }
}

test "a count below 1 is refused, even where every item could be a stray" {
  tree = on_line(pairs_and_outlier)
  count = each(0, -1, Int.min_value())
  expect tree.cut_into_with_strays(count, each(1, 2, 8)) fails :count_out_of_range(count)
  expect tree.cut_into_with_strays(2, 0) fails BadLeastSize { least_size: 0 }
}

test "a bad least size is refused before a bad height or count" {
  tree = on_line([0.0, 2.0, 10.0])
  expect tree.cut_at_height_with_strays(F64.nan(), 0) fails BadLeastSize { least_size: 0 }
  expect tree.cut_into_with_strays(0, 0) fails BadLeastSize { least_size: 0 }
}

test "an empty tree has no groups and no strays" {
  least_size = each(1, 2)
  cut = on_line([]).cut_into_with_strays(0, least_size)
  expect cut.count == 0 and cut.strays().is_empty()
  expect on_line([]).cut_into_with_strays(1, least_size) fails TooManyGroups { count: 1, most: 0 }
}

test "each count gives the last cut that has it" (
  seed: Int,
  size: Count,
  linkage: Linkage,
  least_size: LeastSize,
) {
  tree = any_tree(seed, size, linkage)
  cuts = positions(size).map(made => large_groups(tree, made, least_size))
  most = cuts.map(groups => groups.size).max() else 0
  for count in 1..=most {
    expected = cuts.last_where(groups => groups.size == count) else panic("a count is missing")
    expect_has_groups(tree.cut_into_with_strays(count, least_size), expected, size)
  }

  count = most + 1
  expect tree.cut_into_with_strays(count, least_size) fails TooManyGroups { count, most }
}

test "a least size of 1 gives the plain groups" (seed: Int, size: Count, linkage: Linkage) {
  tree = any_tree(seed, size, linkage)
  for count in 1..=size {
    expect tree.cut_into_with_strays(count, 1).members() == tree.cut_into(count).members()
  }
}

test "each group of a finer cut lies inside one of a coarser cut" (
  seed: Int,
  size: Count,
  linkage: Linkage,
  least_size: LeastSize,
) {
  tree = any_tree(seed, size, linkage)
  by_height = tree.joins.map(join => tree.cut_at_height_with_strays(join.height, least_size))
  for at in 1..by_height.size { expect lies_inside(by_height[at - 1], by_height[at]) }
  for count in 2..=size {
    fine = tree.cut_into_with_strays(count, least_size) catch TooManyGroups(_) { break }
    expect lies_inside(fine, tree.cut_into_with_strays(count - 1, least_size))
  }
}

fn lies_inside(fine: GroupsWithStrays, coarse: GroupsWithStrays) -> Bool {
  fine.members().all(group => coarse.members().any(outer => group.all(item => outer.has(item))))
}

fn large_groups(tree: Tree, made: Size, least_size: Int) -> List<List<Size>> {
  plain_groups(tree, made).filter(group => group.size >= least_size)
}

fn expect_has_groups(cut: GroupsWithStrays, groups: List<List<Size>>, size: Size) {
  expect cut.count == groups.size and cut.members() == groups
  expect cut.labels.size == size
  for item, label in cut.labels { expect label == groups.find_where(group => group.has(item)) }
  expect cut.strays() == positions(size).filter(item => not groups.any(group => group.has(item)))
}
