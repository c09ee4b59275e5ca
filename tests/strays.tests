import mergetrees { BadLeastSize, GroupsWithStrays, Linkage, Tree }
import ./cutting { plain_groups }
import ./samples { Count, LeastSize, any_tree, on_line, pairs_and_outlier, positions, values }

test "a cut by height sets the items of small groups aside" {
  cut = on_line(pairs_and_outlier).cut_at_height_with_strays(3.0, 2)
  expect cut.count == 2 and values(cut, pairs_and_outlier) == [[0.0, 2.0], [10.0, 13.0]]
  expect cut.labels == [none, 0, 0, 1, 1, none, none] and cut.strays() == [0, 5, 6]
}

test "every item may be a stray" {
  (height, least_size) = each((1.0, 2), (F64.infinity(), 8), (100.0, Int.max_value()))
  cut = on_line(pairs_and_outlier).cut_at_height_with_strays(height, least_size)
  expect cut.count == 0 and cut.members().is_empty() and cut.strays() == positions(7)
}

test "a least size below 1 is refused, and so is a height of NaN" {
  tree = on_line(pairs_and_outlier)
  least_size = each(0, -1, Int.min_value())
  expect tree.cut_at_height_with_strays(3.0, least_size) fails BadLeastSize { least_size }
  expect tree.cut_at_height_with_strays(F64.nan(), 2) fails :height_is_nan
}

test "a height keeps the groups there that are large enough" (
  seed: Int,
  size: Count,
  linkage: Linkage,
  least_size: LeastSize,
) {
  tree = any_tree(seed, size, linkage)
  for height in tree.joins.map(join => join.height) + [-1.0] {
    made = tree.joins.count(join => join.height <= height)
    cut = tree.cut_at_height_with_strays(height, least_size)
    expect_has_groups(cut, large_groups(tree, made, least_size), size)
    expect tree.cut_at_height_with_strays(height, 1).members()
      == tree.cut_at_height(height).members()
  }
}

fn large_groups(tree: Tree, made: Size, least_size: Int) -> List<List<Size>> {
  plain_groups(tree, made).filter(group => group.size >= least_size)
}

fn expect_has_groups(cut: GroupsWithStrays, groups: List<List<Size>>, size: Size) {
  expect cut.count == groups.size and cut.members() == groups
  expect cut.labels.size == size
  for item, label in cut.labels { expect label == groups.find_where(group => group.has(item)) }
  expect cut.strays() == positions(size).filter(item => not groups.any(group => group.has(item)))
}

expect "{BadLeastSize { least_size: 0 }}"
  == "the least group size is 0, but it has to be at least 1"
