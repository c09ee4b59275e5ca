import mergetrees { Groups, Linkage, Tree }
import ./samples { Count, any_tree, apart, interleaved_pairs, on_line, plain_groups, positions }

fn sample() -> Tree { on_line(interleaved_pairs) }

test "one tree can be cut by gap, count and height, and then ordered" {
  prices = [10.0, 52.0, 11.0, 50.0, 100.0, 13.0]
  var tree = on_line(prices, :average)
  expect tree.cut_at_largest_gap().members() == [[0, 2, 5], [1, 3], [4]]
  expect tree.cut_into(2).labels == [0, 0, 0, 0, 1, 0]
  expect tree.cut_at_height(2.0).labels == [0, 1, 0, 1, 2, 3]
  tree.order_leaves(prices, apart)
  expect tree.leaves().map(item => prices[item]) == [10.0, 11.0, 13.0, 50.0, 52.0, 100.0]
}

test "a cut by count numbers its groups by their first items" {
  groups = sample().cut_into(3)
  expect groups.count == 3 and groups.labels == [0, 1, 0, 1, 2]
  expect groups.members() == [[0, 2], [1, 3], [4]]
}

test "a join at exactly the cut's height is made" {
  expect sample().cut_at_height(3.0).labels == [0, 1, 0, 1, 2]
  expect sample().cut_at_height(2.999).labels == [0, 1, 0, 2, 3]
}

test "a cut by height has no tolerance for a join's last digit" {
  tree = on_line([10.0, 19.0, 13.0, 0.0, 8.0, 5.0, 6.0], :average)
  last = tree.height(:join(5))
  expect last == 12.000000000000002
  expect tree.cut_at_height(12.0).labels == [0, 1, 0, 0, 0, 0, 0]
  expect tree.cut_at_height(last).count == 1
}

test "a height beyond the tree gives one group, or one for each item" {
  expect sample().cut_at_height(each(30.0, F64.infinity())).count == 1
  expect sample().cut_at_height(each(0.0, -1.0, -F64.infinity())).count == 5
}

test "a cut that can't be made is refused" {
  expect sample().cut_at_height(F64.nan()) fails :height_is_nan
  count = each(Int.min_value(), -1, 0, 6, Int.max_value())
  expect sample().cut_into(count) fails :count_out_of_range(count)
}

test "an empty tree has no groups" {
  expect on_line([]).cut_into(0).members().is_empty()
  expect on_line([]).cut_at_height(1.0).count == 0
  expect on_line([]).cut_into(1) fails :count_out_of_range(1)
}

test "every count gives that many groups, even among ties" (
  seed: Int,
  size: Count,
  linkage: Linkage,
) {
  tree = any_tree(seed, size, linkage)
  for count in 1..=size {
    groups = tree.cut_into(count)
    expect groups.count == count and groups.members().size == count
    expect groups.members() == plain_groups(tree, size - count)
  }
}

test "a height gives the groups as they are there" (seed: Int, size: Count, linkage: Linkage) {
  tree = any_tree(seed, size, linkage)
  for join in tree.joins {
    for height in [join.height.nextafter(-1.0), join.height] {
      made = tree.joins.count(other => other.height <= height)
      expect tree.cut_at_height(height).members() == plain_groups(tree, made)
    }
  }
}

test "a finer cut only splits a coarser one's groups" (seed: Int, size: Count, linkage: Linkage) {
  tree = any_tree(seed, size, linkage)
  cuts = positions(size).map(at => tree.cut_into(at + 1))
    + tree.joins.map(join => tree.cut_at_height(join.height))
  for coarse in cuts {
    expect cuts.all(fine => fine.count < coarse.count or only_splits(fine, coarse))
  }
}

fn only_splits(fine: Groups, coarse: Groups) -> Bool {
  fine.members().all(group => group.all(item => coarse.labels[item] == coarse.labels[group[0]]))
}
