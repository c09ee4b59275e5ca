import mergetrees { Linkage, Tree }
import ./samples { Count, any_tree, on_line }

test "a flip swaps two branches, and a second one swaps them back" {
  var tree = on_line([10.0, 0.0, 11.0, 3.0, 30.0])
  tree.flip(2)
  expect tree.leaves() == [1, 3, 0, 2, 4]
  tree.flip(2)
  expect tree.leaves() == [0, 2, 1, 3, 4]
}

test "flips change no group" (seed: Int, size: Count, linkage: Linkage, picks: List<u8>) {
  original = any_tree(seed, size, linkage)
  var tree = copy original
  if size >= 2 {
    for pick in picks { tree.flip(Int(pick) % tree.joins.size) }
  }

  expect_same_groups(tree, original)
}

pub fn expect_same_groups(tree: Tree, original: Tree) {
  expect tree.leaves().sorted() == original.leaves().sorted()
  expect tree.cut_at_largest_gap().labels == original.cut_at_largest_gap().labels
  for at, join in original.joins {
    expect tree.joins[at].height == join.height and tree.joins[at].size == join.size
    expect tree.leaves_under(:join(at)).sorted() == original.leaves_under(:join(at)).sorted()
    expect tree.cut_into(at + 1).labels == original.cut_into(at + 1).labels
    expect tree.cut_at_height(join.height).labels == original.cut_at_height(join.height).labels
    for least_size in 2..=3 {
      cut = original.cut_at_height_with_strays(join.height, least_size)
      expect tree.cut_at_height_with_strays(join.height, least_size).labels == cut.labels
      if cut.count > 0 {
        expect tree.cut_into_with_strays(cut.count, least_size).labels
          == original.cut_into_with_strays(cut.count, least_size).labels
      }
    }
  }
}
