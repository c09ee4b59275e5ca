import mergetrees { Linkage, Tree }
import ./samples { Count, any_tree, expect_same_groups, interleaved_pairs, on_line }

test "a flip swaps two branches, and a second one swaps them back" {
  var tree = on_line(interleaved_pairs)
  tree.flip(2)
  expect tree.leaves() == [1, 3, 0, 2, 4]
  tree.flip(2)
  expect tree.leaves() == [0, 2, 1, 3, 4]
}

test "flips change no group" (seed: Int, size: Count, linkage: Linkage, picks: List<u8>) {
  original = any_tree(seed, size, linkage)
  var tree = copy original
  if size >= 2 {
    for pick in picks { tree.flip(Int(pick) % tree.joins.size) }
  }

  expect_same_groups(tree, original)
}
