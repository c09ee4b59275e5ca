import mergetrees { Linkage, Tree }
import ./samples {
  Count, any_tree, expect_same_groups, flipped_at_random, interleaved_pairs, on_line,
}

test "a flip swaps two branches, and a second one swaps them back" {
  var tree = on_line(interleaved_pairs)
  tree.flip(2)
  expect tree.leaves() == [1, 3, 0, 2, 4]
  tree.flip(2)
  expect tree.leaves() == [0, 2, 1, 3, 4]
}

test "flips change no group" (seed: Int, size: Count, linkage: Linkage, flip_seed: Int) {
  original = any_tree(seed, size, linkage)
  expect_same_groups(flipped_at_random(original, flip_seed), original)
}
