# mergetrees

A Stet package for seeing how items group at every scale. Give it any items and a distance
function, and it joins the closest groups until there's one tree. You can cut that tree into flat
groups, and flip its branches so that neighboring leaves are as alike as possible.

Add it to your program with `stet add PATH/TO/THIS/FOLDER analysis/mergetrees`.

```stet
import analysis/mergetrees

fn apart(a: F64, b: F64) -> F64 { (a - b).abs() }

fn main() {
  prices = [10.0, 52.0, 11.0, 50.0, 100.0, 13.0]
  var tree = mergetrees.build(prices, :average, apart)

  for group in tree.cut_at_largest_gap().members() {
    Console.print("{group.map(at => prices[at])}")  // [10, 11, 13], then [52, 50], then [100]
  }

  Console.print("{tree.cut_into(2).labels}")  // [0, 0, 0, 0, 1, 0]
  Console.print("{tree.cut_at_height(2.0).count}")  // 4

  tree.order_leaves(prices, apart)
  Console.print("{tree.leaves().map(at => prices[at])}")  // [10, 11, 13, 50, 52, 100]
}
```

A tree doesn't keep your items, and refers to each by its position in your list. demo/main.stet
groups some cities and draws their tree. Run it with `stet run demo/main.stet`.

## Building a tree
`build(items, linkage, distance)` calls `distance` once for each pair, with the earlier item first.
If your function fails, so does `build`, with your failure.

| Linkage | The distance between two groups |
|-|-|
| `:complete` | That of their two farthest items. |
| `:average` | The mean over all pairs with one item in each. |
| `:ward` | The square root of twice what joining them adds to the sum of squared distances from each item to its group's center. Give it Euclidean distances, and don't square them. |

## Using it
| Call | What it gives |
|-|-|
| `cut_at_height(height)` | The groups that the joins at or below that height make. |
| `cut_into(count)` | Exactly that many groups, even where joins tie. |
| `cut_at_largest_gap()` | The groups in the widest gap between successive joins, or one group if there's no gap. |
| `largest_gap()` | The heights on each side of that gap and its number of groups, or none. |
| `order_leaves(items, distance)` | Flips branches to make the sum of distances between neighbors as small as it can be. Pass the items that you built the tree from. |
| `flip(at)` | Swaps the branches of `joins[at]`. |
| `leaves()`, `leaves_under(node)` | Positions of items, from left to right. |
| `joins` | Each join's `left`, `right`, `height` and `size`, from the lowest to the highest. |
| `size`, `root()`, `height(node)`, `leaf_count(node)`, `has(node)` | What you need to walk or draw the tree. A node is `:leaf(item)` or `:join(at)`. |

A cut returns `Groups`, which has a `count`, the `labels` that give each item's group, and
`members()`, which lists each group's items. Groups are numbered from 0, in the order of their first
items.

Every order steps once between each join's branches, so it pays at least the smallest distance
between them. `order_leaves` ranks orders by their *excess*, which is the rest of their sum. So an
item or a group that's very far from all the others doesn't drown out the differences among them.

**Keep stand-in distances modest.** If some pairs have no real distance, give them one such as 1e9,
and not 1e20 or the largest F64. With n items, ordering can miss a saving of up to about n × 2e-16
of the excess. So if huge stand-ins are scattered among ordinary distances, and every order has to
take one, they hide the ordinary ones. With item 0 at 89, 60 and 21 from three others that are 1e20
apart, average linkage's order uses the 89 where the 60 would do. Near 1e308, stand-ins can also
make ordering or Ward linkage fail with `Overflow`.

| Failure | When |
|-|-|
| `BadDistance` | A distance is negative, infinite or NaN. It names the pair. |
| `Overflow` | A Ward distance, or the excess of every order, is too large for an F64. |
| `BadCut` | The height is NaN, or the count isn't from 1 to the number of items. An empty tree takes a count of 0. |

Passing a node or a join that the tree doesn't have, or the wrong number of items, panics.

## Time and memory
Building takes O(n²) time, and ordering up to O(n³). A cut takes O(n), which was about a millisecond
at these sizes. The times are for points in a plane, on one core.

| Items | `build`, in 4n² bytes | `order_leaves`, in up to 14n² bytes |
|-:|-:|-:|
| 5,000 | 0.4 s, 100 MB | 5 s, 350 MB |
| 10,000 | 2 s, 400 MB | 43 s, 1.4 GB |
| 40,000 | 42 s, 6.4 GB | |

## What's proved
These hold for every call that returns, whatever the distances are, and with floats' real rounding.
- Every item is exactly one leaf, and `leaves()` lists each left branch before its right one.
- No join is lower than the joins beneath it.
- A finer cut only splits the groups of a coarser one, however each was made.
- Flipping branches or ordering the leaves never changes a height, or which items are together in a
  branch or a cut. If ordering fails, the tree is as it was.
- A cut by count has that many groups, a cut by height makes just the joins at or below it, and no
  gap is wider than the one that's cut. That's by the heights in `joins` and their differences as
  F64s, so rounding can decide a tie. A cut is refused only for the reasons above.
- No group is empty, and groups are numbered in the order of their first items.
- `build` refuses any distance that's negative, infinite or NaN. If there's none, and your function
  doesn't fail, it can only fail with `Overflow`, and not at all by complete linkage.
- Each join is of the two closest groups, and its height is their distance. A distance between
  groups here means the one that Lance and Williams's formula gives, join by join, from your own
  distances and the groups' true sizes. The proofs tie that to each linkage this far:

| Linkage | What's proved of a join's height, for up to a billion items |
|-|-|
| `:complete` | It's exactly the distance between its branches' two farthest items. So a cut never groups two items that are farther apart than its height. |
| `:average` | It's the mean distance between its branches' items. With n items in the join, it's off by at most n × 1e-13 times the largest of those distances, if that's from 1e-11 to 1e11. |
| `:ward` | Each single use of the formula gives the textbook's answer. Its square is off by at most 1e-13 times that of the largest distance that went in, if that's from 1e-12 to 1e12. |

Of `order_leaves`, these are proved too.
- It finds an order whose excess no flips beat, by your distances. The excess is added up in F64,
  branch by branch. Two things are checked on every call instead: that each cost that the search
  uses belongs to a real order, and that none is negative. It would panic otherwise.
- It takes that order if a comparison with the present one says that it's shorter, and otherwise
  changes nothing. That the comparison is exact is only tested.
- It refuses the distances that `build` does. If there's none, and your function doesn't fail, it
  fails just when every order's excess overflows.

`build` and `order_leaves` are generic, so their own few lines are proved for the item types and
distance functions that this project passes. One of those looks its answers up in any table, and may
fail. None has side effects. The code beneath them, which only sees numbers, is proved for any.

## What's only tested
- That Ward's formula adds up to its definition by centers, and that average and Ward heights are
  right outside those ranges. For each linkage, the tests work every join out again from the items,
  in trees of up to 3,000. Smaller ones have ties, and distances that come from no geometry.
- That average linkage never overflows, and when Ward linkage does.
- That the order's exact sum is the smallest, but for the rounding of its excess. The tests try
  every order of trees with up to 9 leaves, and use a slower search on trees with up to 90.
- That the comparison of two orders is exact, so that leaves only move if their true sum gets
  smaller, and that ordering again changes nothing.
- That a failure names the right pair, or is the one that your function gave.
- The rules in NOTES.md about which branch is on the left, that `members()` lists items in
  ascending order, and that `distance` is called just once for each pair.
- That valid calls don't panic. Indexes and sums that aren't proved are checked as the code runs.
