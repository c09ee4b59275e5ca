# mergetrees

A Stet package for seeing how items group at every scale. Give it any items and a distance
function, and it joins the closest groups until there's one tree. You can cut that tree into flat
groups, set wild items aside or find them a group, ask how many groups there seem to be, and flip
its branches so that neighboring leaves are as alike as possible.

Add it to your program with `stet add PATH/TO/THIS/FOLDER analysis/mergetrees`.

```stet
import analysis/mergetrees

fn apart(a: F64, b: F64) -> F64 { (a - b).abs() }

fn main() {
  prices = [10.0, 52.0, 11.0, 50.0, 100.0, 13.0]
  var tree = mergetrees.build(prices, :average, apart)

  for group in tree.cut_at_largest_gap().members() {
    Console.print("{group.map(at => prices[at])}")  // [10, 11, 13], then [52, 50], then [100]
  }

  Console.print("{tree.cut_into(2).labels}")  // [0, 0, 0, 0, 1, 0]
  Console.print("{tree.cut_at_height(2.0).count}")  // 4

  tree.order_leaves(prices, apart)
  Console.print("{tree.leaves().map(at => prices[at])}")  // [10, 11, 13, 50, 52, 100]
}
```

A tree doesn't keep your items, and refers to each by its position in your list. demo/main.stet
groups some cities and draws their tree. Run it with `stet run demo/main.stet`.

## Building a tree
`build(items, linkage, distance)` calls `distance` once for each pair, with the earlier item first.
If your function fails, so does `build`, with your failure.

| Linkage | The distance between two groups |
|-|-|
| `:complete` | That of their two farthest items. |
| `:average` | The mean over all pairs with one item in each. |
| `:ward` | The square root of twice what joining them adds to the sum of squared distances from each item to its group's center. Give it Euclidean distances, and don't square them. |

**Where distances tie, shuffling the rows can change the tree,** and so its groups and suggestions.
That's usual with ratings or other small whole numbers. Cut into two groups, 0, 1, 2 puts the 1 with
the 0, but 2, 1, 0 puts it with the 2. Rows in the same order always give the same tree, so sort
yours first if their order can vary.

**Round a cosine distance up to 0,** as in `max(1.0 - cosine(a, b), 0.0)`. Any negative distance is
refused, with no tolerance, and for (1, 1, 1) and itself, 1 minus the cosine rounds to −2.2e-16. It
can also round to just above 0, as it does for (1, 1, 0), and then the row only nearly repeats. To
keep that from ruining the largest gap, return 0 for equal rows.

## Using it
| Call | What it gives |
|-|-|
| `cut_at_height(height)` | The groups that the joins at or below that height make. |
| `cut_into(count)` | Exactly that many groups, even where joins tie. |
| `cut_at_largest_gap()` | The groups in the widest gap between successive joins, or one group if there's no gap. The step up from a join at height 0 is a last resort, as below. |
| `largest_gap()` | The heights on each side of that gap and its number of groups, or none. |
| `order_leaves(items, distance)` | Flips branches to make the sum of distances between neighbors as small as it can be. Pass the items that you built the tree from. |
| `flip(at)` | Swaps the branches of `joins[at]`. |
| `leaves()`, `leaves_under(node)` | Positions of items, from left to right. |
| `joins` | Each join's `left`, `right`, `height` and `size`, from the lowest to the highest. |
| `size`, `root()`, `height(node)`, `leaf_count(node)`, `has(node)` | What you need to walk or draw the tree. A node is `:leaf(item)` or `:join(at)`. |

These cuts return `Groups`, which has a `count`, the `labels` that give each item's group, and
`members()`, which lists each group's items. Groups are numbered from 0, in the order of their first
items.

**Repeated rows** join at height 0. By every linkage, the step up from there only counts as a gap if
there's no other gap of any width. So (0, 0), (0, 10), (15, 0) and (15, 10) are two pairs even if
you list a point twice. Items 3, 3, 8, 8 have no other gap, and are two groups. To get just the
copies together, call `cut_at_height(0.0)`.

**Rows that only nearly repeat can ruin the largest gap,** since nothing tells them from a real
tight group. Add (0, 1) to those four points, and complete linkage's largest gap is from 1 to 10,
which gives four groups. `suggest_cuts` copes with such rows, and here it puts two groups first.

Every order steps once between each join's branches, so it pays at least the smallest distance
between them. `order_leaves` ranks orders by their *excess*, which is the rest of their sum. So an
item or a group that's very far from all the others doesn't drown out the differences among them.

**Keep stand-in distances modest.** If some pairs have no real distance, give them one such as 1e9,
and not 1e20 or the largest F64. With n items, ordering can miss a saving of up to about n × 2e-16
of the excess. So if huge stand-ins are scattered among ordinary distances, and every order has to
take one, they hide the ordinary ones. With item 0 at 89, 60 and 21 from three others that are 1e20
apart, average linkage's order uses the 89 where the 60 would do. Near 1e308, stand-ins can also
make ordering or Ward linkage fail with `Overflow`.

## Strays, scores and suggestions
Wild items tend to take groups of their own. If you give a cut a least group size, the items in
smaller groups become *strays*, which are in no group.

```stet
prices = [100.0, 0.0, 2.0, 10.0, 13.0, 30.0, 34.0]
tree = mergetrees.build(prices, :complete, apart)

suggestions = tree.suggest_cuts(prices, least_size: 2, greatest_count: 10, distance: apart)
for each in suggestions {
  Console.print("{each.count}: {each.score.to_fixed(2)}")  // 3: 0.66, then 2: 0.63
}

if suggestions.first() is some(best) {
  cut = best.cut()
  Console.print("{cut.members()} {cut.strays()}")  // [[1, 2], [3, 4], [5, 6]] [0]
  Console.print("{cut.score(prices, apart).nearest_groups}")  // [2, 1, 1, 0, 0, 1, 1]
}
```

| Call | What it gives |
|-|-|
| `cut_at_height_with_strays(height, least_size)` | The groups of `cut_at_height` that are large enough. There may be none. |
| `cut_into_with_strays(count, least_size)` | Exactly that many groups that are large enough. Of the cuts that have that many, it's the one that makes the most joins. |
| `score(items, distance)`, on any cut | `Scores`, with the cut's score as `overall`, each item's in `of_items`, and each item's nearest other group in `nearest_groups`. |
| `suggest_cuts(items, least_size, greatest_count, distance)` | A `Suggestion` for each count from 2 to the greatest that the tree can give, with its `count`, `score` and `cut()`. The best comes first, and of equal scores, the one with fewer groups. The list may be empty. |

These cuts return `GroupsWithStrays`. It's like `Groups`, but a stray's label is `none`, and
`strays()` lists them in ascending order.

A score is a *silhouette*, from −1 to 1, and higher is better. For an item, let *a* be its mean
distance to the rest of its group, and *b* the smallest of its mean distances to each other group.
It scores (b − a) / max(a, b), or 0 if both are 0, if it's alone in its group, or if it's a stray.
Its nearest group is the one that gives *b*, or the lowest of those whose computed means tie. A
stray has a nearest group too, but is in nobody's means. The cut's score is the mean over all items,
so setting items aside earns nothing.

Scoring and suggesting take the items that you built the tree from. They call `distance` once for
each pair, with the earlier item first, and fail if it does. Flips change none of their answers.

## Giving every stray a group
If nobody can be left out, `cut_into_placing_strays(count, least_size, items, distance)` starts from
the groups of `cut_into_with_strays`, and adds each stray to one. It returns `Groups`, numbered by
their first items, placed ones included.

```stet
prices = [50.0, 0.0, 2.0, 10.0, 14.0]
tree = mergetrees.build(prices, :complete, apart)

cut = tree.cut_into_placing_strays(2, least_size: 2, items: prices, distance: apart)
Console.print("{cut.members()}")  // [[0, 3, 4], [1, 2]]
```

A stray joins its nearest group, by its mean distance to the members that weren't strays. Where the
computed means tie, it takes the group that had the lowest number. But with one least size, more
groups only ever split the groups of fewer, and that makes two exceptions.
- **A stray only chooses among the groups inside the one that it has with a count of one less.** Of
  0, 2, 10, 13, 36, 60 and 64, with a least size of 2, count 2 has {36, 60, 64}. So count 3 keeps 36
  there, though {10, 13} is nearer, and is what `nearest_groups` names.
- **A count is refused if some of its strays are a whole group with a lower count.** Of 0, 1, 10,
  11, 30, 31, 200 and 300, count 2 has {200, 300}, so count 3 fails with `StraysFormGroup`.

These cuts needn't nest with the plain ones, which may give a stray a group of its own.

`distance` is called at most once for each pair that has a stray, and for no others, with the
earlier item first. The cut fails if it does. Flips don't change the answer.

### If placing is refused
`StraysFormGroup` is common on skewed data, such as customers' spending, and a larger least size can
make it worse. On two sets of 10,000 such amounts, cut into 20 groups by each linkage, it refused 4
of the 6 cuts with a least size of 5, and all 6 with 50. A count from `suggest_cuts` may be refused
too, even the first.

This works for any count that's refused that way. Set the strays aside, score that cut, and give
each stray its nearest group.

```stet
amounts = [0.0, 1.0, 10.0, 11.0, 30.0, 31.0, 200.0, 300.0]
tree = mergetrees.build(amounts, :complete, apart)

cut = tree.cut_into_with_strays(3, least_size: 2)
nearest = cut.score(amounts, apart).nearest_groups
labels = List.filled_by(amounts.size, at => cut.labels[at] else nearest[at])
Console.print("{labels}")  // [0, 0, 1, 1, 2, 2, 2, 2]
```

The groups keep the numbers that they have in `cut`. **Labels made this way needn't nest,** with
each other or with any cut. Here 200 and 300 join {30, 31}, but count 2 parts them from it, and puts
30 and 31 with the rest.

## Failures
| Failure | When |
|-|-|
| `BadDistance` | A distance is negative, infinite or NaN. It names the pair. |
| `Overflow` | A Ward distance, or the excess of every order, is too large for an F64. |
| `BadCut` | The height is NaN, or the count isn't from 1 to the number of items. An empty tree takes a count of 0. |
| `TooManyGroups` | With a least size, the count is more than any cut has, or than there are items. It gives the `most` that this size allows. |
| `StraysFormGroup` | The strays can't be placed, since some are a whole group with a lower count. It gives the `most` groups whose strays can be, with this size. |
| `BadLeastSize` | The least size is below 1. |
| `TooFewGroups` | The cut to be scored has fewer than two groups. |

Passing a node or a join that the tree doesn't have, or the wrong number of items, panics.

## Time and memory
Building takes O(n²) time, and ordering up to O(n³). A cut takes O(n), which was about a millisecond
at these sizes. The times are for points in a plane, on one core.

| Items | `build`, in 4n² bytes | `order_leaves`, in up to 14n² bytes |
|-:|-:|-:|
| 5,000 | 0.4 s, 100 MB | 5 s, 350 MB |
| 10,000 | 2 s, 400 MB | 43 s, 1.4 GB |
| 40,000 | 42 s, 6.4 GB | |

Scoring takes O(n²) time and O(n) memory. For 10,000 points, that's under a second, however many
groups there are. Suggesting up to 20 groups for them takes 0.7 s and 11 MB, and suggesting every
count takes 7 s and 22 MB.

At worst, suggesting k counts takes O(n²k) time and O(nk) memory. That only matters if k is in the
thousands and the tree is a long chain of small groups. With 5,000 pairs that join one by one, every
count took 90 s and 890 MB, which is more than building.

Placing takes O(n) time for each stray, and O(n) memory. Cutting 10,000 points into 20 groups took
0.06 s with 100 strays, and under 2 s with 9,960, in a few MB.

## What's proved
These hold for every call that returns, whatever the distances are, and with floats' real rounding.
They take it that your distance function gives the same answer whenever it's asked about a pair.

Of trees and their plain cuts, which have no least size:
- Every item is exactly one leaf, and `leaves()` lists each left branch before its right one.
- No join is lower than the joins beneath it.
- A finer cut only splits the groups of a coarser one, whether each is by height, count or gap.
- Flipping branches or ordering the leaves never changes a height, or which items are together in a
  branch or a plain cut. If ordering fails, the tree is as it was.
- A cut by count has that many groups, and a cut by height makes just the joins at or below it.
- The largest gap starts at height 0 only if there's no other gap. Otherwise, no gap that starts
  above 0 is wider, and no higher one is as wide. Heights and gaps are F64s, so rounding can decide
  a tie.
- The cut at the largest gap is the cut at that gap's lower height, or has all the items in one
  group if there's no gap. If the joins have two or more different heights above 0, it has fewer
  groups than the cut at 0.
- A cut is refused just if its height is NaN or its count is out of range.
- No group is empty, and groups are numbered in the order of their first items.
- `build` refuses any distance that's negative, infinite or NaN. If there's none, and your function
  doesn't fail, it can only fail with `Overflow`, and not at all by complete linkage.
- Each join is of the two closest groups, and its height is their distance, as this package works it
  out from your distances (by Lance and Williams's formula). The table says how far that's proved to
  match each linkage's definition.

| Linkage | What's proved of a join's height, for up to a billion items |
|-|-|
| `:complete` | It's exactly the distance between its branches' two farthest items. So a cut never groups two items that are farther apart than its height. |
| `:average` | It's the mean distance between its branches' items. With n items in the join, it's off by at most n × 1e-13 times the largest of those distances, if that's from 1e-11 to 1e11. |
| `:ward` | Each single use of the formula gives the textbook's answer. Its square is off by at most 1e-13 times that of the largest distance that went in, if that's from 1e-12 to 1e12. |

Of `order_leaves`:
- It finds an order whose excess, added up in F64, no flips can beat. Part of this is checked on
  every call instead: the search would panic on a cost that's negative or belongs to no real order.
- It either takes that order or changes nothing. That it takes it just when it's shorter than the
  present one is only tested.
- It refuses the distances that `build` does. If there's none, and your function doesn't fail, it
  fails just when every order's excess overflows.

Of cuts that set strays aside:
- Every item is in exactly one group or is a stray, and no group is below the least size. An item is
  a stray just if its group is too small. Groups are numbered by their first items, without holes.
- A cut by height makes just the joins at or below it. A cut by count has that many groups, and no
  cut with more joins does.
- A cut is refused just for the reasons under Failures, and the `most` in `TooManyGroups` is right.
- With one least size, each group of a finer cut lies inside one group of a coarser cut. A cut is
  finer if it makes fewer joins, as it does for a lower height or a greater count.
- A least size of 1 gives the plain cut's groups.
- Flips change neither the groups nor the strays.

Of scores and suggestions:
- Every score is a number from −1 to 1. That it's the right number is only tested.
- Each count from 2 to `greatest_count` is suggested once if the tree can give it, and no other is.
- Suggestions are in order of their `score`, and then of fewer groups. A score is rounded, so of two
  equally good cuts, either may come first.

Of cuts that place their strays:
- Every item is in exactly one of as many groups as were asked for, and none is below the least size.
- Items that weren't strays are together just if they were together before.
- With one least size and the same distances, a greater count only splits the groups of a lower one.
- It refuses whatever `cut_into_with_strays` does. Otherwise, if no distance is bad and your function
  doesn't fail, it can only fail with `StraysFormGroup`.
- The rest is only tested: which group a stray joins, that flips don't change it, and that
  `StraysFormGroup` is only given where it has to be, with the right `most`.

Calls that take a distance function are proved for the item types and functions that this project
passes them, and not for yours. But one of those functions can give any number for any pair, or
fail, so it covers whatever yours could answer. A function with side effects isn't covered.

## What's only tested
- That Ward's formula adds up to its definition by centers, and that average and Ward heights are
  right outside those ranges. For each linkage, the tests work every join out again from the items,
  in trees of up to 3,000. Smaller ones have ties, and distances that come from no geometry.
- That rows in the same order give the same tree.
- That average linkage never overflows, and when Ward linkage does.
- That the order's exact sum is the smallest, but for the rounding of its excess. The tests try
  every order of trees with up to 9 leaves, and use a slower search on trees with up to 90.
- That the comparison of two orders is exact, so that leaves only move if their true sum gets
  smaller, and that ordering again changes nothing.
- That scores and nearest groups follow their definitions, that a suggestion has the score of its
  `cut()` but for rounding, and that flips change neither. The tests work them out plainly for up to
  60 items, try distances from the smallest F64 to the largest, and compare suggesting with scoring
  for 10,000.
- That a placed stray joins the nearest group that it may, that a count is refused just where its
  strays can't be placed, and that flips change neither. The tests work these out plainly for up to
  40 items.
- That the way shown for a refused placing gives every stray a nearest group, and keeps the count.
- That placing refuses a bad distance, and gives the same failures as `cut_into_with_strays`.
- That scoring and suggesting refuse just the distances that `build` does.
- That a refused cut gives the right kind of failure, and that a failure names the right pair, or is
  the one that your function gave.
- The rules in NOTES.md about which branch is on the left, that `members()` lists items in
  ascending order, and that `distance` is called just once for each pair.
- That valid calls don't panic. Indexes and sums that aren't proved are checked as the code runs.
