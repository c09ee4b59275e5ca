# mergetrees

This Stet package shows how items group at every scale, for when you don't know how many groups to
expect. You give it any items and a distance function, and it joins the closest groups until there's
one tree. You can then cut that tree into flat groups, and order its leaves so that neighbors are as
alike as possible.

## Build a tree, cut it and order its leaves
Create a program, and add this package to it.

```sh
stet new prices tool empty
cd prices
stet add PATH/TO/THIS/FOLDER analysis/mergetrees
```

Put this in src/main.stet, and run it with `stet run`. Each example on this page is a whole program
that runs the same way, and is followed by what it prints.

```stet
import analysis/mergetrees

fn apart(a: F64, b: F64) -> F64 { (a - b).abs() }

fn main() {
  prices = [10.0, 52.0, 11.0, 50.0, 100.0, 13.0]
  var tree = mergetrees.build(prices, :average, apart)

  for group in tree.cut_at_largest_gap().members() {
    Console.print("Group: {group.map(at => prices[at])}")
  }

  Console.print("Into 2: {tree.cut_into(2).labels}")
  Console.print("At height 2: {tree.cut_at_height(2.0).labels}")

  tree.order_leaves(prices, apart)
  Console.print("Leaves: {tree.leaves().map(at => prices[at])}")
}
```

```text
Group: [10, 11, 13]
Group: [52, 50]
Group: [100]
Into 2: [0, 0, 0, 0, 1, 0]
At height 2: [0, 1, 0, 1, 2, 3]
Leaves: [10, 11, 13, 50, 52, 100]
```

**Build the tree** with `build(items, linkage, distance)`. Each join's *height* is the distance
between the two groups that it joins, and the linkage says how that's measured.

| Linkage | The distance between two groups |
|-|-|
| `:complete` | That of their two farthest items. |
| `:average` | The mean over all pairs with one item in each. |
| `:ward` | The square root of twice what joining them adds to the sum of squared distances from each item to its group's center. |

A tree refers to each item by its position in your list, so pass the same list to any later call
that takes items. Building, ordering, scoring and suggesting each call `distance` once for each
pair, with the earlier item first. If your function fails, any call passes its failure on.

**Choose a cut** in one of three ways. These are the *plain* cuts.

| Call | What it gives |
|-|-|
| `cut_at_largest_gap()` | The groups in the widest gap between the heights of successive joins, or one group if there's no gap. `largest_gap()` gives that gap's heights and number of groups, or none. |
| `cut_into(count)` | Exactly that many groups, even where joins tie. |
| `cut_at_height(height)` | The groups that the joins at or below that height make. |

Each returns `Groups`, which has a `count`, the `labels` that give each item's group, and
`members()`, which lists each group's items in ascending order. Groups are numbered from 0, in the
order of their first items.

**Order the leaves** with `order_leaves(items, distance)`, which flips branches to make the sum of
distances between neighbors as small as it can be. `leaves()` lists the items from left to right,
and `flip(at)` swaps the branches of one join by hand.

To walk or draw the tree, start at `root()`. A node is `:leaf(item)` or `:join(at)`, and `joins[at]`
has a `left`, `right`, `height` and `size`. Joins run from the lowest to the highest. A tree also
has `size`, `has(node)`, `height(node)`, `leaf_count(node)` and `leaves_under(node)`. To see a tree
of cities drawn, run `stet run demo/main.stet` in this folder.

## Set wild items aside, and compare cuts
Wild items tend to take groups of their own. If you give a cut a least group size, the items in
smaller groups become *strays*, which are in no group. If nobody can be left out, you can *place*
each stray in a group.

```stet
import analysis/mergetrees

fn apart(a: F64, b: F64) -> F64 { (a - b).abs() }

fn main() {
  prices = [100.0, 0.0, 2.0, 10.0, 13.0, 30.0, 34.0]
  tree = mergetrees.build(prices, :complete, apart)

  for each in tree.suggest_cuts(prices, least_size: 2, greatest_count: 10, distance: apart) {
    cut = each.cut()
    Console.print("{cut.members()} with strays {cut.strays()} scores {each.score.to_fixed(2)}")
  }

  placed = tree.cut_into_placing_strays(3, least_size: 2, items: prices, distance: apart)
  Console.print("Placed: {placed.members()}")
}
```

```text
[[1, 2], [3, 4], [5, 6]] with strays [0] scores 0.66
[[1, 2, 3, 4], [5, 6]] with strays [0] scores 0.63
Placed: [[0, 5, 6], [1, 2], [3, 4]]
```

| Call | What it gives |
|-|-|
| `cut_at_height_with_strays(height, least_size)` | The groups of `cut_at_height` that are large enough. There may be none. |
| `cut_into_with_strays(count, least_size)` | Exactly that many groups that are large enough, from the cut with the most joins that has them. |
| `cut_into_placing_strays(count, least_size, items, distance)` | Those groups with each stray added to one, as `Groups`. It only measures pairs that have a stray, each at most once and with the earlier item first. |
| `score(items, distance)`, on any cut | `Scores`, with the cut's score as `overall`, each item's in `of_items`, and each item's nearest other group in `nearest_groups`. |
| `suggest_cuts(items, least_size, greatest_count, distance)` | A `Suggestion` for each count from 2 to `greatest_count` that the tree can give, with its `count`, `score` and `cut()`. The best comes first, and of equal scores, the one with fewer groups. There may be none. |

The first two return `GroupsWithStrays`. It's like `Groups`, but a stray's label is `none`, and
`strays()` lists them in ascending order.

A score is a *silhouette*, from −1 to 1, and higher is better. For an item, let *a* be its mean
distance to the rest of its group, and *b* its mean distance to the nearest other group. It scores
(b − a) / max(a, b), or 0 if both are 0, if it's alone in its group, or if it's a stray. The cut's
score is the mean over all items, so setting items aside earns nothing.

A stray has a nearest group too, and placing puts it there, within the limits below. Strays are in
nobody's means, and where computed means tie, the group with the lowest number is the nearest.

## Failures
| Failure | When |
|-|-|
| `BadDistance` | A distance is negative, infinite or NaN. It names the pair. |
| `Overflow` | A Ward distance, or every order's excess (see Limits), is too large for an F64. |
| `BadCut` | The height is NaN, or the count isn't from 1 to the number of items. Only an empty tree takes a count of 0, whatever the least size. |
| `BadLeastSize` | The least size is below 1. |
| `TooManyGroups` | With a least size, the count is more than any cut has, or than there are items. It gives the `most` that this size allows. |
| `StraysFormGroup` | Some strays are a whole group with a lower count, so they can't be placed. It gives the `most` groups whose strays can be, with this size. |
| `TooFewGroups` | The cut to be scored has fewer than two groups. |

Passing a node or a join that the tree doesn't have, or the wrong number of items, panics.

## Limits
### Distances and rounding
- **Where distances tie, shuffling the rows can change the tree,** and so its groups and
  suggestions. That's usual with ratings or other small whole numbers. Cut into two groups, 0, 1, 2
  puts the 1 with the 0, but 2, 1, 0 puts it with the 2. Sort your rows if their order can vary.
- **Rows that only nearly repeat can ruin the largest gap,** since they look like a real tight
  group. The points (0, 0), (0, 10), (15, 0) and (15, 10) give two pairs, but add (0, 1) and
  complete linkage gives four groups. `suggest_cuts` copes with such rows. Exact copies join at 0,
  and the step up from there only counts if there's no other gap. To get just the copies together,
  call `cut_at_height(0.0)`.
- **Round a cosine distance up to 0, and return 0 for equal rows.** For (1, 1, 1) and itself, 1
  minus the cosine rounds to −2.2e-16, which is refused. For (1, 1, 0) it rounds to just above 0, so
  that row only nearly repeats.
- **Give Ward linkage Euclidean distances,** and don't square them.
- **Cuts have no tolerance for rounding.** By average linkage, 10, 19, 13, 0, 8, 5 and 6 last join
  at 12.000000000000002, so a cut at 12 gives two groups. An equilateral triangle's sides differ by
  rounding, so its largest gap can split off a corner, even if one is listed twice.
- **Scores and gaps' widths are rounded to F64s,** which can make or break a tie. So of two equally
  good cuts, either may be suggested first.
- **Keep stand-in distances modest.** If some pairs have no real distance, give them one such as
  1e9, and not 1e20. Orders are ranked by their *excess*, which is their sum less the smallest
  distance between each join's branches, so one far item or group does no harm. But with n items,
  ordering can miss a saving of about n × 2e-16 of the excess. So huge stand-ins that are scattered
  among ordinary distances can hide those, if every order has to take one. Near 1e308, they can make
  ordering or Ward linkage fail with `Overflow`.

### Placing strays
With one least size, a greater count only ever splits the groups of a lower one. That has a price.
- **A stray can miss its nearest group,** since it only chooses among those inside its group for a
  count of one less. Of 0, 2, 10, 13, 36, 60 and 64, with a least size of 2, count 2 has
  {36, 60, 64}. So count 3 keeps 36 there, though {10, 13} is nearer.
- **These cuts needn't nest with the plain ones,** which may give a stray a group of its own.
- **Placing is often refused on skewed data,** such as customers' spending, with `StraysFormGroup`.
  A larger least size can make that worse. Of six cuts of 10,000 such amounts into 20 groups, four
  were refused with a least size of 5, and all with 50. Even the best suggested count may be.

To get round that refusal for any count, set the strays aside, score that cut, and give each stray
its nearest group. Placing refuses count 3 here, since its strays, 200 and 300, are a whole group
with count 2.

```stet
import analysis/mergetrees

fn apart(a: F64, b: F64) -> F64 { (a - b).abs() }

fn main() {
  amounts = [0.0, 1.0, 10.0, 11.0, 30.0, 31.0, 200.0, 300.0]
  tree = mergetrees.build(amounts, :complete, apart)

  cut = tree.cut_into_with_strays(3, least_size: 2)
  nearest = cut.score(amounts, apart).nearest_groups
  labels = List.filled_by(amounts.size, at => cut.labels[at] else nearest[at])
  Console.print("{labels}")
}
```

```text
[0, 0, 1, 1, 2, 2, 2, 2]
```

The groups keep the numbers that they have in `cut`. **Labels made this way needn't nest,** with
each other or with any cut. Here 200 and 300 join {30, 31}, but count 2 parts them from it.

### Time and memory
These times are for n points in a plane, on one core.

| Job | Time | Memory | For 10,000 items |
|-|-|-|-|
| Building | O(n²) | 4n² bytes | 2 s and 400 MB. For 40,000, it's 42 s and 6.4 GB. |
| Ordering | Up to O(n³) | Up to 14n² bytes | 43 s and 1.4 GB. For 5,000, it's 5 s and 350 MB. |
| Cutting | O(n) | O(n) | About a millisecond. |
| Scoring | O(n²) | O(n) | Under a second, however many groups there are. |
| Suggesting k counts | Up to O(n²k) | Up to O(nk) | 0.7 s and 11 MB for up to 20 groups, or 7 s and 22 MB for every count. |
| Placing | O(n) for each stray | O(n) | 0.06 s with 100 strays, and under 2 s with 9,960. |

Suggesting only nears its worst if k is in the thousands and the tree is a long chain of small
groups. With 5,000 pairs that join one by one, it took 90 s and 890 MB, which is more than building.

## What's proved
These rules hold for every call that returns, with floats' real rounding. They assume that your
distance function has no side effects, and always gives the same answer for a pair. They're proved
for this project's item types and functions, and not for yours, but one of those functions can give
any number for any pair, or fail.

**Trees**
- Every item is exactly one leaf, and `leaves()` lists each left branch before its right one.
- No join is lower than the joins beneath it.
- Each join is of the two closest groups, and its height is their distance, as this package works it
  out by Lance and Williams's formula. For up to a billion items, that matches each linkage this
  far:
  - A complete height is exact, so a cut never groups two items farther apart than its height.
  - An average height for n items is off by at most n × 1e-13 times the largest distance between
    its branches' items, if that's from 1e-11 to 1e11.
  - In each single use of Ward's formula, the square is off by at most 1e-13 times that of the
    largest distance that went in, if that's from 1e-12 to 1e12.

**Cuts**
- A cut by count has that many groups, and a cut by height makes just the joins at or below it. No
  group is empty, and groups are numbered in the order of their first items.
- A finer cut, which makes fewer joins, only splits the groups of a coarser one. That's so of two
  plain cuts, of two that set strays aside by one least size, and of two that place them by one
  least size and the same distances.
- The largest gap starts at height 0 only if there's no other gap. Otherwise, no gap that starts
  above 0 is wider, and no higher one is as wide. The cut there is the cut at the gap's lower
  height, or has all the items in one group if there's no gap.

**Strays and scores**
- Every item is in exactly one group or is a stray, and it's a stray just if its group is below the
  least size. A least size of 1 gives the plain cut's groups. Of the cuts with one count, the one
  with the most joins is taken.
- Placing puts every item in exactly one group, and none is below the least size. Items that weren't
  strays are together just if they were together before.
- Every score is a number from −1 to 1.
- Each count from 2 to `greatest_count` is suggested once if the tree can give it, and no other is.
  They're in order of their `score`, and then of fewer groups.

**Flips and ordering**
- Neither changes a height, or which items are together in a branch, a plain cut or a cut that sets
  strays aside.
- Ordering finds an order whose excess, added up in F64, no flips can beat, and either takes it or
  changes nothing. Part of this is checked on every call instead: the search would panic on a cost
  that's negative or belongs to no real order.
- If ordering fails, the tree is as it was.

**Refusals**
- Building and ordering refuse any bad distance. If there's none, and your function doesn't fail,
  they can only fail with `Overflow`. Building by complete linkage never does, and ordering does
  just when every order's excess overflows.
- A plain cut, or one that sets strays aside, is refused just for the reasons under Failures, and
  the `most` in `TooManyGroups` is right.
- Placing refuses whatever `cut_into_with_strays` does. Otherwise, if no distance is bad and your
  function doesn't fail, it can only fail with `StraysFormGroup`.

## What's only tested
- Ward's formula adds up to its definition by centers, and average and Ward heights are right
  outside the proved ranges. The tests work out every join again, in trees of up to 3,000 items.
- Average linkage never overflows, and Ward linkage only does on huge distances.
- Rows in the same order give the same tree, with each join's earliest item on its left.
- An order's exact sum is the smallest, but for the rounding of its excess. The tests try every
  order of up to 9 leaves, and use a slower search for up to 90.
- Ordering takes the order that it finds just when its exact sum is smaller than the present one's,
  and ordering again changes nothing.
- Scores and nearest groups follow their definitions, for up to 60 items. A suggestion has the score
  of its `cut()` but for rounding, for up to 10,000.
- A placed stray joins the nearest group that it may, and `StraysFormGroup` is given just where it
  has to be, with the right `most`, for up to 40 items. The way round that refusal gives every stray
  a nearest group, and keeps the count.
- Flips change no score, suggestion or placing.
- Scoring and suggesting refuse just the distances that `build` does, and placing refuses a bad one
  that it asks for.
- A refused cut gives the right kind of failure, and a failure names the right pair, or is the one
  that your function gave.
- `members()` lists items in ascending order, and no call asks `distance` about a pair twice.
- Valid calls don't panic. Indexes and sums that aren't proved are checked as the code runs.
- The examples on this page print what they show.
