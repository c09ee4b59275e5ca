# Notes

## Open questions about the spec
- **Is the step from zero up to the first join a gap?** We say no. A gap lies between two joins, so
  the largest gap never puts every item in a group of its own. If all the joins are at one height,
  there's no gap, and that cut gives one group. So two items are one group, however far apart.
- **Should cuts allow for rounding?** We say no, since any allowance would be a guess. So a height's
  last digit can decide a cut, as below. The alternative is a tolerance that the caller passes.
  - By average linkage, 10, 19, 13, 0, 8, 5 and 6 last join at 12.000000000000002, where the true
    mean is 12. A cut at 12 gives two groups.
  - An equilateral triangle's sides differ by rounding, so its largest gap can split off a corner.
  - Joins at 1, 2 and 3 are cut in the higher gap, but joins at 0.1, 0.2 and 0.3 in the lower one.
- **What is a Ward join's height?** Programs differ. We take plain distances, not squared ones, and
  give heights in the same units, so two single items join at the distance between them.
- **How alike is "as alike as possible"?** We take it to mean that no other choice of flips has a
  smaller sum of distances between neighboring leaves. The search adds in F64, so with n items it
  can miss a saving of up to about n × 2e-16 of the order's excess, which README.md defines. That
  shows if some scattered pairs have a huge stand-in distance, and every order has to take one of
  them. With item 0 at 89, 60 and 21 from three others that are 1e20 apart, average linkage's order
  uses the 89 where the 60 would do. A stand-in of 1e9 works. Adding exactly would be far slower.
- **May Ward linkage fail when every height would fit?** We say yes. It fails with `Overflow` if any
  two groups that it measures are too far apart for an F64, even two that it never joins. That takes
  distances near 1e308, as when the largest F64 stands in for infinity. It could carry on instead.

## Rules that must always hold
1. Every item is exactly one leaf.
2. No join is lower than the joins beneath it.
3. A finer cut only splits the groups of a coarser one.
4. Flipping branches never changes which items belong together.
5. Each join is of the two closest groups, and its height is the distance between them.
6. A cut gives what was asked for: that many groups, or the groups as they are at that height.
7. Once the leaves are ordered, no flips could bring neighbors closer in total, beyond the rounding
   of the order's excess.
8. Ordering only moves leaves if that makes the exact total smaller, so it leaves alone an order
   that can't be improved. Ordering again by the same distances changes nothing.

## Other rules that a user would notice
- Where several pairs of groups are equally close, any of them may be joined first. The same items
  in the same order always give the same tree, but another order may give another.
- In a new tree, each join's left branch is the one with the earliest item.
- A count that falls among joins of one height makes those that come first in `joins`.
- Of gaps that are equally wide, the highest is cut, which gives the fewest groups.
- A gap's width is one height minus the other, rounded to an F64, so two that only differ by less
  than that rounding are equally wide.
- A height below every join, even a negative one, gives each item its own group.
- Ordering never flips the root, since a mirror image is no better.
- Ward linkage accepts distances that aren't Euclidean, and applies the same formula to them.
- No items give an empty tree, which has no root and no groups.
