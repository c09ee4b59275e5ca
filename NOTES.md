# Notes

## Open questions about the spec
None.

## Rules that must always hold
1. Every item is exactly one leaf.
2. No join is lower than the joins beneath it.
3. A finer cut only splits the groups of a coarser one. That's so of any two plain cuts, and of any
   two that place their strays by the same least size and distances, even where a stray then misses
   its nearest group. Those needn't nest with the plain cuts.
4. Flipping branches never changes which items belong together.
5. Each join is of the two closest groups, and its height is the distance between them.
6. A cut gives what was asked for: that many groups, or the groups as they are at that height.
7. Once the leaves are ordered, no flips could bring neighbors closer in total, beyond the rounding
   of the order's excess.
8. Ordering only moves leaves if that makes the exact total smaller, so it leaves alone an order
   that can't be improved. Ordering again by the same distances changes nothing.
9. Every item is in exactly one group or is a stray, and no group is below the least size.
10. With one least size, each group of a finer cut lies inside one group of a coarser cut. The finer
    cut is the one that makes fewer joins. By height, it may have fewer groups too. If only the
    finer cut places its strays, this leaves out the items that the coarser one has in no group.
11. Every score is a number from −1 to 1, for any distances that aren't refused.
12. Flips change no cut, score or suggestion.
13. Once strays are placed, every item is in exactly one of as many groups as were asked for. Items
    that weren't strays are together just if they were together before.
14. The largest gap starts at height 0 only if there's no other gap. Otherwise, no gap that starts
    above 0 is wider.
15. The cut at the largest gap is the cut at that gap's lower height, or has all the items in one
    group if there's no gap.

## Other rules that a user would notice
- Where several pairs of groups are equally close, any of them may be joined first.
- In a new tree, each join's left branch is the one with the earliest item.
- A count that falls among joins of one height makes those that come first in `joins`.
- Cuts have no tolerance, so a height's last digit can decide one. By average linkage, 10, 19, 13,
  0, 8, 5 and 6 last join at 12.000000000000002, and a cut at 12 gives two groups. An equilateral
  triangle's sides differ by rounding, so its largest gap can split off a corner, even if one is
  listed twice.
- The step from zero up to the first join isn't a gap. So the largest gap never puts every item in a
  group of its own, and two items are one group, however far apart.
- Of gaps that are equally wide, the highest is cut, which gives the fewest groups.
- A gap's width is one height minus the other, rounded to an F64, so two that only differ by less
  than that rounding are equally wide.
- A height below every join, even a negative one, gives each item its own group.
- Ordering never flips the root, since a mirror image is no better.
- Ward linkage accepts distances that aren't Euclidean, and applies the same formula to them.
- Ward's heights are in the units of the distances, so two single items join at their distance.
- Ward linkage fails with `Overflow` if any two groups that it measures are too far apart for an
  F64, even two that it never joins. That takes distances near 1e308.
- No items give an empty tree, which has no root and no groups. It takes a count of 0 with any least
  size, and no other tree does, even where every item could be a stray.
- A least size below 1 is refused before a height or a count is looked at.
- With a least size, a count above the number of items is refused as `TooManyGroups`, and one that's
  too low as by `cut_into`.
- If several distances are bad, scoring, suggesting and placing name the first that they meet, which
  needn't be the one that building would.
- Suggesting thousands of counts may take more memory than building, so that each pair is only
  measured once.
- Scoring and suggesting check every pair's distance, even between two strays, or when there's
  nothing to suggest. A cut with too few groups or a bad least size is refused before any is asked.
- A greatest count below 2 suggests nothing, and one above the number of items does no harm.
- Placing strays refuses a count or a least size before it asks for any distance. It only checks the
  distances that it asks for, each of which has a stray at one end.
- Placing adds up a mean branch by branch, and scoring item by item. So if two means only differ by
  rounding, they may not agree on which group is nearer.
