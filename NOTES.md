# Notes

## Rules that must always hold
1. Every item is exactly one leaf.
2. Each join is of the two closest groups, and its height is the distance between them. No join is
   lower than the joins beneath it.
3. A cut gives what was asked for: that many groups, or the groups as they are at that height.
4. A finer cut only splits the groups of a coarser one, so each of its groups lies inside one of
   those. The finer cut is the one that makes fewer joins, even if setting strays aside leaves it
   with fewer groups.
   - That's so of any two plain cuts, and of any two with one least size.
   - If both place their strays, by the same distances, it holds even where a stray then
     misses its nearest group. Those cuts needn't nest with the plain ones.
   - If only the finer cut places its strays, it leaves out the coarser one's strays.
5. Flipping branches never changes which items belong together, nor any cut, score or suggestion.
6. Every item is in exactly one group or is a stray, and no group is below the least size. Placing
   puts each stray in exactly one of those groups, and leaves the other items together just if they
   were together before.
7. The largest gap starts at height 0 only if there's no other gap. Otherwise, no gap that starts
   above 0 is wider. The cut there is the cut at that gap's lower height, or has all the items in
   one group if there's no gap.
8. Once the leaves are ordered, no flips could bring neighbors closer in total, beyond the rounding
   of the order's excess. Ordering only moves leaves if that makes the exact total smaller, and
   ordering again by the same distances changes nothing.
9. Every score is a number from −1 to 1, for any distances that aren't refused.

## Other rules that a user would notice
Building and ordering:
- No items give an empty tree, which has no root and no groups.
- Where several pairs of groups are equally close, any of them may be joined first.
- In a new tree, each join's left branch is the one with the earliest item.
- Ward linkage accepts distances that aren't Euclidean, and applies the same formula to them.
- Ward's heights are in the units of the distances, so two single items join at their distance.
- Ward linkage fails with `Overflow` if any two groups that it measures are too far apart for an
  F64, even two that it never joins.
- Ordering never flips the root, since a mirror image is no better.

Cutting:
- A count that falls among joins of one height makes those that come first in `joins`.
- A height below every join, even a negative one, gives each item its own group.
- The step from zero up to the first join isn't a gap. So the largest gap never puts every item in a
  group of its own, and two items are one group, however far apart.
- A least size below 1 is refused before a height or a count is looked at.

Scoring, suggesting and placing:
- Any refusal of a least size, a count or a cut with too few groups comes before any distance is
  asked for.
- Scoring and suggesting check every pair's distance, even between two strays, or when there's
  nothing to suggest. Placing only checks the distances that it asks for.
- If several distances are bad, each of these calls names the first that it meets, which needn't be
  the one that building would.
- A greatest count below 2 suggests nothing, and one above the number of items does no harm.
- Placing adds up a mean branch by branch, and scoring item by item. So if two means only differ by
  rounding, they may not agree on which group is nearer.
