# Reviews

## 2027-01-06, after "Give every stray a group"
**No bug found.** The program did what README.md and NOTES.md say in every case tried. But placing
strays departs from TICKET.md in two ways that they name, and the first is worse than they suggest.

### What was tried
- 3,000 trees of up to 24 items, by all three linkages, against a separate model in exact fractions:
  cuts with strays, scores, suggestions and placing, before and after ordering and random flips.
  Heights were checked up to 12 items, and every order of the leaves up to 9. The inputs had many
  ties, duplicates, distances from no geometry, and distances from 5e-324 to the largest F64. Only
  rounding differed, and scoring, suggesting and placing never asked for a pair twice.
- No items and one item, the smallest and largest Int as a count or a least size, infinite and NaN
  heights, and bad distances.
- Times for 10,000 points in eight shapes, such as all equal, a grid, a long chain and a heavy tail.
  Building took at most 2.5 s, and suggesting up to 20 groups 0.8 s. Placing 5,000 strays took under
  1.5 s, and ordering 2,500 points under a second.

### For the owner to decide
The first two are the price of making placed cuts nest, which is the first question in NOTES.md.
SPEC.md says that a finer cut only splits a coarser one, and the ticket says that each stray joins
its nearest group. Both can't always hold. Small examples are by complete linkage.

1. **On skewed data, placing usually refuses the ticket's own job of 10,000 items in 20 groups.**
   We drew five sets of 10,000 amounts, like customers' spending, as e^(4 + z) for a standard normal
   z, and cut each by every linkage. `cut_into_with_strays` gave 20 groups every time, but placing
   failed with `StraysFormGroup` in 40 of the 45 cuts, and sometimes offered only 2 groups.

   | Least size | 5 | 20 | 50 |
   |-|-|-|-|
   | Refused, of 15 | 12 | 13 | 15 |

   So README.md's advice to raise the least size didn't help here, and NOTES.md's finding that 20
   and 50 refused nothing doesn't carry over. It also refuses the count that `suggest_cuts` ranks
   first: 13 times in 60, on 200 points in six clouds with 10 wild ones and a least size of 2.

   A small case is 0, 1, 10, 11, 30, 31, 200 and 300, with count 3 and a least size of 2. By the
   ticket, that's {0, 1}, {10, 11}, {30, 31, 200, 300}. The program refuses it.
2. **A stray can miss its nearest group, and the caller isn't told.** Of 0, 2, 10, 13, 36, 60 and 64,
   with count 3 and a least size of 2, the ticket puts 36 with {10, 13}, at a mean of 24.5. The
   program puts it with {60, 64}, at 26. On those clouds, at the best suggested count with a least
   size of 5 or 10, about half of the cuts had such a stray. That was a fifth of all strays, and the
   worst was over twice as far from its group as from the nearest. So analysts who patch labels from
   `nearest_groups` today will get other segments. The ticket's rule for ties gives way too: of 10,
   5, 7, 3, 5, 7, 1 and 1, with count 3 and a least size of 2, the 3 joins {1, 1}, which was group
   2, though {5, 5} is as near and was group 0.
3. **Rounding can rank equally good suggestions with more groups first.** Of 2, 2, 7, 7, 12 and 19,
   with a least size of 1, counts 3 and 5 both score exactly 1/3, and `score` gives them the same
   F64. Suggesting gives count 3 a score of 0.33333333333333326, and lists it after 5. Exact ties
   were ranked that way 6 times in 30,000 small sets of whole numbers, and never for first place.
4. **Two limits that are already described were seen as described.** Stand-in distances of 1e20 make
   ordering use the 89 where the 60 would do (README.md). By average linkage, a cut at 12 misses a
   join at 12.000000000000002 (NOTES.md). Neither gives a warning.
