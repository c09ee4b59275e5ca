# Reviews

## 2027-01-06, after "Give every stray a group"
**No bug found.** The program did what README.md and NOTES.md say in every case tried. But placing
strays departs from TICKET.md in two ways that they name, and the first is worse than they suggest.

### What was tried
- 3,000 trees of up to 24 items, by all three linkages, against a separate model in exact fractions:
  cuts with strays, scores, suggestions and placing, before and after ordering and random flips.
  Heights were checked up to 12 items, and every order of the leaves up to 9. The inputs had many
  ties, duplicates, distances from no geometry, and distances from 5e-324 to the largest F64. Only
  rounding differed, and scoring, suggesting and placing never asked for a pair twice.
- No items and one item, the smallest and largest Int as a count or a least size, infinite and NaN
  heights, and bad distances.
- Times for 10,000 points in eight shapes, such as all equal, a grid, a long chain and a heavy tail.
  Building took at most 2.5 s, and suggesting up to 20 groups 0.8 s. Placing 5,000 strays took under
  1.5 s, and ordering 2,500 points under a second.

### For the owner to decide
The first two are the price of making placed cuts nest, which is the first question in NOTES.md.
SPEC.md says that a finer cut only splits a coarser one, and the ticket says that each stray joins
its nearest group. Both can't always hold. Small examples are by complete linkage.

1. **On skewed data, placing usually refuses the ticket's own job of 10,000 items in 20 groups.**
   We drew five sets of 10,000 amounts, like customers' spending, as e^(4 + z) for a standard normal
   z, and cut each by every linkage. `cut_into_with_strays` gave 20 groups every time, but placing
   failed with `StraysFormGroup` in 40 of the 45 cuts, and sometimes offered only 2 groups.

   | Least size | 5 | 20 | 50 |
   |-|-|-|-|
   | Refused, of 15 | 12 | 13 | 15 |

   So README.md's advice to raise the least size didn't help here, and NOTES.md's finding that 20
   and 50 refused nothing doesn't carry over. It also refuses the count that `suggest_cuts` ranks
   first: 13 times in 60, on 200 points in six clouds with 10 wild ones and a least size of 2.

   A small case is 0, 1, 10, 11, 30, 31, 200 and 300, with count 3 and a least size of 2. By the
   ticket, that's {0, 1}, {10, 11}, {30, 31, 200, 300}. The program refuses it.
2. **A stray can miss its nearest group, and the caller isn't told.** Of 0, 2, 10, 13, 36, 60 and 64,
   with count 3 and a least size of 2, the ticket puts 36 with {10, 13}, at a mean of 24.5. The
   program puts it with {60, 64}, at 26. On those clouds, at the best suggested count with a least
   size of 5 or 10, about half of the cuts had such a stray. That was a fifth of all strays, and the
   worst was over twice as far from its group as from the nearest. So analysts who patch labels from
   `nearest_groups` today will get other segments. The ticket's rule for ties gives way too: of 10,
   5, 7, 3, 5, 7, 1 and 1, with count 3 and a least size of 2, the 3 joins {1, 1}, which was group
   2, though {5, 5} is as near and was group 0.
3. **Rounding can rank equally good suggestions with more groups first.** Of 2, 2, 7, 7, 12 and 19,
   with a least size of 1, counts 3 and 5 both score exactly 1/3, and `score` gives them the same
   F64. Suggesting gives count 3 a score of 0.33333333333333326, and lists it after 5. Exact ties
   were ranked that way 6 times in 30,000 small sets of whole numbers, and never for first place.
4. **Two limits that are already described were seen as described.** Stand-in distances of 1e20 make
   ordering use the 89 where the 60 would do (README.md). By average linkage, a cut at 12 misses a
   join at 12.000000000000002 (NOTES.md). Neither gives a warning.

## 2027-01-06, a second look at the same code
**No bug found.** This review looked where the one above didn't, and that one's questions are still
open. One result may surprise a user: a single repeated row can ruin the cut at the largest gap.

### What was tried
- The package as a user gets it, by `stet add` in a new project. README.md's three examples print
  what they say, and that project's `stet release` and `stet prove deps` pass.
- Items that are borrowed text, lists, records with sets, unique values and other trees. Distance
  functions that keep a cache, wait, build a tree of their own, or fail at each call in turn.
  Suggestions that outlive their tree, and four tasks that use one tree.
- 600 trees of 25 to 130 items against a separate model: every height, the largest gap, the shortest
  order after random flips, and scoring, suggesting and placing at every count. The distances
  included edit, Jaccard, Hamming and cosine, stand-ins of 1e9, and every item twice. Most trees were
  built by one distance and then used with another. Only rounding differed, and a JavaScript build
  printed the same bytes as the native one.
- Times in twelve shapes, such as ratings, mostly zeros and a star. Suggesting every count for 4,000
  items took under 5 s, and ordering 3,000 took under 2 s.
- README.md's largest sizes, run side by side. Building 40,000 took 50 s and 6.3 GB, ordering 10,000
  took 55 s and 1.4 GB, and suggesting every count for 10,000 took 12 s.

### For the owner to decide
1. **One repeated row can make the largest gap give every distinct item a group of its own, with no
   warning.** By complete or average linkage, the points (0, 0), (0, 10), (15, 0) and (15, 10) give
   two pairs. With (0, 0) listed twice they give four groups, and only the copies are together.

   It's usual when items have many features. We drew 20 sets of 200 points in four clouds, with 50
   coordinates each. Centers were standard normal, and so was each point's offset from its center.

   | Linkage | Complete | Average | Ward |
   |-|-|-|-|
   | Sets that gave just the four clouds | 19 | 18 | 19 |
   | With one row repeated, sets that gave 4 groups | 0 | 0 | 20 |
   | With one row repeated, sets that gave 200 groups | 20 | 20 | 0 |

   `suggest_cuts` still ranked 4 first in 19 of the 20, by each linkage. This isn't counted as a bug,
   since the step up from the copies' join at 0 really is the widest between successive joins. But
   NOTES.md leaves out the step up from zero, so that the largest gap "never puts every item in a
   group of its own", and a repeated row brings that step back. Should it count as a gap?
2. **With tied distances, the order of the rows can change the groups and the best count.** NOTES.md
   says that another order may give another tree, and README.md doesn't mention it. We took 60 sets
   of 200 rows of five random ratings from 0 to 4, which have no real groups, and shuffled each five
   times. The cut into 4 changed in all 60, and the best suggested count in 45 (up to 10 groups, with
   a least size of 5). With random fractions in place of ratings, neither ever changed.
3. **The usual cosine distance can be refused on a repeated row.** For (1, 1, 1) and itself, 1 minus
   the cosine rounds to −2.2e-16, so `build` fails with `BadDistance`. That's as README.md says, and
   the message names the pair, but callers have to know to round such a distance up to 0.
