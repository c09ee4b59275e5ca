import mergetrees {
  BadDistance, BadLeastSize, Groups, GroupsWithStrays, Linkage, StraysFormGroup, TooManyGroups,
}
import random
import sim
import tasks
import ./samples {
  Fractions, LeastSize, Point, Unmeasurable, apart, arbitrary_table, euclidean, flipped_at_random,
  fractional_table, from_table, grid_points, negative_from_2_to_10, on_line, positions, two_pairs,
  values,
}

fn placed(items: [F64], count: Int, least_size: Int = 2) -> Groups {
  on_line(items).cut_into_placing_strays(count, least_size, items, apart)
}

fn labels_in_two(pairs: [(F64, F64)]) -> List<Size> {
  points = pairs.map(((x, y)) => Point { x, y })
  tree = mergetrees.build(points, :complete, euclidean)
  tree.cut_into_placing_strays(2, 2, points, euclidean).labels
}

test "a stray joins its nearest group and is scored there, however the leaves are ordered" {
  items = [0.0, 2.0, 10.0, 13.0, 60.0, 64.0, 85.0]
  var tree = on_line(items)
  if each(false, true) { tree.order_leaves(items, apart) }
  expect tree.cut_into_with_strays(3, 2).strays() == [6]
  three = tree.cut_into_placing_strays(3, 2, items, apart)
  expect three.count == 3
    and values(three.members(), items) == [[0.0, 2.0], [10.0, 13.0], [60.0, 64.0, 85.0]]
  scores = three.score(items, apart)
  expect scores.overall.to_fixed(6) == "0.740320" and scores.of_items[6].to_fixed(6) == "0.687075"
  two = tree.cut_into_placing_strays(2, 2, items, apart)
  expect values(two.members(), items) == [[0.0, 2.0, 10.0, 13.0], [60.0, 64.0, 85.0]]
  expect values(tree.cut_into_placing_strays(1, 2, items, apart).members(), items) == [items]
}

test "a placed stray counts as its group's first item, at any scale" {
  factor = each(1.0, 3e306, 5e-324)
  cut = placed([50.0, 0.0, 2.0, 10.0, 14.0].map(item => item * factor), 2)
  expect cut.labels == [0, 1, 1, 0, 0] and cut.members() == [[0, 3, 4], [1, 2]]
}

test "strays that were together are placed one by one" {
  items = [0.0, 1.0, 3.0, 20.0, 22.0, 26.0, 100.0, 105.0]
  expect values(placed(items, 2, 3).members(), items)
    == [[0.0, 1.0, 3.0], [20.0, 22.0, 26.0, 100.0, 105.0]]

  // By these distances, the last item is on the other side.
  moved = items.map(item => if item == 105.0 { -105.0 } else { item })
  cut = on_line(items).cut_into_placing_strays(2, 3, moved, apart)
  expect cut.labels == [0, 0, 0, 1, 1, 1, 1, 0]
}

test "the nearest group is by the mean, and not by the nearest member" {
  points = [(0.0, -4.0), (0.0, 4.0), (20.0, 2.0), (21.0, 2.0), (10.0, 60.0)]
  expect labels_in_two(points) == [0, 0, 1, 1, 1]
}

test "where means tie, a stray joins the group that had the lowest number" {
  points = [(0.0, 0.0), (0.0, 2.0), (10.0, 0.0), (10.0, 2.0), (5.0, 40.0)]
  expect labels_in_two(points) == [0, 0, 1, 1, 0]
}

test "placing refuses what the cut with strays does" {
  count = each(3, 6, Int.max_value())
  expect placed(two_pairs, count) fails TooManyGroups { count, most: 2 }
  expect placed(two_pairs, 0) fails :count_out_of_range(0)
  expect placed(two_pairs, each(0, 2), 0) fails BadLeastSize { least_size: 0 }
  expect placed(two_pairs, 1, 6) fails TooManyGroups { count: 1, most: 0 }
}

test "a least size of 1 leaves nothing to place, and nor does an empty tree" {
  expect values(placed(two_pairs, 3, 1).members(), two_pairs) == [[0.0, 2.0], [10.0, 14.0], [50.0]]
  expect placed([7.0], 1, 1).labels == [0]
  expect placed([], 0).count == 0
}

test "placing fails as building does" {
  tree = on_line(two_pairs)
  bad = each(-1.0, F64.infinity(), F64.nan())
  expect tree.cut_into_placing_strays(2, 2, two_pairs, (a, b) => {
    if a == 10.0 and b == 50.0 { bad } else { apart(a, b) }
  }) fails BadDistance { first: 2, second: 4, .. }

  expect tree.cut_into_placing_strays(2, 2, two_pairs, (a, b) => {
    if a == 10.0 and b == 50.0 { fail Unmeasurable {} } else { apart(a, b) }
  }) fails Unmeasurable {}
}

test "placing never meets a bad distance between two items that aren't strays" {
  cut = on_line(two_pairs).cut_into_placing_strays(2, 2, two_pairs, negative_from_2_to_10)
  expect cut.labels == [0, 0, 1, 1, 1]
}

test "placing with the wrong number of items is a bug, even with no strays" {
  items = List.filled(each(4, 6), 0.0)
  count = each(1, 2)
  tree = on_line(two_pairs)
  sim.allow_panics(1)
  expect tasks.isolated(
    () => tree.cut_into_placing_strays(count, 2, items, apart)
  ) fails tasks.StopReport { .. }
}

test "a stray stays inside its group of the coarser cut, even if another is nearer" {
  items = [0.0, 2.0, 10.0, 13.0, 36.0, 60.0, 64.0]
  expect on_line(items).cut_into_with_strays(3, 2).score(items, apart).nearest_groups[4] == 1
  expect placed(items, 2).labels == [0, 0, 0, 0, 1, 1, 1]
  expect placed(items, 3).labels == [0, 0, 1, 1, 2, 2, 2]
}

test "a stray stays inside its group of the coarser cut, even if a lower group is as near" {
  items = [10.0, 5.0, 7.0, 3.0, 5.0, 7.0, 1.0, 1.0]
  cut = on_line(items).cut_into_with_strays(3, 2)
  expect cut.members() == [[1, 4], [2, 5], [6, 7]] and cut.strays() == [0, 3]
  expect cut.score(items, apart).nearest_groups[3] == 0
  expect placed(items, 2).labels == [0, 0, 0, 1, 0, 0, 1, 1]
  expect placed(items, 3).labels == [0, 1, 0, 2, 1, 0, 2, 2]
}

test "strays that are a whole group of a coarser cut can't be placed" {
  items = [0.0, 1.0, 10.0, 11.0, 30.0, 31.0, 200.0, 300.0]
  expect on_line(items).cut_into_with_strays(3, 2).strays() == [6, 7]
  expect placed(items, 2).labels == [0, 0, 0, 0, 0, 0, 1, 1]
  expect placed(items, 3) fails StraysFormGroup { count: 3, most: 2 }
  expect placed(items, 4) fails TooManyGroups { count: 4, most: 3 }
}

test "a larger least size can turn a placing into a refusal" {
  items = [0.0, 1.0, 2.0, 10.0, 11.0, 12.0, 30.0, 31.0, 32.0, 200.0, 201.0, 300.0]
  expect placed(items, 3, 2).count == 3
  expect placed(items, 3, 3) fails StraysFormGroup { count: 3, most: 2 }
}

test "the count that's suggested first may be refused" {
  items = [0.0, 1.0, 50.0, 51.0, 100.0, 101.0, 300.0, 590.0]
  expect on_line(items).suggest_cuts(items, 2, 8, apart)[0].count == 3
  expect placed(items, 3) fails StraysFormGroup { count: 3, most: 2 }
}

// The way that README.md shows for a count that placing refuses.
fn nearest_labels(cut: GroupsWithStrays, amounts: [F64]) -> List<Size> {
  nearest = cut.score(amounts, apart).nearest_groups
  List.filled_by(amounts.size, at => cut.labels[at] else nearest[at])
}

test "a refused count's strays can take their nearest groups, which needn't nest" {
  items = [0.0, 1.0, 10.0, 11.0, 30.0, 31.0, 200.0, 300.0]
  tree = on_line(items)
  expect nearest_labels(tree.cut_into_with_strays(3, 2), items) == [0, 0, 1, 1, 2, 2, 2, 2]
  expect nearest_labels(tree.cut_into_with_strays(2, 2), items) == [0, 0, 0, 0, 0, 0, 1, 1]
}

// It takes more items than `any_tree` has for a stray to meet several splits.
type ItemCount = Int where 0 <= it <= 40

test "on skewed amounts, scoring gives each stray its nearest group, for every count" (
  seed: Int,
  size: ItemCount,
  linkage: Linkage,
  least_size: LeastSize,
) {
  var rng = random.new(seed)
  amounts = List.filled_by(size, _ => (4.0 + rng.normal()).exp().round())
  tree = on_line(amounts, linkage)
  for count in 2..=size {
    cut = tree.cut_into_with_strays(count, least_size) catch TooManyGroups(_) { break }
    labels = nearest_labels(cut, amounts)
    groups = cut.members()
    for group, members in groups { expect members.all(item => labels[item] == group) }
    for stray in cut.strays() {
      means = groups.map(group => {
        group.sum(member => apart(amounts[stray], amounts[member])) / F64(group.size)
      })

      expect means[labels[stray]] == means.min()
    }
  }
}

// Whole numbers, so that sums are exact in any order. Many of them tie.
fn whole_table(seed: Int, size: Size) -> List<List<F64>> {
  if seed % 2 == 0 { return arbitrary_table(seed, size, 4) }
  points = grid_points(seed, size, 30)
  points.map(a => points.map(b => euclidean(a, b).round()))
}

test "every count places its strays as defined, and measures no pair twice" (
  seed: Int,
  size: ItemCount,
  linkage: Linkage,
  least_size: LeastSize,
) {
  table = whole_table(seed, size)
  tree = from_table(whole_table(each(seed, seed ^ 1), size), linkage)
  var coarser = List<Size>.filled(size, 0), most: Size = 0
  for count in 1..=size {
    cut = tree.cut_into_with_strays(count, least_size) catch TooManyGroups(_) { break }
    if count > most + 1 or placed_by_definition(cut, coarser, table) is none {
      expect tree.cut_into_placing_strays(
        count,
        least_size,
        positions(size),
        (_, _) => -1.0,
      ) fails StraysFormGroup { count, most }
      continue
    }

    var asked = List<(Size, Size)>()
    found = tree.cut_into_placing_strays(count, least_size, positions(size), (a, b) => {
      asked.push((a, b))
      table[a][b]
    })

    expect found.count == count and found.members() == placed_by_definition(cut, coarser, table)
    expect Set.of(asked).size == asked.size
    expect asked.all(((a, b)) => a < b and (cut.labels[a] is none or cut.labels[b] is none))
    coarser = found.labels
    most = count
  }
}

// Each stray takes the nearest group that lies inside its group in `coarser`. Returns none if some
// stray has no such group.
fn placed_by_definition(
  cut: GroupsWithStrays,
  coarser: [Size],
  table: [List<F64>],
) -> List<List<Size>>? {
  before = cut.members()
  var after = copy before
  for stray in cut.strays() {
    means = before.map(group => group.sum(member => table[stray][member]) / F64(group.size))
    allowed = positions(cut.count).filter(group => coarser[before[group][0]] == coarser[stray])
    nearest = try allowed.min_by(group => (means[group], group))
    after[nearest].push(stray)
  }

  after.map(group => group.sorted()).sorted_by(group => group[0])
}

test "however the means round, placed cuts nest and flips change none" (
  seed: Int,
  size: ItemCount,
  linkage: Linkage,
  least_size: LeastSize,
  kind: Fractions,
) {
  table = fractional_table(seed, size, kind)
  tree = from_table(each(table, whole_table(seed | 1, size)), linkage)
  flipped = flipped_at_random(tree, seed)

  items = positions(size)
  var coarser = List<Size>.filled(size, 0)
  for count in 1..=size {
    _ = tree.cut_into_with_strays(count, least_size) catch TooManyGroups(_) { break }
    cut = tree.cut_into_placing_strays(
      count,
      least_size,
      items,
      (a, b) => table[a][b],
    ) catch StraysFormGroup(refusal) {
      expect flipped.cut_into_placing_strays(
        count,
        least_size,
        items,
        (a, b) => table[a][b],
      ) fails StraysFormGroup { count, most: refusal.most }
      break
    }

    expect cut.members().all(group => group.all(item => coarser[item] == coarser[group[0]]))
    expect flipped.cut_into_placing_strays(count, least_size, items, (a, b) => table[a][b]).labels
      == cut.labels
    coarser = cut.labels
  }
}
