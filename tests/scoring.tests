import mergetrees { BadDistance, GroupsWithStrays, Linkage, Scores, TooFewGroups }
import sim
import tasks
import ./samples {
  Count, Fractions, LeastSize, all_pairs, any_tree, apart, arbitrary_table,
  expect_fails_at_any_pair, fractional_table, negative_from_2_to_10, on_line, pairs_and_outlier,
  positions, scores_by_definition, two_pairs,
}

test "items score by their means, and a stray or a lone item scores 0, at any scale" {
  factor = each(1.0, 3e306, 5e-324)
  items = two_pairs.map(item => item * factor)
  tree = on_line(items)
  cut = tree.cut_into_with_strays(2, 2)
  expect cut.members() == [[0, 1], [2, 3]] and cut.strays() == [4]
  for scores in [cut.score(items, apart), tree.cut_into(3).score(items, apart)] {
    expect are_near(scores.of_items, [5.0 / 6.0, 4.0 / 5.0, 5.0 / 9.0, 9.0 / 13.0, 0.0])
    expect scores.overall.to_fixed(6) == "0.576239" and scores.nearest_groups == [1, 1, 0, 0, 1]
  }
}

test "a huge distance doesn't blur the tiny ones beside it" {
  items = two_pairs.map(item => if item == 50.0 { F64.max_value() } else { item * 5e-324 })
  scores = on_line(items).cut_into(3).score(items, apart)
  expect are_near(scores.of_items, [5.0 / 6.0, 4.0 / 5.0, 5.0 / 9.0, 9.0 / 13.0, 0.0])
}

test "where means tie, the nearest group is the lowest" {
  cut = on_line(pairs_and_outlier).cut_into_with_strays(3, 2)
  everywhere = each(0.0, 1.0, F64.max_value())
  scores = cut.score(pairs_and_outlier, (_, _) => everywhere)
  expect scores.nearest_groups == [0, 1, 1, 0, 0, 0, 0]
  expect scores.overall == 0.0 and scores.of_items.all(score => score == 0.0)
}

test "a cut with fewer than two groups has no score" {
  items = pairs_and_outlier
  tree = on_line(items)
  expect tree.cut_at_height_with_strays(1.0, 2).score(items, apart) fails TooFewGroups { count: 0 }
  expect tree.cut_at_height_with_strays(2.0, 2).score(items, apart) fails TooFewGroups { count: 1 }
  expect tree.cut_into(1).score(items, apart) fails TooFewGroups { count: 1 }
  expect on_line([]).cut_into(0).score(items[..0], apart) fails TooFewGroups { count: 0 }
}

test "scoring refuses a bad distance between two items" {
  cut = on_line(two_pairs).cut_into_with_strays(2, 2)
  expect cut.score(two_pairs, negative_from_2_to_10) fails BadDistance { first: 1, second: 2, .. }
}

test "scoring refuses too few groups before a bad distance" {
  cut = on_line(two_pairs).cut_into(1)
  expect cut.score(two_pairs, negative_from_2_to_10) fails TooFewGroups { count: 1 }
}

test "scoring fails as building does, whichever pair is at fault" {
  cut = on_line(pairs_and_outlier).cut_at_height_with_strays(3.0, 2)
  expect_fails_at_any_pair(7, faulty => {
    _ = cut.score(positions(7), (a, b) => faulty.distance(a, b))
  })
}

test "scoring the wrong number of items is a bug" {
  items = pairs_and_outlier[..each(4, 6)]
  tree = on_line(two_pairs)
  sim.allow_panics(2)
  expect tasks.isolated(() => tree.cut_into(2).score(items, apart)) fails tasks.StopReport { .. }
  expect tasks.isolated(
    () => tree.cut_into_with_strays(2, 2).score(items, apart)
  ) fails tasks.StopReport { .. }
}

test "any cut scores as defined, and each pair is measured once" (
  seed: Int,
  size: Count,
  linkage: Linkage,
  least_size: LeastSize,
) {
  tree = any_tree(seed, size, linkage)
  table = each(arbitrary_table(seed, size, 4), fractional_table(seed, size, each(Fractions.all)))
  for height in tree.joins.map(join => join.height) + [-1.0] {
    cut = tree.cut_at_height_with_strays(height, least_size)
    if cut.count < 2 { continue }
    var asked = List<(Size, Size)>()
    scores = cut.score(positions(size), (a, b) => {
      asked.push((a, b))
      table[a][b]
    })

    expect asked.sorted() == all_pairs(size)
    expected = scores_by_definition(cut, table)
    expect scores.nearest_groups == expected.nearest_groups
    expect are_near(scores.of_items + [scores.overall], expected.of_items + [expected.overall])
  }
}

fn are_near(found: [F64], expected: [F64]) -> Bool {
  found.size == expected.size
    and positions(found.size).all(at => found[at].is_near(expected[at], 1e-14))
}
