import mergetrees { BadDistance, BadLeastSize, Linkage, Suggestion, TooManyGroups, Tree }
import random
import sim
import tasks
import ./samples {
  Count, Fractions, LeastSize, Point, all_pairs, any_tree, apart, arbitrary_table, euclidean,
  expect_fails_at_any_pair, flipped_at_random, fractional_table, from_table, negative_from_2_to_10,
  on_line, pairs_and_outlier, positions, scores_by_definition, two_pairs, values,
}

fn summary(suggestions: [Suggestion]) -> Text {
  suggestions.map(each => "{each.count} ({each.score.to_fixed(6)})").join(", ")
}

test "the best cut comes first, at any scale, and whether or not the leaves are ordered" {
  factor = each(1.0, 1.7e306, 5e-324)
  items = pairs_and_outlier.map(item => item * factor)
  var tree = on_line(items)
  if each(false, true) { tree.order_leaves(items, apart) }

  suggestions = tree.suggest_cuts(items, 2, 10, apart)
  expect summary(suggestions) == "3 (0.662605), 2 (0.628831)"
  expect values(suggestions[0].cut().members(), pairs_and_outlier)
    == [[0.0, 2.0], [10.0, 13.0], [30.0, 34.0]]
  expect values(suggestions[1].cut().members(), pairs_and_outlier)
    == [[0.0, 2.0, 10.0, 13.0], [30.0, 34.0]]
  expect summary(tree.suggest_cuts(items, 1, each(10, Int.max_value()), apart))
    == "2 (0.675926), 4 (0.662605), 3 (0.628831), 5 (0.433175), 6 (0.221429), 7 (0.000000)"
  expect tree.suggest_cuts(items, 3, 10, apart).is_empty()
  expect tree.suggest_cuts(items, 1, 1, apart).is_empty()
}

test "of two cuts with one count, the one with more joins is scored and suggested" {
  items = [0.0, 1.0, 3.0, 7.0, 20.0, 22.0, 60.0, 63.0]
  suggestions = on_line(items).suggest_cuts(items, 2, 10, apart)
  expect summary(suggestions) == "3 (0.841972), 2 (0.811311)"
  expect values(suggestions[0].cut().members(), items)
    == [[0.0, 1.0, 3.0, 7.0], [20.0, 22.0], [60.0, 63.0]]
  expect suggestions[0].cut().score(items, apart).overall.to_fixed(6) == "0.841972"
}

test "five clouds are found among wild points" {
  var rng = random.new(each(0..40))
  clouds = List.filled_by(300, at => Point {
    x: F64(at % 5) * 30.0 + rng.float() * 10.0,
    y: rng.float() * 10.0,
  })

  points = clouds + List.filled_by(6, _ => Point {
    x: rng.float() * 2000.0 - 1000.0,
    y: 300.0 + rng.float() * 1000.0,
  })

  tree = mergetrees.build(points, :average, euclidean)
  best = tree.suggest_cuts(points, 10, 20, euclidean)[0].cut()
  expect best.members() == positions(5).map(cloud => positions(300).filter(at => at % 5 == cloud))
  expect best.strays() == positions(306)[300..]
}

test "of equal scores, the cut with fewer groups comes first" {
  items = [5.0, 5.0, 5.0, 5.0]
  suggestions = on_line(items).suggest_cuts(items, 1, 4, apart)
  expect suggestions.map(each => (each.count, each.score)) == [(2, 0.0), (3, 0.0), (4, 0.0)]
}

test "there may be nothing to suggest" {
  tree = on_line(two_pairs)
  expect tree.suggest_cuts(two_pairs, 1, each(0, -1, Int.min_value()), apart).is_empty()
  expect tree.suggest_cuts(two_pairs, Int.max_value(), 5, apart).is_empty()
  few = two_pairs[..each(0, 1)]
  expect on_line(few).suggest_cuts(few, 1, 5, apart).is_empty()
}

test "suggesting refuses a least size below 1 or a bad distance" {
  tree = on_line(two_pairs)
  expect tree.suggest_cuts(two_pairs, 0, each(1, 5), apart) fails BadLeastSize { least_size: 0 }
  expect tree.suggest_cuts(two_pairs, 2, 5, negative_from_2_to_10) fails BadDistance {
    first: 1,
    second: 2,
    ..,
  }
}

test "suggesting refuses a bad least size before a bad distance" {
  tree = on_line(two_pairs)
  expect tree.suggest_cuts(two_pairs, 0, 5, negative_from_2_to_10) fails BadLeastSize {
    least_size: 0,
  }
}

test "suggesting fails as building does, whichever pair is at fault" {
  tree = on_line(pairs_and_outlier)
  least_size = each(1, 2, 3)
  expect_fails_at_any_pair(7, faulty => {
    _ = tree.suggest_cuts(positions(7), least_size, 5, (a, b) => faulty.distance(a, b))
  })
}

test "suggesting for the wrong number of items is a bug" {
  items = pairs_and_outlier[..each(4, 6)]
  tree = on_line(two_pairs)
  sim.allow_panics(1)
  expect tasks.isolated(() => tree.suggest_cuts(items, 1, 5, apart)) fails tasks.StopReport { .. }
}

test "each count is suggested with its cut's score, by any distances" (
  seed: Int,
  size: Count,
  linkage: Linkage,
  least_size: LeastSize,
  greatest_count: Count,
) {
  table = each(arbitrary_table(seed, size, 4), fractional_table(seed, size, each(Fractions.all)))
  expect_as_defined(any_tree(seed, size, linkage), table, least_size, greatest_count)
}

test "a suggestion has its cut's score where many strays join between one count and the next" {
  table = arbitrary_table(each(1, 2), 60, 1000)
  expect_as_defined(from_table(table, each(Linkage.all)), table, each(1, 2, 3, 5), 60)
}

test "scores stay in range and agree, however extreme the distances" (
  seed: Int,
  size: Count,
  least_size: LeastSize,
) {
  extremes = [0.0, 5e-324, 1.5e-323, 1e-300, 1.0, 4e269, 6e269, 1e308, F64.max_value()]
  lowest = each(0..extremes.size)
  kinds = extremes[lowest..].first_items(each(3, 9))
  table = arbitrary_table(seed, size, kinds.size)
    .map(row => row.map(kind => kinds[kind.to_int_clamped(0, kinds.size - 1)]))
  tree = from_table(table, :complete)
  for suggestion in tree.suggest_cuts(positions(size), least_size, size, (a, b) => table[a][b]) {
    scores = suggestion.cut().score(positions(size), (a, b) => table[a][b])
    expect (scores.of_items + [scores.overall, suggestion.score]).all(each => -1.0 <= each <= 1.0)
    expect suggestion.score.is_near(scores.overall, 1e-14)
  }
}

test "flips change no suggestion or score, even in its last digit" (
  seed: Int,
  size: Count,
  linkage: Linkage,
  least_size: LeastSize,
  flip_seed: Int,
) {
  table = fractional_table(seed, size, :small)
  original = from_table(table, linkage)
  flipped = flipped_at_random(original, flip_seed)

  items = positions(size)
  before = original.suggest_cuts(items, least_size, size, (a, b) => table[a][b])
  after = flipped.suggest_cuts(items, least_size, size, (a, b) => table[a][b])
  expect after.map(each => (each.count, each.score)) == before.map(each => (each.count, each.score))
  for at, suggestion in after {
    expect suggestion.cut().score(items, (a, b) => table[a][b])
      == before[at].cut().score(items, (a, b) => table[a][b])
  }
}

fn expect_as_defined(tree: Tree, table: [List<F64>], least_size: Int, greatest_count: Int) {
  var asked = List<(Size, Size)>()
  suggestions = tree.suggest_cuts(positions(tree.size), least_size, greatest_count, (a, b) => {
    asked.push((a, b))
    table[a][b]
  })

  expect asked.sorted() == all_pairs(tree.size)
  for at in 1..suggestions.size {
    (better, worse) = (suggestions[at - 1], suggestions[at])
    expect (-better.score, better.count) < (-worse.score, worse.count)
  }

  var expected_size = 0
  for count in 2..=greatest_count {
    cut = tree.cut_into_with_strays(count, least_size) catch TooManyGroups(_) { continue }
    suggestion =
      suggestions.first_where(each => each.count == count) else panic("a count is missing")
    expect suggestion.cut().labels == cut.labels
    expect suggestion.score.is_near(scores_by_definition(cut, table).overall, 1e-14)
    expected_size += 1
  }

  expect suggestions.size == expected_size
}
