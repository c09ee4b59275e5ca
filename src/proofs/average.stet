// The model's average linkage is that of the definition, to within rounding. None of this is
// compiled.

part of model

// `limit` is any number that no distance between the two groups' items exceeds.
pub proof fn average_is_mean(measured: Distances, a: Group, b: Group, limit: F64) {
  require a.size() + b.size() <= max_moderate_size, 1e-11 <= limit <= 1e11
  require every x in a.items() {
    every y in b.items() { measured.at(x, y) <= limit }
  }

  decreases a.size() + b.size()

  claim is_near_mean(
    apart(measured, :average, a, b),
    total(measured, a, b),
    a.size(),
    b.size(),
    limit,
  )

  (newer, other) = if a.step() >= b.step() { (a, b) } else { (b, a) }

  found = apart(measured, :average, a, b)
  if newer is :union(left, right, height, _) {
    average_is_mean(measured, left, other, limit)
    average_is_mean(measured, right, other, limit)
    first = Side { distance: apart(measured, :average, left, other), size: weight(left) }
    second = Side { distance: apart(measured, :average, right, other), size: weight(right) }
    is_moderate(first.distance, total(measured, left, other), left.size(), other.size(), limit)
    means_combine(
      found,
      first,
      second,
      total(measured, left, other),
      total(measured, right, other),
      other.size(),
      limit,
    )

    sum = total(measured, a, b)
    sides_swap(found, sum, newer.size(), other.size(), limit)
  } else {
    prove 0.0 <= found <= limit
    prove is_near_mean(found, found, 1, 1, limit)
  }
}

proof fn is_moderate(found: F64, sum: F64, a_size: Int, b_size: Int, limit: F64) {
  require is_near_mean(found, sum, a_size, b_size, limit), 1e-11 <= limit <= 1e11

  claim 0.0 <= found <= 1e12
}

proof fn sides_swap(found: F64, sum: F64, a_size: Int, b_size: Int, limit: F64) {
  require is_near_mean(found, sum, a_size, b_size, limit)

  claim is_near_mean(found, sum, b_size, a_size, limit)
}

// A weighted mean is no further out than the worse of its parts, plus its own rounding.
proof fn means_combine(
  found: F64,
  a: Side,
  b: Side,
  a_total: F64,
  b_total: F64,
  third_size: Int,
  limit: F64,
) {
  require a.size >= 1,
    b.size >= 1,
    third_size >= 1,
    a.size + b.size + third_size <= max_moderate_size
  require 1e-11 <= limit <= 1e11
  require is_near_mean(a.distance, a_total, a.size, third_size, limit)
  require is_near_mean(b.distance, b_total, b.size, third_size, limit)
  require found >= 0.0, is_weighted_mean(found, a, b)

  claim is_near_mean(found, a_total + b_total, a.size + b.size, third_size, limit)

  (i, j, k) = (F64(a.size), F64(b.size), F64(third_size))
  count = a.size + b.size + third_size
  slack = F64(count) * limit * 1e-13
  slack_grows(a.size + third_size, count, limit)
  (a_mean, b_mean) = (a_total / (i * k), b_total / (j * k))
  mean_is_bounded(a.distance, a_total, i, k, F64(a.size + third_size) * limit * 1e-13, slack, limit)
  mean_is_bounded(b.distance, b_total, j, k, F64(b.size + third_size) * limit * 1e-13, slack, limit)
  sizes_add_exactly(a.size, b.size)
  means_weigh_sums(a_total, b_total, i, j, k, limit)
  errors_combine(a.distance, b.distance, a_mean, b_mean, i, j, slack - limit * 8e-14, limit)
  of_distances = (i * a.distance + j * b.distance) / (i + j)
  of_means = (i * a_mean + j * b_mean) / (i + j)
  rounding_is_small(found, of_distances, a.distance, b.distance, limit)
  errors_add(found, of_distances, of_means, (a_total + b_total) / ((i + j) * k), slack, limit)
  stays_in_limit(found, of_distances, slack, limit)
}

// The prover only follows a few roundings at once, so each of those steps is a lemma.

proof fn slack_grows(fewer: Int, count: Int, limit: F64) {
  require 1 <= fewer < count <= max_moderate_size, 1e-11 <= limit <= 1e11

  spec slack = F64(count) * limit * 1e-13

  claim 0.0 <= slack <= limit * 1e-3
  claim F64(fewer) * limit * 1e-13 <= slack - limit * 8e-14
  claim 0.0 <= slack - limit * 8e-14 <= limit * 1e-2
}

proof fn mean_is_bounded(found: F64, sum: F64, i: F64, k: F64, own: F64, slack: F64, limit: F64) {
  require 1.0 <= i <= 1e9,
    1.0 <= k <= 1e9,
    1e-11 <= limit <= 1e11,
    0.0 <= slack <= limit * 1e-3,
    own <= slack - limit * 8e-14
  require 0.0 <= found <= limit + own, 0.0 <= sum <= 1e40, (found - sum / (i * k)).abs() <= own

  claim 0.0 <= sum / (i * k) <= 1.1 * limit
  claim found <= limit + (slack - limit * 8e-14) + limit * 1e-15
  claim found <= 1.1 * limit
}

proof fn sizes_add_exactly(a: Int, b: Int) {
  require 1 <= a <= max_moderate_size, 1 <= b <= max_moderate_size

  claim identical(F64(a + b), F64(a) + F64(b))
}

proof fn means_weigh_sums(a: F64, b: F64, i: F64, j: F64, k: F64, limit: F64) {
  require 1.0 <= i <= 1e9, 1.0 <= j <= 1e9, 1.0 <= k <= 1e9, 1e-11 <= limit <= 1e11
  require 0.0 <= a <= 1e40, 0.0 <= a / (i * k) <= 1.1 * limit
  require 0.0 <= b <= 1e40, 0.0 <= b / (j * k) <= 1.1 * limit

  spec of_means = (i * (a / (i * k)) + j * (b / (j * k))) / (i + j)

  claim ((a + b) / ((i + j) * k) - of_means).abs() <= limit * 1e-14
  claim ((a + b) / ((i + j) * k)).abs() <= 1e12 and of_means.abs() <= 1e12
  claim 0.0 <= a + b <= 1e40

  mean_gives_sum(a, i, k, limit)
  near_sums_combine(a / k, b / k, a / (i * k), b / (j * k), i, j, limit)
  mean = (a + b) / ((i + j) * k)
  between = (a / k + b / k) / (i + j)
  both_are_near(mean, between, of_means, limit)
}

proof fn mean_gives_sum(sum: F64, i: F64, k: F64, limit: F64) {
  require 1.0 <= i <= 3e9, 1.0 <= k <= 1e9, 0.0 <= sum <= 1e40, 1e-11 <= limit <= 1e11
  require 0.0 <= sum / (i * k) <= 1.2 * limit

  claim (i * (sum / (i * k)) - sum / k).abs() <= i * limit * 1e-15
  claim 0.0 <= sum / k <= 1.3 * i * limit and sum <= 1e39
}

proof fn near_sums_combine(a: F64, b: F64, x: F64, y: F64, i: F64, j: F64, limit: F64) {
  require 1.0 <= i <= 1e9, 1.0 <= j <= 1e9, 1e-11 <= limit <= 1e11
  require 0.0 <= x <= 1.1 * limit, 0.0 <= y <= 1.1 * limit
  require 0.0 <= a <= 1.3 * i * limit, 0.0 <= b <= 1.3 * j * limit
  require (i * x - a).abs() <= i * limit * 1e-15, (j * y - b).abs() <= j * limit * 1e-15

  claim ((a + b) / (i + j) - (i * x + j * y) / (i + j)).abs() <= limit * 5e-15
  claim 0.0 <= (a + b) / (i + j) <= 1.4 * limit
  claim ((i * x + j * y) / (i + j)).abs() <= 1e12
}

proof fn both_are_near(a: F64, between: F64, b: F64, limit: F64) {
  require 1e-11 <= limit <= 1e11, 0.0 <= between <= 1.4 * limit, 0.0 <= a <= 1e41, b.abs() <= 1e12
  require (a - between).abs() <= between * 2e-15 + 1e-29, (between - b).abs() <= limit * 5e-15

  claim (a - b).abs() <= limit * 1e-14 and a.abs() <= 1e12
}

proof fn errors_combine(
  a: F64,
  b: F64,
  a_mean: F64,
  b_mean: F64,
  i: F64,
  j: F64,
  slack: F64,
  limit: F64,
) {
  require 1.0 <= i <= 1e9, 1.0 <= j <= 1e9, 1e-11 <= limit <= 1e11, 0.0 <= slack <= limit * 1e-2
  require 0.0 <= a <= limit + slack + limit * 1e-15,
    0.0 <= a_mean <= 1.1 * limit,
    (a - a_mean).abs() <= slack
  require 0.0 <= b <= limit + slack + limit * 1e-15,
    0.0 <= b_mean <= 1.1 * limit,
    (b - b_mean).abs() <= slack

  spec combined = (i * a + j * b) / (i + j)

  claim 0.0 <= combined <= limit + slack + limit * 1e-14
  claim combined <= 2e11
  claim (combined - (i * a_mean + j * b_mean) / (i + j)).abs() <= slack + limit * 1e-14
}

proof fn rounding_is_small(found: F64, exact: F64, a: F64, b: F64, limit: F64) {
  require 1e-11 <= limit <= 1e11, 0.0 <= a <= 1.1 * limit, 0.0 <= b <= 1.1 * limit
  require 0.0 <= exact <= 2e11, (found - exact).abs() <= (a + b) * 2e-15 + 1e-40

  claim (found - exact).abs() <= limit * 1e-14 and found.abs() <= 1e12 and exact.abs() <= 1e12
}

proof fn errors_add(
  found: F64,
  of_distances: F64,
  of_means: F64,
  mean: F64,
  slack: F64,
  limit: F64,
) {
  require 1e-11 <= limit <= 1e11, 0.0 <= slack <= limit * 1e-3
  require found.abs() <= 1e12, of_distances.abs() <= 1e12, of_means.abs() <= 1e12
  require (found - of_distances).abs() <= limit * 1e-14
  require (of_distances - of_means).abs() <= slack - limit * 8e-14 + limit * 1e-14
  require (mean - of_means).abs() <= limit * 1e-14, mean.abs() <= 1e12

  claim (found - mean).abs() <= slack
}

proof fn stays_in_limit(found: F64, of_distances: F64, slack: F64, limit: F64) {
  require 1e-11 <= limit <= 1e11, 0.0 <= slack <= limit * 1e-3, found.abs() <= 1e12
  require 0.0 <= of_distances <= limit + (slack - limit * 8e-14) + limit * 1e-14
  require (found - of_distances).abs() <= limit * 1e-14

  claim found <= limit + slack
}
