// The three ways to say how far apart two groups are.

part proofs/ward

// - complete: the distance between their two farthest items.
// - average: the mean distance from an item of one to an item of the other.
// - ward: the square root of twice what joining them adds to the sum of squared distances from
//   each item to its group's center. It's meant for Euclidean distances.
pub type Linkage = complete | average | ward

// One of two groups that are being joined, as a third group sees it.
pub data Side { distance: F64, size: Size }

// Returns the distance from a third group to the union of a and b, which are `apart` from each
// other and no closer to the third.
//
// These are Lance and Williams's formulas.
pub inline fn distance_to_union(
  linkage: Linkage,
  a: Side,
  b: Side,
  apart: F64,
  third_size: Size,
) -> F64 {
  // The union is never closer than both of its sides. The nearest-neighbor chain depends on that.
  claim if a.distance.is_finite() and b.distance.is_finite() {
    result >= a.distance or result >= b.distance
  }

  claim if linkage == :complete and a.distance.is_finite() and b.distance.is_finite() {
    result == if a.distance >= b.distance { a.distance } else { b.distance }
  }

  claim if linkage == :average and are_moderate(a, b) { is_weighted_mean(result, a, b) }

  spec is_moderate_ward = linkage == :ward
    and are_moderate(a, b)
    and 1 <= third_size <= max_moderate_size
    and (a.distance >= min_moderate_distance or b.distance >= min_moderate_distance)
    and 0.0 <= apart <= a.distance
    and apart <= b.distance

  claim if is_moderate_ward { is_ward_distance(result, a, b, apart, F64(third_size)) }

  (near, far) = if a.distance <= b.distance { (a, b) } else { (b, a) }
  distance = match linkage {
    :complete => far.distance
    :average => average(near, far)
    :ward => ward(near, far, apart, F64(third_size))
  }

  proof if is_moderate_ward {
    ward_is_accurate(
      near.distance,
      far.distance,
      apart,
      F64(near.size),
      F64(far.size),
      F64(third_size),
    )
  }

  // The exact value is never below the near side's, so this can only undo rounding.
  if distance > near.distance { distance } else { near.distance }
}

inline fn average(near: Side, far: Side) -> F64 {
  share = F64(far.size) / (F64(near.size) + F64(far.size))
  near.distance + (far.distance - near.distance) * share
}

// The result is infinite only if the true distance is too large for an F64.
inline fn ward(near: Side, far: Side, apart: F64, third_size: F64) -> F64 {
  if far.distance == 0.0 { return 0.0 }

  // Distances are squared as fractions of the largest, so that their scale can't make the squares
  // overflow or vanish.
  near_ratio = near.distance / far.distance
  apart_ratio = apart / far.distance
  weighted = (F64(far.size) + third_size)
    + (F64(near.size) + third_size) * near_ratio * near_ratio
    - third_size * apart_ratio * apart_ratio
  far.distance * (weighted / (F64(near.size) + F64(far.size) + third_size)).sqrt()
}

// The claims compare those with the formulas as textbooks give them. The prover can only bound
// rounding while every value is below 1e60, so these limits are the proofs' and not the code's.

const min_moderate_distance = 1e-12
pub const max_moderate_distance = 1e12
pub const max_moderate_size = 1_000_000_000

pub spec fn are_moderate(a: Side, b: Side) -> Bool {
  0.0 <= a.distance <= max_moderate_distance
    and 0.0 <= b.distance <= max_moderate_distance
    and 1 <= a.size <= max_moderate_size
    and 1 <= b.size <= max_moderate_size
}

pub spec fn is_weighted_mean(found: F64, a: Side, b: Side) -> Bool {
  mean = (F64(a.size) * a.distance + F64(b.size) * b.distance) / (F64(a.size) + F64(b.size))
  (found - mean).abs() <= (a.distance + b.distance) * 2e-15 + 1e-40
}

spec fn is_ward_distance(found: F64, a: Side, b: Side, apart: F64, third_size: F64) -> Bool {
  if a.distance <= b.distance {
    is_ward_root(found, a.distance, b.distance, apart, F64(a.size), F64(b.size), third_size)
  } else {
    is_ward_root(found, b.distance, a.distance, apart, F64(b.size), F64(a.size), third_size)
  }
}

// The groups' sizes are i, j and k.
spec fn is_ward_root(found: F64, near: F64, far: F64, apart: F64, i: F64, j: F64, k: F64) -> Bool {
  squared = ((i + k) * near * near + (j + k) * far * far - k * apart * apart) / (i + j + k)
  (found * found - squared).abs() <= far * far * 1e-13
}
