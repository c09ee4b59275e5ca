// The three ways to say how far apart two groups are.

// - complete: the distance between their two farthest items.
// - average: the mean distance from an item of one to an item of the other.
// - ward: the square root of twice what joining them adds to the sum of squared distances from
//   each item to its group's center. It's meant for Euclidean distances.
pub type Linkage = complete | average | ward

// One of two groups that are being joined, as a third group sees it.
pub data Side { distance: F64, size: Size }

// Returns the distance from a third group to the union of a and b, which are `apart` from each
// other and no closer to the third.
//
// These are Lance and Williams's formulas.
pub inline fn distance_to_union(
  linkage: Linkage,
  a: Side,
  b: Side,
  apart: F64,
  third_size: Size,
) -> F64 {
  // The union is never closer than both of its sides. The nearest-neighbor chain depends on that.
  claim if a.distance.is_finite() and b.distance.is_finite() {
    result >= a.distance or result >= b.distance
  }

  (near, far) = if a.distance <= b.distance { (a, b) } else { (b, a) }
  distance = match linkage {
    :complete => far.distance
    :average => average(near, far)
    :ward => ward(near, far, apart, F64(third_size))
  }

  // The exact value is never below the near side's, so this can only undo rounding.
  if distance > near.distance { distance } else { near.distance }
}

inline fn average(near: Side, far: Side) -> F64 {
  share = F64(far.size) / (F64(near.size) + F64(far.size))
  near.distance + (far.distance - near.distance) * share
}

// The result is infinite only if the true distance is too large for an F64.
inline fn ward(near: Side, far: Side, apart: F64, third_size: F64) -> F64 {
  if far.distance == 0.0 { return 0.0 }

  // Distances are squared as fractions of the largest, so that their scale can't make the squares
  // overflow or vanish.
  near_ratio = near.distance / far.distance
  apart_ratio = apart / far.distance
  weighted = (F64(far.size) + third_size)
    + (F64(near.size) + third_size) * near_ratio * near_ratio
    - third_size * apart_ratio * apart_ratio
  far.distance * (weighted / (F64(near.size) + F64(far.size) + third_size)).sqrt()
}
