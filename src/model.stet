// A plain, slow account of how far apart two groups are, for claims to compare the code with. It
// keeps no table, and works each distance out again from those between the items.

part proofs/average, proofs/complete

import ./distances { Distances }
import ./linkage {
  Linkage, Side, are_moderate, distance_to_union, is_weighted_mean, max_moderate_size,
}

// A union has its two parts, the height that they were joined at, and the step that joined them.
pub spec type Group = item(Int) | union(Group, Group, F64, Int)

pub spec fn Group.size(self) -> Int {
  claim result >= 1

  match self {
    :item(_) => 1
    :union(left, right, _, _) => left.size() + right.size()
  }
}

pub spec fn Group.items(self) -> [Int] {
  match self {
    :item(item) => [item]
    :union(left, right, _, _) => left.items() + right.items()
  }
}

// Single items are there before the first step.
pub spec fn Group.step(self) -> Int {
  match self {
    :item(_) => -1
    :union(_, _, _, step) => max(step, 0)
  }
}

// Splits one group into its parts, and combines their distances to the other. Splitting either
// gives the same answer but for rounding, and the code rounds as if it split the newer one.
pub spec fn apart(measured: Distances, linkage: Linkage, a: Group, b: Group) -> F64 {
  decreases a.size() + b.size()

  (newer, other) = if a.step() >= b.step() { (a, b) } else { (b, a) }
  match newer {
    :item(first) => if other is :item(second) { measured.at(first, second) } else { 0.0 }
    :union(left, right, height, _) => distance_to_union(
      linkage,
      Side { distance: apart(measured, linkage, left, other), size: weight(left) },
      Side { distance: apart(measured, linkage, right, other), size: weight(right) },
      height,
      weight(other),
    )
  }
}

// The sum of the distances from each item of one group to each item of the other.
pub spec fn total(measured: Distances, a: Group, b: Group) -> F64 {
  decreases a.size() + b.size()

  (newer, other) = if a.step() >= b.step() { (a, b) } else { (b, a) }
  match newer {
    :item(first) => if other is :item(second) { measured.at(first, second) } else { 0.0 }
    :union(left, right, _, _) => total(measured, left, other) + total(measured, right, other)
  }
}

// Whether `found` is the mean of the distances between two groups, given their sum. For each item,
// rounding may add an error of 1e-13 of `limit`, which no distance exceeds.
pub spec fn is_near_mean(found: F64, sum: F64, a_size: Int, b_size: Int, limit: F64) -> Bool {
  opaque

  if not (a_size >= 1 and b_size >= 1 and a_size + b_size <= max_moderate_size) { return false }
  slack = F64(a_size + b_size) * limit * 1e-13
  0.0 <= found <= limit + slack
    and 0.0 <= sum <= 1e40
    and (found - sum / (F64(a_size) * F64(b_size))).abs() <= slack
}

// A proof's groups can have more items than any list could, but code takes a Size.
pub spec fn weight(group: Group) -> Size { min(group.size(), 1 << 56) }
