// Finds which groups to join, by a nearest-neighbor chain.
//
// The chain goes from a group to its nearest neighbor, and on from there, until it comes to two
// groups that are each other's nearest. Joining those brings nothing closer to any other group, so
// the rest of the chain still holds, and the whole hierarchy takes O(n²) time.

part proofs/sorting, proofs/table

import ./distances { Distance, Distances, Overflow }
import ./linkage { Linkage, Side, distance_to_union }
import ./model { Group }

// A group is named by its first item. In a merge, `kept` takes in `absorbed`, which comes later.
// `step` counts the merges that the chain found before this one.
pub data Merge { kept: Size, absorbed: Size, height: Distance, step: Size }

// Returns the merges that make one group of all the items, from the lowest to the highest.
pub fn merges(take distances: Distances, linkage: Linkage) -> List<Merge> fails Overflow {
  claim succeeds or linkage != :complete
  claim if succeeds { result.size == max(old distances.size() - 1, 0) }
  claim if succeeds {
    can_be_made(result, old distances.size()) and are_rising(result)
  }

  claim if succeeds { are_closest(old distances, linkage, result) }

  spec measured = distances
  found = follow_chain(distances, linkage)

  // The sort has to be stable, so that a merge stays after any of its own height that it builds on.
  order = found.sorted_indexes((a, b) => a.height < b.height)
  sorted = order.map(at => found[at])
  prove every at, merge in sorted { merge.step == order[at] }
  prove every step in 0..found.size {
    any merge in sorted { merge.step == step }
  } by {
    if order.find(step) is some(at) { prove sorted[at].step == step }
  }

  proof sorted_are_closest(measured, linkage, sorted, found)
  sorted
}

// Returns the merges in the order that the chain comes to them.
fn follow_chain(take distances: Distances, linkage: Linkage) -> List<Merge> fails Overflow {
  claim succeeds or linkage != :complete
  claim if succeeds { result.size == max(old distances.size() - 1, 0) }
  claim if succeeds {
    can_be_made(result, old distances.size()) and each_group_rises(result)
  }

  claim if succeeds {
    are_numbered(result) and are_mutually_nearest(old distances, linkage, result)
  }

  spec measured = distances
  size = distances.size()
  var groups = List<Size>.filled_by(size, item => item), sizes = List<Size>.filled(size, 1)
  var chain = List<Size>(), found = List<Merge>()
  while groups.size > 1 {
    invariant is_chain(chain, distances, groups)
    invariant every merge in found {
      if groups.has(merge.kept) { none_closer(distances, groups, merge.kept, merge.height) }
    }

    invariant is_up_to_date(measured, linkage, found, groups, sizes, distances)

    // The merges so far form trees, and each was between two groups that had no nearer neighbor.
    invariant can_be_made(found, size) and each_group_rises(found)
    invariant are_numbered(found) and are_mutually_nearest(measured, linkage, found)
    decreases groups.size

    merge = next_merge(edit chain, distances, groups, found.size)
    proof merges_stay_mutual(measured, linkage, found, merge)
    spec sizes_before = sizes
    spec before = distances
    spec groups_before = groups
    groups.remove(groups.find(merge.absorbed) else panic("the chain only has current groups"))
    prove every group in groups { groups_before.has(group) and group != merge.absorbed }
    update_distances(edit distances, groups, sizes, merge, linkage)
    prove every from in groups {
      every to in groups {
        if from != merge.kept and from != to {
          distances.at(from, to) >= before.at(from, to)
            or distances.at(from, to) >= before.at(from, merge.absorbed)
        }
      }
    }

    prove none_closer(distances, groups, merge.kept, merge.height)
    sizes[merge.kept] += sizes[merge.absorbed]
    proof table_stays_up_to_date(
      measured, linkage, found, merge, groups_before, sizes_before, before, groups, sizes,
      distances,
    )
    found.push(merge)
  }

  found
}

// Extends the chain until it ends in two groups that are each other's nearest, and takes them off.
fn next_merge(edit chain: List<Size>, distances: Distances, groups: [Size], step: Size) -> Merge {
  proved require groups.size > 1 and are_groups(groups, distances.size())
  proved require is_chain(chain, distances, groups)

  claim result.kept < result.absorbed and groups.has(result.kept) and groups.has(result.absorbed)
  claim result.height == distances.at(result.kept, result.absorbed) and result.step == step
  claim none_closer(distances, groups, result.kept, result.height)
  claim none_closer(distances, groups, result.absorbed, result.height)
  claim is_chain(chain, distances, groups)
  claim every group in chain { group != result.kept and group != result.absorbed }

  if chain.is_empty() { chain.push(groups[0]) }
  loop {
    invariant chain.size > 0 and is_chain(chain, distances, groups)
    decreases groups.size - chain.size

    tip = chain[chain.size - 1]
    (next, height) = nearest(distances, groups, tip)

    // A tie goes to the group that the chain came from, or it could go around in a circle.
    if chain.size > 1 and distances.between(chain[chain.size - 2], tip) <= height {
      previous = chain[chain.size - 2]
      chain.truncate(chain.size - 2)
      return Merge { kept: min(tip, previous), absorbed: max(tip, previous), height, step }
    }

    // This link is shorter than any before it, so it can't lead back to a group on the chain, whose
    // own link would then not have been to its nearest.
    prove every i in 1..chain.size { height < distances.at(chain[i - 1], chain[i]) }
    prove every i in 1..chain.size { chain[i - 1] != next }
    chain.push(next)
  }
}

// Returns the first of the groups that are nearest to `from`, and its distance.
fn nearest(distances: Distances, groups: [Size], from: Size) -> (Size, F64) {
  proved require groups.size > 1 and are_groups(groups, distances.size())

  claim result.0 != from and groups.has(result.0) and result.1 == distances.at(from, result.0)
  claim none_closer(distances, groups, from, result.1)

  var best = from, shortest = F64.infinity()
  for at, group in groups {
    invariant if best == from {
      shortest == F64.infinity() and every i in 0..at { groups[i] == from }
    } else {
      groups.has(best) and shortest == distances.at(from, best)
    }

    if group == from { continue }
    distance = distances.between(from, group)
    if distance < shortest { (best, shortest) = (group, distance) }
  }

  (best, shortest)
}

// Replaces the kept group's distances with those of the union.
fn update_distances(
  edit distances: Distances,
  groups: [Size],
  sizes: [Size],
  merge: Merge,
  linkage: Linkage,
) fails Overflow {
  proved require are_groups(groups, distances.size()) and not groups.has(merge.absorbed)
  proved require merge.kept < merge.absorbed < distances.size()

  claim succeeds or linkage != :complete
  claim distances.size() == old distances.size()
  claim others_are_unchanged(distances, old distances, merge.kept)
  claim every group in groups { is_no_closer(distances, old distances, merge, group) }
  claim if succeeds {
    every group in groups {
      is_combined(distances, old distances, sizes, merge, linkage, group)
    }
  }

  for at, group in groups {
    invariant every i in at..groups.size {
      identical(distances.at(merge.kept, groups[i]), (old distances).at(merge.kept, groups[i]))
    }

    if group == merge.kept { continue }
    kept = Side { distance: distances.between(merge.kept, group), size: sizes[merge.kept] }
    absorbed = Side {
      distance: distances.between(merge.absorbed, group),
      size: sizes[merge.absorbed],
    }

    distance = distance_to_union(linkage, kept, absorbed, merge.height, sizes[group])
    if not distance.is_finite() { fail Overflow {} }
    distances.set(merge.kept, group, distance)
  }
}

// Each merge is of two different groups, and neither has been absorbed by an earlier one.
pub spec fn can_be_made(merges: [Merge], size: Int) -> Bool {
  (every merge in merges { merge.kept < merge.absorbed < size }) and every j in 0..merges.size {
    every i in 0..j { not involves(merges[j], merges[i].absorbed) }
  }
}

pub spec fn are_rising(merges: [Merge]) -> Bool {
  every j in 0..merges.size {
    every i in 0..j { merges[i].height <= merges[j].height }
  }
}

pub spec fn is_absorbed(group: Int, merges: [Merge], made: Int) -> Bool {
  any at in 0..min(made, merges.size) { merges[at].absorbed == group }
}

// The group that has this name once the first `made` merges have been made.
pub spec fn group_of(merges: [Merge], made: Int, name: Int) -> Group {
  if not (0 < made <= merges.size) { return :item(name) }
  merge = merges[made - 1]
  before = group_of(merges, made - 1, name)
  if merge.kept != name { return before }
  :union(before, group_of(merges, made - 1, merge.absorbed), merge.height, merge.step)
}

pub spec fn apart_after(
  measured: Distances,
  linkage: Linkage,
  merges: [Merge],
  made: Int,
  a: Int,
  b: Int,
) -> F64 {
  model.apart(measured, linkage, group_of(merges, made, a), group_of(merges, made, b))
}

pub spec fn are_closest(measured: Distances, linkage: Linkage, merges: [Merge]) -> Bool {
  every at, merge in merges { is_closest(measured, linkage, merges, at, merge) }
}

// The merge is at its groups' distance, and no two groups are closer.
pub spec fn is_closest(
  measured: Distances,
  linkage: Linkage,
  merges: [Merge],
  made: Int,
  merge: Merge,
) -> Bool {
  merge.height == apart_after(measured, linkage, merges, made, merge.kept, merge.absorbed)
    and every a in 0..measured.size() {
      every b in 0..measured.size() {
        if a != b and not is_absorbed(a, merges, made) and not is_absorbed(b, merges, made) {
          merge.height <= apart_after(measured, linkage, merges, made, a, b)
        }
      }
    }
}

spec fn are_numbered(found: [Merge]) -> Bool {
  every at, merge in found { merge.step == at }
}

spec fn are_mutually_nearest(measured: Distances, linkage: Linkage, found: [Merge]) -> Bool {
  opaque

  every at, merge in found { is_mutually_nearest(measured, linkage, found, at, merge) }
}

// The merge is at its groups' distance, and no other group is nearer to either of them.
spec fn is_mutually_nearest(
  measured: Distances,
  linkage: Linkage,
  found: [Merge],
  made: Int,
  merge: Merge,
) -> Bool {
  merge.height == apart_after(measured, linkage, found, made, merge.kept, merge.absorbed)
    and every other in 0..measured.size() {
      if not is_absorbed(other, found, made) {
        (other == merge.kept
            or merge.height <= apart_after(measured, linkage, found, made, merge.kept, other))
          and (other == merge.absorbed
            or merge.height <= apart_after(measured, linkage, found, made, merge.absorbed, other))
      }
    }
}

// No merge is lower than one that it builds on.
spec fn each_group_rises(merges: [Merge]) -> Bool {
  every j in 0..merges.size {
    every i in 0..j {
      if involves(merges[j], merges[i].kept) { merges[i].height <= merges[j].height }
    }
  }
}

spec fn involves(merge: Merge, group: Int) -> Bool {
  group == merge.kept or group == merge.absorbed
}

spec fn are_groups(groups: [Size], size: Int) -> Bool {
  every j in 0..groups.size {
    groups[j] < size and every i in 0..j { groups[i] < groups[j] }
  }
}

spec fn none_closer(distances: Distances, groups: [Size], from: Int, limit: F64) -> Bool {
  every group in groups { group == from or limit <= distances.at(from, group) }
}

// The chain has no group twice, each link leads to a nearest neighbor, and none is longer than one
// before it.
spec fn is_chain(chain: [Size], distances: Distances, groups: [Size]) -> Bool {
  (every group in chain { groups.has(group) })
    and (every j in 0..chain.size {
      every i in 0..j { chain[i] != chain[j] }
    })
    and (every i in 1..chain.size {
      none_closer(distances, groups, chain[i - 1], distances.at(chain[i - 1], chain[i]))
    })
    and every j in 1..chain.size {
      every i in 1..j {
        distances.at(chain[j - 1], chain[j]) <= distances.at(chain[i - 1], chain[i])
      }
    }
}

spec fn others_are_unchanged(after: Distances, before: Distances, changed: Int) -> Bool {
  every a in 0..before.size() {
    every b in 0..before.size() {
      a == changed or b == changed or identical(after.at(a, b), before.at(a, b))
    }
  }
}

// The union is no closer to this group than the nearer of its two sides was.
spec fn is_no_closer(after: Distances, before: Distances, merge: Merge, group: Int) -> Bool {
  after.at(merge.kept, group) >= before.at(merge.kept, group)
    or after.at(merge.kept, group) >= before.at(merge.absorbed, group)
}

// The union's distance to this group is what the linkage makes of its two sides' distances.
spec fn is_combined(
  after: Distances,
  before: Distances,
  sizes: [Size],
  merge: Merge,
  linkage: Linkage,
  group: Size,
) -> Bool {
  group == merge.kept
    or (merge.kept < sizes.size
      and merge.absorbed < sizes.size
      and group < sizes.size
      and identical(
        after.at(merge.kept, group),
        distance_to_union(
          linkage,
          Side { distance: before.at(merge.kept, group), size: sizes[merge.kept] },
          Side { distance: before.at(merge.absorbed, group), size: sizes[merge.absorbed] },
          merge.height,
          sizes[group],
        ),
      ))
}
