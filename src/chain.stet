// Finds which groups to join, by a nearest-neighbor chain.
//
// The chain goes from a group to its nearest neighbor, and on from there, until it comes to two
// groups that are each other's nearest. Joining those brings nothing closer to any other group, so
// the rest of the chain still holds, and the whole hierarchy takes O(n²) time.

import ./distances { Distances }
import ./linkage { Linkage, Side, distance_to_union }

// A group is named by its first item. In a merge, `kept` takes in `absorbed`, which comes later.
pub data Merge { kept: Size, absorbed: Size, height: F64 }

// A result that's worked out from the distances doesn't fit in an F64.
pub data Overflow {}

Overflow is Shown {
  fn text(self) -> Text { "the distances are too large to combine, so scale them down" }
}

// Returns the merges that make one group of all the items, from the lowest to the highest.
pub fn merges(take distances: Distances, linkage: Linkage) -> List<Merge> fails Overflow {
  found = follow_chain(distances, linkage)

  // The sort has to be stable, so that a merge stays after any of its own height that it builds on.
  found.sorted_indexes((a, b) => a.height < b.height).map(at => found[at])
}

// Returns the merges in the order that the chain comes to them.
fn follow_chain(take distances: Distances, linkage: Linkage) -> List<Merge> fails Overflow {
  var groups = List<Size>.filled_by(distances.size(), item => item)
  var sizes = List<Size>.filled(distances.size(), 1)
  var chain = List<Size>(), found = List<Merge>()
  while groups.size > 1 {
    if chain.is_empty() { chain.push(groups[0]) }
    tip = chain[chain.size - 1]
    (next, height) = nearest(distances, groups, tip)

    // A tie goes to the group that the chain came from, or it could go around in a circle.
    if chain.size == 1 or height < distances.between(tip, chain[chain.size - 2]) {
      chain.push(next)
      continue
    }

    previous = chain[chain.size - 2]
    chain.truncate(chain.size - 2)
    merge = Merge { kept: min(tip, previous), absorbed: max(tip, previous), height }
    groups.retain(group => group != merge.absorbed)
    update_distances(edit distances, groups, sizes, merge, linkage)
    sizes[merge.kept] += sizes[merge.absorbed]
    found.push(merge)
  }

  found
}

// Returns the first of the groups that are nearest to `from`, and its distance.
fn nearest(distances: Distances, groups: [Size], from: Size) -> (Size, F64) {
  var best = from, shortest = F64.infinity()
  for group in groups {
    if group == from { continue }
    distance = distances.between(from, group)
    if distance < shortest { (best, shortest) = (group, distance) }
  }

  (best, shortest)
}

// Replaces the kept group's distances with those of the union.
fn update_distances(
  edit distances: Distances,
  groups: [Size],
  sizes: [Size],
  merge: Merge,
  linkage: Linkage,
) fails Overflow {
  for group in groups {
    if group == merge.kept { continue }
    kept = Side { distance: distances.between(merge.kept, group), size: sizes[merge.kept] }
    absorbed = Side {
      distance: distances.between(merge.absorbed, group),
      size: sizes[merge.absorbed],
    }

    distance = distance_to_union(linkage, kept, absorbed, merge.height, sizes[group])
    if not distance.is_finite() { fail Overflow {} }
    distances.set(merge.kept, group, distance)
  }
}
