// Why the chain's table always holds the distances that the model gives. None of this is compiled.

part of chain

// `groups` are those that the merges leave, and `sizes` and `distances` are theirs.
spec fn is_up_to_date(
  measured: Distances,
  linkage: Linkage,
  found: [Merge],
  groups: [Size],
  sizes: [Size],
  distances: Distances,
) -> Bool {
  opaque

  sizes.size == measured.size()
    and (every name in 0..sizes.size { groups.has(name) != is_absorbed(name, found, found.size) })
    and (every name in 0..sizes.size {
      if groups.has(name) { sizes[name] == group_of(found, found.size, name).size() }
    })
    and every a in groups {
      every b in groups {
        a == b
          or identical(distances.at(a, b), apart_after(measured, linkage, found, found.size, a, b))
      }
    }
}

// A group's step is that of a merge that kept its name, so no two groups share one.
proof fn step_is_own(found: [Merge], made: Int, name: Int) {
  require 0 <= made <= found.size, are_numbered(found)

  spec step = group_of(found, made, name).step()

  claim step == -1 or (0 <= step < made and found[step].kept == name)

  if made > 0 { step_is_own(found, made - 1, name) }
}

proof fn earlier_groups_stay(found: [Merge], merge: Merge, made: Int, name: Int) {
  require 0 <= made <= found.size

  claim identical(group_of(found + [merge], made, name), group_of(found, made, name))

  if made > 0 {
    earlier_groups_stay(found, merge, made - 1, name)
    earlier_groups_stay(found, merge, made - 1, found[made - 1].absorbed)
  }
}

proof fn groups_after_merge(found: [Merge], merge: Merge, name: Int) {
  spec before = group_of(found, found.size, name)
  spec absorbed = group_of(found, found.size, merge.absorbed)

  claim identical(
    group_of(found + [merge], found.size + 1, name),
    if name == merge.kept {
      Group.union(before, absorbed, merge.height, merge.step)
    } else {
      before
    },
  )
}

proof fn merges_stay_mutual(measured: Distances, linkage: Linkage, found: [Merge], merge: Merge) {
  require are_mutually_nearest(measured, linkage, found)
  require is_mutually_nearest(measured, linkage, found, found.size, merge)

  claim are_mutually_nearest(measured, linkage, found + [merge])

  longer = found + [merge]
  prove every at in 0..longer.size {
    is_mutually_nearest(measured, linkage, longer, at, longer[at])
  } by {
    prove is_mutually_nearest(measured, linkage, found, at, longer[at])
    earlier_groups_stay(found, merge, at, longer[at].kept)
  }
}

proof fn table_stays_up_to_date(
  measured: Distances,
  linkage: Linkage,
  found: [Merge],
  merge: Merge,
  groups: [Size],
  sizes: [Size],
  before: Distances,
  new_groups: [Size],
  new_sizes: [Size],
  after: Distances,
) {
  require is_up_to_date(measured, linkage, found, groups, sizes, before)
  require are_numbered(found), merge.step == found.size
  require merge.kept < merge.absorbed < sizes.size,
    groups.has(merge.kept),
    groups.has(merge.absorbed)
  require before.size() == sizes.size, new_sizes.size == sizes.size
  require every name in new_groups {
    name < sizes.size and groups.has(name) and name != merge.absorbed
  }

  require every name in groups { name == merge.absorbed or new_groups.has(name) }
  require every name, size in sizes {
    new_sizes[name] == if name == merge.kept { size + sizes[merge.absorbed] } else { size }
  }

  require others_are_unchanged(after, before, merge.kept)
  require every name in new_groups { is_combined(after, before, sizes, merge, linkage, name) }

  claim is_up_to_date(measured, linkage, found + [merge], new_groups, new_sizes, after)

  longer = found + [merge]

  prove every name in 0..sizes.size {
    if new_groups.has(name) {
      new_sizes[name] == group_of(longer, longer.size, name).size()
    }
  } by {
    groups_after_merge(found, merge, name)
  }

  prove every a in new_groups {
    every b in new_groups {
      if a != b {
        identical(after.at(a, b), apart_after(measured, linkage, longer, longer.size, a, b))
      }
    }
  } by {
    if a == merge.kept or b == merge.kept {
      other = if a == merge.kept { b } else { a }
      step_is_own(found, found.size, other)
    }
  }
}
