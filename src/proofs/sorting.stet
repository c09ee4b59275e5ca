// Why merges of mutually nearest groups are, once they're sorted, each of the closest two of all.
// None of this is compiled.

part of chain

// The same merges in order of height, with each one still after those that it builds on.
spec fn is_sorting(sorted: [Merge], found: [Merge], size: Int) -> Bool {
  sorted.size == found.size
    and are_numbered(found)
    and can_be_made(found, size)
    and can_be_made(sorted, size)
    and are_rising(sorted)
    and (every merge in sorted {
      merge.step < found.size and identical(merge, found[merge.step])
    })
    and (every step in 0..found.size {
      any merge in sorted { merge.step == step }
    })
    and every j in 0..sorted.size {
      every i in 0..j {
        sorted[i].step != sorted[j].step
          and (sorted[i].step < sorted[j].step or not involves(sorted[i], sorted[j].kept))
      }
    }
}

pub proof fn only_first_is_left(merges: [Merge], size: Int) {
  require size >= 0, merges.size == max(size - 1, 0), can_be_made(merges, size)

  claim every group in 1..size { is_absorbed(group, merges, merges.size) }

  if size > 0 {
    pigeonhole_in_range(merges, merge => merge.absorbed, 1, size)
  }
}

// A group only depends on which of its own merges have been made, and not on the others' order.
proof fn same_group(sorted: [Merge], found: [Merge], size: Int, made: Int, steps: Int, name: Int) {
  require is_sorting(sorted, found, size), 0 <= made <= sorted.size, 0 <= steps <= found.size
  require every i, merge in sorted {
    if merge.kept == name { (i < made) == (merge.step < steps) }
  }

  decreases made + steps

  claim identical(group_of(sorted, made, name), group_of(found, steps, name))

  if made > 0 and sorted[made - 1].kept != name {
    same_group(sorted, found, size, made - 1, steps, name)
  } else if steps > 0 and found[steps - 1].kept != name {
    same_group(sorted, found, size, made, steps - 1, name)
  } else if steps > 0 {
    last = sorted[made - 1]
    same_group(sorted, found, size, made - 1, steps - 1, name)
    same_group(sorted, found, size, made - 1, steps - 1, last.absorbed)
  }
}

// When the chain merged a, b was either whole or in parts. None of those was nearer to a than that
// merge's height, and joining them brought them no nearer.
proof fn is_no_nearer(
  measured: Distances,
  linkage: Linkage,
  sorted: [Merge],
  found: [Merge],
  at: Int,
  a: Int,
  made: Int,
  b: Int,
) {
  require is_sorting(sorted, found, measured.size()), are_mutually_nearest(measured, linkage, found)
  require 0 <= made <= at < sorted.size, involves(sorted[at], a)
  require 0 <= b < measured.size(), a != b, not is_absorbed(b, sorted, made)
  require every i in made..sorted.size {
    if involves(sorted[i], b) { sorted[i].step >= sorted[at].step }
  }

  decreases made

  spec first = group_of(sorted, at, a)
  spec second = group_of(sorted, made, b)

  claim sorted[at].height <= model.apart(measured, linkage, first, second)
  claim sorted[at].height <= model.apart(measured, linkage, second, first)

  size = measured.size()
  step = sorted[at].step
  same_group(sorted, found, size, at, step, a)
  if made > 0 and sorted[made - 1].kept != b {
    is_no_nearer(measured, linkage, sorted, found, at, a, made - 1, b)
  } else if made > 0 and sorted[made - 1].step >= step {
    is_no_nearer(measured, linkage, sorted, found, at, a, made - 1, b)
    is_no_nearer(measured, linkage, sorted, found, at, a, made - 1, sorted[made - 1].absorbed)
    step_is_own(found, step, a)
    prove second.step() > first.step()
  } else {
    same_group(sorted, found, size, made, step, b)
    prove every i in 0..step { found[i].absorbed != b }

    // b was whole at that step, so the merge was no higher than the distance to it.
    prove is_mutually_nearest(measured, linkage, found, step, found[step])
  }
}

// `at` is a merge that's still to come for a or b. We look for the one that the chain found first.
proof fn pair_is_no_closer(
  measured: Distances,
  linkage: Linkage,
  sorted: [Merge],
  found: [Merge],
  made: Int,
  a: Int,
  b: Int,
  at: Int,
) {
  require is_sorting(sorted, found, measured.size()), are_mutually_nearest(measured, linkage, found)
  require 0 <= made <= at < sorted.size, involves(sorted[at], a) or involves(sorted[at], b)
  require 0 <= a < measured.size(), 0 <= b < measured.size(), a != b
  require not is_absorbed(a, sorted, made), not is_absorbed(b, sorted, made)
  decreases sorted[at].step

  claim sorted[made].height <= apart_after(measured, linkage, sorted, made, a, b)

  earlier = sorted[made..].find_where(
    merge => merge.step < sorted[at].step and (involves(merge, a) or involves(merge, b))
  )
  if earlier is some(offset) {
    pair_is_no_closer(measured, linkage, sorted, found, made, a, b, made + offset)
  } else {
    (merged, other) = if involves(sorted[at], a) { (a, b) } else { (b, a) }
    same_group(sorted, found, measured.size(), at, sorted[at].step, merged)
    same_group(sorted, found, measured.size(), made, sorted[at].step, merged)
    is_no_nearer(measured, linkage, sorted, found, at, merged, made, other)
  }
}

proof fn sorted_are_closest(
  measured: Distances,
  linkage: Linkage,
  sorted: [Merge],
  found: [Merge],
) {
  require is_sorting(sorted, found, measured.size()), are_mutually_nearest(measured, linkage, found)
  require sorted.size == max(measured.size() - 1, 0)

  claim are_closest(measured, linkage, sorted)

  size = measured.size()
  only_first_is_left(sorted, size)
  prove every made, merge in sorted { is_closest(measured, linkage, sorted, made, merge) } by {
    same_group(sorted, found, size, made, merge.step, merge.kept)
    same_group(sorted, found, size, made, merge.step, merge.absorbed)
    prove every a in 0..size {
      every b in 0..size {
        if a != b and not is_absorbed(a, sorted, made) and not is_absorbed(b, sorted, made) {
          merge.height <= apart_after(measured, linkage, sorted, made, a, b)
        }
      }
    } by {
      if sorted.find_where(each => each.absorbed == max(a, b)) is some(at) {
        pair_is_no_closer(measured, linkage, sorted, found, made, a, b, at)
      }
    }
  }
}
