// Scores one cut.
//
// It takes the groups two at a time, so that each item only needs one running total, however many
// groups there are.

import ./distances { BadDistance, measure_pair }
import ./silhouette { Amount, MeanScore, is_score }

pub data Scores {
  // The mean of `of_items`, strays included.
  overall: F64,

  // For each item, its score. That's 0 if it's a stray, or alone in its group.
  of_items: List<F64>,

  // For each item, the other group at the smallest mean distance, or the first of several that tie.
  nearest_groups: List<Size>,
}

data Neighbor { group: Size, mean: Amount }

// For each item, its total distance to the group that's being measured, and the nearest so far.
type Tally { totals: List<Amount>, nearest: List<Neighbor?> }

// There have to be at least two groups, and each item has to be in one of them or be a stray.
pub fn score<T: Any, E>(
  groups: [List<Size>],
  strays: [Size],
  items: [T],
  distance: fn(T, T) -> F64 fails E,
) -> Scores fails E | BadDistance {
  claim if succeeds { result.are_for(items.size) }

  var tally = Tally {
    totals: List.filled(items.size, Amount.zero()),
    nearest: List<Neighbor?>.filled(items.size, none),
  }

  for group, members in groups {
    for later in group + 1..groups.size {
      tally.measure_between(members, groups[later], items, distance)
      tally.consider(members, later, groups[later].size)
      tally.consider(groups[later], group, members.size)
    }
  }

  var of_items = List.filled(items.size, 0.0)
  for members in groups {
    tally.measure_within(members, items, distance)
    if members.size == 1 { continue }
    for item in members {
      own = tally.totals[item].divided_by(members.size - 1)
      of_items[item] = silhouette.of_item(own, tally.nearest_to(item).mean)
    }
  }

  // This adds to the members' totals too, so it has to come after they've been used.
  for group, members in groups {
    tally.measure_between(strays, members, items, distance)
    tally.consider(strays, group, members.size)
  }

  // No score needs these, but a bad distance is refused wherever it is, as in building.
  tally.measure_within(strays, items, distance)

  var overall = MeanScore.new()
  for each in of_items { overall.add(each) }

  Scores {
    overall: overall.value(),
    of_items,
    nearest_groups: List.filled_by(items.size, item => tally.nearest_to(item).group),
  }
}

// Adds each distance from one of these items to one of those to the totals of both.
fn Tally.measure_between<T: Any, E>(
  edit self,
  these: [Size],
  those: [Size],
  items: [T],
  distance: fn(T, T) -> F64 fails E,
) fails E | BadDistance {
  for a in these {
    for b in those {
      amount = Amount.of(measure_pair(items, a, b, distance))
      @totals[a].add(amount)
      @totals[b].add(amount)
    }
  }
}

fn Tally.measure_within<T: Any, E>(
  edit self,
  members: [Size],
  items: [T],
  distance: fn(T, T) -> F64 fails E,
) fails E | BadDistance {
  for at, item in members { @measure_between([item], members[at + 1..], items, distance) }
}

// Takes these items' totals as their distances to a group, and clears them. Each item meets the
// groups in the order of their numbers, so a tie goes to the lowest.
fn Tally.consider(edit self, these: [Size], group: Size, group_size: Size) {
  for item in these {
    mean = replace(edit @totals[item], Amount.zero()).divided_by(group_size)
    if @nearest[item] is some(best) and not mean.is_below(best.mean) { continue }
    @nearest[item] = Neighbor { group, mean }
  }
}

fn Tally.nearest_to(self, item: Size) -> Neighbor {
  @nearest[item] else panic("of two groups, one isn't this item's")
}

// Whether there's an entry for each of this many items, and every score is from -1 to 1.
pub spec fn Scores.are_for(self, item_count: Int) -> Bool {
  @of_items.size == item_count
    and @nearest_groups.size == item_count
    and is_score(@overall)
    and every each in @of_items { is_score(each) }
}
