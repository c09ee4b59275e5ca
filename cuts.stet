// Cuts a tree into flat groups. Every cut makes some number of the lowest joins, and none of the
// rest.

part of mergetrees

// Groups are numbered from 0 in the order of their first items, and not of the leaves, so flipping
// a branch doesn't renumber them.
pub type Groups {
  pub readonly count: Size,

  // For each item, the number of its group.
  pub readonly labels: List<Size>,
}
  claim every label in @labels { label < @count }

  // No group is empty, and each one's first item comes after that of the group before it.
  claim every label in 0..@count { @labels.has(label) }
  claim every item, label in @labels { label == 0 or @labels[..item].has(label - 1) }

// Returns the positions of each group's items, in ascending order.
pub fn Groups.members(self) -> List<List<Size>> {
  claim result.size == @count
  claim every label, group in result {
    every item: Size { group.count_of(item) == Int(@labels.get(item) == label) }
  }

  var members = List.filled(@count, List<Size>())
  for item, label in @labels { members[label].push(item) }

  members
}

pub type BadCut = height_is_nan | count_out_of_range(Int)

BadCut is Shown {
  fn text(self) -> Text {
    match self {
      :height_is_nan => "can't cut a tree at a height of NaN"
      :count_out_of_range(count) =>
        "can't cut these items into {groups_text(count)}, with none empty"
    }
  }
}

// `Int.with_noun` would put commas in a large count, which a message's other numbers don't have.
fn groups_text(count: Int) -> Text {
  if count == 1 { "1 group" } else { "{count} groups" }
}

// Returns the groups that the joins at or below this height make.
pub fn Tree.cut_at_height(self, height: F64) -> Groups fails BadCut {
  claim fails == height.is_nan()
  claim if succeeds { @is_cut(result) }
  claim if succeeds {
    every at, join in @joins { (at < @size - result.count) == (join.height <= height) }
  }

  if height.is_nan() { fail :height_is_nan }
  @groups_after(@made_by_height(height))
}

// Returns the number of joins that are at or below this height.
fn Tree.made_by_height(self, height: F64) -> Size {
  claim result <= @joins.size
  claim every at, join in @joins { (at < result) == (join.height <= height) }

  @joins.partition_point(join => join.height <= height)
}

// Returns exactly `count` groups, which can be from 1 to the number of items, or 0 if there are
// none. If that falls among joins of one height, those that come first in `joins` are made.
pub fn Tree.cut_into(self, count: Int) -> Groups fails BadCut {
  claim succeeds == (1 <= count <= @size or (count == 0 and @size == 0))
  claim if succeeds { @is_cut(result) and result.count == count }

  if not (min(1, @size) <= count <= @size) { fail :count_out_of_range(count) }
  @groups_after(@size - count)
}

// The heights of two successive joins, and the number of groups that a cut between them gives.
pub data Gap { below: F64, above: F64, group_count: Size }

// Returns the widest gap between successive joins, or none if no two joins differ in height. Of
// gaps that are equally wide, it returns the highest, which gives the fewest groups.
//
// Repeated items join at height 0, and the step up from there says nothing about how the distinct
// ones group. So it only counts if there's no other gap.
pub fn Tree.largest_gap(self) -> Gap? {
  claim match result {
    none => @has_no_gap()
    some(gap) => any at in 1..@joins.size {
      @is_largest_gap(at)
        and gap.below == @joins[at - 1].height
        and gap.above == @joins[at].height
        and gap.group_count == @size - at
    }
  }

  at = try @find_largest_gap()
  Gap { below: @joins[at - 1].height, above: @joins[at].height, group_count: @size - at }
}

// Returns the groups as they are in the largest gap. If there's no gap, nothing sets any items
// apart, so they're all one group.
pub fn Tree.cut_at_largest_gap(self) -> Groups {
  claim @is_cut(result)
  claim if @has_no_gap() {
    result.count == min(@size, 1)
  } else {
    @is_largest_gap(@size - result.count)
  }

  @groups_after(@find_largest_gap() else @joins.size)
}

// Returns the position of the join just above the largest gap, which is the number below it.
fn Tree.find_largest_gap(self) -> Size? {
  claim if result is some(at) { @is_largest_gap(at) } else { @has_no_gap() }

  first_above_zero = @made_by_height(0.0)
  if @find_widest_gap_above(first_above_zero) is some(at) { return at }

  // The step up from a join at 0 is the last resort.
  if 0 < first_above_zero < @joins.size { first_above_zero } else { none }
}

// Finds the widest gap above the join at `lowest`, or the highest of several that tie. Returns the
// position of the join just above that gap.
fn Tree.find_widest_gap_above(self, lowest: Size) -> Size? {
  claim @is_widest_gap(result, lowest + 1)

  var widest: Size? = none
  for at in reverse lowest + 1..@joins.size {
    invariant @is_widest_gap(widest, max(at, lowest + 1))

    to_beat = if widest is some(best) { @width_below(best) } else { 0.0 }
    if @width_below(at) > to_beat { widest = at }
  }

  widest
}

fn Tree.width_below(self, at: Size) -> F64 { @joins[at].height - @joins[at - 1].height }

// Returns the groups that the first `made` joins make.
fn Tree.groups_after(self, made: Size) -> Groups {
  proved require made <= @joins.size

  claim @is_cut(result) and result.count == @size - made

  // For each node's slot, the slot of the highest node above it that has been made.
  var tops = List<Size>.filled_by(@size + made, slot => slot)
  prove every node: Node {
    if not is_joined(node, @joins, made) { @top(node, made) == node }
  } by {
    unjoined_is_own_top(self, node, made)
  }

  for at in reverse 0..made {
    invariant every node: Node {
      if is_node(node, @size, made) and not is_joined(node, @joins, at) {
        tops[spec_slot_of(@size, node)] == spec_slot_of(@size, @top(node, made))
      }
    }

    proof branches_share_top(self, at, made)
    prove not is_joined(:join(at), @joins, at + 1)
    top = tops[@size + at]
    tops[slot_of(@size, @joins[at].left)] = top
    tops[slot_of(@size, @joins[at].right)] = top
  }

  prove every item in 0..@size {
    tops[item] == spec_slot_of(@size, @top(:leaf(item), made))
      and is_node(@top(:leaf(item), made), @size, made)
  } by {
    top_is_standing(self, item, made)
  }

  proof count_tops(self, made, tops[..@size])
  number_groups(tops[..@size])
}

// A node's index in a list that has an entry for each leaf, and then one for each join.
fn slot_of(leaf_count: Size, node: Node) -> Int {
  match node {
    :leaf(item) => item
    :join(at) => leaf_count + at
  }
}

// Makes a group of the items that have the same key.
fn number_groups(keys: [Size]) -> Groups {
  claim result.labels.size == keys.size and result.count == distinct_count(keys)
  claim every a in 0..keys.size {
    every b in 0..keys.size {
      (result.labels[a] == result.labels[b]) == (keys[a] == keys[b])
    }
  }

  var numbers = Map<Size, Size>(), labels = List<Size>()
  for at, key in keys {
    invariant labels.size == at and numbers.size == range_list(0, at).count(i => is_new(keys, i))
    invariant every i in 0..at {
      numbers.get(keys[i]) == labels[i] and labels[i] < numbers.size
    }

    invariant every known, _ in numbers {
      any i in 0..at { keys[i] == known }
    }

    invariant every a in 0..at {
      every b in 0..at { (labels[a] == labels[b]) == (keys[a] == keys[b]) }
    }

    invariant every label in 0..numbers.size { labels.has(label) }
    invariant every item, label in labels { label == 0 or labels[..item].has(label - 1) }

    prove numbers.has(key) != is_new(keys, at)
    if not numbers.has(key) { numbers[key] = numbers.size }
    labels.push(numbers[key])
  }

  Groups { count: numbers.size, labels }
}

// Whether these are the groups that the lowest joins make, given that each join leaves one fewer.
pub spec fn Tree.is_cut(self, groups: Groups) -> Bool {
  made = @size - groups.count
  0 <= made <= @joins.size and groups.labels.size == @size and every a in 0..@size {
    every b in 0..@size {
      (groups.labels[a] == groups.labels[b]) == (@top(:leaf(a), made) == @top(:leaf(b), made))
    }
  }
}

// How much higher this join is than the one before it.
pub spec fn Tree.gap_below(self, at: Int) -> F64 {
  if 1 <= at < @joins.size { @joins[at].height - @joins[at - 1].height } else { 0.0 }
}

spec fn Tree.has_no_gap(self) -> Bool {
  every at in 1..@joins.size { @gap_below(at) <= 0.0 }
}

// There's a gap below this join. If it starts at 0, it's the only one. Otherwise, no gap that
// starts above 0 is wider, and no higher one is as wide.
pub spec fn Tree.is_largest_gap(self, at: Int) -> Bool {
  1 <= at < @joins.size
    and @gap_below(at) > 0.0
    and if @joins[at - 1].height == 0.0 {
      every i in 1..@joins.size { i == at or @gap_below(i) <= 0.0 }
    } else {
      (every i in 1..at {
        @joins[i - 1].height == 0.0 or @gap_below(i) <= @gap_below(at)
      }) and every i in at + 1..@joins.size { @gap_below(i) < @gap_below(at) }
    }
}

// Of the joins from `start` on, this one has the widest gap below it, and no higher one's is as
// wide. It's none if they have no gap.
spec fn Tree.is_widest_gap(self, widest: Size?, start: Int) -> Bool {
  at = widest else return every i in start..@joins.size { @gap_below(i) <= 0.0 }
  start <= at < @joins.size
    and @gap_below(at) > 0.0
    and (every i in start..at { @gap_below(i) <= @gap_below(at) })
    and every i in at + 1..@joins.size { @gap_below(i) < @gap_below(at) }
}
