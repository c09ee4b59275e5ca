// Cuts a tree into flat groups. Every cut makes some number of the lowest joins, and none of the
// rest.

part of mergetrees

// Groups are numbered from 0 in the order of their first items, and not of the leaves, so flipping
// a branch doesn't renumber them.
pub type Groups {
  pub readonly count: Size,

  // For each item, the number of its group.
  pub readonly labels: List<Size>,
}

// Returns the positions of each group's items, in ascending order.
pub fn Groups.members(self) -> List<List<Size>> {
  var members = List.filled(@count, List<Size>())
  for item, label in @labels { members[label].push(item) }
  members
}

pub type BadCut = height_is_nan | count_out_of_range(Int)

BadCut is Shown {
  fn text(self) -> Text {
    match self {
      :height_is_nan => "can't cut a tree at a height of NaN"
      :count_out_of_range(count) => "can't cut these items into {count} groups, with none empty"
    }
  }
}

// Returns the groups that the joins at or below this height make.
pub fn Tree.cut_at_height(self, height: F64) -> Groups fails BadCut {
  if height.is_nan() { fail :height_is_nan }
  @groups_after(@joins.partition_point(join => join.height <= height))
}

// Returns exactly `count` groups, which can be from 1 to the number of items, or 0 if there are
// none. If that falls among joins of one height, those that come first in `joins` are made.
pub fn Tree.cut_into(self, count: Int) -> Groups fails BadCut {
  if not (min(1, @size) <= count <= @size) { fail :count_out_of_range(count) }
  @groups_after(@size - count)
}

// The heights of two successive joins, and the number of groups that a cut between them gives.
pub data Gap { below: F64, above: F64, group_count: Size }

// Returns the widest gap between successive joins, or none if no two joins differ in height. Of
// gaps that are equally wide, it returns the highest, which gives the fewest groups.
pub fn Tree.largest_gap(self) -> Gap? {
  var largest: Gap? = none, widest = 0.0
  for at in reverse 1..@joins.size {
    below = @joins[at - 1].height
    above = @joins[at].height
    if above - below > widest {
      widest = above - below
      largest = Gap { below, above, group_count: @size - at }
    }
  }

  largest
}

// Returns the groups as they are in the largest gap. If there's no gap, nothing sets any items
// apart, so they're all one group.
pub fn Tree.cut_at_largest_gap(self) -> Groups {
  @groups_after(if @largest_gap() is some(gap) { @size - gap.group_count } else { @joins.size })
}

// Returns the groups that the first `made` joins make.
fn Tree.groups_after(self, made: Size) -> Groups {
  // For each node's slot, the slot of the highest node above it that has been made.
  var tops = List<Size>.filled_by(@size + made, slot => slot)
  for at in reverse 0..made {
    top = tops[@size + at]
    tops[slot_of(@size, @joins[at].left)] = top
    tops[slot_of(@size, @joins[at].right)] = top
  }

  number_groups(tops[..@size])
}

// A node's place in a list that has an entry for each leaf, and then one for each join.
fn slot_of(leaf_count: Size, node: Node) -> Int {
  match node {
    :leaf(item) => item
    :join(at) => leaf_count + at
  }
}

// Makes a group of the items that have the same key.
fn number_groups(keys: [Size]) -> Groups {
  var numbers = Map<Size, Size>(), labels = List<Size>()
  for key in keys {
    if not numbers.has(key) { numbers[key] = numbers.size }
    labels.push(numbers[key])
  }

  Groups { count: numbers.size, labels }
}
