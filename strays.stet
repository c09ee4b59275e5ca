// Cuts that have a least group size. The items of any smaller group are set aside as strays.

part of mergetrees

// Groups are numbered from 0 in the order of their first items. A stray is in none of them.
pub type GroupsWithStrays {
  pub readonly count: Size,
  pub readonly least_size: Int,

  // For each item, the number of its group, or none if it's a stray.
  pub readonly labels: List<Size?>,
}

// Returns the positions of each group's items, in ascending order.
pub fn GroupsWithStrays.members(self) -> List<List<Size>> {
  var members = List.filled(@count, List<Size>())
  for item, label in @labels {
    if label is some(group) { members[group].push(item) }
  }

  members
}

// Returns the positions of the items that are in no group, in ascending order.
pub fn GroupsWithStrays.strays(self) -> List<Size> {
  var strays = List<Size>()
  for item, label in @labels {
    if label is none { strays.push(item) }
  }

  strays
}

pub data BadLeastSize { least_size: Int }

BadLeastSize is Shown {
  fn text(self) -> Text {
    "the least group size is {@least_size}, but it has to be at least 1"
  }
}

// No cut has `count` groups of the least size. Every count from 1 to `most` can be had.
pub data TooManyGroups { count: Int, most: Size }

TooManyGroups is Shown {
  fn text(self) -> Text {
    "can't cut these items into {@count} groups of the least size, since the most is {@most}"
  }
}

// Makes the joins that `cut_at_height` does, and keeps the groups that have at least `least_size`
// items. There may be none.
pub fn Tree.cut_at_height_with_strays(self, height: F64, least_size: Int) -> GroupsWithStrays
    fails BadLeastSize | BadCut {
  if least_size < 1 { fail BadLeastSize { least_size } }
  @cut_at_height(height).set_strays_aside(least_size)
}

// Returns exactly `count` groups that have at least `least_size` items each. Of the cuts that have
// that many, it takes the one that makes the most joins, and so leaves the fewest strays.
pub fn Tree.cut_into_with_strays(self, count: Int, least_size: Int) -> GroupsWithStrays
    fails BadLeastSize | BadCut | TooManyGroups {
  if least_size < 1 { fail BadLeastSize { least_size } }
  if count < min(1, @size) { fail BadCut.count_out_of_range(count) }

  counts = @group_counts(least_size)
  made = counts.find_last_where(each => each == count)
    else fail TooManyGroups { count, most: most_of(counts) }

  @groups_after(made).set_strays_aside(least_size)
}

// For each number of joins, from none to all, returns how many groups of at least this size they
// make. That can rise as well as fall, since two small groups may add up to one that counts.
fn Tree.group_counts(self, least_size: Int) -> List<Size> {
  var count: Size = if least_size <= 1 { @size } else { 0 }
  var counts: List<Size> = [count]
  for join in @joins {
    count += Int(join.size >= least_size)
      - Int(size_of(@joins, join.left) >= least_size)
      - Int(size_of(@joins, join.right) >= least_size)
    counts.push(count)
  }

  counts
}

// Returns the most joins that give this many groups, or none if no number of them does.
fn last_cut_with(counts: [Size], count: Int) -> Size? {
  counts.find_last_where(each => each == count)
}

fn most_of(counts: [Size]) -> Size { counts.max() else panic("every tree has a cut") }

fn Groups.set_strays_aside(self, least_size: Int) -> GroupsWithStrays {
  var sizes = List<Size>.filled(@count, 0)
  for label in @labels { sizes[label] += 1 }

  // The groups that are kept stay in order, so they're still numbered by their first items.
  var numbers = List<Size?>(), count: Size = 0
  for size in sizes {
    if size >= least_size {
      numbers.push(count)
      count += 1
    } else {
      numbers.push(none)
    }
  }

  GroupsWithStrays { count, least_size, labels: @labels.map(label => numbers[label]) }
}
