// Cuts that have a least group size. The items of any smaller group are set aside as strays.

part of mergetrees

// Groups are numbered from 0 in the order of their first items. A stray is in none of them.
pub type GroupsWithStrays {
  pub readonly count: Size,
  pub readonly least_size: Int,

  // For each item, the number of its group, or none if it's a stray.
  pub readonly labels: List<Size?>,
}
  claim every label in @labels {
    if label is some(group) { group < @count }
  }

  // No group is below the least size, and each one's first item comes after that of the one before.
  claim @least_size >= 1
  claim every group in 0..@count { @labels.count(label => label == group) >= @least_size }
  claim every item, label in @labels {
    if label is some(group) {
      group == 0 or any before in 0..item { @labels[before] == group - 1 }
    }
  }

// Returns the positions of each group's items, in ascending order.
pub fn GroupsWithStrays.members(self) -> List<List<Size>> {
  claim result.size == @count
  claim every group, members in result {
    every item: Size {
      members.count_of(item) == Int(item < @labels.size and @labels[item] == group)
    }
  }

  var members = List.filled(@count, List<Size>())
  for item, label in @labels {
    if label is some(group) { members[group].push(item) }
  }

  members
}

// Returns the positions of the items that are in no group, in ascending order.
pub fn GroupsWithStrays.strays(self) -> List<Size> {
  claim every item: Size {
    result.count_of(item) == Int(item < @labels.size and @labels[item] is none)
  }

  claim every at in 1..result.size { result[at - 1] < result[at] }

  var strays = List<Size>()
  for item, label in @labels {
    if label is none { strays.push(item) }
  }

  strays
}

pub data BadLeastSize { least_size: Int }

BadLeastSize is Shown {
  fn text(self) -> Text {
    "the least group size is {@least_size}, but it has to be at least 1"
  }
}

// No cut has `count` groups of the least size. Every count from 1 to `most` can be had.
pub data TooManyGroups { count: Int, most: Size }

TooManyGroups is Shown {
  fn text(self) -> Text {
    "can't cut these items into {groups_text(@count)} of the least size, "
      + "since the most is {@most}"
  }
}

// Makes the joins that `cut_at_height` does, and keeps the groups that have at least `least_size`
// items. There may be none.
pub fn Tree.cut_at_height_with_strays(self, height: F64, least_size: Int) -> GroupsWithStrays
    fails BadLeastSize | BadCut {
  claim fails == (least_size < 1 or height.is_nan())
  claim if succeeds {
    result.least_size == least_size and any made in 0..@joins.size + 1 {
      @is_cut_after(made, result)
        and every at, join in @joins { (at < made) == (join.height <= height) }
    }
  }

  if least_size < 1 { fail BadLeastSize { least_size } }
  if height.is_nan() { fail BadCut.height_is_nan }
  @groups_with_strays_after(@made_by_height(height), least_size)
}

// Returns exactly `count` groups that have at least `least_size` items each. Of the cuts that have
// that many, it takes the one that makes the most joins, and so leaves the fewest strays.
pub fn Tree.cut_into_with_strays(self, count: Int, least_size: Int) -> GroupsWithStrays
    fails BadLeastSize | BadCut | TooManyGroups {
  claim succeeds == (least_size >= 1 and count >= min(1, @size) and @has_cut(count, least_size))
  claim if succeeds {
    result.count == count and result.least_size == least_size and any made in 0..@joins.size + 1 {
      @is_cut_after(made, result) and @is_last_cut(made, count, least_size)
    }
  }

  claim if fails TooManyGroups { most, .. } {
    count > most
      and @has_cut(most, least_size)
      and every made in 0..@joins.size + 1 { @group_count(made, least_size) <= most }
  }

  if least_size < 1 { fail BadLeastSize { least_size } }
  if count < min(1, @size) { fail BadCut.count_out_of_range(count) }

  counts = @group_counts(least_size)
  proof no_count_is_skipped(self, counts, least_size, count)
  made = last_cut_with(counts, count) else fail TooManyGroups { count, most: most_of(counts) }
  @groups_with_strays_after(made, least_size)
}

// Returns the groups that the first `made` joins make, less any below the least size.
fn Tree.groups_with_strays_after(self, made: Size, least_size: Int) -> GroupsWithStrays {
  proved require made <= @joins.size and least_size >= 1

  claim result.least_size == least_size and @is_cut_after(made, result)

  groups = @groups_after(made)
  cut = groups.set_strays_aside(least_size)
  proof keeps_large_groups(self, groups, cut)
  cut
}

// For each number of joins, from none to all, returns how many groups of at least this size they
// make. That can rise as well as fall, since two small groups may add up to one that counts.
fn Tree.group_counts(self, least_size: Int) -> List<Size> {
  claim result.size == @joins.size + 1
  claim every made, count in result { count == @group_count(made, least_size) }

  proof count_before_joins(self, least_size)
  var count: Size = if least_size <= 1 { @size } else { 0 }
  var counts: List<Size> = [count]
  for at, join in @joins {
    invariant counts.size == at + 1 and count == @group_count(at, least_size)

    proof count_after_join(self, at, least_size)
    count += Int(join.size >= least_size)
      - Int(size_of(@joins, join.left) >= least_size)
      - Int(size_of(@joins, join.right) >= least_size)
    counts.push(count)
  }

  counts
}

// Chooses the cut for a count, both in cutting and in suggesting. Returns the most joins that give
// this many groups, or none if no number of them does.
fn last_cut_with(counts: [Size], count: Int) -> Size? {
  counts.find_last_where(each => each == count)
}

fn most_of(counts: [Size]) -> Size { counts.max() else panic("every tree has a cut") }

fn Groups.set_strays_aside(self, least_size: Int) -> GroupsWithStrays {
  proved require least_size >= 1

  claim result.least_size == least_size and result.is_from(self)

  var sizes = List<Size>.filled(@count, 0)
  for item, label in @labels {
    invariant every group, size in sizes { size == @labels[..item].count(each => each == group) }

    sizes[label] += 1
  }

  // The groups that are kept stay in order, so they're still numbered by their first items.
  var numbers = List<Size?>(), count: Size = 0
  for group, size in sizes {
    invariant numbers.size == group and are_numbered(numbers, count)

    if size >= least_size {
      numbers.push(count)
      count += 1
    } else {
      numbers.push(none)
    }
  }

  labels = @labels.map(label => numbers[label])
  proof renumbering_keeps_groups(self, numbers, count, least_size, labels)
  GroupsWithStrays { count, least_size, labels }
}

// Whether these are the groups that the first `made` joins make, less any below the least size.
pub spec fn Tree.is_cut_after(self, made: Int, cut: GroupsWithStrays) -> Bool {
  0 <= made <= @joins.size
    and cut.labels.size == @size
    and cut.count == @group_count(made, cut.least_size)
    and (every item in 0..@size {
      (cut.labels[item] is none) == (@group_size(item, made) < cut.least_size)
    })
    and every a in 0..@size {
      every b in 0..@size {
        cut.labels[a] is none
          or (cut.labels[a] == cut.labels[b]) == (@top(:leaf(a), made) == @top(:leaf(b), made))
      }
    }
}

// The number of items in this one's group, once the first `made` joins have been made.
pub spec fn Tree.group_size(self, item: Size, made: Int) -> Int {
  items_with_top(self, @top(:leaf(item), made), made)
}

// The number of groups of at least this size that the first `made` joins make.
pub spec fn Tree.group_count(self, made: Int, least_size: Int) -> Int {
  range_list(0, @size).count(item => leads_group(self, item, made, least_size))
}

pub spec fn Tree.has_cut(self, count: Int, least_size: Int) -> Bool {
  any made in 0..@joins.size + 1 { @group_count(made, least_size) == count }
}

// The first `made` joins make this many groups, and no more joins do.
pub spec fn Tree.is_last_cut(self, made: Int, count: Int, least_size: Int) -> Bool {
  0 <= made <= @joins.size
    and @group_count(made, least_size) == count
    and every more in made + 1..@joins.size + 1 { @group_count(more, least_size) != count }
}
