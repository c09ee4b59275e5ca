// Cuts that have a least group size. The items of any smaller group are set aside as strays.

part of mergetrees

// Groups are numbered from 0 in the order of their first items. A stray is in none of them.
pub type GroupsWithStrays {
  pub readonly count: Size,
  pub readonly least_size: Int,

  // For each item, the number of its group, or none if it's a stray.
  pub readonly labels: List<Size?>,
}

// Returns the positions of each group's items, in ascending order.
pub fn GroupsWithStrays.members(self) -> List<List<Size>> {
  var members = List.filled(@count, List<Size>())
  for item, label in @labels {
    if label is some(group) { members[group].push(item) }
  }

  members
}

// Returns the positions of the items that are in no group, in ascending order.
pub fn GroupsWithStrays.strays(self) -> List<Size> {
  var strays = List<Size>()
  for item, label in @labels {
    if label is none { strays.push(item) }
  }

  strays
}

pub data BadLeastSize { least_size: Int }

BadLeastSize is Shown {
  fn text(self) -> Text {
    "the least group size is {@least_size}, but it has to be at least 1"
  }
}

// Makes the joins that `cut_at_height` does, and keeps the groups that have at least `least_size`
// items. There may be none.
pub fn Tree.cut_at_height_with_strays(self, height: F64, least_size: Int) -> GroupsWithStrays
    fails BadLeastSize | BadCut {
  if least_size < 1 { fail BadLeastSize { least_size } }
  @cut_at_height(height).set_strays_aside(least_size)
}

fn Groups.set_strays_aside(self, least_size: Int) -> GroupsWithStrays {
  var sizes = List<Size>.filled(@count, 0)
  for label in @labels { sizes[label] += 1 }

  // The groups that are kept stay in order, so they're still numbered by their first items.
  var numbers = List<Size?>(), count: Size = 0
  for size in sizes {
    if size >= least_size {
      numbers.push(count)
      count += 1
    } else {
      numbers.push(none)
    }
  }

  GroupsWithStrays { count, least_size, labels: @labels.map(label => numbers[label]) }
}
