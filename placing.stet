// Cuts that have a least group size, and put each stray in one of the groups.
//
// A finer cut may only split the groups of a coarser one. So a stray can't just take the nearest of
// all groups. Each time that its group splits in two, it goes with the nearer half.

part of mergetrees

// Some of this cut's strays are a whole group of a coarser cut, so any group that took one would
// straddle two of that cut's. Every count from 1 to `most` can have its strays placed.
pub data StraysFormGroup { count: Int, most: Size }

StraysFormGroup is Shown {
  fn text(self) -> Text {
    "can't place the strays of {@count} groups, since some are a group of their own "
      + "in the cut into {@most}, which is the most that this least size can place"
  }
}

// Returns the groups of `cut_into_with_strays`, with each stray added to one of them. Of those that
// lie inside its group in the next coarser cut of this kind, it joins the one whose members are at
// the smallest mean distance, or the first of two that tie.
//
// `items` and `distance` are as in `Groups.score`, but only pairs that have a stray are measured,
// each at most once. For n items, this takes O(n) time for each stray, and O(n) memory.
pub fn Tree.cut_into_placing_strays<T: Any, E>(
  self,
  count: Int,
  least_size: Int,
  items: [T],
  distance: fn(T, T) -> F64 fails E,
) -> Groups fails E | BadDistance | BadLeastSize | BadCut | TooManyGroups | StraysFormGroup {
  require items.size == @size

  cut = @cut_into_with_strays(count, least_size)
  if @most_placeable(least_size) is some(most) and count > most {
    fail StraysFormGroup { count, most }
  }

  var keys = List<Size>()
  for item, label in cut.labels {
    member = if label is none { @host_of(item, least_size, items, distance) } else { item }
    keys.push(cut.labels[member] else panic("a host is only a stray if strays form a group"))
  }

  number_groups(keys)
}

// Returns the number of groups just after the last join that makes one out of nothing but strays,
// or none if no join does. Each cut with more groups comes before that join.
fn Tree.most_placeable(self, least_size: Int) -> Size? {
  at = try @joins.find_last_where(join => {
    max(size_of(@joins, join.left), size_of(@joins, join.right)) < least_size <= join.size
  })

  @group_counts(least_size)[at + 1]
}

// Returns the item whose group this stray joins. It's the same for every count, and is with the
// stray in every cut that doesn't set the stray aside, which is why the cuts nest.
fn Tree.host_of<T: Any, E>(
  self,
  stray: Size,
  least_size: Int,
  items: [T],
  distance: fn(T, T) -> F64 fails E,
) -> Size fails E | BadDistance {
  branch = @adopter_of(stray, least_size)

  // For each node's slot, what it offers the stray, if it's in that branch.
  var offers = List<Offer?>.filled(@size + @joins.size, none)
  for item in @leaves_under(branch) {
    total = Amount.of(distances.measure_pair(items, stray, item, distance))
    offers[item] = Offer { host: item, total, size: 1, first_item: item }
  }

  for at, join in @joins {
    left = offers[slot_of(@size, join.left)] else continue
    right = offers[slot_of(@size, join.right)] else continue
    offers[@size + at] = left.joined(right, least_size)
  }

  (offers[slot_of(@size, branch)] else panic("each join comes after its branches")).host
}

// Returns the branch that this stray's own is joined to when it first reaches the least size.
fn Tree.adopter_of(self, stray: Size, least_size: Int) -> Node {
  var own: Node = :leaf(stray)
  for at, join in @joins {
    if join.left != own and join.right != own { continue }
    if join.size >= least_size {
      return if join.left == own { join.right } else { join.left }
    }

    own = :join(at)
  }

  panic("a cut that has strays to place has a group too")
}

// A branch, as one stray sees it. `host` is the item that the stray would follow in this branch,
// and `total` is the sum of its distances to the branch's items.
data Offer { host: Size, total: Amount, size: Size, first_item: Size }

// A branch below the least size is never a group, so a stray only has a choice if neither is.
fn Offer.joined(self, other: Offer, least_size: Int) -> Offer {
  has_choice = min(@size, other.size) >= least_size
  is_taken = if has_choice { @is_nearer(other) } else { @size >= least_size }
  var total = @total
  total.add(other.total)
  Offer {
    host: if is_taken { @host } else { other.host },
    total,
    size: @size + other.size,
    first_item: min(@first_item, other.first_item),
  }
}

// Groups are numbered by their first items, so a tie goes to the lower number.
fn Offer.is_nearer(self, other: Offer) -> Bool {
  (this, that) = (@total.divided_by(@size), other.total.divided_by(other.size))
  if @first_item < other.first_item { not that.is_below(this) } else { this.is_below(that) }
}
