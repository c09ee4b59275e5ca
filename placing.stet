// Cuts that have a least group size, and put each stray in one of the groups.
//
// A finer cut may only split the groups of a coarser one. So a stray can't just take the nearest of
// all groups. Each time that its group splits in two, it goes with the nearer half.
//
// The code uses three words for that.
// - A stray's adopter is the branch that its own is joined to when it first reaches the least size.
//   That's where it starts to choose between halves.
// - Its host is the item that it ends up with, by going with the nearer half from its adopter all
//   the way down. It passes over a half that's below the least size, and if both are, either will
//   do. Whatever the count, the stray joins its host's group.
// - A branch's offer has the host that the stray would end up with in that branch, and how near the
//   branch is. Offers are worked out from the leaves up, and each join keeps the host of the half
//   that the stray would go with. So the adopter's offer has the stray's host.

part of mergetrees

// Some of this cut's strays are a whole group of a coarser cut, so any group that took one would
// straddle two of that cut's. Every count from 1 to `most` can have its strays placed.
pub data StraysFormGroup { count: Int, most: Size }

StraysFormGroup is Shown {
  fn text(self) -> Text {
    "can't place the strays of {groups_text(@count)}, since some are a group of their own "
      + "in the cut into {@most}, which is the most that this least size can place"
  }
}

// Returns the groups of `cut_into_with_strays`, with each stray added to one of them. Of those that
// lie inside its group in the next coarser cut of this kind, it joins the one whose members are at
// the smallest mean distance, or the first of two that tie.
//
// `items` and `distance` are as in `Groups.score`, but only pairs that have a stray are measured,
// each at most once. For n items, this takes O(n) time for each stray, and O(n) memory.
pub fn Tree.cut_into_placing_strays<T: Any, E>(
  self,
  count: Int,
  least_size: Int,
  items: [T],
  distance: fn(T, T) -> F64 fails E,
) -> Groups fails E | BadDistance | BadLeastSize | BadCut | TooManyGroups | StraysFormGroup {
  require items.size == @size

  claim if succeeds {
    @cut_into_with_strays(count, least_size) returns before and result.are_grown_from(before)
  }

  claim if distances.are_usable(items, distance)
      and @cut_into_with_strays(count, least_size) returns _ {
    succeeds or fails StraysFormGroup
  }

  claim if succeeds {
    @cut_into_with_strays(count, least_size) returns before and any hosts: List<Size> {
      @are_hosts(hosts, before, items, distance) and result.are_with_hosts(hosts, before)
    }
  }

  cut = @cut_into_with_strays(count, least_size)
  if @most_placeable(least_size) is some(most) and count > most {
    fail StraysFormGroup { count, most }
  }

  hosts = @hosts(cut, items, distance)
  cut.grown_by(hosts)
}

// Puts each item in its host's group.
fn GroupsWithStrays.grown_by(self, hosts: [Size]) -> Groups {
  proved require hosts.size == @labels.size
  proved require every item, label in @labels { label is none or hosts[item] == item }

  claim result.are_grown_from(self) and result.are_with_hosts(hosts, self)

  var keys = List<Size>()
  for item, host in hosts {
    invariant keys.size == item
    invariant every done, key in keys { hosts[done] < hosts.size and @labels[hosts[done]] == key }

    keys.push(@labels[host] else panic("a host is only a stray if strays form a group"))
  }

  groups = number_groups(keys)
  proof placing_keeps_groups(self, keys, groups)
  groups
}

// Returns the number of groups just after the last join that makes one out of nothing but strays,
// or none if no join does. Each cut with more groups comes before that join.
fn Tree.most_placeable(self, least_size: Int) -> Size? {
  at = try @joins.find_last_where(join => {
    max(size_of(@joins, join.left), size_of(@joins, join.right)) < least_size <= join.size
  })

  @group_counts(least_size)[at + 1]
}

// Returns each item's host. One that isn't a stray is its own.
fn Tree.hosts<T: Any, E>(
  self,
  cut: GroupsWithStrays,
  items: [T],
  distance: fn(T, T) -> F64 fails E,
) -> List<Size> fails E | BadDistance {
  proved require items.size == @size and cut.labels.size == @size
  proved require cut.least_size > 1 or every label in cut.labels { label is not none }

  claim if distances.are_usable(items, distance) { succeeds }
  claim if succeeds { @are_hosts(result, cut, items, distance) }

  var hosts = List<Size>()
  for item, label in cut.labels {
    invariant hosts.size == item
    invariant every done, host in hosts { @is_host(host, done, cut, items, distance) }

    hosts.push(if label is none { @host_of(item, cut.least_size, items, distance) } else { item })
  }

  hosts
}

// Returns this stray's host. It's the same for every count, and is with the stray in every cut that
// doesn't set the stray aside, which is why the cuts nest.
fn Tree.host_of<T: Any, E>(
  self,
  stray: Size,
  least_size: Int,
  items: [T],
  distance: fn(T, T) -> F64 fails E,
) -> Size fails E | BadDistance {
  proved require stray < @size and least_size > 1

  claim if distances.are_usable(items, distance) { succeeds }
  claim if succeeds {
    result < @size and @is_with_unless_stray(stray, result, least_size)
  }

  branch = @adopter_of(stray, least_size)

  // For each node's slot, what it offers the stray, if it's in that branch.
  var offers = List<Offer?>.filled(@size + @joins.size, none)
  for item in @leaves_under(branch) {
    invariant @are_hosts_under(offers, branch)

    total = Amount.of(distances.measure_pair(items, stray, item, distance))
    offers[item] = Offer { host: item, total, size: 1, first_item: item }
  }

  for at, join in @joins {
    invariant @are_hosts_under(offers, branch)

    left = offers[slot_of(@size, join.left)] else continue
    right = offers[slot_of(@size, join.right)] else continue
    offers[@size + at] = left.joined(right, least_size)
  }

  (offers[slot_of(@size, branch)] else panic("each join comes after its branches")).host
}

// Returns the branch that this stray's own is joined to when it first reaches the least size.
fn Tree.adopter_of(self, stray: Size, least_size: Int) -> Node {
  proved require stray < @size and least_size > 1

  claim not @is_under(stray, result)
  claim every item in 0..@size {
    if @is_under(item, result) { @is_with_unless_stray(stray, item, least_size) }
  }

  var own: Node = :leaf(stray)
  for at, join in @joins {
    invariant own == @top(:leaf(stray), at)

    // It's been a stray in every cut so far.
    invariant every made in 0..at + 1 { stated_size(@joins, @top(:leaf(stray), made)) < least_size }

    if join.left != own and join.right != own { continue }
    if join.size >= least_size {
      proof adoption_lasts(self, stray, at, least_size)
      proof top_lasts(self, stray, join.left, at)
      proof top_lasts(self, stray, join.right, at)
      return if join.left == own { join.right } else { join.left }
    }

    own = :join(at)
  }

  panic("a cut that has strays to place has a group too")
}

// A branch, as one stray sees it. `total` is the sum of the stray's distances to its items.
data Offer { host: Size, total: Amount, size: Size, first_item: Size }

// Returns the offer of the join of two halves. A half below the least size is never a group, so a
// stray only has a choice if neither is.
fn Offer.joined(self, other: Offer, least_size: Int) -> Offer {
  has_choice = min(@size, other.size) >= least_size
  is_taken = if has_choice { @is_nearer(other) } else { @size >= least_size }
  var total = @total
  total.add(other.total)
  Offer {
    host: if is_taken { @host } else { other.host },
    total,
    size: @size + other.size,
    first_item: min(@first_item, other.first_item),
  }
}

// Groups are numbered by their first items, so a tie goes to the lower number.
fn Offer.is_nearer(self, other: Offer) -> Bool {
  (this, that) = (@total.divided_by(@size), other.total.divided_by(other.size))
  if @first_item < other.first_item { not that.is_below(this) } else { this.is_below(that) }
}

// Whether these are that cut's groups, each with any number of its strays.
pub spec fn Groups.are_grown_from(self, cut: GroupsWithStrays) -> Bool {
  @count == cut.count
    and @labels.size == cut.labels.size
    and (every group in 0..@count { @labels.count(label => label == group) >= cut.least_size })
    and every a in 0..@labels.size {
      every b in 0..@labels.size {
        cut.labels[a] is none
          or cut.labels[b] is none
          or (@labels[a] == @labels[b]) == (cut.labels[a] == cut.labels[b])
      }
    }
}

// Whether each item is in the same group as its host, and no host is one of that cut's strays.
internal spec fn Groups.are_with_hosts(self, hosts: [Size], cut: GroupsWithStrays) -> Bool {
  hosts.size == @labels.size and hosts.size == cut.labels.size and every item, host in hosts {
    host < hosts.size and cut.labels[host] is not none and @labels[item] == @labels[host]
  }
}

internal spec fn Tree.are_hosts<T: Any, E>(
  self,
  hosts: [Size],
  cut: GroupsWithStrays,
  items: [T],
  distance: fn(T, T) -> F64 fails E,
) -> Bool {
  hosts.size == @size and every item, host in hosts { @is_host(host, item, cut, items, distance) }
}

spec fn Tree.is_host<T: Any, E>(
  self,
  host: Size,
  item: Int,
  cut: GroupsWithStrays,
  items: [T],
  distance: fn(T, T) -> F64 fails E,
) -> Bool {
  if not (0 <= item < @size and cut.labels.size == @size and items.size == @size) { return false }
  if cut.labels[item] is not none { return host == item }
  cut.least_size > 1
    and @is_with_unless_stray(item, host, cut.least_size)
    and @host_of(item, cut.least_size, items, distance) returns found
    and host == found
}

// Whether every cut that has this item in a group has the other one there too.
internal spec fn Tree.is_with_unless_stray(self, item: Size, other: Size, least_size: Int) -> Bool {
  every made in 0..@joins.size + 1 {
    @group_size(item, made) < least_size or @top(:leaf(item), made) == @top(:leaf(other), made)
  }
}

spec fn Tree.are_hosts_under(self, offers: [Offer?], branch: Node) -> Bool {
  every each in offers {
    if each is some(offer) { offer.host < @size and @is_under(offer.host, branch) }
  }
}
