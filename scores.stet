// Says how good a cut is, by its silhouette.

part of mergetrees

pub type Scores = scoring.Scores

// A cut with fewer than two groups has no score, since some items have no other group.
pub data TooFewGroups { count: Size }

TooFewGroups is Shown {
  fn text(self) -> Text { "a score needs at least 2 groups, but this cut has {@count}" }
}

// Scores each item from -1 to 1, by how much nearer it is to its own group than to any other.
//
// `items` are those that the tree was built from, in the same order. `distance` is called once for
// each pair, with the earlier item first, and has to return a finite number that isn't negative.
// For n items, this takes O(n²) time and O(n) memory.
pub fn Groups.score<T: Any, E>(self, items: [T], distance: fn(T, T) -> F64 fails E) -> Scores
    fails E | BadDistance | TooFewGroups {
  require items.size == @labels.size

  @set_strays_aside(1).score(items, distance)
}

// This is like `Groups.score`. A stray scores 0, and is left out of every other item's means.
pub fn GroupsWithStrays.score<T: Any, E>(
  self,
  items: [T],
  distance: fn(T, T) -> F64 fails E,
) -> Scores fails E | BadDistance | TooFewGroups {
  require items.size == @labels.size

  if @count < 2 { fail TooFewGroups { count: @count } }
  scoring.score(@members(), @strays(), items, distance)
}
