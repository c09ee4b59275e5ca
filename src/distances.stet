// The distance between each pair of items, asked for once and checked as it comes in.

// The distance function returned something negative, infinite or NaN for the items at these two
// positions.
pub data BadDistance { first: Size, second: Size, distance: F64 }

BadDistance is Shown {
  fn text(self) -> Text {
    "the distance between items {@first} and {@second} is {@distance}, "
      + "but it has to be finite and not negative"
  }
}

// A result that's worked out from the distances doesn't fit in an F64.
pub data Overflow {}

Overflow is Shown {
  fn text(self) -> Text { "the distances are too large to combine, so scale them down" }
}

pub type Distance = F64 where it >= 0.0 and it.is_finite()

// Half of a symmetric table. Row i has the distances from i to each position after it.
pub type Distances { rows: List<List<Distance>> }
  claim every i in 0..@rows.size { @rows[i].size == @rows.size - i - 1 }

// Calls `distance` once for each pair, with the earlier item first.
pub fn measure<T: Any, E>(items: [T], distance: fn(T, T) -> F64 fails E) -> Distances
    fails E | BadDistance {
  claim if succeeds { result.size() == items.size }
  claim if succeeds { result.are_between(items, distance) }
  claim succeeds == are_usable(items, distance)

  var rows = List<List<Distance>>()
  for first in 0..items.size {
    invariant rows.size == first and every i in 0..first { rows[i].size == items.size - i - 1 }
    invariant every i in 0..first {
      every j in i + 1..items.size {
        distance(items[i], items[j]) returns given and rows[i][j - i - 1] == given
      }
    }

    var row = List<Distance>()
    row.reserve_exact(items.size - first - 1)  // Growing by steps would take half as much again.
    for second in first + 1..items.size {
      invariant row.size == second - first - 1
      invariant every j in first + 1..second {
        distance(items[first], items[j]) returns given and row[j - first - 1] == given
      }

      row.push(measure_pair(items, first, second, distance))
    }

    rows.push(row)
  }

  Distances { rows }
}

// Calls `distance` for the items at these two positions, with the earlier one first.
pub inline fn measure_pair<T: Any, E>(
  items: [T],
  a: Size,
  b: Size,
  distance: fn(T, T) -> F64 fails E,
) -> Distance fails E | BadDistance {
  (first, second) = (min(a, b), max(a, b))
  found = distance(items[first], items[second])
  if not (found >= 0.0 and found.is_finite()) {
    fail BadDistance { first, second, distance: found }
  }

  found.abs()  // This turns -0 into 0.
}

// The number of items.
pub fn Distances.size(self) -> Size { @rows.size }

pub inline fn Distances.between(self, a: Size, b: Size) -> Distance {
  claim identical(result, @at(a, b))

  @rows[min(a, b)][max(a, b) - min(a, b) - 1]
}

pub inline fn Distances.set(edit self, a: Size, b: Size, distance: Distance) {
  claim @size() == old @size()
  claim every x in 0..@size() {
    every y in 0..@size() {
      is_changed = (x == a and y == b) or (x == b and y == a)
      identical(@at(x, y), if is_changed { distance } else { (old self).at(x, y) })
    }
  }

  @rows[min(a, b)][max(a, b) - min(a, b) - 1] = distance
}

// Returns the smallest distance from one of these items to one of those, or infinity if either list
// is empty.
pub fn Distances.least_between(self, these: [Size], those: [Size]) -> F64 {
  claim every a in these {
    every b in those { result <= @at(a, b) }
  }

  claim result == F64.infinity() or any a in these {
    any b in those { result == @at(a, b) }
  }

  var least = F64.infinity()
  for a in these {
    for b in those {
      distance = @between(a, b)
      if distance < least { least = distance }
    }
  }

  least
}

// What `between` returns, with a value for any two numbers.
pub spec fn Distances.at(self, a: Int, b: Int) -> F64 {
  if 0 <= a < b < @rows.size {
    @rows[a][b - a - 1]
  } else if 0 <= b < a < @rows.size {
    @rows[b][a - b - 1]
  } else {
    0.0
  }
}

// Whether these are the distances that the function gives for these items.
pub spec fn Distances.are_between<T: Exact, E>(
  self,
  items: [T],
  distance: fn(T, T) -> F64 fails E,
) -> Bool {
  @size() == items.size and every first in 0..items.size {
    every second in first + 1..items.size {
      distance(items[first], items[second]) returns given and @at(first, second) == given
    }
  }
}

// Whether the function gives each pair a distance that's finite and not negative.
pub spec fn are_usable<T: Exact, E>(items: [T], distance: fn(T, T) -> F64 fails E) -> Bool {
  every first in 0..items.size {
    every second in first + 1..items.size {
      distance(items[first], items[second]) returns given and 0.0 <= given <= F64.max_value()
    }
  }
}
