// The distance between each pair of items, asked for once and checked as it comes in.

// The distance function returned something negative, infinite or NaN for the items at these two
// positions.
pub data BadDistance { first: Size, second: Size, distance: F64 }

BadDistance is Shown {
  fn text(self) -> Text {
    "the distance between items {@first} and {@second} is {@distance}, "
      + "but it has to be finite and not negative"
  }
}

// Half of a symmetric table. Row i has the distances from i to each position after it.
pub type Distances { rows: List<List<F64>> }

// Calls `distance` once for each pair, with the earlier item first.
pub fn measure<T: Any, E>(items: [T], distance: fn(T, T) -> F64 fails E) -> Distances
    fails E | BadDistance {
  var rows = List<List<F64>>()
  for first in 0..items.size {
    var row = List<F64>()
    row.reserve_exact(items.size - first - 1)  // Growing by steps would take half as much again.
    for second in first + 1..items.size {
      found = distance(items[first], items[second])
      if not (found >= 0.0 and found.is_finite()) {
        fail BadDistance { first, second, distance: found }
      }

      row.push(found.abs())  // This turns -0 into 0.
    }

    rows.push(row)
  }

  Distances { rows }
}

// The number of items.
pub fn Distances.size(self) -> Size { @rows.size }

pub inline fn Distances.between(self, a: Size, b: Size) -> F64 {
  @rows[min(a, b)][max(a, b) - min(a, b) - 1]
}

pub inline fn Distances.set(edit self, a: Size, b: Size, distance: F64) {
  @rows[min(a, b)][max(a, b) - min(a, b) - 1] = distance
}
