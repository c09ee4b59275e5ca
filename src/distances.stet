// The distance between each pair of items, asked for once and checked as it comes in.

// The distance function returned something negative, infinite or NaN for the items at these two
// positions.
pub data BadDistance { first: Size, second: Size, distance: F64 }

BadDistance is Shown {
  fn text(self) -> Text {
    "the distance between items {@first} and {@second} is {@distance}, "
      + "but it has to be finite and not negative"
  }
}

// Half of a symmetric table. Row i has the distances from i to each position before it.
pub type Distances { rows: List<List<F64>> }

// Calls `distance` once for each pair, with the earlier item first.
pub fn measure<T: Any, E>(items: [T], distance: fn(T, T) -> F64 fails E) -> Distances
    fails E | BadDistance {
  var rows = List<List<F64>>()
  for second in 0..items.size {
    rows.push(List.filled_by(second, first => {
      found = distance(items[first], items[second])
      if not (found >= 0.0 and found.is_finite()) {
        fail BadDistance { first, second, distance: found }
      }

      found.abs()  // This turns -0 into 0.
    }))
  }

  Distances { rows }
}

// The number of items.
pub fn Distances.size(self) -> Size { @rows.size }

pub inline fn Distances.between(self, a: Size, b: Size) -> F64 { @rows[max(a, b)][min(a, b)] }

pub inline fn Distances.set(edit self, a: Size, b: Size, distance: F64) {
  @rows[max(a, b)][min(a, b)] = distance
}
