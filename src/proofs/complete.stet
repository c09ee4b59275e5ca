// The model's complete linkage is that of the definition. None of this is compiled.

part of model

pub proof fn complete_is_farthest(measured: Distances, a: Group, b: Group) {
  decreases a.size() + b.size()

  spec found = apart(measured, :complete, a, b)

  claim found.is_finite()
  claim every x in a.items() {
    every y in b.items() { measured.at(x, y) <= found }
  }

  claim any x in a.items() {
    any y in b.items() { measured.at(x, y) == found }
  }

  (newer, other) = if a.step() >= b.step() { (a, b) } else { (b, a) }
  if newer is :union(left, right, _, _) {
    complete_is_farthest(measured, left, other)
    complete_is_farthest(measured, right, other)
    farther = if found == apart(measured, :complete, left, other) { left } else { right }
    prove every x in farther.items() { newer.items().has(x) }
    prove any x in newer.items() {
      any y in other.items() { measured.at(x, y) == found }
    }

    prove every x in newer.items() {
      every y in other.items() { measured.at(x, y) <= found }
    }
  } else {
    prove measured.at(a.items()[0], b.items()[0]) == found
  }
}
