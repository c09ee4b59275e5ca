// Cuts 10,000 items into 20 groups, and places the half of them that are strays.

import mergetrees
import random

const count = 10_000

fn main() {
  // Each value's cluster is its position modulo 20.
  var rng = random.new(1)
  values = List.filled_by(count, at => F64(1 << (at % 20 * 2)) * 100.0 + rng.float())

  // The tree is built as if the later half were far from everything, so they join it one by one.
  items = List<Size>.filled_by(count, at => at)
  tree = mergetrees.build(items, :complete, (a, b) => {
    if b < count / 2 { (values[a] - values[b]).abs() } else { 1e15 * F64(b) }
  })

  strays = tree.cut_into_with_strays(20, 10).strays()
  if strays.size != count / 2 { panic("expected half of the items to be strays") }

  var calls = 0
  cut = tree.cut_into_placing_strays(20, 10, values, (a, b) => {
    calls += 1
    (a - b).abs()
  })

  if calls != strays.sum() {
    panic("expected each stray to be measured once to each earlier item")
  }

  if items.any(at => cut.labels[at] != at % 20) { panic("expected each stray to join its cluster") }
}
