// What the table of costs holds. None of this is compiled.

part of ordering

spec fn is_table(table: [List<F64>], height: Int, width: Int) -> Bool {
  table.size == height and every row in table {
    row.size == width and every cost in row { cost >= 0.0 }
  }
}

spec fn cell(table: [List<F64>], row: Int, column: Int) -> F64 {
  if 0 <= row < table.size and 0 <= column < table[row].size { table[row][column] } else { 0.0 }
}

spec fn cheaper(cost: F64, best: F64) -> F64 {
  if cost < best { cost } else { best }
}

spec fn Branch.is_valid(self) -> Bool { @start < @middle <= @end }

spec fn Branch.has(self, place: Int) -> Bool { @start <= place < @end }

// Whether an order of the branch can run from one of these leaves to the other.
spec fn Branch.are_ends(self, a: Int, b: Int) -> Bool {
  @has(a) and @has(b) and (@middle == @end or (a < @middle) != (b < @middle))
}

spec fn Fork.is_valid(self) -> Bool {
  @left.is_valid()
    and @right.is_valid()
    and (@left.end == @right.start or @right.end == @left.start)
}

spec fn Fork.separates(self, a: Int, b: Int) -> Bool {
  (@left.has(a) and @right.has(b)) or (@left.has(b) and @right.has(a))
}

// What `distance` returns, with a value for any two numbers.
spec fn Search.spec_distance(self, a: Int, b: Int) -> F64 {
  claim result >= 0.0

  @distances.at(@leaves.get(a) else 0, @leaves.get(b) else 0)
}

spec fn is_no_dearer(best: [F64], so_far: F64, onward: [F64]) -> Bool {
  best.size == onward.size and every at in 0..best.size { best[at] <= so_far + onward[at] }
}

// No way across the branch that enters before `entered` is cheaper than `best` says.
spec fn Search.has_crossed(
  self,
  branch: Branch,
  to_enter: [F64],
  best: [F64],
  entered: Int,
) -> Bool {
  to_enter.size == best.size == branch.end - branch.start
    and every entry in branch.start..min(entered, branch.end) {
      every column in 0..best.size {
        if branch.are_ends(entry, branch.start + column) {
          best[column]
            <= to_enter[entry - branch.start] + cell(@costs, entry, branch.start + column)
        }
      }
    }
}

spec fn Search.are_seams(self, fork: Fork, seams: [List<F64>]) -> Bool {
  is_table(seams, fork.left.end - fork.left.start, fork.right.end - fork.right.start)
    and every a, row in seams {
      every b, seam in row {
        identical(
          seam,
          beyond(@spec_distance(fork.left.start + a, fork.right.start + b), fork.least),
        )
      }
    }
}

spec fn Search.only_costs_differ(self, before: Search) -> Bool {
  identical(self, Search { ..before, costs: @costs })
    and is_table(@costs, @leaves.size, @leaves.size)
}

// The block has been copied up to this row and column, and no other cost has changed.
spec fn Search.has_stored(
  self,
  before: Search,
  top: Int,
  left: Int,
  block: [List<F64>],
  row: Int,
  column: Int,
) -> Bool {
  @only_costs_differ(before) and every a: Size {
    every b: Size {
      identical(
        cell(@costs, a, b),
        if is_copied(block, a - top, b - left, row, column) {
          cell(block, a - top, b - left)
        } else if is_copied(block, b - top, a - left, row, column) {
          cell(block, b - top, a - left)
        } else {
          cell(before.costs, a, b)
        },
      )
    }
  }
}

spec fn is_copied(block: [List<F64>], a: Int, b: Int, row: Int, column: Int) -> Bool {
  0 <= a < block.size and 0 <= b < block[a].size and (a < row or (a == row and b < column))
}

// The only costs that have changed are those from one of the fork's branches to the other.
spec fn Search.is_update_of(self, before: Search, fork: Fork) -> Bool {
  @only_costs_differ(before) and every a: Size {
    every b: Size {
      fork.separates(a, b) or identical(cell(@costs, a, b), cell(before.costs, a, b))
    }
  }
}

// The cost of crossing the left branch, stepping over the seam and crossing the right branch.
spec fn Search.by_way_of(self, fork: Fork, first: Int, exit: Int, entry: Int, last: Int) -> F64 {
  cell(@costs, first, exit)
    + beyond(@spec_distance(exit, entry), fork.least)
    + cell(@costs, entry, last)
}

// No seam gives a cheaper way from `first` to `last` than `cost`.
spec fn Search.is_cheapest(self, fork: Fork, first: Int, last: Int, cost: F64) -> Bool {
  every exit in fork.left.start..fork.left.end {
    every entry in fork.right.start..fork.right.end {
      if fork.left.are_ends(first, exit) and fork.right.are_ends(entry, last) {
        cost <= @by_way_of(fork, first, exit, entry, last)
      }
    }
  }
}

// The fork's costs are filled in, both ways, for each left leaf before `end`.
spec fn Search.is_solved(self, fork: Fork, end: Int) -> Bool {
  every first in fork.left.start..end {
    every last in fork.right.start..fork.right.end {
      identical(cell(@costs, first, last), cell(@costs, last, first))
        and @is_cheapest(fork, first, last, cell(@costs, first, last))
    }
  }
}

// Rounding never reverses an inequality, so the cheapest way to each entry is the only one needed.
proof fn sums_keep_order(a: F64, more: F64, b: F64) {
  require 0.0 <= a <= more, 0.0 <= b

  claim 0.0 <= a + b <= more + b and b + a <= b + more
}

proof fn both_steps_are_cheapest(
  search: Search,
  fork: Fork,
  seams: [List<F64>],
  first: Int,
  last: Int,
  to_enter: [F64],
  found: [F64],
) {
  require is_table(search.costs, search.leaves.size, search.leaves.size), fork.is_valid()
  require search.are_seams(fork, seams), fork.left.has(first), fork.right.has(last)
  require every cost in to_enter { cost >= 0.0 }
  require every exit in fork.left.start..fork.left.end {
    if fork.left.are_ends(first, exit) {
      is_no_dearer(to_enter, cell(search.costs, first, exit), seams[exit - fork.left.start])
    }
  }

  require search.has_crossed(fork.right, to_enter, found, fork.right.end)

  claim search.is_cheapest(fork, first, last, found[last - fork.right.start])

  prove every exit in fork.left.start..fork.left.end {
    every entry in fork.right.start..fork.right.end {
      if fork.left.are_ends(first, exit) and fork.right.are_ends(entry, last) {
        found[last - fork.right.start] <= search.by_way_of(fork, first, exit, entry, last)
      }
    }
  } by {
    sums_keep_order(
      to_enter[entry - fork.right.start],
      cell(search.costs, first, exit) + beyond(search.spec_distance(exit, entry), fork.least),
      cell(search.costs, entry, last),
    )
  }
}
