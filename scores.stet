// Says how good a cut is, by its silhouette, and suggests the cuts that score best.

part of mergetrees

pub type Scores = scoring.Scores

// A cut with fewer than two groups has no score, since some items have no other group.
pub data TooFewGroups { count: Size }

TooFewGroups is Shown {
  fn text(self) -> Text { "a score needs at least 2 groups, but this cut has {@count}" }
}

// Scores each item from -1 to 1, by how much nearer it is to its own group than to any other.
//
// `items` are those that the tree was built from, in the same order. `distance` is called once for
// each pair, with the earlier item first, and has to return a finite number that isn't negative.
// For n items, this takes O(n²) time and O(n) memory.
pub fn Groups.score<T: Any, E>(self, items: [T], distance: fn(T, T) -> F64 fails E) -> Scores
    fails E | BadDistance | TooFewGroups {
  require items.size == @labels.size

  claim if succeeds { result.are_for(items.size) }

  @set_strays_aside(1).score(items, distance)
}

// This is like `Groups.score`. A stray scores 0, and is left out of every other item's means.
pub fn GroupsWithStrays.score<T: Any, E>(
  self,
  items: [T],
  distance: fn(T, T) -> F64 fails E,
) -> Scores fails E | BadDistance | TooFewGroups {
  require items.size == @labels.size

  claim if succeeds { result.are_for(items.size) }
  claim if @count < 2 { fails TooFewGroups }

  if @count < 2 { fail TooFewGroups { count: @count } }
  scoring.score(@members(), @strays(), items, distance)
}

// A cut by count, and its score.
pub type Suggestion {
  pub readonly count: Size,
  pub readonly score: F64,

  // Suggestions share one tree, since a long list that held each cut's groups could take more
  // memory than building did.
  tree: Frozen<Tree>,
  least_size: Int,
}
  claim is_score(@score)
  claim @count >= 2 and @least_size >= 1 and @tree.has_cut(@count, @least_size)

// Returns what `cut_into_with_strays` gives for this count and the least size that was asked for.
pub fn Suggestion.cut(self) -> GroupsWithStrays {
  claim result.count == @count

  @tree.cut_into_with_strays(@count, @least_size) catch _ {
    panic("only counts that the tree can give are suggested")
  }
}

// Scores each cut that `cut_into_with_strays` can give, from 2 groups up to `greatest_count`. The
// best comes first, and of equal scores, the one with fewer groups. The list may be empty.
//
// `items` and `distance` are as in `Groups.score`. Each pair is measured once for all the cuts.
pub fn Tree.suggest_cuts<T: Any, E>(
  self,
  items: [T],
  least_size: Int,
  greatest_count: Int,
  distance: fn(T, T) -> F64 fails E,
) -> List<Suggestion> fails E | BadDistance | BadLeastSize {
  require items.size == @size

  claim if least_size < 1 { fails BadLeastSize }

  // It lists just the counts that the tree can give, each once, and the best first.
  claim if succeeds {
    every count: Int {
      result.any(each => each.count == count)
        == (2 <= count <= greatest_count and @has_cut(count, least_size))
    }
  }

  claim if succeeds { are_ranked(result) }
  claim if succeeds {
    every each in result {
      each.least_size == least_size and identical(each.tree, Frozen.of(self))
    }
  }

  if least_size < 1 { fail BadLeastSize { least_size } }
  candidates = @candidates(least_size, greatest_count)
  scores = sweep.score_cuts(self, candidates.map(each => each.made), least_size, items, distance)
  best_first(@suggestions(candidates, scores, least_size))
}

// A cut that's yet to be scored. It makes the first `made` joins, and has `count` groups.
data Candidate { count: Size, made: Size }

// Chooses a cut for each count that can be suggested, from the most groups down to 2. A lower count
// takes more joins, so each makes more than the one before, as the sweep needs.
fn Tree.candidates(self, least_size: Int, greatest_count: Int) -> List<Candidate> {
  claim every count: Int {
    result.any(each => each.count == count)
      == (2 <= count <= greatest_count and @has_cut(count, least_size))
  }

  claim every at, each in result { each.count == result.size + 1 - at }
  claim every each in result { @is_last_cut(each.made, each.count, least_size) }

  counts = @group_counts(least_size)
  most = min(greatest_count, most_of(counts))
  var candidates = List<Candidate>()
  for count in reverse 2..most + 1 {
    invariant every at, each in candidates {
      each.count == most - at and @is_last_cut(each.made, each.count, least_size)
    }

    made = last_cut_with(counts, count) else panic("a join changes the count by at most 1")
    candidates.push(Candidate { count, made })
  }

  prove every count in 2..most + 1 { candidates[most - count].count == count }
  candidates
}

// Pairs each candidate with its score.
fn Tree.suggestions(
  self,
  candidates: [Candidate],
  scores: [F64],
  least_size: Int,
) -> List<Suggestion> {
  proved require least_size >= 1
  proved require every each in candidates { each.count >= 2 and @has_cut(each.count, least_size) }
  proved require scores.size == candidates.size and every score in scores { is_score(score) }

  claim result.size == candidates.size and every at, each in result {
    each.count == candidates[at].count
      and each.least_size == least_size
      and identical(each.tree, Frozen.of(self))
  }

  tree = Frozen.of(self)
  List.filled_by(candidates.size, at => Suggestion {
    count: candidates[at].count,
    score: scores[at],
    tree,
    least_size,
  })
}

fn best_first(suggestions: [Suggestion]) -> List<Suggestion> {
  proved require every later in 0..suggestions.size {
    every earlier in 0..later { suggestions[earlier].count != suggestions[later].count }
  }

  claim is_permutation(result, suggestions) and are_ranked(result)

  var ranked = copy suggestions
  ranked.sort_with((a, b) => a.score > b.score or (a.score >= b.score and a.count < b.count))
  ranked
}

// No count comes twice, no score is above an earlier one, and of equal scores, fewer groups come
// first.
pub spec fn are_ranked(suggestions: [Suggestion]) -> Bool {
  every later, b in suggestions {
    every a in suggestions[..later] {
      a.count != b.count and a.score >= b.score and (a.score > b.score or a.count < b.count)
    }
  }
}
