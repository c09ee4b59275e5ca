type Small = Int where 0 <= it <= 8

test "a staircase agrees with a list of means, and only keeps the changes" (
  first: Small,
  offers: List<(Small, Small, Small)>,
) {
  var staircase = Staircase.new(first), means = List.filled(9, Amount.infinity())
  for (start, end, distance) in offers {
    mean = Amount.of(F64(distance))
    staircase.lower(Span { start, end }, mean)
    for cut in start..end {
      if mean.is_below(means[cut]) { means[cut] = mean }
    }

    for cut in first..9 { expect staircase.mean_in(cut) == means[cut] }
    var changes = copy means[first..]
    changes.dedup()
    expect staircase.steps.size == changes.size
  }
}

test "a low mean after a high one doesn't hide it" {
  var staircase = Staircase.new(0)
  for cut, distance in [1.0, 9.0, 2.0, 3.0] {
    staircase.lower(Span { start: cut, end: cut + 1 }, Amount.of(distance))
  }

  staircase.lower(Span { start: 0, end: 4 }, Amount.of(5.0))
  for cut, distance in [1.0, 5.0, 2.0, 3.0] { expect staircase.mean_in(cut) == Amount.of(distance) }
}
