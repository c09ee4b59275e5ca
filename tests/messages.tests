// The wording of every refusal.

import mergetrees {
  BadCut, BadDistance, BadLeastSize, Overflow, StraysFormGroup, TooFewGroups, TooManyGroups,
}
import ./samples { on_line }

test "a bad distance's message names the pair" {
  expect "{BadDistance { first: 1, second: 2, distance: -3.0 }}"
    == "the distance between items 1 and 2 is -3, but it has to be finite and not negative"
}

test "an overflow's message says to scale the distances down" {
  expect "{Overflow {}}" == "the distances are too large to combine, so scale them down"
}

test "a bad cut's message gives the height or the count" {
  expect "{BadCut.height_is_nan}" == "can't cut a tree at a height of NaN"
  expect "{BadCut.count_out_of_range(6)}" == "can't cut these items into 6 groups, with none empty"
}

test "a bad least size's message gives the size" {
  expect "{BadLeastSize { least_size: 0 }}"
    == "the least group size is 0, but it has to be at least 1"
}

test "the message for too many groups gives the most" {
  expect "{TooManyGroups { count: 4, most: 3 }}"
    == "can't cut these items into 4 groups of the least size, since the most is 3"
}

test "the message for too few groups gives the cut's count" {
  expect "{TooFewGroups { count: 1 }}" == "a score needs at least 2 groups, but this cut has 1"
}

test "a refused placing's message gives the most that can be placed" {
  expect "{StraysFormGroup { count: 3, most: 2 }}"
    == "can't place the strays of 3 groups, since some are a group of their own in the cut into 2, "
      + "which is the most that this least size can place"
}

fn refusal_with_strays(items: [F64], count: Int, least_size: Int) -> Text {
  _ = on_line(items).cut_into_with_strays(count, least_size) catch e { return "{e}" }
  panic("the cut wasn't refused")
}

test "a refusal says 1 group, and 2 groups" {
  expect refusal_with_strays([0.0, 2.0, 10.0], 1, 6)
    == "can't cut these items into 1 group of the least size, since the most is 0"
  expect refusal_with_strays([0.0, 2.0, 10.0], 2, 2)
    == "can't cut these items into 2 groups of the least size, since the most is 1"
}

test "the refusal to cut an empty tree into 1 says 1 group" {
  _ = on_line([]).cut_into(1) catch e {
    expect "{e}" == "can't cut these items into 1 group, with none empty"
    return
  }

  panic("the cut wasn't refused")
}

test "every refusal gives its count in plain digits, with a noun that agrees" (drawn: Int) {
  count = each(drawn, -1, 0, 1, 2, 11, 1200)
  noun = if count == 1 { "group" } else { "groups" }
  message = each(
    "{BadCut.count_out_of_range(count)}",
    "{TooManyGroups { count, most: 0 }}",
    "{StraysFormGroup { count, most: 0 }}",
  )

  expect message.contains(" {count} {noun} ") or message.contains(" {count} {noun},")
}
