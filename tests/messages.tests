// How refusals word a number of groups.

import mergetrees { BadCut, StraysFormGroup, TooManyGroups }
import ./samples { on_line }

fn refusal_with_strays(items: [F64], count: Int, least_size: Int) -> Text {
  _ = on_line(items).cut_into_with_strays(count, least_size) catch e { return "{e}" }
  panic("the cut wasn't refused")
}

test "a refusal says 1 group, and 2 groups" {
  expect refusal_with_strays([0.0, 2.0, 10.0], 1, 6)
    == "can't cut these items into 1 group of the least size, since the most is 0"
  expect refusal_with_strays([0.0, 2.0, 10.0], 2, 2)
    == "can't cut these items into 2 groups of the least size, since the most is 1"
}

test "so does the refusal to cut no items into 1 group" {
  _ = on_line([]).cut_into(1) catch e {
    expect "{e}" == "can't cut these items into 1 group, with none empty"
    return
  }

  panic("the cut wasn't refused")
}

test "every refusal gives its count in plain digits, with a noun that agrees" (drawn: Int) {
  count = each(drawn, -1, 0, 1, 2, 11, 1200)
  noun = if count == 1 { "group" } else { "groups" }
  message = each(
    "{BadCut.count_out_of_range(count)}",
    "{TooManyGroups { count, most: 0 }}",
    "{StraysFormGroup { count, most: 0 }}",
  )

  expect message.contains(" {count} {noun} ") or message.contains(" {count} {noun},")
}
