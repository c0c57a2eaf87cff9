import ./mapping { Knot }
import ./metres { show }
import ./sites { mark }

// The core lies from 10 to 20 m, stretched to twice its length. Core 0 lies beside it.
fn spans_with(marks: [Mark], from: Depth = 0, to: Depth = 99) -> Text {
  mapping = Mapping.through([Knot { offset: 0, depth: 10 }, Knot { offset: 5, depth: 20 }])
    else panic("it isn't squeezed")
  spans_of_core(1, [mapping, mapping], marks, from, to)
    .map(
      span => "{show(span.top)}-{show(span.bottom)}:{if span.core == 1 { "piece" } else { "gap" }}"
    )
    .join(" ")
}

test "a core is cut to fit the range, with nothing above or below it" {
  expect spans_with([]) == "10-20:piece"
  expect spans_with([], 12, 13) == "12-13:piece"
  expect spans_with([], 0, 10) == "" and spans_with([], 20, 30) == ""
  expect spans_with([], 15, 15) == "" and spans_with([], 50, 20) == ""
}

test "what's excluded of a core is a gap, and exclusions that meet or overlap make one" {
  marks = [mark(:exclude, 1, 2, 3), mark(:exclude, 1, 1, 2), mark(:exclude, 1, 2.5, 3.5)]
  expect spans_with(marks) == "10-12:piece 12-17:gap 17-20:piece"
  expect spans_with(marks, 13, 14) == "13-14:gap"
  expect spans_with([mark(:exclude, 1, 0, 1), mark(:exclude, 1, 4, 5)])
    == "10-12:gap 12-18:piece 18-20:gap"
  expect spans_with([mark(:exclude, 1, 0, 5)]) == "10-20:gap"
}

test "preferences and other cores' marks make no difference" {
  expect spans_with([mark(:prefer, 1, 1, 2), mark(:prefer, 0, 2, 3), mark(:exclude, 0, 3, 4)])
    == "10-20:piece"
  expect spans_with([mark(:exclude, 1, 0, 5), mark(:prefer, 1, 0, 5)]) == "10-20:gap"
}
