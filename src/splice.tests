import ./alignment { align }
import ./catalog { Core }
import ./metres { show }
import ./sites { Site, core, tie }

// Shows each span's top and core, with = in front if a tie joins it on.
fn spliced(cores: [Core], ties: [Tie]) -> Text {
  spans = Splice.derive(align(cores, ties), ties).spans
  spans
    .map(span => {
      source = if span.core is some(id) { "{id}" } else { "gap" }
      "{if span.starts_at_tie { "=" } else { "" }}{show(span.top)}:{source}"
    })
    .join(" ")
}

test "a store with no cores is one gap" { expect spliced([], []) == "0:gap" }

test "one hole covers another's gap, even with no ties" {
  hole_a = [core("A", 1, 8), core("A", 10, 9)]
  expect spliced(hole_a, []) == "0:gap 1:0 9:gap 10:1 19:gap"
  expect spliced(hole_a + [core("B", 4, 9)], []) == "0:gap 1:0 9:2 13:1 19:gap"
}

test "the splice crosses at the last tie that leads on" {
  cores = [core("A", 0, 9), core("B", 4, 9), core("A", 10, 9)]
  expect spliced(cores, [tie(0, 5, 1, 1), tie(0, 7, 1, 3), tie(1, 8, 2, 1)])
    == "0:0 =7:1 =12:2 20:gap"
}

test "a core's bottom can be tied to another's top" {
  expect spliced([core("A", 0, 9), core("A", 10, 9)], [tie(0, 9, 1, 0)]) == "0:0 =9:1 18:gap"
}

test "a short core whose ties lead on beats a long dead end" {
  cores = [core("A", 0, 9), core("B", 4, 9), core("C", 5, 6), core("A", 10, 9)]
  expect spliced(cores, [tie(0, 8, 1, 2), tie(0, 7, 2, 2), tie(2, 5, 3, 1)])
    == "0:0 =7:2 =10:3 18:gap"
}

test "a tied core beats a longer one that isn't" {
  cores = [core("C", 0, 20), core("A", 0, 9), core("B", 4, 9)]
  expect spliced(cores, [tie(1, 7, 2, 3)]) == "0:1 =7:2 13:0 20:gap"
}

test "the splice leaves a core only at its bottom or at a tie" (site: Site) {
  ties = site.ties()
  mappings = align(site.cores(), ties)
  spans = Splice.derive(mappings, ties).spans
  for i in 1..spans.size {
    (above, below) = (spans[i - 1], spans[i])
    expect above.core != below.core
    if above.core is some(id) {
      expect below.starts_at_tie or above.bottom == mappings[id].bottom()
    }
  }
}
