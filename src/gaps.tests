import ./mapping { Knot }
import ./metres { Distance, show }

// Each core is given as its top and bottom.
fn divided(cores: [(Depth, Depth)], top: Depth, bottom: Depth) -> Text {
  mappings = cores.map(((from, to)) => {
    Mapping.through([Knot { offset: 0, depth: from }, Knot { offset: to - from, depth: to }])
      else panic("it isn't squeezed")
  })

  divide_gap(mappings, top, bottom)
    .map(gap => "{show(gap.top)}-{show(gap.bottom)}:{gap.kind.name}")
    .join(" ")
}

test "a gap that no core reaches into is left whole" {
  expect divided([], 0, 5) == "0-5:gap"
  expect divided([(0, 2), (5, 9)], 2, 5) == "2-5:gap"
}

test "excluded cores that meet or overlap make one gap, in whatever order they were sealed" {
  expect divided([(4, 6), (1, 3), (11, 20), (2, 4), (8, 9)], 0, 12)
    == "0-1:gap 1-6:excluded 6-8:gap 8-9:excluded 9-11:gap 11-12:excluded"
}
