import ./metres { show }
import ./sites { Site, core, tie }

fn aligned(cores: [Core], ties: [Tie]) -> List<Text> {
  align(cores, ties).map(mapping => {
    mapping.knots.map(knot => "{show(knot.offset)}>{show(knot.depth)}").join(" ")
  })
}

test "cores with no ties stay where they were drilled, unless one hole's would overlap" {
  expect aligned([core("A", 10, 9), core("B", 4, 9), core("A", 0, 9)], [])
    == ["0>10 9>19", "0>4 9>13", "0>0 9>9"]
  expect aligned([core("A", 0, 9.9), core("A", 9.5, 9)], []) == ["0>0 9.9>9.9", "0>9.9 9>18.9"]
}

test "a tie shifts a core, and the untied cores below it in its hole follow" {
  expect aligned([core("A", 0, 9), core("B", 4, 9), core("B", 14, 9)], [tie(0, 7, 1, 2)])
    == ["0>0 7>7 9>9", "0>5 2>7 9>14", "0>15 9>24"]
}

test "a core that turns out to begin higher isn't lifted above the sea floor" {
  expect aligned([core("A", 0, 9), core("B", 1, 9)], [tie(0, 1, 1, 3)])
    == ["0>2 1>3 9>11", "0>0 3>3 9>9"]
}

test "of two cores that disagree, the shorter interval is stretched, and nothing else" {
  cores = [core("A", 0, 9), core("B", 4, 9), core("C", 5, 9)]
  expect aligned(cores, [tie(0, 5, 1, 1), tie(0, 7, 1, 4), tie(0, 8, 2, 6)])
    == ["0>0 5>5 7>8 8>9 9>10", "0>4 1>5 4>8 9>13", "0>3 6>9 9>12"]
}

test "any ties that were accepted can be met" (site: Site) {
  ties = site.ties()
  mappings = align(site.cores(), ties)
  for Tie { a, b, .. } in ties {
    expect mappings[a.core].depth_at(a.offset) == mappings[b.core].depth_at(b.offset)
  }
}

test "no core is stretched if shifts are enough" (site: Site, shifts: [u8; 8]) {
  cores = site.cores()
  if cores.is_empty() { return }

  // Tie points that really are at one depth, with each core at its shift.
  var ties = List<Tie>()
  for (first, second) in site.picks {
    (a, other) = (site.point(first), site.point(second).core)
    offset = a.offset + Metres(Int(shifts[a.core] % 6) - Int(shifts[other] % 6))
    if 0 <= offset <= cores[other].length { ties.push(tie(a.core, a.offset, other, offset)) }
  }

  for mapping in align(cores, ties) { expect mapping.bottom() - mapping.top() == mapping.length() }
}
