fn knots_of(pairs: [(Distance, Depth)]) -> List<Knot> {
  pairs.map(((offset, depth)) => Knot { offset, depth })
}

// The part from 1 m to 4 m is stretched to 4 m.
fn stretched() -> Mapping {
  Mapping.through(knots_of([(0, 10), (1, 11), (4, 15), (5, 16)])) else panic("they're in order")
}

test "a depth between two knots is rounded down to a micrometre" {
  mapping = stretched()
  expect mapping.depth_at(0) == 10 and mapping.depth_at(0.5) == 10.5 and mapping.depth_at(5) == 16
  expect mapping.depth_at(2) == 12.333333 and mapping.depth_at(3) == 13.666666
}

test "a depth translates back to the first offset that isn't above it" {
  mapping = stretched()
  expect mapping.offset_at(3) == 0 and mapping.offset_at(16) == 5
  expect mapping.offset_at(12.333333) == 2 and mapping.offset_at(12.333334) == 2.000001
}

test "the longest core can be stretched over the whole scale" {
  mapping = Mapping.through(knots_of([(0, 0), (100_000, 1_000_000_000_000)])) else panic("it fits")
  expect mapping.depth_at(99_999) == 999_990_000_000
}

test "knots can't reverse a core, squeeze it or leave out its top" {
  expect Mapping.through(knots_of([(0, 10), (1, 9)])) is none
  expect Mapping.through(knots_of([(0, 10), (1, 10.9)])) is none
  expect Mapping.through(knots_of([(0, 10), (0, 11)])) is none
  expect Mapping.through(knots_of([(1, 10), (2, 11)])) is none
  expect Mapping.through(knots_of([(0, 10)])) is none
}
