// Depths and distances. They're exact, so that a version gives the same answer on every machine.

pub type Metres = Decimal(6)

// A distance that somebody measured, down a hole or along a core. No hole comes near 100 km, and
// the bound keeps sums of these far from overflowing.
pub type Distance = Metres where 0 <= it <= 100_000

// A depth on the spliced scale, which grows past the drilled depth as cores shift and stretch.
pub type Depth = Metres where 0 <= it <= end_of_scale

pub const end_of_scale: Metres = 1_000_000_000_000

pub fn parse_distance(text: Str) -> Distance? { Distance.of(try Metres.read(text)) }

pub fn show(metres: Metres) -> Text { metres.text().without_trailing_zeros() }

test "a distance is read exactly, or not at all" {
  expect parse_distance("9.5") == Distance(9.5) and parse_distance("0.000001")?.units == 1
  expect parse_distance(each("", "-1", "0.0000001", "100000.1", "1,5", "nan")) is none
}

test "a distance reads back as it's shown" (distance: Distance) {
  expect parse_distance(show(distance)) == distance
}

expect show(10) == "10" and show(0) == "0" and show(0.25) == "0.25"
