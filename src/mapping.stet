// The map from offsets in one core to depths on the spliced scale.
import bytes { Bytes }
import ./metres { Depth, Distance, Metres }

pub data Knot { offset: Distance, depth: Depth }

// A line through the knots, of which the first is the core's top and the last is its bottom.
pub type Mapping { pub readonly knots: List<Knot> }
  claim @knots.size >= 2 and @knots[0].offset == 0
  claim every i in 1..@knots.size { may_follow(@knots[i - 1], @knots[i]) }

pub Mapping is Bytes

// A core is never squeezed, so no two of its offsets can round to one depth.
fn may_follow(upper: Knot, lower: Knot) -> Bool {
  upper.offset < lower.offset
    and lower.depth.units - upper.depth.units >= lower.offset.units - upper.offset.units
}

pub spec fn follows(upper: Knot, lower: Knot) -> Bool { may_follow(upper, lower) }

pub spec fn is_line(knots: [Knot]) -> Bool {
  knots.size >= 2
    and knots[0].offset == 0
    and every i in 1..knots.size { may_follow(knots[i - 1], knots[i]) }
}

// Returns none if the knots would reverse or squeeze any part of the core.
pub fn Mapping.through(take knots: List<Knot>) -> Mapping? {
  claim if result is some(mapping) { mapping.knots == old knots }
  claim (result is not none) == is_line(old knots)

  if knots.size < 2 or knots[0].offset != 0 { return none }
  if not every i in 1..knots.size { may_follow(knots[i - 1], knots[i]) } { return none }
  Mapping { knots }
}

pub fn Mapping.length(self) -> Distance { @knots[@knots.size - 1].offset }
pub fn Mapping.top(self) -> Depth { @knots[0].depth }
pub fn Mapping.bottom(self) -> Depth { @knots[@knots.size - 1].depth }

// Published versions hold only the knots, so a change to this rounding would move their samples.
fn interpolate(upper: Knot, lower: Knot, offset: Distance) -> Depth {
  require may_follow(upper, lower), upper.offset <= offset <= lower.offset
  claim result.units == on_line(upper, lower, offset.units)

  rise = (lower.depth - upper.depth).units
  run = (lower.offset - upper.offset).units
  gain = rise.mul_div((offset - upper.offset).units, run, :floor) else panic("it's at most `rise`")
  upper.depth + Metres.units(gain)
}

pub fn Mapping.depth_at(self, offset: Distance) -> Depth {
  require offset <= @length()
  claim never panics
  claim terminates
  claim result.units == depth_on(@knots, offset.units)

  lower = 1 + @knots[1..].partition_point(knot => knot.offset < offset)
  proof on_segment(self, lower, offset.units)
  interpolate(@knots[lower - 1], @knots[lower], offset)
}

// Returns the first offset that lies at this depth or below it.
pub fn Mapping.offset_at(self, depth: Depth) -> Distance {
  require depth <= @bottom()
  claim result <= @length() and depth_on(@knots, result.units) >= depth.units
  claim result == 0 or depth_on(@knots, result.units - 1) < depth.units

  proof on_segment(self, @knots.size - 1, @length().units)
  var low = 0, high = @length().units
  while low < high {
    invariant 0 <= low <= high <= @length().units and depth_on(@knots, high) >= depth.units

    middle = low + (high - low) / 2
    if @depth_at(Metres.units(middle)) < depth { low = middle + 1 } else { high = middle }
  }

  Metres.units(low)
}

pub proof fn passes_through_knots(mapping: Mapping, at: Int) {
  require 0 <= at < mapping.knots.size
  claim mapping.knots[at].offset <= mapping.length()
  claim mapping.depth_at(mapping.knots[at].offset) == mapping.knots[at].depth
  claim if mapping.knots[at].offset == 0 { mapping.knots[at].depth == mapping.top() }
  claim if mapping.knots[at].offset == mapping.length() {
    mapping.knots[at].depth == mapping.bottom()
  }

  knots = mapping.knots
  prove every j in 0..knots.size {
    every i in 0..j { knots[i].offset < knots[j].offset }
  }
}

// The layers of a core stay in their order, and apart.
pub proof fn keeps_order(mapping: Mapping, upper: Distance, lower: Distance) {
  require upper < lower <= mapping.length()
  claim mapping.depth_at(upper) < mapping.depth_at(lower)

  never_squeezes(mapping, upper.units, lower.units)
}

// Cutting a core at `offset_at(depth)` puts each of its samples on the right side of that depth.
pub proof fn cuts_exactly(mapping: Mapping, depth: Depth, sample: Distance) {
  require depth <= mapping.bottom(), sample <= mapping.length()
  claim (sample >= mapping.offset_at(depth)) == (mapping.depth_at(sample) >= depth)

  cut = mapping.offset_at(depth).units
  if sample.units >= cut {
    never_squeezes(mapping, cut, sample.units)
  } else {
    never_squeezes(mapping, sample.units, cut - 1)
  }
}

// The rest of this file is for the prover, and counts in micrometres.

spec fn on_line(upper: Knot, lower: Knot, offset: Int) -> Int {
  run = lower.offset.units - upper.offset.units
  if run <= 0 { return upper.depth.units }
  upper.depth.units + (lower.depth.units - upper.depth.units) * (offset - upper.offset.units) / run
}

spec fn segment_of(knots: [Knot], offset: Int) -> Int? {
  knots.find_where(knot => knot.offset.units >= offset)
}

spec fn depth_on(knots: [Knot], offset: Int) -> Int {
  lower = segment_of(knots, offset) else return 0
  if lower == 0 { knots[0].depth.units } else { on_line(knots[lower - 1], knots[lower], offset) }
}

proof fn on_segment(mapping: Mapping, lower: Int, offset: Int) {
  require 1 <= lower < mapping.knots.size
  require mapping.knots[lower - 1].offset.units <= offset <= mapping.knots[lower].offset.units
  claim depth_on(mapping.knots, offset)
    == on_line(mapping.knots[lower - 1], mapping.knots[lower], offset)

  knots = mapping.knots
  prove every i in 0..lower - 1 { knots[i].offset < knots[lower - 1].offset }
}

proof fn never_squeezes(mapping: Mapping, upper: Int, lower: Int) {
  require 0 <= upper <= lower <= mapping.length().units
  claim depth_on(mapping.knots, lower) - depth_on(mapping.knots, upper) >= lower - upper
  decreases lower - upper

  if upper < lower and segment_of(mapping.knots, lower) is some(at) {
    never_squeezes(mapping, upper, lower - 1)
    on_segment(mapping, at, lower - 1)
  }
}
