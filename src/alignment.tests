import random
import ./metres { show }
import ./models { even_factors }
import ./sites { Drilled, Hole, Length, Pick, Site, core, tangle, tie }

fn aligned(cores: [Core], ties: [Tie]) -> List<Text> {
  align(cores, ties).map(mapping => {
    mapping.knots.map(knot => "{show(knot.offset)}>{show(knot.depth)}").join(" ")
  })
}

test "cores with no ties stay where they were drilled, unless one hole's would overlap" {
  expect aligned([core("A", 10, 9), core("B", 4, 9), core("A", 0, 9)], [])
    == ["0>10 9>19", "0>4 9>13", "0>0 9>9"]
  expect aligned([core("A", 0, 9.9), core("A", 9.5, 9)], []) == ["0>0 9.9>9.9", "0>9.9 9>18.9"]
}

test "a tie shifts a core, and the untied cores below it in its hole follow" {
  expect aligned([core("A", 0, 9), core("B", 4, 9), core("B", 14, 9)], [tie(0, 7, 1, 2)])
    == ["0>0 7>7 9>9", "0>5 2>7 9>14", "0>15 9>24"]
}

test "a core that turns out to begin higher isn't lifted above the sea floor" {
  expect aligned([core("A", 0, 9), core("B", 1, 9)], [tie(0, 1, 1, 3)])
    == ["0>2 1>3 9>11", "0>0 3>3 9>9"]
}

test "of two cores that disagree, the shorter interval is stretched, and nothing else" {
  cores = [core("A", 0, 9), core("B", 4, 9), core("C", 5, 9)]
  expect aligned(cores, [tie(0, 5, 1, 1), tie(0, 7, 1, 4), tie(0, 8, 2, 6)])
    == ["0>0 5>5 7>8 8>9 9>10", "0>4 1>5 4>8 9>13", "0>3 6>9 9>12"]
}

test "a loop's shorter side gets one factor, even across several cores" {
  cores = [core("A", 0, 9), core("B", 0, 3), core("C", 2, 6)]
  expect aligned(cores, [tie(0, 1, 1, 1), tie(1, 2, 2, 1), tie(2, 4, 0, 7)])
    == ["0>0 1>1 7>7 9>9", "0>0 1>1 2>2.5 3>3.5", "0>1.5 1>2.5 4>7 6>9"]
}

test "the loop that needs the greatest factor is settled first, and another shares the rest" {
  // B's 6 m have to match A's 8, and the first of them has to match C's 2.5.
  cores = [core("A", 0, 8), core("B", 0, 6), core("C", 0, 2.5)]
  expect aligned(cores, [tie(0, 0, 1, 0), tie(0, 8, 1, 6), tie(2, 0, 1, 0), tie(2, 2.5, 1, 1)])
    == ["0>0 8>8", "0>0 1>2.5 6>8", "0>0 2.5>2.5"]

  // If C is only 1.2 m long, A's loop comes first, and C stretches to match B.
  expect aligned(cores[..2] + [core("C", 0, 1.2)], [
    tie(0, 0, 1, 0),
    tie(0, 8, 1, 6),
    tie(2, 0, 1, 0),
    tie(2, 1.2, 1, 1),
  ]) == ["0>0 8>8", "0>0 1>1.333333 6>8", "0>0 1.2>1.333333"]
}

test "two ties picked very close together can force a large factor" {
  expect aligned([core("A", 0, 9), core("B", 0, 9)], [tie(0, 1, 1, 1), tie(0, 1.02, 1, 1.001)])
    == ["0>0 1>1 1.02>1.02 9>9", "0>0 1>1 1.001>1.02 9>9.019"]
}

test "any ties that were accepted can be met" (site: Site) {
  ties = site.ties()
  mappings = align(site.cores(), ties)
  for Tie { a, b, .. } in ties {
    expect mappings[a.core].depth_at(a.offset) == mappings[b.core].depth_at(b.offset)
  }
}

test "ties that no command would accept are refused, and not met badly" {
  cores = [core("A", 0, 9), core("B", 4, 9)]
  for ties in [[tie(0, 5, 1, 2), tie(0, 7, 1, 1)], [tie(0, 5, 1, 2), tie(0, 5, 1, 3)]] {
    expect align(cores, ties) fails Refused { reason: "the ties contradict each other" }
  }

  expect align(cores, [each(tie(0, 5, 2, 1), tie(0, 9.000001, 1, 1))]) fails Refused {
    reason: "a tie is outside its core",
  }
}

test "a long chain of the longest cores is aligned, whichever end was sealed first" {
  cores = List.filled(2_000, core("A", 100_000, 100_000))
  is_upward = each(false, true)
  ids = List.filled_by(cores.size, at => if is_upward { cores.size - 1 - at } else { at })
  mappings = align(cores, List.filled_by(ids.size - 1, at => tie(ids[at], 100_000, ids[at + 1], 0)))
  for at, id in ids { expect mappings[id].top() == Metres(100_000 * (at + 1)) }
}

test "one loop through 1,500 cores gives them all one factor" {
  // Each metre between the ties has to become 4/3 m, to match the last core.
  cores = List.filled(1_500, core("A", 0, 3)) + [core("B", 0, 2_000)]
  chain = List.filled_by(1_499, id => tie(id, 2, id + 1, 1))
  mappings = align(cores, chain + [tie(0, 1, 1_500, 0), tie(1_499, 2, 1_500, 2_000)])
  for id in 0..1_500 { expect mappings[id].top().units == id * 4_000_000 / 3 }
}

// Every core overlaps every other, so most events are out of date before their turn comes.
test "1,500 cores with 6,000 tangled ties are aligned" {
  set_time_limit(120s)
  (cores, ties) = tangle(1_500, 6_000, [2_000_000], 1)
  mappings = align(cores, ties)
  for Tie { a, b, .. } in ties {
    expect mappings[a.core].depth_at(a.offset) == mappings[b.core].depth_at(b.offset)
  }
}

test "no core is stretched if shifts are enough" (site: Site, shifts: [u8; 8]) {
  cores = site.cores()
  if cores.is_empty() { return }

  // Tie points that really are at one depth, with each core at its shift.
  var ties = List<Tie>()
  for (first, second) in site.picks {
    (a, other) = (site.point(first), site.point(second).core)
    offset = a.offset + Metres(Int(shifts[a.core] % 6) - Int(shifts[other] % 6))
    if 0 <= offset <= cores[other].length { ties.push(tie(a.core, a.offset, other, offset)) }
  }

  for mapping in align(cores, ties) { expect mapping.bottom() - mapping.top() == mapping.length() }
}

// An interval of a mapping. Its lengths are in micrometres.
data Spliced { upper: Point, lower: Point, own_length: Int, length: Int }

fn spliced_intervals(cores: [Core], ties: [Tie]) -> List<Spliced> {
  var intervals = List<Spliced>()
  for core, mapping in align(cores, ties) {
    for i in 1..mapping.knots.size {
      (upper, lower) = (mapping.knots[i - 1], mapping.knots[i])
      intervals.push(Spliced {
        upper: Point { core, offset: upper.offset },
        lower: Point { core, offset: lower.offset },
        own_length: (lower.offset - upper.offset).units,
        length: (lower.depth - upper.depth).units,
      })
    }
  }

  intervals
}

// Whether its factor is at least as great as the other's, but for a micrometre of rounding in each.
fn Spliced.is_as_stretched_as(self, other: Spliced) -> Bool {
  i128(@length + 1) * other.own_length >= i128(other.length - 1) * @own_length
}

// To shorten an interval, its lower end has to rise. That lifts the points tied to it, those above
// it by an unstretched interval, and those below it by one whose factor mustn't grow. The stretch
// is forced just if this comes round to lifting its upper end too.
fn expect_forced_stretches(cores: [Core], ties: [Tie]) {
  intervals = spliced_intervals(cores, ties)
  for stretched in intervals.filter(each => each.length > each.own_length) {
    var lifts = ties.flat_map(tie => [(tie.a, tie.b), (tie.b, tie.a)])
    for other in intervals {
      if other.length == other.own_length { lifts.push((other.lower, other.upper)) }
      if other.is_as_stretched_as(stretched) { lifts.push((other.upper, other.lower)) }
    }

    expect lifted_by(stretched.lower, lifts).has(stretched.upper)
  }
}

fn lifted_by(start: Point, lifts: [(Point, Point)]) -> List<Point> {
  var found: List<Point> = [start], next = 0
  while found.get(next) is some(point) {
    next += 1
    for (from, to) in lifts {
      if from == point { _ = found.push_unique(to) }
    }
  }

  found
}

test "no factor could be made smaller without raising one that's at least as great" (
  drilled: [Drilled; 5],
  picks: [(Pick, Pick); 16],
) {
  site = Site { drilled: drilled[..each(2, 3, 5)], picks: picks[..each(4, 16)] }
  expect_forced_stretches(site.cores(), site.ties())
}

fn expect_model_lengths(cores: [Core], ties: [Tie]) {
  intervals = spliced_intervals(cores, ties)
  factors = even_factors(intervals.map(each => (each.upper, each.lower)), ties)
  for at, interval in intervals {
    // Rounding costs up to a micrometre, and the rest is for the model's floats.
    expect (F64(interval.length) - factors[at] * F64(interval.own_length)).abs() < 1.001
  }
}

test "intervals get a slow model's lengths" (drilled: [Drilled; 5], picks: [(Pick, Pick); 16]) {
  site = Site { drilled: drilled[..each(2, 3, 5)], picks: picks[..each(4, 16)] }
  expect_model_lengths(site.cores(), site.ties())
}

// How far apart a tangle's ties may be, in micrometres. The last mixes micrometres with kilometres.
const spacings: List<List<Int>> = [[5], [2_000_000], [3, 2_000_000, 2_000_000_000]]

test "a tangle gets the model's lengths, however far apart its ties are" (seed: u32) {
  (cores, ties) = tangle(each(3, 6), 10, spacings[each(0..spacings.size)], seed)
  expect_model_lengths(cores, ties)
}

test "every stretch is forced in a tangle that's too large for the model" (seed: u32) {
  (cores, ties) = tangle(8, 30, spacings[each(0..spacings.size)], seed)
  expect_forced_stretches(cores, ties)
}

fn with_points(ties: [Tie], move: fn(Point) -> Point) -> List<Tie> {
  ties.map(tie => Tie { ..tie, a: move(tie.a), b: move(tie.b) })
}

test "rounding stretches nothing in a tangle whose loops all add up" (seed: u32) {
  (cores, ties) = tangle(8, 30, spacings[each(0..spacings.size)], seed)

  // Measure each core again, as it is once it's stretched.
  first = align(cores, ties)
  long_cores = first.map(mapping => core("A", 0, mapping.bottom() - mapping.top()))
  long_ties = with_points(ties, point => {
    Point { ..point, offset: first[point.core].depth_at(point.offset) - first[point.core].top() }
  })

  for interval in spliced_intervals(long_cores, long_ties) {
    expect interval.length == interval.own_length
  }
}

fn shape_of(mapping: Mapping) -> List<Metres> {
  mapping.knots.map(knot => knot.depth - mapping.top())
}

test "the order of the cores and ties doesn't change a shape by a micrometre" (seed: u32) {
  (cores, ties) = tangle(each(4, 20), 60, spacings[each(0..spacings.size)], seed)
  var rng = random.new(seed), order = List.filled_by(cores.size, id => CoreId(id))
  rng.shuffle(edit order)
  var shuffled = with_points(ties, point => {
    Point { ..point, core: order.find(point.core) else panic("it has every core") }
  })

  rng.shuffle(edit shuffled)
  mappings = align(cores, ties)
  expect align(order.map(id => cores[id]), shuffled).map(mapping => shape_of(mapping))
    == order.map(id => shape_of(mappings[id]))
}

test "a tie between two groups changes no distance within either, but for rounding" (
  seed: u32,
  ends: [u8; 2],
) {
  spacing = spacings[each(0..spacings.size)]
  ((left, left_ties), (right, right_ties)) =
    (tangle(3, 12, spacing, seed), tangle(3, 12, spacing, Int(seed) + 1))
  cores = left + right
  ties = left_ties + with_points(right_ties, point => Point { ..point, core: point.core + 3 })

  // Each end is somewhere above its core's last metre, which has no ties.
  offsets = [0, 1].map(i => Metres.units((cores[3 * i].length - 1).units * ends[i] / 255))
  (apart, joined) = (align(cores, ties), align(cores, ties + [tie(0, offsets[0], 3, offsets[1])]))
  for group_ties in [ties[..12], ties[12..]] {
    moves = group_ties.flat_map(tie => [tie.a.core, tie.b.core]).flat_map(id => {
      apart[id].knots.map(knot => (joined[id].depth_at(knot.offset) - knot.depth).units)
    })

    for move in moves { expect moves.all(other => other - move <= 1) }
  }
}

// Cores in the order that they were drilled, with level ones in the order sealed.
fn drilled_order(cores: [Core]) -> List<Int> {
  List.filled_by(cores.size, id => id).sorted_by(id => (cores[id].top, id))
}

// Names each core's group by the position of its first core in `order`.
fn groups_of(order: [Int], ties: [Tie]) -> List<Int> {
  var group = List.filled_by(order.size, id => order.find(id) else panic("it has every core"))
  for _ in ties {
    for Tie { a, b, .. } in ties {
      first = min(group[a.core], group[b.core])
      group[a.core] = first
      group[b.core] = first
    }
  }

  group
}

// There are few ties, so that there are several groups.
test "a group lies as high as it can, below the cores already placed in its holes" (
  drilled: [Drilled; 8],
  picks: [(Pick, Pick); 5],
) {
  site = Site { drilled: copy drilled[..], picks: picks[..each(2..=5)] }
  (cores, ties) = (site.cores(), site.ties())
  (mappings, order) = (align(cores, ties), drilled_order(cores))
  group_of = groups_of(order, ties)
  for group in Set.of(group_of) {
    members = order.filter(id => group_of[id] == group)
    var start: Metres = cores[members[0]].top, room_to_rise = List<Metres>()
    for hole in Hole.all {
      in_hole = order.filter(id => cores[id].hole == hole.name)
      at = in_hole.find_where(id => group_of[id] == group) else continue
      upper = in_hole[..at].last_where(id => group_of[id] < group) else continue
      lower = in_hole[at]
      distance = max(cores[lower].top - (cores[upper].top + cores[upper].length), 0)
      limit = mappings[upper].bottom() + distance
      room_to_rise.push(mappings[lower].top() - limit)
      if lower == members[0] { start = limit }
    }

    highest = members.map(id => mappings[id].top()).min() else panic("a group has a core")
    room_to_rise.push(highest - start)
    expect room_to_rise.min() == Metres(0)
  }
}

type Advance = Int where 0 <= it <= 6

// How much deeper a core begins than the one before it, in the ground and by the driller's count.
data Run { hole: Hole, length: Length, advance: Advance, drilled_advance: Advance, is_tied: Bool }

// Each core may be tied to the one before it, so no groups interleave.
test "correct ties never make a hole's cores overlap, however wrong the drilled depths are" (
  runs: [Run; 24],
) {
  var cores = List<Core>(), ties = List<Tie>(), hole_bottoms = [0; 3], top = 0, drilled_top = 0
  for id, run in runs {
    step = max(run.advance, hole_bottoms[Int(run.hole)] - top)
    top += step
    drilled_top += run.drilled_advance
    hole_bottoms[Int(run.hole)] = top + run.length
    cores.push(core(run.hole.name, Distance(drilled_top), Distance(run.length)))
    if run.is_tied and id > 0 and step <= runs[id - 1].length {
      ties.push(tie(id - 1, Distance(step), id, 0))
    }
  }

  mappings = align(cores, ties)
  for lower, run in runs {
    for upper in 0..lower {
      if runs[upper].hole == run.hole { expect mappings[upper].bottom() <= mappings[lower].top() }
    }
  }
}
