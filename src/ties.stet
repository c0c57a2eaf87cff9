// Ties, and the rule that keeps them consistent with each other.
import graph
import ./metres { Distance }

part proofs/ties

// A core's position in the order that they were sealed.
pub type CoreId = Size

pub data Point { core: CoreId, offset: Distance }
pub Point is Ordered

// Says that two points are the same layer.
pub data Tie { number: Int, a: Point, b: Point }

pub spec fn is_tied(core: CoreId, ties: [Tie]) -> Bool {
  any tie in ties { tie.a.core == core or tie.b.core == core }
}

// Some points, each with its layer's rank, which grows with depth.
pub spec data Ranked { point: Point, rank: Int }
pub spec data Ranking { entries: List<Ranked> }

// Each point has one rank, and the layers of each core are in their order.
pub spec fn Ranking.keeps_order(self) -> Bool {
  every upper in @entries {
    upper.rank >= 0 and every lower in @entries {
      if upper.point.core == lower.point.core {
        (upper.point.offset < lower.point.offset) == (upper.rank < lower.rank)
      }
    }
  }
}

pub spec fn Ranking.is_one_layer(self, a: Point, b: Point) -> Bool {
  any first in @entries {
    first.point == a and any second in @entries { second.point == b and second.rank == first.rank }
  }
}

pub spec fn Ranking.fits(self, ties: [Tie]) -> Bool {
  @keeps_order() and every tie in ties { @is_one_layer(tie.a, tie.b) }
}

// The rule for ties: there's some order of layers that meets them all, and reverses no core.
pub spec fn ties_agree(ties: [Tie]) -> Bool {
  any ranking: Ranking { ranking.fits(ties) }
}

// Whether they'd agree with one more tie, between these points.
pub spec fn ties_allow(ties: [Tie], a: Point, b: Point) -> Bool {
  any ranking: Ranking { ranking.fits(ties) and ranking.is_one_layer(a, b) }
}

// Why two points can't be tied: the ties with these numbers put one above the other. There are no
// numbers if the order within one core is enough.
pub data Conflict { upper: Point, lower: Point, tie_numbers: List<Int> }

// The points that some ties name, in order of core and then of offset.
pub type Points { pub readonly all: List<Point> }
  claim every j in 0..@all.size {
    every i in 0..j { @all[i] < @all[j] }
  }

pub fn Points.of(ties: [Tie], others: [Point] = []) -> Points {
  claim result.covers(ties) and every point in others { result.all.has(point) }
  claim result.all.size <= others.size + 2 * ties.size
  claim every point in result.all {
    others.has(point) or any tie in ties { point == tie.a or point == tie.b }
  }

  var all = copy others
  for done, tie in ties {
    invariant every i in 0..done { all.has(ties[i].a) and all.has(ties[i].b) }
    invariant every point in all {
      others.has(point) or any other in ties { point == other.a or point == other.b }
    }

    all.extend([tie.a, tie.b])
  }

  all.sort()
  all.dedup()
  Points { all }
}

pub spec fn Points.covers(self, ties: [Tie]) -> Bool {
  every tie in ties { @all.has(tie.a) and @all.has(tie.b) }
}

pub fn Points.position(self, point: Point) -> Size {
  claim every at, other in @all {
    if other == point { result == at }
  }

  @all.partition_point(other => other < point)
}

// Returns the position of the next point down the same core.
pub fn Points.below(self, at: Size) -> Size? {
  if at + 1 < @all.size and @all[at + 1].core == @all[at].core { at + 1 } else { none }
}

// Points that are tied, directly or through others, are one layer. It's known by the position of
// one of them.
pub type Layer = Size

pub const max_points = 1 << 32  // what a UnionFind can hold

// Returns each point's layer.
pub fn Points.layers(self, ties: [Tie]) -> List<Layer> {
  require @all.size <= max_points
  proved require @covers(ties)
  claim never panics
  claim terminates
  claim @has_layers(ties, result)

  var tied = graph.UnionFind.new()
  for done, tie in ties {
    invariant every i in 0..done {
      tied.smallest_in_set(@position(ties[i].a)) == tied.smallest_in_set(@position(ties[i].b))
    }

    invariant every labels: Labels {
      if @keeps_ties(ties, labels.of) {
        every at in 0..@all.size { labels.of[tied.smallest_in_set(at)] == labels.of[at] }
      }
    }

    _ = tied.union(@position(tie.a), @position(tie.b))
  }

  tied.labels(@all.size)
}

// A number for each of some points, layers or cores. Two of those are joined if they get the same
// number from every labeling that doesn't split a direct link.
pub spec data Labels { of: List<Int> }

pub spec fn Points.keeps_ties(self, ties: [Tie], labels: [Int]) -> Bool {
  labels.size == @all.size and every from in 0..@all.size {
    every to in 0..@all.size {
      if @are_tied(ties, from, to) { labels[from] == labels[to] }
    }
  }
}

// Whether points share a layer just when ties join them.
pub spec fn Points.has_layers(self, ties: [Tie], layers: [Layer]) -> Bool {
  layers.size == @all.size
    and (every layer in layers { layer < @all.size })
    and (every from in 0..@all.size {
      every to in 0..@all.size {
        if @are_tied(ties, from, to) { layers[from] == layers[to] }
      }
    })
    and every labels: Labels {
      if @keeps_ties(ties, labels.of) {
        every at, layer in layers { labels.of[layer] == labels.of[at] }
      }
    }
}

// One point is above another if it leads to it, by crossing ties and going down cores, and there's
// no way back.
pub fn find_conflict(earlier: [Tie], a: Point, b: Point) -> Conflict? {
  claim if ties_agree(earlier) { (result is none) == ties_allow(earlier, a, b) }

  points = Points.of(earlier, [a, b])
  (at_a, at_b) = (points.position(a), points.position(b))
  steps = points.steps(earlier)
  ways = graph.Graph.from_edges(points.all.size, steps) else panic("steps join known points")

  // allow(slow-guard): the list that's checked has one item
  (from_a, from_b) = (ways.reachable([at_a]), ways.reachable([at_b]))
  prove is_search(steps, at_a, from_a)
  prove is_search(steps, at_b, from_b)
  proof searches_decide(points, earlier, steps, at_a, at_b, from_a, from_b)

  a_leads_to_b = from_a.has(u32(at_b))
  if a_leads_to_b == from_b.has(u32(at_a)) { return none }
  (upper, lower) = if a_leads_to_b { (a, b) } else { (b, a) }
  Conflict { upper, lower, tie_numbers: points.ties_between(earlier, steps, upper, lower) }
}

// Returns the steps from one position to another: both ways across each tie in turn, and then those
// down the cores.
fn Points.steps(self, ties: [Tie]) -> List<(Int, Int)> {
  proved require @covers(ties)
  claim @has_steps(ties, result)

  var steps = List<(Int, Int)>()
  for done, tie in ties {
    invariant every from in 0..@all.size {
      every to in 0..@all.size {
        if any i in 0..done { ties[i].joins(@all[from], @all[to]) } { steps.has((from, to)) }
      }
    }

    (from, to) = (@position(tie.a), @position(tie.b))
    steps.extend([(from, to), (to, from)])
  }

  for at in 0..@all.size {
    invariant every step in steps { @is_step(ties, step.0, step.1) }
    invariant every from in 0..@all.size {
      every to in 0..@all.size {
        if @are_tied(ties, from, to) { steps.has((from, to)) }
      }
    }

    // Each point so far has its step down its core.
    invariant every from in 0..at {
      if @continues(from) { steps.has((from, from + 1)) }
    }

    if @below(at) is some(next) { steps.push((at, next)) }
  }

  steps
}

// Returns the numbers of the fewest ties that lead from one point to the other.
fn Points.ties_between(
  self,
  ties: [Tie],
  steps: [(Int, Int)],
  upper: Point,
  lower: Point,
) -> List<Int> {
  crossings = 2 * ties.size
  costs = List.filled_by(steps.size, step => if step < crossings { u32(1) } else { 0 })
  network = graph.Network.from_edges(@all.size, steps) else panic("steps join known points")
  path = network.shortest_path(@position(upper), @position(lower), costs)
    else panic("the upper point leads to the lower")
  path.edges.filter(step => step < crossings).map(step => ties[step / 2].number).sorted()
}
