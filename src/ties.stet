// Ties, and the rule that keeps them consistent with each other.
import graph
import ./metres { Distance }

// A core's position in the order that they were sealed.
pub type CoreId = Size

pub data Point { core: CoreId, offset: Distance }
pub Point is Ordered

// Says that two points are the same layer.
pub data Tie { number: Int, a: Point, b: Point }

// Why two points can't be tied: the ties with these numbers put one above the other. There are no
// numbers if the order within one core is enough.
pub data Conflict { upper: Point, lower: Point, tie_numbers: List<Int> }

// The points that some ties name, in order of core and then of offset.
pub type Points { pub readonly all: List<Point> }

pub fn Points.of(ties: [Tie], others: [Point] = []) -> Points {
  var all = copy others
  for tie in ties { all.extend([tie.a, tie.b]) }
  all.sort()
  all.dedup()
  Points { all }
}

pub fn Points.position(self, point: Point) -> Size { @all.partition_point(other => other < point) }

// Returns the position of the next point down the same core.
pub fn Points.below(self, at: Size) -> Size? {
  if at + 1 < @all.size and @all[at + 1].core == @all[at].core { at + 1 } else { none }
}

// Points that are tied, directly or through others, are one layer. It's known by the position of
// one of them.
pub type Layer = Size

// Returns each point's layer.
pub fn Points.layers(self, ties: [Tie]) -> List<Layer> {
  var tied = graph.UnionFind.new()
  for tie in ties { _ = tied.union(@position(tie.a), @position(tie.b)) }
  List.filled_by(@all.size, at => tied.find(at))
}

// One point is above another if it can reach it by crossing ties and going down cores, with at
// least one step down. `earlier` has to be consistent, so that no point is above itself.
pub fn find_conflict(earlier: [Tie], a: Point, b: Point) -> Conflict? {
  points = Points.of(earlier, [a, b])
  var edges = List<(Int, Int)>()
  for tie in earlier {
    (from, to) = (points.position(tie.a), points.position(tie.b))
    edges.extend([(from, to), (to, from)])
  }

  // Steps down a core are free, so that the explanation names as few ties as it can.
  crossings = edges.size
  for at in 0..points.all.size {
    if points.below(at) is some(next) { edges.push((at, next)) }
  }

  costs = List.filled_by(edges.size, edge => if edge < crossings { u32(1) } else { 0 })
  network = graph.Network.from_edges(points.all.size, edges) else panic("edges join known points")
  for (upper, lower) in [(a, b), (b, a)] {
    path =
      network.shortest_path(points.position(upper), points.position(lower), costs) else continue
    crossed = path.edges.filter(edge => edge < crossings)
    if crossed.size < path.edges.size {
      return Conflict {
        upper,
        lower,
        tie_numbers: crossed.map(edge => earlier[edge / 2].number).sorted(),
      }
    }
  }

  none
}
