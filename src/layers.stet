// Merges tied points into layers. The sediment between two neighboring points of a core becomes an
// interval, which may be stretched but not squeezed.
part of alignment

data Interval { upper: Layer, lower: Layer, length: Distance } where length > 0

type Layers {
  of_point: List<Layer>,
  intervals: List<List<Interval>>,  // those that begin or end at each layer
}
  claim are_listed_at_both_ends(@intervals)

fn Layers.of(points: Points, ties: [Tie]) -> Layers {
  proved require points.covers(ties) and points.all.size <= max_points
  claim never panics
  claim terminates
  claim result.is_made_of(points, ties)
  claim if ties_agree(ties) { result.have_an_order() }

  of_point = points.layers(ties)
  var intervals = List.filled(points.all.size, List<Interval>())
  for at, point in points.all {
    invariant has_intervals_up_to(intervals, points, of_point, at)

    next = points.below(at) else continue
    length = points.all[next].offset - point.offset
    interval = Interval { upper: of_point[at], lower: of_point[next], length }
    prove is_interval_below(interval, points, of_point, at)
    add_interval(edit intervals, interval)
  }

  layers = Layers { of_point, intervals }
  proof agreeing_ties_order_layers(layers, points, ties)
  layers
}

fn add_interval(edit intervals: List<List<Interval>>, interval: Interval) {
  require interval.upper < intervals.size, interval.lower < intervals.size
  claim intervals.size == old intervals.size
  claim every layer in 0..intervals.size {
    every other: Interval {
      intervals[layer].has(other)
        == ((old intervals)[layer].has(other)
          or (other == interval and (layer == interval.upper or layer == interval.lower)))
    }
  }

  intervals[interval.upper].push(interval)
  intervals[interval.lower].push(interval)
}
