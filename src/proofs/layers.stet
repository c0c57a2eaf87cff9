// Why ties that agree give layers that can be put in order, and which depths fit those layers.
part of alignment

// The longest interval, in micrometres, and one more for rounding.
const longest = 100_000_000_001

spec fn Layers.are_few(self) -> Bool { @intervals.size <= 2 * proved_site_size }

spec fn are_listed_at_both_ends(intervals: [List<Interval>]) -> Bool {
  every layer, list in intervals {
    every interval in list {
      interval.upper < intervals.size
        and interval.lower < intervals.size
        and (layer == interval.upper or layer == interval.lower)
        and intervals[interval.upper].has(interval)
        and intervals[interval.lower].has(interval)
    }
  }
}

spec fn is_interval_below(interval: Interval, points: Points, of_point: [Layer], at: Int) -> Bool {
  of_point.size == points.all.size
    and points.continues(at)
    and interval.upper == of_point[at]
    and interval.lower == of_point[at + 1]
    and interval.length.units == points.all[at + 1].offset.units - points.all[at].offset.units
}

// Whether the intervals are just those below the first `count` points.
spec fn has_intervals_up_to(
  intervals: [List<Interval>],
  points: Points,
  of_point: [Layer],
  count: Int,
) -> Bool {
  of_point.size == points.all.size
    and (every list in intervals {
      every interval in list {
        any at in 0..count { is_interval_below(interval, points, of_point, at) }
      }
    })
    and every at in 0..count {
      if points.continues(at) {
        of_point[at] < intervals.size and any interval in intervals[of_point[at]] {
          is_interval_below(interval, points, of_point, at)
        }
      }
    }
}

spec fn Layers.is_made_of(self, points: Points, ties: [Tie]) -> Bool {
  @intervals.size == points.all.size
    and points.has_layers(ties, @of_point)
    and has_intervals_up_to(@intervals, points, @of_point, points.all.size)
}

spec fn Layers.is_ordered_by(self, ranks: [Int]) -> Bool {
  ranks.size == @intervals.size and every list in @intervals {
    every interval in list { ranks[interval.upper] < ranks[interval.lower] }
  }
}

spec fn Layers.have_an_order(self) -> Bool {
  opaque
  any ranks: Labels { @is_ordered_by(ranks.of) }
}

proof fn agreeing_ties_order_layers(layers: Layers, points: Points, ties: [Tie]) {
  require layers.is_made_of(points, ties)
  claim if ties_agree(ties) { layers.have_an_order() }

  prove every ranking: Ranking {
    if ranking.fits(ties) { layers.have_an_order() }
  } by {
    ranks = Labels { of: points.ranks_by(ranking) }
    ranking_ranks_points(points, ties, ranking)
    prove points.keeps_ties(ties, ranks.of)
    prove every at, layer in layers.of_point { ranks.of[layer] == ranks.of[at] }
    prove layers.is_ordered_by(ranks.of)
  }
}

spec fn Layers.squeezes_none(self, depths: [Metres]) -> Bool {
  depths.size == @intervals.size and every list in @intervals {
    every interval in list {
      depths[interval.upper].units + interval.length.units <= depths[interval.lower].units
    }
  }
}

spec fn Layers.fit(self, depths: [Metres]) -> Bool {
  @squeezes_none(depths) and every depth in depths { 0 <= depth <= end_of_scale }
}
