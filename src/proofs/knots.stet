// Why the placed layers give mappings that cover their cores and meet the ties.
part of alignment

spec fn has_ends(points: Points, cores: [Core]) -> Bool {
  every id, core in cores {
    (any point in points.all { point.core == id and point.offset == 0 })
      and any point in points.all { point.core == id and point.offset == core.length }
  }
}

// Whether the points of each sealed core are on the scale, and far enough apart.
spec fn are_unsqueezed(points: Points, depths: [Metres]) -> Bool {
  depths.size == points.all.size and every at in 0..depths.size {
    if points.continues(at) {
      depths[at + 1].units - depths[at].units
        >= points.all[at + 1].offset.units - points.all[at].offset.units
    }
  }
}

spec fn is_knot_at(knot: Knot, points: Points, depths: [Metres], at: Int) -> Bool {
  0 <= at < points.all.size
    and depths.size == points.all.size
    and knot.offset == points.all[at].offset
    and knot.depth == depths[at]
}

// Whether the knots are just the first `count` points, each in its own core's list.
spec fn has_knots_up_to(knots: [List<Knot>], points: Points, depths: [Metres], count: Int) -> Bool {
  count <= points.all.size
    and (every core, line in knots {
      (every i in 1..line.size { follows(line[i - 1], line[i]) }) and every knot in line {
        any at in 0..count {
          points.all[at].core == core and is_knot_at(knot, points, depths, at)
        }
      }
    })
    and (every at in 0..count {
      points.all[at].core < knots.size
        and any knot in knots[points.all[at].core] { is_knot_at(knot, points, depths, at) }
    })
    and (count <= 0
      or (knots[points.all[count - 1].core].last() is some(knot)
        and is_knot_at(knot, points, depths, count - 1)))
}

spec fn pass_through(mappings: [Mapping], points: Points, depths: [Metres]) -> Bool {
  (every at, point in points.all {
    point.core < mappings.size
      and any knot in mappings[point.core].knots { is_knot_at(knot, points, depths, at) }
  })
    and every core, mapping in mappings {
      any point in points.all { point.core == core and point.offset == mapping.length() }
    }
}

// The intervals down a core join its top to each of its other points.
proof fn core_is_joined(ties: [Tie], points: Points, layers: Layers, upper: Int, lower: Int) {
  require layers.is_made_of(points, ties), 0 <= upper <= lower < points.all.size
  require points.all[upper].core == points.all[lower].core
  claim layers.are_joined(layers.of_point[upper], layers.of_point[lower])
  decreases lower - upper

  if upper < lower { core_is_joined(ties, points, layers, upper, lower - 1) }
}

proof fn point_is_joined_to_top(
  cores: [Core],
  ties: [Tie],
  points: Points,
  layers: Layers,
  extent: Extent,
  at: Int,
) {
  require layers.is_made_of(points, ties),
    has_ends(points, cores),
    extent.is_right(cores, points, layers)
  require 0 <= at < points.all.size, points.all[at].core == extent.id
  claim layers.are_joined(extent.top, layers.of_point[at])

  if points.all.find_where(point => point.core == extent.id and point.offset == 0) is some(top) {
    core_is_joined(ties, points, layers, top, at)
  }
}

proof fn every_point_is_placed(
  cores: [Core],
  ties: [Tie],
  points: Points,
  layers: Layers,
  drilled: [Extent],
  placed: Map<Layer, Metres>,
) {
  require layers.is_made_of(points, ties),
    has_ends(points, cores),
    are_extents(drilled, cores, points, layers)
  require layers.has_placed(drilled, drilled.size, placed)
  claim every at, point in points.all {
    if point.core < cores.size { placed.has(layers.of_point[at]) }
  } by {
    if drilled.find_where(extent => extent.id == point.core) is some(i) {
      point_is_joined_to_top(cores, ties, points, layers, drilled[i], at)
    }
  }
}

proof fn depths_follow(
  ties: [Tie],
  points: Points,
  layers: Layers,
  drilled: [Extent],
  placed: Map<Layer, Metres>,
  depths: [Metres],
) {
  require layers.is_made_of(points, ties), layers.has_placed(drilled, drilled.size, placed)
  require depths.size == points.all.size,
    every at, layer in layers.of_point { placed.get(layer) == depths[at] }
  claim are_unsqueezed(points, depths)
  claim every from in 0..depths.size {
    every to in 0..depths.size {
      if points.are_tied(ties, from, to) { depths[from] == depths[to] }
    }
  }

  claim every depth in depths { 0 <= depth <= end_of_scale }
}

proof fn knot_is_added(
  points: Points,
  depths: [Metres],
  at: Int,
  before: [List<Knot>],
  knot: Knot,
  after: [List<Knot>],
) {
  require are_unsqueezed(points, depths), is_knot_at(knot, points, depths, at)
  require has_knots_up_to(before, points, depths, at), points.all[at].core < before.size
  require after == before.with_item_at(points.all[at].core, before[points.all[at].core] + [knot])
  claim has_knots_up_to(after, points, depths, at + 1)
}

proof fn knots_make_lines(cores: [Core], points: Points, depths: [Metres], knots: [List<Knot>]) {
  require has_ends(points, cores),
    knots.size == cores.size,
    has_knots_up_to(knots, points, depths, points.all.size)
  claim every id, line in knots { is_line(line) } by {
    prove any knot in line { knot.offset == cores[id].length }
  }
}

proof fn point_has_its_depth(points: Points, depths: [Metres], mappings: [Mapping], at: Int) {
  require pass_through(mappings, points, depths), 0 <= at < points.all.size
  claim points.all[at].offset <= mappings[points.all[at].core].length()
  claim mappings[points.all[at].core].depth_at(points.all[at].offset) == depths[at]
  claim if points.all[at].offset == 0 { mappings[points.all[at].core].top() == depths[at] }
  claim if points.all[at].offset == mappings[points.all[at].core].length() {
    mappings[points.all[at].core].bottom() == depths[at]
  }

  mapping = mappings[points.all[at].core]
  if mapping.knots.find_where(knot => is_knot_at(knot, points, depths, at)) is some(i) {
    passes_through_knots(mapping, i)
  }
}

proof fn ties_are_met(
  cores: [Core],
  ties: [Tie],
  points: Points,
  depths: [Metres],
  mappings: [Mapping],
) {
  require points.covers(ties), has_ends(points, cores), depths.size == points.all.size
  require mappings.size == cores.size, pass_through(mappings, points, depths)
  require every from in 0..depths.size {
    every to in 0..depths.size {
      if points.are_tied(ties, from, to) { depths[from] == depths[to] }
    }
  }

  claim if are_inside(ties, cores) and every point in points.all { is_inside(point, cores) } {
    meets_ties(mappings, cores, ties)
  }

  prove every at, point in points.all {
    point.offset <= mappings[point.core].length()
      and mappings[point.core].depth_at(point.offset) == depths[at]
  } by {
    point_has_its_depth(points, depths, mappings, at)
  }

  prove every tie in ties {
    mappings[tie.a.core].depth_at(tie.a.offset) == mappings[tie.b.core].depth_at(tie.b.offset)
  } by {
    if points.all.find(tie.a) is some(from) and points.all.find(tie.b) is some(to) {
      prove points.are_tied(ties, from, to)
    }
  }
}
