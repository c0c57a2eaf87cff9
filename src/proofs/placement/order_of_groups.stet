// Why the groups are placed in turn, each of them once, and stay on the scale.
part of alignment

spec fn Extent.is_right(self, cores: [Core], points: Points, layers: Layers) -> Bool {
  @id < cores.size
    and @core == cores[@id]
    and layers.of_point.size == points.all.size
    and every at, point in points.all {
      if point.core == @id {
        (point.offset != 0 or layers.of_point[at] == @top)
          and (point.offset != @core.length or layers.of_point[at] == @bottom)
      }
    }
}

spec fn are_extents(drilled: [Extent], cores: [Core], points: Points, layers: Layers) -> Bool {
  (every extent in drilled { extent.is_right(cores, points, layers) })
    and (every id in 0..cores.size {
      any extent in drilled { extent.id == id }
    })
    and every j in 0..drilled.size {
      every i in 0..j { is_drilled_before(cores, drilled[i].id, drilled[j].id) }
    }
}

spec fn lists_tops(beginning_at: [List<Size>], drilled: [Extent], count: Int) -> Bool {
  count <= drilled.size
    and (every layer, list in beginning_at {
      every at in list { at < count and drilled[at].top == layer }
    })
    and every at in 0..count {
      drilled[at].top < beginning_at.size
        and any other in beginning_at[drilled[at].top] { other == at }
    }
}

spec fn are_members(members: [Size], drilled: [Extent], group: Map<Layer, Metres>) -> Bool {
  (every at in members { at < drilled.size and group.has(drilled[at].top) })
    and (every at, extent in drilled {
      if group.has(extent.top) {
        any other in members { other == at }
      }
    })
    and every j in 0..members.size {
      every i in 0..j { members[i] <= members[j] }
    }
}

// When a layer is placed: the position of its group's first core.
spec fn Layers.turn_of(self, drilled: [Extent], layer: Int) -> Int {
  opaque

  claim 0 <= result <= drilled.size

  drilled.find_where(extent => @are_joined(extent.top, layer)) else drilled.size
}

// Each layer adds at most three of the longest intervals to the depth of the record.
spec fn is_on_scale(depths: Map<Layer, Metres>) -> Bool {
  every _, depth in depths {
    0 <= depth.units <= 3 * longest * depths.size and depth <= end_of_scale
  }
}

spec fn is_near_first(group: Map<Layer, Metres>) -> Bool {
  every _, depth in group {
    -group.size * longest <= depth.units <= group.size * longest
      and -end_of_scale <= depth <= end_of_scale
  }
}

spec fn fits_scale(group: Map<Layer, Metres>, shift: Metres, placed: Int) -> Bool {
  every _, depth in group {
    0 <= depth.units + shift.units <= 3 * longest * (placed + group.size)
  }
}

spec fn is_added(
  before: Map<Layer, Metres>,
  group: Map<Layer, Metres>,
  shift: Metres,
  after: Map<Layer, Metres>,
) -> Bool {
  after.size == before.size + group.size and every layer: Layer {
    if group.get(layer) is some(depth) {
      after.get(layer)?.units == depth.units + shift.units
    } else {
      after.get(layer) == before.get(layer)
    }
  }
}

// Whether `depths` has just the groups of the first `count` cores.
spec fn Layers.has_placed(self, drilled: [Extent], count: Int, depths: Map<Layer, Metres>) -> Bool {
  depths.size <= @intervals.size
    and is_on_scale(depths)
    and (every layer: Layer {
      depths.has(layer) == (layer < @intervals.size and @turn_of(drilled, layer) < count)
    })
    and every list in @intervals {
      every interval in list { is_unsqueezed(interval, depths) }
    }
}

proof fn ends_are_joined(
  cores: [Core],
  ties: [Tie],
  points: Points,
  layers: Layers,
  drilled: [Extent],
) {
  require layers.is_made_of(points, ties),
    has_ends(points, cores),
    are_extents(drilled, cores, points, layers)
  claim every extent in drilled { layers.are_joined(extent.top, extent.bottom) } by {
    if points.all.find_where(
      point => point.core == extent.id and point.offset == extent.core.length
    ) is some(at) {
      point_is_joined_to_top(cores, ties, points, layers, extent, at)
    }
  }
}

proof fn ends_share_a_turn(layers: Layers, drilled: [Extent]) {
  require every extent in drilled { layers.are_joined(extent.top, extent.bottom) }
  claim every extent in drilled {
    extent.top < layers.intervals.size
      and extent.bottom < layers.intervals.size
      and layers.turn_of(drilled, extent.bottom) == layers.turn_of(drilled, extent.top)
  }
}

proof fn joined_layers_share_a_turn(layers: Layers, drilled: [Extent], a: Int, b: Int) {
  require layers.are_joined(a, b)
  claim layers.turn_of(drilled, a) == layers.turn_of(drilled, b)
}

// A core's turn is its own position or an earlier one, and if it's earlier, no layer has this one.
proof fn turn_comes(layers: Layers, drilled: [Extent], at: Int) {
  require 0 <= at < drilled.size, drilled[at].top < layers.intervals.size
  claim layers.turn_of(drilled, drilled[at].top) <= at
  claim every layer in 0..layers.intervals.size {
    if layers.turn_of(drilled, layer) == at { layers.turn_of(drilled, drilled[at].top) == at }
  }
}

proof fn group_has_its_turn(layers: Layers, drilled: [Extent], at: Int, group: Map<Layer, Metres>) {
  require 0 <= at < drilled.size, layers.is_group(drilled[at].top, group)
  require layers.turn_of(drilled, drilled[at].top) == at
  claim every layer: Layer {
    group.has(layer) == (layer < layers.intervals.size and layers.turn_of(drilled, layer) == at)
  }

  size = layers.intervals.size
  inside = Labels { of: range_list(0, size).map(layer => if group.has(layer) { 1 } else { 0 }) }
  prove layers.keeps_intervals(inside.of)
}

proof fn room_is_left(
  layers: Layers,
  drilled: [Extent],
  at: Int,
  placed: Map<Layer, Metres>,
  group: Map<Layer, Metres>,
) {
  require layers.has_placed(drilled, at, placed)
  require every layer, _ in group { layer < layers.intervals.size and not placed.has(layer) }
  claim placed.size + group.size <= layers.intervals.size

  pigeonhole_in_range(placed.keys() + group.keys(), layer => layer, 0, layers.intervals.size)
}

proof fn group_is_placed(
  layers: Layers,
  drilled: [Extent],
  at: Int,
  before: Map<Layer, Metres>,
  group: Map<Layer, Metres>,
  shift: Metres,
  after: Map<Layer, Metres>,
) {
  require 0 <= at < drilled.size,
    layers.has_placed(drilled, at, before),
    layers.is_group(drilled[at].top, group)
  require every layer: Layer {
    group.has(layer) == (layer < layers.intervals.size and layers.turn_of(drilled, layer) == at)
  }

  require fits_scale(group, shift, before.size),
    is_added(before, group, shift, after),
    after.size <= layers.intervals.size
  require every _, depth in group { depth.units + shift.units <= end_of_scale.units }
  claim layers.has_placed(drilled, at + 1, after)

  prove every list in layers.intervals {
    every interval in list { is_unsqueezed(interval, after) }
  }
}
