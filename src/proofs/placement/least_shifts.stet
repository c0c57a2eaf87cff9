// Why the shift that a group is given puts it where it should lie, and leaves the others there.
// Cores are known by their positions in `drilled`.
part of alignment

spec fn is_first_in_hole(drilled: [Extent], members: [Size], i: Int) -> Bool {
  every other in members[..i] { drilled[other].core.hole != drilled[members[i]].core.hole }
}

// What `least_depth` returns, in micrometres.
spec fn limit_of(drilled: [Extent], at: Int, placed: Map<Layer, Metres>) -> Int? {
  require 0 <= at < drilled.size

  core = drilled[at].core
  above = drilled[..at].last_where(
    other => other.core.hole == core.hole and placed.has(other.bottom)
  ) else return none
  placed[above.bottom].units + drilled_distance(above.core, core)
}

spec fn is_placed_in_hole(
  drilled: [Extent],
  placed: Map<Layer, Metres>,
  other: Int,
  at: Int,
) -> Bool {
  drilled[other].core.hole == drilled[at].core.hole and placed.has(drilled[other].bottom)
}

spec fn is_least_shift(
  drilled: [Extent],
  at: Size,
  members: [Size],
  group: Map<Layer, Metres>,
  placed: Map<Layer, Metres>,
  shift: Metres,
) -> Bool {
  require at < drilled.size, are_members(members, drilled, group)

  start = limit_of(drilled, at, placed) else drilled[at].core.top.units
  (every _, depth in group { depth.units + shift.units >= start })
    and (every i, member in members {
      if is_first_in_hole(drilled, members, i)
          and limit_of(drilled, member, placed) is some(least) {
        group[drilled[member].top].units + shift.units >= least
      }
    })
    and ((any _, depth in group { depth.units + shift.units == start })
      or any i, member in members {
        is_first_in_hole(drilled, members, i)
          and limit_of(drilled, member, placed) == group[drilled[member].top].units + shift.units
      })
}

spec fn depth_in(depths: Map<Layer, Metres>, layer: Layer) -> Int {
  depths.get(layer)?.units else 0
}

spec fn Layers.turn_at(self, drilled: [Extent], at: Int) -> Int {
  if 0 <= at < drilled.size { @turn_of(drilled, drilled[at].top) } else { drilled.size }
}

spec fn share_a_hole(drilled: [Extent], a: Int, b: Int) -> Bool {
  0 <= a < drilled.size and 0 <= b < drilled.size and drilled[a].core.hole == drilled[b].core.hole
}

spec fn Layers.leads_in_hole(self, drilled: [Extent], at: Int) -> Bool {
  every other in 0..at {
    not share_a_hole(drilled, other, at) or @turn_at(drilled, other) != @turn_at(drilled, at)
  }
}

spec fn Layers.comes_first_in_hole(self, drilled: [Extent], upper: Int, lower: Int) -> Bool {
  share_a_hole(drilled, upper, lower) and @turn_at(drilled, upper) < @turn_at(drilled, lower)
}

// The nearest core above this one in its hole whose group has an earlier turn.
spec fn Layers.core_above(self, drilled: [Extent], at: Int) -> Int? {
  opaque

  claim if result is some(upper) { 0 <= upper < at and @comes_first_in_hole(drilled, upper, at) }
  claim every other in (result else -1) + 1..at { not @comes_first_in_hole(drilled, other, at) }

  range_list(0, at).find_last_where(upper => @comes_first_in_hole(drilled, upper, at))
}

spec fn Layers.limit_at(self, drilled: [Extent], at: Int, depths: Map<Layer, Metres>) -> Int? {
  upper = @core_above(drilled, at) else return none
  depth_in(depths, drilled[upper].bottom) + drilled_distance(drilled[upper].core, drilled[at].core)
}

spec fn Layers.lies_right(self, drilled: [Extent], turn: Int, depths: Map<Layer, Metres>) -> Bool {
  require 0 <= turn < drilled.size

  start = @limit_at(drilled, turn, depths) else drilled[turn].core.top.units
  (every layer, depth in depths {
    if @turn_of(drilled, layer) == turn { depth.units >= start }
  })
    and (every at, extent in drilled {
      if @turn_at(drilled, at) == turn
          and @leads_in_hole(drilled, at)
          and @limit_at(drilled, at, depths) is some(least) {
        depth_in(depths, extent.top) >= least
      }
    })
    and ((any layer, depth in depths { @turn_of(drilled, layer) == turn and depth.units == start })
      or any at, extent in drilled {
        @turn_at(drilled, at) == turn
          and @leads_in_hole(drilled, at)
          and @limit_at(drilled, at, depths) == depth_in(depths, extent.top)
      })
}

spec fn Layers.groups_lie_right(
  self,
  drilled: [Extent],
  count: Int,
  depths: Map<Layer, Metres>,
) -> Bool {
  count <= drilled.size and every turn in 0..count {
    if @turn_at(drilled, turn) == turn { @lies_right(drilled, turn, depths) }
  }
}

proof fn limits_agree(layers: Layers, drilled: [Extent], at: Int, placed: Map<Layer, Metres>) {
  require every extent in drilled { layers.are_joined(extent.top, extent.bottom) }
  require 0 <= at < drilled.size, layers.has_placed(drilled, layers.turn_at(drilled, at), placed)
  claim limit_of(drilled, at, placed) == layers.limit_at(drilled, at, placed)

  ends_share_a_turn(layers, drilled)
}

// A core's limit depends only on the groups before its own.
proof fn limit_stays(
  layers: Layers,
  drilled: [Extent],
  at: Int,
  before: Map<Layer, Metres>,
  after: Map<Layer, Metres>,
) {
  require every extent in drilled { layers.are_joined(extent.top, extent.bottom) }
  require every layer: Layer {
    if layers.turn_of(drilled, layer) < layers.turn_at(drilled, at) {
      after.get(layer) == before.get(layer)
    }
  }

  claim layers.limit_at(drilled, at, after) == layers.limit_at(drilled, at, before)

  ends_share_a_turn(layers, drilled)
}

proof fn group_lies_right(
  layers: Layers,
  drilled: [Extent],
  turn: Size,
  members: [Size],
  before: Map<Layer, Metres>,
  group: Map<Layer, Metres>,
  shift: Metres,
  after: Map<Layer, Metres>,
) {
  require every extent in drilled { layers.are_joined(extent.top, extent.bottom) }
  require turn < drilled.size,
    layers.turn_at(drilled, turn) == turn,
    layers.has_placed(drilled, turn, before)
  require every layer: Layer {
    group.has(layer) == (layer < layers.intervals.size and layers.turn_of(drilled, layer) == turn)
  }

  require are_members(members, drilled, group), is_added(before, group, shift, after)
  require is_least_shift(drilled, turn, members, group, before, shift)
  claim layers.lies_right(drilled, turn, after)

  ends_share_a_turn(layers, drilled)
  prove every at in 0..drilled.size {
    if layers.turn_at(drilled, at) == turn {
      layers.limit_at(drilled, at, after) == limit_of(drilled, at, before)
    }
  } by {
    limits_agree(layers, drilled, at, before)
  }

  prove every i, at in members {
    if is_first_in_hole(drilled, members, i) { layers.leads_in_hole(drilled, at) }
  }

  prove every at in 0..drilled.size {
    if layers.turn_at(drilled, at) == turn and layers.leads_in_hole(drilled, at) {
      any i, member in members { member == at and is_first_in_hole(drilled, members, i) }
    }
  } by {
    if members.find_where(member => member == at) is some(i) {
      prove is_first_in_hole(drilled, members, i)
    }
  }
}

proof fn earlier_groups_stay(
  layers: Layers,
  drilled: [Extent],
  count: Int,
  before: Map<Layer, Metres>,
  after: Map<Layer, Metres>,
) {
  require every extent in drilled { layers.are_joined(extent.top, extent.bottom) }
  require layers.groups_lie_right(drilled, count, before)
  require every layer: Layer {
    if layers.turn_of(drilled, layer) < count { after.get(layer) == before.get(layer) }
  }

  claim layers.groups_lie_right(drilled, count, after)

  prove every at in 0..drilled.size {
    if layers.turn_at(drilled, at) < count {
      layers.limit_at(drilled, at, after) == layers.limit_at(drilled, at, before)
    }
  } by {
    limit_stays(layers, drilled, at, before, after)
  }
}
