// Why what's true of the placed layers, in terms of turns and positions in `drilled`, is true of
// the mappings, in terms of groups and ids.
part of alignment

// All that `align` works out.
spec data Alignment {
  cores: [Core],
  ties: [Tie],
  points: Points,
  layers: Layers,
  drilled: [Extent],
  placed: Map<Layer, Metres>,
  depths: [Metres],
  mappings: [Mapping],
}

spec fn Alignment.has_layers(self) -> Bool {
  are_inside(@ties, @cores)
    and @points.covers(@ties)
    and has_ends(@points, @cores)
    and (every point in @points.all { is_inside(point, @cores) })
    and @layers.is_made_of(@points, @ties)
    and are_extents(@drilled, @cores, @points, @layers)
}

spec fn Alignment.has_mappings(self) -> Bool {
  @layers.has_placed(@drilled, @drilled.size, @placed)
    and @depths.size == @layers.of_point.size
    and (every at, layer in @layers.of_point { @placed.get(layer) == @depths[at] })
    and @mappings.size == @cores.size
    and (every id, core in @cores { @mappings[id].length() == core.length })
    and pass_through(@mappings, @points, @depths)
}

spec fn Alignment.turn(self, at: Int) -> Int { @layers.turn_at(@drilled, at) }

spec fn Alignment.position(self, id: Int) -> Int {
  @drilled.find_where(extent => extent.id == id) else 0
}

// Whether `drilled` has each core once, in order, and turns tell the groups apart.
spec fn Alignment.has_turns(self) -> Bool {
  (every extent in @drilled { extent.id < @cores.size and extent.core == @cores[extent.id] })
    and (every id in 0..@cores.size {
      any extent in @drilled { extent.id == id }
    })
    and (every at in 0..@drilled.size { 0 <= @turn(at) <= at and @turn(@turn(at)) == @turn(at) })
    and every i, a in @drilled {
      every j, b in @drilled {
        is_drilled_before(@cores, a.id, b.id) == (i < j)
          and share_a_group(@cores, @ties, a.id, b.id) == (@turn(i) == @turn(j))
      }
    }
}

proof fn joined_tops_share_a_group(site: Alignment, a: Extent, b: Extent) {
  require site.has_layers(),
    site.drilled.has(a),
    site.drilled.has(b),
    site.layers.are_joined(a.top, b.top)
  claim share_a_group(site.cores, site.ties, a.id, b.id)

  (points, layers) = (site.points, site.layers)
  prove every labels: Labels {
    if labels.of.size == site.cores.size and splits_no_tie(labels.of, site.ties) {
      labels.of[a.id] == labels.of[b.id]
    }
  } by {
    by_point = Labels { of: points.all.map(point => labels.of.get(point.core) else 0) }
    prove points.keeps_ties(site.ties, by_point.of)
    prove layers.keeps_intervals(by_point.of)
  }
}

proof fn a_group_joins_its_tops(site: Alignment, a: Extent, b: Extent) {
  require site.has_layers(),
    site.drilled.has(a),
    site.drilled.has(b),
    share_a_group(site.cores, site.ties, a.id, b.id)
  claim site.layers.are_joined(a.top, b.top)

  Alignment { cores, ties, points, layers, drilled, .. } = site
  prove every at, point in points.all {
    layers.are_joined(drilled[site.position(point.core)].top, layers.of_point[at])
  } by {
    point_is_joined_to_top(cores, ties, points, layers, drilled[site.position(point.core)], at)
  }

  prove drilled[site.position(a.id)].top == a.top and drilled[site.position(b.id)].top == b.top
  prove every labels: Labels {
    if layers.keeps_intervals(labels.of) { labels.of[a.top] == labels.of[b.top] }
  } by {
    by_core = Labels {
      of: range_list(0, cores.size).map(id => labels.of.get(drilled[site.position(id)].top) else 0),
    }

    prove every at, point in points.all { by_core.of[point.core] == labels.of[layers.of_point[at]] }
    prove every tie in ties { by_core.of[tie.a.core] == by_core.of[tie.b.core] } by {
      if points.all.find(tie.a) is some(from) and points.all.find(tie.b) is some(to) {
        prove points.are_tied(ties, from, to)
      }
    }

    prove splits_no_tie(by_core.of, ties)
    prove by_core.of[a.id] == by_core.of[b.id]
  }
}

proof fn turn_names_a_joined_core(layers: Layers, drilled: [Extent], layer: Int) {
  require layers.turn_of(drilled, layer) < drilled.size
  claim layers.are_joined(drilled[layers.turn_of(drilled, layer)].top, layer)
}

proof fn turns_are_groups(site: Alignment) {
  require site.has_layers()
  claim site.has_turns()

  Alignment { cores, ties, points, layers, drilled, .. } = site
  ends_are_joined(cores, ties, points, layers, drilled)
  prove every at, extent in drilled {
    0 <= site.turn(at) <= at
      and site.turn(site.turn(at)) == site.turn(at)
      and layers.are_joined(drilled[site.turn(at)].top, extent.top)
  } by {
    turn_names_a_joined_core(layers, drilled, extent.top)
  }

  prove every i, a in drilled {
    every j, b in drilled {
      share_a_group(cores, ties, a.id, b.id) == (site.turn(i) == site.turn(j))
    }
  } by {
    if site.turn(i) == site.turn(j) { joined_tops_share_a_group(site, a, b) }
    if share_a_group(cores, ties, a.id, b.id) { a_group_joins_its_tops(site, a, b) }
  }
}

proof fn turns_order_groups(site: Alignment, i: Int, j: Int) {
  require site.has_turns(), 0 <= i < site.drilled.size, 0 <= j < site.drilled.size
  claim is_placed_before(site.cores, site.ties, site.drilled[i].id, site.drilled[j].id)
    == (site.turn(i) < site.turn(j))

  Alignment { cores, ties, drilled, .. } = site
  (first_of_i, first_of_j) = (drilled[site.turn(i)].id, drilled[site.turn(j)].id)
  prove share_a_group(cores, ties, first_of_i, drilled[i].id)
    and share_a_group(cores, ties, first_of_j, drilled[j].id)
}

proof fn firsts_agree(site: Alignment, at: Int) {
  require site.has_turns(), 0 <= at < site.drilled.size
  claim begins_group(site.cores, site.ties, site.drilled[at].id) == (site.turn(at) == at)
  claim begins_group_in_hole(site.cores, site.ties, site.drilled[at].id)
    == site.layers.leads_in_hole(site.drilled, at)
}

proof fn nearest_cores_agree(site: Alignment, at: Int) {
  require site.has_turns(), 0 <= at < site.drilled.size
  claim every i, extent in site.drilled {
    is_nearest_above(site.cores, site.ties, extent.id, site.drilled[at].id)
      == (site.layers.core_above(site.drilled, at) == i)
  }

  Alignment { cores, ties, layers, drilled, .. } = site
  prove every i, extent in drilled {
    is_placed_above(cores, ties, extent.id, drilled[at].id)
      == (i < at and layers.comes_first_in_hole(drilled, i, at))
  } by {
    turns_order_groups(site, i, at)
  }

  if layers.core_above(drilled, at) is some(upper) {
    prove is_placed_above(cores, ties, drilled[upper].id, drilled[at].id)
  }
}

proof fn ends_have_their_depths(site: Alignment, extent: Extent) {
  require site.has_layers(), site.has_mappings(), site.drilled.has(extent)
  claim site.placed.get(extent.top) == site.mappings[extent.id].top()
  claim site.placed.get(extent.bottom) == site.mappings[extent.id].bottom()

  for_top = site.points.all.find_where(point => point.core == extent.id and point.offset == 0)
  for_bottom = site.points.all.find_where(
    point => point.core == extent.id and point.offset == extent.core.length
  )
  if for_top is some(top) and for_bottom is some(bottom) {
    point_has_its_depth(site.points, site.depths, site.mappings, top)
    point_has_its_depth(site.points, site.depths, site.mappings, bottom)
  }
}

// Whether the two ways of describing this core's place say the same.
spec fn Alignment.agrees_on(self, at: Int) -> Bool {
  require 0 <= at < @drilled.size

  id = @drilled[at].id
  id < @cores.size
    and @mappings.size == @cores.size
    and @placed.get(@drilled[at].top) == @mappings[id].top()
    and highest_top(@mappings, @cores, @ties, id) == @layers.limit_at(@drilled, at, @placed)
    and begins_group(@cores, @ties, id) == (@turn(at) == at)
    and begins_group_in_hole(@cores, @ties, id) == @layers.leads_in_hole(@drilled, at)
}

proof fn limits_carry(site: Alignment, at: Int) {
  require site.has_turns(), site.mappings.size == site.cores.size, 0 <= at < site.drilled.size
  require every extent in site.drilled {
    depth_in(site.placed, extent.bottom) == site.mappings[extent.id].bottom().units
  }

  claim highest_top(site.mappings, site.cores, site.ties, site.drilled[at].id)
    == site.layers.limit_at(site.drilled, at, site.placed)

  Alignment { cores, ties, layers, drilled, .. } = site
  nearest_cores_agree(site, at)
  ids = range_list(0, cores.size)
  found = ids.find_where(other => is_nearest_above(cores, ties, other, drilled[at].id))
  if found is some(id) {
    prove drilled[site.position(id)].id == id
      and layers.core_above(drilled, at) == site.position(id)
  }

  if layers.core_above(drilled, at) is some(upper) {
    prove is_nearest_above(cores, ties, ids[drilled[upper].id], drilled[at].id)
  }
}

proof fn descriptions_agree(site: Alignment, at: Int) {
  require site.has_layers(), site.has_mappings(), site.has_turns(), 0 <= at < site.drilled.size
  claim site.agrees_on(at)

  firsts_agree(site, at)
  prove every extent in site.drilled {
    depth_in(site.placed, extent.bottom) == site.mappings[extent.id].bottom().units
  } by {
    ends_have_their_depths(site, extent)
  }

  limits_carry(site, at)
}

// Whether some core of this layer's group begins there or higher.
spec fn Alignment.has_top_above(self, layer: Layer) -> Bool {
  any at, extent in @drilled {
    @turn(at) == @layers.turn_of(@drilled, layer)
      and depth_in(@placed, extent.top) <= depth_in(@placed, layer)
  }
}

proof fn a_top_is_above(site: Alignment, layer: Layer) {
  require site.has_layers(), site.has_mappings(), site.placed.has(layer)
  claim site.has_top_above(layer)

  Alignment { cores, ties, points, layers, drilled, .. } = site
  turn_names_a_joined_core(layers, drilled, layer)
  size = points.all.size
  has_points = Labels {
    of: range_list(0, size)
      .map(each => if layers.of_point.any(other => other == each) { 1 } else { 0 }),
  }

  prove every each in 0..size {
    (has_points.of[each] == 1) == layers.of_point.any(other => other == each)
  }

  prove layers.keeps_intervals(has_points.of)
  prove has_points.of[drilled[layers.turn_of(drilled, layer)].top] == 1
  if layers.of_point.find_where(other => other == layer) is some(at) {
    point = points.all[at]
    extent = drilled[site.position(point.core)]
    point_is_joined_to_top(cores, ties, points, layers, extent, at)
    joined_layers_share_a_turn(layers, drilled, extent.top, layer)
    ends_have_their_depths(site, extent)
    point_has_its_depth(points, site.depths, site.mappings, at)
    passes_through_knots(site.mappings[point.core], 0)
    if point.offset > 0 { keeps_order(site.mappings[point.core], 0, point.offset) }
    prove site.turn(site.position(point.core)) == layers.turn_of(drilled, layer)
  }
}

proof fn group_carries(site: Alignment, turn: Int) {
  require site.has_turns(), every at in 0..site.drilled.size { site.agrees_on(at) }
  require every layer, _ in site.placed { site.has_top_above(layer) }
  require 0 <= turn < site.drilled.size,
    site.turn(turn) == turn,
    site.layers.lies_right(site.drilled, turn, site.placed)
  claim site.agrees_on(turn)
    and group_is_highest(site.mappings, site.cores, site.ties, site.drilled[turn].id)

  prove every at, extent in site.drilled {
    site.agrees_on(at)
      and share_a_group(site.cores, site.ties, site.drilled[turn].id, extent.id)
        == (site.turn(at) == turn)
  }
}

proof fn placement_carries(site: Alignment) {
  require site.has_layers(), site.has_mappings()
  require site.layers.groups_lie_right(site.drilled, site.drilled.size, site.placed)
  claim clears_holes(site.mappings, site.cores, site.ties)
  claim is_highest(site.mappings, site.cores, site.ties)

  Alignment { cores, ties, layers, drilled, placed, mappings, .. } = site
  turns_are_groups(site)
  prove every at in 0..drilled.size { site.agrees_on(at) } by { descriptions_agree(site, at) }
  prove every layer, _ in placed { site.has_top_above(layer) } by { a_top_is_above(site, layer) }
  prove every at, extent in drilled {
    if begins_group_in_hole(cores, ties, extent.id)
        and highest_top(mappings, cores, ties, extent.id) is some(limit) {
      mappings[extent.id].top().units >= limit
    }
  } by {
    prove site.agrees_on(at) and layers.lies_right(drilled, site.turn(at), placed)
  }

  prove every at, extent in drilled {
    if begins_group(cores, ties, extent.id) { group_is_highest(mappings, cores, ties, extent.id) }
  } by {
    group_carries(site, at)
  }
}
