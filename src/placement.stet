// Places the groups one at a time, as placement_rules.stet says.
part of alignment

// A core, and the layers at its two ends.
data Extent { id: CoreId, core: Core, top: Layer, bottom: Layer }

// Returns the cores in order of their drilled tops, with level ones in the order sealed.
fn drilled_extents(cores: [Core], points: Points, layers: Layers) -> List<Extent> {
  proved require has_ends(points, cores) and layers.of_point.size == points.all.size
  claim never panics
  claim terminates
  claim are_extents(result, cores, points, layers)

  var drilled = List.filled_by(cores.size, id => Extent {
    id,
    core: cores[id],
    top: layers.of_point[points.position(Point { core: id, offset: 0 })],
    bottom: layers.of_point[points.position(Point { core: id, offset: cores[id].length })],
  })

  drilled.sort_by(extent => extent.core.top)
  drilled
}

// A group is the cores that ties connect. Nothing relates one group to another but the drilling,
// so each starts where its shallowest core would, given the core above that one in its hole. Then
// it moves down to clear the groups before it in its other holes.
fn Layers.place_groups(self, drilled: [Extent], even: [Metres]) -> Map<Layer, Metres> {
  proved require @fit(even) and @are_compact(even)
  proved require every extent in drilled { @are_joined(extent.top, extent.bottom) }
  claim never panics
  claim terminates
  claim if @are_few() { succeeds }
  claim if succeeds { @has_placed(drilled, drilled.size, result) }
  claim if succeeds { @groups_lie_right(drilled, drilled.size, result) }

  beginning_at = cores_by_top(drilled, @intervals.size)
  var depths = Map<Layer, Metres>()
  for at, first in drilled {
    invariant @has_placed(drilled, at, depths) and @groups_lie_right(drilled, at, depths)

    proof turn_comes(self, drilled, at)
    if depths.has(first.top) { continue }

    group = @group_of(first.top, even)
    proof group_has_its_turn(self, drilled, at, group)
    members = members_of(group, beginning_at, proof_only(drilled))
    shift = shift_for(drilled, at, members, group, depths)
    spec earlier = depths
    proof room_is_left(self, drilled, at, depths, group)
    add_group(edit depths, group, shift)
    proof group_is_placed(self, drilled, at, earlier, group, shift, depths)
    proof group_lies_right(self, drilled, at, members, earlier, group, shift, depths)
    proof earlier_groups_stay(self, drilled, at, earlier, depths)
  }

  depths
}

// Returns the layers that intervals join to `first`, with their depths relative to it.
fn Layers.group_of(self, first: Layer, depths: [Metres]) -> Map<Layer, Metres> {
  proved require first < @intervals.size and @fit(depths) and @are_compact(depths)
  claim never panics
  claim terminates
  claim @is_group(first, result)

  var group = Map<Layer, Metres>(), waiting: List<Layer> = [first]
  while waiting.pop() is some(layer) {
    invariant @is_part_of_group(first, depths, group, waiting) and group.size <= @intervals.size
    decreases (@intervals.size - group.size, waiting.size)

    if group.has(layer) { continue }
    group[layer] = depths[layer] - depths[first]
    proof pigeonhole_in_range(group.keys(), each => each, 0, @intervals.size)
    waiting.append(@intervals[layer].flat_map(interval => [interval.upper, interval.lower]))
  }

  proof group_is_whole(self, first, depths, group)
  group
}

// Returns, for each layer, the positions in `drilled` of the cores that begin there.
fn cores_by_top(drilled: [Extent], layer_count: Size) -> List<List<Size>> {
  proved require every extent in drilled { extent.top < layer_count }
  claim never panics
  claim terminates
  claim result.size == layer_count and lists_tops(result, drilled, drilled.size)

  var beginning_at = List.filled(layer_count, List<Size>())
  for at, extent in drilled { beginning_at[extent.top].push(at) }

  beginning_at
}

// Returns the positions in `drilled` of a group's cores, in order.
fn members_of(
  group: Map<Layer, Metres>,
  beginning_at: [List<Size>],
  drilled: ProofOnly<[Extent]>,
) -> List<Size> {
  proved require lists_tops(beginning_at, drilled, drilled.size)
  proved require every layer, _ in group { layer < beginning_at.size }
  claim never panics
  claim terminates
  claim are_members(result, drilled, group)

  group.keys().flat_map(layer => beginning_at[layer]).sorted()
}

// Returns what to add to the depths of the group whose first core is `drilled[at]`.
fn shift_for(
  drilled: [Extent],
  at: Size,
  members: [Size],
  group: Map<Layer, Metres>,
  placed: Map<Layer, Metres>,
) -> Metres {
  proved require at < drilled.size and are_members(members, drilled, group)
  proved require group.get(drilled[at].top) == Metres(0)
  proved require is_on_scale(placed) and is_near_first(group)
  claim never panics
  claim terminates
  claim is_least_shift(drilled, at, members, group, placed, result)
  claim fits_scale(group, result, placed.size)
    and -3 * end_of_scale.units <= result.units <= 3 * end_of_scale.units

  highest = group.values().min() else panic("a group has its first layer")
  start = least_depth(drilled, at, placed) else drilled[at].core.top
  clear_holes(drilled, members, group, placed, start - highest)
}

// Returns the least shift, of `start` or more, that puts a group's first core in each hole below
// the cores that are placed. `members` are the group's positions in `drilled`, in order.
fn clear_holes(
  drilled: [Extent],
  members: [Size],
  group: Map<Layer, Metres>,
  placed: Map<Layer, Metres>,
  start: Metres,
) -> Metres {
  require every at in members { at < drilled.size and group.has(drilled[at].top) }
  proved require is_on_scale(placed) and is_near_first(group)
  claim never panics
  claim terminates
  claim result >= start
  claim every i, at in members {
    if is_first_in_hole(drilled, members, i) and limit_of(drilled, at, placed) is some(least) {
      group[drilled[at].top].units + result.units >= least
    }
  }

  // It moves no further than some hole asks.
  claim result == start or any i, at in members {
    is_first_in_hole(drilled, members, i)
      and limit_of(drilled, at, placed) == group[drilled[at].top].units + result.units
  }

  var shift = start, holes = Set<Text>()
  for done, at in members {
    invariant every hole: Text {
      holes.has(hole) == any i in 0..done { drilled[members[i]].core.hole == hole }
    }

    is_first = holes.add(drilled[at].core.hole)
    if is_first and least_depth(drilled, at, placed) is some(least) {
      shift = max(shift, least - group[drilled[at].top])
    }
  }

  shift
}

// Returns how high a core may begin, or none if no core above it in its hole is placed.
fn least_depth(drilled: [Extent], at: Size, placed: Map<Layer, Metres>) -> Metres? {
  require at < drilled.size
  proved require is_on_scale(placed)
  claim never panics
  claim terminates
  claim result?.units == limit_of(drilled, at, placed)
  claim (result is none) == every i in 0..at { not is_placed_in_hole(drilled, placed, i, at) }

  // It's measured from the nearest such core.
  claim every i in 0..at {
    if is_placed_in_hole(drilled, placed, i, at)
        and every j in i + 1..at { not is_placed_in_hole(drilled, placed, j, at) } {
      (upper, lower) = (drilled[i].core, drilled[at].core)
      distance = max(lower.top.units - upper.top.units - upper.length.units, 0)
      result?.units == placed[drilled[i].bottom].units + distance
    }
  }

  core = drilled[at].core
  above =
    try drilled[..at].last_where(other => other.core.hole == core.hole and placed.has(other.bottom))
  placed[above.bottom] + coring_gap(above.core, core)
}

// Cores swell once they're up, so one may be longer than the drill advanced. But two cores of one
// hole can't hold the same sediment, so they don't overlap.
fn coring_gap(above: Core, below: Core) -> Metres { max(below.top - above.top - above.length, 0) }

fn add_group(edit depths: Map<Layer, Metres>, group: Map<Layer, Metres>, shift: Metres) {
  proved require every layer, _ in group { not depths.has(layer) }
  proved require is_near_first(group)
    and -3 * end_of_scale.units <= shift.units <= 3 * end_of_scale.units
  claim never panics
  claim terminates
  claim succeeds == every _, depth in group {
    -end_of_scale.units <= depth.units + shift.units <= end_of_scale.units
  }

  claim if succeeds { is_added(old depths, group, shift, depths) }

  for layer, depth in group {
    // The layers that have been passed are added, and no others change.
    invariant depths.size + _rest.size() == old depths.size + group.size
    invariant every other: Layer {
      if group.get(other) is some(relative) and not _rest.has(other) {
        depths.get(other)?.units == relative.units + shift.units
      } else {
        depths.get(other) == (old depths).get(other)
      }
    }

    depths[layer] = on_scale(depth + shift)
  }
}
