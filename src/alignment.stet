// Derives each core's mapping from the ties.
//
// layers.stet merges tied points into layers. rough_depths.stet and then stretching.stet give each
// group of layers its shape, and placement.stet puts the groups at their depths. This file runs
// those steps, and turns the layers' depths into mappings.
import bitset { BitSet }
import ./catalog { Core, Refused, are_inside, is_inside }
import ./mapping { Knot, Mapping, follows, is_line, keeps_order, passes_through_knots }
import ./metres { Distance, Metres, end_of_scale }
import ./ties {
  CoreId, Labels, Layer, Point, Points, Ranking, Tie, max_points, ranking_ranks_points, ties_agree,
}

part layers
part rough_depths
part stretching
part placement
part placement_rules
part proofs/layers
part proofs/rough_depths
part proofs/stretching
part proofs/placement/whole_groups
part proofs/placement/order_of_groups
part proofs/placement/least_shifts
part proofs/placement/rules_are_met
part proofs/knots

// So many cores and ties fit on the scale of depths, even if every core is 100 km long. It's only
// the limit of the proof, and a larger site isn't refused for it.
pub const proved_site_size = 1_000_000

// Returns a mapping for each core, in the same order.
pub fn align(cores: [Core], ties: [Tie]) -> List<Mapping> {
  claim never panics
  claim terminates
  claim if ties_agree(ties)
      and are_inside(ties, cores)
      and cores.size + ties.size <= proved_site_size {
    succeeds
  }

  claim if succeeds {
    meets_ties(result, cores, ties) and 2 * ties.size <= max_points
  }

  claim if succeeds {
    clears_holes(result, cores, ties) and is_highest(result, cores, ties)
  }

  if 2 * (cores.size + ties.size) > max_points { fail too_large() }
  if not ties.all(tie => has_point(cores, tie.a) and has_point(cores, tie.b)) {
    fail Refused { reason: "a tie is outside its core" }
  }

  points = knot_points(cores, ties)
  layers = Layers.of(points, ties)
  even = layers.even_depths(layers.rough_depths())
  drilled = drilled_extents(cores, points, layers)
  proof ends_are_joined(cores, ties, points, layers, drilled)
  placed = layers.place_groups(drilled, even)
  proof every_point_is_placed(cores, ties, points, layers, drilled, placed)

  depths = layers.of_point.map(layer => placed[layer])
  proof depths_follow(ties, points, layers, drilled, placed, depths)
  mappings = mappings_through(points, depths, proof_only(cores), cores.size)
  proof ties_are_met(cores, ties, points, depths, mappings)
  proof placement_carries(Alignment {
    cores,
    ties,
    points,
    layers,
    drilled,
    placed,
    depths,
    mappings,
  })

  mappings
}

// Whether each mapping covers its whole core, and tied points have the same depth.
pub spec fn meets_ties(mappings: [Mapping], cores: [Core], ties: [Tie]) -> Bool {
  mappings.size == cores.size
    and (every id, core in cores { mappings[id].length() == core.length })
    and are_inside(ties, cores)
    and every tie in ties {
      mappings[tie.a.core].depth_at(tie.a.offset) == mappings[tie.b.core].depth_at(tie.b.offset)
    }
}

fn has_point(cores: [Core], point: Point) -> Bool {
  cores.get(point.core) is some(core) and point.offset <= core.length
}

fn too_large() -> Refused {
  Refused { reason: "the record is too large for the scale of depths" }
}

// Keeps a depth, or the distance between two, far enough from overflowing.
fn on_scale(depth: Metres) -> Metres {
  if not -end_of_scale <= depth <= end_of_scale { fail too_large() }
  depth
}

// Returns each core's top, tied points and bottom.
fn knot_points(cores: [Core], ties: [Tie]) -> Points {
  claim never panics
  claim terminates
  claim result.covers(ties) and has_ends(result, cores)
  claim result.all.size <= 2 * (cores.size + ties.size)
  claim if are_inside(ties, cores) {
    every point in result.all { is_inside(point, cores) }
  }

  var ends = List<Point>()
  for id, core in cores {
    invariant ends.size == 2 * id and every point in ends { is_inside(point, cores) }
    invariant every done in 0..id {
      ends[2 * done] == Point { core: done, offset: 0 }
        and ends[2 * done + 1] == Point { core: done, offset: cores[done].length }
    }

    ends.extend([Point { core: id, offset: 0 }, Point { core: id, offset: core.length }])
  }

  Points.of(ties, ends)
}

// Returns the mappings that put each point at its depth.
fn mappings_through(
  points: Points,
  depths: [Metres],
  cores: ProofOnly<[Core]>,
  core_count: Size,
) -> List<Mapping> {
  proved require core_count == cores.size
    and has_ends(points, cores)
    and are_unsqueezed(points, depths)
  proved require every point in points.all { point.core < core_count }
  proved require every depth in depths { 0 <= depth <= end_of_scale }
  claim never panics
  claim terminates
  claim result.size == core_count and pass_through(result, points, depths)

  var knots = List.filled(core_count, List<Knot>())
  for at, point in points.all {
    invariant knots.size == core_count and has_knots_up_to(knots, points, depths, at)

    knot = Knot { offset: point.offset, depth: depths[at] }
    spec earlier = knots
    knots[point.core].push(knot)
    proof knot_is_added(points, depths, at, earlier, knot, knots)
  }

  proof knots_make_lines(cores, points, depths, knots)
  knots.map(line => Mapping.through(line) else panic("no interval is squeezed"))
}
