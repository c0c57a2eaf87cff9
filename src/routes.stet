// Says how deep the ties lead from each usable part of each core, so that the splice can follow
// them.
import ./mapping { Mapping }
import ./metres { Depth }
import ./parts { Part, Usable }
import ./ties { CoreId, Layer, Point, Points, Tie, is_tied, max_points }

// A tied point. Its reach is the greatest depth that a reader can get to from its layer, by going
// down usable parts and crossing ties. An excluded point is a junction too, but leads nowhere.
data Junction { depth: Depth, layer: Layer, reach: Depth }

pub type Routes {
  by_core: List<List<Junction>>,
  pub readonly tied_cores: List<CoreId>,
  pub readonly untied_cores: List<CoreId>,
}
  claim every core in @tied_cores { core < @by_core.size and not @by_core[core].is_empty() }
  claim every core in @untied_cores { core < @by_core.size }
  claim every core, junctions in @by_core {
    if junctions.is_empty() { @untied_cores.has(core) } else { @tied_cores.has(core) }
  }

pub spec fn Routes.core_count(self) -> Int { @by_core.size }

spec fn is_point_mapped(point: Point, mappings: [Mapping]) -> Bool {
  point.core < mappings.size and point.offset <= mappings[point.core].length()
}

pub spec fn can_route(mappings: [Mapping], ties: [Tie]) -> Bool {
  2 * ties.size <= max_points and every tie in ties {
    is_point_mapped(tie.a, mappings) and is_point_mapped(tie.b, mappings)
  }
}

pub fn Routes.of(mappings: [Mapping], ties: [Tie], usable: Usable) -> Routes {
  proved require can_route(mappings, ties) and usable.core_count() == mappings.size
  claim never panics
  claim terminates
  claim result.core_count() == mappings.size
  claim every core in 0..mappings.size { result.has_ties(core) == is_tied(core, ties) }

  points = Points.of(ties)
  layers = points.layers(ties)
  depths = points.all.map(point => mappings[point.core].depth_at(point.offset))

  // The deepest points come first, so a layer's reach is complete before a higher one needs it.
  var reach = List.filled(layers.size, Depth(0))
  for at in List.filled_by(depths.size, at => at).sorted_by(at => -depths[at].units) {
    var onward = depths[at]
    if usable.part_from(points.all[at].core, depths[at]) is some(part) and part.top <= depths[at] {
      onward = if points.below(at) is some(next) and depths[next] <= part.bottom {
        reach[layers[next]]
      } else {
        part.bottom
      }
    }

    reach[layers[at]] = max(reach[layers[at]], onward)
  }

  var by_core = List.filled(mappings.size, List<Junction>())
  for at, point in points.all {
    invariant every core, junctions in by_core {
      junctions.is_empty() == every i in 0..at { points.all[i].core != core }
    }

    layer = layers[at]
    by_core[point.core].push(Junction { depth: depths[at], layer, reach: reach[layer] })
  }

  cores = List.filled_by(mappings.size, core => CoreId(core))
  tied_cores = cores.filter(core => not by_core[core].is_empty())
  untied_cores = cores.filter(core => by_core[core].is_empty())
  Routes { by_core, tied_cores, untied_cores }
}

// How deep a reader can get by staying in this part past this depth.
pub fn Routes.reach_below(self, part: Part, depth: Depth) -> Depth {
  junctions = @by_core[part.core]
  next = junctions.get(junctions.partition_point(junction => junction.depth <= depth))
  if next is some(junction) and junction.depth <= part.bottom {
    junction.reach
  } else {
    part.bottom
  }
}

// Where to leave a part: at the first tie below this depth at which another part leads deeper than
// this one does, or else at its bottom.
pub fn Routes.exit_below(self, part: Part, depth: Depth) -> Depth {
  require depth < part.bottom
  claim depth < result <= part.bottom

  for junction in @by_core[part.core] {
    if depth < junction.depth < part.bottom
        and junction.reach > @reach_below(part, junction.depth) {
      return junction.depth
    }
  }

  part.bottom
}

pub fn Routes.has_ties(self, core: CoreId) -> Bool { not @by_core[core].is_empty() }

// Whether ties say that these cores have the same layer at this depth.
pub fn Routes.are_tied_at(self, core: CoreId, other: CoreId, depth: Depth) -> Bool {
  @layer_at(core, depth) is some(layer) and @layer_at(other, depth) == layer
}

fn Routes.layer_at(self, core: CoreId, depth: Depth) -> Layer? {
  junctions = @by_core[core]
  found = try junctions.get(junctions.partition_point(junction => junction.depth < depth))
  if found.depth == depth { found.layer } else { none }
}
