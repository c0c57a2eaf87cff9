// Says how deep the ties lead from each part of each core, so that the splice can follow them.
import ./mapping { Mapping }
import ./metres { Depth }
import ./ties { CoreId, Layer, Point, Points, Tie, max_points }

// A tied point. Its reach is the greatest depth that a reader can get to from its layer, by going
// down cores and crossing ties.
data Junction { depth: Depth, layer: Layer, reach: Depth }

type Route { junctions: List<Junction>, bottom: Depth }

pub type Routes { by_core: List<Route> }

pub spec fn Routes.core_count(self) -> Int { @by_core.size }

spec fn is_mapped(point: Point, mappings: [Mapping]) -> Bool {
  point.core < mappings.size and point.offset <= mappings[point.core].length()
}

pub spec fn can_route(mappings: [Mapping], ties: [Tie]) -> Bool {
  2 * ties.size <= max_points
    and every tie in ties { is_mapped(tie.a, mappings) and is_mapped(tie.b, mappings) }
}

pub fn Routes.of(mappings: [Mapping], ties: [Tie]) -> Routes {
  proved require can_route(mappings, ties)
  claim never panics
  claim terminates
  claim result.core_count() == mappings.size

  points = Points.of(ties)
  layers = points.layers(ties)
  depths = points.all.map(point => mappings[point.core].depth_at(point.offset))

  // The deepest points come first, so a layer's reach is complete before a higher one needs it.
  var reach = List.filled(layers.size, Depth(0))
  for at in List.filled_by(depths.size, at => at).sorted_by(at => -depths[at].units) {
    bottom = mappings[points.all[at].core].bottom()
    onward = if points.below(at) is some(next) { reach[layers[next]] } else { bottom }
    reach[layers[at]] = max(reach[layers[at]], onward)
  }

  var by_core = mappings.map(mapping => Route { junctions: [], bottom: mapping.bottom() })
  for at, point in points.all {
    layer = layers[at]
    by_core[point.core].junctions.push(Junction { depth: depths[at], layer, reach: reach[layer] })
  }

  Routes { by_core }
}

// How deep a reader can get by staying in this core past this depth.
pub fn Routes.reach_below(self, core: CoreId, depth: Depth) -> Depth {
  route = @by_core[core]
  next = route.junctions.partition_point(junction => junction.depth <= depth)
  route.junctions.get(next)?.reach else route.bottom
}

// The first tie below this depth at which another core leads deeper than this one does.
pub fn Routes.exit_below(self, core: CoreId, depth: Depth) -> Depth? {
  claim if result is some(exit) { exit > depth }

  for junction in @by_core[core].junctions {
    if junction.depth > depth and junction.reach > @reach_below(core, junction.depth) {
      return junction.depth
    }
  }

  none
}

pub fn Routes.has_ties(self, core: CoreId) -> Bool { not @by_core[core].junctions.is_empty() }

// Whether ties say that these cores have the same layer at this depth.
pub fn Routes.are_tied_at(self, core: CoreId, other: CoreId, depth: Depth) -> Bool {
  @layer_at(core, depth) is some(layer) and @layer_at(other, depth) == layer
}

fn Routes.layer_at(self, core: CoreId, depth: Depth) -> Layer? {
  @by_core[core].junctions.first_where(junction => junction.depth == depth)?.layer
}
