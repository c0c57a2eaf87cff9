// The first step of stretching: depths that squeeze no interval, for stretching.stet to even out.
part of alignment

type Visit = waiting | open | done

// Returns the least depths that squeeze no interval, which stretch some for no reason. A layer gets
// its depth after those just above it, which a depth-first search climbs to. The graph library's
// sort would do, but it isn't proved to succeed where there's no cycle.
fn Layers.rough_depths(self) -> List<Metres> {
  claim never panics
  claim terminates
  claim if @have_an_order() and @are_few() { succeeds }
  claim if succeeds { @fit(result) and @are_least(result) }

  size = @intervals.size
  var depths = List.filled(size, Metres(0)), visits = List.filled(size, Visit.waiting)
  var passed = List.filled(size, Size(0))  // how many of each layer's intervals ask for no climb
  var path = List<Layer>()
  for first in 0..size {
    invariant @has_rough_depths(visits, depths) and @has_passed(visits, passed)
    invariant path.is_empty()
      and every at, visit in visits { visit != :open and (at >= first or visit == :done) }

    if visits[first] != :waiting { continue }
    visits[first] = :open
    path.push(first)
    while path.last() is some(layer) {
      invariant @has_rough_depths(visits, depths) and @has_passed(visits, passed)
      invariant @is_climb(visits, path) and every at in 0..first + 1 { visits[at] != :waiting }
      decreases (visits.count(visit => visit == :waiting), path.size)

      rest = @intervals[layer][passed[layer]..]
      if rest.find_where(each => each.lower == layer and visits[each.upper] != :done) is some(at) {
        upper = rest[at].upper

        // An open layer is on the path, so it would have to be above itself.
        prove if visits[upper] == :open { not @have_an_order() }
        if visits[upper] == :open { fail Refused { reason: "the ties contradict each other" } }
        passed[layer] += at
        visits[upper] = :open
        path.push(upper)
      } else {
        depth = @depth_below_all(layer, depths)
        depths[layer] = on_scale(depth)
        visits[layer] = :done
        _ = path.pop()
      }
    }
  }

  depths
}

// Returns the least depth for a layer that squeezes none of the intervals above it.
fn Layers.depth_below_all(self, layer: Layer, depths: [Metres]) -> Metres {
  require layer < @intervals.size, depths.size == @intervals.size
  proved require every depth in depths { depth <= end_of_scale }
  claim never panics
  claim terminates
  claim @is_below_all(layer, depths, result)

  var depth: Metres = 0
  for interval in @intervals[layer] {
    if interval.lower == layer { depth = max(depth, depths[interval.upper] + interval.length) }
  }

  depth
}
