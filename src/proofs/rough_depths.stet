// Why layers that have an order get rough depths, which are the least that squeeze nothing.
part of alignment

// Whether each layer is at 0, or at the end of an unstretched interval.
spec fn Layers.are_least(self, depths: [Metres]) -> Bool {
  depths.size == @intervals.size and every layer, list in @intervals {
    depths[layer] == 0 or any interval in list {
      interval.lower == layer
        and depths[interval.upper].units + interval.length.units == depths[layer].units
    }
  }
}

spec fn Layers.is_below_all(self, layer: Layer, depths: [Metres], depth: Metres) -> Bool {
  layer < @intervals.size
    and depths.size == @intervals.size
    and depth >= 0
    and (every interval in @intervals[layer] {
      if interval.lower == layer {
        depths[interval.upper].units + interval.length.units <= depth.units
      }
    })
    and (depth == 0 or any interval in @intervals[layer] {
      interval.lower == layer
        and depths[interval.upper].units + interval.length.units == depth.units
    })
}

// Whether each layer that's done is far enough below those above it, which are done too.
spec fn Layers.has_rough_depths(self, visits: [Visit], depths: [Metres]) -> Bool {
  visits.size == @intervals.size
    and @are_least(depths)
    and (every layer, visit in visits { visit == :done or depths[layer] == 0 })
    and (every depth in depths {
      0 <= depth.units <= visits.count(visit => visit == :done) * longest and depth <= end_of_scale
    })
    and every list in @intervals {
      every interval in list {
        if visits[interval.lower] == :done {
          visits[interval.upper] == :done
            and depths[interval.upper].units + interval.length.units <= depths[interval.lower].units
        }
      }
    }
}

spec fn Layers.has_passed(self, visits: [Visit], passed: [Size]) -> Bool {
  visits.size == @intervals.size
    and passed.size == @intervals.size
    and every layer, list in @intervals {
      passed[layer] <= list.size
        and every i in 0..passed[layer] { list[i].lower != layer or visits[list[i].upper] == :done }
    }
}

// Whether the path is just the open layers, each above those before it in any order of layers.
spec fn Layers.is_climb(self, visits: [Visit], path: [Layer]) -> Bool {
  visits.size == @intervals.size
    and (every layer in path { layer < visits.size and visits[layer] == :open })
    and (every layer, visit in visits {
      if visit == :open { path.has(layer) }
    })
    and (every j in 0..path.size {
      every i in 0..j { path[i] != path[j] }
    })
    and every ranks: Labels {
      if @is_ordered_by(ranks.of) {
        every j in 0..path.size {
          every i in 0..j { ranks.of[path[j]] < ranks.of[path[i]] }
        }
      }
    }
}
