// Why a group has all of its layers and no others, and squeezes no interval.
part of alignment

spec fn Layers.keeps_intervals(self, labels: [Int]) -> Bool {
  labels.size == @intervals.size and every list in @intervals {
    every interval in list { labels[interval.upper] == labels[interval.lower] }
  }
}

// Whether a chain of intervals joins two layers.
spec fn Layers.are_joined(self, a: Int, b: Int) -> Bool {
  0 <= a < @intervals.size and 0 <= b < @intervals.size and every labels: Labels {
    if @keeps_intervals(labels.of) { labels.of[a] == labels.of[b] }
  }
}

spec fn is_unsqueezed(interval: Interval, depths: Map<Layer, Metres>) -> Bool {
  if depths.get(interval.upper) is some(upper) and depths.get(interval.lower) is some(lower) {
    upper.units + interval.length.units <= lower.units
  } else {
    true
  }
}

spec fn Layers.is_partly_placed(self, first: Layer, depths: Map<Layer, Metres>) -> Bool {
  every layer, depth in depths {
    @are_joined(first, layer)
      and -end_of_scale <= depth <= end_of_scale
      and -depths.size * longest <= depth.units <= depths.size * longest
      and every interval in @intervals[layer] { is_unsqueezed(interval, depths) }
  }
}

spec fn Layers.is_group(self, first: Layer, depths: Map<Layer, Metres>) -> Bool {
  depths.get(first) == Metres(0)
    and depths.size <= @intervals.size
    and @is_partly_placed(first, depths)
    and every layer, _ in depths {
      every interval in @intervals[layer] {
        depths.has(interval.upper) and depths.has(interval.lower)
      }
    }
}

// Some layers, such as a group's.
spec data Region { layers: List<Int> }

// Whether no interval leads out of a region.
spec fn Layers.encloses(self, region: Region) -> Bool {
  every layer in region.layers {
    0 <= layer < @intervals.size and every interval in @intervals[layer] {
      region.layers.has(interval.upper) and region.layers.has(interval.lower)
    }
  }
}

// Whether each layer adds at most the longest interval to the depth of its group.
spec fn Layers.are_compact(self, depths: [Metres]) -> Bool {
  opaque

  depths.size == @intervals.size and every region: Region {
    if @encloses(region) {
      every layer in region.layers { depths[layer].units <= region.layers.size * longest }
    }
  }
}

// Whether `group` has layers that are joined to `first`, and `waiting` has their other neighbors.
spec fn Layers.is_part_of_group(
  self,
  first: Layer,
  depths: [Metres],
  group: Map<Layer, Metres>,
  waiting: [Layer],
) -> Bool {
  depths.size == @intervals.size
    and (group.has(first) or waiting.has(first))
    and (every layer in waiting { @are_joined(first, layer) })
    and every layer, depth in group {
      @are_joined(first, layer)
        and depth.units == depths[layer].units - depths[first].units
        and every interval in @intervals[layer] {
          (group.has(interval.upper) or waiting.has(interval.upper))
            and (group.has(interval.lower) or waiting.has(interval.lower))
        }
    }
}

proof fn group_is_whole(layers: Layers, first: Layer, depths: [Metres], group: Map<Layer, Metres>) {
  require layers.fit(depths), layers.are_compact(depths), group.size <= layers.intervals.size
  require layers.is_part_of_group(first, depths, group, [])
  claim layers.is_group(first, group)

  region = Region { layers: group.keys() }
  prove layers.encloses(region)
}
