// Why placing a group reaches all of its layers and no others, and squeezes no interval.
part of alignment

spec fn Layers.keeps_intervals(self, labels: [Int]) -> Bool {
  labels.size == @intervals.size and every list in @intervals {
    every interval in list { labels[interval.upper] == labels[interval.lower] }
  }
}

// Whether a chain of intervals joins two layers.
spec fn Layers.are_joined(self, a: Int, b: Int) -> Bool {
  0 <= a < @intervals.size and 0 <= b < @intervals.size and every labels: Labels {
    if @keeps_intervals(labels.of) { labels.of[a] == labels.of[b] }
  }
}

spec fn is_unsqueezed(interval: Interval, depths: Map<Layer, Metres>) -> Bool {
  if depths.get(interval.upper) is some(upper) and depths.get(interval.lower) is some(lower) {
    upper.units + interval.length.units <= lower.units
  } else {
    true
  }
}

spec fn Layers.is_partly_placed(self, first: Layer, depths: Map<Layer, Metres>) -> Bool {
  every layer, depth in depths {
    @are_joined(first, layer)
      and -end_of_scale <= depth <= end_of_scale
      and -depths.size * longest <= depth.units <= depths.size * longest
      and every interval in @intervals[layer] { is_unsqueezed(interval, depths) }
  }
}

spec fn Layers.is_group(self, first: Layer, depths: Map<Layer, Metres>) -> Bool {
  depths.get(first) == Metres(0)
    and depths.size <= @intervals.size
    and @is_partly_placed(first, depths)
    and every layer, _ in depths {
      every interval in @intervals[layer] {
        depths.has(interval.upper) and depths.has(interval.lower)
      }
    }
}
