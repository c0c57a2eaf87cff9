// Why placing a group reaches all of its layers and no others, and squeezes no interval.
part of alignment

spec fn Layers.keeps_intervals(self, labels: [Int]) -> Bool {
  labels.size == @intervals.size and every list in @intervals {
    every interval in list { labels[interval.upper] == labels[interval.lower] }
  }
}

// Whether a chain of intervals joins two layers.
spec fn Layers.are_joined(self, a: Int, b: Int) -> Bool {
  0 <= a < @intervals.size and 0 <= b < @intervals.size and every labels: Labels {
    if @keeps_intervals(labels.of) { labels.of[a] == labels.of[b] }
  }
}

spec fn is_unsqueezed(interval: Interval, depths: Map<Layer, Metres>) -> Bool {
  if depths.get(interval.upper) is some(upper) and depths.get(interval.lower) is some(lower) {
    upper.units + interval.length.units <= lower.units
  } else {
    true
  }
}

spec fn Layers.is_partly_placed(self, first: Layer, depths: Map<Layer, Metres>) -> Bool {
  every layer, depth in depths {
    @are_joined(first, layer)
      and -end_of_scale <= depth <= end_of_scale
      and -depths.size * longest <= depth.units <= depths.size * longest
      and every interval in @intervals[layer] { is_unsqueezed(interval, depths) }
  }
}

spec fn Layers.is_group(self, first: Layer, depths: Map<Layer, Metres>) -> Bool {
  depths.get(first) == Metres(0)
    and depths.size <= @intervals.size
    and @is_partly_placed(first, depths)
    and every layer, _ in depths {
      every interval in @intervals[layer] {
        depths.has(interval.upper) and depths.has(interval.lower)
      }
    }
}

// How far below their rough depths the unplaced layers are, once this offer is taken.
spec fn Offer.slide(self) -> Int {
  if @is_upward { @room.units } else { -@room.units }
}

spec fn Offer.has_right_room(self, rough: [Metres]) -> Bool {
  @layer < rough.size and @depth.units == rough[@layer].units + @slide()
}

// Whether an offer is for a layer of the group, and the unplaced layers haven't slid past it.
spec fn Layers.is_fair(
  self,
  offer: Offer,
  first: Layer,
  rough: [Metres],
  slide: Int,
  placed: Int,
) -> Bool {
  @are_joined(first, offer.layer)
    and offer.has_right_room(rough)
    and -placed * longest <= offer.depth.units <= placed * longest
    and if offer.is_upward { slide <= offer.slide() } else { slide >= offer.slide() }
}

spec fn Offer.crosses(self, interval: Interval, from: Layer, depth: Metres) -> Bool {
  if interval.lower == from {
    @is_upward and @layer == interval.upper and @depth.units == depth.units - interval.length.units
  } else {
    not @is_upward
      and @layer == interval.lower
      and @depth.units == depth.units + interval.length.units
  }
}

// Whether there's an offer for each interval that has just one end placed.
spec fn Layers.has_every_offer(self, depths: Map<Layer, Metres>, offers: [Offer]) -> Bool {
  every layer, depth in depths {
    layer < @intervals.size and every interval in @intervals[layer] {
      (depths.has(interval.upper) and depths.has(interval.lower))
        or any offer in offers { offer.crosses(interval, layer, depth) }
    }
  }
}

spec fn Layers.are_offers_added(
  self,
  before: [Offer],
  after: [Offer],
  taken: Offer,
  rough: [Metres],
  count: Int,
) -> Bool {
  taken.layer < @intervals.size
    and count <= @intervals[taken.layer].size
    and (every offer in before { after.has(offer) })
    and (every i in 0..count {
      any offer in after {
        offer.crosses(@intervals[taken.layer][i], taken.layer, taken.depth)
      }
    })
    and every offer in after {
      before.has(offer)
        or (offer.has_right_room(rough) and any interval in @intervals[taken.layer] {
          offer.crosses(interval, taken.layer, taken.depth)
        })
    }
}

proof fn taking_squeezes_none(
  layers: Layers,
  first: Layer,
  rough: [Metres],
  before: Map<Layer, Metres>,
  after: Map<Layer, Metres>,
  offers: [Offer],
  taken: Offer,
) {
  require layers.squeezes_none(rough), layers.is_partly_placed(first, before)
  require layers.has_every_offer(before, offers), offers.has(taken), not before.has(taken.layer)
  require every offer in offers {
    layers.is_fair(offer, first, rough, taken.slide(), before.size)
  }

  require after.size == before.size + 1, -end_of_scale <= taken.depth <= end_of_scale
  require every layer: Layer {
    after.get(layer) == if layer == taken.layer { taken.depth } else { before.get(layer) }
  }

  claim layers.is_partly_placed(first, after)

  prove every interval in layers.intervals[taken.layer] { is_unsqueezed(interval, after) }
}

proof fn new_offers_are_fair(
  layers: Layers,
  first: Layer,
  rough: [Metres],
  placed: Int,
  before: [Offer],
  after: [Offer],
  taken: Offer,
) {
  require layers.squeezes_none(rough), layers.is_fair(taken, first, rough, taken.slide(), placed)
  require every offer in before { layers.is_fair(offer, first, rough, taken.slide(), placed) }
  require layers.are_offers_added(before, after, taken, rough, layers.intervals[taken.layer].size)
  claim every offer in after {
    layers.is_fair(offer, first, rough, taken.slide(), placed + 1)
  }
}
