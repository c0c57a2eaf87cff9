// Why spreading the stretches ends, squeezes no interval and stays on the scale. That the stretches
// are the least is only tested.
part of alignment

spec fn Layers.has(self, interval: Interval) -> Bool {
  interval.upper < @intervals.size
    and interval.lower < @intervals.size
    and @intervals[interval.upper].has(interval)
}

spec fn is_in(set: BitSet, layer: Int) -> Bool { 0 <= layer <= 1 << 56 and set.has(layer) }

spec fn are_below(set: BitSet, count: Int) -> Bool {
  every layer: Layer { layer < count or not set.has(layer) }
}

// How many of the first `count` layers a set lacks.
spec fn missing(set: BitSet, count: Int) -> Int {
  range_list(0, count).count(layer => not is_in(set, layer))
}

// An allowance that even the shortest interval can't use up.
spec fn no_limit() -> Int { end_of_scale.units * ticks_per_unit }

spec fn Forest.rate_at(self, layer: Int) -> Int { @descents.get(layer)?.rate else 0 }
spec fn Forest.end_at(self, layer: Int) -> Int { @descents.get(layer)?.end else 0 }
spec fn Forest.rank_at(self, layer: Int) -> Int { @ranks.of.get(layer) else 0 }

spec fn Forest.is_unsettled(self, link: Link) -> Bool {
  link.is_pull and not @settled.has(link.interval)
}

spec fn Forest.rate_of(self, link: Link) -> Int {
  own = if @is_unsettled(link) { link.interval.length.units } else { 0 }
  @rate_at(link.from()) - @rate_at(link.to()) + own
}

spec fn Forest.shortfall_of(self, link: Link) -> Int {
  length = link.interval.length.units * ticks_per_unit
  own = if link.is_pull { -length - (@settled.get(link.interval) else 0) } else { length }
  @end_at(link.from()) - @end_at(link.to()) + own
}

// What `tight_at` returns, or 0.
spec fn Forest.due(self, link: Link) -> Int { due_of(@rate_of(link), @shortfall_of(link)) }

spec fn due_of(rate: Int, shortfall: Int) -> Int {
  opaque

  claim if rate > 0 and shortfall > 0 {
    result > 0 and shortfall <= result * rate < shortfall + rate
  } else {
    result == 0
  }

  if rate > 0 and shortfall > 0 { (shortfall + rate - 1) / rate } else { 0 }
}

// Whether a layer hangs by a link that stays tight, to within a micrometre, or else rests at 0.
spec fn Forest.is_held(self, layers: Layers, layer: Int) -> Bool {
  0 <= layer < @holders.size
    and @rank_at(layer) >= 0
    and if @holders[layer] is some(link) {
      layers.has(link.interval)
        and link.to() == layer
        and @rank_at(link.from()) < @rank_at(layer)
        and @rate_of(link) == 0
        and @shortfall_of(link) >= -ticks_per_unit
    } else {
      @end_at(layer) == 0 and @rate_at(layer) == 0
    }
}

spec fn Forest.is_forest(self, layers: Layers) -> Bool {
  @descents.size == layers.intervals.size
    and @holders.size == layers.intervals.size
    and @ranks.of.size == layers.intervals.size
    and every layer in 0..layers.intervals.size { @is_held(layers, layer) }
}

spec fn bears(rate: Int, shortfall: Int, allowance: Int) -> Bool {
  opaque
  shortfall <= allowance * rate
}

// Whether at this allowance no layer is above 0, and no interval is too short or too long.
spec fn Forest.is_sound(self, layers: Layers, allowance: Int) -> Bool {
  @is_forest(layers)
    and allowance > 0
    and (every descent in @descents { bears(-descent.rate, -descent.end, allowance) })
    and every link: Link {
      if layers.has(link.interval) { bears(@rate_of(link), @shortfall_of(link), allowance) }
    }
}

spec fn Layers.is_queue(self, events: [Event]) -> Bool {
  is_heap(events, is_sooner) and every event in events { @has(event.link.interval) }
}

spec fn Forest.has_event(self, link: Link, events: [Event]) -> Bool {
  @due(link) == 0 or any event in events { event.link == link and event.allowance == @due(link) }
}

spec fn Forest.is_scheduled(self, interval: Interval, events: [Event]) -> Bool {
  @has_event(Link { interval, is_pull: false }, events)
    and @has_event(Link { interval, is_pull: true }, events)
}

// Whether the intervals that begin at the first `count` layers are scheduled.
spec fn Forest.is_scheduled_up_to(self, layers: Layers, count: Int, events: [Event]) -> Bool {
  every link: Link {
    if layers.has(link.interval) and link.interval.upper < count { @has_event(link, events) }
  }
}

// Whether those of a layer's first `count` intervals that lead out of `moved` are scheduled.
spec fn Forest.is_scheduled_around(
  self,
  layers: Layers,
  moved: BitSet,
  layer: Int,
  count: Int,
  events: [Event],
) -> Bool {
  0 <= layer < layers.intervals.size
    and count <= layers.intervals[layer].size
    and every at in 0..count {
      interval = layers.intervals[layer][at]
      (moved.has(interval.upper) and moved.has(interval.lower)) or @is_scheduled(interval, events)
    }
}

spec fn Forest.has_events(self, layers: Layers, events: [Event]) -> Bool {
  layers.is_queue(events) and every link: Link {
    if layers.has(link.interval) { @has_event(link, events) }
  }
}

spec fn Forest.is_due(self, layers: Layers, event: Event) -> Bool {
  layers.has(event.link.interval) and event.allowance > 0 and event.allowance == @due(event.link)
}

// Each event settles an interval, or else uses some of the room that the rates have to grow.
spec fn Forest.unsettled(self, layers: Layers) -> Int {
  layers.intervals.flat_map(list => list).count(interval => not @settled.has(interval))
}

spec fn headroom(descents: [Descent]) -> Int {
  claim result >= 0

  descents.sum(descent => end_of_scale.units - descent.rate)
}

spec fn Forest.has_advanced(
  self,
  before: Forest,
  layers: Layers,
  allowance: Int,
  moved: BitSet,
) -> Bool {
  @is_sound(layers, allowance)
    and are_below(moved, layers.intervals.size)
    and (@unsettled(layers) < before.unsettled(layers)
      or (@unsettled(layers) == before.unsettled(layers)
        and headroom(@descents) < headroom(before.descents)))
    and every link: Link {
      if layers.has(link.interval)
          and moved.has(link.interval.upper) == moved.has(link.interval.lower) {
        @due(link) == 0 or @due(link) == before.due(link)
      }
    }
}

spec fn Forest.hangs_from(self, layer: Int, root: Int) -> Bool {
  decreases max(@rank_at(layer), 0)

  layer == root
    or (0 <= layer < @holders.size
      and @holders[layer] is some(link)
      and 0 <= @rank_at(link.from()) < @rank_at(layer)
      and @hangs_from(link.from(), root))
}

// Whether a layer hangs directly from another, by one of these intervals.
spec fn Forest.is_held_by(self, layer: Layer, holder: Layer, intervals: [Interval]) -> Bool {
  layer < @holders.size
    and @holders[layer] is some(link)
    and link.from() == holder
    and intervals.has(link.interval)
}

spec fn Forest.is_part_of_subtree(self, root: Layer, found: BitSet, waiting: [Layer]) -> Bool {
  (found.has(root) or waiting.has(root))
    and (every layer: Layer {
      if found.has(layer) or waiting.has(layer) {
        layer < @holders.size
          and @hangs_from(layer, root)
          and (layer == root or (@holders[layer] is some(link) and found.has(link.from())))
      }
    })
    and every layer, holder in @holders {
      if holder is some(link) and found.has(link.from()) { found.has(layer) or waiting.has(layer) }
    }
}

spec fn Forest.is_subtree(self, root: Layer, found: BitSet) -> Bool {
  @is_part_of_subtree(root, found, [])
}

spec fn Forest.can_settle(self, layers: Layers, link: Link, pull: Link) -> Bool {
  layers.has(pull.interval)
    and @is_unsettled(pull)
    and if pull == link {
      @rate_at(link.from()) == @rate_at(link.to())
    } else {
      pull.to() < @holders.size and @holders[pull.to()] == pull
    }
}

spec fn Forest.ranks_below(self, holder: Layer, moved: BitSet) -> Labels {
  claim result.of.size == @ranks.of.size and every layer in 0..@ranks.of.size {
    result.of[layer] == @rank_at(layer) + if is_in(moved, layer) { @rank_at(holder) + 1 } else { 0 }
  }

  Labels {
    of: range_list(0, @ranks.of.size)
      .map(layer => @rank_at(layer) + if is_in(moved, layer) { @rank_at(holder) + 1 } else { 0 }),
  }
}

spec fn is_small_change(change: Int, allowance: Int) -> Bool {
  -2 * end_of_scale.units <= change <= 2 * end_of_scale.units
    and -2 * no_limit() <= allowance * change <= 2 * no_limit()
}

spec fn stay_on_scale(descents: [Descent], moved: BitSet, rate: Int, end: Int) -> Bool {
  every layer, descent in descents {
    if moved.has(layer) {
      0 <= descent.rate + rate <= end_of_scale.units and 0 <= descent.end + end <= no_limit()
    }
  }
}

spec fn are_changed(
  before: [Descent],
  after: [Descent],
  moved: BitSet,
  rate: Int,
  end: Int,
) -> Bool {
  after.size == before.size and every layer in 0..before.size {
    is_changed(before[layer], after[layer], moved.has(layer), rate, end)
  }
}

spec fn is_changed(before: Descent, after: Descent, has_moved: Bool, rate: Int, end: Int) -> Bool {
  if has_moved {
    after.rate == before.rate + rate and after.end == before.end + end
  } else {
    after == before
  }
}

proof fn hanging_grows(forest: Forest, layers: Layers, layer: Int, root: Int) {
  require forest.is_forest(layers), 0 <= layer < layers.intervals.size
  claim if forest.hangs_from(layer, root) {
    forest.rate_at(layer) >= forest.rate_at(root) and forest.rank_at(layer) >= forest.rank_at(root)
  }

  decreases forest.rank_at(layer)

  if forest.holders[layer] is some(link) { hanging_grows(forest, layers, link.from(), root) }
}

proof fn count_grows<T: Exact>(items: [T], item: T, f: fn(T) -> Bool, g: fn(T) -> Bool) {
  require items.has(item), not f(item), g(item), every other in items { g(other) or not f(other) }
  claim items.count(f) < items.count(g)
}

proof fn fewer_are_missing(before: BitSet, after: BitSet, added: Layer, count: Int) {
  require added < count, not before.has(added)
  require every layer: Layer { after.has(layer) == (layer == added or before.has(layer)) }
  claim missing(after, count) < missing(before, count)

  prove range_list(0, count)[added] == added
}

// A layer is at most one interval below its holder, which has a lower rank in the same region.
proof fn held_near_top(forest: Forest, layers: Layers, region: Region, layer: Int) {
  require forest.is_forest(layers), layers.encloses(region), region.layers.has(layer)

  spec above = region.layers.count(other => forest.rank_at(other) < forest.rank_at(layer))
  claim forest.rate_at(layer) <= above * longest
    and forest.end_at(layer) <= above * longest * ticks_per_unit

  decreases forest.rank_at(layer)

  if forest.holders[layer] is some(link) { held_near_top(forest, layers, region, link.from()) }
}

// The next event comes no later than any link is due, so they all bear its allowance.
proof fn allowance_shrinks(
  forest: Forest,
  layers: Layers,
  earlier: Int,
  events: [Event],
  event: Event,
) {
  require forest.is_sound(layers, earlier), forest.has_events(layers, events)
  require events.size > 0, events[0] == event, forest.is_due(layers, event)
  claim forest.is_sound(layers, event.allowance)

  prove every link: Link {
    if layers.has(link.interval) {
      bears(forest.rate_of(link), forest.shortfall_of(link), event.allowance)
    }
  } by {
    borne_until_due(forest.rate_of(link), forest.shortfall_of(link), earlier, event.allowance)
  }
}

proof fn borne_until_due(rate: Int, shortfall: Int, earlier: Int, later: Int) {
  require bears(rate, shortfall, earlier), 0 <= later <= earlier
  claim due_of(rate, shortfall) <= earlier
  claim if due_of(rate, shortfall) <= later { bears(rate, shortfall, later) }
}

proof fn events_keep_up(
  before: Forest,
  after: Forest,
  layers: Layers,
  moved: BitSet,
  earlier: [Event],
  events: [Event],
) {
  require before.has_events(layers, earlier), layers.is_queue(events)
  require every link: Link {
    if layers.has(link.interval)
        and moved.has(link.interval.upper) == moved.has(link.interval.lower) {
      after.due(link) == 0 or after.due(link) == before.due(link)
    }
  }

  require every event in earlier { events.has(event) }
  require every layer in 0..layers.intervals.size {
    not moved.has(layer)
      or after.is_scheduled_around(layers, moved, layer, layers.intervals[layer].size, events)
  }

  claim after.has_events(layers, events)
}

spec fn Forest.is_settling(self, layers: Layers, event: Event, pull: Link, moved: BitSet) -> Bool {
  @is_sound(layers, event.allowance)
    and @is_due(layers, event)
    and @can_settle(layers, event.link, pull)
    and if pull == event.link { are_below(moved, 0) } else { @is_subtree(pull.to(), moved) }
}

proof fn settling_fits(forest: Forest, layers: Layers, event: Event, pull: Link, moved: BitSet) {
  require forest.is_settling(layers, event, pull, moved)

  spec length = pull.interval.length.units
  claim 0 <= event.allowance * length <= no_limit()
  claim stay_on_scale(forest.descents, moved, -length, -event.allowance * length)

  prove every layer: Layer {
    if moved.has(layer) {
      forest.rate_at(layer) >= length and forest.end_at(layer) >= event.allowance * length
    }
  } by {
    hanging_grows(forest, layers, layer, pull.to())
  }
}

// A change of rate leaves a link's slack as it is, at the allowance where it's made.
proof fn slack_stays(rate: Int, shortfall: Int, allowance: Int, change: Int) {
  require bears(rate, shortfall, allowance)
  claim bears(rate + change, shortfall + allowance * change, allowance)
  claim bears(rate - change, shortfall - allowance * change, allowance)
}

proof fn settling_advances(
  before: Forest,
  after: Forest,
  layers: Layers,
  event: Event,
  pull: Link,
  moved: BitSet,
) {
  require before.is_settling(layers, event, pull, moved)

  spec length = pull.interval.length.units

  require are_changed(before.descents, after.descents, moved, -length, -event.allowance * length)
  require after.holders == before.holders, after.ranks == before.ranks
  require after.settled.get(pull.interval) == event.allowance * length
  require every other: Interval {
    other == pull.interval or after.settled.get(other) == before.settled.get(other)
  }

  claim after.has_advanced(before, layers, event.allowance, moved)

  hanging_grows(before, layers, pull.from(), pull.to())
  prove not moved.has(pull.from())
  prove every layer in 0..layers.intervals.size { after.is_held(layers, layer) }
  prove every layer, descent in after.descents {
    bears(-descent.rate, -descent.end, event.allowance)
  } by {
    slack_stays(-before.rate_at(layer), -before.end_at(layer), event.allowance, length)
  }

  prove every link: Link {
    if layers.has(link.interval) {
      bears(after.rate_of(link), after.shortfall_of(link), event.allowance)
    }
  } by {
    slack_stays(before.rate_of(link), before.shortfall_of(link), event.allowance, length)
  }

  count_grows(
    layers.intervals.flat_map(list => list),
    pull.interval,
    interval => not after.settled.has(interval),
    interval => not before.settled.has(interval),
  )
}

spec fn Forest.is_hanging(self, layers: Layers, event: Event, moved: BitSet) -> Bool {
  @is_sound(layers, event.allowance)
    and @is_due(layers, event)
    and @is_subtree(event.link.to(), moved)
    and not moved.has(event.link.from())
}

proof fn hanging_fits(forest: Forest, layers: Layers, event: Event, moved: BitSet) {
  require forest.is_hanging(layers, event, moved)

  spec rate = forest.rate_of(event.link)
  claim is_small_change(rate, event.allowance)
  claim if layers.are_few() {
    stay_on_scale(forest.descents, moved, rate, event.allowance * rate)
  }

  size = layers.intervals.size
  site = Region { layers: range_list(0, size) }
  prove every layer in 0..size { site.layers[layer] == layer and site.layers.has(layer) }
  prove every layer in 0..size {
    forest.rate_at(layer) <= size * longest
      and forest.end_at(layer) <= size * longest * ticks_per_unit
  } by {
    held_near_top(forest, layers, site, layer)
  }
}

proof fn hanging_advances(
  before: Forest,
  after: Forest,
  layers: Layers,
  event: Event,
  moved: BitSet,
) {
  require before.is_hanging(layers, event, moved)

  spec rate = before.rate_of(event.link)

  require are_changed(before.descents, after.descents, moved, rate, event.allowance * rate)
  require headroom(after.descents) < headroom(before.descents)
  require after.holders == before.holders.with_item_at(event.link.to(), event.link)
  require after.ranks == before.ranks_below(event.link.from(), moved),
    identical(after.settled, before.settled)

  claim after.has_advanced(before, layers, event.allowance, moved)

  prove every layer in 0..layers.intervals.size { after.is_held(layers, layer) }
  prove every layer, descent in after.descents {
    bears(-descent.rate, -descent.end, event.allowance)
  } by {
    slack_stays(-before.rate_at(layer), -before.end_at(layer), event.allowance, rate)
  }

  prove every link: Link {
    if layers.has(link.interval) {
      bears(after.rate_of(link), after.shortfall_of(link), event.allowance)
    }
  } by {
    slack_stays(before.rate_of(link), before.shortfall_of(link), event.allowance, rate)
  }
}

// With no event left, every link bears an allowance of 0.
proof fn ends_fit(forest: Forest, layers: Layers, allowance: Int, depths: [Metres]) {
  require forest.is_sound(layers, allowance), forest.has_events(layers, [])
  require depths.size == forest.descents.size
  require every layer, descent in forest.descents { depths[layer] == rounded(descent.end) }
  claim layers.fit(depths) and layers.are_compact(depths)

  prove every list in layers.intervals {
    every interval in list {
      depths[interval.upper].units + interval.length.units <= depths[interval.lower].units
    }
  } by {
    push = Link { interval, is_pull: false }
    borne_until_due(forest.rate_of(push), forest.shortfall_of(push), allowance, 0)
    prove forest.shortfall_of(push) <= 0
  }

  prove every region: Region {
    if layers.encloses(region) {
      every layer in region.layers { depths[layer].units <= region.layers.size * longest }
    }
  } by {
    prove every layer in region.layers { depths[layer].units <= region.layers.size * longest } by {
      held_near_top(forest, layers, region, layer)
    }
  }
}
