// Spreads each loop's difference evenly, as README.md's "How cores stretch" says.
//
// Allow every interval the same stretch, which is its factor less 1, and put each layer as high as
// it can go. Then let the allowance shrink from a great one to 0. An interval at its own length
// pushes its lower layer down, and one that's used its allowance pulls its upper layer down, so the
// layers hang from each other in trees. When pushes and pulls close a loop, no smaller allowance
// would do for it, so its stretch is settled. The greatest factors are thus settled first.
//
// This is the parametric shortest-path search of Young, Tarjan and Orlin. It jumps from one event
// to the next, and touches only the layers that an event affects.
part of alignment

// Stretches and depths are counted in ticks, and a stretch of 1 or a depth of a micrometre is this
// many. Ticks are so fine that a whole site's rounding errors add up to far less than a micrometre.
const ticks_per_unit: i128 = 1 << 64

type Fine = i128 where 0 <= it <= end_of_scale.units * ticks_per_unit
type Rate = Int where 0 <= it <= end_of_scale.units

// One of the two ways in which an interval keeps a layer down.
data Link { interval: Interval, is_pull: Bool }

fn Link.from(self) -> Layer {
  if @is_pull { @interval.lower } else { @interval.upper }
}

fn Link.to(self) -> Layer {
  if @is_pull { @interval.upper } else { @interval.lower }
}

// How a layer sinks as the allowance shrinks. Its depth is `end - allowance * rate`.
data Descent { end: Fine, rate: Rate }

// The allowance at which a link becomes tight.
data Event { allowance: i128, link: Link }

fn is_sooner(a: Event, b: Event) -> Bool { a.allowance > b.allowance }

type Forest {
  descents: List<Descent>,       // one for each layer
  holders: List<Link?>,          // the link that each layer hangs by, unless it's at depth 0
  settled: Map<Interval, Fine>,  // the length that each settled interval may gain
  ranks: ProofOnly<Labels>,      // numbers that grow from each layer to those that hang from it
}

// Returns each layer's depth below the top of its group. `rough` has the least depths that squeeze
// nothing, which are those for an allowance with no limit.
fn Layers.even_depths(self, rough: [Metres]) -> List<Metres> {
  proved require @fit(rough) and @are_least(rough)
  claim never panics
  claim terminates
  claim if @are_few() { succeeds }
  claim if succeeds { @fit(result) and @are_compact(result) }

  var forest = Forest.of(self, rough), events = forest.all_events(self)
  spec var allowance = no_limit()
  while events.peek() is some(next) {
    invariant forest.is_sound(self, allowance) and forest.has_events(self, events.items())
    decreases (forest.unsettled(self), headroom(forest.descents), events.size)

    event = copy next
    spec (earlier, scheduled) = (forest, events.items())
    if forest.tight_at(event.link) == event.allowance {
      proof allowance_shrinks(forest, self, allowance, scheduled, event)
      spec allowance = event.allowance
      moved = forest.tighten(self, event)
      forest.schedule_around(self, moved, edit events)
      proof events_keep_up(earlier, forest, self, moved, scheduled, events.items())

      // There are at most two links for each layer, so by now most events are out of date.
      if events.size > 4 * rough.size { events = forest.all_events(self) }
    } else {
      _ = events.pop(is_sooner)  // It's been dealt with, or its layers have changed course.
    }
  }

  depths = forest.descents.map(descent => rounded(descent.end))
  proof ends_fit(forest, self, allowance, depths)
  depths
}

// Rounds down, but first adds more than any error, so that a depth that's a whole micrometre stays
// one. The margin is no simple fraction of a micrometre, so no exact depth lands on its edge.
fn rounded(depth: Fine) -> Metres {
  Metres.units(Int((depth + 1_000_000_000_000_000) / ticks_per_unit))
}

fn Forest.of(layers: Layers, rough: [Metres]) -> Forest {
  proved require layers.fit(rough) and layers.are_least(rough)
  claim never panics
  claim terminates
  claim result.is_sound(layers, no_limit())

  Forest {
    descents: rough.map(depth => Descent { end: depth.units * ticks_per_unit, rate: 0 }),
    holders: List.filled_by(rough.size, layer => layers.push_onto(layer, rough)),
    settled: Map(),
    ranks: proof_only(Labels { of: rough.map(depth => depth.units) }),
  }
}

fn Layers.push_onto(self, layer: Layer, depths: [Metres]) -> Link? {
  proved require layer < @intervals.size and @fit(depths) and @are_least(depths)
  claim never panics
  claim terminates
  claim if result is some(link) {
    @has(link.interval)
      and not link.is_pull
      and link.interval.lower == layer
      and depths[link.interval.upper].units + link.interval.length.units == depths[layer].units
  } else {
    depths[layer] == 0
  }

  interval = try @intervals[layer].first_where(
    each => each.lower == layer and depths[each.upper] + each.length == depths[layer]
  )
  Link { interval, is_pull: false }
}

// A link's slack is `allowance * rate - shortfall`.
data Slack { rate: Int, shortfall: i128 }

fn Forest.slack(self, link: Link) -> Slack {
  require link.interval.upper < @descents.size, link.interval.lower < @descents.size
  claim never panics
  claim result.rate == @rate_of(link) and result.shortfall == @shortfall_of(link)

  (from, to) = (@descents[link.from()], @descents[link.to()])
  (rate, shortfall, length) = (from.rate - to.rate, from.end - to.end, link.interval.length.units)
  if not link.is_pull {
    Slack { rate, shortfall: shortfall + length * ticks_per_unit }
  } else if @settled.get(link.interval) is some(gain) {
    Slack { rate, shortfall: shortfall - length * ticks_per_unit - gain }
  } else {
    Slack { rate: rate + length, shortfall: shortfall - length * ticks_per_unit }
  }
}

// Returns the least allowance that a link can bear, or none if it can bear them all.
fn Forest.tight_at(self, link: Link) -> i128? {
  require link.interval.upper < @descents.size, link.interval.lower < @descents.size
  claim never panics
  claim if result is some(allowance) {
    allowance > 0 and allowance == @due(link)
  } else {
    @due(link) == 0
  }

  Slack { rate, shortfall } = @slack(link)
  if rate > 0 and shortfall > 0 { (shortfall + rate - 1) / rate } else { none }
}

fn Forest.schedule(self, layers: ProofOnly<Layers>, interval: Interval, edit events: Heap<Event>) {
  proved require @descents.size == layers.intervals.size and layers.has(interval)
  proved require layers.is_queue(events.items())
  claim never panics
  claim terminates
  claim layers.is_queue(events.items()) and @is_scheduled(interval, events.items())
  claim every event in (old events).items() { events.items().has(event) }

  for is_pull in [false, true] {
    link = Link { interval, is_pull }
    if @tight_at(link) is some(allowance) { events.push(Event { allowance, link }, is_sooner) }
  }
}

fn Forest.all_events(self, layers: Layers) -> Heap<Event> {
  proved require @descents.size == layers.intervals.size
  claim never panics
  claim terminates
  claim @has_events(layers, result.items())

  var events = Heap<Event>()
  for layer, list in layers.intervals {
    invariant layers.is_queue(events.items()) and @is_scheduled_up_to(layers, layer, events.items())

    for at, interval in list {
      invariant layers.is_queue(events.items())
        and @is_scheduled_up_to(layers, layer, events.items())
      invariant every i in 0..at {
        list[i].upper != layer or @is_scheduled(list[i], events.items())
      }

      if interval.upper == layer { @schedule(proof_only(layers), interval, edit events) }
    }
  }

  events
}

// The layers that moved did so together, so only their links to the others have changed.
fn Forest.schedule_around(self, layers: Layers, moved: BitSet, edit events: Heap<Event>) {
  proved require @descents.size == layers.intervals.size and layers.is_queue(events.items())
  proved require are_below(moved, layers.intervals.size)
  claim never panics
  claim terminates
  claim layers.is_queue(events.items())
  claim every event in (old events).items() { events.items().has(event) }
  claim every layer in 0..layers.intervals.size {
    not moved.has(layer)
      or @is_scheduled_around(layers, moved, layer, layers.intervals[layer].size, events.items())
  }

  listed = moved.list()
  for done, layer in listed {
    invariant every other in listed[..done] {
      @is_scheduled_around(layers, moved, other, layers.intervals[other].size, events.items())
    }

    spec earlier = events.items()
    for at, interval in layers.intervals[layer] {
      invariant layers.is_queue(events.items())
        and every event in earlier { events.items().has(event) }
      invariant @is_scheduled_around(layers, moved, layer, at, events.items())

      other = if interval.upper == layer { interval.lower } else { interval.upper }
      if not moved.has(other) { @schedule(proof_only(layers), interval, edit events) }
    }
  }
}

// Deals with a link that's become tight, and returns the layers that now sink at a new rate. A
// loop's pulls are settled one at a time, since the link stays tight until they all are.
fn Forest.tighten(edit self, layers: Layers, event: Event) -> BitSet {
  proved require @is_sound(layers, event.allowance) and @is_due(layers, event)
  claim never panics
  claim terminates
  claim if layers.are_few() { succeeds }
  claim if succeeds { @has_advanced(old self, layers, event.allowance, result) }

  Event { allowance, link } = event
  spec earlier = self
  if @pull_in_loop(proof_only(layers), link) is some(pull) {
    length = pull.interval.length.units
    moved = if pull == link { BitSet.new() } else { @subtree(layers, pull.to()) }
    proof settling_fits(self, layers, event, pull, moved)
    change_rates(edit @descents, moved, -length, allowance)
    @settled[pull.interval] = allowance * length
    proof settling_advances(earlier, self, layers, event, pull, moved)
    moved
  } else {
    moved = @subtree(layers, link.to())
    proof hanging_fits(self, layers, event, moved)
    change_rates(edit @descents, moved, @slack(link).rate, allowance)
    @holders[link.to()] = link
    @ranks = proof_only(@ranks_below(link.from(), moved))
    proof hanging_advances(earlier, self, layers, event, moved)
    moved
  }
}

// If this link closes a loop with the tree, returns a pull in that loop which isn't settled yet.
fn Forest.pull_in_loop(self, layers: ProofOnly<Layers>, link: Link) -> Link? {
  proved require @is_forest(layers) and layers.has(link.interval) and @rate_of(link) > 0
  claim never panics
  claim terminates
  claim if result is some(pull) {
    @can_settle(layers, link, pull)
  } else {
    not @hangs_from(link.from(), link.to())
  }

  var layer = link.from(), pull: Link? = none
  while layer != link.to() {
    invariant @hangs_from(layer, link.to()) == @hangs_from(link.from(), link.to())
    invariant if pull is some(found) {
      @can_settle(layers, link, found)
    } else {
      @descents[layer].rate == @descents[link.from()].rate
    }

    decreases @ranks.of[layer]

    // No layer sinks more slowly than one that it hangs from.
    rate = @descents[layer].rate
    proof hanging_grows(self, layers, layer, link.to())
    if rate < @descents[link.to()].rate { return none }

    holder = try @holders[layer]
    layer = holder.from()
    if pull is none and @descents[layer].rate < rate { pull = holder }
  }

  pull else link
}

// Returns a layer and all that hang from it.
fn Forest.subtree(self, layers: Layers, root: Layer) -> BitSet {
  proved require @is_forest(layers) and root < layers.intervals.size
  claim never panics
  claim terminates
  claim @is_subtree(root, result)

  var found = BitSet.new(), waiting: List<Layer> = [root]
  while waiting.pop() is some(layer) {
    invariant @is_part_of_subtree(root, found, waiting)
    decreases (missing(found, layers.intervals.size), waiting.size)

    spec earlier = found
    if not found.add(layer) { continue }
    proof fewer_are_missing(earlier, found, layer, layers.intervals.size)
    @add_held(layers, layer, edit waiting)
  }

  found
}

// Adds the layers that hang directly from this one.
fn Forest.add_held(self, layers: Layers, layer: Layer, edit list: List<Layer>) {
  proved require @is_forest(layers) and layer < layers.intervals.size
  claim never panics
  claim terminates
  claim every other: Layer {
    list.has(other) == ((old list).has(other) or @is_held_by(other, layer, layers.intervals[layer]))
  }

  for done, interval in layers.intervals[layer] {
    invariant every other: Layer {
      list.has(other)
        == ((old list).has(other) or @is_held_by(other, layer, layers.intervals[layer][..done]))
    }

    link = Link { interval, is_pull: interval.lower == layer }
    if @holders[link.to()] == link { list.push(link.to()) }
  }
}

// Has some layers sink faster or more slowly, from where they are at this allowance.
fn change_rates(edit descents: List<Descent>, moved: BitSet, change: Int, allowance: i128) {
  proved require is_small_change(change, allowance)
  proved require are_below(moved, descents.size)
  claim never panics
  claim terminates
  claim if stay_on_scale(old descents, moved, change, allowance * change) { succeeds }
  claim if succeeds {
    are_changed(old descents, descents, moved, change, allowance * change)
  }

  claim if succeeds and change > 0 and any layer: Layer { moved.has(layer) } {
    headroom(descents) < headroom(old descents)
  }

  (layers, end_change) = (moved.list(), allowance * change)
  for done, layer in layers {
    invariant headroom(descents) == headroom(old descents) - done * change
    invariant descents.size == old descents.size and every other in 0..descents.size {
      is_changed(
        (old descents)[other],
        descents[other],
        layers[..done].has(other),
        change,
        end_change,
      )
    }

    Descent { end, rate } = descents[layer]
    descents[layer] = Descent {
      end: Fine.of(end + end_change) else fail too_large(),
      rate: Rate.of(rate + change) else fail too_large(),
    }
  }
}
