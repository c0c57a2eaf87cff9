// Spreads each loop's difference evenly, as README.md's "How cores stretch" says.
//
// Allow every interval the same stretch, which is its factor less 1, and put each layer as high as
// it can go. Then let the allowance shrink from a great one to 0. An interval at its own length
// pushes its lower layer down, and one that's used its allowance pulls its upper layer down, so the
// layers hang from each other in trees. When pushes and pulls close a loop, no smaller allowance
// would do for it, so its stretch is settled. The greatest factors are thus settled first.
//
// This is the parametric shortest-path search of Young, Tarjan and Orlin. It jumps from one event
// to the next, and touches only the layers that an event affects.
part of alignment

// Stretches count in parts of 1, and depths in parts of a micrometre. The parts are so fine that a
// whole site's rounding errors add up to far less than a micrometre.
const parts: i128 = 1 << 64

type Fine = i128 where 0 <= it <= end_of_scale.units * parts
type Rate = Int where 0 <= it <= end_of_scale.units

// One of the two ways in which an interval keeps a layer down.
data Link { interval: Interval, is_pull: Bool }

fn Link.from(self) -> Layer {
  if @is_pull { @interval.lower } else { @interval.upper }
}

fn Link.to(self) -> Layer {
  if @is_pull { @interval.upper } else { @interval.lower }
}

// How a layer sinks as the allowance shrinks. Its depth is `end - allowance * rate`.
data Descent { end: Fine, rate: Rate }

// The allowance at which a link becomes tight.
data Event { allowance: Fine, link: Link }

fn is_sooner(a: Event, b: Event) -> Bool { a.allowance > b.allowance }

type Forest {
  descents: List<Descent>,       // one for each layer
  holders: List<Link?>,          // the link that each layer hangs by, unless it's at depth 0
  settled: Map<Interval, Fine>,  // the length that each settled interval may gain
}

// Returns each layer's depth below the top of its group. `rough` has the least depths that squeeze
// nothing, which are those for an allowance with no limit.
fn Layers.even_depths(self, rough: [Metres]) -> List<Metres> {
  var forest = Forest.of(self, rough), events = forest.all_events(self)
  while events.peek() is some(next) {
    event = copy next
    if forest.tight_at(event.link) == event.allowance {
      moved = forest.tighten(self, event)
      forest.schedule_around(self, moved, edit events)

      // There are at most two links for each layer, so by now most events are out of date.
      if events.size > 4 * rough.size { events = forest.all_events(self) }
    } else {
      _ = events.pop(is_sooner)  // It's been dealt with, or its layers have changed course.
    }
  }

  forest.descents.map(descent => rounded(descent.end))
}

// Rounds down, but first adds more than any error, so that a depth that's a whole micrometre stays
// one. The margin is no simple fraction of a micrometre, so no exact depth lands on its edge.
fn rounded(depth: Fine) -> Metres { Metres.units(Int((depth + 1_000_000_000_000_000) / parts)) }

fn Forest.of(layers: Layers, rough: [Metres]) -> Forest {
  Forest {
    descents: rough.map(depth => Descent { end: depth.units * parts, rate: 0 }),
    holders: List.filled_by(rough.size, layer => layers.push_onto(layer, rough)),
    settled: Map(),
  }
}

fn Layers.push_onto(self, layer: Layer, depths: [Metres]) -> Link? {
  interval = try @intervals[layer].first_where(
    each => each.lower == layer and depths[each.upper] + each.length == depths[layer]
  )
  Link { interval, is_pull: false }
}

// A link's slack is `allowance * rate - shortfall`.
data Slack { rate: Int, shortfall: i128 }

fn Forest.slack(self, link: Link) -> Slack {
  (from, to) = (@descents[link.from()], @descents[link.to()])
  (rate, shortfall, length) = (from.rate - to.rate, from.end - to.end, link.interval.length.units)
  if not link.is_pull {
    Slack { rate, shortfall: shortfall + length * parts }
  } else if @settled.get(link.interval) is some(gain) {
    Slack { rate, shortfall: shortfall - length * parts - gain }
  } else {
    Slack { rate: rate + length, shortfall: shortfall - length * parts }
  }
}

// Returns the least allowance that a link can bear, or none if it can bear them all.
fn Forest.tight_at(self, link: Link) -> i128? {
  Slack { rate, shortfall } = @slack(link)
  if rate > 0 and shortfall > 0 { (shortfall + rate - 1) / rate } else { none }
}

fn Forest.schedule(self, interval: Interval, edit events: Heap<Event>) {
  for is_pull in [false, true] {
    link = Link { interval, is_pull }
    if @tight_at(link) is some(allowance) { events.push(Event { allowance, link }, is_sooner) }
  }
}

fn Forest.all_events(self, layers: Layers) -> Heap<Event> {
  var events = Heap<Event>()
  for layer, list in layers.intervals {
    for interval in list {
      if interval.upper == layer { @schedule(interval, edit events) }
    }
  }

  events
}

// The layers that moved did so together, so only their links to the others have changed.
fn Forest.schedule_around(self, layers: Layers, moved: Set<Layer>, edit events: Heap<Event>) {
  for layer in moved {
    for interval in layers.intervals[layer] {
      other = if interval.upper == layer { interval.lower } else { interval.upper }
      if not moved.has(other) { @schedule(interval, edit events) }
    }
  }
}

// Deals with a link that's become tight, and returns the layers that now sink at a new rate. A
// loop's pulls are settled one at a time, since the link stays tight until they all are.
fn Forest.tighten(edit self, layers: Layers, event: Event) -> Set<Layer> {
  Event { allowance, link } = event
  if @pull_in_loop(link) is some(pull) {
    length = pull.interval.length.units
    moved = if pull == link { Set<Layer>() } else { @subtree(layers, pull.to()) }
    change_rates(edit @descents, moved, -length, allowance)
    @settled[pull.interval] = allowance * length
    moved
  } else {
    moved = @subtree(layers, link.to())
    change_rates(edit @descents, moved, @slack(link).rate, allowance)
    @holders[link.to()] = link
    moved
  }
}

// If this link closes a loop with the tree, returns a pull in that loop which isn't settled yet.
fn Forest.pull_in_loop(self, link: Link) -> Link? {
  var layer = link.from(), pull: Link? = none
  while layer != link.to() {
    // No layer sinks more slowly than one that it hangs from.
    rate = @descents[layer].rate
    if rate < @descents[link.to()].rate { return none }

    holder = try @holders[layer]
    layer = holder.from()
    if pull is none and @descents[layer].rate < rate { pull = holder }
  }

  pull else link
}

// Returns a layer and all that hang from it.
fn Forest.subtree(self, layers: Layers, root: Layer) -> Set<Layer> {
  var found = Set<Layer>(), waiting: List<Layer> = [root]
  _ = found.add(root)
  while waiting.pop() is some(layer) {
    for interval in layers.intervals[layer] {
      link = Link { interval, is_pull: interval.lower == layer }
      if @holders[link.to()] == link and found.add(link.to()) { waiting.push(link.to()) }
    }
  }

  found
}

// Has some layers sink faster or more slowly, from where they are at this allowance.
fn change_rates(edit descents: List<Descent>, moved: Set<Layer>, change: Int, allowance: Fine) {
  for layer in moved {
    Descent { end, rate } = descents[layer]
    descents[layer] = Descent {
      end: Fine.of(end + allowance * change) else fail too_large(),
      rate: Rate.of(rate + change) else fail too_large(),
    }
  }
}
