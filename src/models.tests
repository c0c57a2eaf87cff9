// Slow, plain versions of the rules in README.md and NOTES.md, for other modules' tests to compare
// against. They mustn't call the code that they check.
import ./marks { Mark }
import ./ties { CoreId, Point, Tie }

// Ties are consistent if every point can be given a rank, such that tied points share theirs and
// ranks grow down each core. Ranks are raised until they settle, or are too many.
pub fn is_consistent(ties: [Tie]) -> Bool {
  var rank = Map<Point, Int>()
  points = ties.flat_map(tie => [tie.a, tie.b])
  for point in points { rank[point] = 0 }
  loop {
    before = rank.values()
    for tie in ties {
      shared = max(rank[tie.a], rank[tie.b])
      rank[tie.a] = shared
      rank[tie.b] = shared
    }

    for upper in points {
      for lower in points {
        if upper.core == lower.core and upper.offset < lower.offset {
          rank[lower] = max(rank[lower], rank[upper] + 1)
        }
      }
    }

    if rank.values() == before { return true }
    if rank.any((_, value) => value > rank.size) { return false }
  }
}

// A way from one point to another: across a tie, or along the interval at this position in a list.
type Way = tie | down(Int) | up(Int)
data Leg { from: Point, to: Point, way: Way }

// Returns the exact factor of each interval, which is given as its upper and lower points. It goes
// through every loop, and settles the one that needs the greatest factor, until none needs any.
pub fn even_factors(intervals: [(Point, Point)], ties: [Tie]) -> List<F64> {
  lengths = intervals.map(((upper, lower)) => F64((lower.offset - upper.offset).units))
  loops = all_loops(intervals, ties)
  var factors = List<F64?>.filled(intervals.size, none)
  loop {
    neediest = loops.max_by(ways => needed_factor(ways, lengths, factors)) else break
    factor = needed_factor(neediest, lengths, factors)
    if factor <= 1.0 { break }
    for way in neediest {
      match way {
        :tie => {}
        :down(at) => factors[at] = factors[at] else factor
        :up(at) => factors[at] = factors[at] else 1.0
      }
    }
  }

  factors.map(factor => factor else 1.0)
}

// The factor for a loop's unsettled intervals on its way down, if those on its way up keep their
// lengths. It's 1 if there are none.
fn needed_factor(ways: [Way], lengths: [F64], factors: [F64?]) -> F64 {
  var to_cover = 0.0, unsettled = 0.0
  for way in ways {
    match way {
      :tie => {}
      :up(at) => to_cover += lengths[at] * (factors[at] else 1.0)
      :down(at) if factors[at] is some(factor) => to_cover -= lengths[at] * factor
      :down(at) => unsettled += lengths[at]
    }
  }

  if unsettled > 0.0 { to_cover / unsettled } else { 1.0 }
}

// Returns each loop that passes no point twice, both ways round.
fn all_loops(intervals: [(Point, Point)], ties: [Tie]) -> List<List<Way>> {
  var legs = Set<Leg>(), loops = List<List<Way>>()
  for Tie { a, b, .. } in ties {
    legs.extend([Leg { from: a, to: b, way: :tie }, Leg { from: b, to: a, way: :tie }])
  }

  for at, (upper, lower) in intervals {
    legs.extend([
      Leg { from: upper, to: lower, way: :down(at) },
      Leg { from: lower, to: upper, way: :up(at) },
    ])
  }

  // A loop is found from its least point.
  var paths: List<List<Leg>> = legs.filter(leg => leg.from < leg.to).map(leg => [leg])
  while paths.pop() is some(path) {
    (start, end) = (path[0].from, path[path.size - 1].to)
    for leg in legs {
      if leg.from != end or leg.to < start or path.any(other => other.to == leg.to) { continue }
      longer = path + [leg]
      if leg.to == start { loops.push(longer.map(each => each.way)) } else { paths.push(longer) }
    }
  }

  loops
}

// A core's top, tied points and bottom, each as an offset and a depth in micrometres.
pub type Line = List<(Int, Int)>

// A piece, or a gap if it has no core. Its depths are in micrometres.
pub data ModelSpan {
  top: Int,
  bottom: Int,
  core: CoreId?,
  starts_at_tie: Bool,
  is_excluded: Bool = false,
}

// The cores of a version, laid out by depth.
pub data Layout {
  lines: List<Line>,
  ties: List<Tie>,
  marks: List<Mark> = [],
  count_as_tied: List<CoreId> = [],  // parts of cores that have ties
}

pub fn Layout.top(self, core: CoreId) -> Int { @lines[core][0].1 }
pub fn Layout.bottom(self, core: CoreId) -> Int { @lines[core][@lines[core].size - 1].1 }

pub fn Layout.depth(self, point: Point) -> Int {
  @lines[point.core].first_where(knot => knot.0 == point.offset.units)?.1
    else panic("a tied point is listed")
}

pub fn Layout.tied_points(self, core: CoreId) -> List<Point> {
  @ties.flat_map(tie => [tie.a, tie.b]).filter(point => point.core == core)
}

pub fn Layout.is_tied(self, core: CoreId) -> Bool {
  not @tied_points(core).is_empty() or @count_as_tied.has(core)
}

// Where a reader can get to by crossing ties, and by going down cores if `may_descend`.
fn Layout.explore(self, starts: [Point], may_descend: Bool) -> List<Point> {
  var found = copy starts, next = 0
  while found.get(next) is some(point) {
    next += 1
    for Tie { a, b, .. } in @ties {
      for (from, to) in [(a, b), (b, a)] {
        is_below = from.core == point.core and from.offset > point.offset
        if from == point or (may_descend and is_below) { _ = found.push_unique(to) }
      }
    }
  }

  found
}

// How deep a reader can get who stays in this core past this depth.
pub fn Layout.reach(self, core: CoreId, depth: Int) -> Int {
  below = @tied_points(core).filter(point => @depth(point) > depth)
  cores = @explore(below, may_descend: true).map(point => point.core) + [core]
  cores.map(other => @bottom(other)).max() else panic("it has the core itself")
}

// The depth of any offset in a core, rounded down.
pub fn Layout.depth_at(self, core: CoreId, offset: Int) -> Int {
  line = @lines[core]
  lower = 1 + (line[1..].find_where(knot => knot.0 >= offset) else panic("it's in the core"))
  ((start, top), (end, bottom)) = (line[lower - 1], line[lower])
  top + (offset - start) * (bottom - top) / (end - start)
}

// A core's knots, and the ends of its marks.
fn Layout.marked_line(self, core: CoreId) -> Line {
  ends = @marks.filter(mark => mark.core == core).flat_map(mark => [mark.from.units, mark.to.units])
  offsets = Set.of(@lines[core].map(knot => knot.0) + ends).keys().sorted()
  offsets.map(offset => (offset, @depth_at(core, offset)))
}

fn Layout.covers(self, mark: Mark, depth: Int) -> Bool {
  @depth_at(mark.core, mark.from.units) <= depth < @depth_at(mark.core, mark.to.units)
}

fn Layout.excludes(self, core: CoreId, depth: Int) -> Bool {
  @marks.any(mark => mark.kind == :exclude and mark.core == core and @covers(mark, depth))
}

// Returns a layout in which each usable part is a core, and the core that each was cut from. A tied
// point that's in no part becomes a core with no length.
fn Layout.in_parts(self) -> (Layout, List<CoreId>) {
  var lines = List<Line>(), owners = List<CoreId>(), moved = Map<(CoreId, Int), CoreId>()
  for core in 0..@lines.size {
    var goes_on = false
    for (offset, depth) in @marked_line(core) {
      if not goes_on {
        lines.push([])
        owners.push(core)
      }

      lines[lines.size - 1].push((offset, depth))
      moved[(core, offset)] = lines.size - 1
      goes_on = not @excludes(core, depth)
    }
  }

  ties = @ties.map(tie => Tie {
    number: tie.number,
    a: Point { ..tie.a, core: moved[(tie.a.core, tie.a.offset.units)] },
    b: Point { ..tie.b, core: moved[(tie.b.core, tie.b.offset.units)] },
  })

  ids = List.filled_by(lines.size, id => CoreId(id))
  count_as_tied = ids.filter(id => not @tied_points(owners[id]).is_empty())
  (Layout { lines, ties, count_as_tied }, owners)
}

// The splice down to the deepest core's bottom, worked out afresh at every knot and every mark.
pub fn Layout.splice(self) -> List<ModelSpan> {
  (parts, owners) = @in_parts()
  routed = parts.unmarked_splice()
  ids = List.filled_by(@lines.size, id => CoreId(id))
  depths = Set.of(ids.flat_map(id => @marked_line(id).map(knot => knot.1)) + [0]).keys().sorted()
  var spans = List<ModelSpan>()
  for i in 1..depths.size {
    (top, bottom) = (depths[i - 1], depths[i])
    preferences = @marks.filter(mark => {
      mark.kind == :prefer and @covers(mark, top) and not @excludes(mark.core, top)
    })

    part = routed.first_where(span => top < span.bottom)?.core
    core = preferences.max_by(mark => mark.number)?.core else part.map(id => owners[id])
    is_excluded = core is none and ids.any(id => @top(id) <= top < @bottom(id))
    if edit spans.last() is some(last) and (last.core, last.is_excluded) == (core, is_excluded) {
      last.bottom = bottom
      continue
    }

    above = spans.last()?.core
    points = ids.filter(id => id == above).flat_map(id => @tied_points(id))
    layer = @explore(points.filter(point => @depth(point) == top), may_descend: false)
    starts_at_tie = layer.any(point => point.core == core)
    spans.push(ModelSpan { top, bottom, core, starts_at_tie, is_excluded })
  }

  spans
}

// One core from its top to its bottom, worked out afresh at every knot and every mark.
pub fn Layout.alone(self, id: CoreId) -> List<ModelSpan> {
  line = @marked_line(id)
  var spans = List<ModelSpan>()
  for i in 1..line.size {
    (top, bottom) = (line[i - 1].1, line[i].1)
    is_excluded = @excludes(id, top)
    if edit spans.last() is some(last) and last.is_excluded == is_excluded {
      last.bottom = bottom
    } else {
      core: CoreId? = if is_excluded { none } else { id }
      spans.push(ModelSpan { top, bottom, core, starts_at_tie: false, is_excluded })
    }
  }

  spans
}

// The splice that there is with no marks, worked out afresh at every knot's depth.
pub fn Layout.unmarked_splice(self) -> List<ModelSpan> {
  depths = Set.of(@lines.flat_map(line => line.map(knot => knot.1)) + [0]).keys().sorted()
  var spans = List<ModelSpan>(), current: CoreId? = none
  for i in 1..depths.size {
    (top, bottom) = (depths[i - 1], depths[i])
    (core, starts_at_tie) = @choose(current, top)
    if i > 1 and core == current {
      spans[spans.size - 1].bottom = bottom
    } else {
      spans.push(ModelSpan { top, bottom, core, starts_at_tie })
    }

    current = core
  }

  spans
}

// Returns the core to read from this depth on, and whether a tie leads to it from `current`.
fn Layout.choose(self, current: CoreId?, depth: Int) -> (CoreId?, Bool) {
  ids = List.filled_by(@lines.size, id => CoreId(id))
  var choices = ids.filter(id => @top(id) <= depth < @bottom(id)), is_tied_on = false
  with_ties = choices.filter(id => @is_tied(id))
  if not with_ties.is_empty() { choices = with_ties }

  // An untied core is left as soon as there's a tied one to choose.
  if current is some(core) and (@is_tied(core) or with_ties.is_empty()) {
    layer = @explore(@tied_points(core).filter(point => @depth(point) == depth), may_descend: false)
    tied_on = choices.filter(id => layer.any(point => point.core == id))
    if depth < @bottom(core) and tied_on.all(id => @reach(id, depth) <= @reach(core, depth)) {
      return (core, false)
    }

    is_tied_on = not tied_on.is_empty()
    if is_tied_on { choices = tied_on }
  }

  deepest = choices.map(id => @reach(id, depth)).max()
  (choices.first_where(id => @reach(id, depth) == deepest), is_tied_on)
}
