// The splice: which core to read at each depth.
import bytes { Bytes }
import ./mapping { Mapping }
import ./marks { Mark }
import ./metres { Depth, end_of_scale }
import ./parts { Part, Usable }
import ./routes { Routes, can_route }
import ./ties { CoreId, Tie }

// The depths from `top` up to, but not including, `bottom`. One with no core is a gap.
pub data Span {
  top: Depth,
  bottom: Depth,
  core: CoreId?,
  starts_at_tie: Bool = false,  // whether a tie joins it to the span above
} where top < bottom

// The spans cover the whole scale, so the last is the gap below the deepest usable sediment.
pub type Splice { pub readonly spans: List<Span> }
  claim @spans.size > 0 and @spans[0].top == 0 and @spans[@spans.size - 1].bottom == end_of_scale
  claim every i in 1..@spans.size { @spans[i - 1].bottom == @spans[i].top }

pub Splice is Bytes

// A piece lies within its core, and a gap has no sediment from any core.
pub spec fn is_honest(span: Span, mappings: [Mapping]) -> Bool {
  if span.core is some(id) {
    id < mappings.size and mappings[id].top() <= span.top and span.bottom <= mappings[id].bottom()
  } else {
    every mapping in mappings { mapping.bottom() <= span.top or span.bottom <= mapping.top() }
  }
}

// The marks are in order of their numbers.
pub fn Splice.derive(mappings: [Mapping], ties: [Tie], marks: [Mark]) -> Splice {
  proved require can_route(mappings, ties)
  claim never panics
  claim terminates
  claim every span in result.spans { is_honest(span, mappings) }

  usable = Usable.of(mappings, marks)
  routes = Routes.of(mappings, ties, usable)
  preferences = marks.filter(mark => mark.kind == :prefer).map(mark => Part.marked(mark, mappings))
  follow_ties(usable, routes).overlaid(preferences, usable, routes)
}

// Returns the splice that there would be with no preferences.
fn follow_ties(usable: Usable, routes: Routes) -> Splice {
  var spans: List<Span> = [next_span(usable, routes, 0, none)]
  loop {
    decreases end_of_scale.units - spans[spans.size - 1].bottom.units

    above = spans[spans.size - 1]
    if above.bottom == end_of_scale { return Splice { spans } }
    spans.push(next_span(usable, routes, above.bottom, above.core))
  }
}

fn next_span(usable: Usable, routes: Routes, top: Depth, above: CoreId?) -> Span {
  require top < end_of_scale
  proved require routes.core_count() == usable.core_count()
    and if above is some(id) { id < usable.core_count() }
  claim never panics
  claim terminates
  claim result.top == top

  var candidates = List<Part>(), gap_bottom: Depth = end_of_scale
  for core in 0..usable.core_count() {
    part = usable.part_from(core, top) else continue
    if part.top > top { gap_bottom = min(gap_bottom, part.top) } else { candidates.push(part) }
  }

  best = candidates.max_by(part => merit(part, routes, top, above))
    else return Span { top, bottom: gap_bottom, core: none }
  starts_at_tie = is_tied_on(routes, above, best.core, top)
  Span { top, bottom: routes.exit_below(best, top), core: best.core, starts_at_tie }
}

// A part that's tied on is best, and next one whose core is tied to anything. Then comes the one
// whose ties lead deepest, and last the one that was sealed first.
fn merit(part: Part, routes: Routes, top: Depth, above: CoreId?) -> (Bool, Bool, Depth, Int) {
  (
    is_tied_on(routes, above, part.core, top),
    routes.has_ties(part.core),
    routes.reach_below(part, top),
    -part.core,
  )
}

// Whether ties join a core, at this depth, to the one that the splice has just above.
fn is_tied_on(routes: Routes, above: CoreId?, core: CoreId, depth: Depth) -> Bool {
  above is some(previous) and routes.are_tied_at(previous, core, depth)
}

// Lays preferences over a splice, with later ones on top. Neighbors from one core become one span.
fn Splice.overlaid(self, preferences: [Part], usable: Usable, routes: Routes) -> Splice {
  var spans = List<Span>(), top: Depth = 0
  for beneath in @spans {
    while top < beneath.bottom {
      Span { bottom, core, .. } = uppermost(preferences, usable, Span { ..beneath, top })
      if edit spans.last() is some(above) and above.core == core {
        above.bottom = bottom
      } else {
        starts_at_tie = core is some(id) and is_tied_on(routes, spans.last()?.core, id, top)
        spans.push(Span { top, bottom, core, starts_at_tie })
      }

      top = bottom
    }
  }

  Splice { spans }
}

// Returns what supplies the top of a span once the preferences are laid over it, as far down as
// nothing else could.
fn uppermost(preferences: [Part], usable: Usable, beneath: Span) -> Span {
  top = beneath.top
  var bottom = beneath.bottom
  for preference in reverse preferences {
    if preference.bottom <= top or preference.top >= bottom { continue }
    part = usable.part_from(preference.core, top) else continue
    start = max(preference.top, part.top)
    if start <= top {
      bottom = min(bottom, min(preference.bottom, part.bottom))
      return Span { top, bottom, core: preference.core }
    }

    bottom = min(bottom, start)
  }

  Span { top, bottom, core: beneath.core }
}

// Returns the spans between two depths, cut to fit.
pub fn Splice.within(self, from: Depth, to: Depth) -> List<Span> {
  // The answer accounts for the whole range and no more, with nothing twice.
  claim result.is_empty() == (from >= to)
  claim if from < to {
    result[0].top == from and result[result.size - 1].bottom == to
  }

  claim every i in 1..result.size { result[i - 1].bottom == result[i].top }

  // It agrees with the splice on where each depth comes from.
  claim every part in result {
    any span in @spans { is_part_of(part, span) }
  }

  var parts = List<Span>(), reached = from
  for at, span in @spans {
    invariant reached >= span_top(@spans, at) or reached >= to
    invariant if parts.is_empty() {
      reached == from
    } else {
      parts[0].top == from and parts[parts.size - 1].bottom == reached and from < reached <= to
    }

    bottom = min(span.bottom, to)
    if reached < bottom {
      starts_at_tie = span.starts_at_tie and reached == span.top
      parts.push(Span { top: reached, bottom, core: span.core, starts_at_tie })
      reached = bottom
    }
  }

  parts
}

spec fn span_top(spans: [Span], at: Int) -> Depth { spans.get(at)?.top else end_of_scale }

spec fn is_part_of(part: Span, span: Span) -> Bool {
  part.core == span.core and span.top <= part.top and part.bottom <= span.bottom
}

// Each depth is in exactly one span.
pub proof fn has_one_source(splice: Splice, depth: Depth) {
  require depth < end_of_scale
  claim splice.spans.count(span => span.top <= depth < span.bottom) == 1

  count_in_first(splice, depth, splice.spans.size)
}

proof fn count_in_first(splice: Splice, depth: Depth, n: Int) {
  require 1 <= n <= splice.spans.size
  claim splice.spans[..n].count(span => span.top <= depth < span.bottom)
    == if depth < splice.spans[n - 1].bottom { 1 } else { 0 }
  decreases n

  if n > 1 { count_in_first(splice, depth, n - 1) }
}
