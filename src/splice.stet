// The splice: which core to read at each depth.
import bytes { Bytes }
import ./mapping { Mapping, cuts_exactly, keeps_order }
import ./marks { Mark, are_in_order }
import ./metres { Depth, Distance, end_of_scale }
import ./parts { Part, Usable, covers, is_mapped, is_usable }
import ./routes { Routes, can_route }
import ./ties { CoreId, Tie, is_tied }

// The depths from `top` up to, but not including, `bottom`. One with no core is a gap.
pub data Span {
  top: Depth,
  bottom: Depth,
  core: CoreId?,
  starts_at_tie: Bool = false,  // whether a tie joins it to the span above
} where top < bottom

// The spans cover the whole scale, so the last is the gap below the deepest usable sediment.
pub type Splice { pub readonly spans: List<Span> }
  claim @spans.size > 0 and @spans[0].top == 0 and @spans[@spans.size - 1].bottom == end_of_scale
  claim every i in 1..@spans.size { @spans[i - 1].bottom == @spans[i].top }

pub Splice is Bytes

spec fn Span.has(self, depth: Depth) -> Bool { @top <= depth < @bottom }

// A piece is all usable sediment of its core, and a gap has none from any core.
pub spec fn is_honest(span: Span, mappings: [Mapping], marks: [Mark]) -> Bool {
  every depth: Depth {
    if span.has(depth) {
      if span.core is some(id) {
        is_usable(id, depth, mappings, marks)
      } else {
        every id in 0..mappings.size { not is_usable(id, depth, mappings, marks) }
      }
    }
  }
}

// Preferred sediment supplies its depths, unless it's excluded or a later preference does.
pub spec fn heeds_preferences(span: Span, mappings: [Mapping], marks: [Mark]) -> Bool {
  every depth: Depth {
    every mark in marks {
      if span.has(depth) and could_supply(mark, depth, mappings, marks) {
        any winner in marks {
          winner.number >= mark.number
            and could_supply(winner, depth, mappings, marks)
            and span.core == winner.core
        }
      }
    }
  }
}

// Where a tied core has usable sediment, an untied core supplies only what's preferred.
pub spec fn favors_tied_cores(span: Span, mappings: [Mapping], ties: [Tie], marks: [Mark]) -> Bool {
  every depth: Depth {
    every other in 0..mappings.size {
      if span.has(depth) and is_tied(other, ties) and is_usable(other, depth, mappings, marks) {
        span.core is some(id)
          and (is_tied(id, ties) or any mark in marks {
            mark.core == id and could_supply(mark, depth, mappings, marks)
          })
      }
    }
  }
}

spec fn could_supply(mark: Mark, depth: Depth, mappings: [Mapping], marks: [Mark]) -> Bool {
  mark.kind == :prefer
    and covers(mark, depth, mappings)
    and is_usable(mark.core, depth, mappings, marks)
}

pub fn Splice.derive(mappings: [Mapping], ties: [Tie], marks: [Mark]) -> Splice {
  proved require can_route(mappings, ties) and are_in_order(marks)
  proved require every mark in marks { is_mapped(mark, mappings) }
  claim never panics
  claim terminates
  claim every span in result.spans { is_honest(span, mappings, marks) }
  claim every span in result.spans { heeds_preferences(span, mappings, marks) }
  claim every span in result.spans { favors_tied_cores(span, mappings, ties, marks) }

  usable = Usable.of(mappings, marks)
  routes = Routes.of(mappings, ties, usable)
  preferences = marks.filter(mark => mark.kind == :prefer).map(mark => Part.marked(mark, mappings))
  follow_ties(usable, routes).overlaid(preferences, usable, routes)
}

// Returns the splice that there would be with no preferences.
fn follow_ties(usable: Usable, routes: Routes) -> Splice {
  proved require routes.core_count() == usable.core_count()
  claim never panics
  claim terminates
  claim every span in result.spans { fits(span, usable) and favors(span, [], usable, routes) }

  var spans: List<Span> = [next_span(usable, routes, 0, none)]
  loop {
    decreases end_of_scale.units - spans[spans.size - 1].bottom.units

    above = spans[spans.size - 1]
    if above.bottom == end_of_scale { return Splice { spans } }
    spans.push(next_span(usable, routes, above.bottom, above.core))
  }
}

fn next_span(usable: Usable, routes: Routes, top: Depth, above: CoreId?) -> Span {
  require top < end_of_scale
  proved require routes.core_count() == usable.core_count()
    and if above is some(id) { id < usable.core_count() }
  claim never panics
  claim terminates
  claim result.top == top and fits(result, usable) and favors(result, [], usable, routes)

  var candidates = List<Part>(), gap_bottom: Depth = end_of_scale
  var next_tied_top: Depth = end_of_scale
  for core in 0..usable.core_count() {
    invariant top < gap_bottom <= next_tied_top
    invariant every piece in candidates { piece.core < core and piece.has(top) }
    invariant every piece in candidates {
      every depth: Depth {
        if top <= depth < piece.bottom { usable.has(piece.core, depth) }
      }
    }

    invariant if candidates.is_empty() {
      every id in 0..core {
        every depth: Depth {
          if top <= depth < gap_bottom { not usable.has(id, depth) }
        }
      }
    }

    invariant every id in 0..core {
      every depth: Depth {
        if top <= depth < next_tied_top and routes.has_ties(id) and usable.has(id, depth) {
          any piece in candidates { piece.core == id }
        }
      }
    }

    part = usable.part_from(core, top) else continue
    if part.top <= top {
      candidates.push(part)
    } else {
      gap_bottom = min(gap_bottom, part.top)
      if routes.has_ties(core) { next_tied_top = min(next_tied_top, part.top) }
    }
  }

  best = candidates.max_by(part => merit(part, routes, top, above))
    else return Span { top, bottom: gap_bottom, core: none }

  // An untied core only fills in until tied sediment begins.
  if not routes.has_ties(best.core) {
    return Span { top, bottom: min(best.bottom, next_tied_top), core: best.core }
  }

  starts_at_tie = is_tied_on(routes, above, best.core, top)
  Span { top, bottom: routes.exit_below(best, top), core: best.core, starts_at_tie }
}

// A part that's tied on is best, and next one whose core is tied to anything. Then comes the one
// whose ties lead deepest, and last the one that was sealed first.
fn merit(part: Part, routes: Routes, top: Depth, above: CoreId?) -> (Bool, Bool, Depth, Int) {
  (
    is_tied_on(routes, above, part.core, top),
    routes.has_ties(part.core),
    routes.reach_below(part, top),
    -part.core,
  )
}

// Whether ties join a core, at this depth, to the one that the splice has just above.
fn is_tied_on(routes: Routes, above: CoreId?, core: CoreId, depth: Depth) -> Bool {
  above is some(previous) and routes.are_tied_at(previous, core, depth)
}

// Lays preferences over a splice, with later ones on top. Neighbors from one core become one span.
fn Splice.overlaid(self, preferences: [Part], usable: Usable, routes: Routes) -> Splice {
  proved require routes.core_count() == usable.core_count()
  proved require every preference in preferences { preference.core < usable.core_count() }
  proved require every span in @spans { fits(span, usable) and favors(span, [], usable, routes) }
  claim never panics
  claim terminates
  claim every span in result.spans { fits(span, usable) and obeys(span, preferences, usable) }
  claim every span in result.spans { favors(span, preferences, usable, routes) }

  var spans = List<Span>(), top: Depth = 0
  for at, beneath in @spans {
    invariant top == span_top(@spans, at) and are_laid(spans, top, preferences, usable, routes)

    while top < beneath.bottom {
      invariant beneath.top <= top <= beneath.bottom
        and are_laid(spans, top, preferences, usable, routes)
      decreases beneath.bottom.units - top.units

      Span { bottom, core, .. } = uppermost(preferences, usable, Span { ..beneath, top })
      if edit spans.last() is some(above) and above.core == core {
        above.bottom = bottom
      } else {
        starts_at_tie = core is some(id) and is_tied_on(routes, spans.last()?.core, id, top)
        spans.push(Span { top, bottom, core, starts_at_tie })
      }

      top = bottom
    }
  }

  Splice { spans }
}

// Returns what supplies the top of a span once the preferences are laid over it, as far down as
// nothing else could.
fn uppermost(preferences: [Part], usable: Usable, beneath: Span) -> Span {
  proved require every preference in preferences { preference.core < usable.core_count() }
  proved require fits(beneath, usable)
  claim never panics
  claim terminates
  claim result.top == beneath.top and result.bottom <= beneath.bottom
  claim fits(result, usable) and obeys(result, preferences, usable)
  claim result.core == beneath.core or every depth: Depth {
    if result.has(depth) { is_preferred(result, depth, preferences) }
  }

  top = beneath.top
  var bottom = beneath.bottom
  for at, preference in reverse preferences {
    invariant top < bottom <= beneath.bottom
    invariant every later in at..preferences.size {
      every depth: Depth {
        if top <= depth < bottom { not offers(preferences[later], depth, usable) }
      }
    }

    if preference.bottom <= top or preference.top >= bottom { continue }
    part = usable.part_from(preference.core, top) else continue
    start = max(preference.top, part.top)
    if start <= top {
      bottom = min(bottom, min(preference.bottom, part.bottom))
      return Span { top, bottom, core: preference.core }
    }

    bottom = min(bottom, start)
  }

  Span { top, bottom, core: beneath.core }
}

// Returns the spans between two depths, cut to fit.
pub fn Splice.within(self, from: Depth, to: Depth) -> List<Span> {
  // The answer accounts for the whole range and no more, with nothing twice.
  claim result.is_empty() == (from >= to)
  claim if from < to {
    result[0].top == from and result[result.size - 1].bottom == to
  }

  claim every i in 1..result.size { result[i - 1].bottom == result[i].top }

  // It agrees with the splice on where each depth comes from.
  claim every part in result {
    any span in @spans { is_part_of(part, span) }
  }

  var parts = List<Span>(), reached = from
  for at, span in @spans {
    invariant reached >= span_top(@spans, at) or reached >= to
    invariant if parts.is_empty() {
      reached == from
    } else {
      parts[0].top == from and parts[parts.size - 1].bottom == reached and from < reached <= to
    }

    bottom = min(span.bottom, to)
    if reached < bottom {
      starts_at_tie = span.starts_at_tie and reached == span.top
      parts.push(Span { top: reached, bottom, core: span.core, starts_at_tie })
      reached = bottom
    }
  }

  parts
}

spec fn span_top(spans: [Span], at: Int) -> Depth { spans.get(at)?.top else end_of_scale }

spec fn is_part_of(part: Span, span: Span) -> Bool {
  part.core == span.core and span.top <= part.top and part.bottom <= span.bottom
}

// Each depth is in exactly one span.
pub proof fn has_one_source(splice: Splice, depth: Depth) {
  require depth < end_of_scale
  claim splice.spans.count(span => span.top <= depth < span.bottom) == 1

  count_in_first(splice, depth, splice.spans.size)
}

// Whatever range a query cuts from a piece, its offsets hold no sample that's excluded.
pub proof fn holds_no_excluded_sample(
  span: Span,
  cut: Span,
  sample: Distance,
  mappings: [Mapping],
  marks: [Mark],
) {
  require is_honest(span, mappings, marks) and is_part_of(cut, span)
  require every mark in marks { is_mapped(mark, mappings) }
  claim if cut.core is some(id) { id < mappings.size and cut.bottom <= mappings[id].bottom() }
  claim if cut.core is some(id)
      and mappings[id].offset_at(cut.top) <= sample < mappings[id].offset_at(cut.bottom) {
    every mark in marks {
      not (mark.kind == :exclude and mark.core == id and mark.from <= sample < mark.to)
    }
  }

  if cut.core is some(id) {
    mapping = mappings[id]
    if mapping.offset_at(cut.top) <= sample < mapping.offset_at(cut.bottom) {
      cuts_exactly(mapping, cut.top, sample)
      cuts_exactly(mapping, cut.bottom, sample)
      prove every mark in marks {
        if mark.core == id and mark.from <= sample < mark.to {
          covers(mark, mapping.depth_at(sample), mappings)
        }
      } by {
        if mark.from < sample { keeps_order(mapping, mark.from, sample) }
        keeps_order(mapping, sample, mark.to)
      }
    }
  }
}

// The rest of this file is for the prover.

proof fn count_in_first(splice: Splice, depth: Depth, n: Int) {
  require 1 <= n <= splice.spans.size
  claim splice.spans[..n].count(span => span.top <= depth < span.bottom)
    == if depth < splice.spans[n - 1].bottom { 1 } else { 0 }
  decreases n

  if n > 1 { count_in_first(splice, depth, n - 1) }
}

// `is_honest`, in terms of the usable parts.
spec fn fits(span: Span, usable: Usable) -> Bool {
  if span.core is some(id) {
    id < usable.core_count() and every depth: Depth {
      if span.has(depth) { usable.has(id, depth) }
    }
  } else {
    every id in 0..usable.core_count() {
      every depth: Depth {
        if span.has(depth) { not usable.has(id, depth) }
      }
    }
  }
}

spec fn offers(preference: Part, depth: Depth, usable: Usable) -> Bool {
  preference.has(depth) and usable.has(preference.core, depth)
}

// `heeds_preferences`, in terms of the usable parts.
spec fn obeys(span: Span, preferences: [Part], usable: Usable) -> Bool {
  every depth: Depth {
    every at in 0..preferences.size {
      if span.has(depth) and offers(preferences[at], depth, usable) {
        any winner in at..preferences.size {
          offers(preferences[winner], depth, usable) and span.core == preferences[winner].core
        }
      }
    }
  }
}

spec fn is_preferred(span: Span, depth: Depth, preferences: [Part]) -> Bool {
  any preference in preferences { span.core == preference.core and preference.has(depth) }
}

// `favors_tied_cores`, in terms of the usable parts.
spec fn favors(span: Span, preferences: [Part], usable: Usable, routes: Routes) -> Bool {
  every depth: Depth {
    every other in 0..routes.core_count() {
      if span.has(depth) and routes.has_ties(other) and usable.has(other, depth) {
        span.core is some(id)
          and id < routes.core_count()
          and (routes.has_ties(id) or is_preferred(span, depth, preferences))
      }
    }
  }
}

// Whether these are the right spans from depth 0 down to `bottom`.
spec fn are_laid(
  spans: [Span],
  bottom: Depth,
  preferences: [Part],
  usable: Usable,
  routes: Routes,
) -> Bool {
  (if spans.is_empty() {
    bottom == 0
  } else {
    spans[0].top == 0 and spans[spans.size - 1].bottom == bottom
  })
    and (every i in 1..spans.size { spans[i - 1].bottom == spans[i].top })
    and (every span in spans { fits(span, usable) and obeys(span, preferences, usable) })
    and every span in spans { favors(span, preferences, usable, routes) }
}
