// The splice: which core to read at each depth.
import bytes { Bytes }
import ./mapping { Mapping, cuts_exactly, keeps_order }
import ./marks { Mark, are_in_order }
import ./metres { Depth, Distance, end_of_scale }
import ./parts { Part, Usable, covers, is_mark_mapped, is_usable }
import ./routes { Routes, can_route }
import ./ties { CoreId, Tie, is_tied }

part splice_rules
part preferences
part cutting
part proofs/splice

// The depths from `top` up to, but not including, `bottom`. One with no core is a gap.
pub data Span {
  top: Depth,
  bottom: Depth,
  core: CoreId?,
  starts_at_tie: Bool = false,  // whether a tie joins it to the span above
} where top < bottom

// The spans cover the whole scale, so the last is the gap below the deepest usable sediment.
pub type Splice { pub readonly spans: List<Span> }
  claim @spans.size > 0 and @spans[0].top == 0 and @spans[@spans.size - 1].bottom == end_of_scale
  claim every i in 1..@spans.size { @spans[i - 1].bottom == @spans[i].top }

pub Splice is Bytes

spec fn Span.has(self, depth: Depth) -> Bool { @top <= depth < @bottom }

// Each depth is in exactly one span.
pub proof fn has_one_source(splice: Splice, depth: Depth) {
  require depth < end_of_scale
  claim splice.spans.count(span => span.top <= depth < span.bottom) == 1

  count_in_first(splice, depth, splice.spans.size)
}

pub fn Splice.derive(mappings: [Mapping], ties: [Tie], marks: [Mark]) -> Splice {
  proved require can_route(mappings, ties) and are_in_order(marks)
  proved require every mark in marks { is_mark_mapped(mark, mappings) }
  claim never panics
  claim terminates
  claim every span in result.spans { is_honest(span, mappings, marks) }
  claim every span in result.spans { heeds_preferences(span, mappings, marks) }
  claim every span in result.spans { favors_tied_cores(span, mappings, ties, marks) }

  usable = Usable.of(mappings, marks)
  routes = Routes.of(mappings, ties, usable)
  preferences = marks.filter(mark => mark.kind == :prefer).map(mark => Part.marked(mark, mappings))
  follow_ties(usable, routes).overlaid(preferences, usable, routes)
}

// Returns the cores that the splice would have with no preferences. Which spans start at a tie is
// left to `Splice.overlaid`, since a preference can change that.
fn follow_ties(usable: Usable, routes: Routes) -> Splice {
  proved require routes.core_count() == usable.core_count()
  claim never panics
  claim terminates
  claim every span in result.spans {
    is_honest_in_parts(span, usable) and favors_tied_cores_in_parts(span, [], usable, routes)
  }

  var spans: List<Span> = [next_span(usable, routes, 0, none)]
  loop {
    decreases end_of_scale.units - spans[spans.size - 1].bottom.units

    above = spans[spans.size - 1]
    if above.bottom == end_of_scale { return Splice { spans } }
    spans.push(next_span(usable, routes, above.bottom, above.core))
  }
}

// Returns the span that begins at `top`, below one from the core `above`. Untied cores only fill
// the gaps that the tied ones leave.
fn next_span(usable: Usable, routes: Routes, top: Depth, above: CoreId?) -> Span {
  require top < end_of_scale
  proved require routes.core_count() == usable.core_count()
    and if above is some(id) { id < usable.core_count() }
  claim never panics
  claim terminates
  claim result.top == top
    and is_honest_in_parts(result, usable)
    and favors_tied_cores_in_parts(result, [], usable, routes)

  tied = best_span(routes.tied_cores, usable, routes, top, above)
  if tied.core is not none {
    tied
  } else {
    untied = best_span(routes.untied_cores, usable, routes, top, above)
    Span { ..untied, bottom: min(untied.bottom, tied.bottom) }
  }
}

// Chooses among just these cores. If none is usable at `top`, the span is a gap down to where one
// is.
fn best_span(cores: [CoreId], usable: Usable, routes: Routes, top: Depth, above: CoreId?) -> Span {
  require top < end_of_scale
  proved require every core in cores { core < usable.core_count() }
  proved require routes.core_count() == usable.core_count()
    and if above is some(id) { id < usable.core_count() }
  claim never panics
  claim terminates
  claim result.top == top
  claim if result.core is some(id) {
    cores.has(id) and is_honest_in_parts(result, usable)
  } else {
    every core in cores {
      every depth: Depth {
        if result.has(depth) { not usable.has(core, depth) }
      }
    }
  }

  var candidates = List<Part>(), gap_bottom: Depth = end_of_scale
  for done, core in cores {
    invariant top < gap_bottom
    invariant every part in candidates { cores.has(part.core) and part.has(top) }
    invariant every part in candidates {
      every depth: Depth {
        if top <= depth < part.bottom { usable.has(part.core, depth) }
      }
    }

    invariant if candidates.is_empty() {
      every at in 0..done {
        every depth: Depth {
          if top <= depth < gap_bottom { not usable.has(cores[at], depth) }
        }
      }
    }

    part = usable.part_from(core, top) else continue
    if part.top <= top { candidates.push(part) } else { gap_bottom = min(gap_bottom, part.top) }
  }

  match candidates.max_by(part => merit(part, routes, top, above)) {
    some(best) => Span { top, bottom: routes.exit_below(best, top), core: best.core }
    none => Span { top, bottom: gap_bottom, core: none }
  }
}

// A part that's tied on is best. Then comes the one that leads deepest, and last the one that was
// sealed first.
fn merit(part: Part, routes: Routes, top: Depth, above: CoreId?) -> (Bool, Depth, Int) {
  (is_tied_on(routes, above, part.core, top), routes.reach_below(part, top), -part.core)
}

// Whether ties join a core, at this depth, to the one that the splice has just above.
fn is_tied_on(routes: Routes, above: CoreId?, core: CoreId, depth: Depth) -> Bool {
  above is some(previous) and routes.are_tied_at(previous, core, depth)
}
