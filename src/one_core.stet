// One core by itself, as spans that a query can read in place of the splice's.
import ./mapping { Mapping }
import ./marks { Mark }
import ./metres { Depth }
import ./parts { Usable, is_usable }
import ./splice { Span, is_honest }
import ./ties { CoreId }

// A piece is all usable sediment of this core, and a gap is all excluded from it. Neither is a tie.
spec fn is_of_core(span: Span, core: CoreId, mappings: [Mapping], marks: [Mark]) -> Bool {
  not span.starts_at_tie and every depth: Depth {
    if span.top <= depth < span.bottom {
      span.core == if is_usable(core, depth, mappings, marks) { some(core) } else { none }
    }
  }
}

// Returns as much of a core as lies between two depths. What's excluded of it is a gap.
pub fn spans_of_core(
  core: CoreId,
  mappings: [Mapping],
  marks: [Mark],
  from: Depth,
  to: Depth,
) -> List<Span> {
  require core < mappings.size
  require every mark in marks { mark.core != core or mark.to <= mappings[core].length() }
  claim never panics
  claim terminates

  // The answer accounts for all of the core that's in the range and no more, with nothing twice.
  spec start = max(from, mappings[core].top())
  spec stop = min(to, mappings[core].bottom())
  claim result.is_empty() == (start >= stop)
  claim if start < stop {
    result[0].top == start and result[result.size - 1].bottom == stop
  }

  claim every i in 1..result.size { result[i - 1].bottom == result[i].top }
  claim every span in result { is_of_core(span, core, mappings, marks) }

  // So `holds_no_excluded_sample` covers these pieces, as it does the splice's.
  claim every span in result { span.core is none or is_honest(span, mappings, marks) }

  usable = Usable.of(mappings, marks.filter(mark => mark.core == core))
  end = min(to, mappings[core].bottom())
  var spans = List<Span>(), top = max(from, mappings[core].top())
  while top < end {
    invariant if spans.is_empty() {
      top == start
    } else {
      spans[0].top == start and spans[spans.size - 1].bottom == top and start < top <= end
    }

    decreases end.units - top.units

    span = match usable.part_from(core, top) {
      some(part) if part.top <= top => Span { top, bottom: min(part.bottom, end), core }
      some(part) => Span { top, bottom: min(part.top, end), core: none }
      none => Span { top, bottom: end, core: none }
    }

    spans.push(span)
    top = span.bottom
  }

  spans
}
