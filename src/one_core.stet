// One core by itself, as spans that a query can read in place of the splice's.
import ./mapping { Mapping }
import ./marks { Mark }
import ./metres { Depth }
import ./parts { Usable }
import ./splice { Span }
import ./ties { CoreId }

// Returns as much of a core as lies between two depths. What's excluded of it is a gap.
pub fn spans_of_core(
  core: CoreId,
  mappings: [Mapping],
  marks: [Mark],
  from: Depth,
  to: Depth,
) -> List<Span> {
  require core < mappings.size
  require every mark in marks { mark.core != core or mark.to <= mappings[core].length() }

  usable = Usable.of(mappings, marks.filter(mark => mark.core == core))
  end = min(to, mappings[core].bottom())
  var spans = List<Span>(), top = max(from, mappings[core].top())
  while top < end {
    span = match usable.part_from(core, top) {
      some(part) if part.top <= top => Span { top, bottom: min(part.bottom, end), core }
      some(part) => Span { top, bottom: min(part.top, end), core: none }
      none => Span { top, bottom: end, core: none }
    }

    spans.push(span)
    top = span.bottom
  }

  spans
}
