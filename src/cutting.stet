// Cuts a splice to the range of depths that a query asks for.
part of splice

// Returns the spans between two depths, cut to fit.
pub fn Splice.within(self, from: Depth, to: Depth) -> List<Span> {
  // The answer accounts for the whole range and no more, with nothing twice.
  claim result.is_empty() == (from >= to)
  claim if from < to {
    result[0].top == from and result[result.size - 1].bottom == to
  }

  claim every i in 1..result.size { result[i - 1].bottom == result[i].top }

  // It agrees with the splice on where each depth comes from.
  claim every cut in result {
    any span in @spans { is_cut_from(cut, span) }
  }

  var cuts = List<Span>(), reached = from
  for at, span in @spans {
    invariant reached >= span_top(@spans, at) or reached >= to
    invariant if cuts.is_empty() {
      reached == from
    } else {
      cuts[0].top == from and cuts[cuts.size - 1].bottom == reached and from < reached <= to
    }

    bottom = min(span.bottom, to)
    if reached < bottom {
      starts_at_tie = span.starts_at_tie and reached == span.top
      cuts.push(Span { top: reached, bottom, core: span.core, starts_at_tie })
      reached = bottom
    }
  }

  cuts
}

spec fn is_cut_from(cut: Span, span: Span) -> Bool {
  cut.core == span.core and span.top <= cut.top and cut.bottom <= span.bottom
}

// Whatever range a query cuts from a piece, its offsets hold no sample that's excluded.
pub proof fn holds_no_excluded_sample(
  span: Span,
  cut: Span,
  sample: Distance,
  mappings: [Mapping],
  marks: [Mark],
) {
  require is_honest(span, mappings, marks) and is_cut_from(cut, span)
  require every mark in marks { is_mark_mapped(mark, mappings) }
  claim if cut.core is some(id) { id < mappings.size and cut.bottom <= mappings[id].bottom() }
  claim if cut.core is some(id)
      and mappings[id].offset_at(cut.top) <= sample < mappings[id].offset_at(cut.bottom) {
    every mark in marks {
      not (mark.kind == :exclude and mark.core == id and mark.from <= sample < mark.to)
    }
  }

  if cut.core is some(id) {
    mapping = mappings[id]
    if mapping.offset_at(cut.top) <= sample < mapping.offset_at(cut.bottom) {
      cuts_exactly(mapping, cut.top, sample)
      cuts_exactly(mapping, cut.bottom, sample)
      prove every mark in marks {
        if mark.core == id and mark.from <= sample < mark.to {
          covers(mark, mapping.depth_at(sample), mappings)
        }
      } by {
        if mark.from < sample { keeps_order(mapping, mark.from, sample) }
        keeps_order(mapping, sample, mark.to)
      }
    }
  }
}
