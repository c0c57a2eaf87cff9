// Tells the two kinds of gap apart. The splice has a gap only where no usable sediment reaches, so
// any core that reaches into one is excluded there.
import ./mapping { Mapping }
import ./metres { Depth }

pub table GapKind | covered_by: Str {
  gap             | "no core"
  excluded        | "only excluded sediment"
}

// The depths from `top` up to, but not including, `bottom`.
pub data Gap { top: Depth, bottom: Depth, kind: GapKind } where top < bottom

// A gap is `excluded` just where some core reaches.
pub spec fn is_named_right(gap: Gap, mappings: [Mapping]) -> Bool {
  every depth: Depth {
    if gap.top <= depth < gap.bottom { (gap.kind == :excluded) == is_reached(depth, mappings) }
  }
}

pub spec fn is_reached(depth: Depth, mappings: [Mapping]) -> Bool {
  any mapping in mappings { mapping.top() <= depth < mapping.bottom() }
}

// Divides a gap in the splice into the fewest gaps that are each of one kind.
pub fn divide_gap(mappings: [Mapping], top: Depth, bottom: Depth) -> List<Gap> {
  require top < bottom
  claim result.size > 0 and result[0].top == top and result[result.size - 1].bottom == bottom
  claim every i in 1..result.size {
    result[i - 1].bottom == result[i].top and result[i - 1].kind != result[i].kind
  }

  claim every gap in result { is_named_right(gap, mappings) }

  var gaps = List<Gap>(), reached = top
  while reached < bottom {
    invariant if gaps.is_empty() {
      reached == top
    } else {
      gaps[0].top == top and gaps[gaps.size - 1].bottom == reached and reached <= bottom
    }

    next = next_gap(mappings, reached, bottom)
    if edit gaps.last() is some(above) and above.kind == next.kind {
      above.bottom = next.bottom
    } else {
      gaps.push(next)
    }

    reached = next.bottom
  }

  gaps
}

fn next_gap(mappings: [Mapping], top: Depth, limit: Depth) -> Gap {
  require top < limit
  claim result.top == top and result.bottom <= limit and is_named_right(result, mappings)

  var bottom = limit
  for mapping in mappings {
    if mapping.top() > top {
      bottom = min(bottom, mapping.top())
    } else if mapping.bottom() > top {
      return Gap { top, bottom: min(mapping.bottom(), limit), kind: :excluded }
    }
  }

  Gap { top, bottom, kind: :gap }
}
