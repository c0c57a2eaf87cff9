// Tells the two kinds of gap apart. The splice has a gap only where no usable sediment reaches, so
// any core that reaches into one is excluded there.
import ./mapping { Mapping }
import ./metres { Depth }

pub table GapKind | covered_by: Str {
  gap             | "no core"
  excluded        | "only excluded sediment"
}

// The depths from `top` up to, but not including, `bottom`.
pub data Gap { top: Depth, bottom: Depth, kind: GapKind } where top < bottom

// Divides a gap in the splice into the fewest stretches that are each of one kind.
pub fn divide_gap(mappings: [Mapping], top: Depth, bottom: Depth) -> List<Gap> {
  require top < bottom

  var gaps = List<Gap>(), reached = top
  while reached < bottom {
    next = next_gap(mappings, reached, bottom)
    if edit gaps.last() is some(above) and above.kind == next.kind {
      above.bottom = next.bottom
    } else {
      gaps.push(next)
    }

    reached = next.bottom
  }

  gaps
}

fn next_gap(mappings: [Mapping], top: Depth, limit: Depth) -> Gap {
  require top < limit

  var bottom = limit
  for mapping in mappings {
    if mapping.top() > top {
      bottom = min(bottom, mapping.top())
    } else if mapping.bottom() > top {
      return Gap { top, bottom: min(mapping.bottom(), limit), kind: :excluded }
    }
  }

  Gap { top, bottom, kind: :gap }
}
