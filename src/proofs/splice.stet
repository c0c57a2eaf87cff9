// Why a splice's spans cover the scale once, and keep their rules as preferences are laid on.
part of splice

spec fn span_top(spans: [Span], at: Int) -> Depth { spans.get(at)?.top else end_of_scale }

proof fn count_in_first(splice: Splice, depth: Depth, n: Int) {
  require 1 <= n <= splice.spans.size
  claim splice.spans[..n].count(span => span.top <= depth < span.bottom)
    == if depth < splice.spans[n - 1].bottom { 1 } else { 0 }
  decreases n

  if n > 1 { count_in_first(splice, depth, n - 1) }
}

// Whether these are the right spans from depth 0 down to `bottom`.
spec fn are_laid(
  spans: [Span],
  bottom: Depth,
  preferences: [Part],
  usable: Usable,
  routes: Routes,
) -> Bool {
  (if spans.is_empty() {
    bottom == 0
  } else {
    spans[0].top == 0 and spans[spans.size - 1].bottom == bottom
  })
    and (every i in 1..spans.size { spans[i - 1].bottom == spans[i].top })
    and (every span in spans {
      is_honest_in_parts(span, usable) and heeds_preferences_in_parts(span, preferences, usable)
    })
    and every span in spans {
      favors_tied_cores_in_parts(span, preferences, usable, routes)
    }
}
