// Lays the preferences over the splice that the ties alone would give.
part of splice

// Lays preferences over a splice, with later ones on top. Neighbors from one core become one span.
fn Splice.overlaid(self, preferences: [Part], usable: Usable, routes: Routes) -> Splice {
  proved require routes.core_count() == usable.core_count()
  proved require every preference in preferences { preference.core < usable.core_count() }
  proved require every span in @spans {
    is_honest_in_parts(span, usable) and favors_tied_cores_in_parts(span, [], usable, routes)
  }

  claim never panics
  claim terminates
  claim every span in result.spans {
    is_honest_in_parts(span, usable) and heeds_preferences_in_parts(span, preferences, usable)
  }

  claim every span in result.spans {
    favors_tied_cores_in_parts(span, preferences, usable, routes)
  }

  var spans = List<Span>(), top: Depth = 0
  for at, beneath in @spans {
    invariant top == span_top(@spans, at) and are_laid(spans, top, preferences, usable, routes)

    while top < beneath.bottom {
      invariant beneath.top <= top <= beneath.bottom
        and are_laid(spans, top, preferences, usable, routes)
      decreases beneath.bottom.units - top.units

      Span { bottom, core, .. } = uppermost(preferences, usable, Span { ..beneath, top })
      if edit spans.last() is some(above) and above.core == core {
        above.bottom = bottom
      } else {
        starts_at_tie = core is some(id) and is_tied_on(routes, spans.last()?.core, id, top)
        spans.push(Span { top, bottom, core, starts_at_tie })
      }

      top = bottom
    }
  }

  Splice { spans }
}

// Returns what supplies the top of a span once the preferences are laid over it, as far down as
// nothing else could.
fn uppermost(preferences: [Part], usable: Usable, beneath: Span) -> Span {
  proved require every preference in preferences { preference.core < usable.core_count() }
  proved require is_honest_in_parts(beneath, usable)
  claim never panics
  claim terminates
  claim result.top == beneath.top and result.bottom <= beneath.bottom
  claim is_honest_in_parts(result, usable)
    and heeds_preferences_in_parts(result, preferences, usable)
  claim result.core == beneath.core or every depth: Depth {
    if result.has(depth) { is_preferred(result, depth, preferences) }
  }

  top = beneath.top
  var bottom = beneath.bottom
  for at, preference in reverse preferences {
    invariant top < bottom <= beneath.bottom
    invariant every later in at..preferences.size {
      every depth: Depth {
        if top <= depth < bottom { not could_supply_in_parts(preferences[later], depth, usable) }
      }
    }

    if preference.bottom <= top or preference.top >= bottom { continue }
    part = usable.part_from(preference.core, top) else continue
    start = max(preference.top, part.top)
    if start <= top {
      bottom = min(bottom, min(preference.bottom, part.bottom))
      return Span { top, bottom, core: preference.core }
    }

    bottom = min(bottom, start)
  }

  Span { top, bottom, core: beneath.core }
}
