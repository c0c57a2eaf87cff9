// The three rules that every span of a new splice keeps. Each is first stated in terms of mappings
// and marks, which is what callers are promised. Its twin, whose name ends in `_in_parts`, says the
// same of the usable parts that the code works with. `Splice.derive` proves each from its twin.
part of splice

// A piece is all usable sediment of its core, and a gap has none from any core.
pub spec fn is_honest(span: Span, mappings: [Mapping], marks: [Mark]) -> Bool {
  every depth: Depth {
    if span.has(depth) {
      if span.core is some(id) {
        is_usable(id, depth, mappings, marks)
      } else {
        every id in 0..mappings.size { not is_usable(id, depth, mappings, marks) }
      }
    }
  }
}

spec fn is_honest_in_parts(span: Span, usable: Usable) -> Bool {
  if span.core is some(id) {
    id < usable.core_count() and every depth: Depth {
      if span.has(depth) { usable.has(id, depth) }
    }
  } else {
    every id in 0..usable.core_count() {
      every depth: Depth {
        if span.has(depth) { not usable.has(id, depth) }
      }
    }
  }
}

// Preferred sediment supplies its depths, unless it's excluded or a later preference does.
pub spec fn heeds_preferences(span: Span, mappings: [Mapping], marks: [Mark]) -> Bool {
  every depth: Depth {
    every mark in marks {
      if span.has(depth) and could_supply(mark, depth, mappings, marks) {
        any winner in marks {
          winner.number >= mark.number
            and could_supply(winner, depth, mappings, marks)
            and span.core == winner.core
        }
      }
    }
  }
}

spec fn heeds_preferences_in_parts(span: Span, preferences: [Part], usable: Usable) -> Bool {
  every depth: Depth {
    every at in 0..preferences.size {
      if span.has(depth) and could_supply_in_parts(preferences[at], depth, usable) {
        any winner in at..preferences.size {
          could_supply_in_parts(preferences[winner], depth, usable)
            and span.core == preferences[winner].core
        }
      }
    }
  }
}

spec fn could_supply(mark: Mark, depth: Depth, mappings: [Mapping], marks: [Mark]) -> Bool {
  mark.kind == :prefer
    and covers(mark, depth, mappings)
    and is_usable(mark.core, depth, mappings, marks)
}

spec fn could_supply_in_parts(preference: Part, depth: Depth, usable: Usable) -> Bool {
  preference.has(depth) and usable.has(preference.core, depth)
}

// Where a tied core has usable sediment, an untied core supplies only what's preferred.
pub spec fn favors_tied_cores(span: Span, mappings: [Mapping], ties: [Tie], marks: [Mark]) -> Bool {
  every depth: Depth {
    every other in 0..mappings.size {
      if span.has(depth) and is_tied(other, ties) and is_usable(other, depth, mappings, marks) {
        span.core is some(id)
          and (is_tied(id, ties) or any mark in marks {
            mark.core == id and could_supply(mark, depth, mappings, marks)
          })
      }
    }
  }
}

spec fn favors_tied_cores_in_parts(
  span: Span,
  preferences: [Part],
  usable: Usable,
  routes: Routes,
) -> Bool {
  every depth: Depth {
    every other in 0..routes.core_count() {
      if span.has(depth) and routes.has_ties(other) and usable.has(other, depth) {
        span.core is some(id)
          and id < routes.core_count()
          and (routes.has_ties(id) or is_preferred(span, depth, preferences))
      }
    }
  }
}

spec fn is_preferred(span: Span, depth: Depth, preferences: [Part]) -> Bool {
  any preference in preferences { span.core == preference.core and preference.has(depth) }
}
