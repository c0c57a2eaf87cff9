// README.md's "Where groups lie", as rules about the mappings that `align` returns. Cores are known
// by their ids, and depths are in micrometres.
part of alignment

// In each hole, a group begins below the nearest core already placed above it, by at least the
// drilled distance between them.
pub spec fn clears_holes(mappings: [Mapping], cores: [Core], ties: [Tie]) -> Bool {
  mappings.size == cores.size and every id, mapping in mappings {
    if begins_group_in_hole(cores, ties, id)
        and highest_top(mappings, cores, ties, id) is some(limit) {
      mapping.top().units >= limit
    }
  }
}

// Each group starts where its first core would, and moves down no further than some hole asks.
pub spec fn is_highest(mappings: [Mapping], cores: [Core], ties: [Tie]) -> Bool {
  mappings.size == cores.size and every first in 0..cores.size {
    if begins_group(cores, ties, first) { group_is_highest(mappings, cores, ties, first) }
  }
}

spec fn group_is_highest(mappings: [Mapping], cores: [Core], ties: [Tie], first: Int) -> Bool {
  require mappings.size == cores.size, 0 <= first < cores.size

  start = highest_top(mappings, cores, ties, first) else cores[first].top.units
  (every id, mapping in mappings {
    if share_a_group(cores, ties, first, id) { mapping.top().units >= start }
  })
    and any id, mapping in mappings {
      share_a_group(cores, ties, first, id)
        and (mapping.top().units == start
          or (begins_group_in_hole(cores, ties, id)
            and highest_top(mappings, cores, ties, id) == mapping.top().units))
    }
}

// How high a core may begin, or none if no core above it in its hole is placed before it.
spec fn highest_top(mappings: [Mapping], cores: [Core], ties: [Tie], id: Int) -> Int? {
  opaque

  require mappings.size == cores.size, 0 <= id < cores.size

  upper = range_list(0, cores.size).find_where(other => is_nearest_above(cores, ties, other, id))
    else return none
  mappings[upper].bottom().units + drilled_distance(cores[upper], cores[id])
}

spec fn drilled_distance(upper: Core, lower: Core) -> Int {
  max(lower.top.units - upper.top.units - upper.length.units, 0)
}

spec fn is_nearest_above(cores: [Core], ties: [Tie], upper: Int, lower: Int) -> Bool {
  opaque

  is_placed_above(cores, ties, upper, lower) and every other in 0..cores.size {
    not (is_placed_above(cores, ties, other, lower) and is_drilled_before(cores, upper, other))
  }
}

spec fn is_placed_above(cores: [Core], ties: [Tie], upper: Int, lower: Int) -> Bool {
  is_above_in_hole(cores, upper, lower) and is_placed_before(cores, ties, upper, lower)
}

// Groups are placed in order of their shallowest-drilled cores.
spec fn is_placed_before(cores: [Core], ties: [Tie], a: Int, b: Int) -> Bool {
  any first in 0..cores.size {
    share_a_group(cores, ties, first, a) and every other in 0..cores.size {
      if share_a_group(cores, ties, other, b) { is_drilled_before(cores, first, other) }
    }
  }
}

spec fn begins_group(cores: [Core], ties: [Tie], id: Int) -> Bool {
  every other in 0..cores.size {
    not (is_drilled_before(cores, other, id) and share_a_group(cores, ties, other, id))
  }
}

spec fn begins_group_in_hole(cores: [Core], ties: [Tie], id: Int) -> Bool {
  every other in 0..cores.size {
    not (is_above_in_hole(cores, other, id) and share_a_group(cores, ties, other, id))
  }
}

spec fn is_above_in_hole(cores: [Core], upper: Int, lower: Int) -> Bool {
  is_drilled_before(cores, upper, lower) and cores[upper].hole == cores[lower].hole
}

// Of two level cores, the one that was sealed first comes first.
spec fn is_drilled_before(cores: [Core], a: Int, b: Int) -> Bool {
  0 <= a < cores.size
    and 0 <= b < cores.size
    and (cores[a].top < cores[b].top or (cores[a].top == cores[b].top and a < b))
}

// Two cores are in one group if they can't be labeled differently without splitting a tie.
spec fn share_a_group(cores: [Core], ties: [Tie], a: Int, b: Int) -> Bool {
  opaque

  0 <= a < cores.size and 0 <= b < cores.size and every labels: Labels {
    if labels.of.size == cores.size and splits_no_tie(labels.of, ties) {
      labels.of[a] == labels.of[b]
    }
  }
}

spec fn splits_no_tie(labels: [Int], ties: [Tie]) -> Bool {
  every tie in ties { labels.get(tie.a.core) == labels.get(tie.b.core) }
}
