// The usable parts into which exclusions cut the cores.
import ./mapping { Mapping, keeps_order }
import ./marks { Mark }
import ./metres { Depth, end_of_scale }
import ./ties { CoreId }

// A core's sediment from depth `top` up to, but not including, depth `bottom`.
pub data Part { core: CoreId, top: Depth, bottom: Depth } where top < bottom

pub spec fn Part.has(self, depth: Depth) -> Bool { @top <= depth < @bottom }

pub spec fn is_mark_mapped(mark: Mark, mappings: [Mapping]) -> Bool {
  mark.core < mappings.size and mark.to <= mappings[mark.core].length()
}

// Whether a mark's sediment lies at this depth.
pub spec fn covers(mark: Mark, depth: Depth, mappings: [Mapping]) -> Bool {
  is_mark_mapped(mark, mappings)
    and mappings[mark.core].depth_at(mark.from) <= depth < mappings[mark.core].depth_at(mark.to)
}

// Whether a core has sediment at this depth that no mark excludes.
pub spec fn is_usable(core: CoreId, depth: Depth, mappings: [Mapping], marks: [Mark]) -> Bool {
  core < mappings.size
    and mappings[core].top() <= depth < mappings[core].bottom()
    and every mark in marks {
      not (mark.kind == :exclude and mark.core == core and covers(mark, depth, mappings))
    }
}

// The sediment that a mark covers.
pub fn Part.marked(mark: Mark, mappings: [Mapping]) -> Part {
  proved require is_mark_mapped(mark, mappings)
  claim never panics
  claim terminates
  claim result.core == mark.core
  claim every depth: Depth { result.has(depth) == covers(mark, depth, mappings) }

  mapping = mappings[mark.core]
  proof keeps_order(mapping, mark.from, mark.to)
  Part { core: mark.core, top: mapping.depth_at(mark.from), bottom: mapping.depth_at(mark.to) }
}

// Each core's parts, from its top down.
pub type Usable { by_core: List<List<Part>> }
  claim every core, parts in @by_core { are_parts_of(core, parts) }

spec fn are_parts_of(core: Int, parts: [Part]) -> Bool {
  every j in 0..parts.size {
    parts[j].core == core and every i in 0..j { parts[i].bottom <= parts[j].top }
  }
}

spec fn any_has(parts: [Part], depth: Depth) -> Bool {
  any part in parts { part.has(depth) }
}

pub spec fn Usable.has(self, core: CoreId, depth: Depth) -> Bool {
  core < @by_core.size and any_has(@by_core[core], depth)
}

pub fn Usable.of(mappings: [Mapping], marks: [Mark]) -> Usable {
  proved require every mark in marks { is_mark_mapped(mark, mappings) }
  claim never panics
  claim terminates
  claim result.core_count() == mappings.size
  claim every core: CoreId {
    every depth: Depth {
      result.has(core, depth) == is_usable(core, depth, mappings, marks)
    }
  }

  var by_core = List.filled_by(mappings.size, core => whole(core, mappings[core]))
  for done, mark in marks {
    invariant every core, parts in by_core { are_parts_of(core, parts) }

    // The parts are just what the marks so far leave usable.
    invariant every core, parts in by_core {
      every depth: Depth {
        any_has(parts, depth) == is_usable(core, depth, mappings, marks[..done])
      }
    }

    if mark.kind != :exclude { continue }
    by_core[mark.core] = without(by_core[mark.core], Part.marked(mark, mappings))
  }

  Usable { by_core }
}

fn whole(core: CoreId, mapping: Mapping) -> List<Part> {
  claim never panics
  claim are_parts_of(core, result)
  claim every depth: Depth {
    any_has(result, depth) == (mapping.top() <= depth < mapping.bottom())
  }

  [Part { core, top: mapping.top(), bottom: mapping.bottom() }]
}

fn without(parts: [Part], cut: Part) -> List<Part> {
  proved require are_parts_of(cut.core, parts)
  claim never panics
  claim are_parts_of(cut.core, result)
  claim every depth: Depth {
    any_has(result, depth) == (any_has(parts, depth) and not cut.has(depth))
  }

  var kept = List<Part>()
  for done, part in parts {
    invariant every upper in kept { done > 0 and upper.bottom <= parts[done - 1].bottom }

    if part.top < cut.top {
      kept.push(Part { ..part, bottom: min(part.bottom, cut.top) })
    }

    if cut.bottom < part.bottom { kept.push(Part { ..part, top: max(part.top, cut.bottom) }) }
  }

  kept
}

pub fn Usable.core_count(self) -> Size { @by_core.size }

// Returns the part of a core that has this depth, or else its next one down.
pub fn Usable.part_from(self, core: CoreId, depth: Depth) -> Part? {
  require core < @core_count()
  claim if result is some(part) { part.core == core and depth < part.bottom }
  claim every lower: Depth {
    if depth <= lower < (result?.bottom else end_of_scale) {
      @has(core, lower) == (result is some(part) and part.has(lower))
    }
  }

  // The splice asks this for every span, and about half of the cores end above it.
  parts = @by_core[core]
  if (try parts.last()).bottom <= depth { return none }
  try parts.get(parts.partition_point(part => part.bottom <= depth))
}
