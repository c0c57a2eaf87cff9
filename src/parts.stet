// The usable parts into which exclusions cut the cores.
import ./mapping { Mapping }
import ./marks { Mark }
import ./metres { Depth }
import ./ties { CoreId }

// A core's sediment from depth `top` up to, but not including, depth `bottom`.
pub data Part { core: CoreId, top: Depth, bottom: Depth } where top < bottom

// The sediment that a mark covers.
pub fn Part.marked(mark: Mark, mappings: [Mapping]) -> Part {
  mapping = mappings[mark.core]
  Part { core: mark.core, top: mapping.depth_at(mark.from), bottom: mapping.depth_at(mark.to) }
}

// Each core's parts, from its top down.
pub type Usable { by_core: List<List<Part>> }

pub fn Usable.of(mappings: [Mapping], marks: [Mark]) -> Usable {
  var by_core = List<List<Part>>()
  for core, mapping in mappings {
    by_core.push([Part { core, top: mapping.top(), bottom: mapping.bottom() }])
  }

  for mark in marks {
    if mark.kind != :exclude { continue }
    by_core[mark.core] = without(by_core[mark.core], Part.marked(mark, mappings))
  }

  Usable { by_core }
}

fn without(parts: [Part], cut: Part) -> List<Part> {
  var kept = List<Part>()
  for part in parts {
    if part.top < cut.top {
      kept.push(Part { ..part, bottom: min(part.bottom, cut.top) })
    }

    if cut.bottom < part.bottom { kept.push(Part { ..part, top: max(part.top, cut.bottom) }) }
  }

  kept
}

pub fn Usable.core_count(self) -> Size { @by_core.size }

// Returns the part of a core that has this depth, or else its next one down.
pub fn Usable.part_from(self, core: CoreId, depth: Depth) -> Part? {
  parts = @by_core[core]
  try parts.get(parts.partition_point(part => part.bottom <= depth))
}
