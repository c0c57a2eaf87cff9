// A published version, as a command reads it.
import ./catalog { Catalog, Refused, Version }
import ./manifest { Manifest }
import ./marks { Mark }
import ./ties { CoreId }

// The catalog is the one that the version was found in, so another command can't come between.
pub data Publication { catalog: Catalog, version: Version, manifest: Manifest }

// Returns the marks that were active when the version was published.
pub fn Publication.marks(self) -> List<Mark> { @catalog.marks_in(@version) }

// Refuses a core that the version doesn't have.
pub fn Publication.core_named(self, name: Str) -> CoreId {
  core = @catalog.core_named(name)
  if core >= @manifest.cores.size {
    fail Refused { reason: "core {name} was sealed after this version was published" }
  }

  core
}
