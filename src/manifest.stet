// One published version's mappings and splice. They're saved, so that neither later changes to the
// store nor later ways of aligning and splicing can change its answers.
//
// A query with `--core` also needs the version's marks, which it takes from the catalog. They
// aren't here because `publish` tells that nothing has changed by the digest of these bytes, so a
// new field would give every existing store a needless version.
import bytes { Bytes }
import ./alignment { align, clears_holes, is_highest, meets_ties, proved_site_size }
import ./catalog { Catalog, Core }
import ./mapping { Mapping }
import ./metres { Depth }
import ./splice { Splice, favors_tied_cores, heeds_preferences, is_honest }
import ./ties { Tie }

pub type Manifest {
  pub readonly cores: List<Core>,
  pub readonly ties: List<Tie>,
  pub readonly columns: List<Text>,      // those of all the cores
  pub readonly mappings: List<Mapping>,  // one for each core
  pub readonly splice: Splice,
}

pub Manifest is Bytes { is_saved = true }

pub fn Manifest.derive(catalog: Catalog, columns: [Text]) -> Manifest {
  // Whatever ties were accepted can be published.
  claim never panics
  claim terminates
  claim if catalog.is_sound() and catalog.cores.size + catalog.ties.size <= proved_site_size {
    succeeds
  }

  // The version has every core, and meets just the ties that are in force.
  claim if succeeds {
    result.cores == catalog.cores
      and result.ties == catalog.ties_in_force()
      and meets_ties(result.mappings, result.cores, result.ties)
      and clears_holes(result.mappings, result.cores, result.ties)
      and is_highest(result.mappings, result.cores, result.ties)
  }

  // Its splice follows just the marks that are active.
  claim if succeeds {
    every span in result.splice.spans {
      is_honest(span, result.mappings, catalog.marks_in_force())
        and heeds_preferences(span, result.mappings, catalog.marks_in_force())
    }
  }

  // An untied core never takes a depth from usable tied sediment, unless it's preferred there.
  claim if succeeds {
    every span in result.splice.spans {
      favors_tied_cores(span, result.mappings, catalog.ties_in_force(), catalog.marks_in_force())
    }
  }

  ties = catalog.active_ties()
  mappings = align(catalog.cores, ties)
  splice = Splice.derive(mappings, ties, catalog.active_marks())
  Manifest { cores: catalog.cores, ties, columns, mappings, splice }
}

// Where the deepest core ends, even if it's excluded.
pub fn Manifest.bottom(self) -> Depth {
  // A query that stops here misses no sediment, and goes no deeper than it has to.
  claim every mapping in @mappings { mapping.bottom() <= result }
  claim result == 0 or any mapping in @mappings { mapping.bottom() == result }

  @mappings.map(mapping => mapping.bottom()).max() else 0
}
