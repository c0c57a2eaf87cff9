// One published version. It holds all that a query needs, so that neither later changes to the
// store nor later ways of aligning and splicing can change its answers.
import bytes { Bytes }
import ./alignment { align }
import ./catalog { Core }
import ./mapping { Mapping }
import ./splice { Splice }
import ./ties { Tie }

pub type Manifest {
  pub readonly cores: List<Core>,
  pub readonly ties: List<Tie>,
  pub readonly columns: List<Text>,      // those of all the cores
  pub readonly mappings: List<Mapping>,  // one for each core
  pub readonly splice: Splice,
}

pub Manifest is Bytes { is_saved = true }

pub fn Manifest.derive(cores: [Core], ties: [Tie], columns: [Text]) -> Manifest {
  mappings = align(cores, ties)
  Manifest { cores, ties, columns, splice: Splice.derive(mappings, ties), mappings }
}
