// Everything that a store has been told, as lists that only grow.
import bytes { Bytes }
import codec
import sha256
import ./metres { Distance }

// A request that the rules don't allow. Nothing was changed.
pub data Refused { reason: Text }

const name_bytes = ascii_set_where(c => c.is_letter() or c.is_digit() or c is '-' | '_' | '.')

pub type Name = Text where is_name(it), "must be letters, digits, and - _ or . after the first"

fn is_name(text: Str) -> Bool {
  text.get(0) is some(first)
    and (first.is_letter() or first.is_digit())
    and text.bytes.all(byte => name_bytes.has(byte))
}

// The SHA-256 of a file's contents, which is also the file's name.
pub data Digest { sum: [u8; 32] }

pub fn Digest.of(contents: [u8]) -> Digest { Digest { sum: sha256.sha256(contents) } }
pub fn Digest.hex(self) -> Text { codec.hex(@sum) }

pub data Core {
  name: Name,
  hole: Name,
  top: Distance,  // the drilled depth
  length: Distance,
  columns: List<Text>,
  sample_count: Size,
  file: Digest,
  index: Digest,
} where length > 0

// A core's position in `Catalog.cores`.
pub type CoreId = Size

pub type Catalog { pub readonly cores: List<Core> = [] }

pub Catalog is Bytes { is_saved = true }

pub fn Catalog.new() -> Catalog { Catalog {} }

// Whether all that `earlier` records is still here, unchanged and in the same place.
pub fn Catalog.extends(self, earlier: Catalog) -> Bool { begins_with(@cores, earlier.cores) }

fn begins_with<T: Equal>(items: [T], start: [T]) -> Bool {
  start.size <= items.size and items[..start.size] == start
}

pub fn Catalog.find_core(self, name: Str) -> CoreId? {
  try @cores.find_where(core => core.name == name)
}

// Sealing the very same core again is allowed, so that an interrupted command can be repeated.
pub fn Catalog.seal(edit self, take core: Core) {
  if @find_core(core.name) is some(sealed) {
    if @cores[sealed] == core { return }
    fail Refused { reason: "core {core.name} is already sealed, and can't be changed" }
  }

  @cores.push(core)
}
