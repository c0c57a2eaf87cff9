// A store's files. The catalog is the only one that's ever replaced with other contents. The rest
// are named by their digests, and are saved before the catalog that first mentions them, so saving
// the catalog is the one step that commits a change.
import bytes
import file_trees
import io
import sha256
import ./catalog { Catalog, Core, Digest, Refused }
import ./manifest { Manifest }
import ./publication { Publication }
import ./samples { Block, Index }

pub type Store { folder: Path }

// A file that's missing, or isn't what was saved. `file` is relative to the store.
pub data Damaged { file: Text }

pub table Kind | folder: Str | extension: Str {
  measurements | "cores"     | ".csv"
  index        | "indexes"   | ""
  manifest     | "manifests" | ""
}

const catalog_header = "splice catalog 1\n"
const digest_size = 32

pub fn Store.new(take folder: Path) -> Store { Store { folder } }

// Makes an empty store, and leaves one that's already there as it is.
pub fn Store.create(self) {
  io.make_folders(@folder)
  _lock = io.lock("{@folder}/")
  if io.exists(@catalog_path()) {
    _ = @catalog(is_writer: true)
    return
  }

  // A store that has lost its catalog mustn't start again, and reuse its version numbers.
  if not io.list_names(@folder).all(name => file_trees.is_unfinished(name)) {
    fail Refused { reason: "a new store needs an empty folder" }
  }

  io.save_new(@catalog_path(), encode_catalog(Catalog()))
}

// Needs no lock, since the catalog is replaced in one step, and what it mentions never changes.
pub fn Store.catalog(self, is_writer: Bool = false) -> Catalog {
  saved = io.read(@catalog_path()) catch io.Error { reason: :missing, .. } {
    if @has_lost_catalog() { fail Damaged { file: "catalog" } }
    fail no_store()
  }

  // Its writer may not have synced it yet. Nobody may be shown what a power cut could take back,
  // except a reader whose disk gives it no way to make sure.
  @sync_folder() catch e {
    if is_writer or e.reason is not :read_only | :unsupported { fail e }
  }

  decode_catalog(saved) else fail Damaged { file: "catalog" }
}

// `io.sync` won't do, since its failure also logs that writes may be lost, though none were made.
fn Store.sync_folder(self) {
  folder = io.open(@folder)
  folder.sync() catch e {
    folder.close() catch _ {}  // This only repeats the sync's failure.
    fail e
  }
}

// These folders are made after the catalog, so looking at them first can't mistake a store that's
// just being made. A folder named cores is no sign, since people keep their own.
fn Store.has_lost_catalog(self) -> Bool {
  [Kind.index, Kind.manifest].any(kind => io.exists("{@folder}/{kind.folder}"))
    and not io.exists(@catalog_path())
}

// Every change goes through here. If `change` fails, the catalog stays as it was.
pub fn Store.change<T: Owned, E>(self, change: fn(edit Catalog) -> T fails E) -> T {
  _lock = io.lock("{@folder}/") catch io.Error { reason: :missing, .. } { fail no_store() }
  earlier = @catalog(is_writer: true)
  var later = copy earlier
  answer = change(edit later)
  if not later.extends(earlier) { panic("a change may only add to the catalog") }
  @save_catalog(later)
  answer
}

fn no_store() -> Refused {
  Refused { reason: "there's no store here. Make one with init" }
}

fn Store.catalog_path(self) -> Path { "{@folder}/catalog" }

fn Store.save_catalog(self, catalog: Catalog) { io.save(@catalog_path(), encode_catalog(catalog)) }

fn encode_catalog(catalog: Catalog) -> List<u8> {
  body = bytes.encode(catalog)
  concat([catalog_header, sha256.sha256(body), body])
}

fn decode_catalog(saved: [u8]) -> Catalog? {
  rest = try saved.strip_prefix(catalog_header)
  body = try rest.slice(digest_size, rest.size)
  if not rest.starts_with(sha256.sha256(body)) { return none }
  bytes.try_decode<Catalog>(body)
}

// A catalog reads back as it was saved.
claim every catalog: Catalog { decode_catalog(encode_catalog(catalog)) == catalog }

// So do a version and a core's index.
claim every manifest: Manifest {
  bytes.try_decode<Manifest>(bytes.encode(manifest)) == manifest
}

claim every index: Index { bytes.try_decode<Index>(bytes.encode(index)) == index }

// Returns a file's name relative to the store.
pub fn Kind.file_name(self, digest: Digest) -> Text { "{@folder}/{digest.hex()}{@extension}" }

fn Store.path(self, kind: Kind, digest: Digest) -> Path {
  name = "{digest.hex()}{kind.extension}"
  "{@folder}/{kind.folder}/{name}"
}

// If the file exists, this writes the same bytes again, which mends a damaged one.
pub fn Store.put(self, kind: Kind, contents: [u8]) {
  io.make_folders("{@folder}/{kind.folder}")
  io.save(@path(kind, Digest.of(contents)), contents)
}

fn damaged(kind: Kind, digest: Digest) -> Damaged { Damaged { file: kind.file_name(digest) } }

// Returns the bytes that were put, or fails.
fn Store.get(self, kind: Kind, digest: Digest) -> List<u8> {
  contents = io.read(@path(kind, digest)) catch io.Error { reason: :missing, .. } {
    fail damaged(kind, digest)
  }

  if Digest.of(contents) != digest { fail damaged(kind, digest) }
  contents
}

// Returns the latest version if there's no number.
pub fn Store.published(self, number: Int?) -> Publication {
  catalog = @catalog()
  version = catalog.version(number)
  manifest = bytes.try_decode<Manifest>(@get(:manifest, version.manifest))
    else fail damaged(:manifest, version.manifest)
  Publication { catalog, version, manifest }
}

pub fn Store.index(self, core: Core) -> Index {
  bytes.try_decode<Index>(@get(:index, core.index)) else fail damaged(:index, core.index)
}

pub type Fault = damaged(Damaged) | unreadable(io.Error)

// Tries every file that the catalog mentions, and returns those that don't read as they were saved.
pub fn Store.find_faults(self) -> List<Fault> {
  catalog = @catalog()
  var files = Set<(Kind, Digest)>(), found = List<Fault>()
  for core in catalog.cores {
    files.extend([(:measurements, core.file), (:index, core.index)])
  }

  for version in catalog.versions { files.add((:manifest, version.manifest)) }
  for (kind, digest) in files {
    _ = @get(kind, digest) catch failure {
      found.push(match failure {
        Damaged(e) => :damaged(e)
        io.Error(e) => :unreadable(e)
      })
    }
  }

  found
}

// A core's measurements, open for reading.
pub type CoreFile { pub readonly index: Index, digest: Digest, file: io.File }

pub fn Store.open(self, core: Core) -> CoreFile {
  file = io.open(@path(:measurements, core.file)) catch io.Error { reason: :missing, .. } {
    fail damaged(:measurements, core.file)
  }

  CoreFile { index: @index(core), digest: core.file, file }
}

// Returns the bytes that were sealed, or fails.
pub fn CoreFile.load(self, block: Block) -> List<u8> {
  claim if succeeds { block.matches(result) }

  contents = @file.read_exact(block.bytes.start, block.bytes.end - block.bytes.start)
    else fail damaged(:measurements, @digest)
  if not block.matches(contents) { fail damaged(:measurements, @digest) }
  contents
}
