// The commands that add to a store. Each returns the line to tell the user.
import bytes
import ./catalog { Core, Digest, Name, NamedPoint }
import ./manifest { Manifest }
import ./marks { MarkKind }
import ./metres { Distance, show }
import ./samples
import ./store { Store }

pub fn seal(
  store: Store,
  name: Name,
  hole: Name,
  top: Distance,
  length: Distance,
  file: [u8],
) -> Text {
  require length > 0

  index = samples.scan(file, length)
  saved_index = bytes.encode(index)
  core = Core {
    name,
    hole,
    top,
    length,
    sample_count: index.sample_count,
    file: Digest.of(file),
    index: Digest.of(saved_index),
  }

  store.change((edit catalog) => {
    catalog.seal(core)
    store.put(:measurements, file)
    store.put(:index, saved_index)
  })

  "sealed {name} with {index.sample_count.with_noun("sample", "samples")}"
}

pub fn tie(store: Store, a: NamedPoint, b: NamedPoint) -> Text {
  number = store.change((edit catalog) => catalog.tie(a, b))
  "tie {number}: {a} = {b}"
}

pub fn retract(store: Store, number: Int) -> Text {
  store.change((edit catalog) => catalog.retract(number))
  "retracted tie {number}"
}

pub fn mark(
  store: Store,
  kind: MarkKind,
  core: Name,
  from: Distance,
  to: Distance?,
  reason: Str,
) -> Text {
  made = store.change((edit catalog) => catalog.mark(kind, core, from, to, reason))
  "mark {made.number}: {kind.name} {core} from {show(made.from)} to {show(made.to)}"
}

pub fn unmark(store: Store, number: Int) -> Text {
  store.change((edit catalog) => catalog.unmark(number))
  "withdrew mark {number}"
}

pub fn publish(store: Store) -> Text {
  number = store.change((edit catalog) => {
    columns = all_columns(store, catalog.cores)
    saved = bytes.encode(Manifest.derive(catalog, columns))
    store.put(:manifest, saved)
    catalog.publish(Digest.of(saved))
  })

  "published version {number}"
}

// Cores may have different columns. A version has them all, in the order that they first appear.
fn all_columns(store: Store, cores: [Core]) -> List<Text> {
  var names = Set<Text>()
  names.add(samples.offset_column)
  for core in cores { names.extend(store.index(core).columns) }
  names.keys()
}
