// Depth queries, which translate a range of spliced depths back into ranges of the sealed files.
import io
import ./catalog { Name }
import ./gaps { Gap, divide_gap }
import ./listings { row }
import ./manifest { Manifest }
import ./metres { Depth, Distance, show }
import ./one_core { spans_of_core }
import ./samples { ByteRange, added_columns }
import ./publication { Publication }
import ./splice { Span }
import ./store { CoreFile, Kind, Store }
import ./ties { CoreId }

// Returns the spans to read in a range of a version: the splice's, or else one core's. With no
// `to`, the range runs to the bottom of the deepest core.
pub fn spans_in(published: Publication, core: Name?, from: Depth, to: Depth?) -> List<Span> {
  manifest = published.manifest
  end = to else manifest.bottom()
  if core is some(name) {
    spans_of_core(published.core_named(name), manifest.mappings, published.marks(), from, end)
  } else {
    manifest.splice.within(from, end)
  }
}

// Where the samples of one span are.
type Piece { from_offset: Distance, to_offset: Distance, file: CoreFile, bytes: ByteRange }

fn find_piece(store: Store, manifest: Manifest, core: CoreId, span: Span) -> Piece {
  mapping = manifest.mappings[core]
  (from_offset, to_offset) = (mapping.offset_at(span.top), mapping.offset_at(span.bottom))
  file = store.open(manifest.cores[core])
  bytes = file.index.byte_range(from_offset, to_offset, block => file.load(block))
  Piece { from_offset, to_offset, file, bytes }
}

const locate_columns: List<Text> = [
  "kind", "top", "bottom", "core", "from_offset", "to_offset", "file", "start_byte", "end_byte",
]

// Writes a row for each piece and each gap.
pub fn locate(store: Store, manifest: Manifest, spans: [Span], add: fn([u8]) fails io.Error) {
  add(row(locate_columns))
  for span in spans {
    id = span.core else {
      for gap in divide_gap(manifest.mappings, span.top, span.bottom) {
        add(row([gap.kind.name, show(gap.top), show(gap.bottom), "", "", "", "", "", ""]))
      }

      continue
    }

    core = manifest.cores[id]
    piece = find_piece(store, manifest, id, span)

    // Another program will read these bytes, and has no checksum for them.
    for block in piece.file.index.blocks_of(piece.bytes) { _ = piece.file.load(block) }

    add(row([
      if span.starts_at_tie { "tie" } else { "piece" },
      show(span.top),
      show(span.bottom),
      core.name,
      show(piece.from_offset),
      show(piece.to_offset),
      Kind.measurements.file_name(core.file),
      "{piece.bytes.start}",
      "{piece.bytes.end}",
    ]))
  }
}

// Writes a row for each sample, in order of depth, and tells `on_gap` about each gap.
pub fn read_samples(
  store: Store,
  manifest: Manifest,
  spans: [Span],
  add: fn([u8]) fails io.Error,
  on_gap: fn(Gap) fails io.Error,
) {
  header = added_columns + manifest.columns
  place_of = Map.of_pairs(List.filled_by(header.size, at => (header[at], at)))
  add(row(header))
  for span in spans {
    id = span.core else {
      for gap in divide_gap(manifest.mappings, span.top, span.bottom) { on_gap(gap) }
      continue
    }

    Piece { file, bytes, .. } = find_piece(store, manifest, id, span)
    places = file.index.columns.map(name => place_of[name])
    var cells = List.filled(header.size, Text(""))
    cells[1] = manifest.cores[id].name
    file.index.each_sample(
      bytes,
      block => file.load(block),
      (offset, measured) => {
        cells[0] = show(manifest.mappings[id].depth_at(offset))
        for at, cell in measured { cells[places[at]] = cell }
        add(row(cells))
      },
    )
  }
}
