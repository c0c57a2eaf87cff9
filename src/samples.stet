// A core's measurements: a CSV file that's kept as it was given, and a sparse index into it.
import bytes { Bytes }
import csv
import system
import xxh
import ./metres { Distance, parse_distance, show }

pub const offset_column = "offset"

// The columns that a query puts in front of a sample's own.
pub const added_columns: List<Text> = ["splice_depth", "splice_core"]

const default_block_size = 16 * 1024
const byte_order_mark = "\u{feff}"

// The bytes from `start` up to, but not including, `end`.
pub data ByteRange { start: Size, end: Size } where start <= end

// A run of whole rows, which is read and checked as one.
pub data Block { bytes: ByteRange, first_offset: Distance, checksum: u64 }

pub data Index {
  columns: List<Text>,
  sample_count: Size,
  rows_start: Size,  // where the first sample is, or would be
  blocks: List<Block>,
}

pub Index is Bytes { is_saved = true }

pub data InvalidFile { line: Int, reason: Text }

// Checks a core's file, and indexes it.
pub fn scan(file: [u8], length: Distance, block_size: Size = default_block_size) -> Index {
  var columns = List<Text>(), column = 0, sample_count = 0, previous: Distance = 0
  var starts = List<(Size, Distance)>()
  first = if file.starts_with(byte_order_mark) { byte_order_mark.size } else { 0 }
  each_row(file[first..], (cells, at, line) => {
    if columns.is_empty() {
      column = check_header(cells, line)
      columns = cells
      return
    }

    if cells.size != columns.size {
      fail InvalidFile { line, reason: "expected {columns.size} cells, but found {cells.size}" }
    }

    previous = check_offset(cells[column], previous, length, line)
    sample_count += 1
    if starts.last() is some((start, _)) and first + at - start < block_size { return }
    starts.push((first + at, previous))
  })

  if columns.is_empty() { fail InvalidFile { line: 1, reason: "there's no header" } }

  var blocks = List<Block>()
  for i, (start, first_offset) in starts {
    end = if i + 1 < starts.size { starts[i + 1].0 } else { file.size }
    checksum = xxh.xxh64(file[start..end])
    blocks.push(Block { bytes: ByteRange { start, end }, first_offset, checksum })
  }

  Index { columns, sample_count, rows_start: starts.first()?.0 else file.size, blocks }
}

// Returns the position of the offset column.
fn check_header(names: [Text], line: Int) -> Size {
  var seen = Set<Text>()
  for name in names {
    if seen.has(name) {
      fail InvalidFile { line, reason: "two columns are named \"{name}\"" }
    }

    if added_columns.has(name) {
      fail InvalidFile { line, reason: "the column name \"{name}\" is kept for queries" }
    }

    seen.add(name)
  }

  names.find(offset_column) else fail InvalidFile { line, reason: "no column is named \"offset\"" }
}

fn check_offset(cell: Str, previous: Distance, length: Distance, line: Int) -> Distance {
  offset = parse_distance(cell.trim()) else fail InvalidFile {
    line,
    reason: "an offset is a number of metres from 0 to 100000, with at most 6 decimal places",
  }

  if offset < previous {
    fail InvalidFile { line, reason: "offset {show(offset)} is out of order" }
  }

  if offset >= length {
    fail InvalidFile { line, reason: "offset {show(offset)} isn't less than the core's length" }
  }

  offset
}

// Passes on each row's cells, the position of its first byte and its line number.
fn each_row<E>(text: [u8], visit: fn([Text], Size, Int) fails E | InvalidFile) {
  var reader = csv.line_reader(',')
  reader.max_row_bytes = system.no_limit

  // The reader drops a byte-order mark from its first line, which here may be any row of a file.
  _ = reader.add_line("\n")

  var at = 0, row_start = 0
  while at < text.size or reader.is_mid_row() {
    if not reader.is_mid_row() { row_start = at }
    end = min(at + text[at..].find_or_end('\n') + 1, text.size)
    match if at < end { reader.add_line(text[at..end]) } else { reader.end() } {
      :row => visit(reader.row, row_start, reader.line - 1)
      :need_input => {}
      :invalid(kind) => fail InvalidFile {
        line: reader.error_line() - 1,
        reason: "{kind.message()}",
      }
    }

    at = end
  }
}

pub fn Block.matches(self, contents: [u8]) -> Bool { xxh.xxh64(contents) == @checksum }

// Returns the bytes of the samples from offset `from` up to, but not including, offset `to`.
// `load` has to return contents that match the block.
pub fn Index.byte_range<E>(
  self,
  from: Distance,
  to: Distance,
  load: fn(Block) -> List<u8> fails E,
) -> ByteRange {
  require from <= to

  ByteRange { start: @position(from, load), end: @position(to, load) }
}

// Returns where the first sample at this offset or below it starts.
fn Index.position<E>(self, offset: Distance, load: fn(Block) -> List<u8> fails E) -> Size {
  // Samples with equal offsets can span blocks, so look in the last block that starts above it.
  above = @blocks.partition_point(block => block.first_offset < offset)
  if above == 0 { return @rows_start }

  block = @blocks[above - 1]
  var position = block.bytes.end
  @each_sealed_row(load(block), (sample, _, at) => {
    if sample >= offset { position = min(position, block.bytes.start + at) }
  })

  position
}

// Returns the blocks that hold a range's bytes.
pub fn Index.blocks_of(self, range: ByteRange) -> [Block] {
  rest = @blocks[@blocks.partition_point(block => block.bytes.end <= range.start)..]
  rest[..rest.partition_point(block => block.bytes.start < range.end)]
}

// Passes on the offset and the cells of each sample in a range that `byte_range` returned.
pub fn Index.each_sample<E>(
  self,
  range: ByteRange,
  load: fn(Block) -> List<u8> fails E,
  visit: fn(Distance, [Text]) fails E,
) {
  for block in @blocks_of(range) {
    ByteRange { start, end } = block.bytes
    contents = load(block)
    wanted = contents[max(range.start, start) - start..min(range.end, end) - start]
    @each_sealed_row(wanted, (offset, cells, _) => visit(offset, cells))
  }
}

fn Index.each_sealed_row<E>(self, rows: [u8], visit: fn(Distance, [Text], Size) fails E) {
  column = @columns.find(offset_column) else panic("the header was checked when it was sealed")
  each_row(rows, (cells, at, _) => {
    offset = parse_distance(cells[column].trim()) else panic("it was checked when it was sealed")
    visit(offset, cells, at)
  }) catch InvalidFile(_) {
    panic("these rows were checked when they were sealed")
  }
}
