fn refusal(file: [u8]) -> Text {
  _ = scan(file, 10) catch e { return "{e.line}: {e.reason}" }
  "accepted"
}

test "a file is refused with the line that's wrong" {
  expect refusal("") == "1: there's no header"
  expect refusal("depth,a\n") == `1: no column is named "offset"`
  expect refusal("offset,a,a\n") == `1: two columns are named "a"`
  expect refusal("offset,splice_core\n") == `1: the column name "splice_core" is kept for queries`
  expect refusal("offset,a\n1,x\n\n2\n") == "4: expected 2 cells, but found 1"
  expect refusal("offset\n2\n1.5\n") == "3: offset 1.5 is out of order"
  expect refusal("offset\n10\n") == "2: offset 10 isn't less than the core's length"
  expect refusal("offset\n{each("-1", "x", "0.0000001")}\n").starts_with("2: an offset is a number")
  expect refusal("offset,a\n1,\"x\n2,y") == "2: a quote isn't closed"
  expect refusal(concat(["offset,a\n1,", [0xff]])).starts_with("2: ")
}

test "a core may have no samples" {
  index = scan("offset,a\n", 10)
  expect index.sample_count == 0
  expect index.byte_range(0, 10, _ => panic("there's no block")) == ByteRange { start: 9, end: 9 }
}

test "a cell can be larger than the CSV reader's usual limit" {
  expect scan("offset,a\n1,{"x".repeat(1_100_000)}\n", 10).sample_count == 1
}

table Note | written: Str           | value: Str {
  plain    | "x"                    | "x"
  empty    | ""                     | ""
  quoted   | "\"a,\"\"b\"\"\n\nc\"" | "a,\"b\"\n\nc"
  marked   | "\u{feff}x"            | "\u{feff}x"
}

table Ending | text: Str {
  lf         | "\n"
  crlf       | "\r\n"
  blank_line | "\n\n"
}

type Small = Int where 0 <= it <= 6
data Row { offset: Small, note: Note, ending: Ending }

test "a range of offsets finds just its rows, wherever the blocks are cut" (
  unsorted: List<Row>,
  a: Small,
  b: Small,
  block_size: Small,
  has_mark: Bool,
  has_last_ending: Bool,
) {
  (from, to) = (min(a, b), max(a, b))
  rows = unsorted.sorted_by(row => row.offset)
  var file = if has_mark { "\u{feff}note,offset\n" } else { "note,offset\n" }
  var expected_text = "", expected = List<Text>()
  for i, row in rows {
    ending = if has_last_ending or i + 1 < rows.size { row.ending.text } else { "" }
    line = "{row.note.written},{row.offset}{ending}"
    file += line
    if from <= row.offset < to {
      expected_text += line
      expected.push("{row.offset} {row.note.value}")
    }
  }

  index = scan(file, 7, block_size * 5)
  range = index.byte_range(Distance(from), Distance(to), block => contents_of(block, file))
  expect file.bytes[range.start..range.end] == expected_text.bytes

  var found = List<Text>()
  index.each_sample(
    range,
    block => contents_of(block, file),
    (offset, cells) => { found.push("{show(offset)} {cells[0]}") },
  )

  expect found == expected and index.sample_count == rows.size
}

fn contents_of(block: Block, file: [u8]) -> List<u8> {
  contents = copy file[block.bytes.start..block.bytes.end]
  expect block.matches(contents)
  contents
}

test "a file with any byte changed is refused, or can be read in full" (at: u8, byte: u8) {
  var file = copy "\u{feff}a,offset\r\n\"x\n\"\"\",0.5\n\n,2".bytes
  file[Int(at) % file.size] = byte
  index = scan(file, 10, 1) catch _ { return }
  var count = 0
  range = index.byte_range(0, 10, block => contents_of(block, file))
  index.each_sample(range, block => contents_of(block, file), (_, _) => count += 1)
  expect count == index.sample_count
}
