// These tests run the real main on a simulated machine, with a store in the folder s.
import csv
import server/scenarios {
  CommandResult, check_all_or_nothing, check_concurrent, read_file, run_command, write_file,
}
import shlex
import system { FsError }
import ./catalog { Digest }
import ./end_to_end/shared_site {
  file_of_core, with_four_cores, with_marked_cores, with_six_cores, with_untied_core,
}
import ./metres { Distance, Metres, show }
import ./store { Kind }

pub const a1 = "offset,density\n0,1.1\n2,1.2\n4,1.3\n6,1.4\n8,1.5\n"
pub const b1 = "color,offset\r\nred,1\r\n\"gray, dark\",3\r\nblue,5.50\r\ntan,8\r\n"
pub const a2 = "offset,density\n0.5,2.1\n3,2.2\n8,2.3\n"

pub const seal_a1 = "seal A1 a1.csv --hole A --top 0 --length 9"
pub const seal_b1 = "seal B1 b1.csv --hole B --top 4 --length 9"
pub const seal_a2 = "seal A2 a2.csv --hole A --top 10 --length 9"

// Three cores that two ties join, in one version.
pub const spliced: List<Str> = [
  seal_a1,
  seal_b1,
  seal_a2,
  "tie A1@7 B1@2",
  "tie B1@8 A2@1",
  "publish",
]

// Runs the scene on a machine that has those cores' files, and no store.
pub fn with_machine(scene: fn()) {
  files: List<(Str, [u8])> = [("a1.csv", a1), ("b1.csv", b1), ("a2.csv", a2)]
  scenarios.run(main, autostart: false, files: files, scene)
}

// Makes a store, and runs these commands on it before the scene.
pub fn with_store(setup: [Str], scene: fn()) {
  with_machine(() => {
    _ = output("init")
    run_all(setup)
    scene()
  })
}

// Runs a command that has to succeed.
pub fn output(command: Str) -> Text {
  result = run_command("s {command}")
  expect result.stderr == "" and result.exit_code == 0
  result.stdout
}

pub fn run_all(commands: [Str]) {
  for command in commands { _ = output(command) }
}

// Seals a core with these rows of offsets and densities. Its hole is its name's first letter.
pub fn seal_core(name: Str, top: Distance, length: Distance, rows: Str = "0.5,1\n") {
  write_file("in.csv", "offset,density\n{rows}")
  _ = output("seal {name} in.csv --hole {name[..1]} --top {show(top)} --length {show(length)}")
}

pub fn expect_refusal(command: Str, reason: Str) {
  before = scenarios.read_file_bytes("s/catalog")
  expect run_command("s {command}") == CommandResult { exit_code: 1, stderr: "splice: {reason}\n" }
  expect scenarios.read_file_bytes("s/catalog") == before
}

pub fn file_of(contents: Str) -> Text { Kind.measurements.file_name(Digest.of(contents)) }

pub fn stored_files() -> List<Text> {
  scenarios.main_host().edit_disk(disk => disk.files.keys().filter(name => name.starts_with("s/")))
}

pub fn stored_contents() -> List<(Text, List<u8>?)> {
  stored_files().map(file => (file, scenarios.read_file_bytes(file)))
}

pub fn expect_bad_command_line(command: Str, message: Str) {
  before = stored_contents()
  expect run_command("s {command}")
    == CommandResult { exit_code: 2, stderr: "splice: {message} (see --help)\n" }
  expect stored_contents() == before
}

pub fn rows_of(command: Str) -> List<List<Text>> {
  output(command).lines()[1..].map(line => line.split(',').map(cell => Text(cell)))
}

pub fn located(rows: [Str]) -> Text {
  "kind,top,bottom,core,from_offset,to_offset,file,start_byte,end_byte\n"
    + rows.map(row => "{row}\n").join("")
}

pub fn marks_listed(rows: [Str]) -> Text {
  "mark,kind,core,from_offset,to_offset,reason,status\n" + rows.map(row => "{row}\n").join("")
}

// The first line that `read` prints if the cores have only densities, and for the `spliced` store.
pub const densities = "splice_depth,splice_core,offset,density\n"
pub const spliced_header = "splice_depth,splice_core,offset,density,color\n"

// The samples that a query gives, which for `locate` are the bytes that its rows point to.
pub fn samples_given(query: Str, stdout: Str) -> List<u8> {
  if query.starts_with("read") { return copy stdout.bytes }
  stdout.lines()[1..].flat_map(line => {
    if line.starts_with("excluded,") { return [] }
    [_, _, _, _, _, _, file, start, end] = line.split(',').list() else panic("a row has nine cells")
    contents = scenarios.read_file_bytes("s/{file}") else return []
    copy contents[(start.to_int() else panic("a byte"))..(end.to_int() else panic("a byte"))]
  })
}

// Each command that only reads a store, with options that take different ways through it.
pub const reading_commands: List<Str> = [
  "read", "read --to 30", "read --core B1", "read --version 9", "locate", "locate --core B1",
  "mappings", "cores", "ties", "marks", "marks --version 1", "versions", "verify",
]

// Each command that may change a store.
pub const changing_commands: List<Str> = [
  "init",
  "seal C1 a1.csv --hole C --top 0 --length 9",
  "tie A1@8 B1@3",
  "retract 1",
  "exclude A1",
  "prefer B1",
  "unmark 1",
  "publish",
]

test "a range of depths translates into ranges of the files, and gaps" with scenarios {
  with_store(spliced, () => {
    expect output("locate") == located([
      "piece,0,7,A1,0,7,{file_of(a1)},15,39",
      "tie,7,13,B1,2,8,{file_of(b1)},21,48",
      "tie,13,21,A2,1,9,{file_of(a2)},23,35",
    ])
    expect b1[21..48] == "\"gray, dark\",3\r\nblue,5.50\r\n"

    expect output("locate --from 15 --to 30")
      == located(["piece,15,21,A2,3,9,{file_of(a2)},23,35", "gap,21,30,,,,,,"])
    expect output("locate --from 1 --to 2") == located(["piece,1,2,A1,1,2,{file_of(a1)},21,21"])
    expect output("locate --from 5 --to 5") == located([])
    expect output("locate --from 50") == located([])
    expect run_command("s locate --from 6 --to 5").exit_code == 2
  })
}

test "samples come out in order of depth, with their cells as they were written" with scenarios {
  with_store(spliced, () => {
    expect output("read")
      == spliced_header
        + "0,A1,0,1.1,\n2,A1,2,1.2,\n4,A1,4,1.3,\n6,A1,6,1.4,\n"
        + "8,B1,3,,\"gray, dark\"\n10.5,B1,5.50,,blue\n"
        + "15,A2,3,2.2,\n20,A2,8,2.3,\n"
    expect output("read --from 4 --to 8") == spliced_header + "4,A1,4,1.3,\n6,A1,6,1.4,\n"
    expect run_command("s read --from 20 --to 25") == CommandResult {
      stdout: spliced_header + "20,A2,8,2.3,\n",
      stderr: "gap: no core covers 21 to 25 m\n",
    }
  })
}

test "marks are numbered together, and cover a whole core by default" with scenarios {
  with_store([seal_a1, seal_b1], () => {
    expect output("marks") == marks_listed([])
    expect output("exclude A1 --from 7.50 --reason 'a \"void\", gas'")
      == "mark 1: exclude A1 from 7.5 to 9\n"
    expect output("prefer B1") == "mark 2: prefer B1 from 0 to 9\n"
    expect output("exclude A1 --to 8") == "mark 3: exclude A1 from 0 to 8\n"
    expect output("unmark 2") == "withdrew mark 2\n"
    expect output("marks") == marks_listed([
      `1,exclude,A1,7.5,9,"a ""void"", gas",active`,
      "2,prefer,B1,0,9,,withdrawn",
      "3,exclude,A1,0,8,,active",
    ])
  })
}

test "repeating an active mark or a withdrawal changes nothing" with scenarios {
  with_store([seal_a1, "exclude A1", "prefer A1", "exclude A1 --reason gas", "unmark 2"], () => {
    before = scenarios.read_file_bytes("s/catalog")
    expect output("exclude A1 --from 0 --to 9.0 --reason ''") == "mark 1: exclude A1 from 0 to 9\n"
    expect output("exclude A1 --reason gas") == "mark 3: exclude A1 from 0 to 9\n"
    expect output("unmark 2") == "withdrew mark 2\n"
    expect scenarios.read_file_bytes("s/catalog") == before
    expect output("prefer A1") == "mark 4: prefer A1 from 0 to 9\n"
  })
}

// Returns the word that gives the program these bytes as an argument.
fn argument(bytes: [u8]) -> Text { shlex.quote(system.decode_file_name(bytes)) }

test "a reason that isn't UTF-8 is a bad command line" with scenarios {
  with_store([seal_a1], () => {
    reason = argument([0x61, 0xff, 0x62])
    expect_bad_command_line("exclude A1 --reason {reason}", "--reason must be UTF-8")
  })
}

// A piece of an argument. A `stand_in` is one of the characters that Stet escapes a stray byte as.
type Typed = character(Char) | byte(u8) | stand_in(u8) | awkward(u8)

const awkward_text: List<Str> = ["\"", ",", "\r", "\n", " ", "=", "-", "\u{feff}", "\u{fffd}"]

fn Typed.bytes(self) -> List<u8> {
  match self {
    :character(character) => "{character}".into_bytes()
    :byte(byte) => [byte]
    :stand_in(byte) => system.decode_file_name([byte | 0x80]).into_bytes()
    :awkward(which) => copy awkward_text[Int(which) % awkward_text.size].bytes
  }
}

test "a reason comes back byte for byte, or is refused if it isn't UTF-8" (typed: List<Typed>)
    with scenarios {
  with_store([seal_a1], () => {
    // No system can pass a zero byte in an argument.
    given = typed.flat_map(piece => piece.bytes()).filter(byte => byte != 0)
    command = "{each("exclude", "prefer")} A1 --reason={argument(given)}"
    text = given.utf8() else return expect_bad_command_line(command, "--reason must be UTF-8")

    _ = output(command)
    expect csv.rows(output("marks"), ',')[1..].map(row => row[5]) == [text]
  })
}

test "a mark needs some sediment of a sealed core" with scenarios {
  with_store([seal_a1, "exclude A1"], () => {
    for kind in ["exclude", "prefer"] {
      expect_refusal("{kind} C1", "there's no core C1")
      expect_refusal("{kind} A1 --from 3 --to 3", "there's no sediment from 3 down to 3")
      expect_refusal("{kind} A1 --from 4 --to 3", "there's no sediment from 4 down to 3")
      expect_refusal("{kind} A1 --from 9", "there's no sediment from 9 down to 9")
      expect_refusal("{kind} A1 --from 10", "A1@10 is outside its core, which is 9 m long")
      expect_refusal("{kind} A1 --to 9.1", "A1@9.1 is outside its core, which is 9 m long")
      expect run_command("s {kind} A1 --from -1").exit_code == 2
    }

    expect_refusal("unmark 0", "there's no mark 0")
    expect_refusal("unmark 2", "there's no mark 2")
  })
}

test "a version keeps its marks, and there's a new one just when the active marks differ"
    with scenarios {
  with_store([seal_a1], () => {
    expect_refusal("marks --version 1", "no version has been published yet")
    rounds: List<(List<Text>, Int)> = [
      (["prefer A1"], 1),
      (["exclude A1", "unmark 2"], 1),
      (["prefer A1 --reason best"], 2),
      (["unmark 1", "prefer A1"], 3),
      (["unmark 3", "unmark 4"], 4),
    ]

    for (commands, version) in rounds {
      for command in commands { _ = output(command) }
      expect output("publish") == "published version {version}\n"
    }

    best = "3,prefer,A1,0,9,best,active"
    expect output("marks --version 1") == marks_listed(["1,prefer,A1,0,9,,active"])
    expect output("marks --version 2") == marks_listed(["1,prefer,A1,0,9,,active", best])
    expect output("marks --version 3") == marks_listed([best, "4,prefer,A1,0,9,,active"])
    expect output("marks --version 4") == marks_listed([])
    expect_refusal("marks --version 5", "there's no version 5. The latest is 4")
  })
}

test "a depth that only excluded sediment reaches is a gap of its own kind" with scenarios {
  with_store([seal_a1, seal_a2, "publish", "exclude A1 --from 8", "exclude A2"], () => {
    first = run_command("s read")
    _ = output("publish")
    expect output("locate") == located([
      "piece,0,8,A1,0,8,{file_of(a1)},15,39",
      "excluded,8,9,,,,,,",
      "gap,9,10,,,,,,",
      "excluded,10,19,,,,,,",
    ])
    expect run_command("s read --from 6 --to 9.5") == CommandResult {
      stdout: "splice_depth,splice_core,offset,density\n6,A1,6,1.4\n",
      stderr: "gap: only excluded sediment covers 8 to 9 m\ngap: no core covers 9 to 9.5 m\n",
    }

    expect run_command("s read --version 1") == first
  })
}

test "a mark keeps its offsets when its core moves" with scenarios {
  with_store([seal_a1, seal_b1, "exclude B1 --from 5.5 --to 8", "publish"], () => {
    expect output("locate --from 9").contains("\nexcluded,9.5,12,")
    run_all(["tie A1@7 B1@2", "publish"])
    expect output("locate --from 9").contains("\nexcluded,10.5,13,")
  })
}

test "marks steer the splice around a void in a stretched core" with scenarios {
  with_marked_cores(() => {
    expect output("mappings") == output("mappings --version 2")
    expect output("locate") == located([
      "piece,0,10.1,A1,0,10.1,{file_of_core("A1")},15,28",
      "piece,10.1,16.8,C1,0,6.5,{file_of_core("C1")},15,21",
      "tie,16.8,18.825,D1,0.5,2.525,{file_of_core("D1")},15,21",
      "piece,18.825,19.5,C1,8,8.5,{file_of_core("C1")},21,21",
      "tie,19.5,26.6,A3,0.5,7.5,{file_of_core("A3")},15,23",
      "excluded,26.6,28.1,,,,,,",
    ])
    expect run_command("s read") == CommandResult {
      stdout: "splice_depth,splice_core,offset,density\n"
        + "0,A1,0,1.1\n10,A1,10,1.2\n11.1,C1,1,1.4\n18.3,D1,2,1.5\n19.5,A3,0.5,1.5\n",
      stderr: "gap: only excluded sediment covers 26.6 to 28.1 m\n",
    }

    expect output("marks") == marks_listed([
      `1,exclude,C1,7,8,"void, gas",active`,
      "2,exclude,A3,7.5,9,flow-in,withdrawn",
      "3,prefer,C1,7.5,8.5,,active",
    ])
  })
}

test "an untied core fills a void and what's preferred, and goes on below the tied cores"
    with scenarios {
  with_untied_core(() => {
    expect output("locate --from 21") == located([
      "piece,21,23.1,A3,1.9,4,{file_of_core("A3")},23,23",
      "piece,23.1,23.11,X1,3.1,3.11,{file_of_core("X1")},21,29",
      "piece,23.11,25,A3,4.01,5.9,{file_of_core("A3")},23,23",
      "piece,25,26,X1,5,6,{file_of_core("X1")},38,46",
      "piece,26,28.1,A3,6.9,9,{file_of_core("A3")},23,29",
      "piece,28.1,32,X1,8.1,12,{file_of_core("X1")},52,60",
    ])
    expect output("read --from 21")
      == densities + "23.1,X1,3.1,2.2\n25.5,X1,5.5,2.4\n27.1,A3,8,1.6\n28.1,X1,8.1,2.6\n"
  })
}

test "one core is read at its spliced depths, even where the splice passes over it" with scenarios {
  with_marked_cores(() => {
    expect output("read --core B1") == densities + "14.6,B1,1,1.4\n20.6,B1,7,1.6\n"
    expect output("read --core B1 --from 14.6 --to 20.6") == densities + "14.6,B1,1,1.4\n"
    expect output("read --core A2 --version 1") == densities + "11,A2,0.5,1.3\n"
    expect output("locate --core B1")
      == located(["piece,13.6,22.6,B1,0,9,{file_of_core("B1")},15,27"])
    expect output("locate --core D1 --from 16.8 --to 40")
      == located(["piece,16.8,20.3,D1,0.5,4,{file_of_core("D1")},15,21"])
    expect output("locate --core A3 --version 2 --to 20.05")
      == located(["piece,19,20.05,A3,0,1,{file_of_core("A3")},15,23"])
    expect_refusal(
      "read --core B1 --version 1",
      "core B1 was sealed after this version was published",
    )

    for range in ["--from 11.5 --to 40", "--to 10.5", "--from 11 --to 11", "--from 50"] {
      expect output("locate --core A2 {range}") == located([])
      expect output("read --core A2 {range}") == densities
    }
  })
}

test "a core that a version doesn't have is refused" with scenarios {
  with_store([seal_a1], () => {
    query = each("read", "locate")
    expect_refusal("{query} --core A1", "no version has been published yet")
    run_all(["publish", seal_b1])

    too_late = "core B1 was sealed after this version was published"
    expect_refusal("{query} --core B1", too_late)
    _ = output("publish")
    expect_refusal("{query} --core B1 --version 1", too_late)
    expect_refusal("{query} --core b1", "there's no core b1")
    expect_refusal("{query} --core B1 --version 3", "there's no version 3. The latest is 2")
    expect run_command("s {query} --core ../A1").exit_code == 2
  })
}

test "one core is read without what that version excludes, whatever is marked later"
    with scenarios {
  with_marked_cores(() => {
    _ = output("exclude C1 --to 2")
    expect output("locate --core C1") == located([
      "piece,10.1,17.475,C1,0,7,{file_of_core("C1")},15,21",
      "excluded,17.475,18.825,,,,,,",
      "piece,18.825,20,C1,8,9,{file_of_core("C1")},21,29",
    ])
    expect run_command("s read --core A3") == CommandResult {
      stdout: densities + "19.5,A3,0.5,1.5\n",
      stderr: "gap: only excluded sediment covers 26.6 to 28.1 m\n",
    }

    expect output("read --core A3 --version 2") == densities + "19.5,A3,0.5,1.5\n27.1,A3,8,1.6\n"
  })
}

test "one core has all the version's columns, and reading it writes nothing" with scenarios {
  with_store(spliced, () => {
    before = stored_contents()
    expect output("read --core B1")
      == spliced_header + "6,B1,1,,red\n8,B1,3,,\"gray, dark\"\n10.5,B1,5.50,,blue\n13,B1,8,,tan\n"
    expect output("locate --core B1") == located(["piece,5,14,B1,0,9,{file_of(b1)},14,55"])
    expect stored_contents() == before
  })
}

test "a store with no cores can be published, and is all gap" with scenarios {
  with_store(["publish"], () => {
    expect output("locate") == located([])
    expect output("locate --to 3") == located(["gap,0,3,,,,,,"])
    expect output("read") == "splice_depth,splice_core,offset\n"
  })
}
