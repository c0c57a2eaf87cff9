// The helpers that the tests in end_to_end/ share. They run the real main on a simulated machine,
// with a store in the folder s. The tests are there, in a file for each subject.
import server/scenarios { CommandResult, run_command, write_file }
import ./catalog { Digest }
import ./metres { Distance, show }
import ./store { Kind }

pub const a1 = "offset,density\n0,1.1\n2,1.2\n4,1.3\n6,1.4\n8,1.5\n"
pub const b1 = "color,offset\r\nred,1\r\n\"gray, dark\",3\r\nblue,5.50\r\ntan,8\r\n"
pub const a2 = "offset,density\n0.5,2.1\n3,2.2\n8,2.3\n"

pub const seal_a1 = "seal A1 a1.csv --hole A --top 0 --length 9"
pub const seal_b1 = "seal B1 b1.csv --hole B --top 4 --length 9"
pub const seal_a2 = "seal A2 a2.csv --hole A --top 10 --length 9"

// Three cores that two ties join, in one version.
pub const spliced: List<Str> = [
  seal_a1,
  seal_b1,
  seal_a2,
  "tie A1@7 B1@2",
  "tie B1@8 A2@1",
  "publish",
]

// Runs the scene on a machine that has those cores' files, and no store.
pub fn with_machine(scene: fn()) {
  files: List<(Str, [u8])> = [("a1.csv", a1), ("b1.csv", b1), ("a2.csv", a2)]
  scenarios.run(main, autostart: false, files: files, scene)
}

// Makes a store, and runs these commands on it before the scene.
pub fn with_store(setup: [Str], scene: fn()) {
  with_machine(() => {
    _ = output("init")
    run_all(setup)
    scene()
  })
}

// Runs a command that has to succeed.
pub fn output(command: Str) -> Text {
  result = run_command("s {command}")
  expect result.stderr == "" and result.exit_code == 0
  result.stdout
}

pub fn run_all(commands: [Str]) {
  for command in commands { _ = output(command) }
}

// Seals a core with these rows of offsets and densities. Its hole is its name's first letter.
pub fn seal_core(name: Str, top: Distance, length: Distance, rows: Str = "0.5,1\n") {
  write_file("in.csv", "offset,density\n{rows}")
  _ = output("seal {name} in.csv --hole {name[..1]} --top {show(top)} --length {show(length)}")
}

pub fn expect_refusal(command: Str, reason: Str) {
  before = scenarios.read_file_bytes("s/catalog")
  expect run_command("s {command}") == CommandResult { exit_code: 1, stderr: "splice: {reason}\n" }
  expect scenarios.read_file_bytes("s/catalog") == before
}

pub fn expect_bad_command_line(command: Str, message: Str) {
  before = stored_contents()
  expect run_command("s {command}")
    == CommandResult { exit_code: 2, stderr: "splice: {message} (see --help)\n" }
  expect stored_contents() == before
}

pub fn file_of(contents: Str) -> Text { Kind.measurements.file_name(Digest.of(contents)) }

pub fn stored_files() -> List<Text> {
  scenarios.main_host().edit_disk(disk => disk.files.keys().filter(name => name.starts_with("s/")))
}

pub fn stored_contents() -> List<(Text, List<u8>?)> {
  stored_files().map(file => (file, scenarios.read_file_bytes(file)))
}

pub fn rows_of(command: Str) -> List<List<Text>> {
  output(command).lines()[1..].map(line => line.split(',').map(cell => Text(cell)))
}

pub fn located(rows: [Str]) -> Text {
  "kind,top,bottom,core,from_offset,to_offset,file,start_byte,end_byte\n"
    + rows.map(row => "{row}\n").join("")
}

pub fn marks_listed(rows: [Str]) -> Text {
  "mark,kind,core,from_offset,to_offset,reason,status\n" + rows.map(row => "{row}\n").join("")
}

// The first line that `read` prints if the cores have only densities, and for the `spliced` store.
pub const densities = "splice_depth,splice_core,offset,density\n"
pub const spliced_header = "splice_depth,splice_core,offset,density,color\n"

// The samples that a query gives, which for `locate` are the bytes that its rows point to.
pub fn samples_given(query: Str, stdout: Str) -> List<u8> {
  if query.starts_with("read") { return copy stdout.bytes }
  stdout.lines()[1..].flat_map(line => {
    if line.starts_with("excluded,") { return [] }
    [_, _, _, _, _, _, file, start, end] = line.split(',').list() else panic("a row has nine cells")
    contents = scenarios.read_file_bytes("s/{file}") else return []
    copy contents[(start.to_int() else panic("a byte"))..(end.to_int() else panic("a byte"))]
  })
}

// Each command that only reads a store, with options that take different ways through it.
pub const reading_commands: List<Str> = [
  "read", "read --to 30", "read --core B1", "read --version 9", "locate", "locate --core B1",
  "mappings", "cores", "ties", "marks", "marks --version 1", "versions", "verify",
]

// Each command that may change a store.
pub const changing_commands: List<Str> = [
  "init",
  "seal C1 a1.csv --hole C --top 0 --length 9",
  "tie A1@8 B1@3",
  "retract 1",
  "exclude A1",
  "prefer B1",
  "unmark 1",
  "publish",
]
