// The command line: reads the arguments, runs one command on a store, and chooses the exit code.
import cli
import io
import system
import ./catalog { Name, NamedPoint, Refused }
import ./commands
import ./gaps { Gap }
import ./listings
import ./metres { Depth, Distance, show }
import ./queries
import ./samples { InvalidFile }
import ./store { Damaged, Store }

// No command changes or drops a sealed core, a tie, a retraction, a mark, a withdrawal or a
// published version.
claim before Store.save_catalog(_, later) {
  last Store.catalog returned earlier
    and (every id, core in earlier.cores { later.cores.get(id) == core })
    and (every at, tie in earlier.ties { later.ties.get(at) == tie })
    and (every at, number in earlier.retracted { later.retracted.get(at) == number })
    and (every at, mark in earlier.marks { later.marks.get(at) == mark })
    and (every at, number in earlier.withdrawn { later.withdrawn.get(at) == number })
    and (every at, version in earlier.versions { later.versions.get(at) == version })
}

// Whatever the commands, the ties in force agree with each other, and lie in their cores.
claim before Store.save_catalog(_, later) {
  last Store.catalog returned earlier and if earlier.is_sound() { later.is_sound() }
}

// Nothing else writes to a store, so no command can get around the claims above by accident.
// `save_new`, which makes the first catalog, can't replace one.
claim never uses files except [
  files.read,
  io.File.sync,
  io.File.close,
  io.lock,
  io.make_folders,
  io.save_new,
  Store.put,
  Store.save_catalog,
]

// Keeps sediment cores' measurements in the folder STORE, and splices them into one depth record.
// All depths, lengths and offsets are in metres.
data Options { store: cli.File, command: Command }

type Command =
  | init                                          // make an empty store
  | seal(core: Name, file: cli.FileOrDash, Seal)  // add a core and its CSV file of measurements
  // say that two points, such as A1@8.25, are one layer
  | tie(point: NamedPoint, other: NamedPoint)
  | retract(tie: Int)             // leave a tie out of later versions
  | exclude(core: Name, Marking)  // keep a core, or a part of it, out of the splice
  | prefer(core: Name, Marking)   // put a core, or a part of it, in the splice
  | unmark(mark: Int)             // leave a mark out of later versions
  | publish                       // derive the mappings and the splice, as a new version
  | locate(Query)                 // list the pieces and gaps in a range, and their bytes
  | read(Query)                   // print the samples in a range, and report its gaps
  | cores                         // list the cores
  | ties                          // list the ties
  | marks(Listed)                 // list the marks
  | versions                      // list the published versions
  | mappings(Published)           // list the depth of each core's top, tied points and bottom
  | verify                        // check every file against its checksum

data Seal {
  hole: Name,        // the hole that it came from
  top: Distance,     // the drilled depth of its top
  length: Distance,  // the length that was recovered
} where length > 0, "--length must be more than 0"

data Marking {
  from: Distance = 0,  // the first offset
  to: Distance?,       // the offset to stop above, if not the core's bottom
  reason: ExactText?,  // why, for the record
}

// Free text, as it was typed. A plain Text would keep the escapes that std/cli uses for bytes that
// aren't UTF-8, and for the characters that look like those escapes.
data ExactText { given: Text }

ExactText is Shown, FromText {
  misfit = "must be UTF-8"

  fn text(self) -> Text { system.decode_file_name(@given) }

  fn read(argument: Str) -> ExactText? {
    ExactText { given: try system.raw_name_bytes(argument).into_text() }
  }
}

data Listed {
  version: Int?,  // list just the marks that were active in this version
}

data Published {
  version: Int?,  // the version to use, if not the latest
}

data Query {
  version: Int?,    // the version to use, if not the latest
  core: Name?,      // the one core to answer from, in place of the splice
  from: Depth = 0,  // the first spliced depth
  to: Depth?,       // the spliced depth to stop above, if not the bottom of the record
} where from <= (to else from), "--from is deeper than --to"

Options is cli.Cli { store as "STORE", command as "COMMAND" }

Seal is cli.Cli {
  hole as "--hole NAME", top as "--top METRES", length as "--length METRES"
}

Marking is cli.Cli {
  from as "--from METRES", to as "--to METRES", reason as "--reason TEXT"
}

Query is cli.Cli {
  core as "--core CORE", from as "--from METRES", to as "--to METRES"
}

const refused: u8 = 1
const file_trouble: u8 = 3

fn run(store: Store, command: Command) -> u8 {
  // No answer is printed in a way that can't report a failed write.
  claim never uses Stdout except [io.with_stdout]
  claim io.print_error never called

  match command {
    :init => store.create()
    :seal(core, file, Seal { hole, top, length }) => {
      contents = io.reader_or_stdin(file.path()).read_all()
      print_line(commands.seal(store, core, hole, top, length, contents))
    }
    :tie(a, b) => print_line(commands.tie(store, a, b))
    :retract(number) => print_line(commands.retract(store, number))
    :exclude(core, Marking { from, to, reason }) => {
      print_line(commands.mark(store, :exclude, core, from, to, reason?.given else ""))
    }
    :prefer(core, Marking { from, to, reason }) => {
      print_line(commands.mark(store, :prefer, core, from, to, reason?.given else ""))
    }
    :unmark(number) => print_line(commands.unmark(store, number))
    :publish => print_line(commands.publish(store))
    :locate(Query { version, core, from, to }) => {
      published = store.published(version)
      spans = queries.spans_in(published, core, from, to)
      io.with_stdout(add => queries.locate(store, published.manifest, spans, add))
    }
    :read(Query { version, core, from, to }) => {
      published = store.published(version)
      spans = queries.spans_in(published, core, from, to)
      io.with_stdout(add => queries.read_samples(store, published.manifest, spans, add, report_gap))
    }
    :cores => print(listings.cores(store.catalog()))
    :ties => print(listings.ties(store.catalog()))
    :marks(Listed { version }) => print(listings.marks(store.catalog(), version))
    :versions => print(listings.versions(store.catalog()))
    :mappings(Published { version }) => print(listings.mappings(store.published(version).manifest))
    :verify => return verify(store)
  }

  0
}

fn verify(store: Store) -> u8 {
  faults = store.find_faults()
  for fault in faults {
    _ = match fault {
      :damaged(e) => report_damage(e)
      :unreadable(e) => report(file_trouble, "{e}")
    }
  }

  if not faults.is_empty() { return file_trouble }
  print_line("every file is intact")
  0
}

fn print(table: Str) { io.with_stdout(add => add(table)) }

fn print_line(line: Str) { print("{line}\n") }

// A gap is part of the answer, so it mustn't be lost quietly, unless its reader has gone away.
fn report_gap(gap: Gap) {
  line = "gap: {gap.kind.covered_by} covers {show(gap.top)} to {show(gap.bottom)} m\n"
  if Stderr.write(line) is :failed(reason) and reason != :closed {
    fail io.Error { path: "standard error", reason }
  }
}

fn report(exit_code: u8, message: Str) -> u8 {
  io.report(exit_code, "splice: {system.unquoted_line(message)}")
}

fn report_damage(damaged: Damaged) -> u8 {
  report(file_trouble, "the store's file {damaged.file} is damaged or missing")
}

// A Path that ends in /. can't be locked as a folder, since /./ has a meaning of its own there.
// Adding the slash before the argument becomes a Path drops the dot.
fn folder_path(folder: cli.File) -> Path {
  if folder.text().ends_with("/.") { "{folder.setting()}/" } else { folder.path() }
}

fn main() -> u8 {
  options = cli.read<Options>("splice", reject_repeats: true) catch e { return cli.report(e) }
  run(Store(folder_path(options.store)), options.command) catch failure {
    match failure {
      Refused(e) => report(refused, e.reason)
      InvalidFile(e) => report(refused, "line {e.line}: {e.reason}")
      Damaged(e) => report_damage(e)
      io.Error(e) => report(file_trouble, "{e}")
    }
  }
}
