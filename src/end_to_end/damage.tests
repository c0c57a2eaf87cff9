// A file that's changed, lost or unreadable is reported, and never gives a wrong sample.
import server/scenarios { CommandResult, run_command, write_file }
import ../main {
  a1, a2, b1, expect_refusal, file_of, output, reading_commands, run_all, samples_given, seal_a1,
  seal_a2, seal_b1, spliced, stored_files, with_store,
}
import ../metres { Metres, show }

fn damage_report(file: Str) -> Text {
  "splice: the store's file {file.trim_prefix("s/")} is damaged or missing\n"
}

fn flip_byte(file: Str, position: Int) {
  var contents = scenarios.read_file_bytes(file) else panic("the file is there")
  contents[position] ^= 1
  write_file(file, contents)
}

fn lose(file: Str) {
  scenarios.main_host().edit_disk(disk => _ = disk.files.swap_remove(file))
}

fn deny(file: Str) {
  scenarios.main_host().edit_disk(disk => disk.denied.push(file))
}

fn denial_report(file: Str) -> Text { "splice: \"{file}\": access is denied\n" }

test "damage is reported, and never changes a sample" (which: u8, at: u16, flip: u8?)
    with scenarios {
  with_store(spliced, () => {
    (intact, files) = (output("read"), stored_files())
    file = files[Int(which) % files.size]
    var contents = scenarios.read_file_bytes(file) else panic("it was listed")
    position = Int(at) % contents.size
    if flip is some(bits) {
      contents[position] ^= max(bits, 1)
    } else {
      contents.truncate(position)
    }

    write_file(file, contents)
    expect run_command("s verify") == CommandResult { exit_code: 3, stderr: damage_report(file) }

    // Queries take a core's header from its index, so they don't depend on that part of its file.
    answer = run_command("s read")
    if file.ends_with(".csv")
        and flip is not none
        and position < (if file.ends_with(file_of(b1)) { 14 } else { 15 }) {
      expect answer == CommandResult { stdout: intact }
    } else {
      expect answer.exit_code == 3 and answer.stderr == damage_report(file)
      expect intact.starts_with(answer.stdout)
    }
  })
}

// A sample every 10 cm for 9 m, in rows so long that the file has several blocks.
fn long_file(filler: Str) -> Text {
  rows = List.filled_by(90, at => "{show(Metres.units(at * 100_000))},{filler.repeat(700)}\n")
  "offset,note\n" + rows.join("")
}

test "locate reports damage in the middle of a piece" with scenarios {
  with_store([], () => {
    file = "s/{file_of(long_file("a"))}"
    write_file("a1.csv", long_file("a"))
    run_all([seal_a1, "publish"])
    flip_byte(file, 30_000)

    answer = run_command("s locate")
    expect answer.exit_code == 3 and answer.stderr == damage_report(file)
  })
}

type WholeDepth = Int where 0 <= it <= 14

test "a query of long files gives the sealed samples, or else reports the damage" (
  a: WholeDepth,
  b: WholeDepth,
  places: [u8; 3],
) with scenarios {
  with_store([], () => {
    (upper, lower) = (long_file("a"), long_file("b"))
    write_file("a1.csv", upper)
    write_file("b1.csv", lower)
    run_all([seal_a1, seal_b1, "tie A1@7 B1@2", "publish"])

    query = "{each("read", "locate")} --from {min(a, b)} --to {max(a, b)}"
    intact = samples_given(query, output(query))
    for (contents, core) in [(upper, "A1"), (lower, "B1")] {
      file = "s/{file_of(contents)}"
      for place in places {
        flip_byte(file, Int(place) * contents.size / 256)
        answer = run_command("s {query}")
        if answer.exit_code == 0 {
          expect samples_given(query, answer.stdout) == intact
        } else {
          // Damage to a core that's outside the range doesn't stop a query.
          expect if core == "A1" { min(a, b) < 7 } else { max(a, b) > 7 }
          expect answer.exit_code == 3 and answer.stderr == damage_report(file)
        }

        write_file(file, contents)
      }
    }
  })
}

test "one core's damage is reported, and doesn't stop a query of another" with scenarios {
  with_store(spliced, () => {
    query = each("read", "locate")
    intact = output("{query} --core A1")

    // The splice doesn't use this sample.
    flip_byte("s/{file_of(b1)}", 14)
    answer = run_command("s {query} --core B1")
    expect answer.exit_code == 3 and answer.stderr == damage_report(file_of(b1))
    expect output("{query} --core A1") == intact
  })
}

test "a store that has lost its catalog is damaged, and doesn't start again" with scenarios {
  with_store(spliced, () => {
    lose("s/catalog")
    expect run_command("s verify")
      == CommandResult { exit_code: 3, stderr: damage_report("catalog") }
    expect_refusal("init", "a new store needs an empty folder")
  })
}

test "init leaves a damaged catalog as it is" with scenarios {
  with_store(spliced, () => {
    flip_byte("s/catalog", 60)
    damaged = scenarios.read_file_bytes("s/catalog")
    expect run_command("s init") == CommandResult { exit_code: 3, stderr: damage_report("catalog") }
    expect scenarios.read_file_bytes("s/catalog") == damaged
  })
}

test "whichever file is lost, a command either answers as before or names it" with scenarios {
  with_store(spliced, () => {
    // The store already has these changes. Repeating one may mend the file, so it's read again.
    repeated: List<Str> = ["publish", "tie A1@7 B1@2"]
    readers = reading_commands.filter(command => command != "verify")
    commands = readers + repeated + readers
    intact = commands.map(command => run_command("s {command}"))
    files = stored_files()
    file = files[each(0..files.size)]
    lose(file)
    expect run_command("s verify") == CommandResult { exit_code: 3, stderr: damage_report(file) }
    for at, command in commands {
      answer = run_command("s {command}")
      if answer != intact[at] {
        expect answer.exit_code == 3 and answer.stderr == damage_report(file)
      }
    }
  })
}

test "verify goes on past a file that it can't read" with scenarios {
  with_store(spliced, () => {
    (unreadable, lost) = ("s/{file_of(a1)}", "s/{file_of(a2)}")
    deny(unreadable)
    lose(lost)
    expect run_command("s verify")
      == CommandResult { exit_code: 3, stderr: denial_report(unreadable) + damage_report(lost) }
  })
}

type Harm = spared | changed | lost | unreadable

// The store has three cores, which have two files each, and two versions.
test "verify names every harmed file, once, and no others" (harms: [Harm; 8]) with scenarios {
  with_store(spliced + ["retract 1", "publish"], () => {
    files = stored_files().filter(file => file != "s/catalog")
    expect files.size == harms.size

    var reports = ""
    for at, file in files {
      match harms[at] {
        :spared => continue
        :changed => flip_byte(file, 0)
        :lost => lose(file)
        :unreadable => deny(file)
      }

      reports += if harms[at] == :unreadable { denial_report(file) } else { damage_report(file) }
    }

    answer = run_command("s verify")
    expect answer.stderr.lines().sorted() == reports.lines().sorted()
    expect (answer.exit_code, answer.stdout[..])
      == if reports.is_empty() { (0, "every file is intact\n") } else { (3, "") }
  })
}

test "sealing a core again mends its missing file" with scenarios {
  with_store(spliced, () => {
    intact = output("read")
    for contents in [a1, a2] { lose("s/{file_of(contents)}") }
    expect run_command("s read").stderr == damage_report(file_of(a1))
    expect run_command("s verify").stderr == damage_report(file_of(a1)) + damage_report(file_of(a2))
    run_all([seal_a1, seal_a2])
    expect output("verify") == "every file is intact\n" and output("read") == intact
  })
}
