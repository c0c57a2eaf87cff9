// What every command shares: its options, the store's path and its output.
import server/scenarios { CommandResult, run_command }
import ../main {
  changing_commands, expect_bad_command_line, reading_commands, seal_a1, seal_a2, seal_b1, spliced,
  stored_contents, with_machine, with_store,
}

test "a repeated option is a bad command line" with scenarios {
  with_store([seal_a1, seal_b1, "publish"], () => {
    expect_bad_command_line("exclude A1 --from 1 --to 2 --from 5 --to 6", "--from was given twice")
    expect_bad_command_line("read --core A1 --core B1", "--core was given twice")
    expect_bad_command_line("{seal_a2} --top 9", "--top was given twice")
  })
}

const with_every_option: List<Str> = [
  seal_a2,
  "exclude A1 --from 1 --to 2 --reason gas",
  "prefer A1 --from 1 --to 2 --reason best",
  "read --version 1 --core A1 --from 1 --to 2",
  "locate --version 1 --core A1 --from 1 --to 2",
  "marks --version 1",
  "mappings --version 1",
]

test "no option may be repeated, even with the same value" with scenarios {
  with_store([seal_a1, "publish"], () => {
    for command in with_every_option {
      for option in command.split_text(" --").list()[1..] {
        for again in [Text(option), option.replace(" ", "=")] {
          expect_bad_command_line("{command} --{again}", "--{option.cut(' ').0} was given twice")
        }
      }
    }
  })
}

test "a store's path may end in /." with scenarios {
  with_store([seal_a1, seal_b1, "tie A1@7 B1@2"], () => {
    expect run_command("s/. tie A1@8 B1@3") == CommandResult { stdout: "tie 2: A1@8 = B1@3\n" }
  })
}

test "every command takes the store's path however it's written" with scenarios {
  with_machine(() => {
    (start, end) = (each("", "./", "/here/", "s/./../"), each("/", "/.", "/./", "//.", "/./."))
    if each(false, true) {
      scenarios.main_host().edit_disk(disk => disk.folders["twin"] = true)
    }

    for command in ["cores", "publish", "init"] + spliced + changing_commands + reading_commands {
      usual = run_command("s {command}")
      expect run_command("{start}twin{end} {command}") == usual
    }

    for (file, contents) in stored_contents() {
      expect scenarios.read_file_bytes("twin/{file.trim_prefix("s/")}") == contents
    }
  })
}

test "a reader that goes away ends the tool with 141" with scenarios {
  with_store(spliced, () => {
    process = scenarios.start_command("s read")
    process.close_output()
    expect process.wait_for_exit(1m) == 141
  })
}
