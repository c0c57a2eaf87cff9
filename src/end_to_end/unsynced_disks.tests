// A disk that's read-only or can't sync can be read, and takes no changes.
import system { FsError }
import server/scenarios { CommandResult, run_command }
import ../main { changing_commands, reading_commands, spliced, stored_contents, with_store }

// Runs a command on a disk that fails its first sync.
fn run_unsynced(command: Str, reason: FsError) -> CommandResult {
  Disk.sync_yielding.answer_next(:failed(reason))
  run_command("s {command}")
}

test "a store on a read-only disk can be read" with scenarios {
  with_store(spliced, () => {
    usual = run_command("s read")
    expect run_unsynced("read", :read_only) == usual
  })
}

test "a reader answers as usual if the disk is read-only or can't sync, but not if it fails"
    with scenarios {
  with_store(spliced, () => {
    command = reading_commands[each(0..reading_commands.size)]
    usual = run_command("s {command}")
    for reason in FsError.all {
      answer = run_unsynced(command, reason)

      // A disk that can't sync a folder may say that the operation is invalid.
      if reason is :read_only | :unsupported | :invalid {
        expect answer == usual
      } else {
        expect answer == CommandResult { exit_code: 3, stderr: "splice: \"s\": {reason}\n" }
      }
    }
  })
}

test "nothing is changed on a disk that's read-only or can't sync" with scenarios {
  with_store(spliced + ["prefer A1"], () => {
    (before, reason) = (stored_contents(), each(FsError.read_only, FsError.unsupported))
    for command in changing_commands {
      // `init` also syncs the folder above the store.
      if command == "init" { Disk.sync_yielding.answer_next(:failed(reason)) }
      answer = run_unsynced(command, reason)
      expect answer.exit_code == 3 and answer.stdout == ""
      expect stored_contents() == before
    }
  })
}
