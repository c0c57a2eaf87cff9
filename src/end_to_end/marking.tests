// Making, refusing and withdrawing marks, and what a version keeps of them.
import csv
import shlex
import system
import server/scenarios { run_command }
import ../main {
  expect_bad_command_line, expect_refusal, marks_listed, output, run_all, seal_a1, seal_b1,
  with_store,
}

test "marks are numbered together, and cover a whole core by default" with scenarios {
  with_store([seal_a1, seal_b1], () => {
    expect output("marks") == marks_listed([])
    expect output("exclude A1 --from 7.50 --reason 'a \"void\", gas'")
      == "mark 1: exclude A1 from 7.5 to 9\n"
    expect output("prefer B1") == "mark 2: prefer B1 from 0 to 9\n"
    expect output("exclude A1 --to 8") == "mark 3: exclude A1 from 0 to 8\n"
    expect output("unmark 2") == "withdrew mark 2\n"
    expect output("marks") == marks_listed([
      `1,exclude,A1,7.5,9,"a ""void"", gas",active`,
      "2,prefer,B1,0,9,,withdrawn",
      "3,exclude,A1,0,8,,active",
    ])
  })
}

test "repeating an active mark or a withdrawal changes nothing" with scenarios {
  with_store([seal_a1, "exclude A1", "prefer A1", "exclude A1 --reason gas", "unmark 2"], () => {
    before = scenarios.read_file_bytes("s/catalog")
    expect output("exclude A1 --from 0 --to 9.0 --reason ''") == "mark 1: exclude A1 from 0 to 9\n"
    expect output("exclude A1 --reason gas") == "mark 3: exclude A1 from 0 to 9\n"
    expect output("unmark 2") == "withdrew mark 2\n"
    expect scenarios.read_file_bytes("s/catalog") == before
    expect output("prefer A1") == "mark 4: prefer A1 from 0 to 9\n"
  })
}

test "a mark needs some sediment of a sealed core" with scenarios {
  with_store([seal_a1, "exclude A1"], () => {
    for kind in ["exclude", "prefer"] {
      expect_refusal("{kind} C1", "there's no core C1")
      expect_refusal("{kind} A1 --from 3 --to 3", "there's no sediment from 3 down to 3")
      expect_refusal("{kind} A1 --from 4 --to 3", "there's no sediment from 4 down to 3")
      expect_refusal("{kind} A1 --from 9", "there's no sediment from 9 down to 9")
      expect_refusal("{kind} A1 --from 10", "A1@10 is outside its core, which is 9 m long")
      expect_refusal("{kind} A1 --to 9.1", "A1@9.1 is outside its core, which is 9 m long")
      expect run_command("s {kind} A1 --from -1").exit_code == 2
    }

    expect_refusal("unmark 0", "there's no mark 0")
    expect_refusal("unmark 2", "there's no mark 2")
  })
}

test "a version keeps its marks, and there's a new one just when the active marks differ"
    with scenarios {
  with_store([seal_a1], () => {
    expect_refusal("marks --version 1", "no version has been published yet")
    rounds: List<(List<Text>, Int)> = [
      (["prefer A1"], 1),
      (["exclude A1", "unmark 2"], 1),
      (["prefer A1 --reason best"], 2),
      (["unmark 1", "prefer A1"], 3),
      (["unmark 3", "unmark 4"], 4),
    ]

    for (commands, version) in rounds {
      for command in commands { _ = output(command) }
      expect output("publish") == "published version {version}\n"
    }

    best = "3,prefer,A1,0,9,best,active"
    expect output("marks --version 1") == marks_listed(["1,prefer,A1,0,9,,active"])
    expect output("marks --version 2") == marks_listed(["1,prefer,A1,0,9,,active", best])
    expect output("marks --version 3") == marks_listed([best, "4,prefer,A1,0,9,,active"])
    expect output("marks --version 4") == marks_listed([])
    expect_refusal("marks --version 5", "there's no version 5. The latest is 4")
  })
}

test "a mark keeps its offsets when its core moves" with scenarios {
  with_store([seal_a1, seal_b1, "exclude B1 --from 5.5 --to 8", "publish"], () => {
    expect output("locate --from 9").contains("\nexcluded,9.5,12,")
    run_all(["tie A1@7 B1@2", "publish"])
    expect output("locate --from 9").contains("\nexcluded,10.5,13,")
  })
}

// Returns the word that gives the program these bytes as an argument.
fn argument(bytes: [u8]) -> Text { shlex.quote(system.decode_file_name(bytes)) }

test "a reason that isn't UTF-8 is a bad command line" with scenarios {
  with_store([seal_a1], () => {
    reason = argument([0x61, 0xff, 0x62])
    expect_bad_command_line("exclude A1 --reason {reason}", "--reason must be UTF-8")
  })
}

// A piece of an argument. A `stand_in` is one of the characters that Stet escapes a stray byte as.
type Typed = character(Char) | byte(u8) | stand_in(u8) | awkward(u8)

const awkward_text: List<Str> = ["\"", ",", "\r", "\n", " ", "=", "-", "\u{feff}", "\u{fffd}"]

fn Typed.bytes(self) -> List<u8> {
  match self {
    :character(character) => "{character}".into_bytes()
    :byte(byte) => [byte]
    :stand_in(byte) => system.decode_file_name([byte | 0x80]).into_bytes()
    :awkward(which) => copy awkward_text[Int(which) % awkward_text.size].bytes
  }
}

test "a reason comes back byte for byte, or is refused if it isn't UTF-8" (typed: List<Typed>)
    with scenarios {
  with_store([seal_a1], () => {
    // No system can pass a zero byte in an argument.
    given = typed.flat_map(piece => piece.bytes()).filter(byte => byte != 0)
    command = "{each("exclude", "prefer")} A1 --reason={argument(given)}"
    text = given.utf8() else return expect_bad_command_line(command, "--reason must be UTF-8")

    _ = output(command)
    expect csv.rows(output("marks"), ',')[1..].map(row => row[5]) == [text]
  })
}
