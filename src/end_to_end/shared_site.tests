// One site that many tests share. Each `with_` function goes on from the one above it, and
// publishes the next version.
import server/scenarios { CommandResult, run_command }
import ../main { file_of, output, run_all, seal_core, with_store }
import ../metres { Distance }

const sample_rows: Map<Text, Text> = Map.of_pairs([
  ("A1", "0,1.1\n10,1.2\n"),
  ("A2", "0.5,1.3\n"),
  ("A3", "0.5,1.5\n8,1.6\n"),
  ("B1", "1,1.4\n7,1.6\n"),
  ("C1", "1,1.4\n8.5,1.5\n"),
  ("D1", "2,1.5\n"),
  ("X1", "1,2.1\n3.1,2.2\n3.11,2.3\n5.5,2.4\n7,2.5\n8.1,2.6\n"),
])

fn contents_of(core: Str) -> Text { "offset,density\n{sample_rows[core]}" }

// The name of a core's file in the store.
pub fn file_of_core(core: Str) -> Text { file_of(contents_of(core)) }

fn seal(core: Str, top: Distance, length: Distance) {
  seal_core(core, top, length, sample_rows[core])
}

// Version 1 has one tie.
pub fn with_four_cores(scene: fn()) {
  with_store([], () => {
    seal("A1", 0, 10.5)
    seal("A2", 9.5, 1)
    seal("A3", 19, 9)
    seal("C1", 9, 9)
    _ = output("tie C1@8.5 A3@0.5")
    expect output("publish") == "published version 1\n"
    scene()
  })
}

// Version 2 adds B1 and D1, which each close a loop through C1.
pub fn with_six_cores(scene: fn()) {
  with_four_cores(() => {
    seal("B1", 13, 9)
    seal("D1", 16, 4)
    run_all(["tie B1@1 C1@4.5", "tie B1@7 A3@1.5", "tie D1@0.5 C1@6.5", "tie D1@3.2 C1@8.5"])
    expect output("publish") == "published version 2\n"
    scene()
  })
}

// Version 3 has three marks, of which the second is then withdrawn.
pub fn with_marked_cores(scene: fn()) {
  with_six_cores(() => {
    expect output("exclude C1 --from 7 --to 8 --reason 'void, gas'")
      == "mark 1: exclude C1 from 7 to 8\n"
    expect output("exclude A3 --from 7.50 --reason flow-in") == "mark 2: exclude A3 from 7.5 to 9\n"
    expect output("prefer C1 --from 7.5 --to 8.5") == "mark 3: prefer C1 from 7.5 to 8.5\n"
    expect output("publish") == "published version 3\n"
    expect output("unmark 2") == "withdrew mark 2\n"
    scene()
  })
}

// Version 4 adds X1, which has no ties, and two more marks. Some of its commands write the store's
// path as s/., which has to make no difference.
pub fn with_untied_core(scene: fn()) {
  with_marked_cores(() => {
    expect run_command("s/. seal X1 - --hole X --top 20 --length 12", input: contents_of("X1"))
      == CommandResult { stdout: "sealed X1 with 6 samples\n" }
    expect run_command("s/. exclude A3 --from 4 --to 4.01")
      == CommandResult { stdout: "mark 4: exclude A3 from 4 to 4.01\n" }
    expect output("prefer X1 --from 5 --to 6") == "mark 5: prefer X1 from 5 to 6\n"
    expect run_command("s/. publish") == CommandResult { stdout: "published version 4\n" }
    scene()
  })
}
