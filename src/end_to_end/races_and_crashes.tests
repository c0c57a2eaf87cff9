// A change is whole or absent, whatever runs beside it, and whenever the program or the disk fails.
import server/scenarios { check_all_or_nothing, check_concurrent, run_command }
import ../main { seal_a1, seal_a2, seal_b1, with_machine, with_store }

const one_tie: List<Str> = [seal_a1, seal_b1, "tie A1@9 B1@8"]

// The commands whose answers show what became of a change to the cores, the ties or the versions.
const showing_cores_and_ties: List<Text> = [
  "s cores", "s ties", "s versions", "s mappings", "s verify",
]

table Change   | command: Str {
  seal         | seal_a2
  seal_other   | "seal A2 b1.csv --hole A --top 10 --length 9"
  tie          | "tie A1@6 B1@2"
  crossing_tie | "tie A1@7 B1@1"
  publish      | "publish"
  retract      | "retract 1"
}

// Changes whose outcome depends on which of them comes first.
const rivals: List<(Change, Change)> = [
  (:seal, :seal_other),
  (:tie, :crossing_tie),
  (:publish, :tie),
]

test "two changes at once act as if one ran after the other" with scenarios {
  (first, second) = rivals[each(0..rivals.size)]
  with_store(
    one_tie,
    () => check_concurrent(
      "s {first.command}",
      "s {second.command}",
      reads: showing_cores_and_ties,
    ),
  )
}

test "a retraction that races a tie or a publish comes wholly before it or after" with scenarios {
  rival = each("tie A1@9 B1@7", "tie B1@8 A1@9", "publish")
  with_store(
    one_tie,
    () => check_concurrent("s retract 1", "s {rival}", reads: showing_cores_and_ties),
  )
}

test "whatever fails, a change is made in full or not at all" with scenarios {
  change = each(Change.all)
  with_store(
    one_tie,
    () => check_all_or_nothing("s {change.command}", reads: showing_cores_and_ties),
  )
}

test "whatever fails, a store is made in full or not at all" with scenarios {
  with_machine(() => check_all_or_nothing("s init", reads: showing_cores_and_ties))
}

test "a version that anyone has seen outlasts a power cut, though publish was killed"
    with scenarios {
  with_store(one_tie, () => {
    _ = simulate(() => run_command("s publish"))
    seen = run_command("s read")
    scenarios.power_loss()
    expect run_command("s read") == seen
  })
}

const one_mark: List<Str> = [seal_a1, "prefer A1 --to 2"]

// The commands whose answers show what became of a change to the marks.
const showing_marks: List<Text> = [
  "s marks",
  "s marks --version 1",
  "s versions",
  "s locate",
  "s verify",
]

test "a mark or a withdrawal that races another change comes wholly before it or after"
    with scenarios {
  (first, second) = (each("exclude A1 --from 7", "unmark 1"), each("prefer A1 --to 2", "publish"))
  with_store(one_mark, () => check_concurrent("s {first}", "s {second}", reads: showing_marks))
}

test "whatever fails, a mark is made or withdrawn in full or not at all" with scenarios {
  change = each("exclude A1 --from 7", "unmark 1")
  with_store(one_mark, () => check_all_or_nothing("s {change}", reads: showing_marks))
}
