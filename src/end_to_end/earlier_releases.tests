// Stores that earlier releases wrote keep their answers, and get a new version only if it differs.
import server/scenarios { write_file }
import ../main { densities, file_of, located, marks_listed, output, rows_of, run_all, with_machine }
import ./publishing { even_mappings }

// Don't make these stores again with this release.
// - `clear` and `overlapping` have one version of A1, B1, C1 and B2. In the second, B2 begins above
//   the bottom of B1.
// - `uneven` has two versions, and in the later one a millimetre of B1 takes a loop's whole
//   stretch.
// - `taken_over` is README.md's first example with a centimetre of A1 excluded. Its version gives
//   every depth from there down to X1, which has no ties.
const old_stores = embed "old_stores/"

fn with_old_store(store: Str, scene: fn()) {
  with_machine(() => {
    for (path, contents) in old_stores {
      if path.strip_prefix("{store}/") is some(name) { write_file("s/{name}", contents) }
    }

    scene()
  })
}

fn expect_overlapping_version() {
  file = file_of("offset,density\n0.5,1.1\n8.5,1.2\n")
  expect output("mappings --version 1")
    == "core,offset,splice_depth\nA1,0,0\nA1,8,8\nA1,9,9\nB1,0,7\nB1,1,8\nB1,9,16\n"
      + "C1,0,12\nC1,4,16\nC1,9,21\nB2,0,13.5\nB2,2.5,16\nB2,9,22.5\n"
  expect output("locate --version 1") == located([
    "piece,0,8,A1,0,8,{file},15,23",
    "tie,8,16,B1,1,9,{file},23,31",
    "piece,16,22.5,B2,2.5,9,{file},23,31",
  ])
  expect output("read --version 1")
    == "splice_depth,splice_core,offset,density\n0.5,A1,0.5,1.1\n15.5,B1,8.5,1.2\n22,B2,8.5,1.2\n"
}

test "an earlier release's version keeps its answers, and new depths make a new one"
    with scenarios {
  with_old_store("overlapping", () => {
    expect_overlapping_version()
    expect output("publish") == "published version 2\n"
    expect output("publish") == "published version 2\n"
    expect output("mappings").ends_with("B2,0,16.5\nB2,2.5,19\nB2,9,25.5\n")
    expect_overlapping_version()
    expect output("verify") == "every file is intact\n"
  })
}

test "an earlier release's store gets no new version if no depth changes" with scenarios {
  with_old_store("clear", () => {
    expect output("publish") == "published version 1\n"
    expect output("versions") == "version,cores,ties\n1,4,3\n"
  })
}

test "an earlier release's store takes marks, and its version has none" with scenarios {
  with_old_store("clear", () => {
    run_all(["exclude A1", "unmark 1"])
    expect output("publish") == "published version 1\n"
    _ = output("prefer B1")
    expect output("publish") == "published version 2\n"
    expect output("marks --version 1") == marks_listed([])
    expect output("marks --version 2") == marks_listed(["2,prefer,B1,0,9,,active"])
  })
}

fn expect_uneven_version() {
  file = file_of("offset,density\n0.5,1.1\n4.25,1.2\n8.5,1.3\n")
  expect output("mappings --version 2")
    == "core,offset,splice_depth\nA1,0,0\nA1,1,1\nA1,8,8\nA1,9,9\n"
      + "B1,0,0\nB1,1,1\nB1,7.499,7.499\nB1,7.5,8\nB1,9,9.5\nC1,0,6.499\nC1,1,7.499\nC1,9,15.499\n"
  expect output("locate --version 2") == located([
    "piece,0,1,A1,0,1,{file},15,23",
    "tie,1,7.499,B1,1,7.499,{file},23,32",
    "tie,7.499,15.499,C1,1,9,{file},23,40",
  ])
  expect output("read --version 2")
    == "splice_depth,splice_core,offset,density\n"
      + "0.5,A1,0.5,1.1\n4.25,B1,4.25,1.2\n10.749,C1,4.25,1.2\n14.999,C1,8.5,1.3\n"
  expect output("read --version 2 --core B1")
    == densities + "0.5,B1,0.5,1.1\n4.25,B1,4.25,1.2\n9,B1,8.5,1.3\n"
}

test "a version whose stretch wasn't spread keeps its answers, and the next spreads it"
    with scenarios {
  with_old_store("uneven", () => {
    expect_uneven_version()
    expect output("publish") == "published version 3\n"
    expect output("publish") == "published version 3\n"
    expect output("mappings") == even_mappings
    expect_uneven_version()
  })
}

test "a version that an untied core took over keeps its answers, and the next gives it just the void"
    with scenarios {
  with_old_store("taken_over", () => {
    taken_over = densities + "0,A1,0,1.1\n1,X1,1,2.1\n5,X1,5,2.2\n"
    expect output("read") == taken_over
    expect output("publish") == "published version 3\n"
    expect output("publish") == "published version 3\n"
    expect rows_of("locate").map(row => row[..4].join(","))
      == ["piece,0,1,A1", "piece,1,1.01,X1", "piece,1.01,7,A1", "tie,7,14,B1"]
    expect output("read --version 2") == taken_over
  })
}
