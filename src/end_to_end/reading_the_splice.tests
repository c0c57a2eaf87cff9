// The pieces, gaps and samples that `locate` and `read` give from the splice.
import server/scenarios { CommandResult, run_command }
import ../main {
  a1, a2, b1, densities, file_of, located, marks_listed, output, seal_a1, seal_a2, spliced,
  spliced_header, with_store,
}
import ./shared_site { file_of_core, with_marked_cores, with_untied_core }

test "a range of depths translates into ranges of the files, and gaps" with scenarios {
  with_store(spliced, () => {
    expect output("locate") == located([
      "piece,0,7,A1,0,7,{file_of(a1)},15,39",
      "tie,7,13,B1,2,8,{file_of(b1)},21,48",
      "tie,13,21,A2,1,9,{file_of(a2)},23,35",
    ])
    expect b1[21..48] == "\"gray, dark\",3\r\nblue,5.50\r\n"

    expect output("locate --from 15 --to 30")
      == located(["piece,15,21,A2,3,9,{file_of(a2)},23,35", "gap,21,30,,,,,,"])
    expect output("locate --from 1 --to 2") == located(["piece,1,2,A1,1,2,{file_of(a1)},21,21"])
    expect output("locate --from 5 --to 5") == located([])
    expect output("locate --from 50") == located([])
    expect run_command("s locate --from 6 --to 5").exit_code == 2
  })
}

test "samples come out in order of depth, with their cells as they were written" with scenarios {
  with_store(spliced, () => {
    expect output("read")
      == spliced_header
        + "0,A1,0,1.1,\n2,A1,2,1.2,\n4,A1,4,1.3,\n6,A1,6,1.4,\n"
        + "8,B1,3,,\"gray, dark\"\n10.5,B1,5.50,,blue\n"
        + "15,A2,3,2.2,\n20,A2,8,2.3,\n"
    expect output("read --from 4 --to 8") == spliced_header + "4,A1,4,1.3,\n6,A1,6,1.4,\n"
    expect run_command("s read --from 20 --to 25") == CommandResult {
      stdout: spliced_header + "20,A2,8,2.3,\n",
      stderr: "gap: no core covers 21 to 25 m\n",
    }
  })
}

test "a store with no cores can be published, and is all gap" with scenarios {
  with_store(["publish"], () => {
    expect output("locate") == located([])
    expect output("locate --to 3") == located(["gap,0,3,,,,,,"])
    expect output("read") == "splice_depth,splice_core,offset\n"
  })
}

test "a depth that only excluded sediment reaches is a gap of its own kind" with scenarios {
  with_store([seal_a1, seal_a2, "publish", "exclude A1 --from 8", "exclude A2"], () => {
    first = run_command("s read")
    _ = output("publish")
    expect output("locate") == located([
      "piece,0,8,A1,0,8,{file_of(a1)},15,39",
      "excluded,8,9,,,,,,",
      "gap,9,10,,,,,,",
      "excluded,10,19,,,,,,",
    ])
    expect run_command("s read --from 6 --to 9.5") == CommandResult {
      stdout: "splice_depth,splice_core,offset,density\n6,A1,6,1.4\n",
      stderr: "gap: only excluded sediment covers 8 to 9 m\ngap: no core covers 9 to 9.5 m\n",
    }

    expect run_command("s read --version 1") == first
  })
}

test "marks steer the splice around a void in a stretched core" with scenarios {
  with_marked_cores(() => {
    expect output("mappings") == output("mappings --version 2")
    expect output("locate") == located([
      "piece,0,10.1,A1,0,10.1,{file_of_core("A1")},15,28",
      "piece,10.1,16.8,C1,0,6.5,{file_of_core("C1")},15,21",
      "tie,16.8,18.825,D1,0.5,2.525,{file_of_core("D1")},15,21",
      "piece,18.825,19.5,C1,8,8.5,{file_of_core("C1")},21,21",
      "tie,19.5,26.6,A3,0.5,7.5,{file_of_core("A3")},15,23",
      "excluded,26.6,28.1,,,,,,",
    ])
    expect run_command("s read") == CommandResult {
      stdout: "splice_depth,splice_core,offset,density\n"
        + "0,A1,0,1.1\n10,A1,10,1.2\n11.1,C1,1,1.4\n18.3,D1,2,1.5\n19.5,A3,0.5,1.5\n",
      stderr: "gap: only excluded sediment covers 26.6 to 28.1 m\n",
    }

    expect output("marks") == marks_listed([
      `1,exclude,C1,7,8,"void, gas",active`,
      "2,exclude,A3,7.5,9,flow-in,withdrawn",
      "3,prefer,C1,7.5,8.5,,active",
    ])
  })
}

test "an untied core fills a void and what's preferred, and goes on below the tied cores"
    with scenarios {
  with_untied_core(() => {
    expect output("locate --from 21") == located([
      "piece,21,23.1,A3,1.9,4,{file_of_core("A3")},23,23",
      "piece,23.1,23.11,X1,3.1,3.11,{file_of_core("X1")},21,29",
      "piece,23.11,25,A3,4.01,5.9,{file_of_core("A3")},23,23",
      "piece,25,26,X1,5,6,{file_of_core("X1")},38,46",
      "piece,26,28.1,A3,6.9,9,{file_of_core("A3")},23,29",
      "piece,28.1,32,X1,8.1,12,{file_of_core("X1")},52,60",
    ])
    expect output("read --from 21")
      == densities + "23.1,X1,3.1,2.2\n25.5,X1,5.5,2.4\n27.1,A3,8,1.6\n28.1,X1,8.1,2.6\n"
  })
}
