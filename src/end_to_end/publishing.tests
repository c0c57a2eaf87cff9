// The depths that a new version gives the cores, which later versions leave as they are.
import server/scenarios
import ../main {
  expect_refusal, located, marks_listed, output, run_all, seal_a1, seal_b1, seal_core, spliced,
  spliced_header, with_store,
}
import ./shared_site { file_of_core, with_four_cores, with_six_cores, with_untied_core }

test "a version keeps its mappings when ties are added" with scenarios {
  with_store([seal_a1, seal_b1], () => {
    expect_refusal("mappings", "no version has been published yet")
    expect output("publish") == "published version 1\n"
    expect output("publish") == "published version 1\n"

    untied = "core,offset,splice_depth\nA1,0,0\nA1,9,9\nB1,0,4\nB1,9,13\n"
    _ = output("tie A1@7 B1@2")
    expect output("mappings") == untied
    expect output("publish") == "published version 2\n"
    expect output("mappings")
      == "core,offset,splice_depth\nA1,0,0\nA1,7,7\nA1,9,9\nB1,0,5\nB1,2,7\nB1,9,14\n"
    expect output("mappings --version 1") == untied
    expect output("versions") == "version,cores,ties\n1,2,0\n2,2,1\n"
    expect_refusal("mappings --version 3", "there's no version 3. The latest is 2")
    expect_refusal("mappings --version 0", "there's no version 0. The latest is 2")
  })
}

test "a stretch moves the samples of the next version only" with scenarios {
  with_store(spliced, () => {
    first = output("read")
    _ = output("tie A1@5.5 B1@0")
    _ = output("publish")
    expect output("read --from 4 --to 9")
      == spliced_header + "4,A1,4,1.3,\n6.166666,A1,6,1.4,\n8.5,B1,3,,\"gray, dark\"\n"
    expect output("read --version 1") == first
  })
}

test "a tie doesn't lift a core into the one above it in its hole" with scenarios {
  with_store([], () => {
    seal_core("A1", 0, 9)
    seal_core("B1", 4, 9)
    seal_core("C1", 12, 9)
    seal_core("B2", 13.5, 9)
    run_all(["tie A1@8 B1@1", "tie C1@4 B2@2.5", "publish"])
    expect output("mappings")
      == "core,offset,splice_depth\nA1,0,0\nA1,8,8\nA1,9,9\nB1,0,7\nB1,1,8\nB1,9,16\n"
        + "C1,0,15\nC1,4,19\nC1,9,24\nB2,0,16.5\nB2,2.5,19\nB2,9,25.5\n"
  })
}

test "a group is measured from the nearest placed core, past one that isn't placed yet"
    with scenarios {
  with_four_cores(() => {
    expect output("mappings")
      == "core,offset,splice_depth\nA1,0,0\nA1,10.5,10.5\nA2,0,10.5\nA2,1,11.5\n"
        + "A3,0,19\nA3,0.5,19.5\nA3,9,28\nC1,0,11\nC1,8.5,19.5\nC1,9,20\n"
  })
}

// The mappings of a site in which B1 is stretched to match A1, and C1 is tied near the end of that.
pub const even_mappings = """
  core,offset,splice_depth
  A1,0,0\nA1,1,1\nA1,8,8\nA1,9,9
  B1,0,0\nB1,1,1\nB1,7.499,7.998923\nB1,7.5,8\nB1,9,9.5
  C1,0,6.998923\nC1,1,7.998923\nC1,9,15.998923\n
  """

test "a tie to a third core leaves a stretched one where it was" with scenarios {
  with_store([], () => {
    seal_core("A1", 0, 9)
    seal_core("B1", 0, 9)
    seal_core("C1", 6, 9)
    run_all(["tie A1@1 B1@1", "tie A1@8 B1@7.5", "tie B1@7.499 C1@1", "publish"])
    expect output("mappings") == even_mappings
  })
}

test "two loops that share an interval are settled in order of their factors" with scenarios {
  with_six_cores(() => {
    expect output("mappings")
      == "core,offset,splice_depth\nA1,0,0\nA1,10.5,10.5\nA2,0,10.5\nA2,1,11.5\n"
        + "A3,0,19\nA3,0.5,19.5\nA3,1.5,20.6\nA3,9,28.1\n"
        + "C1,0,10.1\nC1,4.5,14.6\nC1,6.5,16.8\nC1,8.5,19.5\nC1,9,20\n"
        + "B1,0,13.6\nB1,1,14.6\nB1,7,20.6\nB1,9,22.6\n"
        + "D1,0,16.3\nD1,0.5,16.8\nD1,3.2,19.5\nD1,4,20.3\n"
  })
}

test "a retraction that opens one of two loops changes the next version, and no earlier one"
    with scenarios {
  with_untied_core(() => {
    expect output("retract 5") == "retracted tie 5\n"
    expect output("publish") == "published version 5\n"
    expect output("mappings")
      == "core,offset,splice_depth\nA1,0,0\nA1,10.5,10.5\nA2,0,10.5\nA2,1,11.5\n"
        + "A3,0,19\nA3,0.5,19.5\nA3,1.5,20.7\nA3,9,28.2\n"
        + "C1,0,10.2\nC1,4.5,14.7\nC1,6.5,17.1\nC1,8.5,19.5\nC1,9,20\n"
        + "B1,0,13.7\nB1,1,14.7\nB1,7,20.7\nB1,9,22.7\n"
        + "D1,0,16.6\nD1,0.5,17.1\nD1,4,20.6\nX1,0,20\nX1,12,32\n"
    expect output("versions") == "version,cores,ties\n1,4,1\n2,6,5\n3,6,5\n4,7,5\n5,7,4\n"
    expect output("marks --version 3") == marks_listed([
      `1,exclude,C1,7,8,"void, gas",active`,
      "2,exclude,A3,7.5,9,flow-in,active",
      "3,prefer,C1,7.5,8.5,,active",
    ])
    expect output("locate --version 4 --from 28.1 --to 33")
      == located(["piece,28.1,32,X1,8.1,12,{file_of_core("X1")},52,60", "gap,32,33,,,,,,"])
  })
}
