// What `locate` and `read` give with `--core`.
import server/scenarios { CommandResult, run_command }
import ../main {
  b1, densities, expect_refusal, file_of, located, output, run_all, seal_a1, seal_b1, spliced,
  spliced_header, stored_contents, with_store,
}
import ./shared_site { file_of_core, with_marked_cores }

test "one core is read at its spliced depths, even where the splice passes over it" with scenarios {
  with_marked_cores(() => {
    expect output("read --core B1") == densities + "14.6,B1,1,1.4\n20.6,B1,7,1.6\n"
    expect output("read --core B1 --from 14.6 --to 20.6") == densities + "14.6,B1,1,1.4\n"
    expect output("read --core A2 --version 1") == densities + "11,A2,0.5,1.3\n"
    expect output("locate --core B1")
      == located(["piece,13.6,22.6,B1,0,9,{file_of_core("B1")},15,27"])
    expect output("locate --core D1 --from 16.8 --to 40")
      == located(["piece,16.8,20.3,D1,0.5,4,{file_of_core("D1")},15,21"])
    expect output("locate --core A3 --version 2 --to 20.05")
      == located(["piece,19,20.05,A3,0,1,{file_of_core("A3")},15,23"])
    expect_refusal(
      "read --core B1 --version 1",
      "core B1 was sealed after this version was published",
    )

    for range in ["--from 11.5 --to 40", "--to 10.5", "--from 11 --to 11", "--from 50"] {
      expect output("locate --core A2 {range}") == located([])
      expect output("read --core A2 {range}") == densities
    }
  })
}

test "a core that a version doesn't have is refused" with scenarios {
  with_store([seal_a1], () => {
    query = each("read", "locate")
    expect_refusal("{query} --core A1", "no version has been published yet")
    run_all(["publish", seal_b1])

    too_late = "core B1 was sealed after this version was published"
    expect_refusal("{query} --core B1", too_late)
    _ = output("publish")
    expect_refusal("{query} --core B1 --version 1", too_late)
    expect_refusal("{query} --core b1", "there's no core b1")
    expect_refusal("{query} --core B1 --version 3", "there's no version 3. The latest is 2")
    expect run_command("s {query} --core ../A1").exit_code == 2
  })
}

test "one core is read without what that version excludes, whatever is marked later"
    with scenarios {
  with_marked_cores(() => {
    _ = output("exclude C1 --to 2")
    expect output("locate --core C1") == located([
      "piece,10.1,17.475,C1,0,7,{file_of_core("C1")},15,21",
      "excluded,17.475,18.825,,,,,,",
      "piece,18.825,20,C1,8,9,{file_of_core("C1")},21,29",
    ])
    expect run_command("s read --core A3") == CommandResult {
      stdout: densities + "19.5,A3,0.5,1.5\n",
      stderr: "gap: only excluded sediment covers 26.6 to 28.1 m\n",
    }

    expect output("read --core A3 --version 2") == densities + "19.5,A3,0.5,1.5\n27.1,A3,8,1.6\n"
  })
}

test "one core has all the version's columns, and reading it writes nothing" with scenarios {
  with_store(spliced, () => {
    before = stored_contents()
    expect output("read --core B1")
      == spliced_header + "6,B1,1,,red\n8,B1,3,,\"gray, dark\"\n10.5,B1,5.50,,blue\n13,B1,8,,tan\n"
    expect output("locate --core B1") == located(["piece,5,14,B1,0,9,{file_of(b1)},14,55"])
    expect stored_contents() == before
  })
}
