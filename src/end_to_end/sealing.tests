// Making a store, and sealing cores into it.
import server/scenarios { CommandResult, read_file, run_command, write_file }
import ../main {
  a1, a2, b1, expect_refusal, file_of, output, seal_a1, seal_b1, stored_contents, with_machine,
  with_store,
}
import ./shared_site { with_untied_core }

test "only init makes a store, and only in an empty folder" with scenarios {
  with_machine(() => {
    expect_refusal("cores", "there's no store here. Make one with init")
    expect_refusal(seal_a1, "there's no store here. Make one with init")
    write_file("s/notes.txt", "mine")
    expect_refusal("init", "a new store needs an empty folder")
    write_file("s/cores/mine.csv", a1)
    expect_refusal("cores", "there's no store here. Make one with init")
  })
}

test "a sealed file is kept byte for byte" with scenarios {
  with_store([], () => {
    expect output(seal_b1) == "sealed B1 with 4 samples\n"
    expect output("cores") == "core,hole,top,length,samples,file\nB1,B,4,9,4,{file_of(b1)}\n"
    expect read_file("s/{file_of(b1)}") == b1
  })
}

test "a sealed core can be sealed again, but only as it was" with scenarios {
  with_store([seal_a1], () => {
    listed = output("cores")
    expect run_command("s seal A1 - --hole A --top 0 --length 9", input: a1).exit_code == 0
    expect output("init") == "" and output("cores") == listed

    reason = "core A1 is already sealed, and can't be changed"
    expect_refusal("seal A1 a2.csv --hole A --top 0 --length 9", reason)
    expect_refusal("seal A1 a1.csv --hole A --top 1 --length 9", reason)
    expect read_file("s/{file_of(a1)}") == a1 and read_file("s/{file_of(a2)}") is none
  })
}

test "a core with a bad file or a bad option isn't sealed" with scenarios {
  with_store([], () => {
    expect_refusal(
      "seal A1 a1.csv --hole A --top 0 --length 8",
      "line 6: offset 8 isn't less than the core's length",
    )

    expect run_command("s seal A1 x --hole A --top 0 --length 9")
      == CommandResult { exit_code: 3, stderr: "splice: \"x\": no such file or folder\n" }
    for options in ["--top 0 --length 0", "--top -1 --length 9", "--top 0.0000001 --length 9"] {
      expect run_command("s seal A1 a1.csv --hole A {options}").exit_code == 2
    }

    expect run_command("s seal ../A1 a1.csv --hole A --top 0 --length 9").exit_code == 2
  })
}

test "a core whose offsets are out of order isn't sealed" with scenarios {
  with_untied_core(() => {
    (before, file) = (stored_contents(), "offset,density\n2,1.1\n1.5,1.2\n")
    expect run_command("s seal E1 - --hole E --top 30 --length 9", input: file)
      == CommandResult { exit_code: 1, stderr: "splice: line 3: offset 1.5 is out of order\n" }
    expect stored_contents() == before
  })
}
