// Making, refusing and retracting ties.
import server/scenarios { run_command }
import ../main { expect_refusal, output, seal_a1, seal_a2, seal_b1, spliced, with_store }
import ./shared_site { with_untied_core }

test "a tie is recorded once, whichever way round it's given" with scenarios {
  with_store([seal_a1, seal_b1], () => {
    expect output("tie A1@7.50 B1@3") == "tie 1: A1@7.5 = B1@3\n"
    expect output("tie B1@3 A1@7.5") == "tie 1: B1@3 = A1@7.5\n"
    expect output("tie B1@9 A1@9") == "tie 2: B1@9 = A1@9\n"
    expect output("ties")
      == "tie,point,same_layer_as,status\n1,A1@7.5,B1@3,active\n2,B1@9,A1@9,active\n"
  })
}

test "a refused tie is explained" with scenarios {
  with_store([seal_a1, seal_b1, seal_a2, "tie A1@7 B1@2", "tie B1@8 A2@1"], () => {
    expect_refusal("tie A1@8 B1@1", "the tie contradicts tie 1, which puts B1@1 above A1@8")
    expect_refusal("tie A1@7 B1@3", "the tie contradicts tie 1, which puts A1@7 above B1@3")
    expect_refusal("tie A2@2 A1@3", "the tie contradicts ties 1, 2, which put A1@3 above A2@2")
    expect_refusal(
      "tie A1@5 A1@4",
      "the tie would break the order of layers within a core, which has A1@4 above A1@5",
    )

    expect_refusal("tie A1@4 A1@4", "a tie needs two different points")
    expect_refusal("tie A1@4 C1@4", "there's no core C1")
    expect_refusal("tie A1@9.1 B1@4", "A1@9.1 is outside its core, which is 9 m long")
    expect run_command("s tie A1 B1@4").exit_code == 2
  })
}

test "a tie that crosses one of a loop's ties is refused" with scenarios {
  with_untied_core(() => {
    expect_refusal("tie B1@2 C1@4", "the tie contradicts tie 2, which puts C1@4 above B1@2")
  })
}

test "a retracted tie stays on record, and makes way for one that contradicts it" with scenarios {
  with_store(spliced, () => {
    first = output("read")
    expect_refusal("tie A1@7 B1@3", "the tie contradicts tie 1, which puts A1@7 above B1@3")
    expect output("retract 1") == "retracted tie 1\n" and output("retract 1") == "retracted tie 1\n"
    expect output("tie A1@7 B1@3") == "tie 3: A1@7 = B1@3\n"
    expect_refusal("tie A1@7 B1@2", "the tie contradicts tie 3, which puts B1@2 above A1@7")
    expect_refusal("retract 4", "there's no tie 4")
    expect output("ties").lines()[1] == "1,A1@7,B1@2,retracted"

    expect output("publish") == "published version 2\n"
    expect output("mappings").contains("B1,3,7\n") and output("read --version 1") == first
  })
}
