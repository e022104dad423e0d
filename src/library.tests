import server/scenarios { CommandResult, run_command, write_file }
import ./fixtures { identity_listing, theses }
import ./main { refusal, with_tool }

const more_theses: [u8] = embed "../test/more_theses.proof"

const second_try = """
  theorem same: p -> p
    1. assume p
    2.   assume ~p
    3.   p        by contradiction 2, 1, 2
    4. p -> p     by discharge 1, 3
    5. assume p
    6. p -> p     by discharge 5, 5
  """

// Written out, each of these lemmas is twice as long as the one before it.
fn doubling_lemmas() -> Text {
  var text = "lemma l0: Cpp\n1. assume p\n2. Cpp by discharge 1, 1\n"
  for at in 1..=40 {
    text.add("lemma l{at}: Cpp\n1. CCppCpp by l{at - 1}\n2. CpCCppCpp by A1 1\n")
    text.add("3. CpCCCppCppp by A1\n4. Cpp by A2 3, 2\n")
  }

  text
}

test "a first try that's left above a better one isn't printed" with scenarios {
  stdout = """
    1. CpCCppp            A1       # for step 6, to remove assumption 5
    2. CpCpp              A1       # for step 6, to remove assumption 5
    3. CCpCCpppCCpCppCpp  A2       # for step 6, to remove assumption 5
    4. CCpCppCpp          MP 3, 1  # for step 6, to remove assumption 5
    5. Cpp                MP 4, 2  # step 6

    """
  with_tool(() => {
    expect run_command("--explain", input: second_try) == CommandResult { stdout }
  })
}

test "a theorem gets nothing from a lemma's unused steps" with scenarios {
  with_tool(() => {
    write_file("lemmas", second_try)
    write_file("lecture", "theorem again: q -> q\n  1. q -> q by same\n")
    expect run_command("lemmas lecture")
      == CommandResult { stdout: identity_listing.replace("p", "q") }
  })
}

test "a mistake in an unused step is refused" with scenarios {
  input = "theorem t: p -> q -> p\n  1. p -> q -> q by A1\n  2. p -> q -> p by A1\n"
  with_tool(() => {
    expect run_command("", input)
      == refusal(1, "<stdin>:2: step 1: `p -> q -> q` isn't an instance of A1, `p -> q -> p`")
  })
}

test "the lemmas after the one that's shown aren't written out" with scenarios {
  stdout = """
     1. CCppCCCppCppCpp                      A1
     2. CCppCCppCpp                          A1
     3. CCCppCCCppCppCppCCCppCCppCppCCppCpp  A2
     4. CCCppCCppCppCCppCpp                  MP 3, 1
     5. CCppCpp                              MP 4, 2
     6. CCCppCppCpCCppCpp                    A1
     7. CpCCppCpp                            MP 6, 5
     8. CpCCCppCppp                          A1
     9. CCpCCCppCpppCCpCCppCppCpp            A2
    10. CCpCCppCppCpp                        MP 9, 8
    11. Cpp                                  MP 10, 7

    """
  with_tool(() => {
    expect run_command("--show l1", input: doubling_lemmas()) == CommandResult { stdout }
  })
}

test "a lemma that only an unused step cites isn't written out" with scenarios {
  input = "theorem t: CqCpp\n1. Cpp by l40\n2. Cpp by l0\n3. CqCpp by A1 2\n"
  stdout = """
    1. CpCCppp            A1       # for step 2, from l0
    2. CpCpp              A1       # for step 2, from l0
    3. CCpCCpppCCpCppCpp  A2       # for step 2, from l0
    4. CCpCppCpp          MP 3, 1  # for step 2, from l0
    5. Cpp                MP 4, 2  # step 2
    6. CCppCqCpp          A1       # for step 3, from A1
    7. CqCpp              MP 6, 5  # step 3

    """
  with_tool(() => {
    write_file("chain", doubling_lemmas())
    expect run_command("--explain chain -", input) == CommandResult { stdout }
  })
}

test "a lemma that isn't written out is still checked" with scenarios {
  input = doubling_lemmas().replace("CCppCpp by l39", "CCppCpq by l39")
  with_tool(() => {
    expect run_command("--show l1", input)
      == refusal(1, "<stdin>:200: step 1: `(p -> p) -> p -> q` isn't an instance of l39, `p -> p`")
  })
}

test "250 theses are checked without being written out" with scenarios {
  stdout = """
    Stage 1, at the end: |- CCNpqCCNrCCqppCCqpp
    1. CCCCCCCCqpprrssCCqppCCNrCCqppCCqpp                      Lemma t224
    2. CCCCCCCCCqpprrssCCqppCCNrCCqppCCqppCCNpqCCNrCCqppCCqpp  Lemma t14
    3. CCNpqCCNrCCqppCCqpp                                     MP 2, 1

    """
  with_tool(() => {
    write_file("theses", concat([theses, more_theses]))
    expect run_command("--stages theses") == CommandResult { stdout }
    expect run_command("--show t1 theses").stdout.lines().size == 15
  })
}
