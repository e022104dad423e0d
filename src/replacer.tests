import server/scenarios { CommandResult, run_command }
import ./fixtures { idle_assumption, syllogism, weak, weakened }
import ./main { refusal, with_tool }

fn warning(counts: Str) -> Text {
  "unassume: --subst makes some rows the same, which leaves {counts} rows\n"
}

test "--subst replaces a variable once, and leaves the others" with scenarios {
  with_tool(() => {
    expect run_command("--subst p/Np", input: weak) == CommandResult { stdout: "1. CNpCp1Np  A1\n" }
  })
}

test "--subst makes all its replacements at once, and keeps the notes" with scenarios {
  input = idle_assumption
  stdout = """
    1. CqCpq             A1       # step 2
    2. CCqCpqCCNabCqCpq  A1       # for step 3, to remove assumption 1
    3. CCNabCqCpq        MP 2, 1  # step 3

    """
  with_tool(() => {
    expect run_command("--explain --subst 'p/q,q/p , r / ~a -> b'", input)
      == CommandResult { stdout }
  })
}

test "--subst reaches the lines from a lemma" with scenarios {
  input = """
    lemma identity: p -> p
      1. assume p
      2. p -> p by discharge 1, 1
    theorem use: q -> p -> p
      1. p -> p        by identity
      2. q -> p -> p   by A1 1
    """
  stdout = """
    1. CNaCCNaNaNa                 A1       # for step 1, from identity
    2. CNaCNaNa                    A1       # for step 1, from identity
    3. CCNaCCNaNaNaCCNaCNaNaCNaNa  A2       # for step 1, from identity
    4. CCNaCNaNaCNaNa              MP 3, 1  # for step 1, from identity
    5. CNaNa                       MP 4, 2  # step 1
    6. CCNaNaCqCNaNa               A1       # for step 2, from A1
    7. CqCNaNa                     MP 6, 5  # step 2

    """
  with_tool(() => {
    expect run_command("--explain --subst p/Na", input) == CommandResult { stdout }
  })
}

test "--subst works with --show and --stages" with scenarios {
  command = "--stages --explain --show idle_assumption --subst 'r/Cab, p/¬c'"
  input = idle_assumption + weak
  stdout = """
    Stage 1, before step 3: Cab |- CNcCqNc
    1. CNcCqNc  A1       # step 2

    Stage 2, at the end: |- CCabCNcCqNc
    1. CNcCqNc              A1       # step 2
    2. CCNcCqNcCCabCNcCqNc  A1       # for step 3, to remove assumption 1
    3. CCabCNcCqNc          MP 2, 1  # step 3

    """
  with_tool(() => {
    expect run_command(command, input) == CommandResult { stdout }
  })
}

test "a wrong step is refused even if --subst would make it right" with scenarios {
  input = "theorem t: p -> q -> ~r\n  1. p -> q -> ~r by A1\n"
  with_tool(() => {
    expect run_command("--subst p/Nr", input)
      == refusal(1, "<stdin>:2: step 1: `p -> q -> ~r` isn't an instance of A1, `p -> q -> p`")
  })
}

test "--subst keeps the first of two rows that become the same, with a step's note" with scenarios {
  stdout = """
    1. CpCCppp                A1       # for step 2, to remove assumption 1
    2. CCpCCpppCCpCppCpp      A2       # for step 2, to remove assumption 1
    3. CCpCppCpp              MP 2, 1  # step 3
    4. CCCpCppCppCrCCpCppCpp  A1       # for step 4, from A1
    5. CrCCpCppCpp            MP 4, 3  # step 4

    """
  with_tool(() => {
    expect run_command("--explain --subst q/p", input: weakened)
      == CommandResult { stdout, stderr: warning("5 of 9") }
  })
}

test "--subst says so if it leaves fewer rows, and otherwise says nothing" with scenarios {
  with_tool(() => {
    expect run_command("--subst r/q", input: syllogism)
      == CommandResult { stdout: "1. CCpqCCqqCpq  A1\n", stderr: warning("1 of 15") }
    expect run_command("--subst r/Nq", input: syllogism).stderr == ""
  })
}

// Without --subst, the stages have 5, 7, 13 and 15 rows.
test "with --stages, the warning of lost rows gives totals without the headings" with scenarios {
  with_tool(() => {
    shortened = run_command("--stages --subst r/q", input: syllogism)
    expect shortened.stdout.split_text("\n\n").map(stage => stage.lines().size - 1) == [3, 1, 3, 1]
    expect shortened.exit_code == 0 and shortened.stderr == warning("8 of 40")
    expect run_command("--stages --subst r/Nq", input: syllogism).stderr == ""
  })
}

test "the warning counts the stages before the first that loses a row" with scenarios {
  stdout = """
    Stage 1, before step 2: p |- p
    1. p  Hyp

    Stage 2, at the end: |- CNaCCpCppCpp
    1. CpCCppp                 A1
    2. CCpCCpppCCpCppCpp       A2
    3. CCpCppCpp               MP 2, 1
    4. CCCpCppCppCNaCCpCppCpp  A1
    5. CNaCCpCppCpp            MP 4, 3

    """
  with_tool(() => {
    expect run_command("--stages --subst q/p --subst r/Na", input: weakened)
      == CommandResult { stdout, stderr: warning("6 of 10") }
  })
}
