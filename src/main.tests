// The tests of each option are beside the module that carries it out, and use these helpers.
import server/scenarios { CommandResult, run_command, start_command, write_file }
import ./fixtures {
  identity, identity_listing, idle_assumption, lecture, syllogism, weak, weakened,
}
import ./samples { Small }

// Runs the real main on a simulated machine, which has the files `lemmas` and `lecture`.
pub fn with_tool(scene: fn()) {
  scenarios.run(main, autostart: false, files: [("lemmas", identity), ("lecture", lecture)], scene)
}

pub fn refusal(exit_code: u8, message: Str) -> CommandResult {
  CommandResult { exit_code, stderr: "unassume: {message}\n" }
}

test "a proof is read from a file or from standard input" with scenarios {
  with_tool(() => {
    expect run_command("lemmas") == CommandResult { stdout: identity_listing }
    expect run_command("", input: identity) == CommandResult { stdout: identity_listing }
  })
}

test "a reader that goes away ends the tool with 141" with scenarios {
  with_tool(() => {
    process = start_command("lemmas")
    process.close_output()
    expect process.wait_for_exit(1m) == 141
  })
}

test "--subst replaces a variable once, and leaves the others" with scenarios {
  with_tool(() => {
    expect run_command("--subst p/Np", input: weak) == CommandResult { stdout: "1. CNpCp1Np  A1\n" }
  })
}

test "--subst makes all its replacements at once, and keeps the notes" with scenarios {
  input = idle_assumption
  stdout = """
    1. CqCpq             A1       # step 2
    2. CCqCpqCCNabCqCpq  A1       # for step 3, to remove assumption 1
    3. CCNabCqCpq        MP 2, 1  # step 3

    """
  with_tool(() => {
    expect run_command("--explain --subst 'p/q,q/p , r / ~a -> b'", input)
      == CommandResult { stdout }
  })
}

test "--subst reaches the lines from a lemma" with scenarios {
  input = """
    lemma identity: p -> p
      1. assume p
      2. p -> p by discharge 1, 1
    theorem use: q -> p -> p
      1. p -> p        by identity
      2. q -> p -> p   by A1 1
    """
  stdout = """
    1. CNaCCNaNaNa                 A1       # for step 1, from identity
    2. CNaCNaNa                    A1       # for step 1, from identity
    3. CCNaCCNaNaNaCCNaCNaNaCNaNa  A2       # for step 1, from identity
    4. CCNaCNaNaCNaNa              MP 3, 1  # for step 1, from identity
    5. CNaNa                       MP 4, 2  # step 1
    6. CCNaNaCqCNaNa               A1       # for step 2, from A1
    7. CqCNaNa                     MP 6, 5  # step 2

    """
  with_tool(() => {
    expect run_command("--explain --subst p/Na", input) == CommandResult { stdout }
  })
}

test "--subst works with --show and --stages" with scenarios {
  command = "--stages --explain --show idle_assumption --subst 'r/Cab, p/¬c'"
  input = idle_assumption + weak
  stdout = """
    Stage 1, before step 3: Cab |- CNcCqNc
    1. CNcCqNc  A1       # step 2

    Stage 2, at the end: |- CCabCNcCqNc
    1. CNcCqNc              A1       # step 2
    2. CCNcCqNcCCabCNcCqNc  A1       # for step 3, to remove assumption 1
    3. CCabCNcCqNc          MP 2, 1  # step 3

    """
  with_tool(() => {
    expect run_command(command, input) == CommandResult { stdout }
  })
}

test "a wrong step is refused even if --subst would make it right" with scenarios {
  input = "theorem t: p -> q -> ~r\n  1. p -> q -> ~r by A1\n"
  with_tool(() => {
    expect run_command("--subst p/Nr", input)
      == refusal(1, "<stdin>:2: step 1: `p -> q -> ~r` isn't an instance of A1, `p -> q -> p`")
  })
}

test "a mistake in the list of --subst is refused before any file is read" with scenarios {
  rest = each("", "--stages", "missing", "wrong")
  with_tool(() => {
    write_file("wrong", "lemma a: p")
    expect run_command("--subst p/Ca {rest}", input: weak)
      == refusal(2, "--subst: column 5: expected a formula")
    expect run_command("--subst '' {rest}", input: weak)
      == refusal(2, "--subst: column 1: expected a variable")
    expect run_command("--subst 'p1/a, p1/b' {rest}", input: weak)
      == refusal(2, "--subst: p1 is named twice")
  })
}

test "--subst refuses a variable that isn't in the chosen theorem's statement" with scenarios {
  mode = each("", "--stages")
  only_in_steps = "lemma t: p -> p\n1. p -> q -> p by A1\n2. CpCCqpp by A1\n3. p -> p by A2 2, 1"
  with_tool(() => {
    expect run_command("{mode} --subst 'p/a, q7/b'", input: weak)
      == refusal(2, "--subst: q7 isn't in weak, `p -> p1 -> p`")
    expect run_command("{mode} --subst 'p/q, q/a'", input: only_in_steps)
      == refusal(2, "--subst: q isn't in t, `p -> p`")
    expect run_command("{mode} --subst q/a --show identity lemmas lecture")
      == refusal(2, "--subst: q isn't in identity, `p -> p`")
  })
}

test "any other mistake is reported before a variable that isn't in the statement" with scenarios {
  with_tool(() => {
    expect run_command("--subst z/a --show identity lemmas -", input: "lemma later: p")
      == refusal(1, "<stdin>:1: later has no steps")
    expect run_command("--subst z/a --show other lemmas")
      == refusal(2, "no lemma or theorem is named other")
  })
}

test "a second --subst is added to the first" with scenarios {
  with_tool(() => {
    expect run_command("--subst p/a --subst q/b", input: "theorem t: CpCqp\n1. CpCqp by A1")
      == CommandResult { stdout: "1. CaCba  A1\n" }
    expect run_command("--subst p/p1 --subst p1/Np", input: weak)
      == CommandResult { stdout: "1. Cp1CNpp1  A1\n" }
  })
}

test "each list is read by itself, and the leftmost mistake in them is reported" with scenarios {
  (lists, message) = each(
    ("--subst p1/a --subst 'p/b, p1/c'", "p1 is named twice"),
    ("--subst p/a --subst p/Cb", "p is named twice"),
    ("--subst p/Ca --subst p/b", "column 5: expected a formula"),
    ("--subst p/a --subst p1/", "column 4: expected a formula"),
    ("--subst p/a, --subst p1/b", "column 5: expected a variable"),
    ("--subst '' --subst p1/b", "column 1: expected a variable"),
    ("--subst z/a --subst p1/b --subst y/c", "z isn't in weak, `p -> p1 -> p`"),
  )
  with_tool(() => {
    expect run_command(lists, input: weak) == refusal(2, "--subst: {message}")
  })
}

table Target | typed: Str {
  p          | "p"
  q          | "q"
  r          | "r"
  absent     | "z"
}

data Item { target: Target, value: Small, starts_list: Bool }
type FewItems = List<Item> where 1 <= it.size <= 4

test "however replacements are shared out among lists, they count as one" (
  items: FewItems,
  stages: Bool,
) with scenarios {
  var apart = "", together = ""
  for at, item in items {
    typed = "{item.target.typed}/{item.value.formula().polish()}"
    apart.add(if at == 0 or item.starts_list { " --subst {typed}" } else { ",{typed}" })
    together.add(if at == 0 { " --subst {typed}" } else { ",{typed}" })
  }

  mode = if stages { "--stages" } else { "" }
  with_tool(() => {
    expect run_command(mode + apart, input: idle_assumption)
      == run_command(mode + together, input: idle_assumption)
  })
}

fn warning(counts: Str) -> Text {
  "unassume: --subst makes some rows the same, which leaves {counts} rows\n"
}

test "--subst says so if it leaves fewer rows, and otherwise says nothing" with scenarios {
  with_tool(() => {
    expect run_command("--subst r/q", input: syllogism)
      == CommandResult { stdout: "1. CCpqCCqqCpq  A1\n", stderr: warning("1 of 15") }
    expect run_command("--subst r/Nq", input: syllogism).stderr == ""
  })
}

// Without --subst, the stages have 5, 7, 13 and 15 rows.
test "with --stages, the counts are totals without the headings" with scenarios {
  with_tool(() => {
    shortened = run_command("--stages --subst r/q", input: syllogism)
    expect shortened.stdout.split_text("\n\n").map(stage => stage.lines().size - 1) == [3, 1, 3, 1]
    expect shortened.exit_code == 0 and shortened.stderr == warning("8 of 40")
    expect run_command("--stages --subst r/Nq", input: syllogism).stderr == ""
  })
}

test "--subst keeps the first of two rows that become the same, with a step's note" with scenarios {
  stdout = """
    1. CpCCppp                A1       # for step 2, to remove assumption 1
    2. CCpCCpppCCpCppCpp      A2       # for step 2, to remove assumption 1
    3. CCpCppCpp              MP 2, 1  # step 3
    4. CCCpCppCppCrCCpCppCpp  A1       # for step 4, from A1
    5. CrCCpCppCpp            MP 4, 3  # step 4

    """
  with_tool(() => {
    expect run_command("--explain --subst q/p", input: weakened)
      == CommandResult { stdout, stderr: warning("5 of 9") }
  })
}

test "the warning counts the stages before the first that loses a row" with scenarios {
  stdout = """
    Stage 1, before step 2: p |- p
    1. p  Hyp

    Stage 2, at the end: |- CNaCCpCppCpp
    1. CpCCppp                 A1
    2. CCpCCpppCCpCppCpp       A2
    3. CCpCppCpp               MP 2, 1
    4. CCCpCppCppCNaCCpCppCpp  A1
    5. CNaCCpCppCpp            MP 4, 3

    """
  with_tool(() => {
    expect run_command("--stages --subst q/p --subst r/Na", input: weakened)
      == CommandResult { stdout, stderr: warning("6 of 10") }
  })
}
