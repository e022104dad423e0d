import server/scenarios { CommandResult, run_command, write_file }
import ./fixtures { idle_assumption, weak }
import ./main { refusal, with_tool }
import ./samples { Small }

table Target | typed: Str {
  p          | "p"
  q          | "q"
  r          | "r"
  absent     | "z"
}

data Item { target: Target, value: Small, starts_list: Bool }

type FewItems = List<Item> where 1 <= it.size <= 4

test "a second --subst is added to the first" with scenarios {
  with_tool(() => {
    expect run_command("--subst p/a --subst q/b", input: "theorem t: CpCqp\n1. CpCqp by A1")
      == CommandResult { stdout: "1. CaCba  A1\n" }
    expect run_command("--subst p/p1 --subst p1/Np", input: weak)
      == CommandResult { stdout: "1. Cp1CNpp1  A1\n" }
  })
}

test "however replacements are shared out among lists, they count as one" (
  items: FewItems,
  stages: Bool,
) with scenarios {
  var apart = "", together = ""
  for at, item in items {
    typed = "{item.target.typed}/{item.value.formula().polish()}"
    apart.add(if at == 0 or item.starts_list { " --subst {typed}" } else { ",{typed}" })
    together.add(if at == 0 { " --subst {typed}" } else { ",{typed}" })
  }

  mode = if stages { "--stages" } else { "" }
  with_tool(() => {
    expect run_command(mode + apart, input: idle_assumption)
      == run_command(mode + together, input: idle_assumption)
  })
}

test "each list is read by itself, and the leftmost mistake in them is reported" with scenarios {
  (lists, message) = each(
    ("--subst p1/a --subst 'p/b, p1/c'", "p1 is named twice"),
    ("--subst p/a --subst p/Cb", "p is named twice"),
    ("--subst p/Ca --subst p/b", "column 5: expected a formula"),
    ("--subst p/a --subst p1/", "column 4: expected a formula"),
    ("--subst p/a, --subst p1/b", "column 5: expected a variable"),
    ("--subst '' --subst p1/b", "column 1: expected a variable"),
    ("--subst z/a --subst p1/b --subst y/c", "z isn't in weak, `p -> p1 -> p`"),
  )
  with_tool(() => {
    expect run_command(lists, input: weak) == refusal(2, "--subst: {message}")
  })
}

test "a mistake in the list of --subst is refused before any file is read" with scenarios {
  rest = each("", "--stages", "missing", "wrong")
  with_tool(() => {
    write_file("wrong", "lemma a: p")
    expect run_command("--subst p/Ca {rest}", input: weak)
      == refusal(2, "--subst: column 5: expected a formula")
    expect run_command("--subst '' {rest}", input: weak)
      == refusal(2, "--subst: column 1: expected a variable")
    expect run_command("--subst 'p1/a, p1/b' {rest}", input: weak)
      == refusal(2, "--subst: p1 is named twice")
  })
}

test "--subst refuses a variable that isn't in the chosen theorem's statement" with scenarios {
  mode = each("", "--stages")
  only_in_steps = "lemma t: p -> p\n1. p -> q -> p by A1\n2. CpCCqpp by A1\n3. p -> p by A2 2, 1"
  with_tool(() => {
    expect run_command("{mode} --subst 'p/a, q7/b'", input: weak)
      == refusal(2, "--subst: q7 isn't in weak, `p -> p1 -> p`")
    expect run_command("{mode} --subst 'p/q, q/a'", input: only_in_steps)
      == refusal(2, "--subst: q isn't in t, `p -> p`")
    expect run_command("{mode} --subst q/a --show identity lemmas lecture")
      == refusal(2, "--subst: q isn't in identity, `p -> p`")
  })
}

test "any other mistake is reported before a variable that isn't in the statement" with scenarios {
  with_tool(() => {
    expect run_command("--subst z/a --show identity lemmas -", input: "lemma later: p")
      == refusal(1, "<stdin>:1: later has no steps")
    expect run_command("--subst z/a --show other lemmas")
      == refusal(2, "no lemma or theorem is named other")
  })
}
