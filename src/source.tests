import server/scenarios { CommandResult, run_command, write_file }
import ./fixtures { identity, identity_listing, lecture }
import ./main { refusal, with_tool }

test "a later file can use the lemmas of an earlier one" with scenarios {
  with_tool(() => {
    stdout = identity_listing + "6. CCppCqCpp          A1\n7. CqCpp              MP 6, 5\n"
    expect run_command("lemmas lecture") == CommandResult { stdout }
    expect run_command("lemmas -", input: lecture) == CommandResult { stdout }
    expect run_command("lecture lemmas")
      == refusal(1, "lecture:2: step 1: identity isn't a rule, an axiom or an earlier lemma")
  })
}

test "a name can be used once in all the files" with scenarios {
  with_tool(() => {
    expect run_command("lemmas -", input: identity)
      == refusal(1, "<stdin>:1: the name identity is taken")
  })
}

test "only the first mistake is reported, and in a file an unreadable line is first"
    with scenarios {
  with_tool(() => {
    write_file("wrong", "lemma a: p\nlemma b: q")
    expect run_command("wrong -", input: "?") == refusal(1, "wrong:1: a has no steps")
    expect run_command("", input: "lemma a: p\nlemma b: (q\n?")
      == refusal(1, "<stdin>:2: column 12: expected `)`")
  })
}

test "input that's missing, empty or unreadable is refused" with scenarios {
  with_tool(() => {
    write_file("latin2", [u8(0xb1)])
    expect run_command("latin2") == refusal(2, "latin2: it isn't UTF-8 text")
    expect run_command("x") == refusal(2, "x: no such file or folder")
    expect run_command("", input: "# Soon.")
      == refusal(1, "<stdin>: there's no lemma or theorem to translate")
    expect run_command("", input: "lemma a: (p") == refusal(1, "<stdin>:1: column 12: expected `)`")
  })
}

test "--show chooses the proof, and the others are still checked" with scenarios {
  with_tool(() => {
    expect run_command("--show identity lemmas lecture")
      == CommandResult { stdout: identity_listing }
    expect run_command("--show identity lemmas -", input: "lemma later: p")
      == refusal(1, "<stdin>:1: later has no steps")
    expect run_command("--show other lemmas") == refusal(2, "no lemma or theorem is named other")
  })
}

test "of two --show, the last counts" with scenarios {
  with_tool(() => {
    expect run_command("--show other --show identity lemmas lecture")
      == CommandResult { stdout: identity_listing }
  })
}

test "a last file with no proof in it is refused" with scenarios {
  empty = each("", "# Lecture 3\n\n")
  with_tool(() => {
    write_file("lecture.proof", empty)
    expect run_command("lemmas lecture.proof")
      == refusal(1, "lecture.proof: there's no lemma or theorem to translate")
    expect run_command("lemmas -", input: empty)
      == refusal(1, "<stdin>: there's no lemma or theorem to translate")
  })
}

test "any other mistake is reported before an empty last file" with scenarios {
  with_tool(() => {
    write_file("empty", "")
    expect run_command("lemmas - empty", input: "lemma a: p")
      == refusal(1, "<stdin>:1: a has no steps")
    expect run_command("x empty") == refusal(2, "x: no such file or folder")
  })
}

test "an earlier file may be empty, and with --show any file may be" with scenarios {
  with_tool(() => {
    write_file("empty", "")
    expect run_command("empty lemmas") == CommandResult { stdout: identity_listing }
    expect run_command("--show identity empty lemmas empty")
      == CommandResult { stdout: identity_listing }
    expect run_command("--show other empty") == refusal(2, "no lemma or theorem is named other")
  })
}

test "a file whose lines end with CR isn't taken for one long comment" with scenarios {
  with_tool(() => {
    expect run_command("lemmas -", input: "# Lecture 3\rtheorem wrong: p\r1. p by A1\r")
      == refusal(1, "<stdin>:3: step 1: `p` isn't an instance of A1, `p -> q -> p`")
  })
}

test "pasted and joined text is read" with scenarios {
  input = "\u{feff}lemma weak: p -> q -> p\n  1. p -> q -> p by A1\n"
    + "\u{feff}theorem\u{a0}t:\u{a0}r\u{a0}->\u{a0}s -> r\u{a0}\n\u{a0}\u{a0}\n"
    + "\u{a0}\u{a0}1.\u{a0}r -> s -> r\u{a0}by\u{a0}weak\n"
  with_tool(() => {
    expect run_command("", input) == CommandResult { stdout: "1. CrCsr  A1\n" }
  })
}

test "several byte-order marks in a row are passed over" with scenarios {
  input = "lemma one: p -> q -> p\n  1. p -> q -> p by A1\n"
    + "\u{feff}\u{feff}\u{feff}theorem two: q -> q -> q\n  1. q -> q -> q by one\n"
  with_tool(() => {
    expect run_command("", input) == CommandResult { stdout: "1. CqCqq  A1\n" }
  })
}

test "an invisible character that's refused is named" with scenarios {
  with_tool(() => {
    expect run_command("", input: "theorem t: p -> q -> p\n  1. p -> q -> p\u{200b} by A1\n")
      == refusal(1, "<stdin>:2: column 17: expected `->`, or `by` and a reason (found U+200B)")
  })
}

test "b and y are variables, even with a space on each side" with scenarios {
  with_tool(() => {
    expect run_command("", input: "theorem t: CCbyCqCby\n  1. CC by Cq C by by A1\n")
      == CommandResult { stdout: "1. CCbyCqCby  A1\n" }
  })
}

test "an arrow is a level of nesting only for its right side" with scenarios {
  infix = "(".repeat(600) + "q" + " -> q)".repeat(600)
  polish = "C".repeat(600) + "q".repeat(601)
  with_tool(() => {
    expect run_command("", input: "theorem deep: CpC{infix}p\n  1. CpC{polish}p by A1\n")
      == CommandResult { stdout: "1. CpC{polish}p  A1\n" }
  })
}
