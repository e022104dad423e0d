import server/scenarios { CommandResult, run_command }
import ./main { with_tool }

test "--explain says which step each line comes from" with scenarios {
  input = """
    theorem t: r -> q -> p -> p
    h. assume r
    a.   p -> p by identity
    b.   q -> p -> p by A1 a
    c. r -> q -> p -> p by discharge h, b
    """
  stdout = """
    1. CpCCppp            A1       # for step a, from identity
    2. CpCpp              A1       # for step a, from identity
    3. CCpCCpppCCpCppCpp  A2       # for step a, from identity
    4. CCpCppCpp          MP 3, 1  # for step a, from identity
    5. Cpp                MP 4, 2  # step a
    6. CCppCqCpp          A1       # for step b, from A1
    7. CqCpp              MP 6, 5  # step b
    8. CCqCppCrCqCpp      A1       # for step c, to remove assumption h
    9. CrCqCpp            MP 8, 7  # step c

    """
  with_tool(() => {
    expect run_command("--explain lemmas -", input) == CommandResult { stdout }
  })
}

// Steps x and y only make the three above them used.
test "--explain names a shared line for the first step that states it" with scenarios {
  input = """
    theorem t: p -> q -> p -> p
    h. assume p
    i.   assume p
    j.   p -> p by discharge i, i
    k.   p -> p by identity
    l.   p -> p -> p by A1
    x.   p -> p by A1 j, l
    y.   p -> p by A1 k, x
    m.   q -> p -> p by A1 y
    n. p -> q -> p -> p by discharge h, m
    """
  stdout = """
    1. CpCCppp            A1       # for step j, to remove assumption i
    2. CpCpp              A1       # step l
    3. CCpCCpppCCpCppCpp  A2       # for step j, to remove assumption i
    4. CCpCppCpp          MP 3, 1  # for step j, to remove assumption i
    5. Cpp                MP 4, 2  # step j
    6. CCppCqCpp          A1       # for step m, from A1
    7. CqCpp              MP 6, 5  # step m
    8. CCqCppCpCqCpp      A1       # for step n, to remove assumption h
    9. CpCqCpp            MP 8, 7  # step n

    """
  with_tool(() => {
    expect run_command("--explain lemmas -", input) == CommandResult { stdout }
  })
}

// Step b has proved step c's formula already, so the last line that step c adds isn't its own.
// Steps e and f only make them used.
test "--explain gives the last line that a step adds to that step" with scenarios {
  input = """
    lemma weaker: r -> p -> q -> p
    1. p -> q -> p by A1
    2. r -> p -> q -> p by A1 1
    theorem t: r -> (p -> q -> p) -> (q -> p) -> p -> q -> p
    a. p -> q -> p by A1
    b. (q -> p) -> p -> q -> p by A1
    c. (q -> p) -> p -> q -> p by A1 a
    d. r -> (p -> q -> p) -> (q -> p) -> p -> q -> p by weaker
    e. (q -> p) -> p -> q -> p by A1 b, c
    f. r -> (p -> q -> p) -> (q -> p) -> p -> q -> p by A1 d, e
    """
  with_tool(() => {
    output = run_command("--explain", input).stdout
    notes = output.lines().map(row => Text(row.cut_text("# ").1 else ""))
    expect notes == ["for step c, from A1", "for step d, from weaker", "step d"]
  })
}

test "--explain gives all of a contradiction's lines to its step" with scenarios {
  input = """
    theorem t: r -> ~~(p -> q -> p)
    a. p -> q -> p by A1
    h. assume ~(p -> q -> p)
    b. ~~(p -> q -> p) by contradiction h, a, h
    c. r -> ~~(p -> q -> p) by A1 b
    """
  with_tool(() => {
    output = run_command("--explain", input).stdout
    notes = output.lines().map(row => Text(row.cut_text("# ").1 else ""))
    expect notes.first() == "step a"
    expect notes[1..notes.size - 3].all(note => note == "for step b, to refute assumption h")
    expect notes.last_items(3) == ["step b", "for step c, from A1", "step c"]
  })
}

test "--explain doesn't name an unused step" with scenarios {
  input = """
    theorem t: r -> q -> p -> q
      1. assume r
      2.   q -> p -> q      by A1
      3.   q -> p -> q      by A1
      4. r -> q -> p -> q   by discharge 1, 3
    """
  stdout = """
    1. CqCpq          A1       # step 3
    2. CCqCpqCrCqCpq  A1       # for step 4, to remove assumption 1
    3. CrCqCpq        MP 2, 1  # step 4

    """
  with_tool(() => {
    expect run_command("--explain", input) == CommandResult { stdout }
  })
}

test "a row has the first note that's a step's own, or else the first, whatever their words" (
  notes: List<Note>,
  formula: Formula,
) {
  var sources = Map<Formula, Size>()
  for at in 0..notes.size { offer_note(edit sources, formula, notes, at) }
  expect sources.get(formula).map(at => notes[at])
    == (notes.first_where(note => note.is_own) else notes.first())
}
