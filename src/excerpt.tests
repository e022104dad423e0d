import ./reader { read_formula }

fn assumed(polish: Str) -> Line { Line { formula: read_formula(polish), reason: :assumption } }

fn detached(polish: Str, major: Size, minor: Size) -> Line {
  Line { formula: read_formula(polish), reason: :modus_ponens(major, minor) }
}

test "an excerpt has only the lines that its last rests on, in their order" {
  lines = [assumed("r"), assumed("p"), assumed("s"), assumed("Cpq"), detached("q", 3, 1)]
  expect excerpt(lines, 4) == [assumed("p"), assumed("Cpq"), detached("q", 1, 0)]
  expect excerpt(lines, 2) == [assumed("s")]
}

// It derives q twice, from different assumptions.
fn twice() -> List<Line> {
  [
    assumed("p"),
    assumed("Cpq"),
    assumed("r"),
    assumed("Crq"),
    assumed("CqCqs"),
    detached("q", 1, 0),
    detached("q", 3, 2),
    detached("Cqs", 4, 6),
  ]
}

test "the first derivation of a formula is kept, and what only the second needed is dropped" {
  expect excerpt(twice() + [detached("s", 7, 5)], 8) == [
    assumed("p"),
    assumed("Cpq"),
    assumed("CqCqs"),
    detached("q", 1, 0),
    detached("Cqs", 2, 3),
    detached("s", 4, 3),
  ]
}

test "an earlier derivation doesn't count unless the last line rests on it" {
  expect excerpt(twice(), 7)
    == [assumed("r"), assumed("Crq"), assumed("CqCqs"), detached("q", 1, 0), detached("Cqs", 2, 3)]
}

test "an excerpt ends at the first derivation of its own formula" {
  lines = [assumed("p"), assumed("Cpp"), detached("p", 1, 0)]
  expect excerpt(lines, 2) == [assumed("p")]
}
