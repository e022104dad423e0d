import ./reader { read_formula }

fn Derivation.simplification(edit self, polish: Str) -> Size {
  @add_axiom(:simplification, read_formula(polish))
}

fn Derivation.spelled(self, last: Size) -> List<Text> {
  @proof_of(last).lines.map(line => line.formula.polish())
}

test "a proof has only the entries that its last line needs" {
  var derivation = Derivation.new()
  _ = derivation.assume(read_formula("r"))
  minor = derivation.simplification("CpCqp")
  _ = derivation.simplification("CqCqq")
  major = derivation.simplification("CCpCqpCrCpCqp")
  last = derivation.detach(major, minor)
  _ = derivation.simplification("CrCrr")
  expect derivation.spelled(last) == ["CpCqp", "CCpCqpCrCpCqp", "CrCpCqp"]
  expect derivation.proof_of(last).lines[2].reason == :modus_ponens(1, 0)
}

test "a formula that's proved is shared, even where assumptions lead to it again" {
  var derivation = Derivation.new()
  first = derivation.simplification("CpCqp")
  expect derivation.simplification("CpCqp") == first
  major = derivation.assume(read_formula("CrCpCqp"))
  minor = derivation.assume(read_formula("r"))
  expect derivation.detach(major, minor) == first
}

test "an entry depends on the later of its premises' assumptions" {
  var derivation = Derivation.new()
  outer = derivation.assume(read_formula("p"))
  inner = derivation.assume(read_formula("q"))
  axiom = derivation.simplification("CpCqp")
  middle = derivation.detach(axiom, outer)
  last = derivation.detach(middle, inner)
  expect derivation.entries[middle].depends_on == outer
  expect derivation.entries[last].depends_on == inner
}
