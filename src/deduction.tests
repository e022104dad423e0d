import ./reader { read_formula }

fn spelled(work: Derivation, last: Size) -> List<Text> {
  work.proof_of(last).lines.map(line => line.formula.polish())
}

test "an assumption implies itself, in five lines" {
  var work = Derivation.new()
  p = work.assume(read_formula("p"))
  last = discharge(edit work, p, p)
  expect spelled(work, last) == ["CpCCppp", "CpCpp", "CCpCCpppCCpCppCpp", "CCpCppCpp", "Cpp"]
}

test "a step that doesn't depend on the assumption is put under it only where it's needed" {
  var work = Derivation.new()
  s = work.assume(read_formula("s"))
  minor = work.add_axiom(:simplification, read_formula("CpCqp"))
  major = work.add_axiom(:simplification, read_formula("CCpCqpCrCpCqp"))
  last = discharge(edit work, s, work.detach(major, minor))
  expect spelled(work, last)
    == ["CpCqp", "CCpCqpCrCpCqp", "CrCpCqp", "CCrCpCqpCsCrCpCqp", "CsCrCpCqp"]
}

test "a step that depends only on outer assumptions is left alone by an inner one" {
  var work = Derivation.new()
  p_q = work.assume(read_formula("Cpq"))
  q_r = work.assume(read_formula("Cqr"))
  p = work.assume(read_formula("p"))
  s = work.assume(read_formula("s"))
  r = work.detach(q_r, work.detach(p_q, p))
  before = work.entries.size
  _ = discharge(edit work, s, r)
  expect work.entries[before..].map(entry => entry.formula.polish()) == ["CrCsr", "Csr"]
}

test "nested assumptions are discharged from the innermost out" {
  var work = Derivation.new()
  p = work.assume(read_formula("p"))
  p_q = work.assume(read_formula("Cpq"))
  inner = discharge(edit work, p_q, work.detach(p_q, p))
  expect work.entries[inner].formula.polish() == "CCpqq" and work.entries[inner].depends_on == p
  last = discharge(edit work, p, inner)
  expect work.proof_of(last).conclusion.polish() == "CpCCpqq"
}
