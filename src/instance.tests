import ./deduction { discharge }
import ./reader { read_formula }

// Proves p -> (p -> q) -> q.
fn assertion() -> Proof {
  var work = Derivation.new()
  p = work.assume(read_formula("p"))
  p_q = work.assume(read_formula("Cpq"))
  inner = discharge(edit work, p_q, work.detach(p_q, p))
  last = discharge(edit work, p, inner)
  work.proof_of(last)
}

test "any formulas can replace a lemma's variables" (p: Formula, q: Formula) {
  var work = Derivation.new()
  wanted = implies(p, implies(implies(p, q), q))
  last = add_instance(edit work, assertion(), wanted) else panic("it's an instance")
  expect work.proof_of(last).conclusion == wanted
}

test "variables are replaced all at once" {
  var work = Derivation.new()
  expect add_instance(edit work, assertion(), read_formula("CqCCqpp")) is not none
}

test "a formula that isn't an instance is refused" {
  var work = Derivation.new()
  wanted = read_formula(each("CpCCrqq", "CpCCpqp", "CpCpq", "NCpCCpqq", "p"))
  expect add_instance(edit work, assertion(), wanted) is none
}

test "a second use of the same instance adds nothing" {
  var work = Derivation.new()
  first = add_instance(edit work, assertion(), read_formula("CNrCCNrss"))
  size = work.entries.size
  expect add_instance(edit work, assertion(), read_formula("CNrCCNrss")) == first
  expect work.entries.size == size
}

fn citing_assertion() -> Derivation {
  Derivation.new(Map.of_pairs([(Thesis.lemma("assertion"), assertion().conclusion)]))
}

test "an instance that's cited is one entry, which is shared" {
  var work = citing_assertion()
  wanted = read_formula("CNrCCNrss")
  expect cite_instance(edit work, :lemma("assertion"), wanted) == 0
  expect cite_instance(edit work, :lemma("assertion"), wanted) == 0
  expect work.entries.size == 1 and work.entries[0].formula == wanted
  expect work.entries[0].reason is :thesis(:lemma("assertion"))
}

test "only an instance can be cited" {
  var work = citing_assertion()
  expect cite_instance(edit work, :lemma("assertion"), read_formula("CpCCpqp")) is none
}
