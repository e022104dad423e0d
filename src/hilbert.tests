import ./reader { read_formula }

fn line(polish: Str, reason: Reason) -> Line { Line { formula: read_formula(polish), reason } }

// The textbook proof of p -> p.
fn identity() -> List<Line> {
  [
    line("CpCCppp", :axiom(:simplification)),
    line("CCpCCpppCCpCppCpp", :axiom(:distribution)),
    line("CCpCppCpp", :modus_ponens(1, 0)),
    line("CpCpp", :axiom(:simplification)),
    line("Cpp", :modus_ponens(2, 3)),
  ]
}

test "a proof is accepted only for its last line" {
  expect Proof.check(identity(), read_formula("Cpp")) is not none
  expect Proof.check(identity(), read_formula(each("Cqq", "CpCpp"))) is none
  expect Proof.check([], read_formula("Cpp")) is none
}

test "a line with any reason but its right one is refused" {
  var lines = identity()
  at = each(0..5)
  other: Reason = if each(true, false) {
    :axiom(each(Axiom.all))
  } else {
    :modus_ponens(each(0..6), each(0..6))
  }

  if other == lines[at].reason { return }
  lines[at].reason = other
  expect Proof.check(lines, read_formula("Cpp")) is none
}

test "a proof has no assumptions, and cites no lemma" {
  reason = each(Reason.assumption, Reason.thesis(Frozen.of(Thesis.lemma("weak"))))
  expect Proof.check([line("CpCqp", reason)], read_formula("CpCqp")) is none
}

test "an axiom's variables stand for any formulas, but each for the same one throughout" {
  (axiom, schema): (Axiom, Str) = each(
    (:simplification, "CpCqp"),
    (:distribution, "CCpCqrCCpqCpr"),
    (:transposition, "CCNpNqCqp"),
  )
  expect axiom.has_instance(read_formula(schema))
  expect axiom.has_instance(read_formula(schema.replace("p", "NCst").replace("q", "Nr")))
  for at, letter in schema.bytes {
    if letter is 'a'..='z' and schema.bytes.count(other => other == letter) > 1 {
      expect not axiom.has_instance(read_formula("{schema[..at]}z{schema[at + 1..]}"))
    }
  }
}
