test "the arrow groups to the right, and negation binds tighter" {
  expect read_formula("p -> q -> r").polish() == "CpCqr"
  expect read_formula("(p -> q) -> r").polish() == "CCpqr"
  expect read_formula("~p->~~q1").polish() == "CNpNNq1"
  expect read_formula("¬(p → q)").polish() == "NCpq"
}

test "the two notations can be mixed" {
  expect read_formula("Cpq -> C Nq (p -> r)").polish() == "CCpqCNqCpr"
}

test "what's written in either notation reads back" (formula: Formula) {
  expect read_formula(formula.polish()) == formula
  expect read_formula(formula.infix()) == formula
}

expect read_formula(each("", "p ->", "(p", "p)", "pq", "Cp", "P", "p & q", "ż")) fails _

test "nesting is limited" {
  expect read_formula("~".repeat(1000) + "p").polish().size == 1001
  expect read_formula(each("~", "(", "C", "p -> ").repeat(1001) + "p") fails scan.ParseError {
    message: "the formula is nested more than 1000 deep",
    ..,
  }
}
