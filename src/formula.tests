test "a formula is written with operators first, or with only the brackets that it needs" {
  p = Formula.variable("p")
  q = Formula.variable("q12")
  formula = implies(implies(negate(p), q), implies(p, negate(implies(q, p))))
  expect formula.polish() == "CCNpq12CpNCq12p"
  expect formula.infix() == "(~p -> q12) -> p -> ~(q12 -> p)"
}

expect is_variable("p") and is_variable("z007")
expect not is_variable(each("", "N", "1", "pq", "p1q", "ą"))

test "a formula's variables are found on both sides and under a negation" {
  formula = implies(negate(:variable("p1")), implies(:variable("q"), :variable("p1")))
  expect formula.variables().keys() == ["p1", "q"]
}
