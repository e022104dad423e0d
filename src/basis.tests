test "a step can cite the axioms by name, and the laws are kept apart" {
  stock = axioms_and_laws()
  expect stock.by_name.keys() == ["A1", "A2", "A3"]
  expect stock.laws.keys() == ["explosion", "clavius", "double_negation", "self_refutation"]
}
