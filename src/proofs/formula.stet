// Terms and lemmas that only the proof of `stays_an_instance` uses.
part of formula

// Adds what becomes of each of the pattern's variables under `first`, and then `second`.
spec fn composed(pattern: Formula, first: Values, second: Values, so_far: Values) -> Values {
  claim every name: Variable {
    result.get(name)
      == if mentions(pattern, name) {
        with_values(with_values(:variable(name), first), second)
      } else {
        so_far.get(name)
      }
  }

  match pattern {
    :variable(name) => so_far.with_entry(name, with_values(with_values(pattern, first), second))
    :negation(inner) => composed(inner, first, second, so_far)
    :implication(left, right) =>
      composed(right, first, second, composed(left, first, second, so_far))
  }
}

proof fn substitutions_compose(pattern: Formula, first: Values, second: Values, both: Values) {
  require every name: Variable {
    if mentions(pattern, name) {
      both.get(name) == with_values(with_values(:variable(name), first), second)
    }
  }

  claim with_values(pattern, both) == with_values(with_values(pattern, first), second)
}
