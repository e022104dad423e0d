// Formulas of implication and negation, and how they're written out.
part proofs/formula

// A small letter, which digits may follow, as in p or q12.
pub type Variable = Text where is_variable(it)

// The parts are shared, since a translation builds many formulas around the same ones.
pub type Formula =
  | variable(Variable)
  | negation(Frozen<Formula>)
  | implication(Frozen<Formula>, Frozen<Formula>)

pub fn is_variable(name: [u8]) -> Bool {
  name.size > 0 and 'a' <= name[0] <= 'z' and every at in 1..name.size { '0' <= name[at] <= '9' }
}

pub fn implies(antecedent: Formula, consequent: Formula) -> Formula {
  :implication(Frozen.of(antecedent), Frozen.of(consequent))
}

pub fn negate(formula: Formula) -> Formula { :negation(Frozen.of(formula)) }

pub spec fn mentions(formula: Formula, name: Variable) -> Bool {
  match formula {
    :variable(own) => own == name
    :negation(inner) => mentions(inner, name)
    :implication(left, right) => mentions(left, name) or mentions(right, name)
  }
}

pub fn Formula.variables(self) -> Set<Variable> {
  claim every name: Variable { result.has(name) == mentions(self, name) }

  var names = Set<Variable>()
  add_variables(edit names, self)
  names
}

fn add_variables(edit names: Set<Variable>, formula: Formula) {
  claim every name: Variable {
    names.has(name) == ((old names).has(name) or mentions(formula, name))
  }

  match formula {
    :variable(name) => _ = names.add(name)
    :negation(inner) => add_variables(edit names, inner)
    :implication(left, right) => {
      add_variables(edit names, left)
      add_variables(edit names, right)
    }
  }
}

pub type Bindings = Map<Variable, Formula>

// The same, as claims see them. Two Maps' entries together might not fit in a third.
pub type Values = SpecMap<Variable, Formula>

pub spec fn substituted(pattern: Formula, bindings: Bindings) -> Formula {
  with_values(pattern, SpecMap.of(bindings))
}

// A variable that isn't bound, since only a lemma's steps mention it, stays as it is.
pub spec fn with_values(pattern: Formula, values: Values) -> Formula {
  match pattern {
    :variable(name) => values.get(name) else pattern
    :negation(inner) => negate(with_values(inner, values))
    :implication(left, right) => implies(with_values(left, values), with_values(right, values))
  }
}

pub spec fn is_instance(formula: Formula, pattern: Formula) -> Bool {
  any values: Values { formula == with_values(pattern, values) }
}

// An instance of an instance is an instance.
pub proof fn stays_an_instance(formula: Formula, pattern: Formula, second: Values) {
  require is_instance(formula, pattern)
  claim is_instance(with_values(formula, second), pattern)

  prove every first: Values {
    is_instance(with_values(with_values(pattern, first), second), pattern)
  } by {
    substitutions_compose(pattern, first, second, composed(pattern, first, second, Values()))
  }
}

// Polish notation puts each operator before its operands: N for negation and C for implication.
pub spec fn polish_spelling(formula: Formula) -> [u8] {
  match formula {
    :variable(name) => name.bytes
    :negation(inner) => ['N'] + polish_spelling(inner)
    :implication(left, right) => ['C'] + polish_spelling(left) + polish_spelling(right)
  }
}

pub fn Formula.polish(self) -> Text {
  claim result == polish_spelling(self)

  var text = ""
  add_polish(edit text, self)
  text
}

fn add_polish(edit text: Text, formula: Formula) {
  claim text == old text + polish_spelling(formula)

  match formula {
    :variable(name) => text.add(name)
    :negation(inner) => {
      text.push('N')
      add_polish(edit text, inner)
    }
    :implication(left, right) => {
      text.push('C')
      add_polish(edit text, left)
      add_polish(edit text, right)
    }
  }
}

// The formula as a lecturer would type it, for messages.
pub fn Formula.infix(self) -> Text {
  match self {
    :variable(name) => name
    :negation(inner) => "~{as_operand(inner)}"
    :implication(left, right) => "{as_operand(left)} -> {right.infix()}"
  }
}

fn as_operand(formula: Formula) -> Text {
  if formula is :implication(_, _) { "({formula.infix()})" } else { formula.infix() }
}

// Polish notation needs no brackets: different formulas are never spelled the same.
pub proof fn polish_is_unambiguous(a: Formula, b: Formula) {
  claim if polish_spelling(a) == polish_spelling(b) { a == b }

  if polish_spelling(a) == polish_spelling(b) { ends_in_one_place(a, [], b, []) }
}

spec fn starts_with_digit(text: [u8]) -> Bool { text.size > 0 and '0' <= text[0] <= '9' }

// A text starts with at most one formula.
proof fn ends_in_one_place(a: Formula, after_a: [u8], b: Formula, after_b: [u8]) {
  require polish_spelling(a) + after_a == polish_spelling(b) + after_b
  require not starts_with_digit(after_a) and not starts_with_digit(after_b)
  claim a == b and after_a == after_b

  if a is :negation(a_inner) and b is :negation(b_inner) {
    ends_in_one_place(a_inner, after_a, b_inner, after_b)
  }

  if a is :implication(a_left, a_right) and b is :implication(b_left, b_right) {
    ends_in_one_place(
      a_left,
      polish_spelling(a_right) + after_a,
      b_left,
      polish_spelling(b_right) + after_b,
    )
    ends_in_one_place(a_right, after_a, b_right, after_b)
  }
}
