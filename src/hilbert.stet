// The axiomatic system, and the checker that every proof passes before it's used or printed.
import ./formula { Values, Formula, Variable, implies, is_instance, negate, with_values }

pub table Axiom  | label: Str | schema: Str {
  simplification | "A1"       | "CpCqp"
  distribution   | "A2"       | "CCpCqrCCpqCpr"
  transposition  | "A3"       | "CCNpNqCqp"
}

// A finished proof has only the first two.
pub type Reason =
  | axiom(Axiom)
  | modus_ponens(major: Size, minor: Size)  // A -> B is at position `major`, and A is at `minor`.
  | assumption
  | thesis(Frozen<Thesis>)

// What a stage cites by name, as if it were an axiom. A law and a lemma may have the same name.
pub type Thesis = lemma(Text) | law(Text)

pub fn Thesis.name(self) -> Str {
  match self {
    :lemma(name) | :law(name) => name
  }
}

pub data Line { formula: Formula, reason: Reason }

pub fn Axiom.has_instance(self, formula: Formula) -> Bool {
  :implication(left, right) = formula else return false
  match self {
    // p -> q -> p
    :simplification => right is :implication(_, p) and p == left
    // (p -> q -> r) -> (p -> q) -> p -> r
    :distribution => left is :implication(p, :implication(q, r))
      and right is :implication(:implication(p2, q2), :implication(p3, r2))
      and p2 == p
      and p3 == p
      and q2 == q
      and r2 == r
    // (~p -> ~q) -> q -> p
    :transposition => left is :implication(:negation(p), :negation(q))
      and right is :implication(q2, p2)
      and p2 == p
      and q2 == q
  }
}

spec fn schema_with(axiom: Axiom, p: Formula, q: Formula, r: Formula) -> Formula {
  match axiom {
    :simplification => implies(p, implies(q, p))
    :distribution => implies(implies(p, implies(q, r)), implies(implies(p, q), implies(p, r)))
    :transposition => implies(implies(negate(p), negate(q)), implies(q, p))
  }
}

// The instances of an axiom are just what comes of putting formulas in place of its variables.
pub proof fn instances_fit_the_schema(axiom: Axiom, formula: Formula) {
  claim axiom.has_instance(formula) == any p: Formula {
    any q: Formula {
      any r: Formula { formula == schema_with(axiom, p, q, r) }
    }
  }

  if axiom.has_instance(formula) {
    match (axiom, formula) {
      (:simplification, :implication(a, :implication(b, _))) =>
        prove formula == schema_with(axiom, a, b, b)
      (:distribution, :implication(:implication(a, :implication(b, c)), _)) =>
        prove formula == schema_with(axiom, a, b, c)
      (:transposition, :implication(_, :implication(b, a))) =>
        prove formula == schema_with(axiom, a, b, b)
      else => {}
    }
  }
}

// Whether `major` is `minor` -> `conclusion`.
pub fn follows(conclusion: Formula, major: Formula, minor: Formula) -> Bool {
  major is :implication(antecedent, consequent)
    and antecedent.value == minor
    and consequent.value == conclusion
}

// The line is an axiom instance, or follows from two earlier lines.
pub spec fn is_justified(lines: [Line], at: Int) -> Bool {
  0 <= at < lines.size and match lines[at].reason {
    :axiom(axiom) => axiom.has_instance(lines[at].formula)
    :modus_ponens(major, minor) => major < at
      and minor < at
      and follows(lines[at].formula, lines[major].formula, lines[minor].formula)
    :assumption | :thesis(_) => false
  }
}

pub spec fn proves(lines: [Line], conclusion: Formula) -> Bool {
  lines.size > 0
    and lines[lines.size - 1].formula == conclusion
    and every at in 0..lines.size { is_justified(lines, at) }
}

pub type Proof { pub readonly lines: List<Line>, pub readonly conclusion: Formula }
  // Every line is an axiom instance or follows from two earlier ones, and the last is the
  // conclusion.
  claim proves(@lines, @conclusion)

pub fn Proof.check(lines: [Line], conclusion: Formula) -> Proof? {
  // It accepts every proof of the conclusion, as it is, and nothing else.
  claim (result is not none) == proves(lines, conclusion)
  claim if result is some(proof) { proof.lines == lines and proof.conclusion == conclusion }

  for at, line in lines {
    is_right = match line.reason {
      :axiom(axiom) => axiom.has_instance(line.formula)
      :modus_ponens(major, minor) => major < at
        and minor < at
        and follows(line.formula, lines[major].formula, lines[minor].formula)
      :assumption | :thesis(_) => false
    }

    if not is_right { return none }
  }

  last = try lines.last()
  if last.formula != conclusion { return none }
  Proof { lines, conclusion }
}

// A formula's truth value, when just the variables in `truths` are true.
pub spec fn is_true(formula: Formula, truths: [Variable]) -> Bool {
  match formula {
    :variable(name) => truths.has(name)
    :negation(inner) => not is_true(inner, truths)
    :implication(left, right) => not is_true(left, truths) or is_true(right, truths)
  }
}

// In a spec type, the list can be of any length.
pub spec data Valuation { truths: List<Variable> }

pub spec fn is_tautology(formula: Formula) -> Bool {
  every valuation: Valuation { is_true(formula, valuation.truths) }
}

// No line of a proof is ever false, whatever its variables stand for. The proof is by induction on
// the lines: each axiom instance is true, and modus ponens leads from truths only to truths.
pub proof fn every_line_is_a_tautology(proof: Proof, truths: [Variable]) {
  claim every line in proof.lines { is_true(line.formula, truths) }
  claim is_true(proof.conclusion, truths)
}

pub proof fn only_tautologies_are_proved(proof: Proof) {
  claim is_tautology(proof.conclusion)

  prove every valuation: Valuation { is_true(proof.conclusion, valuation.truths) } by {
    every_line_is_a_tautology(proof, valuation.truths)
  }
}

pub proof fn instances_are_tautologies(statement: Formula, formula: Formula, truths: [Variable]) {
  require is_tautology(statement) and is_instance(formula, statement)
  claim is_true(formula, truths)

  prove every values: Values { is_true(with_values(statement, values), truths) } by {
    substitution_keeps_truth(statement, values, truths)
  }
}

// The variables that are replaced by true formulas, or are true and stay as they are.
spec fn made_true(values: Values, truths: [Variable]) -> [Variable] {
  (truths + values.keys()).filter(name => is_true(with_values(:variable(name), values), truths))
}

proof fn substitution_keeps_truth(pattern: Formula, values: Values, truths: [Variable]) {
  claim is_true(with_values(pattern, values), truths) == is_true(pattern, made_true(values, truths))
}
