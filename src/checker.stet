// Checks a natural argument as it's written. It needs only the statements of the lemmas that are
// cited, and removes no assumption, so the length of the translation costs nothing here.
import ./argument { Argument, Label, Mistake, Step }
import ./formula { Formula, implies, negate }
import ./instance { has_instance }

// How a step follows from earlier ones, which are given by their positions.
pub type Inference =
  | assumption
  | repeat(Size)
  | modus_ponens(major: Size, minor: Size)
  | discharge(assumption: Size, last: Size)
  | contradiction(assumption: Size, denial: Size, fact: Size)
  | lemma(name: Text, statement: Formula, premises: List<Size>)

// A correct argument, with an inference for each step.
pub type Checked { pub readonly argument: Argument, pub readonly inferences: List<Inference> }

// `statements` has the axioms and the lemmas that a step may cite.
pub fn check(take argument: Argument, statements: Map<Text, Formula>) -> Checked {
  var checker = Checker { steps: argument.steps }
  for step in argument.steps {
    checker.take_step(step, statements) catch e {
      fail Mistake { line_number: step.line_number, message: "step {step.label}: {e.reason}" }
    }
  }

  last = argument.steps.last()
    else fail Mistake { line_number: argument.line_number, message: "{argument.name} has no steps" }
  if checker.open.last() is some(innermost) {
    assumption = argument.steps[innermost]
    message = "step {assumption.label}: the assumption is never discharged"
    fail Mistake { line_number: assumption.line_number, message }
  }

  if last.formula != argument.statement {
    stated = argument.statement.infix()
    message = "{argument.name} states `{stated}`, but ends with `{last.formula.infix()}`"
    fail Mistake { line_number: last.line_number, message }
  }

  inferences = take checker.inferences
  Checked { argument, inferences }
}

data WrongStep { reason: Text }

type Checker {
  steps: [Step],
  inferences: List<Inference> = [],  // One for each step that has been checked.
  positions: Map<Label, Size> = Map(),
  // The innermost assumption that was open, which may be the step itself.
  inside: List<Size?> = [],
  open: List<Size> = [],  // The innermost assumption is last.
  discharged: Set<Size> = Set(),
}

fn Checker.take_step(edit self, step: Step, statements: Map<Text, Formula>) {
  if @positions.has(step.label) {
    fail WrongStep { reason: "an earlier step has the same label" }
  }

  inference = @infer(step, statements)
  at = @inferences.size
  match inference {
    :assumption => @open.push(at)
    :discharge(assumption, _) | :contradiction(assumption, _, _) => {
      _ = @open.pop()
      @discharged.add(assumption)
    }
    :repeat(_) | :modus_ponens(_, _) | :lemma(_, _, _) => {}
  }

  @positions[step.label] = at
  @inside.push(@open.last())
  @inferences.push(inference)
}

fn Checker.infer(self, step: Step, statements: Map<Text, Formula>) -> Inference {
  match step.rule {
    :assumption => :assumption
    :repeat(label) => {
      cited = @cite(label)
      expect_formula(@formula_at(cited), step)
      :repeat(cited)
    }
    :modus_ponens(first, second) => @modus_ponens(@cite(first), @cite(second), step)
    :discharge(assumption, last) => @discharge(assumption, @cite(last), step)
    :contradiction(assumption, first, second) =>
      @contradiction(assumption, @cite(first), @cite(second), step.formula)
    :lemma(name, premises) => {
      statement = statements.get(name)
        else fail WrongStep { reason: "{name} isn't a rule, an axiom or an earlier lemma" }
      @apply(name, statement, premises.map(label => @cite(label)), step.formula)
    }
  }
}

fn Checker.formula_at(self, position: Size) -> read Formula { @steps[position].formula }

fn expect_formula(derived: Formula, step: Step) {
  if derived != step.formula {
    fail WrongStep { reason: "this gives `{derived.infix()}`, not `{step.formula.infix()}`" }
  }
}

fn Checker.cite(self, label: Label) -> Size {
  cited = @positions.get(label)
    else fail WrongStep { reason: "there's no step {label} above this one" }
  if @inside[cited] is some(assumption) and @discharged.has(assumption) {
    ended = @steps[assumption].label
    fail WrongStep { reason: "step {label} can't be used once assumption {ended} is discharged" }
  }

  cited
}

// Only the innermost open assumption can be ended.
fn Checker.cite_innermost(self, assumption: Label) -> Size {
  cited = @cite(assumption)
  if @inferences[cited] is not :assumption {
    fail WrongStep { reason: "step {assumption} isn't an assumption" }
  }

  if @open.last() is some(innermost) and innermost != cited {
    first = @steps[innermost].label
    fail WrongStep { reason: "assumption {first} has to be discharged before {assumption}" }
  }

  cited
}

// The premises may come in either order, since a formula can't be its own antecedent's antecedent.
fn Checker.modus_ponens(self, first: Size, second: Size, step: Step) -> Inference {
  for (major, minor) in [(first, second), (second, first)] {
    if @formula_at(major) is :implication(left, right) and left.value == @formula_at(minor) {
      expect_formula(right, step)
      return :modus_ponens(major, minor)
    }
  }

  both = "`{@formula_at(first).infix()}` and `{@formula_at(second).infix()}`"
  fail WrongStep { reason: "mp needs A -> B and A, but has {both}" }
}

fn Checker.discharge(self, assumption: Label, last: Size, step: Step) -> Inference {
  ended = @cite_innermost(assumption)
  expect_formula(implies(@formula_at(ended), @formula_at(last)), step)
  :discharge(ended, last)
}

fn Checker.contradiction(
  self,
  assumption: Label,
  first: Size,
  second: Size,
  goal: Formula,
) -> Inference {
  ended = @cite_innermost(assumption)
  supposed = @formula_at(ended)
  if goal != negate(supposed) and supposed != negate(goal) {
    fail WrongStep { reason: "`{goal.infix()}` isn't the opposite of `{supposed.infix()}`" }
  }

  for (denial, fact) in [(first, second), (second, first)] {
    if @formula_at(denial) == negate(@formula_at(fact)) {
      return :contradiction(ended, denial, fact)
    }
  }

  both = "`{@formula_at(first).infix()}` and `{@formula_at(second).infix()}`"
  fail WrongStep { reason: "contradiction needs A and ~A, but has {both}" }
}

// The goal follows from premises A and B if A -> B -> goal is an instance of the lemma.
fn Checker.apply(
  self,
  name: Str,
  statement: Formula,
  take premises: List<Size>,
  goal: Formula,
) -> Inference {
  var wanted = goal
  for premise in reverse premises { wanted = implies(@formula_at(premise), wanted) }
  if not has_instance(statement, wanted) {
    fail WrongStep {
      reason: "`{wanted.infix()}` isn't an instance of {name}, `{statement.infix()}`",
    }
  }

  :lemma(name, statement, premises)
}
