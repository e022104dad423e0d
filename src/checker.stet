// Checks a natural argument as it's written. It needs only the statements of the lemmas that are
// cited, and removes no assumption, so the length of the translation costs nothing here.
import ./argument { Argument, Label, Mistake, Step }
import ./formula { Formula, Variable, implies, is_instance, negate }
import ./hilbert { Valuation, instances_are_tautologies, is_tautology, is_true }
import ./instance { matches }

part proofs/checker

// How a step follows from earlier ones, which are given by their positions.
pub type Inference =
  | assumption
  | repeat(Size)
  | modus_ponens(major: Size, minor: Size)
  | discharge(assumption: Size, last: Size)
  | contradiction(assumption: Size, denial: Size, fact: Size)
  | lemma(name: Text, statement: Formula, premises: List<Size>)

// A correct argument, with an inference for each step.
pub type CheckedArgument {
  pub readonly argument: Argument,
  pub readonly inferences: List<Inference>,
}
  claim @inferences.size == @argument.steps.size
    and every at, inference in @inferences { is_right(@argument.steps, at, inference) }
  claim @argument.steps.last() is some(last) and last.formula == @argument.statement
  claim open_positions(@argument.steps, @argument.steps.size).size == 0
  claim every second, step in @argument.steps {
    every first in 0..second { @argument.steps[first].label != step.label }
  }

// The positions of the assumptions that are open after the first `count` steps, outermost first.
pub spec fn open_positions(steps: [Step], count: Int) -> [Int] {
  claim every at in result {
    0 <= at < count <= steps.size and steps[at].rule is :assumption
  }

  claim every inner in 0..result.size {
    every outer in 0..inner { result[outer] < result[inner] }
  }

  step = steps.get(count - 1) else return []
  open = open_positions(steps, count - 1)
  match step.rule {
    :assumption => open + [count - 1]
    :discharge(_, _) | :contradiction(_, _, _) => open[..max(open.size - 1, 0)]
    :repeat(_) | :modus_ponens(_, _) | :lemma(_, _) => open
  }
}

// The step at `at` may cite one above it by its label, unless that's inside an ended assumption.
pub spec fn may_cite(steps: [Step], at: Int, label: Label, cited: Int) -> Bool {
  0 <= cited < at < steps.size
    and steps[cited].label == label
    and every open in open_positions(steps, cited + 1) { open_positions(steps, at).has(open) }
}

spec fn may_cite_both(steps: [Step], at: Int, labels: (Label, Label), a: Int, b: Int) -> Bool {
  (may_cite(steps, at, labels.0, a) and may_cite(steps, at, labels.1, b))
    or (may_cite(steps, at, labels.0, b) and may_cite(steps, at, labels.1, a))
}

spec fn may_end(steps: [Step], at: Int, label: Label, assumption: Int) -> Bool {
  may_cite(steps, at, label, assumption) and open_positions(steps, at).last() == assumption
}

// The step at `at` follows by its own rule from the steps that it cites, as README.md's table says.
pub spec fn is_right(steps: [Step], at: Int, inference: Inference) -> Bool {
  step = steps.get(at) else return false
  match inference {
    :assumption => step.rule is :assumption
    :repeat(cited) => step.rule is :repeat(label)
      and may_cite(steps, at, label, cited)
      and steps[cited].formula == step.formula
    :modus_ponens(major, minor) => step.rule is :modus_ponens(first, second)
      and may_cite_both(steps, at, (first, second), major, minor)
      and steps[major].formula == implies(steps[minor].formula, step.formula)
    :discharge(assumption, last) => step.rule is :discharge(ended, label)
      and may_end(steps, at, ended, assumption)
      and may_cite(steps, at, label, last)
      and step.formula == implies(steps[assumption].formula, steps[last].formula)
    :contradiction(assumption, denial, fact) => step.rule is :contradiction(ended, first, second)
      and may_end(steps, at, ended, assumption)
      and may_cite_both(steps, at, (first, second), denial, fact)
      and steps[denial].formula == negate(steps[fact].formula)
      and (step.formula == negate(steps[assumption].formula)
        or steps[assumption].formula == negate(step.formula))
    :lemma(name, statement, premises) => step.rule is :lemma(cited, labels)
      and cited == name
      and premises.size == labels.size
      and (every number, premise in premises { may_cite(steps, at, labels[number], premise) })
      and is_instance(chained(formulas_at(steps, premises), 0, step.formula), statement)
  }
}

pub spec fn formulas_at(steps: [Step], positions: [Size]) -> [Formula] {
  positions.map(at => steps.get(at)?.formula else :variable("p"))
}

// A -> B -> goal, where A and B are the premises from the one at `from` on.
pub spec fn chained(premises: [Formula], from: Int, goal: Formula) -> Formula {
  decreases premises.size - from

  premise = premises.get(from) else return goal
  implies(premise, chained(premises, from + 1, goal))
}

// Any lemma that it uses has the statement that's given for its name.
pub spec fn cites_from(inference: Inference, statements: Map<Text, Formula>) -> Bool {
  if inference is :lemma(name, statement, _) { statements.get(name) == statement }
}

// Nothing false is accepted, so long as nothing false is cited.
pub proof fn conclusion_is_a_tautology(checked: CheckedArgument, statements: Map<Text, Formula>) {
  require every inference in checked.inferences { cites_from(inference, statements) }
  require every _, statement in statements { is_tautology(statement) }
  claim is_tautology(checked.argument.statement)

  prove every valuation: Valuation { is_true(checked.argument.statement, valuation.truths) } by {
    step_keeps_truth(checked, statements, checked.inferences.size - 1, valuation.truths)
  }
}

// `statements` has the axioms and the lemmas that a step may cite.
pub fn check(take argument: Argument, statements: Map<Text, Formula>) -> CheckedArgument {
  claim if succeeds {
    result.argument == old argument
      and every inference in result.inferences { cites_from(inference, statements) }
  }

  var checker = Checker { steps: argument.steps }
  for at, step in argument.steps {
    invariant checker.steps == argument.steps and checker.inferences.size == at

    checker.take_step(step, statements) catch e {
      fail Mistake { line_number: step.line_number, message: "step {step.label}: {e.reason}" }
    }
  }

  last = argument.steps.last()
    else fail Mistake { line_number: argument.line_number, message: "{argument.name} has no steps" }
  if checker.open.last() is some(innermost) {
    assumption = argument.steps[innermost]
    message = "step {assumption.label}: the assumption is never discharged"
    fail Mistake { line_number: assumption.line_number, message }
  }

  if last.formula != argument.statement {
    stated = argument.statement.infix()
    message = "{argument.name} states `{stated}`, but ends with `{last.formula.infix()}`"
    fail Mistake { line_number: last.line_number, message }
  }

  inferences = take checker.inferences
  CheckedArgument { argument, inferences }
}

data WrongStep { reason: Text }

type Checker {
  steps: [Step],
  inferences: List<Inference> = [],  // One for each step that has been checked.
  positions: Map<Label, Size> = Map(),
  // The innermost assumption that was open, which may be the step itself.
  inside: List<Size?> = [],
  open: List<Size> = [],  // The innermost assumption is last.
  discharged: Set<Size> = Set(),
}
  claim @inside.size == @inferences.size <= @steps.size
  claim every at, inference in @inferences { is_right(@steps, at, inference) }
  claim every label, at in @positions { at < @inferences.size and @steps[at].label == label }
  claim every at in 0..@inferences.size { @positions.get(@steps[at].label) == at }
  claim @open == open_positions(@steps, @inferences.size)
  claim every at, innermost in @inside { innermost == open_positions(@steps, at + 1).last() }
  // A step that can still be cited is inside no assumption but open ones.
  claim every at, innermost in @inside {
    (innermost is some(assumption) and @discharged.has(assumption))
      or every outer in open_positions(@steps, at + 1) { @open.has(outer) }
  }

fn Checker.take_step(edit self, step: Step, statements: Map<Text, Formula>) {
  proved require @is_next(step)
  claim @steps == old @steps
  claim if succeeds {
    @inferences.last() is some(added)
      and @inferences == old @inferences + [added]
      and cites_from(added, statements)
  }

  if @positions.has(step.label) {
    fail WrongStep { reason: "an earlier step has the same label" }
  }

  inference = @infer(step, statements)
  at = @inferences.size
  match inference {
    :assumption => @open.push(at)
    :discharge(assumption, _) | :contradiction(assumption, _, _) => {
      _ = @open.pop()
      @discharged.add(assumption)
    }
    :repeat(_) | :modus_ponens(_, _) | :lemma(_, _, _) => {}
  }

  @positions[step.label] = at
  @inside.push(@open.last())
  @inferences.push(inference)
}

fn Checker.infer(self, step: Step, statements: Map<Text, Formula>) -> Inference {
  proved require @is_next(step)
  claim if succeeds {
    is_right(@steps, @inferences.size, result) and cites_from(result, statements)
  }

  match step.rule {
    :assumption => :assumption
    :repeat(label) => {
      cited = @cite(label)
      expect_formula(@formula_at(cited), step)
      :repeat(cited)
    }
    :modus_ponens(first, second) => @modus_ponens(@cite(first), @cite(second), step)
    :discharge(assumption, last) => @discharge(assumption, @cite(last), step)
    :contradiction(assumption, first, second) =>
      @contradiction(assumption, @cite(first), @cite(second), step.formula)
    :lemma(name, premises) => {
      statement = statements.get(name)
        else fail WrongStep { reason: "{name} isn't a rule, an axiom or an earlier lemma" }
      @apply(name, statement, premises.map(label => @cite(label)), step.formula)
    }
  }
}

fn Checker.formula_at(self, position: Size) -> read Formula { @steps[position].formula }

fn expect_formula(derived: Formula, step: Step) {
  if derived != step.formula {
    fail WrongStep { reason: "this gives `{derived.infix()}`, not `{step.formula.infix()}`" }
  }
}

fn Checker.cite(self, label: Label) -> Size {
  proved require @inferences.size < @steps.size
  claim if succeeds { may_cite(@steps, @inferences.size, label, result) }

  cited = @positions.get(label)
    else fail WrongStep { reason: "there's no step {label} above this one" }
  if @inside[cited] is some(assumption) and @discharged.has(assumption) {
    ended = @steps[assumption].label
    fail WrongStep { reason: "step {label} can't be used once assumption {ended} is discharged" }
  }

  cited
}

// Only the innermost open assumption can be ended.
fn Checker.cite_innermost(self, assumption: Label) -> Size {
  proved require @inferences.size < @steps.size
  claim if succeeds { may_end(@steps, @inferences.size, assumption, result) }

  cited = @cite(assumption)
  if @inferences[cited] is not :assumption {
    fail WrongStep { reason: "step {assumption} isn't an assumption" }
  }

  if @open.last() is some(innermost) and innermost != cited {
    first = @steps[innermost].label
    fail WrongStep { reason: "assumption {first} has to be discharged before {assumption}" }
  }

  cited
}

// The premises may come in either order, since a formula can't be its own antecedent's antecedent.
fn Checker.modus_ponens(self, first: Size, second: Size, step: Step) -> Inference {
  for (major, minor) in [(first, second), (second, first)] {
    if @formula_at(major) is :implication(left, right) and left.value == @formula_at(minor) {
      expect_formula(right, step)
      return :modus_ponens(major, minor)
    }
  }

  both = "`{@formula_at(first).infix()}` and `{@formula_at(second).infix()}`"
  fail WrongStep { reason: "mp needs A -> B and A, but has {both}" }
}

fn Checker.discharge(self, assumption: Label, last: Size, step: Step) -> Inference {
  proved require @inferences.size < @steps.size

  ended = @cite_innermost(assumption)
  expect_formula(implies(@formula_at(ended), @formula_at(last)), step)
  :discharge(ended, last)
}

fn Checker.contradiction(
  self,
  assumption: Label,
  first: Size,
  second: Size,
  goal: Formula,
) -> Inference {
  proved require @inferences.size < @steps.size

  ended = @cite_innermost(assumption)
  supposed = @formula_at(ended)
  if goal != negate(supposed) and supposed != negate(goal) {
    fail WrongStep { reason: "`{goal.infix()}` isn't the opposite of `{supposed.infix()}`" }
  }

  for (denial, fact) in [(first, second), (second, first)] {
    if @formula_at(denial) == negate(@formula_at(fact)) {
      return :contradiction(ended, denial, fact)
    }
  }

  both = "`{@formula_at(first).infix()}` and `{@formula_at(second).infix()}`"
  fail WrongStep { reason: "contradiction needs A and ~A, but has {both}" }
}

// The goal follows from premises A and B if A -> B -> goal is an instance of the lemma.
fn Checker.apply(
  self,
  name: Str,
  statement: Formula,
  take premises: List<Size>,
  goal: Formula,
) -> Inference {
  proved require every premise in premises { premise < @steps.size }
  claim if succeeds {
    result == Inference.lemma(name, statement, old premises)
      and is_instance(chained(formulas_at(@steps, old premises), 0, goal), statement)
  }

  var wanted = goal
  for at, premise in reverse premises {
    invariant wanted == chained(formulas_at(@steps, premises), at, goal)

    wanted = implies(@formula_at(premise), wanted)
  }

  if not matches(statement, wanted) {
    fail WrongStep {
      reason: "`{wanted.infix()}` isn't an instance of {name}, `{statement.infix()}`",
    }
  }

  :lemma(name, statement, premises)
}
