// Terms and lemmas that only the checker's own proofs use.
part of checker

spec fn Checker.is_next(self, step: Step) -> Bool { @steps.get(@inferences.size) == step }

spec fn are_true(steps: [Step], positions: [Int], truths: [Variable]) -> Bool {
  every at in positions {
    steps.get(at) is some(step) and is_true(step.formula, truths)
  }
}

// A step is true wherever the assumptions that it's inside are.
proof fn step_keeps_truth(
  checked: CheckedArgument,
  statements: Map<Text, Formula>,
  at: Int,
  truths: [Variable],
) {
  require every inference in checked.inferences { cites_from(inference, statements) }
  require every _, statement in statements { is_tautology(statement) }
  require 0 <= at < checked.inferences.size
  decreases at
  claim if are_true(
    checked.argument.steps,
    open_positions(checked.argument.steps, at + 1),
    truths,
  ) {
    is_true(checked.argument.steps[at].formula, truths)
  }

  steps = checked.argument.steps
  prove every cited in 0..at {
    if are_true(steps, open_positions(steps, cited + 1), truths) {
      is_true(steps[cited].formula, truths)
    }
  } by {
    step_keeps_truth(checked, statements, cited, truths)
  }

  prove is_right(steps, at, checked.inferences[at])
  if checked.inferences[at] is :lemma(_, statement, premises) {
    formulas = formulas_at(steps, premises)
    instances_are_tautologies(statement, chained(formulas, 0, steps[at].formula), truths)
    chain_keeps_truth(formulas, 0, steps[at].formula, truths)
  }
}

proof fn chain_keeps_truth(premises: [Formula], from: Int, goal: Formula, truths: [Variable]) {
  require 0 <= from
  decreases premises.size - from
  claim if is_true(chained(premises, from, goal), truths) {
    is_true(goal, truths) or any premise in premises { not is_true(premise, truths) }
  }

  if from < premises.size { chain_keeps_truth(premises, from + 1, goal, truths) }
}
