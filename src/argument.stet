// A natural argument, as a lecturer wrote it. Nothing here has been checked yet.
import ./formula { Formula }

pub data Argument { name: Text, statement: Formula, steps: List<Step>, line_number: Int }

pub data Step { label: Label, formula: Formula, rule: Rule, line_number: Int }

pub type Label = Text

pub type Rule =
  | assumption
  | repeat(Label)
  | modus_ponens(Label, Label)
  | discharge(assumption: Label, last: Label)
  | contradiction(assumption: Label, first: Label, second: Label)
  | lemma(name: Text, premises: List<Label>)  // An axiom is cited as a lemma is.

pub data Mistake { line_number: Int, message: Text }

// A step is used if it's the last, or if a used step cites it.
pub spec fn is_used(steps: [Step], at: Int) -> Bool {
  decreases steps.size - at

  0 <= at < steps.size
    and (at == steps.size - 1 or any user in at + 1..steps.size {
      cites(steps[user].rule, steps[at].label) and is_used(steps, user)
    })
}

spec fn cites(rule: Rule, label: Label) -> Bool {
  match rule {
    :assumption => false
    :repeat(step) => label == step
    :modus_ponens(first, second) => label == first or label == second
    :discharge(assumption, last) => label == assumption or label == last
    :contradiction(assumption, first, second) =>
      label == assumption or label == first or label == second
    :lemma(_, premises) => premises.has(label)
  }
}

// The steps from the one at `from` on, with the unused ones deleted.
pub spec fn without_unused(steps: [Step], from: Int) -> [Step] {
  decreases steps.size - from
  claim every step in result { steps.has(step) }
  claim if 0 <= from <= steps.size { result.size <= steps.size - from }
  claim if 0 <= from and result.size == steps.size - from { result == steps[from..] }

  step = steps.get(from) else return []
  (if is_used(steps, from) { [step] } else { [] }) + without_unused(steps, from + 1)
}

pub fn used_steps(steps: [Step]) -> List<Step> {
  claim result == without_unused(steps, 0)

  var used = List<Step>(), cited = Set<Label>()
  for at, step in reverse steps {
    invariant every label in cited {
      any user in at..steps.size { cites(steps[user].rule, label) and is_used(steps, user) }
    }

    invariant every user in at..steps.size {
      every label: Label {
        if cites(steps[user].rule, label) and is_used(steps, user) { cited.has(label) }
      }
    }

    if at == steps.size - 1 or cited.has(step.label) {
      used.push(step)
      cited.extend(step.rule.citations())
    }
  }

  used.reverse()
  used
}

fn Rule.citations(self) -> List<Label> {
  claim every label: Label { result.has(label) == cites(self, label) }

  match self {
    :assumption => []
    :repeat(label) => [label]
    :modus_ponens(first, second) | :discharge(first, second) => [first, second]
    :contradiction(assumption, first, second) => [assumption, first, second]
    :lemma(_, premises) => premises
  }
}
