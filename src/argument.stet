// A natural argument, as a lecturer wrote it. Nothing here has been checked yet.
import ./formula { Formula }

pub data Argument { name: Text, statement: Formula, steps: List<Step>, line_number: Int }

pub data Step { label: Label, formula: Formula, rule: Rule, line_number: Int }

pub type Label = Text

pub type Rule =
  | assumption
  | repeat(Label)
  | modus_ponens(Label, Label)
  | discharge(assumption: Label, last: Label)
  | contradiction(assumption: Label, first: Label, second: Label)
  | lemma(name: Text, premises: List<Label>)  // An axiom is cited as a lemma is.

pub data Mistake { line_number: Int, message: Text }

// A step is used if it's the last, or if a used step cites it.
pub spec fn is_used(steps: [Step], at: Int) -> Bool {
  decreases steps.size - at

  0 <= at < steps.size
    and (at == steps.size - 1 or any user in at + 1..steps.size {
      cites(steps[user].rule, steps[at].label) and is_used(steps, user)
    })
}

spec fn cites(rule: Rule, label: Label) -> Bool {
  match rule {
    :assumption => false
    :repeat(step) => label == step
    :modus_ponens(first, second) => label == first or label == second
    :discharge(assumption, last) => label == assumption or label == last
    :contradiction(assumption, first, second) =>
      label == assumption or label == first or label == second
    :lemma(_, premises) => premises.has(label)
  }
}

// The steps from the one at `from` on, with the unused ones deleted.
pub spec fn without_unused(steps: [Step], from: Int) -> [Step] {
  decreases steps.size - from
  claim every step in result { steps.has(step) }
  claim if 0 <= from <= steps.size and (every at in from..steps.size { is_used(steps, at) }) {
    result == steps[from..]
  }

  step = steps.get(from) else return []
  (if is_used(steps, from) { [step] } else { [] }) + without_unused(steps, from + 1)
}

pub fn used_steps(steps: [Step]) -> List<Step> {
  claim result == without_unused(steps, 0)

  marks = mark_used(steps)
  var used = List<Step>()
  for at, step in steps {
    invariant used + without_unused(steps, at) == without_unused(steps, 0)

    if marks[at] { used.push(step) }
  }

  used
}

// This copies no step, so an argument that uses them all costs little more to translate.
pub fn has_unused(steps: [Step]) -> Bool {
  claim result == any at in 0..steps.size { not is_used(steps, at) }

  mark_used(steps).has(false)
}

fn mark_used(steps: [Step]) -> List<Bool> {
  claim result.size == steps.size and every at, mark in result { mark == is_used(steps, at) }

  var marks = List.filled(steps.size, false), cited = Set<Label>()
  for at, step in reverse steps {
    invariant every label in cited {
      any user in at..steps.size { cites(steps[user].rule, label) and is_used(steps, user) }
    }

    invariant every user in at..steps.size {
      every label: Label {
        if cites(steps[user].rule, label) and is_used(steps, user) { cited.has(label) }
      }
    }

    if at == steps.size - 1 or cited.has(step.label) {
      marks[at] = true
      cited.extend(step.rule.citations())
    }
  }

  marks
}

fn Rule.citations(self) -> List<Label> {
  claim every label: Label { result.has(label) == cites(self, label) }

  match self {
    :assumption => []
    :repeat(label) => [label]
    :modus_ponens(first, second) | :discharge(first, second) => [first, second]
    :contradiction(assumption, first, second) => [assumption, first, second]
    :lemma(_, premises) => premises
  }
}
