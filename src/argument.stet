// A natural argument, as a lecturer wrote it. Nothing here has been checked yet.
import ./formula { Formula }

pub data Argument { name: Text, statement: Formula, steps: List<Step>, line_number: Int }

pub data Step { label: Label, formula: Formula, rule: Rule, line_number: Int }

pub type Label = Text

pub type Rule =
  | assumption
  | repeat(Label)
  | modus_ponens(Label, Label)
  | discharge(assumption: Label, last: Label)
  | contradiction(assumption: Label, first: Label, second: Label)
  | lemma(name: Text, premises: List<Label>)  // An axiom is cited as a lemma is.

pub data Mistake { line_number: Int, message: Text }

// A step is used if it's the last, or if a used step cites it.
pub fn used_steps(steps: [Step]) -> List<Step> {
  var used = List<Step>(), cited = Set<Label>()
  for at, step in reverse steps {
    if at == steps.size - 1 or cited.has(step.label) {
      used.push(step)
      cited.extend(step.rule.citations())
    }
  }

  used.reverse()
  used
}

fn Rule.citations(self) -> List<Label> {
  match self {
    :assumption => []
    :repeat(label) => [label]
    :modus_ponens(first, second) | :discharge(first, second) => [first, second]
    :contradiction(assumption, first, second) => [assumption, first, second]
    :lemma(_, premises) => premises
  }
}
