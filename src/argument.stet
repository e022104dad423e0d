// A natural argument, as a lecturer wrote it. Nothing here has been checked yet.
import ./formula { Formula }

pub data Argument { name: Text, statement: Formula, steps: List<Step>, line_number: Int }

pub data Step { label: Label, formula: Formula, rule: Rule, line_number: Int }

pub type Label = Text

pub type Rule =
  | assumption
  | repeat(Label)
  | modus_ponens(Label, Label)
  | discharge(assumption: Label, last: Label)
  | contradiction(assumption: Label, first: Label, second: Label)
  | lemma(name: Text, premises: List<Label>)  // An axiom is cited as a lemma is.

pub data Mistake { line_number: Int, message: Text }
