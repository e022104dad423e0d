// The notes of --explain, which say what step each line comes from.
import ./argument { Rule, Step }
import ./formula { Formula }

pub data Note {
  text: Text,
  is_own: Bool,  // The line is a step's own, and wasn't just added on the way to one.
}

pub fn Note.own(step: Step) -> Note { Note { text: "step {step.label}", is_own: true } }

pub fn Note.added_for(step: Step) -> Note { Note { text: purpose(step), is_own: false } }

fn purpose(step: Step) -> Text {
  match step.rule {
    :discharge(assumption, _) => "for step {step.label}, to remove assumption {assumption}"
    :contradiction(assumption, _, _) => "for step {step.label}, to refute assumption {assumption}"
    :lemma(name, _) => "for step {step.label}, from {name}"
    :assumption | :repeat(_) | :modus_ponens(_, _) =>
      panic("this rule adds only the step's own line")
  }
}

// The note names one of the steps, and calls the line its own only if it has that step's formula.
pub spec fn Note.is_for(self, formula: Formula, steps: [Step]) -> Bool {
  any step in steps {
    if @is_own {
      @text == "step ".bytes + step.label.bytes and formula == step.formula
    } else {
      has_purpose(step.rule)
        and ("for step ".bytes + step.label.bytes + ", ".bytes).is_prefix_of(@text)
    }
  }
}

// Whether a step by this rule may add more than its own line.
pub spec fn has_purpose(rule: Rule) -> Bool {
  rule is :discharge(_, _) | :contradiction(_, _, _) | :lemma(_, _)
}

// Lines with the same formula are printed as one row. It has the note of the first that's a step's
// own, or else of the first. Call this for each line in turn, and `sources` says whose that is.
pub fn offer_note(edit sources: Map<Formula, Size>, formula: Formula, notes: [Note], at: Size) {
  edit source = sources.get_or_insert(formula, at)
  if notes[at].is_own and not notes[source].is_own { source = at }
}
