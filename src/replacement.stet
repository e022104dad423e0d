// Puts other formulas in place of the variables of a finished proof or a stage, for --subst.
import ./excerpt { detaches_rightly, excerpt }
import ./formula { Bindings, Formula }
import ./hilbert { Line, Proof }
import ./instance { Substitution }
import ./translate { Heading, Stage, Translation }

pub fn in_proof(translation: Translation, bindings: Bindings) -> Translation {
  var substitution = Substitution.new(bindings)
  conclusion = substitution.apply(translation.checked.conclusion)
  (lines, notes) =
    without_repeats(in_lines(translation.checked.lines, edit substitution), translation.notes)
  checked = Proof.check(lines, conclusion) else panic("an instance of a proof is a proof")
  Translation { checked, notes }
}

pub fn in_stage(stage: Stage, bindings: Bindings) -> Stage {
  var substitution = Substitution.new(bindings)
  heading = Heading {
    before: stage.heading.before,
    assumptions: stage.heading.assumptions.map(formula => substitution.apply(formula)),
    formula: substitution.apply(stage.heading.formula),
  }

  (lines, notes) = without_repeats(in_lines(stage.lines, edit substitution), stage.notes)
  Stage { heading, lines, notes }
}

fn in_lines(lines: [Line], edit substitution: Substitution) -> List<Line> {
  lines.map(line => Line { formula: substitution.apply(line.formula), reason: line.reason })
}

// Replacements can make different lines the same. The first of those is kept, with the note of the
// first that's a step's own, or else its own.
fn without_repeats(take lines: List<Line>, notes: [Text]) -> (List<Line>, List<Text>) {
  var sources = Map<Formula, Size>()
  for at, line in lines {
    edit source = sources.get_or_insert(line.formula, at)
    if names_a_step(notes[at]) and not names_a_step(notes[source]) { source = at }
  }

  if sources.size == lines.size { return (lines, notes) }
  kept = excerpt(lines, lines.size - 1)
  (kept, kept.map(line => notes[sources[line.formula]]))
}

fn names_a_step(note: Str) -> Bool { note.starts_with("step ") }
