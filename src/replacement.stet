// Puts other formulas in place of the variables of a finished proof or a stage, for --subst.
import ./derivation { Statements, has_no_repeats, has_no_spare_lines }
import ./excerpt { detaches_rightly, excerpt }
import ./formula { Bindings, Formula, is_instance, stays_an_instance, substituted }
import ./hilbert { Line, Proof, is_justified }
import ./instance { Substitution }
import ./note { Note, offer_note }
import ./translate { Heading, Stage, Translation }

pub fn in_proof(translation: Translation, bindings: Bindings) -> Translation {
  proved require translation.notes.size == translation.proof.lines.size
  proved require has_no_spare_lines(translation.proof.lines)
  claim is_proof_with(result, translation, bindings)

  var substitution = Substitution.new(bindings)
  conclusion = substitution.apply(translation.proof.conclusion)
  replaced = in_lines(translation.proof.lines, edit substitution)
  prove every at in 0..replaced.size { is_justified(replaced, at) } by {
    stays_justified(translation.proof.lines, replaced, bindings, at)
  }

  (lines, notes) = without_repeats(replaced, translation.notes)
  proof = Proof.check(lines, conclusion)
  prove proof is not none  // The checker never refuses it.
  Translation { proof: proof else never, notes }
}

pub fn in_stage(stage: Stage, bindings: Bindings) -> Stage {
  proved require stage.lines.size > 0
  proved require detaches_rightly(stage.lines) and has_no_spare_lines(stage.lines)
  claim is_stage_with(result, stage, bindings)

  // It can still be checked by itself.
  claim every citable: Statements {
    if stage.is_right(citable) { result.is_right(citable) }
  }

  var substitution = Substitution.new(bindings)
  heading = Heading {
    before: stage.heading.before,
    assumptions: stage.heading.assumptions.map(formula => substitution.apply(formula)),
    formula: substitution.apply(stage.heading.formula),
  }

  replaced = in_lines(stage.lines, edit substitution)
  prove every at in 0..replaced.size {
    if is_justified(stage.lines, at) { is_justified(replaced, at) }
  } by {
    stays_justified(stage.lines, replaced, bindings, at)
  }

  prove every line in stage.lines {
    every statement: Formula {
      if is_instance(line.formula, statement) {
        is_instance(substituted(line.formula, bindings), statement)
      }
    }
  } by {
    stays_an_instance(line.formula, statement, SpecMap.of(bindings))
  }

  (lines, notes) = without_repeats(replaced, stage.notes)
  Stage { heading, lines, notes }
}

// The proof is of exactly the same theorem with the replacements made, and is made of its lines.
pub spec fn is_proof_with(new: Translation, original: Translation, bindings: Bindings) -> Bool {
  new.proof.conclusion == substituted(original.proof.conclusion, bindings)
    and are_merged(
      new.proof.lines,
      new.notes,
      row_for_row(original.proof.lines, bindings),
      original.notes,
    )
}

pub spec fn is_stage_with(new: Stage, original: Stage, bindings: Bindings) -> Bool {
  new.heading.before == original.heading.before
    and new.heading.assumptions
      == original.heading.assumptions.map(formula => substituted(formula, bindings))
    and new.heading.formula == substituted(original.heading.formula, bindings)
    and are_merged(new.lines, new.notes, row_for_row(original.lines, bindings), original.notes)
}

spec fn row_for_row(lines: [Line], bindings: Bindings) -> [Line] {
  lines.map(line => Line { formula: substituted(line.formula, bindings), reason: line.reason })
}

// Nothing has changed, unless a formula was there twice. Even then, each line is one of the old
// ones, and has the note of one with its formula.
spec fn are_merged(lines: [Line], notes: [Note], old_lines: [Line], old_notes: [Note]) -> Bool {
  (if has_no_repeats(old_lines) { lines == old_lines and notes == old_notes })
    and has_no_repeats(lines)
    and has_no_spare_lines(lines)
    and notes.size == lines.size
    and every at, line in lines {
      any from, old_line in old_lines {
        old_line.formula == line.formula and old_notes.get(from) == notes[at]
      }
    }
}

fn in_lines(lines: [Line], edit substitution: Substitution) -> List<Line> {
  claim result == row_for_row(lines, old substitution.bindings)

  lines.map(line => Line { formula: substitution.apply(line.formula), reason: line.reason })
}

// Replacements can make different lines the same. The first of those is kept, and stands for all.
fn without_repeats(lines: [Line], notes: [Note]) -> (List<Line>, List<Note>) {
  proved require 0 < lines.size == notes.size
  proved require detaches_rightly(lines) and has_no_spare_lines(lines)
  claim are_merged(result.0, result.1, lines, notes) and detaches_rightly(result.0)
  claim result.0.size > 0 and result.0[result.0.size - 1].formula == lines[lines.size - 1].formula
  claim every line in result.0 { line.reason is :modus_ponens(_, _) or lines.has(line) }

  var sources = Map<Formula, Size>()
  for at, line in lines {
    invariant every formula, source in sources { source < at and lines[source].formula == formula }
    invariant every done in 0..at { sources.has(lines[done].formula) }
    invariant sources.size <= at and (sources.size == at) == has_no_repeats(lines[..at])

    offer_note(edit sources, line.formula, notes, at)
  }

  if sources.size == lines.size { return (lines, notes) }
  kept = excerpt(lines, lines.size - 1)
  (kept, kept.map(line => notes[sources[line.formula]]))
}

// An instance of an axiom's instance is one too, and a detachment's three lines change alike.
proof fn stays_justified(lines: [Line], replaced: [Line], bindings: Bindings, at: Int) {
  require replaced == row_for_row(lines, bindings) and is_justified(lines, at)
  claim is_justified(replaced, at)
}
