// Makes the replacements of --subst in what's about to be printed, and warns if that loses a row.
import ./derivation { has_no_spare_lines }
import ./formula { Bindings }
import ./replacement
import ./translate { Stage, Stages, Translation }

// With no replacements, it changes nothing.
pub type Replacer { pub readonly replacements: Bindings?, pub readonly has_warned: Bool = false }

pub fn Replacer.new(take replacements: Bindings?) -> Replacer { Replacer { replacements } }

pub fn Replacer.in_proof(edit self, take translation: Translation) -> Translation {
  proved require translation.notes.size == translation.proof.lines.size
  proved require has_no_spare_lines(translation.proof.lines)

  bindings = @replacements else return translation
  shown = replacement.in_proof(translation, bindings)
  (left, total) = (shown.proof.lines.size, translation.proof.lines.size)
  if @owes_warning(left, total) { @warn(left, total) }
  shown
}

pub fn Replacer.in_stage(edit self, stages: Stages, at: Size) -> Stage {
  require at < stages.count()
  claim is_stage_of(result, stages, @replacements, at)

  stage = stages.stage(at)
  bindings = @replacements else return stage
  shown = replacement.in_stage(stage, bindings)
  if @owes_warning(shown.lines.size, stage.lines.size) {
    (left, total) = count_rows(stages, bindings)
    @warn(left, total)
  }

  shown
}

fn Replacer.owes_warning(self, left: Int, total: Int) -> Bool { left < total and not @has_warned }

// This comes before the rows that it's about, since a reader such as `head` may end the run there.
pub fn Replacer.warn(edit self, left: Int, total: Int) {
  claim Log.line called

  Log.line("unassume: --subst makes some rows the same, which leaves {left} of {total} rows")
  @has_warned = true
}

// The rows of all the stages, with the replacements and without. The stages are too long to keep,
// so they're made just to be counted.
fn count_rows(stages: Stages, bindings: Bindings) -> (Int, Int) {
  var left = 0, total = 0
  for at in 0..stages.count() {
    stage = stages.stage(at)
    left += replacement.in_stage(stage, bindings).lines.size
    total += stage.lines.size
  }

  (left, total)
}

// `shown` is a right stage with the heading at `at`. With replacements, it's made from one that is.
pub spec fn is_stage_of(shown: Stage, stages: Stages, replacements: Bindings?, at: Int) -> Bool {
  opaque

  shown.is_right(stages.citable)
    and if replacements is some(bindings) {
      any stage: Stage {
        stages.headings().get(at) == stage.heading
          and stage.is_right(stages.citable)
          and replacement.is_stage_with(shown, stage, bindings)
      }
    } else {
      stages.headings().get(at) == shown.heading
    }
}
