// Prints a proof, or its stages, with any replacements of --subst made.
import io
import ./derivation { has_no_spare_lines }
import ./failure { Failure }
import ./formula { Bindings }
import ./listing
import ./replacement
import ./translate { Stage, Stages, Translation }

pub fn print_proof(take translation: Translation, replacements: Bindings?, explain: Bool) {
  proved require translation.notes.size == translation.proof.lines.size
  proved require has_no_spare_lines(translation.proof.lines)
  claim if succeeds { has_printed_proof(old translation, replacements, explain) }

  // No row is dropped without a word.
  claim before print_rows(rows) {
    rows.size >= (old translation).proof.lines.size
      or any warn_of_fewer_rows(left, total) returned _ {
        left == rows.size and total == (old translation).proof.lines.size
      }
  }

  if replacements is some(bindings) {
    total = translation.proof.lines.size
    translation = replacement.in_proof(translation, bindings)
    left = translation.proof.lines.size
    if left < total { warn_of_fewer_rows(left, total) }
  }

  rows = listing.rows(translation.proof.lines, if explain { translation.notes } else { none })
  prove shows_proof(rows, old translation, replacements, explain)
  print_rows(rows)
}

pub fn print_stages(stages: Stages, replacements: Bindings?, explain: Bool) {
  claim if succeeds {
    has_printed_stages(stages, replacements, stages.count(), explain)
  }

  // No row is dropped without a word.
  claim before print_rows(_) {
    warn_of_fewer_rows called or every replacement.in_stage(stage, _) returned shown {
      shown.lines.size >= stage.lines.size
    }
  }

  var has_warned = false
  for at in 0..stages.count() {
    invariant has_printed_stages(stages, replacements, at, explain)
    invariant if has_warned { warn_of_fewer_rows called }

    var stage = stages.stage(at)
    if replacements is some(bindings) {
      size = stage.lines.size
      stage = replacement.in_stage(stage, bindings)
      if stage.lines.size < size and not has_warned {
        (left, total) = count_rows(stages, bindings)
        warn_of_fewer_rows(left, total)
        has_warned = true
      }
    }

    print_rows(listing.stage_rows(at, stage, explain))
  }
}

fn print_rows(rows: [Text]) {
  claim if succeeds { io.printed() == as_printed(rows) }

  io.with_stdout(add => for row in rows { add("{row}\n") }) catch e {
    fail Failure { exit_code: 3, message: "the output is incomplete: {e.text()}" }
  }
}

// This comes before the rows that it's about, since a reader such as `head` may end the run there.
fn warn_of_fewer_rows(left: Int, total: Int) {
  claim Log.line called

  Log.line("unassume: --subst makes some rows the same, which leaves {left} of {total} rows")
}

// The rows of all the stages, with the replacements and without. The stages are too long to keep,
// so they're made just to be counted.
fn count_rows(stages: Stages, bindings: Bindings) -> (Int, Int) {
  var left = 0, total = 0
  for at in 0..stages.count() {
    stage = stages.stage(at)
    left += replacement.in_stage(stage, bindings).lines.size
    total += stage.lines.size
  }

  (left, total)
}

// Just the proof's listing has been printed, with any replacements made.
pub spec fn has_printed_proof(
  translation: Translation,
  replacements: Bindings?,
  explain: Bool,
) -> Bool {
  any listing.rows(_, _) returned rows {
    shows_proof(rows, translation, replacements, explain) and io.printed() == as_printed(rows)
  }
}

spec fn shows_proof(
  rows: [Text],
  translation: Translation,
  replacements: Bindings?,
  explain: Bool,
) -> Bool {
  opaque

  if replacements is some(bindings) {
    any shown: Translation {
      replacement.is_proof_with(shown, translation, bindings)
        and listing.is_listing(rows, shown.proof.lines, if explain { shown.notes } else { none })
    }
  } else {
    listing.is_listing(
      rows,
      translation.proof.lines,
      if explain { translation.notes } else { none },
    )
  }
}

// Just the listings of the first `count` stages have been printed, in order, and each stage is
// right.
pub spec fn has_printed_stages(
  stages: Stages,
  replacements: Bindings?,
  count: Int,
  explain: Bool,
) -> Bool {
  calls = listing.stage_rows.calls
  io.printed() == calls.flat_map(call => as_printed(call.result else []))
    and calls.size == count
    and every at, call in calls {
      call.result is some(rows) and shows_stage(rows, stages, replacements, at, explain)
    }
}

spec fn shows_stage(
  rows: [Text],
  stages: Stages,
  replacements: Bindings?,
  at: Int,
  explain: Bool,
) -> Bool {
  opaque

  any stage: Stage {
    stages.headings().get(at) == stage.heading
      and stage.is_right(stages.citable)
      and if replacements is some(bindings) {
        any shown: Stage {
          replacement.is_stage_with(shown, stage, bindings)
            and shown.is_right(stages.citable)
            and listing.is_stage_listing(rows, at, shown, explain)
        }
      } else {
        listing.is_stage_listing(rows, at, stage, explain)
      }
  }
}

spec fn as_printed(rows: [Text]) -> [u8] { rows.flat_map(row => "{row}\n".bytes) }
