// Prints a proof, or its stages, with any replacements of --subst made.
import io
import ./derivation { has_no_spare_lines }
import ./failure { Failure }
import ./formula { Bindings }
import ./listing
import ./replacement
import ./replacer { Replacer, is_stage_of }
import ./translate { Stage, Stages, Translation }

pub fn print_proof(take translation: Translation, replacements: Bindings?, explain: Bool) {
  proved require translation.notes.size == translation.proof.lines.size
  proved require has_no_spare_lines(translation.proof.lines)
  claim if succeeds { has_printed_proof(old translation, replacements, explain) }

  // No row is dropped without a word.
  claim before print_rows(rows) {
    rows.size >= (old translation).proof.lines.size
      or any Replacer.warn(_, left, total) returned _ {
        left == rows.size and total == (old translation).proof.lines.size
      }
  }

  var replacer = Replacer.new(replacements)
  shown = replacer.in_proof(translation)
  rows = listing.rows(shown.proof.lines, if explain { shown.notes } else { none })
  prove shows_proof(rows, old translation, replacements, explain)
  print_rows(rows)
}

pub fn print_stages(stages: Stages, replacements: Bindings?, explain: Bool) {
  claim if succeeds {
    has_printed_stages(stages, replacements, stages.count(), explain)
  }

  // No row is dropped without a word.
  claim before print_rows(_) {
    Replacer.warn called or every replacement.in_stage(stage, _) returned shown {
      shown.lines.size >= stage.lines.size
    }
  }

  var replacer = Replacer.new(replacements)
  for at in 0..stages.count() {
    invariant has_printed_stages(stages, replacements, at, explain)
    invariant if replacer.has_warned { Replacer.warn called }

    stage = replacer.in_stage(stages, at)
    rows = listing.stage_rows(at, stage, explain)
    prove shows_stage(rows, stages, replacements, at, explain)
    print_rows(rows)
  }
}

fn print_rows(rows: [Text]) {
  claim if succeeds { io.printed() == as_printed(rows) }

  io.with_stdout(add => for row in rows { add("{row}\n") }) catch e {
    fail Failure { exit_code: 3, message: "the output is incomplete: {e.text()}" }
  }
}

// Just the proof's listing has been printed, with any replacements made.
pub spec fn has_printed_proof(
  translation: Translation,
  replacements: Bindings?,
  explain: Bool,
) -> Bool {
  any listing.rows(_, _) returned rows {
    shows_proof(rows, translation, replacements, explain) and io.printed() == as_printed(rows)
  }
}

spec fn shows_proof(
  rows: [Text],
  translation: Translation,
  replacements: Bindings?,
  explain: Bool,
) -> Bool {
  opaque

  if replacements is some(bindings) {
    any shown: Translation {
      replacement.is_proof_with(shown, translation, bindings)
        and listing.is_listing(rows, shown.proof.lines, if explain { shown.notes } else { none })
    }
  } else {
    listing.is_listing(
      rows,
      translation.proof.lines,
      if explain { translation.notes } else { none },
    )
  }
}

// Just the listings of the first `count` stages have been printed, in order, and each stage is
// right.
pub spec fn has_printed_stages(
  stages: Stages,
  replacements: Bindings?,
  count: Int,
  explain: Bool,
) -> Bool {
  calls = listing.stage_rows.calls
  io.printed() == calls.flat_map(call => as_printed(call.result else []))
    and calls.size == count
    and every at, call in calls {
      call.result is some(rows) and shows_stage(rows, stages, replacements, at, explain)
    }
}

spec fn shows_stage(
  rows: [Text],
  stages: Stages,
  replacements: Bindings?,
  at: Int,
  explain: Bool,
) -> Bool {
  opaque

  any shown: Stage {
    is_stage_of(shown, stages, replacements, at)
      and listing.is_stage_listing(rows, at, shown, explain)
  }
}

spec fn as_printed(rows: [Text]) -> [u8] { rows.flat_map(row => "{row}\n".bytes) }
