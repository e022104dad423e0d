// unassume [FILE...]
//
// Exits with 1 for a mistake in a proof or a last file with none, with 2 for a wrong option or
// input that can't be read, and with 3 if output was lost.
import cli
import io
import system
import ./derivation { has_no_spare_lines }
import ./failure { Failure }
import ./formula { Bindings }
import ./library { Library }
import ./listing
import ./replacement
import ./source { choose_argument, read_source }
import ./subst_lists { check_variables, fits, is_read_from, read_subst }
import ./translate { Stage, Stages, Translation }

// Turns a proof with assumptions into one from axioms alone, in Polish notation.
data Options {
  files: List<cli.FileOrDash>,  // read in order, so lemmas come first; standard input by default
  show: Text?,                  // the lemma or theorem to print, in place of the last one
  explain: Bool,                // say which step each line comes from
  stages: Bool,                 // print the derivation before each assumption is removed
  subst: List<Text>,            // put formulas in place of variables, as in 'p/Na, q/b -> c'
}

Options is cli.Cli {
  files as "FILE",
  show as "-s --show NAME",
  explain as "-e --explain",
  stages as "--stages",
  subst as "--subst LIST"
}

spec fn as_printed(rows: [Text]) -> [u8] { rows.flat_map(row => "{row}\n".bytes) }

fn print_rows(rows: [Text]) {
  claim if succeeds { io.printed() == as_printed(rows) }

  io.with_stdout(add => for row in rows { add("{row}\n") }) catch e {
    fail Failure { exit_code: 3, message: "the output is incomplete: {e.text()}" }
  }
}

// This comes before the rows that it's about, since a reader such as `head` may end the run there.
fn warn_of_fewer_rows(left: Int, total: Int) {
  claim Log.line called

  Log.line("unassume: --subst makes some rows the same, which leaves {left} of {total} rows")
}

// Just the proof's listing has been printed, with any replacements made.
spec fn has_printed_proof(
  translation: Translation,
  replacements: Bindings?,
  explain: Bool,
) -> Bool {
  any listing.rows(_, _) returned rows {
    shows_proof(rows, translation, replacements, explain) and io.printed() == as_printed(rows)
  }
}

spec fn shows_proof(
  rows: [Text],
  translation: Translation,
  replacements: Bindings?,
  explain: Bool,
) -> Bool {
  opaque

  if replacements is some(bindings) {
    any shown: Translation {
      replacement.is_proof_with(shown, translation, bindings)
        and listing.is_listing(rows, shown.proof.lines, if explain { shown.notes } else { none })
    }
  } else {
    listing.is_listing(
      rows,
      translation.proof.lines,
      if explain { translation.notes } else { none },
    )
  }
}

fn print_proof(take translation: Translation, replacements: Bindings?, explain: Bool) {
  proved require translation.notes.size == translation.proof.lines.size
  proved require has_no_spare_lines(translation.proof.lines)
  claim if succeeds { has_printed_proof(old translation, replacements, explain) }

  // No row is dropped without a word.
  claim before print_rows(rows) {
    rows.size >= (old translation).proof.lines.size
      or any warn_of_fewer_rows(left, total) returned _ {
        left == rows.size and total == (old translation).proof.lines.size
      }
  }

  if replacements is some(bindings) {
    total = translation.proof.lines.size
    translation = replacement.in_proof(translation, bindings)
    left = translation.proof.lines.size
    if left < total { warn_of_fewer_rows(left, total) }
  }

  rows = listing.rows(translation.proof.lines, if explain { translation.notes } else { none })
  prove shows_proof(rows, old translation, replacements, explain)
  print_rows(rows)
}

// Just the listings of the first `count` stages have been printed, in order, and each stage is
// right.
spec fn has_printed(stages: Stages, replacements: Bindings?, count: Int, explain: Bool) -> Bool {
  calls = listing.stage_rows.calls
  io.printed() == calls.flat_map(call => as_printed(call.result else []))
    and calls.size == count
    and every at, call in calls {
      call.result is some(rows) and shows_stage(rows, stages, replacements, at, explain)
    }
}

spec fn shows_stage(
  rows: [Text],
  stages: Stages,
  replacements: Bindings?,
  at: Int,
  explain: Bool,
) -> Bool {
  opaque

  any stage: Stage {
    stages.headings().get(at) == stage.heading
      and stage.is_right(stages.citable)
      and if replacements is some(bindings) {
        any shown: Stage {
          replacement.is_stage_with(shown, stage, bindings)
            and shown.is_right(stages.citable)
            and listing.is_stage_listing(rows, at, shown, explain)
        }
      } else {
        listing.is_stage_listing(rows, at, stage, explain)
      }
  }
}

fn print_stages(stages: Stages, replacements: Bindings?, explain: Bool) {
  claim if succeeds { has_printed(stages, replacements, stages.count(), explain) }

  // No row is dropped without a word.
  claim before print_rows(_) {
    warn_of_fewer_rows called or every replacement.in_stage(stage, _) returned shown {
      shown.lines.size >= stage.lines.size
    }
  }

  var has_warned = false
  for at in 0..stages.count() {
    invariant has_printed(stages, replacements, at, explain)
    invariant if has_warned { warn_of_fewer_rows called }

    var stage = stages.stage(at)
    if replacements is some(bindings) {
      size = stage.lines.size
      stage = replacement.in_stage(stage, bindings)
      if stage.lines.size < size and not has_warned {
        (left, total) = count_rows(stages, bindings)
        warn_of_fewer_rows(left, total)
        has_warned = true
      }
    }

    print_rows(listing.stage_rows(at, stage, explain))
  }
}

// The rows of all the stages, with the replacements and without. The stages are too long to keep,
// so they're made just to be counted.
fn count_rows(stages: Stages, bindings: Bindings) -> (Int, Int) {
  var left = 0, total = 0
  for at in 0..stages.count() {
    stage = stages.stage(at)
    left += replacement.in_stage(stage, bindings).lines.size
    total += stage.lines.size
  }

  (left, total)
}

fn run(options: Options) {
  // It prints the listing of the chosen proof, and nothing else.
  claim if succeeds and not options.stages {
    any choose_argument(_, wanted) returned chosen {
      any Library.translate(library, _) returned translation {
        any read_subst(_) returned replacements {
          wanted == options.show
            and is_read_from(replacements, options.subst)
            and fits(replacements, chosen.argument)
            and identical(library, chosen.library)
            and translation.is_of(chosen.argument)
            and has_printed_proof(translation, replacements, options.explain)
        }
      }
    }
  }

  // With --stages, it prints the chosen argument's stages, and nothing else.
  claim if succeeds and options.stages {
    any choose_argument(_, wanted) returned chosen {
      any Library.stages(library, _) returned stages {
        any read_subst(_) returned replacements {
          wanted == options.show
            and is_read_from(replacements, options.subst)
            and fits(replacements, chosen.argument)
            and identical(library, chosen.library)
            and stages.are_of(chosen.argument)
            and has_printed(stages, replacements, stages.count(), options.explain)
        }
      }
    }
  }

  // The stages don't wait for any lemma to be written out.
  claim if options.stages { Library.translate never called }

  // A mistake in the list doesn't wait for the files.
  claim before read_source(_) { read_subst returned _ }

  // After a mistake, it prints nothing.
  claim if not choose_argument returned _ { io.printed() == [] }
  claim if not read_subst returned _ or not check_variables returned _ { io.printed() == [] }

  replacements = read_subst(options.subst)
  var sources = options.files.map(file => read_source(file.file()))
  if sources.is_empty() { sources.push(read_source(none)) }
  chosen = choose_argument(sources, options.show)
  check_variables(chosen.argument, replacements)
  if options.stages {
    stages = chosen.library.stages(chosen.argument)
    print_stages(stages, replacements, options.explain)

    // Without this step, the search for the claims above gives up.
    prove has_printed(stages, replacements, stages.count(), options.explain)
  } else {
    translation = chosen.library.translate(chosen.argument)
    spec original = translation
    print_proof(translation, replacements, options.explain)
    prove has_printed_proof(original, replacements, options.explain)  // As above.
  }
}

fn main() -> u8 {
  // Only the help is printed in any other way.
  claim never uses Stdout except [run, cli.read, cli.report]
  claim run.calls.size <= 1

  options = cli.read<Options>("unassume") catch e { return cli.report(e) }
  run(options) catch e {
    return io.report(e.exit_code, "unassume: {system.unquoted_line(e.message)}")
  }

  0
}
