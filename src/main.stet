// unassume [FILE...]
//
// Exits with 1 for a mistake in a proof or a last file with none, with 2 for a wrong option or
// input that can't be read, and with 3 if output was lost.
import cli
import io
import system
import ./library { Library }
import ./output { has_printed_proof, has_printed_stages, print_proof, print_stages }
import ./source { choose_argument, read_source }
import ./subst_lists { check_variables, fits, is_read_from, read_subst }

// Turns a proof with assumptions into one from axioms alone, in Polish notation.
data Options {
  files: List<cli.FileOrDash>,  // read in order, so lemmas come first; standard input by default
  show: Text?,                  // the lemma or theorem to print, in place of the last one
  explain: Bool,                // say which step each line comes from
  stages: Bool,                 // print the derivation before each assumption is removed
  subst: List<Text>,            // put formulas in place of variables, as in 'p/Na, q/b -> c'
}

Options is cli.Cli {
  files as "FILE",
  show as "-s --show NAME",
  explain as "-e --explain",
  stages as "--stages",
  subst as "--subst LIST"
}

fn run(options: Options) {
  // It prints the listing of the chosen proof, and nothing else.
  claim if succeeds and not options.stages {
    last choose_argument(_, wanted) returned chosen
      and last Library.translate(given, _) returned translation
      and last read_subst(_) returned replacements
      and wanted == options.show
      and is_read_from(replacements, options.subst)
      and fits(replacements, chosen.argument)
      and identical(given, chosen.library)
      and translation.is_of(chosen.argument)
      and has_printed_proof(translation, replacements, options.explain)
  }

  // With --stages, it prints the chosen argument's stages, and nothing else.
  claim if succeeds and options.stages {
    last choose_argument(_, wanted) returned chosen
      and last Library.stages(given, _) returned stages
      and last read_subst(_) returned replacements
      and wanted == options.show
      and is_read_from(replacements, options.subst)
      and fits(replacements, chosen.argument)
      and identical(given, chosen.library)
      and stages.are_of(chosen.argument)
      and has_printed_stages(stages, replacements, stages.count(), options.explain)
  }

  // The stages don't wait for any lemma to be written out.
  claim if options.stages { Library.translate never called }

  // A mistake in the list doesn't wait for the files.
  claim before read_source(_) { read_subst returned _ }

  // After a mistake, it prints nothing.
  claim if not choose_argument returned _ { io.printed() == [] }
  claim if not read_subst returned _ or not check_variables returned _ { io.printed() == [] }

  replacements = read_subst(options.subst)
  var sources = options.files.map(file => read_source(file.file()))
  if sources.is_empty() { sources.push(read_source(none)) }
  chosen = choose_argument(sources, options.show)
  check_variables(chosen.argument, replacements)
  if options.stages {
    stages = chosen.library.stages(chosen.argument)
    print_stages(stages, replacements, options.explain)
  } else {
    translation = chosen.library.translate(chosen.argument)
    print_proof(translation, replacements, options.explain)
  }
}

fn main() -> u8 {
  // Only the help is printed in any other way.
  claim never uses Stdout except [run, cli.read, cli.report]
  claim run.calls.size <= 1

  options = cli.read<Options>("unassume") catch e { return cli.report(e) }
  run(options) catch e {
    return io.report(e.exit_code, "unassume: {system.unquoted_line(e.message)}")
  }

  0
}
