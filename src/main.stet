// unassume [FILE...]
//
// Exits with 1 for a mistake in a proof, with 2 for a wrong option or input that can't be read, and
// with 3 if output was lost.
import cli
import io
import system
import ./argument { Mistake }
import ./listing
import ./reader { read_arguments }
import ./translate { Library, Translation }

// Turns a proof with assumptions into one from axioms alone, in Polish notation.
data Options {
  files: List<cli.FileOrDash>,  // read in order, so lemmas come first; standard input by default
  show: Text?,                  // the lemma or theorem to print, in place of the last one
  explain: Bool,                // say which step each line comes from
}

Options is cli.Cli {
  files as "FILE", show as "-s --show NAME", explain as "-e --explain"
}

data Failure { exit_code: u8, message: Text }

data Source { name: Text, text: Text }

fn read_source(file: cli.File?) -> Source {
  name: Text = file?.text() else "<stdin>"
  bytes = io.reader_or_stdin(file?.path()).read_all() catch e {
    fail Failure { exit_code: 2, message: "{e.unquoted()}" }
  }

  text = bytes.into_text()
    else fail Failure { exit_code: 2, message: "{name}: it isn't UTF-8 text" }
  Source { name, text }
}

// Checks every argument, and returns the proof of the one that's asked for, or else of the last.
fn choose_proof(sources: [Source], wanted: Text?) -> Translation {
  var library = Library.new(), chosen: Translation? = none
  for source in sources {
    {
      for argument in read_arguments(source.text) {
        translation = library.add(argument)
        if wanted is none or wanted == argument.name { chosen = translation }
      }
    } catch Mistake(e) {
      fail Failure { exit_code: 1, message: "{source.name}:{e.line_number}: {e.message}" }
    }
  }

  chosen
    else fail if wanted is some(name) {
      Failure { exit_code: 2, message: "no lemma or theorem is named {name}" }
    } else {
      Failure { exit_code: 1, message: "there's no lemma or theorem to translate" }
    }
}

fn run(options: Options) {
  var sources = options.files.map(file => read_source(file.file()))
  if sources.is_empty() { sources.push(read_source(none)) }
  chosen = choose_proof(sources, options.show)
  rows = listing.rows(chosen.checked, if options.explain { chosen.notes } else { none })
  io.with_stdout(add => for row in rows { add("{row}\n") }) catch e {
    fail Failure { exit_code: 3, message: "the output is incomplete: {e.text()}" }
  }
}

fn main() -> u8 {
  options = cli.read<Options>("unassume") catch e { return cli.report(e) }
  run(options) catch e {
    return io.report(e.exit_code, "unassume: {system.unquoted_line(e.message)}")
  }

  0
}
