// Reads the lecturer's files into a library, and chooses the argument to print.
import cli
import io
import ./argument { Argument, Mistake }
import ./failure { Failure }
import ./library { Library }
import ./reader { read_arguments }

pub data Source { name: Text, text: Text }

pub fn read_source(file: cli.File?) -> Source {
  name: Text = file?.text() else "<stdin>"
  bytes = io.reader_or_stdin(file?.path()).read_all() catch e {
    fail Failure { exit_code: 2, message: "{e.unquoted()}" }
  }

  text = bytes.into_text()
    else fail Failure { exit_code: 2, message: "{name}: it isn't UTF-8 text" }
  Source { name, text }
}

pub data Choice { argument: Argument, library: Library }

// Checks every argument, and returns the one that's asked for, or else the last one in the last
// source.
pub fn choose_argument(sources: [Source], wanted: Text?) -> Choice {
  proved require sources.size > 0
  claim if succeeds {
    last_wanted(sources, wanted, sources.size) == result.argument
      and result.library.has(result.argument)
  }

  // An earlier file's lemma is never passed off as the last file's theorem.
  claim if succeeds and wanted is none {
    read_arguments(sources[sources.size - 1].text) returns arguments
      and arguments.last() == result.argument
  }

  // No mistake is passed over, even in an argument that isn't printed.
  claim if succeeds { read_arguments never failed and Library.add never failed }

  var library = Library.new(), chosen: Argument? = none
  for at, source in sources {
    invariant chosen == last_wanted(sources, wanted, at)
    invariant if chosen is some(own) { library.has(own) }

    if wanted is none { chosen = none }
    {
      arguments = read_arguments(source.text)
      spec in_source = arguments
      for done, argument in take arguments {
        invariant chosen
          == (in_source[..done].last_where(each_one => is_wanted(each_one, wanted))
            else if wanted is none { none } else { last_wanted(sources, wanted, at) })
        invariant if chosen is some(own) { library.has(own) }

        library.add(argument)
        if wanted is none or wanted == argument.name { chosen = argument }
      }
    } catch Mistake(e) {
      fail Failure { exit_code: 1, message: "{source.name}:{e.line_number}: {e.message}" }
    }
  }

  argument = take chosen
    else fail if wanted is some(name) {
      Failure { exit_code: 2, message: "no lemma or theorem is named {name}" }
    } else {
      last = sources[sources.size - 1]
      Failure { exit_code: 1, message: "{last.name}: there's no lemma or theorem to translate" }
    }

  Choice { argument, library }
}

spec fn is_wanted(argument: Argument, wanted: Text?) -> Bool {
  if wanted is some(name) { argument.name == name } else { true }
}

// The last argument that's wanted, in the first `count` sources. With no name, only the last of
// those sources counts.
spec fn last_wanted(sources: [Source], wanted: Text?, count: Int) -> Argument? {
  source = sources.get(count - 1) else return none
  if read_arguments(source.text) returns arguments {
    arguments.last_where(each_one => is_wanted(each_one, wanted))
      else if wanted is none { none } else { last_wanted(sources, wanted, count - 1) }
  } else {
    none
  }
}
