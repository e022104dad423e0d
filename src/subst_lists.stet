// Reads the lists of --subst, and checks that they fit the chosen argument.
import system
import ./argument { Argument }
import ./failure { Failure }
import ./formula { Bindings, mentions }
import ./reader { WrongList, read_replacements }

pub fn read_subst(lists: [Text]) -> Bindings? {
  claim if succeeds { is_read_from(result, lists) }

  if lists.is_empty() { return none }
  read_lists(lists) catch e {
    fail Failure { exit_code: 2, message: "--subst: {e.message}" }
  }
}

fn read_lists(lists: [Text]) -> Bindings {
  // Each list is read, and none of its replacements is lost to a later one.
  claim if succeeds { has_read(lists, result) }

  var bindings = Bindings()
  for at, list in lists {
    invariant has_read(lists[..at], bindings)

    // In an argument, each byte that isn't UTF-8 has been turned into a character.
    typed = system.raw_name_bytes(list).into_text()
      else fail WrongList { message: "it isn't UTF-8 text" }
    bindings = read_replacements(typed, bindings)
  }

  bindings
}

pub fn check_variables(argument: Argument, replacements: Bindings?) {
  claim succeeds == fits(replacements, argument)

  bindings = replacements else return
  stated = argument.statement.variables()
  for name, _ in bindings {
    if not stated.has(name) {
      message = "--subst: {name} isn't in {argument.name}, `{argument.statement.infix()}`"
      fail Failure { exit_code: 2, message }
    }
  }
}

pub spec fn is_read_from(replacements: Bindings?, lists: [Text]) -> Bool {
  opaque

  if lists.size == 0 { return replacements is none }
  replacements is some(bindings)
    and read_lists(lists) returns written
    and identical(bindings, written)
}

spec fn has_read(lists: [Text], bindings: Bindings) -> Bool {
  every list in lists {
    any read_replacements(text, _) returned own {
      text == system.raw_name_bytes(list)
        and every name, formula in own { bindings.get(name) == formula }
    }
  }
}

// Each variable that's replaced is in the stated formula.
pub spec fn fits(replacements: Bindings?, argument: Argument) -> Bool {
  bindings = replacements else return true
  every name, _ in bindings { mentions(argument.statement, name) }
}
