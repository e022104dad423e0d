// Lays a checked proof out for printing.
import ./hilbert { Proof, Reason }

// A longer formula pushes its own reason to the right, and not everyone else's.
const max_column_width = 60

// A row for each line: its number, its formula in Polish notation, its reason and any note.
pub fn rows(checked: Proof, notes: [Text]?) -> List<Text> {
  formulas = checked.lines.map(line => line.formula.polish())
  number_width = "{formulas.size}".size
  reason_width = "MP , ".size + 2 * number_width
  var formula_width = 0
  for formula in formulas {
    if formula.size <= max_column_width { formula_width = max(formula_width, formula.size) }
  }

  List.filled_by(formulas.size, at => {
    number = "{at + 1}".pad_start(number_width)
    reason = describe(checked.lines[at].reason)
    rest = if notes is some(each_line) {
      "{reason.pad_end(reason_width)}  # {each_line[at]}"
    } else {
      reason
    }

    "{number}. {formulas[at].pad_end(formula_width)}  {rest}"
  })
}

fn describe(reason: Reason) -> Text {
  match reason {
    :axiom(axiom) => axiom.label
    :modus_ponens(major, minor) => "MP {major + 1}, {minor + 1}"
  }
}
