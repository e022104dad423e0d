// Lays a checked proof, or a stage of one, out for printing.
import unicode
import ./formula { Formula, polish_spelling }
import ./hilbert { Axiom, Line, Proof, Reason }
import ./note { Note }
import ./translate { Heading, Stage }

// A longer formula pushes its own reason to the right, and not everyone else's.
const max_column_width = 60

pub data Widths { number: Int, formula: Int, reason: Int }

// A row for each line: its number, its formula in Polish notation, its reason and any note.
pub fn rows(lines: [Line], notes: [Note]?) -> List<Text> {
  proved require if notes is some(each_line) { each_line.size == lines.size }
  claim is_listing(result, lines, notes)

  formulas = lines.map(line => line.formula.polish())
  widths = Widths.of(formulas, lines)
  List.filled_by(formulas.size, at => {
    note: Str? = if notes is some(each_line) { each_line[at].text } else { none }
    row(widths, at, formulas[at], lines[at].reason, note)
  })
}

// The stage at position `at`, under its heading. A blank row sets it apart from the one before.
pub fn stage_rows(at: Size, stage: Stage, explain: Bool) -> List<Text> {
  claim is_stage_listing(result, at, stage, explain)

  gap: List<Text> = if at == 0 { [] } else { [""] }
  gap
    + [heading_row(at, stage.heading)]
    + rows(stage.lines, if explain { stage.notes } else { none })
}

fn heading_row(at: Size, heading: Heading) -> Text {
  claim result == heading_spelling(at, heading)

  place = if heading.before is some(label) { "before step {label}" } else { "at the end" }
  var assumptions = ""
  for done, formula in heading.assumptions {
    assumptions.add(formula.polish())
    assumptions.add(if done + 1 < heading.assumptions.size { ", " } else { " " })
  }

  "Stage {at + 1}, {place}: {assumptions}|- {heading.formula.polish()}"
}

fn Widths.of(formulas: [Text], lines: [Line]) -> Widths {
  number = "{formulas.size}".size
  var formula = 0
  for spelled in formulas {
    if spelled.size <= max_column_width { formula = max(formula, spelled.size) }
  }

  var reason = "MP , ".size + 2 * number
  for line in lines {
    if line.reason is :thesis(_) {
      reason = max(reason, unicode.display_width(describe(line.reason)))
    }
  }

  Widths { number, formula, reason }
}

// The number of characters that fill the column. In a name, one may take up no place, or two.
fn Widths.for_reason(self, reason: Reason) -> Int {
  :thesis(thesis) = reason else return @reason
  @reason + thesis.name().char_count() - unicode.display_width(thesis.name())
}

fn row(widths: Widths, at: Size, formula: Str, reason: Reason, note: Str?) -> Text {
  claim result == row_spelling(widths, at, formula, reason, note)

  number = "{at + 1}".pad_start(widths.number)
  why = describe(reason)
  rest = if note is some(text) { "{why.pad_end(widths.for_reason(reason))}  # {text}" } else { why }
  "{number}. {formula.pad_end(widths.formula)}  {rest}"
}

fn describe(reason: Reason) -> Text {
  claim result == reason_spelling(reason)

  match reason {
    :axiom(axiom) => axiom.label
    :modus_ponens(major, minor) => "MP {major + 1}, {minor + 1}"
    :assumption => "Hyp"
    :thesis(:lemma(name)) => "Lemma {name}"
    :thesis(:law(name)) => "Law {name}"
  }
}

// The rows are the proof's lines in order, numbered from 1, with spaces to line them up.
pub spec fn is_listing(listed: [Text], lines: [Line], notes: [Note]?) -> Bool {
  any widths: Widths { is_laid_out(listed, lines, notes, widths) }
}

pub spec fn is_stage_listing(listed: [Text], at: Int, stage: Stage, explain: Bool) -> Bool {
  gap = if at == 0 { 0 } else { 1 }
  listed.size > gap
    and (at == 0 or listed[0] == "")
    and listed[gap] == heading_spelling(at, stage.heading)
    and is_listing(listed[gap + 1..], stage.lines, if explain { stage.notes } else { none })
}

spec fn heading_spelling(at: Int, heading: Heading) -> [u8] {
  place = if heading.before is some(label) {
    "before step ".bytes + label.bytes
  } else {
    "at the end".bytes
  }

  "Stage ".bytes
    + signed_decimal(at + 1)
    + ", ".bytes
    + place
    + ": ".bytes
    + assumptions_spelling(heading.assumptions, heading.assumptions.size)
    + "|- ".bytes
    + polish_spelling(heading.formula)
}

// The first `count` of them. A comma follows each but the last, and then a space.
spec fn assumptions_spelling(assumptions: [Formula], count: Int) -> [u8] {
  formula = assumptions.get(count - 1) else return []
  after = if count < assumptions.size { ", ".bytes } else { " ".bytes }
  assumptions_spelling(assumptions, count - 1) + polish_spelling(formula) + after
}

spec fn is_laid_out(listed: [Text], lines: [Line], notes: [Note]?, widths: Widths) -> Bool {
  listed.size == lines.size and every at, line in lines {
    note: Str? = if notes is some(each_line) and at < each_line.size {
      each_line[at].text
    } else {
      none
    }

    listed[at] == row_spelling(widths, at, polish_spelling(line.formula), line.reason, note)
  }
}

spec fn row_spelling(widths: Widths, at: Int, formula: [u8], reason: Reason, note: Str?) -> [u8] {
  start = signed_decimal(at + 1).pad_start(widths.number, ' ')
    + ". ".bytes
    + formula.pad_end(widths.formula, ' ')
    + "  ".bytes
  text = note else return start + reason_spelling(reason)
  start
    + reason_spelling(reason).pad_end(widths.for_reason(reason), ' ')
    + "  # ".bytes
    + text.bytes
}

spec fn reason_spelling(reason: Reason) -> [u8] {
  match reason {
    :axiom(:simplification) => "A1".bytes
    :axiom(:distribution) => "A2".bytes
    :axiom(:transposition) => "A3".bytes
    :modus_ponens(major, minor) => citation(major + 1, minor + 1)
    :assumption => "Hyp".bytes
    :thesis(:lemma(name)) => "Lemma ".bytes + name.bytes
    :thesis(:law(name)) => "Law ".bytes + name.bytes
  }
}

spec fn citation(major: Int, minor: Int) -> [u8] {
  "MP ".bytes + signed_decimal(major) + ", ".bytes + signed_decimal(minor)
}

// A student who checks a row by its letters alone finds that its reason is right.
pub proof fn reasons_hold_on_paper(proof: Proof, at: Size) {
  require at < proof.lines.size
  claim holds_on_paper(
    proof.lines.map(line => polish_spelling(line.formula)),
    at + 1,
    reason_spelling(proof.lines[at].reason),
  )

  if proof.lines[at].reason is :axiom(axiom) {
    axioms_hold_on_paper(axiom, proof.lines[at].formula)
  }
}

// The rows are numbered from 1.
spec fn holds_on_paper(formulas: [List<u8>], number: Int, reason: [u8]) -> Bool {
  formula = formulas.get(number - 1) else return false
  is_axiom_on_paper(formula, reason) or any major in 1..number {
    any minor in 1..number {
      reason == citation(major, minor)
        and formulas[major - 1] == ['C'] + formulas[minor - 1] + formula
    }
  }
}

spec fn is_axiom_on_paper(formula: [u8], label: [u8]) -> Bool {
  any p: Formula {
    any q: Formula {
      any r: Formula {
        formula == axiom_on_paper(label, polish_spelling(p), polish_spelling(q), polish_spelling(r))
      }
    }
  }
}

spec fn axiom_on_paper(label: [u8], p: [u8], q: [u8], r: [u8]) -> [u8]? {
  if label == "A1".bytes { return ['C'] + p + ['C'] + q + p }
  if label == "A2".bytes {
    return ['C', 'C'] + p + ['C'] + q + r + ['C', 'C'] + p + q + ['C'] + p + r
  }

  if label == "A3".bytes { return ['C', 'C', 'N'] + p + ['N'] + q + ['C'] + q + p }
  none
}

proof fn axioms_hold_on_paper(axiom: Axiom, formula: Formula) {
  require axiom.has_instance(formula)
  claim is_axiom_on_paper(polish_spelling(formula), reason_spelling(:axiom(axiom)))

  match (axiom, formula) {
    (:simplification, :implication(p, :implication(q, _))) => prove polish_spelling(formula) == axiom_on_paper("A1", polish_spelling(p), polish_spelling(q), polish_spelling(q))
    (:distribution, :implication(:implication(p, :implication(q, r)), _)) => prove polish_spelling(formula) == axiom_on_paper("A2", polish_spelling(p), polish_spelling(q), polish_spelling(r))
    (:transposition, :implication(_, :implication(q, p))) => prove polish_spelling(formula) == axiom_on_paper("A3", polish_spelling(p), polish_spelling(q), polish_spelling(q))
    else => {}
  }
}
