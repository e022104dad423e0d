table LineEnd | typed: Str {
  lf          | "\n"
  cr_lf       | "\r\n"
  cr          | "\r"
}

data Layout { is_step: Bool, comment: Text?, end: LineEnd }

fn complaint(text: Str) -> Text {
  _ = read_arguments(text) catch e { return "{e.line_number}: {e.message}" }
  "none"
}

test "the arrow groups to the right, and negation binds tighter" {
  expect read_formula("p -> q -> r").polish() == "CpCqr"
  expect read_formula("(p -> q) -> r").polish() == "CCpqr"
  expect read_formula("~p->~~q1").polish() == "CNpNNq1"
  expect read_formula("¬(p → q)").polish() == "NCpq"
}

test "the two notations can be mixed" {
  expect read_formula("Cpq -> C Nq (p -> r)").polish() == "CCpqCNqCpr"
}

test "what's written in either notation reads back" (formula: Formula) {
  expect read_formula(formula.polish()) == formula
  expect read_formula(formula.infix()) == formula
}

expect read_formula(each("", "p ->", "(p", "p)", "pq", "Cp", "P", "p & q", "ż")) fails _

test "nesting is limited" {
  expect read_formula("~".repeat(1000) + "p").polish().size == 1001
  expect read_formula(each("~", "(", "C", "p -> ").repeat(1001) + "p") fails scan.ParseError {
    message: "the formula is nested more than 1000 deep",
    ..,
  }
}

test "a file has headings, steps, comments and blank lines" {
  text = """
    # Wykład 3
    lemma tożsamość: p -> p
      h. assume p  # for now
      2. Cpp by discharge h, h

    theorem t : q
      1.q by tożsamość
      2. q by A3 1,h
      3. b by MP 1, 2
      4. a by repeat 3
    """
  [first, second] =
    read_arguments(each(text, "\u{feff}" + text.replace("\n", "\r\n"))) else panic("there are two")
  expect first.name == "tożsamość" and first.statement.polish() == "Cpp" and first.line_number == 2
  expect first.steps == [
    Step { label: "h", formula: read_formula("p"), rule: :assumption, line_number: 3 },
    Step { label: "2", formula: read_formula("Cpp"), rule: :discharge("h", "h"), line_number: 4 },
  ]
  expect second.steps.map(step => step.rule)
    == [:lemma("tożsamość", []), :lemma("A3", ["1", "h"]), :modus_ponens("1", "2"), :repeat("3")]
}

test "every step is read, on the line that an editor shows it on" (lines: List<Layout>) {
  var text = "lemma a: p\n", written = List<Step>()
  for at, line in lines {
    line_number = at + 2
    text.add(if line.is_step { "{at}. assume p" } else { " " })
    if line.comment is some(words) { text.add("#" + words.replace("\r", "").replace("\n", "")) }
    text.add(line.end.typed)
    if line.is_step {
      written.push(Step { label: "{at}", formula: :variable("p"), rule: :assumption, line_number })
    }
  }

  expect read_arguments(text).map(argument => argument.steps) == [written]
}

test "a line that can't be read is reported with its place" {
  expect complaint("\n1. assume p") == "2: column 1: expected `lemma` or `theorem`"
  expect complaint("lemma: p") == "1: column 6: expected a name"
  expect complaint("lemma mp: p") == "1: column 9: mp is the name of a rule"
  expect complaint("lemma a: p\n1. ¬p & q") == "2: column 7: expected `->`, or `by` and a reason"
  expect complaint("lemma a: p\n1. p by") == "2: column 8: expected a rule, an axiom or a lemma"
  expect complaint("lemma a: p\n1. p by mp 1,") == "2: column 14: expected a step's label"
  expect complaint("lemma a: p\n1. p by repeat 1, 2") == "2: column 9: repeat cites one step"
  expect complaint("lemma a: p\n1. assume p by A1").starts_with("2: column 13: ")
}

test "an operand that's missing before `by` is reported there" {
  (step, column) = each(
    ("CpCq by A1", 9),
    ("CpC by A1", 8),
    ("p -> q -> by A1", 14),
    ("by A1", 4),
    ("¬\u{a0}by\tA1", 6),
    ("assume Cp by A1", 14),
    ("C by by mp 1", 6),
  )
  expect complaint("lemma a: p\n1. {step}") == "2: column {column}: expected a formula"
  expect complaint("lemma a: p\n by . Cp by A1") == "2: column 10: expected a formula"
}

test "wherever a step's formula stops short of an operand, that's reported at `by`" (
  formula: Formula,
  is_polish: Bool,
  choice: u8,
) {
  spelled = if is_polish { formula.polish() } else { formula.infix() }
  operands = List
    .filled_by(spelled.size, at => at)
    .filter(at => spelled[at] is 'a'..='z' | 'C' | 'N' | '~' | '(')
  start = each("1. ", "ż. assume ") + spelled[..operands[choice % operands.size]] + " "
  reason = each("A1", "mp 1, 2", "discharge h, 2", "syllogism a, b", "Clavius by 1")
  expect complaint("lemma a: p\n{start}by {reason}")
    == "2: column {start.char_count() + 1}: expected a formula"
}

test "a whole formula is read, even if ` by ` is part of it" (before: Formula, after: Formula) {
  [argument] = read_arguments("lemma a: p\n1. C{before.polish()}CC by {after.polish()} by A1")
    else panic("there's one")
  expect argument.steps[0].formula == implies(before, implies(read_formula("Cby"), after))
}

test "a mistake that isn't a missing operand keeps its own message, in a step with `by`" {
  (step, message) = each(
    ("(p by A1", "column 7: expected `)`"),
    ("C? by A1", "column 5: expected a formula"),
    ("CpCqby A1", "column 9: expected `->`, or `by` and a reason"),
    ("CpCq by", "column 10: expected `->`, or `by` and a reason"),
    ("Cby by mp 1 by 2", "column 16: expected `,`"),
  )
  expect complaint("lemma a: p\n1. {step}") == "2: {message}"
  expect complaint("lemma a: C by A1").starts_with("1: column 15: ")
}

test "b and y are variables in a step that can be read" {
  step = each("C by by A1", "C b y by A1", "assume C by ")
  expect read_arguments("lemma a: p\n1. {step}")[0].steps[0].formula.polish() == "Cby"
}

test "a character outside ASCII at the reported column is given by its code" {
  expect complaint("lemma ż: ¬p → \u{feff}p") == "1: column 15: expected a formula (found U+FEFF)"
  expect complaint("\u{feff}lemma a: ż") == "1: column 10: expected a formula (found U+017C)"
  expect complaint("lemma a: \u{80}") == "1: column 10: expected a formula (found U+0080)"
  expect complaint("lemma a: 𝑝") == "1: column 10: expected a formula (found U+1D45D)"
  expect complaint("ż. assume p") == "1: column 1: expected `lemma` or `theorem` (found U+017C)"
  expect complaint("lemma a \u{200b}: p") == "1: column 9: expected `:` (found U+200B)"
  expect complaint("lemma a: p \u{200b}").ends_with(" (found U+200B)")
}

test "no code is given for ASCII, a no-break space or the end of a line" {
  expect complaint("lemma ż: ¬?¬") == "1: column 11: expected a formula"
  expect complaint("lemma ż: ¬{each("", "#ż")}") == "1: column 11: expected a formula"
  expect complaint("lemma mp\u{a0}: p") == "1: column 9: mp is the name of a rule"
}

test "byte-order marks are passed over at the start of any line, and take up no column" {
  end = each(LineEnd.all).typed
  marks = "\u{feff}".repeat(each(1, 2, 3, 50))
  lines = ["lemma a: p", "", "# Soon.", "  1. assume p", ""]
  marked = lines.map(line => "{marks}{line}").join(end)
  expect read_arguments(marked) == read_arguments(lines.join(end))
  expect complaint(marked + "2. ?") == "5: column 4: expected a formula"
}

test "a byte-order mark is refused later in the line, except in a comment" {
  (line, column) = each(
    (" \u{feff}1. assume p", 2),
    ("\u{a0}\u{feff}lemma b: p", 2),
    ("\u{feff}\u{feff} \u{feff}lemma b: p", 2),
    ("1. assume p\u{feff}", 12),
  )
  expect complaint("lemma a: p\n{line}").starts_with("2: column {column}: ")
  expect complaint("lemma a: p #{line}") == "none"
}

test "an invisible character other than a no-break space is refused in a heading" {
  c = each("\u{85}", "\u{ad}", "\u{2003}", "\u{2007}", "\u{200b}", "\u{2028}", "\u{202f}")
  expect complaint("{c}lemma a: p").starts_with("1: column 1: ")
  expect complaint("lemma a:{c}p").starts_with("1: column 9: ")
}

test "a line that has only spaces and zero-width characters is blank" {
  line = each("\u{2003}", "\u{200b} # Soon.", " \u{feff}", "\u{feff}\u{feff}")
  expect complaint("lemma a: p\n{line}\n") == "none"
}

test "a file may start with two byte-order marks, as if an empty one were joined to it" {
  expect read_arguments("\u{feff}\u{feff}lemma a: p") == read_arguments("lemma a: p")
  expect complaint(" \u{feff}lemma a: p").starts_with("1: column 2: ")
}

// The damage is a piece of text in place of one character, so that many kinds of mistake come up.
test "a no-break space is read as a space, and moves no mistake" (
  pasted: List<u8>,
  damage: (u8, Text)?,
) {
  text = """
    lemma a : ¬ p -> ( q → C p q )  # a b
      h . assume p
      2. q by mp h , 1 \n  \n theorem t: p
    1. p by a 1, 2
    """
  var chars = text.char_list().map(c => "{c}")
  if damage is some((at, piece)) { chars[at % chars.size] = piece }
  typed = chars.join("")
  spaces = List.filled_by(chars.size, at => at).filter(at => chars[at] == " ")
  for choice in pasted { chars[spaces[choice % spaces.size]] = "\u{a0}" }

  expect complaint(chars.join("")) == complaint(typed)
  if damage is none { expect complaint(typed) == "none" }
  if complaint(typed) == "none" {
    expect read_arguments(chars.join("")) == read_arguments(typed)
  }
}

test "capitals don't matter in any rule" {
  (step, capitalized) = each(
    ("assume p", "Assume p"),
    ("assume p", "ASSUME p"),
    ("p by repeat 1", "p by Repeat 1"),
    ("p by mp 1, 2", "p by MP 1, 2"),
    ("p by discharge 1, 2", "p by Discharge 1, 2"),
    ("p by contradiction 1, 2, 3", "p by CONTRADICTION 1, 2, 3"),
  )
  expect read_arguments("lemma a: p\n1. {capitalized}") == read_arguments("lemma a: p\n1. {step}")
}

test "no rule's name can be a lemma's" {
  name = each("assume", "Assume", "repeat", "MP", "discharge", "contradiction")
  expect complaint("lemma {name}: p") == "1: column {7 + name.size}: {name} is the name of a rule"
}

test "`assume` is a word of its own, and isn't a reason" {
  expect complaint("lemma a: p\n1. assumep") == "2: column 5: expected `->`, or `by` and a reason"
  expect complaint("lemma a: p\n1. p by assume")
    == "2: column 9: assume cites no step, and goes before its formula"
}

test "a name or a label can be in any language" {
  word = each("tożsamość", "toz\u{307}", "सत्यापित", "名前", "step_2")
  [argument] =
    read_arguments("lemma {word}: p\n{word}. p by {word} {word}") else panic("there's one")
  expect argument.name == word and argument.steps[0].label == word
  expect argument.steps[0].rule == :lemma(word, [word])
}

test "a list of replacements is read in either notation, with any spaces" {
  list = each("p/Na,q1/CbNc", " p / ~a , q1 / b -> ¬c ", "\u{a0}p\u{a0}/(Na),\tq1/\u{a0}b → Nc\n")
  expect read_replacements(list)
    == Map.of_pairs([(Variable("p"), read_formula("Na")), (Variable("q1"), read_formula("CbNc"))])
}

test "any replacements read back" (bindings: Bindings) {
  if bindings.is_empty() { return }
  expect read_replacements(bindings.map((name, to) => "{name}/{to.polish()}").join(",")) == bindings
  expect read_replacements(bindings.map((name, to) => "{name}/{to.infix()}").join(", ")) == bindings
}

test "the leftmost mistake in a list of replacements is reported" {
  (list, message): (Text, Text) = each(
    ("", "column 1: expected a variable"),
    ("  ", "column 3: expected a variable"),
    (",p/a", "column 1: expected a variable"),
    ("p/a,", "column 5: expected a variable"),
    ("Np/a", "column 1: expected a variable"),
    ("p", "column 2: expected `/`"),
    ("pq/a", "column 2: expected `/`"),
    ("p/", "column 3: expected a formula"),
    ("p/Ca, p/b", "column 5: expected a formula"),
    ("p/a q/b", "column 5: expected `,`"),
    ("p/a/b", "column 4: expected `,`"),
    ("p/a # Group 1", "column 5: expected `,`"),
    ("p/\u{a0}¬\u{200b}a", "column 5: expected a formula (found U+200B)"),
    ("p1/a, p/b, p1/a", "p1 is named twice"),
    ("p/a, p/Cb", "p is named twice"),
    ("p/{"N".repeat(1001)}a", "column 1004: the formula is nested more than 1000 deep"),
  )
  expect read_replacements(list) fails WrongList { message: found } and found == message
}
