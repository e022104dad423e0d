// Reads the text that lecturers write.
import scan { Scanner }
import unicode
import ./argument { Argument, Label, Mistake, Rule, Step }
import ./formula { Bindings, Formula, Variable, implies, negate }

// Far more than anyone can write by hand, and far less than would overflow the stack.
const max_nesting = 1000

const no_break_space = "\u{a0}"
const byte_order_mark = "\u{feff}"  // Joining files leaves them at the start of a later line.
const digits = ascii_set("0123456789")

// A line is blank, a heading such as `lemma identity: p -> p`, or a step of the heading above it.
pub fn read_arguments(text: Str) -> List<Argument> {
  var arguments = List<Argument>()
  plain = text.replace(no_break_space, " ").replace("\r\n", "\n").replace("\r", "\n")
  for index, line in plain.lines() {
    line_number = index + 1
    (content, _comment) = without_leading_marks(line).cut('#')
    if content.is_blank() { continue }

    var input = scan.new(content)
    read_line(edit input, edit arguments, line_number) catch e {
      fail Mistake { line_number, message: describe(e, content) }
    }
  }

  arguments
}

fn without_leading_marks(line: Str) -> Str {
  var rest = line
  while rest.strip_prefix(byte_order_mark) is some(after) { rest = after }
  rest
}

// A character outside ASCII may be invisible, or look like another, so its code is given.
fn describe(error: scan.ParseError, line: Str) -> Text {
  var message = "column {error.column}: {error.message}"
  if line.bytes.decode_char(error.offset) is some((found, size)) and size > 1 {
    message.add(" (found U+{Int(found).hex(4).upper_ascii()})")
  }

  message
}

fn read_line(edit input: Scanner, edit arguments: List<Argument>, line_number: Int) {
  word = read_word(edit input, "a step's label, `lemma` or `theorem`")
  if word == "lemma" or word == "theorem" {
    name = read_word(edit input, "a name")
    if Keyword.named(name) is not none { fail input.error("{name} is the name of a rule") }

    input.expect_token(":")
    statement = read_implication(edit input, 0)
    input.expect_end()
    arguments.push(Argument { name, statement, steps: [], line_number })
  } else {
    edit current = arguments.last() else fail input.error_at(0, "expected `lemma` or `theorem`")
    input.expect_token(".")
    start = input.offset()
    {
      current.steps.push(read_step(edit input, word, line_number))
      input.expect_end()
    } catch e {
      at = early_by(input.text, start) else fail e
      fail input.error_at(at, "expected a formula")
    }
  }
}

// Where the first `by` with a space on each side is, if the step that's at `start` still needs an
// operand there. Since b and y are variables, this is only asked of a step that can't be read.
fn early_by(line: Str, start: Size) -> Size? {
  for at in start + 1..line.size - 2 {
    if line[at - 1].is_space() and line.bytes[at..].starts_with("by") and line[at + 2].is_space() {
      return if lacks_operand(line[start..at]) { at } else { none }
    }
  }

  none
}

fn lacks_operand(step: Str) -> Bool {
  var input = scan.new(step)
  _ = read_step(edit input, "", 0) catch e {
    return e.offset == step.size and e.message == "expected a formula"
  }

  false
}

fn read_step(edit input: Scanner, label: Label, line_number: Int) -> Step {
  if Keyword.named(next_word(input)) is some(:assume) {
    _ = read_word(edit input, "`assume`")
    return Step { label, formula: read_implication(edit input, 0), rule: :assumption, line_number }
  }

  formula = read_implication(edit input, 0)
  if next_word(input) != "by" { fail input.error("expected `->`, or `by` and a reason") }
  input.expect_token("by")
  Step { label, formula, rule: read_rule(edit input), line_number }
}

table Keyword   | cites: Str {
  assume        | "no step, and goes before its formula"
  repeat        | "one step"
  mp            | "two steps: an implication and its antecedent"
  discharge     | "two steps: an assumption and what follows from it"
  contradiction | "three steps: an assumption, a formula and its negation"
}

// Capitals don't matter in a rule's name.
fn Keyword.named(word: Str) -> Keyword? { Keyword.from_name(word.lower_ascii()) }

fn read_rule(edit input: Scanner) -> Rule {
  _ = input.skip_to_token()
  start = input.offset()
  name = read_word(edit input, "a rule, an axiom or a lemma")
  var labels = List<Label>()
  while input.skip_to_token() is not none {
    if not labels.is_empty() { input.expect_token(",") }
    labels.push(read_word(edit input, "a step's label"))
  }

  keyword = Keyword.named(name) else return :lemma(name, labels)
  match (keyword, labels) {
    (:repeat, [step]) => :repeat(step)
    (:mp, [first, second]) => :modus_ponens(first, second)
    (:discharge, [assumption, last]) => :discharge(assumption, last)
    (:contradiction, [assumption, first, second]) => :contradiction(assumption, first, second)
    else => fail input.error_at(start, "{name} cites {keyword.cites}")
  }
}

// Names and labels can have the letters of any language. Some write vowels or accents as marks.
fn is_word_char(c: Char) -> Bool {
  unicode.is_letter(c)
    or c.is_digit()
    or c == '_'
    or unicode.category(c) is :nonspacing_mark | :spacing_mark
}

fn read_word(edit input: Scanner, expected: Str) -> Text {
  _ = input.skip_to_token()
  word = input.eat_chars_while(is_word_char)
  if word.is_empty() { fail input.error("expected {expected}") }
  word
}

fn next_word(input: Scanner) -> Text {
  var ahead = copy input
  _ = ahead.skip_to_token()
  ahead.eat_chars_while(is_word_char)
}

// Reads a formula in infix or Polish notation. The arrow groups to the right.
fn read_implication(edit input: Scanner, depth: Int) -> Formula {
  left = read_operand(edit input, depth)
  if input.eat_token("->") or input.eat_token("→") {
    implies(left, read_implication(edit input, depth + 1))
  } else {
    left
  }
}

fn read_operand(edit input: Scanner, depth: Int) -> Formula {
  _ = input.skip_to_token()
  if depth > max_nesting {
    fail input.error("the formula is nested more than {max_nesting} deep")
  }

  if input.eat("~") or input.eat("¬") or input.eat("N") {
    return negate(read_operand(edit input, depth + 1))
  }

  if input.eat("C") {
    left = read_operand(edit input, depth + 1)
    return implies(left, read_operand(edit input, depth + 1))
  }

  if input.eat("(") {
    inner = read_implication(edit input, depth + 1)
    input.expect_token(")")
    return inner
  }

  :variable(read_variable(edit input, "a formula"))
}

fn read_variable(edit input: Scanner, expected: Str) -> Variable {
  if input.skip_to_token() is not some('a'..='z') { fail input.error("expected {expected}") }
  start = input.offset()
  _ = input.next()
  input.skip_while(digits)

  // allow(slow-guard): it only reads the name once more.
  Variable(input.text_since(start))
}

pub fn read_formula(text: Str) -> Formula {
  var input = scan.new(text)
  formula = read_implication(edit input, 0)
  input.expect_end()
  formula
}

pub data WrongList { message: Text }

// Reads a list such as `p/Na, q/b -> c`, and adds it to those of any earlier lists.
pub fn read_replacements(text: Str, take earlier: Bindings = Map()) -> Bindings {
  claim if succeeds {
    every name, formula in old earlier { result.get(name) == formula }
  }

  plain = text.replace(no_break_space, " ")
  var input = scan.new(plain), bindings = earlier
  {
    loop {
      name = read_variable(edit input, "a variable")
      if bindings.has(name) { fail WrongList { message: "{name} is named twice" } }
      input.expect_token("/")
      bindings[name] = read_implication(edit input, 0)
      if input.skip_to_token() is none { return bindings }
      input.expect_token(",")
    }
  } catch scan.ParseError(e) {
    fail WrongList { message: describe(e, plain) }
  }
}
