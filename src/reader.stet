// Reads the text that lecturers write.
import scan { Scanner }
import ./formula { Formula, Variable, implies, negate }

// Far more than anyone can write by hand, and far less than would overflow the stack.
const max_nesting = 1000

const digits = ascii_set("0123456789")

// Reads a formula in infix or Polish notation. The arrow groups to the right.
fn read_implication(edit input: Scanner, depth: Int) -> Formula {
  left = read_operand(edit input, depth)
  if input.eat_token("->") or input.eat_token("→") {
    implies(left, read_implication(edit input, depth + 1))
  } else {
    left
  }
}

fn read_operand(edit input: Scanner, depth: Int) -> Formula {
  next = input.skip_to_token()
  if depth > max_nesting {
    fail input.error("the formula is nested more than {max_nesting} deep")
  }

  if input.eat("~") or input.eat("¬") or input.eat("N") {
    return negate(read_operand(edit input, depth + 1))
  }

  if input.eat("C") {
    left = read_operand(edit input, depth + 1)
    return implies(left, read_operand(edit input, depth + 1))
  }

  if input.eat("(") {
    inner = read_implication(edit input, depth + 1)
    input.expect_token(")")
    return inner
  }

  if next is not some('a'..='z') { fail input.error("expected a formula") }
  start = input.offset()
  _ = input.next()
  input.skip_while(digits)
  :variable(Variable(input.text_since(start)))
}

pub fn read_formula(text: Str) -> Formula {
  var input = scan.new(text)
  formula = read_implication(edit input, 0)
  input.expect_end()
  formula
}
