import sim
import tasks
import ./argument { Mistake }
import ./basis { axioms_and_laws }
import ./checker { check }
import ./fixtures { Course, theses }
import ./library { Library }
import ./reader { read_arguments, read_formula }
import ./samples { Move, Sample }

const laws_source: [u8] = embed "laws.proof"

type FewMoves = List<Move> where it.size <= 16

// Translates every argument, and gives the formulas of the last one's proof.
fn translate_each(course: Course) -> Text {
  var spelled = ""
  for argument in course.arguments {
    translation = course.library.translate(argument)
    spelled = translation.proof.lines.map(line => line.formula.polish()).join(" ")
  }

  spelled
}

fn formulas_of(text: Str) -> Text { translate_each(Course.of(text)) }

// The lines and the notes of each argument's proof.
fn translations(text: Str) -> List<(List<Line>, List<Note>)> {
  course = Course.of(text)
  course.arguments.map(argument => {
    translation = course.library.translate(argument)
    (translation.proof.lines, translation.notes)
  })
}

// The positions of the assumptions that each entry is derived from.
fn assumptions_used(work: Derivation) -> List<Set<Int>> {
  var used = List<Set<Int>>()
  for at, entry in work.entries {
    used.push(match entry.reason {
      :assumption => Set.of([at])
      :axiom(_) | :thesis(_) => Set<Int>()
      :modus_ponens(major, minor) => used[major].union(used[minor])
    })
  }

  used
}

// The memory that it takes to translate a lemma, with a formula of this many more letters in place
// of p, and then an argument that uses the lemma.
fn bytes_to_translate(first: [Move], second: [Move], letters: Size) -> Int {
  var lemma = Sample.of(first)
  lemma.put_for_p(read_formula("N".repeat(letters) + "p"))
  sample = Sample.of(second, lemma.statement())
  arguments = read_arguments(lemma.text("previous") + sample.text("sample"))
  var library = Library.new()
  sim.bytes_allocated(() => {
    for argument in arguments { library.add(argument) }
    _ = library.translate(arguments[1])
  })
}

fn expect_letters_paid_once(first: [Move], second: [Move]) {
  letters = 200
  extra =
    bytes_to_translate(first, second, 2 * letters) - bytes_to_translate(first, second, letters)
  expect extra <= 1000 * letters * (first.size + second.size)
}

test "nested assumptions are removed" {
  text = """
    theorem prefixing: (q -> r) -> (p -> q) -> p -> r
    1. assume q -> r
    2.   assume p -> q
    3.     assume p
    4.       q by mp 2, 3
    5.       r by mp 4, 1
    6.     p -> r by discharge 3, 5
    7.   (p -> q) -> p -> r by discharge 2, 6
    8. (q -> r) -> (p -> q) -> p -> r by discharge 1, 7
    """
  expect formulas_of(text)
    == "CCqrCpCqr CCpCqrCCpqCpr CCCpCqrCCpqCprCCqrCCpCqrCCpqCpr CCqrCCpCqrCCpqCpr "
      + "CCCqrCCpCqrCCpqCprCCCqrCpCqrCCqrCCpqCpr CCCqrCpCqrCCqrCCpqCpr CCqrCCpqCpr"
}

test "a contradiction refutes its assumption" {
  text = """
    theorem modus_tollens: (p -> q) -> ~q -> ~p
    1. assume p -> q
    2.   assume ~q
    3.     assume p
    4.       q by mp 1, 3
    5.     ~p by contradiction 3, {each("4, 2", "2, 4")}
    6.   ~q -> ~p by discharge 2, 5
    7. (p -> q) -> ~q -> ~p by discharge 1, 6
    """
  expect formulas_of(text).ends_with(" CCpqCNqNp")
}

test "a contradiction proves what its assumption denies" {
  text = """
    theorem double_negation: ~~p -> p
    1. assume ~~p
    2.   assume ~p
    3.   p by contradiction 2, 1, 2
    4. ~~p -> p by discharge 1, 3
    """
  expect formulas_of(text).ends_with(" CNNpp")
}

test "a lemma or an axiom can be applied to steps" {
  text = """
    lemma identity: p -> p
    1. assume p
    2. p -> p by discharge 1, 1
    theorem t: s -> ~r -> ~r
    1. ~r -> ~r by identity
    2. ~r -> ~r by identity 1
    3. s -> ~r -> ~r by A1 2
    """
  expect formulas_of(text)
    == "CNrCCNrNrNr CNrCNrNr CCNrCCNrNrNrCCNrCNrNrCNrNr CCNrCNrNrCNrNr CNrNr CCNrNrCsCNrNr CsCNrNr"
}

test "two lemmas' names may differ only in their capitals" {
  expect formulas_of("lemma t: CpCqp\n1. CpCqp by A1\nlemma T: CqCpq\n1. CqCpq by t") == "CqCpq"
}

test "any correct argument is translated" (first: List<Move>, second: List<Move>) {
  set_time_limit(120s)
  previous = Sample.of(first)
  sample = Sample.of(second, previous.statement())
  formulas = formulas_of(previous.text("previous") + sample.text("sample"))
  expect formulas.split(' ').last() == sample.statement().polish()
}

test "damaged input is translated or refused" (position: u16, new_byte: u8?) {
  var bytes = copy laws_source
  at = position % bytes.size
  if new_byte is some(byte) { bytes[at] = byte } else { bytes.truncate(at) }
  var course = Course {}
  course.add(bytes.utf8_lossy()) catch Mistake(_) {}
  _ = translate_each(course)
}

test "the conclusion is last even if it was proved early" {
  text = """
    theorem t: p -> q -> p
    1. p -> q -> p by A1
    2. q -> q -> q by A1
    3. p -> q -> p by {each("repeat 1", "A1 1, 2")}
    """
  expect formulas_of(text) == "CpCqp"
}

test "the first derivation of a formula is kept, even if the second is shorter" {
  text = """
    theorem t: (q -> p) -> p -> q -> p
    1. p -> q -> p by A1
    2. (q -> p) -> p -> q -> p by A1 1
    3. (q -> p) -> p -> q -> p by A1
    4. (q -> p) -> p -> q -> p by A1 3, 2
    """
  expect formulas_of(text) == "CpCqp CCpCqpCCqpCpCqp CCqpCpCqp"
}

test "a step names a line that needs no assumption, whatever the step cites" {
  text = """
    theorem t: CpCqp
    1. assume p
    2. Cqp by A1 1
    3. assume p
    4. CpCqp by discharge 3, 2
    5. Cqp by mp 4, 1
    6. CpCqp by discharge 1, 5
    """
  expect translations(text)[0].1.map(note => note.text) == ["step 4"]
}

test "each step is carried over unchanged, under no assumption but its own" (moves: List<Move>) {
  set_time_limit(120s)
  sample = Sample.of(moves)
  stock = axioms_and_laws()
  var translator = Translator {}
  checked = check(read_arguments(sample.text("sample"))[0], stock.statements())
  for at, inference in checked.inferences {
    _ = translator.take_step(checked.argument.steps, at, inference, stock)
  }

  used = assumptions_used(translator.work)
  for label, step in sample.steps {
    position = translator.position_of(label)
    expect translator.formula_at(position) == step.formula
    allowed = Set.of(step.needs.map(assumption => Int(translator.position_of(assumption))))
    expect allowed.has_all(used[position])
  }
}

// Step 3 would put step 2 under the assumption, on the way to the same formula as step 7.
test "a step that's never needed doesn't put another under its assumption" {
  text = """
    theorem t: ((q -> r -> q) -> s -> t -> s) -> s -> t -> s
    1. assume (q -> r -> q) -> s -> t -> s
    2.   q -> r -> q by A1
    3.   s -> t -> s by mp 1, 2
    4.   u -> (q -> r -> q) -> s -> t -> s by A1 1
    5. ((q -> r -> q) -> s -> t -> s) -> u -> (q -> r -> q) -> s -> t -> s by discharge 1, 4
    6. s -> t -> s by A1
    7. ((q -> r -> q) -> s -> t -> s) -> s -> t -> s by A1 6
    """
  expect formulas_of(text) == "CsCts CCsCtsCCCqCrqCsCtsCsCts CCCqCrqCsCtsCsCts"
}

// The same, but step 3 is cited, by a step whose formula has been proved already.
test "a used step that isn't needed under an assumption doesn't put another under it" {
  text = """
    theorem t: ((q -> r -> q) -> s -> t -> s) -> s -> t -> s
    1. assume (q -> r -> q) -> s -> t -> s
    2.   q -> r -> q by A1
    3.   s -> t -> s by mp 1, 2
    4.   q -> r -> q by A1 2, 3
    5. ((q -> r -> q) -> s -> t -> s) -> q -> r -> q by discharge 1, 4
    6. s -> t -> s by A1
    7. s -> t -> s by A1 6, 5
    8. ((q -> r -> q) -> s -> t -> s) -> s -> t -> s by A1 7
    """
  expect formulas_of(text) == "CsCts CCsCtsCCCqCrqCsCtsCsCts CCCqCrqCsCtsCsCts"
}

test "an unused step is passed over, even if it would make the proof shorter" {
  text = """
    theorem t: (q -> p) -> p -> q -> p
    1. (q -> p) -> p -> q -> p by A1
    2. p -> q -> p by A1
    3. (q -> p) -> p -> q -> p by A1 2
    """
  expect formulas_of(text) == "CpCqp CCpCqpCCqpCpCqp CCqpCpCqp"
}

test "deleting unused steps changes neither a proof nor its notes" (
  first: List<Move>,
  second: List<Move>,
) {
  set_time_limit(120s)
  previous = Sample.of(first)
  sample = Sample.of(second, previous.statement())
  expect translations(previous.text("previous") + sample.text("sample"))
    == translations(previous.used_text("previous") + sample.used_text("sample"))
}

test "a textbook's lemmas fit in a little memory" {
  set_time_limit(120s)
  limits = tasks.Limits { memory: 32 << 20 }
  expect tasks.isolated(limits, () => formulas_of(theses.utf8_lossy())).ends_with(" CpNNp")
}

test "a formula's letters take memory once for each step, and not in every line that has them" (
  first: FewMoves,
  rest: FewMoves,
) {
  set_time_limit(120s)
  expect_letters_paid_once(first, [Move.cite_previous(:q)] + rest)
}

test "a lemma's letters take memory once for each step, even if it's used at two instances" {
  expect_letters_paid_once([:infer(0, :p_to_q)], [:cite_previous(:q), :cite_previous(:not_p)])
}
