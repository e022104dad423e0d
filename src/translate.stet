// Keeps the arguments that have been checked, and builds the axiomatic proof of one when it's
// asked.
import ./argument { Argument, Label, Mistake, Rule, Step, has_unused, used_steps, without_unused }
import ./checker { Checked, Inference, check }
import ./deduction
import ./derivation {
  Derivation, Entry, Statements, adds_at_most, has_no_repeats, has_no_spare_lines, is_rightly_cited,
  marked,
}
import ./excerpt { detaches_rightly, excerpt, rests_on, support }
import ./formula { Formula, Variable, implies, negate }
import ./hilbert { Axiom, Line, Proof, Thesis, instances_are_tautologies, is_justified, is_true }
import ./instance { add_instance, cite_instance }
import ./reader { read_arguments, read_formula }

part stages, proofs/stages, proofs/translate

const laws_source: [u8] = embed "laws.proof"

pub type Library {
  // What a step can cite by name: the axioms, and the arguments that came before its own.
  statements: Map<Text, Formula>,
  arguments: Map<Text, Checked> = Map(),  // Each has only its used steps.
  basis: Proofs,                          // The axioms and the laws.
}

// What a translation can write out.
data Proofs {
  lemmas: Map<Text, Proof>,
  // These are kept apart, so that a lecturer can prove the same laws under the same names.
  laws: Map<Text, Proof> = Map(),
}

pub fn Library.new() -> Library {
  axioms = Map.of(Axiom.all, axiom => (Text(axiom.label), axiom_proof(axiom)))
  var laws = Proofs { lemmas: axioms }
  {
    for law in read_arguments(laws_source.utf8_lossy()) {
      laws.lemmas[law.name] = laws.translate(check(law, statements_of(laws.lemmas))).checked
    }
  } catch e {
    panic("line {e.line_number} of laws.proof is wrong")
  }

  Library { statements: statements_of(axioms), basis: Proofs { lemmas: axioms, laws: laws.lemmas } }
}

fn statements_of(proofs: Map<Text, Proof>) -> Map<Text, Formula> {
  Map.of_pairs(proofs.map((name, lemma) => (name, lemma.conclusion)))
}

fn axiom_proof(axiom: Axiom) -> Proof {
  schema = read_formula(axiom.schema) catch _ { panic("an axiom's schema is a formula") }
  var work = Derivation.new()
  last = work.add_axiom(axiom, schema)
  work.proof_of(last)
}

pub data Translation {
  checked: Proof,
  notes: List<Text>,  // For each line of the proof, the step of the argument that it comes from.
}

// The proof is of exactly what the heading states, and its notes name only steps that are used.
pub spec fn Translation.is_of(self, argument: Argument) -> Bool {
  @is_from(argument.statement, without_unused(argument.steps, 0))
}

// The proof is of the statement, has no formula twice, and uses every line. Each line has a note,
// which names it as a step only if it's that step's formula.
spec fn Translation.is_from(self, statement: Formula, steps: [Step]) -> Bool {
  @checked.conclusion == statement
    and has_no_repeats(@checked.lines)
    and has_no_spare_lines(@checked.lines)
    and @notes.size == @checked.lines.size
    and every at, line in @checked.lines { is_note_for(@notes[at], line.formula, steps) }
}

// The argument has been added, and its used steps are kept.
pub spec fn Library.has(self, argument: Argument) -> Bool {
  @arguments.get(argument.name) is some(kept)
    and kept.argument.statement == argument.statement
    and kept.argument.steps == without_unused(argument.steps, 0)
}

// Checks the argument, and keeps the steps that it uses for it to be translated or cited.
pub fn Library.add(edit self, argument: Argument) {
  claim if succeeds { @has(argument) }

  // No lemma is written out, and no assumption is removed, just to check an argument.
  claim add_instance never called and deduction.discharge never called

  // Any argument is either accepted or refused, unless it's too large for the machine.
  claim never panics except ["deep recursion", "deep values"]

  if @statements.has(argument.name) {
    fail Mistake { line_number: argument.line_number, message: "the name {argument.name} is taken" }
  }

  // An unused step is checked with the rest, but mustn't lend its lines or its label to the proof.
  // So if there's one, the argument is checked again without it.
  var checked = check(argument, @statements)
  if has_unused(argument.steps) {
    checked = check(Argument { ..argument, steps: used_steps(argument.steps) }, @statements)
  }

  @statements[argument.name] = argument.statement
  @arguments[argument.name] = checked
}

// Translates an argument, after just those lemmas that its used steps lead to.
pub fn Library.translate(self, argument: Argument) -> Translation {
  proved require @has(argument)
  claim result.is_of(argument)

  // A chain of lemmas can be too long for recursion.
  var proofs = copy @basis, waiting = proofs.missing_for(@arguments[argument.name])
  while waiting.pop() is some(name) {
    if proofs.lemmas.has(name) { continue }
    missing = proofs.missing_for(@arguments[name])
    if missing.is_empty() {
      proofs.lemmas[name] = proofs.translate(@arguments[name]).checked
    } else {
      waiting.push(name)
      waiting.append(missing)
    }
  }

  proofs.translate(@arguments[argument.name])
}

// The lemmas that the argument cites, and that haven't been translated yet.
fn Proofs.missing_for(self, checked: Checked) -> List<Text> {
  var missing = List<Text>()
  for inference in checked.inferences {
    if inference is :lemma(name, _, _) and not @lemmas.has(name) { missing.push(name) }
  }

  missing
}

// Builds the proof from the first derivation of each formula.
fn Proofs.translate(self, checked: Checked) -> Translation {
  claim result.is_from(checked.argument.statement, checked.argument.steps)

  steps = checked.argument.steps
  var translator = Translator {}
  for at, step in steps { translator.take_step(step, checked.inferences[at], self) }

  last = translator.taken[steps.size - 1].position
  notes = translator.notes(steps, translator.work.needed_for(last))
  Translation { checked: translator.work.proof_of(last), notes }
}

// A step that has been translated.
data Taken {
  position: Size,  // Where its formula is in the derivation.
  end: Size,       // The size of the derivation after this step.
}

type Translator {
  work: Derivation = Derivation.new(),
  taken: List<Taken> = [],
  put_under: Size = 0,  // Where the formula is that was last put under an assumption, to remove it.
}

fn Translator.take_step(edit self, step: Step, inference: Inference, proofs: Proofs) {
  position = match inference {
    :assumption => @work.assume(step.formula)
    :repeat(cited) => @position_of(cited)
    :modus_ponens(major, minor) => @work.detach(@position_of(major), @position_of(minor))
    :discharge(assumption, last) => @discharge(@position_of(assumption), @position_of(last))
    :contradiction(assumption, denial, fact) => {
      clash = [@position_of(denial), @position_of(fact)]
      @contradiction(@position_of(assumption), clash, step.formula, proofs.laws)
    }
    :lemma(name, _, premises) => {
      positions = premises.map(premise => @position_of(premise))
      @apply(:lemma(name), proofs.lemmas, positions, step.formula) else never
    }
  }

  @taken.push(Taken { position, end: @work.entries.size })
}

fn Translator.position_of(self, step: Size) -> Size { @taken[step].position }

fn Translator.formula_at(self, position: Size) -> Formula { @work.entries[position].formula }

fn Translator.discharge(edit self, assumption: Size, last: Size) -> Size {
  @put_under = last
  deduction.discharge(edit @work, assumption, last)
}

// Anything follows from a contradiction, so the assumption implies the goal, which is its opposite.
// And what its own opposite implies is true.
fn Translator.contradiction(
  edit self,
  assumption: Size,
  clash: [Size],
  goal: Formula,
  laws: Map<Text, Proof>,
) -> Size {
  law = if goal == negate(@formula_at(assumption)) { "self_refutation" } else { "clavius" }
  inside = @apply(:law("explosion"), laws, clash, goal) else lacks_law("explosion")
  outside = @discharge(assumption, inside)
  @apply(:law(law), laws, [outside], goal) else lacks_law(law)
}

fn lacks_law(name: Str) -> never { panic("laws.proof proves {name}") }

// Derives the goal from premises A and B, if A -> B -> goal is an instance of the thesis.
fn Translator.apply(
  edit self,
  thesis: Thesis,
  proofs: Map<Text, Proof>,
  premises: [Size],
  goal: Formula,
) -> Size? {
  var wanted = goal
  for premise in reverse premises { wanted = implies(@formula_at(premise), wanted) }

  var position = if @work.citable.has(thesis) {
    try cite_instance(edit @work, thesis, wanted)
  } else {
    try add_instance(edit @work, try proofs.get(thesis.name()), wanted)
  }

  for premise in premises { position = @work.detach(position, premise) }
  position
}

// A note for each entry that's needed, which is a step's own formula or was added on the way to
// one.
fn Translator.notes(self, steps: [Step], needed: [Bool]) -> List<Text> {
  proved require @has_taken(steps, steps.size)
  proved require 0 < needed.size <= @work.entries.size
  claim @are_notes_for(result, marked(needed, needed.size), steps)
  claim never panics

  var owners = Map<Size, Size>()
  for at, taken in @taken {
    invariant every position, first in owners { first < at and @taken[first].position == position }
    invariant every done in 0..at { owners.has(@taken[done].position) }

    _ = owners.get_or_insert(taken.position, at)
  }

  var notes = List<Text>(), current = 0
  for position, is_needed in needed {
    invariant 0 <= current < steps.size and @size_after(current) <= position
    invariant @are_notes_for(notes, marked(needed, position), steps)

    if not is_needed { continue }
    while @taken[current].end <= position {
      invariant 0 <= current < steps.size and @size_after(current) <= position

      current += 1
    }

    notes.push(
      if owners.get(position) is some(at) {
        "step {steps[at].label}"
      } else {
        purpose(steps[current])
      }
    )
  }

  notes
}

spec fn is_note_for(note: [u8], formula: Formula, steps: [Step]) -> Bool {
  any step in steps {
    (note == "step ".bytes + step.label.bytes and formula == step.formula)
      or (has_purpose(step.rule)
        and ("for step ".bytes + step.label.bytes + ", ".bytes).is_prefix_of(note))
  }
}

// Whether a step by this rule may add more than its own line.
spec fn has_purpose(rule: Rule) -> Bool {
  rule is :discharge(_, _) | :contradiction(_, _, _) | :lemma(_, _)
}

fn purpose(step: Step) -> Text {
  match step.rule {
    :discharge(assumption, _) => "for step {step.label}, to remove assumption {assumption}"
    :contradiction(assumption, _, _) => "for step {step.label}, to refute assumption {assumption}"
    :lemma(name, _) => "for step {step.label}, from {name}"
    :assumption | :repeat(_) | :modus_ponens(_, _) =>
      panic("this rule adds only the step's own line")
  }
}
