// Checks a natural argument one step at a time, and builds its axiomatic proof on the way.
import ./argument { Argument, Label, Mistake, Step }
import ./deduction
import ./derivation { Derivation, has_no_repeats, has_no_spare_lines }
import ./formula { Formula, implies, negate }
import ./hilbert { Axiom, Proof }
import ./instance { add_instance }
import ./reader { read_arguments, read_formula }

const laws_source: [u8] = embed "laws.proof"

pub type Library {
  // What a step can cite by name: the axioms, and the arguments that came before its own.
  proofs: Map<Text, Proof>,
  // These are kept apart, so that a lecturer can prove the same laws under the same names.
  laws: Map<Text, Proof>,
}

pub fn Library.new() -> Library {
  axioms = Map.of(Axiom.all, axiom => (Text(axiom.label), axiom_proof(axiom)))
  var basis = Library { proofs: axioms, laws: Map() }
  {
    for law in read_arguments(laws_source.utf8_lossy()) { _ = basis.add(law) }
  } catch e {
    panic("line {e.line_number} of laws.proof is wrong")
  }

  Library { proofs: axioms, laws: basis.proofs }
}

fn axiom_proof(axiom: Axiom) -> Proof {
  schema = read_formula(axiom.schema) catch _ { panic("an axiom's schema is a formula") }
  var work = Derivation.new()
  last = work.add_axiom(axiom, schema)
  work.proof_of(last)
}

pub data Translation {
  checked: Proof,
  notes: List<Text>,  // For each line of the proof, the step of the argument that it comes from.
}

// Translates the argument, and keeps it for later ones to cite.
pub fn Library.add(edit self, argument: Argument) -> Translation {
  // The proof is of exactly what the heading states, has no formula twice, and uses every line.
  claim if succeeds {
    result.checked.conclusion == argument.statement
      and has_no_repeats(result.checked.lines)
      and has_no_spare_lines(result.checked.lines)
  }

  if @proofs.has(argument.name) {
    fail Mistake { line_number: argument.line_number, message: "the name {argument.name} is taken" }
  }

  var translator = Translator {}
  for step in argument.steps {
    translator.take_step(step, self) catch e {
      fail Mistake { line_number: step.line_number, message: "step {step.label}: {e.reason}" }
    }
  }

  last = translator.conclusion(argument)
  checked = translator.work.proof_of(last)
  @proofs[argument.name] = checked
  Translation { checked, notes: translator.notes(argument.steps, last) }
}

// A step that has been checked.
data Taken {
  position: Size,  // Where its formula is in the derivation.
  end: Size,       // The size of the derivation after this step.
  inside: Label?,  // The innermost assumption that was open, which may be the step itself.
}

type Translator {
  work: Derivation = Derivation.new(),
  taken: Map<Label, Taken> = Map(),
  open: List<Label> = [],  // The innermost assumption is last.
  discharged: Set<Label> = Set(),
}

data WrongStep { reason: Text }

fn Translator.take_step(edit self, step: Step, library: Library) {
  if @taken.has(step.label) {
    fail WrongStep { reason: "an earlier step has the same label" }
  }

  position = match step.rule {
    :assumption => {
      @open.push(step.label)
      @work.assume(step.formula)
    }
    :repeat(label) => @cite(label)
    :modus_ponens(first, second) => @modus_ponens(@cite(first), @cite(second))
    :discharge(assumption, last) => @discharge(assumption, @cite(last))
    :contradiction(assumption, first, second) =>
      @contradiction(assumption, @cite(first), @cite(second), step.formula, library)
    :lemma(name, premises) => {
      lemma = library.proofs.get(name)
        else fail WrongStep { reason: "{name} isn't a rule, an axiom or an earlier lemma" }
      @apply(name, lemma, premises.map(label => @cite(label)), step.formula)
    }
  }

  derived = @formula_at(position)
  if derived != step.formula {
    fail WrongStep { reason: "this gives `{derived.infix()}`, not `{step.formula.infix()}`" }
  }

  @taken[step.label] = Taken { position, end: @work.entries.size, inside: @open.last() }
}

fn Translator.formula_at(self, position: Size) -> Formula { @work.entries[position].formula }

fn Translator.cite(self, label: Label) -> Size {
  cited = @taken.get(label) else fail WrongStep { reason: "there's no step {label} above this one" }
  if cited.inside is some(assumption) and @discharged.has(assumption) {
    fail WrongStep {
      reason: "step {label} can't be used once assumption {assumption} is discharged",
    }
  }

  cited.position
}

// The premises may come in either order, since a formula can't be its own antecedent's antecedent.
fn Translator.modus_ponens(edit self, first: Size, second: Size) -> Size {
  for (major, minor) in [(first, second), (second, first)] {
    if @formula_at(major) is :implication(left, _) and left.value == @formula_at(minor) {
      return @work.detach(major, minor)
    }
  }

  both = "`{@formula_at(first).infix()}` and `{@formula_at(second).infix()}`"
  fail WrongStep { reason: "mp needs A -> B and A, but has {both}" }
}

// Ends the assumption's scope, and returns its position.
fn Translator.close(edit self, assumption: Label) -> Size {
  position = @cite(assumption)
  if not @open.has(assumption) {
    fail WrongStep { reason: "step {assumption} isn't an assumption" }
  }

  if @open.last() is some(innermost) and innermost != assumption {
    fail WrongStep { reason: "assumption {innermost} has to be discharged before {assumption}" }
  }

  _ = @open.pop()
  @discharged.add(assumption)
  position
}

fn Translator.discharge(edit self, assumption: Label, last: Size) -> Size {
  position = @close(assumption)
  deduction.discharge(edit @work, position, last)
}

// Anything follows from a contradiction, so the assumption implies the goal, which is its opposite.
// And what its own opposite implies is true.
fn Translator.contradiction(
  edit self,
  assumption: Label,
  first: Size,
  second: Size,
  goal: Formula,
  library: Library,
) -> Size {
  position = @close(assumption)
  supposed = @formula_at(position)
  law = if goal == negate(supposed) {
    "self_refutation"
  } else if supposed == negate(goal) {
    "clavius"
  } else {
    fail WrongStep { reason: "`{goal.infix()}` isn't the opposite of `{supposed.infix()}`" }
  }

  clash = if @formula_at(first) == negate(@formula_at(second)) {
    [first, second]
  } else if @formula_at(second) == negate(@formula_at(first)) {
    [second, first]
  } else {
    both = "`{@formula_at(first).infix()}` and `{@formula_at(second).infix()}`"
    fail WrongStep { reason: "contradiction needs A and ~A, but has {both}" }
  }

  inside = @apply("explosion", library.laws["explosion"], clash, goal)
  outside = deduction.discharge(edit @work, position, inside)
  @apply(law, library.laws[law], [outside], goal)
}

// Derives the goal from premises A and B by the lemma's instance A -> B -> goal.
fn Translator.apply(edit self, name: Str, lemma: Proof, premises: [Size], goal: Formula) -> Size {
  var wanted = goal
  for premise in reverse premises { wanted = implies(@formula_at(premise), wanted) }

  var position = add_instance(edit @work, lemma, wanted) else {
    statement = lemma.conclusion.infix()
    fail WrongStep { reason: "`{wanted.infix()}` isn't an instance of {name}, `{statement}`" }
  }

  for premise in premises { position = @work.detach(position, premise) }
  position
}

// Returns the position of the last step, which has to be the statement, with no assumption open.
fn Translator.conclusion(self, argument: Argument) -> Size {
  claim if succeeds { @work.has(result, argument.statement) }

  last = argument.steps.last()
    else fail Mistake { line_number: argument.line_number, message: "{argument.name} has no steps" }
  if @open.last() is some(label) {
    assumption = argument.steps.first_where(step => step.label == label) else never
    message = "step {label}: the assumption is never discharged"
    fail Mistake { line_number: assumption.line_number, message }
  }

  position = @taken[last.label].position
  if @formula_at(position) != argument.statement {
    stated = argument.statement.infix()
    message = "{argument.name} states `{stated}`, but ends with `{last.formula.infix()}`"
    fail Mistake { line_number: last.line_number, message }
  }

  position
}

// A line is either a step's own formula, or was added on the way to one.
fn Translator.notes(self, steps: [Step], last: Size) -> List<Text> {
  var labels = Map<Size, Label>()
  for label, taken in @taken { _ = labels.get_or_insert(taken.position, label) }

  var notes = List<Text>(), current = 0
  for position, is_needed in @work.needed_for(last) {
    if not is_needed { continue }
    while @taken[steps[current].label].end <= position { current += 1 }
    notes.push(
      if labels.get(position) is some(label) { "step {label}" } else { purpose(steps[current]) }
    )
  }

  notes
}

fn purpose(step: Step) -> Text {
  match step.rule {
    :discharge(assumption, _) => "for step {step.label}, to remove assumption {assumption}"
    :contradiction(assumption, _, _) => "for step {step.label}, to refute assumption {assumption}"
    :lemma(name, _) => "for step {step.label}, from {name}"
    :assumption | :repeat(_) | :modus_ponens(_, _) =>
      panic("this rule adds only the step's own line")
  }
}
