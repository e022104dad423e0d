// Keeps the arguments that have been checked, and builds the axiomatic proof of one when it's
// asked.
import ./argument { Argument, Label, Mistake, Rule, Step, has_unused, used_steps, without_unused }
import ./checker { Checked, check }
import ./deduction
import ./derivation {
  Derivation, Entry, Statements, adds_at_most, has_no_repeats, has_no_spare_lines, is_rightly_cited,
  marked,
}
import ./excerpt { detaches_rightly, excerpt, rests_on, support }
import ./formula { Formula, Variable, implies, negate }
import ./hilbert { Axiom, Line, Proof, Thesis, instances_are_tautologies, is_justified, is_true }
import ./instance { add_instance, cite_instance }
import ./reader { read_arguments, read_formula }

part stages, proofs/stages, proofs/translate

const laws_source: [u8] = embed "laws.proof"

pub type Library {
  // What a step can cite by name: the axioms, and the arguments that came before its own.
  statements: Map<Text, Formula>,
  arguments: Map<Text, Checked> = Map(),  // Each has only its used steps.
  basis: Proofs,                          // The axioms and the laws.
}

// What a translation can write out.
data Proofs {
  lemmas: Map<Text, Proof>,
  // These are kept apart, so that a lecturer can prove the same laws under the same names.
  laws: Map<Text, Proof> = Map(),
}

pub fn Library.new() -> Library {
  axioms = Map.of(Axiom.all, axiom => (Text(axiom.label), axiom_proof(axiom)))
  var laws = Proofs { lemmas: axioms }
  {
    for law in read_arguments(laws_source.utf8_lossy()) {
      laws.lemmas[law.name] = laws.translate(check(law, statements_of(laws.lemmas))).checked
    }
  } catch e {
    panic("line {e.line_number} of laws.proof is wrong")
  }

  Library { statements: statements_of(axioms), basis: Proofs { lemmas: axioms, laws: laws.lemmas } }
}

fn statements_of(proofs: Map<Text, Proof>) -> Map<Text, Formula> {
  Map.of_pairs(proofs.map((name, lemma) => (name, lemma.conclusion)))
}

fn axiom_proof(axiom: Axiom) -> Proof {
  schema = read_formula(axiom.schema) catch _ { panic("an axiom's schema is a formula") }
  var work = Derivation.new()
  last = work.add_axiom(axiom, schema)
  work.proof_of(last)
}

pub data Translation {
  checked: Proof,
  notes: List<Text>,  // For each line of the proof, the step of the argument that it comes from.
}

// The proof is of exactly what the heading states, and its notes name only steps that are used.
pub spec fn Translation.is_of(self, argument: Argument) -> Bool {
  @is_from(argument.statement, without_unused(argument.steps, 0))
}

// The proof is of the statement, has no formula twice, and uses every line. Each line has a note,
// which names it as a step only if it's that step's formula.
spec fn Translation.is_from(self, statement: Formula, steps: [Step]) -> Bool {
  @checked.conclusion == statement
    and has_no_repeats(@checked.lines)
    and has_no_spare_lines(@checked.lines)
    and @notes.size == @checked.lines.size
    and every at, line in @checked.lines { is_note_for(@notes[at], line.formula, steps) }
}

// The argument has been added, and its used steps are kept.
pub spec fn Library.has(self, argument: Argument) -> Bool {
  @arguments.get(argument.name) is some(kept)
    and kept.argument.statement == argument.statement
    and kept.argument.steps == without_unused(argument.steps, 0)
}

// Checks the argument, and keeps the steps that it uses for it to be translated or cited.
pub fn Library.add(edit self, argument: Argument) {
  claim if succeeds { @has(argument) }

  // No lemma is written out, and no assumption is removed, just to check an argument.
  claim add_instance never called and deduction.discharge never called

  // Any argument is either accepted or refused, unless it's too large for the machine.
  claim never panics except ["deep recursion", "deep values"]

  if @statements.has(argument.name) {
    fail Mistake { line_number: argument.line_number, message: "the name {argument.name} is taken" }
  }

  // An unused step is checked with the rest, but mustn't lend its lines or its label to the proof.
  // So if there's one, the argument is checked again without it.
  var checked = check(argument, @statements)
  if has_unused(argument.steps) {
    checked = check(Argument { ..argument, steps: used_steps(argument.steps) }, @statements)
  }

  @statements[argument.name] = argument.statement
  @arguments[argument.name] = checked
}

// Translates an argument, after just those lemmas that its used steps lead to.
pub fn Library.translate(self, argument: Argument) -> Translation {
  proved require @has(argument)
  claim result.is_of(argument)

  // A chain of lemmas can be too long for recursion.
  var proofs = copy @basis, waiting = proofs.missing_for(@arguments[argument.name])
  while waiting.pop() is some(name) {
    if proofs.lemmas.has(name) { continue }
    missing = proofs.missing_for(@arguments[name])
    if missing.is_empty() {
      proofs.lemmas[name] = proofs.translate(@arguments[name]).checked
    } else {
      waiting.push(name)
      waiting.append(missing)
    }
  }

  proofs.translate(@arguments[argument.name])
}

// The lemmas that the argument cites, and that haven't been translated yet.
fn Proofs.missing_for(self, checked: Checked) -> List<Text> {
  var missing = List<Text>()
  for inference in checked.inferences {
    if inference is :lemma(name, _, _) and not @lemmas.has(name) { missing.push(name) }
  }

  missing
}

// Builds the proof from the first derivation of each formula.
fn Proofs.translate(self, checked: Checked) -> Translation {
  claim result.is_from(checked.argument.statement, checked.argument.steps)

  argument = checked.argument
  var translator = Translator {}
  for at, step in argument.steps {
    invariant translator.has_taken(argument.steps, at)
    invariant if at > 0 {
      translator.taken.get(argument.steps[at - 1].label) is some(latest)
        and latest.inside == translator.open.last()
    }

    translator.take_step(step, self) catch _ { panic("the argument has been checked") }
  }

  last = translator.conclusion(argument) catch _ { panic("the argument has been checked") }
  notes = translator.notes(argument.steps, translator.work.needed_for(last))
  Translation { checked: translator.work.proof_of(last), notes }
}

// A step that has been checked.
data Taken {
  position: Size,  // Where its formula is in the derivation.
  end: Size,       // The size of the derivation after this step.
  inside: Label?,  // The innermost assumption that was open, which may be the step itself.
}

type Translator {
  work: Derivation = Derivation.new(),
  taken: Map<Label, Taken> = Map(),
  open: List<Label> = [],  // The innermost assumption is last.
  discharged: Set<Label> = Set(),
  put_under: Size = 0,  // Where the formula is that was last put under an assumption, to remove it.
  open_positions: ProofOnly<List<Size>> = proof_only([]),
}
  claim every _, step in @taken { step.position < @work.entries.size }
  claim every label in @discharged { @taken.has(label) }
  // The open assumptions are in the derivation at `open_positions`, from the outermost in.
  claim @open_positions.size == @open.size and every at, label in @open {
    @taken.get(label) is some(step)
      and step.position == @open_positions[at]
      and @work.is_assumption(step.position)
      and not @discharged.has(label)
  }
  claim every inner in 0..@open_positions.size {
    every outer in 0..inner { @open_positions[outer] < @open_positions[inner] }
  }
  claim every _, step in @taken {
    if step.inside is some(label) { @open.has(label) or @discharged.has(label) }
  }
  // A step that can still be cited depends only on assumptions that are open, and that it's inside.
  claim every _, step in @taken {
    if @is_in_scope(step) { @work.is_within(step.position, @open_positions) }
  }
  claim every _, step in @taken {
    if @is_in_scope(step) {
      every used in @work.assumptions(step.position) {
        step.inside is some(label)
          and @taken.get(label) is some(assumed)
          and used <= assumed.position
      }
    }
  }

// The entry depends on no assumption but those that these steps depend on.
spec fn Translator.is_within_cited(self, position: Int, labels: [Label]) -> Bool {
  every used in @work.assumptions(position) {
    any label in labels {
      @taken.get(label) is some(cited) and @work.assumptions(cited.position).has(used)
    }
  }
}

// The assumption that a step ends isn't one of its premises.
spec fn premises_of(rule: Rule) -> [Label] {
  match rule {
    :assumption => []
    :repeat(label) | :discharge(_, label) => [label]
    :modus_ponens(first, second) | :contradiction(_, first, second) => [first, second]
    :lemma(_, premises) => premises
  }
}

data WrongStep { reason: Text }

fn Translator.take_step(edit self, step: Step, proofs: Proofs) {
  // Whatever the step says, it can't break what the derivation and the deduction theorem require.
  claim never panics except ["deep recursion", "deep values"]

  // The step is carried over as it's written, under no assumption but those of the steps it cites.
  claim if succeeds {
    @taken.get(step.label) is some(added)
      and @work.has(added.position, step.formula)
      and (step.rule is :assumption or @is_within_cited(added.position, premises_of(step.rule)))
  }

  // The conclusion and the notes rely on these.
  claim if succeeds {
    @taken.get(step.label) is some(added)
      and added.inside == @open.last()
      and added.end == @work.entries.size
      and (has_purpose(step.rule) or adds_at_most(old @work.entries, @work.entries, added.position))
  }

  // The stages rely on these.
  claim if succeeds {
    if step.rule is :assumption {
      @open_positions == old @open_positions + [@taken[step.label].position]
    } else if ends_assumption(step.rule) {
      @has_ended_one(old self) and is_put_under(@formula_at(@put_under), step)
    } else {
      @open_positions == old @open_positions
    }
  }

  // The earlier steps stay as they were.
  claim (old @work.entries).is_prefix_of(@work.entries)
  claim every label, earlier in old @taken { @taken.get(label) == earlier }
  claim every label, _ in @taken { label == step.label or (old @taken).has(label) }

  if @taken.has(step.label) {
    fail WrongStep { reason: "an earlier step has the same label" }
  }

  position = match step.rule {
    :assumption => @work.assume(step.formula)
    :repeat(label) => @cite(label)
    :modus_ponens(first, second) => @modus_ponens(@cite(first), @cite(second))
    :discharge(assumption, last) => @discharge(assumption, @cite(last))
    :contradiction(assumption, first, second) =>
      @contradiction(assumption, @cite(first), @cite(second), step.formula, proofs)
    :lemma(name, premises) =>
      @apply(:lemma(name), proofs.lemmas, premises.map(label => @cite(label)), step.formula)
  }

  derived = @formula_at(position)
  if derived != step.formula {
    fail WrongStep { reason: "this gives `{derived.infix()}`, not `{step.formula.infix()}`" }
  }

  if step.rule is :assumption {
    @open.push(step.label)
    @open_positions = proof_only(@open_positions + [position])
  }

  prove @work.is_within(position, @open_positions)
  prove every outer in @open_positions { outer <= @open_positions[@open_positions.size - 1] }
  @taken[step.label] = Taken { position, end: @work.entries.size, inside: @open.last() }
}

fn Translator.formula_at(self, position: Size) -> Formula { @work.entries[position].formula }

fn Translator.cite(self, label: Label) -> Size {
  claim if succeeds { @taken.get(label) is some(step) and result == step.position }
  claim if succeeds { @work.is_within(result, @open_positions) }

  cited = @taken.get(label) else fail WrongStep { reason: "there's no step {label} above this one" }
  if cited.inside is some(assumption) and @discharged.has(assumption) {
    fail WrongStep {
      reason: "step {label} can't be used once assumption {assumption} is discharged",
    }
  }

  cited.position
}

// The premises may come in either order, since a formula can't be its own antecedent's antecedent.
fn Translator.modus_ponens(edit self, first: Size, second: Size) -> Size {
  proved require first < @work.entries.size and second < @work.entries.size
  claim @extends(old self) and @open_positions == old @open_positions
  claim if succeeds { adds_at_most(old @work.entries, @work.entries, result) }
  claim if succeeds {
    @work.is_within(result, @work.assumptions(first) + @work.assumptions(second))
  }

  for (major, minor) in [(first, second), (second, first)] {
    if @formula_at(major) is :implication(left, _) and left.value == @formula_at(minor) {
      return @work.detach(major, minor)
    }
  }

  both = "`{@formula_at(first).infix()}` and `{@formula_at(second).infix()}`"
  fail WrongStep { reason: "mp needs A -> B and A, but has {both}" }
}

// Ends the assumption's scope, and returns its position.
fn Translator.close(edit self, assumption: Label) -> Size {
  claim identical(@taken, old @taken) and identical(@work, old @work)
  claim if succeeds {
    old @open_positions == @open_positions + [result]
      and @work.is_assumption(result)
      and every outer in @open_positions { outer < result }
  }

  position = @cite(assumption)
  if not @open.has(assumption) {
    fail WrongStep { reason: "step {assumption} isn't an assumption" }
  }

  if @open.last() is some(innermost) and innermost != assumption {
    fail WrongStep { reason: "assumption {innermost} has to be discharged before {assumption}" }
  }

  _ = @open.pop()
  @open_positions = proof_only(@open_positions[..@open.size])
  @discharged.add(assumption)
  position
}

fn Translator.discharge(edit self, assumption: Label, last: Size) -> Size {
  proved require @work.is_within(last, @open_positions)
  claim @extends(old self)
  claim if succeeds {
    @work.is_within(result, @open_positions) and @work.is_within(result, @work.assumptions(last))
  }

  claim if succeeds {
    @has_ended_one(old self)
      and @formula_at(result) is :implication(_, consequent)
      and @work.has(@put_under, consequent.value)
  }

  position = @close(assumption)
  @put_under = last
  deduction.discharge(edit @work, position, last)
}

// Anything follows from a contradiction, so the assumption implies the goal, which is its opposite.
// And what its own opposite implies is true.
fn Translator.contradiction(
  edit self,
  assumption: Label,
  first: Size,
  second: Size,
  goal: Formula,
  proofs: Proofs,
) -> Size {
  proved require @work.is_within(first, @open_positions)
    and @work.is_within(second, @open_positions)
  claim @extends(old self)
  claim if succeeds {
    @work.is_within(result, @open_positions)
      and @work.is_within(result, @work.assumptions(first) + @work.assumptions(second))
  }

  claim if succeeds { @has_ended_one(old self) and @work.has(@put_under, goal) }

  position = @close(assumption)
  supposed = @formula_at(position)
  law = if goal == negate(supposed) {
    "self_refutation"
  } else if supposed == negate(goal) {
    "clavius"
  } else {
    fail WrongStep { reason: "`{goal.infix()}` isn't the opposite of `{supposed.infix()}`" }
  }

  clash = if @formula_at(first) == negate(@formula_at(second)) {
    [first, second]
  } else if @formula_at(second) == negate(@formula_at(first)) {
    [second, first]
  } else {
    both = "`{@formula_at(first).infix()}` and `{@formula_at(second).infix()}`"
    fail WrongStep { reason: "contradiction needs A and ~A, but has {both}" }
  }

  inside = @apply(:law("explosion"), proofs.laws, clash, goal)
  prove @work.is_within(inside, @work.assumptions(first) + @work.assumptions(second))
  prove @work.is_within(inside, old @open_positions)
  @put_under = inside
  outside = deduction.discharge(edit @work, position, inside)
  prove @work.is_within(outside, @work.assumptions(first) + @work.assumptions(second))
  prove @work.is_within(outside, @open_positions)
  refuted = @apply(:law(law), proofs.laws, [outside], goal)
  prove @work.is_within(refuted, @work.assumptions(outside))
  refuted
}

// Derives the goal from premises A and B by the lemma's instance A -> B -> goal.
fn Translator.apply(
  edit self,
  thesis: Thesis,
  proofs: Map<Text, Proof>,
  premises: [Size],
  goal: Formula,
) -> Size {
  proved require every premise in premises { premise < @work.entries.size }
  claim @extends(old self) and @open_positions == old @open_positions
  claim if succeeds {
    @work.has(result, goal) and @work.is_within_those_of(result, premises)
  }

  var wanted = goal
  for at, premise in reverse premises {
    invariant wanted == chained(@work.entries, premises, at, goal)

    wanted = implies(@formula_at(premise), wanted)
  }

  instance = if @work.citable.has(thesis) {
    cite_instance(edit @work, thesis, wanted)
  } else {
    add_instance(edit @work, proofs[thesis.name()], wanted)
  }

  var position = instance else fail WrongStep { reason: "it isn't an instance" }
  for at, premise in premises {
    invariant @extends(old self)
    invariant @work.has(position, chained(old @work.entries, premises, at, goal))
    invariant @work.is_within_those_of(position, premises)

    position = @work.detach(position, premise)
  }

  position
}

// Returns the position of the last step, which has to be the statement, with no assumption open.
fn Translator.conclusion(self, argument: Argument) -> Size {
  proved require @has_taken(argument.steps, argument.steps.size)
  proved require if argument.steps.last() is some(step) {
    @taken.get(step.label) is some(latest) and latest.inside == @open.last()
  }

  claim if succeeds { @work.has(result, argument.statement) }
  claim if succeeds { @work.entries[result].depends_on is none }

  last = argument.steps.last()
    else fail Mistake { line_number: argument.line_number, message: "{argument.name} has no steps" }
  if @open.last() is some(label) {
    assumption = argument.steps.first_where(step => step.label == label) else never
    message = "step {label}: the assumption is never discharged"
    fail Mistake { line_number: assumption.line_number, message }
  }

  position = @taken[last.label].position
  if @formula_at(position) != argument.statement {
    stated = argument.statement.infix()
    message = "{argument.name} states `{stated}`, but ends with `{last.formula.infix()}`"
    fail Mistake { line_number: last.line_number, message }
  }

  position
}

// A note for each entry that's needed, which is a step's own formula or was added on the way to
// one.
fn Translator.notes(self, steps: [Step], needed: [Bool]) -> List<Text> {
  proved require @has_taken(steps, steps.size)
  proved require 0 < needed.size <= @work.entries.size
  claim @are_notes_for(result, marked(needed, needed.size), steps)
  claim never panics

  var labels = Map<Size, Label>()
  for label, taken in @taken {
    invariant every position, first in labels {
      @taken.get(first) is some(own) and own.position == position
    }

    invariant every done, own in @taken { _rest.has(done) or labels.has(own.position) }

    _ = labels.get_or_insert(taken.position, label)
  }

  var notes = List<Text>(), current = 0
  for position, is_needed in needed {
    invariant 0 <= current < steps.size and @size_after(steps, current) <= position
    invariant @are_notes_for(notes, marked(needed, position), steps)

    if not is_needed { continue }
    while @taken[steps[current].label].end <= position {
      invariant 0 <= current < steps.size and @size_after(steps, current) <= position

      current += 1
    }

    notes.push(
      if labels.get(position) is some(label) { "step {label}" } else { purpose(steps[current]) }
    )
  }

  notes
}

spec fn is_note_for(note: [u8], formula: Formula, steps: [Step]) -> Bool {
  any step in steps {
    (note == "step ".bytes + step.label.bytes and formula == step.formula)
      or (has_purpose(step.rule)
        and ("for step ".bytes + step.label.bytes + ", ".bytes).is_prefix_of(note))
  }
}

// Whether a step by this rule may add more than its own line.
spec fn has_purpose(rule: Rule) -> Bool {
  rule is :discharge(_, _) | :contradiction(_, _, _) | :lemma(_, _)
}

fn purpose(step: Step) -> Text {
  match step.rule {
    :discharge(assumption, _) => "for step {step.label}, to remove assumption {assumption}"
    :contradiction(assumption, _, _) => "for step {step.label}, to refute assumption {assumption}"
    :lemma(name, _) => "for step {step.label}, from {name}"
    :assumption | :repeat(_) | :modus_ponens(_, _) =>
      panic("this rule adds only the step's own line")
  }
}
