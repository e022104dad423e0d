// Keeps the arguments that have been checked, and builds the axiomatic proof of one when it's
// asked.
import ./argument { Argument, Label, Mistake, Rule, Step, has_unused, used_steps, without_unused }
import ./basis { axioms_and_laws }
import ./checker {
  CheckedArgument, Inference, chained, check, cites_from, conclusion_is_a_tautology, is_right,
  open_positions,
}
import ./deduction
import ./derivation {
  Derivation, Entry, Statements, has_no_repeats, has_no_spare_lines, is_rightly_cited, marked,
}
import ./excerpt { detaches_rightly, excerpt, rests_on, support }
import ./formula { Formula, Variable, implies, is_instance, negate }
import ./hilbert {
  Line, Proof, Thesis, instances_are_tautologies, is_justified, is_tautology, is_true,
  only_tautologies_are_proved,
}
import ./instance { add_instance, cite_instance }

part stages, proofs/stages, proofs/translate

pub type Library {
  // What a step can cite by name: the axioms, and the arguments that came before its own.
  statements: Map<Text, Formula>,
  arguments: Map<Text, CheckedArgument> = Map(),  // Each has only its used steps.
  basis: Stock,                                   // The axioms and the laws.
}
  // Nothing false can be cited, though no lemma has been written out.
  claim every _, statement in @statements { is_tautology(statement) }
  claim every name, _ in @statements { @arguments.has(name) or @basis.by_name.has(name) }
  claim @basis.agree_with(@statements)
  claim every name, kept in @arguments {
    @statements.get(name) == kept.argument.statement
      and every inference in kept.inferences { cites_from(inference, @statements) }
  }

// The finished proofs that a translation can write out, where a step needs one.
pub data Stock {
  by_name: Map<Text, Proof>,  // Those that a step cites by name, axioms included.
  // Those that `contradiction` uses. They're kept apart, so that a lemma can have a law's name.
  laws: Map<Text, Proof> = Map(),
}

pub fn Stock.statements(self) -> Map<Text, Formula> {
  claim every name: Text { result.get(name) == @by_name.get(name)?.conclusion }

  var statements = Map<Text, Formula>()
  for name, proof in @by_name { statements[name] = proof.conclusion }
  statements
}

pub spec fn Stock.can_supply(self, inference: Inference) -> Bool {
  if inference is :lemma(name, statement, _) { @by_name.get(name)?.conclusion == statement }
}

pub fn Library.new() -> Library {
  basis = axioms_and_laws()
  prove every _, axiom in basis.by_name { is_tautology(axiom.conclusion) } by {
    only_tautologies_are_proved(axiom)
  }

  Library { statements: basis.statements(), basis }
}

pub data Translation {
  proof: Proof,
  notes: List<Text>,  // For each line of the proof, the step of the argument that it comes from.
}

// The proof is of exactly what the heading states, and its notes name only steps that are used.
pub spec fn Translation.is_of(self, argument: Argument) -> Bool {
  @is_from(argument.statement, without_unused(argument.steps, 0))
}

// The proof is of the statement, has no formula twice, and uses every line. Each line has a note,
// which names it as a step only if it's that step's formula.
spec fn Translation.is_from(self, statement: Formula, steps: [Step]) -> Bool {
  @proof.conclusion == statement
    and has_no_repeats(@proof.lines)
    and has_no_spare_lines(@proof.lines)
    and @notes.size == @proof.lines.size
    and every at, line in @proof.lines { is_note_for(@notes[at], line.formula, steps) }
}

// The argument has been added, and its used steps are kept.
pub spec fn Library.has(self, argument: Argument) -> Bool {
  @arguments.get(argument.name) is some(kept)
    and kept.argument.statement == argument.statement
    and kept.argument.steps == without_unused(argument.steps, 0)
}

// Checks the argument, and keeps the steps that it uses for it to be translated or cited.
pub fn Library.add(edit self, argument: Argument) {
  // Every step is checked, against the statements that came before, which stay as they were.
  claim if succeeds {
    check(argument, old @statements) returns _ and @has(argument)
  }

  claim every name, statement in old @statements { @statements.get(name) == statement }
  claim every name, kept in old @arguments { @arguments.get(name) == kept }

  // No lemma is written out, and no assumption is removed, just to check an argument.
  claim add_instance never called and deduction.discharge never called

  // Any argument is either accepted or refused, unless it's too large for the machine.
  claim never panics except ["deep recursion", "deep values"]

  if @statements.has(argument.name) {
    fail Mistake { line_number: argument.line_number, message: "the name {argument.name} is taken" }
  }

  // An unused step is checked with the rest, but mustn't lend its lines or its label to the proof.
  // So if there's one, the argument is checked again without it.
  var checked = check(argument, @statements)
  if has_unused(argument.steps) {
    checked = check(Argument { ..argument, steps: used_steps(argument.steps) }, @statements)
  }

  proof conclusion_is_a_tautology(checked, @statements)
  @statements[argument.name] = argument.statement
  @arguments[argument.name] = checked
}

// Translates an argument, after just those lemmas that its used steps lead to.
pub fn Library.translate(self, argument: Argument) -> Translation {
  proved require @has(argument)
  claim result.is_of(argument)

  // Its proof, and that of each lemma that it gets, is made from that one's own used steps.
  claim last Stock.translate(_, checked) returned own
    and checked == @arguments[argument.name]
    and result == own
  claim before Stock.translate(given, _) { @has_made(given) }

  // Any argument that has been accepted is translated, unless it's too large for the machine.
  claim never panics except [lacks_law, "deep recursion", "deep values"]

  // A chain of lemmas can be too long for recursion.
  var stock = copy @basis, waiting = stock.missing_for(@arguments[argument.name])
  while waiting.pop() is some(name) {
    invariant stock.agree_with(@statements) and @has_made(stock)
    invariant every cited, _ in @basis.by_name { stock.by_name.has(cited) }
    invariant every cited in waiting { @statements.has(cited) }
    invariant every inference in @arguments[argument.name].inferences {
      if inference is :lemma(cited, _, _) { stock.by_name.has(cited) or waiting.has(cited) }
    }

    if stock.by_name.has(name) { continue }
    missing = stock.missing_for(@arguments[name])
    if missing.is_empty() {
      stock.by_name[name] = stock.translate(@arguments[name]).proof
    } else {
      waiting.push(name)
      waiting.append(missing)
    }
  }

  stock.translate(@arguments[argument.name])
}

// Each proof but an axiom's is the translation of what was kept under its name.
spec fn Library.has_made(self, stock: Stock) -> Bool {
  every name, lemma in stock.by_name {
    @basis.by_name.get(name) == lemma
      or any Stock.translate(_, checked) returned made {
        @arguments.get(name) == checked and made.proof == lemma
      }
  }
}

// The lemmas that the argument cites, and that haven't been translated yet.
fn Stock.missing_for(self, checked: CheckedArgument) -> List<Text> {
  claim every inference in checked.inferences {
    if inference is :lemma(name, _, _) { @by_name.has(name) or result.has(name) }
  }

  claim every name in result {
    any inference in checked.inferences { inference is :lemma(cited, _, _) and cited == name }
  }

  var missing = List<Text>()
  for inference in checked.inferences {
    if inference is :lemma(name, _, _) and not @by_name.has(name) { missing.push(name) }
  }

  missing
}

// Builds the proof from the first derivation of each formula.
pub fn Stock.translate(self, checked: CheckedArgument) -> Translation {
  proved require every inference in checked.inferences { @can_supply(inference) }
  claim result.is_from(checked.argument.statement, checked.argument.steps)
  claim never panics except [lacks_law, "deep recursion", "deep values"]

  steps = checked.argument.steps
  var translator = Translator {}
  for at in 0..steps.size {
    translator.take_step(steps, at, checked.inferences[at], self)
  }

  last = translator.taken[steps.size - 1].position
  notes = translator.notes(steps, translator.work.needed_for(last))
  Translation { proof: translator.work.proof_of(last), notes }
}

// A step that has been translated.
data Taken {
  position: Size,  // Where its formula is in the derivation.
  end: Size,       // The size of the derivation after this step.
}

type Translator {
  work: Derivation = Derivation.new(),
  taken: List<Taken> = [],
  put_under: Size = 0,  // Where the formula is that was last put under an assumption, to remove it.
}

// The entry depends on no assumption but those that these steps depend on.
spec fn Translator.is_within_cited(self, position: Int, premises: [Size]) -> Bool {
  every used in @work.assumptions(position) {
    any premise in premises {
      @taken.get(premise) is some(cited) and @work.assumptions(cited.position).has(used)
    }
  }
}

// The assumption that a step ends isn't one of its premises.
spec fn premises_of(inference: Inference) -> [Size] {
  match inference {
    :assumption => []
    :repeat(cited) | :discharge(_, cited) => [cited]
    :modus_ponens(first, second) | :contradiction(_, first, second) => [first, second]
    :lemma(_, _, premises) => premises
  }
}

fn Translator.take_step(edit self, steps: [Step], at: Size, inference: Inference, stock: Stock) {
  proved require @has_taken(steps, at) and @keeps_scopes(steps) and is_right(steps, at, inference)
  proved require if inference is :lemma(name, statement, _) {
    @can_cite(:lemma(name), stock.by_name, statement)
  }

  // A right step can't break what the derivation and the deduction theorem require.
  claim never panics except [lacks_law, "deep recursion", "deep values"]

  // The step is carried over as it's written, under no assumption but those of the steps it cites.
  claim @taken.size == at + 1 and @work.has(@taken[at].position, steps[at].formula)
  claim inference is :assumption or @is_within_cited(@taken[at].position, premises_of(inference))

  // The earlier steps stay as they were.
  claim (old @work.entries).is_prefix_of(@work.entries) and (old @taken).is_prefix_of(@taken)

  // The conclusion, the notes and the stages rely on these.
  claim @has_taken(steps, at + 1) and @keeps_scopes(steps)
  claim if ends_assumption(steps[at].rule) {
    @is_inside(@put_under, open_positions(steps, at))
      and is_put_under(@formula_at(@put_under), steps[at])
  }

  step = steps[at]
  position = match inference {
    :assumption => @work.assume(step.formula)
    :repeat(cited) => @position_of(cited)
    :modus_ponens(major, minor) => @work.detach(@position_of(major), @position_of(minor))
    :discharge(assumption, last) => @discharge(@position_of(assumption), @position_of(last))
    :contradiction(assumption, denial, fact) => {
      clash = [@position_of(denial), @position_of(fact)]
      @contradiction(@position_of(assumption), clash, step.formula, stock.laws)
    }
    :lemma(name, _, premises) => {
      positions = premises.map(premise => @position_of(premise))
      @apply(:lemma(name), stock.by_name, positions, step.formula) else never
    }
  }

  spec open = open_positions(steps, at)
  prove every premise in premises_of(inference) {
    premise < at and (old self).is_inside(@taken[premise].position, open)
  }

  prove inference is :assumption or @is_inside(position, open)
  prove if ends_assumption(step.rule) { @is_inside(@put_under, open) }
  prove inference is :assumption or @is_inside(position, open_positions(steps, at + 1))
  @taken.push(Taken { position, end: @work.entries.size })
  prove every done in 0..at {
    @is_inside(@taken[done].position, open_positions(steps, done + 1))
  } by {
    stays_inside(old self, self, @taken[done].position, open_positions(steps, done + 1))
  }

  prove @is_inside(position, open_positions(steps, at + 1))
}

fn Translator.position_of(self, step: Size) -> Size { @taken[step].position }

fn Translator.formula_at(self, position: Size) -> Formula { @work.entries[position].formula }

fn Translator.discharge(edit self, assumption: Size, last: Size) -> Size {
  proved require @work.is_assumption(assumption) and @needs_none_after(last, assumption)
  claim @extends(old self) and @put_under == last
  claim @work.has(result, implies(@formula_at(assumption), @formula_at(last)))
  claim @work.is_within(result, @work.assumptions(last))
  claim not @work.assumptions(result).has(assumption)

  @put_under = last
  deduction.discharge(edit @work, assumption, last)
}

// Anything follows from a contradiction, so the assumption implies the goal, which is its opposite.
// And what its own opposite implies is true.
fn Translator.contradiction(
  edit self,
  assumption: Size,
  clash: [Size],
  goal: Formula,
  laws: Map<Text, Proof>,
) -> Size {
  proved require @work.is_assumption(assumption)
  proved require every premise in clash { @needs_none_after(premise, assumption) }
  claim @extends(old self) and @work.has(result, goal) and @work.has(@put_under, goal)
  claim @work.is_within_those_of(result, clash) and @work.is_within_those_of(@put_under, clash)
  claim not @work.assumptions(result).has(assumption)

  law = if goal == negate(@formula_at(assumption)) { "self_refutation" } else { "clavius" }
  inside = @apply(:law("explosion"), laws, clash, goal) else lacks_law("explosion")
  outside = @discharge(assumption, inside)
  refuted = @apply(:law(law), laws, [outside], goal) else lacks_law(law)
  prove @work.is_within(refuted, @work.assumptions(outside))
  refuted
}

fn lacks_law(name: Str) -> never { panic("laws.proof proves {name}") }

// Derives the goal from premises A and B, if A -> B -> goal is an instance of the thesis.
fn Translator.apply(
  edit self,
  thesis: Thesis,
  proofs: Map<Text, Proof>,
  premises: [Size],
  goal: Formula,
) -> Size? {
  proved require every premise in premises { premise < @work.entries.size }
  claim @extends(old self)
  claim if result is some(at) {
    @work.has(at, goal) and @work.is_within_those_of(at, premises)
  }

  claim every statement: Formula {
    if (old self).can_cite(thesis, proofs, statement)
        and is_instance(chained((old self).formulas(premises), 0, goal), statement) {
      result is not none
    }
  }

  spec formulas = @formulas(premises)
  var wanted = goal
  for at, premise in reverse premises {
    invariant wanted == chained(formulas, at, goal)

    wanted = implies(@formula_at(premise), wanted)
  }

  var position = if @work.citable.has(thesis) {
    try cite_instance(edit @work, thesis, wanted)
  } else {
    try add_instance(edit @work, try proofs.get(thesis.name()), wanted)
  }

  for at, premise in premises {
    invariant @work.has(position, chained(formulas, at, goal))
    invariant @work.is_within_those_of(position, premises)

    position = @work.detach(position, premise)
  }

  position
}

// A note for each entry that's needed, which is a step's own formula or was added on the way to
// one.
fn Translator.notes(self, steps: [Step], needed: [Bool]) -> List<Text> {
  proved require @has_taken(steps, steps.size)
  proved require 0 < needed.size <= @work.entries.size
  claim @are_notes_for(result, marked(needed, needed.size), steps)
  claim never panics

  var owners = Map<Size, Size>()
  for at, taken in @taken {
    invariant every position, first in owners { first < at and @taken[first].position == position }
    invariant every done in 0..at { owners.has(@taken[done].position) }

    _ = owners.get_or_insert(taken.position, at)
  }

  var notes = List<Text>(), current = 0
  for position, is_needed in needed {
    invariant 0 <= current < steps.size and @size_after(current) <= position
    invariant @are_notes_for(notes, marked(needed, position), steps)

    if not is_needed { continue }
    while @taken[current].end <= position {
      invariant 0 <= current < steps.size and @size_after(current) <= position

      current += 1
    }

    notes.push(
      if owners.get(position) is some(at) {
        "step {steps[at].label}"
      } else {
        purpose(steps[current])
      }
    )
  }

  notes
}

spec fn is_note_for(note: [u8], formula: Formula, steps: [Step]) -> Bool {
  any step in steps {
    (note == "step ".bytes + step.label.bytes and formula == step.formula)
      or (has_purpose(step.rule)
        and ("for step ".bytes + step.label.bytes + ", ".bytes).is_prefix_of(note))
  }
}

// Whether a step by this rule may add more than its own line.
spec fn has_purpose(rule: Rule) -> Bool {
  rule is :discharge(_, _) | :contradiction(_, _, _) | :lemma(_, _)
}

fn purpose(step: Step) -> Text {
  match step.rule {
    :discharge(assumption, _) => "for step {step.label}, to remove assumption {assumption}"
    :contradiction(assumption, _, _) => "for step {step.label}, to refute assumption {assumption}"
    :lemma(name, _) => "for step {step.label}, from {name}"
    :assumption | :repeat(_) | :modus_ponens(_, _) =>
      panic("this rule adds only the step's own line")
  }
}
