// Turns a checked argument into an axiomatic proof, one step at a time.
import ./argument { Argument, Label, Rule, Step, without_unused }
import ./checker { CheckedArgument, Inference, chained, is_right, open_positions }
import ./deduction
import ./derivation {
  Derivation, Entry, Statements, has_no_repeats, has_no_spare_lines, is_rightly_cited, marked,
}
import ./excerpt { detaches_rightly, excerpt, rests_on, support }
import ./formula { Formula, implies, is_instance, negate }
import ./hilbert { Line, Proof, Thesis, is_justified, is_tautology, only_tautologies_are_proved }
import ./instance { add_instance, cite_instance }
import ./note { Note, has_purpose, offer_note }

part stages, proofs/stages, proofs/translate

// The finished proofs that a translation can write out, where a step needs one.
pub data Stock {
  by_name: Map<Text, Proof>,  // Those that a step cites by name, axioms included.
  // Those that `contradiction` uses. They're kept apart, so that a lemma can have a law's name.
  laws: Map<Text, Proof> = Map(),
}

pub fn Stock.statements(self) -> Map<Text, Formula> {
  claim every name: Text { result.get(name) == @by_name.get(name)?.conclusion }
  claim every _, statement in result { is_tautology(statement) }

  prove every _, proof in @by_name { is_tautology(proof.conclusion) } by {
    only_tautologies_are_proved(proof)
  }

  var statements = Map<Text, Formula>()
  for name, proof in @by_name { statements[name] = proof.conclusion }
  statements
}

// The lemmas that the argument cites, and that haven't been translated yet.
pub fn Stock.missing_for(self, checked: CheckedArgument) -> List<Text> {
  claim every inference in checked.inferences {
    if inference is :lemma(name, _, _) { @by_name.has(name) or result.has(name) }
  }

  claim every name in result {
    any inference in checked.inferences { inference is :lemma(cited, _, _) and cited == name }
  }

  var missing = List<Text>()
  for inference in checked.inferences {
    if inference is :lemma(name, _, _) and not @by_name.has(name) { missing.push(name) }
  }

  missing
}

pub spec fn Stock.can_supply(self, inference: Inference) -> Bool {
  if inference is :lemma(name, statement, _) { @by_name.get(name)?.conclusion == statement }
}

pub spec fn Stock.agrees_with(self, statements: Map<Text, Formula>) -> Bool {
  every name, lemma in @by_name { statements.get(name) == lemma.conclusion }
}

pub data Translation {
  proof: Proof,
  notes: List<Note>,  // For each line of the proof, the step of the argument that it comes from.
}

// The proof is of exactly what the heading states, and its notes name only steps that are used.
pub spec fn Translation.is_of(self, argument: Argument) -> Bool {
  @is_from(argument.statement, without_unused(argument.steps, 0))
}

// The proof is of the statement, has no formula twice, and uses every line. Each line has a note,
// which names it as a step only if it's that step's formula.
spec fn Translation.is_from(self, statement: Formula, steps: [Step]) -> Bool {
  @proof.conclusion == statement
    and has_no_repeats(@proof.lines)
    and has_no_spare_lines(@proof.lines)
    and @notes.size == @proof.lines.size
    and every at, line in @proof.lines { @notes[at].is_for(line.formula, steps) }
}

// Builds the proof from the first derivation of each formula.
pub fn Stock.translate(self, checked: CheckedArgument) -> Translation {
  proved require every inference in checked.inferences { @can_supply(inference) }
  claim result.is_from(checked.argument.statement, checked.argument.steps)
  claim never panics except [lacks_law, "deep recursion", "deep values"]

  steps = checked.argument.steps
  var translator = Translator {}
  for at in 0..steps.size {
    _ = translator.take_step(steps, at, checked.inferences[at], self)
  }

  last = translator.taken[steps.size - 1].position
  notes = translator.notes(steps, translator.work.needed_for(last))
  Translation { proof: translator.work.proof_of(last), notes }
}

// A step that has been translated.
data Taken {
  position: Size,  // Where its formula is in the derivation.
  end: Size,       // The size of the derivation after this step.
}

// A proof and its stages come from the same steps. Only `work.citable` differs. It's empty for a
// proof, and for the stages it has each lemma and law, which `apply` then cites in one row.
type Translator { work: Derivation = Derivation.new(), taken: List<Taken> = [] }

// The entry depends on no assumption but those that these steps depend on.
spec fn Translator.is_within_cited(self, position: Int, premises: [Size]) -> Bool {
  every used in @work.assumptions(position) {
    any premise in premises {
      @taken.get(premise) is some(cited) and @work.assumptions(cited.position).has(used)
    }
  }
}

// The assumption that a step ends isn't one of its premises.
spec fn premises_of(inference: Inference) -> [Size] {
  match inference {
    :assumption => []
    :repeat(cited) | :discharge(_, cited) => [cited]
    :modus_ponens(first, second) | :contradiction(_, first, second) => [first, second]
    :lemma(_, _, premises) => premises
  }
}

// If the step ends an assumption, this returns the position of the formula that it puts under it.
fn Translator.take_step(
  edit self,
  steps: [Step],
  at: Size,
  inference: Inference,
  stock: Stock,
) -> Size? {
  proved require @has_taken(steps, at) and @keeps_scopes(steps) and is_right(steps, at, inference)
  proved require if inference is :lemma(name, statement, _) {
    @can_cite(:lemma(name), stock.by_name, statement)
  }

  // A right step can't break what the derivation and the deduction theorem require.
  claim never panics except [lacks_law, "deep recursion", "deep values"]

  // The step is carried over as it's written, under no assumption but those of the steps it cites.
  claim @taken.size == at + 1 and @work.has(@taken[at].position, steps[at].formula)
  claim inference is :assumption or @is_within_cited(@taken[at].position, premises_of(inference))

  // The earlier steps stay as they were.
  claim (old @work.entries).is_prefix_of(@work.entries) and (old @taken).is_prefix_of(@taken)

  // The conclusion, the notes and the stages rely on these.
  claim @has_taken(steps, at + 1) and @keeps_scopes(steps)
  claim (result is not none) == ends_assumption(steps[at].rule)
  claim if result is some(last) {
    @is_inside(last, open_positions(steps, at)) and is_put_under(@formula_at(last), steps[at])
  }

  spec open = open_positions(steps, at)
  prove every premise in premises_of(inference) {
    premise < at and every outer in open_positions(steps, premise + 1) { open.has(outer) }
  }

  prove every premise in premises_of(inference) {
    premise < at and @is_inside(@taken[premise].position, open)
  }

  step = steps[at]
  var put_under: Size? = none
  position = match inference {
    :assumption => @work.assume(step.formula)
    :repeat(cited) => @position_of(cited)
    :modus_ponens(major, minor) => @work.detach(@position_of(major), @position_of(minor))
    :discharge(assumption, last) => {
      put_under = @position_of(last)
      @discharge(@position_of(assumption), @position_of(last))
    }
    :contradiction(assumption, denial, fact) => {
      clash = [@position_of(denial), @position_of(fact)]
      refutation = @contradiction(@position_of(assumption), clash, step.formula, stock.laws)
      put_under = refutation.inside
      refutation.outside
    }
    :lemma(name, _, premises) => {
      positions = premises.map(premise => @position_of(premise))
      @apply(:lemma(name), stock.by_name, positions, step.formula) else never
    }
  }

  prove inference is :assumption or @is_inside(position, open)
  prove if put_under is some(last) { @is_inside(last, open) }
  prove inference is :assumption or @is_inside(position, open_positions(steps, at + 1))
  @taken.push(Taken { position, end: @work.entries.size })
  prove every done in 0..at {
    @is_inside(@taken[done].position, open_positions(steps, done + 1))
  } by {
    stays_inside(old self, self, @taken[done].position, open_positions(steps, done + 1))
  }

  prove @is_inside(position, open_positions(steps, at + 1))
  put_under
}

fn Translator.position_of(self, step: Size) -> Size { @taken[step].position }

fn Translator.formula_at(self, position: Size) -> Formula { @work.entries[position].formula }

fn Translator.discharge(edit self, assumption: Size, last: Size) -> Size {
  proved require @work.is_assumption(assumption) and @needs_none_after(last, assumption)
  claim @extends(old self)
  claim @work.has(result, implies(@formula_at(assumption), @formula_at(last)))
  claim @work.is_within(result, @work.assumptions(last))
  claim not @work.assumptions(result).has(assumption)

  deduction.discharge(edit @work, assumption, last)
}

// Where a contradiction's goal is derived: first with its assumption, and then without.
data Refutation { inside: Size, outside: Size }

// Anything follows from a contradiction, so the assumption implies the goal, which is its opposite.
// And what its own opposite implies is true.
fn Translator.contradiction(
  edit self,
  assumption: Size,
  clash: [Size],
  goal: Formula,
  laws: Map<Text, Proof>,
) -> Refutation {
  proved require @work.is_assumption(assumption)
  proved require every premise in clash { @needs_none_after(premise, assumption) }
  claim @extends(old self) and @work.has(result.outside, goal) and @work.has(result.inside, goal)
  claim @work.is_within_those_of(result.outside, clash)
  claim @work.is_within_those_of(result.inside, clash)
  claim not @work.assumptions(result.outside).has(assumption)

  law = if goal == negate(@formula_at(assumption)) { "self_refutation" } else { "clavius" }
  inside = @apply(:law("explosion"), laws, clash, goal) else lacks_law("explosion")
  implication = @discharge(assumption, inside)
  outside = @apply(:law(law), laws, [implication], goal) else lacks_law(law)
  prove @work.is_within(outside, @work.assumptions(implication))
  Refutation { inside, outside }
}

pub fn lacks_law(name: Str) -> never { panic("laws.proof proves {name}") }

// Derives the goal from premises A and B, if A -> B -> goal is an instance of the thesis.
fn Translator.apply(
  edit self,
  thesis: Thesis,
  proofs: Map<Text, Proof>,
  premises: [Size],
  goal: Formula,
) -> Size? {
  proved require every premise in premises { premise < @work.entries.size }
  claim @extends(old self)
  claim if result is some(at) {
    @work.has(at, goal) and @work.is_within_those_of(at, premises)
  }

  claim every statement: Formula {
    if (old self).can_cite(thesis, proofs, statement)
        and is_instance(chained((old self).formulas(premises), 0, goal), statement) {
      result is not none
    }
  }

  spec formulas = @formulas(premises)
  var wanted = goal
  for at, premise in reverse premises {
    invariant wanted == chained(formulas, at, goal)

    wanted = implies(@formula_at(premise), wanted)
  }

  // The stages cite the instance in one row, and a proof writes it out.
  var position = if @work.citable.has(thesis) {
    try cite_instance(edit @work, thesis, wanted)
  } else {
    try add_instance(edit @work, try proofs.get(thesis.name()), wanted)
  }

  for at, premise in premises {
    invariant @work.has(position, chained(formulas, at, goal))
    invariant @work.is_within_those_of(position, premises)

    position = @work.detach(position, premise)
  }

  position
}

// A note for each entry that's needed, which is a step's own formula or was added on the way to
// one.
fn Translator.notes(self, steps: [Step], needed: [Bool]) -> List<Note> {
  proved require @has_taken(steps, steps.size)
  proved require 0 < needed.size <= @work.entries.size
  claim @are_notes_for(result, marked(needed, needed.size), steps)
  claim never panics

  var owners = Map<Size, Size>()
  for at, taken in @taken {
    invariant every position, first in owners { first < at and @taken[first].position == position }
    invariant every done in 0..at { owners.has(@taken[done].position) }

    _ = owners.get_or_insert(taken.position, at)
  }

  var notes = List<Note>(), current = 0
  for position, is_needed in needed {
    invariant 0 <= current < steps.size and @size_after(current) <= position
    invariant @are_notes_for(notes, marked(needed, position), steps)

    if not is_needed { continue }
    while @taken[current].end <= position {
      invariant 0 <= current < steps.size and @size_after(current) <= position

      current += 1
    }

    notes.push(
      if owners.get(position) is some(at) {
        Note.own(steps[at])
      } else {
        Note.added_for(steps[current])
      }
    )
  }

  notes
}
