// Keeps the arguments that have been checked, and has one translated when it's asked for.
import ./argument { Argument, Mistake, has_unused, used_steps, without_unused }
import ./basis { axioms_and_laws }
import ./checker { CheckedArgument, check, cites_from, conclusion_is_a_tautology }
import ./deduction
import ./derivation { Statements }
import ./formula { Formula, Variable }
import ./hilbert {
  Thesis, instances_are_tautologies, is_tautology, is_true, only_tautologies_are_proved,
}
import ./instance { add_instance }
import ./translate { Stage, Stages, Stock, Translation }

pub type Library {
  // What a step can cite by name: the axioms, and the arguments that came before its own.
  statements: Map<Text, Formula>,
  arguments: Map<Text, CheckedArgument> = Map(),  // Each has only its used steps.
  basis: Stock,                                   // The axioms and the laws.
}
  // Nothing false can be cited, though no lemma has been written out.
  claim every _, statement in @statements { is_tautology(statement) }
  claim every name, _ in @statements { @arguments.has(name) or @basis.by_name.has(name) }
  claim @basis.agrees_with(@statements)
  claim every name, kept in @arguments {
    @statements.get(name) == kept.argument.statement
      and every inference in kept.inferences { cites_from(inference, @statements) }
  }

pub fn Library.new() -> Library {
  basis = axioms_and_laws()
  Library { statements: basis.statements(), basis }
}

// The argument has been added, and its used steps are kept.
pub spec fn Library.has(self, argument: Argument) -> Bool {
  @arguments.get(argument.name) is some(kept)
    and kept.argument.statement == argument.statement
    and kept.argument.steps == without_unused(argument.steps, 0)
}

// Checks the argument, and keeps the steps that it uses for it to be translated or cited.
pub fn Library.add(edit self, argument: Argument) {
  // Every step is checked, against the statements that came before, which stay as they were.
  claim if succeeds {
    check(argument, old @statements) returns _ and @has(argument)
  }

  claim every name, statement in old @statements { @statements.get(name) == statement }
  claim every name, kept in old @arguments { @arguments.get(name) == kept }

  // No lemma is written out, and no assumption is removed, just to check an argument.
  claim add_instance never called and deduction.discharge never called

  // Any argument is either accepted or refused, unless it's too large for the machine.
  claim never panics except ["deep recursion", "deep values"]

  if @statements.has(argument.name) {
    fail Mistake { line_number: argument.line_number, message: "the name {argument.name} is taken" }
  }

  // An unused step is checked with the rest, but mustn't lend its lines or its label to the proof.
  // So if there's one, the argument is checked again without it.
  var checked = check(argument, @statements)
  if has_unused(argument.steps) {
    checked = check(Argument { ..argument, steps: used_steps(argument.steps) }, @statements)
  }

  proof conclusion_is_a_tautology(checked, @statements)
  @statements[argument.name] = argument.statement
  @arguments[argument.name] = checked
}

// Translates an argument, after just those lemmas that its used steps lead to.
pub fn Library.translate(self, argument: Argument) -> Translation {
  proved require @has(argument)
  claim result.is_of(argument)

  // Its proof, and that of each lemma that it gets, is made from that one's own used steps.
  claim last Stock.translate(_, checked) returned own
    and checked == @arguments[argument.name]
    and result == own
  claim before Stock.translate(given, _) { @has_made(given) }

  // Any argument that has been accepted is translated, unless it's too large for the machine.
  claim never panics except [translate.lacks_law, "deep recursion", "deep values"]

  // A chain of lemmas can be too long for recursion.
  var stock = copy @basis, waiting = stock.missing_for(@arguments[argument.name])
  while waiting.pop() is some(name) {
    invariant stock.agrees_with(@statements) and @has_made(stock)
    invariant every cited, _ in @basis.by_name { stock.by_name.has(cited) }
    invariant every cited in waiting { @statements.has(cited) }
    invariant every inference in @arguments[argument.name].inferences {
      if inference is :lemma(cited, _, _) { stock.by_name.has(cited) or waiting.has(cited) }
    }

    if stock.by_name.has(name) { continue }
    missing = stock.missing_for(@arguments[name])
    if missing.is_empty() {
      stock.by_name[name] = stock.translate(@arguments[name]).proof
    } else {
      waiting.push(name)
      waiting.append(missing)
    }
  }

  stock.translate(@arguments[argument.name])
}

// Each proof but an axiom's is the translation of what was kept under its name.
spec fn Library.has_made(self, stock: Stock) -> Bool {
  every name, lemma in stock.by_name {
    @basis.by_name.get(name) == lemma
      or any Stock.translate(_, checked) returned made {
        @arguments.get(name) == checked and made.proof == lemma
      }
  }
}

// The stages of an argument's used steps. They cite each lemma and law, and write none out.
pub fn Library.stages(self, argument: Argument) -> Stages {
  proved require @has(argument)
  claim result.are_of(argument)
  claim every thesis, statement in result.citable { @states(thesis, statement) }

  @basis.stages(@arguments[argument.name], @citable())
}

pub spec fn Library.states(self, thesis: Thesis, statement: Formula) -> Bool {
  match thesis {
    :lemma(name) => @statements.get(name) == statement
    :law(name) => @basis.laws.get(name) is some(law) and law.conclusion == statement
  }
}

// The axioms are left out, so that they keep their own reasons.
fn Library.citable(self) -> Statements {
  claim every thesis, statement in result { @states(thesis, statement) }
  claim every name, _ in @arguments { result.has(:lemma(name)) }

  var statements = Statements()
  for name, lemma in @arguments { statements[:lemma(name)] = lemma.argument.statement }
  for name, law in @basis.laws { statements[:law(name)] = law.conclusion }
  statements
}

// A stage never shows something false: wherever its assumptions are true, so is each of its lines.
pub proof fn stages_keep_truth(
  library: Library,
  citable: Statements,
  stage: Stage,
  truths: [Variable],
) {
  require every thesis, statement in citable { library.states(thesis, statement) }
  require stage.is_right(citable)
  require every assumption in stage.heading.assumptions { is_true(assumption, truths) }
  claim every line in stage.lines { is_true(line.formula, truths) }

  prove every line in stage.lines {
    if line.reason is :thesis(_) { is_true(line.formula, truths) }
  } by {
    if line.reason is :thesis(thesis) {
      if thesis.value is :law(name) { only_tautologies_are_proved(library.basis.laws[name]) }
      instances_are_tautologies(citable[thesis.value], line.formula, truths)
    }
  }
}
