// Shows a translation as it is before each assumption is removed, and at the end.
part of translate

pub data Heading {
  before: Label?,              // The last stage comes before no step.
  assumptions: List<Formula>,  // The innermost is last.
  formula: Formula,
}

pub data Stage { heading: Heading, lines: List<Line>, notes: List<Text> }

// Together the stages can be far longer than the translation, so each is cut out when it's needed.
pub type Stages {
  lines: List<Line>,
  notes: List<Text>,
  step_lines: Set<Size>,  // The positions of the lines that are steps' own.
  cuts: List<Cut>,
}

// The stage's formula is derived by the line at `last`.
data Cut { heading: Heading, last: Size }

// Translates the used steps of an argument that has been added, citing each lemma and law by name.
pub fn Library.stages(self, argument: Argument) -> Stages {
  used = Argument { ..argument, steps: used_steps(argument.steps) }
  var translator = Translator { work: Derivation.new(@statements()) }
  var cuts = List<Cut>(), assumptions = List<Formula>()
  for step in used.steps {
    translator.take_step(step, self) catch _ { panic("the argument has been checked") }
    if step.rule is :assumption { assumptions.push(step.formula) }
    if step.rule is :discharge(_, _) | :contradiction(_, _, _) {
      formula = translator.formula_at(translator.put_under)
      heading = Heading { before: step.label, assumptions, formula }
      cuts.push(Cut { heading, last: translator.put_under })
      _ = assumptions.pop()
    }
  }

  last = translator.conclusion(used) catch _ { panic("the argument has been checked") }
  heading = Heading { before: none, assumptions: [], formula: argument.statement }
  cuts.push(Cut { heading, last })
  lines =
    translator.work.entries.map(entry => Line { formula: entry.formula, reason: entry.reason })
  notes = translator.notes(used.steps, List.filled(lines.size, true))
  step_lines = Set.of(translator.taken.map((_, taken) => taken.position))
  Stages { lines, notes, step_lines, cuts }
}

// The axioms are left out, so that they keep their own reasons.
fn Library.statements(self) -> Statements {
  var statements = Statements()
  for name, lemma in @proofs {
    if not Axiom.all.any(axiom => axiom.label == name) {
      statements[:lemma(name)] = lemma.conclusion
    }
  }

  for name, law in @laws { statements[:law(name)] = law.conclusion }
  statements
}

pub fn Stages.count(self) -> Size { @cuts.size }

pub fn Stages.stage(self, at: Size) -> Stage {
  require at < @count()

  cut = @cuts[at]
  lines = excerpt(@lines, cut.last)
  Stage { heading: cut.heading, lines, notes: @notes_for(lines, cut.last) }
}

// A line stands for every derivation of its formula that `last` rests on. It has the note of the
// first that's a step's own, or else of the first.
fn Stages.notes_for(self, lines: [Line], last: Size) -> List<Text> {
  positions = support(@lines, last)
  var sources = Map<Formula, Size>()
  for at in positions.filter(own => @step_lines.has(own)) + positions {
    _ = sources.get_or_insert(@lines[at].formula, at)
  }

  lines.map(line => @notes[sources[line.formula]])
}
