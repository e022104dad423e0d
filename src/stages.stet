// Shows a translation as it is before each assumption is removed, and at the end.
part of translate

pub data Heading {
  before: Label?,              // The last stage comes before no step.
  assumptions: List<Formula>,  // The innermost is last.
  formula: Formula,
}

pub data Stage { heading: Heading, lines: List<Line>, notes: List<Note> }
  where notes.size == lines.size

// The stage can be checked by itself, given the statements of the lemmas and the laws.
pub spec fn Stage.is_right(self, citable: Statements) -> Bool {
  @lines.size > 0
    and @lines[@lines.size - 1].formula == @heading.formula
    and has_no_repeats(@lines)
    and has_no_spare_lines(@lines)
    and every at, line in @lines {
      match line.reason {
        :assumption => @heading.assumptions.has(line.formula)
        :thesis(_) => is_rightly_cited(line.formula, line.reason, citable)
        :axiom(_) | :modus_ponens(_, _) => is_justified(@lines, at)
      }
    }
}

// Together the stages can be far longer than the translation, so each is cut out when it's needed.
pub type Stages {
  lines: List<Line>,
  notes: List<Note>,
  cuts: List<Cut>,
  pub readonly citable: Statements,
}
  claim detaches_rightly(@lines) and every line in @lines { is_rightly_named(line, @citable) }
  claim every cut in @cuts { is_cut_of(cut, @lines) }

pub spec fn Stages.headings(self) -> [Heading] { @cuts.map(cut => cut.heading) }

// There's a stage for each used step that ends an assumption, in order, and then the theorem's.
pub spec fn Stages.are_of(self, argument: Argument) -> Bool {
  @are_from(argument.statement, without_unused(argument.steps, 0))
}

spec fn Stages.are_from(self, statement: Formula, steps: [Step]) -> Bool {
  ends = endings(steps, steps.size)
  @cuts.size == ends.size + 1
    and (every number, at in ends { is_heading_before(@cuts[number].heading, steps, at) })
    and @cuts[ends.size].heading == Heading { before: none, assumptions: [], formula: statement }
}

// The positions of those of the first `count` steps that end an assumption.
spec fn endings(steps: [Step], count: Int) -> [Int] {
  step = steps.get(count - 1) else return []
  endings(steps, count - 1) + if ends_assumption(step.rule) { [count - 1] } else { [] }
}

spec fn ends_assumption(rule: Rule) -> Bool { rule is :discharge(_, _) | :contradiction(_, _, _) }

spec fn is_heading_before(heading: Heading, steps: [Step], at: Int) -> Bool {
  steps.get(at) is some(step)
    and heading.before == step.label
    and are_formulas_at(heading.assumptions, steps, open_positions(steps, at))
    and is_put_under(heading.formula, step)
}

spec fn are_formulas_at(formulas: [Formula], steps: [Step], positions: [Int]) -> Bool {
  formulas.size == positions.size
    and every number, at in positions { steps.get(at)?.formula == formulas[number] }
}

// A discharge that gives A -> B puts B under the assumption, and a contradiction its own formula.
spec fn is_put_under(formula: Formula, step: Step) -> Bool {
  match step.rule {
    :discharge(_, _) => step.formula is :implication(_, consequent) and consequent.value == formula
    :contradiction(_, _, _) => step.formula == formula
    else => false
  }
}

// The stage's formula is derived by the line at `last`.
data Cut { heading: Heading, last: Size }

// Translates the argument, with one row for each instance of a thesis that's in `citable`.
pub fn Stock.stages(self, checked: CheckedArgument, take citable: Statements) -> Stages {
  proved require every inference in checked.inferences {
    if inference is :lemma(name, statement, _) {
      (citable.get(:lemma(name)) else @by_name.get(name)?.conclusion) == statement
    }
  }

  claim result.are_from(checked.argument.statement, checked.argument.steps)
  claim identical(result.citable, old citable)

  steps = checked.argument.steps
  var translator = Translator { work: Derivation.new(citable) }
  var cuts = List<Cut>(), assumptions = List<Formula>()
  for at, step in steps {
    invariant translator.has_taken(steps, at) and translator.keeps_scopes(steps)
    invariant are_formulas_at(assumptions, steps, open_positions(steps, at))
    invariant cuts.size == endings(steps, at).size and every number, end in endings(steps, at) {
      is_heading_before(cuts[number].heading, steps, end)
    }

    invariant every cut in cuts { is_cut_in(cut, translator.work.entries) }

    put_under = translator.take_step(steps, at, checked.inferences[at], self)
    if step.rule is :assumption { assumptions.push(step.formula) }
    if put_under is some(last) {
      heading = Heading { before: step.label, assumptions, formula: translator.formula_at(last) }
      cuts.push(Cut { heading, last })
      _ = assumptions.pop()
    }
  }

  last = translator.position_of(steps.size - 1)
  heading = Heading { before: none, assumptions: [], formula: checked.argument.statement }
  cuts.push(Cut { heading, last })
  lines =
    translator.work.entries.map(entry => Line { formula: entry.formula, reason: entry.reason })
  prove every cut in cuts { is_cut_of(cut, lines) } by { cut_holds(translator.work, lines, cut) }
  notes = translator.notes(steps, List.filled(lines.size, true))
  Stages { lines, notes, cuts, citable: translator.work.citable }
}

pub fn Stages.count(self) -> Size {
  claim result == @headings().size

  @cuts.size
}

pub fn Stages.stage(self, at: Size) -> Stage {
  require at < @count()
  claim result.heading == @headings()[at] and result.is_right(@citable)

  cut = @cuts[at]
  lines = excerpt(@lines, cut.last)
  Stage { heading: cut.heading, lines, notes: @notes_for(lines, cut.last) }
}

// A line stands for every derivation of its formula that `last` rests on.
fn Stages.notes_for(self, lines: [Line], last: Size) -> List<Note> {
  proved require last < @lines.size

  var sources = Map<Formula, Size>()
  for at in support(@lines, last) { offer_note(edit sources, @lines[at].formula, @notes, at) }
  lines.map(line => @notes[sources[line.formula]])
}
