// Writes correct arguments from generated moves. It shares nothing with the translator but Formula.
import ./formula { Formula, implies, negate }

// With so few formulas, the same ones often turn up again.
pub type Small = p | q | not_p | p_to_q

pub fn Small.formula(self) -> Formula {
  match self {
    :p => :variable("p")
    :q => :variable("q")
    :not_p => negate(:variable("p"))
    :p_to_q => implies(:variable("p"), :variable("q"))
  }
}

// A `u8` picks one of the steps in scope, counting back from the latest.
pub type Move =
  | assume(Small)
  | deny(u8)          // Assumes the step's negation.
  | infer(u8, Small)  // Assumes that the step implies the formula, and concludes that.
  | modus_ponens(u8)  // Uses the step as an antecedent, if it's one.
  | axiom(Small, Small)
  | weaken(u8, Small)
  | repeat(u8)
  | discharge(u8)
  | refute                // Uses a contradiction, if there's one.
  | cite_previous(Small)  // Uses the previous argument, with this formula in place of p.

// A step's label is its position. `needs` has the assumptions that it depends on.
pub data Written { formula: Formula, reason: Text?, cited: List<Int>, needs: Set<Int> }

pub type Sample { pub steps: List<Written> = [], in_scope: List<Int> = [], open: List<Int> = [] }

// `previous` is the statement of a lemma with that name, if there's one.
pub fn Sample.of(moves: [Move], previous: Formula? = none) -> Sample {
  var sample = Sample {}
  sample.make(:axiom(:q, :p), previous)
  for move in moves { sample.make(move, previous) }
  while not sample.open.is_empty() { sample.make(:discharge(0), previous) }
  sample
}

pub fn Sample.statement(self) -> Formula { @steps[@steps.size - 1].formula }

pub fn Sample.put_for_p(edit self, value: Formula) {
  for edit step in @steps { step.formula = replace_p(step.formula, value) }
}

// The heading is line 1, so step n is on line n + 2.
pub fn Sample.text(self, name: Str) -> Text {
  var text = "lemma {name}: {@statement().infix()}\n"
  for label, step in @steps {
    spelled = step.formula.infix()
    text.add(
      if step.reason is some(why) {
        "{label}. {spelled} by {why}\n"
      } else {
        "{label}. assume {spelled}\n"
      }
    )
  }

  text
}

// The same text, without the lines of the steps that the last one doesn't lead back to.
pub fn Sample.used_text(self, name: Str) -> Text {
  var used = Set.of([@steps.size - 1]), to_visit: List<Int> = [@steps.size - 1]
  while to_visit.pop() is some(label) {
    to_visit.extend(@steps[label].cited.filter(cited => not used.has(cited)))
    used.extend(@steps[label].cited)
  }

  var kept = ""
  for at, line in @text(name).lines() {
    if at == 0 or used.has(at - 1) { kept.add("{line}\n") }
  }

  kept
}

fn Sample.make(edit self, move: Move, previous: Formula?) {
  match move {
    :assume(small) => @assume(small.formula())
    :deny(back) => @assume(negate(@formula(@pick(back))))
    :infer(back, small) => {
      minor = @pick(back)
      @assume(implies(@formula(minor), small.formula()))
      @derive(small.formula(), "mp", [minor, @pick(0)])
    }
    :modus_ponens(back) => {
      minor = @pick(back)
      for major in copy @in_scope {
        if @formula(major) is :implication(left, right) and left.value == @formula(minor) {
          return @derive(right.value, "mp", [major, minor])
        }
      }
    }
    :axiom(a, b) => @derive(implies(a.formula(), implies(b.formula(), a.formula())), "A1", [])
    :weaken(back, small) =>
      @derive(implies(small.formula(), @formula(@pick(back))), "A1", [@pick(back)])
    :repeat(back) => @derive(@formula(@pick(back)), "repeat", [@pick(back)])
    :discharge(back) => if copy @open.last() is some(assumption) {
      last = @pick(back)
      @close(implies(@formula(assumption), @formula(last)), "discharge", [assumption, last])
    }
    :refute => @refute()
    :cite_previous(small) => if previous is some(statement) {
      @derive(replace_p(statement, small.formula()), "previous", [])
    }
  }
}

fn Sample.refute(edit self) {
  assumption = copy @open.last() else return
  supposed = @formula(assumption)
  opposite = if supposed is :negation(inner) { inner.value } else { negate(supposed) }
  for first in copy @in_scope {
    for second in copy @in_scope {
      if @formula(first) == negate(@formula(second)) {
        return @close(opposite, "contradiction", [assumption, first, second])
      }
    }
  }
}

fn Sample.formula(self, label: Int) -> Formula { @steps[label].formula }

fn Sample.pick(self, back: u8) -> Int { @in_scope[@in_scope.size - 1 - back % @in_scope.size] }

fn Sample.assume(edit self, formula: Formula) {
  label = @steps.size
  @open.push(label)
  @in_scope.push(label)
  @steps.push(Written { formula, reason: none, cited: [], needs: Set.of([label]) })
}

fn Sample.derive(edit self, formula: Formula, rule: Str, cited: [Int]) {
  var needs = Set<Int>()
  for label in cited { needs.add_all(@steps[label].needs) }
  needs.retain(assumption => @open.has(assumption))
  labels = cited.map(label => "{label}").join(", ")
  @in_scope.push(@steps.size)
  @steps.push(Written { formula, reason: "{rule} {labels}", cited, needs })
}

fn Sample.close(edit self, formula: Formula, rule: Str, cited: [Int]) {
  assumption = @open.pop() else panic("an assumption is open")
  @in_scope.retain(label => label < assumption)
  @derive(formula, rule, cited)
}

fn replace_p(formula: Formula, value: Formula) -> Formula {
  match formula {
    :variable(name) => if name == "p" { value } else { formula }
    :negation(inner) => negate(replace_p(inner, value))
    :implication(left, right) => implies(replace_p(left, value), replace_p(right, value))
  }
}
