// Reuses a finished proof, with formulas in place of its variables.
import ./derivation { Derivation }
import ./formula {
  Bindings, Formula, Values, Variable, implies, is_instance, mentions, negate, substituted,
  with_values,
}
import ./hilbert { Proof, Thesis, is_justified }

// Adds a proof of `wanted`, if that's an instance of the lemma, and returns its position.
pub fn add_instance(edit work: Derivation, lemma: Proof, wanted: Formula) -> Size? {
  claim (old work.entries).is_prefix_of(work.entries)
  claim if result is some(at) { work.has(at, wanted) and work.entries[at].depends_on is none }
  claim if is_instance(wanted, lemma.conclusion) { result is not none }

  var substitution = try Substitution.between(lemma.conclusion, wanted)
  replay(edit work, lemma, edit substitution)
}

// The same, but `wanted` is added by itself, as an axiom's instance is.
pub fn cite_instance(edit work: Derivation, thesis: Thesis, wanted: Formula) -> Size? {
  proved require work.citable.has(thesis)
  claim (old work.entries).is_prefix_of(work.entries)
  claim if result is some(at) { work.has(at, wanted) and work.entries[at].depends_on is none }
  claim if is_instance(wanted, work.citable[thesis]) { result is not none }

  _ = try Substitution.between(work.citable[thesis], wanted)
  work.add_thesis(thesis, wanted)
}

pub fn matches(pattern: Formula, wanted: Formula) -> Bool {
  claim result == is_instance(wanted, pattern)

  Substitution.between(pattern, wanted) is not none
}

fn Substitution.between(pattern: Formula, wanted: Formula) -> Substitution? {
  claim if result is some(found) { wanted == substituted(pattern, found.bindings) }
  claim if is_instance(wanted, pattern) { result is not none }

  var bindings = Bindings()
  bind(edit bindings, pattern, wanted)
  prove every values: Values {
    if wanted == with_values(pattern, values) { wanted == substituted(pattern, bindings) }
  } by {
    same_values(pattern, values, SpecMap.of(bindings))
  }

  if not agrees(bindings, pattern, wanted) { return none }
  Substitution { bindings }
}

// It builds no formula, since every step that cites a lemma is matched when it's checked, and again
// if it's translated.
fn agrees(bindings: Bindings, pattern: Formula, formula: Formula) -> Bool {
  claim result == (formula == substituted(pattern, bindings))

  match pattern {
    :variable(name) => if bindings.get(name) is some(value) {
      formula == value
    } else {
      formula == pattern
    }
    :negation(inner) => formula is :negation(part) and agrees(bindings, inner, part)
    :implication(left, right) => formula is :implication(left_part, right_part)
      and agrees(bindings, left, left_part)
      and agrees(bindings, right, right_part)
  }
}

// Binds each variable to a part of `formula` that's in its place. The caller tests that all agree.
fn bind(edit bindings: Bindings, pattern: Formula, formula: Formula) {
  claim every values: Values {
    if formula == with_values(pattern, values) {
      every name: Variable {
        bindings.get(name)
          == if mentions(pattern, name) {
            with_values(:variable(name), values)
          } else {
            (old bindings).get(name)
          }
      }
    }
  }

  match pattern {
    :variable(name) => bindings[name] = formula
    :negation(inner) => if formula is :negation(part) { bind(edit bindings, inner, part) }
    :implication(left, right) => if formula is :implication(left_part, right_part) {
      bind(edit bindings, left, left_part)
      bind(edit bindings, right, right_part)
    }
  }
}

// An instance depends only on what becomes of the pattern's own variables.
proof fn same_values(pattern: Formula, first: Values, second: Values) {
  require every name: Variable {
    if mentions(pattern, name) { second.get(name) == with_values(:variable(name), first) }
  }

  claim with_values(pattern, first) == with_values(pattern, second)
}

// A proof's lines have the same parts many times over, so each part's instance is built once and
// shared. A long line then takes little more memory than a short one.
pub type Substitution { pub readonly bindings: Bindings, built: Map<Formula, Formula> = Map() }
  claim every pattern, formula in @built { formula == substituted(pattern, @bindings) }

pub fn Substitution.new(take bindings: Bindings) -> Substitution { Substitution { bindings } }

pub fn Substitution.apply(edit self, pattern: Formula) -> Formula {
  claim result == substituted(pattern, @bindings) and identical(@bindings, old @bindings)

  if @built.get(pattern) is some(earlier) { return earlier }
  formula = match pattern {
    :variable(name) => @bindings.get(name) else pattern
    :negation(inner) => negate(@apply(inner))
    :implication(left, right) => implies(@apply(left), @apply(right))
  }

  @built[pattern] = formula
  formula
}

fn replay(edit work: Derivation, lemma: Proof, edit substitution: Substitution) -> Size {
  claim (old work.entries).is_prefix_of(work.entries)
  claim work.has(result, substituted(lemma.conclusion, old substitution.bindings))
  claim work.entries[result].depends_on is none

  var positions = List<Size>()
  for number, line in lemma.lines {
    invariant (old work.entries).is_prefix_of(work.entries) and positions.size == number
    invariant every done, at in positions {
      work.has(at, substituted(lemma.lines[done].formula, old substitution.bindings))
        and work.entries[at].depends_on is none
    }

    prove is_justified(lemma.lines, number)
    position = match line.reason {
      :axiom(axiom) => work.add_axiom(axiom, substitution.apply(line.formula))
      :modus_ponens(major, minor) => work.detach(positions[major], positions[minor])
      :assumption | :thesis(_) => never
    }

    positions.push(position)
  }

  positions[positions.size - 1]
}
