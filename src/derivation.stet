// A proof in the making: a growing list of formulas, of which some depend on assumptions.
import ./formula { Formula, is_instance }
import ./hilbert { Axiom, Line, Proof, Reason, Thesis, follows, proves }

pub data Entry {
  formula: Formula,
  reason: Reason,
  // The position of the latest assumption that it depends on. Assumptions are discharged from the
  // innermost out, so the others don't matter yet.
  depends_on: Size?,
  // The positions of all the assumptions that it depends on.
  rests_on: ProofOnly<List<Size>>,
}

pub type Statements = Map<Thesis, Formula>

pub type Derivation {
  pub readonly entries: List<Entry> = [],  // These are only ever added.
  pub readonly citable: Statements,        // What an entry may be an instance of, besides an axiom.
  proved: Map<Formula, Size> = Map(),      // The entries that depend on no assumption are shared.
}
  claim every entry in @entries { is_rightly_cited(entry.formula, entry.reason, @citable) }
  claim every at in 0..@entries.size { is_sound(@entries, at) }
  claim every at, entry in @entries {
    if entry.depends_on is some(latest) { latest <= at }
  }
  claim every entry in @entries { names_the_latest(entry) }
  claim every at, entry in @entries {
    if entry.depends_on is none { @proved.get(entry.formula) == at }
  }
  claim every formula, at in @proved {
    at < @entries.size and @entries[at].formula == formula and @entries[at].depends_on is none
  }

pub fn Derivation.new(take citable: Statements = Map()) -> Derivation { Derivation { citable } }

fn later(a: Size?, b: Size?) -> Size? {
  first = a else return b
  second = b else return a
  max(first, second)
}

// The entry's reason is right, and it depends on just what its premises do.
spec fn is_sound(entries: [Entry], at: Int) -> Bool {
  if not 0 <= at < entries.size { return false }
  entry = entries[at]
  match entry.reason {
    :assumption => entry.depends_on is some(own) and own == at and entry.rests_on == [own]
    :axiom(axiom) => axiom.has_instance(entry.formula) and entry.depends_on is none
    :thesis(_) => entry.depends_on is none
    :modus_ponens(major, minor) => major < at
      and minor < at
      and follows(entry.formula, entries[major].formula, entries[minor].formula)
      and entry.depends_on == later(entries[major].depends_on, entries[minor].depends_on)
      and entry.rests_on == entries[major].rests_on + entries[minor].rests_on
  }
}

pub spec fn is_rightly_cited(formula: Formula, reason: Reason, citable: Statements) -> Bool {
  :thesis(thesis) = reason else return true
  citable.get(thesis.value) is some(statement) and is_instance(formula, statement)
}

spec fn names_the_latest(entry: Entry) -> Bool {
  latest = entry.depends_on else return entry.rests_on.size == 0
  entry.rests_on.has(latest) and every assumption in entry.rests_on { assumption <= latest }
}

// The entry at `at` depends on no assumption but these.
pub spec fn Derivation.is_within(self, at: Int, assumptions: [Size]) -> Bool {
  0 <= at < @entries.size and every used in @entries[at].rests_on { assumptions.has(used) }
}

// The entry at `at` depends on no assumption but those that the premises depend on.
pub spec fn Derivation.is_within_those_of(self, at: Int, premises: [Size]) -> Bool {
  0 <= at < @entries.size and every used in @entries[at].rests_on {
    any premise in premises { @assumptions(premise).has(used) }
  }
}

pub spec fn Derivation.is_assumption(self, at: Int) -> Bool {
  0 <= at < @entries.size and @entries[at].reason is :assumption
}

pub spec fn Derivation.assumptions(self, at: Int) -> [Size] {
  if 0 <= at < @entries.size { @entries[at].rests_on } else { [] }
}

pub spec fn Derivation.has(self, at: Int, formula: Formula) -> Bool {
  0 <= at < @entries.size and @entries[at].formula == formula
}

// No entry is changed, and none is added but the one at `at`.
pub spec fn adds_at_most(before: [Entry], after: [Entry], at: Int) -> Bool {
  before.is_prefix_of(after) and every added in before.size..after.size { added == at }
}

pub fn Derivation.assume(edit self, formula: Formula) -> Size {
  claim result == old @entries.size and @entries.size == result + 1
  claim (old @entries).is_prefix_of(@entries)
  claim @has(result, formula) and @entries[result].reason is :assumption

  at = @entries.size
  @entries.push(Entry { formula, reason: :assumption, depends_on: at, rests_on: proof_only([at]) })
  at
}

pub fn Derivation.add_axiom(edit self, axiom: Axiom, formula: Formula) -> Size {
  require axiom.has_instance(formula)
  claim adds_at_most(old @entries, @entries, result)
  claim @has(result, formula) and @entries[result].depends_on is none

  @add(Entry { formula, reason: :axiom(axiom), depends_on: none, rests_on: proof_only([]) })
}

pub fn Derivation.add_thesis(edit self, thesis: Thesis, formula: Formula) -> Size {
  proved require @citable.get(thesis) is some(statement) and is_instance(formula, statement)
  claim adds_at_most(old @entries, @entries, result)
  claim @has(result, formula) and @entries[result].depends_on is none

  reason = Reason.thesis(Frozen.of(thesis))
  @add(Entry { formula, reason, depends_on: none, rests_on: proof_only([]) })
}

// Derives B, from A -> B at `major` and A at `minor`.
pub fn Derivation.detach(edit self, major: Size, minor: Size) -> Size {
  require major < @entries.size and minor < @entries.size
  require @entries[major].formula is :implication(left, _) and left.value == @entries[minor].formula
  claim adds_at_most(old @entries, @entries, result) and result < @entries.size
  claim follows(@entries[result].formula, @entries[major].formula, @entries[minor].formula)
  claim @entries[result].depends_on is none
    or @entries[result].depends_on == later(@entries[major].depends_on, @entries[minor].depends_on)
  claim @is_within(result, @assumptions(major) + @assumptions(minor))

  :implication(_, consequent) = @entries[major].formula else never
  depends_on = later(@entries[major].depends_on, @entries[minor].depends_on)
  spec both = @entries[major].rests_on + @entries[minor].rests_on
  @add(Entry {
    formula: consequent.value,
    reason: :modus_ponens(major, minor),
    depends_on,
    rests_on: proof_only(both),
  })
}

// An entry that depends on an assumption is never shared. Another derivation of its formula may
// need fewer assumptions, and would lose its independence of the others.
fn Derivation.add(edit self, take entry: Entry) -> Size {
  proved require is_sound(@entries + [entry], @entries.size)
  proved require if entry.depends_on is some(latest) { latest <= @entries.size }
  proved require names_the_latest(entry)
  proved require is_rightly_cited(entry.formula, entry.reason, @citable)
  claim @entries == old @entries or @entries == old @entries + [old entry]
  claim adds_at_most(old @entries, @entries, result)
  claim @has(result, old entry.formula)
  claim @entries[result].depends_on is none or @entries[result] == old entry

  if @proved.get(entry.formula) is some(earlier) { return earlier }
  at = @entries.size
  if entry.depends_on is none { @proved[entry.formula] = at }
  @entries.push(entry)
  at
}

// Says, of each entry up to `last`, whether that one is derived from it. The top of excerpt.stet
// says why this and `lines_for` aren't shared with the stages.
pub fn Derivation.needed_for(self, last: Size) -> List<Bool> {
  require last < @entries.size and @entries[last].depends_on is none
  claim result.size == last + 1 and result[last]
  claim every at in 0..=last {
    if result[at] { @entries[at].depends_on is none }
  }

  claim every at in 0..=last {
    if result[at] { has_premises(@entries[at], result) }
  }

  // Nothing else is kept.
  claim every at in 0..last {
    if result[at] { is_kept_premise(@entries, result, at) }
  }

  var needed = List.filled(last + 1, false)
  needed[last] = true
  for at in reverse 0..last + 1 {
    if needed[at] and @entries[at].reason is :modus_ponens(major, minor) {
      needed[major] = true
      needed[minor] = true
    }
  }

  needed
}

spec fn has_premises(entry: Entry, kept: [Bool]) -> Bool {
  if entry.reason is :modus_ponens(major, minor) {
    major < kept.size and minor < kept.size and kept[major] and kept[minor]
  } else {
    true
  }
}

pub spec fn cites(reason: Reason, premise: Int) -> Bool {
  reason is :modus_ponens(major, minor) and (major == premise or minor == premise)
}

spec fn is_kept_premise(entries: [Entry], kept: [Bool], at: Int) -> Bool {
  any user in 0..min(kept.size, entries.size) { kept[user] and cites(entries[user].reason, at) }
}

// The entries that `last` is derived from, numbered afresh.
fn Derivation.lines_for(self, last: Size) -> List<Line> {
  require last < @entries.size and @entries[last].depends_on is none
  proved require @citable.is_empty()
  claim proves(result, @entries[last].formula)
  claim has_no_repeats(result) and has_no_spare_lines(result)
  claim @are_lines_of(result, marked(@needed_for(last), last + 1))

  needed = @needed_for(last)
  var lines = List<Line>(), moved_to = List<Size>.filled(last + 1, 0)
  for at in 0..last + 1 {
    invariant every done in 0..at {
      if needed[done] {
        moved_to[done] < lines.size and lines[moved_to[done]].formula == @entries[done].formula
      }
    }

    invariant @are_lines_of(lines, marked(needed, at))
    invariant every line in lines { @proved.get(line.formula) is some(from) and from < at }

    // Each line so far is cited already, or will be by an entry that's still to come.
    invariant every number in 0..lines.size {
      (at == last + 1 and number == lines.size - 1)
        or is_cited(lines, number)
        or any user in at..=last {
          needed[user]
            and @entries[user].reason is :modus_ponens(major, minor)
            and ((major < at and moved_to[major] == number)
              or (minor < at and moved_to[minor] == number))
        }
    }

    if not needed[at] { continue }
    reason: Reason = match @entries[at].reason {
      :modus_ponens(major, minor) => :modus_ponens(moved_to[major], moved_to[minor])
      other => other
    }

    moved_to[at] = lines.size
    lines.push(Line { formula: @entries[at].formula, reason })
  }

  lines
}

// The positions before `end` that are marked, in order.
pub spec fn marked(marks: [Bool], end: Int) -> [Int] {
  if not 0 < end <= marks.size { return [] }
  marked(marks, end - 1) + if marks[end - 1] { [end - 1] } else { [] }
}

pub spec fn Derivation.are_lines_of(self, lines: [Line], positions: [Int]) -> Bool {
  lines.size == positions.size and every at, line in lines { @has(positions[at], line.formula) }
}

pub spec fn has_no_repeats(lines: [Line]) -> Bool {
  every second in 0..lines.size {
    every first in 0..second { lines[first].formula != lines[second].formula }
  }
}

spec fn is_cited(lines: [Line], at: Int) -> Bool {
  any line in lines { cites(line.reason, at) }
}

// A line is only cited by later ones, so this means that they all lead to the last.
pub spec fn has_no_spare_lines(lines: [Line]) -> Bool {
  every at in 0..lines.size - 1 { is_cited(lines, at) }
}

pub fn Derivation.proof_of(self, last: Size) -> Proof {
  require last < @entries.size and @entries[last].depends_on is none
  proved require @citable.is_empty()
  claim result.conclusion == @entries[last].formula

  // No formula is in the proof twice, and every line but the last is used.
  claim has_no_repeats(result.lines) and has_no_spare_lines(result.lines)
  claim @are_lines_of(result.lines, marked(@needed_for(last), last + 1))

  proof = Proof.check(@lines_for(last), @entries[last].formula)
  prove proof is not none  // The checker never refuses it.
  proof else never
}
