// Terms and lemmas that only the proofs about stages use.
part of translate

spec fn is_rightly_named(line: Line, citable: Statements) -> Bool {
  is_rightly_cited(line.formula, line.reason, citable)
    and if line.reason is :axiom(axiom) { axiom.has_instance(line.formula) }
}

// The cut's formula is where it says, and rests on no assumption but its heading's.
spec fn is_cut_of(cut: Cut, lines: [Line]) -> Bool {
  cut.last < lines.size
    and lines[cut.last].formula == cut.heading.formula
    and every at in 0..=cut.last {
      if lines[at].reason is :assumption and rests_on(lines, cut.last, at) {
        cut.heading.assumptions.has(lines[at].formula)
      }
    }
}

// The same, in the derivation's terms.
spec fn is_cut_in(cut: Cut, entries: [Entry]) -> Bool {
  cut.last < entries.size
    and entries[cut.last].formula == cut.heading.formula
    and every used in entries[cut.last].rests_on {
      used < entries.size and cut.heading.assumptions.has(entries[used].formula)
    }
}

spec fn are_lines_for(lines: [Line], entries: [Entry]) -> Bool {
  lines.size == entries.size and every at, line in lines {
    line.formula == entries[at].formula and line.reason == entries[at].reason
  }
}

proof fn cut_holds(work: Derivation, lines: [Line], cut: Cut) {
  require are_lines_for(lines, work.entries) and is_cut_in(cut, work.entries)
  claim is_cut_of(cut, lines)

  prove every at in 0..=cut.last {
    if rests_on(lines, cut.last, at) { work.is_within(at, work.assumptions(cut.last)) }
  } by {
    assumptions_carry_down(work, lines, cut.last, at)
  }
}

// A line depends on every assumption that's needed by a line that it rests on.
proof fn assumptions_carry_down(work: Derivation, lines: [Line], last: Int, at: Int) {
  require are_lines_for(lines, work.entries) and 0 <= at <= last < lines.size
  decreases last - at
  claim if rests_on(lines, last, at) { work.is_within(at, work.assumptions(last)) }

  prove every user in at + 1..=last {
    if rests_on(lines, last, user) { work.is_within(user, work.assumptions(last)) }
  } by {
    assumptions_carry_down(work, lines, last, user)
  }
}
