// Terms that only the proof of `discharge` uses.
part of deduction

spec fn adds_only(before: [Entry], after: [Entry], formulas: [Formula]) -> Bool {
  before.is_prefix_of(after)
    and every at in before.size..after.size { formulas.has(after[at].formula) }
}

spec fn are_premises_in(entry: Entry, assumption: Int, needed: Set<Size>) -> Bool {
  if entry.depends_on == assumption and entry.reason is :modus_ponens(major, minor) {
    needed.has(major) and needed.has(minor)
  } else {
    true
  }
}

// A -> X is at `to`, where X is at `from`, and it depends only on X's other assumptions.
spec fn is_lift(entries: [Entry], assumption: Int, from: Int, to: Int) -> Bool {
  0 <= assumption < entries.size
    and 0 <= from < entries.size
    and is_free(entries, to, assumption)
    and entries[to].formula == implies(entries[assumption].formula, entries[from].formula)
    and every used in entries[to].rests_on { entries[from].rests_on.has(used) }
}

spec fn are_lifted(entries: [Entry], assumption: Int, lifted: Map<Size, Size>) -> Bool {
  every from, to in lifted { is_lift(entries, assumption, from, to) }
}

// If the entry is derived from the assumption, it has been lifted already.
spec fn is_ready(entries: [Entry], assumption: Int, lifted: Map<Size, Size>, at: Size) -> Bool {
  at < entries.size and (at == assumption or entries[at].depends_on != assumption or lifted.has(at))
}
