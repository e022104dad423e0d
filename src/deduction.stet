// The deduction theorem: a derivation of B that assumes A becomes one of A -> B that doesn't.
import ./derivation { Derivation, Entry, cites }
import ./formula { Formula, implies }

part proofs/deduction

// Returns the position of A -> B, where A is assumed at `assumption` and B is at `last`.
pub fn discharge(edit work: Derivation, assumption: Size, last: Size) -> Size {
  require assumption < work.entries.size and work.entries[assumption].reason is :assumption
  require last < work.entries.size
  require if work.entries[last].depends_on is some(latest) { latest <= assumption }

  // The result is A -> B, and depends neither on this assumption nor on a later one.
  claim is_free(work.entries, result, assumption)
  claim work.has(result, implies(work.entries[assumption].formula, work.entries[last].formula))

  // It depends on no assumption that B doesn't.
  claim work.is_within(result, work.assumptions(last))

  // No entry is changed.
  claim (old work.entries).is_prefix_of(work.entries)

  // An entry is put under A only if it's needed there.
  claim every added in old work.entries.size..work.entries.size {
    is_called_for(old work.entries, assumption, last, work.entries[added].formula)
  }

  // If B doesn't depend on A, its derivation is left as it is, and at most two entries are added.
  claim if (old work.entries)[last].depends_on != assumption {
    work.entries.size <= old work.entries.size + 2
  }

  supposed = copy work.entries[assumption].formula
  if work.entries[last].depends_on != assumption { return weaken(edit work, supposed, last) }

  // For each needed entry X that's derived from the assumption, the position of A -> X.
  var lifted = Map<Size, Size>()
  needed = needed_under(work, assumption, last)
  for at in assumption + 1..last + 1 {
    invariant (old work.entries).is_prefix_of(work.entries)
    invariant are_lifted(work.entries, assumption, lifted)
    invariant every added in old work.entries.size..work.entries.size {
      is_called_for(old work.entries, assumption, last, work.entries[added].formula)
    }

    invariant every done in assumption + 1..at {
      if needed.has(done) { is_ready(work.entries, assumption, lifted, done) }
    }

    if needed.has(at) and work.entries[at].depends_on == assumption {
      prove every from in needed {
        every formula in lifting(old work.entries, assumption, from) {
          is_called_for(old work.entries, assumption, last, formula)
        }
      }

      prove every from in needed {
        lifting(work.entries, assumption, from) == lifting(old work.entries, assumption, from)
      }

      prove work.entries[at].reason is :modus_ponens(major, minor)
        and needed.has(major)
        and needed.has(minor)
      lifted[at] = lift(edit work, assumption, lifted, at)
    }
  }

  under(edit work, assumption, lifted, last)
}

// What's needed under an assumption is `last`, and the premises of each needed entry that depends
// on the assumption.
spec fn is_needed_under(entries: [Entry], assumption: Int, last: Int, at: Int) -> Bool {
  decreases last - at

  at == last
    or 0 <= at < last < entries.size and any user in at + 1..=last {
      entries[user].depends_on == assumption
        and cites(entries[user].reason, at)
        and is_needed_under(entries, assumption, last, user)
    }
}

spec fn is_called_for(entries: [Entry], assumption: Int, last: Int, formula: Formula) -> Bool {
  any at in 0..=last {
    is_needed_under(entries, assumption, last, at) and lifting(entries, assumption, at).has(formula)
  }
}

// The formulas by which the deduction theorem gets from the entry X to A -> X.
spec fn lifting(entries: [Entry], assumption: Int, at: Int) -> [Formula] {
  if not (0 <= assumption < entries.size and 0 <= at < entries.size) { return [] }
  a = entries[assumption].formula
  x = entries[at].formula
  if at == assumption { return identity_lines(a) }
  if entries[at].depends_on != assumption { return weakening_lines(a, x) }
  :modus_ponens(_, minor) = entries[at].reason else return []
  if minor < at { distribution_lines(a, entries[minor].formula, x) } else { [] }
}

spec fn weakening_lines(a: Formula, x: Formula) -> [Formula] {
  [implies(x, implies(a, x)), implies(a, x)]
}

spec fn distribution_lines(a: Formula, x: Formula, y: Formula) -> [Formula] {
  halfway = implies(implies(a, x), implies(a, y))
  [implies(implies(a, implies(x, y)), halfway), halfway, implies(a, y)]
}

spec fn identity_lines(a: Formula) -> [Formula] {
  same = implies(a, a)
  [implies(a, implies(same, a)), implies(a, same)] + distribution_lines(a, same, a)
}

fn needed_under(work: Derivation, assumption: Size, last: Size) -> Set<Size> {
  proved require last < work.entries.size
  claim result.has(last)
  claim every at in result {
    at <= last and is_needed_under(work.entries, assumption, last, at)
  }

  claim every at in assumption + 1..=last {
    if result.has(at) { are_premises_in(work.entries[at], assumption, result) }
  }

  var needed = Set.of([last])
  for at in reverse assumption + 1..last + 1 {
    invariant every done in at..=last {
      if needed.has(done) { are_premises_in(work.entries[done], assumption, needed) }
    }

    if not needed.has(at) or work.entries[at].depends_on != assumption { continue }
    if work.entries[at].reason is :modus_ponens(major, minor) {
      needed.add(major)
      needed.add(minor)
    }
  }

  needed
}

// The entry depends only on assumptions that come before this one.
spec fn is_free(entries: [Entry], at: Int, assumption: Int) -> Bool {
  0 <= at < entries.size and if entries[at].depends_on is some(latest) { latest < assumption }
}

// Derives A -> Y, where the entry at `at` derives Y from X -> Y and X.
fn lift(edit work: Derivation, assumption: Size, lifted: Map<Size, Size>, at: Size) -> Size {
  proved require assumption < at < work.entries.size and work.entries[at].depends_on == assumption
  proved require are_lifted(work.entries, assumption, lifted)
  proved require if work.entries[at].reason is :modus_ponens(major, minor) {
    is_ready(work.entries, assumption, lifted, major)
      and is_ready(work.entries, assumption, lifted, minor)
  }

  claim work.entries[at].reason is :modus_ponens(major, minor)
    and adds_only(
      old work.entries,
      work.entries,
      lifting(old work.entries, assumption, major)
        + lifting(old work.entries, assumption, minor)
        + lifting(old work.entries, assumption, at),
    )
  claim is_lift(work.entries, assumption, at, result)

  :modus_ponens(major, minor) = copy work.entries[at].reason else never

  // When X is A itself, X -> Y is already the formula that's wanted.
  if minor == assumption and work.entries[major].depends_on != assumption { return major }

  lifted_major = under(edit work, assumption, lifted, major)
  lifted_minor = under(edit work, assumption, lifted, minor)
  distribute(edit work, lifted_major, lifted_minor)
}

// Returns the position of A -> X, for an entry X that's needed under the assumption A.
fn under(edit work: Derivation, assumption: Size, lifted: Map<Size, Size>, at: Size) -> Size {
  proved require assumption < work.entries.size and is_free(work.entries, at, assumption + 1)
  proved require are_lifted(work.entries, assumption, lifted)
  proved require is_ready(work.entries, assumption, lifted, at)
  claim adds_only(old work.entries, work.entries, lifting(old work.entries, assumption, at))
  claim is_lift(work.entries, assumption, at, result)

  supposed = copy work.entries[assumption].formula
  if at == assumption { return identity(edit work, supposed) }
  if work.entries[at].depends_on != assumption { return weaken(edit work, supposed, at) }
  lifted.get(at) else never
}

// Derives A -> X from X, by A1.
fn weaken(edit work: Derivation, supposed: Formula, at: Size) -> Size {
  proved require at < work.entries.size
  claim adds_only(
    old work.entries,
    work.entries,
    weakening_lines(supposed, work.entries[at].formula),
  )
  claim work.entries.size <= old work.entries.size + 2
  claim work.has(result, implies(supposed, work.entries[at].formula))
  claim work.entries[result].depends_on is none
    or work.entries[result].depends_on == work.entries[at].depends_on
  claim work.is_within(result, work.assumptions(at))

  axiom = add_simplification(edit work, work.entries[at].formula, supposed)
  work.detach(axiom, at)
}

// Derives A -> Y from A -> X -> Y and A -> X, by A2.
fn distribute(edit work: Derivation, major: Size, minor: Size) -> Size {
  proved require major < work.entries.size and minor < work.entries.size
  proved require work.entries[major].formula is :implication(a, :implication(x, _))
    and work.entries[minor].formula == Formula.implication(a, x)
  claim (old work.entries).is_prefix_of(work.entries)
  claim work.entries[major].formula is :implication(a, :implication(x, y))
    and adds_only(old work.entries, work.entries, distribution_lines(a, x, y))
  claim work.entries[major].formula is :implication(a, :implication(_, y))
    and work.has(result, Formula.implication(a, y))
  claim work.entries[result].depends_on is none
    or work.entries[result].depends_on == work.entries[major].depends_on
    or work.entries[result].depends_on == work.entries[minor].depends_on
  claim work.is_within(result, work.assumptions(major) + work.assumptions(minor))

  premise = copy work.entries[major].formula
  :implication(a, :implication(x, y)) = premise else never
  axiom = work.add_axiom(:distribution, implies(premise, implies(implies(a, x), implies(a, y))))
  work.detach(work.detach(axiom, major), minor)
}

// Derives A -> A, from A -> (A -> A) -> A and A -> A -> A.
fn identity(edit work: Derivation, supposed: Formula) -> Size {
  claim adds_only(old work.entries, work.entries, identity_lines(supposed))
  claim work.has(result, implies(supposed, supposed)) and work.entries[result].depends_on is none

  major = add_simplification(edit work, supposed, implies(supposed, supposed))
  minor = add_simplification(edit work, supposed, supposed)
  distribute(edit work, major, minor)
}

fn add_simplification(edit work: Derivation, p: Formula, q: Formula) -> Size {
  work.add_axiom(:simplification, implies(p, implies(q, p)))
}
