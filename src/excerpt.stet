// Takes the derivation of one line out of a longer list, as a stage shows it.
import ./formula { Formula }
import ./hilbert { Line, Reason }

// The lines that the one at `last` rests on, numbered afresh. Where they derive a formula twice,
// the first derivation is kept.
pub fn excerpt(lines: [Line], last: Size) -> List<Line> {
  firsts = first_derivations(lines, support(lines, last))
  end = firsts.find_where(line => line.formula == lines[last].formula) else never

  // Some of these were needed only by a second derivation.
  first_derivations(firsts, support(firsts, end))
}

// The positions of the line at `last` and of those that it rests on, in order. It visits no others,
// since a long argument may have thousands of short stages.
pub fn support(lines: [Line], last: Size) -> List<Size> {
  var found = Set.of([last]), to_visit: List<Size> = [last]
  while to_visit.pop() is some(at) {
    if lines[at].reason is :modus_ponens(major, minor) {
      if found.add(major) { to_visit.push(major) }
      if found.add(minor) { to_visit.push(minor) }
    }
  }

  found.keys().sorted()
}

// The lines at these positions, numbered afresh, but for those that repeat a formula.
fn first_derivations(lines: [Line], positions: [Size]) -> List<Line> {
  var kept = List<Line>(), numbers = Map<Formula, Size>(), moved_to = Map<Size, Size>()
  for at in positions {
    number = copy numbers.get_or_insert(lines[at].formula, kept.size)
    if number == kept.size {
      reason: Reason = match lines[at].reason {
        :modus_ponens(major, minor) => :modus_ponens(moved_to[major], moved_to[minor])
        other => other
      }

      kept.push(Line { formula: lines[at].formula, reason })
    }

    moved_to[at] = number
  }

  kept
}
