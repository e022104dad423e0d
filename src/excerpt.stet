// Takes the derivation of one line out of a longer list, as a stage shows it.
//
// `support` and `first_derivations` pick out and renumber lines, as Derivation's `needed_for` and
// `lines_for` do for a whole proof. Speed needs both pairs. Those sweep every earlier entry, which
// made 20,000 short stages take ten times as long. These hash each formula to find repeats, of
// which a whole proof has none, and that made a long proof take 1.45 times as long.
import ./derivation { cites, has_no_repeats, has_no_spare_lines }
import ./formula { Formula }
import ./hilbert { Line, Reason, is_justified }

part proofs/excerpt

// The lines that the one at `last` rests on, numbered afresh. Where they derive a formula twice,
// the first derivation is kept.
pub fn excerpt(lines: [Line], last: Size) -> List<Line> {
  proved require last < lines.size and detaches_rightly(lines)
  claim result.size > 0 and result[result.size - 1].formula == lines[last].formula
  claim has_no_repeats(result) and has_no_spare_lines(result) and detaches_rightly(result)

  // Any other line is one that `last` rests on, with its own reason.
  claim every line in result {
    line.reason is :modus_ponens(_, _)
      or any at in 0..=last { lines[at] == line and rests_on(lines, last, at) }
  }

  firsts = first_derivations(lines, support(lines, last))
  end = firsts.find_where(line => line.formula == lines[last].formula) else never

  // Some of these were needed only by a second derivation.
  first_derivations(firsts, support(firsts, end))
}

// Each line that's marked MP follows from two earlier lines.
pub spec fn detaches_rightly(lines: [Line]) -> Bool {
  every at, line in lines {
    if line.reason is :modus_ponens(_, _) { is_justified(lines, at) }
  }
}

// A line rests on itself, and on the premises of each line that it rests on.
pub spec fn rests_on(lines: [Line], last: Int, at: Int) -> Bool {
  decreases last - at

  at == last
    or 0 <= at < last < lines.size and any user in at + 1..=last {
      cites(lines[user].reason, at) and rests_on(lines, last, user)
    }
}

// The positions of the line at `last` and of those that it rests on, in order. It visits no others,
// since a long argument may have thousands of short stages.
pub fn support(lines: [Line], last: Size) -> List<Size> {
  proved require last < lines.size and detaches_rightly(lines)
  claim has_premises_in_order(lines, result)
  claim result.size > 0 and result[result.size - 1] == last
  claim every at in result { at <= last and rests_on(lines, last, at) }
  claim every at in result {
    at == last or any user in result { cites(lines[user].reason, at) }
  }

  var found = Set.of([last]), to_visit: List<Size> = [last]
  while to_visit.pop() is some(at) {
    invariant found.has(last) and every waiting in to_visit { found.has(waiting) }
    invariant every one in found { one <= last and rests_on(lines, last, one) }
    invariant every one in found {
      one == last or any user in found { cites(lines[user].reason, one) }
    }

    invariant every one in found {
      to_visit.has(one)
        or if lines[one].reason is :modus_ponens(major, minor) {
          found.has(major) and found.has(minor)
        } else {
          true
        }
    }

    if lines[at].reason is :modus_ponens(major, minor) {
      if found.add(major) { to_visit.push(major) }
      if found.add(minor) { to_visit.push(minor) }
    }
  }

  found.keys().sorted()
}

// The lines at these positions, numbered afresh, but for those that repeat a formula.
fn first_derivations(lines: [Line], positions: [Size]) -> List<Line> {
  proved require detaches_rightly(lines) and has_premises_in_order(lines, positions)
  claim has_no_repeats(result) and detaches_rightly(result)
  claim every at in positions {
    any line in result { line.formula == lines[at].formula }
  }

  claim every line in result {
    line.reason is :modus_ponens(_, _) or any at in positions { lines[at] == line }
  }

  claim if has_no_repeats(lines) { is_renumbering(result, lines, positions) }

  var kept = List<Line>(), numbers = Map<Formula, Size>(), moved_to = Map<Size, Size>()
  for done, at in positions {
    invariant every formula, number in numbers {
      number < kept.size and kept[number].formula == formula
    }

    invariant every number, line in kept { numbers.get(line.formula) == number }
    invariant every from in positions[..done] {
      moved_to.get(from) is some(to) and to < kept.size and kept[to].formula == lines[from].formula
    }

    invariant detaches_rightly(kept)
    invariant every line in kept {
      line.reason is :modus_ponens(_, _) or any from in positions { lines[from] == line }
    }

    invariant if has_no_repeats(lines) { is_renumbering(kept, lines, positions[..done]) }

    number = copy numbers.get_or_insert(lines[at].formula, kept.size)
    if number == kept.size {
      reason: Reason = match lines[at].reason {
        :modus_ponens(major, minor) => :modus_ponens(moved_to[major], moved_to[minor])
        other => other
      }

      kept.push(Line { formula: lines[at].formula, reason })
    }

    moved_to[at] = number
  }

  kept
}
