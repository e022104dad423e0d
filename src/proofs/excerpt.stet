// Terms that only the proof of `excerpt` uses.
part of excerpt

spec fn has_premises_in_order(lines: [Line], positions: [Size]) -> Bool {
  (every second in 0..positions.size {
    every first in 0..second { positions[first] < positions[second] }
  })
    and every at in positions {
      at < lines.size
        and if lines[at].reason is :modus_ponens(major, minor) {
          positions.has(major) and positions.has(minor)
        }
    }
}

// `kept` has just the lines at these positions, and each cites the same lines as it did.
spec fn is_renumbering(kept: [Line], lines: [Line], positions: [Size]) -> Bool {
  kept.size == positions.size and every number, at in positions {
    at < lines.size
      and kept[number].formula == lines[at].formula
      and if lines[at].reason is :modus_ponens(major, minor) {
        kept[number].reason is :modus_ponens(new_major, new_minor)
          and positions.get(new_major) == major
          and positions.get(new_minor) == minor
      }
  }
}
