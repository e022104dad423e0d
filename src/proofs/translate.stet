// Terms that only the translator's own proofs use.
part of translate

spec fn Translator.is_in_scope(self, step: Taken) -> Bool {
  not (step.inside is some(label) and @discharged.has(label))
}

// The same steps have been taken, and no entry has changed.
spec fn Translator.extends(self, before: Translator) -> Bool {
  identical(@taken, before.taken) and before.work.entries.is_prefix_of(@work.entries)
}

// The size of the derivation after the first `count` steps.
spec fn Translator.size_after(self, steps: [Step], count: Int) -> Int {
  step = steps.get(count - 1) else return 0
  taken = @taken.get(step.label) else return 0
  taken.end
}

// Just the first `count` steps have been taken.
spec fn Translator.has_taken(self, steps: [Step], count: Int) -> Bool {
  0 <= count <= steps.size
    and @size_after(steps, count) == @work.entries.size
    and (every label, _ in @taken {
      any at in 0..count { steps[at].label == label }
    })
    and every at in 0..count {
      @taken.get(steps[at].label) is some(taken)
        and @work.has(taken.position, steps[at].formula)
        and (has_purpose(steps[at].rule)
          or every added in @size_after(steps, at)..taken.end { added == taken.position })
    }
}

// A -> B -> goal, where A and B are the premises from the one at `from` on.
spec fn chained(entries: [Entry], premises: [Size], from: Int, goal: Formula) -> Formula {
  decreases premises.size - from

  premise = premises.get(from) else return goal
  entry = entries.get(premise) else return goal
  implies(entry.formula, chained(entries, premises, from + 1, goal))
}

spec fn Translator.are_notes_for(self, notes: [Text], positions: [Int], steps: [Step]) -> Bool {
  notes.size == positions.size and every at, note in notes {
    @work.entries.get(positions[at]) is some(entry) and is_note_for(note, entry.formula, steps)
  }
}
