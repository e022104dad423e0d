// Terms that only the translator's own proofs use.
part of translate

// The size of the derivation after the first `count` steps.
spec fn Translator.size_after(self, count: Int) -> Int {
  taken = @taken.get(count - 1) else return 0
  taken.end
}

// Just the first `count` steps have been taken.
spec fn Translator.has_taken(self, steps: [Step], count: Int) -> Bool {
  @taken.size == count <= steps.size
    and @size_after(count) == @work.entries.size
    and every at, taken in @taken {
      @work.has(taken.position, steps[at].formula)
        and (has_purpose(steps[at].rule)
          or every added in @size_after(at)..taken.end { added == taken.position })
    }
}

spec fn Translator.are_notes_for(self, notes: [Text], positions: [Int], steps: [Step]) -> Bool {
  notes.size == positions.size and every at, note in notes {
    @work.entries.get(positions[at]) is some(entry) and is_note_for(note, entry.formula, steps)
  }
}
