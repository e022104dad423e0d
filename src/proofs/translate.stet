// Terms that only the translator's own proofs use.
part of translate

spec fn Translator.can_cite(
  self,
  thesis: Thesis,
  proofs: Map<Text, Proof>,
  statement: Formula,
) -> Bool {
  if @work.citable.get(thesis) is some(own) {
    own == statement
  } else {
    proofs.get(thesis.name())?.conclusion == statement
  }
}

// The same steps have been taken, and no entry has changed.
spec fn Translator.extends(self, before: Translator) -> Bool {
  @taken == before.taken and before.work.entries.is_prefix_of(@work.entries)
}

spec fn Translator.formulas(self, positions: [Size]) -> [Formula] {
  positions.map(at => @work.entries.get(at)?.formula else :variable("p"))
}

spec fn Translator.needs_none_after(self, position: Int, assumption: Int) -> Bool {
  0 <= position < @work.entries.size
    and every used in @work.assumptions(position) { used <= assumption }
}

// The entry depends on no assumption but those that these steps make.
spec fn Translator.is_inside(self, position: Int, open: [Int]) -> Bool {
  0 <= position < @work.entries.size and every used in @work.assumptions(position) {
    any at in open { @taken.get(at)?.position == used }
  }
}

proof fn stays_inside(before: Translator, after: Translator, position: Int, open: [Int]) {
  require before.taken.is_prefix_of(after.taken)
  require before.work.entries.is_prefix_of(after.work.entries)
  claim if before.is_inside(position, open) { after.is_inside(position, open) }
}

// A step depends only on assumptions that it's inside, and those are in the derivation in order.
spec fn Translator.keeps_scopes(self, steps: [Step]) -> Bool {
  @taken.size <= steps.size and every at, taken in @taken {
    @is_inside(taken.position, open_positions(steps, at + 1))
      and if steps[at].rule is :assumption {
        @work.is_assumption(taken.position)
          and every earlier in 0..at { @taken[earlier].position < taken.position }
      }
  }
}

// The size of the derivation after the first `count` steps.
spec fn Translator.size_after(self, count: Int) -> Int {
  taken = @taken.get(count - 1) else return 0
  taken.end
}

// Just the first `count` steps have been taken.
spec fn Translator.has_taken(self, steps: [Step], count: Int) -> Bool {
  @taken.size == count <= steps.size
    and @size_after(count) == @work.entries.size
    and every at, taken in @taken {
      @work.has(taken.position, steps[at].formula)
        and (has_purpose(steps[at].rule)
          or every added in @size_after(at)..taken.end { added == taken.position })
    }
}

spec fn Translator.are_notes_for(self, notes: [Note], positions: [Int], steps: [Step]) -> Bool {
  notes.size == positions.size and every at, note in notes {
    @work.entries.get(positions[at]) is some(entry) and note.is_for(entry.formula, steps)
  }
}
