test "a row has the first note that's a step's own, or else the first, whatever their words" (
  notes: List<Note>,
  formula: Formula,
) {
  var sources = Map<Formula, Size>()
  for at in 0..notes.size { offer_note(edit sources, formula, notes, at) }
  expect sources.get(formula).map(at => notes[at])
    == (notes.first_where(note => note.is_own) else notes.first())
}
