import ./hilbert { Thesis }
import ./reader { read_formula }

// Unrelated instances of A1, one for each variable.
fn axioms(variables: [Text]) -> List<Line> {
  variables.map(q => Line { formula: read_formula("CpC{q}p"), reason: :axiom(:simplification) })
}

fn own_note(label: Int) -> Note { Note { text: "step {label}", is_own: true } }

test "the columns make room for the largest number" {
  lines = axioms(List.filled_by(10, at => "q{at + 1}"))
  expect rows(lines, none)[8..] == [" 9. CpCq9p   A1", "10. CpCq10p  A1"]
  notes = List.filled_by(10, at => own_note(at))
  expect rows(lines, notes)[8..]
    == [" 9. CpCq9p   A1         # step 8", "10. CpCq10p  A1         # step 9"]
}

test "a formula that's too long for its column moves only its own reason" {
  fits = "q" + "1".repeat(55)
  expect rows(axioms(["q", fits]), none) == ["1. {"CpCqp".pad_end(60)}  A1", "2. CpC{fits}p  A1"]
  expect rows(axioms(["q", fits + "1"]), none) == ["1. CpCqp  A1", "2. CpC{fits}1p  A1"]
}

test "a long reason widens its column by the room that it takes on a screen" {
  (name, width): (Text, Int) = each(("tożsamość", 9), ("toz\u{307}", 3), ("名前", 4))
  var lines = axioms(["q", "r"])
  lines[1].reason = :thesis(Frozen.of(Thesis.lemma(name)))
  notes: List<Note> = [own_note(1), own_note(2)]
  expect rows(lines, notes)
    == ["1. CpCqp  A1    {" ".repeat(width)}  # step 1", "2. CpCrp  Lemma {name}  # step 2"]
}
