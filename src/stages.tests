import ./fixtures { Course }
import ./samples { Move, Sample }

// The proof of the last argument, and its stages.
fn staged(text: Str) -> (Translation, List<Stage>) {
  course = Course.of(text)
  (course.translate_last(), course.stages_of_last())
}

// Each stage's assumptions and formula, and then the formulas of its lines.
fn outline(text: Str) -> List<Text> {
  staged(text).1.map(stage => {
    assumptions = stage.heading.assumptions.map(formula => formula.polish()).join(" ")
    lines = stage.lines.map(line => line.formula.polish()).join(" ")
    "{assumptions} |- {stage.heading.formula.polish()}: {lines}"
  })
}

test "a heading has every open assumption, even one that's repeated or not needed" {
  text = """
    theorem t: p -> q -> p -> p
    1. assume p
    2.   assume q
    3.     assume p
    4.     p -> p by discharge 3, 1
    5.   q -> p -> p by discharge 2, 4
    6. p -> q -> p -> p by discharge 1, 5
    """
  expect outline(text)[..2] == ["p q p |- p: p", "p q |- Cpp: p CpCpp Cpp"]
}

test "a contradiction's stage ends early if its formula has been derived already" {
  text = """
    theorem t: p -> p
    1. assume p
    2.   assume ~p
    3.   p by contradiction 2, 1, 2
    4. p -> p by discharge 1, 3
    """
  expect outline(text)[..2] == ["p Np |- p: p", "p |- p: p"]
}

test "a lemma and a law of the same name are told apart" {
  text = """
    lemma explosion: p -> q -> p
    1. p -> q -> p by A1
    theorem t: ~~(p -> q -> p)
    1. p -> q -> p by explosion
    2. assume ~(p -> q -> p)
    3. ~~(p -> q -> p) by contradiction 2, 1, 2
    """
  lines = staged(text).1[0].lines
  expect lines[0].reason is :thesis(:lemma("explosion"))
  expect lines[2].reason is :thesis(:law("explosion"))
}

test "a line that was added for one step is named for a later one that derives it again" {
  text = """
    theorem t: p -> q -> q -> p
    1. assume p
    2.   assume q
    3.     p by A1 1, 2
    4.     q -> p by A1 1
    5.     p -> p by A1 3
    6.     (p -> p) -> q -> p by A1 4
    7.     q -> p by mp 5, 6
    8.   q -> q -> p by discharge 2, 7
    9. p -> q -> q -> p by discharge 1, 8
    """
  expect staged(text).1[0].notes.map(note => note.text)
    == ["step 1", "for step 3, from A1", "step 4"]
}

test "a line is named for its step even in a stage that comes before that step" {
  text = """
    lemma weak: p -> q -> r -> p
    1. assume p
    2.   r -> p by A1 1
    3.   q -> r -> p by A1 2
    4. p -> q -> r -> p by discharge 1, 3
    theorem t: p -> q -> r -> p
    1. assume p
    2.   assume q
    3.     r -> p by weak 1, 2
    4.   q -> r -> p by discharge 2, 3
    5. p -> q -> r -> p by discharge 1, 4
    """
  expect staged(text).1[0].notes.map(note => note.text)
    == ["step 1", "step 2", "step 5", "step 4", "step 3"]
}

test "a row that rests on an assumption isn't named for a later stage's step that derives it again" {
  text = """
    lemma l: CpCpCqp
    1. CpCqp by A1
    2. CpCpCqp by A1 1
    theorem t: CpCqp
    1. assume p
    2. Cqp by l 1, 1
    3. CpCqp by discharge 1, 2
    """
  stage = staged(text).1[0]
  expect stage.lines[2].formula.polish() == "CpCqp" and stage.notes[2].text == "for step 2, from l"
}

test "with no lemma and no contradiction, the last stage is the proof" (moves: List<Move>) {
  set_time_limit(120s)
  (translation, stages) = staged(Sample.of(moves.filter(move => move is not :refute)).text("t"))
  expect stages.last()?.lines == translation.proof.lines
  expect stages.last()?.notes == translation.notes
}

test "deleting unused steps changes no stage" (first: List<Move>, second: List<Move>) {
  set_time_limit(120s)
  previous = Sample.of(first)
  sample = Sample.of(second, previous.statement())
  expect staged(previous.text("previous") + sample.text("sample")).1
    == staged(previous.used_text("previous") + sample.used_text("sample")).1
}
