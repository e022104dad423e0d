import ./reader { read_arguments }
import ./samples { Move, Sample }

// The proof of the last argument, and its stages.
fn staged(text: Str) -> (Translation, List<Stage>) {
  var library = Library.new()
  arguments = read_arguments(text)
  translations = arguments.map(argument => library.add(argument))
  stages = library.stages(arguments[arguments.size - 1])
  (translations[arguments.size - 1], List.filled_by(stages.count(), at => stages.stage(at)))
}

// Each stage's assumptions and formula, and then the formulas of its lines.
fn outline(text: Str) -> List<Text> {
  staged(text).1.map(stage => {
    assumptions = stage.heading.assumptions.map(formula => formula.polish()).join(" ")
    lines = stage.lines.map(line => line.formula.polish()).join(" ")
    "{assumptions} |- {stage.heading.formula.polish()}: {lines}"
  })
}

test "a heading has every open assumption, even one that's repeated or not needed" {
  text = """
    theorem t: p -> q -> p -> p
    1. assume p
    2.   assume q
    3.     assume p
    4.     p -> p by discharge 3, 1
    5.   q -> p -> p by discharge 2, 4
    6. p -> q -> p -> p by discharge 1, 5
    """
  expect outline(text)[..2] == ["p q p |- p: p", "p q |- Cpp: p CpCpp Cpp"]
}

test "a contradiction's stage ends early if its formula has been derived already" {
  text = """
    theorem t: p -> p
    1. assume p
    2.   assume ~p
    3.   p by contradiction 2, 1, 2
    4. p -> p by discharge 1, 3
    """
  expect outline(text)[..2] == ["p Np |- p: p", "p |- p: p"]
}

test "a lemma and a law of the same name are told apart" {
  text = """
    lemma explosion: p -> q -> p
    1. p -> q -> p by A1
    theorem t: ~~(p -> q -> p)
    1. p -> q -> p by explosion
    2. assume ~(p -> q -> p)
    3. ~~(p -> q -> p) by contradiction 2, 1, 2
    """
  lines = staged(text).1[0].lines
  expect lines[0].reason is :thesis(:lemma("explosion"))
  expect lines[2].reason is :thesis(:law("explosion"))
}

test "with no lemma and no contradiction, the last stage is the proof" (moves: List<Move>) {
  set_time_limit(120s)
  (translation, stages) = staged(Sample.of(moves.filter(move => move is not :refute)).text("t"))
  expect stages.last()?.lines == translation.checked.lines
}

test "deleting unused steps changes no stage" (first: List<Move>, second: List<Move>) {
  set_time_limit(120s)
  previous = Sample.of(first)
  sample = Sample.of(second, previous.statement())
  expect staged(previous.text("previous") + sample.text("sample")).1
    == staged(previous.used_text("previous") + sample.used_text("sample")).1
}
