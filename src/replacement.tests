import ./fixtures { Course, syllogism, weakened }
import ./formula { Variable }
import ./listing
import ./reader { read_replacements }
import ./samples { Move, Sample, Small }

fn explained(text: Str, list: Str) -> List<Text> {
  replaced = in_proof(Course.of(text).translate_last(), read_replacements(list))
  listing.rows(replaced.proof.lines, replaced.notes)
}

// The rows of the last argument's first stage.
fn first_stage(text: Str, list: Str) -> List<Text> {
  stage = Course.of(text).stages_of_last()[0]
  listing.stage_rows(0, in_stage(stage, read_replacements(list)), true)
}

fn respelled(formula: Formula, p: Formula, q: Formula) -> Text {
  formula.polish()
    .char_list()
    .map(c => match c {
      'p' => p.polish()
      'q' => q.polish()
      else => "{c}"
    })
    .join("")
}

test "the replacements are made at once, and other variables stay" {
  (list, formula): (Text, Text) =
    each(("p/q, q/p", "CqCCpp1q"), ("p/Np", "CNpCCqp1Np"), ("p/q, q/p1, p1/a", "CqCCp1aq"))
  expect explained("lemma t: CpCCqp1p\n1. CpCCqp1p by A1", list)
    == ["1. {formula}  A1       # step 1"]
}

test "a variable that only a lemma's steps mention is replaced too" {
  text = """
    lemma identity: p -> p
    1. p -> (q -> p) -> p by A1
    2. p -> q -> p by A1
    3. p -> p by A2 1, 2
    theorem t: q -> r -> r
    1. r -> r by identity
    2. q -> r -> r by A1 1
    """
  expect explained(text, "q/a").all(row => not row.contains("q"))
}

test "of two lines that become the same, the first is kept and is named for the step" {
  expect explained(weakened, "q/p") == [
    "1. CpCCppp                A1       # for step 2, to remove assumption 1",
    "2. CCpCCpppCCpCppCpp      A2       # for step 2, to remove assumption 1",
    "3. CCpCppCpp              MP 2, 1  # step 3",
    "4. CCCpCppCppCrCCpCppCpp  A1       # for step 4, from A1",
    "5. CrCCpCppCpp            MP 4, 3  # step 4",
  ]
}

test "the proof ends at an earlier line that becomes the conclusion" {
  text = """
    theorem t: (p -> q -> p) -> p -> p
    1. assume p
    2. p -> p by discharge 1, 1
    3. (p -> q -> p) -> p -> p by A1 2
    """
  expect explained(text, "q/p") == [
    "1. CpCCppp            A1       # for step 2, to remove assumption 1",
    "2. CCpCCpppCCpCppCpp  A2       # for step 2, to remove assumption 1",
    "3. CCpCppCpp          MP 2, 1  # step 3",
  ]
}

test "any proof keeps its lines, but for repeats and what only they need" (
  moves: List<Move>,
  p: Small,
  q: Small,
) {
  set_time_limit(120s)
  before = Course.of(Sample.of(moves).text("t")).translate_last()
  after =
    in_proof(before, Map.of_pairs([(Variable("p"), p.formula()), (Variable("q"), q.formula())]))
  wanted = before.proof.lines.map(line => respelled(line.formula, p.formula(), q.formula()))
  found = after.proof.lines.map(line => line.formula.polish())
  kept = Set.of(found)
  expect found == Set.of(wanted).keys().filter(formula => kept.has(formula))
  expect found.last() == wanted.last()
  if Set.of(wanted).size == wanted.size {
    expect after.proof.lines.map(line => line.reason) == before.proof.lines.map(line => line.reason)
    expect after.notes == before.notes
  }
}

test "a stage's heading gets the replacements too" {
  expect first_stage(syllogism, "p/Na, r/b -> c") == [
    "Stage 1, before step 6: CNaq, CqCbc, Na |- Cbc",
    "1. CNaq   Hyp      # step 1",
    "2. CqCbc  Hyp      # step 2",
    "3. Na     Hyp      # step 3",
    "4. q      MP 1, 3  # step 4",
    "5. Cbc    MP 2, 4  # step 5",
  ]
}

test "a heading keeps every assumption, though the rows that become the same are one" {
  expect first_stage(syllogism, "q/p") == [
    "Stage 1, before step 6: Cpp, Cpr, p |- r",
    "1. Cpr  Hyp      # step 2",
    "2. p    Hyp      # step 3",
    "3. r    MP 1, 2  # step 5",
  ]
  expect first_stage(syllogism, "q/p, r/p")
    == ["Stage 1, before step 6: Cpp, Cpp, p |- p", "1. p  Hyp      # step 3"]
}

test "an instance of a law is one row after the replacements too" {
  text = """
    theorem twice: p -> ~~p
    h. assume p
    n.   assume ~p
    c.   ~~p by contradiction n, h, n
    d. p -> ~~p by discharge h, c
    """
  expect first_stage(text, "p/Cab")[3]
    == "3. CNCabCCabNNCab  Law explosion  # for step c, to refute assumption n"
}
