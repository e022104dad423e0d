import ./fixtures { Course }
import ./samples { Move, Sample }

fn first_mistake(text: Str) -> Text {
  _ = Course.of(text) catch e { return "{e.line_number}: {e.message}" }
  "none"
}

// The mistake in a proof of p -> p, whose steps are separated by semicolons and start on line 2.
fn mistake_in(steps: Str) -> Text { first_mistake("lemma t: p -> p\n{steps.replace(";", "\n")}") }

test "a step has to follow from what it cites" {
  expect mistake_in("1. assume p; 2. q by repeat 1") == "3: step 2: this gives `p`, not `q`"
  expect mistake_in("1. assume Cpq; 2. assume q; 3. p by mp 1, 2")
    == "4: step 3: mp needs A -> B and A, but has `p -> q` and `q`"
  expect mistake_in("1. assume Cpq; 2. assume p; 3. r by mp 1, 2")
    == "4: step 3: this gives `q`, not `r`"
  expect mistake_in("1. assume q; 2. Cpp by discharge 1, 1")
    == "3: step 2: this gives `q -> q`, not `p -> p`"
  expect mistake_in("1. assume p; 2. Cqq by A1 1")
    == "3: step 2: `p -> q -> q` isn't an instance of A1, `p -> q -> p`"
}

test "a contradiction has to be one, and only gives its assumption's opposite" {
  expect mistake_in("1. assume p; 2. assume ~q; 3. q by contradiction 2, 1, 2")
    == "4: step 3: contradiction needs A and ~A, but has `p` and `~q`"
  expect mistake_in("1. assume p; 2. assume ~p; 3. q by contradiction 2, 1, 2")
    == "4: step 3: `q` isn't the opposite of `~p`"
  expect mistake_in("1. assume p; 2. assume ~p; 3. ~p by contradiction 1, 1, 2")
    == "4: step 3: assumption 2 has to be discharged before 1"
}

test "any step that's turned into its negation is refused" (moves: List<Move>, choice: u8) {
  set_time_limit(120s)
  var sample = Sample.of(moves)
  label = choice % sample.steps.size
  if sample.steps[label].reason is none { return }  // Anything may be assumed.
  sample.steps[label].formula = negate(sample.steps[label].formula)
  expect first_mistake(sample.text("sample")).starts_with("{label + 2}: step {label}: ")
}

test "nothing can cite itself, or what comes later" {
  expect mistake_in("1. Cpp by repeat 1") == "2: step 1: there's no step 1 above this one"
  expect mistake_in("1. Cpp by t") == "2: step 1: t isn't a rule, an axiom or an earlier lemma"
}

test "a step can't be used outside its assumption" {
  expect mistake_in("1. assume p; 2. Cpp by discharge 1, 1; 3. p by repeat 1")
    == "4: step 3: step 1 can't be used once assumption 1 is discharged"
  expect mistake_in("1. assume p; 2. CpCpp by A1; 3. Cpp by discharge 1, 1; 4. CpCpp by repeat 2")
    == "5: step 4: step 2 can't be used once assumption 1 is discharged"
}

test "each assumption is discharged once, from the innermost out" {
  expect mistake_in("1. assume p; 2. assume q; 3. Cpq by discharge 1, 2")
    == "4: step 3: assumption 2 has to be discharged before 1"
  expect mistake_in("1. assume p; 2. p by repeat 1; 3. Cpp by discharge 2, 1")
    == "4: step 3: step 2 isn't an assumption"
  expect mistake_in("1. assume p; 2. Cpp by discharge 1, 1; 3. CpCpp by discharge 1, 2")
    == "4: step 3: step 1 can't be used once assumption 1 is discharged"
  expect mistake_in("1. assume q; 2. assume p; 3. Cpp by discharge 2, 2")
    == "2: step 1: the assumption is never discharged"
}

test "an argument has to end with its statement" {
  expect mistake_in("") == "1: t has no steps"
  expect mistake_in("1. assume q; 2. Cqq by discharge 1, 1")
    == "3: t states `p -> p`, but ends with `q -> q`"
}

test "names and labels can't be used twice" {
  expect mistake_in("1. assume p; 1. assume p") == "3: step 1: an earlier step has the same label"
  expect mistake_in("1. assume p; 2. Cpp by discharge 1, 1; lemma t: p") == "4: the name t is taken"
  expect first_mistake("lemma A2: p") == "1: the name A2 is taken"
}

test "capitals matter in names and labels" {
  expect mistake_in("1. CpCqp by a1") == "2: step 1: a1 isn't a rule, an axiom or an earlier lemma"
  expect mistake_in("h. assume p; H. assume q; 1. Cqp by discharge H, h; 2. q by repeat H")
    == "5: step 2: step H can't be used once assumption H is discharged"
}

test "a step that's never needed is still checked" {
  expect first_mistake("lemma t: CpCqp\n1. p by A1\n2. CpCqp by A1")
    == "2: step 1: `p` isn't an instance of A1, `p -> q -> p`"
}

test "an unused step's label is still taken, and its assumption has to be discharged" {
  expect first_mistake("lemma t: CpCqp\n1. CqCqq by A1\n1. CpCqp by A1")
    == "3: step 1: an earlier step has the same label"
  expect first_mistake("lemma t: CpCqp\n1. assume r\n2. CpCqp by A1")
    == "2: step 1: the assumption is never discharged"
}
