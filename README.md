# unassume

unassume is for lecturers who want students to see how a natural argument becomes an axiomatic proof.
You write a proof about implication and negation, with temporary assumptions and lemmas. The command
checks it, removes each assumption by the deduction theorem, and prints a proof that uses only axioms
and modus ponens.

It prints in Polish notation, where `Cpq` is "p implies q" and `Np` is "not p". The axioms are
Łukasiewicz's:

    A1  CpCqp
    A2  CCpCqrCCpqCpr
    A3  CCNpNqCqp

## Running it

Build it with `stet release -o out/unassume`. Here is examples/carried.proof, and its translation:

    theorem carried: r -> q -> p -> p
      1. assume r
      2.   assume p
      3.   p -> p           by discharge 2, 2
      4.   q -> p -> p      by A1 3
      5. r -> q -> p -> p   by discharge 1, 4

    $ out/unassume --explain examples/carried.proof
    1. CpCCppp            A1       # for step 3, to remove assumption 2
    2. CpCpp              A1       # for step 3, to remove assumption 2
    3. CCpCCpppCCpCppCpp  A2       # for step 3, to remove assumption 2
    4. CCpCppCpp          MP 3, 1  # for step 3, to remove assumption 2
    5. Cpp                MP 4, 2  # step 3
    6. CCppCqCpp          A1       # for step 4, from A1
    7. CqCpp              MP 6, 5  # step 4
    8. CCqCppCrCqCpp      A1       # for step 5, to remove assumption 1
    9. CrCqCpp            MP 8, 7  # step 5

`MP 3, 1` says that line 3 is A -> B, line 1 is A, and this line is B. `--explain` adds the notes on
the right. Steps 3 and 4 don't depend on `r`, so they're carried over as they are, and step 4 is put
under `r` only at the end.

You can keep lemmas in a file of their own. The files are read in order, or standard input if there
are none. Every proof in them is checked, and the last one in the last file is printed, or the one
that `--show` names.

    out/unassume examples/lemmas.proof examples/peirce.proof
    out/unassume --show syllogism examples/lemmas.proof

The exit code is 1 for a mistake in a proof or, without `--show`, a last file with no proof in it. It's
2 for a wrong option or a file that can't be read, and 3 if the output couldn't be written.

## Writing a proof

A proof starts with `lemma NAME: FORMULA` or `theorem NAME: FORMULA`, which mean the same. Each step
has a line of its own, and a label, which is a number or a word. The last step is the stated formula,
with no assumption left open. Indent as you like. `#` starts a comment. A no-break space counts as a
space, and any line may start with byte-order marks, so you can paste text and join files.

A formula has variables (`p`, `q1`), `~` or `¬`, `->` or `→`, and brackets. `p -> q -> r` means
`p -> (q -> r)`. You can write Polish notation too.

| Step | When it's right |
|-|-|
| `assume A` | Always. |
| `B by mp 1, 2` | The two steps are `A -> B` and `A`, in either order. |
| `A by repeat 1` | Step 1 is `A`. |
| `A -> B by discharge 1, 2` | Step 1 assumes `A`, and step 2 is `B`. |
| `~A by contradiction 1, 2, 3` | Step 1 assumes `A`, and the others are `B` and `~B`, in either order. If step 1 assumes `~A`, you may conclude `A`. |
| `A by NAME` | `A` is an instance of `A1`, `A2`, `A3`, or an earlier lemma or theorem. |
| `D by NAME 1, 2` | The steps, of which there can be any number, are `A` and `B`, and `A -> B -> D` is such an instance. |

`discharge` and `contradiction` end the innermost open assumption, and after that the steps inside it
can't be cited.

A step is used if it's the last, or if a used step cites it. The others are checked, but have no effect
on what's printed, so you can leave a first try above a better one.

## Showing it in stages

`--stages` prints, in place of the proof, the derivation as it stands before each used `discharge` or
`contradiction`, and then the theorem's. Here is the first of the syllogism's four:

    $ out/unassume --stages --show syllogism examples/lemmas.proof
    Stage 1, before step 6: Cpq, Cqr, p |- r
    1. Cpq  Hyp
    2. Cqr  Hyp
    3. p    Hyp
    4. q    MP 1, 3
    5. r    MP 2, 4

The heading has the used assumptions that are open, outermost first, and then the formula that the step
puts under the innermost. A stage has only the rows that its last one rests on.

A lemma or a theorem isn't written out. The instance that a step needs is one row, marked `Lemma NAME`,
and the premises are detached from it. A contradiction uses three laws in the same way:

    Law explosion        CNpCpq
    Law clavius          CCNppp
    Law self_refutation  CCpNpNp

Its stage derives the step's own formula from explosion. After the removal, self_refutation gives the
step if it negates the assumption, and otherwise clavius does.

## Putting other formulas in it

`--subst` prints the same proof, or the same stages, with formulas in place of the theorem's variables:

    $ out/unassume --subst 'p/Na, r/b -> c' --stages --show syllogism examples/lemmas.proof
    Stage 1, before step 6: CNaq, CqCbc, Na |- Cbc
    1. CNaq   Hyp
    2. CqCbc  Hyp
    3. Na     Hyp
    4. q      MP 1, 3
    5. Cbc    MP 2, 4

The list has one or more `VARIABLE/FORMULA`, with commas between. They're all made at once, so
`p/q, q/p` swaps the two. If you give `--subst` more than once, the lists count as one. Your files are
checked as you wrote them. The exit code is 2 if a list can't be read, or if a variable is named twice
or isn't in the stated formula.

Reasons and notes carry over. But no formula is printed twice, so if a list makes rows the same, only
the first is kept, and rows that are no longer needed are left out. Every row stays if each formula in
the list has a new variable of its own. If any is lost, the exit code is still 0, but standard error has
one line with the counts. With `--stages`, they're totals without the headings.

    $ out/unassume --subst r/q --show syllogism examples/lemmas.proof
    unassume: --subst makes some rows the same, which leaves 1 of 15 rows
    1. CCpqCCqqCpq  A1

## Limits

- A formula that you type may be nested at most 1,000 deep.
- A lemma is written out in full for each different instance, so lemmas that build on each other can
  make a proof grow exponentially. Only those that the printed proof's used steps lead to are written
  out, and with `--stages` none is. Checking a library of 250 others adds a few milliseconds.
- Nesting costs much less than lemmas do: 100 nested assumptions gave 41,000 lines in under a second.
- Each stage repeats what it needs of the earlier ones, so those 100 assumptions gave 1.4 million rows
  with `--stages`, in 17 seconds and 115 MB. If `--subst` loses a row, counting the stages' rows takes
  about as long again.

## What's proved, and what's only tested

Stet's prover has shown that the following hold for every input. Its proofs start from your steps and
lists as they were read, and end at the bytes that are printed.

- An argument is accepted only if every step, used or not, is right by the table above, and it ends with
  its statement and no open assumption. That statement is a tautology. After a mistake, nothing is printed.
- The output is the chosen argument's proof, or its stages in order and under the right headings, and
  nothing else. It's made from the used steps alone.
- Every line of a proof is an instance of the axiom that it names, or follows from the two earlier lines
  that it cites, so it's a tautology. The last line is exactly the stated formula.
- A stage's row may also be one of its heading's assumptions, or an instance of a tautology that it cites
  as a lemma or a law. So it's true wherever those assumptions are. The last is the formula after `|-`.
- No formula is in a proof or a stage's rows twice, and every row but the last is cited by a later one.
  Different formulas are never spelled the same.
- In a proof without `--subst`, each note names a used step, and a line marked `step 3` has that step's
  formula.
- With `--subst`, the last line and the headings have the replacements of all the lists made, and every
  reason is still right. A proof keeps its rows, reasons and notes unless two rows become the same. A
  warning comes before any proof or stage that has lost a row.
- No argument can crash the checks or the translation into a proof, short of running out of memory or
  stack. This takes for granted that src/laws.proof proves the three laws, which is tested.

A second checker also goes over every finished proof on each run. It's proved to accept just the right
proofs, and never to refuse one of the translator's. It isn't run on the stages.

The rest is only tested:

- The printed proof follows your steps, and puts a step under an assumption only where it's needed. That's
  proved of one step or one discharge at a time, but not of the whole.
- Options, files and lists are read rightly, every argument in them is checked, and every correct one is
  accepted. The messages and exit codes are right, and so are the warning's counts. The warning comes
  once, and only if a row is lost.
- Deleting the unused steps from a file changes nothing that's printed.
- A stage's lemma or law is the one that's stated under that name. A stage shows the right derivations in
  the right order, and keeps its rows under `--subst`. With no lemma and no contradiction, the last stage
  is the proof.
- The notes are right in all other ways, the columns line up, and the right row and note are kept when
  rows become the same.
- Reading, printing, `--stages` and `--subst` don't crash. Only the lemmas that are needed are written
  out, and they take little memory.

To check all this yourself, run `stet prove --thorough` and `stet test --thorough --scripts`. The scripts
need python3, and read the printed text with a checker of their own, test/printed.py.
