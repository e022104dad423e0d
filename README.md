# unassume

Turns a proof with nested assumptions into one that uses only axioms and modus ponens, and prints it
in Polish notation, where `Cpq` is "p implies q" and `Np` is "not p". The axioms are Łukasiewicz's:

    A1  CpCqp
    A2  CCpCqrCCpqCpr
    A3  CCNpNqCqp

## Running it

Build it with `stet release -o out/unassume`. Here is examples/carried.proof, and its translation:

    theorem carried: r -> q -> p -> p
      1. assume r
      2.   assume p
      3.   p -> p           by discharge 2, 2
      4.   q -> p -> p      by A1 3
      5. r -> q -> p -> p   by discharge 1, 4

    $ out/unassume --explain examples/carried.proof
    1. CpCCppp            A1       # for step 3, to remove assumption 2
    2. CpCpp              A1       # for step 3, to remove assumption 2
    3. CCpCCpppCCpCppCpp  A2       # for step 3, to remove assumption 2
    4. CCpCppCpp          MP 3, 1  # for step 3, to remove assumption 2
    5. Cpp                MP 4, 2  # step 3
    6. CCppCqCpp          A1       # for step 4, from A1
    7. CqCpp              MP 6, 5  # step 4
    8. CCqCppCrCqCpp      A1       # for step 5, to remove assumption 1
    9. CrCqCpp            MP 8, 7  # step 5

`MP 3, 1` says that line 3 is A -> B, line 1 is A, and this line is B. Steps 3 and 4 don't depend on
`r`, so they're carried over as they are, and step 4 is put under `r` only at the end.

    out/unassume examples/lemmas.proof examples/peirce.proof
    out/unassume --show syllogism examples/lemmas.proof

The files are read in order, or standard input if there are none. Every lemma and theorem is checked,
and the last one in the last file is printed, or the one that `--show` names. The exit code is 1 for a
mistake in a proof or, without `--show`, a last file with no proof in it. It's 2 for a wrong option or
a file that can't be read, and 3 if the output couldn't be written.

## Showing it in stages

`--stages` prints, in place of the proof, the derivation as it stands before each used `discharge` or
`contradiction`, and then the theorem's. Here is the first of the syllogism's four:

    $ out/unassume --stages --show syllogism examples/lemmas.proof
    Stage 1, before step 6: Cpq, Cqr, p |- r
    1. Cpq  Hyp
    2. Cqr  Hyp
    3. p    Hyp
    4. q    MP 1, 3
    5. r    MP 2, 4

The heading has the used assumptions that are open, outermost first, and then the formula that the step
puts under the innermost. A stage has only the rows that its last one rests on, and the first derivation
of each formula. With `--explain`, a step that rests on an assumption names its row too, but such a row
isn't named for a step after its stage that derives it afresh.

A lemma or a theorem isn't written out. The instance that a step needs is one row, marked `Lemma NAME`,
and the premises are detached from it. A contradiction uses three laws in the same way:

    Law explosion        CNpCpq
    Law clavius          CCNppp
    Law self_refutation  CCpNpNp

Its stage derives the step's own formula from explosion. After the removal, self_refutation gives the
step if it negates the assumption, and otherwise clavius does.

Each stage repeats what it needs of the earlier ones, so together they can be much longer than the
proof. 100 nested assumptions gave 1.4 million rows in 17 seconds. They're printed one stage at a time,
which took 115 MB.

## Putting other formulas in it

`--subst` prints the same proof, or the same stages, with formulas in place of the theorem's variables:

    $ out/unassume --subst 'p/Na, r/b -> c' --stages --show syllogism examples/lemmas.proof
    Stage 1, before step 6: CNaq, CqCbc, Na |- Cbc
    1. CNaq   Hyp
    2. CqCbc  Hyp
    3. Na     Hyp
    4. q      MP 1, 3
    5. Cbc    MP 2, 4

The list has one or more `VARIABLE/FORMULA`, with commas between. They're all made at once, so
`p/q, q/p` swaps the two. If you give `--subst` more than once, the lists count as one. Your files are
checked as you wrote them. The exit code is 2 if a list can't be read, or if a variable is named twice
or isn't in the stated formula.

Reasons and notes carry over. But no formula is printed twice, so if a list such as `q/p` makes rows the
same, only the first is kept, and rows that are no longer needed are left out. Every row stays if each
formula in the list has a new variable of its own. If any is lost, the exit code is still 0, but standard
error has one line with the counts. With `--stages`, they're totals without the headings, and counting
them takes about as long as printing.

    $ out/unassume --subst r/q --show syllogism examples/lemmas.proof
    unassume: --subst makes some rows the same, which leaves 1 of 15 rows
    1. CCpqCCqqCpq  A1

## Writing a proof

A proof starts with `lemma NAME: FORMULA` or `theorem NAME: FORMULA`, which mean the same. Each step
has a line of its own, and a label, which is a number or a word. The last step is the stated formula,
with no assumption left open. Indent as you like. `#` starts a comment. A no-break space counts as a
space, and any line may start with byte-order marks, so you can paste text and join files.

A formula has variables (`p`, `q1`), `~` or `¬`, `->` or `→`, and brackets. `p -> q -> r` means
`p -> (q -> r)`. You can write Polish notation too.

| Step | When it's right |
|-|-|
| `assume A` | Always. |
| `B by mp 1, 2` | The two steps are `A -> B` and `A`, in either order. |
| `A by repeat 1` | Step 1 is `A`. |
| `A -> B by discharge 1, 2` | Step 1 assumes `A`, and step 2 is `B`. |
| `~A by contradiction 1, 2, 3` | Step 1 assumes `A`, and the others are `B` and `~B`, in either order. If step 1 assumes `~A`, you may conclude `A`. |
| `A by NAME` | `A` is an instance of `A1`, `A2`, `A3`, or an earlier lemma or theorem. |
| `D by NAME 1, 2` | The steps, of which there can be any number, are `A` and `B`, and `A -> B -> D` is such an instance. |

`discharge` and `contradiction` end the innermost open assumption, and after that the steps inside it
can't be cited.

A step is used if it's the last, or if a used step cites it. The others are checked, but have no effect
on what's printed, so you can leave a first try above a better one.

A lemma is written out in full for each different instance, so lemmas that build on each other can
make a proof grow exponentially. But only those that the printed proof's used steps lead to are written
out, and with `--stages` none is. The rest are checked from the statements that they cite, so a library
of 250 theses adds a few milliseconds. Nesting costs much less than lemmas do: 100 nested assumptions
gave 41,000 lines in under a second.

## What's proved, and what's only tested

The proofs start from the headings and steps as they were read, and end at the bytes that are written
to standard output.

Proved of what's printed without `--stages` or `--subst`:
- It's the listing of one proof and nothing else: that of the argument that `--show` names, or else
  of the last in the last file. If a line couldn't be read or a step was refused, nothing is printed.
- The rows are the proof's lines in order, numbered from 1, each with its formula and its reason.
- Every reason is right, letter for letter. A row marked A1, A2 or A3 is that axiom with formulas in
  place of its variables. If a row is marked `MP 3, 1`, rows 3 and 1 come before it, and row 3 is `C`,
  then row 1, then this row.
- The last line is the formula that was read from the heading.
- No formula is there twice, and every line but the last is cited by a later one.
- Every line is a tautology.
- Different formulas are never spelled the same.
- With `--explain`, every line has a note that names a used step of the argument. If the note is
  `step 3`, the line is that step's formula.

Proved of what's printed with `--stages`, and without `--subst`:
- It's the stages of that same argument and nothing else, and after a mistake it's nothing.
- There's a stage for each used `discharge` or `contradiction`, in order, and then one for the stated
  formula. A heading has the step's label, the used assumptions that are open before it, outermost
  first, and the formula that it puts under the innermost.
- Each row is one of its heading's assumptions, is an instance of the axiom, lemma or law that it names,
  or follows from the two earlier rows that it cites. The last is the formula after `|-`. A lemma's or a
  law's name always stands for a tautology, but that it's the one stated under that name is only tested.
- No formula is in a stage's rows twice, and every row but the last is cited by a later one.
- Wherever a stage's assumptions are true, so is each of its rows.

Proved of what's printed with `--subst`, starting from the lists as they were read:
- Every list is read, and none of its replacements is lost to a later list.
- It's one proof, or with `--stages` a stage for each of the same steps, and nothing else. Nothing is
  printed if a list is refused, or names a variable that isn't in the stated formula.
- The last line is exactly the stated formula with the replacements made, all at once. So is each
  formula in a stage's heading.
- Every row's reason is still right. No formula is in a proof or a stage twice, and every row but the
  last is cited by a later one.
- Unless the replacements make two of its rows the same, a proof has the same rows with the replacements
  made, in the same order and with the same reasons and notes. If they do, each row is still one of
  those formulas, and has the note of a row that became it. For a stage, this rule is only tested.
- Before a proof or a stage that has lost a row is printed, a warning is written to standard error. Its
  wording and its counts, and that it comes only once and only then, are only tested.

Proved of each lemma and theorem that's accepted:
- Every step, used or not, follows by its own rule from steps above it that it may cite, as the table
  says. No label is used twice, no assumption is left open, and the last step is the stated formula.
- Its statement is a tautology, whether or not it's ever written out.
- Checking it writes out no lemma and removes no assumption.
- Only its used steps are kept, so its proof and its notes are made from those alone, whether it's
  printed or cited.

Proved of the draft that's built step by step, before the lines that the conclusion needs are picked out:
- Each step is put in with the formula that it was written with, and later steps don't change it.
  Unless it's an assumption, it depends only on assumptions that its premises depend on.
- Discharging A from B gives A -> B, which doesn't depend on A. Only what's needed is put under A: B,
  and the premises of each needed line that depends on A. If B doesn't depend on A, at most two lines
  are added.
- No argument, right or wrong, can crash the checks or the translation, short of running out of memory
  or stack. This takes for granted that src/laws.proof has the three laws that `contradiction` uses,
  which is tested.

Only tested:
- Reading the options, the files and their text, and that every argument is checked even if it isn't
  printed. So are the messages and the exit codes, and that reading and printing don't crash.
- That a no-break space changes neither the output nor the place of a mistake.
- That deleting the unused steps from a file, which also moves its lines, changes nothing that's printed.
- That every correct argument is accepted, and that a refusal names the line that's at fault.
  test/check_verdicts.py compares the verdicts on spoiled arguments with a plain checker's.
- That the printed proof follows your steps, and puts a step under an assumption only where it's
  needed. The claims are about one step or one discharge at a time. test/check_carried.py draws whole
  arguments, whose steps use some of their nested assumptions and not others.
- Which step a note says that a line was added for, and why (test/check_notes.py), and the widths of
  the columns.
- That an accepted argument's stages are made without a crash, and that the three laws are those above.
- Which derivation a stage shows, the order of its rows, and their notes. test/check_stages.py compares
  them with a plain model's.
- That with no lemma and no contradiction, the last stage's rows are the proof that's printed without
  `--stages`.
- Reading a list of `--subst`, and that making the replacements doesn't crash. Where rows become the
  same, which derivation and which note are kept. test/check_subst.py compares the whole output with a
  model that edits what's printed without `--subst`.
- That only the lemmas that the printed proof's used steps lead to are written out, and none with
  `--stages` (test/check_library.py), and that they take little memory.

Checked at run time: a second checker goes over every finished proof before it's used or printed. It's
proved to accept just the right ones, and never to refuse one of the translator's. It isn't run on the
stages, whose rows are proved right as above.

The scripts need python3, and read the printed text with a checker of their own, test/printed.py.
