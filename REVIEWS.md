# Reviews

## 2027-01-07, of 06416b6

I found no bug. I looked where the review below didn't, and used the release build.

### For the owner to decide
This has since been decided, and NOTES.md has the rule.
- **Should a lemma still be translated when none of its lines is printed?** This adds to the question
  below. The cost comes from long formulas as well as from many rows, so a tiny file can have it. With
  `l0` a proof of `Cpp`, and `l1` to `l24` each built on the one before as shown here, the file is 2 KB.
  `--show l1` takes 30 s to print 11 rows, and each further lemma doubles that. I made this file to be
  slow, so I don't count it as a bug. A more natural one, which proves `CpNNp`, `CpNNNNp` and so on, each
  from the one before, took 2.5 s for 100 lemmas and 17 s for 200.

      lemma l1: Cpp
      1. CCppCpp by l0
      2. CpCCppCpp by A1 1
      3. CpCCCppCppp by A1
      4. Cpp by A2 3, 2

### Noticed, and not counted as bugs
- If a Polish formula lacks its last operand, the `b` of `by` is read as that operand. `1. CpCq by A1`
  is refused on the right line, but with "column 10: expected `->`, or `by` and a reason", which points
  at the `y`.
- A formula of more than 60 characters pushes its own reason out of the column. That's deliberate and
  tested, but neither README.md nor NOTES.md says so.
- The tests' checker, test/printed.py, reads a lemma's statement a character at a time. If that has a
  variable such as `p10`, it refuses a right stage or crashes. I used a matcher of my own.

### Tried, with no bug found
- 6,000 drawn libraries of two to six arguments that may cite earlier ones, in up to three files, with
  `--show`. They mixed notations and line endings, and had lemmas named like the laws, labels such as
  `by` and `A1`, and variables such as `b`, `p1` and `p01`. Every proof and stage was right, with
  `--subst` too. Deleting the unused steps and lemmas changed nothing, and a list with a new variable
  in each formula kept every row.
- 24,000 changes to those libraries, such as a step deleted or moved, a wrong citation, or two lemmas
  swapped. Each verdict, and the file and line of each of the 18,621 refusals, matched my own checker's.
- The ticket's rule that nothing changes without `--subst`. On six large runs, the output was the same
  as that of 9b0ff4e, and so was the time, within noise. The 24 given cases pass.
- Input that pauses for two minutes, a reader that waits as long, input from a terminal, pipes that
  don't block, `/dev/stdin`, closed input, closed or full standard error, and a limit on the output
  file's size. Also 5,000 files with only 64 allowed open, and arguments that aren't UTF-8.
- 400 nested contradictions, 4,000 small subproofs inside ten assumptions, one lemma cited 3,000 times,
  and 40 ever longer syllogisms, each from the one before. The slowest took 7 s.
- 300 nested assumptions took 12 s and 3 GB, for 1 GB of output. Lemmas that build formulas 40,000 deep
  took 34 s, and didn't overflow the stack.

## 2027-01-07, of c24acbf

I found no bug.

### For the owner to decide
All four have since been decided, and NOTES.md has the rules.
- **Should `--subst` say so when it drops rows?** This adds to the open question in NOTES.md. With
  examples/lemmas.proof, `--subst r/q --show syllogism` prints the one row `1. CCpqCCqqCpq  A1` in place
  of 15, and `q/Np` cuts `modus_tollens` from 97 rows to 33. Both are right, but the exit code is 0 and
  there's no message, so one group could be handed a different exercise without anyone noticing.
- **Should a second `--subst` be refused, or added to the first?** `--subst p/a --subst q/b` on `CpCqp`
  prints `CpCbp` and exits with 0. The first list is dropped unread, as NOTES.md says, so a mistake in
  it passes too.
- **Should a lemma still be translated when none of its lines is printed?** You allowed that when it
  cost seconds, but it grows fast. I extended test/theses.proof with theses of at most 22 letters, each
  one detachment from two earlier ones, of which one is among the last 30. Two files of 150 (13 KB)
  took 8 and 20 s. Two of 250 (22 KB) took 75 and 116 s and over 500 MB, for the 4 lines that
  `--stages` printed. `--show t1`, which has 15 rows, took as long.
- **Which step should name a row that's derived again?** The ticket keeps this "as it is now", but in
  two cases that isn't what NOTES.md says. Only the note is affected.
  - A later step doesn't always name the row. With `--stages --explain` on the first argument below,
    stage 1 has `CpCqp` as "for step 2, from l", though step 3 derives it again. With `by A1 1` in
    step 2, it's "step 3".
  - A step that rests on an assumption can name a line of the finished proof. With `--explain` on the
    second, the only line is "step 4", which rests on step 1. The first to prove it with no assumption
    is step 6.

        lemma l: CpCpCqp                  theorem t: CpCqp
        1. CpCqp by A1                    1. assume p
        2. CpCpCqp by A1 1                2. Cqp by A1 1
        theorem t: CpCqp                  3. assume p
        1. assume p                       4. CpCqp by discharge 3, 2
        2. Cqp by l 1, 1                  5. Cqp by mp 4, 1
        3. CpCqp by discharge 1, 2        6. CpCqp by discharge 1, 5

### Tried, with no bug found
- 3,000 drawn arguments over twelve small formulas, with repeated assumptions and unused steps, and two
  lists for `--subst` on each. The separate checker accepted every proof and stage. The stages matched
  test/stages_model.py, `--subst` matched a model of my own, and rules 8 and 11 held.
- About 40 odd lists and ways to give the option, and 6,000 runs on spoiled files and lists. None
  panicked, and none printed anything after a refusal.
- A file cut short at every byte, a file given twice, `- -`, the program's own output as input, Polish
  and Chinese names, and blank lines of invisible characters.
- Proofs by truth table of laws of equivalence (43 KB), a chain of 20,000 steps, 6,000 stages and 50,000
  small lemmas. Each took about a second or less, with `--stages` and `--subst` too.
- The limit on nesting. An arrow isn't counted as a level for what's on its left, so
  `((p -> p) -> p) -> …` is accepted with 995 pairs of brackets, which NOTES.md counts as 1,990 levels.
  That does no harm, even with a formula as deep put in for `p`.

## 2027-01-07, of 79ffad9

### Bugs, worst first
Both have since been fixed.
1. **A textbook's worth of lemmas takes gigabytes.** The input is 11 KB: 71 of Łukasiewicz's theses,
   and 72 more of at most 22 letters, each derived from earlier ones by a detachment or two. It should
   fit on any laptop, since the proofs that are asked for are 0.1 to 13 MB. Of six such files, five
   took 1.7 to 5.7 GB, and I stopped the sixth near 8 GB. The first 71 alone (5 KB) take 489 MB, even
   when `--show` names the first, whose proof has 15 lines.
2. **A file whose lines end with CR alone can be skipped without a word.** With
   `# Lecture 3␍theorem wrong: p␍1. p by A1␍` in `lecture`, `unassume examples/lemmas.proof lecture`
   should refuse line 3 (rule 7). It prints the proof of `modus_tollens` and exits with 0. It does so
   for a correct theorem too, so the last line isn't the conclusion that was stated (rule 2).

### For the owner to decide
All four have since been decided, and NOTES.md has the rules.
- **Should a step that nothing cites be able to supply the proof?** The first derivation of a formula
  is kept. In one argument, two steps that the conclusion cites would give 3 lines. An abandoned
  attempt above them proves the same formula, so its 11 lines are printed, and neither of the two
  steps is named. The proof is right, but it isn't the argument that the lecturer ended with.
- **Should a lemma be translated if the chosen proof doesn't use it?** Each one is, so `--show` takes
  as long for a library's first lemma as for its last: some seconds for the files in bug 1.
- **Should a last file with no theorem in it be refused?** If it's empty, or cut short in its opening
  comment, the last lemma of the file before it is printed, with exit code 0.
- **Should invisible characters be passed over?** A no-break space, as pasted from a word processor,
  is refused. So is a byte-order mark inside the input, as `cat` leaves when it joins two files that
  have one. The message gives the line and column, but nothing looks wrong there.

### Tried, with no bug found
- 3,000 drawn arguments over ten small formulas, so that lines coincide and contradictions often
  don't use their assumption. The separate checker accepted every printed proof.
- Links, named pipes, slow input, `- -`, a file given twice, a folder, odd file names, closed and full
  output, the program's own output as input, UTF-16, NUL, tabs, and names and labels like keywords.
- 200 nested assumptions (5 s for 299 MB of output), and the limit on nesting, in which a bracket
  counts as a level of its own.
- The stack, which README.md leaves out of what's proved. A wrong step that cites 600,000 premises
  overflows it, and one with 200,000 doesn't. Nobody would write either.
