# Reviews

## 2027-01-07, of c24acbf

I found no bug.

### For the owner to decide
- **Should `--subst` say so when it drops rows?** This adds to the open question in NOTES.md. With
  examples/lemmas.proof, `--subst r/q --show syllogism` prints the one row `1. CCpqCCqqCpq  A1` in place
  of 15, and `q/Np` cuts `modus_tollens` from 97 rows to 33. Both are right, but the exit code is 0 and
  there's no message, so one group could be handed a different exercise without anyone noticing.
- **Should a second `--subst` be refused, or added to the first?** `--subst p/a --subst q/b` on `CpCqp`
  prints `CpCbp` and exits with 0. The first list is dropped unread, as NOTES.md says, so a mistake in
  it passes too.
- **Should a lemma still be translated when none of its lines is printed?** You allowed that when it
  cost seconds, but it grows fast. I extended test/theses.proof with theses of at most 22 letters, each
  one detachment from two earlier ones, of which one is among the last 30. Two files of 150 (13 KB)
  took 8 and 20 s. Two of 250 (22 KB) took 75 and 116 s and over 500 MB, for the 4 lines that
  `--stages` printed. `--show t1`, which has 15 rows, took as long.
- **Which step should name a row that's derived again?** The ticket keeps this "as it is now", but in
  two cases that isn't what NOTES.md says. Only the note is affected.
  - A later step doesn't always name the row. With `--stages --explain` on the first argument below,
    stage 1 has `CpCqp` as "for step 2, from l", though step 3 derives it again. With `by A1 1` in
    step 2, it's "step 3".
  - A step that rests on an assumption can name a line of the finished proof. With `--explain` on the
    second, the only line is "step 4", which rests on step 1. The first to prove it with no assumption
    is step 6.

        lemma l: CpCpCqp                  theorem t: CpCqp
        1. CpCqp by A1                    1. assume p
        2. CpCpCqp by A1 1                2. Cqp by A1 1
        theorem t: CpCqp                  3. assume p
        1. assume p                       4. CpCqp by discharge 3, 2
        2. Cqp by l 1, 1                  5. Cqp by mp 4, 1
        3. CpCqp by discharge 1, 2        6. CpCqp by discharge 1, 5

### Tried, with no bug found
- 3,000 drawn arguments over twelve small formulas, with repeated assumptions and unused steps, and two
  lists for `--subst` on each. The separate checker accepted every proof and stage. The stages matched
  test/stages_model.py, `--subst` matched a model of my own, and rules 8 and 11 held.
- About 40 odd lists and ways to give the option, and 6,000 runs on spoiled files and lists. None
  panicked, and none printed anything after a refusal.
- A file cut short at every byte, a file given twice, `- -`, the program's own output as input, Polish
  and Chinese names, and blank lines of invisible characters.
- Proofs by truth table of laws of equivalence (43 KB), a chain of 20,000 steps, 6,000 stages and 50,000
  small lemmas. Each took about a second or less, with `--stages` and `--subst` too.
- The limit on nesting. An arrow isn't counted as a level for what's on its left, so
  `((p -> p) -> p) -> …` is accepted with 995 pairs of brackets, which NOTES.md counts as 1,990 levels.
  That does no harm, even with a formula as deep put in for `p`.

## 2027-01-07, of 79ffad9

### Bugs, worst first
Both have since been fixed.
1. **A textbook's worth of lemmas takes gigabytes.** The input is 11 KB: 71 of Łukasiewicz's theses,
   and 72 more of at most 22 letters, each derived from earlier ones by a detachment or two. It should
   fit on any laptop, since the proofs that are asked for are 0.1 to 13 MB. Of six such files, five
   took 1.7 to 5.7 GB, and I stopped the sixth near 8 GB. The first 71 alone (5 KB) take 489 MB, even
   when `--show` names the first, whose proof has 15 lines.
2. **A file whose lines end with CR alone can be skipped without a word.** With
   `# Lecture 3␍theorem wrong: p␍1. p by A1␍` in `lecture`, `unassume examples/lemmas.proof lecture`
   should refuse line 3 (rule 7). It prints the proof of `modus_tollens` and exits with 0. It does so
   for a correct theorem too, so the last line isn't the conclusion that was stated (rule 2).

### For the owner to decide
All four have since been decided, and NOTES.md has the rules.
- **Should a step that nothing cites be able to supply the proof?** The first derivation of a formula
  is kept. In one argument, two steps that the conclusion cites would give 3 lines. An abandoned
  attempt above them proves the same formula, so its 11 lines are printed, and neither of the two
  steps is named. The proof is right, but it isn't the argument that the lecturer ended with.
- **Should a lemma be translated if the chosen proof doesn't use it?** Each one is, so `--show` takes
  as long for a library's first lemma as for its last: some seconds for the files in bug 1.
- **Should a last file with no theorem in it be refused?** If it's empty, or cut short in its opening
  comment, the last lemma of the file before it is printed, with exit code 0.
- **Should invisible characters be passed over?** A no-break space, as pasted from a word processor,
  is refused. So is a byte-order mark inside the input, as `cat` leaves when it joins two files that
  have one. The message gives the line and column, but nothing looks wrong there.

### Tried, with no bug found
- 3,000 drawn arguments over ten small formulas, so that lines coincide and contradictions often
  don't use their assumption. The separate checker accepted every printed proof.
- Links, named pipes, slow input, `- -`, a file given twice, a folder, odd file names, closed and full
  output, the program's own output as input, UTF-16, NUL, tabs, and names and labels like keywords.
- 200 nested assumptions (5 s for 299 MB of output), and the limit on nesting, in which a bracket
  counts as a level of its own.
- The stack, which README.md leaves out of what's proved. A wrong step that cites 600,000 premises
  overflows it, and one with 200,000 doesn't. Nobody would write either.
