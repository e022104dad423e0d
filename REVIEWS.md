# Reviews

## 2027-01-07, of 79ffad9

### Bugs, worst first
Both have since been fixed.
1. **A textbook's worth of lemmas takes gigabytes.** The input is 11 KB: 71 of Łukasiewicz's theses,
   and 72 more of at most 22 letters, each derived from earlier ones by a detachment or two. It should
   fit on any laptop, since the proofs that are asked for are 0.1 to 13 MB. Of six such files, five
   took 1.7 to 5.7 GB, and I stopped the sixth near 8 GB. The first 71 alone (5 KB) take 489 MB, even
   when `--show` names the first, whose proof has 15 lines.
2. **A file whose lines end with CR alone can be skipped without a word.** With
   `# Lecture 3␍theorem wrong: p␍1. p by A1␍` in `lecture`, `unassume examples/lemmas.proof lecture`
   should refuse line 3 (rule 7). It prints the proof of `modus_tollens` and exits with 0. It does so
   for a correct theorem too, so the last line isn't the conclusion that was stated (rule 2).

### For the owner to decide
All four have since been decided, and NOTES.md has the rules.
- **Should a step that nothing cites be able to supply the proof?** The first derivation of a formula
  is kept. In one argument, two steps that the conclusion cites would give 3 lines. An abandoned
  attempt above them proves the same formula, so its 11 lines are printed, and neither of the two
  steps is named. The proof is right, but it isn't the argument that the lecturer ended with.
- **Should a lemma be translated if the chosen proof doesn't use it?** Each one is, so `--show` takes
  as long for a library's first lemma as for its last: some seconds for the files in bug 1.
- **Should a last file with no theorem in it be refused?** If it's empty, or cut short in its opening
  comment, the last lemma of the file before it is printed, with exit code 0.
- **Should invisible characters be passed over?** A no-break space, as pasted from a word processor,
  is refused. So is a byte-order mark inside the input, as `cat` leaves when it joins two files that
  have one. The message gives the line and column, but nothing looks wrong there.

### Tried, with no bug found
- 3,000 drawn arguments over ten small formulas, so that lines coincide and contradictions often
  don't use their assumption. The separate checker accepted every printed proof.
- Links, named pipes, slow input, `- -`, a file given twice, a folder, odd file names, closed and full
  output, the program's own output as input, UTF-16, NUL, tabs, and names and labels like keywords.
- 200 nested assumptions (5 s for 299 MB of output), and the limit on nesting, in which a bracket
  counts as a level of its own.
- The stack, which README.md leaves out of what's proved. A wrong step that cites 600,000 premises
  overflows it, and one with 200,000 doesn't. Nobody would write either.
