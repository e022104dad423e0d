# Notes

## Open questions about the spec
- **Which axioms?** The spec names none. These are Łukasiewicz's `CpCqp`, `CCpCqrCCpqCpr` and
  `CCNpNqCqp`, since the deduction theorem uses the first two directly. His other well-known system
  (`CCpqCCqrCpr`, `CCNppp`, `CpCNpq`) would make every proof much longer.
- **Is a step that's never needed carried over?** No. The output has only the lines that its last
  line rests on. Such a step is still checked. But if it's the first to prove a formula that's needed,
  its derivation is the one that's printed, though the lecturer may have abandoned it. The other way
  is to pass over such steps.
- **May a theorem have premises?** No, since a premise would be an output line that's neither an
  axiom instance nor derived. It's stated as an implication.
- **Is a lemma translated if the printed proof doesn't use it?** Yes, since that's how it's checked. So
  a large library takes some seconds, whichever lemma is printed.
- **May the last file have no theorem in it?** Yes, and then the last one of an earlier file is printed.
  Refusing it would catch a file that was saved empty.
- **Are invisible characters passed over?** No. A no-break space is refused, and so is a byte-order
  mark after the start, as `cat` may leave between two files.

## Rules that must always hold
1. Every line that's printed is an axiom instance, or follows from two earlier lines.
2. The last line is exactly the conclusion that I stated.
3. A step that doesn't depend on an assumption is carried over unchanged until it's needed under
   that assumption.
4. No formula is printed twice.
5. A printed formula can be read in only one way.
6. My students are never shown a proof of something false.
7. A correct argument is translated. A wrong one is refused, with the line that's at fault, and no
   proof is printed.

## Other rules
- When a formula is proved twice, the first derivation is kept, even if the second is shorter. That
  includes a line that was added for a lemma or a discharge, and a step that nothing cites.
- `--explain` names a line for the first step that proves it with no assumption, even if it was added
  for an earlier one.
- Only the first mistake is reported. In each file, a line that can't be read comes before any
  wrong step.
- A name can be used once in all the files, and a label once in each proof. Both have letters of any
  language with their marks, digits and `_`. They're compared as typed, so `ż` isn't `z` and a
  combining dot.
- A rule's or an axiom's name can't be a lemma's, and `lemma` and `theorem` can't be labels.
- Capitals don't matter in the rules, which are `assume`, `repeat`, `mp`, `discharge` and
  `contradiction`. They matter in every other word, so `MP` is `mp`, but `a1` isn't `A1`.
- Input is UTF-8, and may start with a byte-order mark. A line ends with LF, CR LF or CR. `-` names
  standard input.
- A formula that's typed nested more than 1,000 deep is refused, so that it can't overflow the stack.
  Each operator is a level, and so is each pair of brackets.
