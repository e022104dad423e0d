# Notes

## Open questions about the spec
None.

## Rules that must always hold
1. Every line that's printed is an axiom instance, or follows from two earlier lines. Each stage can
   be checked by itself: a row is one of its heading's assumptions, is an instance of the axiom, lemma
   or law that it names, or follows from two earlier rows of that stage. That holds with `--subst` too.
2. The last line is exactly the conclusion that I stated, with any replacements of `--subst` made. A
   stage's last row is the formula after `|-`.
3. A step that doesn't depend on an assumption is carried over unchanged until it's needed under
   that assumption.
4. No formula is printed twice in a proof, or in the rows of one stage.
5. A printed formula can be read in only one way.
6. My students are never shown a proof of something false.
7. A correct argument is translated. A wrong one, whether or not it would be printed, is refused with
   the line that's at fault, and no proof is printed.
8. Adding or deleting a correct step that I don't use never changes what's printed.
9. Without `--show`, the proof that's printed is the last one in the last file that I named.
10. Typing a no-break space in place of a space changes neither the output nor the line and column of
    a mistake.
11. If my used steps cite no lemma and have no contradiction, the last stage's rows are exactly the
    proof that's printed without `--stages`.
12. No list that I give to `--subst` is ignored, and it never drops a row without telling me.

## Other rules

### Reading
- Input is UTF-8. A line ends with LF, CR LF or CR. `-` names standard input.
- A theorem has no premises. They're stated as the antecedents of an implication.
- A name can be used once in all the files, and a label once in each proof, even by an unused step. Both
  have letters of any language with their marks, digits and `_`. They're compared as typed, so `ż` isn't
  `z` and a combining dot.
- A rule's or an axiom's name can't be a lemma's, and `lemma` and `theorem` can't be labels.
- Capitals don't matter in the rules, which are `assume`, `repeat`, `mp`, `discharge` and
  `contradiction`. They matter in every other word, so `MP` is `mp`, but `a1` isn't `A1`.
- Byte-order marks at the start of a line take up no column, and one that's later in it is refused. A
  comment may hold anything.
- A line is blank if it has only spaces of any kind and zero-width characters (U+200B to U+200D, U+2060
  and U+FEFF) before its end or its comment. Nothing in a blank line is refused.
- Toward the limit on nesting, each `C`, negation and pair of brackets is a level. An arrow is a level
  only for its right side.
- Of several `--show`, the last counts.

### Mistakes
- Only the first mistake is reported. In each file, a line that can't be read comes before any wrong
  step. The messages and exit codes are the same with `--stages`.
- Without `--show`, a last file or standard input with no proof in it is named in the message, but any
  other mistake is reported first. An earlier file may be empty, and with `--show` any file may be.
- If a step can't be read, and its formula still needs an operand at the first `by` with a space on each
  side, the message is "expected a formula" at that `by`. A tab counts as a space there, and the step's
  label isn't such a `by`. In a step that can be read, `b` and `y` are variables.
- When a line can't be read, and the character at the reported column is outside ASCII, the message
  also gives its code, as in U+200B. It gives none for a no-break space.

### Rows
- When the used steps prove a formula twice, the first derivation is kept, even if the second is
  shorter. That includes a line that was added for a lemma or a discharge. In a stage, it's the first of
  those that the last row rests on, whatever their assumptions, and making an assumption counts as one.
- A stage's rows come in the order that they were derived. Its heading lists an assumption even if the
  rows don't need it, or another has the same formula.
- In the stages, an instance of a lemma, a theorem or a law is shared as an axiom's is. No line from
  inside it is reused.
- A formula of more than 60 characters doesn't widen its column, and pushes only its own reason to the
  right.
- A reason that's longer than its column widens the column for that stage. It's measured as a terminal
  shows it, so a combining mark takes no room and a Chinese character takes two places.

### `--explain`
- A line is named for the first used step that proves it, even if it was added for an earlier one. A step
  may name a line of the finished proof, whatever it cites, if that line needs no assumption. One that
  rests on an assumption does so only if the line was derived without any by then.
- In a stage, a step that rests on an assumption names its row too. A step that derives a row again names
  it only in a stage that rests on that step's derivation. A step that just reuses a row, such as one that
  needs no assumption, names it even in a stage before that step.

### `--subst`
- It makes its replacements in the proof, or in each stage, that would be printed without it. That
  includes a variable of the same name that only a lemma's steps mention.
- Where rows become the same, the first keeps its reason, and is cited in place of the others. It has the
  note of the first of them that's named for a step, or else its own.
- The line that says how many rows are left comes before the proof, or before the first stage that
  loses a row. So it's there even if the output is then cut short, and it counts the whole.
- A mistake in a list is reported before any file is read, and the leftmost comes first. Each list has to
  be readable by itself, and a column is counted in its own list. In a list that isn't UTF-8, no other
  mistake is reported. A variable that isn't in the stated formula is reported after every other mistake.
- In a list, a no-break space counts as a space, and `#` starts no comment. Each formula may be nested as
  deep as one in a file, however deep the place that it goes in.
