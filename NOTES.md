# Notes

## Open questions about the spec
- **Which axioms?** The spec names none. These are Łukasiewicz's `CpCqp`, `CCpCqrCCpqCpr` and
  `CCNpNqCqp`, since the deduction theorem uses the first two directly. His other well-known system
  (`CCpqCCqrCpr`, `CCNppp`, `CpCNpq`) would make every proof much longer.
- **Is a step that's never needed carried over?** No. The output has only the lines that its last
  line rests on. Such a step is still checked.
- **May a theorem have premises?** No, since a premise would be an output line that's neither an
  axiom instance nor derived. It's stated as an implication.

## Rules that must always hold
1. Every line that's printed is an axiom instance, or follows from two earlier lines.
2. The last line is exactly the conclusion that I stated.
3. A step that doesn't depend on an assumption is carried over unchanged until it's needed under
   that assumption.
4. No formula is printed twice.
5. A printed formula can be read in only one way.
6. My students are never shown a proof of something false.
7. A correct argument is translated. A wrong one is refused, with the line that's at fault, and no
   proof is printed.
