# Peirce's law mentions only implication, but can't be proved without negation.
# It needs lemmas.proof.

theorem peirce: ((p -> q) -> p) -> p
  1. assume (p -> q) -> p
  2.   assume ~p
  3.     assume p
  4.       q                           by duns_scotus 3, 2
  5.     p -> q                        by discharge 3, 4
  6.     p                             by mp 1, 5
  7.   p                               by contradiction 2, 6, 2
  8. ((p -> q) -> p) -> p              by discharge 1, 7
