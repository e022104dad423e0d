# Lemmas for other files to use.

lemma identity: p -> p
  1. assume p
  2. p -> p                            by discharge 1, 1

lemma syllogism: (p -> q) -> (q -> r) -> p -> r
  1. assume p -> q
  2.   assume q -> r
  3.     assume p
  4.       q                           by mp 1, 3
  5.       r                           by mp 2, 4
  6.     p -> r                        by discharge 3, 5
  7.   (q -> r) -> p -> r              by discharge 2, 6
  8. (p -> q) -> (q -> r) -> p -> r    by discharge 1, 7

lemma duns_scotus: p -> ~p -> q
  1. assume p
  2.   assume ~p
  3.     ~q -> ~p                      by A1 2
  4.     q                             by A3 3, 1
  5.   ~p -> q                         by discharge 2, 4
  6. p -> ~p -> q                      by discharge 1, 5

lemma modus_tollens: (p -> q) -> ~q -> ~p
  1. assume p -> q
  2.   assume ~q
  3.     assume p
  4.       q                           by mp 1, 3
  5.     ~p                            by contradiction 3, 4, 2
  6.   ~q -> ~p                        by discharge 2, 5
  7. (p -> q) -> ~q -> ~p              by discharge 1, 6
