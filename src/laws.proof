# The laws that a step `by contradiction` is translated into. They can't use that rule themselves.

lemma explosion: ~p -> p -> q
  1. assume ~p
  2.   ~q -> ~p           by A1 1
  3.   p -> q             by A3 2
  4. ~p -> p -> q         by discharge 1, 3

lemma clavius: (~p -> p) -> p
  1. assume ~p -> p
  2.   assume ~p
  3.     p                by mp 1, 2
  4.     ~(~p -> p)       by explosion 2, 3
  5.   ~p -> ~(~p -> p)   by discharge 2, 4
  6.   p                  by A3 5, 1
  7. (~p -> p) -> p       by discharge 1, 6

lemma double_negation: ~~p -> p
  1. assume ~~p
  2.   ~p -> ~~~p         by explosion 1
  3.   p                  by A3 2, 1
  4. ~~p -> p             by discharge 1, 3

lemma self_refutation: (p -> ~p) -> ~p
  1. assume p -> ~p
  2.   assume ~~p
  3.     p                by double_negation 2
  4.     ~p               by mp 1, 3
  5.   ~~p -> ~p          by discharge 2, 4
  6.   ~p                 by clavius 5
  7. (p -> ~p) -> ~p      by discharge 1, 6
