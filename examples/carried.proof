theorem carried: r -> q -> p -> p
  1. assume r
  2.   assume p
  3.   p -> p           by discharge 2, 2
  4.   q -> p -> p      by A1 3
  5. r -> q -> p -> p   by discharge 1, 4
