// The arguments and helpers that the tests of several modules share.

// Its proof has nine lines. With q/p, the seventh, which is step 3, is the same as the fourth.
pub const weakened = """
  theorem t: r -> (p -> q -> p) -> p -> p
  1. assume p
  2. p -> p by discharge 1, 1
  3. (p -> q -> p) -> p -> p by A1 2
  4. r -> (p -> q -> p) -> p -> p by A1 3
  """
