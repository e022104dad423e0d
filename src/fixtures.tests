// The arguments and helpers that the tests of several modules share.
import ./argument { Argument }
import ./library { Library }
import ./reader { read_arguments }
import ./translate { Stage, Translation }

pub const identity = """
  lemma identity: p -> p
  1. assume p
  2. p -> p by discharge 1, 1
  """

pub const identity_listing = """
  1. CpCCppp            A1
  2. CpCpp              A1
  3. CCpCCpppCCpCppCpp  A2
  4. CCpCppCpp          MP 3, 1
  5. Cpp                MP 4, 2

  """

// It cites `identity`.
pub const lecture = """
  theorem lecture: q -> p -> p
  1. p -> p by identity
  2. q -> p -> p by A1 1
  """

pub const syllogism = """
  lemma syllogism: (p -> q) -> (q -> r) -> p -> r
    1. assume p -> q
    2.   assume q -> r
    3.     assume p
    4.       q                           by mp 1, 3
    5.       r                           by mp 2, 4
    6.     p -> r                        by discharge 3, 5
    7.   (q -> r) -> p -> r              by discharge 2, 6
    8. (p -> q) -> (q -> r) -> p -> r    by discharge 1, 7
  """

pub const weak = "theorem weak: p -> p1 -> p\n  1. p -> p1 -> p by A1\n"

// Its assumption is never needed.
pub const idle_assumption = """
  theorem idle_assumption: r -> p -> q -> p
    1. assume r
    2.   p -> q -> p      by A1
    3. r -> p -> q -> p   by discharge 1, 2

  """

// Its proof has nine lines. With q/p, the seventh, which is step 3, is the same as the fourth.
pub const weakened = """
  theorem t: r -> (p -> q -> p) -> p -> p
  1. assume p
  2. p -> p by discharge 1, 1
  3. (p -> q -> p) -> p -> p by A1 2
  4. r -> (p -> q -> p) -> p -> p by A1 3
  """

pub const theses: [u8] = embed "../test/theses.proof"

// A library, and the arguments that it has accepted, in order.
pub data Course { library: Library = Library.new(), arguments: List<Argument> = [] }

pub fn Course.of(text: Str) -> Course {
  var course = Course {}
  course.add(text)
  course
}

// It fails at the first mistake, and keeps the arguments that were accepted before that.
pub fn Course.add(edit self, text: Str) {
  for argument in read_arguments(text) {
    @library.add(argument)
    @arguments.push(argument)
  }
}

pub fn Course.translate_last(self) -> Translation { @library.translate(@last()) }

pub fn Course.stages_of_last(self) -> List<Stage> {
  stages = @library.stages(@last())
  List.filled_by(stages.count(), at => stages.stage(at))
}

fn Course.last(self) -> read Argument { @arguments[@arguments.size - 1] }
