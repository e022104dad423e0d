"""Builds correct arguments. The drawn ones' steps depend on some of the assumptions around them."""
import random
from dataclasses import dataclass

# The statements that a drawn argument may cite, besides the axioms.
LEMMAS = {"both": "CpCqCCpCqrr"}

# It joins two steps, so that the result depends on the assumptions of both.
BOTH = f"""lemma both: {LEMMAS["both"]}
1. assume p
2.   assume q
3.     assume p -> q -> r
4.       q -> r by mp 3, 1
5.       r by mp 4, 2
6.     (p -> q -> r) -> r by discharge 3, 5
7.   q -> (p -> q -> r) -> r by discharge 2, 6
8. p -> q -> (p -> q -> r) -> r by discharge 1, 7
"""


@dataclass
class Step:
    label: int
    formula: str  # in Polish notation
    rule: str
    premises: tuple = ()  # labels
    ends: int = None  # the label of the assumption that it ends
    needs: frozenset = frozenset()  # the labels of the assumptions that it depends on

    def text(self):
        if self.rule == "assume":
            return f"{self.label}. assume {self.formula}"
        cited = ([] if self.ends is None else [self.ends]) + list(self.premises)
        return f"{self.label}. {self.formula} by {self.rule} {', '.join(map(str, cited))}"


def source_of(statement, steps):
    return "\n".join([BOTH + f"theorem t: {statement}", *(step.text() for step in steps)])


def under_assumptions(assumptions, steps, last, formula):
    """Makes the assumptions before the steps, and discharges them from step `last`, which has this
    formula. Returns what that proves and all the lines, of which the last is labeled d0."""
    lines = [f"h{at}. assume {assumed}" for at, assumed in enumerate(assumptions)] + steps
    for at in reversed(range(len(assumptions))):
        formula = "C" + assumptions[at] + formula
        lines.append(f"d{at}. {formula} by discharge h{at}, {last}")
        last = f"d{at}"
    return formula, lines


def nested(depth):
    """The statement and the lines of a chain of detachments, each from an assumption of its own."""
    assumptions = ["p0"] + [f"Cp{at}p{at + 1}" for at in range(depth)]
    steps = ["s0. p0 by repeat h0"]
    steps += [f"s{at}. p{at} by mp h{at}, s{at - 1}" for at in range(1, depth + 1)]
    return under_assumptions(assumptions, steps, f"s{depth}", f"p{depth}")


class Argument:
    """A step's label is its position. Nearly every step brings in a variable of its own, named for
    that label, so that two steps don't prove the same formula by chance."""

    def __init__(self, seed):
        self.random = random.Random(seed)
        self.steps, self.in_scope = [], []
        self.statement = self.discharge(size=self.random.randint(2, 6)).formula
        self.source = source_of(self.statement, self.steps)

    def add(self, formula, rule, premises=(), ends=None):
        label = len(self.steps)
        needs = {label} if rule == "assume" else set().union(*(step.needs for step in premises))
        if ends is not None:
            self.in_scope = [step for step in self.in_scope if step.label < ends]
        cited = tuple(step.label for step in premises)
        step = Step(label, formula, rule, cited, ends, frozenset(needs - {ends}))
        self.steps.append(step)
        self.in_scope.append(step)
        return step

    def variable(self, letter):
        return f"{letter}{len(self.steps)}"

    def derive(self, size):
        if size == 0:
            return self.random.choice([self.axiom, self.earlier, self.earlier])()
        ways = [self.weaken, self.join, self.join, self.discharge, self.discharge, self.infer]
        return self.random.choice([*ways, self.refute, self.repeat, self.digress])(size - 1)

    def axiom(self):
        p, q = self.variable("p"), self.variable("q")
        return self.add(f"C{p}C{q}{p}", "A1")

    def earlier(self):
        return self.random.choice([step for step in self.in_scope if len(step.formula) < 200])

    def repeat(self, size):
        step = self.derive(size)
        return self.add(step.formula, "repeat", [step])

    def digress(self, size):
        """Derives a step that may never be needed."""
        self.derive(size)
        return self.derive(size)

    def weaken(self, size):
        minor = self.derive(size)
        weaker = f"C{self.variable('q')}{minor.formula}"
        if self.random.random() < 0.5:
            return self.add(weaker, "A1", [minor])
        return self.add(weaker, "mp", [self.add(f"C{minor.formula}{weaker}", "A1"), minor])

    def join(self, size):
        return self.both(self.derive(size), self.derive(size))

    def both(self, first, second):
        r = self.variable("r")
        return self.add(f"CC{first.formula}C{second.formula}{r}{r}", "both", [first, second])

    def close(self, assumption, last):
        formula = f"C{assumption.formula}{last.formula}"
        return self.add(formula, "discharge", [last], ends=assumption.label)

    def discharge(self, size):
        assumption = self.add(self.variable("h"), "assume")
        return self.close(assumption, self.derive(size))

    def infer(self, size):
        minor = self.derive(size)
        conclusion = self.variable("h")
        major = self.add(f"C{minor.formula}{conclusion}", "assume")
        inferred = self.add(conclusion, "mp", self.random.sample([major, minor], 2))
        return self.close(major, self.both(inferred, self.derive(size)))

    def refute(self, size):
        fact = self.weaken(size)
        denial = self.add(f"N{fact.formula}", "assume")
        clash = self.random.sample([fact, denial], 2)
        return self.add(f"N{denial.formula}", "contradiction", clash, ends=denial.label)

    def needed(self):
        """The steps that the last one is derived from."""
        labels = {len(self.steps) - 1}
        for step in reversed(self.steps):
            if step.label in labels:
                labels.update(step.premises)
        return [step for step in self.steps if step.label in labels]

    def under(self, assumptions, step):
        """The step's formula, as it is once these assumptions have been discharged."""
        prefix = "".join(f"C{self.steps[label].formula}" for label in sorted(assumptions))
        return prefix + step.formula


def check_each(count, check):
    """Checks that many arguments, which are the same in every run, and returns them."""
    drawn = [Argument(seed) for seed in range(count)]
    for argument in drawn:
        try:
            check(argument)
        except AssertionError:
            print(argument.source)
            raise
    return drawn
