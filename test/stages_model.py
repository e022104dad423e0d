"""Works out what --stages --explain prints, slowly and plainly."""
from dataclasses import dataclass

from printed import AXIOMS, formula_end


@dataclass(eq=False)
class Row:
    formula: str
    reason: str
    premises: tuple
    needs: set  # the rows of the assumptions that it rests on
    purpose: str  # its note, unless it's a step's own


def halves(implication):
    middle = formula_end(implication, 1)
    return implication[1:middle], implication[middle:]


class Model:
    def __init__(self, steps):
        self.rows, self.row_of, self.stages, self.open = [], {}, [], []
        for step in steps:
            self.row_of[step.label] = self.take(step)
        self.stages.append(("at the end", [], self.row_of[steps[-1].label]))

    def take(self, step):
        premises = [self.row_of[label] for label in step.premises]
        self.purpose = f"for step {step.label}, from {step.rule}"
        if step.rule == "assume":
            row = Row(step.formula, "Hyp", (), set(), None)
            row.needs.add(row)
            self.rows.append(row)
            self.open.append(row)
            return row
        if step.rule == "repeat":
            return premises[0]
        if step.rule == "mp":
            return self.detach(*sorted(premises, key=lambda row: -len(row.formula)))
        if step.rule == "discharge":
            self.purpose = f"for step {step.label}, to remove assumption {step.ends}"
            return self.remove(step, premises[0])
        if step.rule == "contradiction":
            self.purpose = f"for step {step.label}, to refute assumption {step.ends}"
            law = "self_refutation" if step.formula == f"N{self.open[-1].formula}" else "clavius"
            clash = sorted(premises, key=lambda row: -len(row.formula))
            inside = self.apply("Law explosion", clash, step.formula)
            return self.apply(f"Law {law}", [self.remove(step, inside)], step.formula)
        reason = step.rule if step.rule in AXIOMS else f"Lemma {step.rule}"
        return self.apply(reason, premises, step.formula)

    def add(self, formula, reason, premises=()):
        """A formula that has been proved from no assumption isn't derived again."""
        for row in self.rows:
            if row.formula == formula and not row.needs:
                return row
        needs = set().union(*(row.needs for row in premises))
        self.rows.append(Row(formula, reason, premises, needs, self.purpose))
        return self.rows[-1]

    def detach(self, major, minor):
        return self.add(halves(major.formula)[1], "MP", (major, minor))

    def apply(self, reason, premises, goal):
        row = self.add("".join(f"C{premise.formula}" for premise in premises) + goal, reason)
        for premise in premises:
            row = self.detach(row, premise)
        return row

    def remove(self, step, last):
        self.stages.append((f"before step {step.label}", list(self.open), last))
        assumption, lifted = self.open.pop(), {}
        a = assumption.formula

        def distribute(major, minor):
            return self.apply("A2", [major, minor], f"C{a}{halves(halves(major.formula)[1])[1]}")

        def under(row):
            if row is assumption:
                return distribute(self.add(f"C{a}CC{a}{a}{a}", "A1"), self.add(f"C{a}C{a}{a}", "A1"))
            return lifted.get(row) or self.apply("A1", [row], f"C{a}{row.formula}")

        for row in self.support(last):
            if assumption in row.needs and row is not assumption:
                major, minor = row.premises
                is_there = minor is assumption and assumption not in major.needs
                lifted[row] = major if is_there else distribute(under(major), under(minor))
        return under(last)

    def support(self, last, stand_in=lambda row: row):
        found = {stand_in(last)}
        for row in reversed(self.rows):
            if row in found:
                found.update(map(stand_in, row.premises))
        return [row for row in self.rows if row in found]

    def note(self, derivations):
        for row in derivations:
            for label, own in self.row_of.items():
                if own is row:
                    return f"step {label}"
        return derivations[0].purpose

    def listing(self, last):
        derivations = {}
        for row in self.support(last):
            derivations.setdefault(row.formula, []).append(row)
        rows = self.support(last, lambda row: derivations[row.formula][0])
        numbers = {row.formula: number for number, row in enumerate(rows, 1)}
        cited = [", ".join(str(numbers[each.formula]) for each in row.premises) for row in rows]
        reasons = [f"{row.reason} {both}".strip() for row, both in zip(rows, cited)]
        digits = len(str(len(rows)))
        width = max((len(formula) for formula in numbers if len(formula) <= 60), default=0)
        reason_width = max(5 + 2 * digits, *map(len, reasons))
        for row, reason in zip(rows, reasons):
            start = f"{numbers[row.formula]:>{digits}}. {row.formula:<{width}}"
            yield f"{start}  {reason:<{reason_width}}  # {self.note(derivations[row.formula])}\n"

    def text(self):
        stages = []
        for number, (place, assumptions, last) in enumerate(self.stages, 1):
            left = ", ".join(row.formula for row in assumptions)
            sequent = f"{left} |- {last.formula}".strip()
            stages.append(f"Stage {number}, {place}: {sequent}\n" + "".join(self.listing(last)))
        return "\n".join(stages)
