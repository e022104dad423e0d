#!/usr/bin/env python3
"""Checks every note that --explain prints, on drawn arguments."""
import re

from arguments import check_each
from printed import check, check_rows, read_rows, run_program


def purpose(step):
    if step.rule == "discharge":
        return f"for step {step.label}, to remove assumption {step.ends}"
    if step.rule == "contradiction":
        return f"for step {step.label}, to refute assumption {step.ends}"
    assert step.rule in ("A1", "both"), step
    return f"for step {step.label}, from {step.rule}"


def is_made_for(argument, step, formula):
    """Whether the formula is built around one that the step works on."""
    if step.rule == "discharge":
        return argument.steps[step.ends].formula in formula
    premises = [argument.steps[label].formula for label in step.premises]
    if step.rule == "A1":
        return formula == f"C{premises[0]}{step.formula}"
    return any(premise in formula for premise in premises)


def check_notes(argument):
    # No formula is derived both with an assumption and without here, so only a used step that
    # depends on none can be a line. Of several, the first names it.
    used = argument.needed()
    owners = {step.formula: step for step in reversed(used) if not step.needs}
    output = run_program(["--explain"], argument.source).stdout
    rows = read_rows(output.splitlines(), explained=True)
    assert check_rows(rows, argument.statement) == check(argument.statement, source=argument.source)

    made_by = []  # for each line, the latest step that it or one of its premises was added for
    previous = 0
    for number, formula, _, premises, note in rows:
        latest = max((made_by[cited] for cited in premises), default=0)
        if formula in owners:
            assert note == f"step {owners[formula].label}", number
            assert latest <= owners[formula].label, number
        else:
            step = argument.steps[int(re.match(r"for step (\d+)", note)[1])]
            assert step in used, number
            assert note == purpose(step) and is_made_for(argument, step, formula), number
            # The steps come in order, and none can use a variable that a later one brings in.
            assert step.label >= max(previous, *map(int, re.findall(r"\d+", formula))), number
            latest = previous = step.label
        made_by.append(latest)


drawn = check_each(300, check_notes)
refuting = [any(step.rule == "contradiction" for step in each.needed()) for each in drawn]
assert sum(refuting) >= 30, "too few of the arguments need a contradiction"
