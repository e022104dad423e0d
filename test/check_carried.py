#!/usr/bin/env python3
"""Checks in the printed proof that a step is carried over unchanged until it's needed under an
assumption."""
from arguments import check_each
from printed import check


def needed_under(argument):
    """Each step, with each assumption that it's needed under but doesn't depend on."""
    for step in argument.needed():
        for assumption in step.needs | ({step.ends} - {None}):
            for label in step.premises:
                if assumption not in argument.steps[label].needs:
                    yield argument.steps[label], assumption
        # A contradiction gives the step's own formula under the assumption that it refutes.
        if step.rule == "contradiction":
            yield step, step.ends


def check_carried(argument):
    printed = set(check(argument.statement, source=argument.source))

    # Each step that's needed is there, under its own assumptions and no others.
    for step in argument.needed():
        if step.rule not in ("assume", "repeat"):  # These derive nothing.
            assert argument.under(step.needs, step) in printed, step

    # A step is there under another assumption only if it's needed under that one.
    allowed = {argument.under(step.needs, step) for step in argument.needed()}
    for step, other in needed_under(argument):
        allowed.add(argument.under(step.needs | {other}, step))
    for step in argument.steps:
        # An assumption that has been discharged already can't affect it.
        to_come = {later.ends for later in argument.steps[step.label + 1 :]} - {None}
        for others in [set(), *({label} for label in to_come)]:
            formula = argument.under(step.needs | others, step)
            assert formula in allowed or formula not in printed, (step, others)


def has_mixed_step(argument):
    """Whether a step skips an assumption that lies between two that it depends on."""
    open_assumptions = set()
    needed = argument.needed()
    for step in argument.steps:
        open_assumptions = open_assumptions - {step.ends} | step.needs
        skipped = open_assumptions - step.needs
        if step.needs and step in needed:
            if any(min(step.needs) < label < max(step.needs) for label in skipped):
                return True
    return False


drawn = check_each(400, check_carried)
assert sum(map(has_mixed_step, drawn)) >= 40, "too few of the arguments mix their assumptions"
