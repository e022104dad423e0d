#!/usr/bin/env python3
"""Spoils correct arguments, and compares each verdict with a plain checker's, which follows
README.md."""
import re
from collections import Counter
from dataclasses import replace

from arguments import BOTH, LEMMAS, check_each, source_of
from printed import AXIOMS, check, check_stages, is_instance, run_program

CITABLE = {**AXIOMS, **LEMMAS}
HEADING_LINE = BOTH.count("\n") + 1


def follows(step, cited, supposed):
    if step.rule == "assume":
        return True
    if step.rule == "repeat":
        return cited == [step.formula]
    if step.rule == "mp":
        return any(major == f"C{minor}{step.formula}" for major, minor in (cited, cited[::-1]))
    if step.rule == "discharge":
        return step.formula == f"C{supposed}{cited[0]}"
    if step.rule == "contradiction":
        is_opposite = step.formula == f"N{supposed}" or supposed == f"N{step.formula}"
        return is_opposite and any(no == f"N{yes}" for yes, no in (cited, cited[::-1]))
    instance = "".join(f"C{premise}" for premise in cited) + step.formula
    return is_instance(CITABLE[step.rule], instance)


def first_mistake(statement, steps):
    """The line that's at fault and the kind of fault, or None."""
    labels = set()
    boxes = [(None, None, {})]  # each open assumption's label and line, and the steps inside it
    for line, step in enumerate(steps, HEADING_LINE + 1):
        visible = {label: formula for *_, box in boxes for label, formula in box.items()}
        if step.label in labels:
            return line, "label"
        if any(label not in visible for label in step.premises):
            return line, "scope"
        if step.ends is not None and boxes.pop()[0] != step.ends:
            return line, "nesting"
        if not follows(step, [visible[label] for label in step.premises], visible.get(step.ends)):
            return line, "rule"
        if step.rule == "assume":
            boxes.append((step.label, line, {}))
        boxes[-1][2][step.label] = step.formula
        labels.add(step.label)
    if len(boxes) > 1:
        return boxes[-1][1], "open"
    return None if steps[-1].formula == statement else (HEADING_LINE + len(steps), "statement")


def spoiled(argument):
    """Most of these steps have the right formula, so that only their place can be wrong."""
    choice, steps = argument.random.choice, argument.steps
    at = choice(range(len(steps)))
    before, step, after = steps[:at], steps[at], steps[at + 1 :]
    one, other = choice(steps[: at + 1]), choice(steps[: at + 1])
    assumed = choice([each for each in steps[: at + 1] if each.rule == "assume"])
    extra = replace(step, label=len(steps), rule="repeat", formula=one.formula, ends=None)
    repeat = replace(extra, premises=(one.label,))
    discharge = replace(
        repeat, rule="discharge", formula=f"C{assumed.formula}{one.formula}", ends=assumed.label
    )
    premises = tuple(choice([label, other.label]) for label in step.premises)
    return [
        [*before, step, repeat, *after],
        [*before, step, discharge, *after],
        [*before, step, discharge, replace(repeat, label=len(steps) + 1), *after],
        [*before, replace(step, premises=premises), *after],
        [*before, replace(step, formula=other.formula), *after],
        [*before, replace(step, label=other.label), *after],
        [*before, *after[:1], step, *after[1:]],
        [*before, *after],
        [*before, step],
        [*steps, repeat],
        [*steps, replace(extra, rule="A1", formula="CpCqp", premises=())],
    ]


verdicts = Counter()


def check_verdicts(argument):
    for steps in spoiled(argument):
        source = source_of(argument.statement, steps)
        mistake = first_mistake(argument.statement, steps)
        if mistake is None:
            check(argument.statement, source=source)
            check_stages(argument.statement, source=source, lemmas=LEMMAS)
        else:
            run = run_program([], source)
            assert (run.returncode, run.stdout) == (1, ""), (mistake, source)
            assert re.match(f"unassume: <stdin>:{mistake[0]}: ", run.stderr), (mistake, run, source)
            staged = run_program(["--stages"], source)
            assert (staged.returncode, staged.stdout, staged.stderr) == (1, "", run.stderr), source
        verdicts[mistake[1] if mistake else "right"] += 1


check_each(150, check_verdicts)
assert len(verdicts) == 7 and min(verdicts.values()) >= 10, verdicts
