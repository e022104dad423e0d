#!/usr/bin/env python3
"""Checks each stage of drawn arguments by itself, and compares the whole output with a model's."""
import random
import re
from collections import Counter
from dataclasses import replace

from arguments import LEMMAS, check_each, source_of
from printed import check_stages, run_program
from stages_model import Model

seen = Counter()


def used(steps):
    labels = {steps[-1].label}
    for step in reversed(steps):
        if step.label in labels:
            labels.update([*step.premises, step.ends])
    return [step for step in steps if step.label in labels]


def with_coincidences(steps):
    """The same argument with few variables, so that its formulas are often derived twice."""
    choice, values = random.Random(len(steps)).choice, {}

    def value(variable):
        return values.setdefault(variable[0], choice(["p", "p", "p", "Np", "Cpp", "CpCpp"]))

    return [replace(step, formula=re.sub(r"[a-z]\d+", value, step.formula)) for step in steps]


def check_steps(steps):
    source = source_of(steps[-1].formula, steps)
    check_stages(steps[-1].formula, source=source, lemmas=LEMMAS)

    model = Model(used(steps))
    explained = run_program(["--stages", "--explain"], source).stdout
    assert explained == model.text(), source
    assert run_program(["--stages"], source).stdout == re.sub(" +# .*", "", explained), source

    if all(step.rule not in ("both", "contradiction") for step in used(steps)):
        last_rows = explained.split("\n\n")[-1].split("\n", 1)[1]
        assert last_rows == run_program(["--explain"], source).stdout, source
        seen["plain"] += 1

    supports = [model.support(last) for *_, last in model.stages]
    seen["twice"] += any(len({row.formula for row in rows}) < len(rows) for rows in supports)
    seen["unused"] += used(steps) != steps
    seen.update(set(re.findall(r"Law \w+|Lemma \w+", explained)))


def end_with_clavius(argument):
    """The drawn contradictions all negate their assumption, so this adds the other kind."""
    last, goal = argument.steps[-1], argument.variable("h")
    outer, denial = argument.add(f"NN{goal}", "assume"), argument.add(f"N{goal}", "assume")
    refuted = argument.add(goal, "contradiction", [denial, outer], ends=denial.label)
    argument.close(outer, argument.both(refuted, last))


def check_argument(argument):
    if argument.random.random() < 0.2:
        end_with_clavius(argument)
    check_steps(argument.steps)
    check_steps(with_coincidences(argument.steps))


check_each(250, check_argument)
assert len(seen) == 7 and min(seen.values()) >= 20, seen
