#!/usr/bin/env python3
"""Checks what --subst prints by itself, and compares it with a model that edits the plain output."""
import os
import random
import re
import subprocess
from collections import Counter
from pathlib import Path

from arguments import LEMMAS, check_each
from printed import check, check_stages, read_rows, run_program

VARIABLE = re.compile(r"[a-z]\d*")
seen = Counter()


def replaced(text, values):
    return VARIABLE.sub(lambda name: values.get(name[0], name[0]), text)


def option(values):
    return ["--subst", ", ".join(f"{name}/{formula}" for name, formula in values.items())]


def model_rows(plain_rows, values):
    _, formulas, reasons, premises, notes = zip(*read_rows(plain_rows, explained=True))
    formulas = [replaced(formula, values) for formula in formulas]
    same = {}
    for at, formula in enumerate(formulas):
        same.setdefault(formula, []).append(at)
    first = [same[formula][0] for formula in formulas]
    needed = {first[-1]}
    for at in reversed(range(len(formulas))):
        if at in needed:
            needed.update(first[cited] for cited in premises[at])
    numbers = {at: number for number, at in enumerate(sorted(needed), 1)}
    seen["merged" if len(same) < len(formulas) else "row for row"] += 1
    seen["left out"] += len(needed) < len(same)
    seen["ends early"] += first[-1] < len(formulas) - 1

    digits = len(str(len(needed)))
    width = max((len(formulas[at]) for at in needed if len(formulas[at]) <= 60), default=0)
    named = [len(reasons[at]) for at in needed if not premises[at]]
    reason_width = max(5 + 2 * digits, *named)
    for at, number in numbers.items():
        cited = ", ".join(str(numbers[first[each]]) for each in premises[at])
        reason = f"MP {cited}" if cited else reasons[at]
        steps = [notes[each] for each in same[formulas[at]] if notes[each].startswith("step")]
        note = steps[0] if steps else notes[at]
        seen["renamed"] += note != notes[at]
        seen["two steps"] += len(steps) > 1
        yield f"{number:>{digits}}. {formulas[at]:<{width}}  {reason:<{reason_width}}  # {note}\n"


def model(plain, values):
    rows = plain.splitlines()
    if not rows[0].startswith("Stage"):
        return "".join(model_rows(rows, values))
    place, sequent = rows[0].split(":")
    return f"{place}:{replaced(sequent, values)}\n" + "".join(model_rows(rows[1:], values))


def warning(plain, shown):
    """What standard error has to say, given the output without --subst and with it."""
    before, after = (len(re.findall(r"(?m)^ *\d+\. ", text)) for text in (plain, shown))
    seen["fewer rows" if after < before else "every row"] += 1
    line = f"unassume: --subst makes some rows the same, which leaves {after} of {before} rows\n"
    return line if after < before else ""


def check_values(argument, values):
    subst, source = option(values), argument.source
    conclusion = replaced(argument.statement, values)
    for mode in [], ["--stages"]:
        plain = run_program([*mode, "--explain"], source).stdout
        explained = run_program([*mode, "--explain", *subst], source).stdout
        assert explained == "\n".join(model(part, values) for part in plain.split("\n\n")), subst
        assert run_program([*mode, *subst], source).stdout == re.sub(" +# .*", "", explained), subst
        stderr = warning(plain, explained)
        if mode:
            check_stages(conclusion, subst, source, LEMMAS, stderr)
        else:
            check(conclusion, subst, source, stderr)


def check_argument(argument):
    draw = random.Random(argument.source)
    names = sorted(set(VARIABLE.findall(argument.statement)))
    some = draw.sample(names, draw.randint(1, len(names)))
    forms = ["{}", "N{}", "C{}a", "CNa1{}"]
    check_values(argument, {name: draw.choice(forms).format(draw.choice(names)) for name in some})
    # With so few formulas, rows often become the same.
    check_values(argument, {name: draw.choice(["p", "p", "p", "Np", "Cpp"]) for name in names})


def deepest():
    """A formula at the limit of nesting goes in a place that's at that limit too."""
    deep = "N" * 998 + "p"
    source = f"theorem t: C{deep}Cq{deep}\n1. C{deep}Cq{deep} by A1"
    values = {"p": "Ca" * 1000 + "a"}
    check(replaced(f"C{deep}Cq{deep}", values), option(values), source)


def many_variables(count):
    """The steps are joined in pairs, since a chain of them would be nested too deep."""
    names = [f"q{at}" for at in range(count)]
    formulas = [f"C{name}C{name}{name}" for name in names]
    steps = [f"{at}. {formula} by A1" for at, formula in enumerate(formulas)]
    for at in range(0, 2 * count - 2, 2):
        formulas.append(f"CN{formulas[at]}{formulas[at + 1]}")
        steps.append(f"{len(steps)}. {formulas[-1]} by second {at}, {at + 1}")
    statement = formulas[-1]
    lemma = "lemma second: CpCqCNpq\n1. CqCNpq by A1\n2. CpCqCNpq by A1 1"
    source = "\n".join([lemma, f"theorem t: {statement}", *steps])
    size = len(check(statement, source=source))
    apart, alike = {name: f"N{name}" for name in names}, {name: "p" for name in names}
    assert len(check(replaced(statement, apart), option(apart), source)) == size
    stderr = warning(*(run_program(subst, source).stdout for subst in ([], option(alike))))
    assert len(check(replaced(statement, alike), option(alike), source, stderr)) < 100


def reader_goes_away(mode):
    """After `| head`, the rows that were shown may be fewer, so that has been said already."""
    source = (Path(__file__).resolve().parent.parent / "examples" / "lemmas.proof").read_text()
    arguments = [*mode, "--show", "syllogism", "--subst", "r/q"]
    whole = run_program(arguments, source)
    assert " of " in whole.stderr, whole
    reader, writer = os.pipe()
    os.close(reader)
    command = [os.environ["PROGRAM"], *arguments]
    cut = subprocess.run(command, input=source, stdout=writer, stderr=subprocess.PIPE, text=True)
    os.close(writer)
    assert cut.stderr == whole.stderr, cut


check_each(250, check_argument)
assert len(seen) == 8 and min(seen.values()) >= 10, seen
deepest()
many_variables(4096)
reader_goes_away([])
reader_goes_away(["--stages"])
