#!/usr/bin/env python3
"""Draws libraries with lemmas that are far too long to write out. A run that doesn't print them
has to be quick, print what it would without them, and still refuse a wrong step in any."""
import random
from collections import Counter
from dataclasses import dataclass

from arguments import nested
from printed import run_program

SECONDS = 20  # A run takes a fraction of one, unless it writes out a lemma that's too long.
IDENTITY = ["h. assume p", "z. Cpp by discharge h, h"]
seen = Counter()


@dataclass
class Lemma:
    """Each one states Cpp, so any can cite any other."""

    name: str
    steps: list
    needs: frozenset = frozenset()  # the lemmas that its used steps lead to
    is_long: bool = False
    unused: tuple = ()  # steps that go before the others


def source_of(lemmas):
    rows = ([f"lemma {each.name}: Cpp", *each.unused, *each.steps] for each in lemmas)
    return "\n".join(row for lemma in rows for row in lemma)


def doubling(count):
    """These are long because of the lemmas that they cite."""
    lemmas = [Lemma("d0", IDENTITY)]
    for at in range(1, count + 1):
        steps = [f"1. CCppCpp by d{at - 1}", "2. CpCCppCpp by A1 1", "3. CpCCCppCppp by A1"]
        lemmas.append(Lemma(f"d{at}", [*steps, "4. Cpp by A2 3, 2"], is_long=True))
    return lemmas


def citing(draw, name, earlier):
    one, other, idle = (draw.choice(earlier) for _ in range(3))
    ways = [
        ([one], ["z. Cpp by {0}"]),
        ([one, other], ["a. Cpp by {0}", "z. Cpp by {1} a"]),
        ([one], ["h. assume p", "a. p by {0} h", "z. Cpp by discharge h, a"]),
        ([one], ["h. assume NCpp", "a. Cpp by {0}", "z. Cpp by contradiction h, a, h"]),
    ]
    cited, steps = draw.choice(ways)
    return Lemma(
        name,
        [step.format(*(each.name for each in cited)) for step in steps],
        frozenset().union(*({each.name, *each.needs} for each in cited)),
        any(each.is_long for each in cited),
        draw.choice([(), (f"u. Cqq by {idle.name}",), ("u. Cqq by d40", "v. Cqq by repeat u")]),
    )


def printed(arguments, lemmas):
    run = run_program(["--explain", *arguments], source_of(lemmas), SECONDS)
    assert run.returncode == 0 and run.stderr == "", run.stderr
    return run.stdout


def check_library(draw, long_ones):
    lemmas = [Lemma("first", IDENTITY), Lemma("second", IDENTITY), long_ones[-1]]
    for at in range(8):
        lemmas.append(citing(draw, f"l{at}", lemmas))
    library = long_ones[:-1] + lemmas

    at = draw.randrange(len(lemmas))
    shown = lemmas[at]
    show, alone = ["--show", shown.name], Lemma(shown.name, shown.steps)
    stand_ins = [Lemma(each.name, IDENTITY) for each in library[: len(long_ones) - 1 + at]]
    assert printed(["--stages", *show], library) == printed(["--stages"], [*stand_ins, alone])
    if not shown.is_long:
        needed = [Lemma(each.name, each.steps) for each in lemmas if each.name in shown.needs]
        assert printed(show, library) == printed([], [*needed, alone])
    seen["long" if shown.is_long else "through others" if len(shown.needs) > 2 else "short"] += 1

    rows = source_of(library).split("\n")
    wrong = draw.choice([at for at, row in enumerate(rows) if " by " in row])
    rows[wrong] = rows[wrong].replace(". ", ". N", 1)
    run = run_program([*draw.choice([[], ["--stages"]]), *show], "\n".join(rows), SECONDS)
    assert (run.returncode, run.stdout) == (1, ""), rows[wrong]
    assert run.stderr.startswith(f"unassume: <stdin>:{wrong + 1}: "), run.stderr


def deep_nesting(depth):
    """Removing these assumptions would take gigabytes, whether the steps are used or not."""
    _, steps = nested(depth)
    short = Lemma("short", IDENTITY)
    used = Lemma("used", [*steps, "a. Cpp by short", "z. Cpp by A1 a, d0"])
    unused = Lemma("short", IDENTITY, unused=steps)
    for mode in [], ["--stages"]:
        assert printed([*mode, "--show", "short"], [short, used]) == printed(mode, [short])
        assert printed(mode, [unused]) == printed(mode, [short])


def long_chain(count):
    """Each lemma is needed only through the next one."""
    lemmas = [Lemma("l0", IDENTITY)]
    lemmas += [Lemma(f"l{at}", [f"z. Cpp by l{at - 1}"]) for at in range(1, count + 1)]
    assert len(printed([], lemmas).splitlines()) == 5


for seed in range(200):
    check_library(random.Random(seed), doubling(40))
assert len(seen) == 3 and min(seen.values()) >= 10, seen
deep_nesting(500)
long_chain(100_000)
