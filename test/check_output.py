#!/usr/bin/env python3
"""Checks the printed proofs of the examples, and of very large arguments."""
from pathlib import Path

from arguments import nested, under_assumptions
from printed import check, check_stages, is_instance

EXAMPLES = Path(__file__).resolve().parent.parent / "examples"


def check_theorem(theorem, lemmas=""):
    statement, lines = theorem
    return check(statement, source="\n".join([lemmas, f"theorem t: {statement}", *lines]))


def examples():
    lemmas = EXAMPLES / "lemmas.proof"
    check("Cpp", [lemmas, "--show", "identity"])
    check("CCpqCCqrCpr", [lemmas, "--show", "syllogism"])
    check("CpCNpq", [lemmas, "--show", "duns_scotus"])
    check("CCpqCNqNp", [lemmas])
    check("CrCqCpp", [EXAMPLES / "carried.proof"])
    peirce = [lemmas, EXAMPLES / "peirce.proof"]
    assert check("CCCpqpp", peirce) == check("CCCpqpp", [*peirce, "--explain"])
    assert check_stages("CCCpqpp", peirce, lemmas={"duns_scotus": "CpCNpq"}) == [5, 9, 17, 27]
    assert len(check_stages("CCpqCNqNp", [lemmas])) == 4


def numbered_variables():
    """In a lemma's statement, p10 is one variable, and isn't p1 or p."""
    source = """
        lemma osłabienie: p10 -> p1 -> p10
          1. p10 -> p1 -> p10 by A1
        theorem t: ~p1 -> p10 -> ~p1
          1. assume ~p1
          2.   p10 -> ~p1 by osłabienie 1
          3. ~p1 -> p10 -> ~p1 by discharge 1, 2
    """
    lemmas = {"osłabienie": "Cp10Cp1p10"}
    assert check_stages("CNp1Cp10Np1", ["--explain"], source, lemmas) == [3, 1]
    assert not is_instance("Cp10Cp1p10", "CpCqq")


def deep_nesting(depth):
    """The textbook construction triples the proof for each assumption, which is far too slow."""
    assert len(check_theorem(nested(depth))) < 5 * depth**2


def independent_steps(count, depth):
    """Steps that use no assumption are printed as they are, and each assumption adds two lines."""
    formulas = ["CpCqp"]
    steps = ["s0. CpCqp by A1"]
    for at in range(1, count + 1):
        derived = f"Cq{at}{formulas[-1]}"
        formulas += ["C" + formulas[-1] + derived, derived]
        steps += [f"a{at}. {formulas[-2]} by A1", f"s{at}. {derived} by mp a{at}, s{at - 1}"]
    assumptions = [f"r{at}" for at in range(depth)]
    printed = check_theorem(under_assumptions(assumptions, steps, f"s{count}", formulas[-1]))
    assert printed[: len(formulas)] == formulas and len(printed) == len(formulas) + 2 * depth


def long_chain(count):
    """Each step depends on the one before it, and all of them on the assumption."""
    lemmas = """
        lemma advance: q -> (q -> p) -> r -> p
        1. assume q
        2.   assume q -> p
        3.     p by mp 2, 1
        4.     r -> p by A1 3
        5.   (q -> p) -> r -> p by discharge 2, 4
        6. q -> (q -> p) -> r -> p by discharge 1, 5
    """
    steps = ["s0. CCq0Cpq0p by repeat h0"]
    for at in range(1, count + 1):
        steps += [
            f"a{at}. Cq{at - 1}Cpq{at - 1} by A1",
            f"s{at}. CCq{at}Cpq{at}p by advance a{at}, s{at - 1}",
        ]
    theorem = under_assumptions(["CCq0Cpq0p"], steps, f"s{count}", f"CCq{count}Cpq{count}p")
    assert len(check_theorem(theorem, lemmas)) > count


def lemma_tower(height):
    """Each lemma uses the one before it twice, so without sharing the proof would double."""
    lemmas, formula = ["lemma l0: CpCqp", "1. CpCqp by A1"], "CpCqp"
    for at in range(1, height + 1):
        taller = f"Cq{at}{formula}"
        lemmas += [
            f"lemma l{at}: {taller}",
            f"1. {formula} by l{at - 1}",
            f"2. {formula} by l{at - 1}",
            f"3. {formula} by A1 1, 2",
            f"4. {taller} by A1 3",
        ]
        formula = taller
    assert len(check(formula, source="\n".join(lemmas))) == 2 * height + 1


def long_first_try(count):
    """A step that only unused steps cite is unused too, however long the chain."""
    steps = ["theorem t: CCqpCpCqp", "a. CpCqp by A1", "s0. CCqpCpCqp by A1 a"]
    steps += [f"s{at}. CCqpCpCqp by repeat s{at - 1}" for at in range(1, count + 1)]
    assert len(check("CCqpCpCqp", source="\n".join(steps))) == 3
    assert len(check("CCqpCpCqp", source="\n".join([*steps, "again. CCqpCpCqp by A1"]))) == 1


def many_stages(count):
    """A short stage takes little time, however much has been derived before it."""
    steps = ["theorem t: CpCqp", "s0. CpCqp by A1"]
    for at in range(1, count + 1):
        steps += [
            f"h{at}. assume r{at}",
            f"d{at}. Cr{at}r{at} by discharge h{at}, h{at}",
            f"s{at}. CpCqp by A1 s{at - 1}, d{at}",
        ]
    assert check_stages("CpCqp", source="\n".join(steps)) == [1] * (count + 1)


def long_stage(count):
    """Each step rests on the one before it, and derives the same formula again."""
    steps = ["theorem t: CCppCpp", "h. assume Cpp", "s0. assume p"]
    steps += [f"s{at}. p by mp h, s{at - 1}" for at in range(1, count + 1)]
    steps += [f"a. Cpp by discharge s0, s{count}", "b. CCppCpp by discharge h, a"]
    source = "\n".join(steps)
    assert check_stages("CCppCpp", source=source) == [1, 1, len(check("CCppCpp", source=source))]


examples()
numbered_variables()
deep_nesting(60)
independent_steps(200, 50)
long_chain(5_000)
lemma_tower(100)
long_first_try(200_000)
many_stages(100_000)
long_stage(100_000)
