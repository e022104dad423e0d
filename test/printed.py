"""Checks what the built program prints, as text, with a checker that shares none of its code."""
import os
import re
import subprocess

AXIOMS = {"A1": "CpCqp", "A2": "CCpCqrCCpqCpr", "A3": "CCNpNqCqp"}
ROW = re.compile(r" *(\d+)\. ((?:[CN]|[a-z]\d*)+) +(?:(A[123])|MP (\d+), (\d+))(?: +# (.+))?")
LAWS = {"explosion": "CNpCpq", "clavius": "CCNppp", "self_refutation": "CCpNpNp"}
HEADING = re.compile(r"Stage (\d+), (before step \w+|at the end): (?:(.+) )?\|- (\w+)")
STAGE_ROW = re.compile(r" *(\d+)\. (\w+)  +(.+)")
OPERAND = re.compile(r"([CN]*)[a-z]\d*")


def formula_end(text, at):
    owed = 1
    while owed:
        operand = OPERAND.match(text, at)
        owed += operand[1].count("C") - 1
        at = operand.end()
    return at


def is_instance(schema, formula):
    values, at = {}, 0
    for symbol in schema:
        is_operator = symbol in "CN"
        end = at + 1 if is_operator else formula_end(formula, at)
        part = formula[at:end]
        if part != (symbol if is_operator else values.setdefault(symbol, part)):
            return False
        at = end
    return at == len(formula)


def run_program(arguments, source, seconds=120):
    command = [os.environ["PROGRAM"], *arguments]
    return subprocess.run(command, input=source, capture_output=True, text=True, timeout=seconds)


def check(conclusion, arguments=(), source="", stderr=""):
    """Runs the program, checks its proof, and returns that proof's formulas."""
    run = run_program(arguments, source)
    assert run.returncode == 0 and run.stderr == stderr, run.stderr
    formulas, unused = [], set()
    for number, row in enumerate(run.stdout.splitlines(), 1):
        printed_number, formula, axiom, major, minor, _ = ROW.fullmatch(row).groups()
        assert int(printed_number) == number, row
        if axiom:
            assert is_instance(AXIOMS[axiom], formula), row
        else:
            major, minor = int(major), int(minor)
            assert 0 < major < number and 0 < minor < number, row
            assert formulas[major - 1] == "C" + formulas[minor - 1] + formula, row
            unused -= {major, minor}
        formulas.append(formula)
        unused.add(number)
    assert formulas[-1] == conclusion
    assert len(set(formulas)) == len(formulas), "a formula is repeated"
    assert unused == {len(formulas)}, "a line isn't needed"
    return formulas


def check_stages(conclusion, arguments=(), source="", lemmas={}, stderr=""):
    """Runs the program, checks each stage by itself, and returns each one's number of rows."""
    run = run_program(["--stages", *arguments], source)
    assert run.returncode == 0 and run.stderr == stderr, run.stderr
    schemas = dict(AXIOMS)
    schemas.update({f"Law {name}": law for name, law in LAWS.items()})
    schemas.update({f"Lemma {name}": lemma for name, lemma in lemmas.items()})
    stages = [stage.splitlines() for stage in run.stdout.split("\n\n")]
    for number, (heading, *rows) in enumerate(stages, 1):
        printed_number, place, assumptions, formula = HEADING.fullmatch(heading).groups()
        assert int(printed_number) == number, heading
        assert (place == "at the end") == (assumptions is None) == (number == len(stages)), heading
        check_stage(rows, assumptions.split(", ") if assumptions else [], formula, schemas)
    assert formula == conclusion
    return [len(stage) - 1 for stage in stages]


def check_stage(rows, assumptions, conclusion, schemas):
    formulas, unused = [], set()
    for number, row in enumerate(rows, 1):
        printed_number, formula, reason = STAGE_ROW.fullmatch(row).groups()
        assert int(printed_number) == number, row
        if reason == "Hyp":
            assert formula in assumptions, row
        elif reason in schemas:
            assert is_instance(schemas[reason], formula), row
        else:
            major, minor = map(int, re.fullmatch(r"MP (\d+), (\d+)", reason).groups())
            assert 0 < major < number and 0 < minor < number, row
            assert formulas[major - 1] == "C" + formulas[minor - 1] + formula, row
            unused -= {major, minor}
        formulas.append(formula)
        unused.add(number)
    assert formulas[-1] == conclusion
    assert len(set(formulas)) == len(formulas), "a formula is repeated"
    assert unused == {len(formulas)}, "a row isn't needed"
