"""Checks what the built program prints, as text, with a checker that shares none of its code."""
import os
import re
import subprocess
from typing import NamedTuple

AXIOMS = {"A1": "CpCqp", "A2": "CCpCqrCCpqCpr", "A3": "CCNpNqCqp"}
LAWS = {"explosion": "CNpCpq", "clavius": "CCNppp", "self_refutation": "CCpNpNp"}
HEADING = re.compile(r"Stage (\d+), (before step \w+|at the end): (?:(.+) )?\|- (\w+)")
ROW = re.compile(
    r" *(\d+)\. ((?:[CN]|[a-z]\d*)+)"
    r"  +(A[123]|Hyp|(?:Lemma|Law) \S+|MP (\d+), (\d+))(?:  +# (.+))?"
)
SYMBOL = re.compile(r"[CN]|[a-z]\d*")
OPERAND = re.compile(r"([CN]*)[a-z]\d*")


class Row(NamedTuple):
    number: int
    formula: str
    reason: str
    premises: tuple  # the positions of the rows that MP cites, counted from 0
    note: str


def read_rows(lines, explained):
    """Every row has to have a note if `explained` is true, and otherwise none may."""
    rows = []
    for line in lines:
        number, formula, reason, major, minor, note = ROW.fullmatch(line).groups()
        assert int(number) == len(rows) + 1 and (note is not None) == explained, line
        premises = (int(major) - 1, int(minor) - 1) if major else ()
        rows.append(Row(int(number), formula, reason, premises, note))
    return rows


def formula_end(text, at):
    owed = 1
    while owed:
        operand = OPERAND.match(text, at)
        owed += operand[1].count("C") - 1
        at = operand.end()
    return at


def is_instance(schema, formula):
    values, at = {}, 0
    for symbol in SYMBOL.findall(schema):
        is_operator = symbol in "CN"
        end = at + 1 if is_operator else formula_end(formula, at)
        part = formula[at:end]
        if part != (symbol if is_operator else values.setdefault(symbol, part)):
            return False
        at = end
    return at == len(formula)


def run_program(arguments, source, seconds=120):
    command = [os.environ["PROGRAM"], *arguments]
    return subprocess.run(command, input=source, capture_output=True, text=True, timeout=seconds)


def check(conclusion, arguments=(), source="", stderr=""):
    """Runs the program, checks its proof, and returns that proof's formulas."""
    run = run_program(arguments, source)
    assert run.returncode == 0 and run.stderr == stderr, run.stderr
    return check_rows(read_rows(run.stdout.splitlines(), "--explain" in arguments), conclusion)


def check_stages(conclusion, arguments=(), source="", lemmas={}, stderr=""):
    """Runs the program, checks each stage by itself, and returns each one's number of rows."""
    run = run_program(["--stages", *arguments], source)
    assert run.returncode == 0 and run.stderr == stderr, run.stderr
    schemas = dict(AXIOMS)
    schemas.update({f"Law {name}": law for name, law in LAWS.items()})
    schemas.update({f"Lemma {name}": lemma for name, lemma in lemmas.items()})
    stages = [stage.splitlines() for stage in run.stdout.split("\n\n")]
    for number, (heading, *lines) in enumerate(stages, 1):
        printed_number, place, assumptions, formula = HEADING.fullmatch(heading).groups()
        assert int(printed_number) == number, heading
        assert (place == "at the end") == (assumptions is None) == (number == len(stages)), heading
        rows = read_rows(lines, "--explain" in arguments)
        check_rows(rows, formula, schemas, assumptions.split(", ") if assumptions else [])
    assert formula == conclusion
    return [len(stage) - 1 for stage in stages]


def check_rows(rows, conclusion, schemas=AXIOMS, assumptions=()):
    """Checks a proof or a stage, and returns its formulas."""
    formulas, unused = [], set()
    for at, row in enumerate(rows):
        if row.premises:
            major, minor = row.premises
            assert 0 <= major < at and 0 <= minor < at, row
            assert formulas[major] == "C" + formulas[minor] + row.formula, row
            unused -= {major, minor}
        elif row.reason == "Hyp":
            assert row.formula in assumptions, row
        else:
            assert row.reason in schemas and is_instance(schemas[row.reason], row.formula), row
        formulas.append(row.formula)
        unused.add(at)
    assert formulas[-1] == conclusion
    assert len(set(formulas)) == len(formulas), "a formula is repeated"
    assert unused == {len(formulas) - 1}, "a row isn't needed"
    return formulas
