#!/usr/bin/env python3
"""Checks random formulas in random scripts, in two ways.

Python has to give a formula the same values in the shortened script as in the original. And the
answer has to be the one for a variable that a new statement assigns the formula to, less that statement.

    formulas.py [FIRST_SEED COUNT]
"""
import builtins
import random
import re
import sys

sys.dont_write_bytecode = True
from harness import (check_inputs, check_shares, check_values, inputs_of, kept_lines, run, seeds, shorten, showing,
                     table, wherefrom)
from random_scripts import PRELUDE, RISKY, TANGLE, Topic, Writer, random_script

FORMS = ["$I + 1", "$I * $I", "$L[:]", "($I, $L)", "$D.copy()", "$P.n", "$P.total", "$P.add($I).rows", "groups[$K]",
         'f"{$I:>{$I % 3}} {$L}"', "fn($I)", "next(it, 0)", "[v * $I for v in $L[:3]]", "vendor.grow($L) or $L",
         "vendor.scaled($I)", "len(open('wet.txt').read()) + $I", "len(vendor.load('dry.txt'))", *RISKY]
OPTIONS = [[], [], [], ["--no-checks"], ["--read-only", "scaled"]]
UNKNOWN_CALLS = "Unknown calls, assumed to change what they receive"


def random_formula(rng, lines, at):
    # A helper that called itself after each line would never end.
    helpers = [f"{name}($I, $L)" for name in re.findall(r"^def (helper\d)", "\n".join(lines), re.M)
               if not any(line.startswith(f"def {name}") for line in lines[definition_around(lines, at):])]
    return Writer(rng, Topic()).fill(rng.choice(FORMS + helpers * 4))


def definition_around(lines, at):
    top = max(each for each in range(at + 1) if not lines[each].startswith(" "))
    return top if lines[top].startswith("def") else len(lines)


def findings(short):
    heading = [line[2:] for line in short]
    return inputs_of(short), table(heading, UNKNOWN_CALLS) if f"{UNKNOWN_CALLS}:" in heading else []


def check_against_statement(lines, at, formula, options, short):
    added = at + 2
    indent = re.match(" *", lines[at]).group()
    model = shorten(lines[:at + 1] + [f"{indent}asked = {formula}"] + lines[at + 1:], at + 1, "asked", *options)
    with showing("with a statement", "\n".join(short), "\n".join(model)):
        assert kept_lines(short) == {line - (line > added) for line in kept_lines(model) - {added}}
        for rows, expected in zip(findings(short), findings(model)):
            # The new statement is itself an input if it assigns a constant.
            assert set(rows) == {(kind, line - (line >= added), text) for kind, line, text in expected
                                 if (kind, line) != ("fixed in script", added)}


def check(seed):
    """Returns what share of the lines was kept for each figure."""
    rng = random.Random(f"formulas {seed}")
    lines = random_script(rng)
    simple = [at for at in range(len(PRELUDE), len(lines))
              if not re.match(r" *(break|continue|return|raise|assert|sys.exit|global)|.*:$", lines[at])]
    tangle = TANGLE if seed % 10 == 0 else []
    shares = []
    for at in [len(lines) - 1, rng.choice(simple), rng.choice(simple)]:
        formula, options = random_formula(rng, lines, at), rng.choice(OPTIONS)
        original = run(lines, at, formula)
        if not original.values:
            continue
        with showing(f"seed {seed}, {formula}:{at + 1} {options}", "\n".join(lines)):
            short = shorten(lines + tangle, at, formula, *options)
            check_against_statement(lines + tangle, at, formula, options, short)
            if "--no-checks" not in options or not original.has_raised:
                check_values(original, short, formula)
                check_inputs(original, short, formula)
        shares.append(len(kept_lines(short)) / len(lines))
    return shares


if __name__ == "__main__":
    # Each of Python's own names can be used, though the script mentions none.
    wherefrom(["pass"], ", ".join(dir(builtins)) + ":1")

    check_shares(check, seeds(150), average_below=0.5)
