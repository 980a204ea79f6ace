#!/usr/bin/env python3
"""Checks the built program against Python itself, on random scripts.

Each script and its shortened form are run, and have to give the figure the same values. The
shortened one also has to be made of the original's statements, in their order and their blocks.

    same_value.py [FIRST_SEED COUNT]
"""
import ast
import contextlib
import io
import multiprocessing
import os
import random
import re
import subprocess
import sys
import tempfile
import types

sys.dont_write_bytecode = True
from random_scripts import FIGURES, PRELUDE, random_script

# Code that the program knows nothing about.
VENDOR = """
scale = 1
def set_scale(n):
    global scale
    scale = n
def scaled(n): return n * scale % 7
def same(rows): return rows
def grow(rows): rows.append(scale)
def put(grid, rows): grid.insert(0, rows)
def poke(pit): pit.add(1)
def apply(function, n): return function(n)
"""


def run(lines, at, name):
    """Returns the values that a variable has after lines[at], and whether nothing raised by accident."""
    indent = re.match(" *", lines[at]).group()
    source = "\n".join(lines[:at + 1] + [f"{indent}record({name})"] + lines[at + 1:])
    values, accidents = [], []
    sys.modules["vendor"] = types.ModuleType("vendor")
    exec(VENDOR, vars(sys.modules["vendor"]))

    def watch(frame, event, details):
        if event == "exception" and frame.f_code.co_filename == "script":
            if str(details[1]) != "stop" and details[0] not in (StopIteration, GeneratorExit):
                accidents.append(details[1])
        return watch

    code = compile(source, "script", "exec")
    sys.settrace(watch)
    with contextlib.suppress(Exception, SystemExit), contextlib.redirect_stdout(io.StringIO()):
        exec(code, {"record": lambda value: values.append(shown(value)), "__name__": "__main__"})
    sys.settrace(None)
    return values, not accidents


def shown(value):
    if isinstance(value, dict):
        return [(key, shown(each)) for key, each in value.items()]
    if isinstance(value, list):
        return [shown(each) for each in value]
    return value if isinstance(value, int) else repr(value)


def blocks_around(source):
    """Maps each statement's line to its parent's line and the part of it that holds the statement."""
    places = {}
    for parent in ast.walk(ast.parse(source)):
        for field in ("body", "handlers", "orelse", "finalbody", "cases"):
            children = getattr(parent, field, [])
            for child in children if isinstance(children, list) else []:
                places[line_of(child)] = (line_of(parent), field)
    return places


def line_of(node):
    return node.pattern.lineno if isinstance(node, ast.match_case) else getattr(node, "lineno", 0)


def check_structure(lines, short):
    origins = {0: 0}
    for at, line in enumerate(short, 1):
        if found := re.fullmatch(r"( *[^ #].*)  # line (\d+)( <- \w+)?", line):
            origin = int(found[2])
            assert found[1] == lines[origin - 1] or found[1].strip() == "pass" and found[3], f"{line} was reworded"
            assert origin > max(origins.values()), f"{line} is out of order"
            origins[at] = origin
        else:
            assert re.fullmatch(r"#.*| *(pass|else:|finally:|@\w+|)", line), f"{line} is new"
    before, after = blocks_around("\n".join(lines)), blocks_around("\n".join(short))
    for at, (parent, field) in after.items():
        assert at not in origins or before[origins[at]] == (origins[parent], field), f"{short[at - 1]} has moved"
    return len(origins) - 1


def check(seed):
    """Returns how many figures had a value, and what share of the statements each kept."""
    rng = random.Random(seed)
    lines = random_script(rng)
    simple = [at for at in range(len(PRELUDE), len(lines))
              if not re.match(r" *(break|continue|return|raise|assert|sys.exit|global)|.*:$", lines[at])]
    shares = []
    with tempfile.NamedTemporaryFile("w", suffix=".py", dir=".") as file:
        file.write("\n".join(lines))
        file.flush()
        assigned = re.findall(r"^ *(%s)\b" % "|".join(FIGURES), "\n".join(lines[len(PRELUDE):]), re.M)
        for at in [len(lines) - 1, len(lines) - 1, rng.choice(simple), rng.choice(simple)]:
            name = rng.choice(FIGURES + assigned * 3)
            expected, is_deliberate = run(lines, at, name)
            if not expected:
                continue
            done = subprocess.run([os.environ["PROGRAM"], file.name, f"{name}:{at + 1}"],
                                  capture_output=True, text=True, timeout=120)
            try:
                assert done.returncode == 0, done.stderr
                short = done.stdout.splitlines()
                shares.append(check_structure(lines, short) / len(lines))
                values, _ = run(short, next(i for i, line in enumerate(short) if " <- " in line), name)

                # After an accident that the original didn't get past, the shortened script may go on.
                assert (values if is_deliberate else values[:len(expected)]) == expected, f"{values} != {expected}"
            except AssertionError as error:
                sys.stderr.write("\n".join(lines) + f"\n\n{done.stdout}\n")
                raise AssertionError(f"seed {seed}, {name}:{at + 1}: {error}") from None
    return shares


if __name__ == "__main__":
    first, count = map(int, sys.argv[1:] or (0, 200))
    with multiprocessing.Pool(4) as pool:
        shares = sum(pool.imap(check, range(first, first + count)), [])
    average = sum(shares) / len(shares)
    print(f"{len(shares)} figures kept their values, with {average:.0%} of the lines")

    # Keeping everything would give the same values too.
    assert len(shares) > count and average < 0.5
