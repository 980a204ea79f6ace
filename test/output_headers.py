#!/usr/bin/env python3
"""Checks random scripts with output headers, against Python and against the same scripts without them.

There, a plain statement opens each header's files, and the block follows it. Both have to get one answer.

    output_headers.py [FIRST_SEED COUNT]
"""
import collections
import random
import re
import sys

sys.dont_write_bytecode = True
from harness import (check_inputs, check_values, flattened, in_parallel, kept_lines, output_headers, run, seeds,
                     shorten, showing)
from random_scripts import Topic, random_figures, random_script

WRITING = Topic(
    prelude=["folder = '.'"],
    statements=["@I = $I", "@L.append($I)", "@I += $I", "@I = sum(open('dry.txt').read().encode()) % 97"],
    headers=["with open('report.txt', 'w') as OUT:", 'with open(f"{folder}/{$I}.log", mode="a") as OUT:',
             "with open('report.txt', 'at') as OUT, open('copy.bin', 'wb'):", "with open('dry.txt', 'w') as OUT:",
             "with open('totals.dat', 'w+') as OUT:"],
)
USES = ["print(a, xs, file=OUT)", "OUT.write(str(b))", "print(c)", "xs.append(OUT.write(str(c)))"]


def with_uses(rng, lines):
    """Gives each header a variable of its own, and starts its block with a statement that may use it."""
    for at, line in enumerate(lines):
        yield line.replace("OUT", f"out{at}")
        if "OUT" in line:
            yield re.match(" *", line).group() + "    " + rng.choice(USES).replace("OUT", f"out{at}")


def as_statement(header):
    first, variable, second = re.fullmatch(r" *with (.*) as (\w+)(.*):", header).groups()
    return f"{variable}, _copy = {first}{second}" if second else f"{variable} = {first}"


def check_answer(lines, headers, at, name):
    """Returns the shortened script."""
    short = shorten(lines, at, name)
    expected = shorten(flattened(lines, {line: as_statement(lines[line - 1]) for line in headers}), at, name)
    with showing(f"{name}:{at + 1}", "\n".join(short), "\n".join(expected)):
        if headers & kept_lines(expected):
            assert kept_lines(short) == kept_lines(expected), "other statements were kept"
            assert short[:short.index("")] == expected[:expected.index("")], "the headings differ"
        else:
            assert short == expected, "the answers differ"
    return short


def check(seed):
    """Returns whether a header was kept, for each figure."""
    rng = random.Random(f"output {seed}")
    headers = set()
    while len(headers) < 2:
        lines = list(with_uses(rng, random_script(rng, WRITING)))
        headers = output_headers("\n".join(lines))
    shorts = []
    with showing(f"seed {seed}", "\n".join(lines)):
        figures = list(random_figures(rng, lines))[-3:]
        line, name = rng.choice(sorted(headers)), rng.choice(["a", "xs"])
        if (in_block := run(lines, line, name)).values:
            figures.append((line, name, in_block))
            check_answer(lines, headers, line - 1, name)  # on the header's own line
        for at, name, original in figures:
            shorts.append(check_answer(lines, headers, at, name))
            check_values(original, shorts[-1], name)
            check_inputs(original, shorts[-1], name)
    return [bool(headers & kept_lines(short)) for short in shorts]


if __name__ == "__main__":
    drawn = seeds(60)
    kept = collections.Counter(sum(in_parallel(check, drawn), []))
    print(f"{kept.total()} figures kept their values, {kept[False]} of them with every output header left out")
    assert min(kept[True], kept[False]) > len(drawn) / 5
