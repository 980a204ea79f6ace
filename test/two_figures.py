#!/usr/bin/env python3
"""Checks that the lists for two figures agree with the two shortened scripts, on random scripts.

    two_figures.py [FIRST_SEED COUNT]
"""
import collections
import random
import re
import sys

sys.dont_write_bytecode = True
from harness import in_parallel, inputs_of, kept_lines, seeds, shorten, showing, table, wherefrom
from random_scripts import Topic, random_figures, random_script

# The two figures often first use one of these on different lines.
OUTSIDE = Topic(
    prelude=["import os"],
    expressions={"I": ["len(os.getenv($K, ''))", "os.path.exists('ore.csv') + 1"]},
    statements=["@I = 1", "@I = len(os.getenv('PIT', ''))", "@L.append(len(os.getenv('PIT', '')))"],
)


def identity(row):
    """A constant is known by its line, and any other input by its name."""
    kind, _, name = row
    return row if kind == "fixed in script" else (kind, name)


def may_be(row, other):
    """Nothing at all is known of the names that these scripts work out."""
    return row[0] == other[0] and "worked out" in row[2] + other[2]


def check_lists(lines, printed, figures, shorts):
    """Returns which of the six lists had rows."""
    first, second = map(kept_lines, shorts)
    inputs = [inputs_of(short) for short in shorts]
    both = set(map(identity, inputs[0])) & set(map(identity, inputs[1]))
    both = {each for each in both if "worked out" not in each[-1]}
    assert re.fullmatch(rf"In script.py, {figures[0]} and {figures[1]} share {len(first & second)} steps?\.", printed[0])

    expected = {"Shared inputs": [row for row in inputs[0] if identity(row) in both]}
    for figure, rows, others in zip(figures, inputs, reversed(inputs)):
        unshared = [row for row in rows if identity(row) not in both]
        unsure = [row for row in unshared if any(may_be(row, other) for other in others)]
        expected[f"Inputs only for {figure}"] = [row for row in unshared if row not in unsure]
        title = f"Inputs for {figure} that may or may not be shared"
        assert table(printed, title) == unsure if unsure else f"{title}:" not in printed, f"{title} should be {unsure}"
    for title, kept in [("Shared steps", first & second), (f"Steps only for {figures[0]}", first - second),
                        (f"Steps only for {figures[1]}", second - first)]:
        texts = [(line, lines[line - 1].strip()) for line in sorted(kept)]
        expected[title] = [("", line, text if len(text) <= 72 else text[:72] + " ...") for line, text in texts]

    for title, rows in expected.items():
        assert table(printed, title) == rows, f"{title} should be {rows}"
    return [at for at, rows in enumerate(expected.values()) if rows]


def check(seed):
    rng = random.Random(f"two {seed}")
    lines = random_script(rng, OUTSIDE)
    chosen = sorted({(at, name) for at, name, _ in random_figures(rng, lines)})
    if len(chosen) < 2:
        return []
    pair = rng.sample(chosen, 2)
    options = rng.choice([[], [], ["--no-checks"], ["--read-only", "grow", "--read-only", "poke"]])
    figures = [f"{name}:{at + 1}" for at, name in pair]
    printed = wherefrom(lines, *figures, *options)
    with showing(f"seed {seed}, {figures + options}", "\n".join(lines), "\n".join(printed)):
        return check_lists(lines, printed, figures, [shorten(lines, at, name, *options) for at, name in pair])


if __name__ == "__main__":
    filled = collections.Counter(sum(in_parallel(check, seeds(100)), []))
    print(f"the lists agreed, and each had rows at least {min(filled.values())} times")
    assert len(filled) == 6
