#!/usr/bin/env python3
"""Checks the built program against Python itself, on random scripts.

Each script and its shortened form are run, and have to give the figure the same values. The
shortened one also has to be made of the original's statements, in their order and their blocks.

    same_value.py [FIRST_SEED COUNT]
"""
import random
import sys

sys.dont_write_bytecode = True
from harness import check_values, in_parallel, kept_lines, seeds, shorten, showing
from random_scripts import random_figures, random_script


def check(seed):
    """Returns what share of the lines was kept for each figure."""
    rng = random.Random(seed)
    lines = random_script(rng)
    shares = []
    with showing(f"seed {seed}", "\n".join(lines)):
        for at, name, original in random_figures(rng, lines):
            short = shorten(lines, at, name)
            check_values(original, short, name)
            shares.append(len(kept_lines(short) | {at + 1}) / len(lines))
    return shares


if __name__ == "__main__":
    drawn = seeds(200)
    shares = sum(in_parallel(check, drawn), [])
    average = sum(shares) / len(shares)
    print(f"{len(shares)} figures kept their values, with {average:.0%} of the lines")

    # Keeping everything would give the same values too.
    assert len(shares) > len(drawn) and average < 0.5
