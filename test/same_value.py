#!/usr/bin/env python3
"""Checks the built program against Python itself, on random scripts.

Each script and its shortened form are run, and have to give the figure the same values. The
shortened one also has to be made of the original's statements, in their order and their blocks.

    same_value.py [FIRST_SEED COUNT]
"""
import random
import sys

sys.dont_write_bytecode = True
from harness import check_shares, check_values, kept_lines, seeds, shorten, showing
from random_scripts import random_figures, random_script


def check(seed):
    """Returns what share of the lines was kept for each figure."""
    rng = random.Random(seed)
    lines = random_script(rng)
    shares = []
    with showing(f"seed {seed}", "\n".join(lines)):
        for at, name, original in random_figures(rng, lines):
            short = shorten(lines, at, name)
            check_values(original, short, name)
            shares.append(len(kept_lines(short) | {at + 1}) / len(lines))
    return shares


if __name__ == "__main__":
    check_shares(check, seeds(200), average_below=0.5)
