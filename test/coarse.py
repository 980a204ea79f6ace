#!/usr/bin/env python3
"""Checks that the coarse trace keeps a figure's values too, on random scripts.

    coarse.py [FIRST_SEED COUNT]
"""
import random
import sys

sys.dont_write_bytecode = True
from harness import check_shares, check_values, kept_lines, seeds, shorten, showing
from random_scripts import TANGLE, random_figures, random_script


def check(seed):
    """Returns what share of the lines was kept for each figure."""
    rng = random.Random(f"coarse {seed}")
    lines = random_script(rng)
    shares = []
    with showing(f"seed {seed}", "\n".join(lines)):
        for at, name, original in list(random_figures(rng, lines))[-2:]:
            fine, coarse = shorten(lines, at, name), shorten(lines + TANGLE, at, name)
            assert "too tangled" in coarse[3], "the coarse trace wasn't used"
            check_values(original, coarse, name)
            lost = kept_lines(fine) - kept_lines(coarse)
            assert not lost, f"only the fine trace kept lines {sorted(lost)} for {name}:{at + 1}"
            shares.append(len(kept_lines(coarse)) / len(lines))
    return shares


if __name__ == "__main__":
    check_shares(check, seeds(50), average_below=0.8)
