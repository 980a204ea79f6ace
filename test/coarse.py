#!/usr/bin/env python3
"""Checks that the coarse trace keeps a figure's values too, on random scripts.

    coarse.py [FIRST_SEED COUNT]
"""
import random
import sys

sys.dont_write_bytecode = True
from harness import check_values, in_parallel, kept_lines, seeds, shorten, showing
from random_scripts import random_figures, random_script

# Python never makes these calls, but the program can't tell, and gives up on following each of them.
TANGLE = ["def knot0():", "    pass"]
for level in range(1, 31):
    TANGLE += [f"def knot{level}():", f"    knot{level - 1}(), knot{level - 1}()"]
TANGLE += ["if False:", "    knot30()"]


def check(seed):
    """Returns what share of the lines was kept for each figure."""
    rng = random.Random(f"coarse {seed}")
    lines = random_script(rng)
    shares = []
    with showing(f"seed {seed}", "\n".join(lines)):
        for at, name, original in list(random_figures(rng, lines))[-2:]:
            fine, coarse = shorten(lines, at, name), shorten(lines + TANGLE, at, name)
            assert "too tangled" in coarse[3], "the coarse trace wasn't used"
            check_values(original, coarse, name)
            lost = kept_lines(fine) - kept_lines(coarse)
            assert not lost, f"only the fine trace kept lines {sorted(lost)} for {name}:{at + 1}"
            shares.append(len(kept_lines(coarse)) / len(lines))
    return shares


if __name__ == "__main__":
    drawn = seeds(50)
    shares = sum(in_parallel(check, drawn), [])
    average = sum(shares) / len(shares)
    print(f"{len(shares)} figures kept their values, with {average:.0%} of the lines")

    # Keeping everything would give the same values too.
    assert len(shares) > len(drawn) and average < 0.8
