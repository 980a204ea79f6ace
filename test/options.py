#!/usr/bin/env python3
"""Checks what --no-checks and --read-only may leave out, on random scripts.

    options.py [FIRST_SEED COUNT]
"""
import collections
import random
import re
import sys

sys.dont_write_bytecode = True
from harness import check_values, in_parallel, kept_lines, rerun, seeds, shorten, showing
from random_scripts import UNKNOWN, UNKNOWN_STATEMENTS, Topic, random_figures, random_script

CHECKS = Topic(statements=["assert $L or $C, 'stop'", "assert $I < 6, 'stop'", "@I = $I", "@L = $L"])
CALLS = Topic(
    expressions={**UNKNOWN, "L": ["vendor.same($L)", "vendor.same(grid)[0]", "vendor.same($P).rows"]},
    statements=UNKNOWN_STATEMENTS + ["vendor.same($L)", "vendor.same($P)", "vendor.scaled($I)", "vendor.apply(fn, $I)",
                                     "@L = vendor.same($L)", "@P = vendor.same($P)", "@D = vendor.same($D)",
                                     "it = vendor.same(it)", "fn = vendor.same(fn)", "@L += [$I]"],
)

# These really change nothing, except by running a function that they're given.
HARMLESS = ["same", "vendor.scaled", "apply"]

# Each is only a part of the name of one that does change something.
NEAR_MISSES = ["row", "gro", "vendor", "scale", "dor.put", "other.poke"]


def vouching_for(names):
    return [word for name in names for word in ("--read-only", name)]


def check_no_checks(lines, at, name, original, usual):
    short = shorten(lines, at, name, "--no-checks")
    assert kept_lines(short) <= kept_lines(usual), "it added a statement"
    if not any(re.match(r" *(assert|raise|sys.exit|try|with)\b", line) for line in lines):
        assert short == usual, "there was no check to leave out"

    # Without its checks, the script may get to the figure more often, but no value may be lost.
    if original.has_raised:
        values = iter(rerun(short, name).values)
        assert all(value in values for value in original.values), f"one of {original.values} was lost"
    else:
        check_values(original, short, name)
    return short


def check_read_only(lines, at, name, original, usual):
    assert shorten(lines, at, name, *vouching_for(NEAR_MISSES)) == usual, "a part of a name was enough"
    short = shorten(lines, at, name, *vouching_for(HARMLESS))
    check_values(original, short, name)
    return short


def check(seed):
    """Returns an option's name for each script that it made shorter."""
    rng = random.Random(f"options {seed}")
    option, topic, check_option = [("--no-checks", CHECKS, check_no_checks), ("--read-only", CALLS, check_read_only)][seed % 2]
    lines = random_script(rng, topic)
    helped = []
    for at, name, original in list(random_figures(rng, lines))[1:3]:
        with showing(f"seed {seed}, {name}:{at + 1} {option}", "\n".join(lines)):
            usual = shorten(lines, at, name)
            short = check_option(lines, at, name, original, usual)
            helped += [option] * (kept_lines(short) < kept_lines(usual))
    return helped


if __name__ == "__main__":
    helped = collections.Counter(sum(in_parallel(check, seeds(160)), []))
    print(f"the values were kept, and scripts were made shorter by {dict(helped)}")
    assert len(helped) == 2
