#!/usr/bin/env python3
"""Checks what's said of two figures' files against the files that Python opens for each."""
import itertools
import sys

sys.dont_write_bytecode = True
from harness import check_each, filled, inputs_of, is_listed, rerun, shorten, table, wherefrom

PRELUDE = ["import os", "from pathlib import Path", "def load(pit):", "    return open(pit + '.txt').read()",
           "def fetch(name):", "    return open(name[:]).read()"]
READS = ["open('$.txt').read()", "load('$')", "fetch('$.txt')", "open('$' + '.txt').read()",
         "(Path('.') / '$.txt').read_text()", "open(os.path.join('.', '$.txt')).read()", "open('./$.txt').read()"]

# Each way to keep two names together, and to take out the first and the second.
HOLDERS = [
    ("F = ['wet.txt', 'dry.txt']", "F[0]", "F[1]"), ("F = ('wet.txt', 'dry.txt')", "F[0]", "F[1]"),
    ("A, B = ['wet.txt', 'dry.txt']", "A", "B"), ("F = dict(a='wet.txt', b='dry.txt', c='utf-8')", "F['a']", "F['b']"),
    ("F = {1: 'wet.txt', 2: 'dry.txt'}", "F[1]", "F[2]"), ("F = {'a': 'wet.txt', 'b': 'dry.txt'}", "F['a']", "F['b']"),
    ("@dataclasses.dataclass\nclass Pits:\n    a: str\n    b: str\nF = Pits('wet.txt', 'dry.txt')", "F.a", "F.b"),
    ("F = collections.namedtuple('Pits', 'a b')('wet.txt', 'dry.txt')", "F.a", "F.b"),
    ("def pick(n):\n    return 'dry.txt' if n else 'wet.txt'", "pick(0)", "pick(1)"),
    ("def pick(n):\n    name = 'wet.txt'\n    for _ in range(n):\n        name = 'dry.txt'\n    return name",
     "pick(0)", "pick(1)"),
    ("F = ['wet.txt', 'trips']", "F[0]", "F[1]"), ("F = ['wet.txt', 'dry.txt'[:]]", "F[0]", "F[1]"),
]
READERS = ["open($name).read()", "Path($name).read_text()", "whole($name)", "vendor.load($name)",
           "vendor.load_all([$name])", "pandas.read_excel($name)", "''.join(map(whole, [$name]))",
           "''.join(whole(each) for each in [$name])"]
HELD_PRELUDE = ("import collections, dataclasses, pandas, vendor\nfrom pathlib import Path\n"
                "def whole(name):\n    return open(name).read()")


def failure_of_held(case):
    """A file is only shared if both figures open it, and then it's neither one's own."""
    (holder, *names), reader = case
    first, second = filled(reader, name=names)
    lines = [*HELD_PRELUDE.splitlines(), *holder.splitlines(), f"a = {first}", f"b = {second}", f"c = {first}", "d = a * 2"]
    places = dict(zip("abcd", range(len(lines) - 4, len(lines))))
    options = ["--read-only", "load", "--read-only", "load_all"]  # Or else each figure's script makes both calls.
    opened = {name: {file for file, _ in rerun(shorten(lines, at, name, *options), name).files_read}
              for name, at in places.items()}

    # Names that are told apart are like those written out: without the options, b comes from a's unknown call too.
    is_told_apart = holder.startswith("F = {'a'")
    for other, given in [("b", options), ("c", options), ("d", options)] + [("b", [])] * (not is_told_apart):
        figures = [f"{name}:{places[name] + 1}" for name in ("a", other)]
        printed, both = wherefrom(lines, *figures, *given), opened["a"] & opened[other]
        shared, *own = ([text for kind, _, text in table(printed, title) if kind == "file"]
                        for title in ["Shared inputs"] + [f"Inputs only for {figure}" for figure in figures])

        # a and d come from the very same read.
        is_right = both <= set(shared) if other == "d" else set(shared) <= both
        if not is_right or any(is_listed(file, sum(own, [])) for file in both):
            return f"{case}: {figures} both open {both}, and are said to share {shared}"


def failure_of(reads):
    lines = PRELUDE + [f"a = {reads[0]}", f"b = {reads[1]}", "both = a + b"]
    at = len(PRELUDE)
    opened = [{file for file, _ in rerun(shorten(lines, at + step, name), name).files_read}
              for step, name in enumerate("ab")]
    figures = [f"a:{at + 1}", f"b:{at + 2}"]
    printed = wherefrom(lines, *figures)
    untrue = [f"Inputs only for {figure}" for figure in figures] if opened[0] == opened[1] else ["Shared inputs"]
    for title in untrue:
        if table(printed, title):
            return f"{reads}: {title}: {table(printed, title)}"

    # A helper's one line may stand for all the files that it reads.
    short = shorten(lines, at + 2, "both")
    files, places = map(set, zip(*rerun(short, "both").files_read))
    if len(inputs_of(short)) < min(len(files), len(places)):
        return f"{reads}: two files are listed as one"


if __name__ == "__main__":
    pairs = [(first.replace("$", "wet"), second.replace("$", pit))
             for first, second, pit in itertools.product(READS, READS, ["wet", "dry"])]
    held = list(itertools.product(HOLDERS, READERS))
    check_each(failure_of, pairs)
    check_each(failure_of_held, held)
    print(f"nothing untrue was said of {len(pairs + held)} pairs of files")
