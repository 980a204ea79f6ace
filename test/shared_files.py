#!/usr/bin/env python3
"""Checks what's said of two figures' files against the files that Python opens for each."""
import itertools
import sys

sys.dont_write_bytecode = True
from harness import in_parallel, inputs_of, rerun, shorten, table, wherefrom

PRELUDE = ["import os", "from pathlib import Path", "def load(pit):", "    return open(pit + '.txt').read()",
           "def fetch(name):", "    return open(name[:]).read()"]
READS = ["open('$.txt').read()", "load('$')", "fetch('$.txt')", "open('$' + '.txt').read()",
         "(Path('.') / '$.txt').read_text()", "open(os.path.join('.', '$.txt')).read()", "open('./$.txt').read()"]


def failure_of(reads):
    lines = PRELUDE + [f"a = {reads[0]}", f"b = {reads[1]}", "both = a + b"]
    at = len(PRELUDE)
    opened = [{file for file, _ in rerun(shorten(lines, at + step, name), name).files_read}
              for step, name in enumerate("ab")]
    figures = [f"a:{at + 1}", f"b:{at + 2}"]
    printed = wherefrom(lines, *figures)
    untrue = [f"Inputs only for {figure}" for figure in figures] if opened[0] == opened[1] else ["Shared inputs"]
    for title in untrue:
        if table(printed, title):
            return f"{reads}: {title}: {table(printed, title)}"

    # A helper's one line may stand for all the files that it reads.
    short = shorten(lines, at + 2, "both")
    files, places = map(set, zip(*rerun(short, "both").files_read))
    if len(inputs_of(short)) < min(len(files), len(places)):
        return f"{reads}: two files are listed as one"


if __name__ == "__main__":
    pairs = [(first.replace("$", "wet"), second.replace("$", pit))
             for first, second, pit in itertools.product(READS, READS, ["wet", "dry"])]
    failures = list(filter(None, in_parallel(failure_of, pairs)))
    if failures:
        sys.exit("\n".join(failures + [f"{len(failures)} of {len(pairs)} pairs failed"]))
    print(f"nothing untrue was said of {len(pairs)} pairs of files")
