#!/usr/bin/env python3
"""Has Python judge the shortened form of each script in *_cases.txt, where blank lines part them."""
import pathlib
import sys

sys.dont_write_bytecode = True
from harness import check_cases

if __name__ == "__main__":
    files = sorted(pathlib.Path(__file__).parent.glob("*_cases.txt"))
    assert files
    check_cases([source for file in files for source in file.read_text("utf-8").strip().split("\n\n")])
