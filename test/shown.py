#!/usr/bin/env python3
"""Checks --list on random statements that are built from known labels and formulas.

Each has to be listed with its number, its label and its meaning, and get the same answer by its
number as by its listed formula.

    shown.py [FIRST_SEED COUNT]
"""
import ast
import random
import re
import sys

sys.dont_write_bytecode = True
from harness import in_parallel, seeds, showing, wherefrom

PRELUDE = ["ore = 9", "año = [1, 2]", "kpi = {'a': 1, '}:#': 2}", "def dry(wet, by=1): return wet * by"]

# In these, ' stands for whichever quote the string around them leaves free.
FORMULAS = ["ore", "año[0]", "año[:1]", "kpi['a']", "kpi['}:#']", "ore != 1", "ore <= 1", "dry(ore, by=2)", "1_000  *  ore",
            "-ore", "len({1: ore})", "sum(n for n in año)", "ore if año else 0", "dry(lambda: ore)"]
SPANNING = ["dry(ore,\n    2)", "(ore\n) + 1", "kpi[\n'a'\n]", "len('a'\n'b')"]
ONLY_PRINTED = ["dry(ore,  # wet 'ore'\n 2,\n)", "ore + \\\n 1", "len('''a\n  b''')", "len('a\tb')", "'-' * 9"]
FORMATS = ["", "", "!r", ":,.0f", "!s:>{ore}", ":{ore}.{año[0]}f", ":=5", ": t"]

# As written, and as a label.
TEXTS = [("", ""), (" ", ""), ("Ore  moved: ", "Ore moved:"), (" ñ #", "ñ #"), ("{{ore}}", "{ore}")]
ESCAPES = [("\\n", ""), ("\\N{DEGREE SIGN}", "°"), ("a\\tb", "a b"), ("\\\\N", "\\N")]
STATEMENTS = ["print(%s)", "print(%s, sep='-')", "shown = ore and print(%s)", "if año: print(%s)", "ore += 1; print(%s)",
              "for _ in [print(%s)]:\n    pass", "def f(a=print(%s)):\n    pass"]


class Statement:
    def __init__(self, rng):
        self.rng, self.label, self.figures = rng, "", []
        arguments = [rng.choice([self.formatted, self.printed, self.plain])() for _ in range(rng.randint(1, 4))]
        self.text = rng.choice(STATEMENTS) % rng.choice([", ", ",\n  ", ",  # f'{ore}'\n"]).join(arguments)

    def show(self, formula):
        self.figures.append((self.label, formula))
        self.label = ""
        return formula

    def plain(self):
        self.label = "Pit"
        return "'Pit'"

    def printed(self):
        return self.show(self.rng.choice(FORMULAS + SPANNING + ONLY_PRINTED))

    def formatted(self):
        strings = []
        for _ in range(self.rng.randint(1, 2)):
            prefix, quote = self.rng.choice(["f", "F", "rf"]), self.rng.choice(['"', "'", '"""', "'''"])
            body = ""
            for _ in range(self.rng.randint(1, 3)):
                text, label = self.rng.choice(TEXTS + ESCAPES * (prefix != "rf") + [("a\nb", "a b")] * (len(quote) == 3))
                self.label = label or self.label
                formula = self.rng.choice(FORMULAS + SPANNING * (len(quote) == 3))
                formula = self.show(formula.replace("'", '"' if "'" in quote else "'"))
                body += text + "{" + self.rng.choice(["", " "]) + formula + self.rng.choice(FORMATS) + "}"
            strings.append(prefix + quote + body + quote)
        return self.rng.choice([" ", "\n"]).join(strings)


def meaning(formula):
    return ast.dump(ast.parse(f"({formula})"))


def check(seed):
    """Returns how many figures were listed."""
    rng = random.Random(f"shown {seed}")
    lines, expected = list(PRELUDE), []
    for statement in [Statement(rng) for _ in range(6)]:
        expected += [(len(lines) + 1, at, *figure) for at, figure in enumerate(statement.figures, 1)]
        lines += statement.text.split("\n")

    rows = wherefrom(lines, "--list")[1:]
    with showing(f"seed {seed}", "\n".join(lines), "\n".join(rows)):
        assert len(rows) == len(expected), f"there are {len(expected)} figures"
        for row, (line, at, label, formula) in zip(rows, expected):
            found = re.fullmatch(rf"  {line}\.{at}  +{re.escape(label)} *  (\S.*)" if label else
                                 rf"  {line}\.{at}    +(\S.*)", row)
            assert found and meaning(found[1]) == meaning(formula), f"{row} should have {label!r} and {formula!r}"
            assert found[1] == formula or re.search("[\n\t]", formula), f"{row} is respelled"
            if rng.random() < 0.1:
                assert wherefrom(lines, f"{line}.{at}") == wherefrom(lines, "--", f"{found[1]}:{line}"), row
    return len(rows)


if __name__ == "__main__":
    drawn = seeds(60)
    count = sum(in_parallel(check, drawn))
    print(f"{count} figures were listed as they were written")
    assert count > len(drawn)
