#!/usr/bin/env python3
"""Runs the built program on long, deep and tangled scripts.

    large.py [SCALE]

SCALE multiplies the length of the long ones, but the checks only hold at 1. At 2 or 3 it fails, since
"keys that may be slices" then takes more work than a fine trace is allowed, and gets the coarse one.
"""
import os
import subprocess
import sys
import time

SECTIONS = 200 * int(sys.argv[1] if sys.argv[1:] else 1)


def ask(title, lines, argument):
    with open("large.py", "w") as file:
        file.write("\n".join(lines))
    start = time.monotonic()
    done = subprocess.run([os.environ["PROGRAM"], "large.py", argument], capture_output=True, text=True)
    assert done.returncode == 0, f"{title}: {done.stderr}"
    print(f"{title}: {len(lines)} lines in {time.monotonic() - start:.1f} s", flush=True)
    return done.stdout


def cut(title, lines, name):
    """Returns the shortened script for a variable on the last line that mentions it."""
    line = max(at for at, text in enumerate(lines, 1) if name in text)
    return ask(title, lines, f"{name}:{line}")


def kept(short):
    return short.count("  # line ") - short.count("pass  # line ")


def value(source, name):
    variables = {}
    exec(source, variables)
    return variables[name]


HELPERS = ["import csv", "totals = {}", "def load(name):", "    with open(name) as file:",
           "        return list(csv.DictReader(file))", "def dry(wet):", "    return wet * 0.92"]


def section(at):
    return [f"rows = load('pit{at}.csv')", "total = 0", "for row in rows:", "    try:",
            "        wet = float(row['t'])", "    except ValueError:", "        continue", "    total += dry(wet)",
            f"totals['pit{at}'] = total", "print(total)"]


# Every section uses the same names and helpers, and only one is behind the figure.
report = [line for at in range(SECTIONS) for line in section(at)] + ["figure = totals['pit7']"]
short = cut("a report", HELPERS + report, "figure")
assert kept(short) == 17 and short.count("#   file ") == 1
short = cut("a report in main", HELPERS + ["def main():"] + ["    " + line for line in report] + ["main()"], "figure")
assert kept(short) == 19 and short.count("#   file ") == 1
short = cut("a report's sum", HELPERS + report + ["whole = sum(totals.values())"], "whole")
assert short.count("#   file ") == SECTIONS

printed = HELPERS + report + [f"print(f'Pit {at}: {{dry(totals[\"pit{at}\"]):,.0f}} t')" for at in range(SECTIONS)]
assert ask("a report's list", printed, "--list").count("\n") == 1 + 2 * SECTIONS
short = ask("a report's figure by number", printed, str(len(printed)))
assert kept(short) == 16 and short.count("#   file ") == 1

written = [line for at in range(SECTIONS)
           for line in ["with open('report.txt', 'a') as out:"] + ["    " + each for each in section(at)]]
short = cut("a report with output headers", HELPERS + written + ["figure = totals['pit7']"], "figure")
assert kept(short) == 17 and "report.txt" not in short

frames = ["import pandas as pd", "ore = pd.read_csv('ore.csv')", "moly = pd.read_csv('moly.csv')"]
for at in range(SECTIONS * 5 // 2):
    for frame in ("ore", "moly"):
        frames += [f"{frame}['a{at}'] = {frame}['t'].apply(lambda t: t * {at})", f"print({frame}['a{at}'] * 2)"]
short = cut("data frames", frames + ["figure = ore.sum()"], "figure")
assert "moly" not in short and "print" not in short

plant = ["import config", "import calc", "import fuel", "meter = calc.Meter()"]
for at in range(SECTIONS * 5 // 2):
    plant += [f"config.RATES['pit{at}'] = {at}", f"config.log('pit{at}')", f"diesel = fuel.load('diesel{at}.csv')",
              f"print(diesel.total() * config.SITES['pit{at}'].rate)"]
short = cut("settings", plant + ["figure = meter.read()"], "figure")
assert kept(short) == 4 + SECTIONS * 5 and "diesel" not in short

columns = ["import config, csv", "rows = list(csv.DictReader(open('trips.csv')))"]
for at in range(SECTIONS * 5):
    columns += ["for row in rows:", f"    row[config.DRY{at}] = row[config.WET{at}]"]
short = cut("keys that may be slices", columns + ["figure = rows"], "figure")
assert kept(short) == 3 + SECTIONS * 10 and "too tangled" not in short

doubling = ["x = [0]", "def f0(a): a[0] += 1"]
doubling += [f"def f{at}(a): f{at - 1}(a); f{at - 1}(a)" for at in range(1, 41)]
short = cut("a trillion calls", doubling + ["other = 1", "f40(x)", "figure = x[0]"], "figure")
assert "too tangled" in short and "a[0] += 1" in short and "other" not in short

chain = ["def f0(a): return a"] + [f"def f{at}(a): return f{at - 1}(a) + 1" for at in range(1, 900)]
assert value(cut("a chain of helpers", chain + ["figure = f899(1)"], "figure"), "figure") == 900

nested = ["figure = 0"] + [" " * at + f"for i{at} in [1]:" for at in range(20)] + [" " * 20 + "figure += 1"]
assert value(cut("nested loops", nested, "figure"), "figure") == 1

assert value(cut("a long sum", ["figure = " + " + ".join(["1"] * 2000)], "figure"), "figure") == 2000
assert kept(ask("a long formula", ["a = 1", "print(" + " +\n".join(["a"] * 2000) + ")"], "2")) == 1

ladder = ["a = 700", "if not a: figure = 0"] + [f"elif a == {at}: figure = {at}" for at in range(900)]
assert value(cut("a long elif", ladder + ["figure"], "figure"), "figure") == 700
assert ask("a long elif's list", ladder + ["else: print(figure)"], "--list").endswith("903.1    figure\n")
