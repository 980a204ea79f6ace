#!/usr/bin/env python3
"""Checks the table in src/known.stet against Python itself.

Each function that the table covers is called with many arguments, and so is each method of the
builtin types and of what those functions return. Wherever a call does more than work out a value,
a small script is written whose figure depends on that, and its shortened form has to agree.
"""
import collections.abc
import functools
import importlib
import io
import itertools
import os
import pathlib
import re
import sys
import types
import warnings

sys.dont_write_bytecode = True
from harness import apart, check_cases, in_parallel, run, showing

# A module can only be tried if it's harmless to call with odd arguments. Add new ones to either list.
TRIED = """
    builtins abc argparse bisect calendar cmath codecs collections configparser contextlib copy csv dataclasses
    datetime decimal enum fractions functools glob gzip heapq io itertools json locale math operator os pathlib
    pickle pprint re sqlite3 statistics string sys textwrap time tomllib traceback typing unicodedata warnings
    zoneinfo __future__
""".split()
NOT_TRIED = "numpy pandas scipy openpyxl xlrd yaml logging <identity>".split()  # NOTES.md rules out reading a log back.

# These wait, crash Python, reach outside the test's folder, or look at the test's own calls.
NEVER_CALLED = """
    sleep clock_settime clock_settime_ns pthread_getcpuclockid breakpoint help license credits copyright main home
    extract_stack format_stack print_stack
""".split()

# The program assumes the worst of these rows, or they can't be called here.
SKIPPED_ROWS = "unknown configuring changing_files moving_files archiving importing exiting reflecting prompting".split()

# What a call may be given. Each of these can show that it was changed, used up or called.
WATCHED = {
    "numbers": "numbers = [3, 1, 2]",
    "rows": "rows = [[3, 4], [1, 2], [5, 6]]",
    "table": "table = {'a': [1]}",
    "counts": "import collections\ncounts = collections.defaultdict(int)",
    "steps": "steps = iter([3, 1, 2])",
    "words": "words = iter(['a', 'b'])",
    "buffer": "import io\nbuffer = io.StringIO('[1]')",
    "hook": "calls = []\ndef hook(*given):\n    calls.append(1)\n    return 'a'",
}
SEEN_BY = {"steps": "list(steps)", "words": "list(words)", "buffer": "(buffer.tell(), buffer.getvalue())", "hook": "calls"}
ALIKE = {"words": "steps", "numbers": "rows"}  # One script is enough for both.
FIRST_ITEMS = "t = list(zip(range(9), result))"  # An iterator may be endless.
ARGUMENTS = ["5", "'a'", "'{a}'", "int", *WATCHED]
KEYWORDS = ["key=hook", "default=hook", "object_hook=hook", "file=buffer", "stream=buffer"]
CHOICES = [each for count in range(4) for each in itertools.product(ARGUMENTS, repeat=count)]
CHOICES += [each + (keyword,) for each in CHOICES if len(each) < 3 for keyword in KEYWORDS]
CHOICES = [each for each in CHOICES if len(each) < 3 or sum(name in WATCHED for name in each) < 2]

# A variable `it` of each builtin type, for its methods.
RECEIVERS = {
    "builtins": ["'a {a} b'", "b'a b'", "5", "1.5", "range(20)", "[[3], 5, 'a']", "[3, 1, 2]", "([1], 5)", "{5, 3, 9}",
                 "frozenset([5, 3])", "{'a': [1], 5: [2]}", "open('ore.csv', 'r+')"],
    "collections": ["collections.deque([[1], 5])", "collections.Counter('aab')", "collections.OrderedDict(a=[1], b=2)",
                    "collections.defaultdict(list, a=[1])"],
    "re": ["re.compile('(?P<a>a)')", "re.match('(?P<a>a)', 'a')"],
    "datetime": ["datetime.datetime(2026, 3, 1)"],
}

# `setup` has the lines that come before the call.
Subject = collections.namedtuple("Subject", "setup callee")


def table_rows():
    source = (pathlib.Path(__file__).parent.parent / "src/known.stet").read_text()
    table = source[source.index("pub table Behavior"):].partition("\n}")[0]
    return {row: names.split() for row, names in re.findall(r'(\w+) +\| "+([^"]*)"', table)}


def look_up(name):
    module, *path = name.split(".")
    return functools.reduce(getattr, path, importlib.import_module(module))


def public_members(owner):
    names = getattr(owner, "__all__", dir(owner))
    return sorted(name for name in names if name[0] != "_" and name not in NEVER_CALLED
                  and callable(getattr(owner, name, None)))


def covered_names():
    """Maps each function that the table covers, by its own name or its module's, to its row."""
    listed = {name: row for row, names in table_rows().items() for name in names}
    covered = {}
    for name, row in sorted(listed.items()):
        module = name.partition(".")[0]
        if row in SKIPPED_ROWS or module in NOT_TRIED or name.startswith("builtins.__"):
            continue
        assert module in TRIED and name not in ("os", "sys"), f"it may not be safe to call {name}"
        value = look_up(name)
        for each in [name] * callable(value) + [f"{name}.{member}" for member in public_members(value)]:
            covered[each] = listed.get(each, row)
    return {name: row for name, row in covered.items() if row not in SKIPPED_ROWS}


def subject_for(name):
    module = name.partition(".")[0]
    return Subject((), name.removeprefix("builtins.")) if module == "builtins" else Subject((f"import {module}",), name)


@functools.cache
def compiled(source):
    return compile(source, "trial", "exec")


def attempt(lines):
    """Returns the variables after running these lines, or no variables if they fail."""
    variables = {}
    sys.stdin, sys.stdout, sys.stderr = io.StringIO(), io.StringIO(), io.StringIO()
    try:
        for line in lines:
            exec(compiled(line), variables)
    except (Exception, SystemExit):
        return {}
    return variables


def shown(lines):
    """Returns the figure as text, unless it has an address or a timestamp, which no two runs share."""
    figure = attempt([*lines, "t = repr(t)"]).get("t", "")
    return None if re.search(r"0x|(?<![.\d])\d{9}", figure) else figure


def working_calls(subject):
    """Yields the lines before each call that Python accepts, the call, and the variables that it gets."""
    warnings.simplefilter("ignore")
    for arguments in CHOICES:
        # A number would be taken for one of this process's own open files.
        if arguments[:1] == ("5",) and re.search("open$|FileIO", subject.callee):
            continue
        call = f"{subject.callee}({', '.join(arguments)})"
        given = [name for name in WATCHED if any(each.endswith(name) for each in arguments)]
        before = [*subject.setup, *(WATCHED[name] for name in given)]
        if attempt([*before, call]):
            yield before, call, given + ["it"] * subject.callee.startswith("it.")


def changes_to(spelling, value, depth=0):
    """Yields statements that change a value, or the first thing inside it."""
    if isinstance(value, (list, collections.deque, bytearray)):
        yield f"{spelling}.append(7)"
    elif isinstance(value, dict):
        yield f"{spelling}['new'] = 7"
    elif isinstance(value, set):
        yield f"{spelling}.add(7)"
    elif isinstance(value, collections.abc.Iterator):
        yield f"next({spelling}, 0)"
        yield f"next({spelling}).append(7)"
    if depth == 0 and isinstance(value, (list, tuple, dict)) and value:
        key = next(iter(value)) if isinstance(value, dict) else -1
        yield from changes_to(f"{spelling}[{key!r}]", value[key], 1)


def effects(before, call, given):
    """Yields a name for each effect that a call may have, and a script with and without its cause."""
    made = [*before, f"result = {call}"]
    changes = list(changes_to("result", attempt(made).get("result")))
    looks = {name: f"t = {SEEN_BY.get(name, name)}" for name in given}
    for name, look in looks.items():
        yield f"changes {ALIKE.get(name, name)}", [*before, call, look], [*before, look]
        if name in ("numbers", "rows"):
            late = f"{name}.append({name}[0])"
            yield "keeps a list", [*made, late, FIRST_ITEMS], [*made, FIRST_ITEMS]
    for change in changes:
        for name, look in [*looks.items(), ("result", FIRST_ITEMS if "next" in change else "t = result")]:
            yield f"its result, {change.count('[')} deep, is {ALIKE.get(name, name)}", [*made, change, look], [*made, look]


def is_telling(script, without):
    """Whether a script gives the same figure each time, and another without one of its lines."""
    figure = shown(script)
    return figure and figure != shown(without) and figure == shown(script)


def explore(subject):
    """Returns a script for each effect of a function, and a way to make each type that it returns."""
    scripts, makers = {}, {}
    for before, call, given in itertools.islice(working_calls(subject), 200):
        for name, script, without in effects(before, call, given):
            if name not in scripts and is_telling(script, without):
                scripts[name] = "\n".join(script)
        made = (*before, f"it = {call}")
        result = attempt(made).get("it")
        if type(result).__module__ != "builtins" and not given:
            makers.setdefault(type(result).__name__, made)
    return list(scripts.values()), makers


def explore_apart(subject):
    with showing(subject):
        return apart(lambda: explore(subject))


def methods_of(setup):
    names = apart(lambda: public_members(attempt(setup).get("it")))
    return [Subject(setup, f"it.{name}") for name in names]


def sample_calls(subject):
    return apart(lambda: [(before, call) for before, call, _ in itertools.islice(working_calls(subject), 3)])


def remembered(calls):
    """Returns a script for each of a library's calls that changes what another of them gives."""
    looks = [[*before, f"t = {call}"] for before, call in calls]

    def figures_after(lines):
        return apart(lambda: attempt(lines) and [shown(look) for look in looks]) or []

    # A figure that reads the clock has changed by the last run too.
    usual = figures_after(["pass"])
    changed = [figures_after([*before, call]) for before, call in calls]
    again = figures_after(["pass"])
    scripts = []
    for (before, call), figures in zip(calls, changed):
        for look, figure, first, second in zip(looks, figures, usual, again):
            if figure and figure != first == second:
                scripts.append("\n".join([*before, call, *look]))
                break
    return scripts


def is_repeatable(script):
    """A figure such as the time or the folder's name can't be compared."""
    lines = script.splitlines() + ["pass"]
    first, second = (run(lines, len(lines) - 1, "t").values for _ in range(2))
    return first and first == second


if __name__ == "__main__":
    covered = covered_names()

    # A forgetful function is already assumed to do anything at all to what it's given.
    found = in_parallel(explore_apart, [subject_for(name) for name, row in covered.items() if row != "forgetful"])
    makers = {kind: made for _, each in reversed(found) for kind, made in each.items()}
    setups = [(f"import {module}", f"it = {each}") for module, values in RECEIVERS.items() for each in values]
    methods = [subject for setup in setups + list(makers.values()) for subject in methods_of(setup)]
    scripts = [script for each, _ in found + in_parallel(explore_apart, methods) for script in each]

    by_module = collections.defaultdict(list)
    for name, calls in zip(covered, in_parallel(sample_calls, map(subject_for, covered))):
        by_module[name.partition(".")[0]] += calls
    scripts += sum(in_parallel(remembered, by_module.values()), [])

    scripts = list(itertools.compress(scripts, in_parallel(is_repeatable, scripts)))
    print(f"{len(covered)} functions and {len(methods)} methods were tried")
    assert len(covered) > 1000 and len(scripts) > 500, "much of the table wasn't tried"
    check_cases(scripts)
