"""Runs the built program, and has Python itself judge what it writes.

A script is a list of lines, and a figure is a variable just after lines[at].
"""
import ast
import collections
import contextlib
import io
import itertools
import multiprocessing
import os
import pickle
import re
import signal
import subprocess
import sys
import tempfile
import traceback
import types

# Code that the program knows nothing about.
VENDOR = """
scale = 1
def set_scale(n):
    global scale
    scale = n
def scaled(n): return n * scale % 7
def same(rows): return rows
def grow(rows): rows.append(scale)
def put(grid, rows): grid.insert(0, rows)
def poke(pit): pit.add(1)
def apply(function, n): return function(n)
"""


def in_parallel(check, cases):
    with multiprocessing.get_context("fork").Pool(4) as pool:
        return list(pool.imap(check, cases))


def seeds(usual_count):
    """A drawn test takes FIRST_SEED and COUNT on its command line, for a longer search."""
    first, count = map(int, sys.argv[1:] or (0, usual_count))
    return range(first, first + count)


@contextlib.contextmanager
def showing(title, *texts):
    """Prints the texts if a check fails."""
    try:
        yield
    except AssertionError as error:
        sys.stderr.write("\n\n".join(texts) + "\n\n")
        raise AssertionError(f"{title}: {error}") from None


def apart(work):
    """Returns work(), from a new process in an empty folder, so that nothing it changes is seen later."""
    reader, writer = os.pipe()
    with tempfile.TemporaryDirectory(dir=".") as folder:
        child = os.fork()
        if child == 0:
            try:
                signal.alarm(120)
                os.chdir(folder)
                with open(writer, "wb") as pipe:
                    pickle.dump(work(), pipe)
            except BaseException:
                traceback.print_exc(file=sys.__stderr__)
            finally:
                os._exit(0)
        os.close(writer)
        with open(reader, "rb") as pipe:
            answer = pipe.read()
        os.waitpid(child, 0)
    return pickle.loads(answer)


def wherefrom(source, *arguments):
    """Returns the lines that the program prints for a script's lines, or for its bytes."""
    with tempfile.TemporaryDirectory(dir=".") as folder:
        with open(f"{folder}/script.py", "wb") as file:
            file.write(source if isinstance(source, bytes) else "\n".join(source).encode())
        done = subprocess.run([os.environ["PROGRAM"], "script.py", *arguments], cwd=folder,
                              capture_output=True, timeout=120)
    assert done.returncode == 0, done.stderr.decode()
    return done.stdout.decode().removesuffix("\n").split("\n")


# A figure's values, whether anything raised, and whether nothing did so by accident.
Run = collections.namedtuple("Run", "values has_raised is_deliberate")


def run(lines, at, name):
    return apart(lambda: run_here(lines, at, name))


def run_here(lines, at, name):
    indent = re.match(" *", lines[at]).group()
    source = "\n".join(lines[:at + 1] + [f"{indent}record({name})"] + lines[at + 1:])
    values, errors = [], []
    sys.modules["vendor"] = types.ModuleType("vendor")
    exec(VENDOR, vars(sys.modules["vendor"]))

    def watch(frame, event, details):
        if event == "exception" and frame.f_code.co_filename == "script":
            if details[0] not in (StopIteration, GeneratorExit):
                errors.append(str(details[1]))
        return watch

    code = compile(source, "script", "exec")
    sys.settrace(watch)
    with contextlib.suppress(Exception, SystemExit), contextlib.redirect_stdout(io.StringIO()):
        exec(code, {"record": lambda value: values.append(shown(value)), "__name__": "__main__"})
    sys.settrace(None)
    return Run(values, bool(errors), set(errors) <= {"stop"})


def shown(value):
    if isinstance(value, dict):
        return [(key, shown(each)) for key, each in value.items()]
    if isinstance(value, list):
        return [shown(each) for each in value]
    return value if isinstance(value, int) else repr(value)


def blocks_around(source):
    """Maps each statement's line to its parent's line and the part of it that holds the statement."""
    places = {}
    for parent in ast.walk(ast.parse(source)):
        for field in ("body", "handlers", "orelse", "finalbody", "cases"):
            children = getattr(parent, field, [])
            for child in children if isinstance(children, list) else []:
                places[line_of(child)] = (line_of(parent), field)
    return places


def line_of(node):
    return node.pattern.lineno if isinstance(node, ast.match_case) else getattr(node, "lineno", 0)


def check_structure(lines, short):
    """The shortened script has to be made of the original's statements, in their order and their blocks."""
    origins = {0: 0}
    for at, line in enumerate(short, 1):
        if found := re.fullmatch(r"( *[^ #].*)  # line (\d+)( <- \w+)?", line):
            origin = int(found[2])
            assert found[1] == lines[origin - 1] or found[1].strip() == "pass" and found[3], f"{line} was reworded"
            assert origin > max(origins.values()), f"{line} is out of order"
            origins[at] = origin
        else:
            assert re.fullmatch(r"#.*| *(pass|else:|finally:|@\w+|)", line), f"{line} is new"
    before, after = blocks_around("\n".join(lines)), blocks_around("\n".join(short))
    for at, (parent, field) in after.items():
        assert at not in origins or before[origins[at]] == (origins[parent], field), f"{short[at - 1]} has moved"


def shorten(lines, at, name, *options):
    short = wherefrom(lines, f"{name}:{at + 1}", *options)
    with showing(f"{name}:{at + 1}", "\n".join(short)):
        check_structure(lines, short)
    return short


def kept_lines(short):
    """The numbers of the original lines that were kept, leaving out a `pass` that stands for the figure's."""
    found = [re.fullmatch(r" *([^ #].*)  # line (\d+)( <- \w+)?", line) for line in short]
    return {int(each[2]) for each in found if each and not (each[1] == "pass" and each[3])}


def table(printed, title):
    """The rows below a title, each as the kind of input if it is one, its line and its text."""
    if f"{title}: none" in printed:
        return []
    rows = itertools.takewhile(bool, printed[printed.index(f"{title}:") + 1:])
    found = [re.fullmatch(r"  (.*?) *line (\d+) +(.*)", row) for row in rows if row.strip() not in ("else:", "finally:")]
    return [(each[1], int(each[2]), each[3]) for each in found]


def inputs_of(short):
    return table([line[2:] for line in short], "Inputs")


def rerun(short, name):
    return run(short, next(at for at, line in enumerate(short) if line.endswith(f" <- {name}")), name)


def check_values(original, short, name):
    values = rerun(short, name).values

    # After an accident that the original didn't get past, the shortened script may go on.
    compared = values if original.is_deliberate else values[:len(original.values)]
    with showing(name, "\n".join(short)):
        assert compared == original.values, f"{values} != {original.values}"
