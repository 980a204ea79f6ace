"""Runs the built program, and has Python itself judge what it writes.

A script is a list of lines, and a figure is a variable or a formula just after lines[at].
"""
import ast
import collections
import contextlib
import io
import itertools
import multiprocessing
import os
import pickle
import re
import signal
import subprocess
import sys
import tempfile
import traceback

from stand_ins import Libraries

# These are in the folder when a script starts.
FILES = {"ore.csv": "1,2\n3,4\n", "more.csv": "5\n", "wet.txt": "66", "dry.txt": "777", "spare.txt": "8888",
         "trips": "[pit]"}


def filled(*lines, **choices):
    """Returns a script for each way to put a choice in place of each $name. A choice may use later names."""
    scripts = []
    for chosen in itertools.product(*choices.values()):
        source = "\n".join(lines)
        for name, text in zip(choices, chosen):
            source = source.replace(f"${name}", text)
        scripts.append(source)
    return list(dict.fromkeys(scripts))


def in_parallel(check, cases):
    with multiprocessing.get_context("fork").Pool(4) as pool:
        return list(pool.imap(check, cases))


def check_each(failure_of, cases):
    """Ends the test with every failure. `failure_of` describes a case's, or returns None."""
    failures = list(filter(None, in_parallel(failure_of, cases)))
    if failures:
        sys.exit("\n\n".join(failures + [f"{len(failures)} of {len(cases)} cases failed"]))


def seeds(usual_count):
    """A drawn test takes FIRST_SEED and COUNT on its command line, for a longer search."""
    first, count = map(int, sys.argv[1:] or (0, usual_count))
    return range(first, first + count)


def check_shares(check, drawn, average_below):
    """`check` tries a seed's figures, and returns what share of the lines was kept for each."""
    shares = sum(in_parallel(check, drawn), [])
    average = sum(shares) / len(shares)
    print(f"{len(shares)} figures kept their values, with {average:.0%} of the lines")

    # Keeping everything would give the same values too.
    assert len(shares) > len(drawn) and average < average_below


@contextlib.contextmanager
def showing(title, *texts):
    """Prints the texts if a check fails."""
    try:
        yield
    except AssertionError as error:
        sys.stderr.write("\n\n".join(texts) + "\n\n")
        raise AssertionError(f"{title}: {error}") from None


def apart(work, files=FILES):
    """Returns work(), from a new process in a new folder, so that nothing it changes is seen later."""
    reader, writer = os.pipe()
    with tempfile.TemporaryDirectory(dir=".") as folder:
        child = os.fork()
        if child == 0:
            try:
                signal.alarm(120)
                os.chdir(folder)
                for name in files:
                    with open(name, "w") as file:
                        file.write(FILES[name])
                with open(writer, "wb") as pipe:
                    pickle.dump(work(), pipe)
            except BaseException:
                traceback.print_exc(file=sys.__stderr__)
            finally:
                os._exit(0)
        os.close(writer)
        with open(reader, "rb") as pipe:
            answer = pipe.read()
        _, status = os.waitpid(child, 0)
    assert answer, f"Python ended with {os.waitstatus_to_exitcode(status)}, and gave no answer"
    return pickle.loads(answer)


def wherefrom(source, *arguments):
    """Returns the lines that the program prints for a script's lines, or for its bytes."""
    with tempfile.TemporaryDirectory(dir=".") as folder:
        with open(f"{folder}/script.py", "wb") as file:
            file.write(source if isinstance(source, bytes) else "\n".join(source).encode())
        done = subprocess.run([os.environ["PROGRAM"], "script.py", *arguments], cwd=folder,
                              capture_output=True, timeout=120)
    assert done.returncode == 0, done.stderr.decode()
    return done.stdout.decode().removesuffix("\n").split("\n")


# A figure's values, whether anything raised, whether nothing did so by accident, and each file that
# was opened for reading, with the position of the line that did it. Last come the positions of the
# lines that changed a file, other than through one of the libraries above.
Run = collections.namedtuple("Run", "values has_raised is_deliberate files_read changers")
CHANGES = ["os.remove", "os.rename", "os.link", "os.symlink", "os.rmdir", "os.truncate"]


def run(lines, at, name, files=FILES):
    return apart(lambda: run_here(lines, at, name), files)


def run_here(lines, at, name):
    indent = re.match(" *", lines[at]).group()
    source = "\n".join(lines[:at + 1] + [f"{indent}record({name})"] + lines[at + 1:])
    values, errors, files_read, changers = [], [], set(), set()
    sys.meta_path.insert(0, Libraries())

    def watch(frame, event, details):
        if event == "exception" and frame.f_code.co_filename == "script":
            if details[0] not in (StopIteration, GeneratorExit):
                errors.append(str(details[1]))
        return watch

    def position(line):
        return line - 1 - (line > at + 1)

    def audit_changes(event, details):
        is_change = event in CHANGES or event == "open" and details[2] & os.O_ACCMODE != os.O_RDONLY
        if not is_change or isinstance(details[0], int):  # A number is a file that's already open.
            return
        for frame, line in traceback.walk_stack(sys._getframe()):
            if frame.f_code.co_filename == "<string>":
                return
            if frame.f_code.co_filename == "script" and frame.f_code.co_name not in ("<lambda>", "<genexpr>"):
                return changers.add(position(line))

    def audit(event, details):
        if event != "open" or details[2] & os.O_ACCMODE == os.O_WRONLY:
            return
        file = os.path.normpath(os.fsdecode(details[0]) if isinstance(details[0], bytes) else str(details[0]))
        if os.path.isfile(file) and not os.path.isabs(file):
            stack = traceback.walk_stack(sys._getframe())
            callers = [line for frame, line in stack if frame.f_code.co_filename == "script"]
            files_read.update((file, position(line)) for line in callers[:1])

    code = compile(source, "script", "exec")
    sys.addaudithook(audit)
    sys.addaudithook(audit_changes)
    sys.settrace(watch)
    sys.stdin, sys.stdout, sys.stderr = io.StringIO("1\n2\n3\n"), io.StringIO(), io.StringIO()
    with contextlib.suppress(Exception, SystemExit):
        exec(code, {"record": lambda value: values.append(shown(value)), "__name__": "__main__"})
    sys.settrace(None)
    return Run(values, bool(errors), set(errors) <= {"stop"}, files_read, changers)


def shown(value):
    if isinstance(value, dict):
        return [(key, shown(each)) for key, each in value.items()]
    if isinstance(value, list):
        return [shown(each) for each in value]
    return value if isinstance(value, int) else repr(value)


def blocks_around(source):
    """Maps each statement's line to its parent's line and the part of it that holds the statement."""
    places = {}
    for parent in ast.walk(ast.parse(source)):
        for field in ("body", "handlers", "orelse", "finalbody", "cases"):
            children = getattr(parent, field, [])
            for child in children if isinstance(children, list) else []:
                places[line_of(child)] = (line_of(parent), field)
    return places


def line_of(node):
    return node.pattern.lineno if isinstance(node, ast.match_case) else getattr(node, "lineno", 0)


def output_headers(source):
    """Their lines, in a script that has no `open` of its own."""
    def only_writes(manager):
        match manager:
            case ast.Call(ast.Name("open"), positional, keywords):
                modes = positional[1:2] + [each.value for each in keywords if each.arg == "mode"]
                return any(re.fullmatch("'[bt]?[wax][bt]?'", ast.unparse(mode)) for mode in modes)
        return False

    return {node.lineno for node in ast.walk(ast.parse(source))
            if isinstance(node, ast.With) and all(only_writes(item.context_expr) for item in node.items)}


def flattened(lines, headers):
    """Moves each of these headers' blocks out of it. `headers` maps a line to the statement to put there."""
    moved = list(lines)
    for line, statement in headers.items():
        moved[line - 1] = re.match(" *", lines[line - 1]).group() + statement
    for node in ast.walk(ast.parse("\n".join(lines))):
        if isinstance(node, ast.With) and node.lineno in headers:
            block = slice(node.lineno, node.end_lineno)
            moved[block] = [line.removeprefix("    ") for line in moved[block]]
    return moved


def check_structure(lines, short):
    """The shortened script has to be made of the original's statements, in their order and their blocks.

    The block of an output header that's left out has to stand in its place.
    """
    lines = flattened(lines, dict.fromkeys(output_headers("\n".join(lines)) - kept_lines(short), "pass"))
    origins = {0: 0}
    for at, line in enumerate(short, 1):
        if found := re.fullmatch(r"( *[^ #].*)  # line (\d+)( <- .+)?", line):
            origin = int(found[2])
            assert found[1] == lines[origin - 1] or found[1].strip() == "pass" and found[3], f"{line} was reworded"
            assert origin > max(origins.values()), f"{line} is out of order"
            origins[at] = origin
        elif line.lstrip().startswith("@"):
            assert line in lines, f"{line} is new"
        else:
            assert re.fullmatch(r"#.*| *(pass|else:|finally:|)", line), f"{line} is new"
    before, after = blocks_around("\n".join(lines)), blocks_around("\n".join(short))
    for at, (parent, field) in after.items():
        assert at not in origins or before[origins[at]] == (origins[parent], field), f"{short[at - 1]} has moved"


def shorten(lines, at, name, *options):
    short = wherefrom(lines, f"{name}:{at + 1}", *options)
    with showing(f"{name}:{at + 1}", "\n".join(short)):
        check_structure(lines, short)
    return short


def kept_lines(short):
    """The numbers of the original lines that were kept, leaving out a `pass` that stands for the figure's."""
    found = [re.fullmatch(r" *([^ #].*)  # line (\d+)( <- .+)?", line) for line in short]
    return {int(each[2]) for each in found if each and not (each[1] == "pass" and each[3])}


def table(printed, title):
    """The rows below a title, each as the kind of input if it is one, its line and its text."""
    if f"{title}: none" in printed:
        return []
    rows = itertools.takewhile(bool, printed[printed.index(f"{title}:") + 1:])
    found = [re.fullmatch(r"  (.*?) *line (\d+) +(.*)", row) for row in rows if row.strip() not in ("else:", "finally:")]
    return [(each[1], int(each[2]), each[3]) for each in found]


def inputs_of(short):
    return table([line[2:] for line in short], "Inputs")


def warned_lines(short):
    found = re.fullmatch(r"# Warning: running this may change or delete files \((.+)\)\.", short[short.index("") - 1])
    return [int(each.removeprefix("line ")) for each in found[1].split(", ")] if found else []


def rerun(short, name, files=FILES):
    """Runs a shortened script. Whatever the test is about, its heading has to give each line that changes a file."""
    done = run(short, next(at for at, line in enumerate(short) if line.endswith(f" <- {name}")), name, files)
    for at in done.changers:
        line = int(re.search(r"  # line (\d+)", "\n".join(short[at:]))[1])
        assert line in warned_lines(short), f"line {line} changed a file with no warning"
    return done


def check_values(original, short, name, files=FILES):
    values = rerun(short, name, files).values

    # After an accident that the original didn't get past, the shortened script may go on.
    compared = values if original.is_deliberate else values[:len(original.values)]
    with showing(name, "\n".join(short)):
        assert compared == original.values, f"{values} != {original.values}"


def is_listed(name, inputs):
    return any(name.endswith(listed[3:].lstrip("/")) if listed.startswith("...") else os.path.normpath(listed) == name
               for listed in inputs)


def check_inputs(original, short, name):
    """Returns how many files the shortened script read."""
    rows = inputs_of(short)
    inputs = [listed for kind, _, listed in rows if kind == "file"]
    opened = rerun(short, name).files_read
    for file, at in opened:
        line = re.search(r"  # line (\d+)", short[at])[1]
        assert is_listed(file, inputs) or f"(a name worked out for line {line})" in inputs, f"{file} isn't listed"

    # Someone who is given just the listed files can work the figure out.
    if not any(kind == "folder listing" or "worked out" in listed for kind, _, listed in rows):
        check_values(original, short, name, [file for file in FILES if is_listed(file, inputs)])
    return len(opened)


def check_case(source):
    """Checks the figure `t` at the end of a small script, to which a statement that has to go is added."""
    lines = source.splitlines() + ["unrelated = 0", "pass"]
    at = len(lines) - 1
    original = run(lines, at, "t")
    assert original.values, "the script itself fails"
    short = shorten(lines, at, "t")
    check_values(original, short, "t")
    check_inputs(original, short, "t")
    assert at not in kept_lines(short), "an unrelated statement was kept"


def failure_of(source):
    try:
        with contextlib.redirect_stderr(io.StringIO()):
            check_case(source)
    except AssertionError as error:
        return f"{source}\n=> {error}"


def check_cases(sources):
    check_each(failure_of, sources)
    print(f"{len(sources)} small scripts kept their values")
