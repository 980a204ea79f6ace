#!/usr/bin/env python3
"""When a script opens a dictionary's keys or its values, the files that are named are those that Python opens.

"A name worked out" is listed just where there is one.
"""
import sys

sys.dont_write_bytecode = True
from harness import check_each, filled, inputs_of, rerun, shorten

START = "import collections, copy, json, os, pandas, re, vendor\nfrom pathlib import Path"
FILES, LABELS = ["'wet.txt'", "'dry.txt'"], ["'Rajo Norte'", "'rajo.sur'"]

# Each makes {$a: $A, $b: $B}.
MAKERS = [
    "pits = {$a: $A, $b: $B}", "pits = {}\npits[$a] = $A\npits.setdefault($b, $B)", "pits = dict([($a, $A), ($b, $B)])",
    "pits = dict(zip([$a, $b], [$A, $B]))", "pits = {key: value for key, value in [($a, $A), ($b, $B)]}",
    "pits = {**{$a: $A}, $b: $B}",
    "pits = {$a: $A} | {$b: $B}", "pits = {$a: $A}\npits |= {$b: $B}", "pits = {$a: $A}\npits.update([($b, $B)])",
    "pits = {$a: $A, $b: $B}.copy()", "pits = copy.deepcopy({$a: $A, $b: $B})", "pits = dict({$a: $A, $b: $B}.items())",
    "pits = collections.OrderedDict({$a: $A, $b: $B})\npits.move_to_end($a)",
    "pits = collections.defaultdict(lambda: $B, {$a: $A})\npits[$b]",
]
ADDING = "pits = collections.defaultdict(str, {$a: $A})\npits[$b] += $B"
BY_KEYWORDS = ["pits = dict(a=$A, b=$B)", "pits = dict({$a: $A}, **{$b: $B})", "pits = dict()\npits.update(a=$A, b=$B)",
               "pits = (lambda **named: named)(a=$A, **{$b: $B})"]
KEY_LOOPS = ["name in pits", "name, _ in pits.items()", "name in pits.keys()", "name in sorted(pits)",
             "_, (name, _) in enumerate(sorted(pits.items()))", "name in [*pits]", "name in pits.keys() | set()",
             "name, _ in [pits.popitem(), pits.popitem()]", "name in [pair[0] for pair in pits.items()]"]
VALUE_LOOPS = ["name in pits.values()", "_, name in pits.items()", "name in map(pits.get, pits)",
               "name in {value: key for key, value in pits.items()}", "name in [pair[1] for pair in pits.items()]"]
READERS = ["Path(name).read_text()", "open(os.path.join('.', name)).read()", "(Path('.') / name).open().read()",
           "open(f'./{name}').read()", "open('./' + name).read()", "pandas.read_excel(name)", "pandas.read_stata(name)"]

# A dictionary's values, and how a name is taken out of one.
HOLDERS = [("($,)", "pit[0]"), ("{'file': $}", "pit['file']"), ("Pit(file=$)", "pit.file"), ("[$]", "next(iter(pit))")]

# Each gives the dictionary dry.txt, without writing that out.
WORKED_OUT = filled("$give", give=[
    "pits['b'] = $name", "pits.setdefault('b', $name)", "pits.update(b=$name)", "pits |= [('b', $name)]",
    "pits = dict(pits, **{'b': $name})", "pits = copy.deepcopy({**pits, 'b': $name})",
    "pits = collections.defaultdict(lambda: $name, pits)\npits['b']", "def add(to):\n    to['b'] = $name\nadd(pits)",
], name=["'dry.txt'[:]", "f'{\"dry\"}.txt'", "'%s.txt' % 'dry'", "vendor.same('txt.yrd'[::-1])", "'dry.txt,'.split(',')[0]"]) + [
    "pits.update(json.loads('{\"b\": \"dry.txt\"}'))", "pits.update(re.match('(?P<b>.*),', 'dry.txt,').groupdict())",
    "pits.update(['b dry.txt '.split()])", "pits.update(zip('b', 'dry.txt '.split()))",
]


def scripts(makers, loops, keys, values, reads=("open(name).read()",)):
    return filled(START, "$make", "t = ''", "for $loop:", "    t += $read", "pass", make=makers, loop=loops, read=reads,
                  a=keys[:1], b=keys[1:], A=values[:1], B=values[1:])


def failure_of(case):
    source, worked_out = case
    lines = source.splitlines()
    short = shorten(lines, len(lines) - 1, "t")
    named = {worked_out if "worked out" in text else text.removeprefix("...") for kind, _, text in inputs_of(short)
             if kind == "file" or text.startswith("pandas.")}
    opened = {file for file, _ in rerun(short, "t").files_read}
    if named != opened or not opened:
        return f"{source}\n=> it opens {opened}, and lists {named}"


if __name__ == "__main__":
    of_keys = (scripts(MAKERS + [ADDING], KEY_LOOPS[:2], FILES, LABELS) + scripts(MAKERS[:1], KEY_LOOPS, FILES, LABELS)
               + scripts(MAKERS[:5], KEY_LOOPS[:2], FILES, ["('Norte', 1)", "{'label': 'Sur'}"])
               + filled(START, "t = vendor.load_all($keys)", "pass", keys=["$pits", "list($pits)", "$pits.keys()"],
                        pits=["{'wet.txt': 'Rajo Norte'}"]))
    of_values = (scripts(MAKERS + BY_KEYWORDS, VALUE_LOOPS[:3], LABELS, FILES) + scripts(MAKERS[:1], VALUE_LOOPS, LABELS, FILES)
                 + scripts(MAKERS + BY_KEYWORDS, VALUE_LOOPS[:1], LABELS, FILES, READERS[:2])
                 + scripts(MAKERS[:1], VALUE_LOOPS[:2], LABELS, FILES, READERS))
    for holder, name in HOLDERS:
        of_values += scripts([f"Pit = collections.namedtuple('Pit', 'file')\n{MAKERS[0]}"], ["pit in pits.values()"], LABELS,
                             [holder.replace("$", file) for file in FILES], [f"open({name}).read()"])
    vague = scripts([ADDING] + [f"pits = {{$a: $A}}\n{give}" for give in WORKED_OUT], VALUE_LOOPS[:2], LABELS, FILES)

    # Each has the file that "a name worked out" has to stand for.
    cases = [(source, "no file") for source in of_keys + of_values] + [(source, "dry.txt") for source in vague]
    check_each(failure_of, cases)
    print(f"{len(cases)} headings named just the files that are opened")
