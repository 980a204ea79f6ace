#!/usr/bin/env python3
"""When a script opens a dictionary's keys or its values, the files that are named are those that Python opens."""
import sys

sys.dont_write_bytecode = True
from combinations import filled
from harness import in_parallel, inputs_of, rerun, shorten

START = "import collections, copy, vendor"
FILES, LABELS = ["'wet.txt'", "'dry.txt'"], ["'Rajo Norte'", "'rajo.sur'"]

# Each makes {$a: $A, $b: $B}.
MAKERS = [
    "pits = {$a: $A, $b: $B}", "pits = {}\npits[$a] = $A\npits.setdefault($b, $B)", "pits = dict([($a, $A), ($b, $B)])",
    "pits = dict(zip([$a, $b], [$A, $B]))", "pits = {key: value for key, value in [($a, $A), ($b, $B)]}",
    "pits = {**{$a: $A}, $b: $B}",
    "pits = {$a: $A} | {$b: $B}", "pits = {$a: $A}\npits |= {$b: $B}", "pits = {$a: $A}\npits.update([($b, $B)])",
    "pits = {$a: $A, $b: $B}.copy()", "pits = copy.deepcopy({$a: $A, $b: $B})", "pits = dict({$a: $A, $b: $B}.items())",
    "pits = collections.OrderedDict({$a: $A, $b: $B})\npits.move_to_end($a)",
    "pits = collections.defaultdict(str, {$a: $A})\npits[$b] += $B",
]
KEY_LOOPS = ["name in pits", "name, _ in pits.items()", "name in pits.keys()", "name in sorted(pits)",
             "_, (name, _) in enumerate(sorted(pits.items()))", "name in [*pits]", "name in pits.keys() | set()",
             "name, _ in [pits.popitem(), pits.popitem()]", "name in [pair[0] for pair in pits.items()]"]
VALUE_LOOPS = ["name in pits.values()", "_, name in pits.items()", "name in map(pits.get, pits)",
               "name in {value: key for key, value in pits.items()}", "name in [pair[1] for pair in pits.items()]"]


def scripts(makers, loops, keys, values):
    return filled(START, "$make", "t = ''", "for $loop:", "    t += open(name).read()", "pass", make=makers, loop=loops,
                  a=keys[:1], b=keys[1:], A=values[:1], B=values[1:])


def failure_of(case):
    source, may_be_vague = case
    lines = source.splitlines()
    short = shorten(lines, len(lines) - 1, "t")
    named = {text.removeprefix("...") for kind, _, text in inputs_of(short)
             if kind == "file" and not (may_be_vague and "worked out" in text)}
    opened = {file for file, _ in rerun(short, "t").files_read}
    if named != opened or not opened:
        return f"{source}\n=> it opens {opened}, and lists {named}"


if __name__ == "__main__":
    of_keys = (scripts(MAKERS, KEY_LOOPS[:2], FILES, LABELS) + scripts(MAKERS[:1], KEY_LOOPS, FILES, LABELS)
               + scripts(MAKERS[:5], KEY_LOOPS[:2], FILES, ["('Norte', 1)", "{'label': 'Sur'}"])
               + filled(START, "t = vendor.load_all($keys)", "pass", keys=["$pits", "list($pits)", "$pits.keys()"],
                        pits=["{'wet.txt': 'Rajo Norte'}"]))
    of_values = scripts(MAKERS, VALUE_LOOPS[:1], LABELS, FILES) + scripts(MAKERS[:1], VALUE_LOOPS, LABELS, FILES)

    # A dictionary's values are listed beside "a name worked out".
    cases = [(source, False) for source in of_keys] + [(source, True) for source in of_values]
    failures = list(filter(None, in_parallel(failure_of, cases)))
    if failures:
        sys.exit("\n\n".join(failures + [f"{len(failures)} of {len(cases)} scripts failed"]))
    print(f"{len(cases)} headings named just the files that are opened")
