"""Makes random Python scripts that always end, and chooses figures in them.

Every name keeps one type, so that most statements run, and there are few names, so that objects
are often shared. Some statements raise for some values.
"""
import collections
import re

from harness import run

PRELUDE = """\
import sys, copy, contextlib, collections, vendor
from dataclasses import dataclass
class Pit:
    scale = 1
    def __init__(self, n, rows):
        self.n = n
        self.rows = rows
    def add(self, n):
        self.rows.append(n)
        return self
    @property
    def total(self):
        return sum(self.rows) * self.scale + self.n
    def __repr__(self):
        return f"Pit({self.n}, {self.rows})"
class Deep(Pit):
    def add(self, n):
        self.n += 1
        return super().add(n + a)
@dataclass
class Shift:
    n: int
    rows: list
def counter(n):
    def step(by):
        nonlocal n
        n += by
        return n
    return step
def feed(rows):
    for each in rows[:3]:
        yield each + b
a = 1
b = 2
c = 3
xs = [1, 2]
ys = [3]
zs = [4, 5]
grid = [xs, [6]]
d = {"p": 1}
e = collections.defaultdict(int)
groups = {"p": [7], "q": [8]}
pit = Pit(1, [9])
other = Deep(2, [])
it = iter([1, 2, 3])
fn = counter(0)
""".splitlines()

# Python never makes these calls, but the program can't tell, and gives up on following each of them.
TANGLE = ["def knot0():", "    pass"]
for level in range(1, 31):
    TANGLE += [f"def knot{level}():", f"    knot{level - 1}(), knot{level - 1}()"]
TANGLE += ["if False:", "    knot30()"]

NAMES = {"I": ["a", "b", "c"], "L": ["xs", "ys", "zs"], "D": ["d", "e"], "P": ["pit", "other"]}
FIGURES = sum(NAMES.values(), ["grid", "groups"])

# A capital after $ stands for an expression of that kind, and after @ for a variable.
EXPRESSIONS = {
    "I": ["1", "2", "($I + $I) % 7", "$I * $I % 5", "len($L)", "sum($L) % 9", "$D.get($K, 0)", "$P.n % 9",
          "$P.total % 9", "($I if $C else $I)", "next(it, 0) % 9", "fn($I) % 9", "max($L + [0])", "len($D)",
          "sum(v + $I for v in $L[:3]) % 9", "sum($D.values()) % 9", "e[$K] % 9", "len(str($P))",
          "Shift($I, $L).n", "len(groups)", "sum(map(fn, $L[:2])) % 9", "($I or $I)"],
    "L": ["[$I, $I]", "$L[:2]", "list($L)", "grid[$I % len(grid)]", "groups[$K]", "$P.rows", "sorted($L)",
          "[v + $I for v in $L[:3] if $C]", "($L if $C else $L)", "($L + $L)[:4]", "max(grid, key=len)",
          "groups.setdefault($K, $L)", "Shift(n=1, rows=$L).rows", "copy.deepcopy(grid)[0]", "($L, $L)[1]",
          "list($D.values())", "dict(groups)[$K]", "next(iter(groups.values()))", "(lambda: $L)()"],
    "D": ["{$K: $I}", "dict($D)", "$D.copy()", "{**$D, 'q': $I}", "{k: v + 1 for k, v in $D.items()}"],
    "P": ["Pit($I, $L)", "Deep($I, $L)", "$P.add($I)"],
    "K": ["'p'", "'q'", "'pq'[$I % 2]"],
    "C": ["$I > $I", "$I % 2", "$I in $L", "$K in $D", "not $L", "($C and $C)", "$L == $L"],
}
RISKY = ["7 // ($I % 2)", "$L[$I]", "$D[$K]", "$L.pop()"]
UNKNOWN = {"I": ["vendor.scaled($I)", "vendor.apply(fn, $I) % 9"], "L": ["vendor.same($L)"]}

STATEMENTS = [
    "@I = $I", "@I = $I", "@I += $I", "@L = $L", "@L = $L", "@D = $D", "@P = $P", "$L.append($I)",
    "@L += $L[:2]", "$L.sort()", "$L.reverse()", "del $L[:1]", "$L[:1] = [$I]", "$D[$K] = $I", "$D.pop($K, 0)",
    "$D.update(q=$I)", "e[$K] += $I", "grid.append($L)", "grid[0] = $L", "groups[$K] = $L", "$P.n = $I",
    "$P.rows = $L", "$P.add($I)", "Pit.scale = $I", "@I, @L = $I, $L", "@L, *_ = grid", "print($I, $L)",
    "it = iter($L)", "it = feed($L)", "it = (v + a for v in $L)", "it = map(fn, $L[:3])", "fn = counter($I)",
    "fn = lambda v: v + b + len(xs)", "$C and (@I := $I)", "next(it, 0)", "fn($I)",
]
UNKNOWN_STATEMENTS = ["vendor.grow($L)", "vendor.set_scale($I)", "vendor.put(grid, $L)", "vendor.poke($P)"]
STOPS = ["raise ValueError('stop')", "assert $C, 'stop'", "sys.exit('stop')"]
HANDLERS = ["except ValueError:", "except (LookupError, ZeroDivisionError):", "except Exception:", "except:"]

# More forms, for a test of one subject. The headers sometimes take the place of an `if`.
Topic = collections.namedtuple("Topic", "prelude expressions statements headers", defaults=([], {}, [], []))


class Writer:
    def __init__(self, rng, topic):
        self.rng = rng
        self.lines = PRELUDE + topic.prelude
        self.headers = topic.headers
        # Each script uses just a few of the forms, so that those meet each other often.
        self.expressions = {kind: forms[:3] + rng.sample(forms, 3) * 2 for kind, forms in EXPRESSIONS.items()}
        self.statements = ["@I = $I", "@L.append($I)"] + rng.sample(STATEMENTS, 6)
        if rng.random() < 0.2:
            self.statements += ["next(it, 0)", "@I = next(it, 0)"] + [each for each in STATEMENTS if each[:2] == "it"]
        self.loop_count = 0
        self.has_errors = rng.random() < 0.5
        if self.has_errors and rng.random() < 0.3:
            self.expressions["I"] += RISKY
        if rng.random() < 0.3:
            self.statements += UNKNOWN_STATEMENTS
            for kind, forms in UNKNOWN.items():
                self.expressions[kind] += forms
        for kind, forms in topic.expressions.items():
            self.expressions[kind] = self.expressions.get(kind, []) + rng.choices(forms, k=6)
        if topic.statements:
            self.statements += rng.choices(topic.statements, k=10)

    def fill(self, form, depth=0):
        text, characters = "", iter(form)
        for each in characters:
            kind = next(characters) if each in "$@" else None
            if kind in NAMES and (each == "@" or depth > 1 or self.rng.random() < 0.65):
                text += self.rng.choice(NAMES[kind])
            elif kind:
                text += "(" + self.fill(self.rng.choice(self.expressions[kind][:3 if depth > 1 else None]), depth + 1) + ")"
            else:
                text += each
        return text

    def add(self, level, form):
        self.lines.append("    " * level + self.fill(form))

    def block(self, level, header, jumps):
        self.add(level, header)
        for _ in range(self.rng.randint(1, 3)):
            if header.startswith(("try", "with")) and self.rng.random() < 0.5:
                self.add(level + 1, self.rng.choice(RISKY))
            self.statement(level + 1, jumps)

    def statement(self, level, jumps):
        rng, in_loop = self.rng, jumps + ["break", "continue"]
        kind = rng.choice(["simple"] * 12 + ["if", "if", "for", "while", "match", "jump", "jump", "try", "try", "with"])
        if kind == "jump" and (jumps or self.has_errors):
            self.add(level, "if $C:")
            self.add(level + 1, rng.choice(jumps * 3 + (STOPS if self.has_errors else [])))
        elif level > 2 or kind in ("simple", "jump") or (kind in ("try", "with") and not self.has_errors):
            self.add(level, rng.choice(self.statements))
        elif kind == "if" and self.headers and rng.random() < 0.5:
            self.block(level, rng.choice(self.headers), jumps)
        elif kind == "if":
            for header in ["if $C:"] + rng.choice([[], ["else:"], ["elif $C:", "else:"]]):
                self.block(level, header, jumps)
        elif kind == "for":
            self.block(level, rng.choice(["for @I in $L[:3]:", "for @L in grid[:3]:", "for _ in range(2):",
                                          "for @I, (_, @L) in enumerate(list(groups.items())):"]), in_loop)
            if rng.random() < 0.2:
                self.block(level, "else:", jumps)
        elif kind == "while":
            self.loop_count += 1
            turns = f"turns{self.loop_count}"
            self.add(level, f"{turns} = 0")
            self.block(level, f"while ({turns} := {turns} + 1) < 3 and $C:", in_loop)
        elif kind == "match":
            self.add(level, "match $I, $L:")
            for header in ["case 1, _:", "case @I, [_, _] if $C:", "case _, @L:"]:
                self.block(level + 1, header, jumps)
        elif kind == "with":
            self.block(level, "with contextlib.suppress(Exception):", jumps)
        else:
            handler = rng.choice(HANDLERS)
            for header in ["try:"] + rng.choice([[handler], [handler, "else:"], [handler, "finally:"], ["finally:"]]):
                self.block(level, header, jumps)

    def function(self, name):
        """Some names are parameters, some are local, and the rest are globals that it may assign."""
        self.add(0, f"def {name}(c, zs, ys=[0]):")
        self.add(1, "global a, b, xs, d, pit, other, it, fn")
        self.add(1, "e = collections.defaultdict(int)")
        result = self.rng.choice("IL")
        if self.rng.random() < 0.3:
            self.add(1, "if 0 < c < 3:")
            self.add(2, f"{name}(c - 1, $L, zs)")
        for _ in range(self.rng.randint(1, 4)):
            self.statement(1, [f"return ${result}"])
        self.add(1, f"return ${result}")
        self.expressions[result] += [f"{name}($I, $L)", f"{name}(zs=$L, c=$I)"]
        self.statements += [f"{name}($I, $L, $L)", f"{name}(*[$I, $L])"]


def random_script(rng, topic=Topic()):
    """Returns the script's lines. Half assign no global in a function, which is traced differently."""
    writer = Writer(rng, topic)
    for index in range(rng.randint(0, 3)):
        writer.function(f"helper{index}")
    if rng.random() < 0.5:
        locals_ = "    a, b, xs, d, pit, other, it, fn = c, 1, zs, {}, Pit(c, ys), Deep(1, []), iter(zs), abs"
        writer.lines = [locals_ if line.startswith("    global") else line for line in writer.lines]
    for _ in range(rng.randint(4, 16)):
        writer.statement(0, [])

    # A `pass` here couldn't be told from the one that stands in for a figure's statement.
    return writer.lines + ["None"]


def random_figures(rng, lines):
    """Yields a few figures that have a value, each with the script's run."""
    simple = [at for at in range(len(PRELUDE), len(lines))
              if not re.match(r" *(break|continue|return|raise|assert|sys.exit|global)|.*:$", lines[at])]
    assigned = re.findall(r"^ *(%s)\b" % "|".join(FIGURES), "\n".join(lines[len(PRELUDE):]), re.M)
    for at in [len(lines) - 1, len(lines) - 1, rng.choice(simple), rng.choice(simple)]:
        name = rng.choice(FIGURES + assigned * 3)
        original = run(lines, at, name)
        if original.values:
            yield at, name, original
