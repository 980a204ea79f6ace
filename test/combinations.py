#!/usr/bin/env python3
"""Has Python judge families of small scripts, each of which tries one rule in every combination.

    combinations.py [FAMILY]...
"""
import itertools
import sys

sys.dont_write_bytecode = True
from harness import check_cases, filled, in_parallel, run

FAMILIES = {}


def family(scripts):
    FAMILIES[scripts.__name__] = scripts


@family
def order():
    """One part of a statement makes a list, and another, which Python may run later, uses it."""
    forms = ["{} if {} else {}", "{} if not {} else {}", "{} and {} and {}", "not {} or not {} or {}",
             "{} <= {} <= {}", "{} + {} * {}", "[{}, *[{}], {}]", "{{{}: {}, 2: {}}}", "[{}][{}:{}]",
             "f'{{{}}}{{{}:{{{}}}}}'", "({} and dict)(a={}, *[[({}, 1)]])", "[{} for _ in [{}] if {}]",
             "[0, {}][{}] = {}", "[0, {}][{}] += {}", "[0, 0][{}]: {} = {}", "del [0, {}][{}], [0, 0][{}]",
             "@{} and id\n@{} and id\ndef f(a={}):\n    None", "def f(a: {} = {}, *, b={}):\n    None",
             "@{} and id\nclass A({} and object):\n    a = {}"]
    statements = [form.format(*parts) for form in forms for parts in itertools.permutations(["make()", "use()", "1"])]
    return filled("t = []", "made = []", "def make():", "    made.append(t)", "    return 1",
                  "def use():", "    for rows in made:", "        rows.append(5)", "    return 1",
                  "$statement", statement=statements)


@family
def used_up():
    """Taking from an iterator changes what's left, wherever the iterator is kept."""
    return filled("import csv, itertools, sys, vendor", "from sys import stdin", "held = [sys.stdin]",
                  "own, given, file = iter('123'), vendor.same(iter('123')), open('ore.csv')",
                  "$take", "t = list($source)",
                  take=["next($source)", "next(iter($source))", "for line in $source:\n    break", "list($source)",
                        "first, *others = $source", "next(csv.reader($source))", "'1' in $source", "''.join($source)",
                        "list(itertools.islice($source, 1))", "next(line for line in $source)"],
                  source=["sys.stdin", "stdin", "held[0]", "vendor.feed", "own", "given", "file"])


@family
def joined():
    """A container that's made from others has their very items, whoever made those others."""
    return filled("import collections, itertools, vendor", "Pair = collections.namedtuple('Pair', 'key value')",
                  "box = vendor.Meter()", "def pick():", "    return box", "$join", "$look",
                  join=["made = $own([]) + $boxes", "made = $boxes + $own([])", "made = $own([box]) * 2",
                        "made = $own([])\nmade += $boxes", "made = sum([$boxes], $own([]))",
                        "made = $own(set()) | {box}", "made = $own(set()) ^ {box}", "made = {box} - $own(set())",
                        "made = $own({box}) - {1}", "made = $own({}).keys() | $boxes",
                        "made = $own({box: 1}).keys() - iter([1])", "made = $own({box: 1}).keys() - 'a'",
                        "made = $own({})\nmade |= [(1, box)]\nmade = [made[1]]",
                        "made = [dict($own([Pair(1, box)]))[1]]",
                        "made = [second for _, second in itertools.product($boxes, repeat=2)]"],
                  boxes=["[box]", "(pick() for _ in 'a')"], own=["", "vendor.same"],
                  look=["for each in made:\n    each.rate = 5\nt = box.rate",
                        "box.rate = 5\nt = [each.rate for each in made]"])


@family
def pairs():
    """A dictionary that's made from pairs reads each of them, wherever they came from."""
    start = "import collections, copy, csv, json, re, vendor\nlines = ['a,1', 'A,2']\nrows = $rows"
    rows = ["[['a', 1], ['A', 2]]", "[line.split(',') for line in lines]", "list(csv.reader(lines))",
            "json.loads('[[\"a\", 1], [\"A\", 2]]')", "[re.split(',', line) for line in lines]",
            "[line.split(',')[:2] for line in lines]", "[line[0].split() + [1] for line in lines]",
            "[copy.deepcopy([line[0], 1]) for line in lines]", "[vendor.same([line[0], 1]) for line in lines]",
            "''.split()\nrows += csv.reader(lines)"]
    return filled(start, "for row in rows:", "    row[0] = row[0].upper()", "$make", "t = len(made)", rows=rows,
                  make=["made = dict(rows)", "made = collections.OrderedDict(iter(rows))", "made = dict(*[rows])",
                        "made = collections.defaultdict(int, rows)", "made = {}\nmade.update(rows)",
                        "made = {}\nmade |= rows", "made = dict([iter(row) for row in rows])",
                        "made = dict([(cell for cell in row) for row in rows])"])


@family
def slices():
    """A slice cuts a list, however the script came by either of them."""
    start = "import calendar, collections, csv, itertools, numpy, vendor"
    cuts = ["slice(0, 2)", "{'a': slice(2)}['a']", "next(itertools.starmap(slice, [(0, 2)]))", "vendor.WEEK",
            "vendor.week()", "numpy.s_[:2]"]
    return (filled(start, "cut = $cut", "day = [1]", "days = [day, [2], [3]]", "$use", cut=cuts,
                   use=["for each in days[cut]:\n    each.append(5)\nt = day", "days[cut][0].append(5)\nt = day",
                        "t = days[cut]\nt.reverse()", "t = []\ndays[cut] = [t]\ndays[0].append(5)",
                        "t = []\ndays[cut] += [t]\ndays[2].append(5)", "del days[cut]\nt = days",
                        "rest = iter('ab')\ndays[cut] = rest\nt = list(rest)"])
            + filled(start, "cut = $cut", "t = $whole[cut]", "t.remove(max(t))", cut=cuts,
                     whole=["[1, 2, 3]", "'a b c'.split()", "next(csv.reader(['1,2,3']))", "calendar.month_name"])
            + filled(start, "cut = $cut", "t = []", "$whole[cut][0].append(5)", cut=cuts,
                     whole=["(t, 1)", "collections.namedtuple('Pair', 'a b')(t, 1)"]))


@family
def file_names():
    """A file is written and then read, and one of the two spells its name in another way."""
    names = ["'%s.txt' % 'wet'", "'{}.txt'.format('wet')", "'{a}.txt'.format_map({'a': 'wet'})", "'%s/wet.txt' % '.'",
             "str(Path('.') / 'wet.txt')", "Path('wet').with_suffix('.txt')", "Path('a').with_name('wet.txt')",
             "'WET.TXT'.lower()", "' wet.txt'.strip()", "'wet.csv'.replace('.csv', '.txt')",
             "'dry.txt'.replace('dry', 'wet')", "'/'.join(['.', 'wet.txt'])", "os.getenv('PIT', 'wet.txt')",
             "os.path.normpath('./wet.txt')", "os.path.basename('a/wet.txt')", "os.path.realpath('wet.txt')",
             "datetime.date.min.strftime('wet.txt')", "f\"{'wet.txt'!s}\"", "Path('a/wet.txt').name"]
    start = "import datetime, io, os, tarfile, vendor\nfrom pathlib import Path"
    write, read = "open('wet.txt', 'w').write('5')", "t = open('wet.txt').read()"
    return (filled(start, "$use", use=[f"{write}\nt = vendor.load($name)", f"vendor.save($name, 5)\n{read}",
                                       f"{write}\nt = open($name).read()", f"open($name, 'w').write('5')\n{read}"],
                   name=names)
            + filled(start, "path = vendor.same(Path('wet.txt'[:]))", "$use",
                     use=[f"{write}\nt = path.read_text()", f"{write}\nt = path.open().read()",
                          f"{write}\nt = path.stat().st_size", f"path.write_text('5')\n{read}",
                          f"path.open('w').write('5')\n{read}", f"{write}\nt = io.FileIO(str(path)).read()",
                          f"out = open(path, 'w')\nout.write('5')\nwith out:\n    None\n{read}",
                          f"with tarfile.open('a', 'w') as tar:\n    tar.add('wet.txt'[:])\n{write}\n"
                          f"tarfile.open('a').extractall()\n{read}"]))


@family
def managers():
    """A `with` swallows an error or runs code as it ends, however the script came by its manager."""
    return filled("import contextlib, vendor", "from contextlib import suppress as ignoring",
                  "def quietly():", "    return ignoring(ValueError)", "held = [quietly()]", "t = []",
                  "$header", "    float('n/a')", "    t.append(1)",
                  header=["with $manager:", "with open('wet.txt'), $manager:",
                          "with contextlib.ExitStack() as stack:\n    stack.enter_context($manager)",
                          "with $manager, contextlib.ExitStack() as stack:\n"
                          "    stack.callback(lambda: t.append(late))\n    late = 5"],
                  manager=["contextlib.suppress(ValueError)", "ignoring(ValueError)", "quietly()", "held[0]",
                           "vendor.same(quietly())"])


@family
def settings():
    """A library's setting reaches whatever came from that library, by whatever name it's set."""
    return filled("import importlib, vendor", "from vendor import set_scale", "$make", "$set", "t = weigh()",
                  make=["weigh = vendor.Meter().weigh", "weigh = vendor.meters()[0].weigh", "weigh = vendor.weigher()",
                        "held = []\nvendor.install(held)\nweigh = held[0].weigh", "weigh = lambda: vendor.scaled(1)",
                        "class Belt(vendor.Meter):\n    None\nweigh = Belt().weigh"],
                  set=["vendor.set_scale(3)", "set_scale(n=3)", "vendor.scale = 3", "setattr(vendor, 'scale', 3)",
                       "importlib.import_module('vendor').set_scale(3)"])


@family
def queries():
    """As in pandas, `@name` in a query is a variable of its caller."""
    return filled("import vendor", "ore = vendor.Meter()", "$place",
                  place=["$define\nt = $query", "$define\ndef pick():\n    return $query\nt = pick()",
                         "$define\ndef pick(ley_mín):\n    return $query\nt = pick(ley_mín)",
                         "def pick():\n    ley_mín = [3]\n    return $query\nt = pick()"],
                  define=["ley_mín = []\nley_mín.append(5)"],
                  query=["ore.query($text)", "ore.eval(expr=$text)"],
                  text=["'1+@ley_mín[0]'", "f'@ley_mín[0] + {1}'", "'+'.join(['1', '@ley_mín[0]'])",
                        "'@ley_mín[%d]' % 0"])


@family
def submodules():
    """One import loads a package's submodule, and another gives the name that it's reached by."""
    return filled("$imports", "t = wsgiref.util.is_hop_by_hop('te')",
                  imports=["$load\n$name", "$name\n$load"],
                  load=["import wsgiref.util", "import wsgiref.util as util", "from wsgiref import util",
                        "from wsgiref.util import FileWrapper", "from wsgiref.util import *",
                        "def load():\n    import wsgiref.util\nload()",
                        "import importlib\nimportlib.import_module('wsgiref.util')"],
                  name=["import wsgiref", "import wsgiref.headers", "import wsgiref as web\nwsgiref = web"])


@family
def redirected():
    """What's sent to a standard stream goes wherever the script has pointed that."""
    return filled("import contextlib, csv, io, json, pprint, sys", "$target",
                  target=["out = io.StringIO()\n$redirect\nt = out.getvalue()",
                          "out = open('wet.txt', 'w')\n$redirect\nout.close()\nt = open('wet.txt').read()"],
                  redirect=["with contextlib.redirect_$stream(out):\n    $send", "sys.$stream = out\n$send"],
                  send=["print(5)", "pprint.pprint(5)", "print(5, file=sys.$stream)", "print(5, file=None)",
                        "sys.$stream.write('5')", "csv.writer(sys.$stream).writerow([5])", "json.dump(5, sys.$stream)"],
                  stream=["stdout", "stderr"])


@family
def own_objects():
    """A reader or a writer is given one of the script's objects, in place of a file or as an option."""
    return filled("import csv, io, json, pprint, tomllib", "t = []", "class Source$base:",
                  "    delimiter = ';'", "    def read(self):", "        t.append(1)", "        return text",
                  "    def write(self, text):", "        t.append(text)",
                  "class Encoder(json.JSONEncoder):", "    def default(self, source):", "        return source.read()[0]",
                  "text, out = b'[1]', io.StringIO()", "$call", "t.append(out.getvalue())",
                  base=["", "(csv.excel)"],
                  call=["json.load(Source())", "json.load(fp=Source())", "tomllib.load(Source())",
                        "json.dump(5, Source())", "pprint.pprint(5, Source())", "csv.writer(Source()).writerow('ab')",
                        "json.dumps([Source()], cls=Encoder)", "json.dump([Source()], out, cls=Encoder)",
                        "json.dumps([Source()], default=Encoder().default)", "t += csv.reader(['1;2'], Source)",
                        "t += csv.DictReader(['a;b', '1;2'], dialect=Source())", "csv.writer(out, Source).writerow('ab')",
                        "csv.DictWriter(out, 'ab', dialect=Source()).writeheader()"])


@family
def keys():
    """A key that may be a known string, or may be worked out, reaches its entry either way."""
    return filled("import collections, os", "from pathlib import Path", "class a:", "    'a'",
                  "Row = collections.namedtuple('a', 'a', defaults=[1])", "tons = {}",
                  "for key in ['b', $key]:", "    tons[key] = 5", "t = tons.get('a'), tons.get(Path('a'))",
                  key=["a.__name__", "a.__qualname__", "a.__doc__", "a.__module__[3]", "a().__doc__",
                       "type(a()).__name__", "Row.__name__", "*Row._fields", "*Row()._fields", "*Row._field_defaults",
                       "'A'.lower()", "'' + 'a'", "*{'a': 1}", "os.getenv('PIT', 'a')", "Path('./a')", "Path('a/')"])


@family
def looped_keys():
    """A loop gets each key, whether it's a string or an object, however that came to be one."""
    return filled("import collections, copy, json, vendor", "class Box:", "    rate = 1", "box, tons = Box(), {}", "$use",
                  use=["new = 'a'\n$make\nfor key in ['b', *made]:\n    tons[key] = 5\nt = tons.get('a')",
                       "new = box\n$make\nfor key in made:\n    key.rate = 5\nt = box.rate"],
                  make=["made = {new: 1}", "made = {}\nmade[new] = 1", "made = {}\nmade.setdefault(new)",
                        "made = {}\nmade.update({new: 1})", "made = {}\nmade |= [[new, 1]]", "made = dict([iter([new, 1])])",
                        "made = dict(a=1)", "made = dict(**{new: 1})", "made = dict(['a1'])", "made = dict(*[{new: 1}])",
                        "made = {each: 1 for each in [new]}", "made = {**{new: 1}}", "made = {**vendor.same({new: 1})}",
                        "made = dict(vendor.same({new: 1}))", "made = (lambda **named: named)(a=1)",
                        "made = collections.defaultdict(int)\nmade[new]", "made = collections.defaultdict(int)\n'%(a)s' % made",
                        "made = collections.Counter([new])", "made = collections.Counter()\nmade.update([new])",
                        "made = dict(collections.Counter([new]))", "made = dict(collections.Counter([new]).most_common())",
                        "made = collections.Counter({new: 1}) + collections.Counter()", "made = copy.deepcopy({new: 1})",
                        "made = json.loads('{}')\nmade[new] = 1", "made = dict(json.loads('{\"a\": 1}'))",
                        "made = json.loads('[]')\nmade += {new: 1}\nmade = [made[0]]", "made = {1: new}.values()",
                        "whole = {}\nmade = whole.keys()\nwhole[new] = 1", "made = {}.keys() | {}.keys()\nmade.add(new)",
                        "whole = {}\nmade = whole.keys()\nvendor.same(whole)[new] = 1", "made = {}.keys() | {1: new}.values()",
                        "whole = {}\nmade = vendor.same(whole.keys())\nwhole[new] = 1", "made = {new: 1}.keys().mapping",
                        "match {new: 1}:\n    case {**made}:\n        None"])


@family
def new_lists():
    """A list that comes from a known library, in a way that known_table.py doesn't try, can change."""
    return filled("import calendar, collections, csv, operator, sys", "from pathlib import Path",
                  "groups = collections.defaultdict(list)", "rows = $rows", "alias = rows", "$change", "t = rows, groups",
                  rows=["calendar.month_name[1:]", "calendar.day_abbr[:5]", "calendar.mdays[1:]", "sys.path[:0]",
                        "Path('a.csv').suffixes", "next(csv.DictReader(['1,2'], 'a', restkey='more'))['more']",
                        "next(csv.DictReader(['1,2'], 'a', 'more'))['more']", "csv.DictReader(['a']).fieldnames",
                        "operator.itemgetter('a')(groups)"],
                  change=["alias.append('b')", "alias[0:1] = 'b'", "alias += 'b'"])


@family
def class_variables():
    """In a class's body a name is its own variable if that has a value, and otherwise the global."""
    return filled("rate = 2", "class Pit:", "    $assign", "    tons = rate", "t = Pit.tons",
                  assign=["rate = 3", "rate: int", "rate += 1", "rate = 3\n    del rate", "$n and (rate := 3)",
                          "if $n:\n        rate = 3", "for rate in range($n):\n        None",
                          "try:\n        rate = 1 / $n\n    except ZeroDivisionError:\n        None"],
                  n=["0", "1"])


@family
def records():
    """A dataclass has its fields however it's made one."""
    return filled("from dataclasses import dataclass", "def tabulate(kind):", "    return dataclass(kind)",
                  "$define", "t = []", "Shift(t).loads.append(5)",
                  define=["@$maker\n$shift", "$shift\nShift = $maker(Shift)", "$shift\n$maker(Shift)"],
                  maker=["dataclass", "dataclass(order=True)", "tabulate"],
                  shift=["class Shift:\n    loads: list", "class Shift:\n    loads: list\n    __hash__ = None"])


@family
def arguments():
    """Each argument or default reaches the parameter that Python gives it to."""
    return filled("t = []", "def add($parameters):", "    $target.append(5)", "add($given)",
                  parameters=["a=t, b=[], *more, **named", "a=t, /, b=[], *more, **named", "a=[], *more, b=t, **named"],
                  given=["", "t", "[], t", "[], [], t", "a=[]", "b=t", "c=t", "*[[], t]", "**{'a': []}", "[], **{'b': t}"],
                  target=["a", "b", "[*more, *named.values(), []][0]"])


def runs(source):
    """Python refuses some combinations."""
    lines = source.splitlines() + ["pass"]
    return bool(run(lines, len(lines) - 1, "t").values)


if __name__ == "__main__":
    scripts = []
    for name in sys.argv[1:] or FAMILIES:
        made = FAMILIES[name]()
        working = list(itertools.compress(made, in_parallel(runs, made)))
        assert len(working) > len(made) / 2, f"only {len(working)} of {len(made)} scripts of {name} run"
        scripts += working
    check_cases(scripts)
