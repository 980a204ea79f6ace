#!/usr/bin/env python3
"""Has Python judge what's kept of the settings of unfamiliar libraries.

    settings.py [FIRST_SEED COUNT]
"""
import random
import sys

sys.dont_write_bytecode = True
from harness import check_cases, check_values, filled, in_parallel, inputs_of, kept_lines, run, seeds, shorten, showing
from random_scripts import Topic, random_figures, random_script

START = "import asyncio, contextlib, copy, functools, importlib, itertools, operator, os, config, vendor"
SETTINGS = [
    # An attribute or an item is assigned or deleted.
    "config.RATE = 2", "config.RATE += 1", "config.RATE: int = 2", "a, config.RATE = 1, 2", "del config.RATE",
    "for config.RATE in [2]:\n    None", "config.SITE.rate = 2", "config.RATES['a'] = 2", "del config.RATES['a']",
    "config.PITS[:] = []", "type(config.SITE).rate = 2",
    "setattr(config, 'RATE', 2)", "delattr(config, 'RATE')", "vars(config)['RATE'] = 2",
    "config.__dict__['RATE'] = 2", "operator.setitem(config.RATES, 'a', 2)", "operator.delitem(config.RATES, 'a')",
    "importlib.import_module('config').RATE = 2", "importlib.import_module('CONFIG'.lower()).RATE = 2",
    "from config import RATES\nRATES['a'] = 2", "def put(rates):\n    rates['a'] = 2\nput(config.RATES)",

    # A function or a method is called, and its result isn't used.
    "config.set_rate(2)", "config.set_rate(len([1, 2]))", "config.configure({'rate': 2})", "config.load('wet.txt')",
    "config.RATES.update(a=2)", "config.SITE.set(2)", "from config import set_rate as put\nput(2)",
    "from config import *\nset_rate(2)", "def setup():\n    config.set_rate(2)\nsetup()",
    "1 and config.set_rate(2)", "config.set_rate(2) if 1 else None", "config.set_rate(2), None",
    "[config.set_rate(n) for n in [2]]", "async def setup():\n    await config.fetch(2)\nasyncio.run(setup())",
    "getattr(config, 'set_rate')(2)", "functools.partial(config.set_rate, 2)()",
    "for each in [config.SITE, config.Site, config.PITS, config.RATES, config.SITES][:1]:\n    each.set(2)",
]

# The same is done to a part of a library's data, however the script came by that.
PART_SETTINGS = filled(
    "$reach", reach=[
        "site = config.SITES['north']\n$set", "site = config.SITES.get('north')\n$set", "site, = config.PITS\n$set",
        "for site in config.PITS[:1]:\n    $set", "for _, site in config.SITES.items():\n    $set",
        "site = list(config.SITES.values())[0]\n$set", "site = (config.PITS + [])[0]\n$set",
        "pits = config.PITS\npits += []\nsite = pits[0]\n$set", "site = copy.copy(config.PITS)[0]\n$set",
        "site = getattr(config, 'SITES').get('north')\n$set", "held = [config.SITE]\nn = vendor.same(held)\nsite = held[0]\n$set"],
    set=["site.rate = 2", "site.set(2)"])

USES = [
    "import calc\n$set\nt = calc.run(100)", "from calc import run\n$set\nt = run(100)",
    "from calc import *\n$set\nt = run(100)", "import calc\n$set\nt = calc.LIVE",
    "from calc import TOTALS\n$set\nt = TOTALS[1]", "from calc import run\n$set\nt = list(map(run, [1]))",
    "from calc import run\n$set\nt = functools.partial(run, 1)()", "$set\nfrom calc import AT_IMPORT as t",
    "$set\nimport calc\nt = calc.AT_IMPORT", "$set\nt = importlib.import_module('calc').AT_IMPORT",
    "$set\nt = importlib.import_module('CALC'.lower()).AT_IMPORT",
    "import calc\ndef work():\n    return calc.run(1)\n$set\nt = work()",
    "import calc\nruns = (calc.run(n) for n in [1])\n$set\nt = list(runs)",
    "import calc\nfor _ in 'ab':\n    t = calc.run(1)\n    $set",
]

# An object is made before the setting, and one of its methods is called after it.
METHOD_CALLS = filled(
    "import calc\n$make\n$set\nt = meter.read()",
    make=["meter = calc.Meter()", "meter = calc.meters()[0]", "meter = calc.Meter().twin()", "meter = calc.Meter() - 1",
          "meter = copy.copy(calc.Meter())", "meter = copy.deepcopy(calc.Meter())", "meter = vendor.same(calc.METER)",
          "held = []\ncalc.install(held)\nmeter = held[0]", "held = [calc.Meter()]\ncopy.copy(held)\nmeter, = held",
          "class Belt(calc.Meter):\n    None\nmeter = Belt()", "meter = copy.copy(calc.METER)",
          "meter = importlib.import_module('CALC'.lower()).Meter()"],
) + filled(
    "import calc\nmeter = calc.Meter()\nread = meter.read\n$set\nt = $call",
    call=["meter()", "read()", "list(map(meter.read, [1]))", "getattr(meter, 'read')()",
          "list(itertools.starmap(read, [[1]]))", "(lambda each: each.read())(meter)"],
) + ["import calc\nmeter = calc.Meter()\nfor _ in 'ab':\n    t = meter.read()\n    $set"]

# A generator is seeded, and the script may draw from it before the library does.
SEEDINGS = filled("$seed", "$draw", seed=[
    "random.seed(1)", "from random import seed\nseed(a=len([1]))", "random.setstate(random.Random(1).getstate())",
    "def start():\n    return random.seed(1)\nstarted = start()",
], draw=["None", "n = random.random()", "random.shuffle([1, 2])", "ns = [random.gauss() for _ in 'ab']",
         "ns = list(itertools.starmap(random.random, [[]]))"],
) + filled("random.seed(1)", "import numpy as np, scipy", "$seed", "$draw", seed=[
    "np.random.seed(1)", "from numpy.random import seed\nseed(1)", "np.random.set_state(random.Random(1).getstate())",
], draw=["None", "n = np.random.rand()", "n = np.array([1, 2]).sample()", "n = scipy.stats.norm.rvs()"])
SIMULATIONS = ["import random\nimport calc\n$set\nt = calc.simulate()",
               "import random\nimport calc\nmeter = calc.Meter()\n$set\nt = meter.simulate()"]

# Each of these draws from numpy's generator.
DRAWS = ["np.random.rand()", "np.array(range(999)).sample()", "scipy.stats.norm.rvs()", "stats.norm.rvs([1, 2])",
         "stats.norm(0, 1).rvs()", "list(map(stats.norm.rvs, [1]))", "functools.partial(stats.norm.rvs, 1)()",
         "list(map(stats.norm(0, 1).rvs, [1]))", "stats.gaussian_kde([1]).resample()", "stats.bootstrap([1], sum)",
         "stats.permutation_test([1])", "scipy.optimize.differential_evolution(abs)"]

NEW_FOLDER = "MONTH = os.path.abspath('enero')\nos.mkdir(MONTH)"
FOLDER_CHANGES = [
    "os.chdir(MONTH)", "moved = os.chdir(path='enero')", "os.fchdir(os.open('enero', os.O_RDONLY))",
    "from os import chdir as enter\nenter('enero')", "list(map(os.chdir, ['enero']))",
    "def enter():\n    return os.chdir('enero')\nenter()", "contextlib.chdir('enero').__enter__()",
    "stack, month = contextlib.ExitStack(), contextlib.chdir('enero')\nstack.enter_context(month)",
]

# Each pair is what's around a setting, and the setting.
PAIRS = ([(USES[0], setting) for setting in SETTINGS + PART_SETTINGS]
         + [(use, setting) for use in USES for setting in ["config.RATE = 2", "config.configure({'rate': 2})"]]
         + [(use, setting) for use in METHOD_CALLS for setting in ["config.RATE = 2", "calc.configure({'rate': 2})"]]
         + [(use, seeding) for use in SIMULATIONS for seeding in SEEDINGS]
         + [(f"{NEW_FOLDER}\n{use}", FOLDER_CHANGES[0]) for use in USES[1:] + METHOD_CALLS]
         + [(f"{NEW_FOLDER}\n{USES[0]}", change) for change in FOLDER_CHANGES])


def script_of(use, setting):
    return f"{START}\n{use.replace('$set', setting)}"


def has_effect(pair):
    scripts = [script_of(pair[0], setting).splitlines() + ["pass"] for setting in (pair[1], "None")]
    with_it, without = (run(lines, len(lines) - 1, "t").values for lines in scripts)
    return with_it != without


SETTING_AND_SUMS = Topic(
    prelude=["import config", "import calc", "site = config.SITE", "meter = calc.Meter()"],
    expressions={"I": ["calc.run($I) % 11", "calc.LIVE % 11", "calc.TOTALS[$I] % 11", "meter.read($I) % 11"]},
    statements=["config.RATE = $I", "config.RATES[$K] = $I", "config.set_rate(len($L))", "config.RATES.update($D)",
                "config.configure({'rate': $I})", "site = config.PITS[0]", "site = config.SITES.get('north')",
                "site.rate = $I", "site.set($I)", "@I = calc.run($I) % 11", "@L.append(calc.run(1))",
                "@I = meter.read() % 11", "meter = meter.twin()"])


def check_random(seed):
    rng = random.Random(f"settings {seed}")
    lines = random_script(rng, SETTING_AND_SUMS)
    with showing(f"seed {seed}", "\n".join(lines)):
        for at, name, original in list(random_figures(rng, lines))[:3]:
            check_values(original, shorten(lines, at, name), name)


def check_part_of_python():
    """No module of Python's own sees a setting, or makes one."""
    modules = sorted(sys.stdlib_module_names - {"__future__"})
    imports, calls = [f"import {each}" for each in modules], [f"{each}.work()" for each in modules]
    lines = ["import config", "config.RATE = 2", *imports, f"t = [{', '.join(calls)}]"]
    assert not kept_lines(shorten(lines, len(lines) - 1, "t")) & {1, 2}, "a part of Python sees a setting"
    for_calc, for_numpy = (kept_lines(shorten([*imports, *calls, f"import {library}", f"t = {library}.sum(1)"],
                                              2 * len(modules) + 1, "t")) for library in ("calc", "numpy"))
    assert for_calc == for_numpy, "a part of Python makes a setting"


def check_read_only():
    """A call that changes nothing still sees the settings, and so does what it returns."""
    lines = script_of("import calc\nmeter = calc.Meter().twin()\n$set\nt = meter.read()\npass", "config.RATE = 2").splitlines()
    at = len(lines) - 1
    for name in ["Meter", "twin", "read"]:
        check_values(run(lines, at, "t"), shorten(lines, at, "t", "--read-only", name), "t")


def check_familiar_readers(change):
    """They see a change of folder too, even if their file has no extension."""
    for source in filled(START, "import configparser, fileinput, pandas", NEW_FOLDER,
                         "print('[month]', file=open('enero/trips', 'w'))", "parser = configparser.ConfigParser()",
                         change, "t = $read", "pass",
                         read=["open('trips').read()", "pandas.read_stata('trips')", "list(fileinput.input('trips'))",
                               "parser.read('trips'), parser.sections()"]):
        lines = source.splitlines()
        original = run(lines, len(lines) - 1, "t")
        assert "month" in str(original.values)
        check_values(original, shorten(lines, len(lines) - 1, "t"), "t")


def check_draw(draw):
    """A figure that's drawn needs the seeding and the draws since, and is listed as random."""
    for earlier, last in [("None", draw), (DRAWS[0], draw), (draw, DRAWS[0])]:
        lines = ["import functools, numpy as np, scipy", "from scipy import stats", "np.random.seed(1)", f"n = {earlier}",
                 f"t = {last}"]
        original, short = run(lines, 4, "t"), shorten(lines, 4, "t")
        check_values(original, short, "t")
        assert original.values and ("random numbers", 5) in [row[:2] for row in inputs_of(short)]


if __name__ == "__main__":
    check_part_of_python()
    idle = [pair for pair, matters in zip(PAIRS, in_parallel(has_effect, PAIRS)) if not matters]
    assert not idle, f"these settings don't change the figure: {idle}"
    check_cases([script_of(*pair) for pair in PAIRS])
    check_read_only()
    in_parallel(check_draw, DRAWS[1:])
    in_parallel(check_familiar_readers, FOLDER_CHANGES)
    print(f"{len(in_parallel(check_random, seeds(60)))} random scripts kept their values")
