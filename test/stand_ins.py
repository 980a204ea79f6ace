"""The libraries that a script can import when the tests run it."""
import importlib.util

# Code that the program knows nothing about.
VENDOR = """
scale = 1
feed = iter("123")
WEEK = slice(0, 2)
def week(): return WEEK
def set_scale(n):
    global scale
    scale = n
def scaled(n): return n * scale % 7
def same(rows): return rows
def grow(rows): rows.append(scale)
def put(grid, rows): grid.insert(0, rows)
def poke(pit): pit.add(1)
def apply(function, n): return function(n)
def load(name): return open(name).read()
def load_all(names): return "".join(map(load, names))
def save(name, n): open(name, "w").write(str(n))
def meters(): return [Meter()]
def weigher(): return Meter().weigh
def install(rows): rows.append(Meter())
class Meter:
    rate = 1
    def weigh(self): return scale
    def tally(self, name): return load(name)
    def query(self, expr):
        caller = __import__("sys")._getframe(1)
        return eval(expr.replace("@", ""), caller.f_globals, caller.f_locals)
    eval = query
"""

# Two more, of which one has the settings and the other does the sums.
CONFIG = """
class Site:
    rate = 1
    def set(self, n): self.rate = n
RATE, RATES, SITE, SITES, PITS = 1, {"a": 1}, Site(), {"north": Site()}, [Site()]
def set_rate(n): globals().update(RATE=n)
def configure(options): set_rate(options["rate"])
def load(name): set_rate(len(open(name).read()))
async def fetch(n): set_rate(n)
def total():
    return globals().get("RATE", 0) + sum(RATES.values()) + sum(each.rate for each in [SITE, *SITES.values(), *PITS])
"""
CALC = """
import config, os, random, sys
def total(): return config.total() + (os.path.basename(os.getcwd()) == "enero")
def simulate(): return random.random(), "numpy" in sys.modules and sys.modules["numpy"].random.rand()
AT_IMPORT = total()
def __getattr__(name):
    if name == "LIVE": return total()
    raise AttributeError(name)
def run(n): return n * total()
class Totals:
    def __getitem__(self, n): return run(n)
TOTALS = Totals()
class Meter:
    def read(self, n=1): return run(n)
    def __call__(self): return run(1)
    def __sub__(self, other): return Meter()
    def simulate(self): return simulate()
    def twin(self): return Meter()
METER = Meter()
def meters(): return [Meter()]
def install(rows): rows.append(Meter())
def configure(options): config.configure(options)
"""

# These stand in for some parts of real libraries that draw random numbers, or open or save files.
# The saving calls have the real parameters. One that may add to its file opens it for reading too.
NUMPY = """
import random as python_random, sys, types
own = python_random.Random(0)
random = sys.modules["numpy.random"] = types.SimpleNamespace(
    seed=own.seed, rand=own.random, shuffle=own.shuffle, get_state=own.getstate, set_state=own.setstate)
def array(rows): return types.SimpleNamespace(sample=lambda: own.choice(rows))
def memmap(name): return open(name).read()
fromregex = memmap
s_ = type("Slicer", (), {"__getitem__": lambda self, key: key})()
def DataSource(): return types.SimpleNamespace(open=memmap)
def save(file, arr): open(file, "w")
def savetxt(fname, X, fmt=""): open(fname, "w")
savez = savez_compressed = save
"""
SCIPY = """
import numpy, types
class Spread:
    def __call__(self, *given): return self
    def rvs(self, *given): return numpy.random.rand()
    resample = rvs
draw = Spread().rvs
stats = types.SimpleNamespace(norm=Spread(), gaussian_kde=Spread(), bootstrap=draw, permutation_test=draw)
optimize = types.SimpleNamespace(differential_evolution=draw)
io = types.SimpleNamespace(loadmat=numpy.memmap, whosmat=numpy.memmap,
                           savemat=lambda file_name, mdict: open(file_name, "w"))
sparse = types.SimpleNamespace(save_npz=numpy.save)
"""
PANDAS = """
from numpy import memmap as read_stata, memmap as read_excel, memmap as HDFStore
def write(name, mode): open(name, "w" if mode in ("w", "wt", "xb") else "a+")
def ExcelWriter(path, engine=None, date_format=None, datetime_format=None, mode="w"): write(path, mode)
class DataFrame:
    def to_html(self, buf): write(buf, "w")
    def to_feather(self, path): write(path, "w")
    def to_csv(self, path_or_buf): write(path_or_buf, "w")
    def tofile(self, file): write(file, "w")
    def savefig(self, fname, **style): write(fname, "w")
    def to_markdown(self, buf, mode="wt"): write(buf, mode)
    def to_hdf(self, path_or_buf, key, mode="a"): write(path_or_buf, mode)
    def to_xml(self, path_or_buffer=None, stylesheet=None):
        if stylesheet: open(stylesheet)
        if path_or_buffer: write(path_or_buffer, "w")
    to_latex = to_string = to_html
    to_orc = to_stata = to_parquet = to_feather
"""
MATPLOTLIB = "import pandas\npyplot = pandas.DataFrame()"


class Libraries:
    """Runs each library's code when it's first imported."""
    sources = {"vendor": VENDOR, "config": CONFIG, "calc": CALC, "numpy": NUMPY, "scipy": SCIPY, "pandas": PANDAS,
               "matplotlib": MATPLOTLIB}

    def find_spec(self, name, path, target=None):
        return importlib.util.spec_from_loader(name, self) if name in self.sources else None

    def create_module(self, spec):
        return None

    def exec_module(self, module):
        exec(self.sources[module.__name__], vars(module))
