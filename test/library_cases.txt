# A library can remember a setting.
import csv
csv.register_dialect("cl", delimiter=";")
t = list(csv.reader(["1;2"], "cl"))

from csv import DictReader, register_dialect
register_dialect("cl", delimiter=";")
t = list(DictReader(["a;b", "1;2"], dialect="cl"))

import csv
rows = csv.reader(["a" * 200_000])
csv.field_size_limit(300_000)
t = len(next(rows)[0])

import calendar
calendar.setfirstweekday(6)
t = calendar.monthcalendar(2026, 3)[0]

import calendar
weeks = calendar.Calendar()
weeks.setfirstweekday(6)
t = weeks.monthdayscalendar(2026, 3)[0]

import calendar
calendar.mdays[2] = 30
t = calendar.monthrange(2026, 2)

import string
form = string.Template("$wet")
form.template = "$dry"
t = form.substitute(wet=1, dry=2)

# A setting can reach code that never names its library.
import datetime, os, time
os.environ["TZ"] = "CLT4"
time.tzset()
t = datetime.datetime.fromtimestamp(0).day

import datetime, os, time
start = datetime.datetime(2026, 3, 1)
os.putenv("TZ", "CLT4")
time.tzset()
t = start.timestamp()

import sqlite3
store = sqlite3.connect(":memory:")
sqlite3.register_adapter(list, lambda rows: len(rows) * rate)
rate = 2
t = store.execute("select ?", [[1, 2]]).fetchall()

import sys
def depth(n):
    return n and depth(n - 1) + 1
sys.setrecursionlimit(5000)
t = depth(2000)

import warnings
warnings.simplefilter("error")
try:
    t = compile("1 is 1", "", "eval").co_name
except SyntaxError:
    t = "refused"

import decimal
wet = decimal.Decimal(1)
decimal.setcontext(decimal.Context(prec=3))
t = wet / 3

# Libraries read the environment, the command line and the working folder.
import os
os.environ["PIT"] = "north"
t = os.path.expandvars("$PIT")

import os, pathlib
home = pathlib.Path("~")
os.environ.update(HOME="/north")
t = home.expanduser()

import os, shutil
os.environ["COLUMNS"] = "7"
t = shutil.get_terminal_size().columns

import argparse, sys
parser = argparse.ArgumentParser()
parser.add_argument("--rate")
sys.argv[1:] = ["--rate", "2"]
t = parser.parse_args().rate

import os, pathlib
os.mkdir("north")
os.chdir("north")
t = pathlib.Path.cwd().name

import os, pathlib
here = pathlib.Path(".")
os.mkdir("north")
os.chdir("north")
t = here.resolve().name

import os, pathlib
pathlib.Path("north").mkdir()
t = os.path.isdir("north")

import os, pathlib
os.mkdir("north")
t = pathlib.Path("north").is_dir()

# An operator, or a method that's kept in a variable, can change what it's given.
import collections
t = collections.defaultdict(int)
"%(wet)s" % t

import itertools
numbers = itertools.count()
3 in numbers
t = next(numbers)

join = ",".join
unit = "t"
t = join(each + unit for each in "12")

# Skipping a heading uses a line up.
import sys
next(sys.stdin)
t = sum(int(line) for line in sys.stdin)

# It's still `suppress` by another name.
import contextlib
quietly = contextlib.suppress(ValueError)
t = 1
with quietly:
    float("n/a")
    t = 2

# An object from a library sees that library's later settings.
import vendor
meter = vendor.Meter()
vendor.set_scale(3)
t = meter.weigh()

import random, statistics
random.seed(1)
t = statistics.NormalDist().samples(1)

# Only the first import loads the submodule.
import xml.dom.minidom
import xml
t = xml.dom.minidom.parseString("<ore/>").toxml()

# What's printed can be read back.
import contextlib
with open("report.txt", "w") as report, contextlib.redirect_stdout(report):
    print(5)
t = open("report.txt").read()

# A known function runs the script's own code if it's given a class.
import json
class Pit:
    def total(self):
        return 5
class Encoder(json.JSONEncoder):
    def default(self, pit):
        return pit.total()
t = json.dumps(Pit(), cls=Encoder)

import csv
class Chilean:
    delimiter = ";"
t = list(csv.reader(["1;2"], dialect=Chilean))

# A slice of a library's table is a list like any other.
import calendar
t = calendar.month_name[1:]
t.append("Total")
