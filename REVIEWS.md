# Reviews

Bugs 3, 10, 11 and 14 have since been fixed, and a shortened script now warns of the files that it may change.
What's left of the others is among the limits in NOTES.md and README.md.

## 2027-01-08, at 8ad6de3

**What I tried.** About 240 small scripts, each run in Python beside its shortened form: output headers,
aliases, classes, exceptions, files, settings, and the limits in NOTES.md. `--list`, numbers and two figures
on odd statements. 2,640 questions on Python's own library, with no panic and none over 20 s. Fifteen kinds of
2,000-line report, none over 3 s. 400 new seeds for four of the random tests. `-o` through links and to a
full disk, and an empty or unfinished script. pandas and numpy aren't on this machine, so they weren't tried.

### Bugs, worst first
Each script is `s.py`. The output has no warning in any of them.

**1. The shortened script empties the report if its name comes from `format`, `%` or `strftime`.**
Ask for `5`.

    import csv
    month = "enero"
    with open("informe_{}.txt".format(month), "w") as out:
        rows = list(csv.reader(open("trips.csv")))
        print(len(rows), file=out)

Right: lines 2 and 3 go. It's an output header, and a name that ends in `.txt` isn't `trips.csv`. They do go
with `f"informe_{month}.txt"`. Seen: both stay, `month` is listed as an input, and running the result
cut the finished `informe_enero.txt` to 0 bytes.

**2. It also empties the report in cases that are none of README.md's four exceptions.** In each, the header
should go, as the ticket says. It stays, and running the result empties `informe.txt`. Here, ask for `7`:

    import argparse
    p = argparse.ArgumentParser()
    p.add_argument("--out", default="informe.txt")
    p.add_argument("--rate", default=2, type=int)
    args = p.parse_args()
    with open(args.out, "w") as out:
        print(args.rate * 3, file=out)

The same happens for `ore` in `with open("informe.txt", "w") as out: print(ore, file=out)` when:
- `os.makedirs("charts", exist_ok=True)` and then a read of `trips.csv` come between the header and the figure.
- The header has `encoding=locale.getpreferredencoding()`, after a `locale.setlocale(…)`.
- It's inside `with timed():`, where `timed` is a `@contextlib.contextmanager` whose body is only `yield`.

**3. A change of folder is lost for a library that opens its own file, so the figure is wrong.** `plant.load()`
returns the rows of `trips.csv`, which has 4 here and 1 in `enero`. Ask for `n:4`.

    import os
    import plant
    os.chdir("enero")
    n = len(plant.load())

Right: 1, by rule 1. No stated limit mentions the working folder. Seen: line 3 is left out, and it gives 4.
It's kept for `plant.load("trips.csv")`.

**4. An import that's made for its effect is lost, so the figure is wrong.** `parche.py` has `import plant` and
`plant.RATE = 2`, and `plant.conv` multiplies by `RATE`, which starts at 1. Ask for `ore:3`.

    import plant
    import parche
    ore = plant.conv(10)

Right: 20, by rule 1. Limit A only covers the cases that README.md lists, and this isn't one. Seen: line 2 is
left out, and it gives 10.

**5. A count of distinct objects loses the step that made them equal.** Ask for `fleet:8`.

    from dataclasses import dataclass
    @dataclass(unsafe_hash=True)
    class Truck:
        plate: str
    trucks = [Truck("ca-01"), Truck("CA-01")]
    for truck in trucks:
        truck.plate = truck.plate.upper()
    fleet = len(set(trucks))

Right: 1, by rule 1. Seen: lines 6 and 7 are left out, and it gives 2. The same happens for a class with its own
`__eq__` and `__hash__`, and for `len({t: 1 for t in trucks})`.

**6. Objects in a dictionary's key are lost if the key was made by `tuple(…)`.** Ask for `km:4`.

    class Stop:
        def km(self): return 2
    trips = {tuple([Stop(), Stop()]): 3}
    km = sum(n * stop.km() for route, n in trips.items() for stop in route)

Right: 12, by rule 1, which a key written `(Stop(), Stop())` gets. Seen: line 2 is left out, and the result
crashes with `AttributeError`. So it does with a `Counter`'s `most_common()`. An assignment such as
`route[0].km = 5` in that loop is left out too, which gives a wrong figure and no crash.

**7. A check that stops the script through argparse is left out.** Ask for `fine:6`.

    import argparse
    p = argparse.ArgumentParser()
    ore = -5
    if ore < 0:
        p.error("negative tonnage")
    fine = ore * 2

Right: lines 4 and 5 stay, by rule 4, since that's a deliberate exit. Seen: only lines 3 and 6 are kept, and
they give -10 where the script stops with no figure.

**8. Today's date is missing from the inputs when it's a field's default.** With
`day: date = field(default_factory=date.today)` in a dataclass `Report`, ask for `Report().day.month`.
Right: the clock is listed, as it is for `date.today()`. Seen: "Inputs: none". `time.ctime()`,
`Path.cwd().name` and `os.path.expandvars("$HOME")` aren't listed either.

**9. Smaller cases against rule 1,** which are less likely in a report:
- `p = "a".split()`, `p.append(Stop())`, `dict([p])["a"].km()` loses `km`, and crashes.
- `A.register(B)` is left out for `isinstance(B(), A)`, which turns `True` to `False`.
- `sys.stdin.readline()` is left out before `list(fileinput.input())`, so the skipped line comes back.
- With `assert n > 3, rows`, a handler's `e.args[0].append(4)` is left out for `rows`.

### For the owner to decide
These are stated or look deliberate, but could hurt a user. I saw each one.
- **A shortened script can delete the finished report.** `shutil.rmtree("salida")` or
  `os.remove("informe.txt")` is kept if the figure later reads any file, even `trips.csv`, while the lines that
  write the report again are left out. README.md only warns that it may *write* files.
- **README.md's exception for a kept statement that uses the open file is easy to meet.** Beside
  `section(out, rows)`, a plain `print(f"{tons['north']}", file=out)` keeps the header if `tons` is a
  `defaultdict`. So does printing an `Enum`'s member or a cached helper's result. The heading never says that
  the shortened script writes a file.
- **Limits A to G each gave a wrong figure or a crash, with no warning.** The likeliest is
  `old = config.set_rate(3)` before `calc.run()`, which gave 10 for 30. Writing `trips.csv` just before a
  `plant.load()` that opens it is lost too, and a log that's read back is missing.
- **Two files with one name are shown as one shared input.** That's so for `open("trips.csv")` after
  `os.chdir("north")` for one figure, and after `os.chdir("../south")` for the other.
- **A listed figure may not be the printed one.** `print(rows.pop())` on `[1, 2, 3]` prints 3, and the answer
  explains 2. README.md says so, but the output doesn't.

## 2027-01-08, a second review, at 2e0d4de

**What I tried.** About 140 small scripts, each run in Python, and beside its shortened form where it has one:
`--read-only`, `--no-checks`, where files' names are kept, slices, pairs, settings, databases and context managers.
Nineteen odd layouts, odd figures on the command line, and the program piped into itself. Twenty more kinds of large
script, such as long tables and `elif` chains, none over 13 s. The code hasn't changed, so the bugs above still stand.

### Bugs, worst first
The numbers go on from the first review's. The output has no warning in any of them.

**10. A list that's cut with a named `slice` loses its changes, so the figure is wrong.** Ask for `x:5`.

    WEEK = slice(0, 2)
    days = [{"t": 10}, {"t": 20}, {"t": 30}]
    for day in days[WEEK]:
        day["t"] *= 0.5
    x = sum(day["t"] for day in days)

Right: 45.0, by rule 1, which `days[0:2]` gets. Seen: only lines 2 and 5 are kept, and they give 60. After
`week = daily[WEEK]`, a `week.sort()` or `week.remove(max(week))` is left out too.

**11. Two figures are said to share files that they don't, and labels are listed as files.** Ask for `x:3 y:2`.

    FILES = ["north.csv", "south.csv"]
    y = len(open(FILES[0]).readlines())
    x = len(open(FILES[1]).readlines())

Right: no file is shared, or at most they "may or may not be". Seen: both are under "Shared inputs", and neither
figure has one of its own. So it is for `A, B = ["north.csv", "south.csv"]` and for a dataclass
`Cfg("north.csv", "south.csv")`. With `dict(n="north.csv", s="south.csv", enc="utf-8")`, `utf-8` is a shared file too.

With `PITS = {"north.csv": "Rajo Norte", "south.csv": "Rajo Sur"}`, take a figure from `open(name)` in
`for name, label in PITS.items():`. Its files are given as `Rajo Norte`, `Rajo Sur` and "a name worked out".

**12. A truthful `--read-only` changes the figure.** `plant.cap(ts)` is `sum(t.cap for t in ts)`, and changes
nothing. Ask for `x:6 --read-only plant.cap`.

    import plant
    class Truck:
        cap = 200
    class Big(Truck):
        cap = 300
    x = plant.cap([Truck(), Big()]) / Truck.cap

Right: 2.5, as without the option, since rule 1 only excuses a change that the call makes. Seen: line 5 is left out,
and it gives 2.0. A method that the call uses is lost too, which crashes. In `plant.run([dry], 100)`, the body of
`dry` becomes `pass`. `--read-only getattr` and `--read-only hasattr` lose a property or a method in the same way.

**13. A change to a dictionary that's been given to a library is lost for another library.** `calc.run()` is
`10 * config.RATES["cu"]`. Ask for `x:5`.

    import config, calc
    rates = {"cu": 1}
    config.RATES = rates
    rates["cu"] = 2
    x = calc.run()

Right: 20, by rules 1 and 9. None of README.md's limits is this case. Seen: line 4 is left out, and it gives 10.
So it does with `config.use(rates)` on line 3. An `importlib.reload(config)` before `calc.run()` is lost too.

**14. `dict(rows)` loses the step that cleaned its keys,** if the rows came from `split`, `csv.reader` or JSON.
Unlike bug 5, it takes no class. Ask for `x:4`.

    rows = [line.split(",") for line in ["ca-01,10", "CA-01,20"]]
    for row in rows:
        row[0] = row[0].upper()
    x = len(dict(rows))

Right: 1, by rule 1. Seen: lines 2 and 3 are left out, and it gives 2. The keys from its `items()` are wrong too.

**15. A file that's named by a keyword loses its name.** For two cells of
`wb = openpyxl.load_workbook(filename="plan.xlsx")`, the right answer is that `plan.xlsx` is a shared input. Seen:
"Shared inputs: none", and each figure has "a name worked out for line 2" that "may or may not be shared".
`codecs.open(filename=…)`, `os.listdir(path=…)` and `os.getenv(key=…)` lose their names too.

**16. A valid script panics.** Make it with `printf 'if True:\n    ore = 1\n  \\\n\nprint(ore)\n'`, which has a stray
backslash on line 3, and ask for `5`. Right: a shortened script, since Python runs it and prints 1. Seen: a traceback
and exit 101, as for `--list`.

**17. Smaller cases against rule 1:**
- `site.addsitedir("libs")` is left out before an import from there, which then crashes.
- A database `m.db` that the script fills is lost for `sqlite3.connect("file:m.db?mode=ro", uri=True)`, which crashes.
- `from typing import ClassVar` is left out for a dataclass with `rate: "ClassVar[float]" = 2` and then
  `a: float = 1`, so `T(5).a` gives 1 for 5.
- A class loses the method that makes `isinstance` true of a `@runtime_checkable` protocol.
- `len([n for n in dir() if n.startswith("pit_")])` loses those variables, and gives 0 for 2.
- `rows[0][None].pop()` is left out, on the extra cells of a `csv.DictReader` row.

### For the owner to decide
- **A shortened script can empty one of its own inputs,** which can't be made again as a report can. For `x:6`, it
  keeps line 3, as README.md says, but not line 5. Running it cut the running total in `acum.json` to 0 bytes.
  A loop over `fileinput.input("north.csv", inplace=True)` does the same, since its `print` is left out.

      import glob, json
      acum = json.load(open("acum.json"))
      with open("acum.json", "w") as out:
          acum["t"] += len(glob.glob("*.csv"))
          json.dump(acum, out)
      x = acum["t"]

- **A correction by hand isn't listed as an input.** `ore += 1250` and `tons["south"] = 0` are kept, but neither is
  "fixed in script", and nor is `SKIP = frozenset({"b"})`. The list then has only the CSV.
- **A database that's attached isn't listed.** With `c.execute("attach 'lab.db' as lab")` on one in memory, it says
  "Inputs: none", and leaves out the script's earlier writes to `lab.db`.
- **`--no-checks` can give a script that never ends,** if a `while True:` is only left by `sys.exit()`.
- **A pandas option isn't kept for a table that was read before it.** `pd.set_option("mode.use_inf_as_na", True)`
  is left out between `read_csv` and `df.grade.mean()`. No limit says so. Without pandas, I couldn't see the figure.
