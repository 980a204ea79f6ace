# Reviews

## 2027-01-08, at 8ad6de3

**What I tried.** About 240 small scripts, each run in Python beside its shortened form: output headers,
aliases, classes, exceptions, files, settings, and the limits in NOTES.md. `--list`, numbers and two figures
on odd statements. 2,640 questions on Python's own library, with no panic and none over 20 s. Fifteen kinds of
2,000-line report, none over 3 s. 400 new seeds for four of the random tests. `-o` through links and to a
full disk, and an empty or unfinished script. pandas and numpy aren't on this machine, so they weren't tried.

### Bugs, worst first
Each script is `s.py`. The output has no warning in any of them.

**1. The shortened script empties the report if its name comes from `format`, `%` or `strftime`.**
Ask for `5`.

    import csv
    month = "enero"
    with open("informe_{}.txt".format(month), "w") as out:
        rows = list(csv.reader(open("trips.csv")))
        print(len(rows), file=out)

Right: lines 2 and 3 go. It's an output header, and a name that ends in `.txt` isn't `trips.csv`. They do go
with `f"informe_{month}.txt"`. Seen: both stay, `month` is listed as an input, and running the result
cut the finished `informe_enero.txt` to 0 bytes.

**2. It also empties the report in cases that are none of README.md's four exceptions.** In each, the header
should go, as the ticket says. It stays, and running the result empties `informe.txt`. Here, ask for `7`:

    import argparse
    p = argparse.ArgumentParser()
    p.add_argument("--out", default="informe.txt")
    p.add_argument("--rate", default=2, type=int)
    args = p.parse_args()
    with open(args.out, "w") as out:
        print(args.rate * 3, file=out)

The same happens for `ore` in `with open("informe.txt", "w") as out: print(ore, file=out)` when:
- `os.makedirs("charts", exist_ok=True)` and then a read of `trips.csv` come between the header and the figure.
- The header has `encoding=locale.getpreferredencoding()`, after a `locale.setlocale(…)`.
- It's inside `with timed():`, where `timed` is a `@contextlib.contextmanager` whose body is only `yield`.

**3. A change of folder is lost for a library that opens its own file, so the figure is wrong.** `plant.load()`
returns the rows of `trips.csv`, which has 4 here and 1 in `enero`. Ask for `n:4`.

    import os
    import plant
    os.chdir("enero")
    n = len(plant.load())

Right: 1, by rule 1. No stated limit mentions the working folder. Seen: line 3 is left out, and it gives 4.
It's kept for `plant.load("trips.csv")`.

**4. An import that's made for its effect is lost, so the figure is wrong.** `parche.py` has `import plant` and
`plant.RATE = 2`, and `plant.conv` multiplies by `RATE`, which starts at 1. Ask for `ore:3`.

    import plant
    import parche
    ore = plant.conv(10)

Right: 20, by rule 1. Limit A only covers the cases that README.md lists, and this isn't one. Seen: line 2 is
left out, and it gives 10.

**5. A count of distinct objects loses the step that made them equal.** Ask for `fleet:8`.

    from dataclasses import dataclass
    @dataclass(unsafe_hash=True)
    class Truck:
        plate: str
    trucks = [Truck("ca-01"), Truck("CA-01")]
    for truck in trucks:
        truck.plate = truck.plate.upper()
    fleet = len(set(trucks))

Right: 1, by rule 1. Seen: lines 6 and 7 are left out, and it gives 2. The same happens for a class with its own
`__eq__` and `__hash__`, and for `len({t: 1 for t in trucks})`.

**6. Objects in a dictionary's key are lost if the key was made by `tuple(…)`.** Ask for `km:4`.

    class Stop:
        def km(self): return 2
    trips = {tuple([Stop(), Stop()]): 3}
    km = sum(n * stop.km() for route, n in trips.items() for stop in route)

Right: 12, by rule 1, which a key written `(Stop(), Stop())` gets. Seen: line 2 is left out, and the result
crashes with `AttributeError`. So it does with a `Counter`'s `most_common()`. An assignment such as
`route[0].km = 5` in that loop is left out too, which gives a wrong figure and no crash.

**7. A check that stops the script through argparse is left out.** Ask for `fine:6`.

    import argparse
    p = argparse.ArgumentParser()
    ore = -5
    if ore < 0:
        p.error("negative tonnage")
    fine = ore * 2

Right: lines 4 and 5 stay, by rule 4, since that's a deliberate exit. Seen: only lines 3 and 6 are kept, and
they give -10 where the script stops with no figure.

**8. Today's date is missing from the inputs when it's a field's default.** With
`day: date = field(default_factory=date.today)` in a dataclass `Report`, ask for `Report().day.month`.
Right: the clock is listed, as it is for `date.today()`. Seen: "Inputs: none". `time.ctime()`,
`Path.cwd().name` and `os.path.expandvars("$HOME")` aren't listed either.

**9. Smaller cases against rule 1,** which are less likely in a report:
- `p = "a".split()`, `p.append(Stop())`, `dict([p])["a"].km()` loses `km`, and crashes.
- `A.register(B)` is left out for `isinstance(B(), A)`, which turns `True` to `False`.
- `sys.stdin.readline()` is left out before `list(fileinput.input())`, so the skipped line comes back.
- With `assert n > 3, rows`, a handler's `e.args[0].append(4)` is left out for `rows`.

### For the owner to decide
These are stated or look deliberate, but could hurt a user. I saw each one.
- **A shortened script can delete the finished report.** `shutil.rmtree("salida")` or
  `os.remove("informe.txt")` is kept if the figure later reads any file, even `trips.csv`, while the lines that
  write the report again are left out. README.md only warns that it may *write* files.
- **README.md's exception for a kept statement that uses the open file is easy to meet.** Beside
  `section(out, rows)`, a plain `print(f"{tons['north']}", file=out)` keeps the header if `tons` is a
  `defaultdict`. So does printing an `Enum`'s member or a cached helper's result. The heading never says that
  the shortened script writes a file.
- **Limits A to G each gave a wrong figure or a crash, with no warning.** The likeliest is
  `old = config.set_rate(3)` before `calc.run()`, which gave 10 for 30. Writing `trips.csv` just before a
  `plant.load()` that opens it is lost too, and a log that's read back is missing.
- **Two files with one name are shown as one shared input.** That's so for `open("trips.csv")` after
  `os.chdir("north")` for one figure, and after `os.chdir("../south")` for the other.
- **A listed figure may not be the printed one.** `print(rows.pop())` on `[1, 2, 3]` prints 3, and the answer
  explains 2. README.md says so, but the output doesn't.
