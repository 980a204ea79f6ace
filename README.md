# Where This Figure Comes From

This program helps you explain one figure in a report that a long Python script produces. It cuts the script
down to the statements that can influence that figure, and lists the files and other inputs behind it. Given two
figures, it shows which steps they share. It never runs your script, and never changes it.

## Try it
You need Stet, Python 3.11 or later and a C compiler. Build the program in this folder, and put it on your path.
If you move it later, keep its `.foreign` folder beside it.

    stet release -o out/wherefrom
    export PATH="$PWD/out:$PATH"

The folder example/ has a small monthly report. Run it in a copy of that folder.

    trial=$(mktemp -d)
    cp example/* "$trial"
    cd "$trial"
    python3 report.py

Its last line has the copper figure that we want to explain.

    Cu 3.39 t, Mo 0.079 t, waste 296 t, 24.3 l/h

Ask which figures the script shows.

    wherefrom report.py --list

Each row has a figure's number, the text that's printed before it, and its formula.

    Figures in report.py:
      15.1            name
      15.2  :         len(rows)
      43.1  Cu        copper
      43.2  t, Mo     moly
      43.3  t, waste  waste
      43.4  t,        diesel / hours

The copper is `43.1`, the first figure on line 43. Write its shortened script, and look at it.

    wherefrom report.py 43.1 -o short.py
    cat short.py

The heading lists the inputs. Each statement says which line it came from, and `<-` marks the figure.

    # Where copper comes from
    #
    # Its value after line 43 of report.py needs 22 of the 34 statements.
    #
    # Inputs:
    #   file             line 13  trips.csv
    #   fixed in script  line 6   MOISTURE = 0.03
    #   fixed in script  line 7   CUTOFF = 0.25
    #   fixed in script  line 8   RECOVERY = {"copper": 0.88, "moly": 0.55}

    import csv  # line 2
    …
    copper = metal["copper"] * RECOVERY["copper"]  # line 41
    pass  # line 43 <- copper

The shortened script works the figure out, but doesn't print it. Run it, and print the figure yourself.

    python3 -c 'import short; print(f"Cu {short.copper:.2f} t")'

It gives the same figure as the report did.

    Cu 3.39 t

**A shortened script may still change or delete files, even its own inputs, so run it in a copy of the folder.**
It can empty a file and leave out the lines that would fill it again. The line that opens your report for writing is
usually left out, but [not always](NOTES.md#output-headers). Where the program sees such a change, the heading ends with
[a warning](NOTES.md#the-warning) like this one.

    # Warning: running this may change or delete files (line 2, line 4).

**There's no warning of whatever else a library, a database or another program does,** as in
`plant.export("a.csv")`, `con.execute("delete …")` or `os.system("rm …")`.

## Other ways to ask
If a statement shows only one figure, its line alone is enough. You can also type any formula and a line, which means
the formula's value just after that line has run. That's how to ask for a figure that isn't printed, such as one that
goes to a spreadsheet's cell.

    wherefrom report.py 'metal["copper"] / hours:43'

Put `--` before a formula that starts with a minus sign, as in `-- -ore:12`. Take care with a figure that uses something
up: for `print(rows.pop())`, the value after the line is the row that a second `pop` would give.

With a second figure, the program lists the steps and inputs that the two share, and then each one's own.

    wherefrom report.py copper:43 waste:43

Where the script works a file's name out, only its ending is known, as in `...trips.csv`. If the other
figure could have the same file, it's listed as one that "may or may not be shared".

| Option | What it does |
|-|-|
| `--list` | It takes the place of a figure, and lists those that have numbers. It ignores every option but `-o`. |
| `-o FILE` | It writes the answer to FILE. |
| `--no-checks` | It leaves out what only decides whether the script gets as far as the figure, such as an `assert` or an `if bad: sys.exit()`. That helps most when all the work is inside one `try`. |
| `--read-only NAME` | It trusts that unknown calls of NAME, such as `head` or `plant.show`, change nothing. You can repeat it. |

The program exits with 1 if the script isn't valid Python or has no such figure, 2 for a bad command line or
formula or a file that can't be read, and 3 if the output couldn't be written.

## When it keeps too much or too little
When in doubt, the program keeps a statement. It assumes that a call which it doesn't know changes whatever it receives,
and the heading lists those calls. So a logging helper such as `utils.log(…)` can bring in everything that it prints.
`--read-only utils.log` is the cure.

But it can't see everything that libraries, or Python itself, do out of sight. A shortened script can then give a
different figure with no warning, so compare the two as above. NOTES.md has [those limits](NOTES.md#stated-limits)
and [the detailed rules](NOTES.md#other-rules).

## What is proved, and what is only tested
The program first reads the script and finds its blocks, dependencies, inputs and figures. **That finding is
most of the code, and is only tested.** So is printing the lists. The proofs cover what's done in between.

### Proved
- A statement is kept exactly when the dependencies that were found say that the figure needs it.
- Every `if`, loop or other header around a kept statement, or around the figure's, is kept too, unless it was
  taken for an output header. Only a `with` is ever taken for one, but which ones is only tested.
- The kept statements are put in their original order, once each, and the text of each is in the shortened
  script word for word. Cutting that text out of your script is only tested. So is writing it out in that
  order, with the indents and the `else:` and `finally:` lines that put each statement in its block.
- Every file or other outside input that was found behind the figure has its name in the list of inputs. The
  line that's given for it, the inputs that are "fixed in script" and the list of unknown calls are only tested.
- Every line that was found to change a file on the way to the figure is among the warning's lines. Which calls
  change files is only tested, and so is printing the warning.
- With two figures, a step is shared exactly when it's kept for both. An input is shared exactly when both
  list it under the same full name, and each was found to have it from a read with no other name, or both from
  the same read. A constant has to be on the same line too. Folders aren't compared, so `trips.csv` is shared even
  if the script changes folder between two reads of it. Finding those reads is only tested, and so is which inputs
  "may or may not be shared".
- Each number in `--list` stands for the formula beside it. Every figure that was found is listed, unless its
  statement's first line is taken to mean another statement, as when two share a line. Which statement a line
  means, and reading the number that you type, are only tested.

### Checked on every run
- Python compiles the shortened script before it's written.
- The output file isn't the script. It's proved that no file is written without this check.

### Only tested
That the shortened script gives the figure the same value is only tested, and so is all that goes into
it: jumps, exceptions and exits that control a figure, what an unknown call may change, and which
libraries' settings are kept.

The scripts in test/ have Python run thousands of random and hand-written scripts beside their shortened forms. They
compare the figures, and check the listed files and the warning against the files that Python really opens and changes.
Each begins by saying what it tries.

The table of library functions in src/known.stet is tried against Python too, but only with up to three simple
arguments, and a setting is only seen if another call of the same module shows it. That test doesn't call logging, or
anything that runs a program or ends one. No test runs pandas, numpy, scipy, matplotlib, openpyxl, xlrd or yaml. Tests
check what's listed and kept for their readers and saving methods, and try a few of their calls on stand-ins.

test/large.py times long and tangled scripts. A plain 2,000-line report takes under a second.

## Working on it
These commands prove the claims and run all the tests.

    stet prove --thorough
    stet test --thorough --scripts

A test that draws random scripts also takes a first seed and a count, for a longer search.

    stet build
    PROGRAM=$PWD/tmp/main test/files.py 1000 5000

src/syntax.py is all of the program's Python. It reads the script with the `ast` module, in a sandbox. src/trace/
follows the script and notes what needs what, and its tracer.stet is the place to start reading. It relies on what
src/known.stet, src/savers.stet and src/file_modes.stet say about libraries and files. src/slice.stet and src/needs.stet
work backward from the figure, and src/excerpt.stet and src/report.stet write the result. A module's tests are beside
it, and src/end_to_end/ has those of the whole command, by subject.
