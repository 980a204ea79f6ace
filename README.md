# Where This Figure Comes From

Cuts a long Python script down to the statements that can influence one figure, and lists the inputs
behind it. Given two figures, it shows which steps they share. It reads the script with Python's
`ast` module, in a sandbox, and never runs it.

## Running it
Building needs Python 3.11 or later and a C compiler. Keep the `.foreign` folder beside the program.

    stet release -o out/wherefrom

Start from the number on paper. `--list` gives each figure that the script shows, with its number, the
text that's printed before it, and its formula.

    out/wherefrom example/report.py --list

    Figures in example/report.py:
      15.1            name
      15.2  :         len(rows)
      43.1  Cu        copper
      43.2  t, Mo     moly
      43.3  t, waste  waste
      43.4  t,        diesel / hours

Then ask for one by its number. `43.1` is the first figure on line 43. If a statement shows only one,
its line alone is enough.

    out/wherefrom example/report.py 43.1

That prints a script, which starts like this. Each statement says which line it came from, and `<-`
marks the figure.

    # Where copper comes from
    #
    # Its value after line 43 of example/report.py needs 22 of the 34 statements.
    #
    # Inputs:
    #   file             line 13  trips.csv
    #   fixed in script  line 6   MOISTURE = 0.03
    #   fixed in script  line 7   CUTOFF = 0.25
    #   fixed in script  line 8   RECOVERY = {"copper": 0.88, "moly": 0.55}

    import csv  # line 2

**A shortened script may still change or delete files, even its own inputs, so it's best run in a copy of the
folder.** Its heading ends with [a warning](NOTES.md#the-warning) that gives the lines. The line that opens your report
for writing is usually left out, but [not always](NOTES.md#output-headers).

A figure can also be typed as a formula and a line. `copper:43` is `copper` just after line 43 has run,
which is the same as `43.1`. [NOTES.md](NOTES.md#figures-and-formulas) has the rules.

    out/wherefrom example/report.py 'metal["copper"] / hours:43'

Put `--` before a formula that starts with a minus sign, as in `-- -ore:12`, or it's read as an option.

There are two limits:
- A figure that's written out another way, as to a spreadsheet's cell, needs its formula typed.
- A formula that uses something up means its value after the line, which may not be the printed one.
  For `print(rows.pop())`, it's the row that a second `pop` would give.

With a second figure, it lists the steps and inputs that they share, and then each one's own:

    out/wherefrom example/report.py copper:43 waste:43

Where the script works a file's name out, only its ending is known, as in `...trips.csv`. If the other
figure could have the same file, it's listed as one that "may or may not be shared".

| Option | |
|-|-|
| `--list` | Takes the place of a figure, and lists those that can be asked for by number. It ignores every option but `-o`. |
| `-o FILE` | Writes to FILE. |
| `--no-checks` | Leaves out what only decides whether the script gets as far as the figure, such as an `assert` or an `if bad: sys.exit()`. It helps most when all the work is inside one `try`. |
| `--read-only NAME` | Trusts that unknown calls of NAME, such as `head` or `plant.show`, change nothing. A shortened script's heading lists the calls that were assumed to change something. It can be repeated. |

It exits with 1 if the script isn't valid Python or has no such figure, 2 for a bad command line or
formula or a file that can't be read, and 3 if the output couldn't be written.

When in doubt it keeps a statement. But it can't see everything that libraries, or Python itself, do out of
sight, and gives no warning of that. [NOTES.md](NOTES.md) has those limits, and says what it assumes.

## How sure it is
**Proved**

The program first reads the script and finds its blocks, dependencies, inputs and figures. **That finding is
most of the code, and is only tested.** So is printing the lists. The proofs cover what's done in between:

- A statement is kept exactly when the dependencies that were found say that the figure needs it.
- Every `if`, loop or other header around a kept statement, or around the figure's, is kept too, unless it was
  taken for an output header. Only a `with` is ever taken for one, but which ones is only tested.
- The kept statements are put in their original order, once each, and the text of each is in the shortened
  script word for word. Cutting that text out of your script is only tested. So is writing it out in that
  order, with the indents and the `else:` and `finally:` lines that put each statement in its block.
- Every file or other outside input that was found behind the figure has its name in the list of inputs. The
  line that's given for it, the inputs that are "fixed in script" and the list of unknown calls are only tested.
- Every line that was found to change a file on the way to the figure is among the warning's lines. Which calls
  change files is only tested, and so is printing the warning.
- With two figures, a step is shared exactly when it's kept for both. An input is shared exactly when both
  list it under the same full name, and each was found to have it from a read with no other name, or both from
  the same read. A constant has to be on the same line too. Folders aren't compared, so `trips.csv` is shared even
  if the script changes folder between two reads of it. Finding those reads is only tested, and so is which inputs
  "may or may not be shared".
- Each number in `--list` stands for the formula beside it. Every figure that was found is listed, unless its
  statement's first line is taken to mean another statement, as when two share a line. Which statement a line
  means, and reading the number that you type, are only tested.

**Checked on every run**
- Python compiles the shortened script before it's written.
- The output file isn't the script. It's proved that no file is written without this check.

**Only tested**

That the shortened script gives the figure the same value is only tested, and so is all that goes into
it: jumps, exceptions and exits that control a figure, what an unknown call may change, and which
settings are kept. The scripts in test/ run an original and its shortened form in Python, and compare them.

| Script | What it tries |
|-|-|
| same_value.py | Random scripts. The kept statements also have to stay in their order and their blocks. |
| coarse.py | The same, made so tangled that the coarser trace is used. |
| formulas.py | Random formulas in random scripts. Each also has to keep and list what a statement that assigned it would. |
| shown.py | That `--list` has the labels and formulas that random statements were built from, and that a number gets its formula's answer. |
| files.py | Random scripts that write files and read them back. Each file that the shortened script reads has to be listed as an input, by its name or its line. Where all have names, those files alone have to be enough. |
| output_headers.py | Random scripts with output headers. Each also has to get the answer that it would if plain statements opened those files. |
| layouts.py | Random scripts with statements and strings of several lines, semicolons, one-line blocks, tabs, comments and other encodings. Every character below the heading is checked. |
| two_figures.py | That the lists for two random figures agree with their two shortened scripts. |
| options.py | That `--no-checks` loses no value, and that a truthful `--read-only` changes none. |
| settings.py | Each way to make a setting, a seeding or a change of folder, and to use a library or its object after it, and random scripts that do both. |
| known_table.py | The table in src/known.stet. It calls about 1,200 functions and 600 methods, and writes a script for each effect that it sees. |
| cases.py | The small scripts in test/*_cases.txt, on objects, classes, docstrings, files and libraries' settings. |
| combinations.py | Families of small scripts, such as each spelling of a file's name with each reader and writer. |
| named_files.py | That the heading names the file or the call, when unknown code opens a file with no extension. |
| file_changes.py | That the warning gives just the lines on which Python sees a file being changed. The scripts that compare values also check that no line is missing. |
| saved_files.py | That after each kind of saving call, with each mode, the listed files are just those that Python opens to read. |
| dictionary_files.py | That the files which are named for a dictionary's keys, or for its values, are those that Python opens, with "a name worked out" just where there is one. |
| shared_files.py | That what's said of two figures' files agrees with the files that Python opens. |

The first ten take a first seed and a count, for a longer search:

    stet build
    PROGRAM=$PWD/tmp/main test/files.py 1000 5000

known_table.py only sees what a call does with up to three simple arguments, and a setting only if
another call of the same module shows it. It doesn't call logging, or anything that runs a program or
ends one. No test runs pandas, numpy, scipy, openpyxl, xlrd or yaml. For each of their readers and saving
methods, src/trace/files.tests checks what's listed and kept. pandas's `query`, numpy's seed,
scipy's draws and the saving calls are tried on stand-ins.

test/large.py times long and tangled scripts. A plain 2,000-line report takes under a second.

## The code
src/syntax.py is all the Python. It reads the script and a formula, and finds the figures that each
statement shows, which src/shown.stet numbers. src/trace/ follows the script and notes what needs what,
helped by the table of library functions in src/known.stet. src/trace/settings.stet has the rules on
settings, src/trace/file_changes.stet finds the lines for the warning, src/trace/saved_files.stet finds the files
that are only saved, and src/output_headers.stet finds the output headers. src/needs.stet works backward from the
figure, and src/excerpt.stet and src/report.stet write the result.
