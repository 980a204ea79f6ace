# Where This Figure Comes From

Cuts a long Python script down to the statements that can influence one figure, and lists the inputs
behind it. Given two figures, it shows which steps they share. It reads the script with Python's
`ast` module, in a sandbox, and never runs it.

## Running it
Building needs Python 3.11 or later and a C compiler. Keep the `.foreign` folder beside the program.

    stet release -o out/wherefrom

A figure is a variable and a line: `copper:43` is `copper` just after line 43 has run.

    out/wherefrom example/report.py copper:43

That prints a script, which starts like this. Each statement says which line it came from, and `<-`
marks the figure.

    # Where copper comes from
    #
    # Its value after line 43 of example/report.py needs 22 of the 34 statements.
    #
    # Inputs:
    #   file             line 13  trips.csv
    #   fixed in script  line 6   MOISTURE = 0.03
    #   fixed in script  line 7   CUTOFF = 0.25
    #   fixed in script  line 8   RECOVERY = {"copper": 0.88, "moly": 0.55}

    import csv  # line 2

With a second figure, it lists the steps and inputs that they share, and then each one's own:

    out/wherefrom example/report.py copper:43 waste:43

| Option | |
|-|-|
| `-o FILE` | Writes to FILE. |
| `--no-checks` | Leaves out what only decides whether the script gets as far as the figure, such as an `assert` or an `if bad: sys.exit()`. It helps most when all the work is inside one `try`. |
| `--read-only NAME` | Trusts that unknown calls of NAME, such as `head` or `plant.show`, change nothing. The output lists the calls that were assumed to. It can be repeated. |

It exits with 1 if the script isn't valid Python or has no such figure, 2 for a bad command line or a
file that can't be read, and 3 if the output couldn't be written.

When in doubt it keeps a statement. [NOTES.md](NOTES.md) says what it assumes and what it can't see.

## How sure it is
**Proved**
- Working backward through the dependencies that were found reaches all that the figure needs, and
  nothing else. Finding the dependencies is only tested.
- The header of every `if`, loop or other block around a kept statement is kept. Reading those blocks
  from the script is only tested.
- The kept statements are laid out once each, in their original order. Turning that into text is
  only tested.
- A step is sorted as shared exactly when it's kept for both figures. Printing the lists is only
  tested.

**Checked on every run**
- Python compiles the shortened script before it's written.
- The output file isn't the script.

**Only tested**
- That the shortened script gives the figure the same value. test/same_value.py runs random scripts
  and their shortened forms in Python, and compares them.
- That `break`, `continue`, `return`, exceptions and exits are kept where they control the figure.
- That an unknown call is assumed to change what it receives. The tests name pandas, but don't run it.
- The list of inputs.
- Speed: a plain 2,000-line report takes under a second (test/large.py).

## The code
src/syntax.py is all the Python. src/trace/ follows the script and notes what needs what, helped by
the table of library functions in src/known.stet. src/needs.stet works backward from the figure, and
src/excerpt.stet and src/report.stet write the result.
