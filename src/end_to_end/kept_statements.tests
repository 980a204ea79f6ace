// Which statements are kept, and how the options change that.
import server/scenarios { run_command }
import ../main { ask, with_tool }

test "a dictionary of rows keeps the step that cleaned its keys" with scenarios {
  script = """
    import csv
    rows = list(csv.reader(open("fleet.csv")))
    for row in rows:
        row[0] = row[0].upper()
    waste = 280
    fleet = len(dict(rows))
    """

  expect ask(script, ["fleet:6"]).stdout == """
    # Where fleet comes from
    #
    # Its value after line 6 of report.py needs 5 of the 6 statements.
    #
    # Inputs:
    #   file  line 2  fleet.csv

    import csv  # line 1
    rows = list(csv.reader(open("fleet.csv")))  # line 2
    for row in rows:  # line 3
        row[0] = row[0].upper()  # line 4
    fleet = len(dict(rows))  # line 6 <- fleet

    """
}

test "a list that's cut with a named slice keeps its changes" with scenarios {
  script = """
    WEEK = slice(0, 2)
    days = [\{"t": 10}, \{"t": 20}, \{"t": 30}]
    for day in days[WEEK]:
        day["t"] *= 0.5
    x = sum(day["t"] for day in days)
    """

  expect ask(script, ["x:5"]).stdout == """
    # Where x comes from
    #
    # Its value after line 5 of report.py needs 5 of the 5 statements.
    #
    # Inputs:
    #   fixed in script  line 2  days = [\{"t": 10}, \{"t": 20}, \{"t": 30}]

    WEEK = slice(0, 2)  # line 1
    days = [\{"t": 10}, \{"t": 20}, \{"t": 30}]  # line 2
    for day in days[WEEK]:  # line 3
        day["t"] *= 0.5  # line 4
    x = sum(day["t"] for day in days)  # line 5 <- x

    """
}

test "a change of folder is kept for a library that opens its own file" with scenarios {
  script = """
    import os
    import plant
    os.chdir("enero")
    n = len(plant.load())
    os.chdir("..")
    """

  expect ask(script, ["n:4"]).stdout == """
    # Where n comes from
    #
    # Its value after line 4 of report.py needs 4 of the 5 statements.
    #
    # Inputs:
    #   from elsewhere  line 4  plant.load()
    #
    # Unknown calls, assumed to change what they receive:
    #   line 3  os.chdir

    import os  # line 1
    import plant  # line 2
    os.chdir("enero")  # line 3
    n = len(plant.load())  # line 4 <- n

    """
}

test "a seed is kept for a draw from scipy" with scenarios {
  script = """
    import numpy
    import scipy.stats
    numpy.random.seed(1)
    t = scipy.stats.norm.rvs()
    """

  expect ask(script, ["t:4"]).stdout == """
    # Where t comes from
    #
    # Its value after line 4 of report.py needs 4 of the 4 statements.
    #
    # Inputs:
    #   random numbers  line 3  numpy.random.seed()
    #   random numbers  line 4  scipy.stats.norm.rvs()
    #
    # Unknown calls, assumed to change what they receive:
    #   line 3  numpy.random.seed

    import numpy  # line 1
    import scipy.stats  # line 2
    numpy.random.seed(1)  # line 3
    t = scipy.stats.norm.rvs()  # line 4 <- t

    """
}

test "the options shorten the script" with scenarios {
  with_tool(() => {
    expect run_command("checked.py x:4").stdout.contains("needs 3 of")
    expect run_command("checked.py x:4").stdout.contains("#   line 3  lab.show\n")
    expect run_command("checked.py x:4 --no-checks").stdout.contains("needs 2 of")
    expect run_command("checked.py x:4 --no-checks --read-only show").stdout.contains("needs 1 of")
  })
}

test "--no-checks leaves out an exit, but not a handler that skips a row" with scenarios {
  script = """
    import csv, sys
    rows = list(csv.DictReader(open("trips.csv")))
    if not rows:
        sys.exit("no trips")
    ore = 0
    bad = 0
    for row in rows:
        try:
            wet = float(row["wet_t"])
        except ValueError:
            bad += 1
            continue
        ore += wet
    print(ore, bad)
    """

  expect ask(script, ["14.1"]).stdout == """
    # Where ore comes from
    #
    # Its value after line 14 of report.py needs 11 of the 14 statements.
    #
    # Inputs:
    #   file  line 2  trips.csv

    import csv, sys  # line 1
    rows = list(csv.DictReader(open("trips.csv")))  # line 2
    if not rows:  # line 3
        sys.exit("no trips")  # line 4
    ore = 0  # line 5
    for row in rows:  # line 7
        try:  # line 8
            wet = float(row["wet_t"])  # line 9
        except ValueError:  # line 10
            continue  # line 12
        ore += wet  # line 13
    pass  # line 14 <- ore

    """

  expect ask(script, ["14.1", "--no-checks"]).stdout == """
    # Where ore comes from
    #
    # Its value after line 14 of report.py needs 9 of the 14 statements.
    #
    # Inputs:
    #   file  line 2  trips.csv

    import csv, sys  # line 1
    rows = list(csv.DictReader(open("trips.csv")))  # line 2
    ore = 0  # line 5
    for row in rows:  # line 7
        try:  # line 8
            wet = float(row["wet_t"])  # line 9
        except ValueError:  # line 10
            continue  # line 12
        ore += wet  # line 13
    pass  # line 14 <- ore

    """
}
