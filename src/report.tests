import ./marked { slice_at_end }

// All that's printed for `t` on a script's last line.
fn printed(source: Str, read_only: List<Text> = []) -> Text {
  shortened(Python.parse(source), "report.py", slice_at_end(source, "t", read_only))
}

test "a value that's set in one library is kept for another" {
  source = """
    import config
    import calc
    config.RATE = 2
    waste = 7 * 3
    t = calc.run(100)
    """

  expect printed(source) == """
    # Where t comes from
    #
    # Its value after line 5 of report.py needs 4 of the 5 statements.
    #
    # Inputs:
    #   from elsewhere   line 5  calc.run()
    #   fixed in script  line 3  config.RATE = 2

    import config  # line 1
    import calc  # line 2
    config.RATE = 2  # line 3
    t = calc.run(100)  # line 5 <- t

    """
}

test "a call that loads settings is kept with its file, but not one whose result is used" {
  source = """
    import config
    import calc
    import fuel
    config.load("site.ini")
    diesel = fuel.load("diesel.csv")
    t = calc.run(100)
    """

  expect printed(source) == """
    # Where t comes from
    #
    # Its value after line 6 of report.py needs 4 of the 6 statements.
    #
    # Inputs:
    #   file            line 4  site.ini
    #   from elsewhere  line 6  calc.run()
    #
    # Unknown calls, assumed to change what they receive:
    #   line 4  config.load

    import config  # line 1
    import calc  # line 2
    config.load("site.ini")  # line 4
    t = calc.run(100)  # line 6 <- t

    """
}

test "a read-only call and a chart's option aren't settings" {
  source = """
    import utils
    import calc
    import matplotlib.pyplot as plt
    utils.log("start")
    plt.rcParams["font.size"] = 9
    t = calc.run(100)
    """

  expect printed(source, read_only: ["utils.log"]) == """
    # Where t comes from
    #
    # Its value after line 6 of report.py needs 2 of the 6 statements.
    #
    # Inputs:
    #   from elsewhere  line 6  calc.run()

    import calc  # line 2
    t = calc.run(100)  # line 6 <- t

    """
}

test "a figure that only uses familiar libraries keeps no setting" {
  source = """
    import config
    import utils
    import pandas as pd
    config.RATE = 2
    utils.log("start")
    trips = pd.read_csv("trips.csv")
    t = trips["wet_t"].sum()
    """

  expect printed(source) == """
    # Where t comes from
    #
    # Its value after line 7 of report.py needs 3 of the 7 statements.
    #
    # Inputs:
    #   file  line 6  trips.csv
    #
    # Unknown calls, assumed to change what they receive:
    #   line 7  (...).sum

    import pandas as pd  # line 3
    trips = pd.read_csv("trips.csv")  # line 6
    t = trips["wet_t"].sum()  # line 7 <- t

    """
}

test "a setting is kept for a method of an object that was made before it" {
  source = """
    import plant
    meter = plant.Meter()
    plant.configure(\{"rate": 3})
    t = meter.read()
    """

  expect printed(source) == """
    # Where t comes from
    #
    # Its value after line 4 of report.py needs 4 of the 4 statements.
    #
    # Inputs:
    #   from elsewhere  line 2  plant.Meter()
    #
    # Unknown calls, assumed to change what they receive:
    #   line 3  plant.configure
    #   line 4  meter.read

    import plant  # line 1
    meter = plant.Meter()  # line 2
    plant.configure(\{"rate": 3})  # line 3
    t = meter.read()  # line 4 <- t

    """
}

test "a seed is kept for an unfamiliar library" {
  source = """
    import random
    import plant
    random.seed(1)
    t = plant.simulate()
    """

  expect printed(source) == """
    # Where t comes from
    #
    # Its value after line 4 of report.py needs 4 of the 4 statements.
    #
    # Inputs:
    #   random numbers  line 3  random.seed()
    #   from elsewhere  line 4  plant.simulate()
    #
    # Unknown calls, assumed to change what they receive:
    #   line 3  random.seed

    import random  # line 1
    import plant  # line 2
    random.seed(1)  # line 3
    t = plant.simulate()  # line 4 <- t

    """
}

test "a query isn't listed as a file" {
  source = """
    import sqlite3
    con = sqlite3.connect("mine.db")
    rows = con.execute("select t.wet from trips t order by t.day").fetchall()
    t = len(rows)
    """

  expect printed(source) == """
    # Where t comes from
    #
    # Its value after line 4 of report.py needs 4 of the 4 statements.
    #
    # Inputs:
    #   file  line 2  mine.db
    #
    # Unknown calls, assumed to change what they receive:
    #   line 3  con.execute
    #   line 3  (...).fetchall

    import sqlite3  # line 1
    con = sqlite3.connect("mine.db")  # line 2
    rows = con.execute("select t.wet from trips t order by t.day").fetchall()  # line 3
    t = len(rows)  # line 4 <- t

    """
}

test "the heading names a call that may open a file with no extension" {
  expect printed("import pandas\nt = pandas.read_stata('trips')").contains("pandas.read_stata()")

  source = "import plant\nmeter = plant.Meter()\nt = meter.load('trips')"
  expect printed(source, read_only: ["load"]).contains("meter.load()")
}

test "workbooks that are read are inputs, and one that's saved isn't" {
  source = """
    import sys
    import openpyxl
    import pandas as pd
    trips = pd.read_excel(sys.argv[1])
    book = openpyxl.load_workbook(sys.argv[2])
    trips.to_excel("copy.xlsx")
    t = len(trips) + len(book.sheetnames)
    """

  expect printed(source) == """
    # Where t comes from
    #
    # Its value after line 7 of report.py needs 7 of the 7 statements.
    #
    # Inputs:
    #   file          line 4  (a name worked out for line 4)
    #   file          line 5  (a name worked out for line 5)
    #   command line  line 4  sys.argv
    #
    # Unknown calls, assumed to change what they receive:
    #   line 6  trips.to_excel
    #
    # Warning: running this may change or delete files (line 6).

    import sys  # line 1
    import openpyxl  # line 2
    import pandas as pd  # line 3
    trips = pd.read_excel(sys.argv[1])  # line 4
    book = openpyxl.load_workbook(sys.argv[2])  # line 5
    trips.to_excel("copy.xlsx")  # line 6
    t = len(trips) + len(book.sheetnames)  # line 7 <- t

    """
}

fn heading_for(formula: Str) -> List<Text> {
  script = Python.parse("CODE = 'año'\ncoding = \{}")
  cut = slice.of(script, slice.Figure { formula, line: 2 })
  text = shortened(script, "report.py", cut)
  expect Python.parse(text).steps[0].source == ["CODE = 'año'"]
  text.lines().first_items(2).map(line => "{line}")
}

test "a formula in the heading isn't taken for an encoding" {
  formula = each(
    "open('a', encoding=CODE)",
    "open(CODE, encoding=coding)",
    "CODE + 'coding: latin-1'",
    "CODE[coding:  -1]",
    "CODE + 'coding, coding=.'",
  )
  expect heading_for(formula) == ["# coding: utf-8", "# Where {formula} comes from"]
}

test "no encoding is declared where Python wouldn't find one" {
  formula = each("open(CODE, encoding='latin-1')", "CODE == coding", "CODE + 'coding=ñ'")
  expect heading_for(formula)[0] == "# Where {formula} comes from"
}
