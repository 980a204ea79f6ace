import ./marked { listed_files, slice_at_end, slice_of }
import ./syntax { Python }

fn listed(source: Str) -> List<Text> {
  slice_of(Python.parse(source), "x").inputs
    .map(input => "{input.kind.name} {input.line} {input.label()}")
}

test "a helper's files are listed only for the calls that are kept" {
  expect listed("""
    def load(name):
      return open(name).read()
    moly = load("moly.csv")
    x = load("ore.csv") + load(f"\{folder}/grades.csv") + load(folder)
    """)
    == [
      "file 2 (a name worked out for line 2)",
      "file 2 .../grades.csv",
      "file 2 ore.csv",
      "outside 2 folder",
    ]
}

test "each way in from outside is listed" {
  expect listed("""
    import os, sys, random, glob, plant
    import pandas as pd
    from datetime import date
    from settings import MOISTURE
    a = os.environ["MONTH"] + os.getenv("PIT") + sys.argv[1] + input()
    b = random.random() * date.today().day * MOISTURE * plant.weigh() * len(glob.glob("*.csv"))
    x = a, b, pd.read_excel("ore.xlsx")
    """)
    == [
      "file 7 ore.xlsx",
      "folder 6 *.csv",
      "environment 5 MONTH",
      "environment 5 PIT",
      "command_line 5 sys.argv",
      "keyboard 5 input()",
      "clock 6 datetime.date.today()",
      "random 6 random.random()",
      "outside 6 plant.weigh()",
      "outside 6 settings.MOISTURE",
    ]
}

test "constants are listed, but not where a total starts" {
  expect listed("""
    from decimal import Decimal
    unused = 1
    rate = Decimal("0.87")
    loss = 0
    grades = \{"north": -1,
      "south": 2}
    x = 0
    rows = []
    x += rate - loss + grades["north"] + len(rows)
    """)
    == [
      `constant 3 rate = Decimal("0.87")`,
      "constant 4 loss = 0",
      `constant 5 grades = {"north": -1, ...`,
    ]
}

test "the unknown calls that were assumed to change something are listed" {
  source = "x = []\nx.append(1)\nlab.adjust(x)\ny = other([])\nx[0].fix()\nx"
  cut = slice_of(Python.parse(source), "x")
  expect cut.unknown_calls.map(call => (call.line, call.callee))
    == [(3, "lab.adjust"), (5, "(...).fix")]
}

test "the parameters of a function that nothing calls are inputs" {
  expect listed("def f(wet, moly):\n  x = wet * 2") == ["outside 2 parameter wet"]
}

test "a file that unknown code only writes isn't an input" {
  expect listed("import pandas\nx = pandas.DataFrame()\nx.to_csv('out.csv')") == []
  expect listed("import pickle\nx = []\npickle.dump(x, open('out.bin', 'wb'))") == []
}

test "two names may be one file's only if they can end alike" {
  for (name, is_possible) in [
    (Name.whole("../north/ore.csv"), true),
    (Name.whole(`C:\mine\north\ore.csv`), true),
    (Name.ending(".csv"), true),
    (Name.whole("south/ore.csv"), false),
    (Name.whole("re.csv"), false),
    (Name.ending(".xlsx"), false),
  ] {
    ore = Input { kind: :file, name: :whole("north/ore.csv"), line: 1 }
    expect ore.may_be(Input { ..ore, name }) == is_possible
  }
}

test "a setting is an input even if it's only compared with None" {
  expect listed("import settings\nx = 1 if settings.CUTOFF is None else 2")
    == ["outside 2 settings.CUTOFF"]
}

test "pandas and numpy read the clock when they're asked for today" {
  call = each("pandas.to_datetime", "pandas.Timestamp", "numpy.datetime64")
  expect listed("import numpy, pandas\nx = {call}('{each("today", "now")}')")
    == ["clock 2 {call}()"]
}

test "a setting is an input however it arrives, and whatever looks at it" {
  setting = each("settings.CUTOFF", "CUTOFF", "[CUTOFF][0]", "(lambda a=CUTOFF: a)()")
  look = each(
    "$",
    "$ is None",
    "None is not $",
    "$ == 1",
    "not $",
    "-$",
    "1 in $",
    "$ and 1",
    "1 if $ else 2",
    "type($)",
    "isinstance($, int)",
    "len($)",
    "$[0]",
    "[1][$]",
    "[1][$:]",
    "[1 for _ in $]",
    `f"{$}"`,
    `len({$, 1})`,
    `len({$: 1, 1: 1})`,
    "len(set([$, 1]))",
  )
  source = "import settings\nfrom settings import CUTOFF\nx = {look.replace("$", setting)}"
  expect listed(source).has("outside 3 settings.CUTOFF")
}

test "a query isn't listed as a file, however it's written and whatever gets it" {
  query = each(
    `"select t.wet from trips t order by t.day"`,
    `"SELECT * FROM trips.csv"`,
    `"with a as (Select*From(b)) table a order by a.day"`,
    `"""select\n  wet\nfrom\n  mine.trips"""`,
    `("select wet " "from mine.trips")`,
    `f"select {column} from trips t order by t.day"`,
    `f"select wet from {column} t where {1} order by t.day"`,
    `f"select * from {name}"`,
    `f"select * from {name!s}"`,
    `("select %s from mine.trips" % column)`,
    `"select {} from mine.trips".format(column)`,
  )
  passed = each("$", "[$]", "sql=$", "$.strip()", "str($)", "'explain ' + $", `f'{$}'`)
    .replace("$", "query")
  call = each("db.run", "db.connect().run", "pandas.read_sql")
  source =
    "import db, pandas\ncolumn, name = 'wet', 'trips.csv'\nquery = {query}\nx = {call}({passed})"
  expect listed_files(source) == []
  expect listed_files(source, read_only: ["run", "read_sql"]) == []
}

test "a name is only a query if it has the word select, and later the word from" {
  name = each(
    "select.csv",
    "from select.csv",
    "selected from pit.csv",
    "preselect from pit.csv",
    "select_from_pit.csv",
    "select fromage.csv",
    "select from2.csv",
    "select ñfrom.csv",
  )
  expect listed_files("x = load('{name}')") == [name]
  expect listed_files("x = load(f'\{folder}/{name}')") == [".../{name}"]
}

test "a file is still listed if a query names it too, or if it's known to be opened" {
  expect listed_files("a = 'ore.csv'\nx = run(f'select * from \{a}'), load(f'\{a}')")
    == ["...ore.csv"]

  opener = each("open", "pandas.read_csv", "sqlite3.connect")
  expect listed_files("import pandas, sqlite3\nx = {opener}('select from pit.db')")
    == ["select from pit.db"]
}

test "a call isn't listed as a reader if it can't be given a file, or if its file is listed" {
  call = each(
    "pandas.to_datetime('2026-03-01')",
    "pandas.read_sql('select wet from trips', pandas.DataFrame())",
    "pandas.read_stata('trips.dta')",
    "pandas.DataFrame().groupby('pit')",
    "sorted('ab', key=pandas.Series().get)",
    "list(map(pandas.isna, [meter]))",
    "meter.read()",
    "meter.read(100)",
    "meter.read('trips.csv')",
  )
  source = "import pandas, plant\nmeter = plant.Meter()\nx = meter, {call}"
  cut = slice_at_end(source, "x", ["read", "groupby"])
  expect cut.inputs.filter(input => input.kind is :outside).map(input => input.label())
    == ["plant.Meter()"]
}
