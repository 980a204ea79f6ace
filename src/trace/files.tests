import ../marked { listed_files, mistakes }

test "a file that's written and read back carries its influence, and other files don't" {
  expect mistakes(
    "x",
    """
      import csv, os
      folder = os.getenv("DATA")
      out = open(os.path.join(folder, "dry.csv"), "w")
      writer = csv.writer(out)
      writer.writerow([5])
      print(6, file=out)
      out.close()
      log = open(f"\{folder}/log.txt", mode="a")  # drop
      log.write("done")  # drop
      x = [row for row in csv.reader(open(folder + "/dry.csv"))]
      """,
  ) == []
}

test "a name that's worked out may be any file" {
  expect mistakes(
    "x",
    """
      from pathlib import Path
      Path("dry.txt").write_text("5")
      x = Path(input()).read_text()
      """,
  ) == []

  expect mistakes(
    "x",
    """
      from pathlib import Path
      folder = Path("data")
      (folder / "wet.txt").write_text("5")  # drop
      (folder / "%s.txt".lower()).write_text("6")
      x = (folder / "dry.txt").read_text()
      """,
  ) == []
}

test "reading a line moves on in the file" {
  expect mistakes(
    "x",
    """
      import csv
      ore = open("ore.csv")
      ore.readline()
      rows = csv.DictReader(ore)
      print(rows.fieldnames)
      open("ore.csv").read()  # drop
      x = next(rows)["t"]
      """,
  ) == []
}

test "unknown code may write a file whose name it's given" {
  expect mistakes(
    "x",
    """
      import pandas as pd
      export("ore.csv")
      backup("moly.csv")  # drop
      pd.read_csv("ore.csv")  # drop
      pd.DataFrame().to_csv(input())
      x = pd.read_csv("ore.csv")
      """,
  ) == []
}

test "another program may change any file" {
  expect mistakes("x", "import subprocess\nsubprocess.run('fetch')\nx = open('a.csv').read()") == []
}

test "a file's variable can be used again once the file is closed" {
  closing =
    each("with open('a.txt', 'w') as f:\n  f.write('5')", "f = open('a.txt', 'w')\nf.close()")
  expect mistakes("x", "{closing}\nf = open('b.txt', 'w')  # drop\nx = open('a.txt').read()") == []
}

test "a string's replace doesn't move a file" {
  expect mistakes("x", "'a.txt'.replace('a', 'b')  # drop\nx = open('a.txt').read()") == []
}

test "making a folder doesn't join the files that are written later" {
  source = "import os\nos.mkdir('out')\nopen('out/b.txt', 'w')  # drop\nx = open('a.txt').read()"
  expect mistakes("x", source) == []
}

test "a query may read the file that it ends with" {
  query = each("'select * from ore.csv'", `f'select * from {name}'`)
  source = "name = 'ore.csv'\nopen(name, 'w').write('5')\nx = run({query})"
  expect mistakes("x", source) == []
}

// These are written out, and not taken from known.stet, so that a name can't be lost from there
// unnoticed.
const readers = """
  pandas.read_csv pandas.read_excel pandas.read_json pandas.read_table pandas.read_parquet
  pandas.read_pickle pandas.read_fwf pandas.read_feather pandas.read_hdf pandas.read_xml
  pandas.ExcelFile numpy.load numpy.loadtxt numpy.genfromtxt numpy.fromfile openpyxl.load_workbook
  xlrd.open_workbook
  """
const saving_methods = "save to_csv to_excel to_json to_parquet to_pickle"

expect Set.of(known.Behavior.loading.names.words().list()) == Set.of(readers.words().list())

test "each reader's file is listed, however it's named, and earlier writes to it are kept" {
  reader = each(readers.words().list())
  start = "import sys, {reader.cut('.').0}"
  expect listed_files("{start}\nx = {reader}(sys.argv[1])") == ["(a name worked out for line 2)"]
  expect listed_files("{start}\nx = {reader}('trips')") == ["trips"]
  expect mistakes("x", "{start}\nopen('trips', 'w').write('5')\nx = {reader}('trips')") == []

  // Reading a file doesn't change it.
  expect mistakes("x", "{start}\n{reader}('a.xlsx')  # drop\nx = {reader}('a.xlsx')") == []
}

test "each saving method writes its file, however it's named, and doesn't make it an input" {
  method = each(saving_methods.words().list())
  start = "import pandas\nore = pandas.DataFrame()"
  expect listed_files("{start}\nore.{method}('copy.xlsx')\nx = len(ore)") == []
  expect mistakes("x", "{start}\nore.{method}('copy')\nx = open('copy').read()") == []
}

test "unknown code may open a dictionary's keys, but an option's name isn't listed as a file" {
  pits = each(`{"a.grd": 1}`, `{name: 1 for name in ["a.grd"]}`, "dict([('a.grd', 1)]).keys()")
  source = "open('a.grd', 'w').write('5')\nx = load({pits})"
  expect mistakes("x", source) == []
  expect mistakes("x", source, Assumptions { read_only: ["load"] }) == []
  expect listed_files(`x = load({"font.size": 9, "north.csv": "Rajo Norte"})`) == ["north.csv"]
}

const with_pits = `pits = {"Norte": "north.csv", "Sur": "south.csv"}`

test "any earlier write is kept for a dictionary's files, though only those are listed" {
  source = "{with_pits}\nopen('log.txt', 'w')\nx = [open(name).read() for name in pits.values()]"
  expect mistakes("x", source) == []
  expect listed_files(source) == ["north.csv", "south.csv"]
}

test "options from a dictionary don't hide a name that's given by keyword" {
  source = `x = pandas.read_csv(filepath_or_buffer=input(), **{"sep": ";"})`
  expect listed_files("import pandas\n{source}").has("(a name worked out for line 2)")
}
