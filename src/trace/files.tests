import ../marked { mistakes }

test "a file that's written and read back carries its influence, and other files don't" {
  expect mistakes(
    "x",
    """
      import csv, os
      folder = os.getenv("DATA")
      out = open(os.path.join(folder, "dry.csv"), "w")
      writer = csv.writer(out)
      writer.writerow([5])
      print(6, file=out)
      out.close()
      log = open(f"\{folder}/log.txt", mode="a")  # drop
      log.write("done")  # drop
      x = [row for row in csv.reader(open(folder + "/dry.csv"))]
      """,
  ) == []
}

test "a name that's worked out may be any file" {
  expect mistakes(
    "x",
    """
      from pathlib import Path
      Path("dry.txt").write_text("5")
      x = Path(input()).read_text()
      """,
  ) == []

  expect mistakes(
    "x",
    """
      from pathlib import Path
      folder = Path("data")
      (folder / "wet.txt").write_text("5")  # drop
      (folder / "%s.txt".lower()).write_text("6")
      x = (folder / "dry.txt").read_text()
      """,
  ) == []
}

test "reading a line moves on in the file" {
  expect mistakes(
    "x",
    """
      import csv
      ore = open("ore.csv")
      ore.readline()
      rows = csv.DictReader(ore)
      print(rows.fieldnames)
      open("ore.csv").read()  # drop
      x = next(rows)["t"]
      """,
  ) == []
}

test "unknown code may write a file whose name it's given" {
  expect mistakes(
    "x",
    """
      import pandas as pd
      export("ore.csv")
      backup("moly.csv")  # drop
      pd.read_csv("ore.csv")  # drop
      pd.DataFrame().to_csv(input())
      x = pd.read_csv("ore.csv")
      """,
  ) == []
}

test "another program may change any file" {
  expect mistakes("x", "import subprocess\nsubprocess.run('fetch')\nx = open('a.csv').read()") == []
}

test "a file's variable can be used again once the file is closed" {
  closing =
    each("with open('a.txt', 'w') as f:\n  f.write('5')", "f = open('a.txt', 'w')\nf.close()")
  expect mistakes("x", "{closing}\nf = open('b.txt', 'w')  # drop\nx = open('a.txt').read()") == []
}

test "a string's replace doesn't move a file" {
  expect mistakes("x", "'a.txt'.replace('a', 'b')  # drop\nx = open('a.txt').read()") == []
}

test "making a folder doesn't join the files that are written later" {
  source = "import os\nos.mkdir('out')\nopen('out/b.txt', 'w')  # drop\nx = open('a.txt').read()"
  expect mistakes("x", source) == []
}

test "a query may read the file that it ends with" {
  query = each("'select * from ore.csv'", `f'select * from {name}'`)
  source = "name = 'ore.csv'\nopen(name, 'w').write('5')\nx = run({query})"
  expect mistakes("x", source) == []
}
