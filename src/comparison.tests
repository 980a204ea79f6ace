import ./marked { slice_at_end }

// The names that two formulas on the last line share, apart from constants.
fn shared_by(
  source: Str,
  first: Str = "a",
  second: Str = "b",
  work_limit: Int? = none,
) -> List<Text> {
  own = slice_at_end(source, first, work_limit: work_limit).inputs
  theirs = slice_at_end(source, second, work_limit: work_limit).inputs
  of_inputs(own, theirs).shared
    .filter(input => input.kind is :file | :folder | :environment)
    .map(input => input.label())
}

const with_names = "import os\nF = ['n.csv', 's.csv']\ndef load(name): return open(name).read()"

test "names that are kept together are only shared through one read" {
  reader = each("load", "os.listdir", "os.getenv", "os.path.getsize")
  expect shared_by("{with_names}\na = {reader}(F[0]); b = {reader}(F[1])") == []
  expect shared_by("{with_names}\na = {reader}('n.csv')\nb = {reader}(F[1])") == []
  expect shared_by("{with_names}\npass", "{reader}(F[0])", "{reader}(F[1])") == []
  expect shared_by("{with_names}\nfor name in F:\n  got = {reader}(name)\n  a = got\n  b = got")
    == ["n.csv", "s.csv"]
}

test "a file that each figure is sure to read is shared, whatever else they may read" {
  expect shared_by("{with_names}\na = load(F[0]) + load('n.csv')\nb = load(F[1]) + load('n.csv')")
    == ["n.csv"]
  expect shared_by("a = open('n.csv').read()\nb = merge('n.csv', 's.csv', 5)") == ["n.csv"]
  expect shared_by("import os\na = os.environ['N'] + os.environ['S']\nb = os.getenv('N')") == ["N"]
}

test "a coarse trace doesn't take all of a helper's reads for one" {
  expect shared_by("{with_names}\na = load(F[0])\nb = load(F[1])", work_limit: -1) == []
}

test "an unknown call isn't a shared read just because it may have changed the other's file" {
  first = each("plant.load(F[0])", "sqlite3.connect(F[0])")
  second = each("plant.load(F[1])", "sqlite3.connect(F[1])", "load(F[1])", "load('s.csv')")
  expect shared_by("import sqlite3\n{with_names}\na = {first}\nb = {second}") == []
}

test "nor is it if one variable has each name in turn" {
  expect shared_by("{with_names}\nn = F[0]\na = plant.load(n)\nn = F[1]\nb = plant.load(n)") == []
}

test "one loop of unknown calls is still shared" {
  turn = "  plant.check(name)\n  rows = plant.load(name)\n  a = rows[0]\n  b = rows[1]"
  expect shared_by("{with_names}\nfor name in F:\n{turn}") == ["n.csv", "s.csv"]
}

test "saving to one of the names doesn't make any of them shared" {
  saving = "{with_names}\nimport pandas\nt = pandas.DataFrame()\nt.to_html('s.csv')"
  expect shared_by("{saving}\na = load(F[0]), t\nb = load(F[1]), t") == []
  expect shared_by("import numpy\n{with_names}\na = numpy.fromregex(F[0])\nb = numpy.savetxt(F[1])")
    == []
}
