import ../marked { slice_at_end }

fn warned(source: Str, formula: Str = "x", read_only: List<Text> = []) -> List<Int> {
  fine = slice_at_end(source, formula, read_only)
  coarse = slice_at_end(source, formula, read_only, work_limit: -1)
  expect fine.file_changes.all(line => coarse.file_changes.has(line))
  fine.file_changes
}

const with_table = "import io, sys, numpy, pandas, plant\nx = pandas.DataFrame()"

test "a saving method gets the warning, however its file is named, and even if it's vouched for" {
  method =
    each("to_csv", "to_excel", "to_json", "to_parquet", "to_html", "to_hdf", "savefig", "save")
  target = each("'a.csv'", "sys.argv[1]", "path=input()", "*input()", "**plant.OPTIONS")
  expect warned("{with_table}\nx.{method}({target})") == [3]
  expect warned("{with_table}\nx = x.{method}({target})", read_only: [method]) == [3]
  expect warned("{with_table}\nwrite = x.{method}\nwrite({target})") == [4]
}

test "so do a familiar library's own ways to write a file, and a library's paths" {
  call = each(
    "numpy.savetxt('a', x)",
    "numpy.save(file='a', arr=x)",
    "pandas.ExcelWriter('a')",
    "pandas.HDFStore('a')",
    "plant.REPORT.write_text('')",
    "plant.REPORT.open('w')",
    "plant.REPORT.rename('old.txt')",
  )
  expect warned("{with_table}\nx = {call}") == [3]
}

test "a call that names no file to write gets no warning" {
  call = each(
    "x.to_csv()",
    "x.to_json(None, orient='index')",
    "x.to_csv(sys.stdout)",
    "x.to_csv(path_or_buf=io.StringIO())",
    "x.to_sql('trips', plant.DB)",
    "x.rename(columns=str.lower)",
    "x.rename('wet')",
    `x.replace({"a": 1})`,
    "x.open('a.csv')",
    "x['plate'].str.extract('(a)')",
    "pandas.HDFStore('a', mode='r')",
    "plant.export(x, 'a.csv')",
    "plant.touch(x)",
  )
  expect warned("{with_table}\nimport zipfile\nfor _ in 'ab': x = {call}") == []
}

test "saving to an open file only gets the warning where it's opened" {
  opening = each("open(name, 'w')", "pandas.ExcelWriter(name)")
  loop_start = "{with_table}\nfor name in 'ab':\n  with {opening} as out:"
  expect warned("{loop_start}\n    x.to_excel(out)\n    x.to_excel(out)") == [4]
  expect warned("{with_table}\ndef f(to):\n  x.to_csv(to)\n  x.to_csv(to)\nf(open('a', 'w'))")
    == [6]
}

test "each line is given once and in order, and only for what the shortened script runs" {
  source = """
    import os
    def fetch(name, mode):
      return open(name, mode)
    def tidy():
      os.remove("a"); os.remove("b")
    os.remove("c")
    tidy()
    x = fetch("ore.csv", "r").read()
    fetch("report.txt", "w")
    """

  expect warned(source) == [5, 6]
}

test "a formula's own change is given on its line" {
  expect warned("x = 'a'\nprint(\nx)", "open(x, 'w').write('5')") == [2]
}
