import ./syntax { Python }

fn header_lines(source: Str) -> List<Int> {
  script = Python.parse(source)
  of(script, scopes.of(script)).map(id => script.steps[id].line)
}

test "an output header's items all open a file in a plain mode with w, a or x" {
  items = each(
    "open(name, MODE)",
    "open(name, MODE, 1, encoding='r+') as out",
    "open(name, mode=MODE) as files[0]",
    "open(file=name, encoding='utf-8', mode=MODE)",
    "open(mode=MODE, file=name)",
    "open(*names, mode=MODE)",
    "open(name, MODE, *more, **options)",
    "open(name, **options, mode=MODE)",
    "(open(name, MODE) as out,\n  open(other, MODE))",
  )
  mode = each("'w'", "'a'", "'x'", "'bw'", `r"at"`, "'x' 'b'")
  expect header_lines("with {items.replace("MODE", mode)}: pass") == [1]
}

test "one item of any other kind makes it an ordinary header" {
  item = each(
    "open(name)",
    "open('w')",
    "open('w', 'rb')",
    "open(name, '')",
    "open(name, 'w+')",
    "open(name, mode='+ab')",
    "open(name, w)",
    "open(name, f'w')",
    "open(name, b'w')",
    "open(name, 'w' + 'b')",
    "open(name, 'w' if new else 'a')",
    "open(name, encoding='ascii')",
    "open(*names, 'w')",
    "open(name, *'w')",
    "open(name, **\{'mode': 'w'})",
    "open(name, 'w').buffer",
    "closing(open(name, 'w'))",
    "gzip.open(name, 'w')",
    "io.open(name, 'w')",
    "path.open(mode='w')",
    "print(name, 'w')",
    "out",
  )
  items = each("ITEM", "ITEM, open(other, 'w')", "open(other, 'w'), ITEM")
  expect header_lines("import gzip, io\nwith {items.replace("ITEM", item)}: pass") == []
}

test "async with makes no output header" {
  expect header_lines("async def f():\n  async with open(name, 'w'): pass") == []
}

test "an open that the script defines or imports isn't the built-in one" {
  before = each(
    "def open(name, mode): pass\nif a:",
    "from gzip import open\nif a:",
    "from builtins import open as other, print as open\nif a:",
    "from builtins import open\nopen = other\nif a:",
    "def f():\n  global open\n  open = other\nif a:",
    "def f(open):",
  )
  expect header_lines("{before}\n  with open(name, 'w'): pass") == []
  expect header_lines("import gzip as builtins\nwith builtins.open(name, 'w'): pass") == []
}

test "the built-in open can be imported, and another scope's name doesn't hide it" {
  (before, callee) = each(
    ("import os, builtins", "builtins.open"),
    ("from builtins import open", "open"),
    ("from builtins import open as start", "start"),
    ("def f(open): pass", "open"),
    ("class Pit: open = True", "open"),
  )
  expect header_lines("{before}\nwith {callee}(name, 'w'): pass") == [2]
}
