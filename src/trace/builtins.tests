import ../marked { mistakes }

test "printing, logging and measuring an object don't change it" {
  expect mistakes(
    "x",
    """
      import json, logging  # drop
      import math
      log = logging.getLogger()  # drop
      rows = [1.5]
      print(rows, len(rows), max(rows), json.dumps(rows))  # drop
      log.info("%s", sorted(rows))  # drop
      ", ".join(map(str, rows)).split(",").append("t")  # drop
      x = round(math.sqrt(sum(rows)))
      """,
  ) == []
}

test "a function of the script's own isn't mistaken for a builtin" {
  expect mistakes("x", "def print(a):\n  a.append(1)\nx = []\nprint(x)\nx  # drop") == []
}

test "each method that changes a container is kept" {
  change = each(
    "append(1)",
    "extend([1])",
    "sort()",
    "pop()",
    "clear()",
    "update(a=1)",
    "popitem()",
    "setdefault('a', 1)",
    "remove(1)",
    "__setitem__(0, 1)",
  )
  expect mistakes("x", "x = []\nx.{change}\nx  # drop") == []
}

test "a method that only reads is dropped" {
  look = each("count(1)", "index(1)", "copy().append(1)", "get('a')", "items()", "values()")
  expect mistakes("x", "x = []\nx.{look}  # drop\nx  # drop") == []
}

test "an object that comes back out of a container is the same one" {
  way = each(
    "max([x])",
    "min(x, x)",
    "sorted([x], key=len)[0]",
    "list((x,)).pop()",
    "dict(a=x).get('a')",
    "dict([(1, x)])[1]",
    "\{}.setdefault('a', x)",
    "\{}.get('a', x)",
    "sum([[x]], [])[0]",
    "[v for _, v in \{1: x}.items()][0]",
    "next(iter(\{1: x}.values()))",
    "\{1: x}.popitem()[1]",
  )
  expect mistakes("x", "x = []\n{way}.append(1)\nx  # drop") == []
}

test "a length doesn't depend on what's inside the items" {
  expect mistakes("x", "rows = [[1]]\nrows[0].append(2)  # drop\nx = len(rows)") == []
}

test "copying a dictionary doesn't take its values for pairs" {
  value = each(("\{}", "['a'] = 1"), ("[]", ".append(1)"))
  expect mistakes("x", "d = \{1: {value.0}}\nd[1]{value.1}  # drop\nx = len(dict(d))") == []
}

test "a method that's kept in a variable still changes its list" {
  expect mistakes("x", "x = []\nadd = x.append\nadd(1)\nx  # drop") == []
}

test "reading a defaultdict adds a key" {
  expect mistakes(
    "x",
    """
      from collections import defaultdict
      loads = defaultdict(list)
      print(loads["north"])
      x = len(loads)
      """,
  ) == []

  expect mistakes(
    "x",
    """
      from collections import defaultdict
      loads = defaultdict(list)
      loads["north"].append(1)
      loads["south"].append(2)  # drop
      x = sum(loads["north"])
      """,
  ) == []
}

test "a deep copy is apart from its original" {
  expect mistakes(
    "x",
    """
      import copy  # drop
      x = [[1]]
      copy.deepcopy(x)[0].append(2)  # drop
      x  # drop
      """,
  ) == []
}

test "what's parsed or split can be changed" {
  expect mistakes("x", "x = 'a b'.split()\nx.pop()\nx  # drop") == []
  expect mistakes("x", "import json\nx = json.loads('')\nx['a']['b'] = 1\nx  # drop") == []
}

test "printing to a buffer changes the buffer" {
  expect mistakes("x", "import io\nb = io.StringIO()\nprint(1, file=b)\nx = b.getvalue()") == []
}

test "printing a list's items doesn't take one of them for a file" {
  expect mistakes("x", "x = [[1]]\nprint(*x)  # drop\nx  # drop") == []
}

test "the precision of decimals is kept" {
  expect mistakes(
    "x",
    """
      from decimal import Decimal, getcontext
      a = Decimal(1)
      getcontext().prec = 4
      x = a / 3
      """,
  ) == []
}

test "a view of a dictionary sees later changes" {
  view = each("items", "keys", "values")
  expect mistakes("x", "d = \{}\nview = d.{view}()\nd['a'] = 1\nx = len(view)") == []
}

test "an object isn't lost through a keyword or a joined tuple" {
  way = each("next(enumerate(iterable=[x]))[1]", "('a'.partition('b') + (x,))[3]")
  expect mistakes("x", "x = []\n{way}.append(1)\nx  # drop") == []
}

test "a function that was imported early sees later changes to its library" {
  source = "from os import environ, getenv\nenviron['A'] = '1'\nx = getenv('A')"
  expect mistakes("x", source) == []
}

test "a library's own setting is dropped for a figure that doesn't use that library" {
  setting =
    each("csv.register_dialect('cl')", "calendar.setfirstweekday(6)", "os.environ['A'] = ''")
  expect mistakes("x", "import csv, calendar, os  # drop\n{setting}  # drop\nx = len('a')") == []
}

test "ignoring warnings only matters once they're errors" {
  expect mistakes("x", "import warnings  # drop\nwarnings.simplefilter('ignore')  # drop\nx = 1")
    == []
  expect mistakes("x", "from warnings import simplefilter as f\nf('error')\nf('ignore')\nx = 1")
    == []
}
