import ../marked { mistakes }

test "an unknown call is assumed to change the objects that it receives, however deep" {
  expect mistakes(
    "x",
    """
      import json  # drop
      from plant import adjust
      from lab import assay
      from store import send  # drop
      ore, waste = [1], [2]
      adjust(ore)
      assay(samples=\{"north": (ore,)})
      send(waste)  # drop
      x = ore[0] + 1
      """,
  ) == []
}

test "an unknown call can't change a number or a string" {
  expect mistakes("x", "a = 1\nb = 't'\nmystery(a, b)  # drop\nx = a * b") == []
}

test "an unknown call may return its argument, or store one in another" {
  expect mistakes("x", "x = [1]\nview = mystery(x)\nview.scale = 2\nx  # drop") == []
  expect mistakes("x", "x = []\nrow = [1]\nmystery(x, row)\nrow[0] = 2\nx  # drop") == []
}

test "an unknown method is assumed to change its object" {
  expect mistakes(
    "x",
    """
      import pandas as pd
      ore = pd.DataFrame()
      moly = pd.DataFrame()  # drop
      ore.dropna(inplace=True)
      moly.dropna(inplace=True)  # drop
      ore["dry"] = ore["wet"] * 0.9
      x = ore["dry"].sum()
      """,
  ) == []
}

test "a library may remember earlier calls, but only changes what a call receives" {
  expect mistakes(
    "x",
    """
      import sys
      sys.path.append("lib")
      import plant
      plant.set_rate(3)
      plant.moisture = 0.1
      ore = plant.weigh()
      plant.send([1])  # drop
      x = ore[0]
      """,
  ) == []
}

test "unknown code may call the functions that it's given, then or later" {
  expect mistakes(
    "x",
    """
      def count():
        x[0] += rate
      x = [0]
      rate = 1
      timer = Timer(count)
      rate = 2
      timer.run()
      x  # drop
      """,
  ) == []
}

test "a star import may give any name" {
  expect mistakes("x", "from rates import *\na = 1  # drop\nx = MOISTURE") == []
}

test "a future import changes what the rest means" {
  expect mistakes("x", "from __future__ import annotations\nx = 1") == []
}

test "a loop that walks a library's attributes ends" {
  expect mistakes("x", "import plant as x\nwhile x:\n  x = x.next\nx  # drop") == []
}

test "eval may read any variable, and exec may assign any" {
  expect mistakes("x", "a = 1\nb = 2\nx = eval('a')\nc = 3  # drop here") == []
  expect mistakes("x", "def f():\n  exec('x = 2', globals())\nx = 1\nf()\nx  # drop") == []
  expect mistakes("x", "x = 1\nglobals()['x'] = 2\nx  # drop") == []
  expect mistakes("x", "a = 1  # drop\nx = vars(mystery())") == []
}

test "a call that the user vouches for changes nothing" {
  source = """
    import plant
    ore = plant.weigh()
    plant.show(ore)  # drop
    ore.head()  # drop
    ore.ahead()
    rate = 2
    x = ore.apply(lambda t: t * rate)
    """

  expect mistakes("x", source, Assumptions { read_only: ["plant.show", "head", "apply"] }) == []
}

test "what a vouched call returns may be what it received" {
  source = each(
    "x = []\nview = same(x)\nview += [1]",
    "x = load()\nview = same(x)\nview += [1]",
    "x = []\nrows = same(x.append(n) for _ in 'a')\nn = 1\nnext(rows)",
    "class A:\n  @property\n  def total(self):\n    return 1\nx = same(A()).total",
  )
  expect mistakes("x", "{source}\nx  # drop", Assumptions { read_only: ["same"] }) == []
}

test "a star import doesn't need what it may replace" {
  expect mistakes("x", "a = 1  # drop\nx = 2\nfrom rates import *\nx  # drop") == []
}

test "a function that's applied to a table isn't run again when the table is read" {
  expect mistakes(
    "x",
    """
      ore = load()
      rate = 1
      ore["dry"] = ore["wet"].apply(lambda t: t * rate)
      rate = 2  # drop
      print(ore)  # drop
      x = ore.sum()
      """,
  ) == []
}

test "a setting is kept for the other libraries that are known to see it" {
  source = each(
    "import os, dotenv\ndotenv.load_dotenv()\nx = os.getenv('RATE')",
    "import numpy\nore = load()\nnumpy.random.seed(1)\nx = ore.sample(5)",
    "import yaml\nyaml.SafeLoader.add_constructor('!t', lambda *_: 5)\nx = yaml.safe_load('!t 1')",
  )
  expect mistakes("x", source) == []
}

test "pandas's query reads the variables that it names" {
  source = "cutoff = 0.25\ncut = 1  # drop\nore = load()\nx = ore.query('grade > @cutoff')"
  expect mistakes("x", source) == []
}

test "an array that numpy makes from a subscript can change" {
  expect mistakes("x", "import numpy\nx = numpy.r_[1, 2]\nx[0] = 5") == []
}

test "finishing a chart doesn't change what was plotted" {
  expect mistakes(
    "x",
    """
      import matplotlib.pyplot as plt
      ore = load()
      plt.plot(ore)
      plt.title("Ore")  # drop
      plt.savefig("ore.png")  # drop
      x = ore.sum()
      """,
  ) == []
}
