import ../marked { mistakes }

// Each statement has an import of its own, which goes when the statement does.
fn dropped(source: Str) -> Text { source.lines().map(line => "{line}  # drop").join("\n") }

test "only a setting is kept for another library" {
  other = each(
    "import fuel\ndiesel = fuel.load([1])",
    "import fuel\nprint(fuel.load([1]))",
    "import fuel\nfuel.load([1]) or print('none')",
    "import fuel\nprint(fuel.RATES['a'])",
    "import plant\nmeter = plant.Meter(plant.RATE)\nmeter.reset()\nmeter.rate = 2",
    "import plant\nplant.Meter().reset()",
    "import config, pandas\nore = pandas.read_csv(config.ORE)\nore['dry'] = 1\nore.dropna()",
    "import config\nrates = dict(config.RATES)\nrates['a'] = 2",
    "import config, copy\nrates = copy.deepcopy(config.RATES)\nrates['a'] = 2",
    "import config\nrows = []\nrows.append(config.RATE)",
    "import config\nrate = config.RATE\nrate += 1",
    "import pandas\npandas.set_option('a', 1)\npandas.options.mode.a = 1",
    "import matplotlib.pyplot as plt, seaborn\nplt.show()\nseaborn.set()\nplt.rcParams['a'] = 1",
    "import numpy, openpyxl, scipy, xlrd, yaml\nnumpy.a = openpyxl.a = scipy.a = xlrd.a = yaml.a = 1",
  )
  expect mistakes("x", "import calc\n{dropped(other)}\nx = calc.run(100)") == []
}

test "a figure that uses no unfamiliar library keeps no setting" {
  settings = dropped("import config\nconfig.RATE = 2\nconfig.load([1])\nconfig.RATES['a'].clear()")
  figure = each(
    "x = len(open('ore.csv').read())",
    "import pandas\nx = pandas.read_csv('ore.csv')['wet'].sum()",
    "import numpy, scipy.stats\nx = scipy.stats.describe(numpy.ones(3)).mean.item()",
    "import openpyxl, xlrd, yaml\nx = openpyxl.a().b(), xlrd.a().b(), yaml.a().b()",
    "import dotenv\nx = dotenv.dotenv_values().get('RATE')",
    "import matplotlib.pyplot as plt, seaborn\nx = plt.figure().get_dpi(), seaborn.color_palette()",
    "import random\nx = random.Random(1).random()",
    "x = StopAsyncIteration().args",
    "def total(ore):\n  x = ore.sum()",
  )
  expect mistakes("x", "{settings}\n{figure}") == []
}

test "a setting isn't kept for a use that's already over" {
  use = each("calc.run(100)", "calc.RATE * 2", "calc.RATES['a']")
  settings = dropped("import config\nconfig.RATE = 2\nconfig.load([1])")
  expect mistakes("x", "import calc\nwet = {use}\n{settings}\nx = wet + 1") == []
}

test "a call that the user vouches for isn't a setting" {
  call = each("utils.log('start')", "utils.LOGS['a'].log([1])", "setattr(utils, 'a', 1)")
  source = "import calc\nimport utils  # drop\n{call}  # drop\nx = calc.run(100)"
  expect mistakes("x", source, Assumptions { read_only: ["log", "setattr"] }) == []
}

test "a setting isn't kept for the methods of an object that no unfamiliar library has had" {
  source = """
    import pandas, calc
    import config  # drop
    rate = calc.run(100)
    ore = pandas.read_csv("ore.csv")
    calc.show(ore)  # drop
    config.RATE = 2  # drop
    x = ore.sum(), rate
    """

  expect mistakes("x", source, Assumptions { read_only: ["show"] }) == []
}

test "a library only gets the draws from a generator that's been seeded" {
  source = """
    import random, numpy, scipy.stats, calc
    numpy.random.rand()  # drop
    scipy.stats.norm.rvs()  # drop
    random.seed(1)
    first = random.random()
    wet = calc.simulate()
    second = random.random()  # drop
    numpy.random.seed(1)  # drop
    x = wet + 1
    """

  expect mistakes("x", source) == []
}

test "a seed isn't kept if it's vouched for, or if only familiar libraries follow" {
  seeding = dropped("import random\nrandom.seed(1)\nfirst = random.random()")
  expect mistakes("x", "{seeding}\nimport pandas\nx = pandas.read_csv('ore.csv').sum()") == []
  expect mistakes("x", "{seeding}\nx = simulate()", Assumptions { read_only: ["seed"] }) == []
}

test "a change of folder is dropped wherever a setting would be" {
  change =
    dropped(each("import os\nos.chdir('a')", "import contextlib\nwith contextlib.chdir('a'): pass"))
  expect mistakes("x", "{change}\nimport math, pandas\nx = pandas.Series([math.pi]).sum()") == []
  expect mistakes("x", "import calc\nwet = calc.run()\n{change}\nx = wet") == []
  expect mistakes("x", "{change}\nx = calc.run()", Assumptions { read_only: ["chdir"] }) == []
}
