import ./marked { mistakes }
import ./syntax { Python }

test "a figure that isn't in the script is refused" {
  script = Python.parse("a = 1\n\nwhile a:\n  break\n  b = 2\nc = 3\n")
  for (name, line, problem) in [
    ("a", 2, Problem.no_statement),
    ("a", 7, Problem.no_statement),
    ("b", 5, Problem.never_reached),
    ("c", 1, Problem.no_value),
    ("d", 6, Problem.no_value),
  ] {
    figure = Figure { formula: name, line }
    expect of(script, figure) fails BadFigure { problem: found, .. } and found == problem
  }
}

test "any line of a statement names it, and a line's last statement is the one meant" {
  script = Python.parse("a = (1 +\n  2)\nb = 1; b = a\n")
  expect of(script, Figure { formula: "a", line: 2 }).kept == Set.of([0])
  expect of(script, Figure { formula: "b", line: 3 }).kept == Set.of([0, 2])
}

test "a figure can be named as the script spells it, and by a decorator's line" {
  script = Python.parse("nº_viajes = 1\n@cache\ndef f(): pass\n")
  expect of(script, Figure { formula: "nº_viajes", line: 1 }).kept == Set.of([0])
  expect of(script, Figure { formula: "f", line: 2 }).step == 1
}

test "each line of each kind of statement names it" {
  for (before, statement, after) in [
    ("", "b = \\\n'''\n'''", ""),
    ("", "@(\nf\n)\n\n@f\nasync def g(\n):", " pass"),
    ("", "@f\nclass A(\n):", " pass"),
    ("if a: pass\n", "elif (\na\n):", " pass"),
    ("", "for b in (\na\n):", " pass"),
    ("", "with (\nf as b\n):", " pass"),
    ("try: f()\n", "except (\nE\n):", " pass"),
    ("match a:\n", " case (\n1\n):", "  pass"),
  ] {
    script = Python.parse("a = 1\n{before}{statement}\n{after}")
    first = 2 + before.count("\n")
    last = first + statement.count("\n")
    for line in first..=last {
      expect script.steps[of(script, Figure { formula: "a", line }).step].last_line == last
    }
  }
}

// What's wrong with a formula on the line that says `pass`.
fn problem_with(source: Str, formula: Str) -> Problem? {
  at = source.lines().find_where(line => line.contains("pass")) else panic("there's a pass")
  _ = of(Python.parse(source), Figure { formula, line: at + 1 }) catch BadFigure(e) {
    return e.problem
  }

  none
}

test "a variable has no value if it's unknown, assigned later, deleted or out of sight" {
  source = each(
    "a = 1\npass",
    "a = 1\npass\nNAME = 2",
    "a = NAME = 1\ndel NAME\npass",
    "a = 1\nNAME: int\npass",
    "a = 1\ndef f(NAME): return NAME\nf(1)\npass",
    "a = NAME = 1\ndef f():\n  pass\n  NAME = 2\nf()",
    "a = 1\ndef f():\n  global NAME\n  NAME = 2\npass\nf()",
    "a = 1\nclass A:\n  NAME = 2\n  def f(self):\n    pass\nA().f()",
    "a = 1\npass\nfrom plant import *",
  )
  name = each("b", "gradeError", "__total__")
  formula =
    each("a + NAME", "a or NAME.rate", "[NAME for _ in []]", "lambda: NAME", `f"{a:{NAME}}"`)
  expect problem_with(source.replace("NAME", name), formula.replace("NAME", name)) == :unset(name)
}

test "a variable has a value if it may have one there" {
  source = each(
    "if input(): NAME = 1\npass",
    "for _ in 'ab':\n  pass\n  NAME = 1",
    "def f():\n  pass\nNAME = 1\nf()",
    "def f(NAME):\n  pass",
    "from plant import *\npass",
    "exec(input())\npass",
    "print(NAME)\npass",
  )
  name = each("b", "gradeError")
  expect problem_with(source.replace("NAME", name), "{name} + 1") is none
}

test "built-in names, keys, attributes and a formula's own variables aren't checked" {
  formula = each(
    "len(a)",
    "(KeyError, __file__)",
    "a['b'].c",
    "[b for b in a]",
    "(lambda b: b)(1)",
    "2",
    "f() + t",
  )
  expect problem_with("a = \{}\ndef f():\n  global t\n  t = 1\npass", formula) is none
}

test "a name alone still has to be one that the script mentions" {
  expect problem_with("from plant import *\npass", each("sum", "rate")) == :no_value
}

test "an output header stays if a kept statement or the figure uses its file" {
  header = "with open('report.txt', 'w') as out:"
  expect mistakes("x", "x = [1, 2]\n{header}\n  print(x.pop(), file=out)") == []
  expect mistakes("x", "x = [1, 2]\n{header}\n  plant.show(x, out)") == []
  expect mistakes("x", "def f(to):\n  x = 1  # here\n{header}\n  f(out)") == []
  expect mistakes(each("out", "out.name"), "{header}  # here\n  out.write('5')  # drop") == []
}

test "an output header stays if its file may be read back" {
  reading = each("open('a.txt').read()", "open(input()).read()", "plant.load('a.txt')")
  source = "with open('a.txt', 'w'):\n  print()  # drop\nx = {reading}"
  expect mistakes("x", source) == []
  expect mistakes("x", "import os\nwith open('a.txt', 'a'):\n  x = os.listdir()") == []
}

test "an output header stays if working out its name may change the figure" {
  name = each("x.pop()", "(x := 'b.txt')", "plant.name(x)")
  expect mistakes("x", "x = ['a.txt']\nwith open({name}, 'w'):\n  print(x)  # drop") == []
}

test "an output header stays in a try that recovers from its failure" {
  attempt = "try:\n  with open('a.txt', 'x'):"
  expect mistakes("x", "x = 1  # drop\n{attempt}\n    x = 2\nexcept OSError:\n  x = 3\nx  # drop")
    == []

  // Here it only decides whether the figure is reached.
  start = "x = 1\n{attempt}"
  rest = "\n    pass  # here, drop\nexcept OSError:\n  print()  # drop"
  expect mistakes("x", "{start}{rest}") == []
  expect mistakes("x", "{start}  # drop{rest}", Assumptions { passes_checks: true }) == []
  expect mistakes("x", "{start}  # drop{rest}\n  raise") == []
}

test "an output header isn't kept for a jump or a check in its block, or for its variable's name" {
  expect mistakes(
    "x",
    """
      x = 0
      for wet in [300, 0]:
        with open("report.txt", "a") as f:  # drop
          if not wet:
            f.write("no load")  # drop
            continue
          assert wet > 0
        with open("grade.txt") as f:
          x += wet * float(f.read())
      """,
  ) == []
}
