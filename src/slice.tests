import ./syntax { Python }

test "a figure that isn't in the script is refused" {
  script = Python.parse("a = 1\n\nwhile a:\n  break\n  b = 2\nc = 3\n")
  for (name, line, problem) in [
    ("a", 2, Problem.no_statement),
    ("a", 7, Problem.no_statement),
    ("b", 5, Problem.never_reached),
    ("c", 1, Problem.no_value),
    ("d", 6, Problem.no_value),
  ] {
    figure = Figure { formula: name, line }
    expect of(script, figure) fails BadFigure { problem: found, .. } and found == problem
  }
}

test "any line of a statement names it, and a line's last statement is the one meant" {
  script = Python.parse("a = (1 +\n  2)\nb = 1; b = a\n")
  expect of(script, Figure { formula: "a", line: 2 }).kept == Set.of([0])
  expect of(script, Figure { formula: "b", line: 3 }).kept == Set.of([0, 2])
}

test "a figure can be named as the script spells it, and by a decorator's line" {
  script = Python.parse("nº_viajes = 1\n@cache\ndef f(): pass\n")
  expect of(script, Figure { formula: "nº_viajes", line: 1 }).kept == Set.of([0])
  expect of(script, Figure { formula: "f", line: 2 }).step == 1
}

test "each line of each kind of statement names it" {
  for (before, statement, after) in [
    ("", "b = \\\n'''\n'''", ""),
    ("", "@(\nf\n)\n\n@f\nasync def g(\n):", " pass"),
    ("", "@f\nclass A(\n):", " pass"),
    ("if a: pass\n", "elif (\na\n):", " pass"),
    ("", "for b in (\na\n):", " pass"),
    ("", "with (\nf as b\n):", " pass"),
    ("try: f()\n", "except (\nE\n):", " pass"),
    ("match a:\n", " case (\n1\n):", "  pass"),
  ] {
    script = Python.parse("a = 1\n{before}{statement}\n{after}")
    first = 2 + before.count("\n")
    last = first + statement.count("\n")
    for line in first..=last {
      expect script.steps[of(script, Figure { formula: "a", line }).step].last_line == last
    }
  }
}
