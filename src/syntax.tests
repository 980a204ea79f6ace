fn sources(text: Str) -> List<Text> { Python.parse(text).steps.map(step => step.source.join("\n")) }

test "steps are in the order of the source, each with its own text" {
  expect sources("a = 'ñ'; b = 2\nif a: c = (1,\n  2)\nelif b:\n  pass\n")
    == ["a = 'ñ'", "b = 2", "if a:", "c = (1,\n  2)", "elif b:", "pass"]
}

test "a header ends at its own colon" {
  expect sources("if lambda: x[1:2]: pass")[0] == "if lambda: x[1:2]:"
  expect sources("@(\n a)\n# b: c\n@d\ndef f(x: int) -> ':': pass")[0]
    == "@(\n a)\n@d\ndef f(x: int) -> ':':"
  expect sources("match a:\n  case (\n  [b]) if b: pass")[1] == "case (\n  [b]) if b:"
}

test "a step knows its place, its lines and its comment" {
  steps = Python.parse("if a:\n  b = [\n  ]  # dry\nelif c: pass\nelse:\n  if d: pass\n").steps
  expect steps.map(step => step.clause) == [:body, :body, :else_if, :body, :otherwise, :body]
  expect steps[0].children == [1, 2] and steps[4].parent == 2
  expect (steps[1].line, steps[1].last_line) == (2, 3) and steps[1].comment == "dry"
}

test "a declared encoding, a byte-order mark and Windows line ends are read" {
  latin = concat(["# coding: latin-1\r\na", [0xf1], "o = 1\r\n"])
  expect Python.parse(latin).steps[0].source == ["año = 1"]
  expect Python.parse(concat([[0xef, 0xbb, 0xbf], "a = 1"])).steps[0].source == ["a = 1"]
}

test "a declared encoding is found where a lone CR ends each line" {
  latin = concat(["# coding: latin-1\ra", [0xf1], "o = 1\r"])
  expect Python.parse(latin).steps[0].source == ["año = 1"]
}

test "what Python can't compile is refused" {
  expect Python.parse("a = 1\nb = (") fails InvalidPython { line: some(2), .. }
  expect Python.parse("def f():\n  nonlocal a") fails InvalidPython { line: some(2), .. }
  expect Python.parse(concat(["a = 1\nb = 1\nc = '", [0xf1], "'"])) fails InvalidPython { .. }
  expect Python.parse(concat(["a", [0]])) fails InvalidPython { .. }
  expect Python.parse("# coding: hex\na = 1") fails InvalidPython { .. }
}

test "odd constants are read" {
  expect sources(`a = '\ud800', 0x` + "f".repeat(5000)).size == 1
}

test "a formula's parts come after the script's, and it adds no statement" {
  script = Python.parse("a = 1")
  (whole, formula) = script.with_formula("mill.rate")
  expect whole.dotted_name(formula) == "mill.rate"
  expect whole.steps == script.steps and whole.expressions[..2] == script.expressions
}

test "a formula is one expression on one line, with no comment, :=, yield or await" {
  text = each(
    "",
    "a +",
    "a = 1",
    "a; b",
    "a) + (b",
    "*a",
    "class",
    "f(a=1, a=2)",
    "(a +\nb)",
    "(a +\rb)",
    "a # dry",
    "(a := 1)",
    "[b := a for a in c]",
    `f"{(a := 1)}"`,
    "(yield)",
    "(yield from a)",
    "lambda: (yield)",
    "await a",
    "(await a for a in b)",
    "[a async for a in b]",
    "(".repeat(500) + "a" + ")".repeat(500),
    "a" + " + a".repeat(50_000),
  )
  expect Python.parse_formula(text, 0) fails InvalidPython { .. }
}

test "what only looks like those is allowed in a formula" {
  text = each(`a["#"]`, `a[":="]`, `f"{a:=5}"`, "yields + awaited", "a, b", `"\d"`, "a is 1")
  expect not Python.parse_formula(text, 0).is_empty()
}
