import ../marked { mistakes }
import ../slice { Figure }
import ../syntax { Python }

test "a formula keeps only the attributes that it reads" {
  expect mistakes(
    "mill.fed / 2",
    """
      class Mill:
        def __init__(self):
          self.fed = 900
          self.power = 5100  # drop
      mill = Mill()
      print(mill.fed / 2, mill.power)  # drop
      """,
  ) == []
}

test "a formula in a helper sees the variables around it, and their declarations" {
  expect mistakes(
    "wet * share + total + [rate * n for n in [1]][0]",
    """
      rate = 2
      n = 5  # drop
      def outer():
        share = 0.9
        total = 1  # drop
        def inner(wet):
          global total
          pass  # here, drop
        return inner
      total = 3
      outer()(100)
      """,
  ) == []
}

test "a formula in a header is worked out before the block runs" {
  expect mistakes(
    "rows[0] + 1",
    """
      rows = [1]
      if rows:  # here
        rows.insert(0, 2)  # drop
      """,
  ) == []
}

test "a formula's own statement is kept if it uses something up" {
  expect mistakes("rows.pop()", "rows = [1, 2]\nprint(rows.pop())") == []
  expect mistakes("rows[-1]", "rows = [1, 2]\nprint(rows[-1])  # drop") == []
}

test "what a formula changes counts for the loop's next turn" {
  expect mistakes(
    "seen.append(1) or total",
    """
      seen = []
      total = 0
      for pit in "ab":
        pass  # here, drop
        total += len(seen)
      """,
  ) == []
}

test "a check in a helper that only the formula calls is kept, unless checks are left out" {
  source = "def dry(wet):\n  assert wet > 0  # check\n  return wet * 0.97\npass  # drop"
  expect mistakes("dry(1)", source) == []
  expect mistakes("dry(1)", source.replace("check", "drop"), Assumptions { passes_checks: true })
    == []
}

test "a formula's inputs and unknown calls are listed on its statement's line" {
  script = Python.parse("import plant\nrows = []\nprint(\n  1)")
  figure = Figure { formula: "plant.weigh(rows, 'pit.csv')", line: 4 }
  cut = slice.of(script, figure)
  expect cut.inputs.map(input => (input.label(), input.line))
    == [("pit.csv", 3), ("plant.weigh()", 3)]
  expect cut.unknown_calls == [slice.UnknownCall { line: 3, callee: "plant.weigh" }]
  expect slice.of(script, figure, Assumptions { read_only: ["weigh"] }).unknown_calls == []
}
