import ../marked { listed_files, mistakes }

test "a change through another name for the same object is kept" {
  expect mistakes(
    "x",
    """
      ore = [1, 2]
      waste = [3]  # drop
      same = ore
      same[0] = 5
      waste[0] = 6  # drop
      x = ore[0]
      same[1] = 7  # drop
      x  # drop
      """,
  ) == []
}

test "a name that's used again doesn't mix up its objects" {
  expect mistakes(
    "x",
    """
      rows = [1]  # drop
      rows[0] = 2  # drop
      rows = [3]
      rows += [4]
      x = rows[-1]
      """,
  ) == []
}

test "known keys are told apart, and an unknown one may be any" {
  expect mistakes(
    "x",
    """
      totals = \{}
      totals["moly"] = 1  # drop
      key = "copper"
      totals[key] = 2
      totals[key * 2] = 3
      del totals["moly"]  # drop
      x = totals["copper"]
      """,
  ) == []
}

test "a figure that's a container includes all that's inside it" {
  expect mistakes(
    "x",
    """
      pit = [0]
      x = \{"north": (pit, 1)}
      pit[0] = 4
      x  # drop
      """,
  ) == []
}

test "unpacking and looping hand out the objects themselves" {
  expect mistakes(
    "x",
    """
      a, b = [0], [0]
      b[0] = 1  # drop
      for each, _ in [(a, b)]:
        each[0] = 2
      first, *others = 0, a
      others[0][0] += 3
      x = a[0]
      """,
  ) == []
}

test "a copy has its own items, but shares what's inside them" {
  expect mistakes(
    "x",
    """
      x = [[0]]
      part = x[:1]
      more = x + [1]  # drop
      more[0] = 2  # drop
      part[0][0] = 3
      x  # drop
      """,
  ) == []
}

test "a loop that may not run leaves its variable as it was" {
  expect mistakes("x", "x = 1\nfor x in []:\n  y = x  # drop\nx  # drop") == []
}

test "a key that may be a slice adds no file" {
  expect listed_files("import config\nx = open(['a.csv'][config.PIT]).read()") == ["a.csv"]
}

test "each named slice gives a list of its own" {
  source = """
    FIRST = slice(0, 7)
    SECOND = slice(7, 14)  # drop
    days = [[1], [2]]
    x = days[FIRST]
    x.pop()
    days[SECOND].pop()  # drop
    """

  expect mistakes("x", source) == []
}
