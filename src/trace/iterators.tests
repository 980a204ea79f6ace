import ../marked { mistakes }

test "taking from an iterator changes it, but not the list behind it" {
  expect mistakes(
    "x",
    """
      rows = [1, 2, 3]
      other = iter(rows)  # drop
      next(other)  # drop
      reader = iter(rows)
      header = next(reader)
      x = [row for row in reader]
      """,
  ) == []
}

test "a generator runs when it's looped over" {
  expect mistakes(
    "x",
    """
      def scaled(rows):
        for row in rows:
          note = row  # drop
          yield row * rate
      rows = [1]
      rate = 1  # drop
      lazy = (each + rate for each in scaled(rows))
      rate = 2
      rows[0] = 3
      x = next(lazy)
      """,
  ) == []
}

test "zip and enumerate keep their columns apart" {
  expect mistakes(
    "x",
    """
      x, moly = [[1]], [[2]]
      for at, (a, b) in enumerate(zip(x, moly)):
        a[0] += 1
        b[0] += 1  # drop
      x  # drop
      """,
  ) == []
}

test "map calls its function when it's looped over" {
  expect mistakes(
    "x",
    """
      def add(amount):
        x[0] += amount
      x = [0]
      never = map(add, [1])  # drop
      for _ in map(add, [2]):
        pass  # drop
      x  # drop
      """,
  ) == []
}

test "an iterator may be among its own sources" {
  expect mistakes(
    "x",
    """
      x = [0]
      rows = [x]
      for limit in [1, 2]:
        rows = filter(lambda row: row[0] < limit, rows)
      next(rows)[0] = 1
      x  # drop
      """,
  ) == []
}

test "a coroutine runs when unknown code is given it" {
  expect mistakes(
    "x",
    """
      import asyncio
      async def weigh():
        return 5
      async def main():
        x[0] = await weigh()
      x = [0]
      asyncio.run(main())
      x  # drop
      """,
  ) == []
}

test "a generator that never runs keeps one yield, in blocks that are whole" {
  expect mistakes(
    "x",
    """
      def f():
        try:
          match 1:
            case 1:
              pass  # drop
            case 2:
              yield 1
        except ValueError:
          yield 2  # drop
      x = bool(f())
      """,
  ) == []
}

test "a loop doesn't use up a library's constant, or the command line" {
  source = each("settings.PITS", "sys.argv")
  expect mistakes("x", "import settings, sys\nlist({source})  # drop\nx = list({source})") == []
}
