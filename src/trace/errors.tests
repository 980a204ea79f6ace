import ../marked { mistakes }

test "a check that can stop the script before the figure is kept, and a later one isn't" {
  expect mistakes(
    "x",
    """
      import sys
      def check(grade):
        if grade < 0:
          raise ValueError("negative")
      a, b = 1, 2
      check(a)
      assert b
      if not b:
        print("no data")  # drop
        sys.exit(1)
      x = 3  # here
      assert x  # drop
      """,
  ) == []
}

test "in a try, what may raise controls what follows it" {
  expect mistakes(
    "x",
    """
      x = moly = 0
      for row in [["1", "2"]]:
        try:
          grade = float(row[0])
          x += 1
          moly += float(row[1])  # drop
        except ValueError:
          print("bad row")  # drop
      x  # drop
      """,
  ) == []
}

test "a handler and an else depend on all that may raise, even in a helper" {
  block = each("except ValueError:\n  x = 1", "except:\n  pass  # drop\nelse:\n  x = 1")
  expect mistakes("x", "def f(a):\n  float(a)\nx = 0\ntry:\n  f('a')\n{block}\nx  # drop") == []
}

test "a handler sees the variables as they were at any point in the try" {
  expect mistakes(
    "x",
    """
      a = 1
      try:
        a = 2
        int("a")
        a = 3
      except ValueError:
        x = a  # here
      """,
  ) == []
}

test "an exception that's caught doesn't control what comes after its try" {
  expect mistakes(
    "x",
    """
      try:  # drop
        raise KeyError()  # drop
      except KeyError:  # drop
        pass  # drop
      x = 1
      """,
  ) == []
}

test "a try around the whole script doesn't keep all of it" {
  expect mistakes(
    "x",
    """
      import sys
      def main():
        moly = int("2")  # drop
        x = int("1")  # here
        assert moly  # drop
        return moly  # drop
      try:
        sys.exit(main())
      except Exception as error:
        print(error)  # drop
      """,
  ) == []
}

test "a handler that ends the script keeps doing so, and doesn't tie the try together" {
  expect mistakes(
    "x",
    """
      import sys
      try:
        moly = int("2")  # drop
        x = int("1")
      except ValueError as error:
        print(error)  # drop
        sys.exit(1)
      x  # drop
      """,
  ) == []
}

test "a break goes through a finally" {
  expect mistakes(
    "x",
    """
      while True:
        x = 0
        try:
          break
        finally:
          x += 1
      x  # drop
      """,
  ) == []
}

test "a with block may swallow an exception" {
  expect mistakes(
    "x",
    """
      from contextlib import suppress
      x = 0
      with suppress(ValueError):
        int("a")
        x = 1
      with open("ore.txt") as ore:
        moly = int("a")  # drop
        x += int(ore.readline())
        ore.readline()  # drop
      x  # drop
      """,
  ) == []
}

test "a case needs those above it" {
  expect mistakes(
    "x",
    """
      x = [0]
      match [x, 2]:
        case [_, 1]:
          note = 1  # drop
        case [pit, n] if n > 1:
          pit.append(n)
        case _:  # drop
          note = 2  # drop
      x  # drop
      """,
  ) == []
}

test "checks can be left out, but not an exception that changes the figure" {
  source = """
    moly = 1  # drop
    assert moly  # drop
    x = 0
    try:
      if x:
        raise ValueError()
      x = 1
    except ValueError:
      pass  # drop
    x  # drop
    """

  expect mistakes("x", source, Assumptions { passes_checks: true }) == []
}

test "a figure in a finally may come after an exception, and one after it can't" {
  expect mistakes("x", "x = 0\ntry:\n  int('a')\n  x = 1\nfinally:\n  print(x)  # drop") == []
  expect mistakes("x", "try:\n  int('a')  # drop\n  x = 1\nfinally:\n  pass  # drop\nx  # drop")
    == []
}

test "a figure in a helper needs what may raise before a finally calls it again" {
  expect mistakes(
    "x",
    """
      def show():
        x  # drop here
      x = 1
      show()
      try:
        1 / 0
        x = 2
      finally:
        show()
      """,
  ) == []
}

test "a jump in a finally is kept with its try, since it swallows the error" {
  expect mistakes(
    "x",
    """
      for x in [1]:
        try:
          assert not x
        finally:
          continue
      x  # drop
      """,
  ) == []
}
