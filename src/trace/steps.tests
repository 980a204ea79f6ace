import ../marked { mistakes }

test "only the assignments that reach the figure are kept" {
  expect mistakes(
    "x",
    """
      ore = 1  # drop
      ore = 2
      moly = 3  # drop
      x: float = ore * 2
      x += 1
      report = x + moly  # drop here
      x = 0  # drop
      """,
  ) == []
}

test "the conditions around a kept statement are kept, with what they read" {
  expect mistakes(
    "x",
    """
      wet = 1
      cold = 2
      late = 3  # drop
      x = 0
      if wet:
        note = 1  # drop
      elif cold:
        x = 1
      if late:  # drop
        note = 2  # drop
      x  # drop
      """,
  ) == []
}

test "a value that every branch replaces is dropped" {
  expect mistakes("x", "a = 1\nx = 0  # drop\nif a:\n  x = 1\nelse:\n  x = 2\nx  # drop") == []
}

test "a later line reaches an earlier one around a loop" {
  expect mistakes(
    "x",
    """
      a = b = c = 0
      while a < 9:
        x = b  # here
        b = c
        c = a
        d = c  # drop
        a += 1
      """,
  ) == []
}

test "a break controls its whole loop, and a continue only what follows it" {
  expect mistakes(
    "x",
    """
      x = day = 0
      while True:
        day += 1
        if day == 3:
          continue
        if day > 9:
          break
        x += day
      while day:
        day -= 1
        x += 1
        if day == 2:  # drop
          continue  # drop
        other = 1  # drop
      x  # drop
      """,
  ) == []
}

test "a loop's else depends on its breaks" {
  expect mistakes(
    "x",
    """
      x = day = 0
      while day < 9:
        day += 1
        if day == 3:
          break
      else:
        x = 1
      x  # drop
      """,
  ) == []
}

test "a walrus may not run" {
  expect mistakes("x", "a = 0\nx = 1\na and (x := 2)\nx  # drop") == []
}
