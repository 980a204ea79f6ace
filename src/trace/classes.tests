import ../marked { mistakes }

test "instances, fields and methods are told apart" {
  expect mistakes(
    "x",
    """
      class Pit:
        moisture = 0.08
        colour = "red"  # drop
        def __init__(self, name):
          self.name = name  # drop
          self.loads = []
        def add(self, wet):
          self.loads.append(wet)
        @property
        def dry(self):
          return sum(self.loads) * (1 - self.moisture)
        def rename(self, name):  # drop
          self.name = name  # drop
      north = Pit("n")
      south = Pit("s")  # drop
      north.add(5)
      south.add(6)  # drop
      north.rename("N")  # drop
      x = north.dry
      """,
  ) == []
}

test "a method is found in a base, unless it's overridden" {
  expect mistakes(
    "x",
    """
      class Plant:
        def __init__(self, feed):
          self.feed = feed
        def rate(self):  # drop
          return 1  # drop
        @classmethod
        def of(cls, feed):
          return cls(feed)
        def output(self):
          return self.feed * self.rate()
      class Mill(Plant):
        def __init__(self, feed):
          super().__init__(feed * 2)
        def rate(self):
          return 2
      x = Mill.of(5).output()
      """,
  ) == []
}

test "a record keeps all its fields, and holds its arguments" {
  expect mistakes(
    "x",
    """
      from dataclasses import dataclass
      from datetime import date
      @dataclass(order=True)
      class Shift:
        loads: list
        date: date = None
      x = []
      Shift(x).loads.append(1)
      x  # drop
      """,
  ) == []

  expect mistakes(
    "x",
    """
      from collections import namedtuple
      Shift = namedtuple("Shift", "loads")
      x = []
      Shift([]).loads.append(2)  # drop
      Shift(loads=x)[0].append(1)
      x  # drop
      """,
  ) == []
}

test "a class that defines an operator keeps all its methods" {
  expect mistakes(
    "x",
    """
      class Tonnes:
        def __init__(self, n):
          self.n = n
        def __add__(self, other):
          return Tonnes(self.n + other + bias)
      bias = 1
      x = (Tonnes(1) + 2).n
      """,
  ) == []
}

test "unknown code may call any method of an instance that it's given" {
  expect mistakes(
    "x",
    """
      class Belt:
        def run(self):
          x.append(1)
      x = []
      start(Belt())
      x  # drop
      """,
  ) == []
}

test "printing an instance runs its __str__" {
  expect mistakes("x", "class A:\n  def __str__(self):\n    return u\nu = 't'\nx = str(A())") == []
}

test "a subclass that nothing watches or uses is dropped" {
  expect mistakes(
    "x",
    """
      x = []
      class Pit:
        rate = 1
      class North(Pit):  # drop
        rate = 2  # drop
      class Fault(Exception):  # drop
        def note(self):  # drop
          x.append(0)  # drop
      x.append(Pit.rate)
      """,
  ) == []
}

test "a subclass's methods aren't run by its class statement, unless its base watches" {
  expect mistakes(
    "x",
    """
      class Pit:  # drop
        def __len__(self):  # drop
          raise Fault  # drop
      class North(Pit):  # drop
        pass  # drop
      x = 1
      """,
  ) == []
}

test "a coarse trace goes on until it has run the methods that unknown code has" {
  expect mistakes(
    "x",
    """
      pits = mystery(lambda: 0)
      class North:
        def rate(self):
          return 2
      pits.add(North)
      x = pits.total()
      """,
  ) == []
}
