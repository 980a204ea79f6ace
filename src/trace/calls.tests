import ../marked { mistakes }

test "one use of a helper doesn't bring in the others, or the helper's other work" {
  expect mistakes(
    "x",
    """
      moisture = 0.08
      def dry(wet, factor=1):
        note = wet * 2  # drop
        return wet * (1 - moisture) * factor
      def unused():  # drop
        return 1  # drop
      moly = dry(5)  # drop
      x = dry(wet=900)
      """,
  ) == []
}

test "a helper's changes are kept for the object that it's given" {
  expect mistakes(
    "x",
    """
      def add(totals, key, amount):
        if amount < 0:
          return
        totals[key] = amount
        return amount  # drop
      a = \{}
      b = \{}  # drop
      add(a, "copper", 1)
      add(a, "moly", 2)  # drop
      add(b, "copper", 3)  # drop
      x = a["copper"]
      """,
  ) == []
}

test "a helper reads a global as it is at the call, and can assign one" {
  expect mistakes(
    "x",
    """
      def count():
        global x
        x += rate
      x = 0
      rate = 1  # drop
      rate = 2
      count()
      x  # drop here
      count()  # drop
      """,
  ) == []
}

test "what's kept for one call has what it needs in every kept call" {
  expect mistakes(
    "x",
    """
      def step(box):
        box[0] = extra
        return 1
      a, b = [0], [0]
      extra = 1
      one = step(b)
      extra = 2
      step(a)
      x = a[0] + one
      """,
  ) == []
}

test "a figure inside a helper needs each of its calls" {
  expect mistakes(
    "x",
    """
      def show(wet):
        x = wet * 2
        return x  # drop here
      a = 1
      b = 2  # drop
      show(a)
      show(3)
      """,
  ) == []
}

test "closures, decorators and defaults carry state" {
  expect mistakes(
    "x",
    """
      def counted(function):
        calls = 0
        def wrapper(*args, **options):
          nonlocal calls
          calls += 1
          return function(*args, **options) + calls
        return wrapper
      @counted
      def first(a, seen=[0]):
        seen[0] += a
        return seen[0]
      @counted  # drop
      def second(a):  # drop
        return a  # drop
      first(1)
      second(1)  # drop
      x = first(2)
      """,
  ) == []
}

test "a lambda reads its variables when it's called" {
  expect mistakes("x", "rate = 1  # drop\nf = lambda t: t * rate\nrate = 2\nx = f(3)") == []
}

test "recursion is followed to its end" {
  expect mistakes(
    "x",
    """
      def swap(n, a, b):
        if n:
          return swap(n - 1, b, a)
        a[0] = 1
      first, second = [0], [0]
      swap(1, first, second)
      x = second[0]
      """,
  ) == []
}

test "a comprehension passes objects on, and has its own variable" {
  expect mistakes(
    "x",
    """
      x = [0]
      row = 5  # drop
      cutoff = 0
      rich = [row for row in [x] if row[0] >= cutoff]
      rich[0][0] = 1
      x  # drop
      """,
  ) == []
}

test "a figure can be in a function that nothing calls" {
  expect mistakes(
    "x",
    """
      rate = 2
      def report(wet, moly):
        def inner(rows):
          other = moly  # drop
          rows.append(wet)
          x = sum(rows) * rate  # here
        print(moly)  # drop
      """,
  ) == []
}
