import ../marked { mistakes }

test "a docstring is only kept if something may read it" {
  expect mistakes("x", "'A report.'  # drop\ndef f():\n  'Dry.'  # drop\n  return 1\nx = f()") == []
  expect mistakes("x", "'A report.'\ndef f():\n  'Dry.'  # drop\n  return __doc__\nx = f()") == []
  expect mistakes("x", "def f():\n  'Dry.'\ndef g():  # drop\n  'Wet.'  # drop\nx = f.__doc__")
    == []
}

test "a pass can't stand in for a docstring above a future import" {
  source = "'A report.'  # here\nfrom __future__ import annotations\nprint(__name__)  # drop"
  expect mistakes("__name__", source) == []
}
