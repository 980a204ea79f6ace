import ./syntax { Python }

// The scope of each `x`, in the order of the expressions. Scopes are numbered as they're opened.
fn owners(source: Str) -> List<ScopeId> {
  script = Python.parse(source)
  found = of(script)
  var scopes = List<ScopeId>()
  for id, expression in script.expressions {
    if expression is :name("x") { scopes.push(found.variables[found.variable_at[id]].scope) }
  }

  scopes
}

test "an assignment anywhere in a function makes the name local" {
  expect owners("x = 1\ndef f():\n  print(x)\n  x = 2\ndef g(): return x") == [0, 1, 1, 0]
}

test "a default is outside its function, and a method doesn't see its class" {
  expect owners("def f(x=x): pass") == [1, 0]
  expect owners("class C:\n  x = 1\n  def f(self): return x") == [1, 0]
}

test "a comprehension has its own variables, but not for its first source or a walrus" {
  expect owners("[x for x in x]") == [1, 0, 1]
  expect owners("def f(a):\n  [(x := b) for b in a]\n  return x") == [1, 1]
}

test "global and nonlocal reach outward, and are tied to the statements that rely on them" {
  source =
    "def f():\n  x = 1\n  def g():\n    nonlocal x\n    x = 2\n  def h():\n    global x\n    x = 3"
  expect owners(source) == [1, 1, 0]
  found = of(Python.parse(source))
  expect found.ties.sorted() == [(3, 1), (4, 3), (7, 6)]
  expect found.variables.filter(each => each.name == "x").all(each => each.is_shared)
}

test "a generator is tied to its yield" {
  found = of(Python.parse("def f():\n  yield 1"))
  expect found.all[1].is_generator and found.ties == [(0, 1)]
}
