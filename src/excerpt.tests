import ./syntax { Python }

fn cut(source: Str, kept: [StepId], marked: StepId) -> Text {
  write(Python.parse(source), Set.of(kept), Mark { step: marked, formula: "x" })
}

test "each statement says where it was, and keeps its comment" {
  expect cut("a = 1  # t/h\nb = 2; x = a\n", [0, 2], 2)
    == "a = 1  # line 1: t/h\nx = a  # line 2 <- x\n"
}

test "a block that would be empty gets a pass" {
  expect cut("if a: b = 1\nelif c:\n\tb = 2\nelse:\n\tb = 3\n\tx = 4\n", [0, 2, 5], 5) == """
    if a:  # line 1
        pass
    elif c:  # line 2
        pass
    else:
        x = 4  # line 6 <- x

    """

  expect cut("try:\n  print(x)\nfinally:\n  b()\n", [0], 1)
    == "try:  # line 1\n    pass  # line 2 <- x\nfinally:\n    pass\n"
}

test "a string's later lines aren't indented" {
  expect cut("if a:\n x = '''b\n c'''\n", [0, 1], 1)
    == "if a:  # line 1\n    x = '''b\n c'''  # line 2 <- x\n"
}

test "a block stands in the place of a header that's left out" {
  source = "if a:\n with b:\n  with c:\n   with d:\n    x = 1  # dry\n  y = 2\n"
  expect cut(source, [0, 4], 5)
    == "if a:  # line 1\n    x = 1  # line 5: dry\n    pass  # line 6 <- x\n"
  expect cut(source, [0, 2, 4], 4)
    == "if a:  # line 1\n    with c:  # line 3\n        x = 1  # line 5 <- x: dry\n"
  expect cut(source, [0, 5], 1) == "if a:  # line 1\n    pass  # line 2 <- x\n    y = 2  # line 6\n"
  expect cut(source, [0], 4) == "if a:  # line 1\n    pass  # line 5 <- x\n"
  expect cut(source, [0], 0) == "if a:  # line 1 <- x\n    pass\n"
}

test "the else or finally above a header that's left out is written once" {
  (header, keyword) = each(("if a:", "else:"), ("for a in b:", "else:"), ("try:", "finally:"))
  expect cut("{header} c\n{keyword}\n with d: x = 1\n with e: y = 2\n z = 3", [0, 3, 5], 6) == """
    {header}  # line 1
        pass
    {keyword}
        x = 1  # line 3
        y = 2  # line 4
        pass  # line 5 <- x

    """
}

const every_block = """
  @d
  def f(a):
    for b in a:
      while b: break
      else: continue
    else: return
  class C:
    try: a = 1
    except E: a = 2
    except: a = 3
    else: a = 4
    finally: a = 5
  try:
    with a: b = 1
  finally: b = 2
  if a: b = 3
  elif b: b = 4
  else:
    if c: b = 5
  match a:
    case 1: b = 6
    case _: b = 7
  """

test "any choice of statements reads back as those statements, in their places" (picks: List<u8>) {
  script = Python.parse(every_block)
  var kept = Set<StepId>()
  for pick in picks {
    var next: StepId? = Int(pick) % script.steps.size
    while next is some(id) {
      step = script.steps[id]
      kept.add(id)
      if step.action is :try_block { kept.extend(script.block(id, :handlers)) }
      if step.action is :match_block(_) { kept.add(step.children[0]) }
      next = step.parent
    }
  }

  again = Python.parse(write(script, kept, Mark { step: 0, formula: "x" }))
  expect places(again).filter(((source, _, _)) => source != ["pass"])
    == kept.keys().sorted().map(id => places(script)[id])
}

fn places(script: Script) -> List<(List<Text>, List<Text>, syntax.Clause)> {
  script.steps.map(step => {
    parent = if step.parent is some(id) { script.steps[id].source } else { List<Text>() }
    (step.source, parent, step.clause)
  })
}
