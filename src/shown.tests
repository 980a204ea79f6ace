fn figures_in(source: Str) -> List<ShownFigure> {
  of(source, Python.parse(source)).flat_map(each => each)
}

fn formulas(source: Str) -> List<Text> { figures_in(source).map(figure => figure.formula) }
fn labels(source: Str) -> List<Text> { figures_in(source).map(figure => figure.label) }

test "each field is a figure, as it's written and without its format" {
  expect formulas(`x = f"{a:,.0f} {b!r:>{width}} { c  +  1_000 } {d = } {(e)} {g, h}"`)
    == ["a", "b", "c  +  1_000", "d", "(e)", "g, h"]
  expect formulas(`f"{a['}:!']} {a != b} {a<=b} { {1: 2}[a] } {b[1:2]:=5} {g(x=1)}"`)
    == ["a['}:!']", "a != b", "a<=b", `{1: 2}[a]`, "b[1:2]", "g(x=1)"]
}

test "what only looks like a field isn't one" {
  expect formulas(`f"{{a}} {{{b}}} \N{DEGREE SIGN} \\N{c} \{d}" "{e}" rf"\N{g}"`)
    == ["b", "c", "d", "g"]
  expect formulas("('ñ' f'\{a}'  # f'\{b}'\n f'''\n'\{c}'\n\{d:\{e}}''')") == ["a", "c", "d"]
}

test "a printed argument is a figure, unless it's a plain string, starred or formatted" {
  expect formulas(`print("a" "b", c, *d, "e" * 2, 3, f"g", f"{h}" + i, "%d" % j, sep=k, **l)`)
    == ["c", `"e" * 2`, "3", "h", `"%d" % j`]
  expect formulas("a and print(b for b in c)") == ["(b for b in c)"]
}

test "only Python's own print shows its arguments" {
  expect formulas("log.print(a)\npprint(b)\nbuiltins.print(c)") == ["c"]
  expect formulas("def f(print): print(a, f'\{b}')\nprint(c)") == ["b", "c"]
  expect formulas("class A:\n  def print(self): print(a)") == ["a"]
  expect formulas("from builtins import print\nprint(a)") == ["a"]
  own = each(
    "from rich import print",
    "def print(a): pass",
    "def f():\n  global print\n  print = g",
  )
  expect formulas("{own}\nprint(a)") == []
}

test "nothing counts inside a comprehension, a lambda, a format or another figure" {
  expect formulas(`[print(a, f"{b}") for a in f"{c}"], lambda d=f"{e}": print(g)`) == []
  expect formulas(`{f"{a}" for a in b}, {a: f"{a}" for a in b}, (f"{a}" for a in b)`) == []
  expect formulas(`f"{a:{print(b)}} {f'{c}'}", print(print(d))`) == ["a", "f'\{c}'", "print(d)"]
}

test "what would be refused as a formula takes no number" {
  expect formulas(`async def f(): print((a := 1), await b, (yield), c, f"{(d := f'{e}')}")`)
    == ["c", "e"]
}

test "figures go from left to right, whatever order Python works them out in" {
  expect formulas(
    `x[f"{a}"] = f"{b}" if f"{c}" else {f"{d}": f"{e}", f"{g}": h(i=f"{j}", *f"{k}")}`
  ) == ["a", "b", "c", "d", "e", "g", "j", "k"]
}

test "a block's header is a statement apart from its body" {
  source = """
    @d(f"\{a}")
    def f(x=f"\{b}") -> f"\{c}":
      try:
        with open(f"\{e}"): print(g)
      except E(f"\{h}"): pass
      finally:
        match f"\{i}":
          case 1 if f"\{j}": print(k)
    """
  expect of(source, Python.parse(source)).map(step => step.map(each => each.formula).join(""))
    == ["abc", "", "e", "g", "h", "", "i", "j", "k"]
}

test "a label is the last text that isn't blank, since the figure before" {
  expect labels(`print("Pit", " Ore \n\t moved: ", " ", f" {a:>9} {b['c']:.1f}{d} t", e)`)
    == ["Ore moved:", "", "", "t"]
  expect labels(`out["ore"] = f"{a}" "b" f"c{d=}{{{e}"`) == ["ore", "bcd=", "\{"]
  expect labels(`print(*[f"{a} pit{a:>3}" for a in b], c, "\ud800", d)`) == ["pit", `\ud800`]
}

test "a formula that spans lines is put on one, without its comments" {
  source = """
    print(round(
              kpi["ore"]  # wet
              * 1_000,  2
          ), a + \\
          b, f'''\{c
          if d else e}''')
    """
  expect formulas(source) == [`round(kpi["ore"] * 1_000,  2)`, "a + b", "c if d else e"]
}

test "what can't be typed or shown as it's written is respelled" {
  expect formulas("print(len('''a\nb'''), len('c\\\nd'), e.split(\"\t\"), g\t+ 1)")
    == [`len('a\nb')`, "len('cd')", `e.split('\t')`, "g + 1"]
  expect formulas(`f"{a for a in b} {*c, d}"`) == ["(a for a in b)", "(*c, d)"]
}
