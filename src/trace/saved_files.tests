import ../marked { listed_files, mistakes, slice_at_end }

const with_table = "import numpy, pandas, plant\nx = pandas.DataFrame()"

test "a saving call is kept for a read of its file, and so is an earlier write" {
  source = """
    import numpy
    open("a.txt", "w").write("5")
    numpy.savetxt("a.txt", 6)
    numpy.savetxt("b.txt", 7)  # drop
    x = open("a.txt").read()
    """

  expect mistakes("x", source) == []
  expect mistakes("x", "import pandas\nopen('a.xlsx', 'w')\nx = pandas.ExcelWriter('a.xlsx')") == []
}

test "the names that an unknown saving call is given are listed" {
  call = each("plant.export(x, 'a.csv')", "x.export('a.csv')", "plant.run(x.to_html, 'a.csv')")
  expect listed_files("{with_table}\n{call}") == ["a.csv"]
}

test "if a call may save to either of two names, both are listed" {
  expect listed_files("{with_table}\nx.to_html('a.csv', file='b.csv')") == ["a.csv", "b.csv"]
  expect listed_files("{with_table}\nx.to_html(*['a.csv', 'b.csv'])") == ["a.csv", "b.csv"]
  expect listed_files("{with_table}\nplant.savefig(x, path='a.png')") == []
}

test "a file that has to be new isn't an input" {
  expect listed_files("x = open('a.csv', '{each("x", "xb", "xt")}')") == []
}

fn is_named(arguments: Str) -> Bool {
  source = "import plant\npage = plant.Page()\nx = page.to_html({arguments})"
  slice_at_end(source, "x", ["to_html"]).inputs.any(input => input.label() == "page.to_html()")
}

test "an unfamiliar saving call is only named if it may be given another file" {
  expect is_named("'a.html', 'template'") and is_named("template=input(), buf='a.html'")
  expect not is_named("input()") and not is_named("'a.html', index=False")
}
