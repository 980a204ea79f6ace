# Notes

## Rules that must always hold
A figure is a variable or a formula, and each rule holds for both.

1. Nothing that can change my figure is left out: the shortened script gives the same value. The
   exceptions are limits A to J below, a check that `--no-checks` leaves out, and a change that's made
   by a call which `--read-only` names.
2. Kept statements are my own, word for word, in their original order.
3. The shortened script always parses.
4. Every condition or loop that controls a kept statement is kept too, and the statement stays under it even
   if an [output header](#output-headers) between them goes. The exceptions are the checks that
   `--no-checks` leaves out, an accidental error outside a `try`, one in code that runs by itself (E), and
   an exit inside a library (J). A condition's own value has the exceptions of rule 1.
5. An unknown call that receives a relevant object is assumed to change it. The exceptions are a call
   that `--read-only` names, a file with no extension (C), a log (D), and two operators (G).
6. A step is shown as shared exactly when both figures need it. Keeping two files' names together never makes
   those files shared: both figures have to come from the one read.
7. My script is never run and never changed.
8. Every file that the shortened script reads is in the list of inputs, unless only unknown code
   opens it. When unknown code opens a file whose name it was given, even without an extension, the
   heading names that file or that call. A name inside SQL, as in `attach 'lab.db'`, is the one exception.
9. A [setting](#settings) made before my figure's use of an unfamiliar library is in the shortened script,
   whichever such library it was made through. So is a change of folder. A figure that uses no such library
   keeps nothing on this account, not even a seeding that only such a library would see.
10. A listed figure gets the same answer by its number as by its formula.
11. If a shortened script changes or deletes a file in a way that [the warning](#the-warning) covers, its heading
    gives the line.
12. A file that only a known [saving call](#saving-calls) writes afresh is never listed as an input. Rule 8 comes
    first, so a name that unknown code may read is still listed.

### Stated limits
These aren't followed, and each can give a wrong figure or a crash with no warning.
- **A. Shared state** that the rules on [settings](#settings) don't reach:
  - A call whose result is used isn't a setting, as in `old = config.set_rate(3)` or
    `return config.load(name)`. It's only kept for later uses of its own library. Nor does another library
    see the random numbers that such a call draws.
  - What a call returns isn't its library's data, so `config.current().rate = 2` and `meter.reset()`
    aren't settings. Nor is `RATES |= more`, `heapq.heappush(config.QUEUE, 1)`, or anything that's done
    through `sys.modules`, `__import__` or `exec`.
  - An import that's only made for its effect isn't a setting, nor is `importlib.reload` or `site.addsitedir`. Nor is a
    later change to what a library was given, as with `rates["cu"] = 2` after `config.RATES = rates`.
  - An object that was made earlier sees a setting when a method is called, but not for `meter.rate`,
    `meter[0]`, an operator, a loop or a `with`.
  - A familiar library's options aren't kept for an unfamiliar one, as with `pandas.set_option` and
    `calc.run()`, or the other way round. Nor are they kept for a table that was read before them.
  - Libraries are known by name, so a module of your own that's called `statistics` is taken for Python's.
- **B. A call whose result is used** and that changes an object without being given it. After
  `meter = plant.Meter()`, `old = plant.set_rate(3)` isn't kept for `meter.read()`.
- **C. A write to a file with no extension** in sight, where unknown code writes or reads it, as in
  `plant.load(sys.argv[1])` or `plant.load()`. The same goes for the writing of a module that's then imported, and of a
  database that's read by `attach` or a `file:` address. A change of folder can be lost too, for a familiar
  call that src/known.stet doesn't take for a reader, as in `ElementTree.parse("trips")`.
- **D. A log,** a log's handler or recorded warnings that are read back, or what unknown code prints.
- **E. Code that runs by itself:** `__del__`, a thread or a signal handler between statements, and the
  closing of a file that a list or an attribute lets go of.
- **F. A library that reaches into the script,** other than by pandas's `@name`, a name that's put into
  `builtins`, and a figure that reads the script's own source, line numbers, stack or `dir()`.
- **G. Two operators:** `a += b` using b up, or `a - b` sharing a set's items, where both come from
  unknown code.
- **H. Parts of the script's classes that only Python uses:** what makes two objects equal in a set or as keys,
  `A.register(B)`, a method that a protocol's `isinstance` looks for, and a `"ClassVar"` in quotes. A call
  that `--read-only` names also loses the class attributes and methods that it uses, and functions in a list.
- **I. An object that's reached in an odd way:** in a `Counter`'s key that `tuple(…)` made, as an `assert`'s
  message, as a `DictReader` row's extra cells, or as `sys.stdin` through `fileinput.input()`.
- **J. An exit inside a library,** as with argparse's `error`. The shortened script goes on past it.

## Other rules

### Figures and formulas
- A figure is the value after its line. For a line that opens a block, it's the value once that header
  has run, and before the block does.
- Any line of a statement names it. Of several statements on one line, the last is meant, and only its figures
  are listed.
- A figure in a loop or a helper means all the values that it has there. One that's a list or another
  object includes everything inside it.
- A formula is any expression on one line, with no comment, `:=`, `yield`, `await` or `async for`. Any other is
  refused with exit 2, before the script is read.
- A formula is traced as a statement just after its line would be, and only what that would need is kept. So what
  it uses up or changes in one turn of a loop counts for the next. Its own inputs and unknown calls are listed on the
  line that its statement has in the shortened script, whichever of that statement's lines was typed.
- Each variable in a formula has to be built in, or have a value on some path to the line. A name that the script
  uses and never defines has one, and so has any name after `import *`. Keys and attributes aren't checked.
- A name alone is a plain variable, which the script has to mention even if it's built in.
- A name is read as Python reads it, so `nº` and `no` are one variable.
- An option that starts with `-o` and ends with a colon and digits is refused, since it may be a formula. Write
  `-o re:2` for a file of that name.

### Numbered figures
- A statement *shows* each field of its f-strings, without the format. It also shows each positional argument of
  `print`, unless that's a plain string, is starred or holds an f-string. So `print("%d t" % ore)` shows the whole of
  `"%d t" % ore`. Figures are numbered from left to right.
- Nothing counts inside a comprehension, a lambda, a format or another figure, nor does what couldn't be typed as a
  formula. A block's header is a statement apart from its body.
- The printing call is `builtins.print`, or `print` where the script doesn't assign or import that name.
- Any string's text can be a label, even a key, one in a comprehension, or the `ore=` of `f"{ore=}"`.
- A listed formula loses its comments. A tab or another character that can't be shown is respelled,
  with the same meaning.

### The script and its shortened form
- Syntax that's newer than Python 3.11 is refused. A backslash on a line of its own can make the program panic.
- A statement is kept whole, so `a = b = 0` or `print(rows.pop(), other)` brings in all that it reads.
- The figure's own statement is replaced by `pass` unless it has a part in the value.
- The output is UTF-8, indented by four spaces. Only the comment at the end of a statement is kept.
- If Python would take the heading's first line for an encoding, as with `open(name, encoding=CODE)`,
  `# coding: utf-8` is put above it.
- Docstrings and bare annotations are left out, unless a kept statement names `__doc__` or
  `__annotations__`, or gives unknown code a function or a class. Every kept definition then keeps its own.
- A script with too many chains of calls is traced more coarsely, keeps more, and says so.

### Conditions and errors
- `if bad: sys.exit()` is a controlling condition if it can come before the figure. So are `assert` and `raise`.
- `--no-checks` may let the script reach the figure more often than the original did, or never end if a loop
  is only left by an exit.
- Outside a `try`, an accidental error isn't a condition, so the shortened script may get past a line where the
  original would crash. Inside a `try` that recovers, a kept statement needs every one before it that may raise.
- A `with` is only taken to swallow errors if it's `suppress` or an `ExitStack`, or runs the script's own code.

### Unknown code
- An unknown call may change all that its arguments lead to, including a method's object, and may
  call the script's functions among them, then or later. pandas's `apply` and its like only call them at once.
- A library may remember things between calls. So any earlier call of `plant` is kept for a later `plant.convert(x)`.
- A library's call that's given only numbers and strings, and whose result isn't used, may change any
  object that the library has had. That includes `utils.log("done")`, unless `--read-only` names it,
  but not matplotlib's or seaborn's calls.
- What a `--read-only` call returns may be a part of what it received or of its library, so the option
  can keep a statement that's left out without it.
- A loop over a library's data, such as `sys.stdin`, may use it up, unless its name is in capitals.
- A key may be a slice if it's from an unfamiliar library. So may one from any library, if the script
  mentions `slice`, numpy's `s_` or pandas's `slice_indexer`.
- A class statement is an unknown call of that class if `__init_subclass__`, `__set_name__`, a
  metaclass or a base from an unknown library may run for it, or if the script uses `__subclasses__`.
- `eval`, `exec`, `globals()` and `locals()` are taken to use every variable in sight. The first two
  are listed as unknown calls.

### Settings
A script alone doesn't show what its libraries share, so simple rules decide. Limit A says what they miss.
- A library is *unfamiliar* unless it's part of Python, is in src/known.stet, as dotenv is, or is matplotlib or
  seaborn. A name that the script never defines is taken for one, and so is a module that `import_module` is given a
  worked-out name for.
- A library's *data* is what's reached from it by attributes, items, loops, `get`, `values`, `items`, or
  Python's own `getattr`, `vars`, `copy.copy` and their like. A container that unknown code has had
  with such data in it counts too.
- A *setting* is a statement that assigns or deletes an attribute or item of an unfamiliar library or of its data,
  as `config.RATE = 2`, `setattr` and `delattr` do. So is one that calls one of its functions, or a method of its
  data, and doesn't use the result, as `config.load("site.ini")` does. What it's given doesn't matter, but a call
  that `--read-only` names isn't a setting.
- A call's result also goes unused in statements such as `await f()`, `a and f()` and
  `[f(x) for x in xs]`. One that's assigned, returned or tested is used.
- A setting is kept for every later import or use of any unfamiliar library, and for every later method call on an
  object that one made or was given. Any unknown call that receives such an object counts as a call of its methods.
- A change of folder is kept in the same way. So is a seeding of `random` or `numpy.random`, even by `setstate` or
  `set_state`, with the script's draws before and since.
- A setting for all of Python is behind every later figure. So `time.tzset()`,
  `sys.setrecursionlimit(…)`, decimal's precision and the locale are kept even for a figure that doesn't
  use them. A change to `os.environ` is kept for any later import or library call.

### Files
- Files are told apart by how their names end, so `f"{month}.txt"` may be `grade.txt`, and `sys.argv[1]` may be any
  file. So may a name from `format`, `%` or `strftime`.
- Unknown code is taken to use a file if it's given a name with an extension, even inside a list or through `format`,
  or if it's a method such as `to_csv` or `read_text`. Any text that ends like a name counts, even an e-mail address.
- A name from a dictionary's `values`, `items` or `get` keeps an earlier write to any file, even where only the
  dictionary's own names are listed.
- A call such as `os.remove` or `shutil.rmtree` is kept for a later read of any file, whatever name it's given.
  Unpacking a zip or tar archive may write any file too.
- Assigning or deleting a variable that has a file open for writing is taken to close that file.
- Once the script redirects `sys.stdout` or `sys.stderr`, what it prints there is followed.

### Output headers
- An *output header* is a `with` header such as `with open("informe.txt", "w") as out:`. Every item in it has to be a
  call of Python's built-in `open`, with or without `as`. That's `open` where the script doesn't assign or import that
  name, or the `open` that it imports from `builtins`. Each one's mode has to be a plain string, by position or as
  `mode=`, that has `w`, `a` or `x` and no `+`.
- Any other header is kept whenever something in its block is. That includes `async with`, one that also opens a
  file for reading, and one that uses `io.open`, `path.open("w")` or a variable that holds `open`. It also includes one
  whose mode is a variable or an f-string, or is given by position after a starred argument.
- The shortened script leaves an output header out, with whatever only it needs, such as the statements that work out
  the report's name. What's kept of its block stands in its place, and a marked `pass` does if the figure is on the
  header's own line. With two figures, it isn't listed or counted as a step, and a step from its block gets its `else:`
  or `finally:`.
- It stays only where a plain statement that opened its files would, because the figure may depend on it. It's then a
  step like any other, and the shortened script still writes that file. That's so when:
  - A kept statement or the figure uses the open file, as in `print(rows.pop(), file=out)`, or in
    `section(out, rows)` for a figure inside `section`. A `print` may also be kept because it reads a `defaultdict`,
    an `Enum` or a cached helper.
  - The file may be read, or a folder listed, on the way to the figure. A kept call such as `os.makedirs` or
    `os.chdir` counts as reading every file.
  - The header may change something that the figure needs, as in `open(names.pop(), "w")`, or with a call of
    `locale`. That includes a file whose name unknown code has had, such as an argparse default.
  - It's in a `try` that recovers, or in a `with` that runs the script's own code, where its failure could change the
    figure or skip it.

### The list of inputs
- An input from outside is listed once, with the first line that uses it. One whose name is worked out is listed
  for each line, by its ending if that's known.
- A constant is an input if it's assigned by a statement of its own. One that's written inside a formula
  or a call is only seen in the shortened script. So are `total = 0`, `rows = []`, `ore += 1250`, `tons["south"] = 0`
  and `SKIP = frozenset({"b"})`.
- If nothing calls the figure's function, its parameters are inputs, and unrelated to each other.
- Text that ends like a file's name is listed as a file when unknown code is given it. If no extension is in sight, as
  in `plant.load("trips")`, the call is named instead, as "from elsewhere" or among the unknown calls. A familiar
  library's call is only added if src/known.stet takes it for a reader. For an item or an attribute that opens a file,
  as `store["trips"]` may, it's the call that made the object.
- A string or f-string that's written with the word `select`, and later the word `from`, in any case, is a *query*.
  It isn't listed as a file, but an earlier write to the file that it ends with is still kept. Each string is judged
  by itself, so the second in `query + " order by t.day"` is listed as a file, and so is `delete from mine.trips`.
  What's given to `open`, `sqlite3.connect` or a known reader is a file whatever its words.
- Names that are kept together in a list, a tuple, a dataclass or `dict(…)` often aren't told apart. So
  `open(FILES[0])` is listed with every string in `FILES`.
- A dictionary's keys are told apart from its values, unless it's made of pairs that are lists or named tuples.
  When unknown code is given a dictionary, only a key with a common extension, such as `.csv`, is listed.
- If every value that a dictionary is given is a name written out in full, opening its values lists just those names.
  If one is worked out, "a name worked out" is listed too. The same goes for folders and environment variables.
- A name that's given by a keyword, as in `load_workbook(filename="plan.xlsx")` or `os.getenv(key="PIT")`,
  may be listed as "a name worked out".
- scipy's `rvs`, `bootstrap` and their like draw from `numpy.random`, even with a `random_state`, and are listed
  as random numbers. So do the methods `sample` and `rvs`, and `resample` in a script that uses `gaussian_kde`.
- Some uses of the clock, the working folder and the environment aren't listed, such as `time.ctime()`,
  `default_factory=date.today`, `Path.cwd()` and `os.path.expandvars`.

### Saving calls
- The known *saving calls* are the methods and functions in src/savers.stet, such as `savefig`, `to_html` and
  `ExcelWriter`, and an XML tree's `write`. A method that may be the script's own isn't one.
- A saving call's file is its first argument, or one with a keyword such as `path` or `fname`. With neither, it's the
  call's only name, if that comes by `*` or `**` and isn't for `to_xml`. If the file can't be told from the call's other
  names, as in `to_html(*names)`, all are listed.
- If the call writes its file afresh, the file isn't listed on its account, nor is the call in its place. One from an
  unfamiliar library is still "from elsewhere" for its result, or for another string that it's given.
- A call that may add to its file does have it listed. That's so with a mode that appends or reads, with one that's
  worked out, and for `to_hdf` with no mode. `**options` counts as a mode only for a call that takes one, which
  `savefig` doesn't.
- The methods `save`, `to_csv`, `to_excel`, `to_json`, `to_parquet` and `to_pickle` don't list their files whatever
  the mode, so `trips.to_csv("acum.csv", mode="a")` doesn't.
- If the shortened script also reads a saved file, it's listed on the first line that does. It's also listed if
  other unknown code gets its name, such as argparse or `functools.partial`.
- Any other call that saves is unknown code, so `plant.export("informe.xlsx")` lists its file. The file that an
  archive, a copy or an `HDFStore` writes may be listed too, as in `ZipFile("informe.zip", "w")`.

### The warning
- A shortened script gets the warning if a kept statement or the formula may write, move or delete a file. Two figures'
  lists get none. A lambda's or a generator expression's change is given on the line that runs it.
- It covers:
  - Opening a file other than just to read it, or editing one in place with `fileinput`. A mode that's worked out may
    write, as may `**options`. So does opening a log's file or a `shelve`.
  - The saving calls, including anything unknown that's called `save`.
  - The standard calls that write, copy, move or delete files, such as `os.remove`, `shutil.copy`, `path.write_text`
    and an archive's `extractall`, and those that remove a folder or make a link or a temporary file.
  - An unknown object's `rename` or `replace`, if its one argument may be a name.
- Writing to a file that's already open doesn't count, nor does making a folder.
- It misses whatever else a library, a database or another program does, and a call that's hidden by `getattr`, `eval`,
  `exec` or `__import__`. For an object from unknown code, it also misses a method that's passed on, as in
  `map(trips.to_csv, names)`, and `path.open(mode)` with a mode that's worked out.

### Two figures
- Of their files, folders and environment variables, only those that both name in full, and alike, are shown as
  shared. Others whose names could end alike "may or may not be shared".
- So may each of a read's several names, unless both figures come from that very read, as with one loop over a list.
  Such a name is still a figure's own if the other has no file that could be it.
- A figure comes from each read in its shortened script, except an unknown call with several names of which
  one may be read elsewhere too. Each call of a helper makes its own reads, and so does each formula. In a
  coarse trace, a helper's read with several names is never shown as shared.
