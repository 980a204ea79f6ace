# Notes

## Rules that must always hold
1. Nothing that can change my figure is left out: the shortened script gives the same value. The
   exceptions are limits A to J below, a check that `--no-checks` leaves out, and a change that's made
   by a call which `--read-only` names.
2. Kept statements are my own, word for word, in their original order.
3. The shortened script always parses.
4. Every condition that controls a kept statement is kept too. The exceptions are the checks that
   `--no-checks` leaves out, an accidental error outside a `try`, one in code that runs by itself (E), and
   an exit inside a library (J). A condition's own value has the exceptions of rule 1.
5. An unknown call that receives a relevant object is assumed to change it. The exceptions are a call
   that `--read-only` names, a file with no extension (C), a log (D), and two operators (G).
6. A step is shown as shared exactly when both figures need it.
7. My script is never run and never changed.
8. Every file that the shortened script reads is in the list of inputs, unless only unknown code
   opens it. When unknown code opens a file whose name it was given, even without an extension, the
   heading names that file or that call. A name inside SQL, as in `attach 'lab.db'`, is the one exception.
9. A setting made before my figure's use of an unfamiliar library is in the shortened script,
   whichever such library it was made through. So is a change of folder. README.md says what those
   words mean.
10. A figure that uses no unfamiliar library keeps nothing on account of rule 9, or of a seeding
    that only such a library would see.
11. Rules 1 to 10 hold for a formula as they do for a variable, with no more exceptions.
12. A listed figure gets the same answer by its number as by its formula.
13. A statement from an output header's block stays under the same conditions and loops as in my script.
    README.md says what an output header is.
14. Leaving out output headers changes no answer for a script that has none.
15. If a shortened script changes or deletes a file in one of the ways that README.md lists, its heading
    gives the line. That warning changes nothing that's kept.
16. Keeping two files' names together never makes them shared. Both figures have to come from the one read.
17. A file that only a known saving call writes afresh is never listed as an input. README.md says which calls
    are known. Rule 8 comes first, so a name that unknown code may read is still listed.

### Stated limits
These aren't followed, and each can give a wrong figure or a crash with no warning.
- **A. Shared state** that the rules on settings don't reach. README.md lists those cases.
- **B. A call whose result is used** and that changes an object without being given it. After
  `meter = plant.Meter()`, `old = plant.set_rate(3)` isn't kept for `meter.read()`.
- **C. A write to a file with no extension** in sight, where unknown code writes or reads it, as in
  `plant.load(sys.argv[1])` or `plant.load()`. The same goes for the writing of a module that's then imported, and of a
  database that's read by `attach` or a `file:` address. A change of folder can be lost too, for a familiar
  call that src/known.stet doesn't take for a reader, as in `ElementTree.parse("trips")`.
- **D. A log,** a log's handler or recorded warnings that are read back, or what unknown code prints.
- **E. Code that runs by itself:** `__del__`, a thread or a signal handler between statements, and the
  closing of a file that a list or an attribute lets go of.
- **F. A library that reaches into the script,** other than by pandas's `@name`, a name that's put into
  `builtins`, and a figure that reads the script's own source, line numbers, stack or `dir()`.
- **G. Two operators:** `a += b` using b up, or `a - b` sharing a set's items, where both come from
  unknown code.
- **H. Parts of the script's classes that only Python uses:** what makes two objects equal in a set or as keys,
  `A.register(B)`, a method that a protocol's `isinstance` looks for, and a `"ClassVar"` in quotes. A call
  that `--read-only` names also loses the class attributes and methods that it uses, and functions in a list.
- **I. An object that's reached in an odd way:** in a `Counter`'s key that `tuple(…)` made, as an `assert`'s
  message, as a `DictReader` row's extra cells, or as `sys.stdin` through `fileinput.input()`.
- **J. An exit inside a library,** as with argparse's `error`. The shortened script goes on past it.

## Other rules
- A figure is the value after its line. For a line that opens a block, it's the value once that header
  has run, and before the block does.
- The warning also counts removing a folder, making a link or a temporary file, and opening a log's file
  or a `shelve`. A mode that's worked out may write, as may `**options`. So may anything unknown that's
  called `save`, and an unknown object's `rename` or `replace` if its one argument may be a name.
- The warning gives a lambda's or a generator expression's change on the line that runs it.
- A saving call's file is its first argument, or one with a keyword such as `path` or `fname`. If two of those name
  files, both are listed. With neither, it's the call's only name, if that comes by `*` or `**` and isn't for `to_xml`.
- `trips.to_csv("acum.csv", mode="a")` doesn't list its file, and a line that reads the file back does.
- `**options` only counts as a mode for a saving call that takes one, which `savefig` doesn't.
- A saving call from an unfamiliar library is still "from elsewhere" for its result, or for another string that it's
  given. A method that may be the script's own isn't a known saving call.
- An output header is kept only where a plain statement that opened its files would be. One that's kept
  is a step like any other, in the count and in two figures' lists.
- The built-in call that opens a file is `open` where the script doesn't assign or import that name, or
  the `open` that it imports from `builtins`. `io.open`, a variable that holds `open`, and `async with`
  make no output header.
- An f-string isn't a plain mode, and a string after a starred argument has no known position.
- In two figures' lists, a step from a block whose header is gone gets that header's `else:` or `finally:`.
- A formula is traced as a statement just after its line would be, so what it uses up or changes in one
  turn of a loop counts for the next.
- A formula's own inputs and unknown calls are listed on the line that its statement has in the shortened
  script, whichever of that statement's lines was typed.
- A variable in a formula has a value if it may have one on any path to the line. So does a name that the
  script uses and never defines, and any name after `import *`.
- A name alone is a plain variable, which the script has to mention even if it's built in.
- A formula is refused with exit 2 before the script is read. `async for` in a list counts as `await`.
- If Python would take the heading's first line for an encoding, as with `open(name, encoding=CODE)`,
  `# coding: utf-8` is put above it.
- Only an f-string is a formatted string, so `print("%d t" % ore)` shows the whole of `"%d t" % ore`.
- The printing call is `builtins.print`, or `print` where the script doesn't assign or import that name.
- Of several statements on one line, only the last has figures that can be asked for or listed.
- Any string's text can be a label, even a key, one in a comprehension, or the `ore=` of `f"{ore=}"`.
- A listed formula loses its comments. A tab or another character that can't be shown is respelled,
  with the same meaning.
- A library may remember things between calls. So any earlier call of `plant` is kept for a later
  `plant.convert(x)`.
- A setting for all of Python is behind every later figure. So `time.tzset()`,
  `sys.setrecursionlimit(…)`, decimal's precision and the locale are kept even for a figure that doesn't
  use them. A change to `os.environ` is kept for any later import or library call.
- `if bad: sys.exit()` is a controlling condition if it can come before the figure. So are `assert` and
  `raise`.
- A constant is an input if it's assigned by a statement of its own. One that's written inside a formula
  or a call is only seen in the shortened script, and so are `ore += 1250`, `tons["south"] = 0` and
  `SKIP = frozenset({"b"})`.
- A figure in a loop or a helper means all the values that it has there. One that's a list or another
  object includes everything inside it.
- Any line of a statement names it. Of several statements on one line, the last is meant.
- The figure's own statement is replaced by `pass` unless it has a part in the value.
- If nothing calls the figure's function, its parameters are inputs, and unrelated to each other.
- A statement is kept whole, so `a = b = 0` or `print(rows.pop(), other)` brings in all that it reads.
- The output is UTF-8, indented by four spaces. Only the comment at the end of a statement is kept.
- `total = 0` and `rows = []` aren't listed as inputs. An input from outside is listed once, with the
  first line that uses it. One whose name is worked out is listed for each line.
- Of two figures' files, folders and environment variables, only those that both name in full, and
  alike, are shown as shared. Others whose names could end alike "may or may not be shared". One of a
  read's several names is still a figure's own if the other has no file that could be it.
- A figure comes from each read in its shortened script, except an unknown call with several names of which
  one may be read elsewhere too. Each call of a helper makes its own reads, and so does each formula. In a
  coarse trace, a helper's read with several names is never shown as shared.
- Outside a `try`, an accidental error isn't a condition. The shortened script may get past a line
  where the original would crash.
- Inside a `try` that recovers, a kept statement needs every one before it that may raise.
- A `with` is only taken to swallow errors if it's `suppress` or an `ExitStack`, or runs the script's
  own code.
- An unknown call may change all that its arguments lead to, including a method's object, and may
  call the script's functions among them, then or later. pandas's `apply` and its like only call
  them at once.
- A key may be a slice if it's from an unfamiliar library. So may one from any library, if the script
  mentions `slice`, numpy's `s_` or pandas's `slice_indexer`.
- A loop over a library's data, such as `sys.stdin`, may use it up, unless its name is in capitals.
- Files are told apart by how their names end. Unknown code is taken to use a file if it's given a
  name with an extension, even inside a list or through `format`, or if it's a method such as `to_csv`
  or `read_text`. Any text that ends like a name counts, even an e-mail address.
- A dictionary's keys are told apart from its values, unless it's made of pairs that are lists or named tuples.
  When unknown code is given a dictionary, only a key with a common extension, such as `.csv`, is listed.
- A name from a dictionary's `values`, `items` or `get` keeps an earlier write to any file, even where only the
  dictionary's own names are listed. Its folders and environment variables are listed as its files are.
- A query isn't listed, but an earlier write to the file that it ends with is still kept. What's given to
  `open`, `sqlite3.connect` or a known reader is a file whatever its words.
- A call that's named in place of its file is listed as "from elsewhere" or among the unknown calls.
  A familiar library's call is only added if src/known.stet takes it for a reader. For an item or an
  attribute that opens a file, as `store["trips"]` may, it's the call that made the object.
- A call such as `os.remove` or `shutil.rmtree` is kept for a later read of any file, whatever name it's given.
- Unpacking a zip or tar archive may write any file.
- Assigning or deleting a variable that has a file open for writing is taken to close that file.
- A class statement is an unknown call of that class if `__init_subclass__`, `__set_name__`, a
  metaclass or a base from an unknown library may run for it, or if the script uses `__subclasses__`.
- Docstrings and bare annotations are left out, unless a kept statement names `__doc__` or
  `__annotations__`, or gives unknown code a function or a class. Every kept definition then keeps its own.
- `--no-checks` may let the script reach the figure more often than the original did, or never end if a loop
  is only left by an exit.
- What a `--read-only` call returns may be a part of what it received or of its library, so the option
  can keep a statement that's left out without it.
- `eval`, `exec`, `globals()` and `locals()` are taken to use every variable in sight. The first two
  are listed as unknown calls.
- A script with too many chains of calls is traced more coarsely, keeps more, and says so.
- Syntax that's newer than Python 3.11 is refused. A backslash on a line of its own can make the program panic.
- A library's call that's given only numbers and strings, and whose result isn't used, may change any
  object that the library has had. That includes `utils.log("done")`, unless `--read-only` names it,
  but not matplotlib's or seaborn's calls.
- A library's data is what's reached from it by attributes, items, loops, `get`, `values`, `items`, or
  Python's own `getattr`, `vars`, `copy.copy` and their like. A container that unknown code has had
  with such data in it counts too. `setattr` and `delattr` count as assigning and deleting.
- An object that an unfamiliar library has been given counts as one that it made, and any unknown
  call that receives such an object counts as a call of its methods.
- A call's result also goes unused in statements such as `await f()`, `a and f()` and
  `[f(x) for x in xs]`. One that's assigned, returned or tested is used.
- scipy's `rvs`, `bootstrap` and their like draw from `numpy.random`, even with a `random_state`, and are listed
  as random numbers. So do the methods `sample` and `rvs`, and `resample` in a script that uses `gaussian_kde`.
- `setstate` and `set_state` count as seedings. A seeding keeps the draws before it too, as it does for
  any figure that's drawn.
- A name that the script never defines is taken for an unfamiliar library, and so is a module that
  `import_module` is given a worked-out name for. dotenv is in src/known.stet, so it's familiar.
- Once the script redirects `sys.stdout` or `sys.stderr`, what it prints there is followed.
- A figure's name is read as Python reads it, so `nº` and `no` are one variable.
