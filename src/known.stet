// What's known about Python's own functions and about common libraries. A builtin is named as in
// `builtins.len`.

pub table Behavior | names: Str {
  // It may change what it's given, and its library may remember the call.
  unknown          | """
    numpy.random numpy.seterr pandas.set_option pandas.reset_option
    """

  // It may change what it's given, but its library remembers nothing.
  forgetful        | """
    builtins numpy pandas scipy openpyxl xlrd sqlite3 argparse configparser io collections itertools
    functools operator heapq itertools.chain.from_iterable bisect copy dataclasses enum abc contextlib json csv yaml tomllib pickle
    typing __future__
    """

  // Each of these makes an iterator.
  iterating        | "builtins.iter builtins.reversed itertools.chain itertools.islice itertools.cycle"
  numbering        | "builtins.enumerate"
  zipping          | "builtins.zip itertools.product"
  mapping          | "builtins.map"
  filtering        | "builtins.filter itertools.takewhile itertools.dropwhile itertools.filterfalse"

  advancing        | "builtins.next"
}

fn index_behaviors() -> Map<Text, Behavior> {
  var index = Map<Text, Behavior>()
  for behavior in Behavior.all {
    for name in behavior.names.words() { index[name] = behavior }
  }

  index
}

const behaviors: Map<Text, Behavior> = index_behaviors()

// Looks up a dotted name, or else the longest start of it that's listed.
fn look_up<T: Copy>(index: Map<Text, T>, name: Str) -> T? {
  var start = name
  loop {
    if index.get(start) is some(found) { return found }
    (before, some(_)) = start.cut_last('.') else return none
    start = before
  }
}

pub fn behavior_of(name: Str) -> Behavior { look_up(behaviors, name) else :unknown }

// The part of a library whose hidden state a name belongs to.
pub fn state_of(name: Str) -> Text {
  if name is "os.getenv" | "os.putenv" { return "os.environ" }
  parts = name.split('.').list()
  is_apart = parts[0] is "sys" | "builtins"
    or name.starts_with("os.environ")
    or name.starts_with("numpy.random")
  parts.first_items(if is_apart { 2 } else { 1 }).join(".")
}

const builtins = """
  abs aiter all anext any ascii bin bool breakpoint bytearray bytes callable chr classmethod compile
  complex delattr dict dir divmod enumerate eval exec exit filter float format frozenset getattr
  globals hasattr hash help hex id input int isinstance issubclass iter len list locals map max
  memoryview min next object oct open ord pow print property quit range repr reversed round set
  setattr slice sorted staticmethod str sum super tuple type vars zip Ellipsis NotImplemented
  Exception BaseException ExceptionGroup StopIteration SystemExit KeyboardInterrupt GeneratorExit
  """

pub fn is_builtin(name: Str) -> Bool {
  builtins.words().has(name) or ["Error", "Warning", "__"].any(ending => name.ends_with(ending))
}

expect behavior_of("numpy.linalg.norm") == :forgetful
  and behavior_of("numpy.random.seed") == :unknown

expect behavior_of("numpyro") == :unknown
expect state_of("plant.belts.weigh") == "plant" and state_of("sys.path.append") == "sys.path"
