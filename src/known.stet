// What's known about Python's own functions and about common libraries. A builtin is named as in
// `builtins.len`. The calls that save a file are in savers.stet.

import ./inputs { InputKind }
import ./python_names
import ./savers

pub table Behavior | names: Str {
  // It may change what it's given, and its library may remember the call.
  unknown          | """
    numpy.random numpy.seterr numpy.set_printoptions pandas.set_option pandas.reset_option
    numpy.r_ numpy.c_ numpy.mgrid numpy.ogrid
    calendar.setfirstweekday calendar.mdays csv.register_dialect csv.unregister_dialect
    zoneinfo.reset_tzpath yaml.add_constructor yaml.add_multi_constructor yaml.add_representer
    yaml.add_implicit_resolver yaml.YAMLObject yaml.Loader yaml.SafeLoader yaml.FullLoader yaml.Dumper
    yaml.SafeDumper
    """

  // The same, and it reaches code that doesn't name its library, so every later figure needs it.
  configuring      | """
    time.tzset csv.field_size_limit sqlite3.register_adapter sqlite3.register_converter copyreg.pickle
    sys.setrecursionlimit sys.set_int_max_str_digits warnings.simplefilter warnings.filterwarnings
    warnings.resetwarnings
    """

  // It may change what it's given, but its library remembers nothing.
  forgetful        | """
    builtins numpy pandas scipy openpyxl xlrd sqlite3 argparse configparser io collections itertools
    functools operator heapq  bisect copy dataclasses enum abc contextlib json csv yaml tomllib pickle
    typing __future__ calendar string.Template string.Formatter textwrap.TextWrapper traceback
    statistics.NormalDist os.path.commonprefix zoneinfo.available_timezones
    """

  // It reads its arguments, and returns a number, a string or something else that can't change.
  computing        | """
    builtins.int builtins.float builtins.complex builtins.str builtins.repr builtins.ascii
    builtins.format builtins.range builtins.chr builtins.ord builtins.bin builtins.hex builtins.oct
    builtins.hash math cmath datetime time zoneinfo calendar.monthrange calendar.isleap
    calendar.month_name decimal.Decimal fractions os.path os.sep pathlib string
    locale.atof locale.atoi locale.format_string locale.currency re.compile re.match re.search
    re.fullmatch re.escape logging warnings.warn sys.stdout sys.stderr operator.itemgetter
    pprint.pformat builtins.__name__ builtins.__file__ builtins.__doc__
    """

  // The same, or else it returns the default that it's given.
  looking_up       | "os.getenv os.environ.get unicodedata"

  // It computes after looping over its arguments, or returns one of their items.
  summarizing      | "builtins.any builtins.all builtins.bytes math.fsum math.prod math.dist statistics"
  picking          | "statistics.median statistics.median_low statistics.median_high statistics.mode"

  // It returns new lists and dictionaries of numbers and strings, or an iterator over them.
  parsing          | """
    json.load json.loads json.dumps tomllib.load tomllib.loads yaml.safe_load re textwrap
    statistics.quantiles statistics.multimode
    """
  scanning         | "re.finditer"

  // It changes only the file that it's told to write to.
  printing         | "builtins.print pprint.pprint"
  dumping          | "json.dump"

  redirecting      | "contextlib.redirect_stdout contextlib.redirect_stderr"

  // It doesn't look inside its argument's items.
  measuring        | "builtins.len builtins.bool builtins.isinstance builtins.callable builtins.id"

  arithmetic       | "builtins.abs builtins.round builtins.pow builtins.divmod"
  summing          | "builtins.sum"
  choosing         | "builtins.min builtins.max"
  listing          | "builtins.list builtins.tuple builtins.set builtins.frozenset collections.deque"
  sorting          | "builtins.sorted"
  tabulating       | "builtins.dict collections.OrderedDict collections.Counter"
  defaulting       | "collections.defaultdict"
  deep_copying     | "copy.deepcopy"

  // These have to do with files.
  opening          | "builtins.open io.open io.FileIO codecs.open gzip.open"
  naming           | "pathlib.Path os.path.join os.path.abspath os.path.expanduser os.fspath"
  probing          | """
    os.path.exists os.path.lexists os.path.isfile os.path.isdir os.path.islink os.path.getsize
    os.path.getmtime os.path.getctime os.path.getatime os.stat os.lstat os.access
    """
  browsing         | "os.listdir os.scandir os.walk glob.glob glob.iglob"
  loading          | """
    pandas.read_csv pandas.read_excel pandas.read_json pandas.read_table pandas.read_parquet
    pandas.read_pickle pandas.read_fwf numpy.load numpy.loadtxt numpy.genfromtxt
    pandas.read_feather pandas.read_hdf pandas.read_xml pandas.ExcelFile numpy.fromfile
    openpyxl.load_workbook xlrd.open_workbook
    """
  connecting       | "sqlite3.connect"
  archiving        | "zipfile.ZipFile tarfile.open tarfile.TarFile"
  changing_files   | """
    os.chdir os.fchdir os.mkdir os.makedirs os.rmdir os.removedirs os.remove os.unlink os.truncate
    os.utime os.system os.popen shutil subprocess
    """
  moving_files     | """
    os.rename os.renames os.replace os.link os.symlink shutil.copy shutil.copy2 shutil.copyfile
    shutil.move
    """
  reading_rows     | "csv.reader csv.DictReader"
  writing_rows     | "csv.writer csv.DictWriter"

  swallowing       | "contextlib.suppress contextlib.ExitStack contextlib.AsyncExitStack"
  exiting          | "sys.exit os._exit builtins.exit builtins.quit"

  // These have to do with classes.
  recording        | "dataclasses.dataclass"
  naming_fields    | "collections.namedtuple"
  property         | "builtins.property"
  static_method    | "builtins.staticmethod"
  class_method     | "builtins.classmethod"
  super            | "builtins.super"
  typing           | "builtins.type"

  reflecting       | "builtins.eval builtins.exec builtins.globals builtins.locals builtins.vars"

  importing        | "importlib.import_module"
  prompting        | "builtins.input"
  // It returns a decorator that leaves a function as it is, or is one.
  wrapping         | "functools.wraps"
  unchanging       | "<identity> abc.abstractmethod"

  // Each of these makes an iterator.
  iterating        | "builtins.iter builtins.reversed itertools.chain itertools.islice itertools.cycle"
  numbering        | "builtins.enumerate"
  zipping          | "builtins.zip itertools.product"
  mapping          | "builtins.map"
  filtering        | "builtins.filter itertools.takewhile itertools.dropwhile itertools.filterfalse"

  advancing        | "builtins.next"
}

pub const identity = "<identity>"

// This begins the name of an argument from outside, which is traced as a library of its own.
pub const parameter_prefix = "parameter "

// The methods of builtin objects, by what they do.
pub table Method | names: Str {
  adding         | "append appendleft add insert"
  extending      | """
    extend extendleft update subtract difference_update intersection_update
    symmetric_difference_update
    """
  removing       | "remove discard clear"
  reordering     | "sort reverse rotate move_to_end"
  getting        | "get"
  defaulting     | "setdefault"
  popping        | "pop popleft"
  popping_pair   | "popitem"
  viewing_keys   | "keys"
  viewing_values | "values"
  pairing        | "items"
  ranking        | "most_common"
  copying        | "copy union intersection difference symmetric_difference"
  comparing      | "isdisjoint issubset issuperset"
  joining        | "join from_bytes writelines commonpath"
  formatting     | "format format_map translate"
  parsing        | "split rsplit splitlines readlines findall groupdict sub subn"
  scanning       | "finditer"
  unknown        | "fromkeys elements default_factory maketrans detach readinto readinto1"
  other          | ""  // It only reads, and returns something that can't change.
}

pub table PathMethod | names: Str {
  opening            | "open"
  resolving          | "resolve absolute expanduser as_posix"
  joining            | "joinpath"
  listing            | "glob rglob iterdir"
  reading            | "read_text read_bytes exists is_file is_dir is_symlink stat lstat"
  writing            | "write_text write_bytes touch"
  removing           | "unlink"
  moving             | "rename replace symlink_to hardlink_to"
  making_folder      | "mkdir"
  removing_folder    | "rmdir"
}

// When a function may write, move or delete a file.
pub table FileChange | names: Str {
  always             | """
    os.remove os.unlink os.rmdir os.removedirs os.truncate os.rename os.renames os.replace os.link
    os.symlink shutil.copy shutil.copy2 shutil.copyfile shutil.copytree shutil.move shutil.rmtree
    shutil.make_archive shutil.unpack_archive tempfile.mkstemp tempfile.NamedTemporaryFile
    tempfile.TemporaryFile urllib.request.urlretrieve logging.FileHandler
    logging.handlers.RotatingFileHandler logging.handlers.TimedRotatingFileHandler
    logging.handlers.WatchedFileHandler
    """

  // These only read unless their mode says otherwise, and the next write unless it does.
  by_mode            | """
    builtins.open io.open io.FileIO codecs.open gzip.open gzip.GzipFile bz2.open bz2.BZ2File lzma.open
    lzma.LZMAFile zipfile.ZipFile tarfile.open tarfile.TarFile tarfile.TarFile.open dbm.open wave.open
    """
  by_default         | "shelve.open pandas.HDFStore numpy.memmap"

  by_flags           | "os.open"
  in_place           | "fileinput.input fileinput.FileInput"
  by_filename        | "logging.basicConfig"
}

// The names that bring something other than a file into the script.
table Source   | kind: InputKind | names: Str {
  environment  | :environment    | "os.environ os.getenv"
  command_line | :command_line   | "sys.argv argparse.ArgumentParser"
  keyboard     | :keyboard       | "builtins.input sys.stdin"
  random       | :random         | "random secrets uuid numpy.random"
  clock        | :clock          | """
    datetime.datetime.now datetime.datetime.today datetime.datetime.utcnow datetime.date.today
    time.time time.time_ns time.localtime time.gmtime time.strftime time.monotonic time.perf_counter
    pandas.Timestamp.now pandas.Timestamp.today
    """
}

fn by_name<T: Copy>(rows: [T], names: fn(T) -> Text) -> Map<Text, T> {
  var index = Map<Text, T>()
  for row in rows {
    for name in names(row).words() { index[name] = row }
  }

  index
}

const behaviors: Map<Text, Behavior> = by_name(Behavior.all, row => row.names)
const methods: Map<Text, Method> = by_name(Method.all, row => row.names)

const path_methods: Map<Text, PathMethod> = by_name(PathMethod.all, row => row.names)

const file_changes: Map<Text, FileChange> = by_name(FileChange.all, row => row.names)

const sources: Map<Text, Source> = by_name(Source.all, row => row.names)

// The `c` of `a.b.c`, or of `c`.
pub fn last_part(name: Str) -> Str { name.cut_last('.').1 else name }

// Looks up a dotted name, or else the longest start of it that's listed.
fn look_up<T: Copy>(index: Map<Text, T>, name: Str) -> T? {
  var start = name
  loop {
    if index.get(start) is some(found) { return found }
    (before, some(_)) = start.cut_last('.') else return none
    start = before
  }
}

pub fn behavior_of(name: Str) -> Behavior {
  if behaviors.get(name) is some(listed) { return listed }

  // What's said of `math` holds for `math.sqrt`, but what's said of `list` not for `list.append`.
  outer = look_up(behaviors, name) else return :unknown
  if outer is :unknown | :changing_files | :computing | :looking_up | :summarizing | :parsing {
    outer
  } else {
    :forgetful
  }
}

pub fn takes_exit_code(name: Str) -> Bool {
  behavior_of(name) is :exiting or name == "builtins.SystemExit"
}

// Whether a library's data may be used up, as `sys.stdin` is. A name in capitals is a constant.
pub fn may_be_iterator(name: Str) -> Bool {
  last = last_part(name)
  last != last.upper_ascii() and source_of(name) is not some(:environment | :command_line)
}

pub fn source_of(name: Str) -> InputKind? {
  if draws_from_numpy(name) { :random } else { look_up(sources, name)?.kind }
}

pub fn method_of(name: Str) -> Method { methods.get(name) else :other }
pub fn path_method_of(name: Str) -> PathMethod? { path_methods.get(name) }
pub fn file_change_of(name: Str) -> FileChange? { file_changes.get(name) }

// An unknown method with such a name, as in pandas, calls a function that it's given and then
// forgets it.
pub fn is_applying_method(name: Str) -> Bool {
  name is "apply" | "applymap" | "map" | "agg" | "aggregate" | "transform" | "assign" | "pipe"
    | "sort_values"
}

pub fn parses_arguments(method: Str) -> Bool {
  method.starts_with("parse_") and method.ends_with("_args")
}

// How the names of the forgetful functions that may open a file begin.
const forgetful_readers: Text = """
  pandas.read_ pandas.io. pandas.HDFStore {savers.reader_names} numpy.memmap numpy.fromregex
  numpy.recfrom numpy.rec.fromfile numpy.DataSource numpy.lib.format. numpy.lib.npyio. scipy.io.
  scipy.sparse.load_npz openpyxl.open openpyxl.reader. openpyxl.drawing.image. xlrd. io.open_code
  pathlib.Path.read_ pathlib.Path.open sqlite3.Connection sqlite3.dbapi2.
  """

// Whether a function that's traced as unknown code may open a file.
pub fn may_open_file(name: Str) -> Bool {
  if behavior_of(name) is not :forgetful { return source_of(name) is none }
  forgetful_readers.words().any(start => name.starts_with(start))
}

// The same, for a method of a familiar library's object, as the script spells its call.
pub fn is_reading_method(callee: Str) -> Bool {
  method = last_part(callee)
  ["read", "load", "open"].any(start => method.starts_with(start))
}

// Whether one of the familiar functions that's traced as unknown code looks in the working folder.
pub fn looks_in_folder(name: Str) -> Bool {
  file_change_of(name) is some(:by_mode | :by_default | :by_flags | :in_place)
    or (behavior_of(name) is :forgetful and may_open_file(name))
}

pub fn changes_folder(name: Str) -> Bool { name is "os.chdir" | "os.fchdir" | "contextlib.chdir" }

// Whether a library's settings only affect its charts.
pub fn only_draws(name: Str) -> Bool { state_of(name) is "matplotlib" | "seaborn" }

// dotenv has no behavior, but it's known to `state_of`.
const familiar: Set<Text> =
  libraries_of("{python_names.libraries} {behaviors.keys().join(" ")} dotenv")

fn libraries_of(names: Str) -> Set<Text> {
  var found = Set<Text>()
  for name in names.words() { found.add(name.cut('.').0) }
  found
}

// Whether a name is from a library that isn't part of Python, and that nothing is known of here.
pub fn is_unfamiliar(name: Str) -> Bool {
  not (familiar.has(name.cut('.').0) or only_draws(name) or name.starts_with(parameter_prefix))
}

// Whether a function assigns or deletes an attribute or an item of its first argument.
pub fn assigns_to_argument(name: Str) -> Bool {
  name is "builtins.setattr" | "builtins.delattr" | "operator.setitem" | "operator.delitem"
}

// Whether one of Python's functions that's traced as unknown code is likely to give back a part of
// an argument.
pub fn may_give_part(name: Str) -> Bool {
  name is "builtins.vars" | "copy.copy"
    or (behavior_of(name) is :forgetful
      and name.cut('.').0 is "builtins" | "collections" | "functools" | "itertools" | "operator")
}

// The library whose random numbers an unknown method with such a name may draw.
pub table random_source_of(method: Str, uses_kde: Bool) -> Str? {
  "sample" or "rvs" | _    => "numpy.random"
  "resample"        | true => "numpy.random"  // pandas's doesn't draw.
  "samples"         | _    => "random"
  _                 | _    => none
}

// Whether a function decides the random numbers that its library gives from then on.
pub fn is_seeding(name: Str) -> Bool {
  name is "random.seed" | "random.setstate" | "numpy.random.seed" | "numpy.random.set_state"
}

const scipy_draws = """
  rvs bootstrap permutation_test monte_carlo_test goodness_of_fit differential_evolution
  basinhopping dual_annealing kmeans kmeans2 rand random
  """

// Whether a function outside numpy.random draws from it.
pub fn draws_from_numpy(name: Str) -> Bool {
  name.starts_with("scipy.") and scipy_draws.words().has(last_part(name))
}

pub fn has_common_extension(name: Str) -> Bool {
  name.cut_last('.').1 is some(
    "csv" | "dat" | "db" | "gz" | "ini" | "json" | "parquet" | "toml" | "tsv" | "txt" | "xls"
      | "xlsm" | "xlsx" | "xml" | "yaml" | "zip"
  )
}

// A builtin function or method with such a name may make one file's name out of another's.
pub fn may_respell_file(name: Str) -> Bool {
  name is "str" | "format" | "format_map" | "strftime" | "join" | "replace" | "lower" | "upper"
    | "strip" | "with_name" | "with_stem" | "with_suffix" | "basename" | "normpath" | "realpath"
    | "relpath" | "expandvars"
}

// The part of a library whose hidden state a name belongs to.
pub fn state_of(name: Str) -> Text {
  if name is "os.getenv" | "os.putenv" | "os.unsetenv" | "dotenv.load_dotenv" {
    return "os.environ"
  }

  if draws_from_numpy(name) { return "numpy.random" }
  if name == "pathlib.Path.cwd" { return "os" }
  parts = name.split('.').list()
  is_apart = parts[0] is "sys" | "builtins"
    or name.starts_with("os.environ")
    or name.starts_with("numpy.random")
  parts.first_items(if is_apart { 2 } else { 1 }).join(".")
}

expect behavior_of("numpy.linalg.norm") == :forgetful
  and behavior_of("numpy.random.seed") == :unknown

expect behavior_of("numpyro") == :unknown
expect state_of("plant.belts.weigh") == "plant" and state_of("sys.path.append") == "sys.path"
expect behavior_of("builtins.list.append") == :forgetful and behavior_of("math.sqrt") == :computing
