// Calls of the library functions whose behavior is known.
part of trace

fn Tracer.call_library(edit self, name: Str, invocation: Invocation) -> Value {
  origin = invocation.origin
  first = invocation.argument(0)
  @note_library_call(name, invocation)
  @memory.rely_on_changes(@library_state(name))
  if not name.starts_with("builtins.") { @rely_on_environment() }
  match known.behavior_of(name) {
    :unknown => @call_stateful_library(name, invocation)
    :configuring => @configure(name, invocation)
    :forgetful => @call_unknown_code(invocation, Set(), name)
    :computing if @is_redirected(name) =>
      @call_stream_method(@library_state(name), known.last_part(name), invocation)
    :computing => @call_computing(name, invocation)
    :looking_up => @compute(invocation.all())
      .union(@mutable_part(invocation.all()))
      .union(invocation.all().filter(id => @looks_like_file(id)))
    :picking => @ranked(@items(invocation.all()), invocation).union(scalar())
    :summarizing => @compute(invocation.all().union(@items(invocation.all())))
    :parsing | :dumping | :reading_rows | :writing_rows if @has_own_object(invocation) =>
      @call_unknown_code(invocation, Set())
    :parsing => @parse(invocation)
    :scanning => @scan(invocation)
    :printing if name == "pprint.pprint" and invocation.positional.size > 1 =>
      @print(invocation.all(), invocation.argument(1))
    :printing => {
      file = invocation.keyword("file").union(invocation.keyword("stream"))
      is_usual = file.is_empty() or has_scalar(file)
      @print(invocation.all(), if is_usual { file.union(@library("sys.stdout")) } else { file })
    }
    :redirecting => {
      stream = @library_state(name.replace("contextlib.redirect_", "sys."))
      @hand_over(invocation.all().union(only(stream)), origin)
    }
    :dumping => {
      @inspect(@call_back(invocation.keyword("default"), @inspect(invocation.all())))
      @print(invocation.all(), invocation.argument(1).union(invocation.keyword("fp")))
    }
    :measuring => {
      @glance(invocation.all())
      scalar()
    }
    :arithmetic => @operate("Sub", [invocation.all()], origin)
    :summing => {
      terms = @items(first).union(invocation.argument(1)).union(invocation.keyword("start"))
      @operate("Add", [terms], origin).union(scalar()).union(invocation.argument(1))
    }
    :choosing => @choose(invocation)
    :listing => @new_object(:sequence, origin, @items(first.union(invocation.keyword("iterable"))))
    :sorting => @new_object(:sequence, origin, @ranked(@items(first), invocation))
    :tabulating => {
      if name == "collections.Counter" { @memory.make_loose(origin) }
      entries = @entries(invocation)
      padding = @padding_for(@memory.make(:mapping, origin), entries.values)
      @new_object(:mapping, origin, padding).union(@new_mapping(origin, entries))
    }
    :defaulting => @new_defaultdict(invocation)
    :deep_copying if invocation.all() != first => @call_unknown_code(invocation, Set())
    :deep_copying => @deep_copy(first, origin)
    :iterating if name == "builtins.iter" and invocation.positional.size == 2 => {
      @hand_over(invocation.all(), origin)  // It calls its first argument.
    }
    :iterating => @new_iterator(:plain, invocation)
    :numbering => @new_iterator(:numbered, invocation)
    :zipping => {
      if name == "itertools.product" { _ = @items(invocation.all()) }  // It reads them at once.
      repeated = if invocation.keyword("repeat").is_empty() { Value() } else { invocation.all() }
      @new_iterator(:zipped, Invocation { ..invocation, spread: invocation.spread.union(repeated) })
    }
    :mapping => {
      @note_called_back(invocation, none)
      @new_iterator(:mapped, invocation)
    }
    :filtering => {
      @note_called_back(invocation, none)
      @new_iterator(:filtered, invocation)
    }
    :advancing => @items(first).union(invocation.argument(1))
    :opening =>
      @open_file(first.union(invocation.keyword("file")), invocation.argument(1), invocation)
    :naming => {
      @inspect(invocation.all())
      is_whole =
        invocation.positional.size == 1 and first.all(id => @memory.kind(id).is_immutable())
      if not is_whole { return @endings(invocation.last_argument()) }
      if name == "pathlib.Path" { @as_paths(first) } else { first }
    }
    :probing => {
      @read_files(first)
      @note_named(:file, first, invocation.origin)
      @compute(invocation.all())
    }
    :browsing if invocation.all().any(id => @memory.kind(id).is_callable()) =>
      @call_unknown_code(invocation, @browse(first, invocation))
    :browsing => @parse(invocation).union(@browse(first, invocation))
    :loading => {
      @read_files(first)
      @note_named(:file, first, invocation.origin)
      @hand_over(invocation.all().filter(id => not @looks_like_file(id)), origin)
    }
    :connecting => @connect(name, invocation)
    :archiving => @open_archive(name, invocation)
    :changing_files => {
      @read_files(scalar())
      @write_files(scalar())
      @call_stateful_library(name, invocation)
    }
    :moving_files => {
      @move_file(first, invocation.argument(1), origin)
      @call_stateful_library(name, invocation)
    }
    :reading_rows if invocation.keywords.has("restkey") or invocation.positional.size > 2 => {
      @call_unknown_code(invocation, Set())  // A row may then hold a list.
    }
    :reading_rows => @new_iterator(:parsed, invocation)
    :writing_rows => {
      @inspect(invocation.all())
      columns = invocation.argument(1).union(invocation.keyword("fieldnames"))
      @memory.fill(@memory.make(:stream, origin), "columns", columns)
      @new_object(:stream, origin, first.union(invocation.keyword("f")))
    }
    :swallowing => {
      manager = @hand_over(invocation.all(), origin)
      @roles.swallowers.add_all(manager)
      manager
    }
    :exiting => {
      @note_stop("SystemExit")
      scalar()
    }
    :recording => {
      for class in first { @make_record(class) }
      if first.is_empty() { @library(name) } else { first }  // As in `@dataclass(frozen=True)`.
    }
    :naming_fields => {
      @inspect(invocation.all().union(@items(invocation.all())))
      class = @new_object(:class(none), origin, @items(invocation.keyword("defaults")))
      @roles.records.add_all(class)
      class
    }
    :property => @wrap_member(:property, invocation)
    :static_method => @wrap_member(:static_method, invocation)
    :class_method => @wrap_member(:class_method, invocation)
    :super => @call_super(invocation)
    :typing => @type_of(invocation)
    :reflecting if name == "builtins.vars" and not invocation.positional.is_empty() =>
      @hand_over(invocation.all(), origin)
    :reflecting => {
      if name is "builtins.eval" | "builtins.exec" { @note_unknown_call(invocation) }
      @reflect(invocation, may_assign: name != "builtins.eval")
    }
    :importing => @import_by_name(name, invocation)
    :prompting => {
      @inspect(invocation.all())
      @use_up(@library_state("sys.stdin"))
      scalar()
    }
    :wrapping => {
      @memory.fill(@record_of(:wrapped), none, first)
      @library(known.identity)
    }
    :unchanging => first
  }
}

// Whether a call is given one of the script's classes or instances, and so may use any member of
// it.
fn Tracer.has_own_object(self, invocation: Invocation) -> Bool {
  invocation.all().any(id => {
    @memory.kind(id) is :class(_) | :instance(_)
      or (@runs_script_code(id)
        and @memory.callbacks(id).any(each => @memory.kind(each) is :class(_)))
  })
}

fn Tracer.configure(edit self, name: Str, invocation: Invocation) -> Value {
  result = @call_stateful_library(name, invocation)
  settings = @record_of(:settings)

  // Many scripts ignore warnings, which only matters if an earlier setting made them errors.
  is_ignoring = invocation.argument(0) == only(@memory.make(:text("ignore"), :anywhere))
  if not is_ignoring or not @memory.load_rest(settings).is_empty() {
    @memory.store(settings, none, result)
  }

  result
}

// Works out a number or a string from the arguments, and changes none of them.
fn Tracer.compute(edit self, arguments: Value) -> Value {
  @inspect(arguments)
  scalar()
}

// The same, for a function or a method that may give a file's name.
fn Tracer.compute_text(edit self, function: Str, arguments: Value) -> Value {
  result = @compute(arguments)
  is_one_name = arguments.size == 1 and arguments.all(id => @looks_like_file(id))
  if function == "str" and is_one_name { return @endings(arguments) }
  if known.may_respell_file(function) { @respelled(arguments) } else { result }
}

// A name such as `str.join` or `os.sep.split` is really a method.
fn Tracer.call_computing(edit self, name: Str, invocation: Invocation) -> Value {
  method = known.last_part(name)
  if known.method_of(method) is :joining | :formatting | :parsing | :unknown {
    return @call_scalar_method(scalar_id, method, invocation)
  }

  // As in `locale.atof(text, convert)`.
  functions = invocation.all().filter(id => @memory.kind(id) is :function(_, _) | :bound(_, _))
  @compute_text(method, invocation.all()).union(@call_back(functions, scalar()))
}

// Lists and dictionaries of numbers and strings, nested in any way, as from JSON.
fn Tracer.plain_data(edit self, origin: Origin) -> Value {
  id = @memory.make_loose(origin)
  value = only(id).union(scalar())
  @memory.fill(id, none, value)
  value
}

// A function among the arguments, as in `re.sub`, may be given any part of what's parsed.
fn Tracer.parse(edit self, invocation: Invocation) -> Value {
  arguments = invocation.all()
  data = @as_data(arguments)
  @inspect(@items(@iterators_among(data)))
  parsed = @plain_data(invocation.origin)
  hooks = data.filter(id => @memory.kind(id).is_callable())
  made = if hooks.is_empty() { Set() } else { @call_back(hooks, parsed.union(@inspect(arguments))) }
  @inspect(arguments.union(made))
  @new_object(:mapping, invocation.origin, made).union(parsed).union(made)
}

fn Tracer.scan(edit self, invocation: Invocation) -> Value {
  @new_iterator(:plain, Invocation { origin: invocation.origin, positional: [@parse(invocation)] })
}

fn Tracer.print(edit self, arguments: Value, destination: Value) -> Value {
  @inspect(arguments)
  for id in @as_data(destination) { @use_stream(id) }

  scalar()
}

// Compares items with each other, by a `key` if there is one, and returns them.
fn Tracer.ranked(edit self, items: Value, invocation: Invocation) -> Value {
  @note_called_back(invocation, "key")
  key = invocation.keyword("key")
  is_keyed = not key.is_empty() and not has_scalar(key) and invocation.keywords.has("key")
  @inspect(@call_back(key, items).union(if is_keyed { Set() } else { items }))
  items
}

fn Tracer.choose(edit self, invocation: Invocation) -> Value {
  given = union_of(invocation.positional).union(invocation.spread)
  options = match invocation.positional.size {
    0 | 1 if not invocation.spread.is_empty() => @items(given).union(given)
    1 => @items(given)
    else => given
  }

  @ranked(options, invocation).union(invocation.keyword("default"))
}

fn Tracer.new_defaultdict(edit self, invocation: Invocation) -> Value {
  others = invocation.positional.last_items(max(invocation.positional.size - 1, 0))
  id = @memory.make(:mapping, invocation.origin)
  @memory.fill(id, none, @take_keys(id, @entries(Invocation { ..invocation, positional: others })))
  for factory in invocation.argument(0) { @memory.add_callback(id, factory) }
  only(id)
}

// Only containers are really copied. Anything else inside them is taken to be shared.
fn Tracer.deep_copy(edit self, value: Value, origin: Origin) -> Value {
  parts = @inspect(value)
  shared = parts.filter(id => not @memory.kind(id).is_container()).difference(@data_mark())
  id = @memory.make(:mapping, origin)
  for part in parts.filter(each => @memory.kind(each).is_container()) {
    @memory.add_keys(id, @memory.keys(part))
    if not @memory.is_dictionary(part) { @memory.make_loose(origin) }
  }

  copied = union_of([only(id), @padding_for(id, shared), shared])
  @inherit_factories(id, parts)
  @memory.fill(id, none, copied)
  if value.all(each => @memory.is_dictionary(each)) { only(id) } else { copied }
}
