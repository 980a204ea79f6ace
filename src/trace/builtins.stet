// Calls of the library functions whose behavior is known.
part of trace

fn Tracer.call_library(edit self, name: Str, invocation: Invocation) -> Value {
  @note_library_call(name, invocation)
  @memory.rely_on_changes(@library_state(name))
  if not name.starts_with("builtins.") { @rely_on_environment() }
  behavior = known.behavior_of(name)
  if @is_unusual_call(behavior, invocation) { return @call_unknown_code(invocation, Set()) }
  @call_by_behavior(behavior, name, invocation)
}

// Whether a known function's arguments may make it do more than its behavior says.
fn Tracer.is_unusual_call(self, behavior: known.Behavior, invocation: Invocation) -> Bool {
  match behavior {
    // A row may then hold a list.
    :reading_rows if invocation.keywords.has("restkey") or invocation.positional.size > 2 => true
    :parsing | :dumping | :reading_rows | :writing_rows => @has_own_object(invocation)
    :deep_copying => invocation.all() != invocation.argument(0)
    else => false
  }
}

fn Tracer.call_by_behavior(
  edit self,
  behavior: known.Behavior,
  name: Str,
  invocation: Invocation,
) -> Value {
  origin = invocation.origin
  first = invocation.argument(0)
  match behavior {
    :unknown => @call_stateful_library(name, invocation)
    :configuring => @configure(name, invocation)
    :forgetful => @call_unknown_code(invocation, Set(), name)
    :reflecting => @call_reflecting(name, invocation)
    :importing => @import_by_name(name, invocation)

    // Numbers and text
    :computing => @call_computing(name, invocation)
    :looking_up => @compute_or_default(invocation.all())
    :picking => @ranked(@items(invocation.all()), invocation).union(scalar())
    :summarizing => @compute(invocation.all().union(@items(invocation.all())))
    :measuring => @measure(invocation.all())
    :arithmetic => @operate("Sub", [invocation.all()], origin)
    :summing => @add_up(first, invocation)
    :choosing => @choose(invocation)
    :parsing => @parse(invocation)

    // Containers
    :listing => @new_object(:sequence, origin, @items(first.union(invocation.keyword("iterable"))))
    :sorting => @new_object(:sequence, origin, @ranked(@items(first), invocation))
    :tabulating => @tabulate(name, invocation)
    :defaulting => @new_defaultdict(invocation)
    :deep_copying => @deep_copy(first, origin)

    // Iterators
    :iterating => @iterate(name, invocation)
    :numbering => @new_iterator(:numbered, invocation)
    :zipping => @zip(name, invocation)
    :mapping => @new_calling_iterator(:mapped, invocation)
    :filtering => @new_calling_iterator(:filtered, invocation)
    :scanning => @scan(invocation)
    :advancing => @items(first).union(invocation.argument(1))

    // Streams
    :printing => @call_printing(name, invocation)
    :dumping => @dump(invocation)
    :redirecting => @redirect(name, invocation)
    :prompting => @prompt(invocation.all())
    :reading_rows => @new_iterator(:parsed, invocation)
    :writing_rows => @new_row_writer(first, invocation)

    // Files
    :opening =>
      @open_file(first.union(invocation.keyword("file")), invocation.argument(1), invocation)
    :naming => @make_path(name, first, invocation)
    :probing => @probe_file(first, invocation)
    :browsing => @call_browsing(first, invocation)
    :loading => @load_file(first, invocation)
    :connecting => @connect(name, invocation)
    :archiving => @open_archive(name, invocation)
    :changing_files => @call_changing_files(name, invocation)
    :moving_files => @call_moving_file(name, first, invocation)

    // Errors and exits
    :swallowing => @new_swallower(invocation)
    :exiting => @call_exiting()

    // Classes and decorators
    :recording => @call_dataclass(name, first)
    :naming_fields => @new_named_tuple(invocation)
    :property => @wrap_member(:property, invocation)
    :static_method => @wrap_member(:static_method, invocation)
    :class_method => @wrap_member(:class_method, invocation)
    :super => @call_super(invocation)
    :typing => @type_of(invocation)
    :wrapping => @call_wraps(first)
    :unchanging => first
  }
}

// Whether a call is given one of the script's classes or instances, and so may use any member of
// it.
fn Tracer.has_own_object(self, invocation: Invocation) -> Bool {
  invocation.all().any(id => {
    @memory.kind(id) is :class(_) | :instance(_)
      or (@runs_script_code(id)
        and @memory.callbacks(id).any(each => @memory.kind(each) is :class(_)))
  })
}

fn Tracer.configure(edit self, name: Str, invocation: Invocation) -> Value {
  result = @call_stateful_library(name, invocation)
  settings = @record_of(:settings)

  // Many scripts ignore warnings, which only matters if an earlier setting made them errors.
  is_ignoring = invocation.argument(0) == only(@memory.make(:text("ignore"), :anywhere))
  if not is_ignoring or not @memory.load_rest(settings).is_empty() {
    @memory.store(settings, none, result)
  }

  result
}

// Works out a number or a string from the arguments, and changes none of them.
fn Tracer.compute(edit self, arguments: Value) -> Value {
  @inspect(arguments)
  scalar()
}

// The same, for a function or a method that may give a file's name.
fn Tracer.compute_text(edit self, function: Str, arguments: Value) -> Value {
  result = @compute(arguments)
  is_one_name = arguments.size == 1 and arguments.all(id => @looks_like_file(id))
  if function == "str" and is_one_name { return @endings(arguments) }
  if known.may_respell_file(function) { @respelled(arguments) } else { result }
}

fn Tracer.call_computing(edit self, name: Str, invocation: Invocation) -> Value {
  method = known.last_part(name)
  if @is_redirected(name) {
    return @call_stream_method(@library_state(name), method, invocation)
  }

  // A name such as `str.join` or `os.sep.split` is really a method.
  if known.method_of(method) is :joining | :formatting | :parsing | :unknown {
    return @call_scalar_method(scalar_id, method, invocation)
  }

  // As in `locale.atof(text, convert)`.
  functions = invocation.all().filter(id => @memory.kind(id) is :function(_, _) | :bound(_, _))
  @compute_text(method, invocation.all()).union(@call_back(functions, scalar()))
}

fn Tracer.compute_or_default(edit self, arguments: Value) -> Value {
  @compute(arguments)
    .union(@mutable_part(arguments))
    .union(arguments.filter(id => @looks_like_file(id)))
}

fn Tracer.measure(edit self, arguments: Value) -> Value {
  @glance(arguments)
  scalar()
}

fn Tracer.add_up(edit self, source: Value, invocation: Invocation) -> Value {
  terms = @items(source).union(invocation.argument(1)).union(invocation.keyword("start"))
  @operate("Add", [terms], invocation.origin).union(scalar()).union(invocation.argument(1))
}

// Lists and dictionaries of numbers and strings, nested in any way, as from JSON.
fn Tracer.plain_data(edit self, origin: Origin) -> Value {
  id = @memory.make_loose(origin)
  value = only(id).union(scalar())
  @memory.fill(id, none, value)
  value
}

// A function among the arguments, as in `re.sub`, may be given any part of what's parsed.
fn Tracer.parse(edit self, invocation: Invocation) -> Value {
  arguments = invocation.all()
  data = @as_data(arguments)
  @inspect(@items(@iterators_among(data)))
  parsed = @plain_data(invocation.origin)
  hooks = data.filter(id => @memory.kind(id).is_callable())
  made = if hooks.is_empty() { Set() } else { @call_back(hooks, parsed.union(@inspect(arguments))) }
  @inspect(arguments.union(made))
  @new_object(:mapping, invocation.origin, made).union(parsed).union(made)
}

fn Tracer.scan(edit self, invocation: Invocation) -> Value {
  @new_iterator(:plain, Invocation { origin: invocation.origin, positional: [@parse(invocation)] })
}

fn Tracer.print(edit self, arguments: Value, destination: Value) -> Value {
  @inspect(arguments)
  for id in @as_data(destination) { @use_stream(id) }

  scalar()
}

fn Tracer.call_printing(edit self, name: Str, invocation: Invocation) -> Value {
  if name == "pprint.pprint" and invocation.positional.size > 1 {
    return @print(invocation.all(), invocation.argument(1))
  }

  file = invocation.keyword("file").union(invocation.keyword("stream"))
  is_usual = file.is_empty() or may_be_none(file)
  @print(invocation.all(), if is_usual { file.union(@library("sys.stdout")) } else { file })
}

fn Tracer.dump(edit self, invocation: Invocation) -> Value {
  @inspect(@call_back(invocation.keyword("default"), @inspect(invocation.all())))
  @print(invocation.all(), invocation.argument(1).union(invocation.keyword("fp")))
}

fn Tracer.redirect(edit self, name: Str, invocation: Invocation) -> Value {
  stream = @library_state(name.replace("contextlib.redirect_", "sys."))
  @hand_over(invocation.all().union(only(stream)), invocation.origin)
}

fn Tracer.prompt(edit self, arguments: Value) -> Value {
  @inspect(arguments)
  @use_up(@library_state("sys.stdin"))
  scalar()
}

// Compares items with each other, by a `key` if there is one, and returns them.
fn Tracer.ranked(edit self, items: Value, invocation: Invocation) -> Value {
  @note_called_back(invocation, "key")
  key = invocation.keyword("key")
  is_keyed = not key.is_empty() and not may_be_none(key) and invocation.keywords.has("key")
  @inspect(@call_back(key, items).union(if is_keyed { Set() } else { items }))
  items
}

fn Tracer.choose(edit self, invocation: Invocation) -> Value {
  given = union_of(invocation.positional).union(invocation.spread)
  options = match invocation.positional.size {
    0 | 1 if not invocation.spread.is_empty() => @items(given).union(given)
    1 => @items(given)
    else => given
  }

  @ranked(options, invocation).union(invocation.keyword("default"))
}

// Only containers are really copied. Anything else inside them is taken to be shared.
fn Tracer.deep_copy(edit self, value: Value, origin: Origin) -> Value {
  parts = @inspect(value)
  shared = parts.filter(id => not @memory.kind(id).is_container()).difference(@data_mark())
  id = @memory.make(:mapping, origin)
  for part in parts.filter(each => @memory.kind(each).is_container()) {
    @memory.add_keys(id, @memory.keys(part))
    if not @memory.is_dictionary(part) { @memory.make_loose(origin) }
  }

  copied = union_of([only(id), @filler_for(id, shared), shared])
  @inherit_factories(id, parts)
  @memory.fill(id, none, copied)
  if value.all(each => @memory.is_dictionary(each)) { only(id) } else { copied }
}
