// Iterators and generators, which do their work when they're looped over, and are used up by it.
part of trace

// The arguments are kept by position, and any others under no key.
fn Tracer.new_iterator(edit self, flavor: Flavor, invocation: Invocation) -> Value {
  options = union_of(invocation.keywords.values())
  @inspect(options)
  kind = Kind.iterator(flavor, invocation.positional.size)
  @memory.fill(@memory.make(kind, invocation.origin), none, invocation.spread.union(options))
  @new_positioned(kind, invocation.origin, invocation.positional)
}

fn Tracer.iterate(edit self, name: Str, invocation: Invocation) -> Value {
  calls_argument = name == "builtins.iter" and invocation.positional.size == 2
  if calls_argument { return @hand_over(invocation.all(), invocation.origin) }
  @new_iterator(:plain, invocation)
}

fn Tracer.zip(edit self, name: Str, invocation: Invocation) -> Value {
  if name == "itertools.product" { _ = @items(invocation.all()) }  // It reads them at once.
  repeated = if invocation.keyword("repeat").is_empty() { Value() } else { invocation.all() }
  @new_iterator(:zipped, Invocation { ..invocation, spread: invocation.spread.union(repeated) })
}

// As `map` or `filter`, whose first argument is a function.
fn Tracer.new_calling_iterator(edit self, flavor: Flavor, invocation: Invocation) -> Value {
  @note_called_back(invocation, none)
  @new_iterator(flavor, invocation)
}

fn Tracer.use_up(edit self, id: ObjectId) {
  @memory.rely_on_changes(id)
  @memory.store(id, none, Set())
}

fn Tracer.advance(edit self, id: ObjectId, flavor: Flavor, source_count: Int) -> Value {
  @use_up(id)
  produced = @memory.make(:cell, :derived(id))

  // After `rows = filter(f, rows)` in a loop, an iterator is among its own sources.
  if @in_use.advancing.add(id) {
    @on_use(
      id,
      (edit tracer) => tracer.memory.fill(produced, none, tracer.produce(id, flavor, source_count)),
    )
    _ = @in_use.advancing.swap_remove(id)
  }

  @memory.load(produced, none)
}

fn Tracer.produce(edit self, id: ObjectId, flavor: Flavor, source_count: Int) -> Value {
  if @memory.kind(id) is :opaque { return @touch(id) }  // Its own callback gave it away.
  origin = Origin.derived(id)
  takes_function = flavor is :mapped | :filtered
  var function = Value(), columns = List<Value>()
  for position in 0..source_count {
    source = @memory.load_field(id, position_key(position))
    if position == 0 and takes_function { function = source } else { columns.push(@items(source)) }
  }

  spread = @items(@memory.load_rest(id))
  all = union_of(columns).union(spread)
  match flavor {
    :plain => all
    :parsed => {
      @inspect(all)
      @new_loose(origin, scalar())
    }
    :paired => @pair_of(@memory.load_field(id, position_key(0)), origin)
    :numbered => @new_positioned(:tuple, origin, [scalar(), all])
    :zipped => @new_object(:tuple, origin, spread).union(@new_positioned(:tuple, origin, columns))
    :mapped =>
      @invoke(function, Invocation { origin: :statement(@current()), positional: columns, spread })
    :filtered => {
      @glance(all.union(@call_back(function, all)))
      all
    }
  }
}

// Calls a function that a builtin was given, such as a sort's key.
fn Tracer.call_back(edit self, function: Value, argument: Value) -> Value {
  var results = Value()
  @until_stable((edit tracer) => {
    results = tracer.invoke(function, Invocation {
      origin: :statement(tracer.current()),
      positional: [argument],
    })
  })

  results
}

fn Tracer.resume(edit self, id: ObjectId, code: Code, call: CallId) -> Value {
  @use_up(id)
  @run_call(call, code)
  @memory.load(@result_of(call), none)
}

fn Tracer.new_generator(edit self, code: Code, call: CallId) -> Value {
  only(@memory.make(:generator(code, call), :anywhere))
}

fn Tracer.evaluate_generator(edit self, id: ExprId, comprehension: Comprehension) -> Value {
  code = Code.expression(id)
  source = @evaluate(comprehension.loops[0].source)
  call = @find_call((@origin(id), none), Call {
    scope: @scope_of(code),
    fact: no_fact,
    enclosing: @frame().call,
  })

  @memory.fill(@arguments_of(call), none, source)
  @new_generator(code, call)
}

// A generator's arguments hold, under no key, what's sent to it.
fn Tracer.evaluate_yield(edit self, part: ExprId?) -> Value {
  value = if part is some(given) { @evaluate(given) } else { scalar() }
  @give_result(value)
  sent = @memory.load_rest(@arguments_of(@frame().call)).union(scalar())
  is_delegated = part is some(given) and @script.expressions[given] is :awaited(_)
  if is_delegated { sent.union(value) } else { sent }
}
