// Calls of the methods of strings, numbers, lists, sets and dictionaries.
part of trace

fn Tracer.call_method(edit self, receiver: ObjectId, name: Str, invocation: Invocation) -> Value {
  kind = @memory.kind(receiver)
  if kind.is_immutable() {
    if known.path_method_of(name) is some(method) {
      return @call_path_method(receiver, method, invocation)
    }

    return @call_scalar_method(receiver, name, invocation)
  }

  if kind is :data_mark { return @follow_unfamiliar_settings(name, invocation) }
  if kind is :stream and not name.starts_with("_") and known.method_of(name) is not :unknown {
    return @call_stream_method(receiver, name, invocation)
  }

  if kind.is_container() and not name.starts_with("_") {
    return @call_container_method(receiver, known.method_of(name), invocation)
  }

  if known.is_applying_method(name) and not @memory.has_callbacks(receiver) {
    return @apply(receiver, invocation)
  }

  if known.parses_arguments(name) {
    @inspect(only(@library_state("sys.argv")))  // argparse reads it.
  }

  if known.random_source_of(name, @survey.uses_kde) is some(generator) {
    @note_library_data(generator)
    @use_up(@library_state(generator))
  }

  if known.is_reading_method(name) and @may_get_unlisted_name(invocation) { @rely_on_folder() }

  files = if savers.exports_data(name) { @files_named(invocation.argument(0)) } else { Set() }
  queried = if name is "query" | "eval" { @queried(invocation) } else { Set() }
  others = union_of([files, queried, only(receiver)])
  @call_as_path(name, invocation).union(@call_unknown_code(invocation, others))
}

// Reads the variables that a pandas query names, as in `grade > @cutoff`. One that's put together
// may have any of the script's strings in it.
fn Tracer.queried(edit self, invocation: Invocation) -> Value {
  keys = @keys_of(invocation.argument(0).union(invocation.keyword("expr")))
  texts = if keys.has(none) { @script.strings() } else { keys.filter_map(key => key) }
  var found = Value()
  for name in texts.flat_map(text => names_after_at(text)) {
    (some(variable), _) = @scopes.look_up(@script, name, @calls[@frame().call].scope) else continue
    found.add_all(@read_variable(variable))
  }

  found
}

const name_enders = ascii_set_where(c => not (c.is_letter() or c.is_digit() or c == '_'))

fn names_after_at(text: Str) -> List<Text> {
  text.split('@').list()[1..].map(rest => rest.split_in(name_enders).first() else "")
}

// An unknown call, except that the functions among its arguments aren't run by later ones.
fn Tracer.apply(edit self, receiver: ObjectId, invocation: Invocation) -> Value {
  origin = invocation.origin
  functions = invocation.all().filter(id => @memory.kind(id).is_callable())
  others = Invocation {
    origin,
    callee: invocation.callee,
    spread: invocation.all().difference(functions),
  }

  result = @call_unknown_code(others, only(receiver))
  if functions.is_empty() { return result }

  @until_stable((edit tracer) => {
    made = tracer.invoke(functions, Invocation { origin, spread: result })
    if tracer.is_vouched_for(invocation) {
      _ = tracer.new_object(:opaque, origin, made)
    } else {
      _ = tracer.entangle(made.union(result), origin)
    }
  })

  result
}

fn Tracer.call_scalar_method(
  edit self,
  receiver: ObjectId,
  name: Str,
  invocation: Invocation,
) -> Value {
  arguments = invocation.all().union(only(receiver))
  match known.method_of(name) {
    :joining => @compute_text(name, arguments.union(@items(arguments)))
    :formatting => {
      @add_missing_keys(arguments)
      @compute_text(name, @inspect_attributes(arguments))
    }
    :unknown => @call_unknown_code(invocation, Set())
    :parsing => @parse(invocation)
    :scanning => @scan(invocation)
    :other | :copying => @compute_text(name, arguments)
    else => Set()  // Only a container has it, so the receiver is something else.
  }
}

fn Tracer.call_container_method(
  edit self,
  id: ObjectId,
  method: known.Method,
  invocation: Invocation,
) -> Value {
  (receiver, origin) = (only(id), invocation.origin)
  (first, second) = (invocation.argument(0), invocation.argument(1))
  match method {
    :adding => @change(id, invocation.all())
    :extending if @memory.kind(id) is :mapping => @change(id, @take_keys(id, @entries(invocation)))
    :extending => @change(id, @items(invocation.all()))
    :removing => {
      @inspect(@items(receiver).union(invocation.all()))
      @change(id, Set())
    }
    :reordering => {
      _ = @ranked(@items(receiver), invocation)
      @change(id, Set())
    }
    :getting => @with_filler(id, @look_up_key(id, first).union(second))
    :defaulting => {
      @store_item(receiver, first, @with_filler(id, second), origin)
      @look_up_key(id, first)
    }
    :popping => {
      found = @look_up_key(id, first)
      @store_item(receiver, first, Set(), origin)
      found.union(second)
    }
    :viewing_keys | :viewing_values if @memory.kind(id) is not :mapping => Set()
    :viewing_keys => only(@memory.make(:view(:keys, id), :anywhere))
    :viewing_values => only(@memory.make(:view(:values, id), :anywhere))
    :pairing => @new_iterator(:paired, Invocation { origin, positional: [receiver] })
    :popping_pair => {
      _ = @change(id, Set())
      @pair_of(receiver, origin)
    }
    :ranking => @new_object(:sequence, origin, @inspect(@pair_of(receiver, origin)))
    :copying => @copy_of(receiver.union(invocation.all()), origin)
    :comparing => @compute(receiver.union(@items(invocation.all())))
    :other => @compute(receiver.union(invocation.all()))
    :unknown => @call_unknown_code(invocation, receiver)
    :joining | :formatting | :parsing | :scanning => Set()  // Only a string has it.
  }
}

fn Tracer.change(edit self, id: ObjectId, added: Value) -> Value {
  @memory.store(id, none, added)
  scalar()
}

fn Tracer.look_up_key(edit self, id: ObjectId, key: Value) -> Value {
  @inspect(key)
  var found = Value()
  for name in @keys_of(key) { found.add_all(@memory.load(id, name)) }
  found
}
