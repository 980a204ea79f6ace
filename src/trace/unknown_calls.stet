// A call of unknown code as the script makes it: what's handed over, and how the heading names it.
part of trace

// `others` is what the code gets besides the arguments, such as a method's object. `function` is
// its full name, if the heading may have to give that in place of a file.
fn Tracer.call_unknown_code(
  edit self,
  invocation: Invocation,
  others: Value,
  function: Text? = none,
) -> Value {
  @give_descriptions(invocation.all())
  @note_passed_file_changes(invocation)
  received = @set_saved_names_apart(invocation, invocation.all().union(others))
  @note_argument_names(invocation, received.objects.filter(id => @looks_like_file(id)))
  if @is_vouched_for(invocation) {
    @call_vouched_for(invocation, received, function)
  } else {
    @call_assuming_changes(invocation, received, function)
  }
}

fn Tracer.is_vouched_for(self, invocation: Invocation) -> Bool {
  @question.assumptions.read_only.any(name => ".{invocation.callee}".ends_with(".{name}"))
}

fn Tracer.call_vouched_for(
  edit self,
  invocation: Invocation,
  received: Received,
  function: Text?,
) -> Value {
  result = @hand_over_read_only(received.objects, invocation.origin)
  @rely_on_settings_for(result)
  may_read = @memory.has_unfamiliar(result) or match function {
    some(name) => known.may_open_file(name)
    none => known.is_reading_method(invocation.callee)
  }

  if may_read { @note_possible_reader(invocation, function) }
  result
}

fn Tracer.call_assuming_changes(
  edit self,
  invocation: Invocation,
  take received: Received,
  function: Text?,
) -> Value {
  may_change = not @mutable_part(@as_data(received.objects)).is_empty()
  if may_change { @note_unknown_call(invocation) }
  if not received.saved_names.is_empty() {
    received.objects.add_all(@give_files_away(received.saved_names))
  }

  result = @hand_over(received.objects, invocation.origin)
  @rely_on_settings_for(result)

  // A call that isn't in the list of unknown ones may still have to be named for its file.
  is_listed = may_change and not invocation.callee.is_empty()
  if not is_listed and function is some(name) and known.may_open_file(name) {
    @note_possible_reader(invocation, function)
  }

  result
}

// The library's state changes, and later calls may read the objects that this one had.
fn Tracer.call_stateful_library(edit self, name: Str, invocation: Invocation) -> Value {
  state = @library_state(name)
  if @is_vouched_for(invocation) { return @call_unknown_code(invocation, only(state), name) }
  if not invocation.is_result_used { @note_unknown_call(invocation) }

  // The name may have been given one of the script's own functions.
  result =
    @call_unknown_code(invocation, if @memory.has_callbacks(state) { only(state) } else { Set() })
  if known.is_unfamiliar(name) { @memory.make_unfamiliar(result) }
  earlier = @inspect(only(state))

  // A call that's given nothing to change, and whose result isn't used, may change any of them.
  is_for_effect = not invocation.is_result_used and @mutable_part(invocation.all()).is_empty()
  if is_for_effect and not known.only_draws(name) {
    for id in earlier.filter(each => @memory.kind(each) is :opaque) { @use_up(id) }
  }

  @memory.store(state, none, result)
  result
}
