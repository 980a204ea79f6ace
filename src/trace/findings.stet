// Notes where the script takes something in from outside, and where a call's effect was assumed.
part of trace

pub type Finding = input(InputKind, inputs.Name) | unknown_call(Text) | file_change

// It counts only if `fact` turns out to be needed.
pub data Note { fact: Fact, step: StepId, finding: Finding }

fn Tracer.note(edit self, finding: Finding) {
  @findings.notes.add(Note { fact: @current(), step: @frame().step, finding })
}

// Notes an input for each name that a file or an environment variable may have.
fn Tracer.note_named(edit self, kind: InputKind, names: Value, origin: Origin) {
  @note_read(kind, names, origin, :opened)
  @list_names(kind, names)
}

fn Tracer.list_names(edit self, kind: InputKind, names: Value) {
  for id in @listed_names(names) {
    @note(:input(kind, match @memory.kind(id) {
      :text(name) => :whole(name)
      // Beside a name that may be anything, a guess at its extension says nothing more.
      :ending(ending) if not (names.has(scalar_id) and ending.starts_with(".")) => :ending(ending)
      else => :ending("")
    }))
  }
}

fn Tracer.note_library_data(edit self, name: Str) {
  @note(:input(known.source_of(name) else :outside, :whole(name)))
}

fn Tracer.note_library_call(edit self, name: Str, invocation: Invocation) {
  is_for_today = known.state_of(name) is "pandas" | "numpy"
    and invocation.all().any(id => @memory.kind(id) is :text("today" | "now"))

  source: InputKind? = if is_for_today { :clock } else { known.source_of(name) }
  match source {
    some(:environment) => @note_named(:environment, invocation.argument(0), invocation.origin)
    some(kind) => @note(:input(kind, :whole("{name.trim_prefix("builtins.")}()")))
    none => if known.behavior_of(name) is :unknown | :changing_files | :moving_files
        and invocation.is_result_used {
      @note(:input(:outside, :whole("{name}()")))
    }
  }
}

// A call that the script makes of code that isn't known. It may read a file that it's given.
// `function` is its full name, unless it's a method.
fn Tracer.call_foreign(
  edit self,
  invocation: Invocation,
  others: Value,
  function: Text? = none,
) -> Value {
  @give_descriptions(invocation.all())
  @note_passed_file_changes(invocation)
  var received = invocation.all().union(others)
  names = received.filter(id => @looks_like_file(id))
  if not names.is_empty()
      and invocation.callee.has('.')
      and savers.exports_data(known.last_part(invocation.callee)) {
    received = received.difference(names).union(@files_named(names))  // These aren't inputs.
  }

  given = names.intersection(received)
  saved = @follow_saved_names(invocation, given)
  received = received.difference(saved)
  @note_argument_names(invocation, given.difference(saved))
  is_vouched_for = @is_vouched_for(invocation)
  may_change = not is_vouched_for and not @mutable_part(@as_data(received)).is_empty()
  if may_change { @note_unknown_call(invocation) }
  result = if is_vouched_for {
    @call_read_only(received, invocation.origin)
  } else {
    if not saved.is_empty() { received.add_all(@give_files_away(saved)) }
    @call_unknown(received, invocation.origin)
  }

  // The result stands for all that the call received, and it may run a method of any of that.
  is_unfamiliar = @memory.has_unfamiliar(result)
  if is_unfamiliar { @rely_on_settings() }

  // A call that isn't in the list of unknown ones may still have to be named for its file.
  is_listed = may_change and not invocation.callee.is_empty()
  may_read = (is_vouched_for and is_unfamiliar) or match function {
    some(name) => known.may_open_file(name)
    none => is_vouched_for and known.is_reading_method(invocation.callee)
  }

  // A familiar saving function's other strings are options, as `engine="openpyxl"` is.
  only_saves =
    invocation.saved is not none and function is some(name) and not known.is_unfamiliar(name)
  if may_read and not is_listed and not only_saves and @may_get_unlisted_name(invocation) {
    @note_reader(function else invocation.callee)
  }

  result
}

// Names a call in place of the file that it may open.
fn Tracer.note_reader(edit self, function: Str) { @note(:input(:outside, :whole("{function}()"))) }

// Whether a call may be given a file's name that has no extension in sight, other than the one
// that it saves to.
fn Tracer.may_get_unlisted_name(self, invocation: Invocation) -> Bool {
  saved_count = if invocation.saved is none { 0 } else { 1 }
  has_only_numbers = @written_arguments(invocation) is some(arguments)
    and arguments.count(argument => {
      @script.expressions[argument.value] is :constant(text) and not text.starts_with("b")
    }) == arguments.size - saved_count

  not has_only_numbers and invocation.all_but_saved().any(id => {
    not (id == filler_id or @looks_like_file(id) or @is_query(id) or @memory.kind(id).is_callable())
  })
}

// For an argument that Python calls, as `meter.load` in `map(meter.load, names)`. It's the first,
// unless it has a keyword.
fn Tracer.note_called_back(edit self, invocation: Invocation, keyword: Text?) {
  function = if keyword is some(name) { invocation.keyword(name) } else { invocation.argument(0) }
  if not function.any(id => @memory.kind(id) is :opaque) { return }
  arguments = @written_arguments(invocation) else return
  argument = arguments.first_where(each => each.keyword == keyword) else return
  callee = @script.spelling(argument.value)
  if @memory.has_unfamiliar(function) or known.is_reading_method(callee) { @note_reader(callee) }
}

fn Tracer.note_unknown_call(edit self, invocation: Invocation) {
  if not invocation.callee.is_empty() { @note(:unknown_call(invocation.callee)) }
}
