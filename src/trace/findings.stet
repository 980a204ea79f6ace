// Notes where the script takes something in from outside, and where a call's effect was assumed.
part of trace

pub type Finding = input(InputKind, inputs.Name) | unknown_call(Text) | file_change

// It counts only if `fact` turns out to be needed.
pub data Note { fact: Fact, step: StepId, finding: Finding }

fn Tracer.note(edit self, finding: Finding) {
  @findings.notes.add(Note { fact: @current(), step: @frame().step, finding })
}

// Notes an input for each name that a file or an environment variable may have.
fn Tracer.note_named(edit self, kind: InputKind, names: Value, origin: Origin) {
  @note_read(kind, names, origin, :opened)
  @list_names(kind, names)
}

fn Tracer.list_names(edit self, kind: InputKind, names: Value) {
  for id in @names_to_list(names) {
    @note(:input(kind, match @memory.kind(id) {
      :text(name) => :whole(name)
      // Beside a name that may be anything, a guess at its extension says nothing more.
      :ending(ending) if not (may_be_worked_out(names) and ending.starts_with(".")) =>
        :ending(ending)
      else => :ending("")
    }))
  }
}

fn Tracer.note_library_data(edit self, name: Str) {
  @note(:input(known.source_of(name) else :outside, :whole(name)))
}

fn Tracer.note_library_call(edit self, name: Str, invocation: Invocation) {
  is_for_today = known.state_of(name) is "pandas" | "numpy"
    and invocation.all().any(id => @memory.kind(id) is :text("today" | "now"))

  source: InputKind? = if is_for_today { :clock } else { known.source_of(name) }
  match source {
    some(:environment) => @note_named(:environment, invocation.argument(0), invocation.origin)
    some(kind) => @note(:input(kind, :whole("{name.trim_prefix("builtins.")}()")))
    none => if known.behavior_of(name) is :unknown | :changing_files | :moving_files
        and invocation.is_result_used {
      @note(:input(:outside, :whole("{name}()")))
    }
  }
}

// Names a call in place of the file that it may open.
fn Tracer.note_reader(edit self, function: Str) { @note(:input(:outside, :whole("{function}()"))) }

// The same, but only if the call may be given a file that isn't listed.
fn Tracer.note_possible_reader(edit self, invocation: Invocation, function: Text?) {
  // A familiar saving function's other strings are options, as `engine="openpyxl"` is.
  if invocation.saved is not none and function is some(name) and not known.is_unfamiliar(name) {
    return
  }

  if @may_get_unlisted_name(invocation) { @note_reader(function else invocation.callee) }
}

// Whether a call may be given a file's name that has no extension in sight, other than the one
// that it saves to.
fn Tracer.may_get_unlisted_name(self, invocation: Invocation) -> Bool {
  saved_count = if invocation.saved is none { 0 } else { 1 }
  has_only_numbers = @written_arguments(invocation) is some(arguments)
    and arguments.count(argument => {
      @script.expressions[argument.value] is :constant(text) and not text.starts_with("b")
    }) == arguments.size - saved_count

  not has_only_numbers and invocation.all_but_saved().any(id => {
    not (is_filler(id) or @looks_like_file(id) or @is_query(id) or @memory.kind(id).is_callable())
  })
}

// For an argument that Python calls, as `meter.load` in `map(meter.load, names)`. It's the first,
// unless it has a keyword.
fn Tracer.note_called_back(edit self, invocation: Invocation, keyword: Text?) {
  function = if keyword is some(name) { invocation.keyword(name) } else { invocation.argument(0) }
  if not function.any(id => @memory.kind(id) is :opaque) { return }
  arguments = @written_arguments(invocation) else return
  argument = arguments.first_where(each => each.keyword == keyword) else return
  callee = @script.spelling(argument.value)
  if @memory.has_unfamiliar(function) or known.is_reading_method(callee) { @note_reader(callee) }
}

fn Tracer.note_unknown_call(edit self, invocation: Invocation) {
  if not invocation.callee.is_empty() { @note(:unknown_call(invocation.callee)) }
}
