// Notes where the script takes something in from outside, and where a call's effect was assumed.
part of trace

pub type Finding = input(InputKind, inputs.Name) | unknown_call(Text)

// It counts only if `fact` turns out to be needed.
pub data Note { fact: Fact, step: StepId, finding: Finding }

fn Tracer.note(edit self, finding: Finding) {
  @notes.add(Note { fact: @current(), step: @frame().step, finding })
}

// Notes an input for each name that a file or an environment variable may have.
fn Tracer.note_named(edit self, kind: InputKind, names: Value) {
  for id in if names.is_empty() { scalar() } else { names } {
    @note(:input(kind, match @memory.kind(id) {
      :text(name) => :whole(name)
      // Beside a name that may be anything, a guess at its extension says nothing more.
      :ending(ending) if not (names.has(scalar_id) and ending.starts_with(".")) => :ending(ending)
      else => :ending("")
    }))
  }
}

fn Tracer.note_library_data(edit self, name: Str) {
  @note(:input(known.source_of(name) else :outside, :whole(name)))
}

fn Tracer.note_library_call(edit self, name: Str, invocation: Invocation) {
  is_for_today = known.state_of(name) is "pandas" | "numpy"
    and invocation.all().any(id => @memory.kind(id) is :text("today" | "now"))

  source: InputKind? = if is_for_today { :clock } else { known.source_of(name) }
  match source {
    some(:environment) => @note_named(:environment, invocation.argument(0))
    some(kind) => @note(:input(kind, :whole("{name.trim_prefix("builtins.")}()")))
    none => if known.behavior_of(name) is :unknown | :changing_files | :moving_files
        and invocation.is_result_used {
      @note(:input(:outside, :whole("{name}()")))
    }
  }
}

// A call that the script makes of code that isn't known. It may read a file that it's given.
fn Tracer.call_foreign(edit self, invocation: Invocation, others: Value) -> Value {
  @give_descriptions(invocation.all())
  var received = invocation.all().union(others)
  names = received.filter(id => @looks_like_file(id))
  if not names.is_empty() and known.is_saving_method(invocation.callee.cut_last('.').1 else "") {
    received = received.difference(names).union(@files_named(names))  // These aren't inputs.
  }

  result = if @is_vouched_for(invocation) {
    @call_read_only(received, invocation.origin)
  } else {
    if not @mutable_part(@as_data(received)).is_empty() { @note_unknown_call(invocation) }
    @call_unknown(received, invocation.origin)
  }

  // The result stands for all that the call received, and it may run a method of any of that.
  if @memory.has_unfamiliar(result) { @rely_on_settings() }
  result
}

fn Tracer.note_unknown_call(edit self, invocation: Invocation) {
  if not invocation.callee.is_empty() { @note(:unknown_call(invocation.callee)) }
}
