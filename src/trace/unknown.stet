// Libraries, and the objects that are handed over to code that isn't in the script.
//
// An unknown call may change anything that it can reach, store any of it in any other part, and
// return any of it. So all of that becomes one opaque object.
part of trace

fn Tracer.library(edit self, name: Str) -> Value { only(@memory.make(:library(name), :anywhere)) }

// Every use of a library comes through here.
fn Tracer.library_state(edit self, name: Str) -> ObjectId {
  state = @memory.make(:opaque, :library(known.state_of(name)))
  if known.is_unfamiliar(name) {
    @rely_on_settings()
    @memory.make_unfamiliar(only(state))
  }

  state
}

// Any library may read the environment's variables, when it's imported or called.
fn Tracer.rely_on_environment(edit self) { @memory.rely_on_changes(@library_state("os.environ")) }

// Looks a name up in a library, which an earlier statement may have changed.
fn Tracer.library_member(edit self, name: Str) -> Value {
  @memory.rely_on_changes(@library_state(name))

  @library(name)
}

// The distinct objects of a value that's used as data. A library's name then stands for its state.
fn Tracer.as_data(edit self, value: Value) -> Value {
  @memory.count_work(value.size)
  var found = @mark_from(value)
  for id in value {
    data = if @memory.kind(id) is :library(name) { @library_data(name) } else { id }
    found.add(@memory.root(data))
  }

  found
}

// Whether this is a standard stream, or a part of one, that the script has pointed elsewhere.
fn Tracer.is_redirected(edit self, name: Str) -> Bool {
  (name.starts_with("sys.stdout") or name.starts_with("sys.stderr"))
    and @memory.has_changes(@library_state(name))
}

fn Tracer.library_data(edit self, name: Str) -> ObjectId {
  @memory.count_work(library_lookup_work)
  if @is_redirected(name) { return @library_state(name) }
  if known.behavior_of(name) is not :unknown and not known.draws_from_numpy(name) {
    return scalar_id
  }

  @note_library_data(name)
  @library_state(name)
}

// What each import of a submodule changes, and each use of it through its package relies on.
fn Tracer.imports_of(edit self, module: Str) -> ObjectId { @memory.make(:cell, :library(module)) }

fn Tracer.load_module(edit self, path: Str) {
  @inspect(only(@library_state("sys.path")))
  @rely_on_environment()
  if known.is_unfamiliar(path) { @rely_on_settings() }
  var module = path
  while module.cut_last('.') is (package, some(_)) {
    @memory.store(@imports_of(module), none, Set())
    module = package
  }
}

fn Tracer.run_import(edit self, each: Import) {
  @load_module(each.path)

  // In `from a import b`, b may be a module too.
  if each.binds != each.path and known.behavior_of(each.binds) is :unknown | :forgetful {
    @load_module(each.binds)
  }

  value = @library_member(each.binds)
  variable = @scopes.variable_at[each.target]

  // `import a.b` adds to what `import a.c` left in a.
  if each.path.starts_with("{each.binds}.") { _ = @read_variable(variable) }
  @write_variable(variable, value)
}

// As `importlib.import_module(name)`.
fn Tracer.import_by_name(edit self, function: Str, invocation: Invocation) -> Value {
  var found = Value()
  for name in @keys_of(invocation.argument(0)) {
    found.add_all(match name {
      some(module) => {
        @load_module(module)
        @library_member(module)
      }
      none => {
        module = @call_stateful_library(function, invocation)
        @memory.make_unfamiliar(module)  // It may be any library.
        module.union(@part_of_data())
      }
    })
  }

  found
}

// Any name at all may come from a `from module import *`.
fn Tracer.run_import_all(edit self, module: Str) {
  @load_module(module)
  for name, variable in copy @scopes.all[module_scope].variables {
    if not @is_builtin(variable) {
      @maybe_write_variable(variable, @library_member("{module}.{name}"))
    } else if @scopes.is_unassigned(variable) {
      @maybe_write_variable(variable, Set())
    }
  }
}

// Gives the script's variables what they have before it starts.
fn Tracer.bind_builtins(edit self) {
  has_import_all = @script.steps.any(step => step.action is :import_all(_))
  for name, variable in copy @scopes.all[module_scope].variables {
    if @is_builtin(variable) {
      @write_variable(variable, @library("builtins.{name}"))
    } else if @scopes.is_unassigned(variable)
        and not has_import_all
        and not @is_only_in_formula(variable) {
      @write_variable(variable, @library(name))
    }
  }
}

// Makes one opaque object of all that the value leads to, and notes that it's changed here.
fn Tracer.entangle(edit self, value: Value, origin: Origin) -> ObjectId {
  var whole = @memory.make(:opaque, origin), seen = Value(), waiting = @as_data(value).keys()
  var opened = Value()  // The names of open files, which `open` has listed if they're inputs.
  var marks = Value()   // for any library's data that's inside an object
  waiting.push(whole)
  while waiting.pop() is some(id) {
    if not seen.add(id) { continue }
    match @memory.kind(id) {
      :scalar | :library(_) | :cell | :data_mark => {}
      :text(_) | :ending(_) => if @looks_like_file(id) {
        @read_files(only(id))
        if not opened.has(id) { @note_given_file(id) }
        waiting.extend(@give_files_away(only(id)).keys())
      }
      :method(receiver, _) | :view(_, receiver) => waiting.push(receiver)
      :wrapped(_, inner) | :super(inner) => waiting.push(inner)
      :bound(_, _) | :generator(_, _) => @memory.add_callback(whole, id)
      :function(_, _) => {
        @memory.add_callback(whole, id)

        // Its attributes come with it. Its defaults, which are kept by position, don't.
        for name in @memory.field_names(id).filter(each => not each.starts_with("#")) {
          waiting.extend(@as_data(@memory.load_field(id, name)).keys())
        }
      }
      :class(_) => {
        @memory.add_callback(whole, id)
        for class in @lineage(id, "") { @memory.store(class, none, only(whole)) }
      }
      :sequence | :tuple | :mapping | :iterator(_, _) | :stream | :instance(_) | :opaque => {
        if @memory.kind(id) is :instance(class) { @share_class(class, whole) }
        if @memory.kind(id) is :stream { opened.add_all(@memory.load_field(id, "name")) }
        contents = @as_data(@memory.load(id, none))
        marks.add_all(@mark_from(contents))
        waiting.extend(contents.keys())
        if @memory.kind(id) is :mapping { waiting.extend(@memory.callbacks(id).keys()) }
        for key in @read_keys_as_files(id, origin) {
          waiting.extend(@give_files_away(only(key)).keys())
        }

        whole = @memory.merge(whole, id)
      }
    }
  }

  @note_reached_names(seen, origin)

  // Any attribute of a function may now be a part of the whole, which has the later changes.
  for id in seen {
    if @memory.kind(id) is :function(_, _) and not @memory.load_rest(id).has(@memory.root(whole)) {
      @memory.store(id, none, only(whole))
    }
  }

  @memory.store(whole, none, marks)
  whole
}

// Whatever has an instance may run its methods, and they may assign its class's variables.
fn Tracer.share_class(edit self, class: ObjectId, opaque: ObjectId) {
  @memory.add_callback(opaque, class)
  for each in @lineage(class, "") {
    for name in @memory.field_names(each) {
      if not @class_defines(each, name) { @memory.store(each, name, only(opaque)) }
    }
  }
}

// Reads an opaque object, and returns what any part of it may be. Any use of it may run the
// script's functions that it has been given.
fn Tracer.touch(edit self, id: ObjectId) -> Value {
  is_calling_back = @in_use.calling_back.any(other => @memory.root(other) == @memory.root(id))
  use = (@memory.root(id), @current())

  // A coarse trace doesn't run them until they teach nothing, so it can't skip its next pass.
  is_done = not @is_coarse() and @in_use.called_back.get(use) == @memory.version()
  if @memory.has_callbacks(id) and not is_calling_back and not is_done {
    @in_use.calling_back.push(id)
    @on_use(id, (edit tracer) => {
      results = tracer.run_callbacks(id, :statement(tracer.current()))
      _ = tracer.entangle(results.union(only(id)), :derived(id))
    })

    _ = @in_use.calling_back.pop()
    @in_use.called_back[use] = @memory.version()
  }

  @memory.load(id, none).union(only(@memory.root(id)))
}

// Returns what the callbacks give. A class gives its members, whose functions become callbacks too.
fn Tracer.run_callbacks(edit self, id: ObjectId, origin: Origin) -> Value {
  var results = Value()
  for callback in @memory.callbacks(id) {
    results.add_all(
      if @memory.kind(callback) is :class(_) {
        @members(@lineage(callback, ""), none)
      } else {
        @invoke(only(callback), Invocation { origin, spread: only(id) })
      }
    )
  }

  results
}

// Lets unknown code have these objects, and returns what it may give back. There may be no call in
// the script, as for an operator. `call_unknown_code` is for one that the heading may have to name.
fn Tracer.hand_over(edit self, received: Value, origin: Origin) -> Value {
  @touch(@entangle(received, origin))
}

// The result may still be a part of what the call received, or a view of it, and the call may run
// the functions among that.
fn Tracer.hand_over_read_only(edit self, received: Value, origin: Origin) -> Value {
  reached = @inspect(received.union(@items(received.filter(id => @memory.kind(id).is_lazy()))))
  for id in reached { _ = @read_keys_as_files(id, origin) }
  for name in reached.filter(id => @looks_like_file(id)) {
    @read_files(only(name))
    @note_given_file(name)
  }

  @note_reached_names(reached, origin)
  parts = @mutable_part(reached)
  result = @new_object(:opaque, origin, parts.filter(id => not @memory.kind(id).is_callable()))
  @until_stable((edit tracer) => {
    functions = received.filter(id => tracer.memory.kind(id).is_callable())
    _ = tracer.new_object(:opaque, origin, tracer.invoke(functions, Invocation {
      origin,
      spread: result,
    }))
  })

  @roles.views.add_all(result)
  if @memory.has_unfamiliar(reached) { @memory.make_unfamiliar(result) }
  result.union(parts.filter(id => @memory.kind(id) is not :opaque))
}

fn Tracer.call_reflecting(edit self, name: Str, invocation: Invocation) -> Value {
  if name == "builtins.vars" and not invocation.positional.is_empty() {
    return @hand_over(invocation.all(), invocation.origin)
  }

  if name is "builtins.eval" | "builtins.exec" { @note_unknown_call(invocation) }
  @reflect(invocation, may_assign: name != "builtins.eval")
}

// `eval` and its like are unknown calls that receive every variable in sight.
fn Tracer.reflect(edit self, invocation: Invocation, may_assign: Bool) -> Value {
  var cells = Value(), scope: ScopeId? = @calls[@frame().call].scope
  while scope is some(at) {
    for _, variable in copy @scopes.all[at].variables {
      if not (@is_builtin(variable) and @scopes.is_unassigned(variable)) {
        cells.add(@cell_of(variable))
      }
    }

    scope = @scopes.all[at].parent
  }

  result = @hand_over(@members(cells, none).union(invocation.all()), invocation.origin)
  if may_assign {
    for cell in cells { @memory.store(cell, none, result) }
  }

  result
}
