// Reading and assigning attributes.
part of trace

const most_library_names = 4

// The distinct objects whose attribute is wanted. In a loop, `node = node.next` would make longer
// names in a library without end, so past a few, each stands for its library's state.
fn Tracer.owners(edit self, value: Value) -> Value {
  if value.count(id => @memory.kind(id) is :library(_)) <= most_library_names {
    return @memory.roots(value)
  }

  var found = @mark_from(value)
  for id in value {
    owner = if @memory.kind(id) is :library(name) { @library_state(name) } else { id }
    found.add(@memory.root(owner))
  }

  found
}

// Inside a class Pit, `__wet` is short for `_Pit__wet`, so both are known by the short name.
fn short_name(name: Str) -> Text {
  if not name.starts_with("_") or name.starts_with("__") or name.ends_with("__") { return name }
  (_, some(rest)) = name.cut_text("__") else return name
  "__{rest}"
}

// Whether an attribute of a class, an instance or a function leads into Python's own workings, as
// `__dict__` and `__bases__` do. Its owner is then handed over to the rules for unknown code.
fn exposes_workings(name: Str) -> Bool {
  if name is "mro" | "_make" | "_replace" | "_asdict" { return true }
  is_special(name) and not is_label(name)
}

// Whether Python itself gives a class this attribute, which only has strings that describe it.
fn is_label(name: Str) -> Bool {
  name is "__name__" | "__qualname__" | "__module__" | "__doc__" | "_fields" | "_field_defaults"
}

fn Tracer.load_attribute(edit self, owner: Value, spelling: Str) -> Value {
  name = short_name(spelling)
  @rely_on_descriptions(name)
  var found = if is_label(name) { scalar() } else { Value() }
  for id in @owners(owner) {
    found.add_all(match @memory.kind(id) {
      :scalar | :text(_) | :ending(_) if known.path_method_of(name) is not none => @method(id, name)
      :scalar | :text(_) | :ending(_) if name == "suffixes" =>
        @new_object(:sequence, :statement(@current()), scalar())
      :text(_) | :ending(_) if name == "name" => @respelled(only(id))
      :scalar | :text(_) | :ending(_) | :cell => scalar_from(id)
      :library(library) => {
        @memory.rely_on_changes(@imports_of("{library}.{name}"))
        @library_member("{library}.{name}")
      }
      :data_mark => @part_of_data()

      // An opaque object's attribute loses its name. If `norm(0, 1).rvs` is passed on and called
      // later, only this name from scipy still shows that the call draws random numbers.
      :opaque if name == "rvs" => @touch(id).union(@library("scipy.stats.rv_frozen.rvs"))
      :opaque => @touch(id)
      :instance(class) if name == "__class__" => only(class)
      :function(_, _) if name == "__wrapped__" => @wrapped_functions().union(@memory.load(id, name))
      :function(_, _) if exposes_workings(name) =>
        @hand_over(@memory.load(id, none).union(only(id)), :derived(id))
      :class(_) | :instance(_) | :super(_) if exposes_workings(name) =>
        @hand_over(only(id), :derived(id))
      :class(_) => @class_attribute(id, id, name)
      :instance(class) => @instance_attribute(id, class, name)
      :super(owner_id) => @super_attribute(owner_id, name)
      :function(_, _) => @members(@wrapped_functions().union(only(id)), name).union(scalar())
      :view(_, mapping) if name == "mapping" => only(mapping)
      :sequence | :tuple | :mapping | :view(_, _) => @method(id, name)
      :iterator(:parsed, _) => @items(only(id))  // A CSV reader's `fieldnames` reads a row.
      :stream => {
        @memory.rely_on_changes(id)
        @method(id, name).union(scalar())
      }
      :iterator(_, _) | :generator(_, _) | :method(_, _) | :bound(_, _) | :wrapped(_, _) =>
        @hand_over(only(id), :derived(id))
    })
  }

  found
}

// Those that `functools.wraps` has had. Any function may have been given their attributes.
fn Tracer.wrapped_functions(edit self) -> Value { @memory.load_rest(@record_of(:wrapped)) }

fn Tracer.call_wraps(edit self, functions: Value) -> Value {
  @memory.fill(@record_of(:wrapped), none, functions)
  @library(known.identity)
}

fn Tracer.method(edit self, receiver: ObjectId, name: Str) -> Value {
  only(@memory.make(:method(receiver, name), :anywhere))
}

// Loads an attribute that's about to be called.
fn Tracer.load_method(edit self, owner: Value, name: Str) -> Value {
  var found = Value()
  for id in @owners(owner) {
    kind = @memory.kind(id)

    // A named tuple has a tuple's methods.
    if kind is :instance(class) and name is "count" | "index" and @is_record(class) {
      found.add_all(@method(id, name))
    }

    found.add_all(
      if kind.is_immutable() {
        is_path = known.path_method_of(name) is not none or @looks_like_file(id)
        @method(if is_path { id } else { scalar_id }, name)
      } else if kind is :opaque | :stream | :data_mark {
        @method(id, name)
      } else {
        @load_attribute(only(id), name)
      }
    )
  }

  found
}

fn Tracer.store_attribute(edit self, owner: Value, name: Str, value: Value, origin: Origin) {
  @note_assigned(owner)

  // A function that unknown code has had keeps its attributes in that opaque object.
  var holders = Value()
  for id in owner {
    opaque = if @memory.kind(id) is :function(_, _) { @memory.load_rest(id) } else { Value() }
    holders.add_all(if opaque.is_empty() { only(id) } else { opaque })
  }

  for id in @memory.roots(holders) {
    match @memory.kind(id) {
      :scalar | :text(_) | :ending(_) | :cell | :data_mark => {}
      :function(_, _) | :class(_) | :instance(_) if not exposes_workings(name) =>
        @memory.store(id, short_name(name), value)
      :library(library) =>
        _ = @hand_over(only(@library_state("{library}.{name}")).union(value), origin)
      else => _ = @hand_over(only(id).union(value), origin)
    }
  }
}
