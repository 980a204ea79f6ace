// The script's own classes. One that changes how Python treats its instances, as by defining
// `__add__` or having a base from a library, is handed over to the rules for unknown code.
part of trace

const plain_special_names = ["__init__", "__post_init__", "__repr__", "__str__", "__slots__"]

fn is_special(name: Str) -> Bool {
  name.starts_with("__")
    and name.ends_with("__")
    and not plain_special_names.any(each => each == name)
}

// Whether the script adds a special method to a class, or takes a method away, after it's defined.
fn reshapes_classes(script: Script) -> Bool {
  script.steps.any(step => match step.action {
    :assign(targets, _) => targets.any(target => {
      script.expressions[target] is :attribute(_, name) and exposes_workings(name)
    })
    :delete(targets) => targets.any(target => {
      script.expressions[target] is :attribute(_, name) and defines_function(script, name)
    })
    else => false
  })
}

fn defines_function(script: Script, name: Str) -> Bool {
  script.steps.any(step => {
    step.action is :define_function(target, _, _) and script.name_at(target) == name
  })
}

fn Tracer.bases_of(edit self, class: ObjectId) -> ObjectId { @memory.make(:cell, :derived(class)) }

fn Tracer.run_class(edit self, id: StepId, run: Fact) {
  :define_class(target, given, decorators) = @script.steps[id].action else panic("it's a class")
  wrappers = @evaluate_each(decorators)
  bases = @evaluate_arguments(given, @origin(target))
  class = @memory.make(:class(id), @origin(target))
  script_bases = bases.all().filter(base => @memory.kind(base) is :class(_))
  @memory.fill(@bases_of(class), none, script_bases)
  if bases.all().any(base => @memory.kind(base) is :library("typing.NamedTuple")) {
    @roles.records.add(class)
  }

  if not given.is_empty() or not decorators.is_empty() { @tie_fields(id) }

  members = @run_class_body(id, run)
  var is_plain = not @survey.reshapes_classes
    and bases.keywords.is_empty()
    and bases.all().all(base => @is_plain_base(base))
  var is_watched = @survey.lists_subclasses
    or bases.keyword("metaclass").has_any(script_bases)
    or bases.all().any(base => @may_watch(base))
  for name, binding in members {
    @switch_to(binding.source)
    @memory.store(class, short_name(name), binding.holds)
    if is_special(name) or binding.holds.any(member => @runs_script_code(member)) {
      is_plain = false
    }

    if binding.holds.any(member => @has_watcher(member)) { is_watched = true }
  }

  if is_watched
      or members.has("__init_subclass__")
      or members.has("__set_name__")
      or bases.all().any(base => @memory.kind(base) is :library("builtins.type"))
      or union_of(bases.positional).any(base => @memory.kind(base) is :library("abc.ABCMeta")) {
    if @roles.watchers.add(class) { @memory.note_growth() }
  }

  @switch_to(run)
  parts = bases.all().difference(script_bases).union(only(class))
  value = if is_watched {
    // A metaclass, `__init_subclass__` or `__set_name__` gets the class as soon as it's made.
    @hand_over(parts.union(@subclass_lists(bases.all())), :derived(class))
  } else if is_plain {
    only(class)
  } else {
    only(@entangle(parts, :derived(class)))
  }

  @assign(target, @decorate(value, decorators, wrappers))
}

// A record's fields are its constructor's parameters.
fn Tracer.tie_fields(edit self, class: StepId) {
  for child in @script.steps[class].children {
    if @script.steps[child].action is :annotate(_, _, _) { @memory.ledger.need(class, child) }
  }
}

// As `dataclass` does, which gives the class a constructor.
fn Tracer.make_record(edit self, class: ObjectId) {
  @roles.records.add(class)

  // A class that's been handed over to the rules for unknown code is its opaque object's callback.
  for each in @memory.callbacks(class).union(only(class)) {
    :class(some(step)) = @memory.kind(each) else continue
    @tie_fields(step)
    @memory.store(class, "__init__", Set())
  }
}

fn Tracer.call_dataclass(edit self, name: Str, classes: Value) -> Value {
  for class in classes { @make_record(class) }
  if classes.is_empty() { @library(name) } else { classes }  // As in `@dataclass(frozen=True)`.
}

fn Tracer.new_named_tuple(edit self, invocation: Invocation) -> Value {
  @inspect(invocation.all().union(@items(invocation.all())))
  class = @new_object(:class(none), invocation.origin, @items(invocation.keyword("defaults")))
  @roles.records.add_all(class)
  class
}

// Whether a base or a metaclass may run some code for each class that's made from it.
fn Tracer.may_watch(self, base: ObjectId) -> Bool {
  match @memory.kind(base) {
    :library(name) => known.behavior_of(name) is :unknown or name.starts_with("enum.")
    :opaque =>
      @has_watcher(base) or not @memory.callbacks(base).any(id => @memory.kind(id) is :class(_))
    :function(_, _) | :bound(_, _) => true
    else => false
  }
}

fn Tracer.has_watcher(self, id: ObjectId) -> Bool { @memory.callbacks(id).has_any(@roles.watchers) }

// Where the bases that come from libraries keep their subclasses, if the script ever asks.
fn Tracer.subclass_lists(edit self, bases: Value) -> Value {
  var found = Value()
  for base in bases {
    if @survey.lists_subclasses and @memory.kind(base) is :library(name) {
      found.add(@library_state(name))
    }
  }

  found
}

fn Tracer.is_plain_base(self, base: ObjectId) -> Bool {
  @memory.kind(base) is :class(_) | :library("builtins.object" | "abc.ABC" | "typing.NamedTuple")
}

fn Tracer.run_class_body(edit self, id: StepId, run: Fact) -> Map<Text, Binding> {
  call = @inline_call(:step(id), :statement(run))
  @memory.ledger.need(run, @calls[call].fact)
  @memory.ledger.need(@calls[call].fact, run)
  @enter(call)
  @run_clause(id, :body)
  state = @frame().state
  @leave()

  var members = Map<Text, Binding>()
  for name, variable in @scopes.all[@calls[call].scope].variables {
    // The body raises.
    binding = state.variables.get(@scopes.variables[variable].position) else continue
    if binding.source != no_fact { members[name] = binding }
  }

  members
}

// A class can't have instances unless it overrides each abstract method, even one that's never
// used.
fn Tracer.tie_overrides(edit self) {
  for id, step in @script.steps {
    :define_function(target, _, decorators) = step.action else continue
    if not decorators.any(each => @script.last_name(each).starts_with("abstract")) { continue }
    for class, scope in @scopes.inside_step {
      if @scopes.all[scope].kind is not :class { continue }
      member = @scopes.all[scope].variables.get(@script.name_at(target)) else continue
      for binder in @scopes.variables[member].binders {
        @memory.ledger.need_if_both(id, class, binder)
      }
    }
  }
}

fn Tracer.class_defines(self, class: ObjectId, name: Str) -> Bool {
  :class(some(id)) = @memory.kind(class) else return false
  @script.steps[id].children.any(child => {
    @script.steps[child].action is :define_function(target, _, _)
      and @script.name_at(target) == name
  })
}

// The class and its bases, but not those above one that overrides a method of this name.
fn Tracer.lineage(edit self, class: ObjectId, name: Str) -> Value {
  is_private = name.starts_with("__") and not name.ends_with("__")  // Each class has its own.
  var found = Value(), waiting: List<ObjectId> = [class]
  while waiting.pop() is some(id) {
    if found.add(id) and (is_private or not @class_defines(id, name)) {
      waiting.extend(@memory.load_rest(@bases_of(id)).keys())
    }
  }

  found
}

fn Tracer.members(edit self, classes: Value, name: Text?) -> Value {
  var found = Value()
  for class in classes { found.add_all(@memory.load(class, name)) }
  found
}

// Turns members of a class into what an attribute of `owner` gives, which is it or an instance.
fn Tracer.bind_members(edit self, members: Value, owner: ObjectId, class: ObjectId) -> Value {
  var found = Value()
  for member in members {
    found.add_all(match @memory.kind(member) {
      :function(_, _) if owner != class => only(@memory.make(:bound(member, owner), :anywhere))
      :wrapped(:static_method, function) => only(function)
      :wrapped(:class_method, function) => only(@memory.make(:bound(function, class), :anywhere))
      :wrapped(:property, getter) if owner != class => {
        @invoke(only(getter), Invocation {
          origin: :statement(@current()),
          positional: [only(owner)],
        })
      }
      else => only(member)
    })
  }

  found
}

fn Tracer.class_attribute(edit self, owner: ObjectId, class: ObjectId, name: Str) -> Value {
  @bind_members(@members(@lineage(class, name), name), owner, class)
}

fn Tracer.is_record(edit self, class: ObjectId) -> Bool {
  @lineage(class, "").has_any(@roles.records)
}

fn Tracer.instance_attribute(edit self, id: ObjectId, class: ObjectId, name: Str) -> Value {
  // A record's positional arguments may be any of its fields, but aren't its methods.
  is_method = @lineage(class, name).any(each => @class_defines(each, name))
  own = if is_method { @memory.load_field(id, name) } else { @memory.load(id, name) }
  own.union(@class_attribute(id, class, name))
}

// Python's order of bases isn't worked out, so any other definition of the name may be the next.
fn Tracer.super_attribute(edit self, owner: ObjectId, name: Str) -> Value {
  class = match @memory.kind(owner) {
    :instance(class) => class
    :class(_) => owner
    else => return @load_attribute(only(owner), name)
  }

  running = @calls[@frame().call].function
  @bind_members(
    @members(@lineage(class, ""), name).filter(member => member != running),
    owner,
    class,
  )
}

fn Tracer.call_super(edit self, invocation: Invocation) -> Value {
  owners = invocation.positional.get(1)
    else @memory.load_field(@arguments_of(@frame().call), position_key(0))
  var found = Value()
  for owner in owners {
    if @memory.kind(owner) is not :super(_) { found.add(@memory.make(:super(owner), :anywhere)) }
  }

  found
}

fn Tracer.instantiate(edit self, class: ObjectId, invocation: Invocation) -> Value {
  id = @memory.make(:instance(class), invocation.origin)
  _ = @invoke(@class_attribute(id, class, "__init__"), Invocation {
    ..invocation,
    is_result_used: false,
  })

  if not @is_record(class) { return only(id) }

  @memory.fill(id, none, union_of(invocation.positional).union(invocation.spread))
  for name, value in invocation.keywords { @memory.fill(id, name, value) }
  for each in @lineage(class, "") {
    :class(some(step)) = @memory.kind(each) else continue
    for child in @script.steps[step].children {
      :annotate(target, _, some(_)) = @script.steps[child].action else continue
      name = @script.last_name(target)
      @memory.fill(id, name, @memory.load_field(each, name))
    }
  }

  follow_up = Invocation {
    origin: invocation.origin,
    spread: invocation.all(),
    is_result_used: false,
  }

  _ = @invoke(@class_attribute(id, class, "__post_init__"), follow_up)
  only(id)
}

// Runs what printing an instance may run.
fn Tracer.describe(edit self, id: ObjectId, class: ObjectId) {
  for name in ["__str__", "__repr__"] {
    _ = @invoke(@class_attribute(id, class, name), Invocation { origin: :statement(@current()) })
  }
}

// As `inspect`, for a pattern or a format that may name any attribute, such as a property.
fn Tracer.inspect_attributes(edit self, value: Value) -> ignorable Value {
  var reached = @inspect(value), done = Value()
  while done.size < reached.size {
    for id in reached.difference(done) {
      done.add(id)
      class = match @memory.kind(id) {
        :instance(class) => class
        :class(_) => id
        else => continue
      }

      members = @members(@lineage(class, ""), none)
      reached.add_all(@inspect(@bind_members(members, id, class)))
    }
  }

  reached
}

fn Tracer.wrap_member(edit self, wrapper: Wrapper, invocation: Invocation) -> Value {
  if invocation.positional.size != 1 or not invocation.keywords.is_empty() {
    return @hand_over(invocation.all(), invocation.origin)
  }

  var found = Value()
  for function in invocation.positional[0] {
    is_known = @memory.kind(function) is :function(_, _)
    found.add(
      if is_known { @memory.make(:wrapped(wrapper, function), :anywhere) } else { function }
    )
  }

  found
}

// As `type(value)`. A builtin type is taken as a constant.
fn Tracer.type_of(edit self, invocation: Invocation) -> Value {
  if invocation.positional.size != 1 { return @hand_over(invocation.all(), invocation.origin) }
  objects = @as_data(invocation.positional[0])
  Set.of(objects.map(id => match @memory.kind(id) {
    :instance(class) => class
    :opaque | :data_mark => id
    else => scalar_id
  }))
}
