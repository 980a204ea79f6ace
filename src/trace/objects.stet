// What reading, indexing, looping over and combining do to each kind of object.
part of trace

// With more possible keys than this, a subscript is treated as if its key were unknown.
const most_keys_told_apart = 16

fn Tracer.origin(self, id: ExprId) -> Origin { :expression(id, @frame().call) }

fn Tracer.new_object(edit self, kind: Kind, origin: Origin, contents: Value) -> Value {
  id = @memory.make(kind, origin)
  @memory.fill(id, none, contents)
  only(id)
}

// Makes an object that may be a list or a dictionary.
fn Tracer.new_loose(edit self, origin: Origin, contents: Value) -> Value {
  @memory.make_loose(origin)
  @new_object(:mapping, origin, contents)
}

fn position_key(position: Int) -> Text { "#{position}" }

// Makes an object that keeps its parts apart.
fn Tracer.new_positioned(edit self, kind: Kind, origin: Origin, parts: [Value]) -> Value {
  id = @memory.make(kind, origin)
  for position, value in parts { @memory.fill(id, position_key(position), value) }
  only(id)
}

fn Tracer.mutable_part(self, value: Value) -> Value {
  value.filter(id => not @memory.kind(id).is_immutable())
}

// Whether all that a value may be is a string that's written out, and that passes the test.
fn Tracer.all_strings(self, value: Value, passes: fn(Str) -> Bool) -> Bool {
  value.all(id => @memory.kind(id) is :text(text) and passes(text))
}

// The strings that a value may be, or a single none if it may be anything else.
fn Tracer.keys_of(self, value: Value) -> List<Text?> {
  if not 1 <= value.size <= most_keys_told_apart { return [none] }
  var keys = List<Text?>()
  for id in value {
    :text(text) = @memory.kind(id) else return [none]
    keys.push(text)
  }

  keys
}

// Reads an object, and returns what it leads to.
fn Tracer.contents(edit self, id: ObjectId) -> Value {
  match @memory.kind(id) {
    :scalar | :text(_) | :ending(_) | :library(_) | :cell | :data_mark => Value()
    :function(_, _) | :class(_) | :bound(_, _) | :wrapped(_, _) | :super(_) => Value()
    :sequence | :tuple | :mapping | :iterator(_, _) | :generator(_, _) | :stream | :instance(_) =>
      @memory.load(id, none)
    :opaque => @touch(id)
    :method(receiver, _) | :view(_, receiver) => only(receiver)
  }
}

// Reads the objects themselves, as `len` or `if` does, and not what's inside their items.
fn Tracer.glance(edit self, value: Value) {
  for id in @as_data(value) {
    inside = @as_data(@contents(id))  // A set's size turns on any input that's in it.

    // As in `len(totals.items())`.
    if @memory.kind(id) is :iterator(:paired, _) | :view(_, _) { @glance(inside) }
  }
}

// Reads everything that a value leads to, and returns all of it.
fn Tracer.inspect(edit self, value: Value) -> ignorable Value {
  var seen = Value(), waiting = @as_data(value).keys()
  while waiting.pop() is some(id) {
    if not seen.add(id) { continue }
    if @memory.kind(id) is :instance(class) { @describe(id, class) }
    waiting.extend(@as_data(@contents(id)).keys())
  }

  seen
}

// What a loop over the value may get.
fn Tracer.items(edit self, value: Value) -> Value {
  iterators = @as_data(@iterators_among(value))
  var found = Value()
  for id in @as_data(value) {
    @check_work()
    found.add_all(match @memory.kind(id) {
      :scalar | :text(_) | :ending(_) => scalar_from(id)
      :sequence | :tuple | :instance(_) => @memory.load(id, none)
      :mapping => @keys_in(id)
      :view(:keys, mapping) => @items(only(mapping))
      :view(:values, mapping) => @values_in(only(mapping))
      :data_mark => @part_of_data()
      :opaque => {
        if iterators.has(id) { @memory.store(id, none, Set()) }
        @touch(id)
      }
      :iterator(flavor, source_count) => @advance(id, flavor, source_count)
      :generator(code, call) => @resume(id, code, call)
      :stream => {
        @use_stream(id)
        scalar()
      }
      else => Value()  // Python would refuse to loop over it.
    })
  }

  found
}

// What a loop may use up.
fn Tracer.iterators_among(self, value: Value) -> Value {
  value.filter(id => match @memory.kind(id) {
    :opaque => true
    :library(name) => known.may_be_iterator(name)
    else => @memory.kind(id).is_lazy()
  })
}

// What the target at one position gets, when a value is unpacked.
fn Tracer.item_at(edit self, value: Value, position: Int) -> Value {
  var found = @items(value.filter(id => @memory.kind(id) is not :tuple))
  for id in value {
    if @memory.kind(id) is :tuple { found.add_all(@memory.load(id, position_key(position))) }
  }

  found
}

fn Tracer.load_item(edit self, given: Value, key: Value, origin: Origin = :anywhere) -> Value {
  @inspect(key)
  environment = @library("os.environ")
  if given == environment {
    @note_named(:environment, key, origin)
    @rely_on_environment()
    return scalar()
  }

  var found = Value()
  for id in @as_data(given) {
    match @memory.kind(id) {
      :scalar | :text(_) | :ending(_) => found.add_all(scalar_from(id))
      :mapping => {
        if @memory.has_callbacks(id) { @add_missing_key(id, key) }
        found.add_all(@look_up_key(id, key))
      }
      :sequence | :tuple | :instance(_) => found.add_all(@memory.load(id, none))
      :data_mark => found.add_all(@part_of_data())
      :opaque => found.add_all(@touch(id))
      else => {}  // Python would refuse to index it.
    }
  }

  found
}

// Reading a defaultdict may change it.
fn Tracer.add_missing_key(edit self, id: ObjectId, key: Value) {
  origin = Origin.statement(@current())
  @store_item(only(id), key, @invoke(@memory.callbacks(id), Invocation { origin }), origin)
}

// For a format, which may look up any key.
fn Tracer.add_missing_keys(edit self, value: Value) {
  for id in value {
    if @memory.kind(id) is :mapping and @memory.has_callbacks(id) { @add_missing_key(id, scalar()) }
  }
}

fn Tracer.inherit_factories(edit self, heir: ObjectId, originals: Value) {
  for id in originals {
    if @memory.kind(id) is not :mapping { continue }
    for factory in @memory.callbacks(id) { @memory.add_callback(heir, factory) }
  }
}

// The containers that a key may cut, and not index, though it isn't written with a colon.
fn Tracer.lists_cut_by(self, key: Value, containers: Value) -> Value {
  may_be_slice = @memory.has_unfamiliar(key) or key.any(id => match @memory.kind(id) {
    :library(name) => known.behavior_of(name) is :unknown
    else => @survey.makes_slices and not @memory.kind(id).is_immutable()
  })

  if not may_be_slice { return Set() }
  containers.filter(id => match @memory.kind(id) {
    :opaque => false  // Any part of it is itself.
    :library(name) => known.behavior_of(name) is not :unknown
    else => not @memory.is_dictionary(id)
  })
}

// Most such keys aren't slices, so one object stands for all that they may cut from a list.
fn Tracer.possible_cuts(edit self, lists: Value) -> Value {
  var found = lists.filter(id => @roles.cuts.has(id))
  for id in lists.difference(found) { found.add_all(@load_slice(only(id), :cut(id))) }
  @roles.cuts.add_all(found)
  found
}

fn Tracer.load_slice(edit self, container: Value, origin: Origin) -> Value {
  // A known library's table, such as `calendar.month_name`, can't change, but a slice of it can.
  is_table = container.any(id => {
    @memory.kind(id) is :library(name) and known.behavior_of(name) is not :unknown
  })

  var found = if is_table { @new_object(:sequence, origin, scalar()) } else { Value() }
  for id in @as_data(container) {
    found.add_all(match @memory.kind(id) {
      :sequence | :tuple | :mapping | :instance(_) => @copy_of(only(id), origin)
      else => @load_item(only(id), scalar())
    })
  }

  found
}

fn Tracer.store_item(edit self, container: Value, key: Value, value: Value, origin: Origin) {
  @inspect(key)
  @note_assigned(container)
  entry = Entries { keys: key, values: value }
  for id in @as_data(container) {
    match @memory.kind(id) {
      :opaque => _ = @hand_over(only(id).union(key).union(value), origin)
      :mapping => {
        held = @take_keys(id, entry)
        for name in @keys_of(key) { @memory.store(id, name, held) }
      }
      :sequence => {
        _ = @memory.load_rest(id)  // It has to be long enough.
        @memory.store(id, none, value)
      }
      else => {}  // Python would refuse to change it.
    }
  }
}

// Whether the script's own code may define what an operator does to this object.
fn Tracer.runs_script_code(self, id: ObjectId) -> Bool {
  @memory.kind(id) is :opaque and @memory.has_callbacks(id)
}

fn Tracer.operate(edit self, operator: Str, given: [Value], origin: Origin) -> Value {
  var operands = List<Value>()
  for operand in given { operands.push(@as_data(operand)) }
  if operator == "Is" { return scalar() }

  var reached = List<Value>()
  for operand in operands {
    if operator == "Not" { @glance(operand) } else { reached.push(@inspect(operand)) }
  }

  // `a in b` uses an iterator up.
  if operator == "In" { @inspect(@items(@iterators_among(union_of(given[1..])))) }

  if operator == "Mod" { @add_missing_keys(operands[operands.size - 1]) }

  all = union_of(operands)
  if all.any(id => @runs_script_code(id)) { return @hand_over(all, origin) }

  var found = if operator is "Add" | "Div" {
    @endings(operands[operands.size - 1])
  } else if operator is "Mod" | "Format" {
    @respelled(union_of(reached))
  } else if operator == "BitOr" and all.all(id => @memory.kind(id).is_container()) {
    Value()
  } else {
    scalar()
  }

  if operator is "Not" | "In" | "Format" { return found }

  // A dictionary's keys can be combined with anything that can be looped over.
  is_for_sets = operator is "Sub" | "BitOr" | "BitAnd" | "BitXor"
  containers = operands.map(operand => operand.filter(id => {
    kind = @memory.kind(id)
    kind.is_container() or (is_for_sets and (kind.is_lazy() or kind is :text(_)))
  }))

  if all.any(id => @memory.kind(id) is :opaque) {
    // The result is new, but `+` on lists shares their items, and so does `-` on sets.
    is_sharing = operator is "Add" | "Mult" | "BitOr" | "BitAnd"
      or (is_for_sets and union_of(containers).any(id => @memory.kind(id) is not :mapping))

    shared = if is_sharing { all.union(@items(union_of(containers))) } else { Value() }
    made = @new_object(:opaque, origin, @mutable_part(shared))
    if @memory.has_unfamiliar(all) { @memory.make_unfamiliar(made) }
    found.add_all(made)
  }

  // A number can't be added to a list, but some tuples, such as `partition`'s, are taken as
  // scalars.
  is_joined = operator == "Mult"
    or containers.all(each => not each.is_empty())
    or (operator == "Add" and all.any(id => @memory.kind(id) is :tuple))

  if is_joined and operator != "Compare" { found.add_all(@copy_of(union_of(containers), origin)) }
  found
}

// A new container with the items of these ones.
fn Tracer.copy_of(edit self, containers: Value, origin: Origin) -> Value {
  if containers.is_empty() { return Set() }
  if not containers.any(id => @memory.kind(id) is :mapping) {
    return @new_object(:sequence, origin, @items(containers))
  }

  @inherit_factories(@memory.make(:mapping, origin), containers)
  if not containers.all(id => @memory.is_dictionary(id)) { @memory.make_loose(origin) }
  @new_mapping(origin, @entries_of(containers))
}

// As in `a += b`, which changes a list but replaces a number.
fn Tracer.operate_in_place(
  edit self,
  operator: Str,
  left: Value,
  right: Value,
  origin: Origin,
) -> Value {
  objects = @as_data(left)
  changed = objects.filter(id => @memory.kind(id) is :sequence | :mapping | :opaque)
  for id in changed {
    if @runs_script_code(id) or @roles.views.has(id) {
      _ = @hand_over(only(id).union(right), origin)
    }

    _ = @contents(id)
    @memory.store(id, none, match @memory.kind(id) {
      :sequence => @items(right)
      :mapping => @take_keys(id, @entries_in(right))
      else => {
        // An opaque operand is usually a number or a column, which adding doesn't use up.
        looped = right.filter(each => @memory.kind(each) is not :opaque | :library(_))
        @mutable_part(@take_keys(id, @entries_in(looped))).union(right)
      }
    })
  }

  replaced = @operate(operator, [objects.difference(changed), right], origin)
  union_of([changed, replaced, @mark_from(left)])
}
