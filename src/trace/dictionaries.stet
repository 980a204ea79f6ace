// Keeps a dictionary's keys apart from its values. A key that can change is held among the values
// too, so that whatever reaches the dictionary reaches it.
part of trace

// `items` is what a list or a Counter would take from the same source.
data Entries { keys: Value, values: Value, items: Value = Set() }

// What a loop over a mapping gets, which any change to it may decide.
fn Tracer.keys_in(edit self, id: ObjectId) -> Value {
  _ = @memory.load(id, none)
  if @memory.is_dictionary(id) { @memory.keys(id) } else { @memory.load_rest(id).union(scalar()) }
}

fn Tracer.values_in(edit self, value: Value) -> Value {
  mappings = value.filter(id => @memory.kind(id) is :mapping)
  var found = @items(value.difference(mappings))
  for id in mappings { found.add_all(@with_filler(id, @memory.load(id, none))) }
  found
}

// A key and its value. A key can't be a list or a dictionary.
fn Tracer.pair_of(edit self, mappings: Value, origin: Origin) -> Value {
  var keys = @items(mappings)
  if not mappings.all(id => @memory.is_dictionary(id)) {
    keys = keys.filter(id => @memory.kind(id) is not :sequence | :mapping).union(scalar())
  }

  pair = @new_positioned(:tuple, origin, [keys, @values_in(mappings)])
  @roles.pairs.add_all(pair)
  pair
}

fn Tracer.entries_of(edit self, mappings: Value) -> Entries {
  keys = @items(mappings)
  Entries { keys, values: @values_in(mappings), items: keys }
}

// The same, for sources that may have pairs instead.
fn Tracer.entries_in(edit self, sources: Value) -> Entries {
  own = @entries_of(sources.filter(id => @memory.kind(id) is :mapping | :opaque | :library(_)))
  pairs = @items(sources.filter(id => not @memory.is_dictionary(id)))

  // A pair from unknown code is read, and not used up.
  unknown = pairs.filter(id => @memory.kind(id) is :opaque | :library(_))
  (either, others) = (@load_item(unknown, scalar()), pairs.difference(unknown))
  Entries {
    keys: union_of([own.keys, either, @item_at(others, 0)]),
    values: union_of([own.values, either, @item_at(others, 1)]),
    items: own.items.union(pairs),
  }
}

// What `dict(…)` or `update(…)` takes from dictionaries, pairs and keywords.
fn Tracer.entries(edit self, invocation: Invocation) -> Entries {
  spread = @strings_as_filler(invocation.spread)
  var found = @entries_in(union_of(invocation.positional).union(spread))
  for name, value in invocation.keywords {
    found.keys.add(
      if name == any_keyword { scalar_id } else { @memory.make(:text(name), :anywhere) }
    )
    found.values.add_all(value)
  }

  found
}

// Gives a mapping the keys of these entries, and returns what it has to hold.
fn Tracer.take_keys(edit self, id: ObjectId, entries: Entries) -> Value {
  @memory.add_keys(id, entries.keys)
  held = @mutable_part(entries.keys).union(entries.values)
  if @memory.is_dictionary(id) { held } else { held.union(entries.items) }
}

fn Tracer.new_mapping(edit self, origin: Origin, entries: Entries) -> Value {
  @new_object(:mapping, origin, @take_keys(@memory.make(:mapping, origin), entries))
}

// As `dict(…)` or `Counter(…)`.
fn Tracer.tabulate(edit self, name: Str, invocation: Invocation) -> Value {
  origin = invocation.origin
  if name == "collections.Counter" { @memory.make_loose(origin) }
  entries = @entries(invocation)
  filler = @filler_for(@memory.make(:mapping, origin), entries.values)
  @new_object(:mapping, origin, filler).union(@new_mapping(origin, entries))
}

fn Tracer.new_defaultdict(edit self, invocation: Invocation) -> Value {
  others = invocation.positional.last_items(max(invocation.positional.size - 1, 0))
  id = @memory.make(:mapping, invocation.origin)
  @memory.fill(id, none, @take_keys(id, @entries(Invocation { ..invocation, positional: others })))
  for factory in invocation.argument(0) { @memory.add_callback(id, factory) }
  only(id)
}
