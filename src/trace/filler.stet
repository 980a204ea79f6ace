// The filler, which lets the trace be cautious about what's kept and still exact about what's
// listed.
//
// To be safe, a dictionary is taken to hold some scalar besides the values that it was given, as
// the None that `get` may return. If that were the usual scalar, opening each of `pits.values()`
// would list "a name worked out" beside the names that are written there. So it's a second scalar,
// the filler. It keeps whatever the usual one would, and is never the name of an input.
//
// Only this file tells the two apart. Elsewhere, ask one of its questions, and don't look for
// either id.
part of trace

// Where it comes from

// What a mapping is taken to hold besides these values. That's the usual scalar after all if one of
// them is worked out, or if it may be no dictionary.
fn Tracer.filler_for(self, mapping: ObjectId, values: Value) -> Value {
  is_exact = @memory.is_dictionary(mapping) and not values.any(id => @memory.kind(id) is :ending(_))
  only(if is_exact { filler_id } else { scalar_id })
}

fn Tracer.with_filler(self, mapping: ObjectId, values: Value) -> Value {
  values.union(@filler_for(mapping, values))
}

// For what's spread into `dict(…)`. A string has no pairs, so it's a keyword's value, and taking it
// apart mustn't make a name that's worked out.
fn Tracer.strings_as_filler(self, spread: Value) -> Value {
  Set.of(spread.map(id => if @memory.kind(id) is :text(_) { filler_id } else { id }))
}

// How it's passed on

// An item or an attribute of something that can't change.
fn scalar_from(id: ObjectId) -> Value {
  only(if is_filler(id) { id } else { scalar_id })
}

// The end of a name that's made from an object whose text isn't known.
fn Tracer.unknown_ending(self, id: ObjectId) -> ObjectId {
  if @counts_as_filler(id) { filler_id } else { scalar_id }
}

// For what's spread into a call, taken as the argument at one position. A keyword may take that
// place instead, as in `read_csv(filepath_or_buffer=input(), **options)`, so the name may be any.
fn filler_as_worked_out(spread: Value) -> Value {
  if spread.has(filler_id) { spread.union(scalar()) } else { spread }
}

// Questions about what's kept, for which it's a scalar like any other

fn may_be_none(value: Value) -> Bool { value.has(scalar_id) or value.has(filler_id) }

// The names whose files may be read or written. What's used as a name isn't a list, though
// `names[key]` alone might be.
fn Tracer.names_to_trace(self, value: Value) -> Value {
  names = value.filter(id => @memory.kind(id) is not :sequence)
  if names.is_empty() { scalar() } else { names }
}

// Questions about what's listed, for which it isn't there

fn may_be_worked_out(names: Value) -> Bool { names.has(scalar_id) }

fn Tracer.names_to_list(self, value: Value) -> Value {
  if not value.has(filler_id) { return @names_to_trace(value) }
  names = value.filter(id => not @counts_as_filler(id))
  if names.is_empty() { names } else { @names_to_trace(names) }
}

fn is_filler(id: ObjectId) -> Bool { id == filler_id }

// A dictionary is no name either, and a deep copy is taken to be among its own values.
fn Tracer.counts_as_filler(self, id: ObjectId) -> Bool {
  is_filler(id) or @memory.is_dictionary(id)
}
