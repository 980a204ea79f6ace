// Reading and assigning attributes.
part of trace

fn Tracer.load_attribute(edit self, owner: Value, name: Str) -> Value {
  var found = Value()
  for id in @memory.roots(owner) {
    found.add_all(match @memory.kind(id) {
      :scalar | :text(_) | :cell => scalar()
      :library(library) => @library_member("{library}.{name}")
      :opaque => @touch(id)
      :function(_, _) => @memory.load_field(id, name).union(scalar())
      :sequence | :tuple | :mapping => @method(id, name)
      :iterator(_, _) | :generator(_, _) | :method(_, _) => @call_unknown(only(id), :derived(id))
    })
  }

  found
}

fn Tracer.method(edit self, receiver: ObjectId, name: Str) -> Value {
  only(@memory.make(:method(receiver, name), :anywhere))
}

// Loads an attribute that's about to be called.
fn Tracer.load_method(edit self, owner: Value, name: Str) -> Value {
  others = @mutable_part(owner)
  found = @load_attribute(others, name)
  if others.size < owner.size { found.union(@method(scalar_id, name)) } else { found }
}

fn Tracer.store_attribute(edit self, owner: Value, name: Str, value: Value, origin: Origin) {
  for id in @memory.roots(owner) {
    match @memory.kind(id) {
      :scalar | :text(_) | :cell => {}
      :function(_, _) => @memory.store(id, name, value)
      :library(library) =>
        _ = @call_unknown(only(@library_state("{library}.{name}")).union(value), origin)
      else => _ = @call_unknown(only(id).union(value), origin)
    }
  }
}
