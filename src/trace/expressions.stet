// Traces expressions, and the targets that they're assigned to.
part of trace

fn Tracer.evaluate(edit self, id: ExprId) -> Value {
  origin = @origin(id)
  match @script.expressions[id] {
    :name(name) => {
      @rely_on_own_description(name)
      @read_variable(@scopes.variable_at[id])
    }
    :constant(_) => scalar()
    :string(text) => {
      @rely_on_descriptions(text)
      only(@memory.make(:text(text), :anywhere))
    }
    :slice(parts) => @compute(@evaluate_all(parts))
    :formatted(parts) => {
      pieces = @evaluate_each(parts)
      _ = @compute(union_of(pieces))
      written =
        parts.map(part => if @script.expressions[part] is :string(text) { text } else { "" })
      @endings(pieces.last() else scalar(), of_query: reads_as_query(written.join(" ")))
    }
    :operator(operator, parts) => @operate(operator, @evaluate_each(parts), origin)
    :subscript(container, key) => @evaluate_subscript(container, key, origin)
    :choice(test, options) => {
      if test is some(condition) { @test(condition) }
      value = @evaluate_all(options)
      if test is none { @glance(value) }
      value
    }
    :tuple(parts) if @has_star(parts) => @new_object(:tuple, origin, @evaluate_all(parts))
    :tuple(parts) => @new_positioned(:tuple, origin, @evaluate_each(parts))
    :sequence(parts) => @new_object(:sequence, origin, @evaluate_all(parts))
    :mapping(entries) => @evaluate_mapping(entries, origin)
    :starred(part) => @items(@evaluate(part))
    :named(target, source) => {
      value = @evaluate(source)
      @maybe_write_variable(@scopes.variable_at[target], value)  // `a and (b := c)` may skip it.
      value
    }
    :attribute(owner, name) => @load_attribute(@evaluate(owner), name)
    :call(_, _) => @evaluate_call(id, is_result_used: true)
    :lambda(_, _) => @make_function(:expression(id))
    :comprehension(comprehension) if comprehension.makes is :generator =>
      @evaluate_generator(id, comprehension)
    :comprehension(comprehension) => @evaluate_comprehension(id, comprehension)
    :yielded(part) => @evaluate_yield(part)
    :awaited(part) => @items(@evaluate(part))
  }
}

fn Tracer.evaluate_each(edit self, ids: [ExprId]) -> List<Value> {
  var values = List<Value>()
  for id in ids { values.push(@evaluate(id)) }
  values
}

fn Tracer.evaluate_all(edit self, ids: [ExprId]) -> Value { union_of(@evaluate_each(ids)) }
fn Tracer.test(edit self, id: ExprId) { @glance(@evaluate(id)) }
fn Tracer.is_slice(self, id: ExprId) -> Bool { @script.expressions[id] is :slice(_) }

fn Tracer.has_star(self, ids: [ExprId]) -> Bool {
  ids.any(id => @script.expressions[id] is :starred(_))
}

fn Tracer.evaluate_subscript(edit self, container: ExprId, key: ExprId, origin: Origin) -> Value {
  (held, keys) = (@evaluate(container), @evaluate(key))
  lists = @lists_cut_by(keys, held)
  if @is_slice(key) or (not lists.is_empty() and @is_written_as(key, ["slice"])) {
    return @load_slice(held, origin)
  }

  is_pair = held.all(id => @roles.pairs.has(id) and @memory.kind(id) is :tuple)
  match @script.expressions[key] {
    :constant("0") if is_pair => @item_at(held, 0)
    :constant("1") if is_pair => @item_at(held, 1)
    else => @load_item(held, keys, origin).union(@possible_cuts(lists))
  }
}

fn Tracer.evaluate_mapping(edit self, entries: [Entry], origin: Origin) -> Value {
  id = @memory.make(:mapping, origin)
  for entry in entries {
    if entry.key is some(given) {
      (key, value) = (@evaluate(given), @evaluate(entry.value))
      held = @take_keys(id, Entries { keys: key, values: value })
      for name in @keys_of(key) { @memory.fill(id, name, held) }
    } else {
      @memory.fill(id, none, @take_keys(id, @entries_of(@evaluate(entry.value))))
    }
  }

  only(id)
}

fn Tracer.assign(edit self, target: ExprId, value: Value) {
  match @script.expressions[target] {
    :name(_) =>
      @write_variable(@scopes.variable_at[target], if value.is_empty() { scalar() } else { value })
    :tuple(parts) => for position, part in parts {
      @assign(part, if @has_star(parts) { @items(value) } else { @item_at(value, position) })
    }
    :starred(part) => @assign(part, @new_object(:sequence, @origin(target), value))
    :subscript(container, key) => {
      (held, keys) = (@evaluate(container), @evaluate(key))
      var stored = if @is_slice(key) { @items(value) } else { value }
      if not @lists_cut_by(keys, held).is_empty() { stored.add_all(@items(value)) }
      @store_item(held, keys, stored, @origin(target))
    }
    :attribute(owner, name) => @store_attribute(@evaluate(owner), name, value, @origin(target))
    else => panic("Python compiled the assignment")
  }
}

// Deleting something needs it to be there, and changes it as an assignment does.
fn Tracer.delete(edit self, target: ExprId) {
  expression = @script.expressions[target]
  if expression is :tuple(parts) {
    for part in parts { @delete(part) }
    return
  }

  _ = @evaluate(target)
  if expression is :name(_) {
    @write_variable(@scopes.variable_at[target], Set())
  } else {
    @assign(target, Set())
  }
}
