// Traces expressions, and the targets that they're assigned to.
part of trace

fn Tracer.evaluate(edit self, id: ExprId) -> Value {
  match @script.expressions[id] {
    :name(_) => @read_variable(@scopes.variable_at[id])
    :constant(_) => scalar()
    :string(text) => only(@memory.make(:text(text), :anywhere))
    :formatted(parts) | :operator(_, parts) => {
      _ = @evaluate_all(parts)
      scalar()
    }
    :choice(test, options) => {
      if test is some(condition) { @test(condition) }
      @evaluate_all(options)
    }
    :named(target, source) => {
      value = @evaluate(source)
      @maybe_write_variable(@scopes.variable_at[target], value)  // `a and (b := c)` may skip it.
      value
    }
    else => panic("this expression isn't traced yet")
  }
}

fn Tracer.evaluate_all(edit self, ids: [ExprId]) -> Value {
  var found = Value()
  for id in ids { found.add_all(@evaluate(id)) }
  found
}

fn Tracer.test(edit self, id: ExprId) { _ = @evaluate(id) }

fn Tracer.assign(edit self, target: ExprId, value: Value) {
  @write_variable(@scopes.variable_at[target], value)
}
