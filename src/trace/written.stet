// How a call is written in the script, which can tell what its values no longer do. Each `written_`
// function gives none for a call that a library makes.
part of trace

fn Tracer.written_callee(self, invocation: Invocation) -> ExprId? {
  :expression(id, _) = invocation.origin else return none
  if @script.expressions[id] is :call(callee, _) { callee } else { none }
}

// The `trips` of `trips.to_csv(…)`.
fn Tracer.written_owner(self, invocation: Invocation) -> ExprId? {
  callee = try @written_callee(invocation)
  if @script.expressions[callee] is :attribute(owner, _) { owner } else { none }
}

fn Tracer.written_arguments(self, invocation: Invocation) -> List<Argument>? {
  :expression(id, _) = invocation.origin else return none
  if @script.expressions[id] is :call(_, arguments) { arguments } else { none }
}

fn Tracer.written_argument(
  self,
  invocation: Invocation,
  position: Int,
  keywords: [Text],
) -> ExprId? {
  for at, argument in try @written_arguments(invocation) {
    is_meant = if argument.keyword is some(name) { keywords.has(name) } else { at == position }
    if is_meant and not argument.is_spread { return argument.value }
  }

  none
}

// Whether an expression is sure to be one of these constants, or a call of one of these names.
fn Tracer.is_written_as(self, id: ExprId, forms: [Text]) -> Bool {
  @scopes.sources_of(@script, id).all(source => match @script.expressions[source] {
    :constant(text) => forms.has(text)
    :call(callee, _) => forms.has(@script.last_name(callee))
    else => false
  })
}
