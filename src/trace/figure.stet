// Looks at the figure, each time that the trace gets past its line.
part of trace

// Reads the figure, if this is its statement. The statement itself is only kept if it has a part in
// the value, or else `print(copper, moly)` would bring all of moly into copper's script.
fn Tracer.look_at_figure(edit self, id: StepId) {
  if id != @question.step { return }
  run = @current()
  look = @memory.ledger.fact(:figure, run)
  @memory.ledger.need(@calls[0].fact, look)
  @switch_to(look)
  @memory.ledger.rely_on(@calls[@frame().call].fact)

  // This comes first, since a helper that a formula calls may raise or make a setting.
  worked_out = if @question.subject is :formula(formula) { @work_out(formula) } else { Value() }

  // A header can't be replaced by `pass`.
  step = @script.steps[id]
  @memory.ledger.rely_on(if step.children.is_empty() { step.parent else no_fact } else { id })
  @rely_on_jumps()
  @memory.rely_on_changes(@record_of(:recoveries))
  if not @question.assumptions.passes_checks { @rely_on_checks() }

  // These libraries' settings change what plain arithmetic and formatting give.
  for library in ["decimal", "locale"] { @inspect(only(@library_state(library))) }
  @inspect(@memory.load_rest(@record_of(:settings)))

  match @question.subject {
    :variable(name) => @look_at_variable(name)
    :formula(_) => @inspect(worked_out)
  }

  @switch_to(run)
}

fn Tracer.look_at_variable(edit self, name: Str) {
  if @outcome is :never_reached { @outcome = :no_value }
  (known, declarations) = @scopes.look_up(@script, name, @scopes.around_step[@question.step])
  for declaration in declarations { @memory.ledger.rely_on(declaration) }
  variable = known else return
  @rely_on_own_description(name)
  value = @read_variable(variable)
  @inspect(value)
  if not value.is_empty() { @outcome = :answered }
}

// Traces a formula as a statement that assigned it would be traced.
fn Tracer.work_out(edit self, formula: Formula) -> Value {
  for declaration in formula.declarations { @memory.ledger.rely_on(declaration) }
  @outcome = :answered
  @evaluate(formula.whole)
}
