// Looks at the figure, each time that the trace gets past its line.
part of trace

// Reads the figure, if this is its statement. The statement itself is only kept if it has a part in
// the value, or else `print(copper, moly)` would bring all of moly into copper's script.
fn Tracer.look_at_figure(edit self, id: StepId) {
  if id != @question.step { return }
  run = @current()
  look = @memory.ledger.fact(:figure, run)
  @memory.ledger.need(@calls[0].fact, look)
  @switch_to(look)
  @frame().is_at_figure = true
  @memory.ledger.rely_on(@calls[@frame().call].fact)

  // This comes first, since a helper that a formula calls may raise or make a setting.
  worked_out = if @question.subject is :formula(formula) { @work_out(formula) } else { Value() }

  @rely_on_jumps()
  @memory.rely_on_changes(@record_of(:recoveries))
  if not @question.assumptions.passes_checks { @rely_on_checks() }

  // These libraries' settings change what plain arithmetic and formatting give.
  for library in ["decimal", "locale"] { @inspect(only(@library_state(library))) }
  @inspect(@memory.load_rest(@record_of(:settings)))

  match @question.subject {
    :variable(name) => @look_at_variable(name)
    :formula(_) => @inspect(worked_out)
  }

  @frame().is_at_figure = false
  @switch_to(run)
}

fn Tracer.look_at_variable(edit self, name: Str) {
  if @figure.outcome is :never_reached { @figure.outcome = :no_value }
  (known, declarations) = @scopes.look_up(@script, name, @scopes.around_step[@question.step])
  for declaration in declarations { @memory.ledger.rely_on(declaration) }
  variable = known else return
  @rely_on_own_description(name)
  value = @read_variable(variable)
  @inspect(value)
  if not value.is_empty() { @figure.outcome = :answered }
}

// Traces a formula as a statement that assigned it would be traced.
fn Tracer.work_out(edit self, formula: Formula) -> Value {
  for declaration in formula.declarations { @memory.ledger.rely_on(declaration) }
  value = @evaluate(formula.whole)
  @check_variables(formula)  // A helper that it has just called may have set one.
  value
}

// Finding whether a variable has a value doesn't make the figure rely on it.
fn Tracer.check_variables(edit self, formula: Formula) {
  look = @current()
  @switch_to(no_fact)
  for id in formula.variables {
    if not @read_variable(id).is_empty() { @figure.with_values.add(id) }
  }

  @switch_to(look)
  @figure.outcome = match formula.variables.first_where(id => not @figure.with_values.has(id)) {
    some(id) => :unset(@scopes.variables[id].name)
    none => :answered
  }
}

fn Tracer.is_builtin(self, id: VariableId) -> Bool {
  name = @scopes.variables[id].name
  is_in_formula = @question.subject is :formula(formula) and formula.variables.has(id)
  if is_in_formula { python_names.is_builtin(name) } else { python_names.looks_builtin(name) }
}

fn Tracer.is_only_in_formula(self, id: VariableId) -> Bool {
  @question.subject is :formula(formula) and formula.new_variables.has(id)
}
