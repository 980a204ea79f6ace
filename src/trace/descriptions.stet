// Docstrings and annotations, which do nothing when they run, but which a script can read.
//
// It isn't worked out whose are read, so a reader needs those of every definition that's kept.
part of trace

type Description = docstring | annotation

fn Tracer.descriptions(edit self, kind: Description, is_of_module: Bool) -> Fact {
  @memory.ledger.fact(:described, Int(kind), if is_of_module { 1 } else { 0 })
}

fn Tracer.description_in(self, id: StepId) -> Description? {
  step = @script.steps[id]
  is_first = if step.parent is some(parent) {
    id == parent + 1 and @scopes.inside_step.has(parent)
  } else {
    id == 0
  }

  match step.action {
    :evaluate(value) if is_first and @script.expressions[value] is :string(_) => :docstring
    :annotate(_, _, _) if @scopes.all[@scopes.around_step[id]].kind is not :function => :annotation
    else => none
  }
}

fn Tracer.tie_descriptions(edit self) {
  for id, step in @script.steps {
    kind = @description_in(id) else continue
    reading = @descriptions(kind, @scopes.around_step[id] == module_scope)
    @memory.ledger.need_if_both(reading, @definition_around(step.parent) else reading, id)
  }
}

fn Tracer.definition_around(self, block: StepId?) -> StepId? {
  id = try block
  if @scopes.inside_step.has(id) { id } else { @definition_around(@script.steps[id].parent) }
}

table description_named(name: Str) -> Description? {
  "__doc__"         => :docstring
  "__annotations__" => :annotation
  _                 => none
}

// For a use of an attribute, or of a string that may name one.
fn Tracer.rely_on_descriptions(edit self, name: Str) {
  kind = description_named(name) else return
  @memory.ledger.rely_on(@descriptions(kind, is_of_module: false))
}

// For a use of a variable, which in a class's body may be that class's own.
fn Tracer.rely_on_own_description(edit self, name: Str) {
  kind = description_named(name) else return
  @memory.ledger.rely_on(@descriptions(kind, is_of_module: true))
  if @scopes.all[@calls[@frame().call].scope].kind is :class { @rely_on_descriptions(name) }
}

// Unknown code may read them, if it's given any of the script's own functions or classes.
fn Tracer.give_descriptions(edit self, arguments: Value) {
  if not arguments.any(id => @memory.kind(id).is_callable() or @runs_script_code(id)) { return }
  for kind in Description.all {
    @memory.ledger.rely_on(@descriptions(kind, is_of_module: false))
  }
}
