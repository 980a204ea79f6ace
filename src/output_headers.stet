// Finds the `with` headers that only open files for writing. They're judged by how they're written.
import ./file_modes
import ./scopes { Scopes }
import ./syntax { Argument, ExprId, Script, StepId }

pub spec fn are_all_withs(script: Script, headers: Set<StepId>) -> Bool {
  every id, step in script.steps {
    if headers.has(id) { step.action is :with_block(_) }
  }
}

pub fn of(script: Script, found: Scopes) -> Set<StepId> {
  // A condition or a loop is never taken for one.
  claim are_all_withs(script, result)

  var headers = Set<StepId>()
  for id, step in script.steps {
    if step.action is :with_block(items)
        and not step.source[0].starts_with("async")
        and items.all(item => opens_output(script, found, item.manager)) {
      headers.add(id)
    }
  }

  headers
}

fn opens_output(script: Script, found: Scopes, manager: ExprId) -> Bool {
  :call(callee, arguments) = script.expressions[manager] else return false
  given = mode_among(arguments) else return false
  :string(mode) = script.expressions[given] else return false
  file_modes.is_for_output(mode) and is_builtin_open(script, found, callee)
}

fn mode_among(arguments: [Argument]) -> ExprId? {
  match arguments {
    [name, mode, ..] if not (name.is_spread or mode.is_spread) and mode.keyword is none =>
      mode.value
    else => arguments.first_where(argument => argument.keyword == "mode")?.value
  }
}

fn is_builtin_open(script: Script, found: Scopes, callee: ExprId) -> Bool {
  match script.expressions[callee] {
    :attribute(owner, "open") => only_names(script, found, owner, "builtins")
    else => only_names(script, found, callee, "builtins.open")
  }
}

// Whether an expression is a variable that never has anything but this part of Python.
fn only_names(script: Script, found: Scopes, id: ExprId, full_name: Str) -> Bool {
  at = found.variable_at.get(id) else return false
  variable = found.variables[at]
  if found.is_unassigned(at) { return "builtins.{variable.name}" == full_name }
  not variable.is_shared and variable.binders.all(binder => {
    script.steps[binder].action is :imports(imports)
      and imports.all(each => found.variable_at[each.target] != at or each.binds == full_name)
  })
}
