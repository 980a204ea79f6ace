// The figures that a script shows, and the numbers that they go by.
import ./scopes { Scopes }
import ./syntax { Python, Script, ShownFigure, StepId }

// The figures of each step.
pub type Figures = List<List<ShownFigure>>

// `script` is what Python made of `source`.
pub fn of(source: [u8], script: Script) -> Figures {
  found = scopes.of(script)
  with_own_print =
    List.filled_by(script.steps.size, id => id).filter(id => has_own_print(script, found, id))
  Python.shown_figures(source, with_own_print)
}

fn has_own_print(script: Script, found: Scopes, step: StepId) -> Bool {
  (some(id), _) = found.look_up(script, "print", found.around_step[step]) else return false
  variable = found.variables[id]
  variable.is_shared or not variable.binders.all(binder => {
    script.steps[binder].action is :imports(imports)
      and imports.any(each => each.binds == "builtins.print")
  })
}
