// The figures that a script shows, and the numbers that they go by.
import ./scopes { Scopes }
import ./syntax { Python, Script, ShownFigure, StepId }

// The figures of each step.
pub type Figures = List<List<ShownFigure>>

// `script` is what Python made of `source`.
pub fn of(source: [u8], script: Script) -> Figures {
  found = scopes.of(script)
  with_own_print =
    List.filled_by(script.steps.size, id => id).filter(id => has_own_print(script, found, id))
  Python.shown_figures(source, with_own_print)
}

fn has_own_print(script: Script, found: Scopes, step: StepId) -> Bool {
  (some(id), _) = found.look_up(script, "print", found.around_step[step]) else return false
  variable = found.variables[id]
  variable.is_shared or not variable.binders.all(binder => {
    script.steps[binder].action is :imports(imports)
      and imports.any(each => each.binds == "builtins.print")
  })
}

// `94.2` is the second figure of the statement that line 94 names, and `94` is its only one.
pub data Number { line: Int, position: Int? }

pub Number is Shown {
  fn text(self) -> Text {
    if @position is some(position) { "{@line}.{position}" } else { "{@line}" }
  }
}

pub fn formula_at(script: Script, figures: Figures, number: Number) -> Text? {
  own = figures[try script.step_on(number.line)]
  match number.position {
    some(position) => own.get(position - 1)?.formula
    none => if own is [only] { only.formula } else { none }
  }
}

pub data Row { number: Number, label: Text, formula: Text }

// One statement's figures, numbered by its first line.
pub fn rows_of(script: Script, figures: Figures, step: StepId) -> List<Row> {
  List.filled_by(figures[step].size, at => Row {
    number: Number { line: script.steps[step].first_line, position: at + 1 },
    label: figures[step][at].label,
    formula: figures[step][at].formula,
  })
}

// Every figure that can be asked for by number. A statement's can't if its line names a later one.
pub fn listed(script: Script, figures: Figures) -> List<Row> {
  // A listed number stands for the formula that's listed with it.
  claim every row in result { formula_at(script, figures, row.number) == row.formula }

  // Whatever a statement's first line and a position stand for is listed under that number.
  claim every id, step in script.steps {
    if script.step_on(step.first_line) == id {
      every at, figure in figures[id] {
        result.has(Row {
          number: Number { line: step.first_line, position: at + 1 },
          label: figure.label,
          formula: figure.formula,
        })
      }
    }
  }

  var rows = List<Row>()
  for id, step in script.steps {
    if not figures[id].is_empty() and script.step_on(step.first_line) == id {
      rows.append(rows_of(script, figures, id))
    }
  }

  rows
}
