// Writes some of a script's statements out as a script of their own.
import ./syntax { Clause, Script, Step, StepId }

// The figure's statement, which is pointed out whether or not it's kept.
pub data Mark { step: StepId, name: Text }

type Line =
  | statement(StepId)
  | stand_in(StepId)      // a `pass` in place of this statement
  | opener(StepId, Text)  // the `else:` or `finally:` above this statement

fn Line.kept_step(self) -> StepId? {
  if self is :statement(id) { id } else { none }
}

// The line that starts a clause, if it isn't a step of its own.
pub table opener(clause: Clause) -> Str? {
  :otherwise => "else:"
  :cleanup   => "finally:"
  _          => none
}

// Whether a block that's kept would be left empty without a `pass` in place of this statement.
fn fills_a_gap(script: Script, id: StepId, kept: Set<StepId>, marked: StepId) -> Bool {
  step = script.steps[id]
  parent = step.parent else return false
  is_first = script.steps[parent].children.first_where(child => {
    script.steps[child].clause == step.clause
  }) == id

  if not is_first or not kept.has(parent) { return false }
  is_required =
    step.clause is :body or (step.clause is :cleanup and script.block(parent, :handlers).is_empty())

  is_required
    and not script.block(parent, step.clause).any(each => kept.has(each) or each == marked)
}

fn lay_out(script: Script, kept: Set<StepId>, marked: StepId) -> List<Line> {
  // Each kept statement is there once, in its original order, and no other is.
  claim result.filter_map(line => line.kept_step())
    == range_list(0, script.steps.size).filter(id => kept.has(id))

  var lines = List<Line>(), opened = Set<(StepId?, Clause)>()
  for id, step in script.steps {
    invariant lines.filter_map(line => line.kept_step())
      == range_list(0, id).filter(each => kept.has(each))

    if not kept.has(id) and id != marked and not fills_a_gap(script, id, kept, marked) { continue }
    if opener(step.clause) is some(keyword) and opened.add((step.parent, step.clause)) {
      lines.push(:opener(id, keyword))
    }

    lines.push(if kept.has(id) { :statement(id) } else { :stand_in(id) })
  }

  lines
}

// How many levels each statement is indented.
pub fn depths(script: Script) -> List<Size> {
  var found = List<Size>()
  for step in script.steps {
    found.push(match step.parent {
      none => 0
      some(parent) if step.clause is :handlers | :else_if => found[parent]
      some(parent) => found[parent] + 1
    })
  }

  found
}

pub fn indent(depth: Int) -> Text { "    ".repeat(depth) }

// A statement's later lines are left as they are, since they may be inside a string.
fn statement_text(step: Step, depth: Size) -> Text {
  step.source.map(line => indent(depth) + line).join("\n")
}

// `kept` has to hold the parent of each of its statements, and of the marked one.
pub fn write(script: Script, kept: Set<StepId>, mark: Mark) -> Text {
  depth = depths(script)
  var text = ""
  for line in lay_out(script, kept, mark.step) {
    match line {
      :opener(id, keyword) => text.add(indent(depth[id] - 1) + keyword)
      :stand_in(id) => {
        text.add("{indent(depth[id])}pass")
        if id == mark.step { text.add("  # line {script.steps[id].line} <- {mark.name}") }
      }
      :statement(id) => {
        step = script.steps[id]
        text.add("{statement_text(step, depth[id])}  # line {step.line}")
        if id == mark.step { text.add(" <- {mark.name}") }
        if not step.comment.is_empty() { text.add(": {step.comment}") }
      }
    }

    text.add("\n")
  }

  text
}
