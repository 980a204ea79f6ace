// Writes some of a script's statements out as a script of their own.
import ./syntax { Clause, Script, Step, StepId }

// The figure's statement, which is pointed out whether or not it's kept.
pub data Mark { step: StepId, formula: Text }

type Line =
  | statement(StepId)
  | stand_in(StepId)      // a `pass` in place of this statement
  | opener(StepId, Text)  // the `else:` or `finally:` above this statement

fn Line.kept_step(self) -> StepId? {
  if self is :statement(id) { id } else { none }
}

// The line that starts a clause, if it isn't a step of its own.
pub table opener(clause: Clause) -> Str? {
  :otherwise => "else:"
  :cleanup   => "finally:"
  _          => none
}

// The statement in whose place this one stands, which is itself unless its header is left out.
pub fn place_of(script: Script, id: StepId, kept: Set<StepId>) -> StepId {
  var place = id
  while script.steps[place].parent is some(parent) and not kept.has(parent) { place = parent }
  place
}

// Whether a block that's kept would be left empty without a `pass` in place of this statement.
// `filled` has the places where something stands already.
fn fills_a_gap(script: Script, id: StepId, kept: Set<StepId>, filled: Set<StepId>) -> Bool {
  step = script.steps[id]
  parent = step.parent else return false
  is_first = script.steps[parent].children.first_where(child => {
    script.steps[child].clause == step.clause
  }) == id

  if not is_first or not kept.has(parent) { return false }
  is_required =
    step.clause is :body or (step.clause is :cleanup and script.block(parent, :handlers).is_empty())

  is_required and not script.block(parent, step.clause).any(each => filled.has(each))
}

fn lay_out(script: Script, kept: Set<StepId>, marked: StepId) -> List<Line> {
  // Each kept statement is there once, in its original order, and no other is.
  claim result.filter_map(line => line.kept_step())
    == range_list(0, script.steps.size).filter(id => kept.has(id))

  filled = Set.of((kept.keys() + [marked]).map(id => place_of(script, id, kept)))
  var lines = List<Line>(), opened = Set<(StepId?, Clause)>()
  for id in 0..script.steps.size {
    invariant lines.filter_map(line => line.kept_step())
      == range_list(0, id).filter(each => kept.has(each))

    if not kept.has(id) and id != marked and not fills_a_gap(script, id, kept, filled) { continue }
    place = script.steps[place_of(script, id, kept)]
    if opener(place.clause) is some(keyword) and opened.add((place.parent, place.clause)) {
      lines.push(:opener(id, keyword))
    }

    lines.push(if kept.has(id) { :statement(id) } else { :stand_in(id) })
  }

  lines
}

// How many levels each statement is indented. `indents` says whether a header adds one.
pub fn depths(script: Script, indents: fn(StepId) -> Bool) -> List<Size> {
  var found = List<Size>()
  for step in script.steps {
    found.push(match step.parent {
      none => 0
      some(parent) if step.clause is :handlers | :else_if or not indents(parent) => found[parent]
      some(parent) => found[parent] + 1
    })
  }

  found
}

pub fn indent(depth: Int) -> Text { "    ".repeat(depth) }

// A statement's later lines are left as they are, since they may be inside a string.
fn statement_text(step: Step, depth: Size) -> Text {
  claim is_quoted(step, result)

  step.source.map(line => indent(depth) + line).join("\n")
}

// Whether the text has this statement and each of its decorators, word for word.
pub spec fn is_quoted(step: Step, text: Str) -> Bool {
  every line in step.source { text.contains(line) }
}

fn line_text(script: Script, depth: [Size], mark: Mark, line: Line) -> Text {
  claim if line is :statement(id) { is_quoted(script.steps[id], result) }

  pointer = " <- {mark.formula}"
  match line {
    :opener(id, keyword) => indent(depth[id] - 1) + keyword
    :stand_in(id) if id == mark.step =>
      "{indent(depth[id])}pass  # line {script.steps[id].line}{pointer}"
    :stand_in(id) => "{indent(depth[id])}pass"
    :statement(id) => {
      step = script.steps[id]
      var remark = "  # line {step.line}"
      if id == mark.step { remark.add(pointer) }
      if not step.comment.is_empty() { remark.add(": {step.comment}") }
      statement_text(step, depth[id]) + remark
    }
  }
}

// `kept` has to hold every header around its statements and the marked one, except for a `with`.
pub fn write(script: Script, kept: Set<StepId>, mark: Mark) -> Text {
  claim every id, step in script.steps {
    if kept.has(id) { is_quoted(step, result) }
  }

  depth = depths(script, header => kept.has(header))
  lay_out(script, kept, mark.step).map(line => line_text(script, depth, mark, line)).join("\n")
    + "\n"
}
