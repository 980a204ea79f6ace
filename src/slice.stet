// Chooses the statements that can influence a figure.
import ./inputs { Input }
import ./needs { Fact, Rule }
import ./output_headers
import ./scopes { Scopes }
import ./syntax { Script, StepId }
import ./trace/trace { Assumptions, Question, Subject, Trace }

// A variable or another expression, just after the statement on a line has run.
pub data Figure { formula: Text, line: Int }

pub Figure is Shown {
  fn text(self) -> Text { "{@formula}:{@line}" }
}

pub data Slice {
  figure: Figure,
  step: StepId,
  kept: Set<StepId>,
  outputs: Set<StepId>,  // the script's output headers, kept or not
  inputs: List<Input>,
  unknown_calls: List<UnknownCall>,  // those that were assumed to change something
  file_changes: List<Int>,           // the lines that may write, move or delete a file
  is_coarse: Bool,                   // it may keep much more than is needed
}

pub data UnknownCall { line: Int, callee: Text }

pub type Problem = no_statement | never_reached | no_value | unset(Text)

pub fn Problem.message(self) -> Text {
  match self {
    :no_statement => "there's no statement on that line"
    :never_reached => "the script never reaches that line"
    :no_value => "no variable of that name has a value on that line"
    :unset(name) => "the variable {name} has no value on that line"
  }
}

pub data BadFigure { figure: Figure, problem: Problem }

pub spec fn keeps_headers(script: Script, outputs: Set<StepId>, kept: Set<StepId>) -> Bool {
  every id in 0..script.steps.size {
    if kept.has(id) { keeps_header_of(script, outputs, id, kept) }
  }
}

// Whether these facts have all that the trace says the figure needs, and the blocks around it.
spec fn is_enough(
  facts: Set<Fact>,
  script: Script,
  outputs: Set<StepId>,
  step: StepId,
  traced: Trace,
) -> Bool {
  facts.has(traced.goal)
    and needs.obeys(facts, traced.rules)
    and keeps_headers(script, outputs, facts)
    and can_be_marked(script, outputs, step, facts)
}

pub spec fn keeps_header_of(
  script: Script,
  outputs: Set<StepId>,
  id: StepId,
  kept: Set<StepId>,
) -> Bool {
  if required_header(script, outputs, id) is some(header) { kept.has(header) } else { true }
}

// An output header isn't kept for its block's sake, but what's around it is.
pub spec fn required_header(script: Script, outputs: Set<StepId>, id: StepId) -> StepId? {
  claim if result is some(header) { 0 <= header < id < script.steps.size }
  decreases max(id, 0)

  parent = try script.steps.get(id)?.parent
  if outputs.has(parent) { required_header(script, outputs, parent) } else { parent }
}

// Whether there's a place for the figure's statement. No header but an output one can become
// `pass`.
pub spec fn can_be_marked(
  script: Script,
  outputs: Set<StepId>,
  id: StepId,
  kept: Set<StepId>,
) -> Bool {
  is_header = script.steps.get(id) is some(step) and not step.children.is_empty()
  keeps_header_of(script, outputs, id, kept) and (kept.has(id) or outputs.has(id) or not is_header)
}

spec fn is_needed(
  fact: Fact,
  script: Script,
  outputs: Set<StepId>,
  step: StepId,
  traced: Trace,
) -> Bool {
  every facts: Set<Fact> {
    if is_enough(facts, script, outputs, step, traced) { facts.has(fact) }
  }
}

pub fn of(
  script: Script,
  figure: Figure,
  assumptions: Assumptions = Assumptions {},
  work_limit: Int? = none,
) -> Slice {
  // Every `if`, loop or other block around a kept statement is kept too, or around the figure's.
  // Only an output header may be missing, and that's always a `with`.
  claim if succeeds { keeps_headers(script, result.outputs, result.kept) }
  claim if succeeds {
    can_be_marked(script, result.outputs, result.step, result.kept)
  }

  claim if succeeds { output_headers.are_all_withs(script, result.outputs) }

  step = script.step_on(figure.line) else fail BadFigure { figure, problem: :no_statement }
  (extended, whole) = script.with_formula(figure.formula)
  var found = scopes.of(extended)
  subject: Subject = match extended.expressions[whole] {
    :name(name) => :variable(name)
    else => :formula(found.add_formula(extended, whole, step))
  }

  traced = trace.of(
    extended,
    found,
    Question { subject, step, assumptions },
    work_limit else trace.usual_work_limit(script),
  )
  match traced.outcome {
    :answered => {}
    :never_reached => fail BadFigure { figure, problem: :never_reached }
    :no_value => fail BadFigure { figure, problem: :no_value }
    :unset(name) => fail BadFigure { figure, problem: :unset(name) }
  }

  from_trace(script, found, figure, step, traced)
}

fn from_trace(script: Script, found: Scopes, figure: Figure, step: StepId, traced: Trace) -> Slice {
  claim result.step == step
  claim keeps_headers(script, result.outputs, result.kept)
  claim can_be_marked(script, result.outputs, step, result.kept)
  claim output_headers.are_all_withs(script, result.outputs)

  // A statement is kept exactly when the figure can't do without it.
  claim every id in 0..script.steps.size {
    result.kept.has(id) == is_needed(id, script, result.outputs, step, traced)
  }

  // No input that the trace saw behind the figure is missing from the list.
  claim every note in traced.notes {
    if is_needed(note.fact, script, result.outputs, step, traced)
        and note.finding is :input(kind, name) {
      inputs.lists(result.inputs, kind, name)
    }
  }

  // Nor is any line that it saw changing a file missing from those for the warning.
  claim every note in traced.notes {
    if is_needed(note.fact, script, result.outputs, step, traced)
        and note.finding is :file_change
        and script.steps.get(note.step) is some(changer) {
      result.file_changes.has(changer.line)
    }
  }

  outputs = output_headers.of(script, found)
  facts = needed_facts(script, outputs, step, traced)
  kept = facts.filter(fact => fact < script.steps.size)
  notes = traced.notes.filter(note => facts.has(note.fact))
  (outside, unknown_calls) = sort_notes(script, notes)
  listed = inputs.arrange(outside + inputs.constants(script, found, kept))
  Slice {
    figure,
    step,
    kept,
    outputs,
    inputs: with_grounds(listed, traced.reads.filter(each => facts.has(each.fact))),
    unknown_calls,
    file_changes: changing_lines(script, notes),
    is_coarse: traced.is_coarse,
  }
}

// An input that no read names, such as the clock, stays as it is.
fn with_grounds(listed: [Input], reads: [trace.Read]) -> List<Input> {
  claim every input in listed { inputs.lists(result, input.kind, input.name) }

  found = trace.grounds_by_name(reads)
  listed.map(input => Input {
    ..input,
    grounds: found.get((input.kind, input.name))?.keys() else input.grounds,
  })
}

fn changing_lines(script: Script, notes: [trace.Note]) -> List<Int> {
  claim every line: Int {
    result.has(line) == any note in notes {
      note.finding is :file_change and script.steps.get(note.step)?.line == line
    }
  }

  changes = notes.filter(note => note.finding is :file_change)
  Set.of(changes.map(note => script.steps[note.step].line)).keys().sorted()
}

fn sort_notes(script: Script, notes: [trace.Note]) -> (List<Input>, List<UnknownCall>) {
  claim every note in notes {
    if note.finding is :input(kind, name) { inputs.lists(result.0, kind, name) }
  }

  var outside = List<Input>(), calls = Set<UnknownCall>()
  for note in notes {
    line = script.steps[note.step].line
    match note.finding {
      :input(kind, name) => outside.push(Input { kind, name, line })
      :unknown_call(callee) => calls.add(UnknownCall { line, callee })
      :file_change => {}
    }
  }

  (outside, calls.keys().sorted_by(call => call.line))
}

fn needed_facts(script: Script, outputs: Set<StepId>, step: StepId, traced: Trace) -> Set<Fact> {
  claim is_enough(result, script, outputs, step, traced)
  claim every fact in result { is_needed(fact, script, outputs, step, traced) }

  needs.needed(traced.goal, traced.rules + header_rules(script, outputs, step, traced.goal))
}

fn header_rules(
  script: Script,
  outputs: Set<StepId>,
  figure_step: StepId,
  goal: Fact,
) -> List<Rule> {
  claim every facts: Set<Fact> {
    if facts.has(goal) {
      needs.obeys(facts, result)
        == (keeps_headers(script, outputs, facts)
          and can_be_marked(script, outputs, figure_step, facts))
    }
  }

  var rules = List<Rule>()
  if not script.steps[figure_step].children.is_empty() and not outputs.has(figure_step) {
    rules.push(Rule { when: goal, also: goal, then: figure_step })
  }

  if header_around(script, outputs, figure_step) is some(header) {
    rules.push(Rule { when: goal, also: goal, then: header })
  }

  for id in 0..script.steps.size {
    if header_around(script, outputs, id) is some(header) {
      rules.push(Rule { when: id, also: id, then: header })
    }
  }

  rules
}

// The nearest header around a statement that isn't an output header.
fn header_around(script: Script, outputs: Set<StepId>, id: StepId) -> StepId? {
  claim result == required_header(script, outputs, id)

  parent = try script.steps[id].parent
  if outputs.has(parent) { header_around(script, outputs, parent) } else { parent }
}
