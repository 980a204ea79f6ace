// Chooses the statements that can influence a figure.
import ./inputs { Input }
import ./needs { Fact, Rule }
import ./scopes { Scopes }
import ./syntax { Script, StepId }
import ./trace/trace { Assumptions, Question, Subject, Trace }

// A variable or another expression, just after the statement on a line has run.
pub data Figure { formula: Text, line: Int }

pub Figure is Shown {
  fn text(self) -> Text { "{@formula}:{@line}" }
}

pub data Slice {
  figure: Figure,
  step: StepId,
  kept: Set<StepId>,
  inputs: List<Input>,
  unknown_calls: List<UnknownCall>,  // those that were assumed to change something
  is_coarse: Bool,                   // it may keep much more than is needed
}

pub data UnknownCall { line: Int, callee: Text }

pub type Problem = no_statement | never_reached | no_value | unset(Text)

pub fn Problem.message(self) -> Text {
  match self {
    :no_statement => "there's no statement on that line"
    :never_reached => "the script never reaches that line"
    :no_value => "no variable of that name has a value on that line"
    :unset(name) => "the variable {name} has no value on that line"
  }
}

pub data BadFigure { figure: Figure, problem: Problem }

pub spec fn keeps_headers(script: Script, kept: Set<StepId>) -> Bool {
  every id, step in script.steps {
    if kept.has(id) and step.parent is some(parent) { kept.has(parent) }
  }
}

// Whether these facts have all that the trace says the figure needs, and every block around it.
spec fn is_enough(facts: Set<Fact>, script: Script, step: StepId, traced: Trace) -> Bool {
  facts.has(traced.goal)
    and needs.obeys(facts, traced.rules)
    and keeps_headers(script, facts)
    and keeps_header_of(script, step, facts)
}

pub spec fn keeps_header_of(script: Script, id: StepId, kept: Set<StepId>) -> Bool {
  if script.steps.get(id)?.parent is some(parent) { kept.has(parent) } else { true }
}

spec fn is_needed(fact: Fact, script: Script, step: StepId, traced: Trace) -> Bool {
  every facts: Set<Fact> {
    if is_enough(facts, script, step, traced) { facts.has(fact) }
  }
}

pub fn of(
  script: Script,
  figure: Figure,
  assumptions: Assumptions = Assumptions {},
  work_limit: Int? = none,
) -> Slice {
  // Every `if`, loop or other block around a kept statement is kept too, or around the figure's.
  claim if succeeds { keeps_headers(script, result.kept) }
  claim if succeeds { keeps_header_of(script, result.step, result.kept) }

  step = script.step_on(figure.line) else fail BadFigure { figure, problem: :no_statement }
  (extended, whole) = script.with_formula(figure.formula)
  var found = scopes.of(extended)
  subject: Subject = match extended.expressions[whole] {
    :name(name) => :variable(name)
    else => :formula(found.add_formula(extended, whole, step))
  }

  traced = trace.of(
    extended,
    found,
    Question { subject, step, assumptions },
    work_limit else trace.usual_work_limit(script),
  )
  match traced.outcome {
    :answered => {}
    :never_reached => fail BadFigure { figure, problem: :never_reached }
    :no_value => fail BadFigure { figure, problem: :no_value }
    :unset(name) => fail BadFigure { figure, problem: :unset(name) }
  }

  from_trace(script, found, figure, step, traced)
}

fn from_trace(script: Script, found: Scopes, figure: Figure, step: StepId, traced: Trace) -> Slice {
  claim result.step == step
  claim keeps_headers(script, result.kept) and keeps_header_of(script, step, result.kept)

  // A statement is kept exactly when the figure can't do without it.
  claim every id in 0..script.steps.size {
    result.kept.has(id) == is_needed(id, script, step, traced)
  }

  // No input that the trace saw behind the figure is missing from the list.
  claim every note in traced.notes {
    if is_needed(note.fact, script, step, traced) and note.finding is :input(kind, name) {
      inputs.lists(result.inputs, kind, name)
    }
  }

  facts = needed_facts(script, step, traced)
  kept = facts.filter(fact => fact < script.steps.size)
  (outside, unknown_calls) = sort_notes(script, traced.notes.filter(note => facts.has(note.fact)))
  listed = inputs.arrange(outside + inputs.constants(script, found, kept))
  Slice { figure, step, kept, inputs: listed, unknown_calls, is_coarse: traced.is_coarse }
}

fn sort_notes(script: Script, notes: [trace.Note]) -> (List<Input>, List<UnknownCall>) {
  claim every note in notes {
    if note.finding is :input(kind, name) { inputs.lists(result.0, kind, name) }
  }

  var outside = List<Input>(), calls = Set<UnknownCall>()
  for note in notes {
    line = script.steps[note.step].line
    match note.finding {
      :input(kind, name) => outside.push(Input { kind, name, line })
      :unknown_call(callee) => calls.add(UnknownCall { line, callee })
    }
  }

  (outside, calls.keys().sorted_by(call => call.line))
}

fn needed_facts(script: Script, step: StepId, traced: Trace) -> Set<Fact> {
  claim is_enough(result, script, step, traced)
  claim every fact in result { is_needed(fact, script, step, traced) }

  needs.needed(traced.goal, traced.rules + header_rules(script, step, traced.goal))
}

fn header_rules(script: Script, figure_step: StepId, goal: Fact) -> List<Rule> {
  claim every facts: Set<Fact> {
    if facts.has(goal) {
      needs.obeys(facts, result)
        == (keeps_headers(script, facts) and keeps_header_of(script, figure_step, facts))
    }
  }

  var rules = List<Rule>()
  if script.steps[figure_step].parent is some(parent) {
    rules.push(Rule { when: goal, also: goal, then: parent })
  }

  for id, step in script.steps {
    if step.parent is some(parent) { rules.push(Rule { when: id, also: id, then: parent }) }
  }

  rules
}
