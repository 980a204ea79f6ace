// Chooses the statements that can influence a figure.
import ./inputs { Input }
import ./needs { Fact, Rule }
import ./scopes
import ./syntax { Script, StepId }
import ./trace/trace { Assumptions, Question }

// A variable, just after the statement on a line has run.
pub data Figure { name: Text, line: Int }

pub Figure is Shown {
  fn text(self) -> Text { "{@name}:{@line}" }
}

pub Figure is FromText {
  misfit = "must be a variable and a line, as in tonnage:120"

  fn read(text: Str) -> Figure? {
    (name, digits) = text.cut(':')
    line = try (try digits).to_int()
    if name.is_empty() { none } else { Figure { name, line } }
  }
}

pub data Slice {
  figure: Figure,
  step: StepId,
  kept: Set<StepId>,
  inputs: List<Input>,
  unknown_calls: List<UnknownCall>,  // those that were assumed to change something
  is_coarse: Bool,                   // it may keep much more than is needed
}

pub data UnknownCall { line: Int, callee: Text }

pub table Problem | message: Str {
  no_statement    | "there's no statement on that line"
  never_reached   | "the script never reaches that line"
  no_value        | "no variable of that name has a value on that line"
}

pub data BadFigure { figure: Figure, problem: Problem }

pub spec fn keeps_headers(script: Script, kept: Set<StepId>) -> Bool {
  every id, step in script.steps {
    if kept.has(id) and step.parent is some(parent) { kept.has(parent) }
  }
}

pub fn of(
  script: Script,
  figure: Figure,
  assumptions: Assumptions = Assumptions {},
  work_limit: Int? = none,
) -> Slice {
  // Every `if`, loop or other block around a kept statement is kept too.
  claim if succeeds { keeps_headers(script, result.kept) }

  // Of several statements on one line, the last has the line's final value.
  step = script.steps.find_last_where(each => each.line <= figure.line <= each.last_line)
    else fail BadFigure { figure, problem: :no_statement }

  found = scopes.of(script)
  traced = trace.of(
    script,
    found,
    Question { name: figure.name, step, assumptions },
    work_limit else trace.usual_work_limit(script),
  )
  match traced.outcome {
    :answered => {}
    :never_reached => fail BadFigure { figure, problem: :never_reached }
    :no_value => fail BadFigure { figure, problem: :no_value }
  }

  facts = needed_facts(script, traced.goal, traced.rules)
  kept = facts.filter(fact => fact < script.steps.size)
  (outside, unknown_calls) = sort_notes(script, traced.notes.filter(note => facts.has(note.fact)))
  listed = inputs.arrange(outside + inputs.constants(script, found, kept))
  Slice { figure, step, kept, inputs: listed, unknown_calls, is_coarse: traced.is_coarse }
}

fn sort_notes(script: Script, notes: [trace.Note]) -> (List<Input>, List<UnknownCall>) {
  var outside = List<Input>(), calls = Set<UnknownCall>()
  for note in notes {
    line = script.steps[note.step].line
    match note.finding {
      :input(kind, name) => outside.push(Input { kind, name, line })
      :unknown_call(callee) => calls.add(UnknownCall { line, callee })
    }
  }

  (outside, calls.keys().sorted_by(call => call.line))
}

fn needed_facts(script: Script, goal: Fact, take rules: List<Rule>) -> Set<Fact> {
  claim keeps_headers(script, result)

  for id, step in script.steps {
    invariant every done in 0..id {
      if script.steps[done].parent is some(parent) {
        rules.has(Rule { when: done, also: done, then: parent })
      }
    }

    if step.parent is some(parent) { rules.push(Rule { when: id, also: id, then: parent }) }
  }

  needs.needed(goal, rules)
}
