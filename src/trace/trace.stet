// Follows every path through a script without running it, and notes what each statement needs.
part tracer
part variables
part figure
part steps
part expressions
part objects
part dictionaries
part filler
part calls
part written
part attributes
part unknown
part unknown_calls
part settings
part iterators
part builtins
part methods
part files
part file_changes
part saved_files
part errors
part classes
part descriptions
part findings
part reads
part effort

import ../file_modes
import ../inputs { InputKind, Site }
import ../known
import ../ledger { no_fact }
import ../memory {
  Code, Flavor, Kind, Memory, ObjectId, Origin, Value, Wrapper, filler_id, only, scalar, scalar_id,
  union_of,
}
import ../needs { Fact, Rule }
import ../python_names
import ../savers { Saver }
import ../scopes { Formula, Scopes, ScopeId, VariableId, module_scope }
import ../syntax {
  Argument, Clause, Comprehension, Entry, ExprId, Import, Script, Signature, StepId, WithItem,
  listed,
}

pub type Subject = variable(Text) | formula(Formula)

// What's asked about, just after a statement.
pub data Question { subject: Subject, step: StepId, assumptions: Assumptions }

// What the user vouches for, to get a shorter script.
pub data Assumptions {
  passes_checks: Bool = false,  // nothing raises or exits on the way to the figure
  read_only: List<Text> = [],   // unknown functions and methods that change nothing
}

pub type Outcome =
  | answered
  | never_reached
  | no_value
  | unset(Text)  // a variable in the formula has no value

// The statements that the figure needs are those that `rules` lead to from `goal`.
pub data Trace {
  outcome: Outcome,
  goal: Fact,
  rules: List<Rule>,
  notes: List<Note>,
  reads: List<Read>,
  is_coarse: Bool,
}

// `work_limit` is how much the fine trace may take before it's given up for a coarse one.
pub fn of(script: Script, found: Scopes, question: Question, work_limit: Int) -> Trace {
  follow(script, found, question, work_limit) catch TooMuchWork(_) {
    follow(script, found, question, none) catch TooMuchWork(_) {
      panic("a coarse trace has no limit")
    }
  }
}

fn follow(script: Script, found: Scopes, question: Question, work_limit: Int?) -> Trace {
  var tracer = Tracer {
    script,
    scopes: found,
    question,
    survey: survey_of(script),
    memory: Memory.new(script.steps.size),
    effort: Effort { work_limit },
  }

  goal = tracer.memory.ledger.fact(:call, 0)
  tracer.calls.push(Call { scope: module_scope, fact: goal })
  tracer.tie_statements(goal)
  tracer.tie_descriptions()
  tracer.tie_overrides()
  loop {
    version = tracer.memory.version()
    tracer.run_script()
    if not tracer.is_coarse() or tracer.memory.version() == version { break }
  }

  Trace {
    outcome: tracer.figure.outcome,
    goal,
    rules: tracer.memory.ledger.all_rules(),
    notes: tracer.findings.notes.keys(),
    reads: tracer.all_reads(),
    is_coarse: tracer.is_coarse(),
  }
}

fn Tracer.run_script(edit self) {
  @effort.traced_this_pass.clear()
  @frames = [Frame { call: 0, state: @empty_state(module_scope) }]
  @switch_to(@calls[0].fact)
  @bind_builtins()
  @run_block(@script.body)
  @call_around(@question.step)
}

// Adds the rules that hold whether or not a statement ever runs, without which the shortened script
// wouldn't compile or would mean something else.
fn Tracer.tie_statements(edit self, goal: Fact) {
  edit ledger = @memory.ledger
  for (step, other) in @scopes.ties { ledger.need(step, other) }
  for id, step in @script.steps {
    match step.action {
      :imports(imports) if imports[0].path == "__future__" => {
        ledger.need(goal, id)

        // A `pass` for the figure's statement can't come before it.
        if @question.step < id { ledger.need(id, @question.step) }
      }
      :try_block => {
        // A jump in a `finally` stops an exception, just as a handler does.
        stoppers = @script.block(id, :handlers) + jumps_in(@script, @script.block(id, :cleanup))
        for stopper in stoppers { ledger.need(id, stopper) }
      }
      :match_block(_) => {
        // A `match` has to have a case, and a case is only tried if those before it fail.
        cases = step.children
        ledger.need(id, cases[0])
        for at in 1..cases.size { ledger.need(cases[at], cases[at - 1]) }
      }
      else => {}
    }
  }
}
