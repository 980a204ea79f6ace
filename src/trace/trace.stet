// Follows every path through a script without running it, and notes what each statement needs.
part variables
part figure
part steps
part expressions
part objects
part dictionaries
part calls
part written
part attributes
part unknown
part settings
part iterators
part builtins
part methods
part files
part file_changes
part saved_files
part errors
part classes
part descriptions
part findings
part reads
part effort

import ../inputs { InputKind, Site }
import ../known
import ../ledger { no_fact }
import ../memory {
  Code, Flavor, Kind, Memory, ObjectId, Origin, Value, Wrapper, filler_id, has_scalar, only, scalar,
  scalar_from, scalar_id, union_of,
}
import ../needs { Fact, Rule }
import ../python_names
import ../scopes { Formula, Scopes, ScopeId, VariableId, module_scope }
import ../syntax {
  Argument, Clause, Comprehension, Entry, ExprId, Import, Script, Signature, StepId, WithItem,
  listed,
}

pub type Subject = variable(Text) | formula(Formula)

// What's asked about, just after a statement.
pub data Question { subject: Subject, step: StepId, assumptions: Assumptions }

// What the user vouches for, to get a shorter script.
pub data Assumptions {
  passes_checks: Bool = false,  // nothing raises or exits on the way to the figure
  read_only: List<Text> = [],   // unknown functions and methods that change nothing
}

pub type Outcome =
  | answered
  | never_reached
  | no_value
  | unset(Text)  // a variable in the formula has no value

// The statements that the figure needs are those that `rules` lead to from `goal`.
pub data Trace {
  outcome: Outcome,
  goal: Fact,
  rules: List<Rule>,
  notes: List<Note>,
  reads: List<Read>,
  is_coarse: Bool,
}

data Frame { call: CallId, state: State, step: StepId = 0, is_at_figure: Bool = false }

type Tracer {
  script: read Script,
  scopes: read Scopes,
  question: Question,
  memory: Memory,
  work_limit: Int?,
  lists_subclasses: Bool,  // so a class is changed by each that's made from it
  reshapes_classes: Bool,  // so none is followed field by field
  makes_slices: Bool,      // so any object from unknown code may be one
  uses_kde: Bool,
  discarded_calls: Set<ExprId>,
  packages: Set<Text>,
  traced_this_pass: Set<Fact> = Set(),
  outcome: Outcome = :never_reached,
  with_values: Set<VariableId> = Set(),  // the formula's variables that have had one at its line
  calls: List<Call> = [],
  calls_by_site: Map<(Origin, ObjectId?), CallId> = Map(),
  frames: List<Frame> = [],
  called_from_outside: Set<StepId> = Set(),
  calling_back: List<ObjectId> = [],
  // the version when an object last did so, by run
  called_back: Map<(ObjectId, Fact), Int> = Map(),
  advancing: Value = Set(),
  records: Value = Set(),  // the classes whose constructors store their arguments
  pairs: Value = Set(),  // the tuples of a dictionary's key and its value
  cuts: Value = Set(),  // what keys that may be slices have given
  watchers: Value = Set(),  // the classes that may run code when another is made
  swallowers: Value = Set(),  // the managers from contextlib that may swallow an error
  views: Value = Set(),  // the results of calls that the user vouched for
  seeded: Value = Set(),  // the states of the libraries whose random numbers have been seeded
  files: Map<Text, ObjectId> = Map(),  // those that may be written, by their names' endings
  unclosed: Map<ObjectId, StepId> = Map(),  // the streams that write, and where each was opened
  files_given_away: Value = Set(),  // those whose names unknown code has had
  has_output_argument: Bool = false,  // so argparse may open a file for writing
  query_endings: Value = Set(),
  regions: List<Region> = [],
  attempts: List<Attempt> = [],
  fatal_risks: List<Fact> = [],  // what may have led to each running handler that ends the script
  cleanups: List<Fact> = [],     // the recovery of each running `finally`
  loop_heads: Map<Fact, State> = Map(),
  notes: Set<Note> = Set(),
  readings: Map<ReadKey, Reading> = Map(),
}

// `work_limit` is how much the fine trace may take before it's given up for a coarse one.
pub fn of(script: Script, found: Scopes, question: Question, work_limit: Int) -> Trace {
  follow(script, found, question, work_limit) catch TooMuchWork(_) {
    follow(script, found, question, none) catch TooMuchWork(_) {
      panic("a coarse trace has no limit")
    }
  }
}

fn follow(script: Script, found: Scopes, question: Question, work_limit: Int?) -> Trace {
  var tracer = Tracer {
    script,
    scopes: found,
    question,
    memory: Memory.new(script.steps.size),
    work_limit,
    lists_subclasses: script.mentions_attribute("__subclasses__"),
    reshapes_classes: reshapes_classes(script),
    makes_slices: script.mentions_any(["slice", "s_", "slice_indexer"]),
    uses_kde: script.mentions_any(["gaussian_kde"]),
    discarded_calls: discarded_calls(script),
    packages: script.packages(),
  }

  goal = tracer.memory.ledger.fact(:call, 0)
  tracer.calls.push(Call { scope: module_scope, fact: goal })
  tracer.tie_statements(goal)
  tracer.tie_descriptions()
  tracer.tie_overrides()
  loop {
    version = tracer.memory.version()
    tracer.run_script()
    if not tracer.is_coarse() or tracer.memory.version() == version { break }
  }

  Trace {
    outcome: tracer.outcome,
    goal,
    rules: tracer.memory.ledger.all_rules(),
    notes: tracer.notes.keys(),
    reads: tracer.all_reads(),
    is_coarse: tracer.is_coarse(),
  }
}

fn Tracer.run_script(edit self) {
  @traced_this_pass.clear()
  @frames = [Frame { call: 0, state: @empty_state(module_scope) }]
  @switch_to(@calls[0].fact)
  @bind_builtins()
  @run_block(@script.body)
  @call_around(@question.step)
}

// Adds the rules that hold whether or not a statement ever runs, without which the shortened script
// wouldn't compile or would mean something else.
fn Tracer.tie_statements(edit self, goal: Fact) {
  edit ledger = @memory.ledger
  for (step, other) in @scopes.ties { ledger.need(step, other) }
  for id, step in @script.steps {
    match step.action {
      :imports(imports) if imports[0].path == "__future__" => {
        ledger.need(goal, id)

        // A `pass` for the figure's statement can't come before it.
        if @question.step < id { ledger.need(id, @question.step) }
      }
      :try_block => {
        // A jump in a `finally` stops an exception, just as a handler does.
        stoppers = @script.block(id, :handlers) + jumps_in(@script, @script.block(id, :cleanup))
        for stopper in stoppers { ledger.need(id, stopper) }
      }
      :match_block(_) => {
        // A `match` has to have a case, and a case is only tried if those before it fail.
        cases = step.children
        ledger.need(id, cases[0])
        for at in 1..cases.size { ledger.need(cases[at], cases[at - 1]) }
      }
      else => {}
    }
  }
}

fn Tracer.frame(self) -> edit Frame { @frames[@frames.size - 1] }
fn Tracer.current(self) -> Fact { @memory.ledger.current }
fn Tracer.switch_to(edit self, fact: Fact) { @memory.ledger.current = fact }
