// All that a trace keeps track of.
part of trace

type Tracer {
  // These never change.
  script: read Script,
  scopes: read Scopes,
  question: Question,
  survey: Survey,

  // These say where the trace has got to.
  frames: List<Frame> = [],
  control: Control = Control {},
  in_use: InUse = InUse {},
  effort: Effort,

  // These are what it has learned of the script's calls, objects and files.
  calls: List<Call> = [],
  calls_by_site: Map<(Origin, ObjectId?), CallId> = Map(),
  memory: Memory,
  roles: Roles = Roles {},
  files: FileState = FileState {},

  // These become its answer, with the rules in the memory's ledger.
  figure: FigureState = FigureState {},
  findings: Findings = Findings {},
}

// What's true of the script as a whole.
data Survey {
  lists_subclasses: Bool,  // so a class is changed by each that's made from it
  reshapes_classes: Bool,  // so none is followed field by field
  makes_slices: Bool,      // so any object from unknown code may be one
  uses_kde: Bool,          // so `resample` may draw random numbers
  discarded_calls: Set<ExprId>,
  packages: Set<Text>,
}

fn survey_of(script: Script) -> Survey {
  Survey {
    lists_subclasses: script.mentions_attribute("__subclasses__"),
    reshapes_classes: reshapes_classes(script),
    makes_slices: script.mentions_any(["slice", "s_", "slice_indexer"]),
    uses_kde: script.mentions_any(["gaussian_kde"]),
    discarded_calls: discarded_calls(script),
    packages: script.packages(),
  }
}

data Frame { call: CallId, state: State, step: StepId = 0, is_at_figure: Bool = false }

// The loops, jumps and exceptions that decide whether a statement runs.
data Control {
  regions: List<Region> = [],
  attempts: List<Attempt> = [],
  fatal_risks: List<Fact> = [],  // what may have led to each running handler that ends the script
  cleanups: List<Fact> = [],     // the recovery of each running `finally`
  loop_heads: Map<Fact, State> = Map(),
}

// The objects that run code when they're used, which may use them again.
data InUse {
  advancing: Value = Set(),           // the iterators that are making an item
  calling_back: List<ObjectId> = [],  // the opaque objects that are running their callbacks
  // the version when an object last did so, by run
  called_back: Map<(ObjectId, Fact), Int> = Map(),
}

data Effort {
  work_limit: Int?,  // a coarse trace has none
  traced_this_pass: Set<Fact> = Set(),
}

// The objects of which more is known than their kind.
data Roles {
  records: Value = Set(),     // the classes whose constructors store their arguments
  pairs: Value = Set(),       // the tuples of a dictionary's key and its value
  cuts: Value = Set(),        // what keys that may be slices have given
  watchers: Value = Set(),    // the classes that may run code when another is made
  swallowers: Value = Set(),  // the managers from contextlib that may swallow an error
  views: Value = Set(),       // the results of calls that the user vouched for
  seeded: Value = Set(),      // the states of the libraries whose random numbers have been seeded
}

data FileState {
  by_ending: Map<Text, ObjectId> = Map(),   // the files that may be written
  given_away: Value = Set(),                // those whose names unknown code has had
  unclosed: Map<ObjectId, StepId> = Map(),  // the streams that write, and where each was opened
  has_output_argument: Bool = false,        // so argparse may open a file for writing
  query_endings: Value = Set(),             // the endings of queries, which aren't listed as files
}

data FigureState {
  outcome: Outcome = :never_reached,
  with_values: Set<VariableId> = Set(),  // the formula's variables that have had one at its line
  called_from_outside: Set<StepId> = Set(),  // the functions around it that the script never calls
}

data Findings { notes: Set<Note> = Set(), readings: Map<ReadKey, Reading> = Map() }

fn Tracer.frame(self) -> edit Frame { @frames[@frames.size - 1] }
fn Tracer.current(self) -> Fact { @memory.ledger.current }
fn Tracer.switch_to(edit self, fact: Fact) { @memory.ledger.current = fact }
