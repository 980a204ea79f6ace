// Keeps the work within bounds.
//
// A fine trace follows each chain of calls by itself, and a tangled script can have more chains
// than there's time for. A coarse trace then starts again, and takes all the calls of a function as
// one. It goes over each function once in a pass, and over the whole script until a pass teaches
// nothing. It keeps all that a fine one would, and usually more.
part of trace

data TooMuchWork {}

// A few seconds' worth, in the units of `Memory.work`, and more for a long script.
pub fn usual_work_limit(script: Script) -> Int { 50_000_000 + 5_000 * script.steps.size }

// Looking a library's name up takes far longer than handling an object, so it counts as this many.
// The weight is only rough, but changing it changes which scripts get the coarse trace.
const library_lookup_work = 20

fn Tracer.is_coarse(self) -> Bool { @effort.work_limit is none }

fn Tracer.check_work(self) {
  if @effort.work_limit is some(limit) and @memory.work() > limit { fail TooMuchWork {} }
}

// Whether to trace the work that a fact stands for, which a coarse trace does once in each pass.
fn Tracer.is_due(edit self, fact: Fact) -> Bool {
  not @is_coarse() or @effort.traced_this_pass.add(fact)
}

// Whether to stop repeating something. A coarse trace leaves that to its next pass.
fn Tracer.is_settled(self, version: Int) -> Bool { @is_coarse() or @memory.version() == version }

// Repeats code that the script may run many times, until another run would teach nothing.
fn Tracer.until_stable(edit self, work: fn(edit Tracer) fails TooMuchWork) {
  loop {
    version = @memory.version()
    work(edit self)
    if @is_settled(version) { return }
  }
}

// The same, for what an object does whenever it's used. A coarse trace takes all its uses as one.
fn Tracer.on_use(edit self, id: ObjectId, work: fn(edit Tracer) fails TooMuchWork) {
  if not @is_coarse() { return @until_stable(work) }
  user = @current()
  any_use = @memory.ledger.fact(:any_use, @memory.root(id))
  @memory.ledger.need(user, any_use)
  @memory.ledger.need(any_use, user)
  if @is_due(any_use) {
    @switch_to(any_use)
    work(edit self)
  } else {
    @note_risks_of(0)  // It isn't known here which of the script's statements this runs.
  }

  @switch_to(user)
}
