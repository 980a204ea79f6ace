// Gathers the names that each read of a file, a folder or an environment variable may have. If it
// may have several, two figures only share them if both come from that very read.
part of trace

// It counts only if `fact` turns out to be needed.
pub data Read { fact: Fact, kind: InputKind, names: List<inputs.Name>, ground: inputs.Ground? }

// Which of a call's names are meant.
type Naming = opened | given | argument(Int)

data ReadKey { fact: Fact, origin: Origin, kind: InputKind, naming: Naming }
data Reading { call: CallId, site: Site?, names: Value = Set() }

// A loop's turns, and a path's methods, each come here with just some of the names.
fn Tracer.note_read(edit self, kind: InputKind, names: Value, origin: Origin, naming: Naming) {
  key = ReadKey { fact: @current(), origin, kind, naming }
  reading = Reading { call: @frame().call, site: @site_of(origin) }
  @readings.get_or_insert(key, reading).names.add_all(@possible_names(names))
}

// Unknown code may use any one of the strings that it can reach.
fn Tracer.note_reached_names(edit self, reached: Value, origin: Origin) {
  if not reached.any(id => @looks_like_file(id)) { return }
  @note_read(:file, reached.filter(id => @memory.kind(id).is_immutable()), origin, :given)
}

// But it's taken to use each argument, so `merge("a.csv", "b.csv")` is two reads.
fn Tracer.note_argument_names(edit self, invocation: Invocation, files: Value) {
  for position, value in invocation.values() {
    if not value.has_any(files) { continue }
    @note_read(:file, value, invocation.origin, :argument(position))
    @note_read(:file, value, invocation.origin, :given)
  }
}

// A formula is no part of the script, so another figure can't come from it.
fn Tracer.site_of(self, origin: Origin) -> Site? {
  if @frame().is_at_figure { return none }
  Site { step: @frame().step, expression: if origin is :expression(id, _) { id } else { none } }
}

fn Tracer.ground_for(self, reading: Reading) -> inputs.Ground? {
  if reading.names.size == 1 { return :only_name }
  var sites: List<Site> = [try reading.site], call = reading.call
  while @calls[call].caller is some(caller) {
    sites.push(try @calls[call].site)
    call = caller
  }

  :read(sites)
}

fn Tracer.all_reads(self) -> List<Read> {
  @readings.map((key, reading) => Read {
    fact: key.fact,
    kind: key.kind,
    names: reading.names.filter_map(id => {
      if @memory.kind(id) is :text(name) { inputs.Name.whole(name) } else { none }
    }),
    ground: @ground_for(reading),
  })
}
