// Gathers the names that each read of a file, a folder or an environment variable may have. If it
// may have several, two figures only share them if both come from that very read.
part of trace

// It counts only if `fact` turns out to be needed.
pub data Read {
  fact: Fact,
  kind: InputKind,
  names: List<inputs.Name>,
  ground: inputs.Ground?,
  choice: Choice,
  is_by_unknown_code: Bool,
}

// Where a read's name was chosen: in its own statement, or in one that assigned it to a variable.
pub data Choice { source: Fact, variable: VariableId? = none }

// Which of a call's names are meant. A saved one is never shared, but it may be why another call is
// kept.
type Naming = opened | given | argument(Int) | saved

data ReadKey { fact: Fact, origin: Origin, kind: InputKind, naming: Naming }
data Reading { call: CallId, site: Site?, choice: Choice, names: Value = Set() }

// A loop's turns, and a path's methods, each come here with just some of the names.
fn Tracer.note_read(edit self, kind: InputKind, names: Value, origin: Origin, naming: Naming) {
  key = ReadKey { fact: @current(), origin, kind, naming }
  reading = Reading { call: @frame().call, site: @site_of(origin), choice: @choice_at(origin) }
  @findings.readings.get_or_insert(key, reading).names.add_all(@names_to_list(names))
}

// Unknown code may use any one of the strings that it can reach.
fn Tracer.note_reached_names(edit self, reached: Value, origin: Origin) {
  if not reached.any(id => @looks_like_file(id)) { return }
  @note_read(:file, reached.filter(id => @memory.kind(id).is_immutable()), origin, :given)
}

// But it's taken to use each argument, so `merge("a.csv", "b.csv")` is two reads.
fn Tracer.note_argument_names(edit self, invocation: Invocation, files: Value) {
  for position, value in invocation.values() {
    if not value.has_any(files) { continue }
    @note_read(:file, value, invocation.origin, :argument(position))
    @note_read(:file, value, invocation.origin, :given)
  }
}

// A formula is no part of the script, so another figure can't come from it.
fn Tracer.site_of(self, origin: Origin) -> Site? {
  if @frame().is_at_figure { return none }
  Site { step: @frame().step, expression: if origin is :expression(id, _) { id } else { none } }
}

fn Tracer.choice_at(self, origin: Origin) -> Choice {
  for argument in @written_arguments(Invocation { origin }) else [] {
    id = @scopes.variable_at.get(argument.value) else continue
    variable = @scopes.variables[id]
    if variable.scope != @calls[@frame().call].scope { continue }
    binding = @frame().state.variables.get(variable.position) else continue
    if binding.holds.any(each => @looks_like_file(each)) {
      return Choice { source: binding.source, variable: id }
    }
  }

  Choice { source: @current() }
}

fn Tracer.ground_for(self, reading: Reading) -> inputs.Ground? {
  if reading.names.size == 1 { return :only_name }
  var sites: List<Site> = [try reading.site], call = reading.call
  while @calls[call].caller is some(caller) {
    sites.push(try @calls[call].site)
    call = caller
  }

  :read(sites)
}

fn Tracer.all_reads(self) -> List<Read> {
  @findings.readings.map((key, reading) => Read {
    fact: key.fact,
    kind: key.kind,
    names: reading.names.filter_map(id => {
      if @memory.kind(id) is :text(name) { inputs.Name.whole(name) } else { none }
    }),
    ground: if key.naming is :saved { none } else { @ground_for(reading) },
    choice: reading.choice,
    is_by_unknown_code: @findings.readings.has(ReadKey { ..key, naming: :given }),
  })
}

// `reads` has those that one figure needs.
pub fn grounds_by_name(reads: [Read]) -> Map<(InputKind, inputs.Name), Set<inputs.Ground>> {
  var choices = Map<inputs.Name, Set<Choice>>()
  for each in reads {
    for name in each.names { choices.get_or_insert(name, Set()).add(each.choice) }
  }

  var found = Map<(InputKind, inputs.Name), Set<inputs.Ground>>()
  for each in reads {
    // Unknown code may only be kept because one of its names could be another read's.
    may_be_incidental = each.is_by_unknown_code
      and each.ground is some(:read(_))
      and each.names.any(name => choices[name].size > 1)

    for name in each.names {
      edit grounds = found.get_or_insert((each.kind, name), Set())
      if each.ground is some(ground) and not may_be_incidental { grounds.add(ground) }
    }
  }

  found
}
