// What each variable may hold at a point in the script, and where that came from.
part of trace

data Binding { source: Fact = no_fact, holds: Value = Set() }

// The variables of one scope. It's copied at each branch, so the bindings are shared.
data State { is_reachable: Bool = false, variables: List<Frozen<Binding>> = [] }

fn Tracer.empty_state(self, scope: ScopeId) -> State {
  count = @scopes.all[scope].variables.size
  State { is_reachable: true, variables: List.filled(count, Frozen.of(Binding {})) }
}

// Adds the paths of `other`, where they meet at `place`. Returns whether any value grew.
fn State.join(edit self, edit memory: Memory, other: State, place: Fact) -> ignorable Bool {
  if not other.is_reachable { return false }
  if not @is_reachable {
    self = other
    return true
  }

  var has_grown = false
  for position, theirs in other.variables {
    if @admit(edit memory, position, theirs, place) { has_grown = true }
  }

  has_grown
}

// Lets a variable have this binding as well as its own. Returns whether its value grew.
fn State.admit(
  edit self,
  edit memory: Memory,
  position: Size,
  other: Binding,
  place: Fact,
) -> ignorable Bool {
  own = @variables[position]
  has_grown = not own.holds.has_all(other.holds)
  if own.source == other.source and not has_grown { return false }

  merge = memory.ledger.fact(:merge, place, position)
  memory.ledger.need(merge, own.source)
  memory.ledger.need(merge, other.source)
  @variables[position] = Frozen.of(Binding { source: merge, holds: other.holds.union(own.holds) })
  has_grown
}

fn Tracer.join_into_frame(edit self, other: State, place: Fact) {
  @frames[@frames.size - 1].state.join(edit @memory, other, place)
}

fn Tracer.read_variable(edit self, id: VariableId) -> Value {
  binding = @frame().state.variables[@scopes.variables[id].position]
  @memory.ledger.rely_on(binding.source)
  binding.holds
}

fn Tracer.write_variable(edit self, id: VariableId, value: Value) {
  binding = Frozen.of(Binding { source: @current(), holds: value })
  position = @scopes.variables[id].position
  @frame().state.variables[position] = binding
}

// For an assignment that may not happen, which leaves the earlier value possible.
fn Tracer.maybe_write_variable(edit self, id: VariableId, value: Value) {
  earlier = @read_variable(id)
  @write_variable(id, earlier.union(value))
}
