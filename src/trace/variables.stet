// What each variable may hold at a point in the script, and where that came from.
part of trace

data Binding { source: Fact = no_fact, holds: Value = Set() }

// The variables of one scope. It's copied at each branch, so the bindings are shared.
data State { is_reachable: Bool = false, variables: List<Frozen<Binding>> = [] }

fn Tracer.empty_state(self, scope: ScopeId) -> State {
  count = @scopes.all[scope].variables.size
  State { is_reachable: true, variables: List.filled(count, Frozen.of(Binding {})) }
}

// Adds the paths of `other`, where they meet at `place`. Returns whether any value grew.
fn State.join(edit self, edit memory: Memory, other: State, place: Fact) -> ignorable Bool {
  if not other.is_reachable { return false }
  if not @is_reachable {
    self = other
    return true
  }

  var has_grown = false
  for position, theirs in other.variables {
    if @admit(edit memory, position, theirs, place) { has_grown = true }
  }

  has_grown
}

// Lets a variable have this binding as well as its own. Returns whether its value grew.
fn State.admit(
  edit self,
  edit memory: Memory,
  position: Size,
  other: Binding,
  place: Fact,
) -> ignorable Bool {
  own = @variables[position]
  has_grown = not own.holds.has_all(other.holds)
  if own.source == other.source and not has_grown { return false }

  merge = memory.ledger.fact(:merge, place, position)
  memory.ledger.need(merge, own.source)
  memory.ledger.need(merge, other.source)
  @variables[position] = Frozen.of(Binding { source: merge, holds: other.holds.union(own.holds) })
  has_grown
}

fn Tracer.join_into_frame(edit self, other: State, place: Fact) {
  @frames[@frames.size - 1].state.join(edit @memory, other, place)
}

// The call, around the running one, that a variable belongs to.
fn Tracer.owner_of(self, id: VariableId) -> CallId {
  var call = @frame().call
  while @calls[call].scope != @scopes.variables[id].scope {
    call = @calls[call].enclosing else panic("a variable is in a scope around its use")
  }

  call
}

// Every assignment to a variable that other scopes use is also stored here.
fn Tracer.cell_of(edit self, id: VariableId) -> ObjectId {
  @memory.make(:cell, :variable(id, @owner_of(id)))
}

// The frame that has the very variables which the running code sees of this call. There's none if
// the code may be a closure that's left over from an earlier run of it.
fn Tracer.frame_of(self, owner: CallId) -> Size? {
  is_only_run = @calls[owner].run_count <= 1 and not @is_coarse()
  for at in reverse 0..@frames.size {
    frame = @frames[at]
    if frame.call == owner {
      return if frame.state.is_reachable { at } else { none }
    }

    if not is_only_run and not @calls[frame.call].is_inline { break }
  }

  none
}

fn Tracer.read_variable(edit self, id: VariableId) -> Value {
  variable = @scopes.variables[id]
  is_in_frame = not variable.is_shared
    and (not @scopes.is_reflective or @scopes.all[variable.scope].kind is :class)
  if is_in_frame and @frame_of(@owner_of(id)) is some(at) {
    binding = @frames[at].state.variables[variable.position]
    @memory.ledger.rely_on(binding.source)

    // A class's body sees the global of the same name whenever its own has no value.
    if @scopes.all[variable.scope].kind is :class
        and @scopes.all[module_scope].variables.get(variable.name) is some(global) {
      return binding.holds.union(@read_variable(global))
    }

    return binding.holds
  }

  @memory.load(@cell_of(id), none)
}

fn Tracer.write_variable(edit self, id: VariableId, given: Value) {
  @release_files(id)
  value = @memory.roots(given)
  variable = @scopes.variables[id]

  // The figure may be looked at from a helper that doesn't mention it.
  if variable.is_captured
      or @is_coarse()
      or @scopes.is_reflective
      or (@question.subject is :variable(name) and variable.name == name) {
    @memory.store(@cell_of(id), none, value)
  }

  if variable.is_shared { return }

  binding = Frozen.of(Binding { source: @current(), holds: value })
  position = variable.position
  for edit attempt in @control.attempts {
    if attempt.depth == @frames.size {
      attempt.arrivals.admit(edit @memory, position, binding, attempt.place)
    }
  }

  @frame().state.variables[position] = binding
}

// For an assignment that may not happen, which leaves the earlier value possible.
fn Tracer.maybe_write_variable(edit self, id: VariableId, value: Value) {
  run = @current()
  @switch_to(@memory.ledger.fact(:maybe, run, id))
  @memory.ledger.rely_on(run)
  earlier = @read_variable(id)
  @write_variable(id, earlier.union(value))
  @switch_to(run)
}
