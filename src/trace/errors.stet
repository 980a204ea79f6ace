// Exceptions, and statements that end the script.
//
// Inside a `try` that recovers, any statement may raise and skip the rest, so each relies on those
// before it. Outside one, only a deliberate stop counts: a `raise`, an `assert` or an exit.
part of trace

// A block that's open, and that an exception may leave.
data Attempt {
  place: Fact,
  depth: Size,               // how many frames there were when it began
  arrivals: State,           // the variables, as they may be when it's left early
  recovers: Bool = false,    // the script may go on after an exception
  catches: List<Text> = [],  // the exceptions that it's sure to recover from
  risks: Fact = no_fact,     // the statements so far that may raise
  stops: Fact = no_fact,     // the deliberate stops so far that it catches
}

// Needed if the figure may be looked at after an exception in this attempt. If it can't be, an
// exception is no different from a crash, and a `try` around `main()` doesn't keep all of main.
fn Tracer.recovery(edit self, attempt_place: Fact) -> Fact {
  @memory.ledger.fact(:recovery, attempt_place)
}

fn Tracer.record_of(edit self, record: memory.Record) -> ObjectId {
  @memory.make(:cell, :record(record))
}

fn Tracer.open_attempt(edit self, place: Fact, recovers: Bool, catches: [Text]) {
  @control.attempts.push(Attempt {
    place,
    depth: @frames.size,
    arrivals: @frame().state,
    recovers,
    catches,
  })
}

fn Tracer.close_attempt(edit self) -> Attempt {
  attempt = @control.attempts.pop() else panic("an attempt is open")
  if attempt.recovers {
    @switch_to(@recovery(attempt.place))
    @memory.store(@record_of(:recoveries), none, Set())
  }

  attempt
}

fn Tracer.rely_on_risks(edit self) {
  for at in 0..@control.attempts.size {
    recovery = @recovery(@control.attempts[at].place)
    @memory.ledger.need_if_both(@current(), recovery, @control.attempts[at].risks)
  }
}

fn Tracer.note_risk(edit self) {
  for edit attempt in @control.attempts {
    attempt.risks = @memory.ledger.chain(:risk, attempt.place, attempt.risks)
  }
}

// A call's statements matter to any `try` that's open, even when they aren't traced again here.
// The figure may be among them, so the call also relies on the errors that it's made after.
fn Tracer.note_risks_of(edit self, call: CallId) {
  if not @question.assumptions.passes_checks { @rely_on_pending_errors() }
  caller = @current()
  @switch_to(@all_runs_in(call))
  @note_risk()
  @switch_to(caller)
}

fn Tracer.may_raise(self, id: StepId) -> Bool {
  match @script.steps[id].action {
    :nothing
      | :break_loop
      | :continue_loop
      | :try_block
      | :declare_global(_)
      | :declare_nonlocal(_) => false
    :assign([target], value) => not (@script.expressions[target] is :name(_)
      and @script.expressions[value] is :constant(_) | :string(_))
    else => true
  }
}

// Notes a deliberate stop. One in a handler that always ends the script only words a crash better.
fn Tracer.note_stop(edit self, exception: Str) {
  is_general = exception is not "SystemExit" | "KeyboardInterrupt"
  catcher = @control.attempts.find_last_where(attempt => attempt.catches.any(name => {
    name == exception or name == "BaseException" or (name == "Exception" and is_general)
  }))

  // In a coarse trace, this also stands for runs that are outside the blocks which are open now.
  if catcher is some(at) and not @is_coarse() {
    edit attempt = @control.attempts[at]
    attempt.stops = @memory.ledger.chain(:stop, attempt.place, attempt.stops)
  } else if @control.fatal_risks.is_empty() or @is_coarse() {
    @memory.store(@record_of(:stops), none, Set())
  }
}

fn Tracer.call_exiting(edit self) -> Value {
  @note_stop("SystemExit")
  scalar()
}

// In a `finally`, or a handler that ends the script, the figure has a value despite a crash.
fn Tracer.rely_on_pending_errors(edit self) {
  for fact in @control.fatal_risks + @control.cleanups { @memory.ledger.rely_on(fact) }
}

// What decides whether the script gets as far as the figure, apart from conditions and jumps.
fn Tracer.rely_on_checks(edit self) {
  @memory.rely_on_changes(@record_of(:stops))
  @rely_on_pending_errors()
  for at in 0..@control.attempts.size {
    @memory.ledger.rely_on(@control.attempts[at].stops)
    if @control.attempts[at].recovers and @control.attempts[at].depth == @frames.size {
      @memory.ledger.rely_on(@recovery(@control.attempts[at].place))
    }
  }
}

fn Tracer.run_raise(edit self, id: StepId, parts: [ExprId]) {
  @memory.fill(@record_of(:thrown), none, @evaluate_all(parts))
  @finish(id)
  @note_stop(if parts.first() is some(first) { @script.last_name(first) } else { "" })
  @frame().state = State {}
}

// Each `return`, `break` or `continue` that's among these statements or inside them.
fn jumps_in(script: Script, ids: [StepId]) -> List<StepId> {
  var found = List<StepId>()
  for id in ids {
    step = script.steps[id]
    if step.action is :return_value(_) | :break_loop | :continue_loop { found.push(id) }
    found.append(jumps_in(script, step.children))
  }

  found
}

fn Tracer.has_jump(self, ids: [StepId]) -> Bool { not jumps_in(@script, ids).is_empty() }

fn Tracer.ends_script(self, id: StepId) -> Bool {
  action = @script.steps[id].action
  if action is :raise_error(_) { return true }
  :evaluate(value) = action else return false
  :call(callee, _) = @script.expressions[value] else return false
  match @script.dotted_name(callee) else "" {
    "sys.exit" | "os._exit" => true
    "exit" | "quit" => @scopes.is_unassigned(@scopes.variable_at[callee])
    else => false
  }
}

fn Tracer.is_fatal(self, handler: StepId) -> Bool {
  body = @script.steps[handler].children
  @ends_script(body[body.size - 1]) and not @has_jump(body)
}

fn Tracer.caught_by(self, handler: StepId) -> List<Text> {
  :handler(some(kind), _) = @script.steps[handler].action else return ["BaseException"]
  kinds = if @script.expressions[kind] is :tuple(parts) { parts } else { listed(kind) }
  kinds.map(each => @script.last_name(each)).filter(name => not name.is_empty())
}

fn Tracer.run_try(edit self, id: StepId, run: Fact) {
  @finish(id)
  cleanup = @script.block(id, :cleanup)
  if cleanup.is_empty() { return @run_handled(id, run) }

  // A jump in a `finally` swallows the exception.
  @open_attempt(@memory.ledger.fact(:cleanup, run), @has_jump(cleanup), [])
  @run_handled(id, run)
  goes_on = @frame().state.is_reachable
  attempt = @close_attempt()
  @frame().state = attempt.arrivals
  @control.cleanups.push(@recovery(attempt.place))
  @run_block(cleanup)
  _ = @control.cleanups.pop()

  // A `break` or a `continue` comes through here on its way.
  edit state = @frames[@frames.size - 1].state
  for edit region in reverse @control.regions {
    if region.kind is :function { break }
    if region.depth == @frames.size and region.arrivals.is_reachable {
      region.arrivals.join(edit @memory, state, region.place)
    }
  }

  if not goes_on { @frame().state = State {} }
}

fn Tracer.run_handled(edit self, id: StepId, run: Fact) {
  handlers = @script.block(id, :handlers)
  recovering = handlers.filter(handler => not @is_fatal(handler))
  @open_attempt(run, not recovering.is_empty(), recovering.flat_map(handler => @caught_by(handler)))
  @run_clause(id, :body)
  attempt = @close_attempt()
  @run_after_risks(
    @script.block(id, :otherwise),
    run,
    if attempt.recovers { attempt.risks } else { no_fact },
  )

  place = @memory.ledger.fact(:handled, run)
  for handler in handlers {
    so_far = replace(edit @frame().state, attempt.arrivals)

    // Several `except*` may run.
    if @script.steps[handler].source[0].contains("*") { @join_into_frame(so_far, place) }
    @run_handler(handler, attempt.risks)
    @join_into_frame(so_far, place)
  }
}

fn Tracer.run_handler(edit self, id: StepId, risks: Fact) {
  :handler(kind, target) = @script.steps[id].action else panic("it's in a try's handlers")
  run = @begin(id)
  _ = @evaluate_all(listed(kind))
  if target is some(name) {
    thrown = @memory.load_rest(@record_of(:thrown))
    @assign(name, @new_object(:opaque, @origin(name), thrown))
  }

  @finish(id)
  body = @script.steps[id].children
  if not @is_fatal(id) { return @run_after_risks(body, run, risks) }

  // Without its last statement, the handler would hide the error.
  @memory.ledger.need(id, body[body.size - 1])
  @control.fatal_risks.push(risks)
  @run_block(body)
  _ = @control.fatal_risks.pop()
  @frame().state = State {}
}

// Traces a block that runs or not according to whether these statements raised.
fn Tracer.run_after_risks(edit self, ids: [StepId], run: Fact, risks: Fact) {
  @open_region(:after_risks, run)
  @control.regions[@control.regions.size - 1].latest_jump = risks
  @run_block(ids)
  _ = @close_region()
}

// As `contextlib.suppress(…)`.
fn Tracer.new_swallower(edit self, invocation: Invocation) -> Value {
  manager = @hand_over(invocation.all(), invocation.origin)
  @roles.swallowers.add_all(manager)
  manager
}

fn Tracer.run_with(edit self, id: StepId, run: Fact, items: [WithItem]) {
  var active = Value()  // the managers that may do something as the block ends
  for item in items {
    manager = @as_data(@evaluate(item.manager))
    for each in manager {
      if @files.unclosed.has(each) { @use_stream(each) }
      @note_closed(each)
    }

    unknown = manager.filter(each => @memory.kind(each) is :opaque)
    entered = if unknown.is_empty() {
      manager
    } else {
      @hand_over(unknown, @origin(item.manager)).union(manager)
    }

    swallowers = @memory.roots(@roles.swallowers)
    active.add_all(unknown.filter(each => {
      @memory.has_callbacks(each) or swallowers.has(@memory.root(each))
    }))

    if item.target is some(target) { @assign(target, entered) }
  }

  @finish(id)
  may_swallow =
    not active.is_empty() or items.any(item => @script.last_name(item.manager) == "suppress")
  if not may_swallow { return @run_clause(id, :body) }

  @open_attempt(run, true, [])
  @run_clause(id, :body)
  attempt = @close_attempt()
  @frame().state = attempt.arrivals
  @switch_to(run)
  @glance(active)  // This runs the code that leaves the block.
}
