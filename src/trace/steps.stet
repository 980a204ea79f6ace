// Traces statements, and the conditions and jumps that decide whether they run.
part of trace

type RegionKind = whole_loop | turn | function | after_risks

// A stretch of code that a jump can leave early. Whatever is traced after that jump, and before the
// region ends, only runs if the jump wasn't taken, so it relies on it.
data Region {
  kind: RegionKind,
  place: Fact,
  depth: Size,                  // how many frames there were when it began
  latest_jump: Fact = no_fact,  // which relies on the ones before it
  arrivals: State = State {},   // the variables, as the jumps left them
}

fn Tracer.open_region(edit self, kind: RegionKind, run: Fact) {
  place = @memory.ledger.fact(:exit, run, Int(kind))
  @control.regions.push(Region { kind, place, depth: @frames.size })
}

fn Tracer.close_region(edit self) -> Region {
  @control.regions.pop() else panic("a region is open")
}

fn Tracer.rely_on_jumps(edit self) {
  for region in @control.regions { @memory.ledger.rely_on(region.latest_jump) }
  @rely_on_risks()
}

fn Tracer.jump_out_of(edit self, kind: RegionKind) {
  at = @control.regions.find_last_where(region => region.kind == kind)
    else panic("Python compiled it")
  state = replace(edit @frame().state, State {})
  edit region = @control.regions[at]
  region.latest_jump = @memory.ledger.current
  region.arrivals.join(edit @memory, state, region.place)
}

fn Tracer.run_block(edit self, ids: [StepId]) {
  for id in ids {
    if @frame().state.is_reachable { @run_step(id) }
  }
}

fn Tracer.run_clause(edit self, id: StepId, clause: Clause) {
  @run_block(@script.block(id, clause))
}

// Starts on a statement, and returns the fact for this run of it.
fn Tracer.begin(edit self, id: StepId) -> ignorable Fact {
  @frame().step = id
  call = @frame().call
  run = @memory.ledger.fact(:run, id, call)
  @switch_to(run)
  @memory.ledger.rely_on(id)
  @memory.ledger.rely_on(@calls[call].fact)

  // A kept statement runs in every call that's kept, so it has to work in all of them.
  @memory.ledger.need_if_both(id, @calls[call].fact, run)
  @memory.ledger.need(@all_runs_in(call), run)
  @rely_on_jumps()
  if @may_raise(id) { @note_risk() }
  run
}

// Ends a statement's own part, which for a block is its header.
fn Tracer.finish(edit self, id: StepId) {
  @rely_on_risks()  // A helper that it called may have raised.
  @look_at_figure(id)
}

fn Tracer.run_step(edit self, id: StepId) {
  @check_work()
  run = @begin(id)
  match @script.steps[id].action {
    :branch(test) => @run_branch(id, run, test)
    :while_loop(test) => @run_while(id, run, test)
    :for_loop(target, source) => @run_for(id, run, target, source)
    :return_value(value) => {
      @give_result(if value is some(given) { @evaluate(given) } else { scalar() })
      @finish(id)
      @jump_out_of(:function)
    }
    :try_block => @run_try(id, run)
    :with_block(items) => @run_with(id, run, items)
    :match_block(subject) => @run_match(id, run, subject)
    :raise_error(parts) => @run_raise(id, parts)
    :break_loop => {
      @finish(id)
      @jump_out_of(:whole_loop)
    }
    :continue_loop => {
      @finish(id)
      @jump_out_of(:turn)
    }
    else => {
      @run_simple(id)
      @finish(id)
    }
  }
}

fn Tracer.run_simple(edit self, id: StepId) {
  match @script.steps[id].action {
    :evaluate(value) => _ = @evaluate_call(value, is_result_used: false)
    :assign(targets, source) => {
      value = @evaluate(source)
      for target in targets { @assign(target, value) }
    }
    :update(target, operator, source) => {
      (left, right) = (@evaluate(target), @evaluate(source))
      @assign(target, @operate_in_place(operator, left, right, @origin(target)))
    }
    :delete(targets) => for target in targets { @delete(target) }
    :annotate(target, annotation, source) => {
      if source is some(given) { @assign(target, @evaluate(given)) }
      _ = @evaluate(annotation)
    }
    :define_function(target, _, decorators) => {
      wrappers = @evaluate_each(decorators)
      @assign(target, @decorate(@make_function(:step(id)), decorators, wrappers))
    }
    :imports(imports) => for each in imports { @run_import(each) }
    :import_all(module) => @run_import_all(module)
    :assertion(parts) => {
      for part in parts { @test(part) }
      @note_stop("AssertionError")
    }
    :define_class(_, _, _) => @run_class(id, @current())
    :declare_global(_) | :declare_nonlocal(_) | :nothing => {}
    else => panic("run_step has the blocks and the jumps")
  }
}

fn Tracer.run_branch(edit self, id: StepId, run: Fact, test: ExprId) {
  @test(test)
  @finish(id)
  before = @frame().state
  @run_clause(id, :body)
  after_body = replace(edit @frame().state, before)
  @run_clause(id, :else_if)
  @run_clause(id, :otherwise)
  @join_into_frame(after_body, run)
}

fn Tracer.run_match(edit self, id: StepId, run: Fact, subject: ExprId) {
  parts = @inspect_attributes(@evaluate(subject)).union(scalar())
  captured = parts.union(@new_loose(@origin(subject), parts))
  @finish(id)

  var after = State {}
  for case in @script.steps[id].children {
    :match_case(captures, tests) = @script.steps[case].action else panic("it's in a match")

    @begin(case)
    for capture in captures {
      @maybe_write_variable(@scopes.variable_at[capture], captured)
    }

    for test in tests { @test(test) }
    @finish(case)
    unmatched = @frame().state
    @run_clause(case, :body)
    after.join(edit @memory, replace(edit @frame().state, unmatched), run)
  }

  @join_into_frame(after, run)
}

fn Tracer.run_while(edit self, id: StepId, run: Fact, test: ExprId) {
  is_endless = @script.expressions[test] is :constant("True" | "1")
  @run_loop(id, run, (edit tracer) => {
    tracer.test(test)
    if is_endless { State {} } else { tracer.frame().state }
  })
}

fn Tracer.run_for(edit self, id: StepId, run: Fact, target: ExprId, source: ExprId) {
  value = @evaluate(source)
  @run_loop(id, run, (edit tracer) => {
    ran_out = tracer.frame().state
    tracer.assign(target, tracer.items(value))
    ran_out
  })
}

// Traces a loop until another turn would teach nothing. `advance` traces its header, and returns
// the variables as they are when the loop runs out.
fn Tracer.run_loop(
  edit self,
  id: StepId,
  run: Fact,
  advance: fn(edit Tracer) -> State fails TooMuchWork,
) {
  @open_region(:whole_loop, run)
  var ran_out = State {}
  @return_to_head(run)
  loop {
    version = @memory.version()
    @begin(id)
    ran_out = advance(edit self)
    @finish(id)
    @open_region(:turn, run)
    @run_clause(id, :body)
    turn = @close_region()
    @join_into_frame(turn.arrivals, turn.place)
    @return_to_head(run)
    if @memory.version() == version { break }
  }

  whole = @close_region()
  @frame().state = ran_out
  @run_clause(id, :otherwise)
  @join_into_frame(whole.arrivals, whole.place)
}

// What's known at a loop's head is kept for the next time that it's entered, so that nested loops
// don't multiply the work.
fn Tracer.return_to_head(edit self, run: Fact) {
  edit state = @frames[@frames.size - 1].state
  edit head = @control.loop_heads.get_or_insert(run, State {})
  if head.join(edit @memory, state, run) { @memory.note_growth() }
  state = copy head
}
