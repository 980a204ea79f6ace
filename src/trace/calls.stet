// Traces the script's own functions. Each chain of call sites is traced by itself, so that one use
// of a helper doesn't bring in all the others.
part of trace

type CallId = Int

// All the runs of a scope that come from one chain of call sites.
data Call {
  scope: ScopeId,
  fact: Fact,
  caller: CallId? = none,
  site: Site? = none,         // where it's made, unless it stands for all of a function's calls
  enclosing: CallId? = none,  // the call whose variables it can see
  function: ObjectId? = none,
  is_inline: Bool = false,  // it runs where it's written, as a list comprehension does

  is_running: Bool = false,
  is_recursive: Bool = false,
  run_count: Int = 0,
}

const any_keyword = "**"

data Invocation {
  origin: Origin,
  callee: Text = "",  // as the script spells it, unless a library makes the call
  positional: List<Value> = [],
  keywords: Map<Text, Value> = Map(),
  spread: Value = Set(),        // what may go to any parameter, as from `*args`
  is_result_used: Bool = true,  // false if the call is a whole statement
  is_discarded: Bool = false,   // true then too, and for `await f()` or `a and f()` as a statement
  saved: Int? = none,           // which of its `values` names a file that it writes afresh
}

fn Invocation.values(self) -> List<Value> { @positional + @keywords.values() + [@spread] }
fn Invocation.all(self) -> Value { union_of(@values()) }

fn Invocation.argument(self, position: Int) -> Value {
  @positional.get(position) else filler_as_worked_out(@spread)
}

fn Invocation.keyword(self, name: Str) -> Value {
  @keywords.get(name) else @keywords.get(any_keyword) else Set()
}

fn Invocation.last_argument(self) -> Value {
  if @spread.is_empty() { @positional.last() else scalar() } else { scalar() }
}

fn Invocation.with_self(self, owner: ObjectId) -> Invocation {
  Invocation { ..self, positional: [only(owner)] + @positional }
}

fn Invocation.passed_on(self, skipped: Int) -> Invocation {
  positional = @positional.last_items(max(@positional.size - skipped, 0))
  Invocation { ..self, origin: :anywhere, positional }
}

fn Tracer.evaluate_arguments(edit self, arguments: [Argument], origin: Origin) -> Invocation {
  var invocation = Invocation { origin }, has_spread = false
  for argument in arguments {
    value = @evaluate(argument.value)
    if argument.is_spread { has_spread = true }
    if argument.keyword is some(name) {
      invocation.keywords[name] = value
    } else if argument.is_spread and not @has_star([argument.value]) {
      values = @values_in(value)
      invocation.spread.add_all(values)
      invocation.keywords.get_or_insert(any_keyword, Set()).add_all(values)
    } else if has_spread {
      invocation.spread.add_all(value)
    } else {
      invocation.positional.push(value)
    }
  }

  invocation
}

fn Tracer.evaluate_call(edit self, id: ExprId, is_result_used: Bool) -> Value {
  :call(callee, arguments) = @script.expressions[id] else return @evaluate(id)
  function = if @script.expressions[callee] is :attribute(owner, name) {
    @load_method(@evaluate(owner), name)
  } else {
    @evaluate(callee)
  }

  // In `sys.exit(main())`, the exit code has no part in any figure.
  if function.size == 1
      and function.all(
        each => @memory.kind(each) is :library(name) and known.takes_exit_code(name)
      ) {
    for argument in arguments { _ = @evaluate_call(argument.value, is_result_used: false) }
    return @invoke(function, Invocation { origin: @origin(id) })
  }

  @invoke(function, Invocation {
    ..@evaluate_arguments(arguments, @origin(id)),
    callee: @script.spelling(callee),
    is_result_used,
    is_discarded: @survey.discarded_calls.has(id),
  })
}

// What a call is of, as far as a name can tell what it does to files.
type Callee =
  | function(Text)  // of a library, by its full name
  | method(ObjectId, Text)
  | other

// An opaque object may be any method that the called variable is given, as by
// `write = trips.to_csv`.
fn Tracer.callees(self, id: ObjectId, invocation: Invocation) -> List<Callee> {
  match @memory.kind(id) {
    :library(name) => [:function(name)]
    :method(receiver, name) => [:method(receiver, name)]
    :opaque => {
      written = @written_callee(invocation) else return []
      @scopes.sources_of(@script, written).map(source => match @script.expressions[source] {
        :attribute(_, name) => Callee.method(id, name)
        else => Callee.other
      })
    }
    else => []
  }
}

fn Tracer.invoke(edit self, callee: Value, invocation: Invocation) -> Value {
  var found = Value()
  for id in @memory.roots(callee) {
    @check_work()
    callees = @callees(id, invocation)
    @note_file_change(callees, invocation)
    found.add_all(match @saved_argument(callees, invocation) {
      some(saved) => @call_object(id, Invocation { ..copy invocation, saved })
      none => @call_object(id, invocation)
    })
  }

  found
}

fn Tracer.call_object(edit self, id: ObjectId, invocation: Invocation) -> Value {
  match @memory.kind(id) {
    :function(code, enclosing) => @call_function(id, code, enclosing, invocation)
    :library(name) => @follow_settings(name, invocation).union(@call_library(name, invocation))
    :data_mark => @follow_unfamiliar_settings("", invocation)
    :opaque => @call_unknown_code(invocation, only(id))
    :generator(code, call) => {
      // Only unknown code gets here, and it may send the generator anything that it has.
      @memory.fill(@arguments_of(call), none, invocation.all())
      @resume(id, code, call)
    }
    :class(_) => @instantiate(id, invocation)
    :bound(function, owner) => @invoke(only(function), invocation.with_self(owner))
    :method(receiver, name) => @call_method(receiver, name, invocation)

    // As from `operator.itemgetter`, or `"{}".format` with no call.
    :scalar => {
      @add_missing_keys(invocation.all())
      looped = @items(invocation.all().filter(each => @memory.kind(each).is_lazy()))
      @inspect(invocation.all().union(looped)).union(@plain_data(invocation.origin))
    }
    else => Value()  // Python would refuse to call it.
  }
}

fn Tracer.signature(self, code: Code) -> Signature {
  if code is :step(id) and @script.steps[id].action is :define_function(_, signature, _) {
    return signature
  }

  if code is :expression(id) and @script.expressions[id] is :lambda(signature, _) {
    return signature
  }

  panic("a function comes from a def or a lambda")
}

fn Tracer.scope_of(self, code: Code) -> ScopeId {
  match code {
    :step(id) => @scopes.inside_step[id]
    :expression(id) => @scopes.inside_expression[id]
  }
}

fn Tracer.make_function(edit self, code: Code) -> Value {
  signature = @signature(code)
  function = @memory.make(:function(code, @frame().call), :anywhere)
  for position, parameter in signature.parameters {
    fallback = parameter.fallback else continue
    @memory.fill(function, position_key(position), @evaluate(fallback))
  }

  _ = @evaluate_all(signature.annotations)
  only(function)
}

// `wrappers` has the decorators' values, which Python works out before the definition.
fn Tracer.decorate(edit self, take value: Value, decorators: [ExprId], wrappers: [Value]) -> Value {
  for at, decorator in reverse decorators {
    invocation = Invocation { origin: :decoration(decorator, @frame().call), positional: [value] }
    value = @invoke(wrappers[at], invocation)
  }

  value
}

fn Tracer.all_runs_in(edit self, call: CallId) -> Fact { @memory.ledger.fact(:all_runs, call) }

// Returns the call that's known by this key, and adds it if it's new.
fn Tracer.find_call(edit self, key: (Origin, ObjectId?), call: Call) -> CallId {
  id = @calls_by_site.get_or_insert(key, @calls.size)
  if id == @calls.size {
    fact = @memory.ledger.fact(:call, id)
    site = if key.0 is :anywhere { none } else { @site_of(key.0) }
    @calls.push(Call { ..call, fact, caller: @frame().call, site })
  }

  id
}

fn Tracer.inline_call(edit self, code: Code, origin: Origin) -> CallId {
  enclosing = @frame().call
  @find_call((origin, none), Call {
    scope: @scope_of(code),
    fact: no_fact,
    enclosing,
    is_inline: true,
  })
}

fn Tracer.call_of(
  edit self,
  function: ObjectId,
  scope: ScopeId,
  enclosing: CallId,
  origin: Origin,
) -> CallId {
  call = Call { scope, fact: no_fact, enclosing, function }
  if @is_coarse() { return @find_call((:anywhere, function), call) }
  if @calls_by_site.get((origin, function)) is some(known) { return known }

  // A recursive call is folded into the one that led to it.
  var chain: CallId? = @frame().call
  while chain is some(id) {
    if @calls[id].function == function { return id }
    chain = @calls[id].caller
  }

  @find_call((origin, function), call)
}

// An object that holds a call's arguments by their parameters' positions.
fn Tracer.arguments_of(edit self, call: CallId) -> ObjectId {
  @memory.make(:cell, :arguments(call))
}

fn Tracer.result_of(edit self, call: CallId) -> ObjectId { @memory.make(:cell, :result(call)) }

fn Tracer.give_result(edit self, value: Value) {
  @memory.store(@result_of(@frame().call), none, value)
}

fn Tracer.call_function(
  edit self,
  function: ObjectId,
  code: Code,
  enclosing: CallId,
  invocation: Invocation,
) -> Value {
  call = @call_of(function, @scope_of(code), enclosing, invocation.origin)
  @pass_arguments(function, @signature(code), call, invocation)
  if @scopes.all[@calls[call].scope].is_generator { return @new_generator(code, call) }
  @run_call(call, code)
  if invocation.is_result_used { @memory.load(@result_of(call), none) } else { Set() }
}

fn Tracer.pass_arguments(
  edit self,
  function: ObjectId,
  signature: Signature,
  call: CallId,
  invocation: Invocation,
) {
  for position, parameter in signature.parameters {
    origin = Origin.expression(parameter.target, call)
    by_name = invocation.keywords.get(@script.name_at(parameter.target))
    value = match parameter.kind {
      :positional if position < invocation.positional.size => invocation.positional[position]
      :positional | :keyword_only => {
        fallback = if parameter.fallback is none {
          Value()
        } else {
          @memory.load(function, position_key(position))
        }

        // The keyword goes to `**others` instead if this parameter is before a `/`.
        is_sure = signature.parameters.all(each => each.kind is not :other_keywords)
        if by_name is some(given) and is_sure {
          given
        } else {
          fallback.union(invocation.spread).union(by_name else Set())
        }
      }
      :other_positional => {
        taken = signature.parameters.count(each => each.kind is :positional)
        others = invocation.positional.last_items(max(invocation.positional.size - taken, 0))
        @new_object(:tuple, origin, union_of(others).union(invocation.spread))
      }
      :other_keywords => @new_mapping(origin, Entries {
        keys: scalar(),
        values: union_of(invocation.keywords.values()).union(invocation.spread),
      })
    }

    @memory.fill(@arguments_of(call), position_key(position), value)
  }
}

fn Tracer.run_call(edit self, id: CallId, code: Code) {
  // A kept statement makes its calls, and what's kept inside a call needs the call to be made.
  caller = @current()
  @memory.ledger.need(caller, @calls[id].fact)
  @memory.ledger.need(@calls[id].fact, caller)
  @memory.ledger.need(@all_runs_in(@frame().call), @all_runs_in(id))
  if @calls[id].is_running { @calls[id].is_recursive = true }
  if @calls[id].is_running or not @is_due(@calls[id].fact) { return @note_risks_of(id) }

  @calls[id].is_running = true
  loop {
    version = @memory.version()
    @enter(id)
    @switch_to(@calls[id].fact)
    @run_body(id, code)
    @leave()
    if not @calls[id].is_recursive or @is_settled(version) { break }
  }

  @calls[id].is_running = false
  @switch_to(caller)
}

fn Tracer.enter(edit self, call: CallId) {
  @calls[call].run_count += 1
  @memory.ledger.need(@all_runs_in(@frame().call), @all_runs_in(call))
  @frames.push(Frame { call, state: @empty_state(@calls[call].scope), step: @frame().step })
}

fn Tracer.leave(edit self) { _ = @frames.pop() }

fn Tracer.run_body(edit self, call: CallId, code: Code) {
  if code is :expression(id) and @script.expressions[id] is :comprehension(comprehension) {
    return @run_comprehension(
      comprehension,
      @memory.load_rest(@arguments_of(call)),
      @result_of(call),
    )
  }

  for position, parameter in @signature(code).parameters {
    @assign(parameter.target, @memory.load_field(@arguments_of(call), position_key(position)))
  }

  if code is :step(id) {
    @open_region(:function, @calls[call].fact)
    @run_clause(id, :body)
    _ = @close_region()
    if @frame().state.is_reachable { @memory.fill(@result_of(call), none, scalar()) }
  } else if code is :expression(id) and @script.expressions[id] is :lambda(_, body) {
    @give_result(@evaluate(body))
  }
}

// If the script never reaches a statement, calls the functions around it, outermost first, with
// arguments that come from outside.
fn Tracer.call_around(edit self, id: StepId) {
  parent = @script.steps[id].parent else return
  @call_around(parent)
  :define_function(target, signature, _) = @script.steps[parent].action else return
  if @figure.outcome is :never_reached { @figure.called_from_outside.add(parent) }
  if not @figure.called_from_outside.has(parent) { return }

  var invocation = Invocation { origin: @origin(target) }
  for parameter in signature.parameters {
    name = @script.name_at(parameter.target)
    value = @library(known.parameter_prefix + name)
    match parameter.kind {
      :positional => invocation.positional.push(value)
      :keyword_only => invocation.keywords[name] = value
      :other_positional | :other_keywords => invocation.spread.add_all(value)
    }
  }

  @switch_to(@calls[0].fact)
  results = @invoke(@memory.functions_of(:step(parent)), invocation)
  _ = @items(results.filter(each => @memory.kind(each) is :generator(_, _)))
}

fn Tracer.evaluate_comprehension(edit self, id: ExprId, comprehension: Comprehension) -> Value {
  origin = @origin(id)
  source = @evaluate(comprehension.loops[0].source)
  made = @memory.make(if comprehension.makes is :mapping { :mapping } else { :sequence }, origin)
  @enter(@inline_call(:expression(id), origin))
  @run_comprehension(comprehension, source, made)
  @leave()
  only(made)
}

fn Tracer.run_comprehension(
  edit self,
  comprehension: Comprehension,
  source: Value,
  made: ObjectId,
) {
  @until_stable((edit tracer) => {
    for at, each in comprehension.loops {
      looped = if at == 0 { source } else { tracer.evaluate(each.source) }
      tracer.assign(each.target, tracer.items(looped))
      for test in each.tests { tracer.test(test) }
    }

    held = match tracer.evaluate_each(comprehension.results) {
      [keys, values] => tracer.take_keys(made, Entries { keys, values })
      results => union_of(results)
    }

    tracer.memory.fill(made, none, held)
  })
}
