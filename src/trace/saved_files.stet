// Finds the file that a saving call writes afresh, which isn't an input on that call's account.
// The call is still traced as unknown code.
part of trace

// Which of a call's `values` names such a file. Every possible callee has to save one.
fn Tracer.saved_argument(self, callees: [Callee], invocation: Invocation) -> Int? {
  var saved: Int? = none
  for callee in callees {
    saved = match callee {
      :function(name) => try @saved_by_function(name, invocation)
      :method(receiver, name) => try @saved_by_method(receiver, name, invocation)
      :other => return none
    }
  }

  saved
}

fn Tracer.saved_by_function(self, name: Str, invocation: Invocation) -> Int? {
  (owner, some(function)) = name.cut_last('.') else return none
  if not savers.is_class(owner) { return @saved_by(function, invocation) }
  @saved_by(function, invocation.passed_on(1)).map(at => at + min(invocation.positional.size, 1))
}

fn Tracer.saved_by_method(self, receiver: ObjectId, name: Str, invocation: Invocation) -> Int? {
  if @memory.kind(receiver) is not :opaque { return none }
  if @writes_xml(name, invocation) {
    is_tree = @is_written_as(try @written_owner(invocation), ["ElementTree", "parse"])
    return if is_tree { @target_of(invocation, ["file", "file_or_filename"]) } else { none }
  }

  saved = try @saved_by(name, invocation)
  may_be_own = @runs_script_code(receiver)
    and @scopes.all.any(scope => scope.kind is :class and scope.variables.has(name))

  if may_be_own { none } else { saved }
}

fn Tracer.saved_by(self, function: Str, invocation: Invocation) -> Int? {
  saver = try savers.named(function)
  if @may_add_to_file(saver, invocation) { return none }
  @target_of(invocation, savers.target_keywords) else @spread_target(saver, invocation)
}

// As in `savefig(*given)`.
fn Tracer.spread_target(self, saver: Saver, invocation: Invocation) -> Int? {
  names = invocation.all().filter(id => @looks_like_file(id))
  is_spread = not saver.reads_another_file and names.size == 1 and invocation.spread.has_all(names)
  if is_spread { invocation.values().size - 1 } else { none }
}

fn Tracer.may_add_to_file(self, saver: Saver, invocation: Invocation) -> Bool {
  if invocation.keywords.get("mode") is some(mode) { return not @starts_afresh(mode) }
  position = saver.mode_position else return false
  if invocation.positional.get(position) is some(mode) { return not @starts_afresh(mode) }
  saver.appends_by_default or not invocation.spread.is_empty()
}

// The first argument, or one with such a keyword. If two of those name files, either may be read.
fn Tracer.target_of(self, invocation: Invocation, keywords: [Text]) -> Int? {
  var places: List<Int> = if invocation.positional.is_empty() { [] } else { [0] }
  for at, keyword in invocation.keywords.keys() {
    if keywords.has(keyword) { places.push(invocation.positional.size + at) }
  }

  values = invocation.values()
  if places.size > 1 {
    places.retain(at => values[at].any(id => @looks_like_file(id)))
  }

  if places is [place] { place } else { none }
}

// What unknown code gets from a call. Each name among `objects` is listed, so a saved one isn't
// there.
data Received { objects: Value, saved_names: Value = Set() }

fn Tracer.set_saved_names_apart(edit self, invocation: Invocation, take given: Value) -> Received {
  // This goes by how the call is spelled, so it holds for `np.save` too, but not for a bare `save`.
  is_export = invocation.callee.has('.') and savers.exports_data(known.last_part(invocation.callee))
  if not is_export and invocation.saved is none { return Received { objects: given } }
  may_be_read = if is_export { Value() } else { invocation.all_but_saved() }
  saved = given.filter(id => @looks_like_file(id) and not may_be_read.has(id))
  if saved.is_empty() { return Received { objects: given } }

  // An export gets its files in place of their names, and so is among the heading's unknown calls.
  others = given.difference(saved)
  if is_export {
    return Received { objects: others.union(@files_named(saved)) }
  }

  // Any other call has to keep just what it would if it had got the names.
  @note_read(:file, saved, invocation.origin, :saved)
  @read_files(saved)
  Received { objects: others, saved_names: saved }
}

// All that a call is given, other than as the file that it saves afresh.
fn Invocation.all_but_saved(self) -> Value {
  at = @saved else return @all()

  // What `**` gives is both spread and a keyword.
  var values = @values()
  if at == values.size - 1 and @keywords.keys().find(any_keyword) is some(keyword) {
    values[@positional.size + keyword] = Set()
  }

  values[at] = Set()
  union_of(values)
}
