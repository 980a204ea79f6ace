// Unfamiliar libraries may share anything, so a setting that's made through one is kept for every
// later use of any of them. NOTES.md says what counts as a setting.
part of trace

// The calls whose results the script throws away.
fn discarded_calls(script: Script) -> Set<ExprId> {
  var found = Set<ExprId>()
  var waiting =
    script.steps.filter_map(step => if step.action is :evaluate(id) { id } else { none })
  while waiting.pop() is some(id) {
    match script.expressions[id] {
      :call(_, _) => found.add(id)
      :awaited(part) => waiting.push(part)
      :tuple(parts) | :sequence(parts) | :choice(some(_), parts) => waiting.extend(parts)
      :choice(none, options) => waiting.extend(options.last_items(1))  // The others are tested.
      :comprehension(inner) => waiting.extend(inner.results)
      else => {}
    }
  }

  found
}

fn Tracer.note_setting(edit self) { @memory.store(@record_of(:unfamiliar_settings), none, Set()) }

fn Tracer.rely_on_settings(edit self) {
  @memory.rely_on_changes(@record_of(:unfamiliar_settings))
  @rely_on_folder()
  for state in @roles.seeded { @memory.rely_on_changes(state) }  // Each draw is one of its changes.
}

// An unknown call's result stands for all that it received, and it may run a method of any of that.
fn Tracer.rely_on_settings_for(edit self, result: Value) {
  if @memory.has_unfamiliar(result) { @rely_on_settings() }
}

fn Tracer.working_folder(edit self) -> ObjectId { @memory.make(:opaque, :record(:folder)) }
fn Tracer.rely_on_folder(edit self) { @memory.rely_on_changes(@working_folder()) }

fn Tracer.change_folder(edit self, function: Str, origin: Origin) {
  if function != "contextlib.chdir" { return @use_up(@working_folder()) }
  @note_setting()

  // A `with` is kept for its block, but any other call that gets this manager may enter it.
  if ["enter_context", "__enter__"].any(name => @script.mentions_attribute(name)) {
    @read_files(scalar())
    _ = @entangle(@write_files(scalar()).union(only(@working_folder())), origin)
  }
}

// A library's state becomes one with each object that meets it in an unknown call. So the state
// can't tell `config.SITES["north"]` from `read_csv(config.PATH)`. This mark goes with the first.
fn Tracer.data_mark(edit self) -> Value { only(@memory.make(:data_mark, :anywhere)) }

// Whether an object is an unfamiliar library, or a part of one.
fn Tracer.is_unfamiliar_data(self, id: ObjectId) -> Bool {
  kind = @memory.kind(id)
  kind is :data_mark or (kind is :library(name) and known.is_unfamiliar(name))
}

// The mark for what's taken out of this value, if it needs one.
fn Tracer.mark_from(edit self, value: Value) -> Value {
  if value.any(id => @is_unfamiliar_data(id)) { @data_mark() } else { Set() }
}

// For a look inside what has the mark, which is a use of its library.
fn Tracer.part_of_data(edit self) -> Value {
  @rely_on_settings()
  @data_mark()
}

// For an assignment to an attribute or an item of this value.
fn Tracer.note_assigned(edit self, owner: Value) {
  if owner.any(id => @is_unfamiliar_data(id)) { @note_setting() }
}

// What a call of an unfamiliar library's function, or of its data's method, has to do with
// settings. Returns any mark that the result needs.
fn Tracer.follow_unfamiliar_settings(edit self, method: Str, invocation: Invocation) -> Value {
  @rely_on_settings()
  if invocation.is_discarded and not @is_vouched_for(invocation) { @note_setting() }
  gives_part =
    known.method_of(method) is :getting | :defaulting | :viewing_keys | :viewing_values | :pairing
  if gives_part { @data_mark() } else { Set() }
}

// The same, for a call of any library. Python's own `setattr` may make a setting, and its `getattr`
// or `copy` may give a library's data.
fn Tracer.follow_settings(edit self, name: Str, invocation: Invocation) -> Value {
  if known.is_unfamiliar(name) {
    // `config.SITES.get` is a method, but `config.get` isn't.
    parts = name.split('.').list()
    return @follow_unfamiliar_settings(
      if parts.size > 2 { parts[parts.size - 1] } else { "" },
      invocation,
    )
  }

  if not @is_vouched_for(invocation) {
    if known.assigns_to_argument(name) { @note_assigned(invocation.argument(0)) }
    if known.changes_folder(name) { @change_folder(name, invocation.origin) }
    if known.is_seeding(name) and @roles.seeded.add(@library_state(name)) { @memory.note_growth() }
    if known.draws_from_numpy(name) { @use_up(@library_state(name)) }
  }

  if known.looks_in_folder(name) { @rely_on_folder() }
  if known.may_give_part(name) { @mark_from(invocation.all()) } else { Set() }
}
