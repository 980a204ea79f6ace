// Files, so that one which the script writes and then reads back carries influence like any object.
//
// A file is known only by how its name ends, and two may be the same unless their endings differ.
part of trace

// What a string may be once something unknown is put before it.
fn Tracer.endings(edit self, value: Value, of_query: Bool = false) -> Value {
  var found = Value()
  for id in value {
    found.add(match @memory.kind(id) {
      :text(text) | :ending(text) => @new_ending(text, of_query or @is_query(id))
      else => @unknown_ending(id)
    })
  }

  found
}

fn Tracer.new_ending(edit self, text: Str, of_query: Bool) -> ObjectId {
  id = @memory.make(:ending(text), if of_query { :query } else { :anywhere })
  if of_query { @files.query_endings.add(id) }
  id
}

// Whether a text has the word `select`, and later the word `from`.
fn reads_as_query(text: Str) -> Bool {
  var has_select = false
  for word in text.split_in(name_enders) {
    if has_select and word.equals_no_case_ascii("from") { return true }
    if word.equals_no_case_ascii("select") { has_select = true }
  }

  false
}

fn Tracer.is_query(self, id: ObjectId) -> Bool {
  @files.query_endings.has(id) or (@memory.kind(id) is :text(text) and reads_as_query(text))
}

// For a name that unknown code is given. A query may read the file that it ends with, but it isn't
// listed as one.
fn Tracer.note_given_file(edit self, name: ObjectId) {
  if not @is_query(name) { @list_names(:file, only(name)) }
}

// The keys of a dictionary that unknown code is given, if they may name files. Most, like
// `font.size`, don't, so only those with a common extension are listed.
fn Tracer.read_keys_as_files(edit self, id: ObjectId, origin: Origin) -> Value {
  keys = @memory.keys(id)
  @note_reached_names(keys, origin)
  names = keys.filter(key => @looks_like_file(key))
  for name in names {
    @read_files(only(name))
    if known.has_common_extension(@file_ending(name)) { @note_given_file(name) }
  }

  names
}

fn Tracer.give_files_away(edit self, names: Value) -> Value {
  files = @files_named(names)
  @files.given_away.add_all(files)
  files
}

// Spells these strings as `Path` does, to which `./a` and `a/` are both `a`.
fn Tracer.as_paths(edit self, value: Value) -> Value {
  var found = value.filter(id => @memory.kind(id) is not :text(_))
  for id in value {
    :text(text) = @memory.kind(id) else continue
    parts = text.split('/').filter(part => part is not "" | ".").join("/")
    path = if text.starts_with("/") { "/{parts}" } else if parts.is_empty() { "." } else { parts }
    found.add(@memory.make(:text(path), :anywhere))
  }

  found
}

// As `Path(…)` or `os.path.join(…)`.
fn Tracer.make_path(edit self, function: Str, first: Value, invocation: Invocation) -> Value {
  @inspect(invocation.all())
  is_whole = invocation.positional.size == 1 and first.all(id => @memory.kind(id).is_immutable())
  if not is_whole { return @endings(invocation.last_argument()) }
  if function == "pathlib.Path" { @as_paths(first) } else { first }
}

fn Tracer.file_ending(self, id: ObjectId) -> Text {
  (:text(name) | :ending(name)) = @memory.kind(id) else return ""
  (name.split_in(ascii_set("/\\")).last() else "").lower_ascii()
}

fn Tracer.looks_like_file(self, id: ObjectId) -> Bool {
  (:text(name) | :ending(name)) = @memory.kind(id) else return false
  (_, some(extension)) = name.cut_last('.') else return false
  extension.get(0) is some(first)
    and first.is_letter()
    and extension.bytes.all(b => b.is_letter() or b.is_digit())
}

// A string that's made from these. If one is a file's name, or a pattern for it, the result may be
// a name with the same extension.
fn Tracer.respelled(edit self, strings: Value) -> Value {
  var found = scalar()
  for id in strings.filter(each => @looks_like_file(each)) {
    extension = ".{known.last_part(@file_ending(id))}"
    found.add(@new_ending(extension, @is_query(id)))
  }

  found
}

// The files that may have been written, and may have one of these names.
fn Tracer.files_like(self, names: Value) -> Value {
  var found = Value()
  for name in @names_to_trace(names) {
    ending = @file_ending(name)
    for other, file in @files.by_ending {
      if other.ends_with(ending) or ending.ends_with(other) { found.add(file) }
    }
  }

  found
}

fn Tracer.read_files(edit self, names: Value) {
  for file in @files_like(names) { @memory.rely_on_changes(file) }
}

// The objects to change in order to write to these names.
fn Tracer.files_named(edit self, names: Value) -> Value {
  var found = Value()
  for name in @names_to_trace(names) {
    ending = @file_ending(name)
    file = @memory.make(:opaque, :file(ending))
    @files.by_ending[ending] = file
    found.add(file)
  }

  found
}

// Unknown code may already have the file by another spelling, so those are changed too.
fn Tracer.write_files(edit self, names: Value) -> ignorable Value {
  files = @files_named(names).union(@files_like(names).intersection(@files.given_away))
  for file in files { @use_up(file) }
  files
}

// Renames, copies or links a file. Writing to either name may then change what the other has.
fn Tracer.move_file(edit self, from: Value, to: Value, origin: Origin) {
  @note_named(:file, from, origin)
  @read_files(scalar())
  @write_files(scalar())
  _ = @entangle(@files_named(from).union(@files_named(to)), origin)
}

fn Tracer.call_moving_file(edit self, library: Str, from: Value, invocation: Invocation) -> Value {
  @move_file(from, invocation.argument(1), invocation.origin)
  @call_stateful_library(library, invocation)
}

fn Tracer.call_changing_files(edit self, library: Str, invocation: Invocation) -> Value {
  @read_files(scalar())
  @write_files(scalar())
  @call_stateful_library(library, invocation)
}

fn Tracer.read_input(edit self, names: Value, origin: Origin) {
  @read_files(names)
  @note_named(:file, names, origin)
}

fn Tracer.probe_file(edit self, names: Value, invocation: Invocation) -> Value {
  @read_input(names, invocation.origin)
  @compute(invocation.all())
}

fn Tracer.load_file(edit self, names: Value, invocation: Invocation) -> Value {
  @read_input(names, invocation.origin)
  @hand_over(invocation.all().filter(id => not @looks_like_file(id)), invocation.origin)
}

// Connections to databases whose names aren't known may all be to the same one.
fn Tracer.connect(edit self, library: Str, invocation: Invocation) -> Value {
  names = invocation.argument(0).union(invocation.keyword("database"))
  files = names.filter(id => @memory.kind(id) is not :text(":memory:"))
  if not files.is_empty() { @note_named(:file, files, invocation.origin) }
  unclear = files.filter(id => not @looks_like_file(id))
  if unclear.is_empty() { return @call_unknown_code(invocation, Set()) }
  @read_files(unclear)
  @call_unknown_code(invocation, only(@library_state(library)))
}

// Unpacking an archive may write any file.
fn Tracer.open_archive(edit self, library: Str, invocation: Invocation) -> Value {
  if not @starts_afresh(invocation.argument(1).union(invocation.keyword("mode"))) {
    @read_input(invocation.argument(0), invocation.origin)
  }

  archive = @call_stateful_library(library, invocation)
  if not ["extract", "extractall"].any(name => @script.mentions_attribute(name)) { return archive }
  @hand_over(archive.union(@write_files(scalar())), invocation.origin)
}

// An iterator over a folder, which may not look there until it's used.
fn Tracer.browse(edit self, folder: Value, invocation: Invocation) -> Value {
  @read_files(scalar())
  @note_named(:folder, folder, invocation.origin)
  any_file = @memory.make(:stream, invocation.origin)
  @memory.fill(any_file, "name", scalar())
  sources: List<Value> = [@parse(invocation), only(any_file)]
  @new_iterator(:plain, Invocation { origin: invocation.origin, positional: sources })
}

// As `os.listdir`, or `os.walk`, which may be given a function to call.
fn Tracer.call_browsing(edit self, folder: Value, invocation: Invocation) -> Value {
  if invocation.all().any(id => @memory.kind(id).is_callable()) {
    return @call_unknown_code(invocation, @browse(folder, invocation))
  }

  @parse(invocation).union(@browse(folder, invocation))
}

// A mode that's worked out may be any, and one that isn't given only reads.
fn Tracer.starts_afresh(self, modes: Value) -> Bool {
  not modes.is_empty() and @all_strings(modes, file_modes.starts_afresh)
}

fn Tracer.is_plain_read(self, modes: Value) -> Bool {
  @all_strings(modes, file_modes.is_plain_read)
}

fn Tracer.leaves_unchanged(self, modes: Value) -> Bool {
  @all_strings(modes, file_modes.leaves_unchanged)
}

fn Tracer.open_file(edit self, names: Value, mode: Value, invocation: Invocation) -> Value {
  @inspect(invocation.all())
  @read_files(names)
  modes = mode.union(invocation.keyword("mode"))
  if not @starts_afresh(modes) { @note_named(:file, names, invocation.origin) }
  stream = @memory.make(:stream, invocation.origin)
  @memory.fill(stream, "name", @endings(names))
  if not @is_plain_read(modes) {
    @memory.fill(stream, none, @write_files(names))
    @files.unclosed[stream] = @frame().step
  }

  only(stream)
}

fn Tracer.new_row_writer(edit self, file: Value, invocation: Invocation) -> Value {
  @inspect(invocation.all())
  columns = invocation.argument(1).union(invocation.keyword("fieldnames"))
  @memory.fill(@memory.make(:stream, invocation.origin), "columns", columns)
  @new_object(:stream, invocation.origin, file.union(invocation.keyword("f")))
}

// A file is only taken to be closed by the block that opened it, since another may be skipped.
fn Tracer.note_closed(edit self, stream: ObjectId) {
  opened_at = @files.unclosed.get(stream) else return
  (opener, closer) = (@script.steps[opened_at], @script.steps[@frame().step])
  if opener.parent == closer.parent and opener.clause == closer.clause {
    _ = @files.unclosed.swap_remove(stream)
  }
}

// Python closes a file once no variable has it, which writes out what was still in its buffer.
fn Tracer.release_files(edit self, variable: VariableId) {
  if @files.unclosed.is_empty() { return }

  // Finding what the variable had doesn't make this statement rely on it.
  run = @current()
  @switch_to(no_fact)
  var held = @memory.roots(@read_variable(variable))
  for writer in held.filter(id => @memory.kind(id) is :stream) {
    held.add_all(@memory.load_rest(writer))
  }

  @switch_to(run)
  for id in held.intersection(@memory.roots(Set.of(@files.unclosed.keys()))) {
    // One that unknown code has had is the same object as its file.
    if @memory.kind(id) is :stream { @use_stream(id) } else { @use_up(id) }
  }
}

// Reads from or writes to an open file. A stream holds what it writes to.
fn Tracer.use_stream(edit self, id: ObjectId) {
  var seen = Value(), waiting: List<ObjectId> = [id]
  while waiting.pop() is some(next) {
    kind = @memory.kind(next)
    if not seen.add(next) or kind.is_immutable() or kind is :data_mark { continue }
    if kind is not :stream {
      _ = @hand_over(only(next), :derived(next))
      continue
    }

    @use_up(next)
    @inspect(@memory.load_field(next, "columns"))
    names = @memory.load_field(next, "name")
    if not names.is_empty() { @read_files(names) }
    waiting.extend(@as_data(@memory.load_rest(next)).keys())
  }
}

fn Tracer.call_stream_method(edit self, id: ObjectId, name: Str, invocation: Invocation) -> Value {
  arguments = invocation.all()
  @inspect(
    if name is "writerow" | "writerows" | "writelines" {
      arguments.union(@items(arguments))
    } else {
      arguments
    }
  )
  @use_stream(id)
  if name == "close" { @note_closed(id) }
  if name == "readlines" { @new_object(:sequence, invocation.origin, scalar()) } else { scalar() }
}

// A method of a `pathlib.Path`.
fn Tracer.call_path_method(
  edit self,
  path: ObjectId,
  method: known.PathMethod,
  invocation: Invocation,
) -> Value {
  @inspect(invocation.all())
  match method {
    :opening => return @open_file(only(path), invocation.argument(0), invocation)
    :resolving => {
      @rely_on_environment()
      @memory.rely_on_changes(@library_state("os.chdir"))
      return only(path)
    }
    :joining => return @endings(invocation.last_argument())
    :listing => return @browse(only(path), invocation)
    :reading => @read_input(only(path), invocation.origin)
    :writing => @write_files(only(path))

    // A string's or a date's `replace` has other arguments.
    :moving => {
      names = only(path).union(invocation.all())
      if invocation.positional.size != 1 and not invocation.keywords.has("target") {
        return @respelled(names)
      }

      @move_file(names, invocation.all(), invocation.origin)
    }
    :making_folder => @write_files(scalar())
    :removing | :removing_folder => {
      removed = if method is :removing { only(path) } else { scalar() }
      @read_files(removed)
      @write_files(removed)
    }
  }

  scalar()
}

// What a method does to files if its opaque object is a path, as one from argparse may be.
fn Tracer.call_as_path(edit self, name: Str, invocation: Invocation) -> Value {
  method = known.path_method_of(name) else return Set()

  // Other things have an `open` too, which takes a name and not a mode.
  is_path_like = method is :reading | :writing | :listing | :removing
    or (method is :opening and @all_strings(invocation.argument(0), file_modes.may_be_mode))

  if is_path_like { @call_path_method(scalar_id, method, invocation) } else { Set() }
}
