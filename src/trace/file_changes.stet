// Notes the calls that may write, move or delete a file, for the warning in a shortened script's
// heading. Nothing here reads or changes an object, so it has no part in what's kept.
part of trace

// It's enough that one of the possible callees may change a file.
fn Tracer.note_file_change(edit self, callees: [Callee], invocation: Invocation) {
  if callees is [:function("argparse.FileType")]
      and not @leaves_unchanged(invocation.argument(0).union(invocation.keyword("mode"))) {
    @files.has_output_argument = true
  }

  may_change = callees.any(callee => match callee {
    :function(name) => @function_changes_files(name, invocation)
    :method(receiver, name) => @method_changes_files(receiver, name, invocation)
    :other => false
  })

  if may_change { @note(:file_change) }
}

// Unknown code may call an argument with those that follow it, as `partial(os.remove, name)` does.
fn Tracer.note_passed_file_changes(edit self, invocation: Invocation) {
  for at, value in invocation.values() {
    for id in value.filter(each => @memory.kind(each) is :library(_) | :method(_, _)) {
      passed = invocation.passed_on(at + 1)
      @note_file_change(@callees(id, passed), passed)
    }
  }
}

fn Tracer.function_changes_files(self, name: Str, invocation: Invocation) -> Bool {
  change = known.file_change_of(name) else return @member_changes_files(name, invocation)
  named = invocation.keyword("mode").union(invocation.keyword("flag"))
  modes = if invocation.keywords.has("mode") { named } else { named.union(invocation.argument(1)) }
  match change {
    :always => true
    :by_mode => not @leaves_unchanged(modes) and not @is_given_open_file(invocation)
    :by_default => modes.is_empty() or not @leaves_unchanged(modes)
    :by_flags => invocation.argument(1)
      .union(invocation.keyword("flags"))
      .any(id => @memory.kind(id) is not :library("os.O_RDONLY"))
    :in_place => not invocation.argument(1).union(invocation.keyword("inplace")).is_empty()
      and not (@written_argument(invocation, 1, ["inplace"]) is some(given)
        and @is_written_as(given, ["False", "0"]))
    :by_filename => not invocation.keyword("filename").is_empty()
  }
}

// A library's name may end with a method, as `config.REPORT.unlink` and `pathlib.Path.unlink` do.
fn Tracer.member_changes_files(self, name: Str, invocation: Invocation) -> Bool {
  (owner, some(method)) = name.cut_last('.') else return false
  if owner.starts_with("pathlib.") and method == "open" {
    return @function_changes_files("builtins.open", invocation)
  }

  @saves(method, invocation)
    or (owner.starts_with("pathlib.") and known.path_method_of(method) is some(:moving))
    or (owner.has('.') and @unknown_path_changes_files(method, invocation))
}

fn Tracer.method_changes_files(
  self,
  receiver: ObjectId,
  name: Str,
  invocation: Invocation,
) -> Bool {
  if @memory.kind(receiver).is_immutable() { return @path_changes_files(name, invocation) }
  @memory.kind(receiver) is :opaque
    and (@saves(name, invocation)
      or (@files.has_output_argument and known.parses_arguments(name))
      or @unpacks(name, invocation)
      or @writes_xml(name, invocation)
      or @unknown_path_changes_files(name, invocation))
}

fn Tracer.path_changes_files(self, method: Str, invocation: Invocation) -> Bool {
  match known.path_method_of(method) {
    some(:opening) =>
      not @leaves_unchanged(invocation.argument(0).union(invocation.keyword("mode")))
    some(:writing | :removing | :removing_folder) => true
    some(:moving) => method is not "rename" | "replace" or @is_given_new_name(invocation)
    else => false
  }
}

// Strings, dates and tables have a `replace` or a `rename` too. Theirs take more arguments, or else
// a dictionary, a function or a label.
fn Tracer.is_given_new_name(self, invocation: Invocation) -> Bool {
  invocation.positional.size <= 1
    and invocation.keywords.keys().all(keyword => keyword == "target")
    and union_of(invocation.positional + invocation.keywords.values())
      .any(id => match @memory.made_as(id) {
        :text(_) => @looks_like_file(id) or @survey.packages.has("pathlib")
        :mapping | :function(_, _) => false
        else => true
      })
}

// As `path_changes_files`, for an object that may be anything. An archive's `open` takes a name and
// not a mode.
fn Tracer.unknown_path_changes_files(self, method: Str, invocation: Invocation) -> Bool {
  first = invocation.argument(0)
  has_mode = first.is_empty()
    or first.any(id => @memory.kind(id) is :text(text) and file_modes.is_spelled_as_mode(text))
  @path_changes_files(method, invocation) and (method != "open" or has_mode)
}

// With nowhere to write to, a method such as `to_csv` returns its text.
fn Tracer.saves(self, method: Str, invocation: Invocation) -> Bool {
  saver = savers.named(method) else return false
  has_target = not invocation.argument(0).is_empty()
    or savers.target_keywords.any(keyword => invocation.keywords.has(keyword))

  (has_target or saver.has_own_file) and not @is_given_open_file(invocation)
}

// pandas has these methods too, for a column's strings.
fn Tracer.unpacks(self, method: Str, invocation: Invocation) -> Bool {
  method is "extract" | "extractall"
    and (@survey.packages.has("zipfile") or @survey.packages.has("tarfile"))
    and not (@written_owner(invocation) is some(owner) and @script.last_name(owner) == "str")
}

// A tree's `write` takes a name, and an open file's takes text.
fn Tracer.writes_xml(self, method: Str, invocation: Invocation) -> Bool {
  method == "write"
    and (@survey.packages.has("xml") or @survey.packages.has("lxml"))
    and not (@written_owner(invocation) is some(owner) and @is_written_as(owner, not_names))
    and not @is_given_open_file(invocation)
}

const not_names: List<Text> = ["None", "open", "StringIO", "BytesIO", "ExcelWriter", "ZipFile"]

// Whether a call is sure to be given no name to write to. Once unknown code has had an open file,
// only the script's words may tell it from a name.
fn Tracer.is_given_open_file(self, invocation: Invocation) -> Bool {
  target = invocation.argument(0)
  is_stream = not target.is_empty()
    and target.all(id => @memory.made_as(id) is :stream | :library("sys.stdout" | "sys.stderr"))

  is_stream
    or (@written_argument(invocation, 0, savers.target_keywords) is some(given)
      and @is_written_as(given, not_names))
}
