// The things behind a figure that the kept statements don't work out for themselves.
import ./scopes { Scopes }
import ./syntax { ExprId, Script, StepId }

// In the order that they're listed.
pub table InputKind | title: Str {
  file              | "file"
  folder            | "folder listing"
  environment       | "environment"
  command_line      | "command line"
  keyboard          | "standard input"
  clock             | "clock"
  random            | "random numbers"
  outside           | "from elsewhere"
  constant          | "fixed in script"
}

// Of a name that the script works out, only the ending is known, and that may be empty.
pub type Name = whole(Text) | ending(Text)

pub data Site { step: StepId, expression: ExprId? }

// What two figures need to have in common, besides a name, to be sure that they share an input.
pub type Ground =
  | only_name         // a read that can have no other name
  | read(List<Site>)  // this very read, and the calls that led to it

pub data Input { kind: InputKind, name: Name, line: Int, grounds: List<Ground> = [:only_name] }

pub fn Input.label(self) -> Text {
  match @name {
    :whole(name) => name
    :ending("") => "(a name worked out for line {@line})"
    :ending(ending) => "...{ending}"
  }
}

// A file that's named in full is the same input on whatever line it's read. Each assignment of a
// constant is its own, and so is each line's use of a name that's worked out.
pub fn Input.identity(self) -> (InputKind, Name, Int?) {
  (@kind, @name, if @kind is :constant or @name is :ending(_) { @line } else { none })
}

// Whether two inputs may be one thing under two spellings, as `./ore.csv` and `....csv` may.
pub fn Input.may_be(self, other: Input) -> Bool {
  if @kind != other.kind or @kind is not :file | :folder | :environment { return false }
  (own, theirs) = (@name.tail(), other.name.tail())
  own.ends_with(theirs) or theirs.ends_with(own)
}

// How a file's full path is sure to end.
fn Name.tail(self) -> Text {
  path = match self {
    :whole(name) => "/{name}"
    :ending(ending) => ending
  }

  parts = path.split_in(ascii_set("/\\")).list()
  dots = parts.find_last_where(part => part is "." | "..") else return parts.join("/")
  "/" + parts[dots + 1..].join("/")
}

pub spec fn lists(listed: [Input], kind: InputKind, name: Name) -> Bool {
  any input in listed { input.kind == kind and input.name == name }
}

const longest_shown = 72

// The first line of a statement, cut to a length that suits a list.
pub fn summary(source: [Text]) -> Text {
  text = source[source.size - 1]
  first = text.lines()[0].first_bytes(longest_shown)
  if first.size < text.size { "{first} ..." } else { first }
}

// Whether an expression is made only of literals, as `0.87`, `{"a": -1}` and `Decimal("0.5")` are.
fn is_literal(script: Script, id: ExprId) -> Bool {
  expression = script.expressions[id]
  match expression {
    :constant(_) | :string(_) => true
    :operator(_, _) | :tuple(_) | :sequence(_) | :mapping(_) =>
      expression.parts().all(part => is_literal(script, part))
    :call(callee, arguments) => {
      script.last_name(callee) is "Decimal" | "Fraction" | "date" | "datetime" | "timedelta"
          | "Path" | "dict"
        and not arguments.is_empty()
        and arguments.all(argument => is_literal(script, argument.value))
    }
    else => false
  }
}

fn is_blank(script: Script, id: ExprId) -> Bool {
  match script.expressions[id] {
    :constant("0" | "0.0" | "None") | :string("" | "0") | :sequence([]) | :mapping([]) => true
    :tuple(parts) => parts.all(part => is_blank(script, part))
    :call(_, [argument]) => is_blank(script, argument.value)
    else => false
  }
}

// Whether `target = value` only gives a total or a list somewhere to start.
fn is_starting_point(script: Script, found: Scopes, target: ExprId, value: ExprId) -> Bool {
  is_set_once = found.variable_at.get(target) is some(id)
    and found.variables[id].binders.size == 1
    and not found.variables[id].is_shared

  is_blank(script, value) and not (is_set_once and script.expressions[value] is :constant(_))
}

// The kept statements that assign a literal.
pub fn constants(script: Script, found: Scopes, kept: Set<StepId>) -> List<Input> {
  var listed = List<Input>()
  for id, step in script.steps {
    (target, value) = match step.action {
      :assign([first, ..], given) | :annotate(first, _, some(given)) => (first, given)
      else => continue
    }

    if kept.has(id)
        and is_literal(script, value)
        and not is_starting_point(script, found, target, value) {
      listed.push(Input { kind: :constant, name: :whole(summary(step.source)), line: step.line })
    }
  }

  listed
}

// Sorts inputs by kind and line, and lists each from outside just once, where it's first used.
pub fn arrange(take all: List<Input>) -> List<Input> {
  // None is lost, and none is made up.
  claim every input in old all {
    any listed in result { listed.identity() == input.identity() }
  }

  claim every input in result { (old all).has(input) }

  all.sort_by(input => (Int(input.kind), input.line, input.label()))
  var seen = Set<(InputKind, Name, Int?)>(), listed = List<Input>()
  for at, input in all {
    invariant every done in all[..at] { seen.has(done.identity()) }
    invariant every identity in seen {
      any each in listed { each.identity() == identity }
    }

    if seen.add(input.identity()) { listed.push(input) }
  }

  listed
}
