// The words that the user reads.
import printf
import unicode
import ./comparison
import ./excerpt { Mark }
import ./inputs { Input }
import ./shown { Figures, Number }
import ./slice { Slice, UnknownCall }
import ./syntax { Clause, Python, Script, StepId }

// Returns the shortened script, below a comment that says what it is.
pub fn shortened(script: Script, file_name: Str, cut: Slice) -> Text {
  // Python has compiled exactly this text.
  claim any Python.parse(source) returned _ { source == result.bytes }

  claim every id, step in script.steps {
    if cut.kept.has(id) { excerpt.is_quoted(step, result) }
  }

  // Python takes `coding:` in the first two lines for an encoding, so the file's name comes later.
  heading = title_lines(cut.figure.formula)
    + [
      "",
      "Its value after line {cut.figure.line} of {file_name} needs {cut.kept.size.with_commas()} of the "
        + "{script.steps.size.with_noun("statement", "statements")}.",
    ]
    + warning(cut.is_coarse)
    + section("Inputs", input_rows(cut.inputs))
    + assumptions(cut.unknown_calls)
    + file_warning(cut.file_changes)

  body = excerpt.write(script, cut.kept, Mark { step: cut.step, formula: cut.figure.formula })
  text = "{as_comment(heading)}\n{body}"
  _ = Python.parse(text) catch e { panic("the shortened script doesn't parse: {e.message}") }
  text
}

// A formula such as `open(name, encoding=CODE)` would declare an encoding, unless one came first.
fn title_lines(formula: Str) -> List<Text> {
  title = "Where {formula} comes from"
  if declares_encoding(title) { ["coding: utf-8", title] } else { [title] }
}

fn declares_encoding(comment: Str) -> Bool {
  (_, some(rest)) = comment.cut_text("coding") else return false
  names_one = rest.get(0) is some(':' | '=')
    and rest[1..].trim_start().get(0) is some(first)
    and (first.is_letter() or first.is_digit() or first is '-' | '_' | '.')

  names_one or declares_encoding(rest)
}

// Returns a listing of the steps and inputs that two figures share, and then of each one's own.
pub fn compared(script: Script, file_name: Str, first: Slice, second: Slice) -> Text {
  steps = comparison.of(script.steps.size, first.kept, second.kept)
  both = first.kept.intersection(second.kept)
  of_first = comparison.of_inputs(first.inputs, second.inputs)
  of_second = comparison.of_inputs(second.inputs, first.inputs)
  lines = [
    "In {file_name}, {first.figure} and {second.figure} share {steps.shared.size.with_noun("step", "steps")}.",
  ]
    + warning(first.is_coarse or second.is_coarse)
    + section("Shared steps", step_rows(script, steps.shared, both))
    + section("Shared inputs", input_rows(of_first.shared))
    + section("Steps only for {first.figure}", step_rows(script, steps.only_first, first.kept))
    + section("Inputs only for {first.figure}", input_rows(of_first.own))
    + unsure_inputs(first, of_first.unsure)
    + section("Steps only for {second.figure}", step_rows(script, steps.only_second, second.kept))
    + section("Inputs only for {second.figure}", input_rows(of_second.own))
    + unsure_inputs(second, of_second.unsure)

  as_text(lines)
}

// Returns a table of the figures that can be asked for by number.
pub fn listing(file_name: Str, rows: [shown.Row]) -> Text {
  cells: List<List<Text>> = rows.map(row => ["{row.number}", row.label, row.formula])
  as_text(titled_table("Figures in {file_name}", cells))
}

// Says why a number names no figure, and which figures its statement has.
pub fn no_such_figure(script: Script, figures: Figures, number: Number) -> Text {
  step = script.step_on(number.line) else return slice.Problem.no_statement.message()
  rows = shown.rows_of(script, figures, step)
  if rows.is_empty() { return "that statement shows no figure" }
  "that statement shows {rows.size.with_noun("figure", "figures")}: "
    + rows.map(row => "{row.number} is {row.formula}").join("; ")
}

// Steps are indented as in the whole script, even below a header that isn't kept.
fn step_rows(script: Script, ids: [StepId], kept: Set<StepId>) -> List<List<Text>> {
  depths = excerpt.depths(script, _ => true)
  var rows = List<List<Text>>(), opened = Set<(StepId?, Clause)>()
  for id in ids {
    at = excerpt.place_of(script, id, kept)
    (step, place) = (script.steps[id], script.steps[at])
    if excerpt.opener(place.clause) is some(keyword) and opened.add((place.parent, place.clause)) {
      rows.push(["", excerpt.indent(depths[at] - 1) + keyword])
    }

    rows.push(["line {step.line}", excerpt.indent(depths[id]) + inputs.summary(step.source)])
  }

  rows
}

fn as_text(lines: [Text]) -> Text {
  lines.map(line => printf.replace_control_chars(line) + "\n").join("")
}

fn as_comment(lines: [Text]) -> Text {
  lines.map(line => "# {printf.replace_control_chars(line)}".trim_end() + "\n").join("")
}

// A title and a table, after a blank line.
fn section(title: Str, rows: [List<Text>]) -> List<Text> { [""] + titled_table(title, rows) }

fn titled_table(title: Str, rows: [List<Text>]) -> List<Text> {
  if rows.is_empty() { return ["{title}: none"] }
  ["{title}:"] + unicode.format_table(rows, []).lines().map(line => "  {line}")
}

fn input_rows(inputs: [Input]) -> List<List<Text>> {
  inputs.map(input => [input.kind.title, "line {input.line}", input.label()])
}

fn unsure_inputs(cut: Slice, unsure: [Input]) -> List<Text> {
  if unsure.is_empty() { return [] }
  section("Inputs for {cut.figure} that may or may not be shared", input_rows(unsure))
}

fn assumptions(calls: [UnknownCall]) -> List<Text> {
  if calls.is_empty() { return [] }
  rows: List<List<Text>> = calls.map(call => ["line {call.line}", call.callee])
  section("Unknown calls, assumed to change what they receive", rows)
}

fn file_warning(lines: [Int]) -> List<Text> {
  if lines.is_empty() { return [] }
  places = lines.map(line => "line {line}").join(", ")
  ["", "Warning: running this may change or delete files ({places})."]
}

fn warning(is_coarse: Bool) -> List<Text> {
  if not is_coarse { return [] }
  ["Its calls were too tangled to follow one by one, so more may be kept than is needed."]
}
