// The words that the user reads.
import printf
import unicode
import ./excerpt { Mark }
import ./inputs { Input }
import ./slice { Slice, UnknownCall }
import ./syntax { Python, Script }

// Returns the shortened script, below a comment that says what it is.
pub fn shortened(script: Script, file_name: Str, cut: Slice) -> Text {
  // Python has compiled exactly this text.
  claim any Python.parse(source) returned _ { source == result.bytes }

  // Python takes `coding:` in the first two lines for an encoding, so the file's name comes later.
  heading = [
    "Where {cut.figure.name} comes from",
    "",
    "Its value after line {cut.figure.line} of {file_name} needs {cut.kept.size} of the "
      + "{script.steps.size.with_noun("statement", "statements")}.",
  ]
    + section("Inputs", input_rows(cut.inputs))
    + assumptions(cut.unknown_calls)

  body = excerpt.write(script, cut.kept, Mark { step: cut.step, name: cut.figure.name })
  text = "{as_comment(heading)}\n{body}"
  _ = Python.parse(text) catch e { panic("the shortened script doesn't parse: {e.message}") }
  text
}

fn as_comment(lines: [Text]) -> Text {
  lines.map(line => "# {printf.replace_control_chars(line)}".trim_end() + "\n").join("")
}

// A title and a table, after a blank line.
fn section(title: Str, rows: [List<Text>]) -> List<Text> {
  if rows.is_empty() { return ["", "{title}: none"] }
  ["", "{title}:"] + unicode.format_table(rows, []).lines().map(line => "  {line}")
}

fn input_rows(inputs: [Input]) -> List<List<Text>> {
  inputs.map(input => [input.kind.title, "line {input.line}", input.name])
}

fn assumptions(calls: [UnknownCall]) -> List<Text> {
  if calls.is_empty() { return [] }
  rows: List<List<Text>> = calls.map(call => ["line {call.line}", call.callee])
  section("Unknown calls, assumed to change what they receive", rows)
}
