// The words that the user reads.
import printf
import ./excerpt { Mark }
import ./slice { Slice }
import ./syntax { Python, Script }

// Returns the shortened script, below a comment that says what it is.
pub fn shortened(script: Script, file_name: Str, cut: Slice) -> Text {
  // Python has compiled exactly this text.
  claim any Python.parse(source) returned _ { source == result.bytes }

  // Python takes `coding:` in the first two lines for an encoding, so the file's name comes later.
  heading = [
    "Where {cut.figure.name} comes from",
    "",
    "Its value after line {cut.figure.line} of {file_name} needs {cut.kept.size} of the "
      + "{script.steps.size.with_noun("statement", "statements")}.",
  ]

  body = excerpt.write(script, cut.kept, Mark { step: cut.step, name: cut.figure.name })
  text = "{as_comment(heading)}\n{body}"
  _ = Python.parse(text) catch e { panic("the shortened script doesn't parse: {e.message}") }
  text
}

fn as_comment(lines: [Text]) -> Text {
  lines.map(line => "# {printf.replace_control_chars(line)}".trim_end() + "\n").join("")
}
