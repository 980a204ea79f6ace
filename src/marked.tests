// Checks a slice against the comments in a script. A statement that has to be left out says
// `# drop`, and every other has to be kept. The figure is on the line that says `here`, or else on
// the last.
import ./slice { Figure, Slice }
import ./syntax { Python, Script }
import ./trace/trace { Assumptions }

pub fn slice_of(script: Script, name: Str, assumptions: Assumptions = Assumptions {}) -> Slice {
  last = script.steps[script.steps.size - 1]
  chosen = script.steps.first_where(step => step.comment.contains("here")) else last
  slice.of(script, Figure { name, line: chosen.line }, assumptions)
}

pub fn mistakes(name: Str, source: Str, assumptions: Assumptions = Assumptions {}) -> List<Text> {
  script = Python.parse(source)
  kept = slice_of(script, name, assumptions).kept
  var found = List<Text>()
  for id, step in script.steps {
    if kept.has(id) != step.comment.contains("drop") { continue }
    verb = if kept.has(id) { "kept" } else { "dropped" }
    found.push("{verb} line {step.line}: {step.source.join(" ")}")
  }

  found
}
