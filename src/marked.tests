// Checks a slice against the comments in a script. A statement that has to be left out says
// `# drop`, and every other has to be kept. The figure is on the line that says `here`, or else on
// the last.
import ./slice { Figure, Slice }
import ./syntax { Python, Script }
import ./trace/trace { Assumptions }

fn figure_in(script: Script, name: Str) -> Figure {
  last = script.steps[script.steps.size - 1]
  chosen = script.steps.first_where(step => step.comment.contains("here")) else last
  Figure { formula: name, line: chosen.line }
}

pub fn slice_of(script: Script, name: Str) -> Slice { slice.of(script, figure_in(script, name)) }

// For a figure on the script's last line, whatever its comments say.
pub fn slice_at_end(
  source: Str,
  formula: Str,
  read_only: List<Text> = [],
  work_limit: Int? = none,
) -> Slice {
  figure = Figure { formula, line: source.lines().size }
  slice.of(Python.parse(source), figure, Assumptions { read_only }, work_limit)
}

// The files behind `x` on the last line.
pub fn listed_files(source: Str, read_only: List<Text> = []) -> List<Text> {
  slice_at_end(source, "x", read_only).inputs
    .filter(input => input.kind is :file)
    .map(input => input.label())
}

// A coarse trace is tried too, which has to keep at least as much.
pub fn mistakes(name: Str, source: Str, assumptions: Assumptions = Assumptions {}) -> List<Text> {
  script = Python.parse(source)
  fine = slice.of(script, figure_in(script, name), assumptions)
  coarse = slice.of(script, figure_in(script, name), assumptions, work_limit: -1)
  expect coarse.is_coarse and not fine.is_coarse

  var found = List<Text>()
  for id, step in script.steps {
    is_needed = not step.comment.contains("drop")
    line = "line {step.line}: {step.source.join(" ")}"
    if fine.kept.has(id) != is_needed {
      found.push(if is_needed { "dropped {line}" } else { "kept {line}" })
    }

    if is_needed and not coarse.kept.has(id) { found.push("the coarse trace dropped {line}") }
  }

  found
}
