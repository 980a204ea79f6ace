// wherefrom SCRIPT FIGURE [FIGURE] [-o FILE] [--no-checks] [--read-only NAME]...
// wherefrom SCRIPT --list [-o FILE]
import cli
import io
import system
import ./report
import ./request { Request }
import ./shown { Figures }
import ./slice { BadFigure, Figure, Slice }
import ./syntax { InvalidPython, Python, Script }
import ./trace/trace { Assumptions }

// The script is never changed: the one file that's written has been found to be another.
claim never uses files except [io.read, io.is_same_file, io.save_or_print]

claim before io.save_or_print(out, _) {
  if out is not none { last io.is_same_file returned false }
}

// Those two are the very file that's written and the very file that was read.
claim before io.save_or_print(out, _) {
  if out is some(written) {
    every io.read(script, _) returned _ { io.is_same_file(written, script) returned false }
  }
}

// Cuts a Python script down to the statements that can influence one figure. The script isn't run.
// A figure is a formula just after a line, such as tonnage:120 or 'kpi["ore"] / 2:120', or a
// number, such as 120.2 for the second figure that line 120 shows.
// Given a second figure, it lists the steps that the two share.
data Options {
  script: cli.File,
  figure: Request?,
  second: Request?,
  list: Bool,  // in place of a figure, list those that the script shows, with their numbers
  out: cli.File?,  // write to FILE, and not to standard output
  no_checks: Bool,  // leave out asserts, raises and exits that only stop the script early
  read_only: List<Text>,  // trust that unknown calls of NAME change nothing
} where list == (figure is none), "give either a figure or --list"

Options is cli.Cli {
  script as "SCRIPT",
  figure as "FIGURE",
  second as "SECOND",
  out as "-o --out FILE",
  read_only as "--read-only NAME"
}

table Cause    | exit_code: u8 {
  bad_question | 1
  bad_formula  | 2
  bad_file     | 2
  lost_output  | 3
}

data Failure { cause: Cause, message: Text }

data ScriptFile { name: Text, source: List<u8>, script: Script }

fn invalid_script(name: Str, mistake: InvalidPython) -> Failure {
  place = if mistake.line is some(line) { "{name}, line {line}" } else { "{name}" }
  Failure { cause: :bad_question, message: "{place}: {mistake.message}" }
}

fn read_script(file: cli.File) -> ScriptFile {
  source = io.read(file.path()) catch e { fail Failure { cause: :bad_file, message: "{e}" } }
  script = Python.parse(source) catch e { fail invalid_script("{file}", e) }
  ScriptFile { name: "{file}", source, script }
}

fn shown_in(file: ScriptFile) -> Figures {
  shown.of(file.source, file.script) catch e { fail invalid_script(file.name, e) }
}

fn check_formula(request: Request?) {
  some(:written(figure)) = request else return
  _ = Python.parse_formula(figure.formula, 0) catch e {
    fail Failure { cause: :bad_formula, message: "{figure}: {e.message}" }
  }
}

fn figure_for(file: ScriptFile, request: Request) -> Figure {
  number = match request {
    :written(figure) => return figure
    :numbered(number) => number
  }

  figures = shown_in(file)
  formula = shown.formula_at(file.script, figures, number) else {
    reason = report.no_such_figure(file.script, figures, number)
    fail Failure { cause: :bad_question, message: "{number}: {reason}" }
  }

  Figure { formula, line: number.line }
}

fn cut(file: ScriptFile, request: Request, options: Options) -> Slice {
  figure = figure_for(file, request)
  assumptions = Assumptions { passes_checks: options.no_checks, read_only: options.read_only }
  slice.of(file.script, figure, assumptions) catch e {
    match e {
      BadFigure(bad) => fail Failure {
        cause: :bad_question,
        message: "{figure}: {bad.problem.message()}",
      }
      InvalidPython(_) => panic("the formula has been checked")
    }
  }
}

fn answer(options: Options) -> Text {
  check_formula(options.figure)
  check_formula(options.second)
  file = read_script(options.script)
  request =
    options.figure else return report.listing(file.name, shown.listed(file.script, shown_in(file)))

  first = cut(file, request, options)
  match options.second {
    none => report.shortened(file.script, file.name, first)
    some(second) => report.compared(file.script, file.name, first, cut(file, second, options))
  }
}

fn deliver(text: Str, script: Path, out: Path?) {
  if out is some(path) and io.is_same_file(path, script) {
    fail Failure { cause: :bad_file, message: "--out would overwrite the script" }
  }

  io.save_or_print(out, add => add(text))
}

fn run(options: Options) {
  text = answer(options)
  deliver(text, options.script.path(), options.out?.path()) catch io.Error(e) {
    fail Failure { cause: :lost_output, message: "the output wasn't written: {e}" }
  }
}

// `-ore:2` would be read as `-o re:2`.
fn hides_formula(option: Str) -> Bool {
  (_, some(line)) = option.cut_last(':') else return false
  option.starts_with("-o") and not line.is_empty() and line.bytes.all(digit => digit.is_digit())
}

fn main() -> u8 {
  for argument in Env.args() {
    if argument == "--" { break }
    if hides_formula(argument) {
      return io.report(
        2,
        "wherefrom: put -- before a formula that starts with -o, or a space between -o and its file",
      )
    }
  }

  options = cli.read<Options>("wherefrom") catch e { return cli.report(e) }
  run(options) catch failure {
    return io.report(failure.cause.exit_code, "wherefrom: {system.unquoted_line(failure.message)}")
  }

  0
}
